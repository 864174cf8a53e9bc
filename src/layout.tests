// How the staff's screens are laid out, on a phone and at other widths.
import test_tabs { css, role }
import server/scenarios
import ./helpers { add_crowd, after_seven_visits, opened, signed_in }
import ./main { play }

with scenarios, test_tabs

test "every screen of a twelve-question survey fits a phone" {
  set_time_limit(2m)
  play(() => {
    admin = signed_in("admin")
    id = opened(admin, ["Would you describe your visit as worthwhile?"; 12])
    add_crowd(id, "c3")
    tab = admin.open_tab("/")
    tab.resize(360, 740)
    for screen in ["Ice Age", "Shorter version", "Answers", "Visits", "Setup", "Preview", "Start"] {
      tab.click(screen)
      expect not tab.overflows_horizontally(css("html"))
    }
  })
}

test "all five tabs are in view on a phone, whichever is selected" {
  set_time_limit(2m)
  play(() => {
    admin = signed_in("admin")
    tab = admin.open_tab("/surveys/{after_seven_visits(admin)}/setup")
    names: List<Text> = ["Walk-aways", "Shorter version", "Answers", "Visits", "Setup"]
    for width in [360, 280, 415, 416] {
      tab.resize(width, 740)
      for name in names {
        tab.click(role(:tab, name))
        expect tab.texts(css("[role=tab][aria-selected=true]")) == [name]
        expect tab.texts(css("[role=tab]")) == names
        expect not tab.overflows_horizontally(css("[role=tablist]"))
        expect names.all(other => not tab.overflows_horizontally(role(:tab, other)))
        boxes = tab.bounding_boxes(css("[role=tab]"))
        expect boxes.all(box => box.x >= 0.0 and box.x + box.width <= F64(width))
        expect boxes.all(box => boxes.count(other => other.overlaps(box)) == 1)
      }
    }
  })
}

// The look limits a paragraph's width, so centering its words doesn't center them on the page.
test "each paragraph that should be centered is, at any width" {
  set_time_limit(2m)
  play(() => {
    admin = signed_in("admin")
    (visited, unvisited) = (after_seven_visits(admin), opened(admin, ["A", "B"]))
    tab = admin.open_tab("/")
    screens: List<(Text, Str, Str)> = [
      ("/surveys/{unvisited}", ".empty", ".empty p"),
      ("/surveys/{unvisited}/shorter", ".empty", ".empty p"),
      ("/surveys/{visited}/shorter", ".by-length ol", ".axis-label"),
      ("/example", ".by-length ol", ".axis-label"),
    ]

    for (address, frame, words) in screens {
      tab.visit(address)
      for width in [360, 800, 1280, 1920] {
        tab.resize(width, 800)
        (outer, inner) = (tab.bounding_box(css(frame)), tab.bounding_box(css(words)))
        expect (inner.x + inner.width / 2.0 - outer.x - outer.width / 2.0).abs() < 1.0
      }
    }
  })
}
