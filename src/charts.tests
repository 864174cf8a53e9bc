// The counted figures and their charts, on Walk-aways and Shorter version.
import test_tabs { css }
import server/scenarios { becomes_true }
import ./helpers { after_seven_visits, arrive, invited, opened, signed_in, visit_for }
import ./main { play }

with scenarios, test_tabs

test "a curator reads the rates by question, by position and by both" {
  play(() => {
    id = after_seven_visits(signed_in("admin"))
    _ = arrive(id)
    tab = invited("cy").0.open_tab("/")
    expect tab.texts(css(".outcome > *")) == ["Too early to say", "29%", "2 of 7 finished"]
    tab.click("Ice Age")
    expect tab.texts(css(".stats dd"))
      == ["7", "29%", "2 visitors", "71%", "5 visitors", "1", "Not counted yet"]
    expect tab.texts(css(".question-rates td:not(:first-child)"))
      == ["6", "1", "17%", "6", "4", "67%", "4", "0", "0%"]
    expect tab.texts(css(".position-rates b")) == ["14%", "50%", "33%"]
    expect tab.texts(css(".position-rates small")) == ["1 of 7", "3 of 6", "1 of 3"]
    expect tab.texts(css(".heat small"))
      == ["0 of 3", "1 of 2", "0 of 1", "1 of 2", "2 of 3", "1 of 1", "0 of 2", "0 of 1", "0 of 1"]
    expect tab.texts(css(".heat b")) == ["0%", "50%", "0%", "50%", "67%", "100%", "0%", "0%", "0%"]
    expect tab.attribute(css("tr:nth-child(2) .heat-cell:nth-child(3) i"), "style")
      == "opacity: 0.67;"

    // Both charts are drawn to one scale, on which Budget's 67% is a full bar.
    expect tab.attribute(css(".question-rates tr:first-child .bar-track span"), "style")
      == "width: 25%;"
    expect tab.attribute(css(".position-rates li:nth-child(2) span"), "style") == "height: 75%;"
  })
}

test "the rates keep up with the gallery, and what nobody reached gets a dash" {
  play(() => {
    admin = signed_in("admin")
    id = opened(admin, ["A", "B", "C"])
    tab = admin.open_tab("/surveys/{id}")
    expect tab.is_visible("Waiting for visitors")
    _ = visit_for(id, 1)
    expect becomes_true(5s, () => tab.texts(css(".question-rates b")) == ["0%", "100%", "–"])
    expect tab.texts(css(".position-rates b")) == ["0%", "100%", "–"]
  })
}

test "a curator sees how many would have finished at each length" {
  play(() => {
    tab = invited("cy").0.open_tab("/surveys/{after_seven_visits(signed_in("admin"))}")
    tab.click("Shorter version")
    expect tab.texts(css(".by-length strong")) == ["1", "2", "3"]
    expect tab.texts(css(".by-length b")) == ["86%", "43%", "29%"]
    expect tab.texts(css(".by-length small")) == ["6 of 7", "3 of 7", "2 of 7"]
    expect tab.texts(css(".keep-list small")) == ["17% leave", "67% leave", "0% leave"]
    expect tab.texts(css(".estimate b")) == ["29%"]
    tab.click("Budget?")
    expect tab.is_visible("An estimate needs at least 30 visits. There have been 7.")
    expect not tab.is_visible("Start a draft with these 2")
  })
}
