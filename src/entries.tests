import test_tabs { BrowserTab, css }
import server/scenarios { Reply, TestClient, anonymous, becomes_true }
import ./helpers {
  arrive, at, between, column, countdown, drafted, invited, narrow, opened, say_yes,
  set_stretch_aside, set_visit_aside, signed_in, tab_in, the_morning, visit_for, wait_until,
}
import ./main { play }
import ./results
import ./surveys

with scenarios, test_tabs

fn listed(reader: TestClient, id: Str) -> List<Text> {
  reader.send(Server.entries.list(id)).map(it => "{it.reason}, by {it.author}: {it.visits}")
}

// The page couldn't send some of these, so the call is written out.
fn post_entry(client: TestClient, id: Str, from: Str, to: Str, reason: Str) -> Reply {
  stretch = "\{\"from\": \"{at(from)}\", \"to\": \"{at(to)}\"}"
  body =
    "\{\"survey_id\": \"{id}\", \"cover\": \{\"stretch\": {stretch}}, \"reason\": \"{reason}\"}"
  client.post("/_calls/entries/add", body)
}

fn is_refusal(reply: Reply, why: Str) -> Bool { reply.status() == 400 and reply.body.contains(why) }

test "entries may overlap, and any evaluator or admin undoes any of them" {
  play(() => {
    (admin, (eve, _), (cy, _)) = (signed_in("admin"), invited("eve", :evaluator), invited("cy"))
    id = the_morning(admin)
    party = set_stretch_aside(eve, id, "10:00", "10:30", "School party")
    _ = set_stretch_aside(eve, id, "10:15", "11:00", "Outage")
    last = set_visit_aside(eve, id, 90)
    expect listed(cy, id) == ["A test, by eve: 1", "Outage, by eve: 15", "School party, by eve: 30"]

    for entry in [party, last, last] { admin.send(Server.entries.undo(id, entry)) }
    expect listed(cy, id) == ["Outage, by eve: 15"]
  })
}

test "the server refuses a bad entry, and anyone who may not make, undo or read one" {
  play(() => {
    (admin, (cy, _)) = (signed_in("admin"), invited("cy"))
    id = the_morning(admin)
    expect post_entry(admin, id, "10:00", "10:01", "é".repeat(100)).status() == 200
    entries = admin.send(Server.entries.list(id))
    results = admin.send(Server.results.of_survey(id))

    for (client, kind) in [
      (cy, calls.CallErrorKind.forbidden),
      (anonymous(), calls.CallErrorKind.signed_out),
    ] {
      expect set_visit_aside(client, id, 1) fails e and e.kind == kind
      expect set_stretch_aside(client, id, "09:00", "09:30", "Mine") fails e and e.kind == kind
      expect client.send(Server.entries.undo(id, entries[0].id)) fails e and e.kind == kind
    }

    expect listed(anonymous(), id) fails e and e.kind is :signed_out
    for to in ["10:30", "10:00"] {
      expect is_refusal(post_entry(admin, id, "10:30", to, "Outage"), "To must be later than From.")
    }

    expect is_refusal(post_entry(admin, id, "10:30", "10:31:30", "Outage"), "to the minute")
    for reason in [Text(""), "   ", "é".repeat(101)] {
      expect is_refusal(post_entry(admin, id, "10:00", "10:30", reason), "Enter a reason")
    }

    for number in [0, 91] {
      expect set_visit_aside(admin, id, number) fails e
        and e.message == "This survey has no such visit."
    }

    expect set_stretch_aside(admin, "unknown", "10:00", "10:30", "Outage") fails e
      and e.kind is :not_found
    expect admin.send(Server.entries.list(id)) == entries
    expect admin.send(Server.results.of_survey(id)) == results
  })
}

test "a copy starts with no entries, and a deleted draft takes its own with it" {
  play(() => {
    (eve, _) = invited("eve", :evaluator)
    (id, other) = (drafted(eve, ["A", "B"]), drafted(eve, ["X", "Y"]))
    for survey in [id, id, other] {
      _ = set_stretch_aside(eve, survey, "14:00", "14:15", "Trial")
    }

    draft = eve.send(Server.surveys.one(id))
    copy_id = eve.send(Server.surveys.copy_to_draft(id, draft.questions.map(it => it.id)))
    expect listed(eve, copy_id) == [] and listed(eve, id).size == 2

    eve.send(Server.surveys.delete(calls.Seen.of(draft)))
    expect listed(eve, id) == [] and listed(eve, other) == ["Trial, by eve: 0"]
  })
}

// ## Through the page

fn entry_cells(tab: BrowserTab) -> List<Text> {
  tab.texts(css(".entries tbody tr > :nth-child(-n + 5)"))
}

fn save_as(tab: BrowserTab, reason: Str) {
  tab.type("Reason", reason)
  tab.click(css("dialog button", text: "Set aside"))
}

fn type_stretch(tab: BrowserTab, from: Str, to: Str) {
  tab.type(css("dialog [name=from]"), from)
  tab.type(css("dialog [name=to]"), to)
}

test "an evaluator sets aside the stretch that they found and one visit, and undoes that" {
  set_time_limit(2m)
  play(() => {
    ((eve, _), (cy, _)) = (invited("eve", :evaluator), invited("cy"))
    id = the_morning(eve)
    wait_until(at("12:00"))
    (tab, curator) = (eve.open_tab("/surveys/{id}/visits"), cy.open_tab("/surveys/{id}/visits"))
    expect tab.is_visible("There are no entries, so every visit counts.")
    narrow(tab, "10:00", "10:30")
    tab.click("Set aside a stretch")
    save_as(tab, "   ")
    expect tab.is_visible("Enter a reason of up to 100 characters.")
    save_as(tab, "School party")
    tab.click("Set aside visit 89")
    save_as(tab, "Me")
    expect entry_cells(tab) == [
      "Visit 89",
      "Me",
      "eve",
      "Mar 2, 2027, 12:00 PM",
      "1",
      "Mar 2, 2027, 10:00 AM to Mar 2, 2027, 10:30 AM",
      "School party",
      "eve",
      "Mar 2, 2027, 12:00 PM",
      "30",
    ]
    expect column(tab, 5)[..3] == ["School party", "School party; Me", "School party"]
    expect becomes_true(5s, () => entry_cells(curator) == entry_cells(tab))
    for button in ["Set aside a stretch", "Set aside visit 89", "Undo Me, Visit 89"] {
      expect tab.is_visible(button) and not curator.is_visible(button)
    }

    tab.click(css(".entries tr:last-child button"))
    tab.click(css("dialog button", text: "Undo"))
    expect listed(cy, id) == ["Me, by eve: 1"] and column(tab, 5)[..3] == ["", "Me", ""]
  })
}

test "a stretch is typed and shown in the reader's time zone, and goes by when visits began" {
  set_time_limit(2m)
  play(() => {
    // London's clocks are an hour ahead of UTC in July.
    (date, label, hours_ahead) =
      each(("2028-01-10", "Jan 10, 2028", 0), ("2027-07-10", "Jul 10, 2027", 1))
    (_, _) = (invited("eve", :evaluator), invited("cy"))
    admin = signed_in("admin")
    (id, other) = (opened(admin, ["A", "B"]), opened(admin, ["X", "Y"]))

    // Two visits begin a second apart, on either side of each end of the stretch.
    for clock in ["09:59:59", "10:29:59"] {
      first = at(clock, on: date) - 1h * hours_ahead
      turns = [first, first + 1s].map(moment => {
        wait_until(moment)
        arrive(id)
      })

      for index, turn in turns {
        wait_until(first + 20s + 1s * index)
        _ = anonymous().send(say_yes(anonymous().send(say_yes(turn)) else panic("there are two")))
      }

      if clock == "09:59:59" {
        wait_until(first + 10m + 1s)
        _ = visit_for(other, 2)
      }
    }

    london = tab_in("Europe/London", "eve", "/surveys/{id}/visits")
    london.click("Set aside a stretch")
    type_stretch(london, "{date}T10:30", "{date}T10:00")
    save_as(london, "Outage")
    expect london.is_visible("To must be later than From.")
    type_stretch(london, "{date}T10:00", "{date}T10:30")
    save_as(london, "Outage")

    paris = tab_in("Europe/Paris", "cy", "/surveys/{id}/visits")
    expect entry_cells(london)[0] == "{label}, 10:00 AM to {label}, 10:30 AM"
    expect entry_cells(paris)[0] == "{label}, 11:00 AM to {label}, 11:30 AM"
    for tab in [london, paris] {
      expect entry_cells(tab)[4] == "2" and column(tab, 5) == ["", "Outage", "Outage", ""]
    }

    narrow(paris, "11:00", "11:30", on: date)
    expect column(paris, 1) == ["3", "2"]
    paris.visit("/")
    expect paris.texts(css(".outcome small"))
      == ["1 of 1 finished", "2 of 2 finished", "2 visits set aside"]
  })
}

test "a time in a repeated hour is its first, and one in a skipped hour moves on" {
  set_time_limit(2m)
  play(() => {
    (eve, _) = invited("eve", :evaluator)
    id = opened(eve, ["A", "B"])
    london = tab_in("Europe/London", "eve", "/surveys/{id}/visits")
    (clocks_go_back, clocks_go_forward) = ("2027-10-31", "2027-03-28")
    for (date, to) in [(clocks_go_back, "03:00"), (clocks_go_forward, "04:00")] {
      london.click("Set aside a stretch")
      type_stretch(london, "{date}T01:30", "{date}T{to}")
      save_as(london, "Outage")
    }

    expect eve.send(Server.entries.list(id)).map(entry => entry.cover) == [
      :stretch(between("01:30", "03:00", on: clocks_go_forward)),
      :stretch(between("00:30", "03:00", on: clocks_go_back)),
    ]
    expect entry_cells(london)[0] == "Mar 28, 2027, 2:30 AM to Mar 28, 2027, 4:00 AM"
  })
}

test "entries are listed newest first, and get pages from the 26th" {
  play(() => {
    admin = signed_in("admin")
    id = opened(admin, ["A", "B"])
    for number in 1..=25 {
      _ = set_stretch_aside(admin, id, "10:00", "10:30", "{number}")
    }

    tab = admin.open_tab("/surveys/{id}/visits")
    (reasons, pages) = (css(".entries .comment"), css("[aria-label='Pages of entries']"))
    expect tab.texts(reasons) == countdown(25, 1) and tab.count(pages) == 0

    _ = set_stretch_aside(admin, id, "10:00", "10:30", "26")
    expect becomes_true(5s, () => tab.texts(reasons) == countdown(26, 2))
    expect tab.count(pages) == 1
    tab.click(css(".entries [aria-label='Next page']"))
    expect tab.texts(reasons) == ["1"]
  })
}
