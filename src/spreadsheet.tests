import tasks
import test_tabs
import server/scenarios { TestClient, anonymous }
import ../share/stretch { Stretch }
import ../share/wording { Answer, Comment, Wording }
import ./answers
import ./entries
import ./helpers {
  after_four_visits, arrive, at, drafted, in_writing, invited, on_a_scale, opened_asking,
  opened_with_each_kind, set_stretch_aside, set_visit_aside, signed_in, the_morning, visit_saying,
}
import ./main { play, play_with_memory }

test "a curator downloads a row for each visit, and a visitor can't" with scenarios {
  play(() => {
    id = after_four_visits(signed_in("admin"))
    _ = arrive(id)
    (curator, _) = invited("cy")
    rows = csv.rows(curator.get("/surveys/{id}/visits.csv").body, ',')

    // The time is left out. The ' keeps a spreadsheet from running an answer as a formula.
    expect rows.map(row => "{row[0]}|{row[2..].join("|")}") == [
      "Visit|First question|Answered|Outcome|Left at|A: Why?|B: Who with?|C: How clear?|Set aside",
      "1|A|3|finished||The café|Family|5|",
      "2|B|2|walked away|A||Family|2|",
      "3|C|3|finished||'=Tusks|Alone|5|",
      "4|A|0|walked away|A||||",
      "5|B|0|answering|||||",
    ]
    expect rows[1][1].starts_with("2027-03-01T09:")
    expect anonymous().get("/surveys/{id}/visits.csv").status() == 401
    expect curator.get("/surveys/unknown/visits.csv").status() == 404
  })
}

test "the spreadsheet keeps the visits that are set aside, and ends with why" with scenarios {
  play(() => {
    admin = signed_in("admin")
    id = the_morning(admin)
    before = csv.rows(admin.get("/surveys/{id}/visits.csv").body, ',')
    _ = set_stretch_aside(admin, id, "10:00", "10:30", "School party")
    _ = set_stretch_aside(admin, id, "10:15", "11:00", "Outage")
    _ = set_visit_aside(admin, id, 2, "=Me, \"testing\"")
    rows = csv.rows(admin.get("/surveys/{id}/visits.csv").body, ',')
    expect rows.size == 1 + 90
    expect rows.map(row => row[..11].join("|")) == before.map(row => row[..11].join("|"))
    expect [1, 2, 60, 61, 75, 76].map(number => rows[number][11..].join("|"))
      == ["", "'=Me, \"testing\"", "", "School party", "School party", "School party; Outage"]
  })
}

test "a removed answer leaves an empty cell, and the rest of its row" with scenarios {
  play(() => {
    admin = signed_in("admin")
    id = opened_with_each_kind(admin)
    _ = visit_saying(id, [:wrote("Tusks"), :picked(1), :picked(4)])
    admin.send(Server.answers.remove(id, 0, 0))
    rows = csv.rows(admin.get("/surveys/{id}/visits.csv").body, ',')
    expect rows[1..].map(row => row[2..].join("|")) == ["A|3|finished|||Family|5|"]
  })
}

test "what a spreadsheet would turn into a date or another number is marked"
    with scenarios, test_tabs {
  play(() => {
    admin = signed_in("admin")
    choice = Wording { prompt: "Well?", format: :choice("1-2\n007\n12\nFamily") }
    id = opened_asking(admin, [choice, in_writing("Well?"), on_a_scale("Well?")])
    _ = visit_saying(id, [:picked(0), :wrote("10/10"), :picked(3)])
    _ = visit_saying(id, [:wrote("lovely"), :picked(3), :picked(1)])
    _ = visit_saying(id, [:picked(0), :picked(2)])
    _ = visit_saying(id, [:picked(3)])
    _ = set_visit_aside(admin, id, 4, "3-5")
    rows = csv.rows(admin.get("/surveys/{id}/visits.csv").body, ',')
    expect rows.map(row => "{row[0]}|{row[2..].join("|")}") == [
      "Visit|First question|Answered|Outcome|Left at|A: Well?|B: Well?|C: Well?|Set aside",
      "1|A|3|finished||'1-2|'10/10|4|",
      "2|B|3|finished||'007|lovely|4|",
      "3|C|2|walked away|B|12||1|",
      "4|A|1|walked away|B|Family|||'3-5",
    ]
    expect rows[1..].all(row => row[1].starts_with("2027-03-01T09:"))

    tab = admin.open_tab("/surveys/{id}/answers")
    for shown in ["1-2", "007", "10/10"] {
      expect tab.screen().contains(shown) and not tab.screen().contains("'{shown}")
    }
  })
}

test "several downloads at once each have every row, while a visitor arrives" with scenarios {
  play(() => {
    admin = signed_in("admin")
    id = after_four_visits(admin)
    before = csv.rows(admin.get("/surveys/{id}/visits.csv").body, ',')
    simulate(only: [], () => {
      _ = tasks.map_index(7, caller => {
        if caller == 0 {
          _ = arrive(id)
        } else {
          rows = csv.rows(admin.get("/surveys/{id}/visits.csv").body, ',')
          expect rows.size is 5 | 6 and rows[..5] == before
        }
      })
    })
  })
}

test "a survey that has had no visitor has just its headings" with scenarios {
  play(() => {
    admin = signed_in("admin")
    reply = admin.get("/surveys/{drafted(admin, ["Why?"])}/visits.csv")
    expect reply.body.starts_with("\u{feff}Visit,")
    rows = csv.rows(reply.body, ',')
    expect rows.map(row => row[5..].join("|")) == ["Left at|A: Why?|Set aside"]
  })
}

const longest: Comment = "😀".repeat(500)

// Opens a survey of twelve written questions, and has each visitor give the longest answers.
fn after_flood(evaluator: TestClient, visits: Int) -> Text {
  id = opened_asking(evaluator, List.filled(12, in_writing("Well?")))
  for _ in 0..visits { _ = visit_saying(id, List.filled(12, Answer.wrote(longest))) }
  id
}

fn expect_whole_flood(curator: TestClient, id: Str, visits: Int, reason: Str) {
  reply = curator.get("/surveys/{id}/visits.csv")
  expect reply.status() == 200
  var rows = csv.named_reader(reply.body, ','), count = 0
  expect rows.names.size == 6 + 12 + 1
  while rows.next() {
    count += 1
    expect rows.row[0] == "{count}" and rows.row[18] == reason
    expect rows.row[6..18].count(cell => cell == longest) == 12
  }

  expect count == visits
}

// A small limit stands in for a large flood. slow/flood.py has the real ones.
test "a spreadsheet that's larger than a request's memory has every row" with scenarios {
  set_time_limit(3m)
  play_with_memory(2_000_000, () => {
    admin = signed_in("admin")
    (id, (curator, _)) = (after_flood(admin, 100), invited("cy"))
    expect_whole_flood(curator, id, 100, "")
    _ = admin.send(
      Server.entries.add(id, :stretch(Stretch { from: Moment.epoch(), to: at("00:00") }), "Flood")
    )
    expect_whole_flood(curator, id, 100, "Flood")
    expect anonymous().get("/surveys/{id}/visits.csv").status() == 401
  })
}
