import server/scenarios { Reply, TestClient, anonymous }
import ./account { signed_in }
import ./gallery { opened, visit_for }
import ./main { play }
import ./people { invited }
import ./questions { drafted }
import ./visits { at, between, day, the_morning, wait_until }
import ./results
import ./surveys

with scenarios

// Each of these returns the entry's id. A visit goes by the number that staff know it by.
pub fn set_stretch_aside(evaluator: TestClient, id: Str, from: Str, to: Str, why: Reason) -> Text {
  evaluator.send(Server.entries.add(id, :stretch(between(from, to)), why))
}

pub fn set_visit_aside(
  evaluator: TestClient,
  id: Str,
  number: Int,
  why: Reason = "A test",
) -> Text {
  evaluator.send(Server.entries.add(id, :visit(number - 1), why))
}

fn listed(reader: TestClient, id: Str) -> List<Text> {
  reader.send(Server.entries.list(id)).map(it => "{it.reason}, by {it.author}: {it.visits}")
}

// The page couldn't send some of these, so the call is written out.
fn post_entry(client: TestClient, id: Str, from: Str, to: Str, reason: Str) -> Reply {
  stretch = "\{\"from\": \"{at(from)}\", \"to\": \"{at(to)}\"}"
  body =
    "\{\"survey_id\": \"{id}\", \"cover\": \{\"stretch\": {stretch}}, \"reason\": \"{reason}\"}"
  client.post("/_calls/entries/add", body)
}

fn is_refusal(reply: Reply, why: Str) -> Bool { reply.status() == 400 and reply.body.contains(why) }

test "entries may overlap, and any evaluator or admin undoes any of them" {
  play(() => {
    (admin, (eve, _), (cy, _)) = (signed_in("admin"), invited("eve", :evaluator), invited("cy"))
    id = the_morning(admin)
    party = set_stretch_aside(eve, id, "10:00", "10:30", "School party")
    _ = set_stretch_aside(eve, id, "10:15", "11:00", "Outage")
    last = set_visit_aside(eve, id, 90)
    expect listed(cy, id) == ["A test, by eve: 1", "Outage, by eve: 15", "School party, by eve: 30"]

    for entry in [party, last, last] { admin.send(Server.entries.undo(id, entry)) }
    expect listed(cy, id) == ["Outage, by eve: 15"]
  })
}

test "the server refuses a bad entry, and anyone who may not make, undo or read one" {
  play(() => {
    (admin, (cy, _)) = (signed_in("admin"), invited("cy"))
    id = the_morning(admin)
    expect post_entry(admin, id, "10:00", "10:01", "é".repeat(100)).status() == 200
    entries = admin.send(Server.entries.list(id))
    results = admin.send(Server.results.of_survey(id))

    for (client, kind) in [
      (cy, calls.CallErrorKind.forbidden),
      (anonymous(), calls.CallErrorKind.signed_out),
    ] {
      expect set_visit_aside(client, id, 1) fails e and e.kind == kind
      expect set_stretch_aside(client, id, "09:00", "09:30", "Mine") fails e and e.kind == kind
      expect client.send(Server.entries.undo(id, entries[0].id)) fails e and e.kind == kind
    }

    expect listed(anonymous(), id) fails e and e.kind is :signed_out
    for to in ["10:30", "10:00"] {
      expect is_refusal(post_entry(admin, id, "10:30", to, "Outage"), "To must be later than From.")
    }

    expect is_refusal(post_entry(admin, id, "10:30", "10:31:30", "Outage"), "to the minute")
    for reason in [Text(""), "   ", "é".repeat(101)] {
      expect is_refusal(post_entry(admin, id, "10:00", "10:30", reason), "Enter a reason")
    }

    for number in [0, 91] {
      expect set_visit_aside(admin, id, number) fails e
        and e.message == "This survey has no such visit."
    }

    expect set_stretch_aside(admin, "unknown", "10:00", "10:30", "Outage") fails e
      and e.kind is :not_found
    expect admin.send(Server.entries.list(id)) == entries
    expect admin.send(Server.results.of_survey(id)) == results
  })
}

test "a copy starts with no entries, and a deleted draft takes its own with it" {
  play(() => {
    (eve, _) = invited("eve", :evaluator)
    (id, other) = (drafted(eve, ["A", "B"]), drafted(eve, ["X", "Y"]))
    for survey in [id, id, other] {
      _ = set_stretch_aside(eve, survey, "14:00", "14:15", "Trial")
    }

    draft = eve.send(Server.surveys.one(id))
    copy_id = eve.send(Server.surveys.copy_to_draft(id, draft.questions.map(it => it.id)))
    expect listed(eve, copy_id) == [] and listed(eve, id).size == 2

    eve.send(Server.surveys.delete(calls.Seen.of(draft)))
    expect listed(eve, id) == [] and listed(eve, other) == ["Trial, by eve: 0"]
  })
}
