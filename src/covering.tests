// What setting visits aside does to the figures that staff read.
import calls { Seen }
import test_tabs { BrowserTab, css }
import extra/data_table { Query }
import server/scenarios { anonymous, kill, move_clock, start, wait }
import ./entries
import ./helpers {
  add_crowd, arrive, at, between, drafted, invited, open_now, opened, say_yes, set_stretch_aside,
  set_visit_aside, signed_in, the_morning, visit_for, wait_until, yes_or_no,
}
import ./main { play }
import ./questions
import ./results
import ./surveys
import ./visits

with scenarios, test_tabs

// What the survey's card says, less its bar.
fn outcome(list: BrowserTab) -> List<Text> { list.texts(css(".outcome > :not(.bar)")) }

fn note(tab: BrowserTab) -> List<Text> { tab.texts(css(".set-aside")) }

// "Visits" and "Answering now".
fn totals(tab: BrowserTab) -> List<Text> {
  tab.texts(css(".stats > :is(:first-child, :last-child) > dd:first-of-type"))
}

// What question C and the first position lose.
fn losses(tab: BrowserTab) -> List<Text> {
  question = tab.texts(css(".question-rates tr:nth-child(3) td:not(:first-child)"))
  ["{question[1]} of {question[0]}", tab.texts(css(".position-rates small"))[0]]
}

test "open screens follow as a school party and an outage are set aside, and brought back" {
  set_time_limit(2m)
  play(() => {
    (admin, (cy, _)) = (signed_in("admin"), invited("cy"))
    id = the_morning(admin)
    (list, rates) = (cy.open_tab("/"), cy.open_tab("/surveys/{id}"))
    shorter = cy.open_tab("/surveys/{id}/shorter")
    at_first = [list.screen(), rates.screen(), shorter.screen()]
    expect outcome(list) == ["It's question C, and the first screen", "30 of 90 finished"]
    expect losses(rates) == ["36 of 66", "36 of 90"]

    party = set_stretch_aside(admin, id, "10:00", "10:30", "School party")
    without_party: List<Text> = ["It's question C", "30 of 60 finished", "30 visits set aside"]
    wait(5s)
    expect outcome(list) == without_party and losses(rates) == ["30 of 60", "6 of 60"]
    expect note(rates) == ["30 visits set aside"] and note(shorter) == ["30 visits set aside"]
    expect shorter.texts(css(".by-length small"))[0] == "54 of 60"
    kill()
    start([])
    for tab in [list, rates, shorter] { tab.reload() }
    expect outcome(list) == without_party and losses(rates) == ["30 of 60", "6 of 60"]

    outage = set_stretch_aside(admin, id, "10:15", "11:00", "Outage")
    wait(5s)
    expect outcome(list) == without_party
    admin.send(Server.entries.undo(id, party))
    wait(5s)
    expect outcome(list)[1..] == ["30 of 75 finished", "15 visits set aside"]
    expect losses(rates)[0] == "33 of 63"
    admin.send(Server.entries.undo(id, outage))
    wait(5s)
    expect [list.screen(), rates.screen(), shorter.screen()] == at_first
    expect at_first.all(screen => not screen.contains("set aside"))
  })
}

test "a trial is booked ahead, and a survey whose visits are all set aside has still had them" {
  play(() => {
    admin = signed_in("admin")
    id = drafted(admin, ["A", "B", "C"])
    wait_until(at("13:55"))
    _ = set_stretch_aside(admin, id, "14:00", "14:15", "Staff trial")
    expect admin.send(Server.entries.list(id))[0].visits == 0
    open_now(admin, id)
    wait_until(at("14:01"))
    expect visit_for(id, 3) == ["A", "B", "C"]
    wait_until(at("14:02"))
    var turn = arrive(id)
    tab = admin.open_tab("/surveys/{id}")
    expect turn.asked.prompt == "B" and totals(tab) == ["0", "0"]
    expect note(tab) == ["2 visits set aside"]
    for _ in 0..3 { turn = anonymous().send(say_yes(turn)) else break }

    wait_until(at("14:15"))
    expect visit_for(id, 3) == ["C", "A", "B"]
    tab.visit("/")
    expect outcome(tab)[1..] == ["1 of 1 finished", "2 visits set aside"]

    _ = set_visit_aside(admin, id, 3)
    for screen in ["/", "/surveys/{id}", "/surveys/{id}/shorter"] {
      tab.visit("{screen}")
      if screen.ends_with("shorter") { tab.click(css("input[aria-label=A]")) }
      expect note(tab) == ["3 visits set aside"]
      for words in ["%", "No visitors yet", "Waiting for visitors", "There have been 0"] {
        expect not tab.screen().contains(words)
      }
    }

    tab.click("Close to visitors")
    expect tab.texts(css(".stage")) == ["Closed"]
    survey = admin.send(Server.surveys.one(id))
    expect admin.send(Server.surveys.delete(Seen.of(survey))) fails e
      and e.message.contains("locked")
    expect admin.send(Server.questions.add(id, yes_or_no("D"))) fails e
      and e.message.contains("locked")
    tab.click("3 visits set aside")
    expect tab.address() == "/surveys/{id}/visits"
    copy_id = admin.send(Server.surveys.copy_to_draft(id, survey.questions.map(it => it.id)))
    expect admin.send(Server.entries.list(copy_id)) == []
  })
}

test "a visit that's set aside isn't one of the 30 that the verdict and the estimate need" {
  play(() => {
    admin = signed_in("admin")
    id = opened(admin, ["Age?", "Budget?", "Comfy?"])
    add_crowd(id, "3".repeat(30))
    (rates, shorter) = (admin.open_tab("/surveys/{id}"), admin.open_tab("/surveys/{id}/shorter"))
    shorter.click("Budget?")
    expect rates.texts(css(".verdict h2")) == ["Nearly everyone finishes"]

    _ = set_visit_aside(admin, id, 7)
    wait(5s)
    expect rates.texts(css(".verdict h2")) == ["Too early to say"]
    expect rates.has_text(css(".verdict"), "There have been 29.")
    expect note(rates) == ["1 visit set aside"] and shorter.count(css(".estimate b")) == 0
    expect shorter.is_visible("An estimate needs at least 30 visits. There have been 29.")

    _ = visit_for(id, 3)
    wait(5s)
    expect rates.texts(css(".verdict h2")) == ["Nearly everyone finishes"]
    expect shorter.texts(css(".estimate b")) == ["About 100%"]
  })
}

test "visits that are set aside count towards the 200 a minute" {
  play(() => {
    admin = signed_in("admin")
    id = opened(admin, ["A", "B"])
    _ = set_stretch_aside(admin, id, "10:00", "11:00", "Flood")
    wait_until(at("10:00"))
    for _ in 0..200 { _ = arrive(id) }
    expect arrive(id) fails e and e.message.contains("A lot of people")
    expect admin.send(Server.results.of_survey(id))?.set_aside == 200
  })
}

test "a stretch goes by when each visit began, even if the clock was put back" {
  play(() => {
    admin = signed_in("admin")
    id = opened(admin, ["A", "B", "C"])
    wait_until(at("10:10"))
    for (answer_count, shift) in [(3, -20m), (0, 15m), (3, 0s)] {
      _ = visit_for(id, answer_count)
      move_clock(shift)
    }

    _ = set_stretch_aside(admin, id, "10:00", "10:30", "Outage")
    results = admin.send(Server.results.of_survey(id)) else panic("it has had a visitor")
    expect (results.set_aside, results.tally.visits, results.tally.finished) == (2, 1, 0)
    listed = admin.send(Server.visits.list(id, between("09:00", "10:30"), Query {}))
    expect listed.rows.map(visit => (visit.number, visit.reasons.size)) == [(2, 1), (1, 0), (0, 1)]
  })
}
