// How the server counts a visit as it ends or expires. What the page makes of the counts is in
// charts.tests, verdict.tests and estimate.tests.
import tasks
import server/scenarios { anonymous, kill, start, wait }
import ./gallery
import ./helpers { arrive, opened, say_yes, set_idle_seconds, signed_in, visit_for }
import ./main { play }
import ./answers

with scenarios

test "a visit counts once it has expired, and only against the question that was showing" {
  play(() => {
    admin = signed_in("admin")
    id = opened(admin, ["A", "B", "C"])
    expect admin.send(Server.results.of_survey(id)) is none
    _ = visit_for(opened(admin, ["X", "Y", "Z"]), 0)
    _ = anonymous().send(say_yes(arrive(id)))
    during = admin.send(Server.results.of_survey(id)) else panic("it has had a visitor")
    expect during.underway == 1 and during.tally.by_question.all(rate => rate.reached == 0)

    kill()
    wait(each(0s, 2m))
    start([])
    wait(61s)
    after = admin.send(Server.results.of_survey(id)) else panic("it has had a visitor")
    expect after.underway == 0
    expect after.tally.by_question.map(rate => (rate.quit, rate.reached))
      == [(0, 1), (1, 1), (0, 0)]
  })
}

test "leaving a visit that's finished doesn't make it a walk-away" {
  play(() => {
    admin = signed_in("admin")
    id = opened(admin, ["A", "B"])
    last = anonymous().send(say_yes(arrive(id))) else panic("there are two")
    _ = anonymous().send(say_yes(last))
    anonymous().send(Server.gallery.leave(last.ticket))
    wait(2m)
    results = admin.send(Server.results.of_survey(id)) else panic("it has had a visitor")
    expect (results.tally.visits, results.tally.finished) == (1, 1)
  })
}

test "a visitor who is partway through gets a new time limit with their next question" {
  play(() => {
    admin = signed_in("admin")
    id = opened(admin, ["A", "B", "C"])
    first = arrive(id)
    expect (first.asked.prompt, first.limit) == ("A", 60s)
    set_idle_seconds(admin, id, 30)
    wait(45s)
    second = anonymous().send(say_yes(first)) else panic("there are three")
    expect (second.asked.prompt, second.limit) == ("B", 30s)
    wait(31s)
    expect anonymous().send(say_yes(second)) fails e and e.kind is :not_found
    results = admin.send(Server.results.of_survey(id)) else panic("it has had a visitor")
    expect results.tally.by_question.map(rate => (rate.quit, rate.reached))
      == [(0, 1), (1, 1), (0, 0)]
  })
}

test "an answer is counted once, even if the server crashes or its disk fails" {
  play(() => {
    admin = signed_in("admin")
    id = opened(admin, ["A", "B", "C"])
    turn = arrive(id)
    _ = simulate(() => anonymous().post_call(say_yes(turn)))

    // Whether it was saved depends on the fault, but the answers and the rates have to agree.
    wait(2m)
    saved = admin.send(Server.answers.summaries(id)).map(summary => summary.answer_count)
    results = admin.send(Server.results.of_survey(id)) else panic("it has had a visitor")
    quits = results.tally.by_question.map(rate => rate.quit)
    expect (saved == [1, 0, 0] and quits == [0, 1, 0])
      or (saved == [0, 0, 0] and quits == [1, 0, 0])
  })
}

test "a visitor who answers, stays and leaves all at once walks away from one question" {
  play(() => {
    admin = signed_in("admin")
    id = opened(admin, ["A", "B", "C"])
    turn = arrive(id)
    simulate(only: [], () => {
      statuses = tasks.map_index(3, caller => match caller {
        0 => anonymous().post_call(say_yes(turn)).status()
        1 => anonymous().post_call(Server.gallery.stay(turn.ticket)).status()
        else => anonymous().post_call(Server.gallery.leave(turn.ticket)).status()
      })

      // Whichever of the first two comes after the leaving is too late.
      expect statuses[0] is 200 | 404 and statuses[1] is 200 | 404 and statuses[2] == 200
      answered = Int(statuses[0] == 200)
      results = admin.send(Server.results.of_survey(id)) else panic("it has had a visitor")
      expect results.underway == 0
      expect results.tally.by_question.map(rate => rate.quit) == [1 - answered, answered, 0]
      expect admin.send(Server.answers.summaries(id)).map(summary => summary.answer_count)
        == [answered, 0, 0]
    })
  })
}
