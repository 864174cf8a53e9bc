import server/scenarios { anonymous, kill, start, wait }
import ./account { signed_in }
import ./gallery { arrive, opened, say_yes, visit_for }
import ./main { play }

with scenarios

test "a visit counts once it has expired, and only against the question that was showing" {
  play(() => {
    admin = signed_in("admin")
    id = opened(admin, ["A", "B", "C"])
    expect admin.send(Server.results.of_survey(id)) is none
    _ = visit_for(opened(admin, ["X", "Y", "Z"]), 0)
    _ = anonymous().send(say_yes(arrive(id)))
    during = admin.send(Server.results.of_survey(id)) else panic("it has had a visitor")
    expect during.underway == 1 and during.tally.by_question.all(rate => rate.reached == 0)

    kill()
    wait(each(0s, 2m))
    start([])
    wait(61s)
    after = admin.send(Server.results.of_survey(id)) else panic("it has had a visitor")
    expect after.underway == 0
    expect after.tally.by_question.map(rate => (rate.quit, rate.reached))
      == [(0, 1), (1, 1), (0, 0)]
  })
}

test "leaving a visit that's finished doesn't make it a walk-away" {
  play(() => {
    admin = signed_in("admin")
    id = opened(admin, ["A", "B"])
    last = anonymous().send(say_yes(arrive(id))) else panic("there are two")
    _ = anonymous().send(say_yes(last))
    anonymous().send(Server.gallery.leave(last.ticket))
    wait(2m)
    results = admin.send(Server.results.of_survey(id)) else panic("it has had a visitor")
    expect (results.tally.visits, results.tally.finished) == (1, 1)
  })
}
