// These call the server directly, as anyone could. kiosk.tests goes through the page.
import calls { Seen }
import tasks
import server/scenarios { anonymous, kill, start, wait }
import ./helpers {
  arrive, drafted, opened, say_yes, set_idle_seconds, signed_in, visit_for, yes_or_no,
}
import ./main { play }
import ./questions
import ./surveys

with scenarios

test "each visit begins one question further on, even after a restart" {
  play(() => {
    admin = signed_in("admin")
    (id, other) = (opened(admin, ["A", "B", "C"]), opened(admin, ["X", "Y"]))
    expect visit_for(id, 3) == ["A", "B", "C"]
    expect visit_for(other, 2) == ["X", "Y"]
    expect visit_for(id, 0) == ["B"]
    kill()
    start([])
    expect visit_for(id, 3) == ["C", "A", "B"]
    expect visit_for(id, 1) == ["A", "B"]
  })
}

test "six visitors who arrive at once are spread evenly over three questions" {
  play(() => {
    id = opened(signed_in("admin"), ["A", "B", "C"])
    simulate(only: [], () => {
      firsts = tasks.map_index(6, _ => Text(arrive(id).asked.prompt))
      expect firsts.sorted() == ["A", "A", "B", "B", "C", "C"]
    })
  })
}

test "of several answers to one question at once, only one is taken" {
  play(() => {
    turn = arrive(opened(signed_in("admin"), ["A", "B", "C"]))
    simulate(only: [], () => {
      replies = tasks.map_index(3, _ => anonymous().post_call(say_yes(turn)))
      expect replies.count(reply => reply.status() == 200) == 1
    })
  })
}

test "an expired visit can't be continued, even if the server was down at its deadline" {
  play(() => {
    turn = arrive(opened(signed_in("admin"), ["A", "B"]))
    is_down = each(false, true)
    if is_down { kill() }
    wait(60s)
    if is_down { start([]) }
    expect anonymous().send(say_yes(turn)) fails e
      and e.message == "This visit has ended. Please start again."
    expect anonymous().send(Server.gallery.stay(turn.ticket)) fails e and e.kind is :not_found
  })
}

test "answering or staying gives the visitor their full time again" {
  play(() => {
    first = arrive(opened(signed_in("admin"), ["A", "B"]))
    wait(58s)
    second = anonymous().send(say_yes(first)) else panic("there are two")
    wait(58s)
    expect anonymous().send(Server.gallery.stay(second.ticket)) == Turn { ..second, limit: 60s }
    wait(58s)
    expect anonymous().send(say_yes(second)) is none
  })
}

test "a survey's own time limit applies from the start, and after each answer" {
  play(() => {
    admin = signed_in("admin")
    id = opened(admin, ["A", "B"])
    set_idle_seconds(admin, id, 30)
    fresh = arrive(id)
    answered = anonymous().send(say_yes(arrive(id))) else panic("there are two")
    expect fresh.limit == 30s
    wait(30s)
    for turn in [fresh, answered] {
      expect anonymous().send(say_yes(turn)) fails e and e.kind is :not_found
    }
  })
}

test "an answer needs a ticket that's in use, and has to fit the question that's showing" {
  play(() => {
    (turn, visitor) = (arrive(opened(signed_in("admin"), ["A", "B"])), anonymous())
    expect visitor.send(say_yes(Turn { ..turn, ticket: "a guess" })) fails e
      and e.kind is :not_found
    expect visitor.send(say_yes(Turn { ..turn, position: 1 })) fails e and e.kind is :invalid
    misfit = each(Answer.picked(2), Answer.wrote("Hello"))
    expect visitor.send(Server.gallery.answer(turn.ticket, 0, misfit)) fails e
      and e.message == "That isn't one of this question's answers."
    visitor.send(Server.gallery.leave(turn.ticket))
    expect visitor.send(say_yes(turn)) fails e and e.kind is :not_found
  })
}

test "closing turns new visitors away, lets the others finish, and leaves the questions locked" {
  play(() => {
    admin = signed_in("admin")
    (id, draft) = (opened(admin, ["A", "B"]), drafted(admin, ["A", "B"]))
    turn = arrive(id)
    admin.send(Server.surveys.close(id))
    for shut in [copy id, draft, "a guess"] {
      expect anonymous().send(Server.gallery.welcome(shut)) is none
      expect arrive(shut) fails e and e.message == "This survey isn't open."
    }

    expect anonymous().send(say_yes(turn))?.asked.prompt == "B"
    expect admin.send(Server.questions.add(id, yes_or_no("C"))) fails e
      and e.message == "This survey has had visitors, so its questions are locked."
    expect admin.send(Server.surveys.delete(Seen.of(admin.send(Server.surveys.one(id))))) fails e
      and e.kind is :invalid
  })
}

test "a visit can't begin on a device where staff are signed in" {
  play(() => {
    admin = signed_in("admin")
    expect admin.send(Server.gallery.begin(opened(admin, ["A", "B"]))) fails e
      and e.message == "Sign out before visitors use this device."
  })
}

test "a flood of visits is held back for a minute" {
  play(() => {
    id = opened(signed_in("admin"), ["A", "B"])
    for _ in 0..200 { _ = arrive(id) }
    expect arrive(id) fails e and e.message.contains("try again in a minute")
    wait(1m)
    expect arrive(id).asked.prompt == "A"
  })
}
