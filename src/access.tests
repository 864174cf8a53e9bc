import calls { Edit, Seen }
import extra/data_table { Query }
import server/access_test { Customer }
import server/scenarios { anonymous, checkpoint }
import server/two_worlds
import ./answers
import ./entries
import ./gallery
import ./helpers {
  arrive, between, drafted, invited, mailed_code, opened_with_each_kind, say_yes, set_stretch_aside,
  set_visit_aside, signed_in, visit_saying,
}
import ./main { play }
import ./people
import ./questions
import ./surveys
import ./reset
import ./visits

// The museum's staff all work on the same surveys, so this is about roles and outsiders. It finds
// each export by itself.
test "each route refuses those whom it isn't for" with scenarios {
  set_time_limit(5m)
  access_test.run(play, set_up_users, [:shared("/*")])
}

// The test above lets a `:shared` route send anything. This one plays a scene twice, changing only
// a secret, and fails if any route then sends an outsider something different.
test "only staff can tell what a member's email address is" with scenarios {
  set_time_limit(5m)
  two_worlds.run(play, worlds => {
    (admin, (bo, _)) = (signed_in("admin"), invited("bo"))
    _ = worlds.secretly_either(
      owner: admin,
      outsiders: [bo, anonymous()],
      () => admin.post_call(Server.people.invite("Ann", "ann@example.com", :curator)),
      () => admin.post_call(Server.people.invite("Ann", "amy@example.com", :curator)),
    )

    // The test can't make up arguments for these.
    id = drafted(admin, ["A", "B"])
    draft = admin.send(Server.surveys.one(id))
    question = draft.questions[0]
    open_id = opened_with_each_kind(admin)
    _ = visit_saying(open_id, [:wrote("Tusks")])
    for outsider in [copy bo, anonymous()] {
      rewording = Edit.of(question.wording, question.wording)
      _ = outsider.post_call(Server.questions.reword(id, question.id, rewording))
      _ = outsider.post_call(Server.questions.remove(id, Seen.of(question)))
      _ = outsider.post_call(Server.surveys.open(Seen.of(draft)))
      _ = outsider.post_call(Server.gallery.begin(open_id))
      _ = outsider.post_call(Server.answers.remove(open_id, 0, 0))
      _ = outsider.post_call(Server.entries.add(open_id, :visit(0), "A test"))
    }
  })
}

test "nothing that a visitor calls tells them what the one before answered" with scenarios {
  set_time_limit(5m)
  two_worlds.run(play, worlds => {
    (admin, visitor) = (signed_in("admin"), anonymous())
    id = opened_with_each_kind(admin)
    ticket = arrive(id).ticket
    _ = worlds.secretly_either(
      owner: admin,
      outsiders: [copy visitor],
      () => anonymous().post_call(Server.gallery.answer(ticket, 0, :wrote("Loved it"))),
      () => anonymous().post_call(Server.gallery.answer(ticket, 0, :wrote("Hated it"))),
    )

    // They go on with the first visitor's ticket, and then round to the same question on their own.
    _ = visitor.send(Server.gallery.answer(ticket, 1, :picked(0)))
    var turn = visitor.send(Server.gallery.begin(id))
    for _ in 0..2 {
      turn = visitor.send(say_yes(turn)) else panic("there are three")
    }

    expect turn.asked.prompt == "Why?"

    // The test can't make up a code that works.
    since = checkpoint()
    admin.send(Server.people.invite("Cy", "cy@example.com", :curator))
    visitor.send(Server.reset.set_password(mailed_code("cy", since), "a-password"))
  })
}

// List what a lower role may use after `except`, so that a route that's added later is refused too.
const only_for_accounts = """
  /surveys/* /_calls/* except /_calls/account/join /_calls/account/sign_in /_calls/reset/* /_calls/session
  /_calls/sign_out /_calls/gallery/* /_calls/account/is_signed_in
  """

const only_for_evaluators = """
  /_calls/* except /_calls/account/* /_calls/reset/* /_calls/session /_calls/sign_out
  /_calls/gallery/* /_calls/surveys/list /_calls/surveys/one /_calls/results/of_survey
  /_calls/answers/summaries /_calls/answers/written /_calls/visits/list /_calls/entries/list
  """

const only_for_admins = """
  /_calls/people/* except /_calls/people/list /_calls/people/invite /_calls/people/withdraw
  /_calls/people/set_disabled
  """

// This is called for each of two users, on one server. If the test can't make an export work, it
// prints a line to add here, and a release waits for that.
fn set_up_users(name: Str) -> Customer {
  ((user, _), (signed_out, _), admin) = (invited(name), invited("old-{name}"), signed_in("admin"))
  expect signed_out.post("/_calls/sign_out", "").status() == 204
  ((clerk, _), (leaver, leaver_id)) =
    (invited("clerk-{name}", :evaluator), invited("left-{name}", :evaluator))
  admin.send(Server.people.set_disabled(leaver_id, true))
  draft = drafted(admin, ["Was {name} here?", "Will {name} be back?"])
  [first, second] = admin.send(Server.surveys.one(draft)).questions else panic("it has two")
  admin.send(Server.questions.move(draft, second.id, some(first.id)))
  visited = opened_with_each_kind(admin)
  _ = visit_saying(visited, [:wrote("I'm {name}"), :picked(0)])
  _ = user.send(Server.visits.list(visited, between("10:00", "10:30"), Query {}))
  _ = set_stretch_aside(admin, visited, "10:00", "10:30", "{name}'s trial")
  _ = set_visit_aside(admin, visited, 1)
  Customer {
    people: [copy user],
    staff: [copy admin, copy clerk],  // They may see every user's data.
    staff_only: ["/_calls/people/*"],
    refused: [
      (signed_out, only_for_accounts),
      (leaver, only_for_accounts),
      (user, only_for_evaluators),
      (clerk, only_for_admins),
    ],
  }
}
