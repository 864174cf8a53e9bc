// These tests break each rule in `State.rules` on purpose. The mutations never do, so nothing else
// would notice if a rule were weakened or removed.

import ../share/wording { Format, ScaleEnds, Wording }
import ./access { sealed }
import ../share/trail { Trail }

fn sample_survey(is_open: Bool = false, size: Size = 3, format: Format = :written) -> Survey {
  questions = List.filled_by(size, index => Question {
    id: "{index}",
    wording: Wording { prompt: "Why?", format },
  })

  Survey { details: Details { title: "Ice Age" }, author_id: "eve", questions, is_open }
}

// The rules are run at the epoch, so a visit that has no time left has just expired.
fn sample_visit(first: Size, answered: Size = 0, time_left: Duration = 60s) -> Visit {
  Visit {
    ticket: "{first}",
    began: Moment.epoch(),
    trail: Trail { size: 3, first, answered },
    progress: :underway(Moment.epoch() + time_left),
  }
}

fn sample_entry(cover: Cover = :visit(0)) -> Entry {
  Entry { cover, reason: "A test", author_id: "me", made: Moment.epoch() }
}

// In the open survey, visit 0 has expired, and visit 1 has answered question 1 and is showing 2.
fn sample_state(format: Format = :written) -> State {
  var sample = State {}
  sample.surveys.insert("draft", sample_survey())
  sample.surveys.insert("open", sample_survey(is_open: true, format: format))
  sample.visits.insert(("open", 0), sample_visit(0, time_left: 0s))
  sample.visits.insert(("open", 1), sample_visit(1, answered: 1, time_left: 1s))
  given: Answer = if format is :written { :wrote("Mammoths") } else { :picked(0) }
  sample.answers.insert(("open", 1, 1), sealed(given))
  sample.entries.insert(("open", "old"), sample_entry())
  sample
}

fn answer(edit db: State, question: Int, number: Int, visit: Visit, given: Answer = :wrote("Ice")) {
  db.answers.put(("open", question, number), sealed(given))
  db.visits.put(("open", number), visit)
}

// Returns the name of the rule that an edit to the sample breaks, or "" if it's allowed.
fn broken_rule(
  role: Role = :curator,
  format: Format = :written,
  make_edit: fn(edit State),
) -> Text {
  before = sample_state(format)
  var after = copy before, tx = saved_state.fake_tx("me", Moment.epoch(), role.rank())
  make_edit(edit after)
  saved_state.run_rules(before, after, edit tx)
  if tx.broken_rule is some(rule) { "{rule.text()}" } else { "" }
}

test "only an evaluator can set someone else's name" {
  expect broken_rule(db => db.names.put("me", "Me")) == ""
  expect broken_rule(db => db.names.put("ann", "Ann")).contains("someone else's name")
  expect broken_rule(Role.evaluator, db => db.names.put("ann", "Ann")) == ""
}

test "an invitation says who really sent it" {
  expect broken_rule(Role.admin, db => db.inviters.put("ann", "me")) == ""
  expect broken_rule(Role.admin, db => db.inviters.put("ann", "eve")).contains("really sent it")
}

test "only an evaluator can change a survey" {
  expect broken_rule(Role.evaluator, db => db.surveys.put("new", sample_survey())) == ""
  expect broken_rule(db => db.surveys.put("new", sample_survey())).contains("change a survey")
  expect broken_rule(db => db.surveys.remove("draft")).contains("change a survey")
}

test "a survey that has had a visitor keeps its questions" {
  shorter = sample_survey(size: 2)
  expect broken_rule(Role.admin, db => db.surveys.put("draft", shorter)) == ""
  expect broken_rule(Role.admin, db => db.surveys.put("open", sample_survey())) == ""
  expect broken_rule(Role.admin, db => db.surveys.put("open", shorter)).contains("keeps its")
  expect broken_rule(Role.admin, db => db.surveys.remove("open")).contains("keeps its")
}

test "a visit begins in an open survey, with nothing answered" {
  expect broken_rule(db => db.visits.put(("draft", 0), sample_visit(2))).contains("an open survey")
  expect broken_rule(db => db.visits.put(("open", 2), sample_visit(2, answered: 1)))
    .contains("nothing answered")
}

test "each visit begins one question on from the last" {
  expect broken_rule(db => db.visits.put(("open", 2), sample_visit(2))) == ""
  (number, first) = each((2, 0), (2, 1), (3, 0))
  unrotated = Visit { ..sample_visit(first), ticket: "new" }
  expect broken_rule(db => db.visits.put(("open", number), unrotated)).contains("one question on")
}

test "a visit that has expired can only be ended" {
  expired = sample_visit(0, time_left: 0s)
  expect broken_rule(db => db.visits.put(("open", 0), expired.ended())) == ""
  expect broken_rule(db => db.visits.put(("open", 0), sample_visit(0))).contains("isn't continued")
  expect broken_rule(db => answer(edit db, 0, 0, sample_visit(0, answered: 1).ended()))
    .contains("isn't continued")
}

test "a visit keeps its ticket, and the time that it really began" {
  (staying, other_time) = (sample_visit(1, answered: 1), Moment.epoch() + each(1ms, 1h))
  expect broken_rule(db => db.visits.put(("open", 1), staying)) == ""
  altered = each(Visit { ..staying, ticket: "new" }, Visit { ..staying, began: other_time })
  expect broken_rule(db => db.visits.put(("open", 1), altered)).contains("keeps its ticket")
  expect broken_rule(db => db.visits.put(("open", 1), altered.ended())).contains("keeps its ticket")
  misdated = Visit { ..sample_visit(2), began: other_time }
  expect broken_rule(db => db.visits.put(("open", 2), misdated)).contains("really began")
}

test "a visit that goes on is given its survey's time limit" {
  time_left = each(0s, 59_999ms, 60_001ms, 1h)
  expect broken_rule(db => db.visits.put(("open", 2), sample_visit(2, time_left: time_left)))
    .contains("time limit")
  expect broken_rule(db => db.visits.put(("open", 1), sample_visit(1, 1, time_left)))
    .contains("time limit")
  expect broken_rule(db => answer(edit db, 2, 1, sample_visit(1, 2, time_left)))
    .contains("time limit")

  // An answer that leaves the old deadline in place cuts its visitor short.
  expect broken_rule(db => answer(edit db, 2, 1, sample_visit(1, 2, 1s))).contains("time limit")
}

test "a visit only moves on by answering the question shown" {
  expect broken_rule(db => answer(edit db, 2, 1, sample_visit(1, answered: 2))) == ""
  restarted = Visit { ..sample_visit(2, answered: 1), ticket: "1" }
  moved = each(sample_visit(1, answered: 2), sample_visit(1), restarted)
  expect broken_rule(db => db.visits.put(("open", 1), moved)).contains("only moves on")
  expect broken_rule(db => db.visits.remove(("open", 1))).contains("only moves on")
}

test "an answer is to the question that its visit was showing" {
  key = ("open", each(0, 2), each(1, 7))
  expect broken_rule(db => db.answers.put(key, sealed(:wrote("Ice")))).contains("was showing")
}

test "no answer is reworded, and only an evaluator removes one" {
  key = ("open", 1, 1)
  expect broken_rule(Role.evaluator, db => db.answers.remove(key)) == ""
  expect broken_rule(db => db.answers.remove(key)).contains("no answer is reworded")
  expect broken_rule(Role.admin, db => db.answers.put(key, sealed(:wrote("Ice"))))
    .contains("no answer is reworded")
}

test "only a written answer is removed" {
  format = each(Format.choice("Yes\nNo"), Format.scale(ScaleEnds {}))
  expect broken_rule(Role.admin, format, db => db.answers.remove(("open", 1, 1)))
    .contains("only a written answer")
}

test "only an evaluator makes or undoes an entry" {
  (role, rule) =
    each((Role.evaluator, ""), (Role.curator, "only an evaluator makes or undoes an entry"))
  expect broken_rule(role, db => db.entries.put(("open", "new"), sample_entry())) == rule
  expect broken_rule(role, db => db.entries.remove(("open", "old"))) == rule
}

test "an entry says who made it and when, and is never edited" {
  (id, entry) = each(
    ("new", Entry { ..sample_entry(), author_id: "eve" }),
    ("new", Entry { ..sample_entry(), made: Moment.epoch() + 1ms }),
    ("old", sample_entry(:visit(1))),
  )

  expect broken_rule(Role.admin, db => db.entries.put(("open", id), entry)).contains("never edited")
}

test "an entry has a survey, and any visit it names" {
  ahead = sample_entry(:stretch(Stretch { from: Moment.epoch(), to: Moment.epoch() + 1m }))
  expect broken_rule(Role.admin, db => db.entries.put(("draft", "new"), ahead)) == ""
  (survey, entry) =
    each(("gone", ahead), ("draft", sample_entry()), ("open", sample_entry(:visit(2))))
  expect broken_rule(Role.admin, db => db.entries.put((survey, "new"), entry))
    .contains("has a survey")

  var before = sample_state(), tx = saved_state.fake_tx("me", Moment.epoch(), Role.admin.rank())
  before.entries.insert(("draft", "old"), ahead)
  var after = copy before
  after.surveys.remove("draft")
  saved_state.run_rules(before, after, edit tx)
  expect tx.broken_rule is some(rule) and "{rule.text()}".contains("has a survey")
}

test "an answer fits its question" {
  (format, fitting, misfit) = each(
    (Format.choice("Yes\nNo"), Answer.picked(1), Answer.picked(2)),
    (Format.choice("Yes\nNo"), Answer.picked(0), Answer.wrote("Yes")),
    (Format.scale(ScaleEnds {}), Answer.picked(4), Answer.picked(5)),
    (Format.written, Answer.wrote("Ice"), Answer.picked(0)),
  )

  moved = sample_visit(1, answered: 2)
  expect broken_rule(format: format, db => answer(edit db, 2, 1, moved, fitting)) == ""
  expect broken_rule(format: format, db => answer(edit db, 2, 1, moved, misfit))
    .contains("fits its question")
}

// A start tests the invariants in this way, on rows that another release may have saved.
test "saved rows that don't belong together are found" {
  var saved = sample_state()
  reader = private_rows.read_as(museum)
  expect rules.new_visits_fit(State {}, saved) and rules.new_answers_fit(State {}, saved, reader)

  match each(0..3) {
    0 => saved.surveys.put("open", sample_survey(size: 2))
    1 => saved.surveys.remove("open")
    else => saved.visits.remove(("open", 0))
  }

  expect not rules.new_visits_fit(State {}, saved)
  saved.visits.remove(("open", 1))
  expect not rules.new_answers_fit(State {}, saved, reader)
}
