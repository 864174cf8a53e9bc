// These tests break each rule in `State.rules` on purpose. The mutations never do, so nothing else
// would notice if a rule were weakened or removed.

fn sample_survey() -> Survey {
  Survey { details: Details { title: "Ice Age" }, author_id: "eve" }
}

fn sample_state() -> State {
  var sample = State {}
  sample.surveys.insert("draft", sample_survey())
  sample
}

// Returns the name of the rule that an edit to the sample breaks, or "" if it's allowed.
fn broken_rule(role: Role = :curator, make_edit: fn(edit State)) -> Text {
  before = sample_state()
  var after = copy before, tx = saved_state.fake_tx("me", Moment.epoch(), role.rank())
  make_edit(edit after)
  saved_state.run_rules(before, after, edit tx)
  if tx.broken_rule is some(rule) { "{rule.text()}" } else { "" }
}

test "only an evaluator can set someone else's name" {
  expect broken_rule(db => db.names.put("me", "Me")) == ""
  expect broken_rule(db => db.names.put("ann", "Ann")).contains("someone else's name")
  expect broken_rule(Role.evaluator, db => db.names.put("ann", "Ann")) == ""
}

test "only an evaluator can change a survey" {
  expect broken_rule(Role.evaluator, db => db.surveys.put("new", sample_survey())) == ""
  expect broken_rule(db => db.surveys.put("new", sample_survey())).contains("change a survey")
  expect broken_rule(db => db.surveys.remove("draft")).contains("change a survey")
}
