// What the server saves, and the rules that it follows. Rows are held in memory, and each change is
// synced to a log on disk before the reply is sent.
import server/members
import server/saved_state
import server/store
import ../share/survey_details { Details }
import ../share/wording { max_questions, min_questions, Question }
import ./roles { Role }

// A form shows the message that follows each `where`.
pub type UserName = Text
  where not it.is_blank() and it.char_count() <= 100, "Enter a name of up to 100 characters."

pub data Survey {
  details: Details,
  author_id: Text,
  questions: List<Question> = [],
  is_open: Bool = false,
} where questions.size <= max_questions and (questions.size >= min_questions or not is_open)

pub type Stage = draft | open

pub type State {
  // By user id. Show these to others, and not email addresses.
  pub names: store.Table<Text, UserName> = store.Table(),
  pub surveys: store.Table<Text, Survey> = store.Table(),  // by id
}

pub State is store.Tables

pub fn State.stage_of(self, survey_id: Str) -> Stage {
  if @surveys.get(survey_id)?.is_open == true { :open } else { :draft }
}

pub const database = saved_state.Database<State>.new()

// Users sign in with an email address that they've shown is theirs. Their session is in a cookie.
pub const store_options: saved_state.Options = saved_state.Options {
  members: members.Options {
    token_transport: :cookie,
    names: :confirmed_emails,
    // So that an admin who leaves can be removed by another. Any admin can then demote or disable
    // the rest, so say that in your README.
    top_role: Role.admin.rank(),
  },
}

pub State is saved_state.Stored {
  keeps_members = true
  keeps_jobs = true
  staff_role = Role.evaluator.rank()  // The lowest rank for an export that takes `Staff`.

  // This runs after every change, whichever mutation or job made it. If a rule is broken, nothing
  // is saved. state.tests breaks each one on purpose.
  fn rules(before: State, after: State, edit tx: saved_state.Tx) {
    State { names, surveys } = after
    is_evaluator = tx.role >= Role.evaluator.rank()

    only_own_name = names.all_changes(before.names, (member_id, _, _) => member_id == tx.user_id)
    tx.guard_rule("only an evaluator can set someone else's name", only_own_name or is_evaluator)

    by_evaluator = surveys.all_changes(before.surveys, (_, _, _) => is_evaluator)
    tx.guard_rule("only an evaluator can change a survey", by_evaluator)
  }
}
