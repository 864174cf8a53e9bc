// What the server saves, and the rules that it follows. Rows are held in memory, and each change is
// synced to a log on disk before the reply is sent.
import server/members
import server/private_rows { Private }
import server/saved_state
import server/store
import ../share/survey_details { Details }
import ../share/trail { Trail }
import ../share/wording { Answer, max_questions, min_questions, Question }
import ./roles { Role }
import ./visit { Visit }

// A form shows the message that follows each `where`.
pub type UserName = Text
  where not it.is_blank() and it.char_count() <= 100, "Enter a name of up to 100 characters."

pub data Survey {
  details: Details,
  author_id: Text,
  questions: List<Question> = [],
  is_open: Bool = false,
} where questions.size <= max_questions and (questions.size >= min_questions or not is_open)

// A survey that's closed before anyone has visited is a draft again.
pub type Stage = draft | open | closed

// A survey's id, and how many visits it had before this one.
pub type VisitKey = (Text, Int)

// A survey's id, the question's index, and the visit's number.
pub type AnswerKey = (Text, Int, Int)

pub data VisitIndexes {
  ticket: store.Index<Text>,
  deadline: store.Due,
  // A survey's id, and a trail's `first` and `answered`. Results are counted from this, so they
  // take no longer as visits pile up.
  ending: store.Index<(Text, Int, Int)>,
}

pub VisitIndexes is store.Indexes<VisitKey, Visit> {
  fn add_keys(edit self, key: VisitKey, visit: Visit) {
    match visit.progress {
      :underway(deadline) => {
        @ticket.add_unique(visit.ticket)
        @deadline.add(deadline)
      }
      :over => @ending.add((key.0, visit.trail.first, visit.trail.answered))
    }
  }
}

pub type State {
  // By user id. Show these to others, and not email addresses.
  pub names: store.Table<Text, UserName> = store.Table(),
  pub surveys: store.Table<Text, Survey> = store.Table(),  // by id
  pub visits: store.Table<VisitKey, Visit, store.InMemory, VisitIndexes> = store.Table(),
  pub answers: store.Table<AnswerKey, Private<Answer>> = store.Table(),
}

pub State is store.Tables

pub fn State.stage_of(self, survey_id: Str) -> Stage {
  if @surveys.get(survey_id)?.is_open == true { return :open }
  if @visits.count_under(survey_id) > 0 { :closed } else { :draft }
}

pub const database = saved_state.Database<State>.new()

// Users sign in with an email address that they've shown is theirs. Their session is in a cookie.
pub const store_options: saved_state.Options = saved_state.Options {
  members: members.Options {
    token_transport: :cookie,
    names: :confirmed_emails,
    // So that an admin who leaves can be removed by another. Any admin can then demote or disable
    // the rest, so say that in your README.
    top_role: Role.admin.rank(),
  },
}

pub State is saved_state.Stored {
  keeps_members = true
  keeps_jobs = true
  staff_role = Role.evaluator.rank()  // The lowest rank for an export that takes `Staff`.

  // This runs after every change, whichever mutation or job made it. If a rule is broken, nothing
  // is saved. state.tests breaks each one on purpose.
  fn rules(before: State, after: State, edit tx: saved_state.Tx) {
    State { names, surveys, visits, answers } = after
    is_evaluator = tx.role >= Role.evaluator.rank()

    only_own_name = names.all_changes(before.names, (member_id, _, _) => member_id == tx.user_id)
    tx.guard_rule("only an evaluator can set someone else's name", only_own_name or is_evaluator)

    by_evaluator = surveys.all_changes(before.surveys, (_, _, _) => is_evaluator)
    tx.guard_rule("only an evaluator can change a survey", by_evaluator)

    keeps_questions = surveys.all_changes(before.surveys, (id, old_survey, new_survey) => {
      visits.count_under(id) == 0 or new_survey?.questions == old_survey?.questions
    })

    tx.guard_rule("a survey that has had a visitor keeps its questions", keeps_questions)

    begins_open = visits.all_changes(before.visits, ((id, _), old_visit, new_visit) => {
      (none, some(begun)) = (old_visit, new_visit) else return true
      surveys.get(id) is some(survey)
        and survey.is_open
        and begun.trail.size == survey.questions.size
        and begun.trail.answered == 0
    })

    tx.guard_rule("a visit begins in an open survey, with nothing answered", begins_open)

    rotates = visits.all_changes(before.visits, ((id, number), old_visit, new_visit) => {
      (none, some(begun)) = (old_visit, new_visit) else return true
      last_first = before.visits.get((id, number - 1))?.trail.first
      number == before.visits.count_under(id)
        and begun.trail.first == Trail.following(last_first, begun.trail.size).first
    })

    tx.guard_rule("each visit begins one question on from the last", rotates)

    stays_over = visits.all_changes(before.visits, (_, old_visit, new_visit) => {
      previous = old_visit else return true
      previous.is_live(tx.now) or new_visit == previous.ended()
    })

    tx.guard_rule("a visit that has ended or expired isn't continued", stays_over)

    moves_by_answering = visits.all_changes(before.visits, ((id, number), old_visit, new_visit) => {
      from = old_visit?.trail else return true
      to = new_visit?.trail else return false
      to == from
        or ((to.size, to.first, to.answered - 1) == (from.size, from.first, from.answered)
          and from.showing() is some(question)
          and answers.has((id, question, number)))
    })

    tx.guard_rule("a visit only moves on by answering the question shown", moves_by_answering)

    was_asked = answers.all_changes(before.answers, ((id, question, number), old_answer, _) => {
      old_answer is not none
        or (before.visits.get((id, number)) is some(asking)
          and asking.trail.showing() == question
          and visits.get((id, number))?.trail.answered == asking.trail.answered + 1)
    })

    tx.guard_rule("an answer is to the question that its visit was showing", was_asked)

    stays_as_given = answers.all_changes(before.answers, (_, old_answer, new_answer) => {
      old_answer is none or (new_answer is none and is_evaluator)
    })

    tx.guard_rule("no answer is reworded, and only an evaluator removes one", stays_as_given)
  }
}
