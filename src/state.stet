// What the server saves, and the rules that it follows. Rows are held in memory, and each change is
// synced to a log on disk before the reply is sent.
import server/members
import server/private_rows { Private }
import server/saved_state
import server/store
import ../share/set_aside { Cover, Reason }
import ../share/stretch { Stretch }
import ../share/survey_details { Details }
import ../share/wording { Answer, max_questions, min_questions, Question }
import ./roles { Role }
import ./rules
import ./visit { Visit }

// A form shows the message that follows each `where`.
pub type UserName = Text
  where not it.is_blank() and it.char_count() <= 100, "Enter a name of up to 100 characters."

pub data Survey {
  details: Details,
  author_id: Text,
  questions: List<Question> = [],
  is_open: Bool = false,
} where questions.size <= max_questions and (questions.size >= min_questions or not is_open)

// A survey that's closed before anyone has visited is a draft again.
pub type Stage = draft | open | closed

// A survey's id, and how many visits it had before this one.
pub type VisitKey = (Text, Int)

// A survey's id, the question's index, and the visit's number.
pub type AnswerKey = (Text, Int, Int)

// An entry sets aside the visits that it covers, so that they're left out of every figure.
pub data Entry { cover: Cover, reason: Reason, author_id: Text, made: Moment }

// A survey's id, and the entry's own, which sorts after those of earlier ones.
pub type EntryKey = (Text, Text)

// Answers belong to the museum, so not even the visitor who gave one can read it back.
pub const museum = "museum"

pub data VisitIndexes {
  ticket: store.Index<Text>,
  deadline: store.Due,
  began: store.Index<(Text, Moment)>,  // after the survey's id
  // A survey's id, and a trail's `first` and `answered`. Results are counted from this, so they
  // take no longer as visits pile up.
  ending: store.Index<(Text, Int, Int)>,
}

pub VisitIndexes is store.Indexes<VisitKey, Visit> {
  fn add_keys(edit self, key: VisitKey, visit: Visit) {
    @began.add((key.0, visit.began))
    match visit.progress {
      :underway(deadline) => {
        @ticket.add_unique(visit.ticket)
        @deadline.add(deadline)
      }
      :over => @ending.add((key.0, visit.trail.first, visit.trail.answered))
    }
  }
}

pub type State {
  // By user id. Show these to others, and not email addresses.
  pub names: store.Table<Text, UserName> = store.Table(),
  // By user id, the id of whoever last invited them. Earlier releases didn't save that.
  pub inviters: store.Table<Text, Text> = store.Table(),
  pub surveys: store.Table<Text, Survey> = store.Table(),  // by id
  pub visits: store.Table<VisitKey, Visit, store.InMemory, VisitIndexes> = store.Table(),
  pub answers: store.Table<AnswerKey, Private<Answer>> = store.Table(),
  pub entries: store.Table<EntryKey, Entry> = store.Table(),
}

pub State is store.Tables

pub fn State.stage_of(self, survey_id: Str) -> Stage {
  if @surveys.get(survey_id)?.is_open == true { return :open }
  if @visits.count_under(survey_id) > 0 { :closed } else { :draft }
}

pub type VisitsByTime = store.Iter<VisitKey, Visit, store.InMemory, store.ByIndex<(Text, Moment)>>

// The clock may have been put back, so the order of their times needn't be that of their numbers.
pub fn State.visits_begun_in(self, survey_id: Str, stretch: Stretch) -> VisitsByTime {
  @visits.all_by(it => it.began).from((survey_id, stretch.from)).before((survey_id, stretch.to))
}

pub const database = saved_state.Database<State>.new()

// Users sign in with an email address that they've shown is theirs. Their session is in a cookie.
pub const store_options: saved_state.Options = saved_state.Options {
  members: members.Options {
    token_transport: :cookie,
    names: :confirmed_emails,
    // So that an admin who leaves can be removed by another. Any admin can then demote or disable
    // the rest.
    top_role: Role.admin.rank(),
  },
}

pub State is saved_state.Stored {
  keeps_members = true
  keeps_jobs = true
  staff_role = Role.evaluator.rank()  // The lowest rank for an export that takes `Staff`.

  // This runs after every change, whichever mutation or job made it. If a rule is broken, nothing
  // is saved, and each `proved require` shows that no change can break that one.
  fn rules(before: State, after: State, edit tx: saved_state.Tx) {
    State { names, inviters: _, surveys, visits: _, answers: _, entries } = after
    is_evaluator = tx.role >= Role.evaluator.rank()

    only_own_name = names.all_changes(before.names, (member_id, _, _) => member_id == tx.user_id)
    tx.guard_rule("only an evaluator can set someone else's name", only_own_name or is_evaluator)

    tx.guard_rule(
      "an invitation says who really sent it",
      rules.invitations_name_their_sender(before, after, tx.user_id),
    )

    by_evaluator = surveys.all_changes(before.surveys, (_, _, _) => is_evaluator)
    kept_by_evaluator = tx.keeps_rule("only an evaluator can change a survey", by_evaluator)
    proved require kept_by_evaluator

    kept_locked = tx.keeps_rule(
      "a survey that has had a visitor keeps its questions",
      rules.questions_are_fixed(before, after),
    )
    proved require kept_locked

    kept_fresh = tx.keeps_rule(
      "a visit begins in an open survey, with nothing answered",
      rules.visits_begin_fresh(before, after),
    )
    proved require kept_fresh

    kept_rotated = tx.keeps_rule(
      "each visit begins one question on from the last",
      rules.visits_rotate(before, after),
    )
    proved require kept_rotated

    kept_over = tx.keeps_rule(
      "a visit that has ended or expired isn't continued",
      rules.visits_stay_over(before, after, tx.now),
    )
    proved require kept_over

    kept_identity = tx.keeps_rule(
      "a visit keeps its ticket, and the time that it really began",
      rules.visits_keep_ticket_and_start(before, after, tx.now),
    )
    proved require kept_identity

    kept_timed = tx.keeps_rule(
      "a visit that goes on is given its survey's time limit",
      rules.visits_get_the_time_limit(before, after, tx.now),
    )
    proved require kept_timed

    kept_in_step = tx.keeps_rule(
      "a visit only moves on by answering the question shown",
      rules.visits_move_by_answering(before, after),
    )
    proved require kept_in_step

    kept_asked = tx.keeps_rule(
      "an answer is to the question that its visit was showing",
      rules.answers_were_asked_for(before, after),
    )
    proved require kept_asked

    kept_as_given = tx.keeps_rule(
      "no answer is reworded, and only an evaluator removes one",
      rules.answers_stay_as_given(before, after, is_evaluator),
    )
    proved require kept_as_given

    kept_picks = tx.keeps_rule(
      "only a written answer is removed",
      rules.only_written_answers_go(before, after),
    )
    proved require kept_picks

    entered_by_evaluator = entries.all_changes(before.entries, (_, _, _) => is_evaluator)
    kept_entered = tx.keeps_rule("only an evaluator makes or undoes an entry", entered_by_evaluator)
    proved require kept_entered

    kept_signed = tx.keeps_rule(
      "an entry says who made it and when, and is never edited",
      rules.entries_stay_as_made(before, after, tx.user_id, tx.now),
    )
    proved require kept_signed
  }

  // These run after every change too, and on all the saved rows when a new release starts.
  fn invariants(before: State, after: State, edit checks: saved_state.Checks) {
    kept_fitting = checks.keeps_rule(
      "an answer has a visit, and fits its question",
      rules.new_answers_fit(before, after, private_rows.read_as(museum)),
    )
    proved require kept_fitting

    checks.guard_rule(
      "an entry has a survey, and any visit it names",
      rules.entries_fit(before, after),
    )

    checks.guard_rule("a visit fits its survey", rules.new_visits_fit(before, after))
    proved require if rules.visits_fit(before) and checks.have_passed() { rules.visits_fit(after) }
  }
}
