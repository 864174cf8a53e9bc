// All that a visitor can call. None of it reads an answer, so none of it can reveal one.
import calls
import time
import server/backend { Tx, User }
import ../share/survey_details { Details }
import ../share/trail { QuestionCount, Trail }
import ../share/wording { Answer, Wording }
import ./access
import ./state { State, Survey, VisitKey }
import ./visit { Visit }

// This is far more than a gallery holds, and limits how fast a stranger can fill the server.
const max_visits_a_minute = 200

pub data Welcome { details: Details, question_count: Int }

// The question that a visitor is to answer now, and how long they may leave it.
pub data Turn {
  ticket: Text,
  position: Int,
  question_count: Int,
  asked: Wording,
  limit: time.Seconds,
}

// Gives none unless the survey is open.
export query welcome(db: State, survey_id: Text) -> Welcome? by anyone {
  survey = try access.open_survey(db, survey_id)
  Welcome { details: survey.details, question_count: survey.questions.size }
}

export mutation begin(user: User?, edit db: State, edit tx: Tx, survey_id: Text) -> Turn by anyone {
  access.check_nobody_signed_in(user)
  survey = access.open_survey(db, survey_id) else fail calls.invalid("This survey isn't open.")
  size = QuestionCount.of(survey.questions.size) else panic("an open survey has enough questions")
  number = db.visits.count_under(survey_id)
  if db.visits.get((survey_id, number - max_visits_a_minute)) is some(earlier)
      and earlier.began <= tx.now < earlier.began + 1m {
    fail calls.invalid("A lot of people are answering just now. Please try again in a minute.")
  }

  visit = Visit {
    ticket: tx.new_id(),
    began: tx.now,
    trail: Trail.following(db.visits.get((survey_id, number - 1))?.trail.first, size),
    progress: :underway(tx.now + survey.details.idle_limit()),
  }

  db.visits.insert((survey_id, number), visit)
  turn_of(survey, visit) else panic("a new visit has a question to show")
}

// Gives the next question, or none if that was the last. `position` is the Turn's, so that an
// answer that arrives twice can't be taken for the next question's.
export mutation answer(
  edit db: State,
  edit tx: Tx,
  ticket: Text,
  position: Int,
  given: Answer,
) -> Turn? by anyone {
  ((survey_id, number), visit) = access.live_visit(db, ticket, tx.now)
  survey = survey_of(db, survey_id)
  question = visit.trail.showing() else panic("a live visit has a question to show")
  if position != visit.trail.answered { fail calls.invalid("That question isn't showing now.") }
  if not survey.questions[question].wording.format.accepts(given) {
    fail calls.invalid("That isn't one of this question's answers.")
  }

  advanced = visit.advanced(tx.now + survey.details.idle_limit())
  db.answers.insert((survey_id, question, number), access.sealed(given))
  db.visits.put((survey_id, number), advanced)
  turn_of(survey, advanced)
}

// Says that the visitor is still there, and gives how long they now have.
export mutation stay(edit db: State, edit tx: Tx, ticket: Text) -> time.Seconds by anyone {
  (key, visit) = access.live_visit(db, ticket, tx.now)
  limit = survey_of(db, key.0).details.idle_limit()
  db.visits.put(key, Visit { ..visit, progress: :underway(tx.now + limit) })
  limit
}

// Ends a visit without waiting for it to expire. It does nothing to one that's already over.
export mutation leave(edit db: State, ticket: Text) by anyone {
  (key, visit) = access.visit(db, ticket) else return
  db.visits.put(key, visit.ended())
}

// A job calls this at each visit's deadline.
pub fn expire(edit db: State, edit _tx: Tx, key: VisitKey) {
  visit = db.visits.get(key) else panic("a row that's due is there")
  db.visits.put(key, visit.ended())
}

fn survey_of(db: State, id: Str) -> Survey {
  db.surveys.get(id) else panic("a survey that has visits is never deleted")
}

fn turn_of(survey: Survey, visit: Visit) -> Turn? {
  Turn {
    ticket: visit.ticket,
    position: visit.trail.answered,
    question_count: visit.trail.size,
    asked: survey.questions[try visit.trail.showing()].wording,
    limit: survey.details.idle_limit(),
  }
}
