// All that a visitor can call. None of it reads an answer, so none of it can reveal one.
import calls
import time
import server/backend { Tx, User }
import server/private_rows { Private }
import ../share/survey_details { Details }
import ../share/trail { QuestionCount, Trail }
import ../share/wording { Answer, Wording }
import ./access
import ./state { museum, State, Survey, VisitKey }
import ./visit { Visit }

// This is far more than a gallery holds, and limits how fast a stranger can fill the server.
const max_visits_a_minute = 200

pub data Welcome { details: Details, question_count: Int }

// The question that a visitor is to answer now, and how long they may leave it.
pub data Turn {
  ticket: Text,
  position: Int,
  question_count: Int,
  asked: Wording,
  limit: time.Seconds,
}

// Gives none unless the survey is open.
export query welcome(db: State, survey_id: Text) -> Welcome? by anyone {
  survey = try access.open_survey(db, survey_id)
  Welcome { details: survey.details, question_count: survey.questions.size }
}

export mutation begin(user: User?, edit db: State, edit tx: Tx, survey_id: Text) -> Turn by anyone {
  spec earlier_visits = (old db).visits.count_under(survey_id)
  claim succeeds
    == (user is none
      and (old db).surveys.row(survey_id)?.is_open == true
      and not ((old db).visits.row((survey_id, earlier_visits - 200)) is some(earlier)
        and earlier.began <= tx.now < earlier.began + 1m))
  claim if succeeds { is_turn_of(result, db, (survey_id, earlier_visits)) }
  claim if succeeds {
    db.visits.differs_only_at((old db).visits, (survey_id, earlier_visits))
  }

  access.check_nobody_signed_in(user)
  survey = access.open_survey(db, survey_id) else fail calls.invalid("This survey isn't open.")
  size = QuestionCount.of(survey.questions.size) else panic("an open survey has enough questions")
  number = db.visits.count_under(survey_id)
  if db.visits.get((survey_id, number - max_visits_a_minute)) is some(earlier)
      and earlier.began <= tx.now < earlier.began + 1m {
    fail calls.invalid("A lot of people are answering just now. Please try again in a minute.")
  }

  visit = Visit {
    ticket: tx.new_id(),
    began: tx.now,
    trail: Trail.following(db.visits.get((survey_id, number - 1))?.trail.first, size),
    progress: :underway(tx.now + survey.details.idle_limit()),
  }

  db.visits.insert((survey_id, number), visit)
  turn_of(survey, visit) else panic("a new visit has a question to show")
}

// Gives the next question, or none if that was the last. `position` is the Turn's, so that an
// answer that arrives twice can't be taken for the next question's.
export mutation answer(
  edit db: State,
  edit tx: Tx,
  ticket: Text,
  position: Int,
  given: Answer,
) -> Turn? by anyone {
  spec held = access.visit(old db, ticket)
  claim succeeds
    == (held is some((key, visit))
      and visit.is_live(tx.now)
      and position == visit.trail.answered
      and wording_shown(old db, key)?.format.accepts(given) == true)
  claim if succeeds and held is some((key, visit)) {
    visit.trail.showing() is some(question)
      and db.answers.row((key.0, question, key.1)) == Private(museum, given)
      and db.visits.row(key)?.trail.answered == position + 1
      and is_turn_of(result, db, key)
      and db.visits.differs_only_at((old db).visits, key)
  }

  ((survey_id, number), visit) = access.live_visit(db, ticket, tx.now)
  survey = survey_of(db, survey_id)
  question = visit.trail.showing() else panic("a live visit has a question to show")
  if position != visit.trail.answered { fail calls.invalid("That question isn't showing now.") }
  if not survey.questions[question].wording.format.accepts(given) {
    fail calls.invalid("That isn't one of this question's answers.")
  }

  advanced = visit.advanced(tx.now + survey.details.idle_limit())
  db.answers.insert((survey_id, question, number), access.sealed(given))
  db.visits.put((survey_id, number), advanced)
  turn_of(survey, advanced)
}

// Says that the visitor is still there. It gives the question that they're on, so that a page that
// has missed a reply can catch up.
export mutation stay(edit db: State, edit tx: Tx, ticket: Text) -> Turn by anyone {
  spec held = access.visit(old db, ticket)
  claim succeeds == (held is some((_, visit)) and visit.is_live(tx.now))
  claim if succeeds and held is some((key, visit)) {
    db.visits.row(key) == Visit { ..visit, progress: :underway(tx.now + result.limit) }
      and is_turn_of(result, db, key)
      and db.visits.differs_only_at((old db).visits, key)
  }

  (key, visit) = access.live_visit(db, ticket, tx.now)
  survey = survey_of(db, key.0)
  db.visits.put(key, Visit { ..visit, progress: :underway(tx.now + survey.details.idle_limit()) })
  turn_of(survey, visit) else panic("a live visit has a question to show")
}

// Ends a visit without waiting for it to expire. It does nothing to one that's already over.
export mutation leave(edit db: State, ticket: Text) by anyone {
  claim succeeds and every key: VisitKey {
    db.visits.row(key) == (old db).visits.row(key).map(visit => {
      if visit.ticket == ticket { Visit { ..visit, progress: :over } } else { visit }
    })
  }

  (key, visit) = access.visit(db, ticket) else return
  db.visits.put(key, visit.ended())
}

// A job calls this at each visit's deadline.
pub fn expire(edit db: State, edit _tx: Tx, key: VisitKey) {
  claim db.visits.row(key)
    == (old db).visits.row(key).map(visit => Visit { ..visit, progress: :over })
  claim db.visits.differs_only_at((old db).visits, key)

  visit = db.visits.get(key) else panic("a row that's due is there")
  db.visits.put(key, visit.ended())
}

fn survey_of(db: State, id: Str) -> Survey {
  db.surveys.get(id) else panic("a survey that has visits is never deleted")
}

fn turn_of(survey: Survey, visit: Visit) -> Turn? {
  Turn {
    ticket: visit.ticket,
    position: visit.trail.answered,
    question_count: visit.trail.size,
    asked: survey.questions[try visit.trail.showing()].wording,
    limit: survey.details.idle_limit(),
  }
}

// ## What the claims mean

// The question that a saved visit is on, which is the one that it counts against if it ends there.
spec fn wording_shown(db: State, key: VisitKey) -> Wording? {
  question = try (try db.visits.row(key)).trail.showing()
  (try db.surveys.row(key.0)).questions.get(question)?.wording
}

// A visitor is sent that question, their own ticket and their survey's time limit. Once they've
// answered everything they're sent none, and their visit is over.
spec fn is_turn_of(sent: Turn?, db: State, key: VisitKey) -> Bool {
  visit = db.visits.row(key) else return false
  turn = sent else return visit.trail.answered == visit.trail.size and visit.progress is :over
  visit.progress is :underway(_)
    and turn.asked == wording_shown(db, key)
    and (turn.ticket, turn.position, turn.question_count)
      == (visit.ticket, visit.trail.answered, visit.trail.size)
    and db.surveys.row(key.0) is some(survey)
    and turn.limit == 1s * survey.details.idle_seconds
}
