// Who may see and do what. The staff's exports get their surveys, visits, entries and answers from
// these functions. gallery.stet asks here for an open survey or a ticket's visit, and then looks up
// for itself the other rows that it needs.
//
// Everyone who has an account works for the museum, and may read every survey. So a function that
// takes a `User` is for any of them, and one that takes `Staff` is for evaluators and admins.
import calls
import server/backend { Staff, User }
import server/private_rows { Private }
import ../share/stretch { Stretch }
import ../share/wording { Answer }
import ./counting { Results }
import ./covering
import ./state { AnswerKey, Entry, EntryKey, museum, State, Survey, VisitKey }
import ./visit { Visit }

// ## The museum's staff

// The newest comes first.
pub fn surveys(db: State, _reader: User) -> List<(Text, Survey)> {
  db.surveys.all().reversed().to_list()
}

pub fn survey(db: State, _reader: User, id: Str) -> Survey {
  db.surveys.get(id) else fail calls.not_found("There's no such survey. It may have been deleted.")
}

// They're numbered from 0, with no gaps.
pub fn visit_count(db: State, _reader: User, survey_id: Str) -> Int {
  db.visits.count_under(survey_id)
}

pub fn has_visit(db: State, _reader: User, key: VisitKey) -> Bool { db.visits.has(key) }

// For a visit that's known to exist. It has its ticket, so don't send it on as it is.
pub fn numbered_visit(db: State, _reader: User, key: VisitKey) -> Visit {
  db.visits.get(key) else panic("no visit is ever deleted")
}

pub fn visit_count_in(db: State, _reader: User, survey_id: Str, stretch: Stretch) -> Int {
  db.visits_begun_in(survey_id, stretch).count()
}

// The newest comes first. With a stretch, it gives only those of the visits that began in that.
pub fn visit_numbers(db: State, _reader: User, survey_id: Str, within: Stretch?) -> List<Int> {
  stretch =
    within else return List.filled_by(db.visits.count_under(survey_id), number => number).reversed()

  db.visits_begun_in(survey_id, stretch).map(row => row.key().1).sorted().reversed()
}

// The visits that are set aside, by their numbers. Each has its ticket, so don't send one on as it
// is.
pub fn set_aside(db: State, _reader: User, survey_id: Str) -> Map<Int, Visit> {
  covering.set_aside(db, survey_id)
}

// The oldest comes first.
pub fn entries(db: State, _reader: User, survey_id: Str) -> List<(EntryKey, Entry)> {
  db.entries.all().under(survey_id).to_list()
}

// Gives none if the survey hasn't had a visitor.
pub fn results(db: State, _reader: User, survey_id: Str) -> Results? {
  counting.results(db, survey_id)
}

pub fn survey_to_run(db: State, evaluator: Staff, id: Str) -> Survey {
  survey(db, User.of_staff(evaluator), id)
}

// A survey whose questions may still be changed.
pub fn draft(db: State, evaluator: Staff, id: Str) -> Survey {
  found = survey_to_run(db, evaluator, id)
  if found.is_open {
    fail calls.invalid("This survey is open, so its questions are locked.")
  }

  if db.stage_of(id) is :closed {
    fail calls.invalid("This survey has had visitors, so its questions are locked.")
  }

  found
}

// ## Visitors

pub fn open_survey(db: State, id: Str) -> Survey? {
  found = try db.surveys.get(id)
  if found.is_open { found } else { none }
}

// On a device where staff are signed in, a visitor could go to the results and read the others'
// answers. Refusing also keeps the staff's own trials out of the figures.
pub fn check_nobody_signed_in(user: User?) {
  if user is not none {
    fail calls.forbidden("Sign out before visitors use this device.")
  }
}

// A ticket stops working once its visit is over.
pub fn visit(db: State, ticket: Str) -> (VisitKey, Visit)? {
  claim if result is some((key, found)) {
    db.visits.row(key) == found and found.ticket == ticket and found.progress is :underway(_)
  }

  claim every key: VisitKey {
    if db.visits.row(key) is some(other)
        and other.ticket == ticket
        and other.progress is :underway(_) {
      result == some((key, other))
    }
  }

  db.visits.find(it => it.ticket, ticket)
}

pub fn live_visit(db: State, ticket: Str, now: Moment) -> (VisitKey, Visit) {
  if visit(db, ticket) is some((key, found)) and found.is_live(now) { return (key, found) }
  fail calls.not_found("This visit has ended. Please start again.")
}

// ## Answers

pub fn sealed(take answer: Answer) -> Private<Answer> { Private(museum, answer) }

// One question's answers, by the number of their visit.
pub fn answers(db: State, reader: User, survey_id: Str, question: Int) -> Map<Int, Answer> {
  var found = Map<Int, Answer>()
  for row in db.answers.all().under((survey_id, question)) {
    found[row.key().2] = unsealed(row.value(), reader)
  }

  found
}

pub fn answer(db: State, reader: User, key: AnswerKey) -> Answer? {
  unsealed(try db.answers.get(key), reader)
}

// This is the only way to read an answer, and only someone who is signed in has a `User` to call it
// with.
pub fn unsealed(stored: Private<Answer>, _reader: User) -> Answer {
  stored.read(private_rows.read_as(museum)) else panic("every answer is the museum's")
}
