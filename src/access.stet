// Who may see and do what. Queries and mutations get their rows from these functions.
//
// Everyone who has an account works for the museum, and may read every survey. So a function that
// takes a `User` is for any of them, and one that takes `Staff` is for evaluators and admins.
import calls
import server/backend { Staff, User }
import ./state { State, Survey }

// The newest comes first.
pub fn surveys(db: State, _reader: User) -> List<(Text, Survey)> {
  db.surveys.all().reversed().to_list()
}

pub fn survey(db: State, _reader: User, id: Str) -> Survey {
  db.surveys.get(id) else fail calls.not_found("There's no such survey. It may have been deleted.")
}

pub fn survey_to_run(db: State, evaluator: Staff, id: Str) -> Survey {
  survey(db, User.of_staff(evaluator), id)
}

// A survey whose questions may still be changed.
pub fn draft(db: State, evaluator: Staff, id: Str) -> Survey {
  found = survey_to_run(db, evaluator, id)
  if found.is_open {
    fail calls.invalid("This survey is open, so its questions are locked.")
  }

  found
}
