// Who may see and do what. Queries and mutations get their rows from these functions.
//
// Everyone who has an account works for the museum, and may read every survey. So a function that
// takes a `User` is for any of them, and one that takes `Staff` is for evaluators and admins.
import server/backend { User }
import ./state { State, Survey }

// The newest comes first.
pub fn surveys(db: State, _reader: User) -> List<(Text, Survey)> {
  db.surveys.all().reversed().to_list()
}
