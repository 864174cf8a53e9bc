// Listing surveys and setting them up.
import server/backend { Staff, Tx, User }
import ../share/survey_details { Details, Title }
import ./access
import ./account
import ./state { State, Survey }

pub data ListedSurvey { key id: Text, title: Text, author: Text }

export query list(user: User, db: State) -> List<ListedSurvey> {
  access.surveys(db, user).map(((id, survey)) => ListedSurvey {
    id,
    title: survey.details.title,
    author: account.name_of(db, survey.author_id),
  })
}

// Returns the new survey's id.
export mutation add(evaluator: Staff, edit db: State, edit tx: Tx, title: Title) -> Text {
  id = tx.new_id()
  db.surveys.insert(id, Survey { details: Details { title }, author_id: evaluator.id })
  id
}
