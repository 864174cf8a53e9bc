// Listing surveys and setting them up.
import calls { Edit, Seen }
import server/backend { Staff, Tx, User }
import ../share/survey_details { Details, Title }
import ../share/wording { Question }
import ./access
import ./account
import ./state { State, Survey }

pub data ListedSurvey { key id: Text, title: Text, author: Text }

export query list(user: User, db: State) -> List<ListedSurvey> {
  access.surveys(db, user).map(((id, survey)) => ListedSurvey {
    id,
    title: survey.details.title,
    author: account.name_of(db, survey.author_id),
  })
}

pub data ShownSurvey { key id: Text, details: Details, questions: List<Question> }

fn shown(id: Str, survey: Survey) -> ShownSurvey {
  ShownSurvey { id, details: survey.details, questions: survey.questions }
}

export query one(user: User, db: State, id: Text) -> ShownSurvey {
  shown(id, access.survey(db, user, id))
}

// Returns the new survey's id.
export mutation add(evaluator: Staff, edit db: State, edit tx: Tx, title: Title) -> Text {
  id = tx.new_id()
  db.surveys.insert(id, Survey { details: Details { title }, author_id: evaluator.id })
  id
}

export mutation set_details(
  evaluator: Staff,
  edit db: State,
  id: Text,
  change: Edit<Details>,
) -> Details {
  survey = access.survey_to_run(db, evaluator, id)
  details = change.over(survey.details)
  db.surveys.put(id, Survey { ..survey, details })
  details
}

export mutation delete(evaluator: Staff, edit db: State, seen: Seen<ShownSurvey>) {
  id = seen.value.id
  seen.check_unchanged(shown(id, access.draft(db, evaluator, id)))
  db.surveys.remove(id)
}
