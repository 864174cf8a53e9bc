// Listing surveys and setting them up.
import calls { Edit, Seen }
import server/backend { Staff, Tx, User }
import ../share/survey_details { Details, Title }
import ../share/tally { Tally }
import ../share/wording { min_questions, Question }
import ./access
import ./account
import ./counting { is_countable, is_tally_of, set_aside_count }
import ./state { Stage, State, Survey }

pub data ListedSurvey {
  key id: Text,
  title: Text,
  author: Text,
  stage: Stage,
  question_count: Int,
  tally: Tally?,
  set_aside: Int,
}

export query list(user: User, db: State) -> List<ListedSurvey> {
  claim if is_countable(db) {
    succeeds and every listed in result {
      is_tally_of(listed.tally, db, listed.id)
        and listed.set_aside == set_aside_count(db, listed.id)
    }
  }

  access.surveys(db, user).map(((id, survey)) => {
    results = access.results(db, user, id)
    ListedSurvey {
      id,
      title: survey.details.title,
      author: account.name_of(db, survey.author_id),
      stage: db.stage_of(id),
      question_count: survey.questions.size,
      tally: results?.tally,
      set_aside: results?.set_aside else 0,
    }
  })
}

pub data ShownSurvey { key id: Text, details: Details, questions: List<Question>, stage: Stage }

fn shown(db: State, id: Str, survey: Survey) -> ShownSurvey {
  ShownSurvey { id, details: survey.details, questions: survey.questions, stage: db.stage_of(id) }
}

export query one(user: User, db: State, id: Text) -> ShownSurvey {
  shown(db, id, access.survey(db, user, id))
}

// Returns the new survey's id.
export mutation add(evaluator: Staff, edit db: State, edit tx: Tx, title: Title) -> Text {
  id = tx.new_id()
  db.surveys.insert(id, Survey { details: Details { title }, author_id: evaluator.id })
  id
}

export mutation set_details(
  evaluator: Staff,
  edit db: State,
  id: Text,
  change: Edit<Details>,
) -> Details {
  survey = access.survey_to_run(db, evaluator, id)
  details = change.over(survey.details)
  db.surveys.put(id, Survey { ..survey, details })
  details
}

// Opening locks the questions, so it's refused if they aren't the ones that the evaluator saw.
export mutation open(evaluator: Staff, edit db: State, seen: Seen<ShownSurvey>) {
  id = seen.value.id
  survey = access.survey_to_run(db, evaluator, id)
  if survey.is_open { return }
  seen.check_unchanged(shown(db, id, survey))
  if survey.questions.size < min_questions {
    fail calls.invalid("Add at least {min_questions} questions first, so that they can rotate.")
  }

  db.surveys.put(id, Survey { ..survey, is_open: true })
}

// Those who are partway through may finish, or they'd be counted as having walked away.
export mutation close(evaluator: Staff, edit db: State, id: Text) {
  db.surveys.put(id, Survey { ..access.survey_to_run(db, evaluator, id), is_open: false })
}

// Makes a draft that has the questions with these ids, and returns its id.
export mutation copy_to_draft(
  evaluator: Staff,
  edit db: State,
  edit tx: Tx,
  id: Text,
  question_ids: List<Text>,
) -> Text {
  original = access.survey_to_run(db, evaluator, id)
  questions = original.questions.filter(question => question_ids.has(question.id))
  suffix = if questions.size < original.questions.size { "shorter" } else { "copy" }
  title = Title.of("{original.details.title} ({suffix})") else original.details.title
  details = Details { ..original.details, title }
  copy_id = tx.new_id()
  db.surveys.insert(copy_id, Survey { details, author_id: evaluator.id, questions })
  copy_id
}

export mutation delete(evaluator: Staff, edit db: State, seen: Seen<ShownSurvey>) {
  id = seen.value.id
  seen.check_unchanged(shown(db, id, access.draft(db, evaluator, id)))
  db.surveys.remove(id)
  _ = db.entries.remove_range(:under(id))
}
