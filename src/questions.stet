// Writing a survey's questions.
import calls { Edit, Seen }
import server/backend { Staff, Tx }
import ../share/wording { max_questions, Question, Wording }
import ./access
import ./state { State, Survey }

export mutation add(
  evaluator: Staff,
  edit db: State,
  edit tx: Tx,
  survey_id: Text,
  asked: Wording,
) {
  var survey = access.draft(db, evaluator, survey_id)
  if survey.questions.size >= max_questions {
    fail calls.invalid("A survey can have at most {max_questions} questions.")
  }

  survey.questions.push(Question { id: tx.new_id(), wording: asked })
  db.surveys.put(survey_id, survey)
}

export mutation reword(
  evaluator: Staff,
  edit db: State,
  survey_id: Text,
  id: Text,
  change: Edit<Wording>,
) -> Wording {
  var survey = access.draft(db, evaluator, survey_id)
  index = index_of(survey, id)
  reworded = change.over(survey.questions[index].wording)
  survey.questions[index].wording = reworded
  db.surveys.put(survey_id, survey)
  reworded
}

export mutation remove(evaluator: Staff, edit db: State, survey_id: Text, seen: Seen<Question>) {
  var survey = access.draft(db, evaluator, survey_id)
  index = index_of(survey, seen.value.id)
  seen.check_unchanged(survey.questions.remove(index))
  db.surveys.put(survey_id, survey)
}

// Puts a question just above the one whose id is `before`, or else last.
export mutation move(evaluator: Staff, edit db: State, survey_id: Text, id: Text, before: Text?) {
  var survey = access.draft(db, evaluator, survey_id)
  moved = survey.questions.remove(index_of(survey, id))
  place = if before is some(next_id) { index_of(survey, next_id) } else { survey.questions.size }
  survey.questions.insert(place, moved)
  db.surveys.put(survey_id, survey)
}

fn index_of(survey: Survey, id: Str) -> Size {
  survey.questions.find_where(question => question.id == id)
    else fail calls.not_found("That question has been removed.")
}
