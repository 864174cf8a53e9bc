// What visitors said, for the staff. An answer is kept even if its visitor later walked away.
import calls
import text_search
import extra/data_table { Query, ServerPage }
import server/backend { Staff, User }
import ../share/wording { Question }
import ./access
import ./state { State }

// `picks` has how many chose each of the question's options.
pub data Summary { question: Question, answer_count: Int, picks: List<Int> }

export query summaries(user: User, db: State, survey_id: Text) -> List<Summary> {
  questions = access.survey(db, user, survey_id).questions
  List.filled_by(questions.size, index => {
    given = access.answers(db, user, survey_id, index)
    var picks = List.filled(questions[index].wording.format.options().size, 0)
    for _, answer in given {
      if answer is :picked(option) { picks[option] += 1 }
    }

    Summary { question: questions[index], answer_count: given.size, picks }
  })
}

// `visit` is the number of the visit, which `began` at that time.
pub data WrittenAnswer { visit: Int, text: Text, began: Moment }

// The newest comes first.
export query written(
  user: User,
  db: State,
  survey_id: Text,
  question: Int,
  query: Query,
) -> ServerPage<WrittenAnswer> {
  words = query.search_words()
  var found = List<WrittenAnswer>()
  for number, answer in access.answers(db, user, survey_id, question) {
    if answer is :wrote(text) and words.all(word => text_search.contains(text, word)) {
      visit = db.visits.get((survey_id, number)) else panic("an answer's visit is never removed")
      found.push(WrittenAnswer { visit: number, text, began: visit.began })
    }
  }

  found.reverse()
  query.page_of(found)
}

// For abuse, or for personal details. The rates don't change, since the visitor did answer.
export mutation remove(
  evaluator: Staff,
  edit db: State,
  survey_id: Text,
  question: Int,
  visit: Int,
) {
  asked = access.survey_to_run(db, evaluator, survey_id).questions.get(question)
  if asked?.wording.format != some(:written) {
    fail calls.invalid("Only a written answer can be removed.")
  }

  db.answers.remove((survey_id, question, visit))
}
