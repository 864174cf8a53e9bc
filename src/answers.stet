// What visitors said, for the staff. An answer is kept even if its visitor later walked away.
import calls
import text_search
import extra/data_table { Query, ServerPage }
import server/backend { Staff, User }
import ../share/wording { Question }
import ./access
import ./state { State }

// `picks` has how many chose each of the question's options. Visits that are set aside are left
// out.
pub data Summary { question: Question, answer_count: Int, picks: List<Int> }

export query summaries(user: User, db: State, survey_id: Text) -> List<Summary> {
  questions = access.survey(db, user, survey_id).questions
  aside = access.set_aside(db, user, survey_id)
  List.filled_by(questions.size, index => {
    var given = access.answers(db, user, survey_id, index)
    given.retain((number, _) => not aside.has(number))
    var picks = List.filled(questions[index].wording.format.options().size, 0)
    for _, answer in given {
      if answer is :picked(option) { picks[option] += 1 }
    }

    Summary { question: questions[index], answer_count: given.size, picks }
  })
}

// `visit` is the number of the visit, which `began` at that time.
pub data WrittenAnswer { visit: Int, text: Text, began: Moment, is_set_aside: Bool }

// The newest comes first.
export query written(
  user: User,
  db: State,
  survey_id: Text,
  question: Int,
  query: Query,
  with_set_aside: Bool = false,
) -> ServerPage<WrittenAnswer> {
  (words, aside) = (query.search_words(), access.set_aside(db, user, survey_id))
  var found = List<WrittenAnswer>()
  for number, answer in access.answers(db, user, survey_id, question) {
    is_set_aside = aside.has(number)
    if is_set_aside and not with_set_aside { continue }
    if answer is :wrote(text) and words.all(word => text_search.contains(text, word)) {
      visit = access.numbered_visit(db, user, (survey_id, number))
      found.push(WrittenAnswer { visit: number, text, began: visit.began, is_set_aside })
    }
  }

  found.reverse()
  query.page_of(found)
}

// For abuse, or for personal details. The rates don't change, since the visitor did answer.
export mutation remove(
  evaluator: Staff,
  edit db: State,
  survey_id: Text,
  question: Int,
  visit: Int,
) {
  asked = access.survey_to_run(db, evaluator, survey_id).questions.get(question)
  if asked?.wording.format != some(:written) {
    fail calls.invalid("Only a written answer can be removed.")
  }

  db.answers.remove((survey_id, question, visit))
}
