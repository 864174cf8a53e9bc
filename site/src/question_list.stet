// A survey's questions, as a list to read or one to edit.
import calls
import icons { Icon }
import extra/sortable { Sortable }
import widgets/dialog
import ../../share/wording { choices_in, letter, max_questions, Question, scale_points }
import ../../src/questions
import ../../src/surveys { ShownSurvey }
import ./question_dialogs { NewQuestionDialog, RewordDialog }

pub view Letter(index: Int) { <span class="letter">{letter(index)}</span> }

pub view QuestionList(questions: [Question]) {
  if questions.is_empty() {
    <p class="empty">"There are no questions yet."</p>
  }
  <ul class="list">
    for index, question in questions {
      <li><QuestionSummary index={index} question={question}/></li>
    }
  </ul>
}

view QuestionSummary(index: Int, question: Question) {
  <div class="question">
    <Letter index={index}/>
    <div>
      <strong>{question.wording.prompt}</strong>
      <small class="muted">
        match question.wording.format {
          :choice(lines) => "{choices_in(lines).join(" · ")}"
          :scale(ends) => "1 ({ends.low}) to {scale_points} ({ends.high})"
          :written => "A written answer"
        }
      </small>
    </div>
  </div>
}

pub view QuestionEditor(survey: ShownSurvey) {
  var is_adding = false
  var editing_id: Text? = none
  live ordered = with_pending_moves(survey.questions)

  if survey.questions.is_empty() {
    <p class="empty">"Add two or more questions. Five or six is a good handful."</p>
  }
  <Sortable
    items={@ordered}
    id={question => question.id}
    name={question => question.wording.prompt}
    label="Questions"
    on.move={Server.questions.move(survey.id, value.id, value.before)}
  >
    view row(question) {
      index = @ordered.find_where(other => other.id == question.id) else 0
      <QuestionSummary index={index} question={question}/>
      <RowButtons survey_id={survey.id} question={question} on.edit={@editing_id = question.id}/>
    }
  </Sortable>
  if survey.questions.size < max_questions {
    <button class="add-question" on.click={@is_adding = true}>
      <Icon name={icons.plus}/>
      "Add a question"
    </button>
  }
  if @is_adding {
    <NewQuestionDialog survey_id={survey.id} on.close={@is_adding = false}/>
  }
  if survey.questions.first_where(question => question.id == @editing_id) is some(question) {
    <RewordDialog survey_id={survey.id} question={question} on.close={@editing_id = none}/>
  }
}

// A question stays where it was dropped while that's being saved.
fn with_pending_moves(saved: [Question]) -> List<Question> {
  var ordered: List<Question> = saved
  for call in Server.questions.move.pending {
    from = ordered.find_where(question => question.id == call.args.id) else continue
    moved = ordered.remove(from)
    to = ordered.find_where(question => question.id == call.args.before) else ordered.size
    ordered.insert(to, moved)
  }

  ordered
}

view RowButtons(survey_id: Text, question: Question, on.edit) {
  live prompt = question.wording.prompt
  live decision = calls.deciding_on(question)

  <button class="ghost icon" aria-label="Edit {@prompt}" on.click={on.edit()}>
    <Icon name={icons.pencil}/>
  </button>
  <button
    class="ghost icon"
    aria-label="Remove {@prompt}"
    on.click={
      if await dialog.confirm("Remove “{@prompt}”?", accept: "Remove", is_destructive: true) {
        await Server.questions.remove(survey_id, @decision.seen)
      }
    }
  >
    <Icon name={icons.trash_2}/>
  </button>
}
