// The dialogs in which a question is written.
import editing { Draft }
import widgets/dialog
import ../../share/wording { Question, Wording }
import ../../src/questions

pub view NewQuestionDialog(survey_id: Text, on.close) {
  var draft = Draft<Wording>.blank()

  <dialog.AlertDialog aria-label="New question" on.close={on.close()}>
    <form
      edits={edit @draft}
      key={survey_id}
      on.submit={
        await Server.questions.add(survey_id, form)
        on.close()
      }
    >
      <h2>"New question"</h2>
      <WordingFields draft={edit @draft} on.cancel={on.close()}/>
    </form>
  </dialog.AlertDialog>
}

pub view RewordDialog(survey_id: Text, question: Question, on.close) {
  var draft = Draft.of(question.wording)

  <dialog.AlertDialog aria-label="Edit question" on.close={on.close()}>
    <form
      edits={edit @draft}
      key={question.id}
      on.submit={
        await Server.questions.reword(survey_id, question.id, form)
        on.close()
      }
    >
      <h2>"Edit question"</h2>
      <WordingFields draft={edit @draft} on.cancel={on.close()}/>
    </form>
  </dialog.AlertDialog>
}

view WordingFields(edit draft: Draft<Wording>, on.cancel) {
  <label>"Question" <input value={edit @draft.prompt} required autofocus/></label>
  <small class="muted">"Any question may come first, so write each one to stand alone."</small>
  <label>
    "Visitors answer by"
    <select value={edit @draft.format} required>
      <option value="">"Choose…"</option>
      <option value="choice">"Picking one choice"</option>
      <option value="scale">"Rating from 1 to 5"</option>
      <option value="written">"Writing"</option>
    </select>
  </label>
  if @draft.format.choice.is_on() {
    <label>
      "Choices, one on each line"
      <textarea rows="4" value={edit @draft.format.choice} required></textarea>
    </label>
  }
  if @draft.format.scale.is_on() {
    <label>"1 means" <input value={edit @draft.format.scale.low} required/></label>
    <label>"5 means" <input value={edit @draft.format.scale.high} required/></label>
  }
  <footer>
    <button type="button" on.click={on.cancel()}>"Cancel"</button>
    <button class="primary">"Save question"</button>
  </footer>
}
