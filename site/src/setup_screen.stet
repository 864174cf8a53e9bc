// A survey's questions and settings. Evaluators change them here, and curators read them.
import calls
import editing { Draft }
import router
import widgets/dialog
import widgets/toasts
import ../../src/account
import ../../src/surveys { ShownSurvey }
import ./gallery_card { GalleryCard }
import ./question_list { QuestionEditor, QuestionList }
import ./survey_frame { SurveyFrame }

view SetupScreen(id: Text) at "/surveys/{id}/setup" in SurveyFrame {
  live survey = await Server.surveys.one(id)
  live is_evaluator = await Server.account.is_evaluator()

  <div class="with-sidebar">
    <section class="stack">
      <hgroup>
        <h2>"Questions"</h2>
        <p>
          "Each visitor begins one question further down than the last did, and goes round the list."
        </p>
      </hgroup>
      if @is_evaluator and @survey.stage is :draft {
        <QuestionEditor survey={@survey}/>
      } else {
        if @is_evaluator {
          <p class="alert">
            "These are locked, so that every visitor gets the same survey. To change them, make a copy."
          </p>
        }
        <QuestionList questions={@survey.questions}/>
      }
    </section>
    <aside class="stack">
      <GalleryCard survey={@survey}/>
      if @is_evaluator {
        <DetailsForm survey={@survey}/>
        if @survey.stage is :draft { <DeleteButton survey={@survey}/> }
      }
    </aside>
  </div>
}

view DetailsForm(survey: ShownSurvey) {
  var draft = Draft.of(survey.details)

  <form
    class="card"
    edits={edit @draft}
    key={survey.id}
    on.submit={
      await Server.surveys.set_details(survey.id, form)
      toasts.show("Settings saved", kind: :success)
    }
  >
    <h2>"Settings"</h2>
    <label>"Title" <input value={edit @draft.title} required/></label>
    <label>
      "Welcome"
      <textarea value={edit @draft.invitation} placeholder="Tell us about your visit."></textarea>
    </label>
    <label>
      "Seconds until a visit expires"
      <input type="number" value={edit @draft.idle_seconds} required/>
    </label>
    <small class="muted">"A visitor who does nothing for this long has walked away."</small>
    <footer><button>"Save settings"</button></footer>
  </form>
}

view DeleteButton(survey: ShownSurvey) {
  live decision = calls.deciding_on(survey)

  <button
    class="ghost danger"
    on.click={
      question = "Delete “{survey.details.title}”?"
      if await dialog.confirm(question, accept: "Delete", is_destructive: true) {
        await Server.surveys.delete(@decision.seen)
        router.push("/")
      }
    }
  >
    "Delete this draft"
  </button>
}
