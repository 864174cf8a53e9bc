// The first screen, which lists the museum's surveys.
import icons { Icon }
import router
import widgets/dialog
import ../../src/account
import ../../src/surveys { ListedSurvey }
import ./charts { Bar, share }
import ./layout { Field, Shell }
import ./set_aside_note { set_aside_text }
import ./survey_frame { StageBadge }
import ./verdict { headline }

view SurveysScreen() at "/" in Shell {
  live listed = await Server.surveys.list()
  live is_evaluator = await Server.account.is_evaluator()
  var is_adding = false

  <title>"Surveys"</title>
  <header>
    <h1>"Surveys"</h1>
    if @is_evaluator {
      <button class="primary" on.click={@is_adding = true}>
        <Icon name={icons.plus}/>
        "New survey"
      </button>
    }
  </header>
  if @listed.is_empty() {
    <div class="empty">
      <Icon name={icons.clipboard_list}/>
      <h2>"No surveys yet"</h2>
      <p>
        "An evaluator writes a handful of questions and puts them in the gallery. The results appear here."
      </p>
      <a href="/example">"See an example"</a>
    </div>
  }
  <ul class="survey-cards">
    for survey in @listed { <SurveyCard survey={survey}/> }
  </ul>
  if @is_adding { <NewSurveyDialog on.close={@is_adding = false}/> }
}

view SurveyCard(survey: ListedSurvey) {
  <li class="card survey-card">
    <h2>
      <a
        href={
          if survey.stage is :draft { "/surveys/{survey.id}/setup" } else { "/surveys/{survey.id}" }
        }
      >
        {survey.title}
      </a>
    </h2>
    <p class="row muted">
      <StageBadge stage={survey.stage}/>
      "{survey.question_count.with_noun("question", "questions")}, by {survey.author}"
    </p>
    <div class="outcome">
      if survey.tally is some(tally) {
        <strong>{headline(tally)}</strong>
        <Bar fraction={share(tally.finished, tally.visits)}/>
        <small class="muted">
          "{tally.finished.with_commas()} of {tally.visits.with_commas()} finished"
        </small>
        if survey.set_aside > 0 {
          <small class="muted set-aside">{set_aside_text(survey.set_aside)}</small>
        }
      } else {
        <small class="muted">"No visitors yet"</small>
      }
    </div>
  </li>
}

view NewSurveyDialog(on.close) {
  <dialog.Dialog aria-label="Start a survey" on.close={on.close()}>
    <form
      on.submit={
        id = await Server.surveys.add(form)
        router.push("/surveys/{id}/setup")
      }
    >
      <h2>"Start a survey"</h2>
      <Field label="Title" name="title" placeholder="Life in the Ice Age" required autofocus/>
      <footer>
        <button type="button" on.click={on.close()}>"Cancel"</button>
        <button class="primary">"Create"</button>
      </footer>
    </form>
  </dialog.Dialog>
}
