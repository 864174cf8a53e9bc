// The heading and the tabs that go around each of a survey's screens.
import calls
import icons { Icon }
import router
import widgets/tabs
import ../../share/wording { Question }
import ../../src/account
import ../../src/state { Stage }
import ../../src/surveys { ShownSurvey }
import ./layout { Shell }

// A tab's name is the last part of its address.
table Tab    | label: Str {
  walk_aways | "Walk-aways"
  shorter    | "Shorter version"
  answers    | "Answers"
  visits     | "Visits"
  setup      | "Setup"
}

pub view SurveyFrame(id: Text, children: view()) at "/surveys/{id}" in Shell {
  live survey = await Server.surveys.one(id)
  live is_evaluator = await Server.account.is_evaluator()
  live current = Tab.from_name(router.segments().get(2) else "") else :walk_aways

  <title>{@survey.details.title}</title>
  <header class="survey-heading">
    <hgroup>
      <a class="back muted" href="/"><Icon name={icons.arrow_left}/>"All surveys"</a>
      <div class="row"><h1>{@survey.details.title}</h1><StageBadge stage={@survey.stage}/></div>
    </hgroup>
    if @is_evaluator { <RunButtons survey={@survey}/> }
  </header>
  <tabs.Tabs
    id="survey"
    aria-label="This survey"
    items={Tab.all}
    selected={@current}
    on.select={router.push(
      if value is :walk_aways { "/surveys/{id}" } else { "/surveys/{id}/{value.name}" }
    )}
  >
    view label(tab) { {tab.label} }
  </tabs.Tabs>
  <tabs.Panel id="survey" class="report">children()</tabs.Panel>
}

pub view StageBadge(stage: Stage) {
  match stage {
    :draft => <span class="badge stage warning">"Draft"</span>
    :open => <span class="badge stage success">"Open"</span>
    :closed => <span class="badge stage">"Closed"</span>
  }
}

view RunButtons(survey: ShownSurvey) {
  live decision = calls.deciding_on(survey)

  <div class="row">
    <button class="ghost" on.click={await start_draft(survey.id, survey.questions)}>
      <Icon name={icons.copy_plus}/>
      "Make a copy"
    </button>
    if survey.stage is :open {
      <button on.click={await Server.surveys.close(survey.id)}>"Close to visitors"</button>
    } else {
      <button class="primary" on.click={await Server.surveys.open(@decision.seen)}>
        "Open to visitors"
      </button>
    }
  </div>
}

// Copies some of a survey's questions to a new draft, and goes there.
pub fn start_draft(survey_id: Str, kept: [Question]) {
  id = await Server.surveys.copy_to_draft(survey_id, kept.map(question => question.id))
  router.push("/surveys/{id}/setup")
}
