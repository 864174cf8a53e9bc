// The heading that goes around each of a survey's screens.
import icons { Icon }
import ../../src/surveys
import ./layout { Shell }

pub view SurveyFrame(id: Text, children: view()) at "/surveys/{id}" in Shell {
  live survey = await Server.surveys.one(id)

  <title>{@survey.details.title}</title>
  <header class="survey-heading">
    <hgroup>
      <a class="back muted" href="/"><Icon name={icons.arrow_left}/>"All surveys"</a>
      <h1>{@survey.details.title}</h1>
    </hgroup>
  </header>
  children()
}
