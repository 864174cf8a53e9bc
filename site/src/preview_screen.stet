// Lets staff go through a survey as a visitor would. Nothing is sent to the server.
import ../../src/surveys
import ./kiosk_parts { Asking, Placard, Progress, Wall, WelcomePlacard }
import ./layout { Layout }

view PreviewScreen(id: Text) at "/preview/{id}" in Layout {
  live survey = await Server.surveys.one(id)
  live question_count = @survey.questions.size
  var position: Int? = none

  <title>"Preview"</title>
  <Wall>
    if @position is not some(position) {
      <WelcomePlacard
        details={@survey.details}
        question_count={@question_count}
        on.start={@position = 0}
      />
    } else if @survey.questions.get(position) is some(question) {
      <Progress position={position} question_count={@question_count}/>
      <Asking key={question.id} asked={question.wording} on.answer={@position = position + 1}/>
    } else {
      <Placard heading="Thank you">
        <button on.click={@position = none}>"Try it again"</button>
      </Placard>
    }
    <footer>
      <small>"This is a preview, so nothing is counted."</small>
      <a href="/surveys/{id}/setup">"Back to the survey"</a>
    </footer>
  </Wall>
}
