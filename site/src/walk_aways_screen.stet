// Where a survey's visitors walked away.
import icons { Icon }
import ../../share/tally { Tally }
import ../../share/wording { Question }
import ../../src/results
import ../../src/surveys
import ./rate_views { PositionRates, QuestionRates, RateGrid, Totals }
import ./set_aside_note { SetAsideNote }
import ./survey_frame { SurveyFrame }
import ./verdict { Verdict }

view WalkAwaysScreen(id: Text) at "/surveys/{id}" in SurveyFrame {
  live survey = await Server.surveys.one(id)
  live found = await Server.results.of_survey(id)

  if @found is some(found) and found.tally.size() == @survey.questions.size {
    <SetAsideNote survey_id={id} count={found.set_aside}/>
    <WalkAways
      questions={@survey.questions}
      tally={found.tally}
      underway={found.underway}
      set_aside={found.set_aside}
    />
  } else {
    <NoVisitors/>
  }
}

pub view WalkAways(questions: [Question], tally: Tally, underway: Int, set_aside: Int = 0) {
  <Verdict questions={questions} tally={tally} set_aside={set_aside}/>
  <Totals tally={tally} underway={underway}/>
  <QuestionRates questions={questions} tally={tally}/>
  <PositionRates tally={tally}/>
  <RateGrid questions={questions} tally={tally}/>
}

pub view NoVisitors(heading: Str = "Waiting for visitors") {
  <div class="empty">
    <Icon name={icons.footprints}/>
    <h2>{heading}</h2>
    <p>
      "Once the survey is open in the gallery, this fills in as each visitor finishes or walks away."
    </p>
    <a href="/example">"See an example"</a>
  </div>
}
