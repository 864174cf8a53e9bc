// What visitors said to each question.
import icons { Icon }
import ../../share/wording { Format }
import ../../src/account
import ../../src/answers { Summary }
import ../../src/results
import ./charts { Bar, share }
import ./question_list { Letter }
import ./set_aside_note { SetAsideNote }
import ./survey_frame { SurveyFrame }
import ./walk_aways_screen { NoVisitors }
import ./written_answers { WrittenAnswers }

view AnswersScreen(id: Text) at "/surveys/{id}/answers" in SurveyFrame {
  live summaries = await Server.answers.summaries(id)
  live is_evaluator = await Server.account.is_evaluator()
  live found = await Server.results.of_survey(id)
  live set_aside = @found?.set_aside else 0

  if @set_aside == 0 and @summaries.all(summary => summary.answer_count == 0) {
    <NoVisitors heading="No answers yet"/>
    return
  }
  <SetAsideNote survey_id={id} count={@set_aside}/>
  <div class="row">
    <p class="muted">"These include the answers of visitors who walked away later."</p>
    <a class="button end" href="/surveys/{id}/visits.csv" download>
      <Icon name={icons.download}/>
      "Download CSV"
    </a>
  </div>
  <div class="summaries">
    for index, summary in @summaries key summary.question.id {
      is_written = summary.question.wording.format is :written
      <article class="card stack" class.written={is_written}>
        <Heading index={index} summary={summary}/>
        if is_written {
          <WrittenAnswers
            survey_id={id}
            question={index}
            may_remove={@is_evaluator}
            has_set_aside={@set_aside > 0}
          />
        } else {
          <Picks summary={summary}/>
        }
      </article>
    }
  </div>
}

view Heading(index: Int, summary: Summary) {
  <div class="question">
    <Letter index={index}/>
    <div>
      <h2>{summary.question.wording.prompt}</h2>
      <small class="muted">
        {summary.answer_count.with_noun("answer", "answers")}
        if average(summary) is some(points) { ", averaging {points.to_fixed(1)}" }
      </small>
    </div>
  </div>
}

// Only a scale has one.
fn average(summary: Summary) -> F64? {
  if summary.question.wording.format is not :scale(_) { return none }
  var points = 0
  for index, count in summary.picks { points += (index + 1) * count }
  share(points, summary.answer_count)
}

view Picks(summary: Summary) {
  <dl class="picks">
    for index, label in labels(summary.question.wording.format) key index {
      <dt>{label}</dt>
      <dd><Bar fraction={share(summary.picks[index], summary.answer_count)}/></dd>
      <dd class="count muted">{summary.picks[index].with_commas()}</dd>
    }
  </dl>
}

fn labels(format: Format) -> List<Text> {
  var options = format.options()
  if format is :scale(ends) {
    options[0].add(" · {ends.low}")
    options[options.size - 1].add(" · {ends.high}")
  }

  options
}
