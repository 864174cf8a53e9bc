// How many visitors would finish a shorter version of a survey.
import ../../share/diagnosis { diagnose, min_visits }
import ../../share/forecast { min_answerers, NoEstimate }
import ../../share/rough_figure { Figure, rough_figure }
import ../../share/tally { Tally }
import ../../share/wording { min_questions, Question }
import ../../src/account
import ../../src/results
import ../../src/surveys
import ./charts { ChartColumn, percent, share }
import ./question_list { Letter }
import ./set_aside_note { SetAsideNote, visits_so_far }
import ./survey_frame { start_draft, SurveyFrame }
import ./walk_aways_screen { NoVisitors }

view ShorterScreen(id: Text) at "/surveys/{id}/shorter" in SurveyFrame {
  live survey = await Server.surveys.one(id)
  live found = await Server.results.of_survey(id)
  live is_evaluator = await Server.account.is_evaluator()

  if @found is some(found) and found.tally.size() == @survey.questions.size {
    <SetAsideNote survey_id={id} count={found.set_aside}/>
    <ByLength tally={found.tally}/>
    <Chooser
      questions={@survey.questions}
      tally={found.tally}
      set_aside={found.set_aside}
      may_draft={@is_evaluator}
      on.draft={await start_draft(id, value)}
    />
  } else {
    <NoVisitors/>
  }
}

pub view ByLength(tally: Tally) {
  <section class="by-length">
    <hgroup>
      <h2>"If it had stopped sooner"</h2>
      <p>
        "How many visitors really answered this many questions, and so would have finished a version of that length."
      </p>
    </hgroup>
    <ol class="column-chart" aria-label="Visitors who would finish, by length">
      for index, count in tally.would_finish key index {
        <ChartColumn
          label="{index + 1}"
          detail="{count.with_commas()} of {tally.visits.with_commas()}"
          fraction={share(count, tally.visits)}
        />
      }
    </ol>
    <p class="axis-label">"Number of questions"</p>
  </section>
}

// It begins with every question but those that the diagnosis blames.
pub view Chooser(
  questions: [Question],
  tally: Tally,
  may_draft: Bool,
  set_aside: Int = 0,
  on.draft: List<Question>,
) {
  var is_kept = List.filled_by(tally.size(), index => not is_blamed(tally, index))
  live kept = List.filled_by(@is_kept.size, index => Size(index)).filter(index => @is_kept[index])

  <section>
    <hgroup>
      <h2>"Choose what to keep"</h2>
      <p>"Untick questions to see how many would finish without them."</p>
    </hgroup>
    <div class="with-sidebar">
      <div class="keep-list" role="group" aria-label="Questions to keep">
        for index, question in questions {
          <label>
            <input
              type="checkbox"
              aria-label={question.wording.prompt}
              checked={edit @is_kept[index]}
            />
            <span class="question">
              <Letter index={index}/><span>{question.wording.prompt}</span>
            </span>
            <small class="muted">"{percent(tally.by_question[index].fraction())} leave"</small>
          </label>
        }
      </div>
      <div class="card stack">
        <div class="estimate" role="status">
          <EstimateText tally={tally} kept={@kept} set_aside={set_aside}/>
        </div>
        if may_draft and min_questions <= @kept.size < questions.size {
          <button on.click={await on.draft(@kept.map(index => questions[index]))}>
            "Start a draft with these {@kept.size}"
          </button>
        }
      </div>
    </div>
  </section>
}

fn is_blamed(tally: Tally, question: Size) -> Bool {
  (diagnose(tally) else []).any(finding => finding.cause == :question(question))
}

// Markup can't be drawn in a `catch`, so the view gets the reason as a value.
type Outcome = figure(Figure) | no_estimate(NoEstimate)

fn outcome(tally: Tally, kept: [Size]) -> Outcome {
  :figure(rough_figure(tally, kept) catch reason { return :no_estimate(reason) })
}

view EstimateText(tally: Tally, kept: [Size], set_aside: Int) {
  today = percent(share(tally.finished, tally.visits))

  if kept.size == tally.size() {
    <b>{today}</b>
    <p>"finish the survey as it is."</p>
  } else {
    match outcome(tally, kept) {
      :figure(figure) => {
        <b>"About {percent(figure.share)}"</b>
        <p>
          "would finish, against {today} now. That's about {figure.visitors} of the {tally.visits} so far."
        </p>
        <p>"Give or take {figure.margin} percentage points."</p>
        <small class="muted">
          "This is an estimate, from how much each question and each position puts people off."
        </small>
      }
      :no_estimate(reason) => <p>{why_none(reason, tally.visits, set_aside)}</p>
    }
  }
}

fn why_none(reason: NoEstimate, visits: Int, set_aside: Int) -> Text {
  match reason {
    :nothing_kept => "Tick at least one question."
    :too_few_visits => {
      "An estimate needs at least {min_visits} visits. {visits_so_far(visits, set_aside)}"
    }
    :too_few_answerers(count) => {
      "An estimate needs at least {min_answerers} visitors who answered this many questions. There have been {count}."
    }
    :question_not_shown => "Nobody has got that far, so there's nothing to estimate from."
  }
}
