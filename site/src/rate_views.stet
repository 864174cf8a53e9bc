// A survey's quitting rates: by question, by position, and by both.
import fields
import extra/data_table
import ../../share/tally { Rate, Tally }
import ../../share/wording { Question }
import ./charts { Bar, ChartColumn, ordinal, percent, percent_filled, share }
import ./question_list { Letter }

pub view Totals(tally: Tally, underway: Int) {
  left = tally.visits - tally.finished

  <dl class="stats">
    <div><dt>"Visits"</dt><dd>{tally.visits.with_commas()}</dd></div>
    <div>
      <dt>"Finished"</dt>
      <dd>{percent(share(tally.finished, tally.visits))}</dd>
      <dd>{visitors(tally.finished)}</dd>
    </div>
    <div>
      <dt>"Walked away"</dt>
      <dd>{percent(share(left, tally.visits))}</dd>
      <dd>{visitors(left)}</dd>
    </div>
    <div><dt>"Answering now"</dt><dd>{underway.with_commas()}</dd><dd>"Not counted yet"</dd></div>
  </dl>
}

fn visitors(count: Int) -> Text { count.with_noun("visitor", "visitors") }

fn quit_of_reached(rate: Rate) -> Text {
  "{rate.quit.with_commas()} of {rate.reached.with_commas()}"
}

// The rate that fills a bar or a cell. It's never low, or a trickle would look like a flood.
fn top_rate(rates: [Rate]) -> F64 {
  var top = 0.25
  for rate in rates { top = max(top, rate.fraction() else 0.0) }
  top
}

data QuestionRow { index: Int, prompt: Text, reached: Int, quit: Int, rate: F64? }

QuestionRow is fields.Fields

fn rows_of(questions: [Question], tally: Tally) -> List<QuestionRow> {
  List.filled_by(tally.size(), index => {
    rate = tally.by_question[index]
    prompt = questions[index].wording.prompt
    QuestionRow { index, prompt, reached: rate.reached, quit: rate.quit, rate: rate.fraction() }
  })
}

view Prompt(row: QuestionRow) {
  <span class="question"><Letter index={row.index}/><span>{row.prompt}</span></span>
}

pub view QuestionRates(questions: [Question], tally: Tally) {
  live full = top_rate(tally.by_question + tally.by_position)
  live columns = [
    data_table.column("prompt", "Question", sortable: false, cell_class: "wrap"),
    data_table.column("reached", "Reached it"),
    data_table.column("quit", "Left at it"),
    data_table.column("rate", "Quitting rate"),
  ]
  live table = data_table.table(rows_of(questions, tally), row => "{row.index}", @columns)

  <section class="question-rates">
    <hgroup>
      <h2>"Is it one question?"</h2>
      <p>"Of the visitors who reached each question, how many left while it was showing."</p>
    </hgroup>
    <data_table.Table table={@table} label="Quitting rate by question">
      view cell(row, field) {
        match field {
          "prompt" => <Prompt row={row}/>
          "rate" => <Bar class="leaving" fraction={row.rate} full={@full}/>
          else => "{@table.cell_text(row, field)}"
        }
      }
    </data_table.Table>
  </section>
}

pub view PositionRates(tally: Tally) {
  live full = top_rate(tally.by_question + tally.by_position)

  <section class="position-rates">
    <hgroup>
      <h2>"Is it the length?"</h2>
      <p>
        "Of those who got to each position, how many left there, whichever question it was. If people are tiring, the bars climb."
      </p>
    </hgroup>
    <ol class="column-chart leaving" aria-label="Quitting rate by position">
      for position, rate in tally.by_position key position {
        <ChartColumn
          label={ordinal(position)}
          detail={quit_of_reached(rate)}
          fraction={rate.fraction()}
          full={@full}
        />
      }
    </ol>
  </section>
}

pub view RateGrid(questions: [Question], tally: Tally) {
  live full = top_rate(tally.cells.flat_map(row => row))
  live columns = [data_table.column("prompt", "Question", sortable: false, cell_class: "wrap")]
    + List.filled_by(tally.size(), position => {
      data_table.column("{position}", ordinal(position), cell_class: "heat-cell", has_data: false)
    })

  live table = data_table.table(rows_of(questions, tally), row => "{row.index}", @columns)

  <section class="rate-grid">
    <hgroup>
      <h2>"Both at once"</h2>
      <p>
        "Each question's rate at each position. A strong row points to that question, and color that deepens to the right points to the length."
      </p>
    </hgroup>
    <data_table.Table table={@table} label="Quitting rate by question and position" cards={false}>
      view cell(row, field) {
        if field.to_int() is some(position) {
          <HeatCell rate={tally.cells[row.index][position]} full={@full}/>
        } else {
          <Prompt row={row}/>
        }
      }
    </data_table.Table>
  </section>
}

view HeatCell(rate: Rate, full: F64) {
  <span class="heat">
    <i style.opacity="{percent_filled(rate.fraction(), full)}%"></i>
    <b>{percent(rate.fraction())}</b>
    <small>{quit_of_reached(rate)}</small>
  </span>
}
