// A survey's visits, a page at a time, and the entries that set some of them aside.
import calls
import fields
import locale
import extra/data_table { Query }
import ../../share/stretch { Stretch }
import ../../src/account
import ../../src/entries
import ../../src/visits
import ./entry_dialogs { StretchDialog, VisitDialog }
import ./entry_table { EntryTable, stretch_text }
import ./layout { Field }
import ./survey_frame { SurveyFrame }

view VisitsScreen(id: Text) at "/surveys/{id}/visits" in SurveyFrame {
  live listed = await Server.entries.list(id)
  live is_evaluator = await Server.account.is_evaluator()
  var within: Stretch? = none
  var is_adding = false

  <section class="entries">
    <div class="row">
      <hgroup>
        <h2>"Entries"</h2>
        <p>"A visit is left out of the results while any entry covers it. Nothing is deleted."</p>
      </hgroup>
      if @is_evaluator {
        <button class="end" on.click={@is_adding = true}>"Set aside a stretch"</button>
      }
    </div>
    <EntryTable survey_id={id} listed={@listed} may_undo={@is_evaluator}/>
  </section>
  <section class="visits">
    <hgroup>
      <h2>"Visits"</h2>
      <p>"The newest comes first, and times are in your own time zone."</p>
    </hgroup>
    <Narrower is_narrowed={@within is not none} on.narrow={@within = value}/>
    <VisitTable survey_id={id} within={@within} may_set_aside={@is_evaluator} key={@within}/>
  </section>
  if @is_adding {
    <StretchDialog survey_id={id} suggested={@within} on.close={@is_adding = false}/>
  }
}

view Narrower(is_narrowed: Bool, on.narrow: Stretch?) {
  fn narrow(stretch: Stretch) { on.narrow(stretch) }

  <form class="narrower" on.submit={narrow(form)}>
    <Field label="From" name="from" type="datetime-local" required/>
    <Field label="To" name="to" type="datetime-local" required/>
    <div class="row">
      <button>"Narrow"</button>
      if is_narrowed {
        <button
          type="button"
          class="ghost"
          on.click={
            form.reset()
            on.narrow(none)
          }
        >
          "Show all"
        </button>
      }
    </div>
  </form>
}

data Row { number: Int, began: Moment, answered: Int, outcome: Text, reasons: Text }

Row is fields.Fields

fn columns_for(may_set_aside: Bool) -> List<data_table.Column> {
  var columns: List<data_table.Column> = [
    data_table.column("number", "Visit", sortable: false),
    data_table.column("began", "Began", sortable: false),
    data_table.column("answered", "Answered", sortable: false),
    data_table.column("outcome", "Outcome", sortable: false),
    data_table.column("reasons", "Set aside", sortable: false, cell_class: "wrap"),
  ]

  if may_set_aside {
    columns.push(data_table.actions_column("Actions", width: 120))
  }

  columns
}

view VisitTable(survey_id: Text, within: Stretch?, may_set_aside: Bool) {
  var chosen: Int? = none
  var query = Query {}
  live latest = Server.visits.list(survey_id, within, @query)
  live found = calls.keep_previous(@latest)
  live columns = columns_for(may_set_aside)
  live table = data_table.table(
    @found.value?.rows.map(it => Row {
      number: it.number,
      began: it.began,
      answered: it.answered,
      outcome: it.outcome,
      reasons: it.reasons.join("; "),
    }),
    row => "{row.number}",
    @columns,
    @query,
    server_total: @found.value?.total else 0,
    is_loading: @found.is_stale,
    on.query: @query = value,
  )

  if within is some(stretch) and @found.value is some(page) {
    <p role="status">
      "{page.total.with_noun("visit", "visits")} began from {stretch_text(stretch)}."
    </p>
  }
  <data_table.Table table={@table} label="Visits" empty="There are no visits to list.">
    view cell(row, field) {
      match field {
        "number" => "{row.number + 1}"
        "began" => "{locale.date_time(row.began, time_style: :medium)}"
        "reasons" => <span class="comment">{row.reasons}</span>
        "actions" => {
          <button
            class="small"
            aria-label="Set aside visit {row.number + 1}"
            on.click={@chosen = row.number}
          >
            "Set aside"
          </button>
        }
        else => "{@table.cell_text(row, field)}"
      }
    }
  </data_table.Table>
  <data_table.Footer table={@table} label="Pages of visits"/>
  if @chosen is some(number) {
    <VisitDialog survey_id={survey_id} number={number} on.close={@chosen = none}/>
  }
}
