// A survey's visits, a page at a time.
import calls
import fields
import locale
import extra/data_table { Query }
import ../../share/stretch { Stretch }
import ../../src/visits
import ./layout { Field }
import ./survey_frame { SurveyFrame }

view VisitsScreen(id: Text) at "/surveys/{id}/visits" in SurveyFrame {
  var within: Stretch? = none

  <section class="visits">
    <hgroup>
      <h2>"Visits"</h2>
      <p>"The newest comes first, and times are in your own time zone."</p>
    </hgroup>
    <Narrower is_narrowed={@within is not none} on.narrow={@within = value}/>
    <VisitTable survey_id={id} within={@within} key={@within}/>
  </section>
}

view Narrower(is_narrowed: Bool, on.narrow: Stretch?) {
  fn narrow(stretch: Stretch) { on.narrow(stretch) }

  <form class="narrower" on.submit={narrow(form)}>
    <Field label="From" name="from" type="datetime-local" required/>
    <Field label="To" name="to" type="datetime-local" required/>
    <button>"Narrow"</button>
    if is_narrowed { <button type="button" class="ghost" on.click={form.reset(); on.narrow(none)}>"Show all"</button> }
  </form>
}

data Row { number: Int, began: Moment, answered: Int, outcome: Text }

Row is fields.Fields

view VisitTable(survey_id: Text, within: Stretch?) {
  var query = Query {}
  live latest = Server.visits.list(survey_id, within, @query)
  live found = calls.keep_previous(@latest)
  live columns = [
    data_table.column("number", "Visit", sortable: false),
    data_table.column("began", "Began", sortable: false),
    data_table.column("answered", "Answered", sortable: false),
    data_table.column("outcome", "Outcome", sortable: false),
  ]
  live table = data_table.table(
    @found.value?.rows.map(it => Row {
      number: it.number,
      began: it.began,
      answered: it.answered,
      outcome: it.outcome,
    }),
    row => "{row.number}",
    @columns,
    @query,
    server_total: @found.value?.total else 0,
    is_loading: @found.is_stale,
    on.query: @query = value,
  )

  if within is not none and @found.value is some(page) {
    <p role="status">"{page.total.with_noun("visit", "visits")} began in this stretch."</p>
  }
  <data_table.Table table={@table} label="Visits" empty="There are no visits to list.">
    view cell(row, field) {
      match field {
        "number" => "{row.number + 1}"
        "began" => "{locale.date_time(row.began, time_style: :medium)}"
        else => "{@table.cell_text(row, field)}"
      }
    }
  </data_table.Table>
  <data_table.Footer table={@table} label="Pages of visits"/>
}
