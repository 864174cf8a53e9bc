// The answers to a question that visitors write in, a page at a time.
import calls
import fields
import icons { Icon }
import locale
import extra/data_table { Query }
import widgets/dialog
import ../../src/answers { WrittenAnswer }

data Row { visit: Int, text: Text, began: Moment, is_set_aside: Bool }

Row is fields.Fields

fn columns_for(may_remove: Bool) -> List<data_table.Column> {
  var columns: List<data_table.Column> = [
    data_table.column("text", "Answer", sortable: false, cell_class: "wrap"),
    data_table.column("began", "Visit", sortable: false, width: 190),
  ]

  if may_remove { columns.push(data_table.actions_column("Remove")) }
  columns
}

pub view WrittenAnswers(survey_id: Text, question: Int, may_remove: Bool, has_set_aside: Bool) {
  var query = Query { page_size: 10 }
  var with_set_aside = false
  live latest = Server.answers.written(survey_id, question, @query, @with_set_aside)
  live found = calls.keep_previous(@latest)
  live columns = columns_for(may_remove)
  live table = data_table.table(
    @found.value?.rows.map(it => Row {
      visit: it.visit,
      text: it.text,
      began: it.began,
      is_set_aside: it.is_set_aside,
    }),
    row => "{row.visit}",
    @columns,
    @query,
    server_total: @found.value?.total else 0,
    is_loading: @found.is_stale,
    on.query: @query = value,
  )

  fn remove(row: Row) {
    if await dialog.confirm(
      "Remove this answer for good?",
      detail: row.text,
      accept: "Remove",
      is_destructive: true,
    ) {
      await Server.answers.remove(survey_id, question, row.visit)
    }
  }

  <data_table.Search table={@table} label="Search these answers"/>
  if has_set_aside {
    <label><input type="checkbox" checked={edit @with_set_aside}/> "Show those set aside"</label>
  }
  <data_table.Table
    table={@table}
    label="Written answers"
    empty={
      if has_set_aside {
        "No answers to this question count."
      } else {
        "Nobody has answered this yet."
      }
    }
  >
    view cell(row, field) {
      match field {
        "text" => {
          <span class="comment">{row.text}</span>
          if row.is_set_aside { " " <span class="badge warning">"Set aside"</span> }
        }
        "began" => <span class="muted">{locale.date_time(row.began)}</span>
        else => {
          <button class="ghost icon" aria-label="Remove {row.text}" on.click={await remove(row)}>
            <Icon name={icons.trash_2}/>
          </button>
        }
      }
    }
  </data_table.Table>
  <data_table.Footer table={@table}/>
}
