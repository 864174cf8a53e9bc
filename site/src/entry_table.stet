// The entries that set a survey's visits aside.
import fields
import locale
import extra/data_table { Query }
import widgets/dialog
import ../../share/set_aside { Cover }
import ../../share/stretch { Stretch }
import ../../src/entries { ListedEntry }

data Row { id: Text, cover: Text, reason: Text, author: Text, made: Moment, visits: Int }

Row is fields.Fields

fn row_of(entry: ListedEntry) -> Row {
  ListedEntry { id, cover, reason, author, made, visits } = entry
  Row { id, cover: describe(cover), reason, author, made, visits }
}

fn describe(cover: Cover) -> Text {
  match cover {
    :visit(number) => "Visit {number + 1}"
    :stretch(stretch) => stretch_text(stretch)
  }
}

pub fn stretch_text(stretch: Stretch) -> Text {
  "{locale.date_time(stretch.from)} to {locale.date_time(stretch.to)}"
}

fn columns_for(may_undo: Bool) -> List<data_table.Column> {
  var columns: List<data_table.Column> = [
    data_table.column("cover", "Visit or stretch", sortable: false, cell_class: "wrap"),
    data_table.column("reason", "Reason", sortable: false, cell_class: "wrap"),
    data_table.column("author", "Made by", sortable: false, cell_class: "wrap"),
    data_table.column("made", "When", sortable: false),
    data_table.column("visits", "Visits covered", sortable: false),
  ]

  if may_undo { columns.push(data_table.actions_column("Undo", width: 96)) }
  columns
}

pub view EntryTable(survey_id: Text, listed: [ListedEntry], may_undo: Bool) {
  live columns = columns_for(may_undo)
  live table = data_table.table(listed.map(row_of), row => row.id, @columns)

  fn undo(row: Row) {
    if await dialog.confirm("Undo “{row.reason}”?", detail: row.cover, accept: "Undo") {
      await Server.entries.undo(survey_id, row.id)
    }
  }

  <data_table.Table
    table={@table}
    label="Entries"
    empty="There are no entries, so every visit counts."
  >
    view cell(row, field) {
      match field {
        "reason" => <span class="comment">{row.reason}</span>
        "made" => "{locale.date_time(row.made)}"
        "actions" => {
          <button
            class="small"
            aria-label="Undo {row.reason}, {row.cover}"
            on.click={await undo(row)}
          >
            "Undo"
          </button>
        }
        else => "{@table.cell_text(row, field)}"
      }
    }
  </data_table.Table>
  if listed.size > Query {}.page_size {
    <data_table.Footer table={@table} label="Pages of entries"/>
  }
}
