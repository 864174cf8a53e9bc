// A survey's visits as a CSV file, with a row for each visit and a column for each question.
import csv
import error
import system
import server/backend { User }
import server/exports
import server/http
import server/sheets
import ../share/wording { Answer, Format, letter, Question }
import ./access
import ./covering
import ./state { database }
import ./visit { Visit }

const trail_headings: [Str] = ["Visit", "Began", "First question", "Answered", "Outcome", "Left at"]

// A flood can make the file larger than a request's memory, so it's written a few rows at a time.
pub fn download(user: User, edit out: http.Stream, id: Text) {
  state = database.state()
  questions = access.survey(state, user, id).questions catch _ { fail error.not_found() }
  sheets.send(
    database.upload_folder().path,
    user.id,
    // By default, a slow download would have its curator's next one refused.
    exports.File {
      name: "visits.csv",
      max_per_caller: system.no_limit,
      max_concurrent: system.no_limit,
    },
    sheet_with_headings(questions),
    state,
    (db, rows) => {
      entries = access.entries(db, user, id)
      rows.of(access.visits(db, user, id), ((_, number), visit, sheet) => {
        for cell in trail_cells(number, visit) { sheet.write_cell(cell) }
        for index, question in questions {
          answer = access.answer(db, user, (id, index, number))
          sheet.write_cell(answer_cell(question.wording.format, answer))
        }

        sheet.write_cell(covering.reasons(entries, number, visit).join("; "))
      })
    },
    () => database.members().get(user.id)?.disabled == false,
    edit out,
  )
}

fn sheet_with_headings(questions: [Question]) -> csv.Writer {
  // People wrote what's in the later columns, so there a ' also keeps 1-2 from becoming a date.
  formats = List.filled(trail_headings.size, csv.ColumnFormat.general)
    + List.filled(questions.size + 1, csv.ColumnFormat.words)
  var sheet = csv.Writer.for_people(',', formats)
  for heading in trail_headings { sheet.write_cell(heading) }
  for index, question in questions {
    sheet.write_cell("{letter(index)}: {question.wording.prompt}")
  }

  sheet.write_cell("Set aside")
  sheet
}

fn trail_cells(number: Int, visit: Visit) -> List<Text> {
  (trail, outcome) = (visit.trail, visit.outcome())
  left_at = match (visit.progress, trail.showing()) {
    (:over, some(question)) => letter(question)
    else => Text("")
  }

  ["{number + 1}", "{visit.began}", letter(trail.first), "{trail.answered}", outcome, left_at]
}

fn answer_cell(format: Format, answer: Answer?) -> Text {
  match answer {
    some(:picked(index)) => format.options()[index]
    some(:wrote(text)) => text
    none => ""
  }
}
