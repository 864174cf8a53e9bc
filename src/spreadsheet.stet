// A survey's visits as a CSV file, with a row for each visit and a column for each question.
import csv
import error
import server/backend { Request, User }
import server/http
import server/sheets
import ../share/wording { Answer, Format, letter }
import ./access
import ./covering
import ./state { database, State }
import ./visit { Visit }

const trail_headings: [Str] = ["Visit", "Began", "First question", "Answered", "Outcome", "Left at"]

pub fn download(user: User, request: Request, id: Text) -> http.Response {
  database.read(request, db => sheets.download("visits.csv", sheet_of(db, user, id)))
}

fn sheet_of(db: State, user: User, survey_id: Str) -> csv.Writer {
  questions = access.survey(db, user, survey_id).questions catch _ { fail error.not_found() }
  answers = List.filled_by(questions.size, index => access.answers(db, user, survey_id, index))

  // People wrote what's in the later columns, so there a ' also keeps 1-2 from becoming a date.
  formats = List.filled(trail_headings.size, csv.ColumnFormat.general)
    + List.filled(questions.size + 1, csv.ColumnFormat.words)
  var sheet = csv.Writer.for_people(',', formats)
  for heading in trail_headings { sheet.write_cell(heading) }
  for index, question in questions {
    sheet.write_cell("{letter(index)}: {question.wording.prompt}")
  }

  sheet.write_cell("Set aside")
  sheet.end_row()

  entries = access.entries(db, user, survey_id)
  for number, visit in access.visits(db, user, survey_id) {
    for cell in trail_cells(number, visit) { sheet.write_cell(cell) }
    for index, question in questions {
      sheet.write_cell(answer_cell(question.wording.format, answers[index].get(number)))
    }

    sheet.write_cell(covering.reasons(entries, number, visit).join("; "))
    sheet.end_row()
  }

  sheet
}

fn trail_cells(number: Int, visit: Visit) -> List<Text> {
  (trail, outcome) = (visit.trail, visit.outcome())
  left_at = match (visit.progress, trail.showing()) {
    (:over, some(question)) => letter(question)
    else => Text("")
  }

  ["{number + 1}", "{visit.began}", letter(trail.first), "{trail.answered}", outcome, left_at]
}

fn answer_cell(format: Format, answer: Answer?) -> Text {
  match answer {
    some(:picked(index)) => format.options()[index]
    some(:wrote(text)) => text
    none => ""
  }
}
