// A survey's visits as a CSV file, with a row for each visit and a column for each question.
import csv
import error
import server/backend { Request, User }
import server/http
import server/sheets
import ../share/wording { Answer, Format, letter, Question }
import ./access
import ./covering
import ./state { database, Entry, EntryKey, State, VisitKey }
import ./visit { Visit }

const trail_headings: [Str] = ["Visit", "Began", "First question", "Answered", "Outcome", "Left at"]

// Without it, Excel shows letters outside ASCII wrongly.
const byte_order_mark = "\u{feff}"

// A flood can make the file larger than a request's memory, so it's sent a row at a time. Each is
// read afresh, since holding on to the State for a slow download could make others' changes fail.
pub fn download(user: User, edit out: http.Stream, request: Request, id: Text) {
  (questions, entries, visit_count) = database.read(request, db => {
    survey = access.survey(db, user, id) catch _ { fail error.not_found() }
    (survey.questions, access.entries(db, user, id), access.visit_count(db, user, id))
  })

  var sheet = sheet_with_headings(questions)
  out.send_with(http.bytes(200, sheets.content_type, []).as_attachment("visits.csv"), to => {
    to.add(byte_order_mark + sheet.take_text())
    for number in 0..visit_count {
      sheet.write_row(cells_of(database.state(), user, (id, number), questions, entries))
      to.add(sheet.take_text())
    }
  })
}

fn cells_of(
  db: State,
  user: User,
  key: VisitKey,
  questions: [Question],
  entries: [(EntryKey, Entry)],
) -> List<Text> {
  (survey_id, number) = key
  visit = access.numbered_visit(db, user, key)
  answers = List.filled_by(questions.size, index => {
    answer_cell(
      questions[index].wording.format,
      access.answer(db, user, (survey_id, index, number)),
    )
  })

  trail_cells(number, visit) + answers + [covering.reasons(entries, number, visit).join("; ")]
}

fn sheet_with_headings(questions: [Question]) -> csv.Writer {
  // People wrote what's in the later columns, so there a ' also keeps 1-2 from becoming a date.
  formats = List.filled(trail_headings.size, csv.ColumnFormat.general)
    + List.filled(questions.size + 1, csv.ColumnFormat.words)
  var sheet = csv.Writer.for_people(',', formats)
  for heading in trail_headings { sheet.write_cell(heading) }
  for index, question in questions {
    sheet.write_cell("{letter(index)}: {question.wording.prompt}")
  }

  sheet.write_cell("Set aside")
  sheet
}

fn trail_cells(number: Int, visit: Visit) -> List<Text> {
  (trail, outcome) = (visit.trail, visit.outcome())
  left_at = match (visit.progress, trail.showing()) {
    (:over, some(question)) => letter(question)
    else => Text("")
  }

  ["{number + 1}", "{visit.began}", letter(trail.first), "{trail.answered}", outcome, left_at]
}

fn answer_cell(format: Format, answer: Answer?) -> Text {
  match answer {
    some(:picked(index)) => format.options()[index]
    some(:wrote(text)) => text
    none => ""
  }
}
