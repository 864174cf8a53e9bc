// One visitor's go at a survey. What they answered is saved apart from this.
import ../share/trail { Trail }

pub type Progress = underway(deadline: Moment) | over

// Whoever holds the `ticket` can answer, so it's only ever sent to the page that began the visit.
// A visit that's over is finished if its trail is complete, and otherwise the visitor walked away.
pub data Visit { ticket: Text, began: Moment, trail: Trail, progress: Progress }
  where progress is :over or not trail.is_complete()

// A visit expires at its deadline, though it may be a moment before it's saved as over.
pub fn Visit.is_live(self, now: Moment) -> Bool {
  claim result == (@progress is :underway(deadline) and now < deadline)

  match @progress {
    :underway(deadline) => now < deadline
    :over => false
  }
}

// The visit once the question that's showing has been answered.
pub fn Visit.advanced(self, deadline: Moment) -> Visit {
  require not @trail.is_complete()

  trail = Trail { ..@trail, answered: @trail.answered + 1 }
  Visit { ..self, trail, progress: if trail.is_complete() { :over } else { :underway(deadline) } }
}

pub fn Visit.ended(self) -> Visit { Visit { ..self, progress: :over } }

// As the staff read it, on the page and in the spreadsheet.
pub fn Visit.outcome(self) -> Str {
  if @progress is :underway(_) { return "answering" }
  if @trail.is_complete() { "finished" } else { "walked away" }
}
