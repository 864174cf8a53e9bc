// Finds the visits that are set aside. Nothing is saved about that but the entries, so undoing one
// leaves no trace, and one that's made ahead covers each visit as it begins.
import ../share/stretch { Stretch, without_overlaps }
import ./state { Entry, EntryKey, State, VisitKey }
import ./visit { Visit }

// By their numbers. It reads no other visits, and reads those in overlapping stretches only once.
pub fn set_aside(db: State, survey_id: Str) -> Map<Int, Visit> {
  var found = Map<Int, Visit>(), stretches = List<Stretch>()
  for entry in db.entries.all().under(survey_id).values() {
    match entry.cover {
      :visit(number) => if db.visits.get((survey_id, number)) is some(visit) {
        found[number] = visit
      }
      :stretch(stretch) => stretches.push(stretch)
    }
  }

  for stretch in without_overlaps(stretches) {
    for (key, visit) in db.visits_begun_in(survey_id, stretch).to_list() { found[key.1] = visit }
  }

  found
}

// Why a visit is set aside, in the order of its survey's entries.
pub fn reasons(entries: [(EntryKey, Entry)], number: Int, visit: Visit) -> List<Text> {
  entries.filter_map(((_, entry)) => {
    is_covered = match entry.cover {
      :visit(covered) => covered == number
      :stretch(stretch) => stretch.has(visit.began)
    }

    if is_covered { some(Text(entry.reason)) } else { none }
  })
}

// ## What the claims mean

pub spec fn is_set_aside(db: State, key: VisitKey, visit: Visit) -> Bool {
  any id: Text {
    match db.entries.row((key.0, id))?.cover {
      some(:visit(number)) => number == key.1
      some(:stretch(stretch)) => stretch.from <= visit.began and visit.began < stretch.to
      none => false
    }
  }
}
