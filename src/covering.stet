// Finds the visits that are set aside. Nothing is saved about that but the entries, so undoing one
// leaves no trace, and one that's made ahead covers each visit as it begins.
import ../share/set_aside { Cover }
import ../share/stretch { Stretch, without_overlaps }
import ./state { Entry, EntryKey, State, VisitKey }
import ./visit { Visit }

// By their numbers. It reads no other visits, and reads those in overlapping stretches only once.
pub fn set_aside(db: State, survey_id: Str) -> Map<Int, Visit> {
  claim are_set_aside(result, db, survey_id)

  covers = covers_of(db, survey_id)
  numbers = covers.filter_map(cover => if cover is :visit(number) { some(number) } else { none })
  stretches = covers.filter_map(cover => if cover is :stretch(it) { some(it) } else { none })
  var found = Map<Int, Visit>()
  for done, number in numbers {
    invariant are_those(found, db, survey_id, (it, _) => numbers[..done].has(it))

    if db.visits.get((survey_id, number)) is some(visit) { found[number] = visit }
  }

  apart = without_overlaps(stretches)
  for done, stretch in apart {
    invariant are_those(found, db, survey_id, (number, visit) => {
      numbers.has(number) or apart[..done].any(it => it.has(visit.began))
    })

    add_those_begun_in(edit found, db, survey_id, stretch)
  }

  // Between them, the numbers and the stretches cover just what the entries do.
  prove every number: Int { numbers.has(number) == covers.has(:visit(number)) }
  prove every number: Int {
    if db.visits.row((survey_id, number)) is some(visit) {
      is_set_aside(db, (survey_id, number), visit)
        == (numbers.has(number) or stretches.any(it => it.has(visit.began)))
    }
  }

  found
}

fn covers_of(db: State, survey_id: Str) -> List<Cover> {
  claim every cover in result {
    any id: Text { db.entries.row((survey_id, id))?.cover == cover }
  }

  claim every id: Text {
    if db.entries.row((survey_id, id)) is some(entry) { result.has(entry.cover) }
  }

  entries = db.entries.all().under(survey_id).to_list()
  prove every (key, entry) in entries { db.entries.row((survey_id, key.1)) == entry }
  entries.map(((_, entry)) => entry.cover)
}

fn add_those_begun_in(edit found: Map<Int, Visit>, db: State, survey_id: Str, stretch: Stretch) {
  claim every number: Int {
    found.get(number) == match db.visits.row((survey_id, number)) {
      some(visit) if stretch.has(visit.began) => some(visit)
      else => (old found).get(number)
    }
  }

  rows = db.visits_begun_in(survey_id, stretch).to_list()
  prove every (key, visit) in rows {
    key.0 == survey_id and db.visits.row(key) == visit and stretch.has(visit.began)
  }

  prove every key: VisitKey {
    if key.0 == survey_id and db.visits.row(key) is some(visit) and stretch.has(visit.began) {
      rows.any(it => it.0 == key)
    }
  }

  for done, (key, visit) in rows {
    invariant every number: Int {
      found.get(number)
        == if rows[..done].any(it => it.0.1 == number) {
          db.visits.row((survey_id, number))
        } else {
          (old found).get(number)
        }
    }

    found[key.1] = visit
  }
}

// Why a visit is set aside, in the order of its survey's entries.
pub fn reasons(entries: [(EntryKey, Entry)], number: Int, visit: Visit) -> List<Text> {
  entries.filter_map(((_, entry)) => {
    is_covered = match entry.cover {
      :visit(covered) => covered == number
      :stretch(stretch) => stretch.has(visit.began)
    }

    if is_covered { some(Text(entry.reason)) } else { none }
  })
}

// ## What the claims mean

pub spec fn is_set_aside(db: State, key: VisitKey, visit: Visit) -> Bool {
  any id: Text {
    match db.entries.row((key.0, id))?.cover {
      some(:visit(number)) => number == key.1
      some(:stretch(stretch)) => stretch.from <= visit.began and visit.began < stretch.to
      none => false
    }
  }
}

// These are all of the survey's visits that are set aside, and no others.
pub spec fn are_set_aside(visits: Map<Int, Visit>, db: State, survey_id: Str) -> Bool {
  are_those(visits, db, survey_id, (number, visit) => is_set_aside(db, (survey_id, number), visit))
}

spec fn are_those(
  visits: Map<Int, Visit>,
  db: State,
  survey_id: Str,
  includes: fn(Int, Visit) -> Bool,
) -> Bool {
  every number: Int {
    visits.get(number) == match db.visits.row((survey_id, number)) {
      some(visit) if includes(number, visit) => some(visit)
      else => none
    }
  }
}
