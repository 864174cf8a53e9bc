// Counts a survey's saved visits from an index, and reads only those that are set aside.
import ../share/tally { Group, grouping_changes_nothing, same_visits, Tally, visits_where }
import ../share/trail { QuestionCount, Trail }
import ./covering { are_set_aside, is_set_aside }
import ./rules
import ./state { State, VisitKey }
import ./visit { Visit }

// Each visit is in the tally, or is `underway` because it's still going, or is `set_aside`.
pub data Results { tally: Tally, underway: Int, set_aside: Int }

pub fn results(db: State, survey_id: Str) -> Results? {
  claim if is_countable(db) { are_results_of(result, db, survey_id) }

  size = (try db.visits.get((survey_id, 0))).trail.size
  aside = covering.set_aside(db, survey_id)
  proof if is_countable(db) {
    counts_set_aside(db, survey_id, aside, _ => true)
    prove every trail: Trail {
      aside.values().count(it => it.progress is :over and it.trail == trail)
        == set_aside_with(db, survey_id, trail)
    } by {
      counts_set_aside(db, survey_id, aside, it => it.progress is :over and it.trail == trail)
    }
  }

  groups = groups_of(db, survey_id, size, endings_of(aside))
  tally = Tally.of(size, groups)
  proof if is_countable(db) {
    grouping_changes_nothing(tally, size, groups, ended_visits(db, survey_id))
  }

  prove if is_countable(db) { aside.size == set_aside_count(db, survey_id) }
  prove if is_countable(db) { tally.visits == ended_visits(db, survey_id).size }
  underway = visit_count(db, survey_id) - tally.visits - aside.size
  Results { tally, underway, set_aside: aside.size }
}

// How many of these visits are over, by their trails.
fn endings_of(visits: Map<Int, Visit>) -> Map<Trail, Int> {
  claim every trail: Trail {
    (result.get(trail) else 0)
      == visits.values().count(it => it.progress is :over and it.trail == trail)
  }

  var counts = Map<Trail, Int>()
  for _, visit in visits {
    if visit.progress is :over { counts.get_or_insert(visit.trail, 0) += 1 }
  }

  counts
}

// Whether or not they're over, or set aside.
fn visit_count(db: State, survey_id: Str) -> Int {
  claim if is_countable(db) {
    result == db.visits.entries().count(((key, _)) => key.0 == survey_id)
  }

  walk = db.visits.all().under(survey_id)
  spec found = walk.rows_left()
  prove found.size() <= db.visits.contents().size()
  proof if is_countable(db) {
    counts_rows(db, found.keys(), (key, _) => key.0 == survey_id)
  }

  walk.count()
}

fn groups_of(
  db: State,
  survey_id: Str,
  size: QuestionCount,
  left_out: Map<Trail, Int>,
) -> List<Group> {
  spec applies = is_countable(db)
    and db.surveys.row(survey_id)?.questions.size == size
    and every trail: Trail {
      (left_out.get(trail) else 0) == set_aside_with(db, survey_id, trail)
    }

  claim if applies { same_visits(result, ended_visits(db, survey_id)) }

  var groups = List<Group>()
  for first in 0..size {
    invariant if applies { holds_those_before(groups, db, survey_id, size, first, 0) }

    for answered in 0..size + 1 {
      invariant if applies {
        holds_those_before(groups, db, survey_id, size, first, answered)
      }

      trail = Trail { size, first, answered }
      visits = count_ended_with(db, survey_id, trail) - (left_out.get(trail) else 0)
      if visits > 0 { groups.push(Group { trail, visits }) }
    }
  }

  groups
}

fn count_ended_with(db: State, survey_id: Str, trail: Trail) -> Int {
  spec applies = is_countable(db) and db.surveys.row(survey_id)?.questions.size == trail.size
  claim if applies { result == ended_with(db, survey_id, trail) }

  ending = (survey_id, trail.first, trail.answered)
  count = db.visits.count_by(it => it.ending, ending)
  spec found = db.visits.rows_with(it => it.ending, ending)
  proof if applies {
    prove every key: VisitKey {
      found.has(key)
        == (db.visits.row(key) is some(visit)
          and key.0 == survey_id
          and visit.progress is :over
          and visit.trail == trail)
    }

    prove found.size() <= db.visits.contents().size()
    counts_rows(
      db,
      found.keys(),
      (key, visit) => key.0 == survey_id and visit.progress is :over and visit.trail == trail,
    )
  }

  count
}

// ## What the claims mean

// state.stet proves that visits always fit their surveys, and no server's memory holds 2^48 of
// them.
pub spec fn is_countable(db: State) -> Bool {
  rules.visits_fit(db) and db.visits.entries().size <= 1 << 48
}

pub spec fn are_results_of(results: Results?, db: State, survey_id: Str) -> Bool {
  is_tally_of(results?.tally, db, survey_id)
    and if results is some(found) {
      found.set_aside == set_aside_count(db, survey_id)
        and found.underway == db.visits.entries().count(((key, visit)) => {
          key.0 == survey_id and visit.progress is :underway(_) and not is_set_aside(db, key, visit)
        })
    }
}

pub spec fn set_aside_count(db: State, survey_id: Str) -> Int {
  db.visits.entries().count(((key, visit)) => key.0 == survey_id and is_set_aside(db, key, visit))
}

// A survey has a tally once it has had a visitor, even one who is set aside.
pub spec fn is_tally_of(tally: Tally?, db: State, survey_id: Str) -> Bool {
  found = tally else return db.visits.entries().all(((key, _)) => key.0 != survey_id)
  db.surveys.row(survey_id) is some(survey)
    and found.describes(survey.questions.size, ended_visits(db, survey_id))
}

// Each of a survey's visits that's over and isn't set aside, as a group of one.
spec fn ended_visits(db: State, survey_id: Str) -> [Group] {
  db.visits.entries()
    .filter(((key, visit)) => {
      key.0 == survey_id and visit.progress is :over and not is_set_aside(db, key, visit)
    })
    .map(((_, visit)) => Group { trail: visit.trail, visits: 1 })
}

spec fn ended_with(db: State, survey_id: Str, trail: Trail) -> Int {
  db.visits.entries().count(
    ((key, visit)) => key.0 == survey_id and visit.progress is :over and visit.trail == trail
  )
}

spec fn set_aside_with(db: State, survey_id: Str, trail: Trail) -> Int {
  claim ended_with(db, survey_id, trail) - result
    == visits_where(ended_visits(db, survey_id), it => it == trail)

  db.visits.entries().count(((key, visit)) => {
    key.0 == survey_id
      and visit.progress is :over
      and visit.trail == trail
      and is_set_aside(db, key, visit)
  })
}

// The groups have all the ended visits whose trails come before this one, and no others.
spec fn holds_those_before(
  groups: [Group],
  db: State,
  survey_id: Str,
  size: Int,
  first: Int,
  answered: Int,
) -> Bool {
  every trail: Trail {
    is_earlier = trail.size == size
      and (trail.first < first or (trail.first == first and trail.answered < answered))
    visits_where(groups, it => it == trail)
      == if is_earlier {
        ended_with(db, survey_id, trail) - set_aside_with(db, survey_id, trail)
      } else {
        0
      }
  }
}

// A list that has each matching row's key once is as long as there are matching rows.
proof fn counts_rows(db: State, keys: [VisitKey], includes: fn(VisitKey, Visit) -> Bool) {
  require keys.all_distinct(key => key)
  require every key: VisitKey {
    keys.has(key) == (db.visits.row(key) is some(visit) and includes(key, visit))
  }

  claim keys.size == db.visits.entries().count(((key, visit)) => includes(key, visit))

  rows = db.visits.entries().filter(((key, visit)) => includes(key, visit))
  pigeonhole(rows, row => row.0, keys)
  pigeonhole(keys, key => key, rows.map(row => row.0))
}

// Counting among the visits that were found is counting among the rows that are set aside.
proof fn counts_set_aside(
  db: State,
  survey_id: Str,
  aside: Map<Int, Visit>,
  includes: fn(Visit) -> Bool,
) {
  require are_set_aside(aside, db, survey_id)

  claim aside.values().count(includes) == db.visits.entries().count(((key, visit)) => {
    key.0 == survey_id and includes(visit) and is_set_aside(db, key, visit)
  })

  numbers = aside.keys().filter(number => aside.get(number) is some(visit) and includes(visit))
  rows = db.visits.entries().filter(((key, visit)) => {
    key.0 == survey_id and includes(visit) and is_set_aside(db, key, visit)
  })

  prove every number in numbers { rows.any(row => row.0.1 == number) } by {
    prove db.visits.row((survey_id, number)) is some(visit)
      and rows.has(((survey_id, number), visit))
  }

  prove db.visits.entries().all_distinct(row => row.0)
  prove rows.all_distinct(row => row.0)
  prove rows.all_distinct(row => row.0.1)
  prove every row in rows { aside.get(row.0.1) == row.1 and numbers.has(row.0.1) }
  pigeonhole(rows, row => row.0.1, numbers)
  pigeonhole(numbers, number => number, rows.map(row => row.0.1))
}
