// Where a survey's visitors walked away, for the staff.
import server/backend { User }
import ../share/tally { Tally }
import ./access
import ./counting { is_countable, is_tally_of }
import ./state { State }

// `underway` is how many visits are still going. They aren't in the tally.
pub data Results { tally: Tally, underway: Int }

// Gives none if the survey hasn't had a visitor.
export query of_survey(user: User, db: State, id: Text) -> Results? {
  claim if is_countable(db) { succeeds and is_tally_of(result?.tally, db, id) }
  claim if is_countable(db) and succeeds and result is some(found) {
    found.underway
      == db.visits.entries().count(((key, visit)) => key.0 == id and visit.progress is :underway(_))
  }

  tally = try access.tally(db, user, id)
  Results { tally, underway: counting.visit_count(db, id) - tally.visits }
}
