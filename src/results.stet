// Where a survey's visitors walked away, for the staff.
import server/backend { User }
import ../share/tally { Tally }
import ./access
import ./state { State }

// `underway` is how many visits are still going. They aren't in the tally.
pub data Results { tally: Tally, underway: Int }

// Gives none if the survey hasn't had a visitor.
export query of_survey(user: User, db: State, id: Text) -> Results? {
  tally = try access.tally(db, user, id)
  Results { tally, underway: db.visits.count_under(id) - tally.visits }
}
