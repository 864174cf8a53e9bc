// Where a survey's visitors walked away, for the staff.
import server/backend { User }
import ./access
import ./counting { are_results_of, is_countable, Results }
import ./state { State }

// Gives none if the survey hasn't had a visitor.
export query of_survey(user: User, db: State, id: Text) -> Results? {
  claim if is_countable(db) { succeeds and are_results_of(result, db, id) }

  access.results(db, user, id)
}
