// A survey's visits, one by one, for the staff.
import extra/data_table { Query, ServerPage }
import server/backend { User }
import ../share/stretch { Stretch }
import ./access
import ./covering
import ./state { State }

// `number` counts from 0, so staff know the visit by one more. Its `reasons` for being set
// aside have the oldest first.
pub data ListedVisit {
  number: Int,
  began: Moment,
  answered: Int,
  outcome: Text,
  reasons: List<Text>,
}

// The newest comes first. With a stretch, it has only the visits that began in that.
export query list(
  user: User,
  db: State,
  survey_id: Text,
  within: Stretch?,
  query: Query,
) -> ServerPage<ListedVisit> {
  page = query.page_of(access.visit_numbers(db, user, survey_id, within))
  entries = access.entries(db, user, survey_id)
  rows = page.rows.map(number => {
    visit = access.numbered_visit(db, user, (survey_id, number))
    ListedVisit {
      number,
      began: visit.began,
      answered: visit.trail.answered,
      outcome: visit.outcome(),
      reasons: covering.reasons(entries, number, visit),
    }
  })

  ServerPage { rows, total: page.total, query: page.query }
}
