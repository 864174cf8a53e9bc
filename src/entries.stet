// Setting visits aside, and undoing that. The visits themselves are never touched.
import calls
import server/backend { Staff, Tx, User }
import ../share/set_aside { Cover, Reason }
import ./access
import ./account
import ./state { Entry, State }

// `visits` is how many it covers, whether or not other entries cover them too.
pub data ListedEntry {
  key id: Text,
  cover: Cover,
  reason: Text,
  author: Text,
  made: Moment,
  visits: Int,
}

// The newest comes first.
export query list(user: User, db: State, survey_id: Text) -> List<ListedEntry> {
  access.entries(db, user, survey_id).reversed().map(((key, entry)) => ListedEntry {
    id: key.1,
    cover: entry.cover,
    reason: entry.reason,
    author: account.name_of(db, entry.author_id),
    made: entry.made,
    visits: match entry.cover {
      :visit(_) => 1
      :stretch(stretch) => access.visit_count_in(db, user, survey_id, stretch)
    },
  })
}

// Returns the new entry's id.
export mutation add(
  evaluator: Staff,
  edit db: State,
  edit tx: Tx,
  survey_id: Text,
  cover: Cover,
  reason: Reason,
) -> Text {
  claim succeeds
    == ((old db).surveys.row(survey_id) is not none
      and if cover is :visit(number) { (old db).visits.row((survey_id, number)) is not none })
  claim if succeeds {
    (old db).entries.row((survey_id, result)) is none
      and db.entries.row((survey_id, result)) is some(entry)
      and (entry.cover, entry.reason) == (cover, reason)
      and db.entries.differs_only_at((old db).entries, (survey_id, result))
  }

  claim identical(db, State { ..old db, entries: db.entries })

  _ = access.survey_to_run(db, evaluator, survey_id)
  if cover is :visit(number)
      and not access.has_visit(db, User.of_staff(evaluator), (survey_id, number)) {
    fail calls.invalid("This survey has no such visit.")
  }

  id = tx.new_id()
  db.entries.insert((survey_id, id), Entry { cover, reason, author_id: tx.user_id, made: tx.now })
  id
}

// An entry is never edited, so its id says just what the evaluator saw.
export mutation undo(evaluator: Staff, edit db: State, survey_id: Text, id: Text) {
  claim succeeds == ((old db).surveys.row(survey_id) is not none)
  claim if succeeds { db.entries.row((survey_id, id)) is none }
  claim db.entries.differs_only_at((old db).entries, (survey_id, id))
  claim identical(db, State { ..old db, entries: db.entries })

  _ = access.survey_to_run(db, evaluator, survey_id)
  db.entries.remove((survey_id, id))
}
