// What each of `State.rules` means. Each compares the State before a change with the one after, and
// a row is none before it's added and after it's removed.
import server/private_rows { Reader }
import ../share/trail { Trail }
import ../share/wording { Format }
import ./state { State, VisitKey }
import ./visit { Visit }

pub fn invitations_name_their_sender(before: State, after: State, user_id: Str) -> Bool {
  after.inviters.all_changes(
    before.inviters,
    (_, _, inviter) => inviter is none or inviter == user_id,
  )
}

pub fn questions_are_fixed(before: State, after: State) -> Bool {
  after.surveys.all_changes(before.surveys, (id, old_survey, new_survey) => {
    previous = old_survey else return true
    after.visits.count_under(id) == 0 or new_survey?.questions == previous.questions
  })
}

pub fn visits_begin_fresh(before: State, after: State) -> Bool {
  after.visits.all_changes(before.visits, ((id, _), old_visit, new_visit) => {
    (none, some(begun)) = (old_visit, new_visit) else return true
    after.surveys.get(id) is some(survey)
      and survey.is_open
      and begun.trail.size == survey.questions.size
      and begun.trail.answered == 0
  })
}

pub fn visits_rotate(before: State, after: State) -> Bool {
  after.visits.all_changes(before.visits, ((id, number), old_visit, new_visit) => {
    (none, some(begun)) = (old_visit, new_visit) else return true
    last_first = before.visits.get((id, number - 1))?.trail.first
    number == before.visits.count_under(id)
      and begun.trail.first == Trail.following(last_first, begun.trail.size).first
  })
}

pub fn visits_stay_over(before: State, after: State, now: Moment) -> Bool {
  after.visits.all_changes(before.visits, (_, old_visit, new_visit) => {
    previous = old_visit else return true
    previous.is_live(now) or new_visit == Visit { ..previous, progress: :over }
  })
}

pub fn visits_keep_ticket_and_start(before: State, after: State, now: Moment) -> Bool {
  after.visits.all_changes(before.visits, (_, old_visit, new_visit) => {
    visit = new_visit else return true
    previous = old_visit else return visit.began == now
    visit.ticket == previous.ticket and visit.began == previous.began
  })
}

// Beginning, answering and staying are the only changes that leave a visit going.
pub fn visits_get_the_time_limit(before: State, after: State, now: Moment) -> Bool {
  after.visits.all_changes(before.visits, ((id, _), _, new_visit) => {
    some(:underway(deadline)) = new_visit?.progress else return true
    after.surveys.get(id) is some(survey) and deadline == now + 1s * survey.details.idle_seconds
  })
}

pub fn visits_move_by_answering(before: State, after: State) -> Bool {
  after.visits.all_changes(before.visits, ((id, number), old_visit, new_visit) => {
    from = old_visit?.trail else return true
    to = new_visit?.trail else return false
    to == from
      or ((to.size, to.first, to.answered - 1) == (from.size, from.first, from.answered)
        and from.showing() is some(question)
        and after.answers.has((id, question, number)))
  })
}

pub fn answers_were_asked_for(before: State, after: State) -> Bool {
  after.answers.all_changes(before.answers, ((id, question, number), old_answer, _) => {
    old_answer is not none
      or (before.visits.get((id, number)) is some(asking)
        and asking.trail.showing() == question
        and after.visits.get((id, number))?.trail.answered == asking.trail.answered + 1)
  })
}

pub fn answers_stay_as_given(before: State, after: State, may_remove: Bool) -> Bool {
  after.answers.all_changes(before.answers, (_, old_answer, new_answer) => {
    old_answer is none or (new_answer is none and may_remove)
  })
}

pub fn only_written_answers_go(before: State, after: State) -> Bool {
  after.answers.all_changes(before.answers, ((id, question, _), _, new_answer) => {
    new_answer is not none or format_of(before, id, question) is some(:written)
  })
}

pub fn entries_stay_as_made(before: State, after: State, user_id: Str, now: Moment) -> Bool {
  after.entries.all_changes(before.entries, (_, old_entry, new_entry) => {
    entry = new_entry else return true
    old_entry is none and entry.author_id == user_id and entry.made == now
  })
}

// ## Invariants
// A start tests these with an empty `before`, so that every saved row counts as new.

pub fn new_visits_fit(before: State, after: State) -> Bool {
  after.visits.all_changes(before.visits, ((id, _), old_visit, new_visit) => {
    (none, some(begun)) = (old_visit, new_visit) else return true
    after.surveys.get(id)?.questions.size == begun.trail.size and after.visits.has((id, 0))
  })
}

pub fn new_answers_fit(before: State, after: State, reader: Reader) -> Bool {
  after.answers.all_changes(before.answers, ((id, question, number), _, new_answer) => {
    stored = new_answer else return true
    after.visits.has((id, number))
      and format_of(after, id, question) is some(format)
      and stored.read(reader) is some(given)
      and format.accepts(given)
  })
}

pub fn entries_fit(before: State, after: State) -> Bool {
  new_ones_fit = after.entries.all_changes(before.entries, ((id, _), _, new_entry) => {
    match new_entry?.cover {
      some(:visit(number)) => after.visits.has((id, number))
      some(:stretch(_)) => after.surveys.has(id)
      none => true
    }
  })

  new_ones_fit and after.surveys.all_changes(before.surveys, (id, _, new_survey) => {
    new_survey is not none or after.entries.count_under(id) == 0
  })
}

fn format_of(db: State, survey_id: Str, question: Int) -> Format? {
  (try db.surveys.get(survey_id)).questions.get(question)?.wording.format
}

// What the results take for granted: each visit's survey is there, has as many questions as the
// visit does, and has a visit numbered 0.
pub spec fn visits_fit(db: State) -> Bool {
  every key: VisitKey {
    if db.visits.row(key) is some(visit) {
      db.surveys.row(key.0)?.questions.size == visit.trail.size
        and db.visits.row((key.0, 0)) is not none
    }
  }
}

pub proof fn visits_fit_at_first() { claim visits_fit(State {}) }
