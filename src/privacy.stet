// Proves that nothing a visitor is sent depends on what anyone has answered, or on any entry.
// Nothing calls this code, and main.stet imports it so that it's proved.
import calls { CallError }
import error
import server/backend { Tx, User }
import server/store
import ../share/wording { Answer }
import ./access
import ./gallery { Turn, Welcome }
import ./state { AnswerKey, Entry, EntryKey, State }

// Every export in gallery.stet, with its arguments. Give a new one a case here, and a proof below.
type Call =
  | welcome(survey_id: Text)
  | begin(user: User?, survey_id: Text)
  | answer(ticket: Text, position: Int, given: Answer)
  | stay(ticket: Text)
  | leave(ticket: Text)

type Reply = welcome(Welcome?) | turn(Turn?) | done | refused(CallError) | failed(error.Error)

fn reply_to(edit db: State, edit tx: Tx, call: Call) -> Reply {
  match call {
    :welcome(survey_id) => :welcome(gallery.welcome(db, survey_id))
    :begin(user, survey_id) => :turn(gallery.begin(user, edit db, edit tx, survey_id))
    :answer(ticket, position, given) =>
      :turn(gallery.answer(edit db, edit tx, ticket, position, given))
    :stay(ticket) => :turn(gallery.stay(edit db, edit tx, ticket))
    :leave(ticket) => {
      gallery.leave(edit db, ticket)
      :done
    }
  }
}

// A call's reply or refusal, and the State that it leaves, less its answers and entries.
fn outcome(take db: State, take tx: Tx, call: Call) -> (Reply, State) {
  // allow(lost-edit): this is a dry run.
  reply = reply_to(edit db, edit tx, call) catch failure {
    match failure {
      CallError(refusal) => :refused(refusal)
      error.Error(fault) => :failed(fault)
    }
  }

  db.answers = store.Table()
  db.entries = store.Table()
  (reply, db)
}

// Adding any answer, or changing one, makes no difference to how a call turns out.
// One proof for all five takes too long.

pub fn welcome_shows_none(
  edit db: State,
  tx: Tx,
  key: AnswerKey,
  secret: Answer,
  survey_id: Text,
) -> ProofOnly<Bool> fails nothing {
  claim result

  call = Call.welcome(survey_id)
  before = outcome(copy db, copy tx, call)
  db.answers.put(key, access.sealed(secret))
  after = outcome(copy db, copy tx, call)
  proof_only(identical(before, after))
}

pub fn begin_shows_none(
  edit db: State,
  tx: Tx,
  key: AnswerKey,
  secret: Answer,
  user: User?,
  survey_id: Text,
) -> ProofOnly<Bool> fails nothing {
  claim result

  call = Call.begin(user, survey_id)
  before = outcome(copy db, copy tx, call)
  db.answers.put(key, access.sealed(secret))
  after = outcome(copy db, copy tx, call)
  proof_only(identical(before, after))
}

pub fn answer_shows_none(
  edit db: State,
  tx: Tx,
  key: AnswerKey,
  secret: Answer,
  ticket: Text,
  position: Int,
  given: Answer,
) -> ProofOnly<Bool> fails nothing {
  claim result

  call = Call.answer(ticket, position, given)
  before = outcome(copy db, copy tx, call)
  db.answers.put(key, access.sealed(secret))
  after = outcome(copy db, copy tx, call)
  proof_only(identical(before, after))
}

pub fn stay_shows_none(
  edit db: State,
  tx: Tx,
  key: AnswerKey,
  secret: Answer,
  ticket: Text,
) -> ProofOnly<Bool> fails nothing {
  claim result

  call = Call.stay(ticket)
  before = outcome(copy db, copy tx, call)
  db.answers.put(key, access.sealed(secret))
  after = outcome(copy db, copy tx, call)
  proof_only(identical(before, after))
}

pub fn leave_shows_none(
  edit db: State,
  tx: Tx,
  key: AnswerKey,
  secret: Answer,
  ticket: Text,
) -> ProofOnly<Bool> fails nothing {
  claim result

  call = Call.leave(ticket)
  before = outcome(copy db, copy tx, call)
  db.answers.put(key, access.sealed(secret))
  after = outcome(copy db, copy tx, call)
  proof_only(identical(before, after))
}

// Nor does making any entry, so a visitor can't tell that they've been set aside.

pub fn welcome_ignores_entries(
  edit db: State,
  tx: Tx,
  key: EntryKey,
  entry: Entry,
  survey_id: Text,
) -> ProofOnly<Bool> fails nothing {
  claim result

  call = Call.welcome(survey_id)
  before = outcome(copy db, copy tx, call)
  db.entries.put(key, entry)
  after = outcome(copy db, copy tx, call)
  proof_only(identical(before, after))
}

pub fn begin_ignores_entries(
  edit db: State,
  tx: Tx,
  key: EntryKey,
  entry: Entry,
  user: User?,
  survey_id: Text,
) -> ProofOnly<Bool> fails nothing {
  claim result

  call = Call.begin(user, survey_id)
  before = outcome(copy db, copy tx, call)
  db.entries.put(key, entry)
  after = outcome(copy db, copy tx, call)
  proof_only(identical(before, after))
}

pub fn answer_ignores_entries(
  edit db: State,
  tx: Tx,
  key: EntryKey,
  entry: Entry,
  ticket: Text,
  position: Int,
  given: Answer,
) -> ProofOnly<Bool> fails nothing {
  claim result

  call = Call.answer(ticket, position, given)
  before = outcome(copy db, copy tx, call)
  db.entries.put(key, entry)
  after = outcome(copy db, copy tx, call)
  proof_only(identical(before, after))
}

pub fn stay_ignores_entries(
  edit db: State,
  tx: Tx,
  key: EntryKey,
  entry: Entry,
  ticket: Text,
) -> ProofOnly<Bool> fails nothing {
  claim result

  call = Call.stay(ticket)
  before = outcome(copy db, copy tx, call)
  db.entries.put(key, entry)
  after = outcome(copy db, copy tx, call)
  proof_only(identical(before, after))
}

pub fn leave_ignores_entries(
  edit db: State,
  tx: Tx,
  key: EntryKey,
  entry: Entry,
  ticket: Text,
) -> ProofOnly<Bool> fails nothing {
  claim result

  call = Call.leave(ticket)
  before = outcome(copy db, copy tx, call)
  db.entries.put(key, entry)
  after = outcome(copy db, copy tx, call)
  proof_only(identical(before, after))
}
