// Proves that nothing a visitor is sent depends on what anyone has answered, or on any entry.
// Nothing calls this code, and main.stet imports it so that it's proved.
import calls { CallError }
import error
import server/backend { Tx, User }
import server/store
import ../share/wording { Answer }
import ./gallery { Turn, Welcome }
import ./state { State }

// Every export in gallery.stet, with its arguments. Give a new one a case here and in `reply_to`,
// and the proof below covers it.
pub type Call =
  | welcome(survey_id: Text)
  | begin(user: User?, survey_id: Text)
  | answer(ticket: Text, position: Int, given: Answer)
  | stay(ticket: Text)
  | leave(ticket: Text)

type Reply = welcome(Welcome?) | turn(Turn?) | done | refused(CallError) | failed(error.Error)

fn reply_to(edit db: State, edit tx: Tx, call: Call) -> Reply {
  match call {
    :welcome(survey_id) => :welcome(gallery.welcome(db, survey_id))
    :begin(user, survey_id) => :turn(gallery.begin(user, edit db, edit tx, survey_id))
    :answer(ticket, position, given) =>
      :turn(gallery.answer(edit db, edit tx, ticket, position, given))
    :stay(ticket) => :turn(gallery.stay(edit db, edit tx, ticket))
    :leave(ticket) => {
      gallery.leave(edit db, ticket)
      :done
    }
  }
}

// A call's reply or refusal, and the State that it leaves, less its answers and entries.
fn outcome(take db: State, take tx: Tx, call: Call) -> (Reply, State) {
  // allow(lost-edit): this is a dry run.
  reply = reply_to(edit db, edit tx, call) catch failure {
    match failure {
      CallError(refusal) => :refused(refusal)
      error.Error(fault) => :failed(fault)
    }
  }

  db.answers = store.Table()
  db.entries = store.Table()
  (reply, db)
}

// Swapping all the answers and entries for any others makes no difference to how a call turns out.
// So a visitor can't learn an answer, or tell that they've been set aside.
pub fn keeps_secrets(edit db: State, tx: Tx, other: State, call: Call) -> ProofOnly<Bool>
    fails nothing {
  claim result

  before = outcome(copy db, copy tx, call)
  db.answers = copy other.answers
  db.entries = copy other.entries
  after = outcome(copy db, copy tx, call)

  // Taking the calls one at a time is quicker, and a failure then names its call. `begin` needs the
  // longer search of `stet prove --thorough`, which proofs/found/ saves.
  prove identical(before, after) by { cases call }
  proof_only(identical(before, after))
}
