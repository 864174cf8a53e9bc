// The whole server, from the visitors' calls to the curators' figures, against a plain model.
import server/scenarios { TestClient, anonymous, kill, start, wait }
import ./account { signed_in }
import ./answers
import ./gallery { arrive, opened }
import ./main { play }
import ./results
import ./surveys { open_now }

with scenarios

type Tablet = door | hall

type Step =
  | arrive(Tablet)
  | pick(Tablet, Bool)
  | stay(Tablet)
  | leave(Tablet)
  | pause
  | crash
  | close_or_open

type Steps = List<Step> where it.size <= 24

// `shown` has the questions that the visitor has seen, and `picks` what they chose for each.
data ModelVisit {
  ticket: Text,
  shown: List<Int>,
  picks: List<Int> = [],
  pauses: Int = 0,
  has_left: Bool = false,
}

// A pause is 25 seconds, so the third in a row uses up a visitor's minute.
fn ModelVisit.is_going(self) -> Bool { not @has_left and @pauses < 3 and @picks.size < 3 }

// Takes each step on the server and in a list of visits, and compares what a curator would read.
fn expect_model_agrees(steps: [Step]) {
  (admin, visitor, prompts) = (signed_in("admin"), anonymous(), ["A", "B", "C"])
  id = opened(admin, prompts)
  var visits = List<ModelVisit>(), latest = [0, 1], is_open = true
  for step in [Step.arrive(:door), :arrive(:hall)] + steps {
    match step {
      :arrive(tablet) => if is_open {
        (turn, first) = (arrive(id), visits.size % 3)
        expect turn.asked.prompt == prompts[first]
        latest[Int(tablet)] = visits.size
        visits.push(ModelVisit { ticket: turn.ticket, shown: [first] })
      } else {
        expect arrive(id) fails e and e.kind is :invalid
      }
      :pick(tablet, is_no) => {
        edit visit = visits[latest[Int(tablet)]]
        call = Server.gallery.answer(visit.ticket, visit.picks.size, :picked(Int(is_no)))
        if visit.is_going() {
          visit.picks.push(Int(is_no))
          visit.pauses = 0
          next = (visit.shown[0] + visit.picks.size) % 3
          expect visitor.send(call)?.asked.prompt
            == if visit.is_going() { some(prompts[next]) } else { none }
          if visit.is_going() { visit.shown.push(next) }
        } else {
          expect visitor.send(call) fails e and e.kind is :not_found
        }
      }
      :stay(tablet) => {
        edit visit = visits[latest[Int(tablet)]]
        status = visitor.post_call(Server.gallery.stay(visit.ticket)).status()
        expect status == if visit.is_going() { 200 } else { 404 }
        if visit.is_going() { visit.pauses = 0 }
      }
      :leave(tablet) => {
        edit visit = visits[latest[Int(tablet)]]
        visitor.send(Server.gallery.leave(visit.ticket))
        visit.has_left = true
      }
      :pause => {
        wait(25s)
        for edit visit in visits { visit.pauses += 1 }
      }
      :crash => {
        kill()
        start([])
      }
      :close_or_open => {
        if is_open { admin.send(Server.surveys.close(id)) } else { open_now(admin, id) }
        is_open = not is_open
      }
    }

    expect_figures_of(visits, admin, id)
  }
}

fn expect_figures_of(visits: [ModelVisit], curator: TestClient, id: Str) {
  over = visits.filter(visit => not visit.is_going())
  Results { tally, underway, set_aside: _ } =
    curator.send(Server.results.of_survey(id)) else panic("it has had a visitor")
  expect (tally.visits, underway) == (over.size, visits.size - over.size)
  expect tally.finished == over.count(visit => visit.picks.size == 3)
  for question, summary in curator.send(Server.answers.summaries(id)) {
    rate = tally.by_question[question]
    expect rate.reached == over.count(visit => visit.shown.has(question))
    expect rate.quit == over.count(visit => visit.shown.get(visit.picks.size) == question)
    picks = visits.filter_map(visit => visit.picks.get(try visit.shown.find(question)))
    expect summary.picks == [picks.count(pick => pick == 0), picks.count(pick => pick == 1)]
  }
}

test "the figures agree with a plain list of visits" (steps: Steps) {
  set_time_limit(2m)
  play(() => expect_model_agrees(steps))
}

// Drawn steps seldom get as far as a finish or an expiry.
test "the figures agree through finishes, expiries, a closing and a crash" {
  play(() => expect_model_agrees([
    :pick(:door, true), :pause, :pause, :stay(:door), :crash, :pause, :pick(:hall, true),
    :stay(:hall), :close_or_open, :arrive(:hall), :pick(:door, false), :pick(:door, true),
    :pick(:door, true), :leave(:door), :close_or_open, :arrive(:door), :pick(:door, true),
    :arrive(:door), :leave(:door), :pause, :pause, :pause,
  ]))
}
