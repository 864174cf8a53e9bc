// The whole server, from the visitors' calls to the curators' figures, against a plain model.
import tasks
import extra/data_table { Query }
import server/scenarios { TestClient, anonymous, kill, start, wait }
import ../share/stretch { Stretch }
import ./answers
import ./entries
import ./gallery
import ./helpers { arrive, open_now, opened, say_yes, set_visit_aside, signed_in, wait_until }
import ./main { play }
import ./results
import ./surveys
import ./visits

with scenarios

type Tablet = door | hall

type Step =
  | arrive(Tablet)
  | pick(Tablet, Bool)
  | stay(Tablet)
  | leave(Tablet)
  | pause
  | crash
  | close_or_open
  | set_aside(Tablet)
  | set_minutes_aside(Minutes)
  | undo(oldest: Bool)

// They're counted from the start of the minute that the step is taken in.
type Minutes = last | this | next | all_three

type Steps = List<Step> where it.size <= 24

// `shown` has the questions that the visitor has seen, and `picks` what they chose for each.
data ModelVisit {
  ticket: Text,
  began: Moment,
  shown: List<Int>,
  picks: List<Int> = [],
  pauses: Int = 0,
  has_left: Bool = false,
}

// A pause is 25 seconds, so the third in a row uses up a visitor's minute.
fn ModelVisit.is_going(self) -> Bool { not @has_left and @pauses < 3 and @picks.size < 3 }

data ModelEntry { id: Text, visit: Int? = none, minutes: List<Moment> = [] }

fn ModelEntry.covers(self, number: Int, visit: ModelVisit) -> Bool {
  @visit == number or @minutes.has(visit.began.round_down(1m))
}

// Takes each step on the server and in a list of visits, and compares what a curator would read.
fn expect_model_agrees(steps: [Step]) {
  (admin, visitor, prompts) = (signed_in("admin"), anonymous(), ["A", "B", "C"])
  id = opened(admin, prompts)
  var visits = List<ModelVisit>(), latest = [0, 1], is_open = true
  var made = List<ModelEntry>()
  for step in [Step.arrive(:door), :arrive(:hall)] + steps {
    match step {
      :arrive(tablet) => if is_open {
        (turn, first) = (arrive(id), visits.size % 3)
        expect turn.asked.prompt == prompts[first]
        latest[Int(tablet)] = visits.size
        began = admin.send(Server.visits.list(id, none, Query {})).rows[0].began
        visits.push(ModelVisit { ticket: turn.ticket, began, shown: [first] })
      } else {
        expect arrive(id) fails e and e.kind is :invalid
      }
      :pick(tablet, is_no) => {
        edit visit = visits[latest[Int(tablet)]]
        call = Server.gallery.answer(visit.ticket, visit.picks.size, :picked(Int(is_no)))
        if visit.is_going() {
          visit.picks.push(Int(is_no))
          visit.pauses = 0
          next = (visit.shown[0] + visit.picks.size) % 3
          expect visitor.send(call)?.asked.prompt
            == if visit.is_going() { some(prompts[next]) } else { none }
          if visit.is_going() { visit.shown.push(next) }
        } else {
          expect visitor.send(call) fails e and e.kind is :not_found
        }
      }
      :stay(tablet) => {
        edit visit = visits[latest[Int(tablet)]]
        status = visitor.post_call(Server.gallery.stay(visit.ticket)).status()
        expect status == if visit.is_going() { 200 } else { 404 }
        if visit.is_going() { visit.pauses = 0 }
      }
      :leave(tablet) => {
        edit visit = visits[latest[Int(tablet)]]
        visitor.send(Server.gallery.leave(visit.ticket))
        visit.has_left = true
      }
      :pause => {
        wait(25s)
        for edit visit in visits { visit.pauses += 1 }
      }
      :crash => {
        kill()
        start([])
      }
      :close_or_open => {
        if is_open { admin.send(Server.surveys.close(id)) } else { open_now(admin, id) }
        is_open = not is_open
      }
      :set_aside(tablet) => {
        number = latest[Int(tablet)]
        made.push(ModelEntry { id: set_visit_aside(admin, id, number + 1), visit: number })
      }
      :set_minutes_aside(which) => {
        now = Clock.now().round_down(1m)
        around: List<Moment> = [now - 1m, now, now + 1m]
        minutes: List<Moment> = if which is :all_three { around } else { [around[Int(which)]] }
        stretch = Stretch { from: minutes[0], to: minutes[0] + 1m * minutes.size }
        made.push(ModelEntry {
          id: admin.send(Server.entries.add(id, :stretch(stretch), "Why")),
          minutes,
        })
      }
      :undo(oldest) => if not made.is_empty() {
        admin.send(Server.entries.undo(id, made.remove(if oldest { 0 } else { made.size - 1 }).id))
      }
    }

    expect_figures_of(visits, made, admin, id)
  }
}

fn expect_figures_of(all: [ModelVisit], made: [ModelEntry], curator: TestClient, id: Str) {
  numbers = List.filled_by(all.size, number => number)
  reason_counts = numbers.map(number => made.count(entry => entry.covers(number, all[number])))
  listed = curator.send(Server.visits.list(id, none, Query { page_size: 100 })).rows
  expect listed.reversed().map(visit => visit.reasons.size) == reason_counts
  expect curator.send(Server.entries.list(id)).reversed().map(entry => entry.visits)
    == made.map(entry => Int(numbers.count(number => entry.covers(number, all[number]))))

  visits = numbers.filter(number => reason_counts[number] == 0).map(number => all[number])
  over = visits.filter(visit => not visit.is_going())
  Results { tally, underway, set_aside } =
    curator.send(Server.results.of_survey(id)) else panic("it has had a visitor")
  expect (tally.visits, underway) == (over.size, visits.size - over.size)
  expect set_aside == all.size - visits.size
  expect tally.finished == over.count(visit => visit.picks.size == 3)
  for question, summary in curator.send(Server.answers.summaries(id)) {
    rate = tally.by_question[question]
    expect rate.reached == over.count(visit => visit.shown.has(question))
    expect rate.quit == over.count(visit => visit.shown.get(visit.picks.size) == question)
    picks = visits.filter_map(visit => visit.picks.get(try visit.shown.find(question)))
    expect summary.picks == [picks.count(pick => pick == 0), picks.count(pick => pick == 1)]
  }
}

test "the figures agree with a plain list of visits" (steps: Steps) {
  set_time_limit(2m)
  play(() => expect_model_agrees(steps))
}

// Drawn steps seldom get as far as a finish or an expiry.
test "the figures agree through finishes, expiries, a closing and a crash" {
  play(() => expect_model_agrees([
    :pick(:door, true), :pause, :pause, :stay(:door), :crash, :pause, :pick(:hall, true),
    :stay(:hall), :close_or_open, :arrive(:hall), :pick(:door, false), :pick(:door, true),
    :pick(:door, true), :leave(:door), :close_or_open, :arrive(:door), :pick(:door, true),
    :arrive(:door), :leave(:door), :pause, :pause, :pause,
  ]))
}

test "the figures agree as entries overlap, cover visits that are going or to come, and are undone" {
  play(() => expect_model_agrees([
    :set_aside(:door), :pick(:door, true), :set_minutes_aside(:next), :pause, :pause, :pause,
    :arrive(:door), :pick(:door, false), :set_minutes_aside(:all_three), :set_aside(:door), :crash,
    :undo(true), :undo(true), :pick(:door, true), :pick(:door, true), :undo(true), :pause, :pause,
    :arrive(:hall), :close_or_open, :set_minutes_aside(:last), :undo(true), :undo(false),
  ]))
}

test "each visit is in one count while visitors and evaluators act at once" {
  play(() => {
    admin = signed_in("admin")
    id = opened(admin, ["A", "B"])
    next_minute = Clock.now().round_down(1m) + 1m
    wait_until(next_minute - 10s)
    last = anonymous().send(say_yes(arrive(id))) else panic("there are two")
    entry = set_visit_aside(admin, id, 1)
    trial = Stretch { from: next_minute, to: next_minute + 1m }
    wait_until(next_minute)
    simulate(only: [], () => {
      _ = tasks.map_index(5, caller => match caller {
        0 => _ = anonymous().send(say_yes(last))
        1 => _ = arrive(id)
        2 => _ = admin.send(Server.entries.add(id, :stretch(trial), "Trial"))
        else => admin.send(Server.entries.undo(id, entry))
      })

      Results { tally, underway, set_aside } =
        admin.send(Server.results.of_survey(id)) else panic("it has had a visitor")
      expect (tally.visits, tally.finished, underway, set_aside) == (1, 1, 0, 1)
    })
  })
}

// The server would take over an hour and a half to let these in, so they're put straight in a
// State.
test "one entry takes a flood of 20,000, and a thousand more over it change nothing" {
  var db = State {}
  for number in 0..20_100 {
    trail = Trail {
      size: 12,
      first: number % 12,
      answered: if number < 100 { 12 } else { number % 13 },
    }

    began = Moment.epoch() + 300ms * (number - 100)
    db.visits.insert(("flooded", number), Visit { ticket: "", began, trail, progress: :over })
  }

  for index in 0..1_001 {
    stretch = Stretch { from: Moment.epoch(), to: Moment.epoch() + 100m + 1m * index }
    entry = state.Entry {
      cover: :stretch(stretch),
      reason: "Flood",
      author_id: "eve",
      made: stretch.to,
    }

    db.entries.insert(("flooded", index.zero_pad(4)), entry)
    if index is 0 | 1_000 {
      Results { tally, underway, set_aside } = results(db, "flooded") else panic("it has visits")
      expect (tally.visits, tally.finished, underway, set_aside) == (100, 100, 0, 20_000)
    }
  }
}
