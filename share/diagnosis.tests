import ./made_up_crowd { made_up_tally }
import ./tally { Group }
import ./trail { QuestionCount, Trail }
import ./wording { min_questions }

table Risk | chance: F64 {
  nil      | 0.0
  slight   | 0.03
  fair     | 0.15
  high     | 0.4
  dire     | 0.93
}

const tiring = Cause.length(0)

// Of 100 crowds that leave for the same reasons, how many are given just these causes. When
// visitors tire gradually no position is the right one to name, so `tiring` stands for any.
fn times_found(
  causes: [Cause],
  size: QuestionCount = 6,
  visits: Int = 400,
  risk: fn(Size, Size) -> F64,
) -> Int {
  List.filled_by(100, seed => seed).count(seed => {
    findings = diagnose(made_up_tally(size, visits, seed, risk)) else panic("there are enough")
    findings.map(finding => if finding.cause is :length(_) { tiring } else { finding.cause })
      == causes
  })
}

// The causes that are named if `stopped[n]` visitors answer just n questions, for each n up to all.
fn causes_if(stopped: [Int]) -> List<Cause> {
  size = QuestionCount(stopped.size - 1)
  var groups = List<Group>()
  for answered, count in stopped {
    for _ in 0..count {
      groups.push(Group { trail: Trail { size, first: groups.size % size, answered }, visits: 1 })
    }
  }

  (diagnose(Tally.of(size, groups)) else panic("there are enough")).map(finding => finding.cause)
}

test "one bad question isn't mistaken for length" {
  expect times_found([:question(4)], (question, _) => if question == 4 { 0.3 } else { 0.05 }) >= 90
}

test "tiring isn't blamed on a question" {
  expect times_found([tiring], (_, position) => 0.02 + 0.04 * F64(position)) >= 90
}

test "a bad question and tiring are both found" {
  found = times_found([:question(0), tiring], (question, position) => {
    0.02 + 0.04 * F64(position) + if question == 0 { 0.3 } else { 0.0 }
  })

  expect found >= 90
}

test "a very bad question doesn't hide a second one" {
  risks = [0.03, 0.6, 0.03, 0.03, 0.18, 0.03]
  expect times_found([:question(1), :question(4)], (question, _) => risks[question]) >= 90
}

test "those who only came to look don't hide tiring" {
  risks = [0.35, 0.02, 0.05, 0.1, 0.17, 0.25]
  expect times_found([tiring, :first_screen], (_, position) => risks[position]) >= 90
}

test "a spike at the second position is the start, and a rise that lasts is the length" {
  (spike, rise) = ([0.05, 0.35, 0.04, 0.04, 0.04, 0.04], [0.04, 0.25, 0.25, 0.25, 0.25, 0.25])
  expect times_found([:start], (_, position) => spike[position]) >= 90
  expect times_found([tiring], (_, position) => rise[position]) >= 90
}

test "early leaving hides neither a bad question nor tiring" {
  with_question = times_found([:question(2), :start], (question, position) => {
    0.04 + 0.3 * F64(Int(question == 2) + Int(position == 1))
  })

  risks = [0.05, 0.45, 0.02, 0.08, 0.16, 0.28]
  expect with_question >= 90
  expect times_found([tiring, :start], (_, position) => risks[position]) >= 90
}

// The second position loses far more than the later ones here, but not 1.3 times the first's 70%.
test "the second position is compared with the later ones once five visitors get past it" {
  expect causes_if([70, 26, 0, 0, 0, 4]) == [:first_screen]
  expect causes_if([70, 25, 0, 0, 0, 5]) == [:start]
}

test "a rise from the second position is only the length once five leave at the third" {
  expect causes_if([0, 15, 4, 41]) == []
  expect causes_if([0, 15, 5, 40]) == [:length(1)]
}

test "when visitors leave at random, a cause is seldom named" {
  (size, visits) = (each(2, 6, 12), each(30, 200))
  expect times_found([], size: size, visits: visits, (_, _) => 0.1) >= 90
}

fn has_false_cause(size: QuestionCount, visits: Int, seed: Int) -> Bool {
  diagnose(made_up_tally(size, visits, seed, (_, _) => 0.1)) != some([])
}

// README.md gives the figures in this test and the next.
test "about 3 crowds in 100 that leave at random are given a cause, and at most 5" {
  sizes: List<QuestionCount> = [2, 3, 4, 6, 9, 12]
  seeds = List.filled_by(1_000, seed => seed)
  per_thousand = sizes.flat_map(size => {
    [30, 100, 300].map(visits => seeds.count(seed => has_false_cause(size, visits, seed)))
  })

  expect per_thousand.all(count => count <= 50)
  expect 20 <= per_thousand.sum() / per_thousand.size <= 35
}

// A seed gives the same first visitors however many follow, so each crowd is seen as it grows.
test "someone who keeps looking sees a false cause in about one survey in four" {
  sizes: List<QuestionCount> = [3, 4, 6, 9]
  seeds = List.filled_by(100, seed => seed)
  looks = List.filled_by(48, look => min_visits + 10 * look)
  misled = sizes.sum(size => {
    seeds.count(seed => looks.any(visits => has_false_cause(size, visits, seed)))
  })

  expect 80 <= misled <= 120
}

test "nothing is said of 29 visits, and nothing is blamed if everyone finishes" {
  expect diagnose(made_up_tally(3, 29, 0, (question, _) => F64(Int(question == 0)))) is none
  expect diagnose(made_up_tally(3, 30, 0, (_, _) => 0.0)) == some([])
}

test "a position that few get past is named, though there's little after it to compare with" {
  (cliff, risk) = (each(0, 1, 2, 4), each(0.9, 1.0))
  tally = made_up_tally(6, 120, 0, (_, position) => if position == cliff { risk } else { 0.0 })
  expected: Cause = match cliff {
    0 => :first_screen
    1 => :start
    else => :length(cliff)
  }

  expect (diagnose(tally) else []).map(finding => finding.cause) == [expected]
}

test "the length is only blamed if the shortest version would have kept five more visitors" (
  size: QuestionCount,
  extra_visits: u8,
  seed: u16,
  by_position: [Risk; 12],
) {
  visits = min_visits + Int(extra_visits)
  tally = made_up_tally(size, visits, seed, (_, position) => by_position[position].chance)
  if (diagnose(tally) else []).any(finding => finding.cause is :length(_)) {
    expect tally.would_finish[min_questions - 1] >= tally.finished + 5
  }
}

test "a difference that's real but tiny isn't reported" {
  expect diagnose(made_up_tally(2, 60_000, 0, (question, _) => [0.1, 0.12][question])) == some([])
}

// Here 15 are expected to leave at the first, with a variance of 50 * 50 * 30 * 70 / (100² * 99).
// So the score is (20 - 15 - 0.5) / √5.303.
test "the score matches one that was worked out by hand" {
  rates: List<Rate> = [Rate { reached: 50, quit: 20 }, Rate { reached: 50, quit: 10 }]
  expect excess([rates], at => at == 0).to_fixed(3) == "1.954"
}
