import random
import ./made_up_crowd { made_up_tally }
import ./rough_figure { rough_figure }
import ./trail { QuestionCount, Trail }

fn risk(question: Size, position: Size) -> F64 {
  min(1.0, [0.0, 0.3, 0.02, 0.1, 0.0][question] + 0.04 * F64(position))
}

test "the estimate is close to what happens when the shorter survey is really run" {
  kept: List<Size> = each([0, 2], [1, 3], [0, 2, 3, 4], [0, 1, 2, 3, 4])
  estimate = Estimate.of(made_up_tally(5, 20_000, 1, risk), kept).share
  size = QuestionCount.of(kept.size) else panic("it's from 2 to 5")
  rerun = made_up_tally(size, 20_000, 2, (question, position) => risk(kept[question], position))
  expect (estimate - F64(rerun.finished) / 20_000.0).abs() < 0.02
}

test "a question that loses everyone decides the estimate" {
  tally = made_up_tally(3, 30, 0, (question, _) => F64(Int(question == 1)))
  expect Estimate.of(tally, [0, 2]).share == 1.0 and Estimate.of(tally, [0, 1]).share == 0.0
}

test "there's no estimate from a few visits, or for a length that nobody got to" {
  expect Estimate.of(made_up_tally(5, 29, 0, risk), [0, 2]) fails :too_few_visits
  tally = made_up_tally(4, 40, 0, (_, position) => F64(Int(position == 1)))
  expect Estimate.of(tally, [0, 1, 2]) fails :too_few_answerers(0)
  expect Estimate.of(tally, []) fails :nothing_kept
}

test "an estimate is always a share" (size: QuestionCount, seed: u16, risks: [u8; 12], keep: u16) {
  tally = made_up_tally(size, 30, seed, (question, position) => {
    F64(risks[(question * 5 + position) % 12]) / 255.0
  })

  kept = List.filled_by(size, question => Size(question)).filter(it => (Int(keep) >> it) % 2 == 1)
  expect 0.0 <= (Estimate.of(tally, kept).share catch _ { 0.0 }) <= 1.0
}

// Unticks every question in turn, so each figure is compared with the one that was showing before.
fn expect_no_drop(tally: Tally, seed: Int) {
  var kept = List.filled_by(tally.size(), question => Size(question)), dice = random.new(seed)
  var before = F64(tally.finished) / F64(tally.visits), has_estimate = false
  while kept.size > 1 {
    _ = kept.remove(dice.below(kept.size))
    after = Estimate.of(tally, kept) catch _ {
      expect not has_estimate and tally.would_finish[kept.size - 1] < 5
      continue
    }

    expect before <= after.share <= 1.0
    (before, has_estimate) = (after.share, true)
  }
}

test "unticking never lowers the figure" (size: QuestionCount, seed: u16, risks: [u8; 12]) {
  tally = made_up_tally(size, 30 + seed % 50, seed, (question, position) => {
    F64(risks[(question * 5 + position) % 12]) / 255.0 / F64(1 + seed % 4)
  })

  expect_no_drop(tally, seed)
}

fn one_bad_question(question: Size, _position: Size) -> F64 {
  if question == 3 { 0.35 } else { 0.04 }
}

test "unticking never lowers the figure for 200 ordinary crowds" {
  for seed in 0..200 {
    expect_no_drop(made_up_tally(6, 60, seed, one_bad_question), seed)
  }
}

// Guards against meeting the rule above by promising too much.
test "with many visits, every shorter version of six questions is estimated closely" {
  (first_screen, tiring) = each((0.0, 0.0), (0.4, 0.0), (0.0, 0.03))
  staying = List.filled_by(6, position => {
    if position == 0 { 1.0 - first_screen } else { 1.0 - tiring * F64(position) }
  })

  tally = made_up_tally(6, 20_000, 1, (question, position) => {
    1.0 - (1.0 - one_bad_question(question, position)) * staying[position]
  })

  for keep in 1..63 {
    kept = List.filled_by(6, question => Size(question)).filter(it => (keep >> it) % 2 == 1)
    var expected = 1.0
    for position, question in kept {
      expected *= (1.0 - one_bad_question(question, position)) * staying[position]
    }

    expect (Estimate.of(tally, kept).share - expected).abs() < 0.015
  }
}

// The share who would finish in the long run, if just these questions were asked and rotated.
fn true_share(kept: [Size], chance: fn(Size, Size) -> F64) -> F64 {
  var total = 0.0
  for first in 0..kept.size {
    var staying = 1.0
    for position in 0..kept.size {
      staying *= 1.0 - chance(kept[(first + position) % kept.size], position)
    }

    total += staying
  }

  total / F64(kept.size)
}

// A crowd so large that luck plays no part in it.
fn endless_crowd(size: QuestionCount, chance: fn(Size, Size) -> F64) -> Tally {
  var groups = List<Group>()
  for first in 0..size {
    var still_there = 1.0e9
    for answered in 0..=size {
      trail = Trail { size, first, answered }
      ending = still_there * (trail.showing().map(question => chance(question, answered)) else 1.0)
      groups.push(Group { trail, visits: ending.round().to_int_clamped(0, 1_000_000_000) })
      still_there -= ending
    }
  }

  Tally.of(size, groups)
}

// Each question loses nobody, most people or everyone, in every arrangement. If those that lose
// everyone hide a position, nothing shows how much more tiring it is than the one before.
test "with luck ruled out, every version is estimated closely, however bad the questions" {
  set_time_limit(2m)
  (size, tiring) = (each(3, 4, 5), each(0.0, 0.03))
  for arrangement in 0..3.pow(size) {
    staying = List.filled_by(size, question => [1.0, 0.2, 0.0][arrangement / 3.pow(question) % 3])
    tally =
      endless_crowd(size, (question, position) => tired_risk(staying[question], tiring, position))
    for keep in 1..(1 << size) - 1 {
      kept = List.filled_by(size, question => Size(question)).filter(it => (keep >> it) % 2 == 1)
      estimate = Estimate.of(tally, kept) catch _ { continue }
      truth =
        true_share(kept, (question, position) => tired_risk(staying[question], tiring, position))
      expect truth - 0.005 <= estimate.share <= truth + 0.005 + tiring
    }
  }
}

fn tired_risk(staying: F64, tiring: F64, position: Size) -> F64 {
  1.0 - staying * (1.0 - tiring * F64(position))
}

type Crowd = put_off | put_off_and_tiring | only_looking | leaving_at_random

fn Crowd.risk(self, question: Size, position: Size) -> F64 {
  match self {
    :put_off => one_bad_question(question, position)
    :put_off_and_tiring => one_bad_question(question, position) + 0.025 * F64(position)
    :only_looking => if position == 0 { 0.4 } else { 0.02 }
    :leaving_at_random => 0.1
  }
}

// The page gives these margins, so they have to hold after its rounding too.
test "nine estimates in ten are within a margin that narrows with more visits" {
  set_time_limit(2m)
  (visits, margin) = each((30, 0.2), (100, 0.1), (1_000, 0.03))
  var estimates = 0, close = 0, close_as_shown = 0, dice = random.new(0)
  for seed in 0..240 {
    crowd = Crowd.all[seed % 4]
    size = QuestionCount.of([4, 6, 12][seed % 3]) else panic("it's from 4 to 12")
    tally =
      made_up_tally(size, visits, seed, (question, position) => crowd.risk(question, position))
    var kept = List.filled_by(size, question => Size(question))
    for _ in 0..=dice.below(size - 1) { _ = kept.remove(dice.below(kept.size)) }

    estimate = Estimate.of(tally, kept) catch _ { continue }
    truth = true_share(kept, (question, position) => crowd.risk(question, position))
    estimates += 1
    if (estimate.share - truth).abs() <= margin { close += 1 }
    figure = rough_figure(tally, kept)
    if (figure.share - truth).abs() * 100.0 <= F64(figure.margin) { close_as_shown += 1 }
  }

  expect estimates >= 230 and close * 10 >= estimates * 9
  expect close_as_shown * 10 >= estimates * 9
}

// Of the estimates that made-up crowds are given, how many in 100 are within their margin.
fn percent_within_margin(
  size: QuestionCount,
  visits: Int,
  kept: [Size],
  crowds: Size = 200,
  chance: fn(Size, Size) -> F64,
) -> Int {
  figures = List
    .filled_by(crowds, seed => made_up_tally(size, visits, seed, chance))
    .filter_map(tally => some(rough_figure(tally, kept)) catch _ { none })
  expect figures.size >= 100

  truth = true_share(kept, chance)
  100 * figures.count(it => (it.share - truth).abs() * 100.0 <= F64(it.margin)) / figures.size
}

test "the margin holds however many leave at the first screen" {
  set_time_limit(2m)
  (size, leaving) = (each(6, 8, 12), each(0.2, 0.4, 0.6, 0.8))
  within = percent_within_margin(size, 30, [0, 1], (_, position) => {
    if position == 0 { leaving } else { 0.05 }
  })

  expect within >= 90
}

test "two questions that put most people off don't count against those that lose nobody" {
  set_time_limit(3m)
  (size, first_bad, second_bad) = each((4, 1, 3), (4, 2, 3), (6, 2, 5), (6, 0, 1))
  (visits, leaving) = (each(200, 1_000), each(0.6, 0.8, 0.9))
  kept = List.filled_by(size, it => Size(it)).filter(it => it != first_bad and it != second_bad)
  within = percent_within_margin(size, visits, kept, (question, _) => {
    if kept.has(question) { 0.0 } else { leaving }
  })

  expect within >= 90
}

// README.md gives the figures in these three tests.
test "where a question loses most people, the margin is as narrow as it's said to be" {
  set_time_limit(3m)
  crowd: (QuestionCount, List<Size>, F64, List<Int>) = each(
    (6, [2, 5], 0.8, [79, 76]),
    (6, [2, 5], 0.9, [73, 64]),
    (12, [1], 0.9, [78, 75]),
    (12, [5, 11], 0.8, [61, 57]),
  )

  (size, bad, leaving, within) = crowd
  kept = List.filled_by(size, it => Size(it)).filter(it => not bad.has(it))
  expect within == [100, 1_000].map(visits => {
    percent_within_margin(size, visits, kept, (question, _) => {
      if bad.has(question) { leaving } else { 0.04 }
    })
  })
}

test "where every question loses many, the margin is as narrow as it's said to be" {
  set_time_limit(2m)
  within = [100, 1_000].map(visits => percent_within_margin(12, visits, [0, 1], (_, _) => 0.3))
  expect within == [73, 61]
}

test "where five seldom get that far, the margin is as narrow as it's said to be" {
  set_time_limit(2m)
  kept = List.filled_by(12, it => Size(it)).filter(it => it != 3)
  within = percent_within_margin(12, 100, kept, crowds: 1_000, (question, position) => {
    0.025 * F64(position) + if question == 3 { 0.7 } else { 0.04 }
  })

  expect within == 82
}
