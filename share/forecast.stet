// Estimates how many visitors would finish a survey that kept only some of its questions.
//
// A visitor is taken to have two separate reasons to leave: the question, and how far in they are.
// So the chance of answering is a chance of getting past the question, times one of getting past
// the position. They're fitted to make what visitors did likeliest, by adjusting each set in turn
// to suit the other. No chance is over 1, so no question can seem to win back those whom a position
// loses, and no position those whom a question does.
part forecast_proofs

import ./diagnosis { min_visits }
import ./tally {
  crowd_only_thins, fewer_rule_out_no_more, finishers_reach_all, Group, Rate, Tally, visits_where,
}
import ./trail { QuestionCount }

// How many visitors have to have answered as many questions as a version has.
pub const min_answerers = 5

// The fit only creeps up on its answer, so it's stopped once it has all but settled. On the
// ordinary crowds in forecast.tests, going on to 1,000 rounds moved no estimate by half a point,
// where stopping at 10 was out by as much as 3.5 points.
const fitting_rounds = 50

// These find a chance to within 2^-40, or about 1e-12. An estimate multiplies at most 24 chances,
// so that's well inside the 1e-9 that its rounding allows for.
const halvings = 40

type Chance = F64 where 0.0 <= it <= 1.0

// What was counted limits an estimate. Of the `visits` so far, the `least` who would have finished
// a version are those who finished the whole survey. The `most` are all but those who left having
// been shown only its questions.
pub data Limits { visits: Int, least: Int, most: Int }
  where 0 <= least <= visits and least <= most and visits > 0

pub fn Limits.least_share(self) -> F64 { F64(@least) / F64(@visits) }
pub fn Limits.most_share(self) -> F64 { F64(@most) / F64(@visits) }

pub fn Limits.clamp(self, share: F64) -> F64 {
  claim if 0.0 <= share <= 1.0 {
    0.0 <= result <= 1.0 and @least_share() <= result <= @most_share()
  }

  share.clamp(@least_share(), @most_share())
}

// The share who would finish a version.
pub data Estimate { share: F64, limits: Limits }

pub fn Estimate.is_within_limits(self) -> Bool {
  0.0 <= @share <= 1.0 and @limits.least_share() <= @share <= @limits.most_share()
}

// Why there's too little to go on. If several apply, it's the first.
pub type NoEstimate = nothing_kept | too_few_visits | too_few_answerers(Int) | question_not_shown

// `kept` has each question at most once.
pub fn Estimate.of(tally: Tally, kept: [Size]) -> Estimate fails NoEstimate {
  require are_among(kept, tally.size())

  // It takes 30 visits, five visitors who answered this many questions, and someone who was shown
  // each of them.
  claim succeeds
    == (tally.visits >= 30
      and kept.size > 0
      and tally.would_finish[kept.size - 1] >= 5
      and every question in kept { tally.by_question[question].reached != 0 })

  claim if succeeds { 0.0 <= result.share <= 1.0 }

  // Those who finished the whole survey would have finished any part of it.
  claim if succeeds { result.share >= F64(tally.finished) / F64(tally.visits) }

  // Those who left having been shown only its questions would have left it too.
  claim if succeeds {
    result.share <= F64(tally.most_finishers(kept)) / F64(tally.visits)
  }

  if kept.is_empty() { fail :nothing_kept }
  if tally.visits < min_visits { fail :too_few_visits }
  answerers = tally.would_finish[kept.size - 1]
  if answerers < min_answerers { fail :too_few_answerers(answerers) }
  if kept.any(question => tally.by_question[question].reached == 0) { fail :question_not_shown }

  limits = Limits { visits: tally.visits, least: tally.finished, most: tally.most_finishers(kept) }
  Estimate { share: limits.clamp(product(hurdles(tally, kept))), limits }
}

// Whether these could be some of the questions of a survey that has `size`.
pub fn are_among(questions: [Size], size: Size) -> Bool {
  questions.size <= size and questions.all(question => question < size)
}

// The chance of getting past each question, and then each position. It's 1 for those that a version
// with just these questions doesn't have.
fn hurdles(tally: Tally, kept: [Size]) -> List<Chance> {
  (by_question, by_position) = fitted_chances(tally)
  length = tally.indexes().count(it => kept.has(it))
  List.filled_by(tally.size(), at => if kept.has(at) { by_question[at] } else { Chance(1.0) })
    + List.filled_by(tally.size(), at => if at < length { by_position[at] } else { Chance(1.0) })
}

fn product(chances: [Chance]) -> Chance {
  first = chances.first() else return 1.0
  first * product(chances[1..])
}

fn fitted_chances(tally: Tally) -> (List<Chance>, List<Chance>) {
  columns = List.filled_by(tally.size(), position => tally.cells.map(row => row[position]))
  var by_question = List.filled(tally.size(), Chance(1.0)), by_position = copy by_question
  for _ in 0..fitting_rounds {
    by_position = columns.map(column => likeliest_chance(column, by_question))
    by_question = tally.cells.map(row => likeliest_chance(row, by_position))
  }

  (by_question, by_position)
}

// For one question's cells or one position's, given each cell's other chance. The higher the
// chance, the more answers there'd be for as many walk-aways, so halving finds the one that fits.
fn likeliest_chance(cells: [Rate], others: [Chance]) -> Chance {
  answers = F64(cells.sum(cell => cell.reached - cell.quit))
  if answers == 0.0 { return 0.0 }
  if answers_expected(cells, others, 1.0) <= answers { return 1.0 }

  var low: Chance = 0.0, high: Chance = 1.0
  for _ in 0..halvings {
    middle: Chance = (low + high) / 2.0
    if answers_expected(cells, others, middle) <= answers { low = middle } else { high = middle }
  }

  low
}

// Where three visitors in four stay, say, there are three answers for each walk-away.
fn answers_expected(cells: [Rate], others: [Chance], chance: Chance) -> F64 {
  var expected = 0.0
  for at, cell in cells {
    staying = chance * others[at]
    if cell.quit > 0 { expected += F64(cell.quit) * staying / (1.0 - staying) }
  }

  expected
}
