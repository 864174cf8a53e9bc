// Estimates how many visitors would finish a survey that kept only some of its questions.
//
// A visitor is taken to have two separate reasons to leave: the question, and how far in they are.
// So the chance of answering is a factor for the question times a factor for the position. The
// factors are fitted to what visitors did, by adjusting each set in turn to suit the other.
//
// Luck can push a factor above 1, as if a question kept people from leaving. So a version is given
// the best figure of any that has all of its questions, including the whole survey's counted one.
import ./diagnosis { min_visits }
import ./tally { crowd_only_thins, finishers_reach_all, Group, Rate, Tally, visits_where }
import ./trail { QuestionCount }

// How many visitors have to have answered as many questions as a version has.
pub const min_answerers = 5

const fitting_rounds = 50

// `kept` has each question at most once. Gives none if too little has been seen to go on.
pub fn finishing_share(tally: Tally, kept: [Size]) -> F64? {
  require are_among(kept, tally.size())

  // It takes 30 visits, five visitors who answered this many questions, and someone who was shown
  // each of them.
  claim (result is not none)
    == (tally.visits >= 30
      and kept.size > 0
      and tally.would_finish[kept.size - 1] >= 5
      and every question in kept { tally.by_question[question].reached != 0 })

  claim if result is some(share) { 0.0 <= share <= 1.0 }

  // Those who finished the whole survey would have finished any part of it.
  claim if result is some(share) { share >= F64(tally.finished) / F64(tally.visits) }

  if tally.visits < min_visits or kept.is_empty() { return none }
  if tally.would_finish[kept.size - 1] < min_answerers { return none }
  if kept.any(question => tally.by_question[question].reached == 0) { return none }

  best_share(shorter_versions(tally), kept, F64(tally.finished) / F64(tally.visits))
}

// Whether these could be some of the questions of a survey that has `size`.
pub fn are_among(questions: [Size], size: Size) -> Bool {
  questions.size <= size and questions.all(question => question < size)
}

// Unticking questions never lowers the figure.
pub proof fn fewer_is_never_worse(tally: Tally, kept: [Size], fewer: [Size]) {
  require are_among(kept, tally.size()) and are_among(fewer, tally.size())
  require fewer.all(question => kept.has(question))

  claim if finishing_share(tally, kept) is some(before)
      and finishing_share(tally, fewer) is some(after) {
    after >= before
  }
}

// No figure is a guess from fewer than five visitors who really answered that many questions.
pub proof fn rests_on_five_visitors(size: QuestionCount, groups: [Group], kept: [Size]) {
  require are_among(kept, size)

  claim if Tally.of(size, groups) returns tally and finishing_share(tally, kept) returns some(_) {
    visits_where(groups, trail => trail.answered >= kept.size) >= 5
  }
}

// Unticking questions never takes the figure away, until there are none left.
pub proof fn fewer_still_has_a_figure(
  size: QuestionCount,
  groups: [Group],
  kept: [Size],
  fewer: [Size],
) {
  require are_among(kept, size)
  require 0 < fewer.size <= kept.size and fewer.all(question => kept.has(question))

  claim if Tally.of(size, groups) returns tally
      and finishing_share(tally, kept) returns some(_)
      and finishing_share(tally, fewer) returns figure {
    figure is not none
  }

  crowd_only_thins(size, groups, fewer.size - 1, kept.size - 1)
}

// After 30 visits, five visitors who finished are enough for every version to have a figure.
pub proof fn five_finishers_are_enough(size: QuestionCount, groups: [Group], kept: [Size]) {
  require groups.all(group => group.trail.size == size)
  require kept.size > 0 and are_among(kept, size)

  claim if Tally.of(size, groups) returns tally
      and tally.visits >= 30
      and tally.finished >= 5
      and finishing_share(tally, kept) returns figure {
    figure is not none
  }

  finishers_reach_all(size, groups)
}

// Some of a survey's questions, and the share who would finish them going by the factors alone.
type Version { questions: List<Size>, share: F64 }
  claim not (@share > 1.0)

fn Version.has_all(self, kept: [Size]) -> Bool { kept.all(question => @questions.has(question)) }

fn best_share(versions: [Version], kept: [Size], counted: F64) -> F64 {
  claim identical(result, counted)
    or (result > counted and versions.any(it => it.has_all(kept) and it.share == result))
  claim not versions.any(it => it.has_all(kept) and it.share > result)

  var best = counted
  for version in versions {
    if version.has_all(kept) and version.share > best { best = version.share }
  }

  best
}

// Every choice of questions that leaves some out. Twelve questions have 4,095.
fn shorter_versions(tally: Tally) -> List<Version> {
  var choices: List<List<Size>> = [[]]
  for question in 0..tally.size() { choices += choices.map(choice => choice + [question]) }

  (by_question, by_position) = fitted_factors(tally)
  choices.filter(choice => choice.size < tally.size()).map(questions => {
    var share = 1.0
    for position, question in questions { share *= by_question[question] * by_position[position] }
    Version { questions, share: min(share, 1.0) }
  })
}

fn fitted_factors(tally: Tally) -> (List<F64>, List<F64>) {
  columns = List.filled_by(tally.size(), position => tally.cells.map(row => row[position]))
  var by_question = List.filled(tally.size(), 1.0), by_position = List.filled(tally.size(), 1.0)
  for _ in 0..fitting_rounds {
    by_question = tally.cells.map(row => factor(row, by_position))
    by_position = columns.map(column => factor(column, by_question))
  }

  (by_question, by_position)
}

// How many answered in these cells, as a multiple of what the other factors alone would predict.
fn factor(cells: [Rate], other_factors: [F64]) -> F64 {
  var predicted = 0.0
  for at, cell in cells { predicted += F64(cell.reached) * other_factors[at] }
  if predicted > 0.0 { F64(cells.sum(cell => cell.reached - cell.quit)) / predicted } else { 0.0 }
}
