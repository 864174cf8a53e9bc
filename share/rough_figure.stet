// The estimate for a shorter version as curators read it, which should look as rough as it is.
import ./forecast { are_among, fewer_is_never_worse, finishing_share }
import ./tally { Group, left_having_seen_only, Tally, visits_where }
import ./trail { QuestionCount }

// The share who would finish, how many of the visits so far that is, and how many percentage points
// it may be out by.
pub data Figure { share: F64, visitors: Int, margin: Int }

// Gives none where there's no estimate.
pub fn rough_figure(tally: Tally, kept: [Size]) -> Figure? {
  require are_among(kept, tally.size())

  claim (result is none) == (finishing_share(tally, kept) is none)
  claim if result is some(figure) {
    (figure.margin == 20 and 30 <= tally.visits <= 99)
      or (figure.margin == 10 and 100 <= tally.visits <= 999)
      or (figure.margin == 3 and tally.visits >= 1_000)
  }

  // Rounding moves an estimate by at most 2.5 points, and not at all from 1,000 visits on. It never
  // makes it nobody or everyone.
  claim if result is some(figure) and finishing_share(tally, kept) is some(estimate) {
    (figure.share - estimate).abs() <= 0.025_001
      and (figure.share == estimate or (tally.visits < 1_000 and 0.0 < figure.share < 1.0))
  }

  // No shorter version looks worse than the whole survey really did.
  claim if result is some(figure) {
    F64(tally.finished) / F64(tally.visits) <= figure.share <= 1.0
  }

  claim if result is some(figure) and tally.visits < 1_000 {
    tally.finished <= figure.visitors <= tally.visits
  }

  rounded(try finishing_share(tally, kept), tally.finished, tally.visits)
}

// Nobody who walked away having been shown only ticked questions is said to finish.
pub proof fn counts_nobody_who_would_leave(size: QuestionCount, groups: [Group], kept: [Size]) {
  require groups.all(group => group.trail.size == size) and are_among(kept, size)

  spec the_rest = visits_where(groups, trail => not left_having_seen_only(trail, kept))
  claim if Tally.of(size, groups) returns tally and rough_figure(tally, kept) returns some(figure) {
    figure.visitors <= the_rest and figure.share <= F64(the_rest) / F64(tally.visits)
  }
}

// Unticking questions never lowers the share, even once it's rounded.
pub proof fn fewer_never_looks_worse(tally: Tally, kept: [Size], fewer: [Size]) {
  require are_among(kept, tally.size()) and are_among(fewer, tally.size())
  require fewer.all(question => kept.has(question))

  claim if rough_figure(tally, kept) returns some(before)
      and rough_figure(tally, fewer) returns some(after) {
    after.share >= before.share
  }

  fewer_is_never_worse(tally, kept, fewer)
  if finishing_share(tally, kept) is some(low) and finishing_share(tally, fewer) is some(high) {
    rounding_keeps_order(low, high, tally.finished, tally.visits)
  }
}

proof fn rounding_keeps_order(low: F64, high: F64, finished: Int, visits: Int) {
  require 0 <= finished <= visits and 0 < visits <= Int.max_value()
  require 0.0 <= low <= high <= 1.0 and F64(finished) / F64(visits) <= low

  claim if rounded(low, finished, visits) returns lower
      and rounded(high, finished, visits) returns higher {
    lower.share <= higher.share
  }

  prove (low * 20.0 + 1.0e-9).round() <= (high * 20.0 + 1.0e-9).round()

  (lower_step, higher_step) = (nearest_twentieths(low), nearest_twentieths(high))
  prove F64(lower_step) / 20.0 <= F64(higher_step) / 20.0
  prove if lower_step == 0 and higher_step > 0 { low <= F64(higher_step) / 20.0 }
  prove if lower_step < 20 and higher_step == 20 { F64(lower_step) / 20.0 <= high }
}

fn rounded(estimate: F64, finished: Int, visits: Int) -> Figure {
  require 0 <= finished <= visits and visits > 0
  require 0.0 <= estimate <= 1.0 and F64(finished) / F64(visits) <= estimate

  claim if visits < 1_000 { finished <= result.visitors <= visits }

  (twentieths, margin) = (nearest_twentieths(estimate), margin_after(visits))

  // Nearly everyone isn't everyone, and hardly anyone isn't nobody.
  if visits >= 1_000 or twentieths is 0 | 20 {
    prove if visits < 1_000 {
      F64(finished) - 0.001 <= estimate * F64(visits) <= F64(visits) + 0.001
    }

    visitors = nearest_whole(estimate * F64(visits))
    prove if visits < 1_000 { visitors <= visits }
    return Figure { share: estimate, visitors, margin }
  }

  // Those who finished the whole survey would have finished any part of it, so rounding down stops
  // at them. Otherwise unticking a question could take 47% to "About 45%".
  Figure {
    share: max(F64(twentieths) / 20.0, F64(finished) / F64(visits)),
    visitors: max((twentieths * visits + 10) / 20, finished),
    margin,
  }
}

fn margin_after(visits: Int) -> Int {
  if visits < 100 { 20 } else if visits < 1_000 { 10 } else { 3 }
}

// The fitting can give 87.5% as 0.874999999999, which is still a half, and so has to go up.
fn nearest_twentieths(share: F64) -> Int {
  require 0.0 <= share <= 1.0

  claim 0 <= result <= 20
  claim -0.025 < F64(result) / 20.0 - share <= 0.025_001

  nearest_whole(share * 20.0 + 1.0e-9)
}

fn nearest_whole(number: F64) -> Int {
  claim if 0.0 <= number <= 2_000.0 { F64(result) == number.round() }

  number.round().to_int() else panic("it's at most a count of visits")
}
