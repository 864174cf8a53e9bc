// The estimate for a shorter version as curators read it, which should look as rough as it is.
part rough_figure_proofs

import ./forecast { are_among, dividing_keeps_order, fewer_is_never_worse, finishing_share }
import ./tally {
  fewer_rule_out_no_more, Group, left_having_seen_only, most_finishers_are_the_rest, Tally,
  visits_where,
}

// The share who would finish, how many of the visits so far that is, and how many percentage points
// it may be out by.
pub data Figure { share: F64, visitors: Int, margin: Int }

// Gives none where there's no estimate.
pub fn rough_figure(tally: Tally, kept: [Size]) -> Figure? {
  require are_among(kept, tally.size())

  claim (result is none) == (finishing_share(tally, kept) is none)
  claim if result is some(figure) {
    (figure.margin == 20 and 30 <= tally.visits <= 99)
      or (figure.margin == 10 and 100 <= tally.visits <= 999)
      or (figure.margin == 3 and tally.visits >= 1_000)
  }

  // Rounding moves an estimate by at most 2.5 points, and not at all from 1,000 visits on. It never
  // makes it nobody or everyone.
  claim if result is some(figure) and finishing_share(tally, kept) is some(estimate) {
    (figure.share - estimate).abs() <= 0.025_001
      and (figure.share == estimate or (tally.visits < 1_000 and 0.0 < figure.share < 1.0))
  }

  // No shorter version looks worse than the whole survey really did.
  claim if result is some(figure) {
    F64(tally.finished) / F64(tally.visits) <= figure.share <= 1.0
  }

  claim if result is some(figure) and tally.visits < 1_000 {
    tally.finished <= figure.visitors <= tally.visits
  }

  estimate = try finishing_share(tally, kept)
  rounded(estimate, tally.finished, tally.most_finishers(kept), tally.visits)
}

// At least `finished` of the visits would finish, and at most `most`.
fn rounded(estimate: F64, finished: Int, most: Int, visits: Int) -> Figure {
  require 0 <= finished <= visits and finished <= most and visits > 0
  require 0.0 <= estimate <= 1.0
  require F64(finished) / F64(visits) <= estimate <= F64(most) / F64(visits)

  claim finished <= result.visitors <= most and result.share <= F64(most) / F64(visits)
  claim if visits < 1_000 { result.visitors <= visits }
  claim (result.share - estimate).abs() <= 0.025_001
  claim result.share == estimate or (visits < 1_000 and 0.0 < result.share < 1.0)

  twentieths = nearest_twentieths(estimate)

  // Nearly everyone isn't everyone, and hardly anyone isn't nobody.
  (share, visitors) = if visits >= 1_000 or twentieths is 0 | 20 {
    prove if visits < 1_000 { 0.0 <= estimate * F64(visits) <= F64(visits) + 0.001 }
    (estimate, nearest_whole(estimate * F64(visits)))
  } else {
    (F64(twentieths) / 20.0, (twentieths * visits + 10) / 20)
  }

  // Rounding stops at what was counted. Otherwise unticking a question could take 47% to "About
  // 45%", and it could say "About 95%" where 2 in 30 left having seen only its questions.
  Figure {
    share: share.clamp(F64(finished) / F64(visits), F64(most) / F64(visits)),
    visitors: visitors.clamp(finished, most),
    margin: margin_after(visits),
  }
}

fn margin_after(visits: Int) -> Int {
  if visits < 100 { 20 } else if visits < 1_000 { 10 } else { 3 }
}

// The fitting can give 87.5% as 0.874999999999, which is still a half, and so has to go up.
fn nearest_twentieths(share: F64) -> Int {
  require 0.0 <= share <= 1.0

  claim 0 <= result <= 20
  claim -0.025 < F64(result) / 20.0 - share <= 0.025_001

  nearest_whole(share * 20.0 + 1.0e-9)
}

fn nearest_whole(number: F64) -> Int {
  claim if 0.0 <= number <= 2_000.0 { F64(result) == number.round() }

  number.round().to_int() else panic("it's at most a count of visits")
}
