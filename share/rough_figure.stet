// The estimate for a shorter version as curators read it, which should look as rough as it is.
part rough_figure_proofs

import ./forecast { are_among, dividing_keeps_order, Estimate, fewer_is_never_worse, NoEstimate }
import ./tally {
  fewer_rule_out_no_more, Group, left_having_seen_only, most_finishers_are_the_rest, Tally,
  visits_where,
}

// The share who would finish, how many of the visits so far that is, and how many percentage points
// it may be out by.
pub data Figure { share: F64, visitors: Int, margin: Int }

pub fn rough_figure(tally: Tally, kept: [Size]) -> Figure fails NoEstimate {
  require are_among(kept, tally.size())

  claim succeeds == (Estimate.of(tally, kept) succeeds)
  claim if succeeds {
    (result.margin == 20 and 30 <= tally.visits <= 99)
      or (result.margin == 10 and 100 <= tally.visits <= 999)
      or (result.margin == 3 and tally.visits >= 1_000)
  }

  // Rounding moves an estimate by at most 2.5 points, and not at all from 1,000 visits on. It never
  // makes it nobody or everyone.
  claim if succeeds and Estimate.of(tally, kept) returns estimate {
    (result.share - estimate.share).abs() <= 0.025_001
      and (result.share == estimate.share or (tally.visits < 1_000 and 0.0 < result.share < 1.0))
  }

  // No shorter version looks worse than the whole survey really did.
  claim if succeeds {
    F64(tally.finished) / F64(tally.visits) <= result.share <= 1.0
  }

  claim if succeeds and tally.visits < 1_000 { tally.finished <= result.visitors <= tally.visits }

  rounded(Estimate.of(tally, kept))
}

fn rounded(estimate: Estimate) -> Figure {
  require estimate.is_within_limits()

  claim estimate.limits.least <= result.visitors <= estimate.limits.most
  claim result.share <= F64(estimate.limits.most) / F64(estimate.limits.visits)
  claim if estimate.limits.visits < 1_000 { result.visitors <= estimate.limits.visits }
  claim (result.share - estimate.share).abs() <= 0.025_001
  claim result.share == estimate.share
    or (estimate.limits.visits < 1_000 and 0.0 < result.share < 1.0)

  limits = estimate.limits
  (visits, twentieths) = (limits.visits, nearest_twentieths(estimate.share))

  // Nearly everyone isn't everyone, and hardly anyone isn't nobody.
  (share, visitors) = if visits >= 1_000 or twentieths is 0 | 20 {
    prove if visits < 1_000 { 0.0 <= estimate.share * F64(visits) <= F64(visits) + 0.001 }
    (estimate.share, nearest_whole(estimate.share * F64(visits)))
  } else {
    (F64(twentieths) / 20.0, (twentieths * visits + 10) / 20)
  }

  // Rounding stops at what was counted. Otherwise unticking a question could take 47% to "About
  // 45%", and it could say "About 95%" where 2 in 30 left having seen only its questions.
  Figure {
    share: limits.clamp(share),
    visitors: visitors.clamp(limits.least, limits.most),
    margin: margin_after(visits),
  }
}

fn margin_after(visits: Int) -> Int {
  if visits < 100 { 20 } else if visits < 1_000 { 10 } else { 3 }
}

// The fitting can give 87.5% as 0.874999999999, which is still a half, and so has to go up. The
// 0.025_001 here and above is half a twentieth, plus a millionth for that nudge and for float
// error.
fn nearest_twentieths(share: F64) -> Int {
  require 0.0 <= share <= 1.0

  claim 0 <= result <= 20
  claim -0.025 < F64(result) / 20.0 - share <= 0.025_001

  nearest_whole(share * 20.0 + 1.0e-9)
}

fn nearest_whole(number: F64) -> Int {
  claim if 0.0 <= number <= 2_000.0 { F64(result) == number.round() }

  number.round().to_int() else panic("it's at most a count of visits")
}
