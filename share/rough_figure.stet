// The estimate for a shorter version as curators read it, which should look as rough as it is.
import ./forecast { are_among, dividing_keeps_order, fewer_is_never_worse, finishing_share }
import ./tally {
  fewer_rule_out_no_more, Group, left_having_seen_only, most_finishers_are_the_rest, Tally,
  visits_where,
}

// The share who would finish, how many of the visits so far that is, and how many percentage points
// it may be out by.
pub data Figure { share: F64, visitors: Int, margin: Int }

// Gives none where there's no estimate.
pub fn rough_figure(tally: Tally, kept: [Size]) -> Figure? {
  require are_among(kept, tally.size())

  claim (result is none) == (finishing_share(tally, kept) is none)
  claim if result is some(figure) {
    (figure.margin == 20 and 30 <= tally.visits <= 99)
      or (figure.margin == 10 and 100 <= tally.visits <= 999)
      or (figure.margin == 3 and tally.visits >= 1_000)
  }

  // Rounding moves an estimate by at most 2.5 points, and not at all from 1,000 visits on. It never
  // makes it nobody or everyone.
  claim if result is some(figure) and finishing_share(tally, kept) is some(estimate) {
    (figure.share - estimate).abs() <= 0.025_001
      and (figure.share == estimate or (tally.visits < 1_000 and 0.0 < figure.share < 1.0))
  }

  // No shorter version looks worse than the whole survey really did.
  claim if result is some(figure) {
    F64(tally.finished) / F64(tally.visits) <= figure.share <= 1.0
  }

  claim if result is some(figure) and tally.visits < 1_000 {
    tally.finished <= figure.visitors <= tally.visits
  }

  estimate = try finishing_share(tally, kept)
  rounded(estimate, tally.finished, tally.most_finishers(kept), tally.visits)
}

// Nobody who walked away having been shown only ticked questions is said to finish.
pub proof fn counts_nobody_who_would_leave(tally: Tally, groups: [Group], kept: [Size]) {
  require tally.is_of(groups) and are_among(kept, tally.size())

  claim if rough_figure(tally, kept) returns some(figure) {
    the_rest = tally.visits - visits_where(groups, trail => left_having_seen_only(trail, kept))
    tally.finished <= figure.visitors <= the_rest
      and figure.share <= F64(the_rest) / F64(tally.visits)
  }

  most_finishers_are_the_rest(tally, groups, kept)
}

// Unticking questions never lowers the share or the visitors, even once they're rounded.
pub proof fn fewer_never_looks_worse(tally: Tally, kept: [Size], fewer: [Size]) {
  require are_among(kept, tally.size()) and are_among(fewer, tally.size())
  require fewer.all(question => kept.has(question))

  claim if rough_figure(tally, kept) returns some(before)
      and rough_figure(tally, fewer) returns some(after) {
    after.share >= before.share and after.visitors >= before.visitors
  }

  fewer_is_never_worse(tally, kept, fewer)
  fewer_rule_out_no_more(tally, kept, fewer)
  if finishing_share(tally, kept) is some(low) and finishing_share(tally, fewer) is some(high) {
    (most, more) = (tally.most_finishers(kept), tally.most_finishers(fewer))
    rounding_keeps_order(low, high, tally.finished, most, more, tally.visits)
  }
}

proof fn rounding_keeps_order(
  low: F64,
  high: F64,
  finished: Int,
  most: Int,
  more: Int,
  visits: Int,
) {
  require 0 <= finished <= visits and 0 < visits <= Int.max_value()
  require 0.0 <= low <= high <= 1.0 and F64(finished) / F64(visits) <= low
  require finished <= most <= more <= Int.max_value()
  require low <= F64(most) / F64(visits) and high <= F64(more) / F64(visits)

  claim if rounded(low, finished, most, visits) returns lower
      and rounded(high, finished, more, visits) returns higher {
    lower.share <= higher.share and lower.visitors <= higher.visitors
  }

  dividing_keeps_order(most, more, visits)
  prove (low * 20.0 + 1.0e-9).round() <= (high * 20.0 + 1.0e-9).round()

  (lower_step, higher_step) = (nearest_twentieths(low), nearest_twentieths(high))
  prove F64(lower_step) / 20.0 <= F64(higher_step) / 20.0
  prove if lower_step == 0 and higher_step > 0 { low <= F64(higher_step) / 20.0 }
  prove if lower_step < 20 and higher_step == 20 { F64(lower_step) / 20.0 <= high }

  (few, many) = (low * F64(visits), high * F64(visits))
  prove few <= many
  prove few.round() <= many.round()
  prove if nearest_whole(few) returns a and nearest_whole(many) returns b { a <= b }
  prove lower_step * visits <= higher_step * visits
  if visits < 1_000 {
    prove if lower_step == 0 { few <= F64(visits) * 0.025_002 }
    prove if higher_step == 20 { many >= F64(visits) * 0.974_998 }
    prove if lower_step == 0 { nearest_whole(few) <= (visits + 10) / 20 }
    prove if higher_step == 20 { (19 * visits + 10) / 20 <= nearest_whole(many) }
  }
}

// At least `finished` of the visits would finish, and at most `most`.
fn rounded(estimate: F64, finished: Int, most: Int, visits: Int) -> Figure {
  require 0 <= finished <= visits and finished <= most and visits > 0
  require 0.0 <= estimate <= 1.0
  require F64(finished) / F64(visits) <= estimate <= F64(most) / F64(visits)

  claim finished <= result.visitors <= most and result.share <= F64(most) / F64(visits)
  claim if visits < 1_000 { result.visitors <= visits }
  claim (result.share - estimate).abs() <= 0.025_001
  claim result.share == estimate or (visits < 1_000 and 0.0 < result.share < 1.0)

  twentieths = nearest_twentieths(estimate)

  // Nearly everyone isn't everyone, and hardly anyone isn't nobody.
  (share, visitors) = if visits >= 1_000 or twentieths is 0 | 20 {
    prove if visits < 1_000 { 0.0 <= estimate * F64(visits) <= F64(visits) + 0.001 }
    (estimate, nearest_whole(estimate * F64(visits)))
  } else {
    (F64(twentieths) / 20.0, (twentieths * visits + 10) / 20)
  }

  // Rounding stops at what was counted. Otherwise unticking a question could take 47% to "About
  // 45%", and it could say "About 95%" where 2 in 30 left having seen only its questions.
  Figure {
    share: share.clamp(F64(finished) / F64(visits), F64(most) / F64(visits)),
    visitors: visitors.clamp(finished, most),
    margin: margin_after(visits),
  }
}

fn margin_after(visits: Int) -> Int {
  if visits < 100 { 20 } else if visits < 1_000 { 10 } else { 3 }
}

// The fitting can give 87.5% as 0.874999999999, which is still a half, and so has to go up.
fn nearest_twentieths(share: F64) -> Int {
  require 0.0 <= share <= 1.0

  claim 0 <= result <= 20
  claim -0.025 < F64(result) / 20.0 - share <= 0.025_001

  nearest_whole(share * 20.0 + 1.0e-9)
}

fn nearest_whole(number: F64) -> Int {
  claim if 0.0 <= number <= 2_000.0 { F64(result) == number.round() }

  number.round().to_int() else panic("it's at most a count of visits")
}
