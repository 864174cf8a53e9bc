// Rounding keeps the estimate's rules. Nothing calls these, but `stet prove` proves them.
part of rough_figure

// Nobody who walked away having been shown only ticked questions is said to finish.
pub proof fn counts_nobody_who_would_leave(tally: Tally, groups: [Group], kept: [Size]) {
  require tally.is_of(groups) and are_among(kept, tally.size())

  claim if rough_figure(tally, kept) returns figure {
    the_rest = tally.visits - visits_where(groups, trail => left_having_seen_only(trail, kept))
    tally.finished <= figure.visitors <= the_rest
      and figure.share <= F64(the_rest) / F64(tally.visits)
  }

  most_finishers_are_the_rest(tally, groups, kept)
}

// Unticking questions never lowers the share or the visitors, even once they're rounded.
pub proof fn fewer_never_looks_worse(tally: Tally, kept: [Size], fewer: [Size]) {
  require are_among(kept, tally.size()) and are_among(fewer, tally.size())
  require fewer.all(question => kept.has(question))

  claim if rough_figure(tally, kept) returns before and rough_figure(tally, fewer) returns after {
    after.share >= before.share and after.visitors >= before.visitors
  }

  fewer_is_never_worse(tally, kept, fewer)
  fewer_rule_out_no_more(tally, kept, fewer)
  if Estimate.of(tally, kept) returns low and Estimate.of(tally, fewer) returns high {
    rounding_keeps_order(low, high)
  }
}

// ## Arithmetic

proof fn rounding_keeps_order(low: Estimate, high: Estimate) {
  require low.is_within_limits() and high.is_within_limits()
  require 0.0 <= low.share <= high.share <= 1.0 and low.limits.most <= high.limits.most
  require low.limits.visits == high.limits.visits and low.limits.least == high.limits.least

  claim if rounded(low) returns lower and rounded(high) returns higher {
    lower.share <= higher.share and lower.visitors <= higher.visitors
  }

  visits = low.limits.visits
  dividing_keeps_order(low.limits.most, high.limits.most, visits)
  prove (low.share * 20.0 + 1.0e-9).round() <= (high.share * 20.0 + 1.0e-9).round()

  (lower_step, higher_step) = (nearest_twentieths(low.share), nearest_twentieths(high.share))
  prove F64(lower_step) / 20.0 <= F64(higher_step) / 20.0
  prove if lower_step == 0 and higher_step > 0 { low.share <= F64(higher_step) / 20.0 }
  prove if lower_step < 20 and higher_step == 20 { F64(lower_step) / 20.0 <= high.share }

  (few, many) = (low.share * F64(visits), high.share * F64(visits))
  prove few <= many
  prove few.round() <= many.round()
  prove if nearest_whole(few) returns a and nearest_whole(many) returns b { a <= b }
  prove lower_step * visits <= higher_step * visits

  // A share that rounds to 0% is within 0.025_001 of it, and one that rounds to 100% is as near to
  // that. Multiplying by the visits may be a hair out, so these allow a millionth more: 0.025_002,
  // and 1 less that, which is 0.974_998. So its visitors can't pass those of 5%, or of 95%.
  if visits < 1_000 {
    prove if lower_step == 0 { few <= F64(visits) * 0.025_002 }
    prove if higher_step == 20 { many >= F64(visits) * 0.974_998 }
    prove if lower_step == 0 { nearest_whole(few) <= (visits + 10) / 20 }
    prove if higher_step == 20 { (19 * visits + 10) / 20 <= nearest_whole(many) }
  }
}
