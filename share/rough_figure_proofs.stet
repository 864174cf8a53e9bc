// Rounding keeps the estimate's rules. Nothing calls these, but `stet prove` proves them.
part of rough_figure

// Nobody who walked away having been shown only ticked questions is said to finish.
pub proof fn counts_nobody_who_would_leave(tally: Tally, groups: [Group], kept: [Size]) {
  require tally.is_of(groups) and are_among(kept, tally.size())

  claim if rough_figure(tally, kept) returns some(figure) {
    the_rest = tally.visits - visits_where(groups, trail => left_having_seen_only(trail, kept))
    tally.finished <= figure.visitors <= the_rest
      and figure.share <= F64(the_rest) / F64(tally.visits)
  }

  most_finishers_are_the_rest(tally, groups, kept)
}

// Unticking questions never lowers the share or the visitors, even once they're rounded.
pub proof fn fewer_never_looks_worse(tally: Tally, kept: [Size], fewer: [Size]) {
  require are_among(kept, tally.size()) and are_among(fewer, tally.size())
  require fewer.all(question => kept.has(question))

  claim if rough_figure(tally, kept) returns some(before)
      and rough_figure(tally, fewer) returns some(after) {
    after.share >= before.share and after.visitors >= before.visitors
  }

  fewer_is_never_worse(tally, kept, fewer)
  fewer_rule_out_no_more(tally, kept, fewer)
  if finishing_share(tally, kept) is some(low) and finishing_share(tally, fewer) is some(high) {
    (most, more) = (tally.most_finishers(kept), tally.most_finishers(fewer))
    rounding_keeps_order(low, high, tally.finished, most, more, tally.visits)
  }
}

// ## Arithmetic

proof fn rounding_keeps_order(
  low: F64,
  high: F64,
  finished: Int,
  most: Int,
  more: Int,
  visits: Int,
) {
  require 0 <= finished <= visits and 0 < visits <= Int.max_value()
  require 0.0 <= low <= high <= 1.0 and F64(finished) / F64(visits) <= low
  require finished <= most <= more <= Int.max_value()
  require low <= F64(most) / F64(visits) and high <= F64(more) / F64(visits)

  claim if rounded(low, finished, most, visits) returns lower
      and rounded(high, finished, more, visits) returns higher {
    lower.share <= higher.share and lower.visitors <= higher.visitors
  }

  dividing_keeps_order(most, more, visits)
  prove (low * 20.0 + 1.0e-9).round() <= (high * 20.0 + 1.0e-9).round()

  (lower_step, higher_step) = (nearest_twentieths(low), nearest_twentieths(high))
  prove F64(lower_step) / 20.0 <= F64(higher_step) / 20.0
  prove if lower_step == 0 and higher_step > 0 { low <= F64(higher_step) / 20.0 }
  prove if lower_step < 20 and higher_step == 20 { F64(lower_step) / 20.0 <= high }

  (few, many) = (low * F64(visits), high * F64(visits))
  prove few <= many
  prove few.round() <= many.round()
  prove if nearest_whole(few) returns a and nearest_whole(many) returns b { a <= b }
  prove lower_step * visits <= higher_step * visits
  if visits < 1_000 {
    prove if lower_step == 0 { few <= F64(visits) * 0.025_002 }
    prove if higher_step == 20 { many >= F64(visits) * 0.974_998 }
    prove if lower_step == 0 { nearest_whole(few) <= (visits + 10) / 20 }
    prove if higher_step == 20 { (19 * visits + 10) / 20 <= nearest_whole(many) }
  }
}
