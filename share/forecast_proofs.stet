// How estimates compare, and what they rest on. Nothing calls these, but `stet prove` proves them.
part of forecast

// Unticking questions never lowers the figure.
pub proof fn fewer_is_never_worse(tally: Tally, kept: [Size], fewer: [Size]) {
  require are_among(kept, tally.size()) and are_among(fewer, tally.size())
  require fewer.all(question => kept.has(question))

  claim if Estimate.of(tally, kept) returns before and Estimate.of(tally, fewer) returns after {
    after.share >= before.share
  }

  fewer_rule_out_no_more(tally, kept, fewer)
  product_keeps_order(hurdles(tally, kept), hurdles(tally, fewer))
  if tally.visits > 0 {
    dividing_keeps_order(tally.most_finishers(kept), tally.most_finishers(fewer), tally.visits)
  }
}

// No figure is a guess from fewer than five visitors who really answered that many questions.
pub proof fn rests_on_five_visitors(size: QuestionCount, groups: [Group], kept: [Size]) {
  require are_among(kept, size)

  claim if Tally.of(size, groups) returns tally and Estimate.of(tally, kept) returns _ {
    visits_where(groups, trail => trail.answered >= kept.size) >= 5
  }
}

// Unticking questions never takes the figure away, until there are none left.
pub proof fn fewer_still_has_a_figure(
  size: QuestionCount,
  groups: [Group],
  kept: [Size],
  fewer: [Size],
) {
  require are_among(kept, size)
  require fewer.size <= kept.size and fewer.all(question => kept.has(question))

  claim if Tally.of(size, groups) returns tally
      and Estimate.of(tally, kept) returns _
      and Estimate.of(tally, fewer) fails _ {
    fewer.is_empty()
  }

  if fewer.size > 0 {
    crowd_only_thins(size, groups, fewer.size - 1, kept.size - 1)
  }
}

// After 30 visits, five visitors who finished are enough for every version to have a figure.
pub proof fn five_finishers_are_enough(size: QuestionCount, groups: [Group], kept: [Size]) {
  require groups.all(group => group.trail.size == size)
  require kept.size > 0 and are_among(kept, size)

  claim if Tally.of(size, groups) returns tally and Estimate.of(tally, kept) fails _ {
    tally.visits < 30 or tally.finished < 5
  }

  finishers_reach_all(size, groups)
}

// ## Arithmetic

proof fn product_keeps_order(lower: [Chance], higher: [Chance]) {
  require lower.size == higher.size and every at in 0..lower.size { lower[at] <= higher[at] }

  claim if product(lower) returns low and product(higher) returns high { low <= high }

  if lower.size > 0 {
    product_keeps_order(lower[1..], higher[1..])
    multiplying_keeps_order(lower[0], higher[0], product(lower[1..]), product(higher[1..]))
  }
}

proof fn multiplying_keeps_order(low: Chance, high: Chance, lower: Chance, higher: Chance) {
  require low <= high and lower <= higher

  claim low * lower <= high * higher
}

pub proof fn dividing_keeps_order(low: Int, high: Int, visits: Int) {
  require 0 <= low <= high <= Int.max_value() and 0 < visits <= Int.max_value()

  claim F64(low) / F64(visits) <= F64(high) / F64(visits)
}
