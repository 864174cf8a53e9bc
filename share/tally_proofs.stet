// The figures in a tally agree with one another. Nothing calls these, but `stet prove` proves them.
part of tally

// A visitor is never blamed on two questions, on one that they didn't reach, or after finishing.
pub proof fn blames_fairly(trail: Trail, question: Size, other: Size) {
  claim if quit_at_question(trail, question) {
    trail.answered < trail.size
      and reached_question(trail, question)
      and (other == question or not quit_at_question(trail, other))
  }
}

// Every walk-away is counted exactly once among the questions, and once among the positions.
pub proof fn loses_no_walk_away(size: QuestionCount, groups: [Group]) {
  require groups.all(group => group.trail.size == size)

  spec tally = Tally.of(size, groups)
  claim tally.by_question.sum(rate => rate.quit) == tally.visits - tally.finished
  claim tally.by_position.sum(rate => rate.quit) == tally.visits - tally.finished

  sorts_into(tally.by_question, rate => rate.quit, groups, trail => {
    if trail.answered < trail.size { asked_at(trail, trail.answered) } else { -1 }
  })

  sorts_into(tally.by_position, rate => rate.quit, groups, trail => {
    if trail.answered < trail.size { trail.answered } else { -1 }
  })
}

// Each row of the grid adds up to its question's rate.
pub proof fn rows_add_up(size: QuestionCount, groups: [Group], question: Size) {
  require groups.all(group => group.trail.size == size) and question < size

  spec tally = Tally.of(size, groups)
  claim tally.cells[question].sum(cell => cell.reached) == tally.by_question[question].reached
  claim tally.cells[question].sum(cell => cell.quit) == tally.by_question[question].quit

  sorts_into(tally.cells[question], cell => cell.reached, groups, trail => {
    position = question - trail.first + if question < trail.first { trail.size } else { 0 }
    if position <= trail.answered { position } else { -1 }
  })

  sorts_into(tally.cells[question], cell => cell.quit, groups, trail => {
    if was_shown_last(trail, question) { trail.answered } else { -1 }
  })
}

// Each column of the grid adds up to its position's rate.
pub proof fn columns_add_up(size: QuestionCount, groups: [Group], position: Size) {
  require groups.all(group => group.trail.size == size) and position < size

  spec tally = Tally.of(size, groups)
  claim tally.cells.sum(row => row[position].reached) == tally.by_position[position].reached
  claim tally.cells.sum(row => row[position].quit) == tally.by_position[position].quit

  sorts_into(tally.cells, row => row.get(position)?.reached else 0, groups, trail => {
    if position <= trail.answered { asked_at(trail, position) } else { -1 }
  })

  sorts_into(tally.cells, row => row.get(position)?.quit else 0, groups, trail => {
    if position == trail.answered { asked_at(trail, position) } else { -1 }
  })
}

// If each bin counts the visits that `bin_of` sends to it, then together they count each visit that
// has a bin, once.
proof fn sorts_into<T: Exact>(
  bins: [T],
  amount: fn(T) -> Int,
  groups: [Group],
  bin_of: fn(Trail) -> Int,
) {
  require every at in 0..bins.size {
    amount(bins[at]) == visits_where(groups, trail => bin_of(trail) == at)
  }

  claim bins.sum(amount) == visits_where(groups, trail => 0 <= bin_of(trail) < bins.size)

  if bins.size > 0 { sorts_into(bins[..bins.size - 1], amount, groups, bin_of) }
}

// Nobody answers at a position without answering at the ones before it.
pub proof fn crowd_only_thins(size: QuestionCount, groups: [Group], earlier: Size, later: Size) {
  require earlier <= later < size

  spec tally = Tally.of(size, groups)
  claim 0 <= tally.would_finish[later] <= tally.would_finish[earlier]
}

// Whoever finished was shown every question, and answered at every position.
pub proof fn finishers_reach_all(size: QuestionCount, groups: [Group]) {
  require groups.all(group => group.trail.size == size)

  spec tally = Tally.of(size, groups)
  claim every index in 0..size { tally.would_finish[index] >= tally.finished }
  claim every index in 0..size { tally.by_question[index].reached >= tally.finished }
}

// The most who could finish a version are all but those who left having seen only its questions.
pub proof fn most_finishers_are_the_rest(tally: Tally, groups: [Group], kept: [Size]) {
  require tally.is_of(groups)

  claim tally.most_finishers(kept)
    == tally.visits - visits_where(groups, trail => left_having_seen_only(trail, kept))

  prove every position in 0..tally.size() {
    tally.lost_at(kept, position)
      == visits_where(groups, trail => lost_where(trail, kept) == position)
  } by {
    counts_lost_at(tally, groups, kept, position)
  }

  sorts_into(
    tally.indexes().map(position => tally.lost_at(kept, position)),
    lost => lost,
    groups,
    trail => lost_where(trail, kept),
  )

  spec lost = visits_where(groups, trail => 0 <= lost_where(trail, kept) < tally.size())
  prove tally.most_finishers(kept) == tally.finished + lost
  prove tally.visits
    == tally.finished + lost + visits_where(groups, trail => left_having_seen_only(trail, kept))
}

spec fn Tally.lost_at(self, kept: [Size], position: Size) -> Int {
  require position < @size()

  @indexes().sum(first => @lost_from(kept, first, position))
}

// The position at which a visitor left, if they'd been shown a question that isn't kept.
spec fn lost_where(trail: Trail, kept: [Size]) -> Int {
  if trail.answered == trail.size or left_having_seen_only(trail, kept) {
    -1
  } else {
    trail.answered
  }
}

proof fn counts_lost_at(tally: Tally, groups: [Group], kept: [Size], position: Size) {
  require tally.is_of(groups) and position < tally.size()

  claim tally.lost_at(kept, position)
    == visits_where(groups, trail => lost_where(trail, kept) == position)

  prove every first in 0..tally.size() {
    tally.lost_from(kept, first, position)
      == visits_where(groups, trail => lost_where(trail, kept) == position and trail.first == first)
  } by {
    counts_lost_from(tally, groups, kept, first, position)
  }

  sorts_into(
    tally.indexes().map(first => tally.lost_from(kept, first, position)),
    lost => lost,
    groups,
    trail => {
      if lost_where(trail, kept) == position { trail.first } else { -1 }
    },
  )
}

proof fn counts_lost_from(
  tally: Tally,
  groups: [Group],
  kept: [Size],
  first: Size,
  position: Size,
) {
  require tally.is_of(groups) and first < tally.size() and position < tally.size()

  claim tally.lost_from(kept, first, position)
    == visits_where(groups, trail => lost_where(trail, kept) == position and trail.first == first)

  prove every group in groups {
    (lost_where(group.trail, kept) == position and group.trail.first == first)
      == (was_shown_at(group.trail, (first + position) % tally.size(), position)
        and position == group.trail.answered
        and not shows_only(kept, tally.size(), first, position))
  }
}

// Unticking questions never lowers the most who could finish.
pub proof fn fewer_rule_out_no_more(tally: Tally, kept: [Size], fewer: [Size]) {
  require fewer.all(question => kept.has(question))

  claim tally.most_finishers(fewer) >= tally.most_finishers(kept)

  prove every position in tally.indexes() {
    tally.lost_at(fewer, position) >= tally.lost_at(kept, position)
  } by {
    sum_le(
      tally.indexes(),
      first => tally.lost_from(kept, first, position),
      first => tally.lost_from(fewer, first, position),
    )
  }
}

// So a tally of groups is also the tally of their visits, taken one at a time.
pub proof fn grouping_changes_nothing(tally: Tally, size: Int, a: [Group], b: [Group]) {
  require tally.describes(size, a) and same_visits(a, b)

  claim tally.describes(size, b)

  same_count(a, b, _ => true)
  same_count(a, b, trail => trail.answered == trail.size)
  prove every question in 0..size {
    tally.by_question[question].reached == visits_where(b, trail => was_shown(trail, question))
      and tally.by_question[question].quit
        == visits_where(b, trail => was_shown_last(trail, question))
  } by {
    same_count(a, b, trail => was_shown(trail, question))
    same_count(a, b, trail => was_shown_last(trail, question))
  }

  prove every position in 0..size {
    tally.by_position[position].reached
        == visits_where(b, trail => position < trail.size and position <= trail.answered)
      and tally.by_position[position].quit
        == visits_where(b, trail => position < trail.size and position == trail.answered)
      and tally.would_finish[position] == visits_where(b, trail => trail.answered >= position + 1)
  } by {
    same_count(a, b, trail => position < trail.size and position <= trail.answered)
    same_count(a, b, trail => position < trail.size and position == trail.answered)
    same_count(a, b, trail => trail.answered >= position + 1)
  }

  prove every question in 0..size {
    every position in 0..size {
      tally.cells[question][position].reached
          == visits_where(b, trail => was_shown_at(trail, question, position))
        and tally.cells[question][position].quit == visits_where(
          b,
          trail => was_shown_at(trail, question, position) and position == trail.answered,
        )
    }
  } by {
    same_count(a, b, trail => was_shown_at(trail, question, position))
    same_count(
      a,
      b,
      trail => was_shown_at(trail, question, position) and position == trail.answered,
    )
  }
}

proof fn same_count(a: [Group], b: [Group], includes: fn(Trail) -> Bool) {
  require same_visits(a, b)

  claim visits_where(a, includes) == visits_where(b, includes)

  same_count_among(a, b, includes, (a + b).map(group => group.trail))
}

proof fn same_count_among(a: [Group], b: [Group], includes: fn(Trail) -> Bool, trails: [Trail]) {
  require same_visits(a, b)

  claim visits_where(a, it => includes(it) and trails.has(it))
    == visits_where(b, it => includes(it) and trails.has(it))

  last = trails.last() else return
  earlier = trails[..trails.size - 1]
  same_count_among(a, b, includes, earlier)
  one_more_trail(a, includes, trails)
  one_more_trail(b, includes, trails)
}

proof fn one_more_trail(groups: [Group], includes: fn(Trail) -> Bool, trails: [Trail]) {
  require trails.size > 0

  spec earlier = trails[..trails.size - 1]
  spec last = trails[trails.size - 1]
  claim visits_where(groups, it => includes(it) and trails.has(it))
    == visits_where(groups, it => includes(it) and earlier.has(it))
      + if includes(last) and not earlier.has(last) {
        visits_where(groups, it => it == last)
      } else {
        0
      }

  prove every it: Trail { trails.has(it) == (earlier.has(it) or it == last) }
  if groups.size > 0 { one_more_trail(groups[..groups.size - 1], includes, trails) }
}
