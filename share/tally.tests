fn group(first: Size, answered: Size, visits: Size) -> Group {
  Group { trail: Trail { size: 3, first, answered }, visits }
}

fn pairs(rates: [Rate]) -> List<(Int, Int)> { rates.map(rate => (rate.quit, rate.reached)) }

test "a tally that was worked out by hand" {
  // Five finish. Two go C, A and leave at A. One leaves at B at once, and three go A, B, C and
  // leave.
  tally = Tally.of(3, [group(1, 3, 5), group(2, 1, 2), group(1, 0, 1), group(0, 2, 3)])
  expect (tally.visits, tally.finished) == (11, 5)
  expect pairs(tally.by_question) == [(2, 10), (1, 9), (3, 10)]
  expect pairs(tally.by_position) == [(1, 11), (2, 10), (3, 8)]
  expect pairs(tally.cells[0]) == [(0, 3), (2, 2), (0, 5)]
  expect tally.would_finish == [10, 8, 5]
}

test "what nobody has reached has no rate" {
  tally = Tally.of(3, [group(1, 0, 4)])
  expect tally.by_question.map(rate => rate.fraction()) == [none, some(1.0), none]
  expect Tally.of(3, []).by_position.all(rate => rate.fraction() is none)
}

// The model walks each visitor through the questions, one at a time.
test "it matches a plain model" (size: QuestionCount, draws: List<(u8, u8)>) {
  trails = draws.map(((first, answered)) => Trail {
    size,
    first: Int(first) % size,
    answered: Int(answered) % (size + 1),
  })

  var cells = List.filled(size, List.filled(size, Rate { reached: 0, quit: 0 }))
  for trail in trails {
    for position in 0..size {
      edit cell = cells[(trail.first + position) % size][position]
      cell.reached += 1
      if position == trail.answered {
        cell.quit += 1
        break
      }
    }
  }

  tally = Tally.of(size, trails.map(trail => Group { trail, visits: 1 }))
  expect tally.cells == cells
  for index in 0..size {
    expect tally.by_question[index] == sum_of(cells[index])
    expect tally.by_position[index] == sum_of(cells.map(row => row[index]))
    expect tally.would_finish[index]
      == tally.by_position[index].reached - tally.by_position[index].quit
  }

  expect sum_of(tally.by_question).quit == tally.visits - tally.finished
}

fn sum_of(rates: [Rate]) -> Rate {
  Rate { reached: rates.sum(rate => rate.reached), quit: rates.sum(rate => rate.quit) }
}
