// Counts where a survey's visitors walked away. Only visits that are over are counted, so each
// trail here is either complete, or stops at the question that its visitor left.
part tally_proofs

import ./trail { QuestionCount, Trail }

// How many visits ended with the same trail.
pub data Group { trail: Trail, visits: Size }

// Of those who `reached` a question or a position, how many `quit` there.
pub data Rate { reached: Int, quit: Int } where 0 <= quit <= reached

// There's no rate for what nobody has reached, which isn't the same as a rate of 0.
pub fn Rate.fraction(self) -> F64? {
  claim (result is none) == (@reached == 0)
  claim if result is some(share) { share == F64(@quit) / F64(@reached) and 0.0 <= share <= 1.0 }

  if @reached > 0 { F64(@quit) / F64(@reached) } else { none }
}

pub data Tally {
  visits: Int,
  finished: Int,
  by_question: List<Rate>,
  by_position: List<Rate>,
  // For each question, its rate at each position.
  cells: List<List<Rate>>,
  // How many visitors answered at least one question, at least two, and so on.
  would_finish: List<Int>,
}
  where 0 <= finished <= visits
    and by_position.size == by_question.size
    and would_finish.size == by_question.size
    and cells.size == by_question.size
    and cells.all(row => row.size == by_question.size)

pub fn Tally.size(self) -> Size { @by_question.size }

// The most who could have finished a version with just these questions: those who did finish, and
// those who had been shown some other question by the time they walked away.
pub fn Tally.most_finishers(self, kept: [Size]) -> Int {
  claim result >= @finished
  claim result == @finished + @indexes().sum(position => @lost_at(kept, position))

  @finished + @indexes().sum(position => @indexes().sum(first => @lost_from(kept, first, position)))
}

// One for each question, or for each position.
pub fn Tally.indexes(self) -> List<Size> { List.filled_by(@size(), index => Size(index)) }

// How many began at `first` and left at this position, having been shown a question that isn't
// kept.
fn Tally.lost_from(self, kept: [Size], first: Size, position: Size) -> Int {
  require position < @size()

  if shows_only(kept, @size(), first, position) { return 0 }
  @cells[(first + position) % @size()][position].quit
}

fn shows_only(kept: [Size], size: Size, first: Size, position: Size) -> Bool {
  require size > 0
  claim result == every step in 0..=position {
    any question in kept { question == (first + step) % size }
  }

  for step in 0..=position {
    if not kept.has((first + step) % size) { return false }
  }

  true
}

pub fn Tally.of(size: QuestionCount, groups: [Group]) -> Tally {
  claim result.describes(size, groups)

  // No rate is ever below 0% or above 100%.
  claim every rate in result.by_question { 0 <= rate.quit <= rate.reached <= result.visits }
  claim every rate in result.by_position { 0 <= rate.quit <= rate.reached <= result.visits }
  claim every row in result.cells {
    every rate in row { 0 <= rate.quit <= rate.reached <= result.visits }
  }

  Tally {
    visits: count(groups, _ => true),
    finished: count(groups, trail => trail.is_complete()),
    by_question: List.filled_by(size, question => question_rate(groups, question)),
    by_position: List.filled_by(size, position => position_rate(groups, position)),
    cells: List.filled_by(size, question => {
      List.filled_by(size, position => cell_rate(groups, question, position))
    }),
    would_finish: List.filled_by(size, index => count(groups, trail => trail.answered > index)),
  }
}

fn question_rate(groups: [Group], question: Size) -> Rate {
  Rate {
    reached: count(groups, trail => reached_question(trail, question)),
    quit: count(groups, trail => quit_at_question(trail, question)),
  }
}

fn position_rate(groups: [Group], position: Size) -> Rate {
  Rate {
    reached: count(groups, trail => reached_position(trail, position)),
    quit: count(groups, trail => quit_at_position(trail, position)),
  }
}

fn cell_rate(groups: [Group], question: Size, position: Size) -> Rate {
  Rate {
    reached: count(groups, trail => reached_cell(trail, question, position)),
    quit: count(groups, trail => {
      reached_cell(trail, question, position) and quit_at_position(trail, position)
    }),
  }
}

fn count(groups: [Group], includes: fn(Trail) -> Bool) -> Int {
  groups.sum(group => if includes(group.trail) { Int(group.visits) } else { 0 })
}

fn reached_question(trail: Trail, question: Size) -> Bool {
  claim result == was_shown(trail, question)

  if question >= trail.size { return false }
  position = trail.position_of(question)
  prove asked_at(trail, position) == question
  position <= trail.answered
}

fn quit_at_question(trail: Trail, question: Size) -> Bool { trail.showing() == question }

fn reached_position(trail: Trail, position: Size) -> Bool {
  position < trail.size and position <= trail.answered
}

fn quit_at_position(trail: Trail, position: Size) -> Bool {
  not trail.is_complete() and position == trail.answered
}

fn reached_cell(trail: Trail, question: Size, position: Size) -> Bool {
  reached_position(trail, position) and trail.question_at(position) == question
}

// ## What the claims mean

// Every figure is the number of these visits that it says it is.
pub spec fn Tally.describes(self, size: Int, groups: [Group]) -> Bool {
  @visits == visits_where(groups, _ => true)
    and @finished == visits_where(groups, trail => trail.answered == trail.size)
    and @by_question.size == size
    and @would_finish.size == size
    and every question in 0..size {
      @by_question[question].reached == visits_where(groups, trail => was_shown(trail, question))
        and @by_question[question].quit
          == visits_where(groups, trail => was_shown_last(trail, question))
    }
    and every position in 0..size {
      @by_position[position].reached
          == visits_where(groups, trail => position < trail.size and position <= trail.answered)
        and @by_position[position].quit
          == visits_where(groups, trail => position < trail.size and position == trail.answered)
    }
    and every question in 0..size {
      every position in 0..size {
        @cells[question][position].reached
            == visits_where(groups, trail => was_shown_at(trail, question, position))
          and @cells[question][position].quit == visits_where(groups, trail => {
            was_shown_at(trail, question, position) and position == trail.answered
          })
      }
    }
    and every index in 0..size {
      @would_finish[index] == visits_where(groups, trail => trail.answered >= index + 1)
    }
}

pub spec fn Tally.is_of(self, groups: [Group]) -> Bool {
  @describes(@size(), groups) and groups.all(group => group.trail.size == @size())
}

pub spec fn visits_where(groups: [Group], includes: fn(Trail) -> Bool) -> Int {
  groups.sum(group => if includes(group.trail) { group.visits } else { 0 })
}

spec fn asked_at(trail: Trail, position: Int) -> Int { (trail.first + position) % trail.size }

// A visitor sees each question that they answer, and the one after if there is one.
spec fn was_shown(trail: Trail, question: Int) -> Bool {
  any position in 0..trail.size {
    asked_at(trail, position) == question and position <= trail.answered
  }
}

spec fn was_shown_at(trail: Trail, question: Int, position: Int) -> Bool {
  position < trail.size and position <= trail.answered and asked_at(trail, position) == question
}

spec fn was_shown_last(trail: Trail, question: Int) -> Bool {
  trail.answered < trail.size and asked_at(trail, trail.answered) == question
}

// Such a visitor would have left a version that had just these questions, too.
pub spec fn left_having_seen_only(trail: Trail, questions: [Size]) -> Bool {
  trail.answered < trail.size and every position in 0..=trail.answered {
    any question in questions { question == asked_at(trail, position) }
  }
}

// Both lists hold the same visits, however those are grouped or ordered.
pub spec fn same_visits(a: [Group], b: [Group]) -> Bool {
  every trail: Trail {
    visits_where(a, it => it == trail) == visits_where(b, it => it == trail)
  }
}
