// Counts where a survey's visitors walked away. Only visits that are over are counted, so each
// trail here is either complete, or stops at the question that its visitor left.
import ./trail { QuestionCount, Trail }

// How many visits ended with the same trail.
pub data Group { trail: Trail, visits: Size }

// Of those who `reached` a question or a position, how many `quit` there.
pub data Rate { reached: Int, quit: Int }

// There's no rate for what nobody has reached, which isn't the same as a rate of 0.
pub fn Rate.fraction(self) -> F64? {
  if @reached > 0 { F64(@quit) / F64(@reached) } else { none }
}

pub data Tally {
  visits: Int,
  finished: Int,
  by_question: List<Rate>,
  by_position: List<Rate>,
  // For each question, its rate at each position.
  cells: List<List<Rate>>,
  // How many visitors answered at least one question, at least two, and so on.
  would_finish: List<Int>,
}

pub fn Tally.size(self) -> Size { @by_question.size }

pub fn Tally.of(size: QuestionCount, groups: [Group]) -> Tally {
  Tally {
    visits: count(groups, _ => true),
    finished: count(groups, trail => trail.is_complete()),
    by_question: List.filled_by(size, question => question_rate(groups, question)),
    by_position: List.filled_by(size, position => position_rate(groups, position)),
    cells: List.filled_by(size, question => {
      List.filled_by(size, position => cell_rate(groups, question, position))
    }),
    would_finish: List.filled_by(size, index => count(groups, trail => trail.answered > index)),
  }
}

fn question_rate(groups: [Group], question: Size) -> Rate {
  Rate {
    reached: count(groups, trail => reached_question(trail, question)),
    quit: count(groups, trail => quit_at_question(trail, question)),
  }
}

fn position_rate(groups: [Group], position: Size) -> Rate {
  Rate {
    reached: count(groups, trail => reached_position(trail, position)),
    quit: count(groups, trail => quit_at_position(trail, position)),
  }
}

fn cell_rate(groups: [Group], question: Size, position: Size) -> Rate {
  asked_there = groups.filter(group => {
    position < group.trail.size and group.trail.question_at(position) == question
  })

  position_rate(asked_there, position)
}

fn count(groups: [Group], includes: fn(Trail) -> Bool) -> Int {
  groups.sum(group => if includes(group.trail) { Int(group.visits) } else { 0 })
}

fn reached_question(trail: Trail, question: Size) -> Bool {
  question < trail.size and trail.position_of(question) <= trail.answered
}

fn quit_at_question(trail: Trail, question: Size) -> Bool { trail.showing() == question }

fn reached_position(trail: Trail, position: Size) -> Bool {
  position < trail.size and position <= trail.answered
}

fn quit_at_position(trail: Trail, position: Size) -> Bool {
  not trail.is_complete() and position == trail.answered
}
