// How far one visitor got round a survey's list. A *question* is an index into that list, and a
// *position* is how many others the visitor had answered by then. Both count from 0.
import ./wording { max_questions, min_questions }

pub type QuestionCount = Int where min_questions <= it <= max_questions

// The visitor began at the question `first`, and has answered `answered` of the `size`.
pub data Trail { size: QuestionCount, first: Size, answered: Size = 0 }
  where first < size and answered <= size

// The next visitor's trail, given where the last one began.
pub fn Trail.following(last_first: Size?, size: QuestionCount) -> Trail {
  claim result.size == size and result.answered == 0
  claim result.first != last_first
  claim if last_first is none { result.first == 0 }
  claim if last_first is some(last) and last < size { result.first == (last + 1) % size }

  Trail { size, first: if last_first is some(last) and last + 1 < size { last + 1 } else { 0 } }
}

pub fn Trail.is_complete(self) -> Bool { @answered == @size }

pub fn Trail.question_at(self, position: Size) -> Size {
  require position < @size
  claim result == (@first + position) % @size

  if @first + position < @size { @first + position } else { @first + position - @size }
}

pub fn Trail.position_of(self, question: Size) -> Size {
  require question < @size
  claim result < @size and @question_at(result) == question

  if question >= @first { question - @first } else { question + @size - @first }
}

// The question on the screen, or none once they've all been answered.
pub fn Trail.showing(self) -> Size? {
  claim result == if @answered < @size { some((@first + @answered) % @size) } else { none }

  if @is_complete() { none } else { @question_at(@answered) }
}

// Nobody is asked the same question twice.
pub proof fn asks_each_once(trail: Trail, earlier: Size, later: Size) {
  claim if earlier < later < trail.size { trail.question_at(earlier) != trail.question_at(later) }
}

test "the starting point goes round the list" {
  var last: Size? = none, firsts = List<Int>()
  for _ in 0..7 {
    trail = Trail.following(last, 3)
    firsts.push(trail.first)
    last = trail.first
  }

  expect firsts == [0, 1, 2, 0, 1, 2, 0]
}

test "a trail goes on from the last question to the first" {
  shown = [0, 1, 2, 3, 4].map(answered => Trail { size: 4, first: 2, answered }.showing() else -1)
  expect shown == [2, 3, 0, 1, -1]
}
