// Imaginary visitors whose reasons for leaving are known. They're never saved.
import random
import ./tally { Group, Tally }
import ./trail { QuestionCount, Trail }

// `risk` gives the chance that a visitor leaves at a question, when it's at a position.
pub fn made_up_tally(
  size: QuestionCount,
  visits: Int,
  seed: Int,
  risk: fn(Size, Size) -> F64,
) -> Tally {
  var dice = random.new(seed), counts = Map<(Size, Size), Size>(), last_first: Size? = none
  for _ in 0..visits {
    var trail = Trail.following(last_first, size)
    while trail.showing() is some(question) and not dice.chance(risk(question, trail.answered)) {
      trail.answered += 1
    }

    counts.get_or_insert((trail.first, trail.answered), 0) += 1
    last_first = trail.first
  }

  groups = counts.map(((first, answered), count) => Group {
    trail: Trail { size, first, answered },
    visits: count,
  })

  Tally.of(size, groups)
}
