// What a question asks, and how it's answered. A form shows the message that follows each `where`.

// Rotation needs two questions. With more than twelve, each gets too few visitors at each position.
pub const min_questions = 2
pub const max_questions = 12

pub type Prompt = Text
  where not it.is_blank() and it.char_count() <= 200, "Enter a question of up to 200 characters."

// The choices as the evaluator typed them, one on each line.
pub type ChoiceLines = Text
  where it.size <= 4_000 and are_usable(choices_in(it)),
    "Give 2 to 8 different choices, one on each line, of up to 80 characters each."

pub type EndLabel = Text
  where not it.is_blank() and it.char_count() <= 40, "Enter a label of up to 40 characters."

// What the two ends of a scale mean.
pub data ScaleEnds { low: EndLabel = "Not at all", high: EndLabel = "Very much" }

pub const scale_points = 5

pub type Format = choice(ChoiceLines) | scale(ScaleEnds) | written

pub data Wording { prompt: Prompt, format: Format }
pub data Question { key id: Text, wording: Wording }

// Questions are known by letters, so that they aren't mistaken for positions.
pub fn letter(index: Int) -> Text { "{Char(u8(65 + index))}" }

pub type Comment = Text
  where not it.is_blank() and it.char_count() <= max_comment_size, "Write up to 500 characters."

pub const max_comment_size = 500

// `picked` is an index into a question's choices, or into a scale's points, counting from 0.
pub type Answer = picked(Size) | wrote(Comment)

// What a visitor can pick from, which is nothing if they have to write.
pub fn Format.options(self) -> List<Text> {
  match self {
    :choice(lines) => choices_in(lines)
    :scale(_) => List.filled_by(scale_points, index => "{index + 1}")
    :written => []
  }
}

pub fn Format.accepts(self, answer: Answer) -> Bool {
  claim result == match (self, answer) {
    (:choice(lines), :picked(index)) => index < choices_in(lines).size
    (:scale(_), :picked(index)) => index < 5
    (:written, :wrote(_)) => true
    else => false
  }

  match answer {
    :picked(index) => index < @options().size
    :wrote(_) => self is :written
  }
}

pub fn choices_in(lines: Str) -> List<Text> {
  lines.lines().map(line => Text(line.trim())).filter(line => not line.is_empty())
}

fn are_usable(choices: [Text]) -> Bool {
  2 <= choices.size <= 8
    and choices.all(choice => choice.char_count() <= 80)
    and Set.of(choices).size == choices.size
}

expect choices_in(" Yes \r\n\nNo\n") == ["Yes", "No"]
expect ChoiceLines.of("Yes\nNo") is not none
expect ChoiceLines.of(each("", "Yes\n \n", "Yes\n Yes", "1\n2\n3\n4\n5\n6\n7\n8\n9")) is none

test "a question only accepts its own answers" {
  answers: List<Answer> = [:picked(1), :picked(2), :picked(4), :picked(5), :wrote("Hello")]
  (choice, scale) = (Format.choice("Yes\nNo"), Format.scale(ScaleEnds {}))
  expect answers.filter(it => choice.accepts(it)) == [:picked(1)]
  expect answers.filter(it => scale.accepts(it)) == [:picked(1), :picked(2), :picked(4)]
  expect answers.filter(it => Format.written.accepts(it)) == [:wrote("Hello")]
}
