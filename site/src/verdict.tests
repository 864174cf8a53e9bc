import messages
import ../../share/made_up_crowd { made_up_tally }
import ../../share/trail { QuestionCount }
import ../../share/wording { Wording }
import ./charts { share }

fn taken_together(rates: [Rate]) -> Text {
  percent(share(rates.sum(rate => rate.quit), rates.sum(rate => rate.reached)))
}

fn percentages_in(sentence: Str) -> List<Text> {
  sentence.words().list().filter(word => word.contains("%")).map(word => "{word.cut('%').0}%")
}

test "each rate that a verdict quotes can be worked out from the two charts" (
  size: QuestionCount,
  seed: u16,
  dislikes: [u8; 12],
  tiring: u8,
  glancing: u8,
  losing_heart: u8,
) {
  tally = made_up_tally(size, 300, seed, (question, position) => {
    dislike = if dislikes[question] % 3 == 1 { 0.4 } else { 0.02 }
    dislike + match position {
      0 => 0.2 * F64(glancing % 2)
      1 => 0.03 * F64(tiring % 2) + 0.5 * F64(losing_heart % 3)
      else => 0.03 * F64(tiring % 2 * position)
    }
  })

  questions =
    List.filled(size, Question { id: "", wording: Wording { prompt: "Why?", format: :written } })
  findings = diagnose(tally) else panic("there are enough visits")
  causes = findings.map(finding => finding.cause)
  unblamed =
    List.filled_by(size, question => Size(question)).filter(it => not causes.has(:question(it)))

  // Those who left early are left out of the rate that tiring is compared with.
  early = if causes.has(:start) { 2 } else { Int(causes.has(:first_screen)) }
  with Intl = messages.English {} {
    for finding in findings {
      expected: List<List<Rate>> = match finding.cause {
        :question(question) => [
          [tally.by_question[question]],
          unblamed.map(it => tally.by_question[it]),
        ]
        :length(from) => [tally.by_position[from..], tally.by_position[early..from]]
        :first_screen => [[tally.by_position[0]]]
        :start => {
          spans: List<List<Rate>> = [
            tally.by_position[..1],
            tally.by_position[1..2],
            tally.by_position[2..],
          ]
          spans.filter(rates => rates.any(rate => rate.reached > 0))
        }
      }

      sentence = evidence(finding, questions, tally, unblamed_rate(tally, findings))
      expect percentages_in(sentence) == expected.map(rates => taken_together(rates))
    }
  }
}
