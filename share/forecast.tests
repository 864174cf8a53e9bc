import ./made_up_crowd { made_up_tally }
import ./trail { QuestionCount }

fn risk(question: Size, position: Size) -> F64 {
  min(1.0, [0.0, 0.3, 0.02, 0.1, 0.0][question] + 0.04 * F64(position))
}

test "the estimate is close to what happens when the shorter survey is really run" {
  kept: List<Size> = each([0, 2], [1, 3], [0, 2, 3, 4], [0, 1, 2, 3, 4])
  estimate = finishing_share(made_up_tally(5, 20_000, 1, risk), kept) else panic("there's plenty")
  size = QuestionCount.of(kept.size) else panic("it's from 2 to 5")
  rerun = made_up_tally(size, 20_000, 2, (question, position) => risk(kept[question], position))
  expect (estimate - F64(rerun.finished) / 20_000.0).abs() < 0.02
}

test "a question that loses everyone decides the estimate" {
  tally = made_up_tally(3, 30, 0, (question, _) => F64(Int(question == 1)))
  expect finishing_share(tally, [0, 2]) == 1.0 and finishing_share(tally, [0, 1]) == 0.0
}

test "there's no estimate from a few visits, or for a length that nobody got to" {
  expect finishing_share(made_up_tally(5, 29, 0, risk), [0, 2]) is none
  tally = made_up_tally(4, 40, 0, (_, position) => F64(Int(position == 1)))
  expect finishing_share(tally, [0, 1, 2]) is none and finishing_share(tally, []) is none
}

test "an estimate is always a share" (size: QuestionCount, seed: u16, risks: [u8; 12], keep: u16) {
  tally = made_up_tally(size, 30, seed, (question, position) => {
    F64(risks[(question * 5 + position) % 12]) / 255.0
  })

  kept = List.filled_by(size, question => Size(question)).filter(it => (Int(keep) >> it) % 2 == 1)
  expect 0.0 <= (finishing_share(tally, kept) else 0.0) <= 1.0
}
