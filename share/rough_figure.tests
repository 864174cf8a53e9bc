import ./forecast { Limits }
import ./made_up_crowd { made_up_tally }
import ./trail { QuestionCount }

// Rounds an estimate that could be anywhere from nobody to everyone.
fn rounded_freely(share: F64, visits: Int) -> Figure {
  rounded(Estimate { share, limits: Limits { visits, least: 0, most: visits } })
}

test "under 1,000 visits, an estimate goes to the nearest 5%, and halves go up" {
  (estimate, share) = each((0.79, 0.8), (0.62, 0.6), (0.6249, 0.6), (0.625, 0.65), (0.575, 0.6))
  visits = each(30, 999)
  expect rounded_freely(estimate, visits).share == share
}

test "a half that the fitting leaves a hair short still goes up" {
  tally = made_up_tally(2, 80, 2988, (_, _) => 0.2)
  expect Estimate.of(tally, [0]).share == 0.8749999999990905
  expect rough_figure(tally, [0]) returns figure and (figure.share, figure.visitors) == (0.9, 72)
}

test "the visitors are the rounded share of the visits, and halves go up" {
  (estimate, visits, visitors) = each((0.84, 30, 26), (0.84, 99, 84), (0.34, 90, 32), (0.04, 30, 2))
  expect rounded_freely(estimate, visits).visitors == visitors
}

test "an estimate isn't rounded to nobody or everyone, or at all from 1,000 visits" {
  (estimate, visits, share, visitors) = each(
    (0.0, 200, 0.0, 0),
    (0.004, 200, 0.004, 1),
    (0.0249, 200, 0.0249, 5),
    (0.025, 200, 0.05, 10),
    (0.9749, 200, 0.95, 190),
    (0.975, 200, 0.975, 195),
    (0.996, 200, 0.996, 199),
    (1.0, 200, 1.0, 200),
    (0.6224, 1_000, 0.6224, 622),
    (0.6224, 5_000_000, 0.6224, 3_112_000),
  )

  figure = rounded_freely(estimate, visits)
  expect (figure.share, figure.visitors) == (share, visitors)
}

test "rounding down stops at those who really finished, and only where it would pass them" {
  (estimate, least, share, visitors) = each(
    (0.47, 235, 0.47, 235),
    (0.474, 230, 0.46, 230),
    (0.47, 226, 0.452, 226),
    (0.47, 225, 0.45, 225),
    (0.47, 224, 0.45, 225),
    (0.475, 235, 0.5, 250),
  )

  figure = rounded(Estimate { share: estimate, limits: Limits { visits: 500, least, most: 500 } })
  expect (figure.share, figure.visitors) == (share, visitors)
}

test "rounding up stops at those who could finish, and only where it would pass them" {
  (estimate, most, share, visitors) = each(
    (0.93, 465, 0.93, 465),
    (0.926, 470, 0.94, 470),
    (0.93, 474, 0.948, 474),
    (0.93, 475, 0.95, 475),
    (0.93, 476, 0.95, 475),
    (0.924, 465, 0.9, 450),
  )

  figure = rounded(Estimate { share: estimate, limits: Limits { visits: 500, least: 0, most } })
  expect (figure.share, figure.visitors) == (share, visitors)
}

test "unticking never lowers the rounded share or its visitors" (
  size: QuestionCount,
  seed: u16,
  risks: [u8; 12],
  unticked: [u8; 12],
) {
  tally = made_up_tally(size, 30 + seed % 1_100, seed, (question, position) => {
    F64(risks[(question * 5 + position) % 12]) / 255.0 / F64(1 + seed % 30)
  })

  var kept = List.filled_by(size, question => Size(question))
  var share = F64(tally.finished) / F64(tally.visits), visitors = tally.finished
  while kept.size > 1 {
    _ = kept.remove(unticked[kept.size - 1] % kept.size)
    figure = rough_figure(tally, kept) catch _ { continue }
    expect share <= figure.share <= 1.0 and visitors <= figure.visitors <= tally.visits
    (share, visitors) = (figure.share, figure.visitors)
  }
}
