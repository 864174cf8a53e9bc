// The estimate for a shorter version as curators read it, which should look as rough as it is.
import ./forecast { are_among, finishing_share }
import ./tally { Tally }

// The share who would finish, how many of the visits so far that is, and how many percentage points
// it may be out by.
pub data Figure { share: F64, visitors: Int, margin: Int }

// Gives none where there's no estimate.
pub fn rough_figure(tally: Tally, kept: [Size]) -> Figure? {
  require are_among(kept, tally.size())

  rounded(try finishing_share(tally, kept), tally.finished, tally.visits)
}

fn rounded(estimate: F64, finished: Int, visits: Int) -> Figure {
  (twentieths, margin) = (nearest_twentieths(estimate), margin_after(visits))

  // Nearly everyone isn't everyone, and hardly anyone isn't nobody.
  if visits >= 1_000 or twentieths is 0 | 20 {
    return Figure { share: estimate, visitors: nearest_whole(estimate * F64(visits)), margin }
  }

  // Those who finished the whole survey would have finished any part of it, so rounding down stops
  // at them. Otherwise unticking a question could take 47% to "About 45%".
  if twentieths * visits < finished * 20 {
    return Figure { share: F64(finished) / F64(visits), visitors: finished, margin }
  }

  Figure { share: F64(twentieths) / 20.0, visitors: (twentieths * visits + 10) / 20, margin }
}

fn margin_after(visits: Int) -> Int {
  if visits < 100 { 20 } else if visits < 1_000 { 10 } else { 3 }
}

// The fitting can give 87.5% as 0.8749999999999999, which is still a half, and so has to go up.
fn nearest_twentieths(share: F64) -> Int { nearest_whole(share * 20.0 + 1.0e-9) }

fn nearest_whole(number: F64) -> Int {
  number.round().to_int() else panic("it's at most a count of visits")
}
