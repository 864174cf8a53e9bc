// Says why visitors leave, when the rates differ by more than luck would explain.
//
// A bad question thins the crowd for the ones after it, so raw rates can mislead. Each question is
// therefore compared with the others at the same position, and each position with the others at the
// same question. That's a Cochran-Mantel-Haenszel test.
import ./tally { Rate, Tally }

pub const min_visits = 30

// A finding has to rest on this many walk-aways, and on a rate this many times the usual one.
const min_quits = 5
const min_ratio = 1.3

// The second position is only compared with the later ones if this many visitors got to them.
const min_past_second = 5

// How many standard deviations count as more than luck. That rises with the number of questions,
// since each gives luck another try. diagnosis.tests measures how often there's a false alarm.
fn question_bar(tally: Tally) -> F64 { 2.2 + 0.12 * F64(tally.size()) }
fn position_bar(tally: Tally) -> F64 { 2.2 + 0.05 * F64(tally.size()) }

// Where visitors leave at the `high` rate, against the `usual` one elsewhere.
pub data Finding { cause: Cause, high: Rate, usual: Rate }

// `length` has the first position of those that make up its high rate.
pub type Cause = question(Size) | length(Size) | first_screen | start

// Gives none while it's too early to say.
pub fn diagnose(tally: Tally) -> List<Finding>? {
  claim (result is none) == (tally.visits < 30)
  claim if result is some(findings) {
    every finding in findings { is_fair(tally, finding) }
  }

  // No version has fewer than two questions, so cutting can't keep those who left before the third.
  claim if result is some(findings) and findings.any(finding => finding.cause is :length(_)) {
    tally.size() > 2 and tally.by_position[2..].sum(rate => rate.quit) >= 5
  }

  // The start accounts for the first two positions, so the length is judged on the rest alone.
  claim if result is some(findings) and findings.any(finding => finding.cause == :start) {
    every finding in findings {
      finding.cause != :first_screen and if finding.cause is :length(turn) { turn > 2 }
    }
  }

  if tally.visits < min_visits { return none }

  var findings = question_findings(tally)
  early = start_finding(tally) else first_screen_finding(tally)

  // Those who leave early would hide any tiring among the rest, or pass for it.
  from: Size = match early?.cause {
    some(:start) => 2
    some(_) => 1
    none => 0
  }

  if length_finding(tally, from) is some(found) { findings.push(found) }
  if early is some(found) { findings.push(found) }
  findings
}

// The rate at all the positions after the second.
pub fn later_rate(tally: Tally) -> Rate { pooled(tally.by_position[2..]) }

// The rate at all the questions that aren't blamed. A finding's `usual` may include one that is.
pub fn unblamed_rate(tally: Tally, findings: [Finding]) -> Rate {
  var rates = List<Rate>()
  for question, rate in tally.by_question {
    if not findings.any(finding => finding.cause == :question(question)) { rates.push(rate) }
  }

  pooled(rates)
}

// Any cause but the first screen is only blamed on five walk-aways, at 1.3 times the usual rate.
// The rate that's given for a question, the first screen or the second position is its own.
spec fn is_fair(tally: Tally, finding: Finding) -> Bool {
  Finding { cause, high, usual } = finding
  stands_out = high.quit >= 5
    and usual.reached > 0
    and F64(high.quit) / F64(high.reached) >= F64(usual.quit) / F64(usual.reached) * 1.3
  match cause {
    :question(question) => stands_out and tally.by_question.get(question) == high
    :length(from) => stands_out and 0 < from < tally.size()
    :first_screen => tally.by_position.get(0) == high
    :start => stands_out and tally.by_position.get(1) == high
  }
}

// The worst question is left out of the next comparison, so that it can't make another look normal.
fn question_findings(tally: Tally) -> List<Finding> {
  claim every finding in result { is_fair(tally, finding) and finding.cause is :question(_) }

  var findings = List<Finding>(), rest = List.filled_by(tally.size(), question => question)
  while rest.size >= 2 {
    strata = List.filled_by(tally.size(), position => rest.map(it => tally.cells[it][position]))
    (worst, score) = standout(0, rest.size, suspect => excess(strata, at => at == suspect))
    question = rest.remove(worst)
    usual = pooled(rest.map(other => tally.by_question[other]))
    finding = Finding { cause: :question(question), high: tally.by_question[question], usual }
    if score < question_bar(tally) or not finding.matters() { break }
    findings.push(finding)
  }

  findings
}

// Compares the second position with the later ones, or with the first if too few got to those.
fn start_finding(tally: Tally) -> Finding? {
  claim if result is some(finding) { is_fair(tally, finding) and finding.cause == :start }

  has_later = tally.size() > 2 and tally.by_position[2].reached >= min_past_second
  (usual, score) = if has_later {
    (later_rate(tally), excess(tally.cells.map(row => row[1..].list()), at => at == 0))
  } else {
    (tally.by_position[0], excess(tally.cells.map(row => row[..2].list()), at => at == 1))
  }

  finding = Finding { cause: :start, high: tally.by_position[1], usual }
  if score >= position_bar(tally) and finding.matters() { finding } else { none }
}

// Later positions may be high again from tiring, so the first is compared with just the second.
fn first_screen_finding(tally: Tally) -> Finding? {
  finding = Finding {
    cause: :first_screen,
    high: tally.by_position[0],
    usual: tally.by_position[1],
  }

  score = excess(tally.cells.map(row => row[..2].list()), position => position == 0)

  // If nearly everyone leaves at once, too few get further for any comparison.
  always_loses_most = tally.cells.all(row => row[0].quit * 3 > row[0].reached * 2)
  if always_loses_most or (score >= position_bar(tally) and finding.matters()) {
    finding
  } else {
    none
  }
}

// Looks for the position from which visitors most clearly leave faster than they did before it.
fn length_finding(tally: Tally, from: Size) -> Finding? {
  claim if result is some(finding) { is_fair(tally, finding) }
  claim if result is some(finding) { finding.cause is :length(turn) and turn > from }
  claim if result is not none { tally.by_position[2..].sum(rate => rate.quit) >= 5 }

  // A rise may begin at the second position, but can't rest on those who left there.
  if from + 1 >= tally.size() or later_rate(tally).quit < min_quits { return none }
  strata = tally.cells.map(row => row[from..].list())
  (turn, score) =
    standout(from + 1, tally.size(), split => excess(strata, at => from + at >= split))
  rates = tally.by_position
  finding = Finding {
    cause: :length(turn),
    high: pooled(rates[turn..]),
    usual: pooled(rates[from..turn]),
  }

  if score >= position_bar(tally) and finding.matters() { finding } else { none }
}

// The candidate in `low..high` that has the highest score, and that score.
fn standout(low: Size, high: Size, score_of: fn(Size) -> F64) -> (Size, F64) {
  claim if low < high { low <= result.0 < high }

  var best = (low, score_of(low))
  for candidate in low + 1..high {
    score = score_of(candidate)
    if score > best.1 { best = (candidate, score) }
  }

  best
}

fn Finding.matters(self) -> Bool {
  high = @high.fraction() else return false
  usual = @usual.fraction() else return false
  @high.quit >= min_quits and high >= usual * min_ratio
}

fn pooled(rates: [Rate]) -> Rate {
  Rate { reached: rates.sum(rate => rate.reached), quit: rates.sum(rate => rate.quit) }
}

// By how many standard deviations the suspect rates have more than their share of the walk-aways,
// if each stratum's were spread evenly over those who reached it.
fn excess(strata: [List<Rate>], is_suspect: fn(Size) -> Bool) -> F64 {
  var surplus = 0.0, variance = 0.0
  for stratum in strata {
    all = pooled(stratum)
    if all.reached < 2 { continue }
    var suspect_rates = List<Rate>()
    for at, rate in stratum {
      if is_suspect(at) { suspect_rates.push(rate) }
    }

    suspects = pooled(suspect_rates)
    (reached, quit) = (F64(all.reached), F64(all.quit))
    share = F64(suspects.reached) / reached
    surplus += F64(suspects.quit) - share * quit
    variance += share * (1.0 - share) * quit * (reached - quit) / (reached - 1.0)
  }

  // Half a visitor is taken off, or small counts would look more telling than they are.
  if variance > 0.0 { (surplus - 0.5) / variance.sqrt() } else { 0.0 }
}
