// Says why visitors leave, when the rates differ by more than luck would explain.
//
// A bad question thins the crowd for the ones after it, so raw rates can mislead. Each question is
// therefore compared with the others at the same position, and each position with the others at the
// same question. That's a Cochran-Mantel-Haenszel test.
import ./tally { Rate, Tally }

pub const min_visits = 30

// A finding has to rest on this many walk-aways, and on a rate this many times the usual one.
const min_quits = 5
const min_ratio = 1.3

// How many standard deviations count as more than luck. Each question gets a chance to stand out,
// so their bar rises with their number. diagnosis.tests measures how often these give a false
// alarm.
const position_bar = 2.2

fn question_bar(question_count: Int) -> F64 { 2.2 + 0.12 * F64(question_count) }

// Where visitors leave at the `high` rate, against the `usual` one elsewhere.
pub data Finding { cause: Cause, high: Rate, usual: Rate }

// `length` has the first position of those that make up its high rate.
pub type Cause = question(Size) | length(Size) | first_screen

// Gives none while it's too early to say.
pub fn diagnose(tally: Tally) -> List<Finding>? {
  if tally.visits < min_visits { return none }

  var findings = question_findings(tally)
  at_once = first_screen_finding(tally)

  // Those who only came to look would hide any tiring among the rest.
  if length_finding(tally, from: if at_once is none { 0 } else { 1 }) is some(found) {
    findings.push(found)
  }

  if at_once is some(found) { findings.push(found) }
  findings
}

// The worst question is set aside each time, so that it can't make a second one look normal.
fn question_findings(tally: Tally) -> List<Finding> {
  var findings = List<Finding>(), rest = List.filled_by(tally.size(), question => question)
  while rest.size >= 2 {
    strata = List.filled_by(tally.size(), position => rest.map(it => tally.cells[it][position]))
    scores = List.filled_by(rest.size, suspect => excess(strata, at => Int(at == suspect)))
    var worst = 0
    for at, score in scores {
      if score > scores[worst] { worst = at }
    }

    question = rest.remove(worst)
    usual = pooled(rest.map(other => tally.by_question[other]))
    finding = Finding { cause: :question(question), high: tally.by_question[question], usual }
    if scores[worst] < question_bar(tally.size()) or not finding.matters() { break }
    findings.push(finding)
  }

  findings
}

// Later positions may be high again from tiring, so the first is compared with just the second.
fn first_screen_finding(tally: Tally) -> Finding? {
  finding = Finding {
    cause: :first_screen,
    high: tally.by_position[0],
    usual: tally.by_position[1],
  }

  score = excess(tally.cells.map(row => row[..2].list()), position => Int(position == 0))
  if score >= position_bar and finding.matters() { finding } else { none }
}

fn length_finding(tally: Tally, from: Size = 0) -> Finding? {
  (rates, middle) = (tally.by_position, (from + tally.size()) / 2)
  finding = Finding {
    cause: :length(middle),
    high: pooled(rates[middle..]),
    usual: pooled(rates[from..middle]),
  }

  score = excess(tally.cells.map(row => row[from..].list()), position => position)
  if score >= position_bar and finding.matters() { finding } else { none }
}

fn Finding.matters(self) -> Bool {
  high = @high.fraction() else return false
  usual = @usual.fraction() else return false
  @high.quit >= min_quits and high >= usual * min_ratio
}

fn pooled(rates: [Rate]) -> Rate {
  Rate { reached: rates.sum(rate => rate.reached), quit: rates.sum(rate => rate.quit) }
}

// By how many standard deviations the walk-aways lean toward the rates that have more `weight`,
// compared with spreading each stratum's walk-aways evenly over those who reached it.
fn excess(strata: [List<Rate>], weight: fn(Size) -> Int) -> F64 {
  var surplus = 0.0, variance = 0.0
  for stratum in strata {
    all = pooled(stratum)
    if all.reached < 2 { continue }
    (reached, quit) = (F64(all.reached), F64(all.quit))
    var mean = 0.0, spread = 0.0
    for at, rate in stratum { mean += F64(weight(at) * rate.reached) / reached }
    for at, rate in stratum {
      offset = F64(weight(at)) - mean
      surplus += offset * F64(rate.quit)
      spread += offset * offset * F64(rate.reached) / reached
    }

    variance += spread * quit * (reached - quit) / (reached - 1.0)
  }

  // Half a visitor is taken off, or small counts would look more telling than they are.
  if variance > 0.0 { (surplus - 0.5) / variance.sqrt() } else { 0.0 }
}
