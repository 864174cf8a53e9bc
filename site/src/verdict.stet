// The diagnosis, in a curator's words.
import locale
import ../../share/diagnosis { diagnose, Finding, later_rate, min_visits, unblamed_rate }
import ../../share/tally { Rate, Tally }
import ../../share/wording { letter, Question }
import ./charts { ordinal, percent }
import ./set_aside_note { visits_so_far }

pub fn headline(tally: Tally) -> Text {
  findings = diagnose(tally) else return "Too early to say"
  var letters = List<Text>(), reasons = List<Text>()
  for finding in findings {
    match finding.cause {
      :question(index) => letters.push(letter(index))
      :length(_) => reasons.push("the length")
      :first_screen => reasons.push("the first screen")
      :start => reasons.push("the start")
    }
  }

  if not letters.is_empty() {
    noun = if letters.size == 1 { "question" } else { "questions" }
    reasons.insert(0, "{noun} {locale.list(letters.sorted())}")
  }

  if not reasons.is_empty() { return "It's {reasons.join(", and ")}" }
  if tally.finished * 10 >= tally.visits * 9 {
    "Nearly everyone finishes"
  } else {
    "No one cause stands out"
  }
}

pub view Verdict(questions: [Question], tally: Tally, set_aside: Int) {
  live findings = diagnose(tally)

  <div class="verdict">
    <p class="eyebrow">"Why visitors walk away"</p>
    <h2>{headline(tally)}</h2>
    if @findings is not some(findings) {
      <p>
        "It takes at least {min_visits} visits to tell a pattern from luck. {visits_so_far(tally.visits, set_aside)}"
      </p>
      <progress aria-label="Visits so far" value={tally.visits} max={min_visits}></progress>
    } else if findings.is_empty() {
      <p>
        "No one question stands out from the rest, and quitting doesn't clearly rise with the length. More visits may yet show a cause."
      </p>
    } else {
      others = unblamed_rate(tally, findings)
      <ul>
        for index, finding in findings key index {
          <li>{evidence(finding, questions, tally, others)}</li>
        }
      </ul>
    }
  </div>
}

fn evidence(finding: Finding, questions: [Question], tally: Tally, others: Rate) -> Text {
  (high, usual) = (percent(finding.high.fraction()), percent(finding.usual.fraction()))
  match finding.cause {
    :question(index) => {
      "Question {letter(index)}, “{questions[index].wording.prompt}”, loses {high} of those who reach it. The others lose {percent(others.fraction())}."
    }
    :length(from) => {
      "Visitors tire. From the {ordinal(from)} position on, the quitting rate is {high}, up from {usual}."
    }
    :first_screen => {
      "{high} leave at their first question, without answering anything."
    }
    :start => {
      first = percent(tally.by_position[0].fraction())
      early = "Visitors leave early: {first} at their first question, and {high} of the rest at their second."
      later = later_rate(tally).fraction() else return early
      "{early} Later positions lose {percent(later)}."
    }
  }
}
