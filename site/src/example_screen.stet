// The results of a survey that never ran, to show newcomers what they'll get. None of it is saved.
import ../../share/made_up_crowd { made_up_tally }
import ../../share/wording { Prompt, Question, Wording }
import ./layout { Shell }
import ./shorter_screen { ByLength, Chooser }
import ./walk_aways_screen { WalkAways }

// Each question, with the chance that it puts a visitor off.
const asked: List<(Prompt, F64)> = [
  ("Who did you come with today?", 0.01),
  ("How easy were the labels to read?", 0.02),
  ("Which object will you remember?", 0.04),
  ("What is your household's income?", 0.27),
  ("How much did you learn?", 0.02),
  ("Would you come back?", 0.01),
]

// What each position adds to that chance.
const tiring = 0.025

const questions =
  asked.map(((prompt, _)) => Question { id: prompt, wording: Wording { prompt, format: :written } })

const example =
  made_up_tally(6, 480, 7, (question, position) => { asked[question].1 + tiring * F64(position) })

view ExampleScreen() at "/example" in Shell {
  <title>"An example"</title>
  <hgroup>
    <h1>"An example"</h1>
    <p>"These visitors are made up. They dislike being asked about money, and they slowly tire."</p>
  </hgroup>
  <div class="report">
    <WalkAways questions={questions} tally={example} underway={0}/>
    <ByLength tally={example}/>
    <Chooser questions={questions} tally={example} may_draft={false}/>
  </div>
}
