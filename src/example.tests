// The Example screen, whose visitors are made up.
import test_tabs { css }
import server/scenarios
import ./helpers { estimate_shown, invited }
import ./main { play }

with scenarios, test_tabs

test "the example finds the reasons that its visitors were given" {
  play(() => {
    tab = invited("cy").0.open_tab("/")
    tab.click("See an example")
    expect tab.texts(css(".verdict h2")) == ["It's question D, and the length"]
  })
}

test "the example opens with a rounded estimate and its margin" {
  play(() => {
    expect estimate_shown(invited("cy").0.open_tab("/example")) == [
      "About 70%",
      "would finish, against 43% now. That's about 336 of the 480 so far.",
      "Give or take 10 percentage points.",
    ]
  })
}
