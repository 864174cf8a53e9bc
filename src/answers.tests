import test_tabs { css }
import server/scenarios { TestClient, anonymous, becomes_true }
import ../share/wording { Answer, Comment }
import ./account { signed_in }
import ./gallery { arrive }
import ./kiosk { opened_with_each_kind }
import ./main { play }
import ./people { invited }
import ./results

with scenarios, test_tabs

// Has a visitor give these answers, to whichever questions come, and then leave.
pub fn visit_saying(survey_id: Str, given: [Answer]) {
  var turn = arrive(survey_id)
  for answer in given {
    turn = anonymous().send(Server.gallery.answer(turn.ticket, turn.position, answer)) else return
  }

  anonymous().send(Server.gallery.leave(turn.ticket))
}

// The survey asks "Why?", "Who with?" and "How clear?", and each visit begins one further on.
pub fn after_four_visits(evaluator: TestClient) -> Text {
  id = opened_with_each_kind(evaluator)
  visit_saying(id, [:wrote("The café"), :picked(1), :picked(4)])
  visit_saying(id, [:picked(1), :picked(1)])
  visit_saying(id, [:picked(4), :wrote("=Tusks"), :picked(0)])
  visit_saying(id, [])
  id
}

test "a curator reads each question's answers, whichever position it came at" {
  play(() => {
    admin = signed_in("admin")
    id = after_four_visits(admin)
    visit_saying(opened_with_each_kind(admin), [:wrote("Another survey"), :picked(2)])
    tab = invited("cy").0.open_tab("/surveys/{id}/answers")
    expect tab.texts(css(".question small"))
      == ["2 answers", "3 answers", "3 answers, averaging 4.0"]
    expect tab.texts(css(".picks dt"))
      == ["Alone", "Family", "Friends", "1 · Not at all", "2", "3", "4", "5 · Very much"]
    expect tab.texts(css(".picks .count")) == ["1", "2", "0", "0", "1", "0", "0", "2"]
    expect tab.texts(css(".picks b")) == ["33%", "67%", "0%", "0%", "33%", "0%", "0%", "67%"]
    expect tab.texts(css(".comment")) == ["=Tusks", "The café"]
    tab.type("Search these answers", "cafe")
    expect becomes_true(5s, () => tab.texts(css(".comment")) == ["The café"])
    expect not tab.is_visible("Remove The café")
  })
}

test "only an evaluator removes an answer, and that leaves the rates alone" {
  play(() => {
    ((eve, _), (cy, _)) = (invited("eve", :evaluator), invited("cy"))
    id = after_four_visits(eve)
    rates = eve.send(Server.results.of_survey(id))
    expect cy.send(Server.answers.remove(id, 0, 0)) fails e and e.kind is :forbidden
    expect eve.send(Server.answers.remove(id, each(1, 9, -1), 0)) fails e
      and e.message == "Only a written answer can be removed."

    tab = eve.open_tab("/surveys/{id}/answers")
    tab.click("Remove The café")
    tab.click(css("dialog button", text: "Remove"))
    expect tab.texts(css(".comment")) == ["=Tusks"]
    expect eve.send(Server.results.of_survey(id)) == rates
  })
}
