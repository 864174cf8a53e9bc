import test_tabs { css }
import server/scenarios { becomes_true, wait }
import ./entries
import ./helpers {
  after_four_visits, in_writing, invited, opened_asking, opened_with_each_kind, set_visit_aside,
  signed_in, visit_saying, yes_or_no,
}
import ./main { play }
import ./results

with scenarios, test_tabs

test "a curator reads each question's answers, whichever position it came at" {
  play(() => {
    admin = signed_in("admin")
    id = after_four_visits(admin)
    _ = visit_saying(opened_with_each_kind(admin), [:wrote("Another survey"), :picked(2)])
    tab = invited("cy").0.open_tab("/surveys/{id}/answers")
    expect tab.texts(css(".question small"))
      == ["2 answers", "3 answers", "3 answers, averaging 4.0"]
    expect tab.texts(css(".picks dt"))
      == ["Alone", "Family", "Friends", "1 · Not at all", "2", "3", "4", "5 · Very much"]
    expect tab.texts(css(".picks .count")) == ["1", "2", "0", "0", "1", "0", "0", "2"]
    expect tab.texts(css(".picks b")) == ["33%", "67%", "0%", "0%", "33%", "0%", "0%", "67%"]
    expect tab.texts(css(".comment")) == ["=Tusks", "The café"]
    tab.type("Search these answers", "cafe")
    expect becomes_true(5s, () => tab.texts(css(".comment")) == ["The café"])
    expect not tab.is_visible("Remove The café")
  })
}

test "only an evaluator removes an answer, and that leaves the rates alone" {
  play(() => {
    ((eve, _), (cy, _)) = (invited("eve", :evaluator), invited("cy"))
    id = after_four_visits(eve)
    rates = eve.send(Server.results.of_survey(id))
    expect cy.send(Server.answers.remove(id, 0, 0)) fails e and e.kind is :forbidden
    expect eve.send(Server.answers.remove(id, each(1, 9, -1), 0)) fails e
      and e.message == "Only a written answer can be removed."

    tab = eve.open_tab("/surveys/{id}/answers")
    tab.click("Remove The café")
    tab.click(css("dialog button", text: "Remove"))
    expect tab.texts(css(".comment")) == ["=Tusks"]
    expect eve.send(Server.results.of_survey(id)) == rates
  })
}

test "a written answer that's set aside is hidden until asked for, and stays removed" {
  play(() => {
    admin = signed_in("admin")
    id = opened_asking(admin, [in_writing("A"), yes_or_no("B")])
    _ = visit_saying(id, [:wrote("Lovely"), :picked(0)])
    _ = visit_saying(id, [:picked(1), :wrote("rude word")])
    _ = visit_saying(id, [:wrote("Too dark"), :picked(0)])
    tab = admin.open_tab("/surveys/{id}/answers")
    entry = set_visit_aside(admin, id, 2)
    expect becomes_true(5s, () => tab.texts(css(".comment")) == ["Too dark", "Lovely"])
    expect tab.attribute(css(".set-aside a", text: "1 visit set aside"), "href")
      == "/surveys/{id}/visits"
    tab.type("Search these answers", "rude")
    expect becomes_true(5s, () => tab.texts(css(".comment")) == [])
    expect tab.texts(css(".question small, .count")) == ["2 answers", "2 answers", "2", "0"]

    tab.click("Show those set aside")
    expect tab.texts(css("tbody :is(.badge, .comment)")) == ["rude word", "Set aside"]
    expect tab.texts(css(".question small, .count")) == ["2 answers", "2 answers", "2", "0"]
    tab.click("Remove rude word")
    tab.click(css("dialog button", text: "Remove"))
    tab.type("Search these answers", "")
    wait(5s)
    expect tab.texts(css("tbody :is(.badge, .comment)")) == ["Too dark", "Lovely"]

    admin.send(Server.entries.undo(id, entry))
    wait(5s)
    expect tab.texts(css(".question small, .count")) == ["2 answers", "3 answers", "2", "1"]
    expect tab.texts(css(".comment")) == ["Too dark", "Lovely"]
    expect not tab.has_text(css("main"), "set aside")
    tab.visit("/")
    expect tab.is_visible("3 of 3 finished")
  })
}

test "when every answer is set aside, they can still be read and downloaded" {
  play(() => {
    admin = signed_in("admin")
    id = opened_with_each_kind(admin)
    tab = admin.open_tab("/surveys/{id}/answers")
    expect tab.is_visible("No answers yet")
    _ = visit_saying(id, [:wrote("The café"), :picked(1), :picked(4)])
    _ = set_visit_aside(admin, id, 1)
    expect becomes_true(5s, () => tab.is_visible("1 visit set aside"))
    expect not tab.is_visible("No answers yet") and tab.is_visible("Download CSV")
    expect tab.is_visible("No answers to this question count.")
    expect tab.texts(css(".question small")) == ["0 answers", "0 answers", "0 answers"]
    tab.click("Show those set aside")
    expect tab.texts(css(".comment")) == ["The café"]
  })
}
