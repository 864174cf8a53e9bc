import test_tabs { BrowserTab, css }
import server/scenarios { TestClient }
import ./helpers { drafted, invited, yes_or_no }
import ./main { play }
import ./surveys

with scenarios

fn prompts_of(reader: TestClient, id: Str) -> List<Text> {
  reader.send(Server.surveys.one(id)).questions.map(question => Text(question.wording.prompt))
}

test "questions are added, moved, reworded and removed" {
  play(() => {
    (eve, _) = invited("eve", :evaluator)
    id = drafted(eve, ["A?", "B?", "C?"])
    [a, b, c] = eve.send(Server.surveys.one(id)).questions else panic("it has three")
    eve.send(Server.questions.move(id, c.id, some(b.id)))
    expect prompts_of(eve, id) == ["A?", "C?", "B?"]
    eve.send(Server.questions.move(id, a.id, none))
    expect prompts_of(eve, id) == ["C?", "B?", "A?"]
    _ = eve.send(Server.questions.reword(id, b.id, Edit.of(b.wording, yes_or_no("D?"))))
    eve.send(Server.questions.remove(id, Seen.of(c)))
    expect prompts_of(eve, id) == ["D?", "A?"]
  })
}

test "a screen that's out of date can't undo another evaluator's work" {
  play(() => {
    ((eve, _), (flo, _)) = (invited("eve", :evaluator), invited("flo", :evaluator))
    id = drafted(eve, ["A?", "B?"])
    [a, b] = eve.send(Server.surveys.one(id)).questions else panic("it has two")
    _ = flo.send(Server.questions.reword(id, a.id, Edit.of(a.wording, yes_or_no("Flo's?"))))
    flo.send(Server.questions.remove(id, Seen.of(b)))

    rewording = Server.questions.reword(id, a.id, Edit.of(a.wording, yes_or_no("Eve's?")))
    expect eve.send(rewording) fails e and e.code == "changed_elsewhere"
    expect eve.send(Server.questions.remove(id, Seen.of(a))) fails e
      and e.code == "changed_elsewhere"
    expect eve.send(Server.questions.move(id, a.id, some(b.id))) fails e
      and e.message == "That question has been removed."
    expect prompts_of(eve, id) == ["Flo's?"]
  })
}

test "a thirteenth question is refused" {
  play(() => {
    (eve, _) = invited("eve", :evaluator)
    id = drafted(eve, ["Again?"; 12])
    expect eve.send(Server.questions.add(id, yes_or_no("More?"))) fails e
      and e.message == "A survey can have at most 12 questions."
  })
}

// ## Through the page

fn begin_question(tab: BrowserTab, prompt: Str, format: Str) {
  tab.click("Add a question")
  tab.type("Question", prompt)
  tab.type("Visitors answer by", format)
}

test "an evaluator writes a question of each kind, and a curator reads them" with test_tabs {
  play(() => {
    ((eve, _), (cy, _)) = (invited("eve", :evaluator), invited("cy"))
    address = "/surveys/{drafted(eve, [])}/setup"
    tab = eve.open_tab(address)
    begin_question(tab, "Who with?", "choice")
    tab.type("Choices, one on each line", "Alone")
    tab.click("Save question")
    expect tab.has_text(css("dialog"), "Give 2 to 8 different choices")
    tab.type("Choices, one on each line", "Alone\n\n Family ")
    tab.click("Save question")
    begin_question(tab, "How clear?", "scale")
    tab.type("5 means", "Crystal")
    tab.click("Save question")
    begin_question(tab, "Why?", "written")
    tab.click("Save question")

    curator = cy.open_tab(address)
    expect curator.texts(css(".question strong")) == ["Who with?", "How clear?", "Why?"]
    expect curator.texts(css(".question small"))
      == ["Alone · Family", "1 (Not at all) to 5 (Crystal)", "A written answer"]
    for button in ["Add a question", "Edit Why?", "Save settings", "Delete this draft"] {
      expect tab.is_visible(button) and not curator.is_visible(button)
    }
  })
}

test "an evaluator edits, moves and removes questions" with test_tabs {
  play(() => {
    (eve, _) = invited("eve", :evaluator)
    id = drafted(eve, ["A?", "B?", "C?"])
    tab = eve.open_tab("/surveys/{id}/setup")
    tab.click("Edit A?")
    tab.type("Question", "D?")
    tab.click("Save question")
    tab.click("Remove B?")
    tab.click("Remove")
    tab.focus("Move D?")
    for key in ["space", "down", "space"] { tab.press(key) }
    expect tab.texts(css(".question strong")) == ["C?", "D?"]
    expect prompts_of(eve, id) == ["C?", "D?"]
  })
}
