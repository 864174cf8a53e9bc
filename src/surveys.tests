import test_tabs { css }
import server/scenarios
import ./helpers { drafted, invited, open_now, yes_or_no }
import ./main { play }
import ./questions

with scenarios, test_tabs

test "an evaluator adds surveys, and a curator can only read the list" {
  play(() => {
    ((eve, _), (cy, _)) = (invited("eve", :evaluator), invited("cy"))
    tab = eve.open_tab("/")
    expect tab.is_visible("No surveys yet")
    for title in ["Ice Age", "Ceramics"] {
      tab.visit("/")
      tab.click("New survey")
      tab.type("Title", title)
      tab.click("Create")
    }

    curator = cy.open_tab("/")
    expect curator.texts(css(".survey-card h2")) == ["Ceramics", "Ice Age"]
    expect not curator.is_visible("New survey")
    expect cy.send(Server.surveys.add("Mine")) fails e and e.kind is :forbidden
  })
}

test "an evaluator changes a draft's settings, and then deletes it" {
  play(() => {
    (eve, _) = invited("eve", :evaluator)
    id = eve.send(Server.surveys.add("Ice Age"))
    tab = eve.open_tab("/surveys/{id}/setup")
    tab.type("Seconds until a visit expires", "5")
    tab.click("Save settings")
    expect tab.is_visible("Choose from 30 to 600 seconds.")
    tab.type("Seconds until a visit expires", "90")
    tab.click("Save settings")
    expect eve.send(Server.surveys.one(id)).details.idle_seconds == 90

    tab.click("Delete this draft")
    tab.click("Delete")
    expect tab.address() == "/" and tab.is_visible("No surveys yet")
  })
}

test "a survey opens once it has two questions, which are then locked" {
  play(() => {
    ((eve, _), (cy, _)) = (invited("eve", :evaluator), invited("cy"))
    id = drafted(eve, ["A?"])
    tab = eve.open_tab("/surveys/{id}/setup")
    tab.click("Open to visitors")
    expect tab.has_text(css("body"), "Add at least 2 questions first")
    eve.send(Server.questions.add(id, yes_or_no("B?")))
    expect open_now(cy, id) fails e and e.kind is :forbidden
    tab.reload()
    expect tab.is_visible("Add a question")
    tab.click("Open to visitors")
    expect tab.texts(css(".stage")) == ["Open"] and not tab.is_visible("Add a question")
    expect eve.send(Server.questions.add(id, yes_or_no("C?"))) fails e
      and e.message.contains("locked")
    expect cy.send(Server.surveys.close(id)) fails e and e.kind is :forbidden

    // Nobody has visited, so a slip can still be put right.
    tab.click("Close to visitors")
    expect tab.texts(css(".stage")) == ["Draft"] and tab.is_visible("Add a question")
  })
}

test "a survey isn't opened or deleted if it has changed since the evaluator saw it" {
  play(() => {
    (eve, _) = invited("eve", :evaluator)
    id = drafted(eve, ["A?", "B?"])
    seen = Seen.of(eve.send(Server.surveys.one(id)))
    eve.send(Server.questions.add(id, yes_or_no("C?")))
    expect eve.send(Server.surveys.open(seen)) fails e and e.code == "changed_elsewhere"
    expect eve.send(Server.surveys.delete(seen)) fails e and e.code == "changed_elsewhere"
  })
}

test "a copy of an open survey is a draft with the same questions" {
  play(() => {
    (eve, _) = invited("eve", :evaluator)
    id = drafted(eve, ["A?", "B?"])
    open_now(eve, id)
    tab = eve.open_tab("/surveys/{id}/setup")
    tab.click("Make a copy")
    expect tab.texts(css("h1")) == ["Ice Age (copy)"] and tab.texts(css(".stage")) == ["Draft"]
    expect tab.texts(css(".question strong")) == ["A?", "B?"]
  })
}

test "a copy keeps the title as it is if there's no room to add to it" {
  play(() => {
    (eve, _) = invited("eve", :evaluator)
    (size, ending) = each((73, " (copy)"), (74, ""))
    title = "é".repeat(size)
    tab = eve.open_tab("/surveys/{drafted(eve, ["A?", "B?"], title: title)}/setup")
    original = tab.address()
    tab.click("Make a copy")
    expect tab.address() != original and tab.texts(css("h1")) == [title + ending]
  })
}
