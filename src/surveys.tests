import test_tabs { css }
import server/scenarios { TestClient }
import ./main { play }
import ./people { invited }

with scenarios, test_tabs

pub fn prompts_of(reader: TestClient, id: Str) -> List<Text> {
  reader.send(Server.surveys.one(id)).questions.map(question => Text(question.wording.prompt))
}

test "an evaluator adds surveys, and a curator can only read the list" {
  play(() => {
    ((eve, _), (cy, _)) = (invited("eve", :evaluator), invited("cy"))
    tab = eve.open_tab("/")
    expect tab.is_visible("No surveys yet")
    for title in ["Ice Age", "Ceramics"] {
      tab.visit("/")
      tab.click("New survey")
      tab.type("Title", title)
      tab.click("Create")
    }

    curator = cy.open_tab("/")
    expect curator.texts(css(".survey-card h2")) == ["Ceramics", "Ice Age"]
    expect not curator.is_visible("New survey")
    expect cy.send(Server.surveys.add("Mine")) fails e and e.kind is :forbidden
  })
}

test "an evaluator changes a draft's settings, and then deletes it" {
  play(() => {
    (eve, _) = invited("eve", :evaluator)
    id = eve.send(Server.surveys.add("Ice Age"))
    tab = eve.open_tab("/surveys/{id}/setup")
    tab.type("Seconds until a visit expires", "5")
    tab.click("Save settings")
    expect tab.is_visible("Choose from 30 to 600 seconds.")
    tab.type("Seconds until a visit expires", "90")
    tab.click("Save settings")
    expect eve.send(Server.surveys.one(id)).details.idle_seconds == 90

    tab.click("Delete this draft")
    tab.click("Delete")
    expect tab.address() == "/" and tab.is_visible("No surveys yet")
  })
}
