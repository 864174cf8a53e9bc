import server/scenarios { TestClient }
import ./main { play }
import ./people { invited }
import ./surveys { prompts_of }

with scenarios

pub fn yes_or_no(prompt: Str) -> Wording { Wording { prompt, format: :choice("Yes\nNo") } }

// Adds a survey that has a yes-or-no question for each prompt, and returns its id.
pub fn drafted(evaluator: TestClient, prompts: [Str], title: Str = "Ice Age") -> Text {
  id = evaluator.send(Server.surveys.add(title))
  for prompt in prompts { evaluator.send(Server.questions.add(id, yes_or_no(prompt))) }
  id
}

test "questions are added, moved, reworded and removed" {
  play(() => {
    (eve, _) = invited("eve", :evaluator)
    id = drafted(eve, ["A?", "B?", "C?"])
    [a, b, c] = eve.send(Server.surveys.one(id)).questions else panic("it has three")
    eve.send(Server.questions.move(id, c.id, some(b.id)))
    expect prompts_of(eve, id) == ["A?", "C?", "B?"]
    eve.send(Server.questions.move(id, a.id, none))
    expect prompts_of(eve, id) == ["C?", "B?", "A?"]
    _ = eve.send(Server.questions.reword(id, b.id, Edit.of(b.wording, yes_or_no("D?"))))
    eve.send(Server.questions.remove(id, Seen.of(c)))
    expect prompts_of(eve, id) == ["D?", "A?"]
  })
}

test "a screen that's out of date can't undo another evaluator's work" {
  play(() => {
    ((eve, _), (flo, _)) = (invited("eve", :evaluator), invited("flo", :evaluator))
    id = drafted(eve, ["A?", "B?"])
    [a, b] = eve.send(Server.surveys.one(id)).questions else panic("it has two")
    _ = flo.send(Server.questions.reword(id, a.id, Edit.of(a.wording, yes_or_no("Flo's?"))))
    flo.send(Server.questions.remove(id, Seen.of(b)))

    rewording = Server.questions.reword(id, a.id, Edit.of(a.wording, yes_or_no("Eve's?")))
    expect eve.send(rewording) fails e and e.code == "changed_elsewhere"
    expect eve.send(Server.questions.remove(id, Seen.of(a))) fails e
      and e.code == "changed_elsewhere"
    expect eve.send(Server.questions.move(id, a.id, some(b.id))) fails e
      and e.message == "That question has been removed."
    expect prompts_of(eve, id) == ["Flo's?"]
  })
}

test "a thirteenth question is refused" {
  play(() => {
    (eve, _) = invited("eve", :evaluator)
    id = drafted(eve, ["Again?"; 12])
    expect eve.send(Server.questions.add(id, yes_or_no("More?"))) fails e
      and e.message == "A survey can have at most 12 questions."
  })
}
