// The helpers that more than one file of scenes uses. Any other stays beside its tests.
//
// `Server.FILE.NAME(…)` makes the call that the page would. A client's `send` sends it and returns
// the result, or fails as it would on the page. `post_call` returns the whole reply.
import calls { Edit, ExportCall, Seen }
import test_tabs { BrowserTab, css, open_blank_tab }
import time
import server/scenarios {
  Checkpoint, TestClient, anonymous, as_user, becomes_true, checkpoint, last_as_reply, wait,
}
import ../share/set_aside { Reason }
import ../share/stretch { Stretch }
import ../share/survey_details { Details, IdleSeconds }
import ../share/wording { Answer, ScaleEnds, Wording }
import ./account
import ./entries
import ./gallery { Turn }
import ./people
import ./questions
import ./reset
import ./roles { Role }
import ./surveys

// ## Staff

// The settings in `play` add an admin, who is `signed_in("admin")`.
pub fn signed_in(name: Str) -> TestClient {
  signing_in = Server.account.sign_in("{name}@example.com", "a-password")
  as_user(name).with_login(anonymous().post_call(signing_in))
}

// Returns someone whom the admin has invited, and their account's id.
pub fn invited(name: Str, role: Role = :curator) -> (TestClient, Text) {
  admin = signed_in("admin")
  expect accepts(link_from(admin, name, role))
  (signed_in(name), id_of(admin, name))
}

// Invites someone, and returns the code in their link.
pub fn link_from(sender: TestClient, name: Str, role: Role = :curator) -> Text {
  since = checkpoint()
  sender.send(Server.people.invite(name, "{name}@example.com", role))
  mailed_code(name, since)
}

// Returns the code at the end of the link that starts the newest mail to them.
pub fn mailed_code(name: Str, since: Checkpoint) -> Text {
  to_them: Text = "MAIL {name.lower_ascii()}@example.com"
  expect becomes_true(20s, () => not since.outgoing_calls(to_them).is_empty())
  link = copy last_as_reply(since.outgoing_calls(to_them)).body.lines()[0]
  Text(link.cut('#').1 else panic("the link has a code"))
}

// Returns false if the link is refused.
pub fn accepts(code: Str) -> Bool {
  reply = anonymous().post_call(Server.reset.set_password(code, "a-password"))
  expect reply.status() == 200 or reply.contains("bad-link")
  reply.status() == 200
}

pub fn id_of(staff: TestClient, name: Str) -> Text {
  everyone = staff.send(Server.people.list())
  copy (everyone.first_where(it => it.email == "{name}@example.com") else panic("not listed")).id
}

pub fn sign_in_by_form(tab: BrowserTab, name: Str, password: Str) {
  tab.type("Email", "{name}@example.com")
  tab.type("Password", password)
  tab.click("Sign in")
}

// Signs someone in on a device that's in this time zone.
pub fn tab_in(zone: Str, name: Str, address: Str) -> BrowserTab {
  tab = open_blank_tab(browser: "{name} in {zone}")
  tab.set_time_zone(zone)
  tab.visit(address)
  sign_in_by_form(tab, name, "a-password")
  tab
}

// ## Surveys

pub fn yes_or_no(prompt: Str) -> Wording { Wording { prompt, format: :choice("Yes\nNo") } }
pub fn in_writing(prompt: Str) -> Wording { Wording { prompt, format: :written } }
pub fn on_a_scale(prompt: Str) -> Wording { Wording { prompt, format: :scale(ScaleEnds {}) } }

// Adds a survey that has these questions, and returns its id.
fn drafted_asking(evaluator: TestClient, wordings: [Wording], title: Str = "Ice Age") -> Text {
  id = evaluator.send(Server.surveys.add(title))
  for asked in wordings { evaluator.send(Server.questions.add(id, asked)) }
  id
}

// The same, with a yes-or-no question for each prompt.
pub fn drafted(evaluator: TestClient, prompts: [Str], title: Str = "Ice Age") -> Text {
  drafted_asking(evaluator, prompts.map(yes_or_no), title: title)
}

pub fn open_now(evaluator: TestClient, id: Str) {
  evaluator.send(Server.surveys.open(Seen.of(evaluator.send(Server.surveys.one(id)))))
}

// Adds a survey that has these questions, opens it, and returns its id.
pub fn opened_asking(evaluator: TestClient, wordings: [Wording]) -> Text {
  id = drafted_asking(evaluator, wordings)
  open_now(evaluator, id)
  id
}

// The same, with a yes-or-no question for each prompt.
pub fn opened(evaluator: TestClient, prompts: [Str]) -> Text {
  opened_asking(evaluator, prompts.map(yes_or_no))
}

pub fn opened_with_each_kind(evaluator: TestClient) -> Text {
  who_with = Wording { prompt: "Who with?", format: :choice("Alone\nFamily\nFriends") }
  opened_asking(evaluator, [in_writing("Why?"), who_with, on_a_scale("How clear?")])
}

pub fn set_idle_seconds(evaluator: TestClient, id: Str, idle_seconds: IdleSeconds) {
  details = evaluator.send(Server.surveys.one(id)).details
  change = Edit.of(details, Details { ..details, idle_seconds })
  _ = evaluator.send(Server.surveys.set_details(id, change))
}

// ## Visitors

pub fn arrive(survey_id: Str) -> Turn { anonymous().send(Server.gallery.begin(survey_id)) }

pub fn say_yes(turn: Turn) -> ExportCall<Turn?> {
  Server.gallery.answer(turn.ticket, turn.position, :picked(0))
}

// Has a visitor give these answers, to whichever questions come, and then leave. Returns the
// questions that they were shown.
pub fn visit_saying(survey_id: Str, given: [Answer]) -> List<Text> {
  var turn = arrive(survey_id), shown: List<Text> = [turn.asked.prompt]
  for answer in given {
    answering = Server.gallery.answer(turn.ticket, turn.position, answer)
    turn = anonymous().send(answering) else return shown
    shown.push(turn.asked.prompt)
  }

  anonymous().send(Server.gallery.leave(turn.ticket))
  shown
}

// The same, for a visitor who says yes this many times.
pub fn visit_for(survey_id: Str, answer_count: Int) -> List<Text> {
  visit_saying(survey_id, List.filled(answer_count, Answer.picked(0)))
}

// A crowd has a hex digit for each visit in turn, which is how many questions it answers. So in
// "30c" the first visitor answers three, the second none and the third twelve.
pub fn add_crowd(survey_id: Str, crowd: Str) {
  for number, digit in crowd.bytes {
    _ = visit_for(survey_id, digit.to_digit(16) else panic("it's a digit"))

    // A survey takes 200 visits a minute.
    if number % 200 == 199 { wait(61s) }
  }
}

// ## Surveys that have had visitors

// Its questions are the first `size` letters.
pub fn after_crowd(evaluator: TestClient, size: Size, crowd: Str) -> Text {
  id = opened(evaluator, ["A", "B", "C", "D", "E", "F"][..size])
  add_crowd(id, crowd)
  id
}

// The survey asks "Why?", "Who with?" and "How clear?", and each visit begins one further on.
pub fn after_four_visits(evaluator: TestClient) -> Text {
  id = opened_with_each_kind(evaluator)
  _ = visit_saying(id, [:wrote("The café"), :picked(1), :picked(4)])
  _ = visit_saying(id, [:picked(1), :picked(1)])
  _ = visit_saying(id, [:picked(4), :wrote("=Tusks"), :picked(0)])
  _ = visit_saying(id, [])
  id
}

// Seven visitors come to a survey of three questions, and two of them finish:
//   A B C done   B left   C A left   A B left   B C A done   C A B left   A B left
pub fn after_seven_visits(evaluator: TestClient) -> Text {
  id = opened(evaluator, ["Age?", "Budget?", "Comfy?"])
  add_crowd(id, "3011321")
  id
}

// Five questions, and a visit each minute from 9:00 to 10:29. Of the first sixty, the odd ones
// leave on reaching C and the even ones finish. The other thirty leave without answering.
pub fn the_morning(evaluator: TestClient) -> Text {
  id = opened(evaluator, ["A", "B", "C", "D", "E"])
  for number in 0..90 {
    wait_until(at("09:00") + 1m * number)
    until_c = [2, 1, 0, 4, 3][number % 5]
    _ = visit_for(id, if number >= 60 { 0 } else if number % 2 == 0 { until_c } else { 5 })
  }

  id
}

// ## Times

// A scene starts just after 09:00 UTC, so these are times on the day after.
const day = "2027-03-02"

pub fn at(clock: Str, on: Str = day) -> Moment {
  time.parse("{on}T{clock}{if clock.size == 5 { ":00" } else { "" }}Z") else panic("it's a time")
}

pub fn between(from: Str, to: Str, on: Str = day) -> Stretch {
  Stretch { from: at(from, on: on), to: at(to, on: on) }
}

pub fn wait_until(moment: Moment) { wait(moment - Clock.now()) }

// ## Setting aside

// Each of these returns the entry's id. A visit goes by the number that staff know it by.
pub fn set_stretch_aside(evaluator: TestClient, id: Str, from: Str, to: Str, why: Reason) -> Text {
  evaluator.send(Server.entries.add(id, :stretch(between(from, to)), why))
}

pub fn set_visit_aside(
  evaluator: TestClient,
  id: Str,
  number: Int,
  why: Reason = "A test",
) -> Text {
  evaluator.send(Server.entries.add(id, :visit(number - 1), why))
}

// ## Reading the page

pub fn estimate_shown(tab: BrowserTab) -> List<Text> { tab.texts(css(".estimate > :is(b, p)")) }

pub fn narrow(tab: BrowserTab, from: Str, to: Str, on: Str = day) {
  tab.type("From", "{on}T{from}")
  tab.type("To", "{on}T{to}")
  tab.click("Narrow")
}

// The cells of one column of the visits, which count from 1.
pub fn column(tab: BrowserTab, place: Int) -> List<Text> {
  tab.texts(css(".visits tbody tr > :nth-child({place})"))
}

pub fn countdown(first: Int, last: Int) -> List<Text> {
  List.filled_by(first - last + 1, index => "{first - index}")
}
