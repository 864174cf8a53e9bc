// The gallery's page, as visitors use it.
import test_server { every_time }
import test_tabs { BrowserTab, css, open_tab, TabStorageArea }
import server/scenarios { anonymous, becomes_true, wait }
import ./gallery
import ./helpers { in_writing, open_now, opened, opened_asking, opened_with_each_kind, signed_in }
import ./main { play }
import ./surveys
import ./answers
import ./results

with scenarios, test_tabs

fn kiosk(id: Str) -> BrowserTab { open_tab("/gallery/{id}", browser: "kiosk") }

fn heading(tab: BrowserTab) -> Text { tab.texts(css("h1")).join(" / ") }

test "a visitor answers one question at a time, and the next begins further on" {
  play(() => {
    admin = signed_in("admin")
    id = opened_with_each_kind(admin)
    tab = kiosk(id)
    tab.click("Start")
    expect heading(tab) == "Why?" and tab.is_visible("Question 1 of 3") and tab.is_disabled("Next")
    tab.type("Your answer", "Mammoths")
    tab.click("Next")
    expect heading(tab) == "Who with?" and tab.is_visible("Question 2 of 3")
    tab.click("Family")
    expect heading(tab) == "How clear?"
      and tab.texts(css(".scale-ends span")) == ["Not at all", "Very much"]
    tab.click("4")
    expect heading(tab) == "Thank you"

    wait(8s)
    tab.click("Start")
    expect heading(tab) == "Who with?" and tab.is_visible("Question 1 of 3")
    tab.click("Alone")
    tab.click("1")
    expect heading(tab) == "Why?" and tab.value("Your answer") == ""
    expect admin.send(Server.answers.summaries(id)).map(summary => summary.picks)
      == [[], [1, 1, 0], [1, 0, 0, 1, 0]]
  })
}

test "what's written for one question isn't stored on the device, or left for the next" {
  play(() => {
    tab = kiosk(opened_asking(signed_in("admin"), [in_writing("Why?"), in_writing("How?")]))
    tab.click("Start")
    expect tab.attribute("Your answer", "data-never-store") is not none
    tab.type("Your answer", "Mammoths")
    tab.click("Next")
    expect heading(tab) == "How?" and tab.value("Your answer") == ""
  })
}

test "a visit that's left alone gets a warning, and then clears itself" {
  play(() => {
    tab = kiosk(opened_with_each_kind(signed_in("admin")))
    tab.click("Start")
    wait(44s)
    expect not tab.is_visible("Still there?")
    wait(6s)
    expect tab.is_visible("Still there?")
    tab.click("Yes, keep going")
    wait(40s)
    expect heading(tab) == "Why?"
    wait(21s)
    expect heading(tab) == "That survey timed out"
    wait(8s)
    expect heading(tab) == "Ice Age"
  })
}

test "a visitor whose first question was slow to come has their full time, and then a warning" {
  play(() => {
    tab = kiosk(opened_with_each_kind(signed_in("admin")))
    tab.set_network(:lost_reply(every_time), only: "/_calls/")
    tab.click("Start")
    wait(20s)
    tab.set_network(:ok)
    expect becomes_true(10s, () => is_asking(tab))
    expect not becomes_true(44s, () => tab.is_visible("Still there?"))
    expect becomes_true(2s, () => tab.is_visible("Still there?"))
    tab.click("Yes, keep going")
    wait(1s)
    expect heading(tab) == "Why?"
  })
}

fn is_asking(tab: BrowserTab) -> Bool { tab.count(css(".asking")) > 0 }

test "whichever call is slow, the page doesn't go on with a visit that has expired" {
  set_time_limit(2m)
  play(() => {
    admin = signed_in("admin")
    id = opened(admin, ["A", "B"])
    tab = kiosk(id)
    press = each("Start", "Yes", "Yes, keep going")
    if press != "Start" { tab.click("Start") }
    if press == "Yes, keep going" { wait(46s) }
    tab.set_network(each(:lost_reply(every_time), :lost_request(every_time)), only: "/_calls/")
    tab.click(press)
    wait(each(1s, 5s))
    tab.set_network(:ok)
    expect becomes_true(10s, () => is_asking(tab) and not tab.is_visible("Still there?"))

    while admin.send(Server.results.of_survey(id))?.underway == 1 { wait(1s) }
    wait(500ms)
    expect not is_asking(tab)
  })
}

test "a visitor who asks to stay in a visit that the server has ended is told so" {
  play(() => {
    tab = kiosk(opened_with_each_kind(signed_in("admin")))
    tab.click("Start")
    ticket = tab.received_text().cut_text(`"ticket":"`).1?.cut('"').0 else panic("it was sent one")
    anonymous().send(Server.gallery.leave(ticket))
    by_typing = each(true, false)
    wait(if by_typing { 6s } else { 46s })
    if by_typing { tab.type("Your answer", "Tusks") } else { tab.click("Yes, keep going") }
    expect heading(tab) == "That survey timed out"
  })
}

test "a slow writer isn't timed out" {
  play(() => {
    tab = kiosk(opened_with_each_kind(signed_in("admin")))
    tab.click("Start")
    for text in ["I", "I liked", "I liked the", "I liked the tusks"] {
      tab.type("Your answer", text)
      wait(40s)
    }

    tab.click("Next")
    expect heading(tab) == "Who with?"
  })
}

type Exit = timeout | stop | start_again | reload | back | send_offline | send_late

fn walk_off(tab: BrowserTab, exit: Exit) {
  match exit {
    :timeout => wait(61s)
    :stop => tab.click("I'd like to stop")
    :start_again => tab.click("New here? Start again")
    :reload => tab.reload()
    :back => {
      tab.visit("/")
      tab.back()
    }
    :send_offline => {
      wait(40s)
      tab.set_network(:offline)
      tab.click("Next")
      wait(2m)
      tab.set_network(:ok)
    }
    :send_late => {
      tab.set_network(:late_reply(1s))
      tab.click("Next")
      tab.click("New here? Start again")
    }
  }
}

test "however a visitor leaves, the next ones never see what they typed" {
  play(() => {
    tab = kiosk(opened_with_each_kind(signed_in("admin")))
    tab.click("Start")
    tab.type("Your answer", "My secret")
    walk_off(tab, Exit.all[each(0..7)])
    expect not tab.screen().contains("My secret")
    expect not tab.screen().contains("Clearing the screen")
    wait(10s)
    expect heading(tab) == "Ice Age"
    tab.click("Start")
    tab.click("Alone")
    tab.click("1")
    expect tab.value("Your answer") == "" and not tab.screen().contains("My secret")
  })
}

fn stored_keys(tab: BrowserTab) -> List<Text> {
  TabStorageArea.all.flat_map(area => tab.stored_keys(area))
}

test "however a visitor leaves, nothing of their visit is in storage or the address" {
  play(() => {
    id = opened_with_each_kind(signed_in("admin"))
    tab = kiosk(id)
    tab.click("Start")
    tab.type("Your answer", "My secret")
    wait(2s)
    expect stored_keys(tab) == [] and tab.address() == "/gallery/{id}"
    walk_off(tab, Exit.all[each(0..7)])
    expect stored_keys(tab) == [] and tab.address() == "/gallery/{id}"
  })
}

test "a lost or repeated call neither skips a question nor begins two visits" {
  play(() => {
    tab = kiosk(opened_with_each_kind(signed_in("admin")))
    fault = each(0..3)
    for step in ["Start", "I'd like to stop", "Start", "Family"] {
      tab.set_network(match fault {
        0 => :lost_reply(1)
        1 => :lost_request(1)
        else => :repeat(5s)
      })

      tab.click(step)
      wait(10s)
    }

    expect heading(tab) == "How clear?" and tab.is_visible("Question 2 of 3")
  })
}

test "a second tap on a slow network is ignored, and a tap that failed can be tried again" {
  play(() => {
    tab = kiosk(opened_with_each_kind(signed_in("admin")))
    for step in ["Start", "New here? Start again", "Start"] { tab.click(step) }
    tab.set_network(:late_request(1500ms))
    tab.click("Alone")
    wait(700ms)
    tab.click("Family")
    wait(5s)
    expect heading(tab) == "How clear?" and not tab.screen().contains("isn't showing")

    tab.set_network(:offline)
    tab.click("5")
    wait(32s)
    expect tab.screen().contains("The server can't be reached")
    tab.set_network(:ok)
    tab.click("5")
    expect becomes_true(5s, () => heading(tab) == "Why?")
  })
}

test "a visitor who taps another choice after a lost reply isn't stuck on that question" {
  play(() => {
    admin = signed_in("admin")
    id = opened(admin, ["A", "B"])
    tab = kiosk(id)
    tab.click("Start")
    tab.set_network(:lost_reply(every_time))
    tab.click("Yes")
    expect becomes_true(44s, () => tab.screen().contains("may or may not have been saved"))
    tab.set_network(:ok)
    tab.click("No")
    expect becomes_true(1s, () => heading(tab) == "B")
    expect admin.send(Server.answers.summaries(id)).map(summary => summary.picks)
      == [[1, 0], [0, 0]]
  })
}

test "after any outage that their visit outlasts, a visitor can finish, or is timed out on time" {
  set_time_limit(2m)
  play(() => {
    admin = signed_in("admin")
    id = opened(admin, ["A", "B", "C"])
    tab = kiosk(id)
    press = each("Start", "Yes")
    if press != "Start" { tab.click("Start") }
    tab.set_network(
      each(:lost_reply(every_time), :lost_request(every_time)),
      only: each("", "/_calls/"),
    )
    tab.click(press)
    wait(each(5s, 44s))
    tab.set_network(:ok)
    wait(8s)
    if tab.is_visible("Still there?") { tab.click("Yes, keep going") }
    tab.click(if is_asking(tab) { each("Yes", "No") } else { "Start" })

    goes_on = each(true, false)
    while admin.send(Server.results.of_survey(id))?.underway == 1 {
      wait(1s)
      if goes_on { tab.click("No") }
    }

    wait(500ms)
    expect not is_asking(tab)
    expect admin.send(Server.results.of_survey(id))?.tally.finished == Int(goes_on)
  })
}

test "the next visitor isn't asked to check the last one's answer" {
  play(() => {
    tab = kiosk(opened_with_each_kind(signed_in("admin")))
    tab.click("Start")
    tab.type("Your answer", "Tusks")
    tab.set_network(:lost_reply(every_time))
    tab.click("Next")
    expect becomes_true(44s, () => tab.screen().contains("Please check"))
    tab.set_network(:ok)
    wait(1h)
    tab.click("Start")
    expect heading(tab) == "Who with?" and not tab.screen().contains("Please check")
  })
}

test "whatever went wrong for one visitor, the later ones get the same screens as the first" {
  set_time_limit(5m)
  play(() => {
    tab = kiosk(opened(signed_in("admin"), ["A", "A"]))
    welcome = tab.screen()
    tab.click("Start")
    question = tab.screen()
    press = each("Start", "Yes", "New here? Start again")
    if press == "Start" { tab.click("New here? Start again") }
    match each(0..4) {
      0 => tab.set_network(:offline)
      1 => tab.set_network(:lost_reply(every_time))
      2 => tab.set_network(:lost_reply(every_time), only: "/_calls/")
      else => tab.set_network(:lost_request(every_time))
    }

    tab.click(press)
    wait(each(1s, 44s, 5m))
    tab.set_network(:ok)
    if each(false, true) { tab.reload() }

    // The next visitor may come to an idle tablet, or take it over at once.
    if each(true, false) {
      wait(3m)
      expect tab.screen() == welcome
    } else {
      wait(15s)
      if tab.is_visible("Still there?") { tab.click("I've only just arrived") }
      if is_asking(tab) { tab.click("New here? Start again") }
      if tab.is_visible("Next visitor") { tab.click("Next visitor") }
    }

    tab.click("Start")
    expect tab.screen() == question
  })
}

test "the page follows the survey as it's closed and opened" {
  play(() => {
    admin = signed_in("admin")
    id = opened_with_each_kind(admin)
    tab = kiosk(id)
    admin.send(Server.surveys.close(id))
    expect becomes_true(5s, () => heading(tab) == "This survey isn't open")
    open_now(admin, id)
    expect becomes_true(5s, () => tab.is_visible("Start"))
  })
}

test "staff have to sign out before their device takes visitors" {
  play(() => {
    admin = signed_in("admin")
    tab = admin.open_tab("/gallery/{opened_with_each_kind(admin)}")
    expect not tab.is_visible("Start")
    tab.click("Sign out and begin")
    tab.click("Start")
    expect heading(tab) == "Why?"
  })
}

test "staff can copy the gallery's link, and their preview isn't a visit" {
  play(() => {
    admin = signed_in("admin")
    id = opened_with_each_kind(admin)
    tab = admin.open_tab("/surveys/{id}/setup")
    tab.click("Copy link")
    expect tab.copied()?.ends_with("/gallery/{id}") == true
    tab.click("Preview")
    tab.click("Start")
    tab.type("Your answer", "Testing")
    for step in ["Next", "Alone", "5"] { tab.click(step) }
    expect heading(tab) == "Thank you"
    admin.send(Server.surveys.close(id))
    expect admin.send(Server.surveys.one(id)).stage is :draft
  })
}

test "a child who presses everything doesn't break the page" {
  play(() => kiosk(opened_with_each_kind(signed_in("admin"))).run_random_steps(60))
}
