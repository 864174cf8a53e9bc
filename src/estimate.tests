// The estimate that a curator reads after a given crowd. share/forecast.tests has its statistics.
import test_tabs { BrowserTab, css }
import server/scenarios { anonymous, becomes_true, wait }
import ../share/wording { letter }
import ./entries
import ./gallery
import ./helpers {
  add_crowd, after_crowd, arrive, estimate_shown, opened, say_yes, set_visit_aside, signed_in,
}
import ./main { play }

with scenarios, test_tabs

// Ticks just the questions that have these letters, and returns what the page then says.
fn estimate_for(tab: BrowserTab, ticked: Str) -> List<Text> {
  for index in 0..tab.count(css(".keep-list input")) {
    box = css(".keep-list label:nth-child({index + 1}) input")
    if tab.is_checked(box) != ticked.contains(letter(index)) { tab.click(box) }
  }

  estimate_shown(tab)
}

fn percent_in(estimate: [Text]) -> Int {
  estimate[0].replace("About ", "").replace("%", "").to_int() else panic("it's a plain percentage")
}

fn too_few(count: Int) -> List<Text> {
  [
    "An estimate needs at least 5 visitors who answered this many questions. There have been {count}.",
  ]
}

// Everyone answers A and C, and leaves on reaching B or D. But the first few who begin at B answer
// this many questions.
fn put_off_by_two(visits: Int, odd_ones: Int, answered: Int) -> Text {
  List
    .filled_by(visits, number => {
      if number % 4 == 1 and number / 4 < odd_ones { "{answered}" } else { "{1 - number % 2}" }
    })
    .join("")
}

// ## What it comes to

test "an evaluator drafts a version without the question that's to blame" {
  play(() => {
    admin = signed_in("admin")
    id = opened(admin, ["Age?", "Budget?", "Comfy?"])

    // Of those who begin at each question, half leave at Budget, and the rest finish.
    add_crowd(id, "102333".repeat(6))
    tab = admin.open_tab("/surveys/{id}/shorter")
    expect not tab.is_checked("Budget?") and tab.texts(css(".estimate b")) == ["About 100%"]
    for question in ["Budget?", "Age?"] { tab.click(question) }
    expect tab.texts(css(".estimate b")) == ["About 50%"]
    expect tab.is_visible("would finish, against 50% now. That's about 18 of the 36 so far.")

    for question in ["Budget?", "Age?"] { tab.click(question) }
    tab.click("Start a draft with these 2")
    expect tab.texts(css("h1")) == ["Ice Age (shorter)"]
    expect tab.texts(css(".question strong")) == ["Age?", "Comfy?"]
  })
}

test "a shorter version keeps the visitors who finished the whole survey" {
  play(() => {
    admin = signed_in("admin")

    // All who begin at A finish. Of the ten who begin at each of the others, six leave at once.
    id = after_crowd(admin, 3, "300".repeat(6) + "333".repeat(4))
    tab = admin.open_tab("/surveys/{id}/shorter")
    expect estimate_for(tab, "ABC") == ["60%", "finish the survey as it is."]
    expect tab.texts(css(".by-length small")) == ["18 of 30", "18 of 30", "18 of 30"]
    expect estimate_for(tab, "BC")[..2]
      == ["About 60%", "would finish, against 60% now. That's about 18 of the 30 so far."]

    for pair in ["AB", "AC", "BC"] {
      for_both = percent_in(estimate_for(tab, pair))
      for question in [pair[..1], pair[1..]] {
        expect 60 <= for_both <= percent_in(estimate_for(tab, question)) <= 100
      }
    }
  })
}

test "if everyone finishes twelve questions, they'd finish any fewer" {
  set_time_limit(2m)
  play(() => {
    admin = signed_in("admin")
    prompts = List.filled_by(12, index => "Question {index}?")
    id = opened(admin, prompts.map(prompt => prompt[..]))
    add_crowd(id, "c".repeat(36))
    tab = admin.open_tab("/surveys/{id}/shorter")
    for index in [5, 0, 11, 3, 8, 1, 10, 6, 2, 9, 4] {
      tab.click(prompts[index])
      expect tab.texts(css(".estimate b")) == ["About 100%"]
    }
  })
}

test "a shorter version still has a first screen" {
  play(() => {
    admin = signed_in("admin")
    id = after_crowd(admin, 6, "000020600000006000600060506060")
    expect estimate_for(admin.open_tab("/surveys/{id}/shorter"), "ABC") == [
      "About 25%",
      "would finish, against 20% now. That's about 8 of the 30 so far.",
      "Give or take 20 percentage points.",
    ]
  })
}

test "those who left at ticked questions aren't said to finish" {
  play(() => {
    admin = signed_in("admin")

    // Visits 2 and 29 left at B and E, and never saw D.
    id = after_crowd(admin, 6, "601656666056366056666066656606")
    expect estimate_for(admin.open_tab("/surveys/{id}/shorter"), "ABCEF") == [
      "About 90%",
      "would finish, against 63% now. That's about 27 of the 30 so far.",
      "Give or take 20 percentage points.",
    ]
  })
}

test "two questions that put most people off don't count against the others" {
  set_time_limit(3m)
  play(() => {
    admin = signed_in("admin")
    id = after_crowd(admin, 4, put_off_by_two(1_000, 25, 2))
    expect estimate_for(admin.open_tab("/surveys/{id}/shorter"), "AC") == [
      "About 100%",
      "would finish, against 0% now. That's about 1000 of the 1000 so far.",
      "Give or take 3 percentage points.",
    ]
  })
}

// ## When there's none

test "from the 30th visit, a question that loses everyone decides the estimate" {
  play(() => {
    admin = signed_in("admin")

    // Everyone leaves on reaching B.
    id = after_crowd(admin, 3, "102".repeat(10)[..29])
    tab = admin.open_tab("/surveys/{id}/shorter")
    expect estimate_for(tab, "AC") == ["An estimate needs at least 30 visits. There have been 29."]

    add_crowd(id, "2")
    expect becomes_true(5s, () => tab.texts(css(".estimate b")) == ["About 100%"])
    expect estimate_for(tab, "AC")[0] == "About 100%" and estimate_for(tab, "AB")[0] == "About 0%"
  })
}

test "too few visits is the reason until the 30th, and then too few who answered" {
  play(() => {
    admin = signed_in("admin")
    id = after_crowd(admin, 3, "0".repeat(29))
    tab = admin.open_tab("/surveys/{id}/shorter")
    expect estimate_for(tab, "AB") == ["An estimate needs at least 30 visits. There have been 29."]
    add_crowd(id, "0")
    expect becomes_true(5s, () => estimate_shown(tab) == too_few(0))
  })
}

test "there's no estimate until five visitors have answered that many questions" {
  set_time_limit(3m)
  play(() => {
    admin = signed_in("admin")
    (size, crowd, ticked, count) = each(
      (6, Text("603000006060000000000000000000"), "ABC", 4),
      (6, "230" + "210".repeat(9), "ABDE", 0),
      (4, put_off_by_two(1_000, 1, 1), "AC", 0),
    )

    tab = admin.open_tab("/surveys/{after_crowd(admin, size, crowd)}/shorter")
    expect estimate_for(tab, ticked) == too_few(count)
  })
}

test "if two questions lose everyone, there's only an estimate for one question" {
  play(() => {
    admin = signed_in("admin")
    id = opened(admin, ["Age?", "Budget?", "Comfy?", "Debts?"])

    // Nobody leaves at Age or Comfy, and whoever gets to a second question finds Budget or Debts.
    add_crowd(id, "10".repeat(20))
    tab = admin.open_tab("/surveys/{id}/shorter")
    expect not tab.is_checked("Budget?") and not tab.is_checked("Debts?")
    expect estimate_shown(tab) == too_few(0)
    expect estimate_for(tab, "A")[0] == "About 100%" and estimate_for(tab, "B")[0] == "About 0%"
  })
}

test "an open screen's estimate goes when only four of those who got that far count" {
  set_time_limit(2m)
  play(() => {
    admin = signed_in("admin")
    id = after_crowd(admin, 4, put_off_by_two(200, 5, 2))
    tab = admin.open_tab("/surveys/{id}/shorter")
    expect estimate_for(tab, "AC")[0] == "About 100%"
    _ = set_visit_aside(admin, id, 2)
    wait(5s)
    expect estimate_shown(tab) == too_few(4)
    expect estimate_for(tab, "A")[0] == "About 100%"
  })
}

test "there's no estimate for a question that no visit that counts was shown" {
  play(() => {
    admin = signed_in("admin")
    id = after_crowd(admin, 3, "100".repeat(15))
    for round in 1..=15 { _ = set_visit_aside(admin, id, 3 * round) }
    expect estimate_for(admin.open_tab("/surveys/{id}/shorter"), "C")
      == ["Nobody has got that far, so there's nothing to estimate from."]
  })
}

// ## Its rounding and its margin

// In each run of eight visits, the first, second and fourth leave on reaching B, the sixth leaves
// on reaching C, and the others finish. It takes three runs to come round to A again.
const eights = "103130332132313302303233".repeat(42)

test "an estimate is rounded to 5% and has a margin, unlike what's counted" {
  set_time_limit(2m)
  play(() => {
    admin = signed_in("admin")
    id = after_crowd(admin, 3, eights[..30])
    tab = admin.open_tab("/surveys/{id}/shorter")
    expect estimate_for(tab, "ABC") == ["47%", "finish the survey as it is."]
    expect estimate_for(tab, "") == ["Tick at least one question."]
    expect estimate_for(tab, "AC") == [
      "About 80%",
      "would finish, against 47% now. That's about 24 of the 30 so far.",
      "Give or take 20 percentage points.",
    ]
    expect tab.texts(css(".by-length b")).last() == "47%"

    entry = set_visit_aside(admin, id, 30)
    wait(5s)
    expect estimate_shown(tab) == ["An estimate needs at least 30 visits. There have been 29."]

    admin.send(Server.entries.undo(id, entry))
    add_crowd(id, eights[30..60])
    wait(5s)
    expect estimate_shown(tab) == [
      "About 85%",
      "would finish, against 48% now. That's about 51 of the 60 so far.",
      "Give or take 20 percentage points.",
    ]
    expect estimate_for(tab, "AB") == [
      "About 60%",
      "would finish, against 48% now. That's about 36 of the 60 so far.",
      "Give or take 20 percentage points.",
    ]
  })
}

test "an open screen's margin follows the visits that count" {
  set_time_limit(2m)
  play(() => {
    admin = signed_in("admin")
    id = after_crowd(admin, 3, eights[..99])
    tab = admin.open_tab("/surveys/{id}/shorter")
    after_99: List<Text> = [
      "About 85%",
      "would finish, against 49% now. That's about 84 of the 99 so far.",
      "Give or take 20 percentage points.",
    ]

    expect estimate_for(tab, "AC") == after_99

    // The hundredth is a run's fourth, so they answer A and leave at B. Until then they don't
    // count.
    turn = arrive(id)
    _ = anonymous().send(say_yes(turn))
    wait(5s)
    expect estimate_shown(tab) == after_99
    anonymous().send(Server.gallery.leave(turn.ticket))
    wait(5s)
    expect estimate_shown(tab) == [
      "About 85%",
      "would finish, against 49% now. That's about 85 of the 100 so far.",
      "Give or take 10 percentage points.",
    ]

    _ = set_visit_aside(admin, id, 100)
    wait(5s)
    expect estimate_shown(tab) == after_99
  })
}

test "from the 1,000th visit, an estimate isn't rounded to 5%" {
  set_time_limit(3m)
  play(() => {
    admin = signed_in("admin")
    id = after_crowd(admin, 3, eights[..999])
    tab = admin.open_tab("/surveys/{id}/shorter")
    expect estimate_for(tab, "AB") == [
      "About 60%",
      "would finish, against 50% now. That's about 599 of the 999 so far.",
      "Give or take 10 percentage points.",
    ]
    add_crowd(id, eights[999..1_000])
    wait(5s)
    expect estimate_shown(tab) == [
      "About 61%",
      "would finish, against 50% now. That's about 609 of the 1000 so far.",
      "Give or take 3 percentage points.",
    ]
  })
}

test "an estimate isn't rounded up to everyone" {
  play(() => {
    admin = signed_in("admin")

    // One leaves at A, two leave on reaching B, and the rest finish.
    id = after_crowd(admin, 3, "002" + "3".repeat(87))
    expect estimate_for(admin.open_tab("/surveys/{id}/shorter"), "AC") == [
      "About 98%",
      "would finish, against 97% now. That's about 88 of the 90 so far.",
      "Give or take 20 percentage points.",
    ]
  })
}

test "an estimate isn't rounded down past those who finished" {
  play(() => {
    admin = signed_in("admin")

    // The first twenty leave on reaching B, and the rest finish.
    id = after_crowd(admin, 3, "102".repeat(7)[..20] + "3".repeat(32))
    tab = admin.open_tab("/surveys/{id}/shorter")
    expect estimate_for(tab, "ABC") == ["62%", "finish the survey as it is."]
    expect estimate_for(tab, "AB") == [
      "About 62%",
      "would finish, against 62% now. That's about 32 of the 52 so far.",
      "Give or take 20 percentage points.",
    ]
  })
}

test "an estimate isn't rounded up past those who could have finished" {
  play(() => {
    admin = signed_in("admin")

    // One each leaves at A and B without having seen C, and one leaves at C.
    id = after_crowd(admin, 3, "0032" + "3".repeat(26))
    expect estimate_for(admin.open_tab("/surveys/{id}/shorter"), "AB") == [
      "About 93%",
      "would finish, against 90% now. That's about 28 of the 30 so far.",
      "Give or take 20 percentage points.",
    ]
  })
}
