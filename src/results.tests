import tasks
import test_tabs { BrowserTab, css, role }
import server/scenarios { anonymous, becomes_true, kill, start, wait }
import ../share/wording { letter }
import ./entries
import ./gallery
import ./helpers {
  add_crowd, after_crowd, after_seven_visits, arrive, invited, opened, say_yes, set_idle_seconds,
  set_visit_aside, signed_in, visit_for,
}
import ./main { play }
import ./answers

with scenarios

test "a visit counts once it has expired, and only against the question that was showing" {
  play(() => {
    admin = signed_in("admin")
    id = opened(admin, ["A", "B", "C"])
    expect admin.send(Server.results.of_survey(id)) is none
    _ = visit_for(opened(admin, ["X", "Y", "Z"]), 0)
    _ = anonymous().send(say_yes(arrive(id)))
    during = admin.send(Server.results.of_survey(id)) else panic("it has had a visitor")
    expect during.underway == 1 and during.tally.by_question.all(rate => rate.reached == 0)

    kill()
    wait(each(0s, 2m))
    start([])
    wait(61s)
    after = admin.send(Server.results.of_survey(id)) else panic("it has had a visitor")
    expect after.underway == 0
    expect after.tally.by_question.map(rate => (rate.quit, rate.reached))
      == [(0, 1), (1, 1), (0, 0)]
  })
}

test "leaving a visit that's finished doesn't make it a walk-away" {
  play(() => {
    admin = signed_in("admin")
    id = opened(admin, ["A", "B"])
    last = anonymous().send(say_yes(arrive(id))) else panic("there are two")
    _ = anonymous().send(say_yes(last))
    anonymous().send(Server.gallery.leave(last.ticket))
    wait(2m)
    results = admin.send(Server.results.of_survey(id)) else panic("it has had a visitor")
    expect (results.tally.visits, results.tally.finished) == (1, 1)
  })
}

test "a visitor who is partway through gets a new time limit with their next question" {
  play(() => {
    admin = signed_in("admin")
    id = opened(admin, ["A", "B", "C"])
    first = arrive(id)
    expect (first.asked.prompt, first.limit) == ("A", 60s)
    set_idle_seconds(admin, id, 30)
    wait(45s)
    second = anonymous().send(say_yes(first)) else panic("there are three")
    expect (second.asked.prompt, second.limit) == ("B", 30s)
    wait(31s)
    expect anonymous().send(say_yes(second)) fails e and e.kind is :not_found
    results = admin.send(Server.results.of_survey(id)) else panic("it has had a visitor")
    expect results.tally.by_question.map(rate => (rate.quit, rate.reached))
      == [(0, 1), (1, 1), (0, 0)]
  })
}

test "an answer is counted once, even if the server crashes or its disk fails" {
  play(() => {
    admin = signed_in("admin")
    id = opened(admin, ["A", "B", "C"])
    turn = arrive(id)
    _ = simulate(() => anonymous().post_call(say_yes(turn)))

    // Whether it was saved depends on the fault, but the answers and the rates have to agree.
    wait(2m)
    saved = admin.send(Server.answers.summaries(id)).map(summary => summary.answer_count)
    results = admin.send(Server.results.of_survey(id)) else panic("it has had a visitor")
    quits = results.tally.by_question.map(rate => rate.quit)
    expect (saved == [1, 0, 0] and quits == [0, 1, 0])
      or (saved == [0, 0, 0] and quits == [1, 0, 0])
  })
}

test "a visitor who answers, stays and leaves all at once walks away from one question" {
  play(() => {
    admin = signed_in("admin")
    id = opened(admin, ["A", "B", "C"])
    turn = arrive(id)
    simulate(only: [], () => {
      statuses = tasks.map_index(3, caller => match caller {
        0 => anonymous().post_call(say_yes(turn)).status()
        1 => anonymous().post_call(Server.gallery.stay(turn.ticket)).status()
        else => anonymous().post_call(Server.gallery.leave(turn.ticket)).status()
      })

      // Whichever of the first two comes after the leaving is too late.
      expect statuses[0] is 200 | 404 and statuses[1] is 200 | 404 and statuses[2] == 200
      answered = Int(statuses[0] == 200)
      results = admin.send(Server.results.of_survey(id)) else panic("it has had a visitor")
      expect results.underway == 0
      expect results.tally.by_question.map(rate => rate.quit) == [1 - answered, answered, 0]
      expect admin.send(Server.answers.summaries(id)).map(summary => summary.answer_count)
        == [answered, 0, 0]
    })
  })
}

// ## Through the page

test "a curator reads the rates by question, by position and by both" with test_tabs {
  play(() => {
    id = after_seven_visits(signed_in("admin"))
    _ = arrive(id)
    tab = invited("cy").0.open_tab("/")
    expect tab.texts(css(".outcome > *")) == ["Too early to say", "29%", "2 of 7 finished"]
    tab.click("Ice Age")
    expect tab.texts(css(".stats dd"))
      == ["7", "29%", "2 visitors", "71%", "5 visitors", "1", "Not counted yet"]
    expect tab.texts(css(".question-rates td:not(:first-child)"))
      == ["6", "1", "17%", "6", "4", "67%", "4", "0", "0%"]
    expect tab.texts(css(".position-rates b")) == ["14%", "50%", "33%"]
    expect tab.texts(css(".position-rates small")) == ["1 of 7", "3 of 6", "1 of 3"]
    expect tab.texts(css(".heat small"))
      == ["0 of 3", "1 of 2", "0 of 1", "1 of 2", "2 of 3", "1 of 1", "0 of 2", "0 of 1", "0 of 1"]
    expect tab.texts(css(".heat b")) == ["0%", "50%", "0%", "50%", "67%", "100%", "0%", "0%", "0%"]
    expect tab.attribute(css("tr:nth-child(2) .heat-cell:nth-child(3) i"), "style")
      == "opacity: 0.67;"

    // Both charts are drawn to one scale, on which Budget's 67% is a full bar.
    expect tab.attribute(css(".question-rates tr:first-child .bar-track span"), "style")
      == "width: 25%;"
    expect tab.attribute(css(".position-rates li:nth-child(2) span"), "style") == "height: 75%;"
  })
}

test "the rates keep up with the gallery, and what nobody reached gets a dash" with test_tabs {
  play(() => {
    admin = signed_in("admin")
    id = opened(admin, ["A", "B", "C"])
    tab = admin.open_tab("/surveys/{id}")
    expect tab.is_visible("Waiting for visitors")
    _ = visit_for(id, 1)
    expect becomes_true(5s, () => tab.texts(css(".question-rates b")) == ["0%", "100%", "–"])
    expect tab.texts(css(".position-rates b")) == ["0%", "100%", "–"]
  })
}

test "the verdict waits for 30 visits, and then names the cause" with test_tabs {
  play(() => {
    admin = signed_in("admin")

    // Each three visitors begin at Age, Budget and Comfy, and answer this many questions.
    (three, verdict, evidence) = each(
      (
        "102",
        "It's question B",
        "Question B, “Budget?”, loses 100% of those who reach it. The others lose 0%.",
      ),
      (
        "222",
        "It's the length",
        "Visitors tire. From the 3rd position on, the quitting rate is 100%, up from 0%.",
      ),
      (
        "000",
        "It's the first screen",
        "100% leave at their first question, without answering anything.",
      ),
      ("333", "Nearly everyone finishes", ""),
    )

    id = opened(admin, ["Age?", "Budget?", "Comfy?"])
    add_crowd(id, three.repeat(10)[..29])
    tab = admin.open_tab("/surveys/{id}")
    expect tab.texts(css(".verdict h2")) == ["Too early to say"]
    add_crowd(id, three[2..])
    expect becomes_true(5s, () => tab.texts(css(".verdict h2")) == [verdict])
    expect tab.texts(css(".verdict li")).join(" ") == evidence
  })
}

test "nearly everyone finishes if nine in ten do, and not if fewer do" with test_tabs {
  play(() => {
    admin = signed_in("admin")
    id = after_crowd(admin, 3, "000" + "3".repeat(27))
    tab = admin.open_tab("/surveys/{id}")
    expect tab.texts(css(".verdict h2")) == ["Nearly everyone finishes"]
    add_crowd(id, "0")
    expect becomes_true(5s, () => tab.texts(css(".verdict h2")) == ["No one cause stands out"])
  })
}

test "the verdict names each of two bad questions" with test_tabs {
  play(() => {
    admin = signed_in("admin")

    // Everyone leaves at the first of B and D that they come to.
    id = after_crowd(admin, 5, "10102".repeat(12))
    tab = admin.open_tab("/surveys/{id}")
    expect tab.texts(css(".verdict h2")) == ["It's questions B and D"]
    expect tab.texts(css(".verdict li")).sorted() == [
      "Question B, “B”, loses 100% of those who reach it. The others lose 0%.",
      "Question D, “D”, loses 100% of those who reach it. The others lose 0%.",
    ]
  })
}

test "the verdict doesn't say that every question loses people when it's first" with test_tabs {
  play(() => {
    admin = signed_in("admin")

    // Only those who begin at B leave.
    id = after_crowd(admin, 3, "303".repeat(20))
    expect admin.open_tab("/surveys/{id}").texts(css(".verdict li")).last()
      == "33% leave at their first question, without answering anything."
  })
}

test "the verdict doesn't say that positions are alike when the early ones lose most"
    with test_tabs {
  play(() => {
    admin = signed_in("admin")

    // Four leave at each of the first two positions, which is one too few to name a cause.
    id = after_crowd(admin, 5, "00001111" + "5".repeat(32))
    tab = admin.open_tab("/surveys/{id}")
    expect tab.texts(css(".position-rates b")) == ["10%", "11%", "0%", "0%", "0%"]
    expect tab.texts(css(".verdict p")).last()
      == "No one question stands out from the rest, and quitting doesn't clearly rise with the length. More visits may yet show a cause."
  })
}

test "the length isn't blamed when the shortest version would keep nobody more" with test_tabs {
  play(() => {
    admin = signed_in("admin")
    id = after_crowd(admin, 5, "15".repeat(30))
    tab = admin.open_tab("/surveys/{id}/shorter")
    expect tab.texts(css(".by-length b")) == ["100%", "50%", "50%", "50%", "50%"]
    tab.visit("/surveys/{id}")
    expect tab.texts(css(".position-rates b")) == ["0%", "50%", "0%", "0%", "0%"]
    expect tab.texts(css(".verdict h2")) == ["It's the start"]
  })
}

test "early leaving is told from tiring, on the survey and in the list" with test_tabs {
  set_time_limit(2m)
  play(() => {
    admin = signed_in("admin")

    // Visitors answer this many questions, in turn and over again.
    crowd: (Int, Str, Str, List<Text>) = each(
      (
        5,
        "15",
        "It's the start",
        [
          "Visitors leave early: 0% at their first question, and 50% of the rest at their second. Later positions lose 0%.",
        ],
      ),
      (
        5,
        "0015",
        "It's the start",
        [
          "Visitors leave early: 50% at their first question, and 50% of the rest at their second. Later positions lose 0%.",
        ],
      ),
      (
        5,
        "1514",
        "It's the length, and the start",
        [
          "Visitors tire. From the 5th position on, the quitting rate is 50%, up from 0%.",
          "Visitors leave early: 0% at their first question, and 50% of the rest at their second. Later positions lose 17%.",
        ],
      ),
      (
        5,
        "3455",
        "It's the length",
        ["Visitors tire. From the 4th position on, the quitting rate is 29%, up from 0%."],
      ),
      (
        5,
        "1",
        "It's the start",
        ["Visitors leave early: 0% at their first question, and 100% of the rest at their second."],
      ),
      (
        2,
        "1122",
        "It's the start",
        ["Visitors leave early: 0% at their first question, and 50% of the rest at their second."],
      ),
    )

    (size, pattern, verdict, evidence) = crowd
    _ = after_crowd(admin, size, pattern.repeat(60 / pattern.size))
    tab = admin.open_tab("/")
    expect tab.texts(css(".outcome > strong")) == [verdict]
    tab.click("Ice Age")
    expect tab.texts(css(".verdict h2")) == [verdict]
    expect tab.texts(css(".verdict li")) == evidence
  })
}

test "the start isn't named when bad questions explain the second position" with test_tabs {
  play(() => {
    admin = signed_in("admin")

    // Everyone leaves on reaching B or D.
    id = after_crowd(admin, 4, "10".repeat(20))
    tab = admin.open_tab("/surveys/{id}")
    expect tab.texts(css(".position-rates b")) == ["50%", "100%", "–", "–"]
    expect tab.texts(css(".verdict h2")) == ["It's questions B and D"]
  })
}

test "a curator sees how many would have finished at each length" with test_tabs {
  play(() => {
    tab = invited("cy").0.open_tab("/surveys/{after_seven_visits(signed_in("admin"))}")
    tab.click("Shorter version")
    expect tab.texts(css(".by-length strong")) == ["1", "2", "3"]
    expect tab.texts(css(".by-length b")) == ["86%", "43%", "29%"]
    expect tab.texts(css(".by-length small")) == ["6 of 7", "3 of 7", "2 of 7"]
    expect tab.texts(css(".keep-list small")) == ["17% leave", "67% leave", "0% leave"]
    expect tab.texts(css(".estimate b")) == ["29%"]
    tab.click("Budget?")
    expect tab.is_visible("An estimate needs at least 30 visits. There have been 7.")
    expect not tab.is_visible("Start a draft with these 2")
  })
}

test "an evaluator drafts a version without the question that's to blame" with test_tabs {
  play(() => {
    admin = signed_in("admin")
    id = opened(admin, ["Age?", "Budget?", "Comfy?"])

    // Of those who begin at each question, half leave at Budget, and the rest finish.
    add_crowd(id, "102333".repeat(6))
    tab = admin.open_tab("/surveys/{id}/shorter")
    expect not tab.is_checked("Budget?") and tab.texts(css(".estimate b")) == ["About 100%"]
    for question in ["Budget?", "Age?"] { tab.click(question) }
    expect tab.texts(css(".estimate b")) == ["About 50%"]
    expect tab.is_visible("would finish, against 50% now. That's about 18 of the 36 so far.")

    for question in ["Budget?", "Age?"] { tab.click(question) }
    tab.click("Start a draft with these 2")
    expect tab.texts(css("h1")) == ["Ice Age (shorter)"]
    expect tab.texts(css(".question strong")) == ["Age?", "Comfy?"]
  })
}

test "a shorter version keeps the visitors who finished the whole survey" with test_tabs {
  play(() => {
    admin = signed_in("admin")

    // All who begin at A finish. Of the ten who begin at each of the others, six leave at once.
    id = after_crowd(admin, 3, "300".repeat(6) + "333".repeat(4))
    tab = admin.open_tab("/surveys/{id}/shorter")
    expect estimate_for(tab, "ABC") == ["60%", "finish the survey as it is."]
    expect tab.texts(css(".by-length small")) == ["18 of 30", "18 of 30", "18 of 30"]
    expect estimate_for(tab, "BC")[..2]
      == ["About 60%", "would finish, against 60% now. That's about 18 of the 30 so far."]

    for pair in ["AB", "AC", "BC"] {
      for_both = percent_in(estimate_for(tab, pair))
      for question in [pair[..1], pair[1..]] {
        expect 60 <= for_both <= percent_in(estimate_for(tab, question)) <= 100
      }
    }
  })
}

test "from the 30th visit, a question that loses everyone decides the estimate" with test_tabs {
  play(() => {
    admin = signed_in("admin")

    // Everyone leaves on reaching B.
    id = after_crowd(admin, 3, "102".repeat(10)[..29])
    tab = admin.open_tab("/surveys/{id}/shorter")
    expect estimate_for(tab, "AC") == ["An estimate needs at least 30 visits. There have been 29."]

    add_crowd(id, "2")
    expect becomes_true(5s, () => tab.texts(css(".estimate b")) == ["About 100%"])
    expect estimate_for(tab, "AC")[0] == "About 100%" and estimate_for(tab, "AB")[0] == "About 0%"
  })
}

test "if two questions lose everyone, there's only an estimate for one question" with test_tabs {
  play(() => {
    admin = signed_in("admin")
    id = opened(admin, ["Age?", "Budget?", "Comfy?", "Debts?"])

    // Nobody leaves at Age or Comfy, and whoever gets to a second question finds Budget or Debts.
    add_crowd(id, "10".repeat(20))
    tab = admin.open_tab("/surveys/{id}/shorter")
    expect not tab.is_checked("Budget?") and not tab.is_checked("Debts?")
    expect estimate_shown(tab) == too_few(0)
    expect estimate_for(tab, "A")[0] == "About 100%" and estimate_for(tab, "B")[0] == "About 0%"
  })
}

test "if everyone finishes twelve questions, they'd finish any fewer" with test_tabs {
  set_time_limit(2m)
  play(() => {
    admin = signed_in("admin")
    prompts = List.filled_by(12, index => "Question {index}?")
    id = opened(admin, prompts.map(prompt => prompt[..]))
    add_crowd(id, "c".repeat(36))
    tab = admin.open_tab("/surveys/{id}/shorter")
    for index in [5, 0, 11, 3, 8, 1, 10, 6, 2, 9, 4] {
      tab.click(prompts[index])
      expect tab.texts(css(".estimate b")) == ["About 100%"]
    }
  })
}

// In each run of eight visits, the first, second and fourth leave on reaching B, the sixth leaves
// on reaching C, and the others finish. It takes three runs to come round to A again.
const eights = "103130332132313302303233".repeat(42)

fn estimate_shown(tab: BrowserTab) -> List<Text> { tab.texts(css(".estimate > :is(b, p)")) }

// Ticks just the questions that have these letters, and returns what the page then says.
fn estimate_for(tab: BrowserTab, ticked: Str) -> List<Text> {
  for index in 0..tab.count(css(".keep-list input")) {
    box = css(".keep-list label:nth-child({index + 1}) input")
    if tab.is_checked(box) != ticked.contains(letter(index)) { tab.click(box) }
  }

  estimate_shown(tab)
}

fn percent_in(estimate: [Text]) -> Int {
  estimate[0].replace("About ", "").replace("%", "").to_int() else panic("it's a plain percentage")
}

test "an estimate is rounded to 5% and has a margin, unlike what's counted" with test_tabs {
  set_time_limit(2m)
  play(() => {
    admin = signed_in("admin")
    id = after_crowd(admin, 3, eights[..30])
    tab = admin.open_tab("/surveys/{id}/shorter")
    expect estimate_for(tab, "ABC") == ["47%", "finish the survey as it is."]
    expect estimate_for(tab, "") == ["Tick at least one question."]
    expect estimate_for(tab, "AC") == [
      "About 80%",
      "would finish, against 47% now. That's about 24 of the 30 so far.",
      "Give or take 20 percentage points.",
    ]
    expect tab.texts(css(".by-length b")).last() == "47%"

    entry = set_visit_aside(admin, id, 30)
    wait(5s)
    expect estimate_shown(tab) == ["An estimate needs at least 30 visits. There have been 29."]

    admin.send(Server.entries.undo(id, entry))
    add_crowd(id, eights[30..60])
    wait(5s)
    expect estimate_shown(tab) == [
      "About 85%",
      "would finish, against 48% now. That's about 51 of the 60 so far.",
      "Give or take 20 percentage points.",
    ]
    expect estimate_for(tab, "AB") == [
      "About 60%",
      "would finish, against 48% now. That's about 36 of the 60 so far.",
      "Give or take 20 percentage points.",
    ]
  })
}

test "an open screen's margin follows the visits that count" with test_tabs {
  set_time_limit(2m)
  play(() => {
    admin = signed_in("admin")
    id = after_crowd(admin, 3, eights[..99])
    tab = admin.open_tab("/surveys/{id}/shorter")
    after_99: List<Text> = [
      "About 85%",
      "would finish, against 49% now. That's about 84 of the 99 so far.",
      "Give or take 20 percentage points.",
    ]

    expect estimate_for(tab, "AC") == after_99

    // The hundredth is a run's fourth, so they answer A and leave at B. Until then they don't
    // count.
    turn = arrive(id)
    _ = anonymous().send(say_yes(turn))
    wait(5s)
    expect estimate_shown(tab) == after_99
    anonymous().send(Server.gallery.leave(turn.ticket))
    wait(5s)
    expect estimate_shown(tab) == [
      "About 85%",
      "would finish, against 49% now. That's about 85 of the 100 so far.",
      "Give or take 10 percentage points.",
    ]

    _ = set_visit_aside(admin, id, 100)
    wait(5s)
    expect estimate_shown(tab) == after_99
  })
}

test "from the 1,000th visit, an estimate isn't rounded to 5%" with test_tabs {
  set_time_limit(3m)
  play(() => {
    admin = signed_in("admin")
    id = after_crowd(admin, 3, eights[..999])
    tab = admin.open_tab("/surveys/{id}/shorter")
    expect estimate_for(tab, "AB") == [
      "About 60%",
      "would finish, against 50% now. That's about 599 of the 999 so far.",
      "Give or take 10 percentage points.",
    ]
    add_crowd(id, eights[999..1_000])
    wait(5s)
    expect estimate_shown(tab) == [
      "About 61%",
      "would finish, against 50% now. That's about 609 of the 1000 so far.",
      "Give or take 3 percentage points.",
    ]
  })
}

test "an estimate isn't rounded up to everyone" with test_tabs {
  play(() => {
    admin = signed_in("admin")

    // One leaves at A, two leave on reaching B, and the rest finish.
    id = after_crowd(admin, 3, "002" + "3".repeat(87))
    expect estimate_for(admin.open_tab("/surveys/{id}/shorter"), "AC") == [
      "About 98%",
      "would finish, against 97% now. That's about 88 of the 90 so far.",
      "Give or take 20 percentage points.",
    ]
  })
}

test "an estimate isn't rounded down past those who finished" with test_tabs {
  play(() => {
    admin = signed_in("admin")

    // The first twenty leave on reaching B, and the rest finish.
    id = after_crowd(admin, 3, "102".repeat(7)[..20] + "3".repeat(32))
    tab = admin.open_tab("/surveys/{id}/shorter")
    expect estimate_for(tab, "ABC") == ["62%", "finish the survey as it is."]
    expect estimate_for(tab, "AB") == [
      "About 62%",
      "would finish, against 62% now. That's about 32 of the 52 so far.",
      "Give or take 20 percentage points.",
    ]
  })
}

test "a shorter version still has a first screen" with test_tabs {
  play(() => {
    admin = signed_in("admin")
    id = after_crowd(admin, 6, "000020600000006000600060506060")
    expect estimate_for(admin.open_tab("/surveys/{id}/shorter"), "ABC") == [
      "About 25%",
      "would finish, against 20% now. That's about 8 of the 30 so far.",
      "Give or take 20 percentage points.",
    ]
  })
}

test "those who left at ticked questions aren't said to finish" with test_tabs {
  play(() => {
    admin = signed_in("admin")

    // Visits 2 and 29 left at B and E, and never saw D.
    id = after_crowd(admin, 6, "601656666056366056666066656606")
    expect estimate_for(admin.open_tab("/surveys/{id}/shorter"), "ABCEF") == [
      "About 90%",
      "would finish, against 63% now. That's about 27 of the 30 so far.",
      "Give or take 20 percentage points.",
    ]
  })
}

// Everyone answers A and C, and leaves on reaching B or D. But the first few who begin at B answer
// this many questions.
fn put_off_by_two(visits: Int, odd_ones: Int, answered: Int) -> Text {
  List
    .filled_by(visits, number => {
      if number % 4 == 1 and number / 4 < odd_ones { "{answered}" } else { "{1 - number % 2}" }
    })
    .join("")
}

fn too_few(count: Int) -> List<Text> {
  [
    "An estimate needs at least 5 visitors who answered this many questions. There have been {count}.",
  ]
}

test "there's no estimate until five visitors have answered that many questions" with test_tabs {
  set_time_limit(3m)
  play(() => {
    admin = signed_in("admin")
    (size, crowd, ticked, count) = each(
      (6, Text("603000006060000000000000000000"), "ABC", 4),
      (6, "230" + "210".repeat(9), "ABDE", 0),
      (4, put_off_by_two(1_000, 1, 1), "AC", 0),
    )

    tab = admin.open_tab("/surveys/{after_crowd(admin, size, crowd)}/shorter")
    expect estimate_for(tab, ticked) == too_few(count)
  })
}

test "too few visits is the reason until the 30th, and then too few who answered" with test_tabs {
  play(() => {
    admin = signed_in("admin")
    id = after_crowd(admin, 3, "0".repeat(29))
    tab = admin.open_tab("/surveys/{id}/shorter")
    expect estimate_for(tab, "AB") == ["An estimate needs at least 30 visits. There have been 29."]
    add_crowd(id, "0")
    expect becomes_true(5s, () => estimate_shown(tab) == too_few(0))
  })
}

test "there's no estimate for a question that no visit that counts was shown" with test_tabs {
  play(() => {
    admin = signed_in("admin")
    id = after_crowd(admin, 3, "100".repeat(15))
    for round in 1..=15 { _ = set_visit_aside(admin, id, 3 * round) }
    expect estimate_for(admin.open_tab("/surveys/{id}/shorter"), "C")
      == ["Nobody has got that far, so there's nothing to estimate from."]
  })
}

test "two questions that put most people off don't count against the others" with test_tabs {
  set_time_limit(3m)
  play(() => {
    admin = signed_in("admin")
    id = after_crowd(admin, 4, put_off_by_two(1_000, 25, 2))
    expect estimate_for(admin.open_tab("/surveys/{id}/shorter"), "AC") == [
      "About 100%",
      "would finish, against 0% now. That's about 1000 of the 1000 so far.",
      "Give or take 3 percentage points.",
    ]
  })
}

test "an open screen's estimate goes when only four of those who got that far count"
    with test_tabs {
  set_time_limit(2m)
  play(() => {
    admin = signed_in("admin")
    id = after_crowd(admin, 4, put_off_by_two(200, 5, 2))
    tab = admin.open_tab("/surveys/{id}/shorter")
    expect estimate_for(tab, "AC")[0] == "About 100%"
    _ = set_visit_aside(admin, id, 2)
    wait(5s)
    expect estimate_shown(tab) == too_few(4)
    expect estimate_for(tab, "A")[0] == "About 100%"
  })
}

test "an estimate isn't rounded up past those who could have finished" with test_tabs {
  play(() => {
    admin = signed_in("admin")

    // One each leaves at A and B without having seen C, and one leaves at C.
    id = after_crowd(admin, 3, "0032" + "3".repeat(26))
    expect estimate_for(admin.open_tab("/surveys/{id}/shorter"), "AB") == [
      "About 93%",
      "would finish, against 90% now. That's about 28 of the 30 so far.",
      "Give or take 20 percentage points.",
    ]
  })
}

test "the example opens with a rounded estimate and its margin" with test_tabs {
  play(() => {
    expect estimate_shown(invited("cy").0.open_tab("/example")) == [
      "About 70%",
      "would finish, against 43% now. That's about 336 of the 480 so far.",
      "Give or take 10 percentage points.",
    ]
  })
}

test "the example finds the reasons that its visitors were given" with test_tabs {
  play(() => {
    tab = invited("cy").0.open_tab("/")
    tab.click("See an example")
    expect tab.texts(css(".verdict h2")) == ["It's question D, and the length"]
  })
}

test "every screen of a twelve-question survey fits a phone" with test_tabs {
  set_time_limit(2m)
  play(() => {
    admin = signed_in("admin")
    id = opened(admin, ["Would you describe your visit as worthwhile?"; 12])
    add_crowd(id, "c3")
    tab = admin.open_tab("/")
    tab.resize(360, 740)
    for screen in ["Ice Age", "Shorter version", "Answers", "Visits", "Setup", "Preview", "Start"] {
      tab.click(screen)
      expect not tab.overflows_horizontally(css("html"))
    }
  })
}

test "all five tabs are in view on a phone, whichever is selected" with test_tabs {
  set_time_limit(2m)
  play(() => {
    admin = signed_in("admin")
    tab = admin.open_tab("/surveys/{after_seven_visits(admin)}/setup")
    names: List<Text> = ["Walk-aways", "Shorter version", "Answers", "Visits", "Setup"]
    for width in [360, 280, 415, 416] {
      tab.resize(width, 740)
      for name in names {
        tab.click(role(:tab, name))
        expect tab.texts(css("[role=tab][aria-selected=true]")) == [name]
        expect tab.texts(css("[role=tab]")) == names
        expect not tab.overflows_horizontally(css("[role=tablist]"))
        expect names.all(other => not tab.overflows_horizontally(role(:tab, other)))
        boxes = tab.bounding_boxes(css("[role=tab]"))
        expect boxes.all(box => box.x >= 0.0 and box.x + box.width <= F64(width))
        expect boxes.all(box => boxes.count(other => other.overlaps(box)) == 1)
      }
    }
  })
}

// The look limits a paragraph's width, so centering its words doesn't center them on the page.
test "each paragraph that should be centered is, at any width" with test_tabs {
  set_time_limit(2m)
  play(() => {
    admin = signed_in("admin")
    (visited, unvisited) = (after_seven_visits(admin), opened(admin, ["A", "B"]))
    tab = admin.open_tab("/")
    screens: List<(Text, Str, Str)> = [
      ("/surveys/{unvisited}", ".empty", ".empty p"),
      ("/surveys/{unvisited}/shorter", ".empty", ".empty p"),
      ("/surveys/{visited}/shorter", ".by-length ol", ".axis-label"),
      ("/example", ".by-length ol", ".axis-label"),
    ]

    for (address, frame, words) in screens {
      tab.visit(address)
      for width in [360, 800, 1280, 1920] {
        tab.resize(width, 800)
        (outer, inner) = (tab.bounding_box(css(frame)), tab.bounding_box(css(words)))
        expect (inner.x + inner.width / 2.0 - outer.x - outer.width / 2.0).abs() < 1.0
      }
    }
  })
}
