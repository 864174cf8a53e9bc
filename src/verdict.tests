// The verdict that a curator reads after a given crowd. share/diagnosis.tests has its statistics.
import test_tabs { css }
import server/scenarios { becomes_true }
import ./helpers { add_crowd, after_crowd, opened, signed_in }
import ./main { play }

with scenarios, test_tabs

test "the verdict waits for 30 visits, and then names the cause" {
  play(() => {
    admin = signed_in("admin")

    // Each three visitors begin at Age, Budget and Comfy, and answer this many questions.
    (three, verdict, evidence) = each(
      (
        "102",
        "It's question B",
        "Question B, “Budget?”, loses 100% of those who reach it. The others lose 0%.",
      ),
      (
        "222",
        "It's the length",
        "Visitors tire. From the 3rd position on, the quitting rate is 100%, up from 0%.",
      ),
      (
        "000",
        "It's the first screen",
        "100% leave at their first question, without answering anything.",
      ),
      ("333", "Nearly everyone finishes", ""),
    )

    id = opened(admin, ["Age?", "Budget?", "Comfy?"])
    add_crowd(id, three.repeat(10)[..29])
    tab = admin.open_tab("/surveys/{id}")
    expect tab.texts(css(".verdict h2")) == ["Too early to say"]
    add_crowd(id, three[2..])
    expect becomes_true(5s, () => tab.texts(css(".verdict h2")) == [verdict])
    expect tab.texts(css(".verdict li")).join(" ") == evidence
  })
}

test "nearly everyone finishes if nine in ten do, and not if fewer do" {
  play(() => {
    admin = signed_in("admin")
    id = after_crowd(admin, 3, "000" + "3".repeat(27))
    tab = admin.open_tab("/surveys/{id}")
    expect tab.texts(css(".verdict h2")) == ["Nearly everyone finishes"]
    add_crowd(id, "0")
    expect becomes_true(5s, () => tab.texts(css(".verdict h2")) == ["No one cause stands out"])
  })
}

test "the verdict names each of two bad questions" {
  play(() => {
    admin = signed_in("admin")

    // Everyone leaves at the first of B and D that they come to.
    id = after_crowd(admin, 5, "10102".repeat(12))
    tab = admin.open_tab("/surveys/{id}")
    expect tab.texts(css(".verdict h2")) == ["It's questions B and D"]
    expect tab.texts(css(".verdict li")).sorted() == [
      "Question B, “B”, loses 100% of those who reach it. The others lose 0%.",
      "Question D, “D”, loses 100% of those who reach it. The others lose 0%.",
    ]
  })
}

test "the verdict doesn't say that every question loses people when it's first" {
  play(() => {
    admin = signed_in("admin")

    // Only those who begin at B leave.
    id = after_crowd(admin, 3, "303".repeat(20))
    expect admin.open_tab("/surveys/{id}").texts(css(".verdict li")).last()
      == "33% leave at their first question, without answering anything."
  })
}

test "the verdict doesn't say that positions are alike when the early ones lose most" {
  play(() => {
    admin = signed_in("admin")

    // Four leave at each of the first two positions, which is one too few to name a cause.
    id = after_crowd(admin, 5, "00001111" + "5".repeat(32))
    tab = admin.open_tab("/surveys/{id}")
    expect tab.texts(css(".position-rates b")) == ["10%", "11%", "0%", "0%", "0%"]
    expect tab.texts(css(".verdict p")).last()
      == "No one question stands out from the rest, and quitting doesn't clearly rise with the length. More visits may yet show a cause."
  })
}

test "the length isn't blamed when the shortest version would keep nobody more" {
  play(() => {
    admin = signed_in("admin")
    id = after_crowd(admin, 5, "15".repeat(30))
    tab = admin.open_tab("/surveys/{id}/shorter")
    expect tab.texts(css(".by-length b")) == ["100%", "50%", "50%", "50%", "50%"]
    tab.visit("/surveys/{id}")
    expect tab.texts(css(".position-rates b")) == ["0%", "50%", "0%", "0%", "0%"]
    expect tab.texts(css(".verdict h2")) == ["It's the start"]
  })
}

test "early leaving is told from tiring, on the survey and in the list" {
  set_time_limit(2m)
  play(() => {
    admin = signed_in("admin")

    // Visitors answer this many questions, in turn and over again.
    crowd: (Int, Str, Str, List<Text>) = each(
      (
        5,
        "15",
        "It's the start",
        [
          "Visitors leave early: 0% at their first question, and 50% of the rest at their second. Later positions lose 0%.",
        ],
      ),
      (
        5,
        "0015",
        "It's the start",
        [
          "Visitors leave early: 50% at their first question, and 50% of the rest at their second. Later positions lose 0%.",
        ],
      ),
      (
        5,
        "1514",
        "It's the length, and the start",
        [
          "Visitors tire. From the 5th position on, the quitting rate is 50%, up from 0%.",
          "Visitors leave early: 0% at their first question, and 50% of the rest at their second. Later positions lose 17%.",
        ],
      ),
      (
        5,
        "3455",
        "It's the length",
        ["Visitors tire. From the 4th position on, the quitting rate is 29%, up from 0%."],
      ),
      (
        5,
        "1",
        "It's the start",
        ["Visitors leave early: 0% at their first question, and 100% of the rest at their second."],
      ),
      (
        2,
        "1122",
        "It's the start",
        ["Visitors leave early: 0% at their first question, and 50% of the rest at their second."],
      ),
    )

    (size, pattern, verdict, evidence) = crowd
    _ = after_crowd(admin, size, pattern.repeat(60 / pattern.size))
    tab = admin.open_tab("/")
    expect tab.texts(css(".outcome > strong")) == [verdict]
    tab.click("Ice Age")
    expect tab.texts(css(".verdict h2")) == [verdict]
    expect tab.texts(css(".verdict li")) == evidence
  })
}

test "the start isn't named when bad questions explain the second position" {
  play(() => {
    admin = signed_in("admin")

    // Everyone leaves on reaching B or D.
    id = after_crowd(admin, 4, "10".repeat(20))
    tab = admin.open_tab("/surveys/{id}")
    expect tab.texts(css(".position-rates b")) == ["50%", "100%", "–", "–"]
    expect tab.texts(css(".verdict h2")) == ["It's questions B and D"]
  })
}
