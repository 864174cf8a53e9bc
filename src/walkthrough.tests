// README.md's "A first survey", step by step. If one changes, change the other.
import test_tabs { css, open_tab }
import server/scenarios { wait }
import ./helpers { sign_in_by_form }
import ./main { play }

with scenarios, test_tabs

test "a newcomer writes a survey, answers it three times, and reads the results" {
  set_time_limit(2m)
  play(() => {
    staff = open_tab("/")
    sign_in_by_form(staff, "admin", "a-password")
    staff.click("New survey")
    staff.type("Title", "Ice Age")
    staff.click("Create")
    for (prompt, format) in [
      ("Who did you come with?", "choice"),
      ("What do you earn?", "written"),
      ("How much did you learn?", "scale"),
    ] {
      staff.click("Add a question")
      staff.type("Question", prompt)
      staff.type("Visitors answer by", format)
      if format == "choice" { staff.type("Choices, one on each line", "Alone\nFamily") }
      staff.click("Save question")
    }

    staff.click("Open to visitors")
    staff.click("Copy link")
    id = Text(staff.copied()?.cut_text("/gallery/").1 else panic("the link was copied"))
    gallery = open_tab("/gallery/{id}", browser: "private")
    for press in ["Start", "Family", "I'd like to stop", "Next visitor"] { gallery.click(press) }
    for press in ["Start", "I'd like to stop", "Next visitor"] { gallery.click(press) }
    for press in ["Start", "4", "Alone"] { gallery.click(press) }
    gallery.type("Your answer", "Enough")
    gallery.click("Next")

    wait(5s)
    staff.click("Walk-aways")
    expect staff.texts(css(".verdict h2")) == ["Too early to say"]
    expect staff.texts(css(".stats dd"))[..3] == ["3", "33%", "1 visitor"]
    expect staff.texts(css(".question-rates td:not(:first-child)"))
      == ["2", "0", "0%", "3", "2", "67%", "1", "0", "0%"]
    expect staff.texts(css(".position-rates b")) == ["33%", "50%", "0%"]

    staff.click("Shorter version")
    expect staff.texts(css(".by-length small")) == ["2 of 3", "1 of 3", "1 of 3"]
    staff.click("Answers")
    expect staff.texts(css(".picks .count")) == ["1", "1", "0", "0", "0", "1", "0"]
    expect staff.texts(css(".comment")) == ["Enough"] and staff.is_visible("Download CSV")
  })
}
