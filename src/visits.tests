import test_tabs { BrowserTab, css, open_blank_tab }
import time
import extra/data_table { Query }
import server/scenarios { TestClient, anonymous, becomes_true, wait }
import ./account { sign_in_by_form, signed_in }
import ./gallery { arrive, opened, visit_for }
import ./main { play }
import ./people { invited }

with scenarios, test_tabs

// A scene starts just after 09:00 UTC, so these are times on the day after.
pub const day = "2027-03-02"

pub fn at(clock: Str, on: Str = day) -> Moment {
  time.parse("{on}T{clock}{if clock.size == 5 { ":00" } else { "" }}Z") else panic("it's a time")
}

pub fn between(from: Str, to: Str, on: Str = day) -> Stretch {
  Stretch { from: at(from, on: on), to: at(to, on: on) }
}

pub fn wait_until(moment: Moment) { wait(moment - Clock.now()) }

// Five questions, and a visit each minute from 9:00 to 10:29. Of the first sixty, the odd ones
// leave on reaching C and the even ones finish. The other thirty leave without answering.
pub fn the_morning(evaluator: TestClient) -> Text {
  id = opened(evaluator, ["A", "B", "C", "D", "E"])
  for number in 0..90 {
    wait_until(at("09:00") + 1m * number)
    until_c = [2, 1, 0, 4, 3][number % 5]
    _ = visit_for(id, if number >= 60 { 0 } else if number % 2 == 0 { until_c } else { 5 })
  }

  id
}

// Signs someone in on a device that's in this time zone.
pub fn tab_in(zone: Str, name: Str, address: Str) -> BrowserTab {
  tab = open_blank_tab(browser: "{name} in {zone}")
  tab.set_time_zone(zone)
  tab.visit(address)
  sign_in_by_form(tab, name, "a-password")
  tab
}

pub fn narrow(tab: BrowserTab, from: Str, to: Str, on: Str = day) {
  tab.type("From", "{on}T{from}")
  tab.type("To", "{on}T{to}")
  tab.click("Narrow")
}

// The cells of one column of the visits, which count from 1.
pub fn column(tab: BrowserTab, place: Int) -> List<Text> {
  tab.texts(css(".visits tbody tr > :nth-child({place})"))
}

pub fn countdown(first: Int, last: Int) -> List<Text> {
  List.filled_by(first - last + 1, index => "{first - index}")
}

test "a curator pages through the visits, and narrows them to a stretch" {
  play(() => {
    id = the_morning(signed_in("admin"))
    tab = invited("cy").0.open_tab("/surveys/{id}")
    tab.click(css("[role=tab]", text: "Visits"))
    expect column(tab, 1) == countdown(90, 66)
    tab.click("Next page")
    expect column(tab, 1) == countdown(65, 41)

    narrow(tab, "10:00", "10:30")
    expect tab.is_visible("30 visits began from Mar 2, 2027, 10:00 AM to Mar 2, 2027, 10:30 AM.")
      and column(tab, 1) == countdown(90, 66)
    tab.click("Next page")
    expect column(tab, 1) == countdown(65, 61)
    narrow(tab, "09:00", "09:01")
    expect tab.is_visible("1 visit began from Mar 2, 2027, 9:00 AM to Mar 2, 2027, 9:01 AM.")
      and column(tab, 1) == ["1"]
    narrow(tab, "10:30", each("10:30", "10:00"))
    expect tab.is_visible("To must be later than From.") and column(tab, 1) == ["1"]
    narrow(tab, "10:30", "11:00")
    expect tab.is_visible("0 visits began from Mar 2, 2027, 10:30 AM to Mar 2, 2027, 11:00 AM.")
    tab.click("Show all")
    expect column(tab, 1) == countdown(90, 66) and tab.value("From") == ""
  })
}

test "each visit is listed as it goes, in the reader's time zone, and only for staff" {
  play(() => {
    admin = signed_in("admin")
    id = opened(admin, ["A", "B", "C"])
    wait_until(at("09:59:59"))
    tab = tab_in("Europe/Paris", "admin", "/surveys/{id}/visits")
    expect tab.is_visible("There are no visits to list.")

    wait_until(at("10:10:20"))
    for answer_count in [3, 1] { _ = visit_for(id, answer_count) }
    _ = visit_for(opened(admin, ["X", "Y"]), 0)
    ticket = arrive(id).ticket
    expect becomes_true(5s, () => column(tab, 4) == ["answering", "walked away", "finished"])
    expect column(tab, 1) == ["3", "2", "1"] and column(tab, 3) == ["0", "1", "3"]
    expect column(tab, 2)[2] == "Mar 2, 2027, 11:10:20 AM"

    listing = Server.visits.list(id, none, Query {})
    expect not admin.post_call(listing).body.contains(ticket)
    expect anonymous().send(listing) fails e and e.kind is :signed_out
  })
}
