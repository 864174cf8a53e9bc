import test_tabs { css }
import extra/data_table { Query }
import server/scenarios { anonymous, becomes_true }
import ./helpers {
  add_crowd, arrive, at, column, countdown, invited, narrow, opened, signed_in, tab_in, the_morning,
  visit_for, wait_until,
}
import ./main { play }

with scenarios, test_tabs

test "a curator pages through the visits, and narrows them to a stretch" {
  play(() => {
    id = the_morning(signed_in("admin"))
    tab = invited("cy").0.open_tab("/surveys/{id}")
    tab.click(css("[role=tab]", text: "Visits"))
    expect column(tab, 1) == countdown(90, 66)
    tab.click("Next page")
    expect column(tab, 1) == countdown(65, 41)

    narrow(tab, "10:00", "10:30")
    expect tab.is_visible("30 visits began from Mar 2, 2027, 10:00 AM to Mar 2, 2027, 10:30 AM.")
      and column(tab, 1) == countdown(90, 66)
    tab.click("Next page")
    expect column(tab, 1) == countdown(65, 61)
    narrow(tab, "09:00", "09:01")
    expect tab.is_visible("1 visit began from Mar 2, 2027, 9:00 AM to Mar 2, 2027, 9:01 AM.")
      and column(tab, 1) == ["1"]
    narrow(tab, "10:30", each("10:30", "10:00"))
    expect tab.is_visible("To must be later than From.") and column(tab, 1) == ["1"]
    narrow(tab, "10:30", "11:00")
    expect tab.is_visible("0 visits began from Mar 2, 2027, 10:30 AM to Mar 2, 2027, 11:00 AM.")
    tab.click("Show all")
    expect column(tab, 1) == countdown(90, 66) and tab.value("From") == ""
  })
}

test "each visit is listed as it goes, in the reader's time zone, and only for staff" {
  play(() => {
    admin = signed_in("admin")
    id = opened(admin, ["A", "B", "C"])
    wait_until(at("09:59:59"))
    tab = tab_in("Europe/Paris", "admin", "/surveys/{id}/visits")
    expect tab.is_visible("There are no visits to list.")

    wait_until(at("10:10:20"))
    add_crowd(id, "31")
    _ = visit_for(opened(admin, ["X", "Y"]), 0)
    ticket = arrive(id).ticket
    expect becomes_true(5s, () => column(tab, 4) == ["answering", "walked away", "finished"])
    expect column(tab, 1) == ["3", "2", "1"] and column(tab, 3) == ["0", "1", "3"]
    expect column(tab, 2)[2] == "Mar 2, 2027, 11:10:20 AM"

    listing = Server.visits.list(id, none, Query {})
    expect not admin.post_call(listing).body.contains(ticket)
    expect anonymous().send(listing) fails e and e.kind is :signed_out
  })
}
