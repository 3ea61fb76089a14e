import test_tabs { css, wait }
import time
import server/scenarios { anonymous }
import ./account { joined, signed_in }
import ./main { play }

with scenarios

// A scene starts on 1 March 2027.
pub fn march(day: Int) -> time.Date { time.Date.of(2027, 3, day) else panic("not a day of March") }

pub fn havbris(day: Int = 12) -> TripDetails {
  TripDetails { vessel: "Havbris", port: "Tromsø", expected_on: march(day) }
}

test "the office opens a trip, and a buyer sees it" with test_tabs {
  play(() => {
    (office, ann) = (signed_in("admin").open_tab("/"), joined("ann").open_tab("/"))
    expect ann.is_visible("No trip is on sale right now.") and not ann.is_visible("Open a trip")
    office.click("Open a trip")
    office.type("Vessel", "Havbris")
    office.type("Landing port", "Tromsø")
    office.type("Expected landing", "2027-02-28")
    office.click("Open it")
    expect office.is_visible("That day has already passed.")
    office.type("Expected landing", "2027-03-12")
    office.click("Open it")
    wait(15s)
    expect ann.has_text(css(".trip-card"), "Due in Tromsø on Mar 12, 2027, in 11 days")
  })
}

test "today is the day in Norway" {
  play(() => {
    office = signed_in("admin")
    _ = office.send(Server.trips.open(havbris(day: 1)))
    scenarios.wait(14h + 30m)  // It's now 23:30 UTC, and past midnight in Norway.
    expect office.send(Server.trips.open(havbris(day: 1))) fails e and e.kind is :invalid
  })
}

test "a buyer can't open a trip, and a visitor can't see one" {
  play(() => {
    expect joined("ann").send(Server.trips.open(havbris())) fails e and e.kind is :forbidden
    expect anonymous().send(Server.trips.list()) fails e and e.kind is :signed_out
  })
}

test "an overdue trip says so, and the office can change its port and then its day" with test_tabs {
  play(() => {
    id = signed_in("admin").send(Server.trips.open(havbris(day: 2)))
    scenarios.wait(72h)
    tab = signed_in("admin").open_tab("/trips/{id}")
    tab.click("Edit trip")
    tab.type("Landing port", "Båtsfjord")
    tab.click("Save")
    expect tab.is_visible("Was due in Båtsfjord on Mar 2, 2027, and is still taking orders")
    tab.click("Edit trip")
    tab.type("Expected landing", "2027-03-03")
    tab.click("Save")
    expect tab.is_visible("That day has already passed.")
    tab.type("Expected landing", "2027-03-05")
    tab.click("Save")
    expect tab.is_visible("Due in Båtsfjord on Mar 5, 2027, tomorrow")
  })
}
