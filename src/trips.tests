import test_tabs { css, wait }
import server/scenarios { anonymous }
import ./account { joined, signed_in }
import ./main { play }
import ./helpers/buyer_calls { cancelling, large, last_order, medium, of_any, of_large, ordering }
import ./helpers/office_calls { fixing, report }
import ./helpers/sales { havbris, open_sale, stocked_sale }

with scenarios

test "the office opens a trip, and a buyer sees it" with test_tabs {
  play(() => {
    (office, ann) = (signed_in("admin").open_tab("/"), joined("ann").open_tab("/"))
    expect ann.is_visible("No trip is on sale right now.") and not ann.is_visible("Open a trip")
    office.click("Open a trip")
    office.type("Vessel", "Havbris")
    office.type("Landing port", "Tromsø")
    office.type("Expected landing", "2027-02-28")
    office.click("Open it")
    expect office.is_visible("That day has already passed.")
    office.type("Expected landing", "2027-03-12")
    office.click("Open it")
    wait(15s)
    expect ann.has_text(css(".trip-card"), "Due in Tromsø on Mar 12, 2027, in 11 days")
  })
}

test "today is the day in Norway" {
  play(() => {
    office = signed_in("admin")
    _ = office.send(Server.trips.open(havbris(day: 1)))
    scenarios.wait(14h + 30m)  // It's now 23:30 UTC, and past midnight in Norway.
    expect office.send(Server.trips.open(havbris(day: 1))) fails e and e.kind is :invalid
  })
}

test "a buyer can't open a trip, and a visitor can't see one" {
  play(() => {
    expect joined("ann").send(Server.trips.open(havbris())) fails e and e.kind is :forbidden
    expect anonymous().send(Server.trips.list()) fails e and e.kind is :signed_out
  })
}

test "an overdue trip says so, and the office can change its port and then its day" with test_tabs {
  play(() => {
    id = signed_in("admin").send(Server.trips.open(havbris(day: 2)))
    scenarios.wait(72h)
    tab = signed_in("admin").open_tab("/trips/{id}")
    tab.click("Edit trip")
    tab.type("Landing port", "Båtsfjord")
    tab.click("Save")
    expect tab.is_visible("Was due in Båtsfjord on Mar 2, 2027, and is still taking orders")
    tab.click("Edit trip")
    tab.type("Expected landing", "2027-03-03")
    tab.click("Save")
    expect tab.is_visible("That day has already passed.")
    tab.type("Expected landing", "2027-03-05")
    tab.click("Save")
    expect tab.is_visible("Due in Båtsfjord on Mar 5, 2027, tomorrow")
  })
}

test "the first screen totals what's unsold, and lists a trip as landed once it's fixed"
    with test_tabs {
  play(() => {
    (sale, ann) = (stocked_sale(), joined("ann"))
    _ = ann.send(ordering(sale, of_any(105, [large, medium])))
    _ = ann.send(ordering(sale, of_large(9)))
    ann.send(cancelling(last_order(ann, sale)))
    tab = ann.open_tab("/")
    expect tab.is_visible("105 of 210 cartons unsold")
      and tab.has_text(css(".trip-card"), "Last report Mar 1")
    expect (tab.attribute(css(".unsold"), "style") else "").contains(" 50%")

    _ = ann.send(ordering(sale, of_large(5)))
    sale.office.send(fixing(sale))
    wait(15s)
    expect tab.is_visible("No trip is on sale right now.")
    expect tab.texts(css("tbody td")) == ["Havbris", "Tromsø", "Mar 1, 2027", "210", "110"]
    tab.click("Havbris")
    expect tab.address() == "/trips/{sale.trip}/list"
  })
}

test "the office can discard a trip until its first report" with test_tabs {
  play(() => {
    sale = open_sale()
    expect joined("ann").send(Server.trips.discard(sale.trip)) fails e and e.kind is :forbidden
    tab = sale.office.open_tab("/trips/{sale.trip}")
    tab.click("Edit trip")
    tab.click("Discard the trip")
    tab.click("Discard it")
    expect tab.address() == "/" and tab.is_visible("No trip is on sale right now.")

    next = open_sale()
    report(next, [1, 0, 0])
    expect next.office.send(Server.trips.discard(next.trip)) fails e
      and e.message.contains("has to stay")
  })
}
