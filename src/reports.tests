import test_tabs { css }
import server/scenarios { wait }
import ./account { joined }
import ./hold
import ./main { play }
import ./people { invited }
import ./trips
import ./helpers/office_calls { frozen_cod, report }
import ./helpers/report_page { day_field, remark_field, save_report }
import ./helpers/sales { Sale, havbris, march, open_sale }

with scenarios

test "the office enters totals, and the log shows what each report added" with test_tabs {
  play(() => {
    sale = open_sale()
    _ = sale.office.send(Server.hold.add_species(sale.trip, "Haddock", 20.0, "Any size"))
    report(sale, [100, 40, 7])
    wait(24h)
    tab = sale.office.open_tab("/trips/{sale.trip}")
    tab.click("Enter a report")
    expect tab.value("Cod Large") == "100" and tab.value(day_field) == "2027-03-02"
    tab.type("Cod Large", "1150")
    tab.type("Cod Medium", "35")
    tab.type("Haddock Any size", "60")
    expect tab.texts(css("output")).filter(text => text != "") == ["+1,050", "−5", "+60"]
    tab.type(remark_field, "Good fishing")
    tab.click(save_report)
    expect frozen_cod(sale) == [1150, 35, 7]

    ann = joined("ann").open_tab("/trips/{sale.trip}/reports")
    expect not ann.is_visible("Enter a report")
    expect ann.texts(css("tbody td")).filter(text => text != "") == [
      "Mar 2, 2027",
      "+1,105",
      "1,252",
      "Cod +1,050, Cod (Medium) −5, Haddock +60",
      "Good fishing",
      "Mar 1, 2027",
      "+147",
      "147",
      "Cod +147",
    ]
  })
}

test "only the office is told who entered a report" with test_tabs {
  play(() => {
    (sale, (clerk, clerk_id)) = (open_sale(), invited("kari", :office, known_as: "Kari Nordmann"))
    report(Sale { ..sale, office: clerk }, [100, 40, 7])
    office = sale.office.open_tab("/trips/{sale.trip}/reports")
    expect office.is_visible("Entered by")
    expect office.texts(css("tbody td:last-child")) == ["Kari Nordmann"]

    ann = joined("ann").open_tab("/")
    for section in ["", "/list", "/reports"] { ann.visit("/trips/{sale.trip}{section}") }
    expect ann.is_visible("Cod +147") and not ann.is_visible("Entered by")
    expect not ann.received_text().contains("Kari") and not ann.received_text().contains(clerk_id)
  })
}

test "a report can't be for tomorrow, or put older totals over newer ones" {
  play(() => {
    sale = open_sale()
    expect report(sale, [5, 5, 5], day: 2) fails e and e.message == "That day hasn't come yet."
    wait(24h)
    report(sale, [9, 9, 9], day: 2)
    expect report(sale, [5, 5, 5], day: 1) fails e and e.message.contains("already in")
    report(sale, [9, 9, 8], day: 2)
    expect frozen_cod(sale) == [9, 9, 8]
  })
}

test "a report has to be the office's, and to fit the trip's species and grades" {
  play(() => {
    sale = open_sale()
    expect report(sale, each([1, 2], [1, 2, 3, 4])) fails e and e.message.contains("doesn't match")
    was = sale.office.send(Server.reports.blank(sale.trip)).tally
    doubled = Edit.of(was, Tally { lots: was.lots + was.lots })
    expect sale.office.send(Server.reports.enter(sale.trip, doubled, march(1), "")) fails e
      and e.kind is :invalid
    entering = Server.reports.enter(sale.trip, Edit.of(was, was), march(1), "")
    expect joined("ann").send(entering) fails e and e.kind is :forbidden
  })
}

test "a species that has cartons stays, and the next trip has it with none" {
  play(() => {
    sale = open_sale()
    report(sale, [0, 0, 1])
    expect sale.office.send(Server.hold.remove_species(sale.trip, sale.lot)) fails e
      and e.kind is :invalid
    next = sale.office.send(Server.hold.lots(sale.office.send(Server.trips.open(havbris()))))
    expect next.map(lot => lot.name) == ["Cod"] and next[0].grades.map(it => it.frozen) == [0, 0, 0]
  })
}
