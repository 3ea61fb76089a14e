import calls { Edit }
import test_tabs { BrowserTab, css, wait }
import server/scenarios { TestClient }
import ./account { joined }
import ./hold
import ./main { play }
import ./orders { Terms }
import ./people { invited }
import ./trips { TripDetails }
import ./helpers/buyer_calls {
  cancelling, large, last_order, medium, of_any, of_large, ordering, small,
}
import ./helpers/list_page { fits_on_paper, printed, sheet }
import ./helpers/office_calls { fixing, report }
import ./helpers/sales { Sale, havbris, stocked_sale }

with scenarios

// Bo gets 45 large. Ann's two orders that stand get 55 large, 65 + 15 medium and 5 small.
fn busy_sale() -> (Sale, TestClient) {
  (sale, bo, ann) = (stocked_sale(), joined("Bo"), joined("ann"))
  _ = bo.send(ordering(sale, of_large(45)))
  _ = ann.send(ordering(sale, Terms { cartons: 120, grades: [large, medium], reference: "PO 1" }))
  _ = ann.send(ordering(sale, Terms { cartons: 20, grades: [medium, small], reference: "PO 2" }))
  _ = ann.send(ordering(sale, of_any(9, [small])))
  ann.send(cancelling(last_order(ann, sale)))
  (sale, ann)
}

const anns_sheet: List<Text> = [
  "Cod", "Large", "PO 1", "55", "1,375 kg",
  "Cod", "Medium", "PO 1, PO 2", "80", "2,000 kg",
  "Cod", "Small", "PO 2", "5", "125 kg",
]

test "the office fixes the allocation, and gets a list for each buyer and one of what's unsold"
    with test_tabs {
  play(() => {
    (sale, _) = busy_sale()
    tab = sale.office.open_tab("/trips/{sale.trip}")
    tab.click("Unloading")
    expect tab.is_visible("185 cartons for 2 buyers, and 25 cartons unsold.")
    expect tab.texts(css(".sheet hgroup p:last-child"))[0]
      == "Havbris · Tromsø · Expected on Mar 12, 2027 · Draft, which may still change"
    tab.click("Fix the allocation")
    tab.click("Fix it for good")

    expect tab.texts(css(".sheet hgroup p:last-child"))[0]
      == "Havbris · Tromsø · Fixed on Mar 1, 2027"
    expect tab.texts(css(".sheet h2")) == ["ann", "Bo", "Unsold"]
    expect sheet(tab, "ann") == anns_sheet
    expect sheet(tab, "Bo") == ["Cod", "Large", "", "45", "1,125 kg"]
    expect sheet(tab, "Unsold") == ["Cod", "Small", "", "25", "625 kg"]
    expect tab.texts(css(".sheet-total > *"))
      == ["140 cartons", "3,500 kg", "45 cartons", "1,125 kg", "25 cartons", "625 kg"]
    expect not tab.is_visible("Fix the allocation") and not tab.is_visible("Enter a report")

    tab.type("Buyer", "Bo (Bo@example.com)")
    expect tab.texts(css(".sheet h2")) == ["Bo"]
    tab.click("Download CSV")
    file = tab.downloads()[0]
    expect file.name == "Havbris 2027-03-12 unloading Bo.csv"
    expect file.text().replace("\"", "").lines()[1..]
      == ["Bo,Cod,Large,,45,1125.0,Bo@example.com,,"]
  })
}

test "if the chosen buyer cancels, the office isn't given everyone's lists in place of theirs"
    with test_tabs {
  play(() => {
    ((sale, _), cy) = (busy_sale(), joined("cy"))
    _ = cy.send(ordering(sale, of_any(6, [small])))
    tab = sale.office.open_tab("/trips/{sale.trip}/unloading")
    tab.type("Buyer", "cy (cy@example.com)")
    cy.send(cancelling(last_order(cy, sale)))
    wait(15s)
    expect tab.texts(css(".sheet h2")) == []
    expect tab.is_visible("That buyer has nothing to collect from this trip.")
    tab.type("Buyer", "Every buyer")
    expect tab.texts(css(".sheet h2")) == ["ann", "Bo", "Unsold"]
  })
}

test "whoever the address picks, no sheet or file has anyone else's cartons" with test_tabs {
  play(() => {
    ((sale, _), _) = (busy_sale(), joined("cy"))
    if each(false, true) { sale.office.send(fixing(sale)) }
    everyone = sale.office.send(Server.people.list()).map(it => (copy it.id, copy it.name))
    for (id, name) in everyone + [("no-such-id", "nobody")] {
      tab = sale.office.open_tab("/trips/{sale.trip}/unloading?buyer={id}")
      has_list = name is "ann" | "Bo"
      expect tab.texts(css(".sheet h2")) == [copy name].filter(_ => has_list)
      expect tab.is_visible("Download CSV") == has_list
      if has_list {
        tab.click("Download CSV")
        rows = (tab.downloads().last()?.text() else "").replace("\"", "").lines()[1..]
        expect Set.of(rows.map(row => Text(row.cut(',').0))).into_list() == [copy name]
      }

      tab.close()
    }
  })
}

test "a buyer gets only their own list, and can no longer order" with test_tabs {
  play(() => {
    (sale, ann) = busy_sale()
    tab = ann.open_tab("/trips/{sale.trip}")
    sale.office.send(fixing(sale))
    wait(15s)
    expect tab.count(css(".lot button")) == 0
    expect tab.texts(css(".grade-room")) == ["0 of 100", "0 of 80", "25 of 30"]
    tab.click("Your unloading list")
    expect tab.texts(css(".sheet h2")) == ["ann"] and sheet(tab, "ann") == anns_sheet
    expect ann.send(Server.unloading.plan(sale.trip)) fails e and e.kind is :forbidden
    expect joined("cy")
      .open_tab("/trips/{sale.trip}/list")
      .is_visible("You have nothing to collect from this trip.")
  })
}

test "an order that comes while the office is being asked stops the landing" with test_tabs {
  play(() => {
    (sale, ann) = busy_sale()
    tab = sale.office.open_tab("/trips/{sale.trip}/unloading")
    tab.click("Fix the allocation")
    _ = ann.send(ordering(sale, of_any(25, [small])))
    wait(15s)
    tab.click("Fix it for good")
    expect tab.has_text(css("#notices"), "this has changed since you opened it")
    expect tab.is_visible("210 cartons for 2 buyers, and 0 cartons unsold.")
    tab.click("Fix the allocation")
    tab.click("Fix it for good")
    expect tab.is_visible("Landed")
  })
}

test "each species is sold by itself, and they share a buyer's list" with test_tabs {
  play(() => {
    (sale, ann) = (stocked_sale(), joined("ann"))
    ling = sale.office.send(Server.hold.add_species(sale.trip, "Ling", 22.5, "Long\nShort"))
    report(Sale { ..sale, lot: ling }, [40, 10])
    _ = ann.send(ordering(Sale { ..sale, lot: ling }, of_any(45, [0, 1])))
    _ = ann.send(ordering(sale, of_large(100)))

    tab = ann.open_tab("/trips/{sale.trip}")
    expect tab.texts(css(".lot[aria-label=Cod] .share")) == ["Large: 100"]
    expect tab.texts(css(".lot[aria-label=Ling] .share")) == ["Long: 40", "Short: 5"]
    expect tab.texts(css(".lot[aria-label=Ling] .grade-room")) == ["5 of 40", "5 of 10"]

    // A bar is drawn against the fullest grade of its own species.
    bar = tab.attribute(css(".lot[aria-label=Ling] li:last-child .unsold"), "style") else ""
    expect bar.contains(" 12.5%")

    sale.office.send(fixing(sale))
    tab.click("Your unloading list")
    expect sheet(tab, "ann") == [
      "Cod", "Large", "100", "2,500 kg", "Ling", "Long", "40", "900 kg", "Ling", "Short", "5",
      "112.5 kg",
    ]
    expect tab.texts(css(".sheet-total > *")) == ["145 cartons", "3,512.5 kg"]
  })
}

// ## The CSV's name

fn download_name(tab: BrowserTab) -> Text {
  wait(1s)
  tab.click("Download CSV")
  tab.downloads().last()?.name else panic("nothing was downloaded")
}

// Havbris is expected on 1 March, and only Ann has ordered.
fn anns_sale() -> (Sale, TestClient) {
  (sale, (ann, _)) = (stocked_sale(), invited("ann", known_as: "Ann"))
  _ = sale.office.send(Server.trips.update(sale.trip, Edit.of(havbris(), havbris(day: 1))))
  _ = ann.send(ordering(sale, of_large(60)))
  (sale, ann)
}

test "one buyer's file has their name, and the file for every buyer doesn't" with test_tabs {
  play(() => {
    (sale, ann) = anns_sale()
    office = sale.office.open_tab("/trips/{sale.trip}/unloading")
    expect download_name(office) == "Havbris 2027-03-01 draft.csv"
    office.type("Buyer", "Ann (ann@example.com)")
    expect download_name(office) == "Havbris 2027-03-01 draft Ann.csv"

    own = ann.open_tab("/trips/{sale.trip}/list")
    expect download_name(own) == "Havbris 2027-03-01 draft Ann.csv"
    sale.office.send(fixing(sale))
    wait(15s)
    expect download_name(own) == "Havbris 2027-03-01 unloading Ann.csv"
  })
}

test "however a file is got, it's named for a buyer exactly when it's meant for just that buyer"
    with test_tabs {
  set_time_limit(2m)
  (names, has_landed) = (["ann", "Bo", "cy"][..each(1..=3)], each(false, true))
  play(() => {
    (sale, buyers) = (stocked_sale(), names.map(name => joined(name)))
    for buyer in buyers { _ = buyer.send(ordering(sale, of_large(5))) }
    if has_landed { sale.office.send(fixing(sale)) }
    stem: Text = "Havbris 2027-03-12 {if has_landed { "unloading" } else { "draft" }}"
    office = sale.office.open_tab("/trips/{sale.trip}/unloading")
    for i, name in names {
      office.type("Buyer", "{name} ({name}@example.com)")
      expect download_name(office) == "{stem} {name}.csv"
      expect download_name(buyers[i].open_tab("/trips/{sale.trip}/list")) == "{stem} {name}.csv"
      office.type("Buyer", "Every buyer")
      expect download_name(office) == "{stem}.csv"
    }
  })
}

// ## On paper

test "a buyer's draft shows the expected landing" with test_tabs {
  play(() => {
    (sale, ann) = anns_sale()
    expect ann.open_tab("/trips/{sale.trip}/list").texts(css(".sheet hgroup p:last-child"))
      == ["Havbris · Tromsø · Expected on Mar 1, 2027 · Draft, which may still change"]
  })
}

test "the columns line up from one list to the next, whatever is in them" with test_tabs {
  set_time_limit(2m)
  reference = each("", "PO 1", "W".repeat(40))
  play(() => {
    sale = stocked_sale()
    lot = sale.office.send(
      Server.hold.add_species(sale.trip, "Greenland halibut", 1000.0, "Over 3 kg, headed")
    )
    report(Sale { ..sale, lot }, [999_999])
    _ = joined("ann").send(ordering(Sale { ..sale, lot }, of_any(999_999, [0])))
    terms = Terms { cartons: 5, grades: [medium], reference }
    _ = joined("bo").send(ordering(sale, terms))

    tab = printed(sale)
    columns = ["ann", "bo", "Unsold"].map(title => {
      tab.bounding_boxes(css(".sheet[aria-label^={title}] th")).map(box => (box.x, box.width))
    })

    expect columns[0].size == if reference.is_empty() { 4 } else { 5 }
    expect columns[1] == columns[0] and columns[2] == columns[0]
    expect not tab.overflows_horizontally(css(".sheet[aria-label^=ann] td:last-child"))
  })
}

test "a reference with no spaces doesn't push the cartons off the paper" with test_tabs {
  set_time_limit(2m)
  play(() => {
    sale = stocked_sale()
    terms = Terms { cartons: 5, grades: [medium], reference: "W".repeat(40) }
    _ = joined("ann").send(ordering(sale, terms))
    expect fits_on_paper(sale)
  })
}

test "a list fits on the paper with the longest of everything that people can type" with test_tabs {
  set_time_limit(2m)
  letter = each("W", "8", "Ø")
  play(() => {
    sale = stocked_sale()
    details = TripDetails { ..havbris(), vessel: letter.repeat(60), port: letter.repeat(60) }
    _ = sale.office.send(Server.trips.update(sale.trip, Edit.of(havbris(), details)))
    grades: Text = "{letter.repeat(24)}\nSmall"
    lot = sale.office.send(Server.hold.add_species(sale.trip, letter.repeat(60), 1000.0, grades))
    report(Sale { ..sale, lot }, [999_999, 999_999])

    (buyer, _) = invited("w".repeat(64), known_as: letter.repeat(100))
    terms = Terms { cartons: 1_500_000, grades: [0, 1], reference: letter.repeat(40) }
    _ = buyer.send(ordering(Sale { ..sale, lot }, terms))
    expect fits_on_paper(sale)
  })
}
