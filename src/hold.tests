import test_tabs { BrowserTab, css, wait }
import server/scenarios
import ./account { joined }
import ./main { play }
import ./helpers/buyer_calls { first_order, large, medium, of_any, ordering, small }
import ./helpers/office_calls { cut_to, report }
import ./helpers/sales { open_sale }

with scenarios

test "the office adds a usual species with grades of its own, and removes another" with test_tabs {
  play(() => {
    sale = open_sale()
    tab = sale.office.open_tab("/trips/{sale.trip}")
    tab.click("Add a species")
    tab.click("Haddock")
    tab.type("Kilos in a carton", "22.5")
    tab.type("Size grades", " 1+ kg \n\nUnder 1 kg\n")
    tab.click("Add it")
    tab.click("Remove Cod")
    expect tab.texts(css(".lot h2")) == ["Haddock"]
    expect tab.texts(css(".grade-name")) == ["1+ kg", "Under 1 kg"]
    expect tab.has_text(css(".lot"), "22.5 kg each")
  })
}

test "a species that makes no sense is refused, with the reason" {
  play(() => {
    sale = open_sale()
    for (name, grades, reason) in [
      ("COD", "Big", "This trip already has COD."),
      ("Ling", " \n", "Enter at least one grade."),
      ("Ling", "Big\nbig", "That has a grade twice."),
      ("Ling", "1\n2\n3\n4\n5\n6\n7\n8\n9", "A species can have up to 8 grades."),
      ("Ling", "The very biggest of them all", "Keep each grade to 24 characters."),
    ] {
      adding = Server.hold.add_species(sale.trip, name, 25.0, grades)
      expect sale.office.send(adding) fails e and e.message == reason
    }

    _ = sale.office.send(Server.hold.add_species(sale.trip, "Ling", 25.0, "1\n2\n3\n4\n5\n6\n7\n8"))
    expect sale.lots().map(lot => lot.grades.size) == [3, 8]
  })
}

test "a buyer can't add or remove a species" with test_tabs {
  play(() => {
    (sale, ann) = (open_sale(), joined("ann"))
    tab = ann.open_tab("/trips/{sale.trip}")
    expect not tab.is_visible("Add a species") and not tab.is_visible("Remove Cod")
    expect ann.send(Server.hold.add_species(sale.trip, "Ling", 25.0, "Big")) fails e
      and e.kind is :forbidden
    expect ann.send(Server.hold.remove_species(sale.trip, sale.lot)) fails e
      and e.kind is :forbidden
  })
}

test "a species says why it can't be ordered, and stays listed once it has been" with test_tabs {
  play(() => {
    (sale, bo) = (open_sale(), joined("bo"))
    ann = joined("ann").open_tab("/trips/{sale.trip}")
    expect offer_on(ann) == ["None frozen yet"]
    report(sale, [100, 80, 30])
    expect offer_on(ann) == ["Order"]
    _ = bo.send(ordering(sale, of_any(210, [large, medium, small])))
    expect offer_on(ann) == ["Sold out for now"]
    cut_to(sale, first_order(bo, sale), 0)
    report(sale, [0, 0, 0])
    expect offer_on(ann) == ["None frozen yet"]

    office = sale.office.open_tab("/trips/{sale.trip}")
    expect office.is_visible("Set prices for Cod") and not office.is_visible("Remove Cod")
    expect sale.office.send(Server.hold.remove_species(sale.trip, sale.lot)) fails e
      and e.message == "Cod has been frozen or ordered, so it has to stay on the list."
  })
}

// The button to order, or what's in its place, once the page has heard of any change.
fn offer_on(tab: BrowserTab) -> List<Text> {
  wait(15s)
  tab.texts(css(".lot header .end > *"))
}
