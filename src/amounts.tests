// What orders cost, as their buyers and the office see it.
import test_tabs { wait }
import server/scenarios
import ./account { joined }
import ./main { play }
import ./helpers/buyer_calls { large, medium, of_any, of_large, ordering, orders_of, small }
import ./helpers/office_calls { cut_to, set_prices }
import ./helpers/order_page { amounts, quoted }
import ./helpers/sales { dearest_species, eight_grades, priced_sale, with_species }

with scenarios, test_tabs

test "an order's amount follows the grades that it gets, at the prices that it holds" {
  play(() => {
    (sale, ann, bo) = (priced_sale(), joined("ann"), joined("bo"))
    _ = ann.send(ordering(sale, of_any(60, [large, medium]), [60.00, 50.00]))
    tab = ann.open_tab("/trips/{sale.trip}")
    expect amounts(tab) == ["Large: 60 at 60.00", "Medium: 0 at 50.00", "Amount: 90,000.00 kr"]

    _ = bo.send(ordering(sale, of_large(70), [60.00]))
    set_prices(sale, [99.00, 98.00, 97.00])
    wait(15s)
    expect amounts(tab) == ["Large: 30 at 60.00", "Medium: 30 at 50.00", "Amount: 82,500.00 kr"]
  })
}

test "the office sees each standing order's prices and amount, or that they're to be agreed" {
  play(() => {
    (sale, ann) = (priced_sale(), joined("ann"))
    haddock = with_species(sale, "Haddock", 20.0, "Large", [40])
    _ = ann.send(ordering(sale, of_any(7, [small]), [none, none, 40.00]))
    _ = ann.send(ordering(sale, of_large(5), [60.00]))
    _ = ann.send(ordering(haddock, of_large(10)))
    cut_to(sale, orders_of(ann, sale)[1], 0)
    set_prices(haddock, [30.00])
    expect amounts(sale.office.open_tab("/trips/{sale.trip}/orders"))
      == ["Small: 7 at 40.00", "7,000.00", "Large: 10", "To be agreed"]
    expect amounts(ann.open_tab("/trips/{sale.trip}"))
      == ["Small: 7 at 40.00", "Amount: 7,000.00 kr", "Large: 10", "Amount: To be agreed"]
  })
}

test "each grade's amount is rounded down by itself, so an order can cost less than its most" {
  play(() => {
    redfish = with_species(priced_sale(), "Redfish", 22.5, "Large\nMedium", [1, 10])
    set_prices(redfish, [41.25, 41.25])
    tab = joined("ann").open_tab("/trips/{redfish.trip}")
    tab.click("Order Redfish")
    for grade in ["Large", "Medium"] { tab.click(grade) }
    tab.type("Cartons", "2")
    expect quoted(tab)[2..] == ["It will cost at most 1,856.25 kr"]
    tab.click("Place the order")
    expect amounts(tab) == ["Large: 1 at 41.25", "Medium: 1 at 41.25", "Amount: 1,856.24 kr"]
  })
}

test "the dearest order there can be is exact to the øre" {
  play(() => {
    ling = dearest_species(priced_sale(), "Ling")
    tab = joined("ann").open_tab("/trips/{ling.trip}")
    tab.click("Order Ling")
    for grade in eight_grades.lines() { tab.click(grade) }
    tab.type("Cartons", "9999999")
    expect quoted(tab)[8..] == ["It will cost at most 9,999,899,000,010.00 kr"]
    tab.click("Take them all")
    expect quoted(tab)[8..] == ["It will cost at most 7,999,912,000,080.00 kr"]
    tab.click("Place the order")
    expect amounts(tab)[8..] == ["Amount: 7,999,912,000,080.00 kr"]
  })
}
