// Which prices an order takes, and which it keeps.
import test_tabs { wait }
import server/scenarios
import ../share/money { Price }
import ./account { joined }
import ./main { play }
import ./orders { Terms }
import ./helpers/buyer_calls {
  at, changing, first_order, large, medium, of_any, of_large, ordering, orders_of,
}
import ./helpers/office_calls { cut_to, set_prices }
import ./helpers/order_page { quoted }
import ./helpers/sales { priced_sale, stocked_sale }

with scenarios

test "an order is only accepted at the current prices of the grades that it ticks" {
  play(() => {
    (sale, ann) = (priced_sale(), joined("ann"))
    terms = Terms { cartons: 60, grades: [large, medium] }
    others: List<List<Price?>> = [
      [],
      [60.00],
      [59.99, 50.00],
      [60.00, 50.01],
      [50.00, 60.00],
      [60.00, 50.00, 40.00],
    ]
    for shown in others {
      expect ann.send(ordering(sale, terms, shown)) fails e and e.code == "price_has_changed"
    }

    _ = ann.send(ordering(sale, terms, [60.00, 50.00]))
    expect orders_of(ann, sale).map(it => it.prices) == [at([60.00, 50.00])]
  })
}

test "lowering, a new reference and a cut leave the prices alone, and raising takes the current" {
  play(() => {
    (sale, ann) = (priced_sale(), joined("ann"))
    _ = ann.send(ordering(sale, of_large(40), [60.00]))
    set_prices(sale, [64.00, 50.00, 40.00])
    _ = ann.send(changing(first_order(ann, sale), of_large(30), [60.00]))
    _ = ann.send(changing(first_order(ann, sale), of_large(30, "A"), [60.00]))
    cut_to(sale, first_order(ann, sale), 20)
    expect first_order(ann, sale).prices == at([60.00])

    expect ann.send(changing(first_order(ann, sale), of_large(21), [60.00])) fails e
      and e.code == "price_has_changed"
    _ = ann.send(changing(first_order(ann, sale), of_large(21), [64.00]))
    expect first_order(ann, sale).prices == at([64.00])
  })
}

test "ticking a grade takes just its current price, and unticking one gives its price up" {
  play(() => {
    (sale, ann) = (priced_sale(), joined("ann"))
    _ = ann.send(ordering(sale, of_large(40), [60.00]))
    set_prices(sale, [64.00, 55.00, 40.00])
    both = Terms { cartons: 40, grades: [large, medium] }
    _ = ann.send(changing(first_order(ann, sale), both, [60.00, 55.00]))
    expect first_order(ann, sale).prices == at([60.00, 55.00])

    set_prices(sale, [64.00, 57.00, 40.00])
    _ = ann.send(changing(first_order(ann, sale), Terms { ..both, grades: [medium] }, [
      none, 55.00,
    ]))
    _ = ann.send(changing(first_order(ann, sale), both, [64.00, 55.00]))
    expect first_order(ann, sale).prices == at([64.00, 55.00])
  })
}

test "an order without prices only gets them when its buyer saves it, having been shown them" {
  play(() => {
    (sale, ann) = (stocked_sale(), joined("ann"))
    _ = ann.send(ordering(sale, of_large(40)))
    set_prices(sale, [60.00, 50.00, 40.00])
    cut_to(sale, first_order(ann, sale), 30)
    expect ann.send(changing(first_order(ann, sale), of_large(30), [])) fails e
      and e.code == "price_has_changed"
    expect first_order(ann, sale).prices == at([])
    _ = ann.send(changing(first_order(ann, sale), of_large(30), [60.00]))
    expect first_order(ann, sale).prices == at([60.00])
  })
}

// ## Through the page

test "the form shows the prices that saving would give, and the most that it could cost"
    with test_tabs {
  play(() => {
    (sale, ann) = (priced_sale(), joined("ann"))
    tab = ann.open_tab("/trips/{sale.trip}")
    tab.click("Order Cod")
    expect quoted(tab) == ["60.00 kr/kg", "50.00 kr/kg", "40.00 kr/kg"]
    tab.type("Cartons", "60")
    tab.click("Medium")
    expect quoted(tab)[3..] == ["It will cost at most 75,000.00 kr"]
    tab.click("Large")
    expect quoted(tab)[3..] == ["It will cost at most 90,000.00 kr"]
    tab.click("Place the order")
    expect first_order(ann, sale).prices == at([60.00, 50.00])
  })
}

test "raising an order shows each old price and the new, and that a second order would keep them"
    with test_tabs {
  play(() => {
    (sale, ann) = (priced_sale(), joined("ann"))
    _ = ann.send(ordering(sale, of_any(20, [large, medium]), [60.00, 50.00]))
    set_prices(sale, [64.00, 50.00, 70.00])
    tab = ann.open_tab("/trips/{sale.trip}")
    tab.click("Change 20 cartons of Cod")
    expect quoted(tab)
      == ["60.00 kr/kg", "50.00 kr/kg", "70.00 kr/kg", "It will cost at most 30,000.00 kr"]
    tab.type("Cartons", "21")
    expect quoted(tab) == [
      "60.00 becomes 64.00 kr/kg",
      "50.00 kr/kg",
      "70.00 kr/kg",
      "It will cost at most 33,600.00 kr",
      "Raising this order takes the current prices for all of it. A second order would leave this one's prices alone.",
    ]

    // The dearest price needn't be the biggest grade's.
    tab.click("Large")
    tab.click("Small")
    expect quoted(tab)[3..] == ["It will cost at most 36,750.00 kr"]
    tab.click("Save the change")
    expect first_order(ann, sale).prices == at([none, 50.00, 70.00])
  })
}

test "an unpriced order can't be saved before its form has shown the prices" with test_tabs {
  play(() => {
    (sale, ann) = (stocked_sale(), joined("ann"))
    _ = ann.send(ordering(sale, of_large(10)))
    tab = ann.open_tab("/trips/{sale.trip}")
    tab.click("Change 10 cartons of Cod")
    expect quoted(tab) == ["Price: To be agreed"]
    tab.click("Leave it")

    set_prices(sale, [60.00, 50.00, 40.00])
    tab.reload()
    tab.set_network(:late_request(1s), only: "room_to_change")
    tab.click("Change 10 cartons of Cod")
    expect quoted(tab) == [] and tab.is_disabled("Save the change")
    tab.set_network(:ok)
    wait(5s)
    expect quoted(tab)[3..] == ["It will cost at most 15,000.00 kr"]
    tab.click("Save the change")
    expect first_order(ann, sale).prices == at([60.00])
  })
}
