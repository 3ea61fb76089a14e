// Which prices an order takes, and which it keeps.
import server/scenarios
import ../share/money { Price }
import ./account { joined }
import ./main { play }
import ./orders { Terms }
import ./helpers/buyer_calls {
  at, changing, first_order, large, medium, of_large, ordering, orders_of,
}
import ./helpers/office_calls { cut_to, set_prices }
import ./helpers/sales { priced_sale, stocked_sale }

with scenarios

test "an order is only accepted at the current prices of the grades that it ticks" {
  play(() => {
    (sale, ann) = (priced_sale(), joined("ann"))
    terms = Terms { cartons: 60, grades: [large, medium] }
    others: List<List<Price?>> = [
      [],
      [60.00],
      [59.99, 50.00],
      [60.00, 50.01],
      [50.00, 60.00],
      [60.00, 50.00, 40.00],
    ]
    for shown in others {
      expect ann.send(ordering(sale, terms, shown)) fails e and e.code == "price_has_changed"
    }

    _ = ann.send(ordering(sale, terms, [60.00, 50.00]))
    expect orders_of(ann, sale).map(it => it.prices) == [at([60.00, 50.00])]
  })
}

test "lowering, a new reference and a cut leave the prices alone, and raising takes the current" {
  play(() => {
    (sale, ann) = (priced_sale(), joined("ann"))
    _ = ann.send(ordering(sale, of_large(40), [60.00]))
    set_prices(sale, [64.00, 50.00, 40.00])
    _ = ann.send(changing(first_order(ann, sale), of_large(30), [60.00]))
    _ = ann.send(changing(first_order(ann, sale), of_large(30, "A"), [60.00]))
    cut_to(sale, first_order(ann, sale), 20)
    expect first_order(ann, sale).prices == at([60.00])

    expect ann.send(changing(first_order(ann, sale), of_large(21), [60.00])) fails e
      and e.code == "price_has_changed"
    _ = ann.send(changing(first_order(ann, sale), of_large(21), [64.00]))
    expect first_order(ann, sale).prices == at([64.00])
  })
}

test "ticking a grade takes just its current price, and unticking one gives its price up" {
  play(() => {
    (sale, ann) = (priced_sale(), joined("ann"))
    _ = ann.send(ordering(sale, of_large(40), [60.00]))
    set_prices(sale, [64.00, 55.00, 40.00])
    both = Terms { cartons: 40, grades: [large, medium] }
    _ = ann.send(changing(first_order(ann, sale), both, [60.00, 55.00]))
    expect first_order(ann, sale).prices == at([60.00, 55.00])

    set_prices(sale, [64.00, 57.00, 40.00])
    _ = ann.send(changing(first_order(ann, sale), Terms { ..both, grades: [medium] }, [
      none, 55.00,
    ]))
    _ = ann.send(changing(first_order(ann, sale), both, [64.00, 55.00]))
    expect first_order(ann, sale).prices == at([64.00, 55.00])
  })
}

test "an order without prices only gets them when its buyer saves it, having been shown them" {
  play(() => {
    (sale, ann) = (stocked_sale(), joined("ann"))
    _ = ann.send(ordering(sale, of_large(40)))
    set_prices(sale, [60.00, 50.00, 40.00])
    cut_to(sale, first_order(ann, sale), 30)
    expect ann.send(changing(first_order(ann, sale), of_large(30), [])) fails e
      and e.code == "price_has_changed"
    expect first_order(ann, sale).prices == at([])
    _ = ann.send(changing(first_order(ann, sale), of_large(30), [60.00]))
    expect first_order(ann, sale).prices == at([60.00])
  })
}
