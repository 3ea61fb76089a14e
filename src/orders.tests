import calls { ExportCall }
import test_tabs { css, wait }
import server/scenarios { TestClient, kill, start }
import ./account { joined }
import ./cuts { Left }
import ./hold
import ./main { play }
import ./reports { Count }
import ./helpers/buyer_calls {
  cancelling, cartons_of, changing, first_order, large, last_order, medium, of_any, of_large,
  ordering, orders_of,
}
import ./helpers/office_calls { cut_to, frozen_cod, report }
import ./helpers/sales { Sale, next_sale, open_sale, stocked_sale }

with scenarios

test "a later order changes which grades an earlier one gets, but not how many cartons" {
  play(() => {
    (sale, ann, bo) = (stocked_sale(), joined("ann"), joined("bo"))
    _ = ann.send(ordering(sale, of_any(120, [large, medium])))
    expect orders_of(ann, sale).map(it => (cartons_of(it), it.could_add)) == [([100, 20], 60)]

    expect bo.send(ordering(sale, of_large(61))) fails e and e.message.contains("is now 60.")
    _ = bo.send(ordering(sale, of_large(60)))
    expect orders_of(ann, sale).map(it => (cartons_of(it), it.could_add)) == [([40, 80], 0)]
    expect orders_of(bo, sale).map(it => cartons_of(it)) == [[60]]
    expect bo.send(ordering(sale, of_any(1, [medium]))) fails e
      and e.message.contains("nothing left")
    expect sale.office.send(Server.orders.for_office(sale.trip)).map(it => it.buyer)
      == ["ann", "bo"]
  })
}

test "an order is a buyer's, for a grade that the species has" {
  play(() => {
    (sale, ann) = (stocked_sale(), joined("ann"))
    expect ann.send(ordering(sale, of_any(1, [large, 3]))) fails e
      and e.message == "Cod has no such grade."
    expect sale.office.send(ordering(sale, of_large(1))) fails e and e.kind is :forbidden
    expect ann.send(ordering(Sale { ..sale, lot: "ling" }, of_large(1))) fails e
      and e.kind is :not_found
  })
}

test "all that's on offer can be ordered, even from the fullest hold" with test_tabs {
  play(() => {
    (sale, ann) = (open_sale(), joined("ann"))
    ling = Sale {
      ..sale,
      lot: sale.office.send(
        Server.hold.add_species(sale.trip, "Ling", 1000.0, "A\nB\nC\nD\nE\nF\nG\nH")
      ),
    }

    report(ling, List.filled(8, Count(999_999)))
    tab = ann.open_tab("/trips/{sale.trip}")
    tab.click("Order Ling")
    for grade in ["A", "B", "C", "D", "E", "F", "G", "H"] { tab.click(grade) }
    expect tab.is_visible("You could get up to 7,999,992 cartons")
    tab.click("Take them all")
    tab.click("Place the order")
    order = copy orders_of(ann, sale)[0]
    expect (order.terms.cartons, order.could_add) == (7_999_992, 0)

    cut_to(sale, order, Left(order.terms.cartons - 1))
    expect orders_of(ann, sale)[0].could_add == 1
  })
}

test "an order is placed once, even if the server crashes or its disk fails" {
  play(() => {
    (sale, ann) = (stocked_sale(), joined("ann"))
    same_call = ann.with_header("idempotency-key", "first-order")
    _ = simulate(() => same_call.post_call(ordering(sale, of_large(40))))
    _ = same_call.send(ordering(sale, of_large(40)))
    kill()
    start([])
    expect orders_of(ann, sale).map(it => cartons_of(it)) == [[40]]
  })
}

test "a lowered count moves flexible orders, and is refused if it would leave one short" {
  play(() => {
    (sale, ann) = (stocked_sale(), joined("ann"))
    _ = ann.send(ordering(sale, of_any(120, [large, medium])))
    report(sale, [40, 80, 30])
    expect cartons_of(orders_of(ann, sale)[0]) == [40, 80]
    expect report(sale, [35, 70, 500]) fails e
      and e.message
        == "That would leave Cod 15 cartons short in Large or Medium. Check the figures, or choose what to cut."
    expect frozen_cod(sale) == [40, 80, 30]
  })
}

test "a change that doesn't fit leaves the order as it was" {
  play(() => {
    (sale, ann) = (stocked_sale(), joined("ann"))
    id = ann.send(ordering(sale, of_any(120, [large, medium])))
    _ = joined("bo").send(ordering(sale, of_large(30)))
    was = orders_of(ann, sale)[0].terms
    expect ann.send(Server.orders.change(id, Edit.of(was, Terms {
      ..was,
      grades: [large],
    }))) fails e and e.message.contains("is now 70.")

    expect orders_of(ann, sale).map(it => (it.terms, cartons_of(it))) == [(was, [70, 50])]
  })
}

test "only its buyer can change or cancel an order, and not once it's cancelled" {
  play(() => {
    (sale, ann, bo) = (stocked_sale(), joined("ann"), joined("bo"))
    _ = ann.send(ordering(sale, of_large(20)))
    order = first_order(ann, sale)
    lowering = changing(order, of_large(1))
    expect bo.send(lowering) fails e and e.kind is :not_found
    expect bo.send(cancelling(order)) fails e and e.kind is :not_found
    expect bo.send(Server.orders.room_to_change(order.id)) fails e and e.kind is :not_found
    expect sale.office.send(lowering) fails e and e.kind is :forbidden
    expect sale.office.send(cancelling(order)) fails e and e.kind is :forbidden

    out_of_date = ShownOrder { ..order, terms: of_large(5) }
    expect ann.send(cancelling(out_of_date)) fails e and e.code == "changed_elsewhere"
    ann.send(cancelling(order))
    expect ann.send(lowering) fails e and e.message == "That order has been cancelled."
  })
}

fn cancelling_new_order(buyer: TestClient, sale: Sale) -> ExportCall<()> {
  _ = buyer.send(ordering(sale, of_large(1)))
  cancelling(last_order(buyer, sale))
}

test "a buyer can cancel 100 orders for one species, and then only the office can cancel theirs" {
  set_time_limit(2m)
  play(() => {
    (sale, ann, bo) = (stocked_sale(), joined("ann"), joined("bo"))
    for _ in 0..100 { ann.send(cancelling_new_order(ann, sale)) }
    expect ann.send(cancelling_new_order(ann, sale)) fails e
      and e.message.starts_with("You already have 100 cancelled orders for this species.")

    // The limit doesn't stop another buyer, another trip, a change or the office.
    bo.send(cancelling_new_order(bo, sale))
    next = next_sale(sale)
    report(next, [1, 0, 0])
    ann.send(cancelling_new_order(ann, next))

    _ = ann.send(changing(last_order(ann, sale), of_large(2)))
    cut_to(sale, last_order(ann, sale), 0)
    expect orders_of(ann, sale).count(order => order.is_cancelled) == 101
  })
}

// ## On the hold's screen

test "the bars and a buyer's grades follow other people's orders" with test_tabs {
  play(() => {
    (sale, ann) = (stocked_sale(), joined("ann"))
    _ = ann.send(ordering(sale, of_any(120, [large, medium])))
    tab = ann.open_tab("/trips/{sale.trip}")
    expect tab.is_visible("90 of 210 cartons unsold · 25 kg each")
    expect tab.texts(css(".grade-room")) == ["60 of 100", "60 of 80", "30 of 30"]
    for (part, width) in [("unsold", "0%"), ("movable", "60%"), ("sold", "40%")] {
      style = tab.attribute(css(".grades li:nth-child(2) .{part}"), "style") else ""
      expect style.contains(" {width}")
    }

    _ = joined("bo").send(ordering(sale, of_large(45)))
    wait(15s)
    expect tab.texts(css(".grade-room")) == ["15 of 100", "15 of 80", "30 of 30"]
    expect tab.texts(css(".share")) == ["Large: 55", "Medium: 65"]
    expect tab.is_visible("You could get 15 more")
  })
}

test "a grade says how many of its cartons would come from moving orders" with test_tabs {
  play(() => {
    sale = stocked_sale()
    _ = joined("bo").send(ordering(sale, of_any(70, [large, medium])))
    tab = joined("ann").open_tab("/trips/{sale.trip}")
    expect tab.texts(css(".grade-room")) == ["100 of 100", "80 of 80", "30 of 30"]
    expect tab.texts(css(".by-moving")) == ["30 unsold, and 70 by moving orders"]
  })
}

test "no screen keeps anything in a tooltip that only a mouse can open" with test_tabs {
  play(() => {
    (sale, ann) = (stocked_sale(), joined("ann"))
    _ = ann.send(ordering(sale, of_any(70, [large, medium])))
    check_tooltips(ann, sale, ["", "/reports", "/list"])
    check_tooltips(sale.office, sale, ["", "/orders", "/reports", "/reports/new", "/unloading"])
  })
}

fn check_tooltips(user: TestClient, sale: Sale, screens: [Str]) {
  tab = user.open_tab("/")
  expect tab.count(css("[title]")) == 0
  for screen in screens {
    tab.visit("/trips/{sale.trip}{screen}")
    expect tab.count(css("[title]")) == 0
  }
}
