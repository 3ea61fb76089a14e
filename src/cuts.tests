import test_tabs { css, wait }
import server/scenarios { kill, start }
import ./account { joined }
import ./hold
import ./main { play }
import ./orders { ShownOrder, Terms }
import ./reports
import ./helpers/buyer_calls {
  changing, first_order, large, medium, of_any, of_large, ordering, orders_of, small, standing,
}
import ./helpers/office_calls { cut_to, cutting, frozen_cod, leaving, recounting, report }
import ./helpers/sales { Sale, next_sale, stocked_sale }

with scenarios

test "the office sees every order, with its grades and how many more it could get" with test_tabs {
  play(() => {
    (sale, ann, bo) = (stocked_sale(), joined("ann"), joined("bo"))
    tab = sale.office.open_tab("/trips/{sale.trip}")
    tab.click("Orders")
    expect tab.is_visible("Nobody has ordered yet.")

    _ = ann.send(ordering(sale, of_any(120, [large, medium])))
    _ = bo.send(ordering(sale, of_large(45)))
    _ = bo.send(ordering(sale, of_any(10, [medium, small])))
    wait(15s)
    expect tab.texts(css("tbody td:nth-child(1)"))
      == ["ann ann@example.com", "bo bo@example.com", "bo bo@example.com"]
    expect tab.texts(css("tbody td:nth-child(3)")) == ["120", "45", "10"]
    expect tab.texts(css(".share"))
      == ["Large: 55", "Medium: 65", "Large: 45", "Medium: 10", "Small: 0"]
    expect tab.texts(css("tbody td:nth-child(5)")) == ["15", "15", "35"]
    expect ann.send(Server.orders.for_office(sale.trip)) fails e and e.kind is :forbidden
  })
}

test "the office cuts orders to fit a recount, and their buyer is told why" with test_tabs {
  play(() => {
    (sale, ann) = (stocked_sale(), joined("ann"))
    _ = ann.send(ordering(sale, of_large(100)))
    _ = ann.send(ordering(sale, of_any(5, [small])))
    office = sale.office.open_tab("/trips/{sale.trip}/orders")
    office.click("Cut 100 Cod for ann (ann@example.com)")
    office.type("Cartons to leave them, or 0 to cancel", "100")
    office.type("The reason, which they'll see", "A pallet thawed.")
    office.click("Cut the order")
    expect office.is_visible("Enter fewer than 100. Only its buyer can raise an order.")
    office.type("Cartons to leave them, or 0 to cancel", "60")
    office.click("Cut the order")

    office.click("Cut 5 Cod for ann (ann@example.com)")
    office.type("Cartons to leave them, or 0 to cancel", "0")
    office.type("The reason, which they'll see", "Miscounted.")
    office.click("Cut the order")
    report(sale, [60, 80, 0])

    // A cancelled order counts as none when the table is sorted.
    _ = ann.send(ordering(sale, of_any(2, [medium])))
    wait(15s)
    office.click(css("th button", text: "Cartons"))
    expect office.texts(css("tbody td:nth-child(3)")) == ["5", "2", "60"]

    tab = ann.open_tab("/trips/{sale.trip}")
    expect tab.texts(css(".own-orders h3"))
      == ["Your order: 60 cartons", "Cancelled: 5 cartons", "Your order: 2 cartons"]
    expect tab.texts(css(".cut-note")) == [
      "The office cut this from 100 to 60 on Mar 1: A pallet thawed.",
      "The office cancelled this on Mar 1: Miscounted.",
    ]
  })
}

test "a buyer can't cut an order, and the office can't cut one that has changed since it looked" {
  play(() => {
    (sale, ann) = (stocked_sale(), joined("ann"))
    _ = ann.send(ordering(sale, of_large(50)))
    order = first_order(ann, sale)
    expect joined("bo").send(cutting(order, 40)) fails e and e.kind is :forbidden
    _ = ann.send(changing(order, of_large(90)))
    expect cut_to(sale, order, 40) fails e and e.code == "changed_elsewhere"
    expect orders_of(ann, sale)[0].terms.cartons == 90
  })
}

// ## With a report

test "a report gives one cut to each order that it lowers, and none to the rest" {
  play(() => {
    (sale, ann) = (stocked_sale(), joined("ann"))
    for _ in 0..4 { _ = ann.send(ordering(sale, of_large(25))) }
    orders = orders_of(ann, sale)
    chosen = [leaving(orders[3], 0), leaving(orders[0], 25), leaving(orders[1], 24)]
    _ = sale.office.send(recounting(sale, 80, chosen))
    expect standing(ann, sale)
      == [(25, []), (24, ["25 to 24: Recount"]), (25, []), (0, ["25 to 0: Recount"])]
  })
}

test "a report can't cut an order twice, or another trip's, or a species that has enough" {
  play(() => {
    (sale, ann) = (stocked_sale(), joined("ann"))
    next = next_sale(sale)
    ling = sale.office.send(Server.hold.add_species(sale.trip, "Ling", 25.0, "Any size"))
    report(next, [9, 0, 0])
    report(Sale { ..sale, lot: ling }, [9])
    _ = ann.send(ordering(sale, of_large(100)))
    for it in [copy next, Sale { ..sale, lot: ling }] { _ = ann.send(ordering(it, of_any(9, [0]))) }

    (cod_order, ling_order) = (copy orders_of(ann, sale)[0], copy orders_of(ann, sale)[1])
    after_a_cut = ShownOrder { ..cod_order, terms: Terms { ..cod_order.terms, cartons: 80 } }
    for (second, refusal) in [
      (leaving(after_a_cut, 70), "each of those once"),
      (leaving(orders_of(ann, next)[0], 1), "its own trip's orders"),
      (leaving(ling_order, 1), "Ling is no longer short"),
    ] {
      expect sale.office.send(recounting(sale, 80, [leaving(cod_order, 80), second])) fails e
        and e.message.contains(refusal)
    }

    expect frozen_cod(sale) == [100, 80, 30] and standing(ann, sale) == [(100, []), (9, [])]
  })
}

test "a report and its cuts are saved whole or not at all, even if the server or its disk fails" {
  play(() => {
    (sale, ann) = (stocked_sale(), joined("ann"))
    for _ in 0..2 { _ = ann.send(ordering(sale, of_large(50))) }
    call = recounting(sale, 80, orders_of(ann, sale).map(order => leaving(order, 40)))
    _ = simulate(() => sale.office.post_call(call))
    kill()
    start([])
    reports = sale.office.send(Server.reports.list(sale.trip)).size
    if frozen_cod(sale)[large] == 80 {
      expect reports == 2 and standing(ann, sale) == List.filled(2, (40, ["50 to 40: Recount"]))
    } else {
      expect reports == 1 and standing(ann, sale) == [(50, []), (50, [])]
    }
  })
}
