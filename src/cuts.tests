import test_tabs { css, wait }
import server/scenarios
import ./account { joined }
import ./main { play }
import ./orders { Terms, large, medium, ordering, orders_of, small, stocked_sale }
import ./reports { frozen_cod, report }

with scenarios

test "the office sees every order, with its grades and how many more it could get" with test_tabs {
  play(() => {
    (sale, ann, bo) = (stocked_sale(), joined("ann"), joined("bo"))
    tab = sale.office.open_tab("/trips/{sale.trip}")
    tab.click("Orders")
    expect tab.is_visible("Nobody has ordered yet.")

    _ = ann.send(ordering(sale, 120, [large, medium]))
    _ = bo.send(ordering(sale, 45, [large]))
    _ = bo.send(ordering(sale, 10, [medium, small]))
    wait(15s)
    expect tab.texts(css("tbody td:nth-child(1)")) == ["ann", "bo", "bo"]
    expect tab.texts(css("tbody td:nth-child(3)")) == ["120", "45", "10"]
    expect tab.texts(css(".share"))
      == ["Large: 55", "Medium: 65", "Large: 45", "Medium: 10", "Small: 0"]
    expect tab.texts(css("tbody td:nth-child(5)")) == ["15", "15", "35"]
    expect ann.send(Server.orders.for_office(sale.trip)) fails e and e.kind is :forbidden
  })
}

test "the office cuts orders to fit a recount, and their buyer is told why" with test_tabs {
  play(() => {
    (sale, ann) = (stocked_sale(), joined("ann"))
    _ = ann.send(ordering(sale, 100, [large]))
    _ = ann.send(ordering(sale, 5, [small]))
    office = sale.office.open_tab("/trips/{sale.trip}/orders")
    office.click("Cut ann's 100 Cod")
    office.type("Cartons to leave them, or 0 to cancel", "100")
    office.type("The reason, which they'll see", "A pallet thawed.")
    office.click("Cut the order")
    expect office.is_visible("Enter fewer than 100. Only its buyer can raise an order.")
    office.type("Cartons to leave them, or 0 to cancel", "60")
    office.click("Cut the order")

    office.click("Cut ann's 5 Cod")
    office.type("Cartons to leave them, or 0 to cancel", "0")
    office.type("The reason, which they'll see", "Miscounted.")
    office.click("Cut the order")
    report(sale, [60, 80, 0])

    // A cancelled order counts as none when the table is sorted.
    _ = ann.send(ordering(sale, 2, [medium]))
    wait(15s)
    office.click(css("th button", text: "Cartons"))
    expect office.texts(css("tbody td:nth-child(3)")) == ["5", "2", "60"]

    tab = ann.open_tab("/trips/{sale.trip}")
    expect tab.texts(css(".own-orders h3"))
      == ["Your order: 60 cartons", "Cancelled: 5 cartons", "Your order: 2 cartons"]
    expect tab.texts(css(".cut-note")) == [
      "The office cut this from 100 to 60 on Mar 1: A pallet thawed.",
      "The office cancelled this on Mar 1: Miscounted.",
    ]
  })
}

test "a buyer can't cut an order, and the office can't cut one that has changed since it looked" {
  play(() => {
    (sale, ann) = (stocked_sale(), joined("ann"))
    id = ann.send(ordering(sale, 50, [large]))
    terms = orders_of(ann, sale)[0].terms
    cutting = Server.cuts.cut(Seen.of(SeenOrder { id, terms }), 40, "A recount.")
    expect joined("bo").send(cutting) fails e and e.kind is :forbidden
    _ = ann.send(Server.orders.change(id, calls.Edit.of(terms, Terms { ..terms, cartons: 90 })))
    expect sale.office.send(cutting) fails e and e.code == "changed_elsewhere"
    expect orders_of(ann, sale)[0].terms.cartons == 90
  })
}
