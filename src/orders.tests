import calls { ExportCall }
import tasks
import test_tabs { css, wait }
import server/scenarios { TestClient, kill, start }
import ./account { joined }
import ./hold { Sale, open_sale }
import ./main { play }
import ./reports { frozen_cod, report }

with scenarios

pub const large: Grade = 0
pub const medium: Grade = 1
pub const small: Grade = 2

// A trip that has 100 cartons of large cod, 80 of medium and 30 of small.
pub fn stocked_sale() -> Sale {
  sale = open_sale()
  report(sale, [100, 80, 30])
  sale
}

pub fn ordering(sale: Sale, cartons: Cartons, grades: Ticks) -> ExportCall<Text> {
  Server.orders.place(sale.trip, sale.cod, Terms { cartons, grades })
}

pub fn orders_of(user: TestClient, sale: Sale) -> List<ShownOrder> {
  user.send(Server.orders.list(sale.trip))
}

test "a later order changes which grades an earlier one gets, but not how many cartons" {
  play(() => {
    (sale, ann, bo) = (stocked_sale(), joined("ann"), joined("bo"))
    _ = ann.send(ordering(sale, 120, [large, medium]))
    expect orders_of(ann, sale).map(it => (it.share, it.could_add)) == [([100, 20, 0], 60)]

    expect bo.send(ordering(sale, 61, [large])) fails e and e.message.contains("is now 60.")
    _ = bo.send(ordering(sale, 60, [large]))
    expect orders_of(ann, sale).map(it => (it.share, it.could_add)) == [([40, 80, 0], 0)]
    expect orders_of(bo, sale).map(it => it.share) == [[60, 0, 0]]
    expect bo.send(ordering(sale, 1, [medium])) fails e and e.message.contains("nothing left")
    expect orders_of(sale.office, sale).map(it => it.buyer) == ["ann", "bo"]
  })
}

test "an order is a buyer's, for a grade that the species has" {
  play(() => {
    (sale, ann) = (stocked_sale(), joined("ann"))
    expect ann.send(ordering(sale, 1, [large, 3])) fails e and e.message == "Cod has no such grade."
    expect sale.office.send(ordering(sale, 1, [large])) fails e and e.kind is :forbidden
    expect ann.send(ordering(Sale { ..sale, cod: "ling" }, 1, [large])) fails e
      and e.kind is :not_found
  })
}

test "five buyers race for 30 cartons each of 100, and exactly three get them" {
  play(() => {
    simulate(only: [], () => {
      sale = stocked_sale()
      buyers = ["ann", "bo", "cy", "di", "ed"].map(name => joined(name))
      replies = tasks.map_index(5, i => buyers[i].post_call(ordering(sale, 30, [large])))
      expect replies.count(reply => reply.status() == 200) == 3
      expect sale.lots()[0].grades[large].unsold == 10
    })
  })
}

test "an order is placed once, even if the server crashes or its disk fails" {
  play(() => {
    (sale, ann) = (stocked_sale(), joined("ann"))
    same_call = ann.with_header("idempotency-key", "first-order")
    _ = simulate(() => same_call.post_call(ordering(sale, 40, [large])))
    _ = same_call.send(ordering(sale, 40, [large]))
    kill()
    start([])
    expect orders_of(ann, sale).map(it => it.share) == [[40, 0, 0]]
  })
}

test "a correction moves flexible orders, and is refused if it would leave one short" {
  play(() => {
    (sale, ann) = (stocked_sale(), joined("ann"))
    _ = ann.send(ordering(sale, 120, [large, medium]))
    report(sale, [40, 80, 30])
    expect orders_of(ann, sale)[0].share == [40, 80, 0]
    expect report(sale, [35, 70, 500]) fails e
      and e.message
        == "That would leave Cod 15 cartons short. Orders that accept only Large or Medium need 120, and there would be 105. Check the figures, or cut those orders first."
    expect frozen_cod(sale) == [40, 80, 30]
  })
}

// ## Through the page

test "the form says how much could be had as each grade is ticked" with test_tabs {
  play(() => {
    sale = stocked_sale()
    _ = joined("bo").send(ordering(sale, 120, [large, medium]))
    tab = joined("ann").open_tab("/trips/{sale.trip}")
    tab.click("Order Cod")
    expect tab.texts(css(".gain")) == ["+60", "+60", "+30"]
    tab.click("Place the order")
    expect tab.is_visible("Tick at least one grade.")

    tab.click("Large")
    expect tab.is_visible("You could get up to 60 cartons")
    expect tab.texts(css(".gain")) == ["+0", "+30"]
    tab.click("Small")
    tab.click("Take them all")
    expect tab.value("Cartons") == "90" and tab.is_visible("2,250 kg")
    tab.type("Cartons", "70")
    tab.click("Place the order")
    expect tab.texts(css(".own-orders h3")) == ["Your order: 70 cartons"]
    expect tab.texts(css(".share")) == ["Large: 40", "Small: 30"]
    expect tab.is_visible("You could get 20 more")
  })
}

test "the bars and a buyer's grades follow other people's orders" with test_tabs {
  play(() => {
    (sale, ann) = (stocked_sale(), joined("ann"))
    _ = ann.send(ordering(sale, 120, [large, medium]))
    tab = ann.open_tab("/trips/{sale.trip}")
    expect tab.is_visible("90 of 210 cartons unsold · 25 kg each")
    expect tab.texts(css(".grade-room")) == ["60 of 100", "60 of 80", "30 of 30"]
    for (part, width) in [("unsold", "0%"), ("movable", "60%"), ("sold", "40%")] {
      style = tab.attribute(css(".grades li:nth-child(2) .{part}"), "style") else ""
      expect style.contains(" {width}")
    }

    _ = joined("bo").send(ordering(sale, 45, [large]))
    wait(15s)
    expect tab.texts(css(".grade-room")) == ["15 of 100", "15 of 80", "30 of 30"]
    expect tab.texts(css(".share")) == ["Large: 55", "Medium: 65"]
    expect tab.is_visible("You could get 15 more")
  })
}

test "a buyer who is overtaken is told what's left, and keeps what they typed" with test_tabs {
  play(() => {
    (sale, bo) = (stocked_sale(), joined("bo"))
    tab = joined("ann").open_tab("/trips/{sale.trip}")
    tab.click("Order Cod")
    tab.click("Large")
    tab.type("Cartons", "70")
    tab.set_network(:late_request(2s))
    tab.click("Place the order")
    _ = bo.send(ordering(sale, 75, [large]))
    wait(10s)
    expect tab.has_text(css("dialog"), "The most that you can get in those grades is now 25.")
    expect tab.value("Cartons") == "70" and tab.count(css(".own-orders h3")) == 0
  })
}

test "an order is placed once, whatever the network does" with test_tabs {
  play(() => {
    (sale, ann) = (stocked_sale(), joined("ann"))
    tab = ann.open_tab("/trips/{sale.trip}")
    tab.click("Order Cod")
    tab.click("Small")
    tab.type("Cartons", "10")
    tab.set_network(each(:lost_request(1), :lost_reply(1), :repeat(5s)))
    tab.click("Place the order")
    wait(45s)
    expect orders_of(ann, sale).size == 1 and not tab.is_visible("Place the order")
  })
}
