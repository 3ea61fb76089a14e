// A buyer's form for placing or changing an order.
import test_tabs { css, wait }
import server/scenarios
import ./account { joined }
import ./main { play }
import ./helpers/any_form { refusals_on }
import ./helpers/buyer_calls {
  at, first_order, large, medium, of_any, of_large, ordering, orders_of,
}
import ./helpers/office_calls { set_prices }
import ./helpers/order_page { place_order, quoted, save_change }
import ./helpers/sales { priced_sale, stocked_sale }

with scenarios, test_tabs

test "the form says how much could be had as each grade is ticked" {
  play(() => {
    sale = stocked_sale()
    _ = joined("bo").send(ordering(sale, of_any(120, [large, medium])))
    tab = joined("ann").open_tab("/trips/{sale.trip}")
    tab.click("Order Cod")
    expect tab.texts(css(".gain")) == ["+60", "+60", "+30"]
    tab.click(place_order)
    expect tab.is_visible("Tick at least one grade.")

    tab.click("Large")
    expect tab.is_visible("You could get up to 60 cartons")
    expect tab.texts(css(".gain")) == ["+0", "+30"]
    tab.click("Small")
    tab.click("Take them all")
    expect tab.value("Cartons") == "90" and tab.is_visible("2,250 kg")
    tab.type("Cartons", "70")
    tab.click(place_order)
    expect tab.texts(css(".own-orders h3")) == ["Your order: 70 cartons"]
    expect tab.texts(css(".share")) == ["Large: 40", "Small: 30"]
    expect tab.is_visible("You could get 20 more")
  })
}

test "no cartons or a long reference is refused, in a new order and in a changed one" {
  too_few = "Enter a whole number from 1 to 9,999,999."
  play(() => {
    (sale, ann) = (stocked_sale(), joined("ann"))
    tab = ann.open_tab("/trips/{sale.trip}")
    tab.click("Order Cod")
    tab.click("Large")
    tab.type("Cartons", "0")
    tab.click(place_order)
    expect refusals_on(tab) == [too_few]
    tab.type("Cartons", "10")
    tab.type("Your reference, if any", "x".repeat(41))
    tab.click(place_order)
    expect refusals_on(tab) == ["Keep the reference to 40 characters."]
    tab.type("Your reference, if any", "x".repeat(40))
    tab.click(place_order)
    expect tab.is_visible("Your order is accepted.")

    tab.click("Change 10 cartons of Cod")
    tab.type("Cartons", "0")
    tab.click(save_change)
    expect refusals_on(tab) == [too_few] and first_order(ann, sale).terms.cartons == 10
    tab.type("Cartons", "12")
    tab.click(save_change)
    expect tab.is_visible("Your order is changed.")
    expect orders_of(ann, sale).map(it => it.terms) == [of_large(12, "x".repeat(40))]
  })
}

test "a buyer who is overtaken is told what's left, and keeps what they typed" {
  play(() => {
    (sale, bo) = (stocked_sale(), joined("bo"))
    tab = joined("ann").open_tab("/trips/{sale.trip}")
    tab.click("Order Cod")
    tab.click("Large")
    tab.type("Cartons", "70")
    tab.set_network(:late_request(2s))
    tab.click(place_order)
    _ = bo.send(ordering(sale, of_large(75)))
    wait(10s)
    expect tab.has_text(css("dialog"), "The most that you can get in those grades is now 25.")
    expect tab.value("Cartons") == "70" and tab.count(css(".own-orders h3")) == 0
  })
}

test "an order is placed once, whatever the network does" {
  play(() => {
    (sale, ann) = (stocked_sale(), joined("ann"))
    tab = ann.open_tab("/trips/{sale.trip}")
    tab.click("Order Cod")
    tab.click("Small")
    tab.type("Cartons", "10")
    tab.set_network(each(:lost_request(1), :lost_reply(1), :repeat(5s)))
    tab.click(place_order)
    wait(45s)
    expect orders_of(ann, sale).size == 1 and not tab.is_visible(place_order)
  })
}

test "a buyer changes an order, counting its own cartons as free, and then cancels it" {
  play(() => {
    (sale, ann) = (stocked_sale(), joined("ann"))
    _ = joined("bo").send(ordering(sale, of_large(25)))
    _ = ann.send(ordering(sale, of_large(60)))
    tab = ann.open_tab("/trips/{sale.trip}")
    tab.click("Change 60 cartons of Cod")
    expect tab.is_visible("You could get up to 75 cartons")
    tab.click("Small")
    tab.click("Take them all")
    tab.click(save_change)
    expect tab.texts(css(".share")) == ["Large: 75", "Small: 30"]
    expect tab.is_visible("There's no more in these grades")

    tab.click("Cancel 105 cartons of Cod")
    tab.click("Cancel the order")
    expect tab.texts(css(".own-orders h3")) == ["Cancelled: 105 cartons"]
    expect tab.texts(css(".grade-room")) == ["75 of 100", "80 of 80", "30 of 30"]
  })
}

// ## The prices that it shows

test "the form shows the prices that saving would give, and the most that it could cost" {
  play(() => {
    (sale, ann) = (priced_sale(), joined("ann"))
    tab = ann.open_tab("/trips/{sale.trip}")
    tab.click("Order Cod")
    expect quoted(tab) == ["60.00 kr/kg", "50.00 kr/kg", "40.00 kr/kg"]
    tab.type("Cartons", "60")
    tab.click("Medium")
    expect quoted(tab)[3..] == ["It will cost at most 75,000.00 kr"]
    tab.click("Large")
    expect quoted(tab)[3..] == ["It will cost at most 90,000.00 kr"]
    tab.click(place_order)
    expect first_order(ann, sale).prices == at([60.00, 50.00])
  })
}

test "raising an order shows each old price and the new, and that a second order would keep them" {
  play(() => {
    (sale, ann) = (priced_sale(), joined("ann"))
    _ = ann.send(ordering(sale, of_any(20, [large, medium]), [60.00, 50.00]))
    set_prices(sale, [64.00, 50.00, 70.00])
    tab = ann.open_tab("/trips/{sale.trip}")
    tab.click("Change 20 cartons of Cod")
    expect quoted(tab)
      == ["60.00 kr/kg", "50.00 kr/kg", "70.00 kr/kg", "It will cost at most 30,000.00 kr"]
    tab.type("Cartons", "21")
    expect quoted(tab) == [
      "60.00 becomes 64.00 kr/kg",
      "50.00 kr/kg",
      "70.00 kr/kg",
      "It will cost at most 33,600.00 kr",
      "Raising this order takes the current prices for all of it. A second order would leave this one's prices alone.",
    ]

    // The dearest price needn't be the biggest grade's.
    tab.click("Large")
    tab.click("Small")
    expect quoted(tab)[3..] == ["It will cost at most 36,750.00 kr"]
    tab.click(save_change)
    expect first_order(ann, sale).prices == at([none, 50.00, 70.00])
  })
}

test "an unpriced order can't be saved before its form has shown the prices" {
  play(() => {
    (sale, ann) = (stocked_sale(), joined("ann"))
    _ = ann.send(ordering(sale, of_large(10)))
    tab = ann.open_tab("/trips/{sale.trip}")
    tab.click("Change 10 cartons of Cod")
    expect quoted(tab) == ["Price: To be agreed"]
    tab.click("Leave it")

    set_prices(sale, [60.00, 50.00, 40.00])
    tab.reload()
    tab.set_network(:late_request(1s), only: "room_to_change")
    tab.click("Change 10 cartons of Cod")
    expect quoted(tab) == [] and tab.is_disabled(save_change)
    tab.set_network(:ok)
    wait(5s)
    expect quoted(tab)[3..] == ["It will cost at most 15,000.00 kr"]
    tab.click(save_change)
    expect first_order(ann, sale).prices == at([60.00])
  })
}
