// A price changes while an order's form is open.
import test_tabs { BrowserTab, wait }
import server/scenarios
import ../share/money { Price }
import ./account { joined }
import ./main { play }
import ./helpers/any_form { When, press_as }
import ./helpers/buyer_calls { at, first_order, of_large, ordering, orders_of }
import ./helpers/office_calls { cut_to, set_prices }
import ./helpers/order_page { place_order, quoted, save_change, typing_ten_large }
import ./helpers/sales { Sale, priced_sale, stocked_sale }

with scenarios, test_tabs

const refusal = "A price has changed, so this wasn't saved. Check the prices, and save again."

fn press_as_prices_change(tab: BrowserTab, button: Str, sale: Sale, prices: [Price?], when: When) {
  press_as(tab, button, when, () => set_prices(sale, prices))
}

test "exactly one save is refused, whenever the price changes and whichever way" {
  set_time_limit(2m)
  when = each(When.all)
  (price, had_prices) = each((Price(58), true), (Price(64), true), (Price(60), false))
  play(() => {
    (sale, ann) = (if had_prices { priced_sale() } else { stocked_sale() }, joined("ann"))
    tab = typing_ten_large(ann, sale)
    press_as_prices_change(tab, place_order, sale, [price, 50.00, 40.00], when)
    expect tab.is_visible(refusal) and orders_of(ann, sale).is_empty()
    expect quoted(tab)[0] == "{price} kr/kg" and tab.value("Cartons") == "10"

    tab.click(place_order)
    expect orders_of(ann, sale).map(it => (copy it.terms, it.prices))
      == [(of_large(10, "PO 1"), at([price]))]
  })
}

test "a price that the order wouldn't take refuses nothing" {
  when = each(When.all)
  play(() => {
    (sale, ann) = (priced_sale(), joined("ann"))
    tab = typing_ten_large(ann, sale)
    press_as_prices_change(tab, place_order, sale, [60.00, 50.00, 45.00], when)
    expect first_order(ann, sale).prices == at([60.00])

    // Lowering it keeps the price that it has.
    tab.click("Change 10 cartons of Cod")
    tab.type("Cartons", "9")
    press_as_prices_change(tab, save_change, sale, [64.00, 50.00, 45.00], when)
    expect orders_of(ann, sale).map(it => (it.terms.cartons, it.prices)) == [(9, at([60.00]))]
  })
}

test "one save of a raised order is refused too" {
  when = each(When.all)
  play(() => {
    (sale, ann) = (priced_sale(), joined("ann"))
    _ = ann.send(ordering(sale, of_large(10), [60.00]))
    tab = ann.open_tab("/trips/{sale.trip}")
    tab.click("Change 10 cartons of Cod")
    tab.type("Cartons", "11")
    press_as_prices_change(tab, save_change, sale, [64.00, 50.00, 40.00], when)
    expect tab.is_visible(refusal) and first_order(ann, sale).prices == at([60.00])
    expect quoted(tab)[0] == "60.00 becomes 64.00 kr/kg" and tab.value("Cartons") == "11"
    tab.click(save_change)
    expect orders_of(ann, sale).map(it => (it.terms.cartons, it.prices)) == [(11, at([64.00]))]
  })
}

test "a price that's shown falling and then goes back refuses a save, and so does the next change" {
  play(() => {
    (sale, ann) = (priced_sale(), joined("ann"))
    tab = typing_ten_large(ann, sale)
    set_prices(sale, [58.00, 50.00, 40.00])
    wait(15s)
    for price in [Price(60), Price(61)] {
      press_as_prices_change(tab, place_order, sale, [price, 50.00, 40.00], :well_before)
      expect tab.is_visible(refusal) and orders_of(ann, sale).is_empty()
    }

    tab.click(place_order)
    expect first_order(ann, sale).prices == at([61.00])
  })
}

test "a cut that turns a buyer's lowering into a raise doesn't reprice the order unseen" {
  play(() => {
    (sale, ann) = (priced_sale(), joined("ann"))
    _ = ann.send(ordering(sale, of_large(40), [60.00]))
    set_prices(sale, [64.00, 50.00, 40.00])
    tab = ann.open_tab("/trips/{sale.trip}")
    tab.click("Change 40 cartons of Cod")
    tab.type("Cartons", "30")
    cut_to(sale, first_order(ann, sale), 20)
    tab.click(save_change)
    expect orders_of(ann, sale).map(it => (it.terms.cartons, it.prices)) == [(20, at([60.00]))]
    tab.click("Keep mine")
    expect quoted(tab)[0] == "60.00 becomes 64.00 kr/kg"
    tab.click(save_change)
    expect orders_of(ann, sale).map(it => (it.terms.cartons, it.prices)) == [(30, at([64.00]))]
  })
}
