// A price or a carton's weight changes while an order's form is open.
import test_tabs { BrowserTab, css, wait }
import server/scenarios
import ../share/money { Price }
import ./account { joined }
import ./main { play }
import ./state { CartonWeight }
import ./helpers/any_form { When, press_as }
import ./helpers/buyer_calls { at, changing, first_order, of_large, ordering, orders_of }
import ./helpers/list_page { own_list, sheet }
import ./helpers/office_calls { correct, cut_to, set_prices }
import ./helpers/order_page { place_order, quoted, save_change, typing_ten_large }
import ./helpers/sales { Sale, priced_sale, stocked_sale }

with scenarios, test_tabs

// ## A price

const price_refusal = "A price has changed, so this wasn't saved. Check the prices, and save again."

fn press_as_prices_change(tab: BrowserTab, button: Str, sale: Sale, prices: [Price?], when: When) {
  press_as(tab, button, when, () => set_prices(sale, prices))
}

test "exactly one save is refused, whenever the price changes and whichever way" {
  set_time_limit(2m)
  when = each(When.all)
  (price, had_prices) = each((Price(58), true), (Price(64), true), (Price(60), false))
  play(() => {
    (sale, ann) = (if had_prices { priced_sale() } else { stocked_sale() }, joined("ann"))
    tab = typing_ten_large(ann, sale)
    press_as_prices_change(tab, place_order, sale, [price, 50.00, 40.00], when)
    expect tab.is_visible(price_refusal) and orders_of(ann, sale).is_empty()
    expect quoted(tab)[0] == "{price} kr/kg" and tab.value("Cartons") == "10"

    tab.click(place_order)
    expect orders_of(ann, sale).map(it => (copy it.terms, it.prices))
      == [(of_large(10, "PO 1"), at([price]))]
  })
}

test "a price that the order wouldn't take refuses nothing" {
  when = each(When.all)
  play(() => {
    (sale, ann) = (priced_sale(), joined("ann"))
    tab = typing_ten_large(ann, sale)
    press_as_prices_change(tab, place_order, sale, [60.00, 50.00, 45.00], when)
    expect first_order(ann, sale).prices == at([60.00])

    // Lowering it keeps the price that it has.
    tab.click("Change 10 cartons of Cod")
    tab.type("Cartons", "9")
    press_as_prices_change(tab, save_change, sale, [64.00, 50.00, 45.00], when)
    expect orders_of(ann, sale).map(it => (it.terms.cartons, it.prices)) == [(9, at([60.00]))]
  })
}

test "one save of a raised order is refused too" {
  when = each(When.all)
  play(() => {
    (sale, ann) = (priced_sale(), joined("ann"))
    _ = ann.send(ordering(sale, of_large(10), [60.00]))
    tab = ann.open_tab("/trips/{sale.trip}")
    tab.click("Change 10 cartons of Cod")
    tab.type("Cartons", "11")
    press_as_prices_change(tab, save_change, sale, [64.00, 50.00, 40.00], when)
    expect tab.is_visible(price_refusal) and first_order(ann, sale).prices == at([60.00])
    expect quoted(tab)[0] == "60.00 becomes 64.00 kr/kg" and tab.value("Cartons") == "11"
    tab.click(save_change)
    expect orders_of(ann, sale).map(it => (it.terms.cartons, it.prices)) == [(11, at([64.00]))]
  })
}

test "a price that's shown falling and then goes back refuses a save, and so does the next change" {
  play(() => {
    (sale, ann) = (priced_sale(), joined("ann"))
    tab = typing_ten_large(ann, sale)
    set_prices(sale, [58.00, 50.00, 40.00])
    wait(15s)
    for price in [Price(60), Price(61)] {
      press_as_prices_change(tab, place_order, sale, [price, 50.00, 40.00], :well_before)
      expect tab.is_visible(price_refusal) and orders_of(ann, sale).is_empty()
    }

    tab.click(place_order)
    expect first_order(ann, sale).prices == at([61.00])
  })
}

test "a cut that turns a buyer's lowering into a raise doesn't reprice the order unseen" {
  play(() => {
    (sale, ann) = (priced_sale(), joined("ann"))
    _ = ann.send(ordering(sale, of_large(40), [60.00]))
    set_prices(sale, [64.00, 50.00, 40.00])
    tab = ann.open_tab("/trips/{sale.trip}")
    tab.click("Change 40 cartons of Cod")
    tab.type("Cartons", "30")
    cut_to(sale, first_order(ann, sale), 20)
    tab.click(save_change)
    expect orders_of(ann, sale).map(it => (it.terms.cartons, it.prices)) == [(20, at([60.00]))]
    tab.click("Keep mine")
    expect quoted(tab)[0] == "60.00 becomes 64.00 kr/kg"
    tab.click(save_change)
    expect orders_of(ann, sale).map(it => (it.terms.cartons, it.prices)) == [(30, at([64.00]))]
  })
}

// ## The weight

const weight_refusal = "The carton weight has been corrected, so this wasn't saved. Check the kilos and the prices, and save again."

// The cartons that are typed, their kilos, and what the form says of the cost.
fn figures(tab: BrowserTab) -> List<Text> {
  [tab.value("Cartons")] + tab.texts(css("dialog :is(.pair small, .quote p)"))
}

test "a form that's opened after a correction has the new weight, and is accepted" {
  play(() => {
    sale = priced_sale()
    correct(sale, 27.5)
    ann = joined("ann")
    tab = typing_ten_large(ann, sale)
    expect tab.has_text(css(".lot"), "210 of 210 cartons unsold · 27.5 kg each")
    expect tab.texts(css(".grades .price")) == ["60.00 kr/kg", "50.00 kr/kg", "40.00 kr/kg"]
    expect figures(tab) == ["10", "275 kg", "It will cost at most 16,500.00 kr"]
    tab.click(place_order)
    expect first_order(ann, sale).amount == 16_500.00
  })
}

test "exactly one save is refused, whenever the weight is corrected and whichever way" {
  set_time_limit(2m)
  when = each(When.all)
  (kg, kilos, cost) =
    each((CartonWeight(24), "240 kg", "14,400.00"), (CartonWeight(26), "260 kg", "15,600.00"))
  play(() => {
    (sale, ann) = (priced_sale(), joined("ann"))
    tab = typing_ten_large(ann, sale)
    press_as(tab, place_order, when, () => correct(sale, kg))
    expect tab.is_visible(weight_refusal) and orders_of(ann, sale).is_empty()
    expect figures(tab) == ["10", kilos, "It will cost at most {cost} kr"]
    tab.click(place_order)
    expect sheet(own_list(ann, sale), "ann") == ["Cod", "Large", "PO 1", "10", kilos, "60.00", cost]
  })
}

test "saving the same weight refuses nothing" {
  when = each(When.all)
  play(() => {
    (sale, ann) = (priced_sale(), joined("ann"))
    press_as(typing_ten_large(ann, sale), place_order, when, () => correct(sale, 25.0))
    expect first_order(ann, sale).amount == 15_000.00
  })
}

test "a weight and a price that both change refuse one save between them" {
  when = each(When.all)
  play(() => {
    (sale, ann) = (priced_sale(), joined("ann"))
    tab = typing_ten_large(ann, sale)
    press_as(tab, place_order, when, () => {
      set_prices(sale, [64.00, 50.00, 40.00])
      correct(sale, 24.0)
    })

    expect tab.is_visible(weight_refusal) and orders_of(ann, sale).is_empty()
    tab.click(place_order)
    expect first_order(ann, sale).amount == 15_360.00
  })
}

test "one save is refused even if the order is unpriced, or is only being lowered" {
  set_time_limit(2m)
  (when, is_priced) = (each(When.all), each(true, false))
  play(() => {
    (sale, ann) = (if is_priced { priced_sale() } else { stocked_sale() }, joined("ann"))
    _ = ann.send(ordering(sale, of_large(10), [if is_priced { 60.00 } else { none }]))
    tab = ann.open_tab("/trips/{sale.trip}")
    tab.click("Change 10 cartons of Cod")
    tab.type("Cartons", "9")
    press_as(tab, save_change, when, () => correct(sale, 24.0))
    expect tab.is_visible(weight_refusal) and first_order(ann, sale).terms.cartons == 10
    expect figures(tab)[..2] == ["9", "216 kg"]
    tab.click(save_change)
    expect first_order(ann, sale).terms.cartons == 9
  })
}

test "a weight that's shown changing and then goes back refuses a save, and so does the next" {
  play(() => {
    (sale, ann) = (priced_sale(), joined("ann"))
    tab = typing_ten_large(ann, sale)
    correct(sale, 24.0)
    wait(15s)
    for kg in [CartonWeight(25), CartonWeight(24)] {
      press_as(tab, place_order, :well_before, () => correct(sale, kg))
      expect tab.is_visible(weight_refusal) and orders_of(ann, sale).is_empty()
    }

    tab.click(place_order)
    expect first_order(ann, sale).amount == 14_400.00
  })
}

test "a tab from before weights could be corrected works until one is, and then asks for a reload" {
  play(() => {
    (sale, ann) = (priced_sale(), joined("ann"))
    correct(sale, 25.0)
    placing = ordering(sale, of_large(10), [60.00], kg: none)
    _ = ann.send(placing)
    correct(sale, 24.0)
    expect ann.send(placing) fails e and e.message.contains("Reload it")
    expect ann.send(changing(first_order(ann, sale), of_large(9), [60.00], kg: none)) fails e
      and e.message.contains("Reload it")
  })
}
