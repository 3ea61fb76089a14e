// A carton's weight is corrected while an order's form is open.
import test_tabs { BrowserTab, css, wait }
import server/scenarios
import ./account { joined }
import ./main { play }
import ./state { CartonWeight }
import ./helpers/any_form { When, press_as }
import ./helpers/buyer_calls { at, changing, first_order, of_large, ordering, orders_of }
import ./helpers/list_page { own_list, sheet }
import ./helpers/office_calls { correct, set_prices }
import ./helpers/order_page { place_order, save_change, typing_ten_large }
import ./helpers/sales { priced_sale, stocked_sale }

with scenarios, test_tabs

const refusal = "The carton weight has been corrected, so this wasn't saved. Check the kilos and the prices, and save again."

// The cartons that are typed, their kilos, and what the form says of the cost.
fn figures(tab: BrowserTab) -> List<Text> {
  [tab.value("Cartons")] + tab.texts(css("dialog :is(.pair small, .quote p)"))
}

test "a form that's opened after a correction has the new weight, and is accepted" {
  play(() => {
    sale = priced_sale()
    correct(sale, 27.5)
    ann = joined("ann")
    tab = typing_ten_large(ann, sale)
    expect tab.has_text(css(".lot"), "210 of 210 cartons unsold · 27.5 kg each")
    expect tab.texts(css(".grades .price")) == ["60.00 kr/kg", "50.00 kr/kg", "40.00 kr/kg"]
    expect figures(tab) == ["10", "275 kg", "It will cost at most 16,500.00 kr"]
    tab.click(place_order)
    expect first_order(ann, sale).amount == 16_500.00
  })
}

test "exactly one save is refused, whenever the weight is corrected and whichever way" {
  set_time_limit(2m)
  when = each(When.all)
  (kg, kilos, cost) =
    each((CartonWeight(24), "240 kg", "14,400.00"), (CartonWeight(26), "260 kg", "15,600.00"))
  play(() => {
    (sale, ann) = (priced_sale(), joined("ann"))
    tab = typing_ten_large(ann, sale)
    press_as(tab, place_order, when, () => correct(sale, kg))
    expect tab.is_visible(refusal) and orders_of(ann, sale).is_empty()
    expect figures(tab) == ["10", kilos, "It will cost at most {cost} kr"]
    tab.click(place_order)
    expect sheet(own_list(ann, sale), "ann") == ["Cod", "Large", "PO 1", "10", kilos, "60.00", cost]
  })
}

test "saving the same weight refuses nothing" {
  when = each(When.all)
  play(() => {
    (sale, ann) = (priced_sale(), joined("ann"))
    press_as(typing_ten_large(ann, sale), place_order, when, () => correct(sale, 25.0))
    expect first_order(ann, sale).amount == 15_000.00
  })
}

test "a weight and a price that both change refuse one save between them" {
  when = each(When.all)
  play(() => {
    (sale, ann) = (priced_sale(), joined("ann"))
    tab = typing_ten_large(ann, sale)
    press_as(tab, place_order, when, () => {
      set_prices(sale, [64.00, 50.00, 40.00])
      correct(sale, 24.0)
    })

    expect tab.is_visible(refusal) and orders_of(ann, sale).is_empty()
    tab.click(place_order)
    expect first_order(ann, sale).amount == 15_360.00
  })
}

test "one save is refused even if the order is unpriced, or is only being lowered" {
  set_time_limit(2m)
  (when, is_priced) = (each(When.all), each(true, false))
  play(() => {
    (sale, ann) = (if is_priced { priced_sale() } else { stocked_sale() }, joined("ann"))
    _ = ann.send(ordering(sale, of_large(10), [if is_priced { 60.00 } else { none }]))
    tab = ann.open_tab("/trips/{sale.trip}")
    tab.click("Change 10 cartons of Cod")
    tab.type("Cartons", "9")
    press_as(tab, save_change, when, () => correct(sale, 24.0))
    expect tab.is_visible(refusal) and first_order(ann, sale).terms.cartons == 10
    expect figures(tab)[..2] == ["9", "216 kg"]
    tab.click(save_change)
    expect first_order(ann, sale).terms.cartons == 9
  })
}

test "a weight that's shown changing and then goes back refuses a save, and so does the next" {
  play(() => {
    (sale, ann) = (priced_sale(), joined("ann"))
    tab = typing_ten_large(ann, sale)
    correct(sale, 24.0)
    wait(15s)
    for kg in [CartonWeight(25), CartonWeight(24)] {
      press_as(tab, place_order, :well_before, () => correct(sale, kg))
      expect tab.is_visible(refusal) and orders_of(ann, sale).is_empty()
    }

    tab.click(place_order)
    expect first_order(ann, sale).amount == 14_400.00
  })
}

test "a tab from before weights could be corrected works until one is, and then asks for a reload" {
  play(() => {
    (sale, ann) = (priced_sale(), joined("ann"))
    correct(sale, 25.0)
    placing = ordering(sale, of_large(10), [60.00], kg: none)
    _ = ann.send(placing)
    correct(sale, 24.0)
    expect ann.send(placing) fails e and e.message.contains("Reload it")
    expect ann.send(changing(first_order(ann, sale), of_large(9), [60.00], kg: none)) fails e
      and e.message.contains("Reload it")
  })
}
