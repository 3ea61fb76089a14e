// A form's save gets no answer for a minute, and the person presses again.
import test_tabs { css, wait }
import server/scenarios
import ./account { joined }
import ./main { play }
import ./helpers/any_form { expect_told_it_was_saved, press_unanswered }
import ./helpers/buyer_calls { at, first_order, of_large, ordering, orders_of, standing }
import ./helpers/office_calls {
  correct, count_reports, frozen_cod, prices_of, set_prices, weight_of,
}
import ./helpers/order_page { place_order, typing_ten_large }
import ./helpers/report_page {
  left_field, look_at_orders, open_report, reason_field, recount_of_80, save_report,
}
import ./helpers/sales { priced_sale }

with scenarios, test_tabs

// ## A new order

test "an order that was saved is said to be, though the weight or a price has changed since" {
  is_weight = each(true, false)
  play(() => {
    (sale, ann) = (priced_sale(), joined("ann"))
    tab = typing_ten_large(ann, sale)
    press_unanswered(tab, place_order, true, () => {
      if is_weight { correct(sale, 24.0) } else { set_prices(sale, [64.00, 50.00, 40.00]) }
    })

    expect_told_it_was_saved(tab, place_order)
    expect orders_of(ann, sale) is [order] and order.prices == at([60.00])
    expect first_order(ann, sale).amount == if is_weight { 14_400.00 } else { 15_000.00 }
  })
}

test "one that never reached the server is refused once for the weight" {
  play(() => {
    (sale, ann) = (priced_sale(), joined("ann"))
    tab = typing_ten_large(ann, sale)
    press_unanswered(tab, place_order, false, () => correct(sale, 24.0))
    tab.click(place_order)
    expect tab.has_text(css(".form-error"), "The carton weight has been corrected")
    expect orders_of(ann, sale).is_empty() and tab.is_visible("It will cost at most 14,400.00 kr")
    tab.click(place_order)
    expect orders_of(ann, sale) is [order] and order.amount == 14_400.00
  })
}

// ## The forms that edit something

test "a raised order that was saved is said to be" {
  play(() => {
    (sale, ann) = (priced_sale(), joined("ann"))
    _ = ann.send(ordering(sale, of_large(60), [60.00]))
    set_prices(sale, [64.00, 50.00, 40.00])
    tab = ann.open_tab("/trips/{sale.trip}")
    tab.click("Change 60 cartons of Cod")
    tab.type("Cartons", "61")
    press_unanswered(tab, "Save the change", true, () => {})
    expect_told_it_was_saved(tab, "Save the change")
    expect orders_of(ann, sale) is [order]
      and (order.terms.cartons, order.amount) == (61, 97_600.00)
  })
}

test "so is a report, which the log has once" {
  play(() => {
    sale = priced_sale()
    tab = open_report(sale)
    tab.type("Cod Large", "120")
    press_unanswered(tab, save_report, true, () => {})
    expect_told_it_was_saved(tab, save_report)
    expect tab.address() == "/trips/{sale.trip}"
    expect frozen_cod(sale) == [120, 80, 30] and count_reports(sale) == 2
  })
}

test "so is a report with a cut, which its buyer gets once" {
  left = each(80, 0)
  play(() => {
    (sale, ann) = (priced_sale(), joined("ann"))
    _ = ann.send(ordering(sale, of_large(100), [60.00]))
    tab = recount_of_80(sale)
    tab.type(left_field("Cod", 1), "{left}")
    tab.type(reason_field, "Recount")
    press_unanswered(tab, save_report, true, () => {})
    expect tab.is_disabled("Don't cut Cod")
    expect_told_it_was_saved(tab, save_report)
    expect tab.address() == "/trips/{sale.trip}" and count_reports(sale) == 2
    expect standing(ann, sale) == [(left, ["100 to {left}: Recount"])]
  })
}

test "so are a price and a weight" {
  play(() => {
    sale = priced_sale()
    tab = sale.office.open_tab("/trips/{sale.trip}")
    for (opener, field, typed, button) in [
      ("Set prices for Cod", "Large", "64.00", "Save the prices"),
      ("Correct weight for Cod", "Kilos in a carton", "24", "Save the weight"),
    ] {
      tab.click(opener)
      tab.type(field, typed)
      press_unanswered(tab, button, true, () => {})
      expect_told_it_was_saved(tab, button)
      tab.click(css("#notices button"))
    }

    expect prices_of(sale) == [64.00, 50.00, 40.00] and weight_of(sale) == 24.0
  })
}

// The form that comes back has the saved counts, which are the earlier try's if that arrived.
test "a report isn't entered again by a press after Back or a reload" {
  (reaches_server, reloads) = (each(true, false), each(true, false))
  play(() => {
    sale = priced_sale()
    tab = open_report(sale)
    tab.type("Cod Large", "120")
    press_unanswered(tab, save_report, reaches_server, () => {})
    if reloads { tab.reload() } else { look_at_orders(tab) }
    before = count_reports(sale)
    for _ in 0..2 {
      wait(1s)
      tab.click(save_report)
      expect count_reports(sale) == before
        and tab.has_text(css(".form-error"), "may have been saved")
    }

    tab.type("Cod Large", "130")
    tab.click(save_report)
    expect frozen_cod(sale) == [130, 80, 30]

    // That one was answered, so a report with nothing new is accepted again.
    tab.click("Enter a report")
    tab.click(save_report)
    expect count_reports(sale) == before + 2
  })
}
