// A form's save gets no answer for a minute, and the person presses again.
import calls { Edit }
import test_tabs { css, wait }
import server/scenarios { TestClient, kill, start }
import ./account { joined }
import ./main { play }
import ./orders { Terms }
import ./reports { Count }
import ./trips { TripDetails }
import ./helpers/any_form {
  Form, all_saved, expect_told_it_was_saved, fill_in, press_unanswered, refusals_on, type_into,
  warnings_on,
}
import ./helpers/buyer_calls { at, changing, first_order, of_large, ordering, orders_of, standing }
import ./helpers/office_calls {
  correct, count_reports, frozen_cod, prices_of, report, set_prices, weight_of,
}
import ./helpers/order_page { place_order, typing_ten_large }
import ./helpers/report_page {
  day_field, left_field, look_at_orders, open_report, reason_field, recount_of_80, remark_field,
  save_report,
}
import ./helpers/sales { Sale, havbris, priced_sale, stocked_sale }
import ./helpers/weight_page { agree_to_weight, save_weight, typing_weight, weight_field }

with scenarios, test_tabs

// ## Every form, whatever else happens meanwhile

// Someone changes all that any form shows, apart from the parts that `fill_in` types.
fn change_everything(sale: Sale, ann: TestClient) {
  correct(sale, 23.0)
  prices = prices_of(sale)
  set_prices(sale, [prices[0], 55.00, prices[2]])
  report(sale, [Count(frozen_cod(sale)[0]), 90, 30])
  order = first_order(ann, sale)
  _ = ann.send(changing(order, Terms { ..order.terms, reference: "PO 9" }, order.prices, 23.0))
  details = sale.office.send(Server.trips.one(sale.trip)).details
  _ = sale.office.send(Server.trips.update(sale.trip, Edit.of(details, TripDetails {
    ..details,
    port: "Bodø",
  })))

  _ = sale.office.send(Server.trips.open(TripDetails { ..havbris(), vessel: "Senja" }))
}

type Meanwhile = nothing | all_changes | another_press | restart

test "if the try was saved, the next press says so, ends the form and saves nothing more" {
  set_time_limit(2m)
  (form, meanwhile) = (each(Form.all), each(Meanwhile.all))
  play(() => {
    (sale, ann) = (priced_sale(), joined("ann"))
    tab = fill_in(form, sale, ann)
    press_unanswered(tab, form.button, true, () => {
      if meanwhile is not :nothing { change_everything(sale, ann) }
      if meanwhile is :restart {
        kill()
        start([])
      } else if meanwhile is :another_press {
        press_unanswered(tab, form.button, true, () => {})
      }
    })

    before = all_saved(sale)
    expect_told_it_was_saved(tab, form.button)
    expect all_saved(sale) == before
  })
}

test "if it was saved and something is retyped, the next press says so and sends nothing" {
  set_time_limit(2m)
  (form, field) = each(
    (Form.new_order, "Cartons"),
    (Form.changed_order, "Cartons"),
    (Form.report, "Cod Small"),
    (Form.prices, "Small"),
    (Form.weight, "Kilos in a carton"),
    (Form.trip_details, "Vessel"),
  )

  play(() => {
    (sale, ann) = (priced_sale(), joined("ann"))
    tab = fill_in(form, sale, ann)
    press_unanswered(tab, form.button, true, () => change_everything(sale, ann))
    before = all_saved(sale)
    tab.type(field, "22")
    tab.click(form.button)
    expect tab.has_text(css(".form-error"), "Your earlier try was saved")
    expect tab.value(field) == "22" and all_saved(sale) == before
  })
}

// The form is no more ready to save over a change than if nothing had been sent.
test "if it never arrived, the next press saves it, or is the one refusal for what has changed" {
  set_time_limit(2m)
  (form, has_changed) = (each(Form.all), each(false, true))
  play(() => {
    (sale, ann) = (priced_sale(), joined("ann"))
    tab = fill_in(form, sale, ann)
    press_unanswered(tab, form.button, false, () => if has_changed { change_everything(sale, ann) })
    before = all_saved(sale)
    if has_changed and form is not :species | :new_trip {
      // These two show two things that have changed, and each of those refuses a save.
      for _ in 0..if form is :changed_order | :recount { 2 } else { 1 } {
        tab.click(form.button)
        expect tab.count(css(".form-error")) == 1 and all_saved(sale) == before
        wait(1s)
      }

      if form is :weight { tab.click("Keep mine") }
    }

    if form is :weight and has_changed { tab.type("Kilos in a carton", "22") }
    tab.click(form.button)
    expect not tab.is_visible(form.button) and all_saved(sale) != before
    expect warnings_on(tab) == []
  })
}

test "a day later nobody can tell, so each press says that it may have been saved" {
  set_time_limit(2m)
  form = each(Form.all.filter(it => it is not :species))
  play(() => {
    (sale, ann) = (priced_sale(), joined("ann"))
    tab = fill_in(form, sale, ann)
    press_unanswered(tab, form.button, true, () => {})
    tab.hide()
    wait(24h)
    tab.show()
    before = all_saved(sale)
    for _ in 0..3 {
      wait(1s)
      tab.click(form.button)
      expect tab.has_text(css(".form-error"), "may have been saved") and all_saved(sale) == before
    }
  })
}

// ## What each form has then saved

test "an order that was saved is said to be, though the weight or a price has changed since" {
  is_weight = each(true, false)
  play(() => {
    (sale, ann) = (priced_sale(), joined("ann"))
    tab = typing_ten_large(ann, sale)
    press_unanswered(tab, place_order, true, () => {
      if is_weight { correct(sale, 24.0) } else { set_prices(sale, [64.00, 50.00, 40.00]) }
    })

    expect_told_it_was_saved(tab, place_order)
    expect orders_of(ann, sale) is [order] and order.prices == at([60.00])
    expect first_order(ann, sale).amount == if is_weight { 14_400.00 } else { 15_000.00 }
  })
}

test "one that never reached the server is refused once for the weight" {
  play(() => {
    (sale, ann) = (priced_sale(), joined("ann"))
    tab = typing_ten_large(ann, sale)
    press_unanswered(tab, place_order, false, () => correct(sale, 24.0))
    tab.click(place_order)
    expect tab.has_text(css(".form-error"), "The carton weight has been corrected")
    expect orders_of(ann, sale).is_empty() and tab.is_visible("It will cost at most 14,400.00 kr")
    tab.click(place_order)
    expect orders_of(ann, sale) is [order] and order.amount == 14_400.00
  })
}

test "a raised order that was saved is said to be" {
  play(() => {
    (sale, ann) = (priced_sale(), joined("ann"))
    _ = ann.send(ordering(sale, of_large(60), [60.00]))
    set_prices(sale, [64.00, 50.00, 40.00])
    tab = ann.open_tab("/trips/{sale.trip}")
    tab.click("Change 60 cartons of Cod")
    tab.type("Cartons", "61")
    press_unanswered(tab, "Save the change", true, () => {})
    expect_told_it_was_saved(tab, "Save the change")
    expect orders_of(ann, sale) is [order]
      and (order.terms.cartons, order.amount) == (61, 97_600.00)
  })
}

test "so is a report, which the log has once" {
  play(() => {
    sale = priced_sale()
    tab = open_report(sale)
    tab.type("Cod Large", "120")
    press_unanswered(tab, save_report, true, () => {})
    expect_told_it_was_saved(tab, save_report)
    expect tab.address() == "/trips/{sale.trip}"
    expect frozen_cod(sale) == [120, 80, 30] and count_reports(sale) == 2
  })
}

test "so is a report with a cut, which its buyer gets once" {
  left = each(80, 0)
  play(() => {
    (sale, ann) = (priced_sale(), joined("ann"))
    _ = ann.send(ordering(sale, of_large(100), [60.00]))
    tab = recount_of_80(sale)
    tab.type(left_field("Cod", 1), "{left}")
    tab.type(reason_field, "Recount")
    press_unanswered(tab, save_report, true, () => {})
    expect tab.is_disabled("Don't cut Cod")
    expect_told_it_was_saved(tab, save_report)
    expect tab.address() == "/trips/{sale.trip}" and count_reports(sale) == 2
    expect standing(ann, sale) == [(left, ["100 to {left}: Recount"])]
  })
}

test "so are a price and a weight" {
  play(() => {
    sale = priced_sale()
    tab = sale.office.open_tab("/trips/{sale.trip}")
    for (opener, field, typed, button) in [
      ("Set prices for Cod", "Large", "64.00", "Save the prices"),
      ("Correct weight for Cod", "Kilos in a carton", "24", "Save the weight"),
    ] {
      tab.click(opener)
      tab.type(field, typed)
      press_unanswered(tab, button, true, () => {})
      expect_told_it_was_saved(tab, button)
      tab.click(css("#notices button"))
    }

    expect prices_of(sale) == [64.00, 50.00, 40.00] and weight_of(sale) == 24.0
  })
}

test "a weight that the office has agreed to isn't asked about again" {
  play(() => {
    sale = priced_sale()
    tab = typing_weight(sale, "2.5")
    tab.click(Form.weight.button)
    press_unanswered(tab, agree_to_weight, true, () => {})
    expect_told_it_was_saved(tab, Form.weight.button)
    expect weight_of(sale) == 2.5
  })
}

test "that goes by the weight, and not by how it's spelled" {
  (first, second, is_asked) =
    each(("2.5", "2.50", false), ("2.5", "2.4", true), ("1,000", "1", true))
  play(() => {
    tab = typing_weight(priced_sale(), first)
    if first == "2.5" { tab.click(save_weight) }
    press_unanswered(
      tab,
      if first == "2.5" { agree_to_weight } else { save_weight },
      false,
      () => {},
    )
    tab.type(weight_field, second)
    tab.click(save_weight)
    expect tab.is_visible(agree_to_weight) == is_asked
  })
}

// ## Once the form has gone

// The form that comes back has the saved counts, which are the earlier try's if that arrived.
test "a report isn't entered again by a press after Back or a reload" {
  (reaches_server, reloads) = (each(true, false), each(true, false))
  play(() => {
    sale = priced_sale()
    tab = open_report(sale)
    tab.type("Cod Large", "120")
    press_unanswered(tab, save_report, reaches_server, () => {})
    if reloads { tab.reload() } else { look_at_orders(tab) }
    before = count_reports(sale)
    for _ in 0..2 {
      wait(1s)
      tab.click(save_report)
      expect count_reports(sale) == before
        and tab.has_text(css(".form-error"), "may have been saved")
    }

    tab.type("Cod Large", "130")
    tab.click(save_report)
    expect frozen_cod(sale) == [130, 80, 30]

    // That one was answered, so a report with nothing new is accepted again.
    tab.click("Enter a report")
    tab.click(save_report)
    expect count_reports(sale) == before + 2
  })
}

const adds_nothing = "Your earlier try may have been saved, and this adds nothing to the last report. Look at the reports before you enter it again."

test "a remark or another day is enough for it to be accepted" {
  (field, typed) = each((remark_field, "No fishing"), (day_field, "2027-03-01"))
  play(() => {
    sale = stocked_sale()
    scenarios.wait(24h)
    tab = open_report(sale)
    tab.type("Cod Large", "120")
    press_unanswered(tab, save_report, false, () => {})
    tab.reload()
    tab.click(save_report)
    expect refusals_on(tab) == [adds_nothing]
    tab.type(field, typed)
    tab.click(save_report)
    expect frozen_cod(sale) == [100, 80, 30] and count_reports(sale) == 2
  })
}

test "another form's save doesn't make the tab forget it, answered or not" {
  is_answered = each(true, false)
  play(() => {
    sale = stocked_sale()
    tab = open_report(sale)
    tab.type("Cod Large", "120")
    press_unanswered(tab, save_report, true, () => {})
    tab.click("Hold")
    type_into(:weight, tab)
    if is_answered {
      tab.click(save_weight)
    } else {
      press_unanswered(tab, save_weight, true, () => {})
    }

    tab.reload()
    tab.click("Enter a report")
    tab.click(save_report)
    expect refusals_on(tab) == [adds_nothing] and count_reports(sale) == 2
  })
}
