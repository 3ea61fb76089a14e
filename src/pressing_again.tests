// Every form that's used on a trip gets no answer, whatever else happens meanwhile.
import calls { Edit }
import test_tabs { css, wait }
import server/scenarios { TestClient, kill, start }
import ./account { joined }
import ./main { play }
import ./orders { Terms }
import ./reports { Count }
import ./trips { TripDetails }
import ./helpers/any_form {
  Form, all_saved, expect_told_it_was_saved, fill_in, press_unanswered, warnings_on,
}
import ./helpers/buyer_calls { changing, first_order }
import ./helpers/office_calls { correct, frozen_cod, prices_of, report, set_prices, weight_of }
import ./helpers/sales { Sale, havbris, priced_sale }
import ./helpers/weight_page { agree_to_weight, typing_weight }

with scenarios, test_tabs

// Someone changes all that any form shows, apart from the parts that `fill_in` types.
fn change_everything(sale: Sale, ann: TestClient) {
  correct(sale, 23.0)
  prices = prices_of(sale)
  set_prices(sale, [prices[0], 55.00, prices[2]])
  report(sale, [Count(frozen_cod(sale)[0]), 90, 30])
  order = first_order(ann, sale)
  _ = ann.send(changing(order, Terms { ..order.terms, reference: "PO 9" }, order.prices, 23.0))
  details = sale.office.send(Server.trips.one(sale.trip)).details
  _ = sale.office.send(Server.trips.update(sale.trip, Edit.of(details, TripDetails {
    ..details,
    port: "Bodø",
  })))

  _ = sale.office.send(Server.trips.open(TripDetails { ..havbris(), vessel: "Senja" }))
}

type Meanwhile = nothing | all_changes | another_press | restart

test "if the try was saved, the next press says so, ends the form and saves nothing more" {
  set_time_limit(2m)
  (form, meanwhile) = (each(Form.all), each(Meanwhile.all))
  play(() => {
    (sale, ann) = (priced_sale(), joined("ann"))
    tab = fill_in(form, sale, ann)
    press_unanswered(tab, form.button, true, () => {
      if meanwhile is not :nothing { change_everything(sale, ann) }
      if meanwhile is :restart {
        kill()
        start([])
      } else if meanwhile is :another_press {
        press_unanswered(tab, form.button, true, () => {})
      }
    })

    before = all_saved(sale)
    expect_told_it_was_saved(tab, form.button)
    expect all_saved(sale) == before
  })
}

test "if it was saved and something is retyped, the next press says so and sends nothing" {
  set_time_limit(2m)
  (form, field) = each(
    (Form.new_order, "Cartons"),
    (Form.changed_order, "Cartons"),
    (Form.report, "Cod Small"),
    (Form.prices, "Small"),
    (Form.weight, "Kilos in a carton"),
    (Form.trip_details, "Vessel"),
  )

  play(() => {
    (sale, ann) = (priced_sale(), joined("ann"))
    tab = fill_in(form, sale, ann)
    press_unanswered(tab, form.button, true, () => change_everything(sale, ann))
    before = all_saved(sale)
    tab.type(field, "22")
    tab.click(form.button)
    expect tab.has_text(css(".form-error"), "Your earlier try was saved")
    expect tab.value(field) == "22" and all_saved(sale) == before
  })
}

// The form is no more ready to save over a change than if nothing had been sent.
test "if it never arrived, the next press saves it, or is the one refusal for what has changed" {
  set_time_limit(2m)
  (form, has_changed) = (each(Form.all), each(false, true))
  play(() => {
    (sale, ann) = (priced_sale(), joined("ann"))
    tab = fill_in(form, sale, ann)
    press_unanswered(tab, form.button, false, () => if has_changed { change_everything(sale, ann) })
    before = all_saved(sale)
    if has_changed and form is not :species | :new_trip {
      // These two show two things that have changed, and each of those refuses a save.
      for _ in 0..if form is :changed_order | :recount { 2 } else { 1 } {
        tab.click(form.button)
        expect tab.count(css(".form-error")) == 1 and all_saved(sale) == before
        wait(1s)
      }

      if form is :weight { tab.click("Keep mine") }
    }

    if form is :weight and has_changed { tab.type("Kilos in a carton", "22") }
    tab.click(form.button)
    expect not tab.is_visible(form.button) and all_saved(sale) != before
    expect warnings_on(tab) == []
  })
}

test "a day later nobody can tell, so each press says that it may have been saved" {
  set_time_limit(2m)
  form = each(Form.all.filter(it => it is not :species))
  play(() => {
    (sale, ann) = (priced_sale(), joined("ann"))
    tab = fill_in(form, sale, ann)
    press_unanswered(tab, form.button, true, () => {})
    tab.hide()
    wait(24h)
    tab.show()
    before = all_saved(sale)
    for _ in 0..3 {
      wait(1s)
      tab.click(form.button)
      expect tab.has_text(css(".form-error"), "may have been saved") and all_saved(sale) == before
    }
  })
}

test "a weight that the office has agreed to isn't asked about again" {
  play(() => {
    sale = priced_sale()
    tab = typing_weight(sale, "2.5")
    tab.click(Form.weight.button)
    press_unanswered(tab, agree_to_weight, true, () => {})
    expect_told_it_was_saved(tab, Form.weight.button)
    expect weight_of(sale) == 2.5
  })
}
