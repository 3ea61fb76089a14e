// Every form that's used on a trip gets no answer, whatever else happens meanwhile.
import calls { Edit }
import test_tabs { BrowserTab, css, wait }
import server/scenarios { TestClient, kill, start }
import ./account { joined }
import ./held_prices { buying, changing, first_order, of_large }
import ./hold { Sale, ShownLot }
import ./lost_replies { expect_told_it_was_saved, press_unanswered }
import ./main { play }
import ./mistyped_weights { agree }
import ./orders { ShownOrder, Terms }
import ./prices { priced_sale, prices_of, set_prices }
import ./reports { Count, ShownReport, frozen_cod, report }
import ./shortages { left_field, reason_field }
import ./trips { ListedTrip, TripDetails, havbris }
import ./warnings { warnings_on }
import ./weights { correct, typing, weight_of }

with scenarios, test_tabs

pub table Form  | button: Str {
  new_order     | "Place the order"
  changed_order | "Save the change"
  cut           | "Cut the order"
  report        | "Save the report"
  recount       | "Save the report"
  prices        | "Save the prices"
  weight        | "Save the weight"
  species       | "Add it"
  new_trip      | "Open it"
  trip_details  | "Save"
}

// Ann has 60 Large. Opens the form and fills it in.
pub fn fill_in(form: Form, sale: Sale, ann: TestClient) -> BrowserTab {
  _ = ann.send(buying(sale, of_large(60), [60.00]))
  tab = (if form.is_buyers() { ann } else { sale.office }).open_tab("/trips/{sale.trip}")
  type_into(form, tab)
  tab
}

pub fn Form.is_buyers(self) -> Bool { self is :new_order | :changed_order }

pub fn type_into(form: Form, tab: BrowserTab) {
  (clicks, entries): (List<Text>, List<(Text, Text)>) = match form {
    :new_order => (["Order Cod", "Large"], [("Cartons", "10"), ("Your reference, if any", "PO 1")])
    :changed_order => (["Change 60 cartons of Cod"], [("Cartons", "61")])
    :cut => (
      ["Orders", "Cut 60 Cod for ann (ann@example.com)"],
      [
        ("Cartons to leave them, or 0 to cancel", "40"),
        ("The reason, which they'll see", "Thawed"),
      ],
    )
    :report => (["Enter a report"], [("Cod Large", "120")])
    :recount => (["Enter a report"], [("Cod Large", "50")])
    :prices => (["Set prices for Cod"], [("Large", "64.00")])
    :weight => (["Correct weight for Cod"], [("Kilos in a carton", "24")])
    :species => (["Add a species", "Haddock"], [("Kilos in a carton", "20")])
    :new_trip => (["Trips", "Open a trip"], [("Expected landing", "2027-04-01")])
    :trip_details => (["Edit trip"], [("Vessel", "Nordlys")])
  }

  for target in clicks { tab.click(target) }
  for (field, text) in entries { tab.type(field, text) }
  if form is :recount {
    tab.click(form.button)
    tab.type(left_field("Cod", 1), "45")
    tab.type(reason_field, "Recount")
  }
}

// Someone changes all that any form shows, apart from the parts that `fill_in` types.
fn change_everything(sale: Sale, ann: TestClient) {
  correct(sale, 23.0)
  prices = prices_of(sale)
  set_prices(sale, [prices[0], 55.00, prices[2]])
  report(sale, [Count(frozen_cod(sale)[0]), 90, 30])
  order = first_order(ann, sale)
  _ = ann.send(changing(order, Terms { ..order.terms, reference: "PO 9" }, order.prices, 23.0))
  details = sale.office.send(Server.trips.one(sale.trip)).details
  _ = sale.office.send(Server.trips.update(sale.trip, Edit.of(details, TripDetails {
    ..details,
    port: "Bodø",
  })))

  _ = sale.office.send(Server.trips.open(TripDetails { ..havbris(), vessel: "Senja" }))
}

pub fn all_saved(
  sale: Sale,
) -> (List<ListedTrip>, List<ShownLot>, List<ShownOrder>, List<ShownReport>) {
  (
    sale.office.send(Server.trips.list()),
    sale.lots(),
    sale.office.send(Server.orders.for_office(sale.trip)),
    sale.office.send(Server.reports.list(sale.trip)),
  )
}

type Meanwhile = nothing | all_changes | another_press | restart

test "if the try was saved, the next press says so, ends the form and saves nothing more" {
  set_time_limit(2m)
  (form, meanwhile) = (each(Form.all), each(Meanwhile.all))
  play(() => {
    (sale, ann) = (priced_sale(), joined("ann"))
    tab = fill_in(form, sale, ann)
    press_unanswered(tab, form.button, true, () => {
      if meanwhile is not :nothing { change_everything(sale, ann) }
      if meanwhile is :restart {
        kill()
        start([])
      } else if meanwhile is :another_press {
        press_unanswered(tab, form.button, true, () => {})
      }
    })

    before = all_saved(sale)
    expect_told_it_was_saved(tab, form.button)
    expect all_saved(sale) == before
  })
}

test "if it was saved and something is retyped, the next press says so and sends nothing" {
  set_time_limit(2m)
  (form, field) = each(
    (Form.new_order, "Cartons"),
    (Form.changed_order, "Cartons"),
    (Form.report, "Cod Small"),
    (Form.prices, "Small"),
    (Form.weight, "Kilos in a carton"),
    (Form.trip_details, "Vessel"),
  )

  play(() => {
    (sale, ann) = (priced_sale(), joined("ann"))
    tab = fill_in(form, sale, ann)
    press_unanswered(tab, form.button, true, () => change_everything(sale, ann))
    before = all_saved(sale)
    tab.type(field, "22")
    tab.click(form.button)
    expect tab.has_text(css(".form-error"), "Your earlier try was saved")
    expect tab.value(field) == "22" and all_saved(sale) == before
  })
}

// The form is no more ready to save over a change than if nothing had been sent.
test "if it never arrived, the next press saves it, or is the one refusal for what has changed" {
  set_time_limit(2m)
  (form, has_changed) = (each(Form.all), each(false, true))
  play(() => {
    (sale, ann) = (priced_sale(), joined("ann"))
    tab = fill_in(form, sale, ann)
    press_unanswered(tab, form.button, false, () => if has_changed { change_everything(sale, ann) })
    before = all_saved(sale)
    if has_changed and form is not :species | :new_trip {
      // These two show two things that have changed, and each of those refuses a save.
      for _ in 0..if form is :changed_order | :recount { 2 } else { 1 } {
        tab.click(form.button)
        expect tab.count(css(".form-error")) == 1 and all_saved(sale) == before
        wait(1s)
      }

      if form is :weight { tab.click("Keep mine") }
    }

    if form is :weight and has_changed { tab.type("Kilos in a carton", "22") }
    tab.click(form.button)
    expect not tab.is_visible(form.button) and all_saved(sale) != before
    expect warnings_on(tab) == []
  })
}

test "a day later nobody can tell, so each press says that it may have been saved" {
  set_time_limit(2m)
  form = each(Form.all.filter(it => it is not :species))
  play(() => {
    (sale, ann) = (priced_sale(), joined("ann"))
    tab = fill_in(form, sale, ann)
    press_unanswered(tab, form.button, true, () => {})
    tab.hide()
    wait(24h)
    tab.show()
    before = all_saved(sale)
    for _ in 0..3 {
      wait(1s)
      tab.click(form.button)
      expect tab.has_text(css(".form-error"), "may have been saved") and all_saved(sale) == before
    }
  })
}

test "a weight that the office has agreed to isn't asked about again" {
  play(() => {
    sale = priced_sale()
    tab = typing(sale, "2.5")
    tab.click(Form.weight.button)
    press_unanswered(tab, agree, true, () => {})
    expect_told_it_was_saved(tab, Form.weight.button)
    expect weight_of(sale) == 2.5
  })
}
