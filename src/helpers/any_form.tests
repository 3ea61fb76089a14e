// Pressing any form's button on a bad network, and reading what the page then says.
import test_tabs { BrowserTab, css, wait }
import server/scenarios { TestClient }
import ../hold { ShownLot }
import ../orders { ShownOrder }
import ../reports { ShownReport }
import ../trips { ListedTrip }
import ./buyer_calls { of_large, ordering }
import ./report_page { left_field, reason_field }
import ./sales { Sale }

pub fn refusals_on(tab: BrowserTab) -> List<Text> { tab.texts(css(".form-error, .field-error")) }

// Each line on the page which says that something wasn't saved or may not have been.
pub fn warnings_on(tab: BrowserTab) -> List<Text> {
  phrases: [Str] = ["not have been saved", "may have been saved", "n't saved", "You had typed"]
  tab.screen().lines().filter(line => phrases.any(it => line.contains(it))).map(it => Text(it))
}

pub fn quoting(text: Str) -> Text {
  "This page has changed, and your text may not have been saved. You had typed: “{text}” [Dismiss]"
}

// When the office saves, next to the press. The page only hears in time of the first.
pub type When = well_before | while_offline | just_before | on_the_way

pub fn press_as(tab: BrowserTab, button: Str, when: When, office_saves: fn()) {
  if when is :on_the_way {
    tab.set_network(:late_request(1s))
    tab.click(button)
    office_saves()
    tab.set_network(:ok)
  } else {
    if when is :while_offline { tab.set_network(:offline) }
    office_saves()
    if when is not :just_before { wait(5s) }
    tab.click(button)
    if when is :while_offline { tab.set_network(:ok) }
  }

  wait(15s)
}

const saved_once = "That was the same as your earlier try, so it's been saved only once."

// This ends 15 seconds after the network is back.
pub fn press_unanswered(tab: BrowserTab, button: Str, reaches_server: Bool, meanwhile: fn()) {
  tab.set_network(if reaches_server { :lost_reply(100) } else { :lost_request(100) })
  tab.click(button)
  wait(1m)
  expect tab.has_text(css(".form-error"), "may or may not have been saved")
  meanwhile()
  tab.set_network(:ok)
  wait(15s)
}

pub fn expect_told_it_was_saved(tab: BrowserTab, button: Str) {
  tab.click(button)
  expect tab.texts(css(".form-error, .field-error")) == []
  expect tab.has_text(css("#notices"), saved_once) and not tab.is_visible(button)
  expect warnings_on(tab) == []
}

// ## Each of a trip's forms

pub table Form  | button: Str {
  new_order     | "Place the order"
  changed_order | "Save the change"
  cut           | "Cut the order"
  report        | "Save the report"
  recount       | "Save the report"
  prices        | "Save the prices"
  weight        | "Save the weight"
  species       | "Add it"
  new_trip      | "Open it"
  trip_details  | "Save"
}

// Ann has 60 Large. Opens the form and fills it in.
pub fn fill_in(form: Form, sale: Sale, ann: TestClient) -> BrowserTab {
  _ = ann.send(ordering(sale, of_large(60), [60.00]))
  tab = (if form.is_buyers() { ann } else { sale.office }).open_tab("/trips/{sale.trip}")
  type_into(form, tab)
  tab
}

pub fn Form.is_buyers(self) -> Bool { self is :new_order | :changed_order }

pub fn type_into(form: Form, tab: BrowserTab) {
  (clicks, entries): (List<Text>, List<(Text, Text)>) = match form {
    :new_order => (["Order Cod", "Large"], [("Cartons", "10"), ("Your reference, if any", "PO 1")])
    :changed_order => (["Change 60 cartons of Cod"], [("Cartons", "61")])
    :cut => (
      ["Orders", "Cut 60 Cod for ann (ann@example.com)"],
      [
        ("Cartons to leave them, or 0 to cancel", "40"),
        ("The reason, which they'll see", "Thawed"),
      ],
    )
    :report => (["Enter a report"], [("Cod Large", "120")])
    :recount => (["Enter a report"], [("Cod Large", "50")])
    :prices => (["Set prices for Cod"], [("Large", "64.00")])
    :weight => (["Correct weight for Cod"], [("Kilos in a carton", "24")])
    :species => (["Add a species", "Haddock"], [("Kilos in a carton", "20")])
    :new_trip => (["Trips", "Open a trip"], [("Expected landing", "2027-04-01")])
    :trip_details => (["Edit trip"], [("Vessel", "Nordlys")])
  }

  for target in clicks { tab.click(target) }
  for (field, text) in entries { tab.type(field, text) }
  if form is :recount {
    tab.click(form.button)
    tab.type(left_field("Cod", 1), "45")
    tab.type(reason_field, "Recount")
  }
}

pub fn all_saved(
  sale: Sale,
) -> (List<ListedTrip>, List<ShownLot>, List<ShownOrder>, List<ShownReport>) {
  (
    sale.office.send(Server.trips.list()),
    sale.lots(),
    sale.office.send(Server.orders.for_office(sale.trip)),
    sale.office.send(Server.reports.list(sale.trip)),
  )
}
