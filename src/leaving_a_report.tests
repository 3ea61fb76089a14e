// The office looks at another screen while it's entering a report.
import test_tabs { BrowserTab, wait }
import server/scenarios
import ./account { joined }
import ./main { play }
import ./helpers/any_form { refusals_on }
import ./helpers/buyer_calls { changing, first_order, of_large, ordering, standing }
import ./helpers/office_calls { count_reports, frozen_cod }
import ./helpers/report_page {
  day_field, left_field, look_at_orders, open_report, reason_field, remark_field, save_report,
  shortages_on,
}
import ./helpers/sales { priced_sale }

with scenarios, test_tabs

const typed: List<(Text, Text)> = [
  ("Cod Large", "80"),
  ("Cod Medium", "140"),
  ("Cod Small", "45"),
  (remark_field, "Good fishing"),
]

fn type_report(tab: BrowserTab) {
  for (field, text) in typed { tab.type(field, text) }
}

fn expect_report_is_back(tab: BrowserTab) {
  for (field, text) in typed { expect tab.value(field) == text }
  expect not tab.screen().contains("You had typed")
}

test "a short report's figures are back after a look at the orders" {
  play(() => {
    (sale, ann) = (priced_sale(), joined("ann"))
    _ = ann.send(ordering(sale, of_large(100), [60.00]))
    tab = open_report(sale)
    type_report(tab)
    tab.click(save_report)
    expect shortages_on(tab) == ["Cod is 20 cartons short"]
    look_at_orders(tab)
    expect_report_is_back(tab)

    tab.click(save_report)
    expect refusals_on(tab) is [message] and message.contains("Cod 20 cartons short")
    tab.type(left_field("Cod", 1), "80")
    tab.type(reason_field, "Recount")
    tab.click(save_report)
    expect frozen_cod(sale) == [80, 140, 45] and count_reports(sale) == 2
    expect standing(ann, sale) == [(80, ["100 to 80: Recount"])]
  })
}

// All that the office can do in the form once it has been found short.
type Step = save_again | cut | mistype_cut | give_reason | turn_page | choose_not_to_cut

fn take_step(tab: BrowserTab, step: Step) {
  match step {
    :save_again => tab.click(save_report)
    :cut => tab.type(left_field("Cod", 1), "0")
    :mistype_cut => tab.type(left_field("Cod", 1), "o")
    :give_reason => tab.type(reason_field, "Recount")
    :turn_page => tab.click(if tab.is_enabled("Next page") { "Next page" } else { "Previous page" })
    :choose_not_to_cut => {
      tab.type(left_field("Cod", 1), "0")
      tab.type("Cod Large", "100")
      tab.click("Don't cut Cod")
      tab.type("Cod Large", "80")
    }
  }
}

test "whatever is done about a shortage, the counts, the day and the remarks come back" (
  steps: [Step?; 3],
  reloads: Bool,
) {
  set_time_limit(2m)
  leave_after(steps, reloads)
}

test "so they do after each step by itself" {
  set_time_limit(2m)
  leave_after([each(Step.all)], each(false, true))
}

fn leave_after(steps: [Step?], reloads: Bool) {
  play(() => {
    (sale, ann) = (priced_sale(), joined("ann"))
    for _ in 0..33 { _ = ann.send(ordering(sale, of_large(3), [60.00])) }
    scenarios.wait(24h)
    tab = open_report(sale)
    type_report(tab)
    tab.type(day_field, "2027-03-01")
    tab.click(save_report)
    for step in steps { take_step(tab, step else continue) }
    if reloads { tab.reload() } else { look_at_orders(tab) }
    expect_report_is_back(tab)
    expect tab.value(day_field) == "2027-03-01"

    // No cut that's out of sight is sent.
    tab.click(save_report)
    expect refusals_on(tab) is [message] and message.starts_with("That would leave Cod 19 cartons")
  })
}

test "they come back though the orders change during the look, but not after Cancel" {
  change = each("the office cuts", "the buyer changes", "time passes", "Cancel")
  play(() => {
    (sale, ann) = (priced_sale(), joined("ann"))
    _ = ann.send(ordering(sale, of_large(100), [60.00]))
    tab = open_report(sale)
    type_report(tab)
    tab.click(save_report)
    tab.type(left_field("Cod", 1), "70")
    tab.click(if change == "Cancel" { "Cancel" } else { "Orders" })
    if change == "the office cuts" {
      tab.click("Cut 100 Cod for ann (ann@example.com)")
      tab.type("Cartons to leave them, or 0 to cancel", "80")
      tab.type("The reason, which they'll see", "Recount")
      tab.click("Cut the order")
    } else if change == "the buyer changes" {
      _ = ann.send(changing(first_order(ann, sale), of_large(90), [60.00]))
    }

    wait(if change == "time passes" { 6m } else { 5s })
    tab.back()
    wait(5s)
    expect shortages_on(tab) == []
    if change == "Cancel" {
      expect tab.value("Cod Large") == "100"
    } else {
      expect_report_is_back(tab)
    }
  })
}
