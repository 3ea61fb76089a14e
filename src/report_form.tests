// The counts, the day and the remarks in the report's form. Its cuts are in report_cuts.tests.
import test_tabs { BrowserTab, wait }
import server/scenarios
import ./account { joined }
import ./hold
import ./main { play }
import ./helpers/any_form { refusals_on }
import ./helpers/buyer_calls { changing, first_order, of_large, ordering, standing }
import ./helpers/office_calls { count_reports, frozen_cod, report }
import ./helpers/report_page {
  day_field, left_field, look_at_orders, open_report, reason_field, remark_field, save_report,
  shortages_on,
}
import ./helpers/sales { open_sale, priced_sale, stocked_sale }

with scenarios, test_tabs

test "a count that doesn't read is refused with a reason, and stays in its field" {
  play(() => {
    sale = stocked_sale()
    tab = open_report(sale)
    for (typed, refusal) in [
      ("8o", "Enter a whole number."),
      ("", "This is required."),
      ("-1", "Enter a whole number from 0 to 999,999."),
      ("1000000", "Enter a whole number from 0 to 999,999."),
    ] {
      tab.type("Cod Large", typed)
      tab.click(save_report)
      expect refusals_on(tab) == [refusal] and tab.value("Cod Large") == typed
      expect frozen_cod(sale) == [100, 80, 30] and count_reports(sale) == 1
    }

    tab.type("Cod Large", "1,200")
    tab.click(save_report)
    expect frozen_cod(sale) == [1200, 80, 30]
  })
}

// ## While a colleague changes the hold

test "a form that was left open doesn't undo a colleague's report" {
  play(() => {
    sale = open_sale()
    tab = open_report(sale)
    tab.type("Cod Small", "30")
    report(sale, [100, 0, 0])
    tab.click(save_report)
    expect frozen_cod(sale) == [100, 0, 0]
    tab.click(save_report)
    expect frozen_cod(sale) == [100, 0, 30]
  })
}

test "a report can still be saved if a colleague removes a species that it has counted" {
  play(() => {
    sale = open_sale()
    ling = sale.office.send(Server.hold.add_species(sale.trip, "Ling", 25.0, "Any size"))
    tab = open_report(sale)
    tab.type("Cod Small", "30")
    tab.type("Ling Any size", "7")
    sale.office.send(Server.hold.remove_species(sale.trip, ling))
    test_tabs.wait(15s)
    tab.click(save_report)
    tab.click("Keep mine")
    tab.click("Leave it out")
    tab.click(save_report)
    expect frozen_cod(sale) == [0, 0, 30]
  })
}

test "whatever a colleague does to the hold, an open report can be saved with what was typed" {
  set_time_limit(5m)
  (removed, answer) = (each(0..=3), each("Keep mine", "Use theirs"))
  (adds_species, counts_cod) = (each(false, true), each(false, true))
  play(() => {
    (sale, names) = (open_sale(), ["Ling", "Tusk", "Hake"])
    ids = names.map(name => sale.office.send(Server.hold.add_species(sale.trip, name, 25.0, "Any")))
    tab = open_report(sale)
    for name in names { tab.type("{name} Any", "7") }

    if ids.get(removed) is some(id) { sale.office.send(Server.hold.remove_species(sale.trip, id)) }
    if adds_species {
      _ = sale.office.send(Server.hold.add_species(sale.trip, "Dab", 5.0, "Any"))
    }

    if counts_cod { report(sale, [100, 0, 0]) }

    test_tabs.wait(15s)
    for label in [save_report, answer, "Leave it out", save_report] {
      if tab.is_visible(label) { tab.click(label) }
      test_tabs.wait(1s)
    }

    expect tab.address() == "/trips/{sale.trip}"
    expect sale.lots().filter(lot => ids.has(lot.id)).all(lot => lot.grades[0].frozen == 7)
    expect frozen_cod(sale) == [if counts_cod { 100 } else { 0 }, 0, 0]
  })
}

// ## After a look at another screen

const figures: List<(Text, Text)> = [
  ("Cod Large", "80"),
  ("Cod Medium", "140"),
  ("Cod Small", "45"),
  (remark_field, "Good fishing"),
]

fn type_report(tab: BrowserTab) {
  for (field, text) in figures { tab.type(field, text) }
}

fn expect_report_is_back(tab: BrowserTab) {
  for (field, text) in figures { expect tab.value(field) == text }
  expect not tab.screen().contains("You had typed")
}

test "a short report's figures are back after a look at the orders" {
  play(() => {
    (sale, ann) = (priced_sale(), joined("ann"))
    _ = ann.send(ordering(sale, of_large(100), [60.00]))
    tab = open_report(sale)
    type_report(tab)
    tab.click(save_report)
    expect shortages_on(tab) == ["Cod is 20 cartons short"]
    look_at_orders(tab)
    expect_report_is_back(tab)

    tab.click(save_report)
    expect refusals_on(tab) is [message] and message.contains("Cod 20 cartons short")
    tab.type(left_field("Cod", 1), "80")
    tab.type(reason_field, "Recount")
    tab.click(save_report)
    expect frozen_cod(sale) == [80, 140, 45] and count_reports(sale) == 2
    expect standing(ann, sale) == [(80, ["100 to 80: Recount"])]
  })
}

// All that the office can do in the form once it has been found short.
type Step = save_again | cut | mistype_cut | give_reason | turn_page | choose_not_to_cut

fn take_step(tab: BrowserTab, step: Step) {
  match step {
    :save_again => tab.click(save_report)
    :cut => tab.type(left_field("Cod", 1), "0")
    :mistype_cut => tab.type(left_field("Cod", 1), "o")
    :give_reason => tab.type(reason_field, "Recount")
    :turn_page => tab.click(if tab.is_enabled("Next page") { "Next page" } else { "Previous page" })
    :choose_not_to_cut => {
      tab.type(left_field("Cod", 1), "0")
      tab.type("Cod Large", "100")
      tab.click("Don't cut Cod")
      tab.type("Cod Large", "80")
    }
  }
}

test "whatever is done about a shortage, the counts, the day and the remarks come back" (
  steps: [Step?; 3],
  reloads: Bool,
) {
  set_time_limit(2m)
  leave_after(steps, reloads)
}

test "so they do after each step by itself" {
  set_time_limit(2m)
  leave_after([each(Step.all)], each(false, true))
}

fn leave_after(steps: [Step?], reloads: Bool) {
  play(() => {
    (sale, ann) = (priced_sale(), joined("ann"))
    for _ in 0..33 { _ = ann.send(ordering(sale, of_large(3), [60.00])) }
    scenarios.wait(24h)
    tab = open_report(sale)
    type_report(tab)
    tab.type(day_field, "2027-03-01")
    tab.click(save_report)
    for step in steps { take_step(tab, step else continue) }
    if reloads { tab.reload() } else { look_at_orders(tab) }
    expect_report_is_back(tab)
    expect tab.value(day_field) == "2027-03-01"

    // No cut that's out of sight is sent.
    tab.click(save_report)
    expect refusals_on(tab) is [message] and message.starts_with("That would leave Cod 19 cartons")
  })
}

test "they come back though the orders change during the look, but not after Cancel" {
  change = each("the office cuts", "the buyer changes", "time passes", "Cancel")
  play(() => {
    (sale, ann) = (priced_sale(), joined("ann"))
    _ = ann.send(ordering(sale, of_large(100), [60.00]))
    tab = open_report(sale)
    type_report(tab)
    tab.click(save_report)
    tab.type(left_field("Cod", 1), "70")
    tab.click(if change == "Cancel" { "Cancel" } else { "Orders" })
    if change == "the office cuts" {
      tab.click("Cut 100 Cod for ann (ann@example.com)")
      tab.type("Cartons to leave them, or 0 to cancel", "80")
      tab.type("The reason, which they'll see", "Recount")
      tab.click("Cut the order")
    } else if change == "the buyer changes" {
      _ = ann.send(changing(first_order(ann, sale), of_large(90), [60.00]))
    }

    wait(if change == "time passes" { 6m } else { 5s })
    tab.back()
    wait(5s)
    expect shortages_on(tab) == []
    if change == "Cancel" {
      expect tab.value("Cod Large") == "100"
    } else {
      expect_report_is_back(tab)
    }
  })
}
