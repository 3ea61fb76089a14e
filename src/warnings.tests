// When the page warns that typing may not have been saved, and when it mustn't.
import test_tabs { BrowserTab, becomes_true, css, wait }
import server/scenarios { TestClient }
import ./account { joined, signed_in }
import ./main { play }
import ./state { CartonWeight }
import ./helpers/any_form {
  Form, all_saved, expect_told_it_was_saved, fill_in, press_unanswered, quoting, refusals_on,
  type_into, warnings_on,
}
import ./helpers/buyer_calls { first_order, of_large, ordering, orders_of, standing }
import ./helpers/office_calls { count_reports, cut_to, fixing, frozen_cod, weight_of }
import ./helpers/report_page {
  Place, ann_has_all_large, day_field, leave_ann_80, left_field, look_at_orders, open_report,
  reason_field, recount_of_80, remark_field, save_report, short_by_ten, shortages_on, turn_to,
}
import ./helpers/sales { Sale, priced_sale, stocked_sale }
import ./helpers/weight_page { open_weight, save_weight, typing_weight, weight_field }

with scenarios, test_tabs

// ## Any form's typing is lost, and then something is saved

// The unanswered presses never reach the server.
type Loss = reload | unanswered_and_reload | unanswered_and_closed | reload_while_waiting

fn lose_typing(tab: BrowserTab, form: Form, loss: Loss) {
  if loss is :reload_while_waiting {
    tab.set_network(:lost_request(1))
    tab.click(form.button)
  } else if loss is not :reload {
    press_unanswered(tab, form.button, false, () => {})
  }

  if loss is not :unanswered_and_closed {
    tab.reload()
  } else if form is :report | :recount {
    tab.click("Cancel")
  } else {
    tab.press("escape")
  }

  wait(15s)
}

test "once any form has saved it after all, nothing warns of it" {
  set_time_limit(2m)
  (form, loss) = (each(Form.all), each(Loss.all))
  play(() => {
    (sale, ann) = (priced_sale(), joined("ann"))
    tab = fill_in(form, sale, ann)
    before = all_saved(sale)
    lose_typing(tab, form, loss)
    type_into(form, tab)
    tab.click(form.button)
    expect not tab.is_visible(form.button) and all_saved(sale) != before
    expect warnings_on(tab) == []
    wait(15s)
    expect warnings_on(tab) == []
  })
}

test "saving another form leaves every warning as it was" (lost: Form, saved: Form, loss: Loss) {
  set_time_limit(2m)
  is_same_form = lost == saved or [lost, saved].all(it => it is :report | :recount)
  if is_same_form or lost.is_buyers() != saved.is_buyers() { return }
  play(() => {
    (sale, ann) = (priced_sale(), joined("ann"))
    tab = fill_in(lost, sale, ann)
    lose_typing(tab, lost, loss)
    tab.click("Trips")
    tab.click(css("a[href='/trips/{sale.trip}']"))
    type_into(saved, tab)
    warned = tab.texts(css("#notices > *"))
    tab.click(saved.button)
    expect not tab.is_visible(saved.button) and tab.texts(css("#notices > *")) == warned
  })
}

test "a lost weight's warning goes once that weight is saved, however it's spelled" {
  (typed, kg) = each(("24.0", CartonWeight(24)), ("23", CartonWeight(23)))
  play(() => {
    sale = stocked_sale()
    tab = typing_weight(sale, "24")
    tab.reload()
    expect warnings_on(tab) == [quoting("24")]
    tab.click(open_weight)
    tab.type(weight_field, typed)
    tab.click(save_weight)
    expect tab.is_visible("The weight is saved.") and weight_of(sale) == kg
    expect warnings_on(tab) == if kg == 24.0 { [] } else { [quoting("24")] }
  })
}

test "an invitation that's typed again after a reload isn't warned of either" {
  play(() => {
    tab = signed_in("admin").open_tab("/people")
    for is_lost in [true, false] {
      tab.type("Their name, or their firm's", "Bo")
      tab.type("Their email", "bo@example.com")
      if is_lost { tab.reload() } else { tab.click("Invite") }
      expect warnings_on(tab) == if is_lost { [quoting("Bo")] } else { [] }
    }
  })
}

// ## A report that really wasn't saved

// Types a report, and comes back to its screen by a link, which starts the form afresh.
fn losing_a_report(sale: Sale) -> BrowserTab {
  tab = open_report(sale)
  tab.type("Cod Large", "120")
  tab.type("Cod Medium", "140")
  tab.type(remark_field, "Good fishing")
  tab.click("Orders")
  tab.click("Enter a report")
  tab
}

test "a report that was left unsaved is quoted" {
  play(() => {
    sale = stocked_sale()
    expect warnings_on(losing_a_report(sale)) == [quoting("120 140 Good fishing")]
    expect frozen_cod(sale) == [100, 80, 30]
  })
}

test "that stays until some of what it quotes is saved, on its own trip" {
  (is_same_trip, is_same_text) = each((true, true), (true, false), (false, true))
  play(() => {
    sale = stocked_sale()
    tab = losing_a_report(sale)
    if not is_same_trip {
      for target in ["Trips", "Open a trip"] { tab.click(target) }
      tab.type("Expected landing", "2027-04-01")
      for target in ["Open it", "Enter a report"] { tab.click(target) }
    }

    tab.type("Cod Large", if is_same_text { "120" } else { "130" })
    tab.click(save_report)
    expect tab.is_visible("The report is in.")
    expect warnings_on(tab)
      == if is_same_trip and is_same_text { [] } else { [quoting("120 140 Good fishing")] }
  })
}

test "a cut is quoted if its order is cancelled or its trip lands" {
  lands = each(false, true)
  play(() => {
    (sale, ann) = ann_has_all_large()
    tab = recount_of_80(sale)
    tab.type(left_field("Cod", 1), "77")
    if lands { sale.office.send(fixing(sale)) } else { cut_to(sale, first_order(ann, sale), 0) }
    wait(15s)
    expect warnings_on(tab) == [quoting(if lands { "80 77" } else { "77" })]
  })
}

// ## A report that has been saved

fn expect_is_in_with_no_warning(tab: BrowserTab, sale: Sale) {
  expect tab.address() == "/trips/{sale.trip}" and tab.is_visible("The report is in.")
  expect warnings_on(tab) == []
  wait(2m)
  expect warnings_on(tab) == []
  tab.click("Orders")
  wait(1s)
  expect warnings_on(tab) == []
}

fn expect_ann_was_cut_once(sale: Sale, ann: TestClient) {
  expect standing(ann, sale) == [(80, ["100 to 80: Recount"])] and count_reports(sale) == 2
}

test "a report with a cut is in, whichever is typed last and however it's sent" {
  (is_cut_last, presses_enter) = (each(false, true), each(false, true))
  play(() => {
    (sale, ann) = ann_has_all_large()
    tab = recount_of_80(sale)
    expect shortages_on(tab) == ["Cod is 20 cartons short"]
    if is_cut_last {
      tab.type(reason_field, "Recount")
      tab.type(left_field("Cod", 1), "80")
    } else {
      leave_ann_80(tab)
    }

    if presses_enter { tab.press_in(left_field("Cod", 1), "enter") } else { tab.click(save_report) }
    expect_is_in_with_no_warning(tab, sale)
    expect_ann_was_cut_once(sale, ann)
  })
}

test "so is one that cancels an order, after two refusals" {
  play(() => {
    (sale, ann, bo) = (stocked_sale(), joined("ann"), joined("bo"))
    _ = ann.send(ordering(sale, of_large(70)))
    _ = bo.send(ordering(sale, of_large(30)))
    tab = open_report(sale)
    tab.type("Cod Large", "60")
    tab.click(save_report)
    expect shortages_on(tab) == ["Cod is 40 cartons short"]
    tab.type(reason_field, "Recount")
    tab.type(left_field("Cod", 1), "65")
    tab.type(left_field("Cod", 2), "0")
    tab.click(save_report)
    expect refusals_on(tab) == ["Those cuts would still leave Cod 5 cartons short in Large."]
    tab.type(left_field("Cod", 1), "6o")
    tab.click(save_report)
    expect refusals_on(tab) is [message] and message.contains("ann@example.com")
    tab.type(left_field("Cod", 1), "60")
    tab.click(save_report)
    expect_is_in_with_no_warning(tab, sale)
    expect standing(ann, sale) == [(60, ["70 to 60: Recount"])]
    expect orders_of(bo, sale)[0].is_cancelled and count_reports(sale) == 2
  })
}

test "so is one with cuts on two pages" {
  play(() => {
    (sale, ann, bo, tab) = short_by_ten()
    tab.type(left_field("Cod", 1), "1490")
    tab.click("Next page")
    tab.type(left_field("Cod", 1), "10")
    tab.click(save_report)
    expect_is_in_with_no_warning(tab, sale)
    expect standing(ann, sale)[0].0 == 1490 and standing(bo, sale)[24].0 == 10
  })
}

test "so is one whose first try got no answer" {
  reaches_server = each(true, false)
  play(() => {
    (sale, ann) = ann_has_all_large()
    tab = recount_of_80(sale)
    leave_ann_80(tab)
    press_unanswered(tab, save_report, reaches_server, () => {})
    if reaches_server { expect_told_it_was_saved(tab, save_report) } else { tab.click(save_report) }
    expect_is_in_with_no_warning(tab, sale)
    expect_ann_was_cut_once(sale, ann)
  })
}

test "so is one that came back after Back or a reload" {
  reloads = each(false, true)
  typed: List<(Text, Text)> = [
    ("Cod Large", "80"),
    ("Cod Medium", "140"),
    ("Cod Small", "30"),
    (remark_field, "Good fishing"),
  ]
  play(() => {
    (sale, ann) = ann_has_all_large()
    tab = open_report(sale)
    for (field, text) in typed { tab.type(field, text) }
    tab.click(save_report)
    tab.type(left_field("Cod", 1), "80")
    if reloads { tab.reload() } else { look_at_orders(tab) }
    for (field, text) in typed { expect tab.value(field) == text }
    tab.click(save_report)
    expect refusals_on(tab) is [message] and message.contains("Cod 20 cartons short")
    leave_ann_80(tab)
    tab.click(save_report)
    expect_is_in_with_no_warning(tab, sale)
    expect frozen_cod(sale) == [80, 140, 30]
    expect_ann_was_cut_once(sale, ann)
  })
}

// Back or a reload can't bring back a try that got no answer, so the page warns of it.
test "so is one that's entered again after the page has warned of it" {
  reloads = each(false, true)
  play(() => {
    (sale, ann) = ann_has_all_large()
    tab = recount_of_80(sale)
    leave_ann_80(tab)
    press_unanswered(tab, save_report, false, () => {})
    if reloads { tab.reload() } else { look_at_orders(tab) }
    expect warnings_on(tab).has(quoting("80 Recount"))
    tab.type("Cod Large", "80")
    tab.click(save_report)
    leave_ann_80(tab)
    tab.click(save_report)
    expect_is_in_with_no_warning(tab, sale)
    expect_ann_was_cut_once(sale, ann)
  })
}

test "so is the next one, after a try that was saved and then left" {
  reloads = each(false, true)
  play(() => {
    (sale, ann) = ann_has_all_large()
    tab = recount_of_80(sale)
    leave_ann_80(tab)
    press_unanswered(tab, save_report, true, () => {})
    if reloads { tab.reload() } else { look_at_orders(tab) }
    tab.type("Cod Medium", "140")
    tab.click(save_report)
    expect_is_in_with_no_warning(tab, sale)
    expect frozen_cod(sale) == [80, 140, 30]
    expect standing(ann, sale) == [(80, ["100 to 80: Recount"])]
  })
}

// The page quotes a field whose row is moved, though the form still holds its cut.
test "so is one with a cut that has been moved to another page" {
  play(() => {
    (sale, ann, bo, tab) = short_by_ten()
    tab.type("Cod Large", "490")
    tab.click("Next page")
    tab.type(left_field("Cod", 1), "7")
    cut_to(sale, first_order(ann, sale), 0)
    for _ in 0..2 { _ = ann.send(ordering(sale, of_large(1))) }
    wait(15s)
    expect warnings_on(tab) == [quoting("7")]
    tab.click(save_report)
    expect_is_in_with_no_warning(tab, sale)
    expect standing(bo, sale)[24].0 == 7
  })
}

// ## Whatever comes before a report's save

type Step = lower(Place) | cancel(Place) | turn_page | refusal | back | reload
type Ending = click | enter | slow_reply | lost_reply | lost_request

test "a report is saved with just the cuts that its form holds, and nothing warns of any" (
  steps: [Step?; 4],
  ending: Ending,
) {
  set_time_limit(3m)
  save_after(steps, ending)
}

fn save_after(steps: [Step?], ending: Ending) {
  play(() => {
    (sale, ann, bo, tab) = short_by_ten()
    var page = 1, left = mend_shortage(tab)
    for drawn in steps {
      step = drawn else continue
      match step {
        :lower(place) | :cancel(place) => {
          turn_to(tab, edit page, place.page)
          left[place.position] = if step is :lower(_) { 5 } else { 0 }
          tab.type(left_field("Cod", place.row), "{left[place.position]}")
        }
        :turn_page => turn_to(tab, edit page, 3 - page)
        :refusal => {
          tab.type(day_field, "2027-03-02")
          tab.click(save_report)
          expect refusals_on(tab) is [message] and message.contains("hasn't come yet")
          tab.type(day_field, "2027-03-01")
        }
        :back | :reload => {
          if step is :reload { tab.reload() } else { look_at_orders(tab) }
          expect tab.value("Cod Large") == "1990" and warnings_on(tab) == []
          tab.click(save_report)
          page = 1
          left = mend_shortage(tab)
        }
      }
    }

    send(tab, ending)
    expect_is_in_with_no_warning(tab, sale)
    expect (standing(ann, sale) + standing(bo, sale)).map(it => it.0) == left
    expect count_reports(sale) == 2
  })
}

// Cuts an order that no step does, and returns what each order is then left with.
fn mend_shortage(tab: BrowserTab) -> List<Int> {
  tab.type(left_field("Cod", 3), "10")
  [1500, 20, 10] + List.filled(23, 20)
}

fn send(tab: BrowserTab, ending: Ending) {
  match ending {
    :click => tab.click(save_report)
    :enter => tab.press_in(left_field("Cod", 1), "enter")
    :slow_reply => {
      tab.set_network(:late_request(1s))
      tab.click(save_report)
      expect becomes_true(10s, () => not tab.is_visible(save_report))
      tab.set_network(:ok)
    }
    :lost_reply | :lost_request => {
      press_unanswered(tab, save_report, ending is :lost_reply, () => {})
      tab.click(save_report)
    }
  }
}
