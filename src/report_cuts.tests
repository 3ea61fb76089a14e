// What the office types for a report's cuts. What's short, and what mends it, is in
// shortages.tests.
import test_tabs { BrowserTab, css, wait }
import server/scenarios
import ./account { joined }
import ./main { play }
import ./helpers/any_form { refusals_on, warnings_on }
import ./helpers/buyer_calls { first_order, of_large, ordering, standing }
import ./helpers/office_calls { count_reports, cut_to, frozen_cod }
import ./helpers/report_page {
  Place, ann_has_all_large, day_field, leave_ann_80, left_field, reason_field, recount_of_80,
  save_report, short_by_ten, shortages_on, turn_to,
}
import ./helpers/sales { hundred_large }

with scenarios, test_tabs

test "a cut's field says what's wrong with it as it's typed" {
  play(() => {
    (sale, _) = ann_has_all_large()
    tab = recount_of_80(sale)
    expect shortages_on(tab) == ["Cod is 20 cartons short"]
    expect tab.has_text(css(".shortage"), "Cut those by at least 20.")
    for (typed, hint) in [
      ("8o", "Enter a whole number."),
      ("100", ""),
      ("101", "That's more than the order."),
      ("80", ""),
      ("", ""),
    ] {
      tab.type(left_field("Cod", 1), typed)
      expect tab.texts(css(".left-field small")).join("|") == hint
    }
  })
}

test "the next report starts with no shortage, cut or reason, whether this is cancelled or saved" {
  (ending, cartons) = each((Text("Cancel"), 100), (Text(save_report), 80))
  play(() => {
    (sale, ann) = ann_has_all_large()
    tab = recount_of_80(sale)
    leave_ann_80(tab)
    tab.click(ending)
    tab.click("Enter a report")
    expect tab.value("Cod Large") == "{cartons}" and shortages_on(tab) == []
    expect not tab.is_visible(reason_field) and warnings_on(tab) == []
    tab.type("Cod Large", "70")
    expect shortages_on(tab) == []

    tab.click(save_report)
    expect refusals_on(tab) is [message] and message.contains("Cod {cartons - 70} cartons short")
    expect tab.value(left_field("Cod", 1)) == "" and tab.value(reason_field) == ""
    expect first_order(ann, sale).terms.cartons == cartons
  })
}

test "Enter in a count or a cut saves the report, and neither can be changed while it's on its way" {
  field = each(Text("Cod Large"), left_field("Cod", 1))
  play(() => {
    (sale, ann) = (hundred_large(), joined("ann"))
    _ = ann.send(ordering(sale, of_large(100)))
    tab = recount_of_80(sale)
    tab.type(left_field("Cod", 1), "80")
    tab.type(reason_field, "Recount")
    tab.set_network(:late_request(1s))
    tab.press_in(field, "enter")
    expect tab.attribute(field, "readonly") is not none
    wait(5s)
    expect standing(ann, sale) == [(80, ["100 to 80: Recount"])]
  })
}

test "nothing is saved with no reason, a raised order, a slip of the keys or tomorrow's date" {
  (field, typed, refusal) = each(
    (Text(reason_field), "", "Give a reason"),
    (Text(reason_field), "  ", "Give a reason"),
    (Text(reason_field), "x".repeat(301), "up to 300 characters"),
    (left_field("Cod", 1), "101", "Only its buyer can raise it."),
    (left_field("Cod", 1), "8o", "This isn't valid."),
    (Text(day_field), "2027-03-02", "That day hasn't come yet."),
  )

  play(() => {
    (sale, ann) = (hundred_large(), joined("ann"))
    _ = ann.send(ordering(sale, of_large(100)))
    tab = recount_of_80(sale)
    tab.type(left_field("Cod", 1), "80")
    tab.type(reason_field, "Recount")
    tab.type(field, typed)
    tab.click(save_report)
    expect refusals_on(tab) is [message] and message.contains(refusal)
    expect tab.value(field) == typed and tab.value("Cod Large") == "80"
    expect frozen_cod(sale) == [100, 0, 0] and count_reports(sale) == 1
    expect standing(ann, sale) == [(100, [])]
  })
}

test "cuts on several pages of orders are all saved" {
  play(() => {
    (sale, ann) = (hundred_large(), joined("ann"))
    for _ in 0..27 { _ = ann.send(ordering(sale, of_large(3))) }
    tab = recount_of_80(sale)
    tab.type(reason_field, "Recount")
    tab.type(left_field("Cod", 1), "2")
    tab.click("Next page")
    expect tab.value(left_field("Cod", 1)) == ""
    tab.type(left_field("Cod", 2), "1")
    tab.click("Previous page")
    expect tab.value(left_field("Cod", 1)) == "2" and count_reports(sale) == 1
    tab.click(save_report)
    expect standing(ann, sale).map(it => it.0) == [2] + List.filled(25, 3) + [1]
  })
}

// ## An entry that doesn't read

const anns_label = "Ann (ann@example.com)"

// This leaves the second page showing, with Bo's last order cut to 10.
fn mistype_for_ann(tab: BrowserTab, typed: Str) {
  tab.type(left_field("Cod", 1), typed)
  tab.click("Next page")
  tab.type(left_field("Cod", 1), "10")
}

test "an entry on another page that doesn't read stops the save, and is there on turning back" {
  typed = each("149o", "-1", "1 490")
  play(() => {
    (sale, ann, bo, tab) = short_by_ten()
    mistype_for_ann(tab, typed)
    tab.click(save_report)
    expect frozen_cod(sale) == [2000, 0, 0] and count_reports(sale) == 1
    expect refusals_on(tab) is [message] and message.contains(anns_label)
    expect standing(ann, sale) == [(1500, [])] and standing(bo, sale)[24] == (20, [])

    tab.click("Previous page")
    expect tab.value(left_field("Cod", 1)) == typed
    tab.type(left_field("Cod", 1), if typed == "1 490" { "1,490" } else { "1490" })
    tab.click(save_report)
    expect standing(ann, sale) == [(1490, ["1500 to 1490: Recount"])]
    expect standing(bo, sale)[24] == (10, ["20 to 10: Recount"])
    expect sale.lots()[0].grades[0].unsold == 10
  })
}

type Ending = cleared | cancelled | species_not_cut

test "it stops mattering once it's cleared, its order is cancelled or its species isn't cut" {
  ending = each(Ending.all)
  play(() => {
    (sale, ann, _, tab) = short_by_ten()
    tab.type(left_field("Cod", 1), "149o")
    tab.click("Next page")
    match ending {
      :cleared => {
        tab.type(left_field("Cod", 1), "10")
        tab.click("Previous page")
        tab.type(left_field("Cod", 1), "")
      }
      :cancelled => {
        cut_to(sale, first_order(ann, sale), 0)
        wait(15s)
      }
      :species_not_cut => {
        tab.type("Cod Large", "2100")
        tab.click(save_report)
        expect refusals_on(tab) is [message] and message.contains(anns_label)
        tab.click("Don't cut Cod")
      }
    }

    tab.click(save_report)
    expect count_reports(sale) == 2
    expect standing(ann, sale)[0].0 == if ending is :cancelled { 0 } else { 1500 }
  })
}

// ## Any entries

// `left` is what an order is left with, if the entry reads and isn't blank.
table Typed | text: Str  | reads: Bool | left: Int? {
  five      | "5"        | true        | 5
  padded    | " 07 "     | true        | 7
  zero      | "0"        | true        | 0
  blank     | ""         | true        | none
  spaces    | "  "       | true        | none
  letter    | "1o"       | false       | none
  negative  | "-1"       | false       | none
  fraction  | "1.5"      | false       | none
  too_large | "10000000" | false       | none
}

test "a report is saved with every entry that was last typed, on any page, or not at all" (
  entries: [(Place, Typed); 4],
  ends_on_second_page: Bool,
) {
  set_time_limit(2m)
  play(() => {
    (sale, ann, bo, tab) = short_by_ten()
    tab.type(left_field("Cod", 3), "10")  // This mends the shortage by itself.
    var page = 1, last_typed = Map<Int, Typed>()
    for (place, typed) in entries {
      turn_to(tab, edit page, place.page)
      expect tab.value(left_field("Cod", place.row)).trim()
        == (last_typed.get(place.position)?.text else "").trim()
      tab.type(left_field("Cod", place.row), typed.text)
      last_typed[place.position] = typed
    }

    turn_to(tab, edit page, if ends_on_second_page { 2 } else { 1 })
    tab.click(save_report)
    var expected: List<Int> = [1500] + List.filled(25, 20)
    is_saved = last_typed.all((_, typed) => typed.reads)
    if is_saved {
      expected[2] = 10
      for position, typed in last_typed { expected[position] = typed.left else continue }
    } else {
      expect refusals_on(tab).size == 1
      expect last_typed.any((position, typed) => {
        not typed.reads
          and refusals_on(tab)[0].contains(if position == 0 { anns_label } else { "bo@" })
      })
    }

    expect (standing(ann, sale) + standing(bo, sale)).map(it => it.0) == expected
    expect count_reports(sale) == if is_saved { 2 } else { 1 }
  })
}
