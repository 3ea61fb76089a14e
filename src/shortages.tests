// A report that leaves orders short, and the cuts that are saved with it.
import calls { Edit }
import test_tabs { BrowserTab, css, wait }
import server/scenarios { TestClient }
import ./account { joined }
import ./hold
import ./main { play }
import ./model { Model, ModelLot, Recount }
import ./orders { Terms }
import ./helpers/any_form { refusals_on, warnings_on }
import ./helpers/buyer_calls {
  cancelling, cartons_of, first_order, large, medium, of_any, of_large, ordering, orders_of,
  standing,
}
import ./helpers/market { Market, Opening, listed }
import ./helpers/office_calls { count_reports, frozen_cod, report }
import ./helpers/report_page {
  left_field, open_report, open_report_on, reason_field, recount_of_80, save_report, shortages_on,
}
import ./helpers/sales { Sale, hundred_large, open_sale }

with scenarios, test_tabs

// The cartons of each order that's listed under a species.
fn listed_on(tab: BrowserTab, species: Str) -> List<Text> {
  tab.texts(css(".shortage[aria-label={species}] td:nth-child(4)"))
}

fn large_on_offer(buyer: TestClient, sale: Sale) -> Int {
  buyer.send(Server.hold.lots(sale.trip))[0].room[0b001]
}

test "a recount is saved with its cut, so the cartons that aren't there are never on sale" {
  play(() => {
    (sale, ann, bo) = (hundred_large(), joined("ann"), joined("bo"))
    id = ann.send(ordering(sale, of_large(100)))
    tab = recount_of_80(sale)
    expect frozen_cod(sale) == [100, 0, 0] and count_reports(sale) == 1
    expect shortages_on(tab) == ["Cod is 20 cartons short"]

    tab.type(left_field("Cod", 1), "80")
    tab.type(reason_field, "Recount")
    expect large_on_offer(bo, sale) == 0
    tab.click(save_report)
    expect frozen_cod(sale) == [80, 0, 0] and count_reports(sale) == 2
    expect standing(ann, sale) == [(80, ["100 to 80: Recount"])]

    expect large_on_offer(bo, sale) == 0
    expect bo.send(ordering(sale, of_large(1))) fails e and e.message.contains("nothing left")
    was = orders_of(ann, sale)[0].terms
    undoing = Server.orders.change(id, Edit.of(was, Terms { ..was, cartons: 81 }))
    expect ann.send(undoing) fails e and e.message.contains("is now 80.")
  })
}

test "the office may cut more than it must" {
  play(() => {
    (sale, ann) = (hundred_large(), joined("ann"))
    _ = ann.send(ordering(sale, of_large(100)))
    tab = recount_of_80(sale)
    tab.type(left_field("Cod", 1), "70")
    tab.type(reason_field, "Recount")
    tab.click(save_report)
    expect standing(ann, sale) == [(70, ["100 to 70: Recount"])]
    expect large_on_offer(joined("bo"), sale) == 10
  })
}

test "every short species is shown at once, and no cut is saved until they're all mended" {
  play(() => {
    (sale, ann, bo) = (open_sale(), joined("ann"), joined("bo"))
    lot = sale.office.send(Server.hold.add_species(sale.trip, "Haddock", 20.0, "Large"))
    report(sale, [100, 50, 0])
    report(Sale { ..sale, lot }, [40])
    terms = Terms { cartons: 60, grades: [large], reference: "PO 1" }
    _ = ann.send(ordering(sale, terms))
    _ = bo.send(ordering(sale, of_any(80, [large, medium])))
    _ = bo.send(ordering(Sale { ..sale, lot }, of_large(40)))

    tab = open_report(sale)
    for (field, count) in [("Cod Large", 50), ("Cod Medium", 70), ("Haddock Large", 35)] {
      tab.type(field, "{count}")
    }

    tab.click(save_report)
    expect shortages_on(tab) == ["Cod is 20 cartons short", "Haddock is 5 cartons short"]
    expect tab.has_text(
      css(".shortage[aria-label=Cod]"),
      "only Large or Medium need 140, and there would be 120.",
    )
    expect tab.texts(css(".shortage[aria-label=Cod] td:nth-child(-n + 4)")) == [
      "ann ann@example.com",
      "PO 1",
      "Large",
      "60",
      "bo bo@example.com",
      "",
      "Large, Medium",
      "80",
    ]

    tab.type(left_field("Cod", 2), "60")
    tab.type(left_field("Haddock", 1), "35")
    tab.type(reason_field, "Recount")
    tab.click(save_report)
    expect refusals_on(tab) == ["Those cuts would still leave Cod 10 cartons short in Large."]
    expect standing(bo, sale) == [(80, []), (40, [])]

    tab.type(left_field("Cod", 1), "50")
    tab.type(left_field("Cod", 2), "70")
    tab.click(save_report)
    expect orders_of(ann, sale).map(it => cartons_of(it)) == [[50]]
    expect orders_of(bo, sale).map(it => cartons_of(it)) == [[0, 70], [35]]
  })
}

test "what's short follows the figures as they're retyped, and then no reason is needed" {
  play(() => {
    (sale, ann) = (hundred_large(), joined("ann"))
    _ = ann.send(ordering(sale, of_large(100)))
    tab = recount_of_80(sale)
    tab.type("Cod Large", "")
    expect shortages_on(tab) == ["Cod is 20 cartons short"]
    tab.type("Cod Large", "99")
    expect shortages_on(tab) == ["Cod is 1 carton short"]
    tab.type("Cod Large", "180")
    expect shortages_on(tab) == [] and not tab.is_visible(reason_field)
    tab.click(save_report)
    expect frozen_cod(sale) == [180, 0, 0] and standing(ann, sale) == [(100, [])]
  })
}

// ## While the office is typing
//
// The buyer's change comes before the press, so that the page has heard, or while that's on its
// way.

fn save_after(tab: BrowserTab, has_heard: Bool, change: fn()) {
  if has_heard {
    change()
    wait(15s)
    tab.click(save_report)
  } else {
    tab.set_network(:late_request(1s))
    tab.click(save_report)
    change()
  }

  wait(5s)
}

test "a new order is listed, and what was typed stays" {
  has_heard = each(false, true)
  play(() => {
    (sale, ann, bo) = (hundred_large(), joined("ann"), joined("bo"))
    _ = ann.send(ordering(sale, of_large(90)))
    tab = recount_of_80(sale)
    tab.type(left_field("Cod", 1), "80")
    tab.type(reason_field, "Recount")
    save_after(tab, has_heard, () => { _ = bo.send(ordering(sale, of_large(10))) })
    expect refusals_on(tab) == ["Those cuts would still leave Cod 10 cartons short in Large."]
    expect listed_on(tab, "Cod") == ["90", "10"]
    expect tab.value("Cod Large") == "80" and tab.value(left_field("Cod", 1)) == "80"
    expect tab.value(reason_field) == "Recount"

    tab.type(left_field("Cod", 2), "0")
    tab.click(save_report)
    expect standing(ann, sale) == [(80, ["90 to 80: Recount"])]
    expect standing(bo, sale) == [(0, ["10 to 0: Recount"])] and orders_of(bo, sale)[0].is_cancelled
  })
}

// Ann has ordered 70 and Bo 30, and the office has typed a recount of 80 that leaves her 50.
fn leaving_ann_50() -> (Sale, TestClient, TestClient, BrowserTab) {
  (sale, ann, bo) = (hundred_large(), joined("ann"), joined("bo"))
  _ = ann.send(ordering(sale, of_large(70)))
  _ = bo.send(ordering(sale, of_large(30)))
  tab = recount_of_80(sale)
  tab.type(left_field("Cod", 1), "50")
  tab.type(reason_field, "Recount")
  (sale, ann, bo, tab)
}

const has_changed =
  "An order that you're cutting has been changed or cancelled. Look again, and then save."

test "an order that its buyer changes isn't cut until the office has been told" {
  has_heard = each(false, true)
  play(() => {
    (sale, ann, _, tab) = leaving_ann_50()
    was = copy orders_of(ann, sale)[0]
    change = Edit.of(was.terms, Terms { ..was.terms, cartons: 65 })
    save_after(tab, has_heard, () => { _ = ann.send(Server.orders.change(was.id, change)) })
    expect refusals_on(tab) == [has_changed] and standing(ann, sale) == [(65, [])]
    expect listed_on(tab, "Cod") == ["65", "30"] and tab.is_visible("This order has changed.")
    tab.click(save_report)
    expect standing(ann, sale) == [(50, ["65 to 50: Recount"])]
  })
}

test "an order that its buyer cancels stops one save, and not the next" {
  has_heard = each(false, true)
  play(() => {
    (sale, ann, _, tab) = leaving_ann_50()
    save_after(tab, has_heard, () => ann.send(cancelling(first_order(ann, sale))))
    expect refusals_on(tab) == [has_changed] and frozen_cod(sale) == [100, 0, 0]
    tab.click(save_report)
    expect frozen_cod(sale) == [80, 0, 0] and standing(ann, sale) == [(0, [])]
  })
}

test "a species that's no longer short can't be cut, and the report can be saved without that" {
  has_heard = each(false, true)
  play(() => {
    (sale, ann, bo, tab) = leaving_ann_50()
    save_after(tab, has_heard, () => bo.send(cancelling(first_order(bo, sale))))
    expect refusals_on(tab) == ["Cod is no longer short, so this report can't cut its orders."]
    expect frozen_cod(sale) == [100, 0, 0] and listed_on(tab, "Cod") == ["70"]
    expect tab.value(left_field("Cod", 1)) == "50" and tab.value(reason_field) == "Recount"
    tab.click("Don't cut Cod")
    tab.click(save_report)
    expect frozen_cod(sale) == [80, 0, 0] and standing(ann, sale) == [(70, [])]
  })
}

// ## Any recount

// A press that's refused changes nothing, and one that's accepted saves the counts and the cuts. So
// there's no moment at which a buyer is offered cartons that only a cut has freed.
test "whatever a recount leaves short, the form mends it in one save, as the model does" (
  openings: [Opening; 2],
  recounts: [Recount; 2],
) {
  set_time_limit(5m)
  play(() => {
    market = Market.open()
    var model = market.begin(openings)
    tab = open_report_on(market.office, market.trips[0])
    for species, it in listed {
      for grade, name in it.grades {
        tab.type("{it.name} {name}", "{recounts[species].frozen[grade]}")
      }
    }

    var typed = recounts.map(it => Recount { frozen: it.frozen })
    if press_save(tab, market, edit model, typed) { return }
    counted = [0, 1].map(i => model.trips[0].lots[i].with_counts(recounts[i].frozen))
    short = [0, 1].filter(species => counted[species].fewest_to_cut() > 0)
    expect tab.count(css(".shortage")) == short.size
    for species in short { check_shortage(tab, species, counted[species]) }

    // The drawn cuts may not do, but cancelling every order of each short species has to.
    tab.type(reason_field, "A recount.")
    for cancels_all in [false, true] {
      for species in short {
        for row, position in standing_in(counted[species]) {
          left = if cancels_all { some(0) } else { recounts[species].left[position] }
          typed[species].left[position] = left
          tab.type(left_field(listed[species].name, row + 1), left.map(n => Text("{n}")) else "")
        }
      }

      if press_save(tab, market, edit model, typed) { return }
      expect not cancels_all
    }
  })
}

// Returns whether the report was saved.
fn press_save(tab: BrowserTab, market: Market, edit model: Model, typed: [Recount]) -> Bool {
  wait(1s)
  tab.click(save_report)
  is_saved = model.try_step(:report(0, [typed[0], typed[1]]))
  expect tab.is_visible(save_report) == not is_saved
  if is_saved { expect warnings_on(tab) == [] }
  market.check(model)
  is_saved
}

fn standing_in(lot: ModelLot) -> List<Int> {
  List.filled_by(lot.orders.size, i => i).filter(i => not lot.orders[i].is_cancelled)
}

fn check_shortage(tab: BrowserTab, species: Int, lot: ModelLot) {
  (name, grades) = (listed[species].name, listed[species].grades)
  card: Text = ".shortage[aria-label={name}]"
  missing = lot.fewest_to_cut().with_noun("carton", "cartons")
  expect tab.texts(css("{card} h3")) == ["{name} is {missing} short"]
  short_grades = lot.short_grades().map(grade => copy grades[grade]).join(" or ")
  expect tab.has_text(css(card), "Orders that accept only {short_grades} need")
  expect listed_on(tab, name) == standing_in(lot).map(i => Text("{lot.orders[i].wish.cartons}"))
}
