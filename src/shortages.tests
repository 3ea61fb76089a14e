// A report that leaves orders short, and the cuts that are saved with it.
import calls { Edit }
import test_tabs { BrowserTab, css }
import server/scenarios { TestClient }
import ./account { joined }
import ./cuts { standing }
import ./hold { Sale, open_sale }
import ./main { play }
import ./model { Model, ModelLot, Recount }
import ./orders { Terms, large, ordering, orders_of }
import ./reports { frozen_cod, report }
import ./selling { Market, Opening, listed }

with scenarios, test_tabs

const save = "Save the report"
const reason_field = "The reason for the cuts, which their buyers will see"

fn hundred_large() -> Sale {
  sale = open_sale()
  report(sale, [100, 0, 0])
  sale
}

// Opens the report's form, and tries to save a recount of 80 Large.
fn recount_of_80(sale: Sale) -> BrowserTab {
  tab = sale.office.open_tab("/trips/{sale.trip}/reports/new")
  tab.type("Cod Large", "80")
  tab.click(save)
  tab
}

// The first row is 1.
fn left_field(species: Str, row: Int) -> Text {
  css(".shortage[aria-label={species}] tbody tr:nth-child({row}) input")
}

fn shortages_on(tab: BrowserTab) -> List<Text> { tab.texts(css(".shortage h3")) }

fn large_on_offer(buyer: TestClient, sale: Sale) -> Int {
  buyer.send(Server.hold.lots(sale.trip))[0].room[0b001]
}

fn count_reports(sale: Sale) -> Int { sale.office.send(Server.reports.list(sale.trip)).size }

test "a recount is saved with its cut, so the cartons that aren't there are never on sale" {
  play(() => {
    (sale, ann, bo) = (hundred_large(), joined("ann"), joined("bo"))
    id = ann.send(ordering(sale, 100, [large]))
    tab = recount_of_80(sale)
    expect frozen_cod(sale) == [100, 0, 0] and count_reports(sale) == 1
    expect shortages_on(tab) == ["Cod is 20 cartons short"]

    tab.type(left_field("Cod", 1), "80")
    tab.type(reason_field, "Recount")
    expect large_on_offer(bo, sale) == 0
    tab.click(save)
    expect frozen_cod(sale) == [80, 0, 0] and count_reports(sale) == 2
    expect standing(ann, sale) == [(80, ["100 to 80: Recount"])]

    expect large_on_offer(bo, sale) == 0
    expect bo.send(ordering(sale, 1, [large])) fails e and e.message.contains("nothing left")
    was = orders_of(ann, sale)[0].terms
    undoing = Server.orders.change(id, Edit.of(was, Terms { ..was, cartons: 81 }))
    expect ann.send(undoing) fails e and e.message.contains("is now 80.")
  })
}

// ## Any recount

// A press that's refused changes nothing, and one that's accepted saves the counts and the cuts. So
// there's no moment at which a buyer is offered cartons that only a cut has freed.
test "whatever a recount leaves short, the form mends it in one save, as the model does" (
  openings: [Opening; 2],
  recounts: [Recount; 2],
) {
  set_time_limit(5m)
  play(() => {
    market = Market.open()
    var model = market.begin(openings)
    tab = market.office.open_tab("/trips/{market.trips[0]}/reports/new")
    for species, it in listed {
      for grade, name in it.grades {
        tab.type("{it.name} {name}", "{recounts[species].frozen[grade]}")
      }
    }

    var typed = recounts.map(it => Recount { frozen: it.frozen })
    if press_save(tab, market, edit model, typed) { return }
    counted = [0, 1].map(i => model.trips[0].lots[i].with_counts(recounts[i].frozen))
    short = [0, 1].filter(species => counted[species].fewest_to_cut() > 0)
    expect tab.count(css(".shortage")) == short.size
    for species in short { check_shortage(tab, species, counted[species]) }

    // The drawn cuts may not do, but cancelling every order of each short species has to.
    tab.type(reason_field, "A recount.")
    for cancels_all in [false, true] {
      for species in short {
        for row, position in standing_in(counted[species]) {
          left = if cancels_all { some(0) } else { recounts[species].left[position] }
          typed[species].left[position] = left
          tab.type(left_field(listed[species].name, row + 1), left.map(n => Text("{n}")) else "")
        }
      }

      if press_save(tab, market, edit model, typed) { return }
      expect not cancels_all
    }
  })
}

// Returns whether the report was saved.
fn press_save(tab: BrowserTab, market: Market, edit model: Model, typed: [Recount]) -> Bool {
  test_tabs.wait(1s)
  tab.click(save)
  is_saved = model.try_step(:report(0, [typed[0], typed[1]]))
  expect tab.is_visible(save) == not is_saved
  market.check(model)
  is_saved
}

fn standing_in(lot: ModelLot) -> List<Int> {
  List.filled_by(lot.orders.size, i => i).filter(i => not lot.orders[i].is_cancelled)
}

fn check_shortage(tab: BrowserTab, species: Int, lot: ModelLot) {
  (name, grades) = (listed[species].name, listed[species].grades)
  card: Text = ".shortage[aria-label={name}]"
  missing = lot.fewest_to_cut().with_noun("carton", "cartons")
  expect tab.texts(css("{card} h3")) == ["{name} is {missing} short"]
  short_grades = lot.short_grades().map(grade => copy grades[grade]).join(" or ")
  expect tab.has_text(css(card), "Orders that accept only {short_grades} need")
  expect tab.texts(css("{card} td:nth-child(4)"))
    == standing_in(lot).map(i => Text("{lot.orders[i].wish.cartons}"))
}
