// A report that leaves orders short, and the cuts that are saved with it.
import calls { Edit }
import test_tabs { BrowserTab, css }
import server/scenarios { TestClient }
import ./account { joined }
import ./hold { Sale, open_sale }
import ./main { play }
import ./orders { Terms, large, ordering, orders_of }
import ./reports { frozen_cod, report }

with scenarios, test_tabs

const save = "Save the report"
const reason_field = "The reason for the cuts, which their buyers will see"

fn hundred_large() -> Sale {
  sale = open_sale()
  report(sale, [100, 0, 0])
  sale
}

// Opens the report's form, and tries to save a recount of 80 Large.
fn recount_of_80(sale: Sale) -> BrowserTab {
  tab = sale.office.open_tab("/trips/{sale.trip}/reports/new")
  tab.type("Cod Large", "80")
  tab.click(save)
  tab
}

// The first row is 1.
fn left_field(species: Str, row: Int) -> Text {
  css(".shortage[aria-label={species}] tbody tr:nth-child({row}) input")
}

fn shortages_on(tab: BrowserTab) -> List<Text> { tab.texts(css(".shortage h3")) }

// The cartons of each of a buyer's orders, and its cuts.
fn standing(buyer: TestClient, sale: Sale) -> List<(Int, List<Text>)> {
  orders_of(buyer, sale).map(
    order => (
      if order.is_cancelled { 0 } else { Int(order.terms.cartons) },
      order.cuts.map(cut => Text("{cut.was} to {cut.now}: {cut.reason}")),
    )
  )
}

fn large_on_offer(buyer: TestClient, sale: Sale) -> Int {
  buyer.send(Server.hold.lots(sale.trip))[0].room[0b001]
}

fn count_reports(sale: Sale) -> Int { sale.office.send(Server.reports.list(sale.trip)).size }

test "a recount is saved with its cut, so the cartons that aren't there are never on sale" {
  play(() => {
    (sale, ann, bo) = (hundred_large(), joined("ann"), joined("bo"))
    id = ann.send(ordering(sale, 100, [large]))
    tab = recount_of_80(sale)
    expect frozen_cod(sale) == [100, 0, 0] and count_reports(sale) == 1
    expect shortages_on(tab) == ["Cod is 20 cartons short"]

    tab.type(left_field("Cod", 1), "80")
    tab.type(reason_field, "Recount")
    expect large_on_offer(bo, sale) == 0
    tab.click(save)
    expect frozen_cod(sale) == [80, 0, 0] and count_reports(sale) == 2
    expect standing(ann, sale) == [(80, ["100 to 80: Recount"])]

    expect large_on_offer(bo, sale) == 0
    expect bo.send(ordering(sale, 1, [large])) fails e and e.message.contains("nothing left")
    was = orders_of(ann, sale)[0].terms
    undoing = Server.orders.change(id, Edit.of(was, Terms { ..was, cartons: 81 }))
    expect ann.send(undoing) fails e and e.message.contains("is now 80.")
  })
}
