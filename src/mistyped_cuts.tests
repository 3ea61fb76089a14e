// An entry in a report's cuts doesn't read.
import test_tabs { BrowserTab, css, wait }
import server/scenarios { TestClient }
import ./account { joined }
import ./cuts { standing }
import ./held_prices { cut_to, first_order }
import ./hold { Sale, open_sale }
import ./main { play }
import ./orders { large, ordering }
import ./people { invited }
import ./reports { frozen_cod, report }
import ./shortages { count_reports, left_field, reason_field, refusal_on, save }

with scenarios, test_tabs

const anns_label = "Ann (ann@example.com)"

// Of 2,000 Large, Ann has 1,500 and Bo 25 orders of 20, so his last is on the second page. The
// office has been told that 1,990 are too few, and has given a reason.
fn short_by_ten() -> (Sale, TestClient, TestClient, BrowserTab) {
  (sale, (ann, _), bo) = (open_sale(), invited("ann", known_as: "Ann"), joined("bo"))
  report(sale, [2000, 0, 0])
  _ = ann.send(ordering(sale, 1500, [large]))
  for _ in 0..25 { _ = bo.send(ordering(sale, 20, [large])) }
  tab = sale.office.open_tab("/trips/{sale.trip}/reports/new")
  tab.type("Cod Large", "1990")
  tab.click(save)
  tab.type(reason_field, "Recount")
  (sale, ann, bo, tab)
}

// This leaves the second page showing, with Bo's last order cut to 10.
fn mistype_for_ann(tab: BrowserTab, typed: Str) {
  tab.type(left_field("Cod", 1), typed)
  tab.click("Next page")
  tab.type(left_field("Cod", 1), "10")
}

test "an entry on another page that doesn't read stops the save, and is there on turning back" {
  typed = each("149o", "-1", "1 490")
  play(() => {
    (sale, ann, bo, tab) = short_by_ten()
    mistype_for_ann(tab, typed)
    tab.click(save)
    expect frozen_cod(sale) == [2000, 0, 0] and count_reports(sale) == 1
    expect refusal_on(tab) is [message] and message.contains(anns_label)
    expect standing(ann, sale) == [(1500, [])] and standing(bo, sale)[24] == (20, [])

    tab.click("Previous page")
    expect tab.value(left_field("Cod", 1)) == typed
    tab.type(left_field("Cod", 1), "1490")
    tab.click(save)
    expect standing(ann, sale) == [(1490, ["1500 to 1490: Recount"])]
    expect standing(bo, sale)[24] == (10, ["20 to 10: Recount"])
    expect sale.lots()[0].grades[0].unsold == 10
  })
}

type Ending = cleared | cancelled | species_not_cut

test "it stops mattering once it's cleared, its order is cancelled or its species isn't cut" {
  ending = each(Ending.all)
  play(() => {
    (sale, ann, _, tab) = short_by_ten()
    tab.type(left_field("Cod", 1), "149o")
    tab.click("Next page")
    match ending {
      :cleared => {
        tab.type(left_field("Cod", 1), "10")
        tab.click("Previous page")
        tab.type(left_field("Cod", 1), "")
      }
      :cancelled => {
        cut_to(sale, first_order(ann, sale), 0)
        wait(15s)
      }
      :species_not_cut => {
        tab.type("Cod Large", "2100")
        tab.click(save)
        expect refusal_on(tab) is [message] and message.contains(anns_label)
        tab.click("Don't cut Cod")
      }
    }

    tab.click(save)
    expect count_reports(sale) == 2
    expect standing(ann, sale)[0].0 == if ending is :cancelled { 0 } else { 1500 }
  })
}
