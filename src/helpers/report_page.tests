// The screen where the office enters a report, and chooses its cuts.
import test_tabs { BrowserTab, css, wait }
import server/scenarios { TestClient }
import ../account { joined }
import ../people { invited }
import ./buyer_calls { of_large, ordering }
import ./office_calls { report }
import ./sales { Sale, open_sale, stocked_sale }

pub const save_report = "Save the report"
pub const reason_field = "The reason for the cuts, which their buyers will see"
pub const day_field = "Day of the report"
pub const remark_field = "Word from the bridge, which buyers see too"

pub fn open_report(sale: Sale) -> BrowserTab { open_report_on(sale.office, sale.trip) }

pub fn open_report_on(office: TestClient, trip_id: Str) -> BrowserTab {
  office.open_tab("/trips/{trip_id}/reports/new")
}

// Opens the report's form, and tries to save a recount of 80 Large.
pub fn recount_of_80(sale: Sale) -> BrowserTab {
  tab = open_report(sale)
  tab.type("Cod Large", "80")
  tab.click(save_report)
  tab
}

// The first row is 1.
pub fn left_field(species: Str, row: Int) -> Text {
  css(".shortage[aria-label={species}] tbody tr:nth-child({row}) input")
}

pub fn shortages_on(tab: BrowserTab) -> List<Text> { tab.texts(css(".shortage h3")) }

pub fn look_at_orders(tab: BrowserTab) {
  tab.click("Orders")
  wait(1s)
  tab.back()
  wait(1s)
}

// ## One order

// Cod has 100 Large, 80 Medium and 30 Small.
pub fn ann_has_all_large() -> (Sale, TestClient) {
  (sale, ann) = (stocked_sale(), joined("ann"))
  _ = ann.send(ordering(sale, of_large(100)))
  (sale, ann)
}

pub fn leave_ann_80(tab: BrowserTab) {
  tab.type(left_field("Cod", 1), "80")
  tab.type(reason_field, "Recount")
}

// ## Two pages of orders

// Of 2,000 Large, Ann has 1,500 and Bo 25 orders of 20, so his last is on the second page. The
// office has been told that 1,990 are too few, and has given a reason.
pub fn short_by_ten() -> (Sale, TestClient, TestClient, BrowserTab) {
  (sale, (ann, _), bo) = (open_sale(), invited("ann", known_as: "Ann"), joined("bo"))
  report(sale, [2000, 0, 0])
  _ = ann.send(ordering(sale, of_large(1500)))
  for _ in 0..25 { _ = bo.send(ordering(sale, of_large(20))) }
  tab = open_report(sale)
  tab.type("Cod Large", "1990")
  tab.click(save_report)
  tab.type(reason_field, "Recount")
  (sale, ann, bo, tab)
}

// The orders are Ann's and Bo's first, on the first page, and Bo's last, on the second.
pub table Place | position: Int | page: Int | row: Int {
  anns          | 0             | 1         | 1
  bos_first     | 1             | 1         | 2
  bos_last      | 25            | 2         | 1
}

pub fn turn_to(tab: BrowserTab, edit page: Int, wanted: Int) {
  if wanted != page {
    tab.click(if wanted > page { "Next page" } else { "Previous page" })
  }

  page = wanted
}
