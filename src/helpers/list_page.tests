// The unloading lists, on the screen, on paper and as a CSV.
import test_tabs { BrowserTab, css }
import server/scenarios { TestClient }
import ./sales { Sale }

pub fn own_list(buyer: TestClient, sale: Sale) -> BrowserTab {
  buyer.open_tab("/trips/{sale.trip}/list")
}

pub fn all_lists(sale: Sale) -> BrowserTab { sale.office.open_tab("/trips/{sale.trip}/unloading") }

pub fn sheet(tab: BrowserTab, title: Str) -> List<Text> {
  tab.texts(css(".sheet[aria-label^={title}] tbody td"))
}

pub fn totals(tab: BrowserTab) -> List<Text> { tab.texts(css(".total")) }

pub fn downloaded(tab: BrowserTab) -> List<Text> {
  tab.click("Download CSV")
  (tab.downloads().last()?.text() else "")
    .replace("\"", "")
    .replace("\u{feff}", "")
    .lines()
    .map(line => Text(line))
}

const paper_width = 700  // A4 less its margins, in pixels.

// Opens the office's lists as they're printed.
pub fn printed(sale: Sale) -> BrowserTab {
  tab = sale.office.open_tab("/trips/{sale.trip}/unloading")
  tab.resize(paper_width, 1000)
  tab.set_printing(true)
  tab
}

// Whether all of the lists' text is on the paper.
pub fn fits_on_paper(sale: Sale) -> Bool {
  tab = printed(sale)
  boxes = tab.bounding_boxes(css(".sheet :is(td, h2, p, b)"))
  not boxes.is_empty() and boxes.all(box => box.x + box.width <= F64(paper_width))
}
