// A buyer's form for an order, and the orders as the page shows them.
import test_tabs { BrowserTab, css }
import server/scenarios { TestClient }
import ./sales { Sale }

pub const place_order = "Place the order"
pub const save_change = "Save the change"

pub fn typing_ten_large(buyer: TestClient, sale: Sale) -> BrowserTab {
  tab = buyer.open_tab("/trips/{sale.trip}")
  tab.click("Order Cod")
  tab.click("Large")
  tab.type("Cartons", "10")
  tab.type("Your reference, if any", "PO 1")
  tab
}

// The price beside each grade, and then what the form says of the cost.
pub fn quoted(tab: BrowserTab) -> List<Text> { tab.texts(css("dialog :is(.price, .quote p)")) }

// Each order's grades, and then its amount.
pub fn amounts(tab: BrowserTab) -> List<Text> { tab.texts(css(":is(.share, .amount)")) }
