// Two buyers who have the same name are told apart by their email addresses.
import test_tabs { BrowserTab, css }
import server/scenarios { TestClient }
import ./main { play }
import ./people { invited }
import ./helpers/buyer_calls { of_large, ordering }
import ./helpers/list_page { downloaded }
import ./helpers/office_calls { fixing }
import ./helpers/report_page { save_report }
import ./helpers/sales { Sale, stocked_sale }

with scenarios, test_tabs

// Ann and Bo are both called Nordfisk. She orders 60 Large, and he orders 30.
fn two_nordfisks() -> (Sale, TestClient) {
  sale = stocked_sale()
  ((ann, _), (bo, _)) = (invited("ann", known_as: "Nordfisk"), invited("bo", known_as: "Nordfisk"))
  _ = ann.send(ordering(sale, of_large(60)))
  _ = bo.send(ordering(sale, of_large(30)))
  (sale, ann)
}

const heading = "Buyer,Species,Grade,Reference,Cartons,Kilos,Email,Price,Amount"
const anns_row = "Nordfisk,Cod,Large,,60,1500.0,ann@example.com,,"
const bos_row = "Nordfisk,Cod,Large,,30,750.0,bo@example.com,,"

test "the office's orders, its choice of buyer, the lists and the CSV say who has which cartons" {
  play(() => {
    (sale, _) = two_nordfisks()
    tab = sale.office.open_tab("/trips/{sale.trip}/unloading")
    expect tab.texts(css(".sheet :is(.email, td b)"))[..4]
      == ["ann@example.com", "60", "bo@example.com", "30"]
    expect downloaded(tab) == [heading, anns_row, bos_row]
    tab.type("Buyer", "Nordfisk (bo@example.com)")
    expect tab.texts(css(".sheet :is(.email, td b)")) == ["bo@example.com", "30"]
    expect downloaded(tab) == [heading, bos_row]

    tab.click("Orders")
    expect tab.texts(css("tbody :is(.email, td:nth-child(3))"))
      == ["ann@example.com", "60", "bo@example.com", "30"]
    tab.click("Cut 30 Cod for Nordfisk (bo@example.com)")
    expect tab.is_visible("Nordfisk (bo@example.com) has ordered 30 cartons of Cod.")
    tab.click("Leave it")

    tab.click("Enter a report")
    tab.type("Cod Large", "80")
    tab.click(save_report)
    expect tab.texts(css(".shortage tbody :is(.email, td:nth-child(4))"))
      == ["ann@example.com", "60", "bo@example.com", "30"]
  })
}

test "a buyer's own list and CSV have her address, and she's sent nothing with her namesake's" {
  play(() => {
    (sale, ann) = two_nordfisks()
    tab = ann.open_tab("/")
    for section in ["", "/reports", "/orders", "/unloading", "/reports/new", "/list"] {
      tab.visit("/trips/{sale.trip}{section}")
    }

    expect tab.texts(css(".sheet :is(.email, td b)")) == ["ann@example.com", "60"]
    expect downloaded(tab) == [heading, anns_row]
    expect tab.received_text().contains("ann@") and not tab.received_text().contains("bo@")
  })
}

// The places on a screen that have the name with no address just after it. That takes in the labels
// of buttons and fields, and the options of a select.
fn bare_names(tab: BrowserTab) -> List<Text> {
  shown = tab.screen() + tab.texts(css("option")).join("\n")
  shown.split_text("Nordfisk")
    .list()[1..]
    .map(after => Text(after.first_bytes(24)))
    .filter(after => not after.contains("@example.com"))
}

test "no section of a trip, or dialog that it opens, names a buyer without their address" {
  set_time_limit(2m)
  has_landed = each(false, true)
  play(() => {
    (sale, _) = two_nordfisks()
    if has_landed { sale.office.send(fixing(sale)) }
    tab = sale.office.open_tab("/trips/{sale.trip}")
    for section in tab.texts(css(".trip-header nav a")) {
      tab.click(css(".trip-header nav a", text: section))
      expect bare_names(tab) == []
      for row in 1..=tab.count(css("tbody button")) {
        tab.click(css("tbody tr:nth-child({row}) button"))
        expect bare_names(tab) == []
        tab.press("escape")
      }
    }

    if has_landed { return }
    tab.click("Enter a report")
    tab.type("Cod Large", "0")
    tab.click(save_report)
    expect tab.screen().contains("Nordfisk") and bare_names(tab) == []
  })
}
