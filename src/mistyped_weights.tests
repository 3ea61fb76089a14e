// The office is asked before a large correction, and is told whose orders prevent going back.
import test_tabs { BrowserTab, css, wait }
import server/scenarios
import ./account { joined }
import ./held_prices { buying, cut_to, first_order, of_large }
import ./main { play }
import ./order { Reference }
import ./people { invited }
import ./prices { priced_sale }
import ./weights { field, overcharge, save, typing, weight_of }

with scenarios, test_tabs

pub const agree = "Yes, save it"
const decline = "No, go back"

fn refusal_on(tab: BrowserTab) -> Text { tab.texts(css(".form-error")).join("|") }

test "taking off more than a fifth asks first, and declining keeps what was typed" {
  play(() => {
    (sale, ann) = (priced_sale(), joined("ann"))
    _ = ann.send(buying(sale, of_large(10), [60.00]))
    tab = typing(sale, "19.9")
    tab.click(save)
    expect weight_of(sale) == 25.0
    expect tab.is_visible("Change a carton of Cod from 25 kg to 19.9 kg?")
    expect tab.has_text(css("dialog"), "a buyer's order may prevent going back")
    tab.click(decline)
    expect weight_of(sale) == 25.0 and tab.value(field) == "19.9"

    tab.type(field, "20")
    tab.click(save)
    expect not tab.is_visible(save) and first_order(ann, sale).amount == 12_000.00
  })
}

test "a heavier carton that's refused names the orders in the way" {
  play(() => {
    sale = priced_sale()
    ((ann, _), (bo, _)) = (invited("ann", known_as: "Ann"), invited("bo", known_as: "Bo"))
    _ = ann.send(buying(sale, of_large(10), [60.00]))
    tab = typing(sale, "2.5")
    tab.click(save)
    tab.click(agree)
    _ = bo.send(buying(sale, of_large(1, "PO 7"), [60.00], 2.5))

    wait(1s)
    tab.click("Correct weight for Cod")
    tab.type(field, "25")
    tab.click(save)
    bos = "Bo (bo@example.com), “PO 7”: 1 carton"
    expect refusal_on(tab) == "{overcharge("25.0", "1 order")} {bos}"
    tab.type(field, "26")
    tab.click(save)
    expect refusal_on(tab)
      == "{overcharge("26.0", "2 orders")} Ann (ann@example.com): 10 cartons {bos}"

    cut_to(sale, first_order(bo, sale), 0)
    tab.type(field, "25")
    tab.click(save)
    expect first_order(ann, sale).amount == 15_000.00
  })
}

test "it names the oldest 20, and says how many more there are" {
  (count, more) = each((20, ""), (21, " And 1 more."), (23, " And 3 more."))
  play(() => {
    (sale, ann) = (priced_sale(), joined("ann"))
    for i in 0..count {
      _ = ann.send(buying(sale, of_large(1, Reference("PO {i}")), [60.00]))
    }

    tab = typing(sale, "26")
    tab.click(save)
    named = List.filled_by(20, i => Text("ann (ann@example.com), “PO {i}”: 1 carton")).join(" ")
    expect refusal_on(tab) == "{overcharge("26.0", "{count} orders")} {named}{more}"
  })
}
