// The office's form for a carton's weight. What a correction does is in weights.tests.
import test_tabs { css, wait }
import server/scenarios
import ../share/money { Kilos }
import ./account { joined }
import ./main { play }
import ./order { Reference }
import ./people { invited }
import ./state { CartonWeight }
import ./helpers/any_form { refusals_on }
import ./helpers/buyer_calls { first_order, of_large, ordering }
import ./helpers/office_calls { correct, cut_to, fixing, most_exceeded, weight_of }
import ./helpers/sales { priced_sale }
import ./helpers/weight_page {
  agree_to_weight, open_weight, save_weight, typing_weight, weight_field,
}

with scenarios, test_tabs

test "the form starts with the present weight, and only the office is offered it" {
  (typed, shown) = each(("27.5", "27.5"), ("0.1", "0.1"), ("1000", "1,000"), ("25", "25"))
  play(() => {
    sale = priced_sale()
    ann = joined("ann").open_tab("/trips/{sale.trip}")
    expect not ann.is_visible(open_weight)
    tab = sale.office.open_tab("/trips/{sale.trip}")
    tab.click(open_weight)
    expect tab.value(weight_field) == "25.0"
    tab.type(weight_field, typed)
    tab.click(save_weight)
    if typed == "0.1" { tab.click(agree_to_weight) }
    wait(15s)
    expect not tab.is_visible(save_weight) and tab.has_text(css(".lot"), "· {shown} kg each")
    expect ann.has_text(css(".lot"), "· {shown} kg each")
    tab.click(open_weight)
    expect tab.value(weight_field).to_float() == typed.to_float()
  })
}

test "a weight that makes no sense is refused with a reason, and stays in the form" {
  typed = each("0", "1000.1", "22.55", "", "22,5")
  play(() => {
    sale = priced_sale()
    tab = typing_weight(sale, typed)
    tab.click(save_weight)
    expect tab.count(css(".field-error")) == 1 and tab.value(weight_field) == typed
    expect weight_of(sale) == 25.0
  })
}

test "so is one that could take an order past its most" {
  play(() => {
    sale = priced_sale()
    tab = typing_weight(sale, "27.5")
    _ = joined("ann").send(ordering(sale, of_large(10), [60.00]))
    tab.click(save_weight)
    expect tab.has_text(css("dialog"), most_exceeded("27.5", "1 order"))
      and tab.value(weight_field) == "27.5"
    expect weight_of(sale) == 25.0
  })
}

test "so is one that comes after a colleague has fixed the allocation" {
  has_heard = each(true, false)
  play(() => {
    sale = priced_sale()
    tab = typing_weight(sale, "23")
    sale.office.send(fixing(sale))
    if has_heard { wait(15s) }
    tab.click(save_weight)
    expect tab.has_text(css("dialog"), "its allocation is fixed")
      and tab.value(weight_field) == "23"
    tab.click("Cancel")
    expect not tab.is_visible(open_weight) and weight_of(sale) == 25.0
  })
}

test "a form that was left open doesn't undo a colleague's correction unasked" {
  has_heard = each(true, false)
  play(() => {
    sale = priced_sale()
    tab = typing_weight(sale, "23")
    correct(sale, 24.0)
    if has_heard { wait(15s) }
    tab.click(save_weight)
    expect weight_of(sale) == 24.0 and tab.value(weight_field) == "23"
    tab.click("Keep mine")
    tab.click(save_weight)
    expect weight_of(sale) == 23.0
  })
}

// ## Asking before a large correction

const decline = "No, go back"

test "taking off more than a fifth asks first, and declining keeps what was typed" {
  play(() => {
    (sale, ann) = (priced_sale(), joined("ann"))
    _ = ann.send(ordering(sale, of_large(10), [60.00]))
    tab = typing_weight(sale, "19.9")
    tab.click(save_weight)
    expect weight_of(sale) == 25.0
    expect tab.is_visible("Change a carton of Cod from 25 kg to 19.9 kg?")
    expect tab.has_text(css("dialog"), "a buyer's order may prevent going back")
    tab.click(decline)
    expect weight_of(sale) == 25.0 and tab.value(weight_field) == "19.9"

    tab.type(weight_field, "20")
    tab.click(save_weight)
    expect not tab.is_visible(save_weight) and first_order(ann, sale).amount == 12_000.00
  })
}

// The weights on either side of four fifths are tried beside the one that is drawn.
test "the office is asked exactly when over a fifth would go, and only its yes saves that" (
  present: CartonWeight,
  drawn: CartonWeight,
  is_sure: Bool,
) {
  set_time_limit(2m)
  four_fifths = (present.units * 4).ceil_div(5)
  typed = CartonWeight.of(Kilos.units(each(drawn.units, four_fifths, four_fifths - 1))) else return
  play(() => {
    sale = priced_sale()
    correct(sale, present)
    tab = typing_weight(sale, "{typed}")
    tab.click(save_weight)
    is_asked = tab.is_visible(agree_to_weight)
    expect is_asked == (typed.units < four_fifths)
    if is_asked {
      expect weight_of(sale) == present
      tab.click(if is_sure { agree_to_weight } else { decline })
    }

    expect weight_of(sale) == if is_asked and not is_sure { present } else { typed }
  })
}

// ## Showing the orders in the way

test "a heavier carton that's refused names the orders in the way" {
  play(() => {
    sale = priced_sale()
    ((ann, _), (bo, _)) = (invited("ann", known_as: "Ann"), invited("bo", known_as: "Bo"))
    _ = ann.send(ordering(sale, of_large(10), [60.00]))
    tab = typing_weight(sale, "2.5")
    tab.click(save_weight)
    tab.click(agree_to_weight)
    _ = bo.send(ordering(sale, of_large(1, "PO 7"), [60.00], 2.5))

    wait(1s)
    tab.click("Correct weight for Cod")
    tab.type(weight_field, "25")
    tab.click(save_weight)
    bos = "Bo (bo@example.com), “PO 7”: 1 carton"
    expect refusals_on(tab) == ["{most_exceeded("25.0", "1 order")} {bos}"]
    tab.type(weight_field, "26")
    tab.click(save_weight)
    expect refusals_on(tab)
      == ["{most_exceeded("26.0", "2 orders")} Ann (ann@example.com): 10 cartons {bos}"]

    cut_to(sale, first_order(bo, sale), 0)
    tab.type(weight_field, "25")
    tab.click(save_weight)
    expect first_order(ann, sale).amount == 15_000.00
  })
}

test "it names the oldest 20, and says how many more there are" {
  (count, more) = each((20, ""), (21, " And 1 more."), (23, " And 3 more."))
  play(() => {
    (sale, ann) = (priced_sale(), joined("ann"))
    for i in 0..count {
      _ = ann.send(ordering(sale, of_large(1, Reference("PO {i}")), [60.00]))
    }

    tab = typing_weight(sale, "26")
    tab.click(save_weight)
    named = List.filled_by(20, i => Text("ann (ann@example.com), “PO {i}”: 1 carton")).join(" ")
    expect refusals_on(tab) == ["{most_exceeded("26.0", "{count} orders")} {named}{more}"]
  })
}
