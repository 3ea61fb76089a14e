// The office is asked before a large correction, and is told whose orders prevent going back.
import sim
import test_tabs { css, wait }
import server/scenarios
import ../share/money { Kilos }
import ./account { joined }
import ./main { play }
import ./order { Reference }
import ./orders { ShownOrder }
import ./people { invited }
import ./state { CartonWeight }
import ./helpers/any_form { refusals_on }
import ./helpers/buyer_calls { first_order, of_large, ordering }
import ./helpers/office_calls { correct, cut_to, overcharge, weight_of }
import ./helpers/sales { Sale, priced_sale }
import ./helpers/weight_page { agree_to_weight, save_weight, typing_weight, weight_field }

with scenarios, test_tabs

const decline = "No, go back"

test "taking off more than a fifth asks first, and declining keeps what was typed" {
  play(() => {
    (sale, ann) = (priced_sale(), joined("ann"))
    _ = ann.send(ordering(sale, of_large(10), [60.00]))
    tab = typing_weight(sale, "19.9")
    tab.click(save_weight)
    expect weight_of(sale) == 25.0
    expect tab.is_visible("Change a carton of Cod from 25 kg to 19.9 kg?")
    expect tab.has_text(css("dialog"), "a buyer's order may prevent going back")
    tab.click(decline)
    expect weight_of(sale) == 25.0 and tab.value(weight_field) == "19.9"

    tab.type(weight_field, "20")
    tab.click(save_weight)
    expect not tab.is_visible(save_weight) and first_order(ann, sale).amount == 12_000.00
  })
}

test "a heavier carton that's refused names the orders in the way" {
  play(() => {
    sale = priced_sale()
    ((ann, _), (bo, _)) = (invited("ann", known_as: "Ann"), invited("bo", known_as: "Bo"))
    _ = ann.send(ordering(sale, of_large(10), [60.00]))
    tab = typing_weight(sale, "2.5")
    tab.click(save_weight)
    tab.click(agree_to_weight)
    _ = bo.send(ordering(sale, of_large(1, "PO 7"), [60.00], 2.5))

    wait(1s)
    tab.click("Correct weight for Cod")
    tab.type(weight_field, "25")
    tab.click(save_weight)
    bos = "Bo (bo@example.com), “PO 7”: 1 carton"
    expect refusals_on(tab) == ["{overcharge("25.0", "1 order")} {bos}"]
    tab.type(weight_field, "26")
    tab.click(save_weight)
    expect refusals_on(tab)
      == ["{overcharge("26.0", "2 orders")} Ann (ann@example.com): 10 cartons {bos}"]

    cut_to(sale, first_order(bo, sale), 0)
    tab.type(weight_field, "25")
    tab.click(save_weight)
    expect first_order(ann, sale).amount == 15_000.00
  })
}

test "it names the oldest 20, and says how many more there are" {
  (count, more) = each((20, ""), (21, " And 1 more."), (23, " And 3 more."))
  play(() => {
    (sale, ann) = (priced_sale(), joined("ann"))
    for i in 0..count {
      _ = ann.send(ordering(sale, of_large(1, Reference("PO {i}")), [60.00]))
    }

    tab = typing_weight(sale, "26")
    tab.click(save_weight)
    named = List.filled_by(20, i => Text("ann (ann@example.com), “PO {i}”: 1 carton")).join(" ")
    expect refusals_on(tab) == ["{overcharge("26.0", "{count} orders")} {named}{more}"]
  })
}

test "a buyer who has been disabled is named too, and a reference stays on its own line" {
  play(() => {
    (sale, (bo, bo_id)) = (priced_sale(), invited("bo", known_as: "Bo"))
    _ = bo.send(ordering(sale, of_large(2, "PO 7\nAnn"), [60.00]))
    sale.office.send(Server.people.set_disabled(bo_id, true))
    expect correct(sale, 26.0) fails e
      and e.message.lines()[1..] == ["Bo (bo@example.com), “PO 7 Ann”: 2 cartons"]
  })
}

// ## Any weight

// The weights on either side of four fifths are tried beside the one that is drawn.
test "the office is asked exactly when over a fifth would go, and only its yes saves that" (
  present: CartonWeight,
  drawn: CartonWeight,
  is_sure: Bool,
) {
  set_time_limit(2m)
  four_fifths = (present.units * 4).ceil_div(5)
  typed = CartonWeight.of(Kilos.units(each(drawn.units, four_fifths, four_fifths - 1))) else return
  play(() => {
    sale = priced_sale()
    correct(sale, present)
    tab = typing_weight(sale, "{typed}")
    tab.click(save_weight)
    is_asked = tab.is_visible(agree_to_weight)
    expect is_asked == (typed.units < four_fifths)
    if is_asked {
      expect weight_of(sale) == present
      tab.click(if is_sure { agree_to_weight } else { decline })
    }

    expect weight_of(sale) == if is_asked and not is_sure { present } else { typed }
  })
}

type FewKilos = Int where 22 <= it <= 26
type FewCartons = Int where 0 <= it <= 4

// An order for 4 cartons that's placed at this weight, and is then cut to `left`.
data Placing { is_anns: Bool, kg: FewKilos, left: FewCartons }

fn all_orders(sale: Sale) -> List<ShownOrder> {
  sale.office.send(Server.orders.for_office(sale.trip))
}

// This doesn't work out who is in the way. It cancels the named orders, in a drawn order, and
// expects the correction to go through after the last of them and no sooner.
test "the orders that a refusal names are just those that have to go" (
  placings: [Placing; 5],
  wanted: FewKilos,
) {
  set_time_limit(2m)
  play(() => {
    (sale, ann, bo) = (priced_sale(), joined("ann"), joined("bo"))
    var lines = List<Text>()
    for i, it in placings.sorted_by(it => -it.kg) {
      (buyer, name) = if it.is_anns { (copy ann, "ann") } else { (copy bo, "bo") }
      kg = CartonWeight(Kilos.units(it.kg * 10))
      correct(sale, kg)
      _ = buyer.send(ordering(sale, of_large(4, Reference("PO {i}")), [60.00], kg))
      if it.left < 4 { cut_to(sale, all_orders(sale)[i], it.left) }
      cartons = it.left.with_noun("carton", "cartons")
      lines.push("{name} ({name}@example.com), “PO {i}”: {cartons}")
    }

    kg = CartonWeight(Kilos.units(wanted * 10))
    var named = List<Int>()
    correct(sale, kg) catch refusal {
      named = refusal.message.lines()[1..].map(line => lines.find(line) else panic("{line}"))
      expect not named.is_empty() and named == named.sorted()
    }

    while not named.is_empty() {
      expect correct(sale, kg) fails _
      cut_to(sale, all_orders(sale)[named.remove(Sim.below(named.size))], 0)
    }

    correct(sale, kg)
  })
}
