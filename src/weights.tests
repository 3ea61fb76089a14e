// The office corrects a carton's weight.
import sim
import test_tabs { css }
import server/scenarios { kill, start }
import ../share/money { Kilos }
import ./account { joined }
import ./main { play }
import ./order { Reference }
import ./orders { ShownOrder }
import ./people { invited }
import ./state { CartonWeight }
import ./helpers/buyer_calls { changing, first_order, large, medium, of_any, of_large, ordering }
import ./helpers/list_page { all_lists, downloaded, own_list, sheet, totals }
import ./helpers/office_calls {
  correct, correcting, cut_to, fixing, most_exceeded, set_prices, weight_of,
}
import ./helpers/order_page { amounts }
import ./helpers/sales { Sale, next_sale, priced_sale, with_species }

with scenarios, test_tabs

test "kilos and amounts follow a correction, and cartons and grades don't" {
  play(() => {
    (sale, (ann, _), bo) = (priced_sale(), invited("ann", known_as: "Ann"), joined("bo"))
    _ = ann.send(ordering(sale, of_any(60, [large, medium]), [60.00, 50.00]))
    _ = bo.send(ordering(sale, of_large(70), [60.00]))
    correct(sale, 22.5)

    tab = ann.open_tab("/trips/{sale.trip}")
    expect amounts(tab) == ["Large: 30 at 60.00", "Medium: 30 at 50.00", "Amount: 74,250.00 kr"]
    expect tab.is_visible("You could get 50 more") and tab.has_text(css(".lot"), "22.5 kg each")
    tab.click("Your unloading list")
    expect sheet(tab, "Ann") == [
      "Cod", "Large", "30", "675 kg", "60.00", "40,500.00",
      "Cod", "Medium", "30", "675 kg", "50.00", "33,750.00",
    ]
    expect downloaded(tab)[1] == "Ann,Cod,Large,,30,675.0,ann@example.com,60.00,40500.00"

    office = all_lists(sale)
    expect sheet(office, "bo") == ["Cod", "Large", "70", "1,575 kg", "60.00", "94,500.00"]
    expect totals(office)[0] == "The trip's total: 168,750.00 kr"
    expect sheet(office, "Unsold")[..4] == ["Cod", "Medium", "50", "1,125 kg"]
  })
}

test "an order keeps its own price through a correction, and its amount is rounded down" {
  play(() => {
    (sale, ann) = (priced_sale(), joined("ann"))
    set_prices(sale, [41.25, 50.00, 40.00])
    _ = ann.send(ordering(sale, of_large(3), [41.25]))
    set_prices(sale, [64.00, 50.00, 40.00])
    correct(sale, 22.5)
    expect sheet(own_list(ann, sale), "ann")
      == ["Cod", "Large", "3", "67.5 kg", "41.25", "2,784.37"]
  })
}

test "an unpriced order's cartons can be made heavier, and no other species changes" {
  play(() => {
    (sale, ann) = (priced_sale(), joined("ann"))
    haddock = with_species(sale, "Haddock", 20.0, "Large", [40])
    _ = ann.send(ordering(haddock, of_large(10)))
    _ = ann.send(ordering(sale, of_large(10), [60.00]))
    correct(haddock, 21.0)
    expect sheet(own_list(ann, sale), "ann") == [
      "Cod", "Large", "10", "250 kg", "60.00", "15,000.00",
      "Haddock", "Large", "10", "210 kg", "To be agreed", "",
    ]
  })
}

test "the server refuses a weight that's out of range, and a buyer's correction" {
  play(() => {
    sale = priced_sale()
    call = correcting(sale, 22.5)
    for kg in ["0", "1000.1", "22.55", "null", "-1"] {
      expect sale.office.post(call.path, call.body.replace("22.5", kg)).status() is 400 | 422
    }

    expect joined("ann").send(call) fails e and e.kind is :forbidden
    expect weight_of(sale) == 25.0
  })
}

test "the office fixes the weights that it saw, and the next trip starts from those" {
  play(() => {
    (sale, ann) = (priced_sale(), joined("ann"))
    _ = ann.send(ordering(sale, of_large(40), [60.00]))
    out_of_date = fixing(sale)
    _ = invited("kari", :office).0.send(correcting(sale, 24.0))
    expect sale.office.send(out_of_date) fails e
      and e.message.contains("has just changed the lists")
    sale.office.send(fixing(sale))
    expect correct(sale, 23.0) fails e and e.kind is :forbidden

    next = next_sale(sale)
    expect weight_of(next) == 24.0
    correct(next, 20.0)
    kill()
    start([])
    expect (weight_of(sale), weight_of(next)) == (24.0, 20.0)
    expect sheet(own_list(ann, sale), "ann")
      == ["Cod", "Large", "40", "960 kg", "60.00", "57,600.00"]
  })
}

// ## No order costs more than its buyer was shown

test "cartons can go back to the weight that a priced order was shown, but not past it" {
  play(() => {
    (sale, ann) = (priced_sale(), joined("ann"))
    for _ in 0..2 { _ = ann.send(ordering(sale, of_large(10), [60.00])) }
    set_prices(sale, [1.00, 1.00, 1.00])  // The orders keep theirs, so this makes no room.
    correct(sale, 2.5)
    correct(sale, 25.0)
    expect correct(sale, 25.1) fails e and e.message.lines()[0] == most_exceeded("25.1", "2 orders")
    expect weight_of(sale) == 25.0 and first_order(ann, sale).amount == 15_000.00
  })
}

test "the most is the one that was shown when the buyer last saved" {
  play(() => {
    (sale, ann) = (priced_sale(), joined("ann"))
    _ = ann.send(ordering(sale, of_large(10), [60.00]))
    correct(sale, 22.5)
    _ = ann.send(changing(first_order(ann, sale), of_large(9), [60.00], 22.5))
    expect correct(sale, 22.6) fails e and e.message.lines()[0] == most_exceeded("22.6", "1 order")
  })
}

test "an order that has a cheap grade for now still counts, since it can be moved to a dear one" {
  play(() => {
    (sale, ann, bo) = (priced_sale(), joined("ann"), joined("bo"))
    set_prices(sale, [30.00, 60.00, 40.00])
    _ = ann.send(ordering(sale, of_any(10, [large, medium]), [30.00, 60.00]))
    expect correct(sale, 27.5) fails e and e.message.lines()[0] == most_exceeded("27.5", "1 order")
    expect first_order(ann, sale).amount == 7500.00
    _ = bo.send(ordering(sale, of_large(100), [30.00]))
    expect first_order(ann, sale).amount == 15_000.00
  })
}

test "a cut leaves room for heavier cartons, and a cancelled order is never in the way" {
  play(() => {
    (sale, ann) = (priced_sale(), joined("ann"))
    _ = ann.send(ordering(sale, of_large(11), [60.00]))
    cut_to(sale, first_order(ann, sale), 10)
    expect correct(sale, 27.6) fails e and e.message.lines()[0] == most_exceeded("27.6", "1 order")
    correct(sale, 27.5)
    expect first_order(ann, sale).amount == 16_500.00
    cut_to(sale, first_order(ann, sale), 0)
    correct(sale, 1000.0)
  })
}

test "a correction that's lost in the rounding is accepted" {
  play(() => {
    (sale, ann) = (priced_sale(), joined("ann"))
    set_prices(sale, [0.01, 0.01, 0.01])
    _ = ann.send(ordering(sale, of_large(1), [0.01]))
    correct(sale, 25.9)
    expect correct(sale, 26.0) fails e and e.message.lines()[0] == most_exceeded("26.0", "1 order")
    expect first_order(ann, sale).amount == 0.25
  })
}

// ## The orders that a refusal names

test "a buyer who has been disabled is named too, and a reference stays on its own line" {
  play(() => {
    (sale, (bo, bo_id)) = (priced_sale(), invited("bo", known_as: "Bo"))
    _ = bo.send(ordering(sale, of_large(2, "PO 7\nAnn"), [60.00]))
    sale.office.send(Server.people.set_disabled(bo_id, true))
    expect correct(sale, 26.0) fails e
      and e.message.lines()[1..] == ["Bo (bo@example.com), “PO 7 Ann”: 2 cartons"]
  })
}

type FewKilos = Int where 22 <= it <= 26
type FewCartons = Int where 0 <= it <= 4

// An order for 4 cartons that's placed at this weight, and is then cut to `left`.
data Placing { is_anns: Bool, kg: FewKilos, left: FewCartons }

fn all_orders(sale: Sale) -> List<ShownOrder> {
  sale.office.send(Server.orders.for_office(sale.trip))
}

// This doesn't work out who is in the way. It cancels the named orders, in a drawn order, and
// expects the correction to go through after the last of them and no sooner.
test "the orders that a refusal names are just those that have to go" (
  placings: [Placing; 5],
  wanted: FewKilos,
) {
  set_time_limit(2m)
  play(() => {
    (sale, ann, bo) = (priced_sale(), joined("ann"), joined("bo"))
    var lines = List<Text>()
    for i, it in placings.sorted_by(it => -it.kg) {
      (buyer, name) = if it.is_anns { (copy ann, "ann") } else { (copy bo, "bo") }
      kg = CartonWeight(Kilos.units(it.kg * 10))
      correct(sale, kg)
      _ = buyer.send(ordering(sale, of_large(4, Reference("PO {i}")), [60.00], kg))
      if it.left < 4 { cut_to(sale, all_orders(sale)[i], it.left) }
      cartons = it.left.with_noun("carton", "cartons")
      lines.push("{name} ({name}@example.com), “PO {i}”: {cartons}")
    }

    kg = CartonWeight(Kilos.units(wanted * 10))
    var named = List<Int>()
    correct(sale, kg) catch refusal {
      named = refusal.message.lines()[1..].map(line => lines.find(line) else panic("{line}"))
      expect not named.is_empty() and named == named.sorted()
    }

    while not named.is_empty() {
      expect correct(sale, kg) fails _
      cut_to(sale, all_orders(sale)[named.remove(Sim.below(named.size))], 0)
    }

    correct(sale, kg)
  })
}
