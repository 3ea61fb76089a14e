// What the office sends and reads, with no page. A name such as `pricing` returns a call to send.
import calls { Edit, ExportCall, Seen }
import ../../share/money { Price, PriceList, price_list }
import ../cuts { ChosenCut, Left }
import ../hold
import ../landing
import ../orders { ShownOrder }
import ../prices
import ../reports { Count, GradeTally, Tally }
import ../state { CartonWeight }
import ../unloading { Plan }
import ./buyer_calls { as_seen, large }
import ./sales { Sale, march }

// ## Reports

// Reports these totals for the grades of the sale's lot.
pub fn report(sale: Sale, cartons: List<Count>, day: Int = 1) {
  was = sale.office.send(Server.reports.blank(sale.trip)).tally
  var now = copy was
  at = now.lots.find_where(lot => lot.id == sale.lot) else panic("the lot is on the trip")
  now.lots[at].grades =
    List.filled_by(cartons.size, i => GradeTally { id: "{sale.lot}/{i}", cartons: cartons[i] })
  _ = sale.office.send(Server.reports.enter(sale.trip, Edit.of(was, now), march(day), ""))
}

pub fn frozen_cod(sale: Sale) -> List<Int> { sale.lots()[0].grades.map(grade => grade.frozen) }

pub fn count_reports(sale: Sale) -> Int { sale.office.send(Server.reports.list(sale.trip)).size }

// ## Prices and weights

pub fn prices_of(sale: Sale) -> List<Price?> {
  lot = sale.lots().first_where(it => it.id == sale.lot) else panic("the lot is on the trip")
  lot.prices[..lot.grades.size]
}

pub fn pricing(sale: Sale, prices: [Price?]) -> ExportCall<PriceList> {
  Server.prices.set(sale.trip, sale.lot, Edit.of(price_list(prices_of(sale)), price_list(prices)))
}

pub fn set_prices(sale: Sale, prices: [Price?]) { _ = sale.office.send(pricing(sale, prices)) }

pub fn weight_of(sale: Sale) -> CartonWeight {
  sale.lots().first_where(it => it.id == sale.lot)?.carton_kg else panic("the lot is on the trip")
}

pub fn correcting(sale: Sale, kg: CartonWeight) -> ExportCall<CartonWeight> {
  Server.hold.correct_weight(sale.trip, sale.lot, Edit.of(weight_of(sale), kg))
}

pub fn correct(sale: Sale, kg: CartonWeight) { _ = sale.office.send(correcting(sale, kg)) }

pub fn most_exceeded(kg: Str, orders: Str) -> Text {
  "No order may cost more than the most that its buyer was shown. At {kg} kg, {orders} could, so this wasn't saved."
}

// ## Cuts

pub fn cutting(order: ShownOrder, cartons: Left) -> ExportCall<()> {
  Server.cuts.cut(Seen.of(as_seen(order)), cartons, "A recount.")
}

pub fn cut_to(sale: Sale, order: ShownOrder, cartons: Left) {
  sale.office.send(cutting(order, cartons))
}

pub fn leaving(order: ShownOrder, cartons: Left) -> ChosenCut {
  ChosenCut { order: as_seen(order), cartons }
}

// The call that reports this many Large cod, with these cuts.
pub fn recounting(sale: Sale, cartons: Count, chosen: List<ChosenCut>) -> ExportCall<Tally> {
  was = sale.office.send(Server.reports.blank(sale.trip)).tally
  var now = copy was
  now.lots[0].grades[large].cartons = cartons
  Server.reports.enter(sale.trip, Edit.of(was, now), march(1), "", "Recount", chosen)
}

// ## Landing

pub fn plan_of(sale: Sale) -> Plan { sale.office.send(Server.unloading.plan(sale.trip)) }

// The call that fixes the allocation as it stands now.
pub fn fixing(sale: Sale) -> ExportCall<()> { Server.landing.fix(Seen.of(plan_of(sale).stamp)) }
