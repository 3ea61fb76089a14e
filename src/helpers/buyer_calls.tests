// What a buyer sends and reads, with no page. A name such as `ordering` returns a call to send.
import calls { Edit, ExportCall, Seen }
import server/scenarios { TestClient }
import ../../share/grades { Grade }
import ../../share/money { Kilos, Price, Prices }
import ../order { Cartons, Reference }
import ../orders { OrderId, SeenOrder, ShownOrder, Terms, Ticks }
import ./sales { Sale }

pub const large: Grade = 0
pub const medium: Grade = 1
pub const small: Grade = 2

pub fn of_large(cartons: Cartons, reference: Reference = "") -> Terms {
  Terms { cartons, grades: [large], reference }
}

pub fn of_any(cartons: Cartons, grades: Ticks) -> Terms { Terms { cartons, grades } }

// The prices of the first few grades, and none for the rest.
pub fn at(prices: [Price?]) -> Prices {
  var all = money.no_prices
  for grade, price in prices { all[grade] = price }
  all
}

// `shown` and `kg` are the prices and the weight that the form showed.
pub fn ordering(
  sale: Sale,
  terms: Terms,
  shown: [Price?] = [],
  kg: Kilos? = none,
) -> ExportCall<OrderId> {
  Server.orders.place(sale.trip, sale.lot, terms, at(shown), kg)
}

pub fn changing(
  order: ShownOrder,
  terms: Terms,
  shown: [Price?] = [],
  kg: Kilos? = none,
) -> ExportCall<Terms> {
  Server.orders.change(order.id, Edit.of(order.terms, terms), at(shown), kg)
}

pub fn as_seen(order: ShownOrder) -> SeenOrder { SeenOrder { id: order.id, terms: order.terms } }

pub fn cancelling(order: ShownOrder) -> ExportCall<()> {
  Server.orders.cancel(Seen.of(as_seen(order)))
}

pub fn orders_of(user: TestClient, sale: Sale) -> List<ShownOrder> {
  user.send(Server.orders.mine(sale.trip))
}

pub fn first_order(buyer: TestClient, sale: Sale) -> ShownOrder { copy orders_of(buyer, sale)[0] }

pub fn last_order(buyer: TestClient, sale: Sale) -> ShownOrder {
  copy (orders_of(buyer, sale).last() else panic("they have no order"))
}

// What an order gets of each grade that's ticked.
pub fn cartons_of(order: ShownOrder) -> List<Int> { order.shares.map(share => share.cartons) }

// The cartons of each of a buyer's orders, and its cuts.
pub fn standing(buyer: TestClient, sale: Sale) -> List<(Int, List<Text>)> {
  orders_of(buyer, sale).map(
    order => (
      if order.is_cancelled { 0 } else { Int(order.terms.cartons) },
      order.cuts.map(cut => Text("{cut.was} to {cut.now}: {cut.reason}")),
    )
  )
}
