// Who may see and do what. Queries and mutations get their rows from these functions, and don't
// test the user themselves. An export that takes `Staff` is only for the office.
import calls
import server/backend { Staff, User }
import server/private_rows { Private }
import ./book { Book }
import ./order { Order }
import ./roles { Role }
import ./state { Lot, OrderId, OrderRow, Report, State, Trip, order_in }

pub fn is_office(user: User) -> Bool { user.role >= Role.office.rank() }

// Everyone who has an account may see every trip.
pub fn trip(db: State, id: Str) -> Trip {
  db.trips.get(id) else fail calls.not_found("There's no such trip.")
}

// Returns the trip if it and what belongs to it may still be changed.
pub fn trip_on_sale(db: State, id: Str) -> Trip {
  saved = trip(db, id)
  if saved.fixed_at is not none {
    fail calls.forbidden("This trip has landed and its allocation is fixed, so nothing can change.")
  }

  saved
}

// A trip's lots and their ids, in the order that they were added.
pub fn lots(db: State, trip_id: Str) -> List<(Text, Lot)> {
  claim succeeds == (db.trips.row(trip_id) is not none)
  claim if succeeds {
    every lot_id: Text {
      if db.lots.row((trip_id, lot_id)) is some(lot) { result.has((lot_id, lot)) }
    }
  }

  claim if succeeds {
    every (lot_id, lot) in result { db.lots.row((trip_id, lot_id)) == some(lot) }
  }

  _ = trip(db, trip_id)
  db.lots.all().under(trip_id).to_list().map(((key, lot)) => (key.1, lot))
}

pub fn lot_on_sale(db: State, trip_id: Str, lot_id: Str) -> Lot {
  _ = trip_on_sale(db, trip_id)
  db.lots.get((trip_id, lot_id)) else fail calls.not_found("That species isn't on this trip.")
}

// A trip's reports and their ids, in the order that they were entered.
pub fn reports(db: State, trip_id: Str) -> List<(Text, Report)> {
  _ = trip(db, trip_id)
  db.reports.all().under(trip_id).map(row => (row.key().1, row.value()))
}

// Only the office is told who entered a report, since that person may now be a buyer.
pub fn author_id(user: User, report: Report) -> Text? {
  if is_office(user) { report.author_id } else { none }
}

// ## Orders

pub fn check_is_buyer(user: User) {
  if is_office(user) { fail calls.forbidden("Only a buyer can do that.") }
}

// Returns none if it's another buyer's. Nothing else shows what's in an order to a user.
pub fn read_order(user: User, row: Private<Order>) -> read Order? {
  from row
  claim (result is not none) == (row.owner == user.id or user.role >= Role.office.rank())
  claim if result is some(order) { identical(order, order_in(row)) }

  row.read(private_rows.read_as(if is_office(user) { row.owner } else { user.id }))
}

// `position` is its place among all of its lot's orders.
pub data VisibleOrder { id: OrderId, position: Int, buyer_id: Text, order: Order }

// A lot, and those of its orders that one user may see.
pub data VisibleLot { lot: Lot, book: Book, orders: List<VisibleOrder> }

pub fn visible_lots(db: State, user: User, trip_id: Str) -> List<VisibleLot> {
  lots(db, trip_id).map(((lot_id, lot)) => VisibleLot {
    lot,
    book: db.book(trip_id, lot_id),
    orders: orders(db, user, trip_id, lot_id),
  })
}

pub fn orders(db: State, user: User, trip_id: Str, lot_id: Str) -> List<VisibleOrder> {
  claim db.rows_of(trip_id, lot_id).size <= Size.max_items()
  claim identical(result, visible_among(db.rows_of(trip_id, lot_id), user))

  rows = db.order_rows(trip_id, lot_id)
  var visible = List<VisibleOrder>()
  for position, (key, row) in rows {
    invariant identical(visible, visible_among(rows[..position], user))

    order = read_order(user, row) else continue
    id = OrderId { trip: key.0, lot: key.1, order: key.2 }
    visible.push(VisibleOrder { id, position, buyer_id: row.owner, order })
  }

  visible
}

pub spec fn visible_among(rows: [OrderRow], user: User) -> [VisibleOrder] {
  (key, row) = rows.last() else return []
  position = rows.size - 1
  earlier = visible_among(rows[..position], user)
  if row.owner != user.id and user.role < Role.office.rank() { return earlier }
  id = OrderId { trip: key.0, lot: key.1, order: key.2 }
  earlier + [VisibleOrder { id, position, buyer_id: row.owner, order: order_in(row) }]
}

// Returns a buyer's own order, if it may still be changed. Another's looks as if it doesn't exist.
pub fn own_order(db: State, user: User, id: OrderId) -> Order {
  claim succeeds == may_change(db, user, id)
  claim if succeeds {
    db.order_at(id.key()) is some(saved) and identical(result, saved)
  }

  check_is_buyer(user)
  row = db.orders.get(id.key()) else fail no_such_order()
  order = read_order(user, row) else fail no_such_order()
  check_is_open(db, id, order)
  order
}

// It's this buyer's own order, it stands, and its trip is still on sale.
pub spec fn may_change(db: State, user: User, id: OrderId) -> Bool {
  user.role < Role.office.rank()
    and (db.trips.row(id.trip) is some(trip) and trip.fixed_at is none)
    and (db.orders.row(id.key()) is some(row)
      and row.owner == user.id
      and order_in(row).booking.status is :open)
}

// Returns an order's buyer and the order, if it may still be changed.
pub fn order_to_cut(db: State, staff: Staff, id: OrderId) -> (Text, Order) {
  row = db.orders.get(id.key()) else fail no_such_order()
  order = read_order(User.of_staff(staff), row) else fail no_such_order()
  check_is_open(db, id, order)
  (row.owner, order)
}

fn check_is_open(db: State, id: OrderId, order: Order) {
  _ = trip_on_sale(db, id.trip)
  match order.booking.status {
    :open => {}
    :cancelled => fail calls.invalid("That order has been cancelled.")
    :fixed(_) => panic("no order is fixed before its trip")
  }
}

fn no_such_order() -> calls.CallError { calls.not_found("There's no such order.") }
