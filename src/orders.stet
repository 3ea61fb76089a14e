// Buyers' orders. A buyer sees their own, and the office sees them all.
import calls { Edit, Seen }
import server/backend { Staff, Tx, User }
import server/private_rows { Private }
import ../share/grades { Grade, GradeSet }
import ./access { VisibleOrder }
import ./account
import ./book { Book }
import ./order { Booking, Cartons, Cut, Order, Reference }
import ./state { Lot, State }

pub type Ticks = List<Grade> where not it.is_empty(), "Tick at least one grade."
pub data Terms { cartons: Cartons, grades: Ticks, reference: Reference = "" }

pub type OrderId = state.OrderId

// An order as someone saw it when they chose to cancel or cut it.
pub data SeenOrder { id: OrderId, terms: Terms }

pub data GradeShare { grade: Text, cartons: Int }

pub data ShownOrder {
  id: OrderId,
  buyer: Text,
  species: Text,
  placed_at: Moment,
  terms: Terms,
  is_cancelled: Bool,
  cuts: List<Cut>,
  shares: List<GradeShare>,  // What it gets of each grade that's ticked, as things stand.
  could_add: Int,
}

// These are by species, and then in the order that they were placed.
export query mine(user: User, db: State, trip_id: Text) -> List<ShownOrder> {
  if access.is_office(user) { [] } else { visible_to(user, db, trip_id) }
}

export query for_office(staff: Staff, db: State, trip_id: Text) -> List<ShownOrder> {
  visible_to(User.of_staff(staff), db, trip_id)
}

fn visible_to(user: User, db: State, trip_id: Str) -> List<ShownOrder> {
  access.lots(db, trip_id).flat_map(((lot_id, lot)) => {
    book = db.book(trip_id, lot_id)
    access.orders(db, user, trip_id, lot_id).map(visible => shown(db, lot, book, visible))
  })
}

fn shown(db: State, lot: Lot, book: Book, visible: VisibleOrder) -> ShownOrder {
  VisibleOrder { id, position, buyer_id, order } = visible
  ShownOrder {
    id,
    buyer: account.name_of(db, buyer_id),
    species: lot.species.name,
    placed_at: order.placed_at,
    terms: terms_of(order),
    is_cancelled: order.booking.status is :cancelled,
    cuts: order.cuts,
    shares: order.booking.grades.to_list().map(grade => GradeShare {
      grade: lot.species.grades[grade],
      cartons: book.shares[position][grade],
    }),
    could_add: if order.booking.status is :open { book.room_for(order.booking.grades) } else { 0 },
  }
}

pub fn terms_of(order: Order) -> Terms {
  Booking { cartons, grades: ticked, .. } = order.booking
  Terms { cartons, grades: ticked.to_list(), reference: order.reference }
}

export mutation place(
  user: User,
  edit db: State,
  edit tx: Tx,
  trip_id: Text,
  lot_id: Text,
  terms: Terms,
) -> OrderId {
  access.check_is_buyer(user)
  lot = access.lot_on_sale(db, trip_id, lot_id)
  order = Order { booking: booking_for(lot, terms), reference: terms.reference, placed_at: tx.now }
  id = OrderId { trip: trip_id, lot: lot_id, order: tx.new_id() }
  db.orders.insert(id.key(), Private(user.id, copy order))
  check_fits(db, id, order.booking)
  id
}

// The most that this order could be changed to, for each set of its species' grades.
export query room_to_change(user: User, db: State, id: OrderId) -> List<Int> {
  _ = access.own_order(db, user, id)
  lot = access.lot_on_sale(db, id.trip, id.lot)
  var others = db.bookings(id.trip, id.lot)
  own = access.orders(db, user, id.trip, id.lot).first_where(it => it.id == id)
    else panic("it was just found")
  _ = others.remove(own.position)
  Book(lot.frozen, others).room_by_set(lot.species.grades.size)
}

// The order keeps its place in the queue. If the new terms can't be filled, the old ones stand.
export mutation change(user: User, edit db: State, id: OrderId, terms: Edit<Terms>) -> Terms {
  var order = access.own_order(db, user, id)
  typed = terms.over(terms_of(order))
  order.booking = booking_for(access.lot_on_sale(db, id.trip, id.lot), typed)
  order.reference = typed.reference
  db.orders.put(id.key(), Private(user.id, copy order))
  check_fits(db, id, order.booking)
  terms_of(order)
}

export mutation cancel(user: User, edit db: State, seen: Seen<SeenOrder>) {
  id = seen.value.id
  var order = access.own_order(db, user, id)
  seen.check_unchanged(SeenOrder { id, terms: terms_of(order) })
  order.booking.status = :cancelled
  db.orders.put(id.key(), Private(user.id, order))
}

fn booking_for(lot: Lot, terms: Terms) -> Booking {
  ticked = GradeSet.of(terms.grades)
  if not lot.species.has_all(ticked) {
    fail calls.invalid("{lot.species.name} has no such grade.", field: "grades")
  }

  Booking { cartons: terms.cartons, grades: ticked }
}

// Call this once the booking has been saved. A refusal undoes the whole change.
fn check_fits(db: State, id: OrderId, booking: Booking) {
  claim succeeds == db.can_fill_orders(id.trip, id.lot)

  if not db.can_fill_orders(id.trip, id.lot) {
    too_many_by = -db.spares(id.trip, id.lot).room_for(booking.grades)
    fail too_many(booking.cartons - too_many_by)
  }
}

fn too_many(most: Int) -> calls.CallError {
  message: Text = if most == 0 {
    "There's nothing left in those grades. Tick more of them, or try after the next report."
  } else {
    "The most that you can get in those grades is now {most.with_commas()}. Order fewer, or tick more grades."
  }

  calls.invalid(message, field: "cartons")
}
