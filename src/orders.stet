// Buyers' orders. A buyer sees their own, and the office sees them all.
import calls
import server/backend { Tx, User }
import server/private_rows { Private }
import ../share/grades { Grade, GradeSet }
import ./access { VisibleOrder }
import ./account
import ./book { Book }
import ./order { Booking, Cartons, Order, Reference }
import ./state { Lot, State }

pub type Ticks = List<Grade> where not it.is_empty(), "Tick at least one grade."
pub data Terms { cartons: Cartons, grades: Ticks, reference: Reference = "" }

pub data ShownOrder {
  key id: Text,
  lot_id: Text,
  buyer: Text,
  placed_at: Moment,
  terms: Terms,
  share: List<Int>,  // The cartons that it gets of each of the species' grades, as things stand.
  could_add: Int,
}

// By species, and then in the order that they were placed.
export query list(user: User, db: State, trip_id: Text) -> List<ShownOrder> {
  var shown_orders = List<ShownOrder>()
  for (lot_id, lot) in access.lots(db, trip_id) {
    book = Book(lot.frozen, db.bookings(trip_id, lot_id))
    for VisibleOrder { id, position, buyer_id, order } in access.orders(db, user, trip_id, lot_id) {
      shown_orders.push(ShownOrder {
        id,
        lot_id,
        buyer: account.name_of(db, buyer_id),
        placed_at: order.placed_at,
        terms: terms_of(order),
        share: book.shares[position][..lot.species.grades.size].map(cartons => Int(cartons)),
        could_add: book.room_for(order.booking.grades),
      })
    }
  }

  shown_orders
}

fn terms_of(order: Order) -> Terms {
  Terms {
    cartons: order.booking.cartons,
    grades: order.booking.grades.to_list(),
    reference: order.reference,
  }
}

export mutation place(
  user: User,
  edit db: State,
  edit tx: Tx,
  trip_id: Text,
  lot_id: Text,
  terms: Terms,
) -> Text {
  access.check_is_buyer(user)
  lot = access.lot_on_sale(db, trip_id, lot_id)
  order = Order { booking: booking_for(lot, terms), reference: terms.reference, placed_at: tx.now }
  id = tx.new_id()
  db.orders.insert((trip_id, lot_id, id), Private(user.id, copy order))
  check_fits(db, trip_id, lot_id, order.booking)
  id
}

fn booking_for(lot: Lot, terms: Terms) -> Booking {
  if terms.grades.any(grade => grade >= lot.species.grades.size) {
    fail calls.invalid("{lot.species.name} has no such grade.", field: "grades")
  }

  Booking { cartons: terms.cartons, grades: GradeSet.of(terms.grades) }
}

// Call this once the booking has been saved. A refusal undoes the whole change.
fn check_fits(db: State, trip_id: Str, lot_id: Str, booking: Booking) {
  claim succeeds == db.can_fill_orders(trip_id, lot_id)

  if not db.can_fill_orders(trip_id, lot_id) {
    too_many_by = -db.spares(trip_id, lot_id).room_for(booking.grades)
    fail too_many(booking.cartons - too_many_by)
  }
}

fn too_many(most: Int) -> calls.CallError {
  message: Text = if most == 0 {
    "There's nothing left in those grades. Tick more of them, or try after the next report."
  } else {
    "The most that you can get in those grades is now {most.with_commas()}. Order fewer, or tick more grades."
  }

  calls.invalid(message, field: "cartons")
}
