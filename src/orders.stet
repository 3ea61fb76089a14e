// Buyers' orders. A buyer sees their own, and the office sees them all.
import calls { Edit, Seen }
import server/backend { Staff, Tx, User }
import server/private_rows { Private }
import ../share/grades { Grade, GradeSet, max_grades }
import ../share/money { Held, Kilos, Kroner, Prices, most_cost, no_prices, not_placed }
import ../share/refusals
import ./access { VisibleOrder, may_change }
import ./account
import ./book { Book }
import ./order { Booking, Cartons, Cut, Order, Reference, max_cancelled }
import ./roles { Role }
import ./spares { Demand, can_fill, is_room }
import ./state { Lot, State, cancelled_among }

pub type Ticks = List<Grade> where not it.is_empty(), "Tick at least one grade."
pub data Terms { cartons: Cartons, grades: Ticks, reference: Reference = "" }

pub type OrderId = state.OrderId

// An order as someone saw it when they chose to cancel or cut it.
pub data SeenOrder { id: OrderId, terms: Terms }

pub data GradeShare { grade: Text, cartons: Int }

pub data ShownOrder {
  id: OrderId,
  buyer_id: Text,
  buyer: Text,
  species: Text,
  placed_at: Moment,
  terms: Terms,
  prices: Prices,
  is_cancelled: Bool,
  cuts: List<Cut>,
  shares: List<GradeShare>,  // What it gets of each grade that's ticked, as things stand.
  amount: Kroner?,           // What those cost, if it has prices.
  could_add: Int,
}

// These are by species, and then in the order that they were placed.
export query mine(user: User, db: State, trip_id: Text) -> List<ShownOrder> {
  if access.is_office(user) { [] } else { visible_to(user, db, trip_id) }
}

export query for_office(staff: Staff, db: State, trip_id: Text) -> List<ShownOrder> {
  visible_to(User.of_staff(staff), db, trip_id)
}

fn visible_to(user: User, db: State, trip_id: Str) -> List<ShownOrder> {
  all_shown(db, access.visible_lots(db, user, trip_id))
}

fn all_shown(db: State, lots: [access.VisibleLot]) -> List<ShownOrder> {
  var found = List<ShownOrder>()
  for it in lots {
    for order in it.orders { found.push(shown(db, it.lot, it.book, order)) }
  }

  found
}

fn shown(db: State, lot: Lot, book: Book, visible: VisibleOrder) -> ShownOrder {
  VisibleOrder { id, position, buyer_id, order } = visible
  ShownOrder {
    id,
    buyer_id,
    buyer: account.name_of(db, buyer_id),
    species: lot.species.name,
    placed_at: order.placed_at,
    terms: terms_of(order),
    prices: order.prices,
    is_cancelled: order.booking.status is :cancelled,
    cuts: order.cuts,
    shares: order.booking.grades.to_list().map(grade => GradeShare {
      grade: lot.species.grades[grade],
      cartons: book.shares[position][grade],
    }),
    amount: order.amount(book.shares[position], lot.species.carton_kg),
    could_add: if order.booking.status is :open { book.room_for(order.booking.grades) } else { 0 },
  }
}

pub fn terms_of(order: Order) -> Terms {
  Booking { cartons, grades: ticked, .. } = order.booking
  Terms { cartons, grades: ticked.to_list(), reference: order.reference }
}

// `shown_prices` are those that the form said the order would take, and `shown_kg` is what it said
// a carton weighs.
export mutation place(
  user: User,
  edit db: State,
  edit tx: Tx,
  trip_id: Text,
  lot_id: Text,
  terms: Terms,
  shown_prices: Prices = no_prices,
  shown_kg: Kilos? = none,
) -> OrderId {
  spec with_earlier = (old db).asked_of(trip_id, lot_id) + [demand_of(terms)]
  claim succeeds
    == (user.role < Role.office.rank()
      and is_on_offer(old db, trip_id, lot_id, terms)
      and are_due(shown_prices, (old db).lots.row((trip_id, lot_id)), none, terms)
      and is_current(shown_kg, (old db).lots.row((trip_id, lot_id)))
      and can_fill((old db).held_in(trip_id, lot_id), with_earlier))
  claim if succeeds {
    result.trip == trip_id
      and result.lot == lot_id
      and db.order_at(result.key()) is some(saved)
      and has_terms(saved, terms)
      and saved.prices == shown_prices
      and has_most(saved, shown_kg, (old db).lots.row((trip_id, lot_id)))
      and saved.cuts.is_empty()
  }

  claim if succeeds { db.is_order_within_most(result.key()) }

  access.check_is_buyer(user)
  lot = access.lot_on_sale(db, trip_id, lot_id)
  Agreed { booking, prices, most_shown } = agree(lot, not_placed, terms, shown_prices, shown_kg)
  order = Order { booking, reference: terms.reference, placed_at: tx.now, prices, most_shown }
  proof state.own_most_is_enough(order, lot)
  id = OrderId { trip: trip_id, lot: lot_id, order: tx.new_id() }
  db.orders.insert(id.key(), Private(user.id, copy order))
  proof state.order_is_saved(old db, db, id.key())
  prove order.booking.demand() == demand_of(terms)
  prove (old db).asked_beside(id.key()) == (old db).asked_of(trip_id, lot_id)
  prove db.is_fillable(trip_id, lot_id) == can_fill((old db).held_in(trip_id, lot_id), with_earlier)
  check_fits(db, id, order.booking)
  id
}

// The trip is still on sale, and the species has each grade that's ticked.
spec fn is_on_offer(db: State, trip_id: Str, lot_id: Str, terms: Terms) -> Bool {
  (db.trips.row(trip_id) is some(trip) and trip.fixed_at is none)
    and (db.lots.row((trip_id, lot_id)) is some(lot)
      and every grade in terms.grades { grade < lot.species.grades.size })
}

// These are the prices that an order should hold once it's saved with `terms`. A new one has no
// `was`.
spec fn are_due(prices: Prices, lot: Lot?, was: Order?, terms: Terms) -> Bool {
  lot is some(listed) and every grade in 0..max_grades {
    prices[grade]
      == if not terms.grades.has(grade) {
        none
      } else if was is some(it)
          and terms.cartons <= it.booking.cartons
          and it.prices[grade] is not none {
            it.prices[grade]
          } else {
            listed.prices[grade]
          }
  }
}

// The form sent the weight that a carton has, or sent none and it has never been corrected.
spec fn is_current(shown_kg: Kilos?, lot: Lot?) -> Bool {
  lot is some(it)
    and if shown_kg is some(kg) { kg == it.species.carton_kg } else { it.first_kg is none }
}

// The order has the most that it could cost at the weight that its form showed.
spec fn has_most(order: Order, shown_kg: Kilos?, lot: Lot?) -> Bool {
  lot is some(it)
    and order.most_shown
      == most_cost(order.booking.cartons, shown_kg else it.first_weight(), order.prices)
}

spec fn has_terms(order: Order, terms: Terms) -> Bool {
  order.booking.status is :open
    and order.booking.demand() == demand_of(terms)
    and order.reference == terms.reference
}

spec fn demand_of(terms: Terms) -> Demand {
  Demand { cartons: terms.cartons, grades: GradeSet.of(terms.grades) }
}

// The most that this order could be changed to, for each set of its species' grades.
export query room_to_change(user: User, db: State, id: OrderId) -> List<Int> {
  claim succeeds == (may_change(db, user, id) and db.lots.row((id.trip, id.lot)) is not none)
  claim if succeeds {
    db.lots.row((id.trip, id.lot)) is some(lot) and result.size == 1 << lot.species.grades.size
  }

  claim if succeeds {
    every number, most in result {
      is_room(
        db.held_in(id.trip, id.lot),
        db.asked_beside(id.key()),
        GradeSet.numbered(number),
        most,
      )
    }
  }

  _ = access.own_order(db, user, id)
  lot = access.lot_on_sale(db, id.trip, id.lot)
  db.book_without(id.key()).room_by_set(lot.species.grades.size)
}

export mutation change(
  user: User,
  edit db: State,
  id: OrderId,
  terms: Edit<Terms>,
  shown_prices: Prices = no_prices,
  shown_kg: Kilos? = none,
) -> Terms {
  spec held = (old db).held_in(id.trip, id.lot)
  spec others = (old db).asked_beside(id.key())

  // `wanted` is what the buyer typed, if their form was up to date.
  claim if (old db).order_at(id.key()) is some(was) and terms.over(terms_of(was)) returns wanted {
    succeeds
      == (may_change(old db, user, id)
        and is_on_offer(old db, id.trip, id.lot, wanted)
        and are_due(shown_prices, (old db).lots.row((id.trip, id.lot)), was, wanted)
        and is_current(shown_kg, (old db).lots.row((id.trip, id.lot)))
        and can_fill(held, others + [demand_of(wanted)]))
  }

  claim if succeeds {
    (old db).order_at(id.key()) is some(was)
      and terms.over(terms_of(was)) returns wanted
      and db.order_at(id.key()) is some(saved)
      and has_terms(saved, wanted)
      and saved.prices == shown_prices
      and has_most(saved, shown_kg, (old db).lots.row((id.trip, id.lot)))
      and db.is_order_within_most(id.key())
  }

  order = access.own_order(db, user, id)
  revise(user, edit db, id, order, terms.over(terms_of(order)), shown_prices, shown_kg)
}

// The order keeps its place in the queue. If the new terms can't be filled, the old ones stand.
fn revise(
  user: User,
  edit db: State,
  id: OrderId,
  was: Order,
  terms: Terms,
  shown_prices: Prices,
  shown_kg: Kilos?,
) -> Terms {
  spec with_others = (old db).asked_beside(id.key()) + [demand_of(terms)]
  claim succeeds
    == (is_on_offer(old db, id.trip, id.lot, terms)
      and are_due(shown_prices, (old db).lots.row((id.trip, id.lot)), was, terms)
      and is_current(shown_kg, (old db).lots.row((id.trip, id.lot)))
      and can_fill((old db).held_in(id.trip, id.lot), with_others))
  claim if succeeds {
    db.order_at(id.key()) is some(saved)
      and has_terms(saved, terms)
      and saved.prices == shown_prices
      and has_most(saved, shown_kg, (old db).lots.row((id.trip, id.lot)))
      and saved.cuts == was.cuts
  }

  claim if succeeds { db.is_order_within_most(id.key()) }

  lot = access.lot_on_sale(db, id.trip, id.lot)
  held = Held { cartons: was.booking.cartons, prices: was.prices }
  Agreed { booking, prices, most_shown } = agree(lot, held, terms, shown_prices, shown_kg)
  order = Order { ..was, booking, reference: terms.reference, prices, most_shown }
  proof state.own_most_is_enough(order, lot)
  db.orders.put(id.key(), Private(user.id, copy order))
  proof state.order_is_saved(old db, db, id.key())
  check_fits(db, id, order.booking)
  terms_of(order)
}

export mutation cancel(user: User, edit db: State, seen: Seen<SeenOrder>) {
  spec key = seen.value.id.key()
  claim if succeeds {
    (old db).order_at(key) is some(was)
      and db.order_at(key) is some(now)
      and now.booking.cartons == was.booking.cartons
      and now.booking.grades == was.booking.grades
      and now.booking.status is :cancelled
      and now.cuts == was.cuts
      and now.prices == was.prices
      and now.most_shown == was.most_shown
      and cancelled_among(db.rows_of(key.0, key.1), user.id) <= max_cancelled
  }

  id = seen.value.id
  var order = access.own_order(db, user, id)
  seen.check_unchanged(SeenOrder { id, terms: terms_of(order) })
  order.booking.status = :cancelled
  db.orders.put(id.key(), Private(user.id, order))
  if db.count_cancelled(id.trip, id.lot, user.id) > max_cancelled {
    fail calls.invalid(
      "You already have {max_cancelled} cancelled orders for this species. Change this one, or ask the office to cancel it."
    )
  }
}

// The parts of an order that are settled afresh each time that its buyer saves it.
data Agreed { booking: Booking, prices: Prices, most_shown: Kroner? }

// It's refused unless the form showed the weight and the prices that the order would take.
fn agree(lot: Lot, held: Held, terms: Terms, shown_prices: Prices, shown_kg: Kilos?) -> Agreed {
  booking = booking_for(lot, terms)
  check_weight(lot, shown_kg)
  prices = held.prices_on_saving(booking.cartons, booking.grades, lot.prices)
  if prices != shown_prices { fail refusals.changed_price() }
  Agreed { booking, prices, most_shown: most_cost(terms.cartons, lot.species.carton_kg, prices) }
}

fn booking_for(lot: Lot, terms: Terms) -> Booking {
  ticked = GradeSet.of(terms.grades)
  if not lot.species.has_all(ticked) {
    fail calls.invalid("{lot.species.name} has no such grade.", field: "grades")
  }

  Booking { cartons: terms.cartons, grades: ticked }
}

// A tab that was opened before weights could be corrected sends none, so it's only known to have
// shown the right one if there has never been another.
fn check_weight(lot: Lot, shown_kg: Kilos?) {
  if shown_kg is some(kg) {
    if kg != lot.species.carton_kg { fail refusals.changed_weight() }
  } else if lot.first_kg is not none {
    fail calls.invalid("This page is out of date, so this wasn't saved. Reload it, and try again.")
  }
}

// Call this once the booking has been saved. A refusal undoes the whole change.
fn check_fits(db: State, id: OrderId, booking: Booking) {
  claim succeeds == db.is_fillable(id.trip, id.lot)

  if not db.can_fill_orders(id.trip, id.lot) {
    too_many_by = -db.spares(id.trip, id.lot).room_for(booking.grades)
    fail too_many(booking.cartons - too_many_by)
  }
}

fn too_many(most: Int) -> calls.CallError {
  message: Text = if most == 0 {
    "There's nothing left in those grades. Tick more of them, or try after the next report."
  } else {
    "The most that you can get in those grades is now {most.with_commas()}. Order fewer, or tick more grades."
  }

  calls.invalid(message, field: "cartons")
}
