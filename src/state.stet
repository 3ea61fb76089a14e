// What the server saves. Rows are held in memory, and each change is synced to a log on disk before
// the reply is sent.
part fixing
part lemmas
part meanings
part rules

import time
import server/members
import server/private_rows { Private }
import server/saved_state
import server/store
import ../share/grades { GradeSet, max_grades }
import ../share/money { Kilos, Prices, most_cost, no_prices }
import ./allocation { fills, given, is_allocation }
import ./book { Book }
import ./order { Booking, Cartons, Cut, Order, max_cancelled }
import ./roles { Role }
import ./spares { ByGrade, Demand, Spares, can_be_filled, can_fill, spare }

// A form shows the message that follows each `where`.
pub type UserName = Text
  where not it.is_blank() and it.char_count() <= 100, "Enter a name of up to 100 characters."

pub type Name = Text
  where not it.is_blank() and it.char_count() <= 60, "Enter a name of up to 60 characters."

pub data TripDetails { vessel: Name, port: Name, expected_on: time.Date }

// One voyage. It's on sale until the office fixes its allocation, at landing.
pub data Trip { details: TripDetails, fixed_at: Moment? = none }

pub type CartonWeight = Kilos where 0.1 <= it <= 1000.0, "Enter a weight from 0.1 to 1,000 kg."
pub type GradeName = Text where not it.is_blank() and it.char_count() <= 24

// The biggest grade comes first.
pub data Species { name: Name, carton_kg: CartonWeight, grades: List<GradeName> }
  where 1 <= grades.size <= max_grades

pub fn Species.has_all(self, ticked: GradeSet) -> Bool {
  claim result == every grade in @grades.size..max_grades { not ticked.has(grade) }

  ticked.from(@grades.size).bits == 0
}

// All of one species on one trip. `frozen` is what the latest report gave, and `prices` are what an
// order would take now.
pub data Lot {
  species: Species,
  frozen: ByGrade = [0; max_grades],
  prices: Prices = no_prices,
  first_kg: CartonWeight? = none,  // What a carton weighed at first, if that has been corrected.
}

pub fn Lot.first_weight(self) -> CartonWeight { @first_kg else @species.carton_kg }

// Whether the order could cost more than its buyer was shown. It goes by the dearest grade, and not
// by the grades that the order has now, since other people's changes can move it there.
fn Lot.could_exceed_most(self, order: Order) -> Bool {
  claim result == not is_within_most(order, @species.carton_kg, @first_weight())

  if order.booking.status is :cancelled { return false }
  most = most_cost(order.booking.cartons, @species.carton_kg, order.prices) else return false

  // With no record, all that's known is that its buyer was shown the first weight.
  shown = order.most_shown else return @species.carton_kg > @first_weight()
  most > shown
}

pub type Remark = Text where it.char_count() <= 300, "Keep that to 300 characters."

// `added` is below zero if the report lowers a count.
pub data ReportLine { species: Name, grade: GradeName, added: Int }

// `total` is of all the cartons in the hold.
pub data Report {
  day: time.Date,
  note: Remark,
  author_id: Text,
  total: Int,
  changes: List<ReportLine>,
}

pub data OrderId { trip: Text, lot: Text, order: Text }

pub type OrderKey = (Text, Text, Text)
pub type OrderRow = (OrderKey, Private<Order>)

pub fn OrderId.key(self) -> OrderKey { (@trip, @lot, @order) }

pub type State {
  // By user id. Email addresses aren't in the State, so no query that reads it can give one away.
  pub names: store.Table<Text, UserName> = store.Table(),
  pub trips: store.Table<Text, Trip> = store.Table(),  // by id, so the oldest comes first
  pub lots: store.Table<(Text, Text), Lot> = store.Table(),  // by trip and id
  pub reports: store.Table<(Text, Text), Report> = store.Table(),  // by trip and id

  // By trip, lot and id, so a lot's orders are in the order that they were placed. Each is owned by
  // its buyer.
  pub orders: store.Table<(Text, Text, Text), Private<Order>> = store.Table(),
}

pub State is store.Tables

pub const database = saved_state.Database<State>.new()

// Users sign in with an email address that they've shown is theirs. Their session is in a cookie.
pub const store_options: saved_state.Options = saved_state.Options {
  members: members.Options {
    token_transport: :cookie,
    names: :confirmed_emails,
    // So that an admin who leaves can be removed by another. Any admin can then demote or disable
    // the rest.
    top_role: Role.admin.rank(),
  },
}

pub fn State.is_fixed(self, trip_id: Str) -> Bool {
  claim result == (@trips.row(trip_id) is some(trip) and trip.fixed_at is not none)

  @trips.get(trip_id)?.fixed_at is not none
}

// ## What anyone may know of a lot's orders

// The earliest comes first. Every list of a lot's orders is made from this one, so their positions
// agree.
pub fn State.order_rows(self, trip_id: Str, lot_id: Str) -> List<OrderRow> {
  claim identical(result, @rows_of(trip_id, lot_id))

  rows = @orders.all().under((trip_id, lot_id)).to_list()
  spec wanted = @rows_of(trip_id, lot_id)
  prove every row in rows { @orders.entries().has(row) }
  prove every row in rows { wanted.has(row) }
  prove every row in wanted { rows.map(it => it.0).has(row.0) }
  prove every row in wanted { rows.has(row) }
  proof same_members_sorted(rows, wanted, (a, b) => a.0 < b.0)
  rows
}

pub fn State.bookings(self, trip_id: Str, lot_id: Str) -> List<Booking> {
  claim identical(result, @bookings_of(trip_id, lot_id))

  @order_rows(trip_id, lot_id).map(((_, row)) => inside(row).booking)
}

fn State.demands(self, trip_id: Str, lot_id: Str) -> List<Demand> {
  claim result == @asked_of(trip_id, lot_id)

  @bookings(trip_id, lot_id).map(booking => booking.demand())
}

fn State.frozen(self, trip_id: Str, lot_id: Str) -> ByGrade {
  claim result == @held_in(trip_id, lot_id)

  @lots.get((trip_id, lot_id))?.frozen else [0; max_grades]
}

pub fn State.book(self, trip_id: Str, lot_id: Str) -> Book {
  claim result.is_of(@held_in(trip_id, lot_id), @asked_of(trip_id, lot_id))

  Book(@frozen(trip_id, lot_id), @bookings(trip_id, lot_id))
}

// The Book of an order's lot, as if that order hadn't been placed.
pub fn State.book_without(self, key: OrderKey) -> Book {
  claim result.is_of(@held_in(key.0, key.1), @asked_beside(key))

  Book(@frozen(key.0, key.1), @other_bookings(key))
}

fn State.other_bookings(self, key: OrderKey) -> List<Booking> {
  claim identical(result, @bookings_beside(key))

  @order_rows(key.0, key.1)
    .filter(((other, _)) => other != key)
    .map(((_, row)) => inside(row).booking)
}

pub fn State.spares(self, trip_id: Str, lot_id: Str) -> Spares {
  @spares_from(@frozen(trip_id, lot_id), trip_id, lot_id)
}

// What a lot's orders would leave, if it held these cartons.
pub fn State.spares_from(self, frozen: ByGrade, trip_id: Str, lot_id: Str) -> Spares {
  Spares(frozen, @demands(trip_id, lot_id))
}

pub fn State.can_fill_orders(self, trip_id: Str, lot_id: Str) -> Bool {
  claim result == @is_fillable(trip_id, lot_id)

  can_be_filled(@frozen(trip_id, lot_id), @demands(trip_id, lot_id))
}

pub fn State.count_cancelled(self, trip_id: Str, lot_id: Str, buyer_id: Str) -> Int {
  claim result == cancelled_among(@rows_of(trip_id, lot_id), buyer_id)

  @order_rows(trip_id, lot_id).count(((_, row)) => row.owner == buyer_id and is_cancelled(row))
}

// Those of a lot's orders that could cost more than their buyers were shown, if it were `lot`. The
// earliest comes first.
pub fn State.rows_exceeding_most(self, trip_id: Str, lot_id: Str, lot: Lot) -> List<OrderRow> {
  claim result.is_empty()
    == @are_within_most(trip_id, lot_id, lot.species.carton_kg, lot.first_weight())

  @order_rows(trip_id, lot_id).filter(((_, row)) => lot.could_exceed_most(inside(row)))
}

fn is_cancelled(row: Private<Order>) -> Bool { inside(row).booking.status is :cancelled }

// This opens anyone's order, so it has to stay private to this module.
fn inside(row: Private<Order>) -> read Order {
  row.read(private_rows.read_as(row.owner)) else panic("an owner can read their row")
}
