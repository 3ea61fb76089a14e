// These tests break each rule in `State.rules` on purpose. The mutations never do, so nothing else
// would notice if a rule were weakened or removed.

// Returns whether the rules let `user_id` make this edit, starting from a State in which one trip
// is at sea.
// It has ten cartons each of large and small cod, and Ann has ordered eight large.
fn is_allowed(user_id: Str, role: Int = 0, make_edit: fn(edit State)) -> Bool {
  var before = State {}
  before.trips.insert("trip", sample_trip())
  before.lots.insert(("trip", "cod"), cod(["Large", "Small"]))
  before.orders.insert(anns, order_of("ann", 8, [0]))
  var after = copy before, tx = saved_state.fake_tx(user_id, Moment.epoch(), role)
  make_edit(edit after)
  saved_state.run_rules(before, after, edit tx)
  tx.broken_rule is none  // It's an Error, whose text() is the rule's message, or else its name.
}

test "only the office can set someone else's name" {
  expect is_allowed("ann", current => current.names.put("ann", "Ann"))
  expect not is_allowed("bo", current => current.names.put("ann", "Ann"))
  expect is_allowed("bo", Role.office.rank(), current => current.names.put("ann", "Ann"))
}

fn sample_trip() -> Trip {
  expected_on = time.Date { year: 2027, month: 3, day: 12 }
  Trip { details: TripDetails { vessel: "Havbris", port: "Tromsø", expected_on } }
}

fn cod(grades: List<GradeName>) -> Lot {
  Lot {
    species: Species { name: "Cod", carton_kg: 25.0, grades },
    frozen: [10, 10, 0, 0, 0, 0, 0, 0],
  }
}

test "only the office can change a trip or its hold" {
  expect is_allowed("kari", Role.office.rank(), db => db.trips.put("another", sample_trip()))
  expect not is_allowed("ann", db => db.trips.put("another", sample_trip()))
  expect not is_allowed("ann", db => db.trips.remove("trip"))
  expect not is_allowed("ann", db => db.lots.put(("trip", "more"), cod(["Any"])))
}

test "a grade never changes its meaning" {
  swapped = cod(["Small", "Large"])
  expect not is_allowed("kari", Role.office.rank(), db => db.lots.put(("trip", "cod"), swapped))
}

const anns: (Text, Text, Text) = ("trip", "cod", "1")
const next: (Text, Text, Text) = ("trip", "cod", "2")

fn order_of(buyer_id: Str, cartons: order.Cartons, ticks: [grades.Grade]) -> Private<Order> {
  booking = Booking { cartons, grades: grades.GradeSet.of(ticks) }
  Private(buyer_id, Order { booking, reference: "", placed_at: Moment.epoch() })
}

test "only a buyer can order, and only in their own name" {
  expect is_allowed("bo", db => db.orders.put(next, order_of("bo", 1, [0])))
  expect not is_allowed("bo", db => db.orders.put(next, order_of("ann", 1, [0])))
  expect not is_allowed("kari", Role.office.rank(), db => db.orders.put(next, order_of("kari", 1, [
    0,
  ])))
}

test "no buyer can change another's order" {
  expect is_allowed("ann", db => db.orders.put(anns, order_of("ann", 7, [0])))
  expect not is_allowed("bo", db => db.orders.put(anns, order_of(each("ann", "bo"), 7, [0])))
  expect not is_allowed("bo", db => db.orders.put(anns, order_of("ann", 8, [0, 1])))
  expect not is_allowed(each("ann", "bo"), db => db.orders.remove(anns))
}

// Ann's order as the office might leave it, with a cut that gives a reason.
fn cut_order(cartons: order.Cartons, ticks: [grades.Grade]) -> Private<Order> {
  cut = order.Cut { was: 8, now: cartons, reason: "A recount.", at: Moment.epoch() }
  Private("ann", Order { ..inside(order_of("ann", cartons, ticks)), cuts: [cut] })
}

test "the office can only lower an order, and has to say why" {
  office = Role.office.rank()
  expect is_allowed("kari", office, db => db.orders.put(anns, cut_order(7, [0])))
  expect not is_allowed("bo", db => db.orders.put(anns, cut_order(7, [0])))
  expect not is_allowed("kari", office, db => db.orders.put(anns, order_of("ann", 7, [0])))
  expect not is_allowed("kari", office, db => db.orders.put(anns, cut_order(9, [0])))
  expect not is_allowed("kari", office, db => db.orders.put(anns, cut_order(7, [0, 1])))
}

test "the hold is never oversold" {
  expect is_allowed("bo", db => db.orders.put(next, order_of("bo", 12, [0, 1])))
  expect not is_allowed("bo", db => db.orders.put(next, order_of("bo", 13, [0, 1])))
  expect not is_allowed("bo", db => db.orders.put(next, order_of("bo", 3, [0])))
  expect not is_allowed("ann", db => db.orders.put(anns, order_of("ann", 11, [0])))
  expect not is_allowed("ann", db => db.orders.put(anns, order_of("ann", 8, [2])))
  expect not is_allowed("kari", Role.office.rank(), db => db.lots.remove(("trip", "cod")))

  fewer = Lot { ..cod(["Large", "Small"]), frozen: [7, 99, 0, 0, 0, 0, 0, 0] }
  expect not is_allowed("kari", Role.office.rank(), db => db.lots.put(("trip", "cod"), fewer))
}
