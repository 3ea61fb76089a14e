// These tests break each rule in `State.rules` on purpose. The mutations never do, so nothing else
// would notice if a rule were weakened or removed.

// One trip is at sea. It has ten cartons each of large and small cod, and Ann has ordered eight
// large.
fn at_sea() -> State {
  var db = State {}
  db.trips.insert("trip", sample_trip())
  db.lots.insert(("trip", "cod"), cod(["Large", "Small"]))
  db.orders.insert(anns, order_of("ann", 8, [0]))
  db
}

// Returns whether the rules let `user_id` make this edit.
fn is_allowed(
  user_id: Str,
  role: Int = 0,
  before: State = at_sea(),
  make_edit: fn(edit State),
) -> Bool {
  var after = copy before, tx = saved_state.fake_tx(user_id, Moment.epoch(), role)
  make_edit(edit after)
  saved_state.run_rules(before, after, edit tx)
  tx.broken_rule is none  // It's an Error, whose text() is the rule's message, or else its name.
}

test "only the office can set someone else's name" {
  expect is_allowed("ann", current => current.names.put("ann", "Ann"))
  expect not is_allowed("bo", current => current.names.put("ann", "Ann"))
  expect is_allowed("bo", Role.office.rank(), current => current.names.put("ann", "Ann"))
}

fn sample_trip() -> Trip {
  expected_on = time.Date { year: 2027, month: 3, day: 12 }
  Trip { details: TripDetails { vessel: "Havbris", port: "Tromsø", expected_on } }
}

fn cod(grades: List<GradeName>) -> Lot {
  Lot {
    species: Species { name: "Cod", carton_kg: 25.0, grades },
    frozen: [10, 10, 0, 0, 0, 0, 0, 0],
  }
}

test "only the office can change a trip or its hold" {
  expect is_allowed("kari", Role.office.rank(), db => db.trips.put("another", sample_trip()))
  expect not is_allowed("ann", db => db.trips.put("another", sample_trip()))
  expect not is_allowed("ann", db => db.trips.remove("trip"))
  expect not is_allowed("ann", db => db.lots.put(("trip", "more"), cod(["Any"])))
}

test "a grade never changes its meaning" {
  swapped = cod(["Small", "Large"])
  expect not is_allowed("kari", Role.office.rank(), db => db.lots.put(("trip", "cod"), swapped))
}

fn weigh_cod(edit db: State, kg: CartonWeight) {
  _ = db.lots.update(("trip", "cod"), lot => {
    lot.first_kg = lot.first_weight()
    lot.species.carton_kg = kg
  })
}

test "only the office can change a carton's weight, and nobody a species' name or first weight" {
  office = Role.office.rank()
  expect is_allowed("kari", office, db => weigh_cod(edit db, 27.5))
  expect not is_allowed("ann", db => weigh_cod(edit db, 22.5))
  expect not is_allowed("kari", office, db => {
    _ = db.lots.update(("trip", "cod"), lot => { lot.species.name = "Ling" })
  })

  expect not is_allowed("kari", office, db => {
    _ = db.lots.update(("trip", "cod"), lot => { lot.species.carton_kg = 22.5 })
  })
}

fn price_cod(edit db: State, large: money.Price?, small: money.Price?) {
  lot = Lot { ..cod(["Large", "Small"]), prices: two_prices(large, small) }
  db.lots.put(("trip", "cod"), lot)
}

fn two_prices(large: money.Price?, small: money.Price?) -> Prices {
  [large, small, none, none, none, none, none, none]
}

test "a species' prices are set together by the office, and never removed" {
  office = Role.office.rank()
  expect is_allowed("kari", office, db => price_cod(edit db, 60.00, 40.00))
  expect not is_allowed("ann", db => price_cod(edit db, 60.00, 40.00))
  expect not is_allowed("kari", office, db => price_cod(edit db, 60.00, none))

  var priced = at_sea()
  price_cod(edit priced, 60.00, 40.00)
  expect is_allowed("kari", office, priced, db => price_cod(edit db, 64.00, 40.00))
  expect not is_allowed("kari", office, priced, db => price_cod(edit db, none, none))
}

test "an order is for grades that its lot has, and neither the lot nor its trip can go" {
  expect not is_allowed("bo", db => db.orders.put(next, order_of("bo", 1, [0, 2])))
  expect not is_allowed("ann", db => db.orders.put(anns, order_of("ann", 8, [0, 7])))

  // A cancelled order asks for no cartons, but it still names its grades.
  var cancelled = at_sea()
  edit_order(edit cancelled, anns, it => { it.booking.status = :cancelled })
  office = Role.office.rank()
  expect not is_allowed("kari", office, cancelled, db => db.lots.remove(("trip", "cod")))
  expect not is_allowed("kari", office, db => db.trips.remove("trip"))
  expect not is_allowed("kari", office, db => db.lots.put(("no trip", "cod"), cod(["Any"])))
}

const anns: (Text, Text, Text) = ("trip", "cod", "1")
const next: (Text, Text, Text) = ("trip", "cod", "2")

fn order_of(buyer_id: Str, cartons: Cartons, ticks: [grades.Grade]) -> Private<Order> {
  booking = Booking { cartons, grades: grades.GradeSet.of(ticks) }
  Private(buyer_id, Order { booking, reference: "", placed_at: Moment.epoch() })
}

test "only a buyer can order, and only in their own name" {
  expect is_allowed("bo", db => db.orders.put(next, order_of("bo", 1, [0])))
  expect not is_allowed("bo", db => db.orders.put(next, order_of("ann", 1, [0])))
  expect not is_allowed("kari", Role.office.rank(), db => db.orders.put(next, order_of("kari", 1, [
    0,
  ])))
}

test "no buyer can change another's order" {
  expect is_allowed("ann", db => db.orders.put(anns, order_of("ann", 7, [0])))
  expect not is_allowed("bo", db => db.orders.put(anns, order_of(each("ann", "bo"), 7, [0])))
  expect not is_allowed("bo", db => db.orders.put(anns, order_of("ann", 8, [0, 1])))
  expect not is_allowed(each("ann", "bo"), db => db.orders.remove(anns))
}

fn edit_order(edit db: State, key: (Text, Text, Text), make_edit: fn(edit Order)) {
  row = db.orders.get(key) else panic("no such order")
  var edited: Order = copy inside(row)
  make_edit(edit edited)
  db.orders.put(key, Private(row.owner, edited))
}

fn cut_from(was: Int, now: Int) -> Cut {
  Cut { was, now, reason: "A recount.", at: Moment.epoch() }
}

// Ann's order as the office might leave it, with a cut that gives a reason.
fn cut_order(cartons: Cartons, ticks: [grades.Grade]) -> Private<Order> {
  Private("ann", Order { ..inside(order_of("ann", cartons, ticks)), cuts: [cut_from(8, cartons)] })
}

test "the office can only lower an order, and has to say why" {
  office = Role.office.rank()
  expect is_allowed("kari", office, db => db.orders.put(anns, cut_order(7, [0])))
  expect not is_allowed("bo", db => db.orders.put(anns, cut_order(7, [0])))
  expect not is_allowed("kari", office, db => db.orders.put(anns, order_of("ann", 7, [0])))
  expect not is_allowed("kari", office, db => db.orders.put(anns, cut_order(9, [0])))
  expect not is_allowed("kari", office, db => db.orders.put(anns, cut_order(7, [0, 1])))
}

test "a buyer who has joined the office can't raise their old order" {
  raised = order_of("ann", 9, [0])
  expect is_allowed("ann", db => db.orders.put(anns, raised))
  expect not is_allowed("ann", Role.office.rank(), db => db.orders.put(anns, raised))
}

// Whether the rules allow this edit of Ann's order, once the office has cut it from 8 cartons to 7.
fn may_edit_cut_order(user_id: Str, make_edit: fn(edit Order)) -> Bool {
  var before = at_sea()
  before.orders.put(anns, cut_order(7, [0]))
  role = if user_id == "kari" { Role.office } else { Role.buyer }
  is_allowed(user_id, role.rank(), before, db => edit_order(edit db, anns, make_edit))
}

fn cut_to_six(edit edited: Order) {
  edited.booking.cartons = 6
  edited.cuts.push(cut_from(7, 6))
}

fn cut_to_none(edit edited: Order) {
  edited.booking.status = :cancelled
  edited.cuts.push(cut_from(7, 0))
}

test "a cut changes nothing else about an order" {
  expect may_edit_cut_order("kari", it => cut_to_six(edit it))
  expect may_edit_cut_order("kari", it => cut_to_none(edit it))
  expect not may_edit_cut_order("kari", it => { it.reference = "PO 9" })
  expect not may_edit_cut_order("kari", it => {
    cut_to_six(edit it)
    it.reference = "PO 9"
  })

  expect not may_edit_cut_order("kari", it => {
    cut_to_six(edit it)
    it.placed_at += 1h
  })

  expect not may_edit_cut_order("kari", it => {
    cut_to_none(edit it)
    it.booking.cartons = 1
  })
}

test "a cut says truly what it did" {
  expect not may_edit_cut_order("kari", it => it.cuts.push(cut_from(7, 7)))
  expect not may_edit_cut_order("kari", it => {
    cut_to_six(edit it)
    it.cuts[1].was = 8
  })

  expect not may_edit_cut_order("kari", it => {
    cut_to_six(edit it)
    it.cuts[1].now = 5
  })
}

test "nobody can erase or reword a cut, and a buyer can't make one up" {
  expect may_edit_cut_order("ann", it => { it.reference = "PO 9" })
  expect not may_edit_cut_order(each("ann", "kari"), it => it.cuts.clear())
  expect not may_edit_cut_order(each("ann", "kari"), it => { it.cuts[0].reason = "She asked." })
  expect not may_edit_cut_order("kari", it => {
    cut_to_six(edit it)
    it.cuts[0].reason = "None."
  })

  expect not may_edit_cut_order("ann", it => cut_to_six(edit it))
  expect not is_allowed("ann", db => db.orders.put(next, cut_order(1, [0])))
}

fn priced_order(buyer_id: Str, cartons: Cartons, large: money.Price?) -> Private<Order> {
  unpriced = order_of(buyer_id, cartons, [0])
  Private(buyer_id, Order { ..inside(unpriced), prices: two_prices(large, none) })
}

// Ann holds Large at 60.00, and it has since gone to 64.00.
fn repriced() -> State {
  var db = at_sea()
  price_cod(edit db, 64.00, 40.00)
  db.orders.put(anns, priced_order("ann", 8, 60.00))
  db
}

test "an order takes the current prices, unless it may keep its own" {
  price: money.Price? = each(none, 1.00, 60.00, 64.00)
  (is_held, is_current) = (price == 60.00, price == 64.00)
  expect is_allowed("bo", 0, repriced(), db => db.orders.put(next, priced_order("bo", 1, price)))
    == is_current
  expect is_allowed("ann", 0, repriced(), db => db.orders.put(anns, priced_order("ann", 9, price)))
    == is_current
  expect is_allowed("ann", 0, repriced(), db => db.orders.put(anns, priced_order("ann", 7, price)))
    == (is_held or is_current)

  // Nor can she reserve a price for a grade that she hasn't ticked.
  expect not is_allowed("ann", 0, repriced(), db => edit_order(edit db, anns, it => {
    it.prices[1] = 40.00
  }))
}

test "nobody else can change an order's prices, even with a cut or a landing" {
  (office, price) = (Role.office.rank(), each(none, some(money.Price(60)), some(money.Price(64))))
  expect (price == 60.00) == is_allowed("kari", office, repriced(), db => {
    db.orders.put(anns, cut_order(7, [0]))
    edit_order(edit db, anns, it => { it.prices[0] = price })
  })

  expect (price == 60.00) == is_allowed("kari", office, repriced(), db => {
    db.orders.put(anns, priced_order("ann", 8, price))
    fix_order(edit db, anns, 8, 0)
    fix_trip(edit db)
  })

  expect not is_allowed(
    "bo",
    0,
    repriced(),
    db => db.orders.put(anns, priced_order("ann", 8, 64.00)),
  )
}

fn show_most(edit db: State, most: money.Kroner) {
  edit_order(edit db, anns, it => { it.most_shown = most })
}

test "no order can cost more than the most that's saved with it, and only its buyer changes that" {
  // Eight cartons of 25 kg at 60.00 cost 12,000.00.
  most = each(money.Kroner(11_999.99), money.Kroner(12_000))
  expect is_allowed("ann", 0, repriced(), db => show_most(edit db, most)) == (most == 12_000.00)
  expect not is_allowed("kari", Role.office.rank(), repriced(), db => show_most(edit db, most))
}

test "nor can a heavier carton take it past that, or past the first weight if it has no record" {
  (kg, office) =
    (each(CartonWeight(22.5), CartonWeight(25), CartonWeight(25.1)), Role.office.rank())
  var before = repriced()
  if each(false, true) { show_most(edit before, 12_000.00) }
  weigh_cod(edit before, 20.0)
  expect is_allowed("kari", office, before, db => weigh_cod(edit db, kg)) == (kg <= 25.0)
}

test "the test at a start finds an order that could cost more than its most" {
  kg = each(CartonWeight(25), CartonWeight(25.1))
  var saved = repriced()
  if each(false, true) { show_most(edit saved, 12_000.00) }
  weigh_cod(edit saved, kg)
  expect saved.all_stay_within_most() == (kg == 25.0)
}

test "a cancelled order stays as it was" {
  var before = at_sea()
  edit_order(edit before, anns, it => { it.booking.status = :cancelled })
  expect not is_allowed("ann", 0, before, db => db.orders.put(anns, order_of("ann", 8, [0])))
  expect not is_allowed("ann", 0, before, db => edit_order(edit db, anns, it => {
    it.booking.cartons = 1
  }))

  expect not is_allowed("kari", Role.office.rank(), before, db => {
    fix_order(edit db, anns, 8, 0)
    fix_trip(edit db)
  })
}

fn cancelled_order(buyer_id: Str) -> Private<Order> {
  var cancelled: Order = copy inside(order_of(buyer_id, 1, [0]))
  cancelled.booking.status = :cancelled
  Private(buyer_id, cancelled)
}

test "a buyer can't pile up cancelled orders, by cancelling or by adding them" {
  for (earlier, is_few) in [(99, true), (100, false)] {
    var before = at_sea()
    for i in 0..earlier {
      before.orders.insert(("trip", "cod", "old {i}"), cancelled_order("ann"))
    }

    expect is_few == is_allowed("ann", 0, before, db => db.orders.put(anns, cancelled_order("ann")))
    expect is_few == is_allowed("ann", 0, before, db => db.orders.put(next, cancelled_order("ann")))
    expect is_allowed("bo", 0, before, db => db.orders.put(next, cancelled_order("bo")))
  }
}

test "the hold is never oversold" {
  expect is_allowed("bo", db => db.orders.put(next, order_of("bo", 12, [0, 1])))
  expect not is_allowed("bo", db => db.orders.put(next, order_of("bo", 13, [0, 1])))
  expect not is_allowed("bo", db => db.orders.put(next, order_of("bo", 3, [0])))
  expect not is_allowed("ann", db => db.orders.put(anns, order_of("ann", 11, [0])))
  expect not is_allowed("ann", db => db.orders.put(anns, order_of("ann", 8, [2])))
  expect not is_allowed("kari", Role.office.rank(), db => db.lots.remove(("trip", "cod")))

  fewer = Lot { ..cod(["Large", "Small"]), frozen: [7, 99, 0, 0, 0, 0, 0, 0] }
  expect not is_allowed("kari", Role.office.rank(), db => db.lots.put(("trip", "cod"), fewer))
}

test "the test at a start finds an oversold lot, and counts each trip's orders apart" {
  for (cartons, is_fillable) in [(2, true), (3, false)] {
    var saved = at_sea()
    saved.lots.insert(("other trip", "cod"), cod(["Large", "Small"]))
    saved.orders.insert(("other trip", "cod", "1"), order_of("bo", 10, [0]))
    saved.orders.insert(next, order_of("bo", cartons, [0]))
    expect saved.can_fill_every_lot() == is_fillable
  }
}

// A release tests its invariants on the saved rows as if one change had added them all, and serves
// nobody until that's over. Work that grew with the square of the orders would time these tests
// out.
const many_orders = 10_000

fn full_cod() -> Lot {
  Lot { ..cod(["Large"]), frozen: [many_orders, 0, 0, 0, 0, 0, 0, 0] }
}

test "a lot with very many orders is tested promptly at a start" {
  var before = at_sea()
  before.orders.remove(anns)
  before.lots.put(("trip", "cod"), full_cod())
  for (count, is_fillable) in [(many_orders, true), (many_orders + 1, false)] {
    expect is_fillable == is_allowed("bo", 0, before, db => {
      for i in 0..count {
        db.orders.insert(("trip", "cod", "{i}"), order_of("bo", 1, [0]))
      }
    })
  }
}

// Every third order is cancelled.
fn many_rows(trip_count: Int, lot_count: Int, has_landed: Bool) -> State {
  var db = State {}
  for i in 0..many_orders {
    trip: Text = "{i % trip_count}"
    lot: Text = "{i % lot_count}"
    db.trips.put(trip, Trip {
      ..sample_trip(),
      fixed_at: if has_landed { Moment.epoch() } else { none },
    })

    db.lots.put((trip, lot), full_cod())
    db.orders.insert(
      (trip, lot, "{i}"),
      if i % 3 == 0 { cancelled_order("ann") } else { order_of("bo", 1, [0]) },
    )
    if has_landed and i % 3 != 0 { fix_order(edit db, (trip, lot, "{i}"), 1, 0) }
  }

  db
}

test "so are as many orders of every kind, however they're spread over trips and lots" {
  (trip_count, lot_count) = each((1, 1), (1, 500), (500, 1))
  saved = many_rows(trip_count, lot_count, each(false, true))

  // What's tested is the time. A start skips `rules`, by which nobody could add all of these.
  expect not is_allowed("kari", Role.office.rank(), State {}, db => { db = copy saved })
}

fn fix_trip(edit db: State) {
  db.trips.put("trip", Trip { ..sample_trip(), fixed_at: Moment.epoch() })
}

fn fix_order(edit db: State, key: (Text, Text, Text), large: Size, small: Size) {
  edit_order(edit db, key, it => { it.booking.status = :fixed([large, small, 0, 0, 0, 0, 0, 0]) })
}

test "a landing fills every order, and gives no carton twice" {
  var before = at_sea()
  before.orders.insert(next, order_of("bo", 5, [0, 1]))
  for (bos_large, is_right) in [(2, true), (3, false)] {
    expect is_right == is_allowed("kari", Role.office.rank(), before, db => {
      fix_order(edit db, anns, 8, 0)
      fix_order(edit db, next, bos_large, 5 - bos_large)
      fix_trip(edit db)
    })
  }

  expect is_allowed("kari", Role.office.rank(), before, db => {
    db.fix_orders("trip")
    fix_trip(edit db)
  })

  expect not is_allowed("kari", Role.office.rank(), db => fix_trip(edit db))
  expect not is_allowed("kari", Role.office.rank(), db => fix_order(edit db, anns, 8, 0))
}

test "nothing shifts after the allocation is fixed" {
  var landed = at_sea()
  landed.orders.insert(next, order_of("bo", 5, [0, 1]))
  fix_order(edit landed, anns, 8, 0)
  fix_order(edit landed, next, 2, 3)
  fix_trip(edit landed)

  office = Role.office.rank()
  report = Report {
    day: sample_trip().details.expected_on,
    note: "",
    author_id: "kari",
    total: 0,
    changes: [],
  }

  expect not is_allowed("kari", office, landed, db => fix_order(edit db, next, 1, 4))
  expect not is_allowed("kari", office, landed, db => db.trips.put("trip", sample_trip()))
  expect not is_allowed("kari", office, landed, db => db.lots.put(("trip", "more"), cod(["Any"])))
  expect not is_allowed("kari", office, landed, db => weigh_cod(edit db, 22.5))
  expect not is_allowed("kari", office, landed, db => db.reports.put(("trip", "1"), report))
  expect not is_allowed(
    "cy",
    0,
    landed,
    db => db.orders.put(("trip", "cod", "3"), order_of("cy", 1, [1])),
  )
}
