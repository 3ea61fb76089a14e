// The longer steps of the proofs about the State. None of this runs.
part of state

// ## The hold is never oversold

// A change needn't test a lot again if its hold is the same and none of its orders asks for more.
proof fn no_lot_is_oversold(before: State, after: State) {
  require before.oversells_nothing()
  require every key: OrderKey {
    asks_no_more(before.orders.row(key), after.orders.row(key)) or after.is_fillable(key.0, key.1)
  }

  require every key: (Text, Text) {
    before.lots.row(key) is none
      or after.held_in(key.0, key.1) == before.held_in(key.0, key.1)
      or after.orders.count_in(:under(key)) == 0
      or after.is_fillable(key.0, key.1)
  }

  claim after.oversells_nothing()

  prove every trip_id: Text {
    every lot_id: Text { after.is_fillable(trip_id, lot_id) }
  } by {
    if not after.is_fillable(trip_id, lot_id) {
      prove before.is_fillable(trip_id, lot_id)
      lot_has_orders(after, trip_id, lot_id)
      prove before.lots.row((trip_id, lot_id)) is none
        or after.held_in(trip_id, lot_id) == before.held_in(trip_id, lot_id)
      prove every set: GradeSet {
        after.spare_in(trip_id, lot_id, set) >= before.spare_in(trip_id, lot_id, set)
      } by {
        lot_needs_no_more(before, after, trip_id, lot_id, set)
      }
    }
  }
}

proof fn lot_has_orders(db: State, trip_id: Text, lot_id: Text) {
  require not db.is_fillable(trip_id, lot_id)
  claim db.orders.count_in(:under((trip_id, lot_id))) > 0

  prove db.rows_of(trip_id, lot_id).first() is some((key, _))
    and db.orders.row(key) is not none
    and key.0 == trip_id
    and key.1 == lot_id
}

spec fn State.spare_in(self, trip_id: Str, lot_id: Str, set: GradeSet) -> Int {
  spare(@held_in(trip_id, lot_id), @asked_of(trip_id, lot_id), set)
}

proof fn lot_needs_no_more(
  before: State,
  after: State,
  trip_id: Text,
  lot_id: Text,
  set: GradeSet,
) {
  require every key: OrderKey {
    if key.0 == trip_id and key.1 == lot_id {
      asks_no_more(before.orders.row(key), after.orders.row(key))
    }
  }

  claim after.asked_of(trip_id, lot_id).sum(it => it.confined_to(set))
    <= before.asked_of(trip_id, lot_id).sum(it => it.confined_to(set))

  spec fewer = after.rows_of(trip_id, lot_id)
  spec more = before.rows_of(trip_id, lot_id)
  prove is_in_key_order(fewer) and is_in_key_order(more)
  prove every (key, row) in fewer {
    before.orders.row(key) is some(was)
      and more.has((key, was))
      and need(row, set) <= need(was, set)
  }

  rows_need_no_more(fewer, more, set)
}

// The cartons that an order has to get from this set of grades.
spec fn need(row: Private<Order>, set: GradeSet) -> Int {
  inside(row).booking.demand().confined_to(set)
}

spec fn is_in_key_order(rows: [OrderRow]) -> Bool {
  every j in 0..rows.size {
    every i in 0..j { rows[i].0 < rows[j].0 }
  }
}

proof fn rows_need_no_more(fewer: [OrderRow], more: [OrderRow], set: GradeSet) {
  require is_in_key_order(fewer), is_in_key_order(more)
  require every row in fewer {
    any other in more { other.0 == row.0 and need(row.1, set) <= need(other.1, set) }
  }

  claim fewer.sum(row => need(row.1, set)) <= more.sum(row => need(row.1, set))
  decreases more.size

  if fewer.size > 0 and more.size > 0 {
    rows_need_no_more(if fewer[0].0 == more[0].0 { fewer[1..] } else { fewer }, more[1..], set)
  }
}

// ## No order costs more than its buyer was shown

pub proof fn own_most_is_enough(order: Order, lot: Lot) {
  require order.most_shown == most_cost(order.booking.cartons, lot.species.carton_kg, order.prices)
  claim is_within_most(order, lot.species.carton_kg, lot.first_weight())
}

// A change needn't test an order again if it hasn't grown and its cartons are no heavier.
proof fn no_order_exceeds_most(before: State, after: State) {
  require before.is_all_within_most()
  require every key: OrderKey {
    costs_no_more(before.orders.row(key), after.orders.row(key)) or after.is_order_within_most(key)
  }

  require every key: (Text, Text) {
    if before.lots.row(key) is some(was) {
      if after.lots.row(key) is some(now) {
        now.first_weight() == was.first_weight()
          and (now.species.carton_kg <= was.species.carton_kg
            or after.are_within_most(key.0, key.1, now.species.carton_kg, now.first_weight()))
      } else {
        after.orders.count_in(:under(key)) == 0
      }
    }
  }

  claim after.is_all_within_most()

  prove every key: OrderKey { after.is_order_within_most(key) } by {
    if after.orders.row(key) is some(row) and costs_no_more(before.orders.row(key), row) {
      prove before.is_order_within_most(key)
      prove after.rows_of(key.0, key.1).has((key, row))
      prove after.lots.row((key.0, key.1)) is not none
      if before.order_at(key) is some(earlier)
          and before.lots.row((key.0, key.1)) is some(was)
          and after.lots.row((key.0, key.1)) is some(now)
          and now.species.carton_kg <= was.species.carton_kg
          and inside(row).booking.status is not :cancelled {
        less_costs_no_more(earlier, inside(row), was, now.species.carton_kg)
      }
    }
  }
}

proof fn less_costs_no_more(was: Order, now: Order, lot: Lot, carton_kg: CartonWeight) {
  require was.booking.status is not :cancelled, now.booking.cartons <= was.booking.cartons
  require now.prices == was.prices, now.most_shown == was.most_shown
  require carton_kg <= lot.species.carton_kg
  require is_within_most(was, lot.species.carton_kg, lot.first_weight())
  claim is_within_most(now, carton_kg, lot.first_weight())

  prove carton_kg.units * now.booking.cartons <= lot.species.carton_kg.units * was.booking.cartons
}

// ## One lot in two States

proof fn same_keys(a: State, b: State, trip_id: Str, lot_id: Str) {
  require every key: OrderKey {
    if key.0 == trip_id and key.1 == lot_id {
      (a.orders.row(key) is none) == (b.orders.row(key) is none)
    }
  }

  spec a_rows = a.rows_of(trip_id, lot_id)
  spec b_rows = b.rows_of(trip_id, lot_id)
  spec a_keys = a_rows.map(row => row.0)
  spec b_keys = b_rows.map(row => row.0)
  claim identical(a_keys, b_keys)

  prove is_in_key_order(a_rows) and is_in_key_order(b_rows)
  prove every (key, _) in a_rows { b.orders.row(key) is some(row) and b_rows.has((key, row)) }
  prove every (key, _) in b_rows { a.orders.row(key) is some(row) and a_rows.has((key, row)) }
  prove every key in a_keys { b_keys.has(key) }
  same_members_sorted(a_keys, b_keys, (x, y) => x < y)
}

proof fn same_rows(a: State, b: State, trip_id: Str, lot_id: Str) {
  require every key: OrderKey {
    if key.0 == trip_id and key.1 == lot_id { identical(a.orders.row(key), b.orders.row(key)) }
  }

  claim identical(a.rows_of(trip_id, lot_id), b.rows_of(trip_id, lot_id))

  same_keys(a, b, trip_id, lot_id)
}

// ## Placing or changing an order

// Where an order is saved in its lot makes no difference to whether they can all be filled.
pub proof fn order_is_saved(before: State, after: State, key: OrderKey) {
  require identical(after.lots, before.lots), after.orders.differs_only_at(before.orders, key)

  spec held = before.held_in(key.0, key.1)
  claim if after.order_at(key) is some(order) {
    after.is_fillable(key.0, key.1)
      == can_fill(held, before.asked_beside(key) + [order.booking.demand()])
  }

  claim if before.orders.row(key) is none {
    before.asked_beside(key) == before.asked_of(key.0, key.1)
  }

  same_other_rows(before, after, key)
  if after.orders.row(key) is some(row) {
    prove every set: GradeSet {
      after.spare_in(key.0, key.1, set)
        == spare(held, after.asked_beside(key) + [inside(row).booking.demand()], set)
    } by {
      row_and_others(after, key, row, set)
    }
  }
}

proof fn same_other_rows(a: State, b: State, key: OrderKey) {
  require b.orders.differs_only_at(a.orders, key)
  claim identical(a.other_rows(key), b.other_rows(key))

  other_rows_are_listed(a, key)
  other_rows_are_listed(b, key)
  prove every it in a.other_rows(key) {
    identical(b.orders.row(it.0), some(it.1)) and b.other_rows(key).has(it)
  }

  prove every it in b.other_rows(key) {
    identical(a.orders.row(it.0), some(it.1)) and a.other_rows(key).has(it)
  }

  same_members_sorted(a.other_rows(key), b.other_rows(key), (x, y) => x.0 < y.0)
}

proof fn other_rows_are_listed(db: State, key: OrderKey) {
  claim is_in_key_order(db.other_rows(key))
  claim every it in db.other_rows(key) {
    it.0 != key
      and it.0.0 == key.0
      and it.0.1 == key.1
      and identical(db.orders.row(it.0), some(it.1))
  }

  claim every other: OrderKey {
    if other != key
        and other.0 == key.0
        and other.1 == key.1
        and db.orders.row(other) is some(row) {
      db.other_rows(key).has((other, row))
    }
  }

  prove is_in_key_order(db.rows_of(key.0, key.1))
}

proof fn row_and_others(db: State, key: OrderKey, row: Private<Order>, set: GradeSet) {
  require identical(db.orders.row(key), some(row))
  claim db.asked_of(key.0, key.1).sum(it => it.confined_to(set))
    == db.asked_beside(key).sum(it => it.confined_to(set)) + need(row, set)

  spec rows = db.rows_of(key.0, key.1)
  prove is_in_key_order(rows) and rows.has((key, row))
  if rows.find((key, row)) is some(at) {
    prove rows == rows[..at] + [rows[at]] + rows[at + 1..]
    prove identical(rows[at + 1..].filter(((other, _)) => other != key), rows[at + 1..])
    prove identical(db.other_rows(key), rows.without(at))
    sum_without(rows, at, it => need(it.1, set))
  }
}

// ## Privacy

pub proof fn same_bookings(a: State, b: State, buyer_id: Str) {
  require a.looks_like(b, buyer_id)
  claim every trip_id: Text {
    every lot_id: Text {
      identical(a.bookings_of(trip_id, lot_id), b.bookings_of(trip_id, lot_id))
    }
  } by {
    lot_looks_alike(a, b, buyer_id, trip_id, lot_id)
  }
}

pub proof fn lot_looks_alike(a: State, b: State, buyer_id: Str, trip_id: Str, lot_id: Str) {
  require a.looks_like(b, buyer_id)

  spec a_rows = a.rows_of(trip_id, lot_id)
  spec b_rows = b.rows_of(trip_id, lot_id)
  claim a_rows.size == b_rows.size
  claim every i in 0..a_rows.size {
    a_rows[i].0 == b_rows[i].0 and rows_look_alike(a_rows[i].1, b_rows[i].1, buyer_id)
  }

  claim identical(a.bookings_of(trip_id, lot_id), b.bookings_of(trip_id, lot_id))

  same_keys(a, b, trip_id, lot_id)
}

pub proof fn same_cancelled(a: State, b: State, buyer_id: Str, trip_id: Str, lot_id: Str) {
  require a.looks_like(b, buyer_id)
  claim cancelled_among(a.rows_of(trip_id, lot_id), buyer_id)
    == cancelled_among(b.rows_of(trip_id, lot_id), buyer_id)

  lot_looks_alike(a, b, buyer_id, trip_id, lot_id)
  same_cancelled_in(a.rows_of(trip_id, lot_id), b.rows_of(trip_id, lot_id), buyer_id)
}

proof fn same_cancelled_in(a: [OrderRow], b: [OrderRow], buyer_id: Str) {
  require a.size == b.size
  require every i in 0..a.size { rows_look_alike(a[i].1, b[i].1, buyer_id) }
  claim cancelled_among(a, buyer_id) == cancelled_among(b, buyer_id)

  if a.size > 0 { same_cancelled_in(a[1..], b[1..], buyer_id) }
}

pub proof fn same_bookings_beside(a: State, b: State, buyer_id: Str, key: OrderKey) {
  require a.looks_like(b, buyer_id)
  claim identical(a.bookings_beside(key), b.bookings_beside(key))

  lot_looks_alike(a, b, buyer_id, key.0, key.1)
  same_beside_in(a.rows_of(key.0, key.1), b.rows_of(key.0, key.1), key)
}

proof fn same_beside_in(a: [OrderRow], b: [OrderRow], key: OrderKey) {
  require a.size == b.size
  require every i in 0..a.size {
    a[i].0 == b[i].0 and identical(inside(a[i].1).booking, inside(b[i].1).booking)
  }

  claim identical(
    a.filter(((other, _)) => other != key).map(((_, row)) => inside(row).booking),
    b.filter(((other, _)) => other != key).map(((_, row)) => inside(row).booking),
  )

  if a.size > 0 { same_beside_in(a[1..], b[1..], key) }
}
