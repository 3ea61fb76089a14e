// Proves that a buyer's calls tell them nothing of who else has ordered. Each function makes one
// call on two States that differ only in whose the other orders are, and in their references, cuts,
// prices and times. Nothing calls this code. Add a function for each new export that reads the
// orders.
import calls { Edit, Seen }
import server/backend { Now, Tx, User }
import ../share/money { Kilos, Prices }
import ./access { visible_among }
import ./hold
import ./orders { SeenOrder, Terms }
import ./reports
import ./roles { Role }
import ./state { OrderId, OrderRow, State, rows_look_alike }
import ./trips
import ./unloading

spec fn look_alike(a: State, b: State, user: User) -> Bool {
  user.role < Role.office.rank() and a.looks_like(b, user.id)
}

// A refusal could give something away too, so those are compared as well.
type Outcome<T, E> = replied(T) | refused(E)

fn outcome<T, E>(call: fn() -> T fails E) -> Outcome<T, E> {
  :replied(call() catch refusal { return :refused(refusal) })
}

type Same = ProofOnly<Bool>

// ## Queries

pub fn same_trips(a: State, b: State, user: User, now: Now) -> Same fails nothing {
  proved require look_alike(a, b, user)
  claim result

  proof state.same_bookings(a, b, user.id)
  in_a = outcome(() => trips.list(user, a, now))
  in_b = outcome(() => trips.list(user, b, now))
  proof_only(identical(in_a, in_b))
}

pub fn same_trip(a: State, b: State, user: User, now: Now, id: Text) -> Same fails nothing {
  proved require look_alike(a, b, user)
  claim result

  in_a = outcome(() => trips.one(user, a, now, id))
  in_b = outcome(() => trips.one(user, b, now, id))
  proof_only(identical(in_a, in_b))
}

pub fn same_reports(a: State, b: State, user: User, trip_id: Text) -> Same fails nothing {
  proved require look_alike(a, b, user)
  claim result

  in_a = outcome(() => reports.list(user, a, trip_id))
  in_b = outcome(() => reports.list(user, b, trip_id))
  proof_only(identical(in_a, in_b))
}

pub fn same_hold(a: State, b: State, user: User, trip_id: Text) -> Same fails nothing {
  proved require look_alike(a, b, user)
  claim result

  proof state.same_bookings(a, b, user.id)
  lots_in_a = outcome(() => access.lots(a, trip_id))
  lots_in_b = outcome(() => access.lots(b, trip_id))
  prove identical(lots_in_a, lots_in_b)  // Without this, the proof needs a longer search.
  in_a = outcome(() => hold.lots(user, a, trip_id))
  in_b = outcome(() => hold.lots(user, b, trip_id))
  proof_only(identical(in_a, in_b))
}

pub fn same_own_orders(a: State, b: State, user: User, trip_id: Text) -> Same fails nothing {
  proved require look_alike(a, b, user)
  claim result

  _ = same_visible_lots(a, b, user, trip_id)
  in_a = outcome(() => orders.mine(user, a, trip_id))
  in_b = outcome(() => orders.mine(user, b, trip_id))
  proof_only(identical(in_a, in_b))
}

pub fn same_unloading_list(a: State, b: State, user: User, trip_id: Text) -> Same fails nothing {
  proved require look_alike(a, b, user)
  claim result

  _ = same_visible_lots(a, b, user, trip_id)
  in_a = outcome(() => unloading.mine(user, a, trip_id))
  in_b = outcome(() => unloading.mine(user, b, trip_id))
  proof_only(identical(in_a, in_b))
}

pub fn same_room_to_change(a: State, b: State, user: User, id: OrderId) -> Same fails nothing {
  proved require look_alike(a, b, user)
  claim result

  proof state.same_bookings_beside(a, b, user.id, id.key())
  prove rows_look_alike(a.orders.row(id.key()), b.orders.row(id.key()), user.id)
  in_a = outcome(() => orders.room_to_change(user, a, id))
  in_b = outcome(() => orders.room_to_change(user, b, id))
  proof_only(identical(in_a, in_b))
}

// ## Mutations
//
// The two States still look alike afterward, so no series of calls can tell them apart.

pub fn same_cancelling(edit a: State, edit b: State, user: User, seen: Seen<SeenOrder>) -> Same
    fails nothing {
  proved require look_alike(a, b, user)
  claim result

  spec key = seen.value.id.key()
  prove rows_look_alike(a.orders.row(key), b.orders.row(key), user.id)
  in_a = outcome(() => orders.cancel(user, edit a, seen))
  in_b = outcome(() => orders.cancel(user, edit b, seen))
  proof state.same_cancelled(a, b, user.id, key.0, key.1)
  proof_only(identical(in_a, in_b) and look_alike(a, b, user))
}

pub fn same_changing(
  edit a: State,
  edit b: State,
  user: User,
  id: OrderId,
  terms: Edit<Terms>,
  shown: Prices,
  kg: Kilos?,
) -> Same fails nothing {
  proved require look_alike(a, b, user)
  claim result

  prove rows_look_alike(a.orders.row(id.key()), b.orders.row(id.key()), user.id)
  own_in_a = outcome(() => access.own_order(a, user, id))
  own_in_b = outcome(() => access.own_order(b, user, id))
  prove identical(own_in_a, own_in_b)
  in_a = outcome(() => orders.change(user, edit a, id, terms, shown, kg))
  in_b = outcome(() => orders.change(user, edit b, id, terms, shown, kg))
  proof state.same_bookings(a, b, user.id)
  prove identical(a.asked_of(id.trip, id.lot), b.asked_of(id.trip, id.lot))
  prove if in_a is :replied(_) { identical(in_a, in_b) }
  prove if not a.is_fillable(id.trip, id.lot) { identical(in_a, in_b) }
  proof_only(identical(in_a, in_b) and look_alike(a, b, user))
}

pub fn same_placing(
  edit a: State,
  edit b: State,
  user: User,
  edit tx_a: Tx,
  edit tx_b: Tx,
  trip_id: Text,
  lot_id: Text,
  terms: Terms,
  shown: Prices,
  kg: Kilos?,
) -> Same fails nothing {
  proved require look_alike(a, b, user) and identical(tx_a, tx_b)
  claim result

  in_a = outcome(() => orders.place(user, edit a, edit tx_a, trip_id, lot_id, terms, shown, kg))
  in_b = outcome(() => orders.place(user, edit b, edit tx_b, trip_id, lot_id, terms, shown, kg))
  prove look_alike(a, b, user)
  proof state.same_bookings(a, b, user.id)
  prove identical(a.asked_of(trip_id, lot_id), b.asked_of(trip_id, lot_id))
  prove if in_a is :replied(_) { identical(in_a, in_b) }
  prove if not a.is_fillable(trip_id, lot_id) { identical(in_a, in_b) }
  proof_only(identical(in_a, in_b) and look_alike(a, b, user))
}

// ## Steps

inline fn same_visible_lots(a: State, b: State, user: User, trip_id: Text) -> Same fails nothing {
  proved require look_alike(a, b, user)
  claim result

  proof state.same_bookings(a, b, user.id)
  prove every lot_id: Text {
    if access.orders(a, user, trip_id, lot_id) returns in_a
        and access.orders(b, user, trip_id, lot_id) returns in_b {
      identical(in_a, in_b)
    }
  } by {
    same_visible_orders(a, b, user, trip_id, lot_id)
  }

  in_a = outcome(() => access.visible_lots(a, user, trip_id))
  in_b = outcome(() => access.visible_lots(b, user, trip_id))
  proof_only(identical(in_a, in_b))
}

proof fn same_visible_orders(a: State, b: State, user: User, trip_id: Str, lot_id: Str) {
  require look_alike(a, b, user)
  claim if access.orders(a, user, trip_id, lot_id) returns in_a
      and access.orders(b, user, trip_id, lot_id) returns in_b {
    identical(in_a, in_b)
  }

  state.lot_looks_alike(a, b, user.id, trip_id, lot_id)
  if a.rows_of(trip_id, lot_id).size <= Size.max_items() {
    same_visible_rows(a.rows_of(trip_id, lot_id), b.rows_of(trip_id, lot_id), user)
  }
}

proof fn same_visible_rows(a: [OrderRow], b: [OrderRow], user: User) {
  require user.role < Role.office.rank(), a.size == b.size
  require every i in 0..a.size {
    a[i].0 == b[i].0 and rows_look_alike(a[i].1, b[i].1, user.id)
  }

  claim identical(visible_among(a, user), visible_among(b, user))

  if a.size > 0 { same_visible_rows(a[..a.size - 1], b[..b.size - 1], user) }
}
