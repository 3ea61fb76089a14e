// The office lowers or cancels an order, as when the hold has less than was reported.
import calls { Seen }
import server/backend { Staff, Tx }
import server/private_rows { Private }
import ../share/refusals { Refusal }
import ./access
import ./order { Booking, Cartons, Cut, Order, Reason }
import ./orders { SeenOrder, terms_of }
import ./shortages { saved_shortages }
import ./state { OrderKey, State, order_in }

// What an order is left with, so 0 cancels it.
pub type Left = Int where 0 <= it <= 9_999_999, "Enter a whole number from 0 to 9,999,999."

export mutation cut(
  staff: Staff,
  edit db: State,
  edit tx: Tx,
  seen: Seen<SeenOrder>,
  cartons: Left,
  reason: Reason,
) {
  spec key = seen.value.id.key()
  claim if succeeds {
    (old db).order_at(key) is some(before)
      and db.order_at(key) is some(after)
      and after.booking.grades == before.booking.grades
      and after.booking.demand().cartons == cartons
      and cartons < before.booking.demand().cartons
      and after.prices == before.prices
      and after.most_shown == before.most_shown
      and after.cuts.last()?.reason == reason
  }

  id = seen.value.id
  (buyer_id, saved) = access.order_to_cut(db, staff, id)
  seen.check_unchanged(SeenOrder { id, terms: terms_of(saved) })
  was = saved.booking.cartons
  if cartons >= was {
    fail calls.invalid(
      "Enter fewer than {was.with_commas()}. Only its buyer can raise an order.",
      field: "cartons",
    )
  }

  db.orders.put(id.key(), Private(buyer_id, lowered(saved, cartons, reason, tx.now)))
}

fn lowered(take order: Order, cartons: Left, reason: Reason, at: Moment) -> Order {
  order.cuts.push(Cut { was: order.booking.cartons, now: cartons, reason, at })
  if Cartons.of(cartons) is some(left) {
    order.booking.cartons = left
  } else {
    order.booking.status = :cancelled
  }

  order
}

// ## With a report

// An order as the office saw it, and the cartons that it entered to leave.
pub data ChosenCut { order: SeenOrder, cartons: Left }

// No other order has changed, and each of these was as the office saw it, and is as it chose.
pub spec fn are_cut_as_chosen(
  before: State,
  after: State,
  chosen: [ChosenCut],
  reason: Reason?,
  at: Moment,
) -> Bool {
  (every key: OrderKey {
    identical(after.orders.row(key), before.orders.row(key))
      or chosen.any(it => it.order.id.key() == key)
  })
    and every it in chosen {
      is_as_chosen(
        before.orders.row(it.order.id.key()),
        after.orders.row(it.order.id.key()),
        it,
        reason,
        at,
      )
    }
}

spec fn is_as_chosen(
  old_row: Private<Order>?,
  new_row: Private<Order>?,
  chosen: ChosenCut,
  reason: Reason?,
  at: Moment,
) -> Bool {
  (some(old_private), some(new_private)) = (old_row, new_row) else return false
  (was, now) = (order_in(old_private), order_in(new_private))
  if was.booking.status is not :open or terms_of(was) != chosen.order.terms { return false }
  if chosen.cartons == was.booking.cartons { return identical(old_row, new_row) }
  why = reason else return false
  booking = if Cartons.of(chosen.cartons) is some(cartons) {
    Booking { ..was.booking, cartons }
  } else {
    Booking { ..was.booking, status: :cancelled }
  }

  new_cut = Cut { was: was.booking.cartons, now: chosen.cartons, reason: why, at }
  chosen.cartons < was.booking.cartons
    and new_private.owner == old_private.owner
    and now == Order { ..was, booking, cuts: was.cuts + [new_cut] }
}

// Call this once the report's counts have been saved. A refusal undoes the whole change.
pub fn cut_for_report(
  staff: Staff,
  edit db: State,
  trip_id: Str,
  chosen: [ChosenCut],
  reason: Reason?,
  at: Moment,
) {
  spec before = old db
  claim if succeeds {
    identical(db, State { ..before, orders: db.orders })
      and are_cut_as_chosen(before, db, chosen, reason, at)
  }

  claim if succeeds { are_all_short(before, trip_id, chosen) }

  short = saved_shortages(db, trip_id)
  var done = Set<OrderKey>()
  for position, ChosenCut { order: seen, cartons } in chosen {
    invariant every it in chosen[..position] { done.has(it.order.id.key()) }
    invariant are_cut_as_chosen(before, db, chosen[..position], reason, at)

    id = seen.id
    if id.trip != trip_id or done.has(id.key()) {
      fail calls.invalid("A report can only cut its own trip's orders, and each of those once.")
    }

    done.add(id.key())
    (buyer_id, saved) = order_as_seen(staff, db, seen)
    was = saved.booking.cartons
    if cartons == was { continue }
    if cartons > was {
      fail calls.invalid(
        "An order for {was.with_commas()} can't be left with {cartons.with_commas()}. Only its buyer can raise it."
      )
    }

    if not short.any(it => it.lot_id == id.lot) {
      species = access.lot_on_sale(db, trip_id, id.lot).species.name
      fail calls.invalid("{species} is no longer short, so this report can't cut its orders.")
    }

    why = reason else fail calls.invalid("Give a reason for the cuts.", field: "reason")
    db.orders.put(id.key(), Private(buyer_id, lowered(saved, cartons, why, at)))
  }
}

spec fn are_all_short(db: State, trip_id: Str, chosen: [ChosenCut]) -> Bool {
  every it in chosen {
    it.order.id.trip == trip_id
      and (it.cartons == it.order.terms.cartons or not db.is_fillable(trip_id, it.order.id.lot))
  }
}

fn order_as_seen(staff: Staff, db: State, seen: SeenOrder) -> (Text, Order) {
  changed = Refusal.order_has_changed.saying(
    "An order that you're cutting has been changed or cancelled. Look again, and then save."
  )

  // It's only refused as invalid if it has been cancelled.
  (buyer_id, saved) = access.order_to_cut(db, staff, seen.id) catch refusal {
    fail if refusal.kind is :invalid { changed } else { refusal }
  }

  if terms_of(saved) != seen.terms { fail changed }
  (buyer_id, saved)
}
