// The office lowers or cancels an order, as when the hold has less than was reported.
import calls { Seen }
import server/backend { Staff, Tx }
import server/private_rows { Private }
import ../share/refusals { Refusal }
import ./access
import ./order { Cartons, Cut, Order, Reason }
import ./orders { SeenOrder, terms_of }
import ./state { OrderKey, State }

// What an order is left with, so 0 cancels it.
pub type Left = Int where 0 <= it <= 9_999_999, "Enter a whole number from 0 to 9,999,999."

export mutation cut(
  staff: Staff,
  edit db: State,
  edit tx: Tx,
  seen: Seen<SeenOrder>,
  cartons: Left,
  reason: Reason,
) {
  spec key = seen.value.id.key()
  claim if succeeds {
    (old db).order_at(key) is some(before)
      and db.order_at(key) is some(after)
      and after.booking.grades == before.booking.grades
      and after.booking.demand().cartons == cartons
      and cartons < before.booking.demand().cartons
      and after.cuts.last()?.reason == reason
  }

  id = seen.value.id
  (buyer_id, saved) = access.order_to_cut(db, staff, id)
  seen.check_unchanged(SeenOrder { id, terms: terms_of(saved) })
  was = saved.booking.cartons
  if cartons >= was {
    fail calls.invalid(
      "Enter fewer than {was.with_commas()}. Only its buyer can raise an order.",
      field: "cartons",
    )
  }

  db.orders.put(id.key(), Private(buyer_id, lowered(saved, cartons, reason, tx.now)))
}

fn lowered(take order: Order, cartons: Left, reason: Reason, at: Moment) -> Order {
  order.cuts.push(Cut { was: order.booking.cartons, now: cartons, reason, at })
  if Cartons.of(cartons) is some(left) {
    order.booking.cartons = left
  } else {
    order.booking.status = :cancelled
  }

  order
}

// ## With a report

// An order as the office saw it, and the cartons that it entered to leave.
pub data ChosenCut { order: SeenOrder, cartons: Left }

// `short_lots` are the ids of those that the report leaves short before any cut. A refusal may come
// after some of the cuts, so the caller has to pass it on, which undoes them.
pub fn cut_for_report(
  staff: Staff,
  edit db: State,
  trip_id: Str,
  short_lots: [Text],
  chosen: [ChosenCut],
  reason: Reason?,
  at: Moment,
) {
  var done = Set<OrderKey>()
  for ChosenCut { order: seen, cartons } in chosen {
    id = seen.id
    if id.trip != trip_id or done.has(id.key()) {
      fail calls.invalid("A report can only cut its own trip's orders, and each of those once.")
    }

    done.add(id.key())
    (buyer_id, saved) = order_as_seen(staff, db, seen)
    was = saved.booking.cartons
    if cartons == was { continue }
    if cartons > was {
      fail calls.invalid(
        "An order for {was.with_commas()} can't be left with {cartons.with_commas()}. Only its buyer can raise it."
      )
    }

    if not short_lots.has(id.lot) {
      species = access.lot_on_sale(db, trip_id, id.lot).species.name
      fail calls.invalid("{species} is no longer short, so this report can't cut its orders.")
    }

    why = reason else fail calls.invalid("Give a reason for the cuts.", field: "reason")
    db.orders.put(id.key(), Private(buyer_id, lowered(saved, cartons, why, at)))
  }
}

fn order_as_seen(staff: Staff, db: State, seen: SeenOrder) -> (Text, Order) {
  changed = calls.invalid(
    "An order that you're cutting has been changed or cancelled. Look again, and then save."
  ).with_code(Refusal.order_has_changed.name)

  // It's only refused as invalid if it has been cancelled.
  (buyer_id, saved) = access.order_to_cut(db, staff, seen.id) catch refusal {
    fail if refusal.kind is :invalid { changed } else { refusal }
  }

  if terms_of(saved) != seen.terms { fail changed }
  (buyer_id, saved)
}
