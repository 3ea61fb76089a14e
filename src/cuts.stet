// The office lowers or cancels an order, as when the hold has less than was reported.
import calls { Seen }
import server/backend { Staff, Tx }
import server/private_rows { Private }
import ./access
import ./order { Cartons, Cut, Reason }
import ./orders { SeenOrder, terms_of }
import ./state { State }

// What an order is left with, so 0 cancels it.
pub type Left = Int where 0 <= it <= 9_999_999, "Enter a whole number from 0 to 9,999,999."

export mutation cut(
  staff: Staff,
  edit db: State,
  edit tx: Tx,
  seen: Seen<SeenOrder>,
  cartons: Left,
  reason: Reason,
) {
  spec key = seen.value.id.key()
  claim if succeeds {
    (old db).order_at(key) is some(before)
      and db.order_at(key) is some(after)
      and after.booking.grades == before.booking.grades
      and after.booking.demand().cartons == cartons
      and cartons < before.booking.demand().cartons
      and after.cuts.last()?.reason == reason
  }

  id = seen.value.id
  (buyer_id, saved) = access.order_to_cut(db, staff, id)
  seen.check_unchanged(SeenOrder { id, terms: terms_of(saved) })
  was = saved.booking.cartons
  if cartons >= was {
    fail calls.invalid(
      "Enter fewer than {was.with_commas()}. Only its buyer can raise an order.",
      field: "cartons",
    )
  }

  var order = copy saved
  if Cartons.of(cartons) is some(left) {
    order.booking.cartons = left
  } else {
    order.booking.status = :cancelled
  }

  order.cuts.push(Cut { was, now: cartons, reason, at: tx.now })
  db.orders.put(id.key(), Private(buyer_id, order))
}
