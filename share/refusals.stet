// The refusals that a form has to tell apart from the rest.
import calls { CallError }

// Each case's name is an error's code.
pub type Refusal =
  | leaves_orders_short  // A report's counts can't fill the orders.
  | order_has_changed    // An order that a report cuts isn't as the office saw it.
  | price_has_changed    // An order would take other prices than its form showed.
  | weight_has_changed   // An order's cartons no longer weigh what its form showed.

pub fn Refusal.saying(self, message: Str) -> CallError { calls.invalid(message).with_code(@name) }

// Returns none for any other error.
pub fn refusal_in(error: CallError) -> Refusal? { Refusal.from_name(try error.code) }

// The form and the server both refuse an order with these two.
pub fn changed_price() -> CallError {
  Refusal.price_has_changed.saying(
    "A price has changed, so this wasn't saved. Check the prices, and save again."
  )
}

// A price may have changed too, and that refuses no second save.
pub fn changed_weight() -> CallError {
  Refusal.weight_has_changed.saying(
    "The carton weight has been corrected, so this wasn't saved. Check the kilos and the prices, and save again."
  )
}
