// The refusals that a form has to tell apart from the rest.
import calls

// A report's. Each case's name is an error's code.
pub type Refusal = leaves_orders_short | order_has_changed

// An order would take other prices than its form showed.
pub const price_has_changed = "price_has_changed"

pub fn changed_price() -> calls.CallError {
  calls.invalid("A price has changed, so this wasn't saved. Check the prices, and save again.")
    .with_code(price_has_changed)
}

// An order's cartons no longer weigh what its form showed.
pub const weight_has_changed = "weight_has_changed"

// A price may have changed too, and that refuses no second save.
pub fn changed_weight() -> calls.CallError {
  calls.invalid(
    "The carton weight has been corrected, so this wasn't saved. Check the kilos and the prices, and save again."
  ).with_code(weight_has_changed)
}
