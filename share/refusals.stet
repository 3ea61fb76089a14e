// The refusals of a report that its form has to tell apart. Each case's name is an error's code.
pub type Refusal = leaves_orders_short | order_has_changed
