// How figures are written, wherever they're shown.
import locale
import ../../share/money { Kilos, Kroner }

pub fn cartons_text(count: Int) -> Text {
  if count == 1 { "1 carton" } else { "{locale.number(count)} cartons" }
}

pub fn weight_text(weight: Kilos) -> Text { "{locale.number(weight)} kg" }

pub fn money_text(kroner: Kroner) -> Text { locale.number(kroner, decimals: 2) }

// For a price or an amount that an order may not have.
pub fn agreed_text(kroner: Kroner?) -> Text { money_text(kroner else return "To be agreed") }

pub fn signed(change: Int) -> Text {
  if change < 0 { "−{locale.number(-change)}" } else { "+{locale.number(change)}" }
}

pub fn percent(part: Int, whole: Int) -> F64 {
  if whole == 0 { 0.0 } else { 100.0 * F64(part) / F64(whole) }
}
