// How figures are written, wherever they're shown.
import locale

pub fn signed(change: Int) -> Text {
  if change < 0 { "−{locale.number(-change)}" } else { "+{locale.number(change)}" }
}
