// The office's form for a carton's weight.
import test_tabs { BrowserTab }
import ./sales { Sale }

pub const open_weight = "Correct weight for Cod"
pub const weight_field = "Kilos in a carton"
pub const save_weight = "Save the weight"
pub const agree_to_weight = "Yes, save it"

pub fn typing_weight(sale: Sale, kg: Str) -> BrowserTab {
  tab = sale.office.open_tab("/trips/{sale.trip}")
  tab.click(open_weight)
  tab.type(weight_field, kg)
  tab
}
