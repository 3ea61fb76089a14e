// Prices, and what fish costs at them.
import ./grades { max_grades }

pub type Kroner = Decimal(2)

// For a kilo.
pub type Price = Kroner
  where 0.01 <= it <= 999.99, "Enter a price from 0.01 to 999.99, with up to two decimals."

// By grade. A species has one for each of its grades, and an order for each that it ticks, unless
// they have none at all.
pub type Prices = [Price?; max_grades]

pub const no_prices: Prices = [none; max_grades]

// A species' prices, as the office edits them. The key lets the form take in a colleague's price
// for one grade while another is being typed.
pub data GradePrice { key grade: Int, price: Price? }
pub type PriceList = List<GradePrice>

pub fn price_list(prices: [Price?]) -> PriceList {
  List.filled_by(prices.size, grade => GradePrice { grade, price: prices[grade] })
}
