// Prices, and what fish costs at them.
import ./grades { Grade, GradeSet, max_grades }

pub type Kroner = Decimal(2)
pub type Kilos = Decimal(1)

// For a kilo.
pub type Price = Kroner
  where 0.01 <= it <= 999.99, "Enter a price from 0.01 to 999.99, with up to two decimals."

// By grade. A species has one for each of its grades, and an order for each that it ticks, unless
// they have none at all.
pub type Prices = [Price?; max_grades]

pub const no_prices: Prices = [none; max_grades]

// A species' prices, as the office edits them. The key lets the form take in a colleague's price
// for one grade while another is being typed.
pub data GradePrice { key grade: Int, price: Price? }
pub type PriceList = List<GradePrice>

pub fn price_list(prices: [Price?]) -> PriceList {
  List.filled_by(prices.size, grade => GradePrice { grade, price: prices[grade] })
}

// ## An order's prices

// An order as it was last saved, as far as its prices go. Placing one raises it from `not_placed`.
pub data Held { cartons: Int, prices: Prices }

pub const not_placed = Held { cartons: 0, prices: no_prices }

// Raising an order gives up all of its prices, or else one carton could reserve them for a hundred.
pub fn Held.keeps_price(self, cartons: Int, grade: Grade) -> Bool {
  cartons <= @cartons and @prices[grade] is not none
}

// What the order would hold, if it were saved with these cartons and ticks.
pub fn Held.prices_on_saving(self, cartons: Int, ticked: GradeSet, current: Prices) -> Prices {
  claim every grade in 0..max_grades {
    result[grade]
      == if not ticked.has(grade) {
        none
      } else if @keeps_price(cartons, grade) {
        @prices[grade]
      } else {
        current[grade]
      }
  }

  var prices = no_prices
  for grade in 0..max_grades {
    if ticked.has(grade) {
      prices[grade] = if @keeps_price(cartons, grade) { @prices[grade] } else { current[grade] }
    }
  }

  prices
}

// ## Amounts

// It's rounded down to whole øre.
pub fn cost(weight: Kilos, price: Price) -> Kroner {
  spec tenths_of_ore = weight.units * price.units
  claim if weight >= 0 { 10 * result.units <= tenths_of_ore < 10 * (result.units + 1) }

  Kroner.units(weight.units * price.units / 10)
}

// All of an order's cartons at its dearest price, if it has prices.
pub fn most_cost(cartons: Int, carton_kg: Kilos, prices: Prices) -> Kroner? {
  claim (result is none) == (prices == no_prices)
  claim if result is some(most) {
    any price in prices {
      price is some(dearest)
        and (every other in prices { (other else dearest) <= dearest })
        and most.units == carton_kg.units * cartons * dearest.units / 10
    }
  }

  cost(carton_kg * cartons, try prices.filter_map(price => price).max())
}
