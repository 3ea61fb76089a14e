// An order, as it's saved.
import ../share/grades { Grade, GradeSet, max_grades }
import ../share/money { Kilos, Kroner, Prices, cost, most_cost, no_prices }
import ./allocation { fills }
import ./spares { ByGrade, Demand, total_in }

// A report can give each of eight grades 999,999 cartons, and one order may take them all.
pub type Cartons = Int where 1 <= it <= 9_999_999, "Enter a whole number from 1 to 9,999,999."
pub type Reference = Text where it.char_count() <= 40, "Keep the reference to 40 characters."

// How many cancelled orders a buyer may leave in one lot. The hold limits the orders that stand,
// but these use no cartons and stay for good, and a trip with too many rows can't be landed.
pub const max_cancelled = 100

// Once its trip's allocation is fixed, an order keeps the cartons that it gets of each grade.
pub type Status = open | cancelled | fixed(ByGrade)

// The part of an order that other people's depend on. It doesn't say whose it is.
pub data Booking { cartons: Cartons, grades: GradeSet, status: Status = :open }
  where is_filled_if_fixed(status, cartons, grades)

fn is_filled_if_fixed(status: Status, cartons: Int, ticked: GradeSet) -> Bool {
  :fixed(share) = status else return true
  share.sum() == cartons and total_in(share, ticked) == cartons
}

// The share is proved to be right, so the `where` above never refuses a landing.
pub fn Booking.fixed_with(self, share: ByGrade) -> Booking {
  proved require fills(share, Demand { cartons: @cartons, grades: @grades })
  claim never panics
  claim result.cartons == @cartons and result.grades == @grades and result.status == :fixed(share)

  Booking { ..self, status: :fixed(share) }
}

pub fn Booking.fixed_share(self) -> ByGrade? {
  if @status is :fixed(share) { share } else { none }
}

// The cartons that have been saved for it, of which an order that isn't fixed has none.
pub fn Booking.saved_share(self) -> ByGrade {
  claim result == if @status is :fixed(share) { share } else { [0; max_grades] }
  claim fills(result, @demand()) == (@status is not :open)

  @fixed_share() else [0; max_grades]
}

pub fn Booking.demand(self) -> Demand {
  claim result.grades == @grades
  claim result.cartons == if @status is :cancelled { 0 } else { @cartons }

  Demand { cartons: if @status is :cancelled { 0 } else { @cartons }, grades: @grades }
}

pub type Reason = Text
  where not it.is_blank() and it.char_count() <= 300, "Give a reason, in up to 300 characters."

// The office lowered an order's cartons, or cancelled it if `now` is 0.
pub data Cut { was: Int, now: Int, reason: Reason, at: Moment }

// The prices aren't part of the Booking, so they can't affect who gets which grade, or be shown to
// another buyer. An order that has none is "To be agreed".
pub data Order {
  booking: Booking,
  reference: Reference,
  placed_at: Moment,
  cuts: List<Cut> = [],
  prices: Prices = no_prices,

  // The most that its form said it could cost, when its buyer last saved it. An order has none if
  // it's unpriced, or was last saved before weights could be corrected.
  most_shown: Kroner? = none,
}

// What it pays for one grade, if it gets this share. Every other amount is a sum of these.
pub fn Order.amount_for(self, grade: Grade, share: ByGrade, carton_kg: Kilos) -> Kroner? {
  cost(carton_kg * share[grade], try @prices[grade])
}

pub fn Order.amount(self, share: ByGrade, carton_kg: Kilos) -> Kroner? {
  claim (result is none) == (@prices == no_prices)
  claim if result is some(amount) {
    amount.units == [0, 1, 2, 3, 4, 5, 6, 7].sum(grade => {
      carton_kg.units * share[grade] * (@prices[grade]?.units else 0) / 10
    })
  }

  if @prices == no_prices { return none }
  var total: Kroner = 0
  for grade in 0..max_grades {
    if @amount_for(grade, share, carton_kg) is some(amount) { total += amount }
  }

  total
}

// Whichever grades it ends up with, and however it's cut, an order costs no more than its form said
// that `cartons` could.
pub proof fn never_costs_more(order: Order, share: ByGrade, carton_kg: Kilos, cartons: Cartons) {
  require 0.1 <= carton_kg <= 1000.0, share.sum() <= cartons
  claim if order.amount(share, carton_kg) is some(amount)
      and most_cost(cartons, carton_kg, order.prices) is some(most) {
    amount <= most
  }

  if most_cost(cartons, carton_kg, order.prices) is some(most) {
    // The buyer was shown the cost of all the cartons at a price that none of these is above.
    spec kg = carton_kg.units
    spec dearest = order.prices.map(price => price?.units else 0).max() else 0
    prove most.units == kg * cartons * dearest / 10
    parts_cost_no_more(kg, share, order.prices, dearest, cartons)
  }
}

proof fn parts_cost_no_more(kg: Int, share: ByGrade, prices: Prices, dearest: Int, cartons: Int) {
  require kg > 0, dearest >= 0, share.sum() <= cartons
  require every grade in 0..max_grades { (prices[grade]?.units else 0) <= dearest }
  claim [0, 1, 2, 3, 4, 5, 6, 7].sum(
    grade => kg * share[grade] * (prices[grade]?.units else 0) / 10
  ) <= kg * cartons * dearest / 10

  prove every grade in 0..max_grades {
    10 * (kg * share[grade] * (prices[grade]?.units else 0) / 10) <= kg * dearest * share[grade]
  }

  prove kg * dearest * share.sum() <= kg * cartons * dearest
}
