// Where the sale of one lot stands. Nothing here says who has ordered, so anyone may be shown it.
import ../share/grades { GradeSet }
import ./allocation { allocate, given, is_allocation }
import ./order { Booking }
import ./spares { ByGrade, Demand, Spares, can_be_filled, can_fill, is_room }

// `shares` are the orders' cartons, in the order that they were placed.
pub type Book {
  frozen: ByGrade,
  demands: List<Demand>,
  spares: Spares,
  pub readonly shares: List<ByGrade>,
}
  claim @spares.are_of(@frozen, @demands) and can_fill(@frozen, @demands)

pub spec fn Book.is_of(self, frozen: ByGrade, demands: [Demand]) -> Bool {
  @frozen == frozen and @demands == demands
}

pub fn Book.new(frozen: ByGrade, bookings: [Booking]) -> Book {
  spec asked = bookings.map(booking => booking.demand())
  claim result.is_of(frozen, asked)
  claim if bookings.all(booking => booking.status is not :fixed(_)) {
    is_allocation(result.shares, frozen, asked)
  }

  claim every i in 0..bookings.size {
    if bookings[i].status is :fixed(share) { result.shares[i] == share }
  }

  demands = bookings.map(booking => booking.demand())
  if not can_be_filled(frozen, demands) { panic("the rules never let a lot be oversold") }
  var shares = allocate(frozen, demands)
  for position, booking in bookings {
    if booking.fixed_share() is some(share) { shares[position] = share }
  }

  Book { frozen, demands, spares: Spares(frozen, demands), shares }
}

// How many more cartons someone who accepts these grades could get.
pub fn Book.room_for(self, grades: GradeSet) -> Int {
  claim is_room(@frozen, @demands, grades, result)

  @spares.room_for(grades)
}

// The room for each set of a species' grades, by that set's number.
pub fn Book.room_by_set(self, grade_count: Int) -> List<Int> {
  require 1 <= grade_count <= grades.max_grades
  claim result.size == 1 << grade_count
  claim every number, most in result { is_room(@frozen, @demands, GradeSet.numbered(number), most) }

  List.filled_by(1 << grade_count, number => @room_for(GradeSet.numbered(number)))
}

// The cartons of a grade that no order has been given.
pub fn Book.unsold(self, grade: grades.Grade) -> Int {
  claim result == @frozen[grade] - given(@shares, grade)

  @frozen[grade] - @shares.sum(share => share[grade])
}
