// Whether the orders for one species can be filled together, and how much more could be sold.
//
// Take any set of grades. The orders that accept nothing outside it have to be filled from it, and
// what that leaves is the set's *spare*. Hall's marriage theorem says that all the orders can be
// filled exactly when no set's spare is below zero, and allocation.stet proves it. So one list of
// spares answers every question here, however many orders would have to move.
import ../share/grades { Grade, GradeSet, max_grades, set_count }

// A number of cartons for each grade.
pub type ByGrade = [Size; max_grades]

// All that matters here about an order.
pub data Demand { cartons: Size, grades: GradeSet }

// ## What a spare is

pub spec fn sum_over(set: GradeSet, cartons: fn(Int) -> Int) -> Int {
  [0, 1, 2, 3, 4, 5, 6, 7].sum(grade => if set.has(grade) { cartons(grade) } else { 0 })
}

pub spec fn Demand.confined_to(self, set: GradeSet) -> Int {
  if set.covers(@grades) { @cartons } else { 0 }
}

pub spec fn spare(frozen: ByGrade, demands: [Demand], set: GradeSet) -> Int {
  sum_over(set, grade => frozen[grade]) - demands.sum(demand => demand.confined_to(set))
}

pub spec fn can_fill(frozen: ByGrade, demands: [Demand]) -> Bool {
  every set: GradeSet { spare(frozen, demands, set) >= 0 }
}

// One more order from these grades can be filled if it's for up to `most` cartons, and not
// otherwise.
pub spec fn is_room(frozen: ByGrade, demands: [Demand], grades: GradeSet, most: Int) -> Bool {
  every cartons: Size {
    can_fill(frozen, demands + [Demand { cartons, grades }]) == (cartons <= most)
  }
}

// ## Working them out

pub fn total_in(cartons: ByGrade, set: GradeSet) -> Int {
  claim result == sum_over(set, grade => cartons[grade])

  var total = 0
  for grade in 0..max_grades {
    if set.has(grade) { total += cartons[grade] }
  }

  total
}

pub type Spares { pub readonly by_set: [Int; set_count] }

pub spec fn Spares.are_of(self, frozen: ByGrade, demands: [Demand]) -> Bool {
  every set: GradeSet { @of(set) == spare(frozen, demands, set) }
}

pub fn Spares.new(frozen: ByGrade, demands: [Demand]) -> Spares {
  claim result.are_of(frozen, demands)

  var spares = Spares { by_set: [0; set_count] }
  for bits in 0..set_count {
    spares.by_set[bits] = total_in(frozen, GradeSet.numbered(bits))
  }

  for demand in demands { spares.add(demand.grades, -demand.cartons) }
  spares
}

pub fn Spares.of(self, set: GradeSet) -> Int { @by_set[set.bits] }

// Adds to the spare of each set that has all of `grades`.
pub fn Spares.add(edit self, grades: GradeSet, cartons: Int) {
  claim every set: GradeSet {
    @of(set) == (old self).of(set) + if set.covers(grades) { cartons } else { 0 }
  }

  for bits in 0..set_count {
    if GradeSet.numbered(bits).covers(grades) { @by_set[bits] += cartons }
  }
}

// Of the sets that have all of `grades`, one with the least to spare.
pub fn Spares.bottleneck(self, grades: GradeSet) -> GradeSet {
  claim result.covers(grades)
  claim every set: GradeSet {
    if set.covers(grades) { @of(result) <= @of(set) }
  }

  var tightest = grades
  for bits in 0..set_count {
    set = GradeSet.numbered(bits)
    if set.covers(grades) and @of(set) < @of(tightest) { tightest = set }
  }

  tightest
}

// The largest order for these grades that could be added.
pub fn Spares.room_for(self, grades: GradeSet) -> Int { @of(@bottleneck(grades)) }

// The set that's furthest from filling its orders, if any is short.
pub fn Spares.shortage(self) -> GradeSet? {
  claim (result is none) == every set: GradeSet { @of(set) >= 0 }

  tightest = @bottleneck(GradeSet { bits: 0 })
  if @of(tightest) < 0 { tightest } else { none }
}

pub fn can_be_filled(frozen: ByGrade, demands: [Demand]) -> Bool {
  claim result == can_fill(frozen, demands)

  Spares(frozen, demands).shortage() is none
}
