import ./model { Few }

fn order(cartons: Size, grades: [Grade]) -> Demand {
  Demand { cartons, grades: GradeSet.of(grades) }
}

fn three(big: Size, medium: Size, small: Size) -> ByGrade { [big, medium, small, 0, 0, 0, 0, 0] }

test "a flexible order moves down to make room for a particular one" {
  (frozen, flexible) = (three(100, 80, 0), order(100, [0, 1]))
  expect allocate(frozen, [flexible]) == [three(100, 0, 0)]
  expect Spares(frozen, [flexible]).room_for(GradeSet.only(0)) == 80
  expect allocate(frozen, [flexible, order(70, [0])]) == [three(30, 70, 0), three(70, 0, 0)]
}

test "one order can push another, which pushes a third" {
  (frozen, earlier) = (three(10, 10, 10), [order(10, [0, 1]), order(10, [1, 2])])
  expect Spares(frozen, earlier).room_for(GradeSet.only(0)) == 10
  expect allocate(frozen, earlier + [order(10, [0])])
    == [three(0, 10, 0), three(0, 0, 10), three(10, 0, 0)]
}

test "a carton that suits two grades' worth of room is only counted once" {
  spares = Spares(three(10, 10, 0), [order(10, [0, 1])])
  expect spares.room_for(GradeSet.of(each([0], [1]))) == 10
  expect spares.room_for(GradeSet.of([0, 1])) == 10
}

test "the last grade is used like any other, and an empty hold has no room" {
  frozen: ByGrade = [1, 0, 0, 0, 0, 0, 0, 5]
  expect allocate(frozen, [order(6, [0, 7])]) == [frozen]
  expect Spares(three(0, 0, 0), []).room_for(GradeSet.of([0, 1, 2])) == 0
}

// ## Against a slow model that knows nothing of spares

pub data SmallOrder { cartons: Few, accepts: [Bool; 4] }

fn SmallOrder.demand(self) -> Demand {
  order(@cartons, [0, 1, 2, 3].filter(grade => @accepts[grade]).map(grade => Grade(grade)))
}

// Tries each grade for each carton in turn.
pub fn is_possible(frozen: [Int; 4], orders: [SmallOrder]) -> Bool {
  first = orders.first() else return true
  if first.cartons == 0 { return is_possible(frozen, orders[1..]) }
  for grade in 0..4 {
    if not first.accepts[grade] or frozen[grade] == 0 { continue }
    var left = frozen
    left[grade] -= 1
    if is_possible(left, [SmallOrder { ..first, cartons: first.cartons - 1 }] + orders[1..]) {
      return true
    }
  }

  false
}

test "orders are accepted just when the model can fill them, and the first picks best" (
  stock: [Few; 4],
  orders: [SmallOrder; 5],
) {
  frozen: ByGrade = [stock[0], stock[1], stock[2], stock[3], 0, 0, 0, 0]
  counts: [Int; 4] = [stock[0], stock[1], stock[2], stock[3]]
  var accepted = List<SmallOrder>()
  for new in orders {
    room = Spares(frozen, accepted.map(it => it.demand())).room_for(new.demand().grades)
    expect (new.cartons <= room) == is_possible(counts, accepted + [new])
    if new.cartons <= room { accepted.push(new) }
  }

  // The first order couldn't have had one more carton of the biggest grade.
  first = accepted.first() else return
  biggest = allocate(frozen, accepted.map(it => it.demand()))[0][0]
  if first.accepts[0] and biggest < first.cartons {
    greedy = SmallOrder { cartons: biggest + 1, accepts: [true, false, false, false] }
    rest = SmallOrder { ..first, cartons: first.cartons - biggest - 1 }
    expect not is_possible(counts, [greedy, rest] + accepted[1..])
  }
}
