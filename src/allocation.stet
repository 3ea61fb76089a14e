// Gives each order for one species its cartons. Earlier orders pick first, and each takes as much
// of its biggest grade as the later ones can spare, then of its next biggest, and so on.
import ../share/grades { Grade, GradeSet, max_grades }
import ./spares { ByGrade, Demand, Spares, can_fill, spare, sum_over }

// ## What it means to fill orders

pub spec fn fills(share: ByGrade, demand: Demand) -> Bool {
  share.sum() == demand.cartons
    and every grade in 0..max_grades { share[grade] == 0 or demand.grades.has(grade) }
}

pub spec fn given(shares: [ByGrade], grade: Grade) -> Int { shares.sum(share => share[grade]) }

// Each order gets exactly its cartons, of grades that it accepts, and no grade is overdrawn.
pub spec fn is_allocation(shares: [ByGrade], frozen: ByGrade, demands: [Demand]) -> Bool {
  shares.size == demands.size
    and (every i in 0..demands.size { fills(shares[i], demands[i]) })
    and (every grade in 0..max_grades { given(shares, grade) <= frozen[grade] })
}

// ## When `can_fill` says yes, there's an allocation

// Returns each order's share, in the order of `demands`.
pub fn allocate(frozen: ByGrade, demands: [Demand]) -> List<ByGrade> {
  proved require can_fill(frozen, demands)
  claim is_allocation(result, frozen, demands)

  var stock = Stock { left: frozen, spares: Spares(frozen, demands) }, shares = List<ByGrade>()
  for at, demand in demands {
    invariant stock.spares.are_of(stock.left, demands[at..]) and can_fill(stock.left, demands[at..])
    invariant shares.size == at and every i in 0..at { fills(shares[i], demands[i]) }
    invariant every grade in 0..max_grades {
      given(shares, grade) + stock.left[grade] == frozen[grade]
    }

    // It's this order's turn, so nothing is held back for it any more.
    stock.spares.add(demand.grades, demand.cartons)
    shares.push(stock.pick(demand, demands[at + 1..]))
  }

  shares
}

// The cartons that haven't been picked, and their spares after the orders that are still to pick.
data Stock { left: ByGrade, spares: Spares }

// Whether the `later` orders can be filled, along with `cartons` more from `grades`.
spec fn Stock.suits(self, later: [Demand], cartons: Int, grades: GradeSet) -> Bool {
  @spares.are_of(@left, later) and every set: GradeSet {
    spare(@left, later, set) >= if set.covers(grades) { cartons } else { 0 }
  }
}

// Takes one order's cartons. `later` is only there for the proof.
fn Stock.pick(edit self, demand: Demand, later: [Demand]) -> ByGrade {
  proved require @suits(later, demand.cartons, demand.grades)
  claim @suits(later, 0, demand.grades) and fills(result, demand)
  claim every grade in 0..max_grades { @left[grade] + result[grade] == (old @left)[grade] }

  var share: ByGrade = [0; max_grades], needed = demand.cartons
  for grade in 0..max_grades {
    invariant @suits(later, needed, demand.grades.from(grade))
    invariant share.sum() + needed == demand.cartons

    // What's taken has left the stock, and is of ticked grades that have had their turn.
    invariant every other in 0..max_grades {
      @left[other] + share[other] == (old @left)[other]
        and (share[other] == 0 or (other < grade and demand.grades.has(other)))
    }

    if demand.grades.has(grade) {
      share[grade] = @take_from(grade, needed, demand.grades, later)
      needed -= share[grade]
    }
  }

  // No grade is left to try, and the empty set has nothing to spare, so nothing more is needed.
  prove spare(@left, later, demand.grades.from(max_grades)) <= 0
  share
}

// Takes what can be spared of one grade. The rest of the order then fits in its smaller grades.
fn Stock.take_from(
  edit self,
  grade: Grade,
  needed: Size,
  grades: GradeSet,
  later: [Demand],
) -> Size {
  proved require @suits(later, needed, grades.from(grade))
  claim result <= needed and @suits(later, needed - result, grades.from(grade + 1))
  claim every other in 0..max_grades {
    @left[other] == (old @left)[other] - if other == grade { result } else { 0 }
  }

  only = GradeSet.only(grade)
  tightest = @spares.bottleneck(only)
  taken = Size(min(needed, @spares.of(tightest)))

  // Between them, the bottleneck and any set that has the smaller grades can spare all that's
  // needed.
  prove every set: GradeSet {
    if set.covers(grades.from(grade + 1)) {
      spare(@left, later, set) + spare(@left, later, tightest) >= needed
    }
  } by {
    spares_overlap(@left, later, set, tightest)
  }

  @left[grade] -= taken
  @spares.add(only, -taken)
  prove every set: GradeSet {
    sum_over(set, other => @left[other])
      == sum_over(set, other => (old @left)[other]) - if set.covers(only) { taken } else { 0 }
  }

  taken
}

// An order may be confined to the union of two sets without being confined to either.
proof fn spares_overlap(frozen: ByGrade, demands: [Demand], a: GradeSet, b: GradeSet) {
  claim spare(frozen, demands, a) + spare(frozen, demands, b)
    >= spare(frozen, demands, a.union(b)) + spare(frozen, demands, a.intersection(b))

  if demands.size > 0 {
    spares_overlap(frozen, demands[1..], a, b)
  } else {
    prove every grade in 0..max_grades {
      a.union(b).has(grade) == (a.has(grade) or b.has(grade))
        and a.intersection(b).has(grade) == (a.has(grade) and b.has(grade))
    }
  }
}

// ## When `can_fill` says no, there's none

pub proof fn no_allocation_is_missed(shares: [ByGrade], frozen: ByGrade, demands: [Demand]) {
  require is_allocation(shares, frozen, demands)
  claim can_fill(frozen, demands)

  prove every set: GradeSet { spare(frozen, demands, set) >= 0 } by {
    confined_orders_draw_on_their_set(shares, demands, set)
  }
}

proof fn confined_orders_draw_on_their_set(shares: [ByGrade], demands: [Demand], set: GradeSet) {
  require shares.size == demands.size
  require every i in 0..demands.size { fills(shares[i], demands[i]) }
  claim demands.sum(demand => demand.confined_to(set))
    <= sum_over(set, grade => given(shares, grade))

  if demands.size > 0 {
    last = demands.size - 1
    confined_orders_draw_on_their_set(shares[..last], demands[..last], set)
    prove demands[last].confined_to(set) <= sum_over(set, grade => shares[last][grade])
  }
}
