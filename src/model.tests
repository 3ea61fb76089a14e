// A slow model of a sale, which tries each carton in each grade. It's written from SPEC.md and
// NOTES.md, and shares no code with the server.

pub type Few = Int where 0 <= it <= 3
pub type Wanted = Int where 1 <= it <= 3
pub type Ticked = Int where 1 <= it <= 15  // A bit for each of up to four grades.
pub data Wish { cartons: Wanted, ticked: Ticked, reference: Few = 0 }

// There are two trips, two species on each, and two buyers.
pub type Either = Int where 0 <= it <= 1
pub data LotAt { trip: Either, species: Either }

// One species' part of a report, with the cartons that the office enters to leave its first orders.
pub data Recount { frozen: [Few; 4], left: [Few?; 4] = [none; 4] }

// `which` picks one of a lot's orders, which may have been cancelled.
pub type Step =
  | count(lot: LotAt, frozen: [Few; 4])
  | report(trip: Either, recounts: [Recount; 2])
  | price(lot: LotAt, levels: [Few; 4])
  | weigh(lot: LotAt, level: Few)
  | place(lot: LotAt, buyer: Either, wish: Wish)
  | change(lot: LotAt, which: Few, wish: Wish)
  | cancel(lot: LotAt, which: Few)
  | cut(lot: LotAt, which: Few, left: Few)
  | land(trip: Either)

// Each cut is the cartons that there were, and those that it left. Prices are in øre, by grade,
// and `most` is what its form last said that it could cost.
pub data ModelOrder {
  buyer: Either,
  wish: Wish,
  is_cancelled: Bool = false,
  cuts: List<(Int, Int)> = [],
  prices: Map<Int, Int> = Map(),
  most: Int = 0,
}

pub data ModelLot {
  frozen: List<Int>,
  tenths_of_kg: Int = 250,
  orders: List<ModelOrder> = [],
  prices: Map<Int, Int> = Map(),
}

pub data ModelTrip { lots: List<ModelLot>, is_fixed: Bool = false }
pub data Model { trips: List<ModelTrip> }

// The first species has three grades, and the second has four.
pub fn Model.empty() -> Model {
  trip = ModelTrip {
    lots: [ModelLot { frozen: [0, 0, 0], tenths_of_kg: 225 }, ModelLot { frozen: [0, 0, 0, 0] }],
  }

  Model { trips: [copy trip, trip] }
}

pub fn Model.lot(self, at: LotAt) -> edit ModelLot { @trips[at.trip].lots[at.species] }

// ## Who could get what

pub fn grades_in(ticked: Int) -> List<Int> {
  [0, 1, 2, 3].filter(grade => (ticked >> grade) & 1 == 1)
}

// The ticks of each carton that these orders ask for.
fn cartons_of(orders: [ModelOrder]) -> List<Int> {
  orders
    .filter(order => not order.is_cancelled)
    .flat_map(order => List.filled(order.wish.cartons, Int(order.wish.ticked)))
}

// What could be left in the hold, for each way of finding all of these cartons.
fn leftovers(frozen: List<Int>, cartons: [Int]) -> List<List<Int>> {
  var ways: List<List<Int>> = [frozen]
  for ticked in cartons {
    var next = Set<List<Int>>()
    for way in ways {
      for grade in grades_in(ticked) {
        if way[grade] > 0 { next.add(less_one(way, grade)) }
      }
    }

    ways = next.into_list()
  }

  ways
}

fn less_one(take counts: List<Int>, grade: Int) -> List<Int> {
  counts[grade] -= 1
  counts
}

fn ModelLot.is_possible(self) -> Bool {
  @orders.all(order => order.wish.ticked < 1 << @frozen.size)
    and not leftovers(@frozen, cartons_of(@orders)).is_empty()
}

// The most that could be left in each set of grades.
pub fn ModelLot.room(self) -> List<Int> {
  ways = leftovers(@frozen, cartons_of(@orders))
  List.filled_by(1 << @frozen.size, ticked => {
    ways.map(way => grades_in(ticked).sum(grade => way[grade])).max() else panic("it's oversold")
  })
}

// Each carton in turn comes from the biggest grade that leaves a way to find all the later ones.
pub fn ModelLot.shares(self) -> List<List<Int>> {
  var left = copy @frozen, later = cartons_of(@orders), shares = List<List<Int>>()
  for order in @orders {
    var share = List.filled(@frozen.size, 0)
    for ticked in cartons_of([copy order]) {
      _ = later.remove(0)
      grade = grades_in(ticked)
          .first_where(it => left[it] > 0 and not leftovers(less_one(left, it), later).is_empty())
        else panic("it's oversold")
      left[grade] -= 1
      share[grade] += 1
    }

    shares.push(share)
  }

  shares
}

// The cartons that can't be found, if as many as possible are.
pub fn ModelLot.fewest_to_cut(self) -> Int {
  var ways: List<List<Int>> = [copy @frozen]
  for ticked in cartons_of(@orders) {
    ways = Set.of(ways + ways.flat_map(way => leftovers(way, [ticked]))).into_list()
  }

  found = ways.map(way => @frozen.sum() - way.sum()).max() else panic("finding none is a way")
  cartons_of(@orders).size - found
}

// A grade is short if one more carton of it would save a cut.
pub fn ModelLot.short_grades(self) -> List<Int> {
  grades_in((1 << @frozen.size) - 1).filter(grade => {
    var fuller = copy self
    fuller.frozen[grade] += 1
    fuller.fewest_to_cut() < @fewest_to_cut()
  })
}

// ## Prices

// There are few, so that orders often share one. A carton of 22.5 kg rounds down at each.
const price_levels = [4125, 1, 99_999, 4127]

pub fn ModelLot.with_prices(self, levels: [Few; 4]) -> ModelLot {
  all_grades = grades_in((1 << @frozen.size) - 1)
  ModelLot { ..self, prices: Map.of(all_grades, grade => (grade, price_levels[levels[grade]])) }
}

fn ModelLot.current_prices(self, wish: Wish) -> Map<Int, Int> {
  var prices = copy @prices
  prices.retain((grade, _) => grades_in(wish.ticked).has(grade))
  prices
}

fn ModelLot.prices_after_change(self, order: ModelOrder, wish: Wish) -> Map<Int, Int> {
  var prices = @current_prices(wish)
  if order.prices.is_empty() or wish.cartons > order.wish.cartons { return prices }
  for grade in grades_in(order.wish.ticked & wish.ticked) { prices[grade] = order.prices[grade] }
  prices
}

// What a buyer's form shows for this step. Other steps have no prices.
pub fn Model.quote(self, step: Step) -> Map<Int, Int> {
  match step {
    :place(at, _, wish) => @lot(at).current_prices(wish)
    :change(at, which, wish) => {
      position = @lot(at).pick(which) else return Map()
      @lot(at).prices_after_change(@lot(at).orders[position], wish)
    }
    else => Map()
  }
}

// In whole øre. It's counted up a carton at a time, in tenths of an øre.
pub fn amount_of(cartons: Int, tenths_of_kg: Int, price: Int) -> Int {
  var tenths = 0
  for _ in 0..cartons { tenths += tenths_of_kg * price }
  tenths.floor_div(10)
}

// ## Weights

// In tenths of a kilo. At 0.01 kr, the step from 25.0 to 25.1 is lost in the rounding.
pub const weight_levels = [225, 250, 251, 124]

// The most that any way of giving it its cartons would cost. An unpriced order costs nothing yet.
fn ModelOrder.dearest(self, tenths_of_kg: Int) -> Int {
  plenty = List.filled(4, Int(@wish.cartons))
  costs = leftovers(plenty, cartons_of([copy self])).map(left => {
    @prices.map((grade, price) => amount_of(plenty[grade] - left[grade], tenths_of_kg, price)).sum()
  })

  costs.max() else panic("there's plenty")
}

fn ModelLot.with_weight(self, tenths_of_kg: Int) -> ModelLot? {
  if @orders.any(order => order.dearest(tenths_of_kg) > order.most) { return none }
  ModelLot { ..self, tenths_of_kg }
}

// The order once its buyer has saved it from the form for this step.
fn Model.as_quoted(self, step: Step, at: LotAt, take order: ModelOrder) -> ModelOrder {
  order.prices = @quote(step)
  order.most = order.dearest(@lot(at).tenths_of_kg)
  order
}

// ## Steps

// Takes the step, unless it should be refused, and returns whether it did.
pub fn Model.try_step(edit self, step: Step) -> Bool {
  next = @after(step) else return false
  if not next.trips.all(trip => trip.lots.all(lot => lot.is_possible())) { return false }
  self = next
  true
}

fn Model.after(self, step: Step) -> Model? {
  if @trips[step.trip()].is_fixed { return none }
  var next = copy self
  match step {
    :count(at, frozen) => next.lot(at) = @lot(at).with_counts(frozen)
    :report(trip, recounts) => {
      for species, edit lot in next.trips[trip].lots { lot = try lot.after(recounts[species]) }
    }
    :price(at, levels) => next.lot(at) = @lot(at).with_prices(levels)
    :weigh(at, level) => next.lot(at) = try @lot(at).with_weight(weight_levels[level])
    :place(at, buyer, wish) =>
      next.lot(at).orders.push(@as_quoted(step, at, ModelOrder { buyer, wish }))
    :change(at, which, _) | :cancel(at, which) | :cut(at, which, _) => {
      position = try @lot(at).pick(which)
      order = try @lot(at).orders[position].after(step)
      next.lot(at).orders[position] = if step is :change(_, _, _) {
        @as_quoted(step, at, order)
      } else {
        order
      }
    }
    :land(trip) => next.trips[trip].is_fixed = true
  }

  next
}

pub fn ModelLot.with_counts(self, frozen: [Few; 4]) -> ModelLot {
  ModelLot { ..self, frozen: List.filled_by(@frozen.size, grade => Int(frozen[grade])) }
}

fn ModelLot.after(self, recount: Recount) -> ModelLot? {
  var next = @with_counts(recount.frozen)
  is_short = not next.is_possible()
  for position, order in @orders {
    left = recount.left_for(position) else continue
    if not order.is_cancelled and left == order.wish.cartons { continue }
    if not is_short { return none }
    next.orders[position] = try order.cut_to(left)
  }

  next
}

pub fn Recount.left_for(self, position: Int) -> Few? {
  if position < @left.size { @left[position] } else { none }
}

fn ModelOrder.after(self, step: Step) -> ModelOrder? {
  if @is_cancelled { return none }
  match step {
    :change(_, _, wish) => ModelOrder { ..self, wish }
    :cut(_, _, left) => @cut_to(left)
    else => ModelOrder { ..self, is_cancelled: true }
  }
}

fn ModelOrder.cut_to(self, left: Few) -> ModelOrder? {
  if @is_cancelled or left >= @wish.cartons { return none }
  wish = Wish { ..@wish, cartons: Wanted.of(left) else @wish.cartons }
  ModelOrder {
    ..self,
    wish,
    is_cancelled: left == 0,
    cuts: @cuts + [(Int(@wish.cartons), Int(left))],
  }
}

pub fn ModelLot.pick(self, which: Few) -> Int? {
  if @orders.is_empty() { none } else { which % @orders.size }
}

// The same step, for this lot. A report leaves the trip's other lot empty.
pub fn Step.on(self, at: LotAt) -> Step {
  match self {
    :count(_, frozen) => :count(at, frozen)
    :report(_, recounts) => {
      var only = [Recount { frozen: [0; 4] }; 2]
      only[at.species] = recounts[at.species]
      :report(at.trip, only)
    }
    :price(_, levels) => :price(at, levels)
    :weigh(_, level) => :weigh(at, level)
    :place(_, buyer, wish) => :place(at, buyer, wish)
    :change(_, which, wish) => :change(at, which, wish)
    :cancel(_, which) => :cancel(at, which)
    :cut(_, which, left) => :cut(at, which, left)
    :land(_) => :land(at.trip)
  }
}

pub fn Step.trip(self) -> Either {
  match self {
    :count(at, _)
      | :price(at, _)
      | :weigh(at, _)
      | :place(at, _, _)
      | :change(at, _, _)
      | :cancel(at, _)
      | :cut(at, _, _) => at.trip
    :report(trip, _) | :land(trip) => trip
  }
}

test "the model moves one order to make room for another, as the brief describes" {
  flexible = ModelOrder { buyer: 0, wish: Wish { cartons: 3, ticked: 0b011 } }
  var lot = ModelLot { frozen: [3, 2, 1], orders: [flexible] }
  expect lot.shares() == [[3, 0, 0]] and lot.room() == [0, 2, 2, 2, 1, 3, 3, 3]
  lot.orders.push(ModelOrder { buyer: 1, wish: Wish { cartons: 2, ticked: 0b001 } })
  expect lot.shares() == [[1, 2, 0], [2, 0, 0]]
}
