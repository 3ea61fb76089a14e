// Takes the model's steps on the real server, and compares all that the server shows with the
// model.
import calls { Edit, Seen }
import server/scenarios { Call, TestClient }
import ../../share/grades { Grade }
import ../../share/money { Kilos, Kroner, Price, Prices, price_list }
import ../account { joined, signed_in }
import ../cuts { ChosenCut }
import ../hold
import ../landing
import ../model {
  Either, Few, LotAt, Model, ModelLot, ModelTrip, Step, Wish, amount_of, grades_in, weight_levels,
}
import ../orders { GradeShare, ShownOrder, Terms }
import ../prices
import ../reports
import ../state { CartonWeight }
import ../trips
import ../unloading { Line }
import ./buyer_calls { as_seen }
import ./sales { havbris, march }

pub data Listed { name: Text, carton_kg: CartonWeight, grades: List<Text> }

// Neither these nor their grades are in alphabetical order, so a list that's sorted so would
// differ.
pub const listed: List<Listed> = [
  Listed { name: "Ling", carton_kg: 22.5, grades: ["Long", "Middling", "Baby"] },
  Listed { name: "Cod", carton_kg: 25.0, grades: ["4+", "2-4", "1-2", "0-1"] },
]

const buyer_names: List<Text> = ["ann", "Bo"]
const references: List<Text> = ["", "PO 1", "PO 2", " "]

fn terms_for(wish: Wish) -> Terms {
  ticks = grades_in(wish.ticked).map(grade => Grade(grade))
  Terms { cartons: wish.cartons, grades: ticks, reference: references[wish.reference] }
}

fn prices_for(in_ore: Map<Int, Int>) -> Prices {
  var by_grade = money.no_prices
  for grade, price in in_ore { by_grade[grade] = Price.units(price) }
  by_grade
}

pub type Market { pub office: TestClient, buyers: List<TestClient>, pub trips: List<Text> }

pub fn Market.open() -> Market {
  office = signed_in("admin")
  first = office.send(Server.trips.open(havbris()))
  for it in listed {
    _ = office.send(Server.hold.add_species(first, it.name, it.carton_kg, it.grades.join("\n")))
  }

  second = office.send(Server.trips.open(havbris()))
  Market { office, buyers: buyer_names.map(name => joined(name)), trips: [first, second] }
}

fn Market.shown_lot(self, at: LotAt) -> hold.ShownLot {
  copy @buyers[0].send(Server.hold.lots(@trips[at.trip]))[at.species]
}

fn Market.orders_in(self, at: LotAt) -> List<ShownOrder> {
  @office.send(Server.orders.for_office(@trips[at.trip]))
    .filter(it => it.species == listed[at.species].name)
}

// ## Taking a step

// The call for a step, from someone whose screen is up to date. It's none if there's no order to
// pick.
pub fn Market.call_for(self, model: Model, step: Step) -> Call? {
  (trip, quote) = (@trips[step.trip()], prices_for(model.quote(step)))
  match step {
    :count(at, frozen) => {
      was = @tally(trip)
      var now = copy was
      for grade, edit it in now.lots[at.species].grades { it.cartons = frozen[grade] }
      @office.new_call(Server.reports.enter(trip, Edit.of(was, now), march(1), ""))
    }
    :report(which_trip, recounts) => {
      was = @tally(trip)
      var now = copy was, chosen = List<ChosenCut>()
      for species, recount in recounts {
        for grade, edit it in now.lots[species].grades { it.cartons = recount.frozen[grade] }
        for position, order in @orders_in(LotAt { trip: which_trip, species }) {
          cartons = recount.left_for(position) else continue
          chosen.push(ChosenCut { order: as_seen(order), cartons })
        }
      }

      change = Edit.of(was, now)
      @office.new_call(Server.reports.enter(trip, change, march(1), "", "A recount.", chosen))
    }
    :price(at, levels) => {
      (lot, now) = (@shown_lot(at), prices_for(model.lot(at).with_prices(levels).prices))
      change =
        Edit.of(price_list(lot.prices[..lot.grades.size]), price_list(now[..lot.grades.size]))
      @office.new_call(Server.prices.set(trip, lot.id, change))
    }
    :weigh(at, level) => {
      lot = @shown_lot(at)
      change = Edit.of(lot.carton_kg, CartonWeight.units(weight_levels[level]))
      @office.new_call(Server.hold.correct_weight(trip, lot.id, change))
    }
    :place(at, buyer, wish) => {
      lot = @shown_lot(at)
      @buyers[buyer].new_call(
        Server.orders.place(trip, lot.id, terms_for(wish), quote, lot.carton_kg)
      )
    }
    :change(at, which, _) | :cancel(at, which) | :cut(at, which, _) => {
      position = try model.lot(at).pick(which)
      (order, buyer) =
        (copy @orders_in(at)[position], @buyers[model.lot(at).orders[position].buyer])
      seen = Seen.of(as_seen(order))
      match step {
        :change(_, _, wish) => buyer.new_call(
          Server.orders.change(
            order.id,
            Edit.of(order.terms, terms_for(wish)),
            quote,
            @shown_lot(at).carton_kg,
          )
        )
        :cut(_, _, left) => @office.new_call(Server.cuts.cut(seen, left, "A recount."))
        else => buyer.new_call(Server.orders.cancel(seen))
      }
    }
    :land(_) =>
      @office.new_call(Server.landing.fix(Seen.of(@office.send(Server.unloading.plan(trip)).stamp)))
  }
}

// A trip that has landed has no blank report, so this makes one from its lots.
fn Market.tally(self, trip: Str) -> reports.Tally {
  lots = @office.send(Server.hold.lots(trip)).map(lot => reports.LotTally {
    id: lot.id,
    grades: List.filled_by(lot.grades.size, grade => reports.GradeTally {
      id: "{lot.id}/{grade}",
      cartons: lot.grades[grade].frozen,
    }),
  })

  reports.Tally { lots }
}

// A refusal has to be the server's own, and not a crash or a broken rule.
pub fn is_accepted(call: Call) -> Bool {
  status = call.send().status()
  expect status < 500
  status == 200
}

pub fn Market.play(self, edit model: Model, step: Step) {
  call = @call_for(model, step) else return
  expect is_accepted(call) == model.try_step(step)
}

// ## Comparing what's shown

// Tells apart the ways that a race may have ended.
pub fn Market.has_orders_of(self, model: Model, at: LotAt) -> Bool {
  @orders_in(at).map(it => (copy it.buyer, copy it.terms, it.is_cancelled, it.cuts.size))
      == model.lot(at).orders
        .map(it => (copy buyer_names[it.buyer], terms_for(it.wish), it.is_cancelled, it.cuts.size))
    and @orders_in(at).map(it => it.prices) == model.lot(at).orders.map(it => prices_for(it.prices))
}

pub fn Market.check(self, model: Model) {
  for trip in 0..=1 {
    for species in 0..=1 {
      @check_lot(model, LotAt { trip, species })
      @check_orders(model, LotAt { trip, species })
    }

    @check_lists(@trips[trip], model.trips[trip])
  }

  for i, shown in @buyers[0].send(Server.trips.list()).reversed() {
    expect (shown.trip.fixed_at is not none) == model.trips[i].is_fixed
    expect shown.totals.map(it => (it.frozen, it.ordered))
      == model.trips[i].lots.map(lot => (lot.frozen.sum(), lot.shares().sum(share => share.sum())))
  }
}

fn unsold(lot: ModelLot) -> List<Int> {
  shares = lot.shares()
  List.filled_by(lot.frozen.size, grade => lot.frozen[grade] - shares.sum(share => share[grade]))
}

pub fn Market.check_lot(self, model: Model, at: LotAt) {
  (lot, shown) = (model.lot(at), @shown_lot(at))
  expect shown.prices == prices_for(lot.prices) and shown.carton_kg.units == lot.tenths_of_kg
  expect shown.grades.map(it => it.frozen) == lot.frozen
  expect shown.grades.map(it => it.unsold) == unsold(lot)
  expect shown.room == lot.room().map(room => if model.trips[at.trip].is_fixed { 0 } else { room })
}

pub fn Market.check_orders(self, model: Model, at: LotAt) {
  (lot, all_shown) = (model.lot(at), @orders_in(at))
  (shares, room) = (lot.shares(), lot.room())
  expect all_shown.size == lot.orders.size
  for i, order in lot.orders {
    shown = all_shown[i]
    expect shown.buyer == buyer_names[order.buyer] and shown.terms == terms_for(order.wish)
    expect shown.is_cancelled == order.is_cancelled
      and shown.cuts.map(it => (it.was, it.now)) == order.cuts
    expect shown.shares == grades_in(order.wish.ticked).map(grade => GradeShare {
      grade: listed[at.species].grades[grade],
      cartons: shares[i][grade],
    })

    expect shown.prices == prices_for(order.prices)
    kg = lot.tenths_of_kg
    amounts = order.prices.map((grade, price) => amount_of(shares[i][grade], kg, price))
    expect shown.amount?.units == if amounts.is_empty() { none } else { amounts.sum() }
    expect amounts.sum() <= order.most

    is_open = not order.is_cancelled and not model.trips[at.trip].is_fixed
    expect shown.could_add == if is_open { room[order.wish.ticked] } else { 0 }
    if is_open {
      others = ModelLot { ..lot, orders: lot.orders[..i] + lot.orders[i + 1..] }
      expect @buyers[order.buyer].send(Server.orders.room_to_change(shown.id)) == others.room()
    }
  }
}

// Each buyer is shown their own part of what the office is.
fn Market.check_lists(self, trip_id: Str, trip: ModelTrip) {
  (plan, orders) =
    (@office.send(Server.unloading.plan(trip_id)), @office.send(Server.orders.for_office(trip_id)))
  expect plan.lists.map(list => (copy list.buyer, copy list.lines)) == lists_for(trip)
  expect plan.unsold == unsold_lines(trip)
  for i, name in buyer_names {
    expect @buyers[i].send(Server.unloading.mine(trip_id))
      == plan.lists.first_where(it => it.buyer == name)
    expect @buyers[i].send(Server.orders.mine(trip_id)) == orders.filter(it => it.buyer == name)
  }
}

pub fn lists_for(trip: ModelTrip) -> List<(Text, List<Line>)> {
  [0, 1]
    .map(buyer => (copy buyer_names[buyer], lines_for(trip, buyer)))
    .filter(it => not it.1.is_empty())
}

fn lines_for(trip: ModelTrip, buyer: Int) -> List<Line> {
  var lines = List<Line>()
  for species, lot in trip.lots {
    shares = lot.shares()
    for grade in 0..lot.frozen.size {
      held = Set.of(lot.orders.filter_map(order => order.prices.get(grade).map(it => it)))
        .into_list()
        .sorted()
      for price in held.map(it => some(it)) + [none] {
        var cartons = 0, amount = 0, marks = List<Text>()
        for i, order in lot.orders {
          if order.buyer != buyer or shares[i][grade] == 0 or order.prices.get(grade) != price {
            continue
          }

          cartons += shares[i][grade]
          amount += amount_of(shares[i][grade], lot.tenths_of_kg, price else 0)
          mark = references[order.wish.reference]
          if not mark.is_blank() and not marks.has(mark) { marks.push(mark) }
        }

        if cartons == 0 { continue }
        lines.push(Line {
          ..line(species, lot, grade, cartons),
          references: marks,
          price: price.map(it => Price.units(it)),
          amount: price.map(_ => Kroner.units(amount)),
        })
      }
    }
  }

  lines
}

pub fn unsold_lines(trip: ModelTrip) -> List<Line> {
  var lines = List<Line>()
  for species, lot in trip.lots {
    for grade, cartons in unsold(lot) {
      if cartons > 0 { lines.push(line(species, lot, grade, cartons)) }
    }
  }

  lines
}

fn line(species: Int, lot: ModelLot, grade: Int, cartons: Int) -> Line {
  Listed { name, grades: names, .. } = listed[species]
  weight = Kilos.units(lot.tenths_of_kg * cartons)
  Line { species: name, grade: names[grade], cartons, weight }
}

// ## The sales

// How one lot's sale begins. The office may set its prices before each order.
pub data Opening { frozen: [Few; 4], orders: [([Few; 4]?, Either, Wish); 4] }

pub fn Market.begin(self, openings: [Opening]) -> Model {
  var model = Model.empty()
  for i, Opening { frozen, orders } in openings {
    at = LotAt { trip: i / 2, species: i % 2 }
    @play(edit model, :count(at, frozen))
    for (new_prices, buyer, wish) in orders {
      if new_prices is some(levels) { @play(edit model, :price(at, levels)) }
      @play(edit model, :place(at, buyer, wish))
    }
  }

  model
}
