// Plays generated sales through the real server, beside a model that tries each carton in each
// grade. The proofs cover the sums, and this covers the code that feeds them and uses their
// answers.
import calls { Edit, Seen }
import server/scenarios { TestClient }
import ../share/grades { Grade }
import ./account { joined }
import ./allocation { Few, SmallOrder, is_possible }
import ./cuts
import ./hold { Sale, open_sale }
import ./landing { fixing }
import ./main { play }
import ./orders { SeenOrder, ShownOrder, Terms, cartons_of }
import ./reports { report }

type Wanted = Int where 1 <= it <= 3
type Ticked = Int where 1 <= it <= 7  // A bit for each of the three grades.

// `which` picks one of the orders that stand.
type Step =
  | count(frozen: [Few; 3])
  | place(cartons: Wanted, ticked: Ticked)
  | change(which: Few, cartons: Wanted, ticked: Ticked)
  | cancel(which: Few)
  | cut_by_one(which: Few)

data Model { frozen: [Int; 4] = [0; 4], orders: List<SmallOrder> = [] }

fn Model.is_possible(self) -> Bool { is_possible(@frozen, @orders) }

fn small_order(cartons: Few, ticked: Ticked) -> SmallOrder {
  SmallOrder { cartons, accepts: [ticked & 1 != 0, ticked & 2 != 0, ticked & 4 != 0, false] }
}

fn terms(cartons: Wanted, ticked: Ticked) -> Terms {
  Terms {
    cartons,
    grades: [0, 1, 2].filter(grade => (ticked >> grade) & 1 == 1).map(it => Grade(it)),
  }
}

type Market { sale: Sale, buyers: List<TestClient> }

fn Market.standing(self) -> List<ShownOrder> {
  @sale.office.send(Server.orders.for_office(@sale.trip)).filter(order => not order.is_cancelled)
}

fn Market.buyer_of(self, order: ShownOrder) -> read TestClient {
  @buyers[if order.buyer == "ann" { 0 } else { 1 }]
}

// Sends the step to the server, and returns whether it was accepted. The model takes it regardless.
fn Market.try_step(self, edit model: Model, step: Step) -> Bool {
  match step {
    :count(frozen) => {
      model.frozen = [frozen[0], frozen[1], frozen[2], 0]
      not (report(@sale, [frozen[0], frozen[1], frozen[2]]) fails _)
    }
    :place(cartons, ticked) => {
      model.orders.push(small_order(cartons, ticked))
      placing = Server.orders.place(@sale.trip, @sale.lot, terms(cartons, ticked))
      @buyers[model.orders.size % 2].post_call(placing).status() == 200
    }
    :change(which, _, _) | :cancel(which) | :cut_by_one(which) =>
      model.orders.is_empty() or @try_on_order(edit model, which % model.orders.size, step)
  }
}

fn Market.try_on_order(self, edit model: Model, at: Int, step: Step) -> Bool {
  order = copy @standing()[at]
  seen = Seen.of(SeenOrder { id: order.id, terms: order.terms })
  reply = match step {
    :change(_, cartons, ticked) => {
      model.orders[at] = small_order(cartons, ticked)
      @buyer_of(order)
        .post_call(Server.orders.change(order.id, Edit.of(order.terms, terms(cartons, ticked))))
    }
    :cut_by_one(_) => {
      model.orders[at].cartons -= 1
      @sale.office.post_call(Server.cuts.cut(seen, order.terms.cartons - 1, "A recount."))
    }
    else => {
      model.orders[at].cartons = 0
      @buyer_of(order).post_call(Server.orders.cancel(seen))
    }
  }

  model.orders.retain(it => it.cartons > 0)
  reply.status() == 200
}

fn Market.check_shares(self, model: Model) {
  (orders, lot) = (@standing(), copy @sale.lots()[0])
  expect orders.map(order => cartons_of(order).sum())
    == model.orders.map(order => Int(order.cartons))
  var left = model.frozen
  for i, order in orders {
    for j, grade in order.terms.grades {
      expect model.orders[i].accepts[grade]
      left[grade] -= order.shares[j].cartons
    }
  }

  expect left.all(cartons => cartons >= 0) and lot.grades.map(grade => grade.unsold) == left[..3]
}

// The room that's shown for each set of grades can be had, and one more carton can't.
fn Market.check_room(self, model: Model) {
  room = copy @sale.lots()[0].room
  for ticked in 1..=7 {
    exact = model.orders + List.filled(room[ticked], small_order(1, ticked))
    expect is_possible(model.frozen, exact)
    expect not is_possible(model.frozen, exact + [small_order(1, ticked)])
  }
}

test "the server accepts just what the model can fill, and lands what it showed" (
  frozen: [Few; 3],
  orders: [(Wanted, Ticked); 3],
  steps: [Step; 6],
) with scenarios {
  set_time_limit(5m)
  play(() => {
    market = Market { sale: open_sale(), buyers: [joined("ann"), joined("bo")] }
    var model = Model {}
    opening = [Step.count(frozen)] + orders.map(((cartons, ticked)) => Step.place(cartons, ticked))
    for step in opening + steps[..] {
      var next = copy model
      is_accepted = market.try_step(edit next, step)
      expect is_accepted == next.is_possible()
      if is_accepted { model = next }
      market.check_shares(model)
    }

    market.check_room(model)
    shown = market.standing().map(order => cartons_of(order))
    market.sale.office.send(fixing(market.sale))
    expect market.standing().map(order => cartons_of(order)) == shown
    market.check_shares(model)
  })
}
