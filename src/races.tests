// People who act at the same moment. A simulation tries few orders of a server's tasks, since its
// runs are long, so each of these takes generated delays, and every input runs in another order.
import tasks
import server/scenarios { Call, wait }
import ./account { joined }
import ./main { play }
import ./model { Either, Few, LotAt, Model, Step, Wish }
import ./trips
import ./helpers/buyer_calls {
  changing, first_order, large, of_any, of_large, ordering, orders_of, small, standing,
}
import ./helpers/market { Market, is_accepted, lists_for, unsold_lines }
import ./helpers/office_calls { correcting, fixing, leaving, pricing, recounting, weight_of }
import ./helpers/sales { priced_sale, stocked_sale }

with scenarios

// Sends each call after its delay in milliseconds, and returns which were accepted.
fn race(calls: [Call], delays: [Few]) -> List<Bool> {
  simulate(only: [], () => tasks.map_index(calls.size, i => {
    wait(1ms * delays[i])
    is_accepted(calls[i])
  }))
}

test "five buyers race for 30 cartons each of 100, and exactly three get them" (delays: [Few; 5]) {
  set_time_limit(5m)
  play(() => {
    sale = stocked_sale()
    buyers = ["ann", "bo", "cy", "di", "ed"].map(name => joined(name))
    accepted = race(buyers.map(buyer => buyer.new_call(ordering(sale, of_large(30)))), delays)
    expect accepted.count(it => it) == 3
    expect buyers.map(buyer => orders_of(buyer, sale).size == 1) == accepted
    expect sale.lots()[0].grades[large].unsold == 10
  })
}

test "an order that races the landing is either refused, or stops it until the office has seen it" (
  delays: [Few; 2],
) {
  set_time_limit(5m)
  play(() => {
    (sale, ann) = (stocked_sale(), joined("ann"))
    accepted = race(
      [ann.new_call(ordering(sale, of_any(5, [small]))), sale.office.new_call(fixing(sale))],
      delays,
    )
    if sale.office.send(Server.trips.one(sale.trip)).fixed_at is none {
      expect accepted == [true, false] and orders_of(ann, sale).size == 1
    } else {
      expect accepted == [false, true] and orders_of(ann, sale).is_empty()
    }
  })
}

test "nobody gets the cartons that a report's cut frees, however soon they order" (
  delays: [Few; 3],
) {
  set_time_limit(5m)
  play(() => {
    (sale, ann, bo) = (stocked_sale(), joined("ann"), joined("bo"))
    _ = ann.send(ordering(sale, of_large(100)))
    calls = [
      sale.office.new_call(recounting(sale, 80, [leaving(orders_of(ann, sale)[0], 80)])),
      ann.new_call(ordering(sale, of_large(1))),
      bo.new_call(ordering(sale, of_large(20))),
    ]

    expect race(calls, delays) == [true, false, false]
    expect standing(ann, sale) == [(80, ["100 to 80: Recount"])]
  })
}

test "an order that races a change of price gets the price that it was shown, or is refused" (
  delays: [Few; 3],
) {
  set_time_limit(5m)
  play(() => {
    (sale, ann, bo) = (priced_sale(), joined("ann"), joined("bo"))
    _ = bo.send(ordering(sale, of_large(1), [60.00]))
    calls = [
      sale.office.new_call(pricing(sale, [64.00, 50.00, 40.00])),
      ann.new_call(ordering(sale, of_large(10), [60.00])),
      bo.new_call(changing(first_order(bo, sale), of_large(20), [60.00])),
    ]

    accepted = race(calls, delays)
    expect accepted[0]
    expect orders_of(ann, sale).map(it => it.amount == 15_000.00) == [true].filter(_ => accepted[1])
    expect first_order(bo, sale).amount == if accepted[2] { 30_000.00 } else { 1500.00 }
  })
}

test "of an order and a heavier carton that race, exactly one is accepted" (delays: [Few; 2]) {
  set_time_limit(5m)
  play(() => {
    (sale, ann) = (priced_sale(), joined("ann"))
    calls = [
      sale.office.new_call(correcting(sale, 27.5)),
      ann.new_call(ordering(sale, of_large(10), [60.00], 25.0)),
    ]

    if race(calls, delays) is [true, is_placed] {
      expect not is_placed and weight_of(sale) == 27.5 and orders_of(ann, sale).is_empty()
    } else {
      expect weight_of(sale) == 25.0 and first_order(ann, sale).amount == 15_000.00
    }
  })
}

// ## Any three steps, on one lot

const contested = LotAt { trip: 0, species: 1 }

// A step is also refused if what it was decided on has changed since `seen`.
fn try_late_step(edit model: Model, seen: Model, step: Step) -> Bool {
  (was, now) = (seen.lot(contested), copy model.lot(contested))
  (old_trip, new_trip) = (seen.trips[contested.trip], copy model.trips[contested.trip])
  is_as_seen = match step {
    :count(_, _) => now.frozen == was.frozen
    :report(_, recounts) => now.frozen == was.frozen and [0, 1, 2, 3].all(i => {
      recounts[contested.species].left[i] is none or now.orders[i].wish == was.orders[i].wish
    })
    :price(_, _) => now.prices == was.prices
    :weigh(_, _) | :place(_, _, _) => now.tenths_of_kg == was.tenths_of_kg
    :change(_, which, _) =>
      now.orders[which].wish == was.orders[which].wish and now.tenths_of_kg == was.tenths_of_kg
    :cancel(_, which) | :cut(_, which, _) => now.orders[which].wish == was.orders[which].wish
    :land(_) => lists_for(new_trip) == lists_for(old_trip)
      and unsold_lines(new_trip) == unsold_lines(old_trip)
  }

  is_as_seen and model.quote(step) == seen.quote(step) and model.try_step(step)
}

const turns: List<[Int; 3]> = [[0, 1, 2], [0, 2, 1], [1, 0, 2], [1, 2, 0], [2, 0, 1], [2, 1, 0]]

// The ways that the sale could stand, if the steps took turns and gave these answers.
fn explanations(seen: Model, steps: [Step], accepted: [Bool]) -> List<Model> {
  var found = List<Model>()
  for turn in turns {
    var model = copy seen
    if turn.all(i => try_late_step(edit model, seen, steps[i]) == accepted[i]) { found.push(model) }
  }

  found
}

test "three steps at once end as they would have, had they taken turns" (
  orders: [(Either, Wish); 4],
  prices_before: [Few; 4]?,
  prices_after: [Few; 4]?,
  racing: [Step; 3],
  delays: [Few; 3],
) {
  set_time_limit(5m)
  play(() => {
    market = Market.open()
    var model = Model.empty()

    // Four orders always stand, so `which` picks the same one whatever is placed in the race.
    market.play(edit model, :count(contested, [2, 2, 1, 1]))
    if prices_before is some(levels) { market.play(edit model, :price(contested, levels)) }
    for grade, (buyer, wish) in orders {
      market.play(edit model, :place(contested, buyer, Wish {
        ..wish,
        cartons: 1,
        ticked: wish.ticked | (1 << grade),
      }))
    }

    if prices_after is some(levels) { market.play(edit model, :price(contested, levels)) }
    steps = racing.map(step => step.on(contested))
    accepted =
      race(steps.map(step => market.call_for(model, step) else panic("it has orders")), delays)
    ending =
      explanations(model, steps, accepted).first_where(it => market.has_orders_of(it, contested))
    expect ending is not none
    if ending is some(it) { market.check(it) }
  })
}
