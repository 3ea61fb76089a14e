import calls { Edit }
import server/scenarios { kill, start }
import ./account { joined }
import ./hold
import ./main { play }
import ./reports
import ./trips
import ./helpers/buyer_calls {
  cancelling, cartons_of, changing, first_order, large, medium, of_any, of_large, ordering,
  orders_of, small,
}
import ./helpers/office_calls { correcting, cutting, fixing, plan_of, pricing, report }
import ./helpers/sales { havbris, march, stocked_sale }

with scenarios

test "what's fixed is what was shown, even if the server crashes or its disk fails" {
  play(() => {
    (sale, ann, bo) = (stocked_sale(), joined("ann"), joined("bo"))
    _ = ann.send(ordering(sale, of_any(120, [large, medium])))
    _ = bo.send(ordering(sale, of_large(45)))
    (shown, call) = (plan_of(sale), fixing(sale))
    same_call = sale.office.with_header("idempotency-key", "landing")
    _ = simulate(() => same_call.post_call(call))
    same_call.send(call)
    kill()
    start([])
    expect plan_of(sale) == shown
    expect orders_of(ann, sale).map(it => (cartons_of(it), it.could_add)) == [([55, 65], 0)]
    expect sale.lots()[0].room.all(cartons => cartons == 0)
  })
}

test "nothing can be changed once the allocation is fixed" {
  play(() => {
    (sale, ann) = (stocked_sale(), joined("ann"))
    ling = sale.office.send(Server.hold.add_species(sale.trip, "Ling", 25.0, "Any size"))
    _ = ann.send(ordering(sale, of_any(20, [large, medium])))
    order = first_order(ann, sale)
    tally = sale.office.send(Server.reports.blank(sale.trip)).tally
    expect ann.send(fixing(sale)) fails e and e.kind is :forbidden
    sale.office.send(fixing(sale))

    office = sale.office
    for reply in [
      ann.post_call(ordering(sale, of_any(1, [small]))),
      ann.post_call(changing(order, of_any(20, [medium]))),
      ann.post_call(cancelling(order)),
      office.post_call(cutting(order, 1)),
      office.post_call(Server.reports.enter(sale.trip, Edit.of(tally, tally), march(1), "")),
      office.post_call(Server.hold.add_species(sale.trip, "Tusk", 25.0, "Any size")),
      office.post_call(Server.hold.remove_species(sale.trip, ling)),
      office.post_call(Server.trips.update(sale.trip, Edit.of(havbris(), havbris(day: 20)))),
      office.post_call(Server.trips.discard(sale.trip)),
      office.post_call(pricing(sale, [60.00, 50.00, 40.00])),
      office.post_call(correcting(sale, 23.0)),
      office.post_call(fixing(sale)),
    ] {
      expect reply.status() == 403 and reply.contains("its allocation is fixed")
    }
  })
}

test "a report that comes after the office has looked stops the landing" {
  play(() => {
    sale = stocked_sale()
    out_of_date = fixing(sale)
    report(sale, [100, 80, 31])
    expect sale.office.send(out_of_date) fails e
      and e.message.contains("has just changed the lists")
  })
}
