import calls { Edit, Seen }
import server/access_test { Customer }
import server/scenarios { Reply, TestClient, anonymous }
import server/two_worlds
import ../share/money { Price }
import ./account { joined, signed_in }
import ./cuts
import ./hold
import ./main { play }
import ./order { Cartons, Reason }
import ./orders { SeenOrder, Terms }
import ./people { invited }
import ./reports
import ./trips
import ./helpers/buyer_calls { changing, first_order, of_any, of_large, ordering }
import ./helpers/office_calls { fixing, report, set_prices }
import ./helpers/sales { Sale, havbris, march, open_sale, priced_sale, stocked_sale }

// This fails if a user can see or change what's another's, or use what's only for staff. It finds
// each export by itself. What every user is meant to see is listed as shared.
test "each route keeps users apart" with scenarios {
  set_time_limit(5m)
  access_test.run(play, set_up_users, [
    :shared("/_calls/account/join"),
    :shared("/_calls/reset/*"),
    :shared("/_calls/hold/lots"),
    :shared("/_calls/reports/list"),
    :shared("/_calls/trips/list"),
    :shared("/_calls/trips/one"),

    // Every buyer orders from the same trips and lots.
    :shared_input("/_calls/orders/*", "trip_id"),
    :shared_input("/_calls/orders/*", "lot_id"),
    :shared_input("/_calls/unloading/mine", "trip_id"),
  ])
}

// The tests of accounts follow share/joining.stet, so they'd all still pass if that were changed.
test "nobody joins without an invitation" with scenarios {
  play(() => {
    joining = Server.account.join("Eve", "eve@example.com", "a-password", none)
    expect anonymous().send(joining) fails e and e.message == "You need an invitation to join."
  })
}

// The first test lets a `:shared` route send anything. This one plays a scene twice, changing only
// a secret, and fails if any route then sends an outsider something different.
test "only staff can tell what a member's email address is" with scenarios {
  set_time_limit(5m)
  two_worlds.run(play, worlds => {
    (admin, (bo, _)) = (signed_in("admin"), invited("bo"))
    _ = worlds.secretly_either(
      owner: admin,
      outsiders: [bo, anonymous()],
      () => admin.post_call(Server.people.invite("Ann", "ann@example.com", :buyer)),
      () => admin.post_call(Server.people.invite("Ann", "amy@example.com", :buyer)),
    )
  })
}

// The test hands an outsider every word of the scene, so he could sign in with her own password.
test "nor can a buyer tell the name or the address of someone who has ordered" with scenarios {
  set_time_limit(5m)
  two_worlds.run(
    play,
    worlds => {
      (sale, bo) = (stocked_sale(), joined("bo"))
      _ = bo.send(ordering(sale, of_any(30, [0])))
      placed = worlds.secretly_either(
        owner: sale.office,
        outsiders: [bo, anonymous()],
        () => invited("ann", known_as: "bo").0.post_call(ordering(sale, of_any(60, [0]))),
        () => invited("amy", known_as: "Amy").0.post_call(ordering(sale, of_any(60, [0]))),
      )

      terms = Terms { cartons: 60, grades: [0] }
      for outsider in [copy bo, anonymous()] { pry(outsider, id_in(placed), terms) }
    },
    except: ["POST /_calls/account/sign_in"],
  )
}

test "a buyer can't tell who else has ordered, or under what reference" with scenarios {
  set_time_limit(5m)
  two_worlds.run(play, worlds => {
    (sale, ann, bo, cy) = (stocked_sale(), joined("ann"), joined("bo"), joined("cy"))
    own = bo.send(ordering(sale, of_any(90, [0, 1])))
    terms = Terms { cartons: 50, grades: [0], reference: "For Porto" }
    placed = worlds.secretly_either(
      owner: sale.office,
      outsiders: [bo, anonymous()],
      () => ann.post_call(ordering(sale, terms)),
      () => cy.post_call(ordering(sale, Terms { ..terms, reference: "For Hull" })),
    )

    for outsider in [copy bo, anonymous()] { pry(outsider, id_in(placed), terms) }
    was = Terms { cartons: 90, grades: [0, 1] }
    _ = bo.send(Server.orders.room_to_change(own))
    expect bo.send(ordering(sale, of_any(9000, [0]))) fails e and e.message.contains("is now 40.")
    greedy = Server.orders.change(own, Edit.of(was, Terms { ..was, cartons: 9000 }))
    expect bo.send(greedy) fails e and e.message.contains("is now 130.")
    now = bo.send(Server.orders.change(own, Edit.of(was, Terms { ..was, cartons: 130 })))
    seen = Seen.of(SeenOrder { id: own, terms: now })
    for outsider in [copy bo, anonymous()] {
      _ = outsider.post_call(Server.cuts.cut(seen, 1, "None."))
    }

    bo.send(Server.orders.cancel(seen))
  })
}

// In one world Ann ordered before the price rose, and in the other she raised her order after it.
test "a buyer can't tell another's prices or amounts" with scenarios {
  set_time_limit(5m)
  two_worlds.run(play, worlds => {
    (sale, ann, bo) = (priced_sale(), joined("ann"), joined("bo"))
    id = ann.send(ordering(sale, of_large(40), [60.00]))
    set_prices(sale, [64.00, 50.00, 40.00])
    _ = bo.send(ordering(sale, of_any(90, [0, 1]), [64.00, 50.00]))
    _ = worlds.secretly_either(
      owner: sale.office,
      outsiders: [bo, anonymous()],
      () => change_twice(sale, ann, 39, 60.00),
      () => change_twice(sale, ann, 41, 64.00),
    )

    for outsider in [copy bo, anonymous()] { pry(outsider, id, of_large(39)) }
    sale.office.send(fixing(sale))
  })
}

// Leaves the buyer's order with 39 cartons, at this price.
fn change_twice(sale: Sale, buyer: TestClient, cartons: Cartons, price: Price) -> Reply {
  _ = buyer.send(changing(first_order(buyer, sale), of_large(cartons), [price]))
  buyer.post_call(changing(first_order(buyer, sale), of_large(39), [price]))
}

test "a buyer can't tell who entered a report" with scenarios {
  set_time_limit(5m)
  two_worlds.run(play, worlds => {
    (sale, bo) = (stocked_sale(), joined("bo"))
    ((kari, _), (ola, _)) = (invited("kari", :office), invited("ola", :office))
    tally = sale.office.send(Server.reports.blank(sale.trip)).tally
    entering = Server.reports.enter(sale.trip, Edit.of(tally, tally), march(1), "")
    _ = worlds.secretly_either(
      owner: sale.office,
      outsiders: [bo, anonymous()],
      () => kari.post_call(entering),
      () => ola.post_call(entering),
    )

    id = joined("ann").send(ordering(sale, of_any(5, [0])))
    for outsider in [copy bo, anonymous()] { pry(outsider, id, of_large(5)) }
    _ = bo.send(ordering(sale, of_any(5, [0])))
  })
}

fn id_in(placed: Reply) -> OrderId {
  OrderId {
    trip: placed.text_at("trip"),
    lot: placed.text_at("lot"),
    order: placed.text_at("order"),
  }
}

// Makes each call that names an order. The terms are right in one world only, in case a wrong guess
// were refused in another way.
fn pry(outsider: TestClient, id: OrderId, terms: Terms) {
  seen = Seen.of(SeenOrder { id, terms })
  for reply in [
    outsider.post_call(Server.orders.room_to_change(id)),
    outsider.post_call(Server.orders.change(id, Edit.of(terms, terms))),
    outsider.post_call(Server.orders.cancel(seen)),
    outsider.post_call(Server.cuts.cut(seen, 1, "None.")),
  ] {
    expect reply.status() is 401 | 403 | 404
  }
}

// In one world Ann has both of the other orders, so there are fewer unloading lists.
test "nor can they after a cut and a landing, or tell how many buyers there are" with scenarios {
  set_time_limit(5m)
  two_worlds.run(play, worlds => {
    (sale, ann, bo, cy) = (stocked_sale(), joined("ann"), joined("bo"), joined("cy"))
    _ = ann.send(ordering(sale, of_any(20, [1, 2])))
    _ = bo.send(ordering(sale, of_any(90, [0, 1])))
    terms = Terms { cartons: 50, grades: [0], reference: "For Porto" }
    placed = worlds.secretly_either(
      owner: sale.office,
      outsiders: [bo, anonymous()],
      () => place_and_cut(sale, ann, terms, "Her credit is poor."),
      () => place_and_cut(
        sale,
        cy,
        Terms { ..terms, cartons: 70, reference: "For Hull" },
        "A recount.",
      ),
    )

    sale.office.send(fixing(sale))
    for outsider in [copy bo, anonymous()] {
      pry(outsider, id_in(placed), Terms { ..terms, cartons: 40 })
    }
  })
}

// Leaves the order with 40 cartons, and returns the reply to placing it.
fn place_and_cut(sale: Sale, buyer: TestClient, terms: Terms, reason: Reason) -> Reply {
  placed = buyer.post_call(ordering(sale, terms))
  sale.office.send(Server.cuts.cut(Seen.of(SeenOrder { id: id_in(placed), terms }), 40, reason))
  placed
}

const only_for_the_office: List<Text> = [
  "/_calls/people/*", "/_calls/trips/open", "/_calls/trips/update", "/_calls/trips/discard",
  "/_calls/hold/add_species", "/_calls/hold/remove_species", "/_calls/hold/correct_weight",
  "/_calls/reports/blank", "/_calls/reports/enter", "/_calls/reports/shortages",
  "/_calls/orders/for_office", "/_calls/cuts/cut", "/_calls/prices/set", "/_calls/unloading/plan",
  "/_calls/landing/fix",
]

// List what a lower role may use after `except`, so that a route that's added later is refused too.
const only_for_admins = """
  /_calls/people/* except /_calls/people/list /_calls/people/invite /_calls/people/withdraw
  /_calls/people/set_disabled
  """

// This is called for each of two users, on one server. If the test can't make an export work, it
// prints a line to add here, and a release waits for that.
fn set_up_users(name: Str) -> Customer {
  (user, signed_out, admin) = (joined(name), joined("old-{name}"), signed_in("admin"))
  expect signed_out.post("/_calls/sign_out", "").status() == 204
  ((clerk, _), (leaver, leaver_id)) =
    (invited("clerk-{name}", :office), invited("left-{name}", :office))
  sale = open_sale()
  report(sale, [50, 50, 50])
  terms = Terms { cartons: 10, grades: [0, 1], reference: "For {name}" }
  _ = user.send(ordering(sale, terms))
  id = user.send(ordering(sale, terms, kg: 25.0))
  lowering = Edit.of(terms, Terms { ..terms, cartons: 9 })
  changed = user.send(Server.orders.change(id, lowering, shown_kg: 25.0))
  user.send(Server.orders.cancel(Seen.of(SeenOrder { id, terms: changed })))

  // A trip starts with the last one's species, so this lets the next customer's start with none.
  spare_trip = admin.send(Server.trips.open(havbris()))
  for lot in admin.send(Server.hold.lots(spare_trip)) {
    admin.send(Server.hold.remove_species(spare_trip, lot.id))
  }

  Customer {
    people: [user],
    staff: [copy admin, copy clerk],  // They may see every user's data.
    staff_only: only_for_the_office,
    refused: [(signed_out, "/_calls/account/my_name"), (clerk, only_for_admins)],
    leavers: [(leaver, admin.new_call(Server.people.set_disabled(leaver_id, true)))],
  }
}
