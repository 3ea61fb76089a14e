// These tests break each rule in `State.rules` on purpose. The mutations never do, so nothing else
// would notice if a rule were weakened or removed.

// Returns whether the rules let `user_id` make this edit, starting from a State in which one trip
// is at sea.
fn is_allowed(user_id: Str, role: Int = 0, make_edit: fn(edit State)) -> Bool {
  var before = State {}
  before.trips.insert("trip", sample_trip())
  before.lots.insert(("trip", "cod"), cod(["Large", "Small"]))
  var after = copy before, tx = saved_state.fake_tx(user_id, Moment.epoch(), role)
  make_edit(edit after)
  saved_state.run_rules(before, after, edit tx)
  tx.broken_rule is none  // It's an Error, whose text() is the rule's message, or else its name.
}

test "only staff can set someone else's name" {
  expect is_allowed("ann", current => current.names.put("ann", "Ann"))
  expect not is_allowed("bo", current => current.names.put("ann", "Ann"))
  expect is_allowed("bo", Role.office.rank(), current => current.names.put("ann", "Ann"))
}

fn sample_trip() -> Trip {
  expected_on = time.Date { year: 2027, month: 3, day: 12 }
  Trip { details: TripDetails { vessel: "Havbris", port: "Tromsø", expected_on } }
}

fn cod(grades: List<GradeName>) -> Lot {
  Lot {
    species: Species { name: "Cod", carton_kg: 25.0, grades },
    frozen: [10, 10, 0, 0, 0, 0, 0, 0],
  }
}

test "only the office can change a trip or its hold" {
  expect is_allowed("kari", Role.office.rank(), db => db.trips.put("another", sample_trip()))
  expect not is_allowed("ann", db => db.trips.put("another", sample_trip()))
  expect not is_allowed("ann", db => db.trips.remove("trip"))
  expect not is_allowed("ann", db => db.lots.put(("trip", "more"), cod(["Any"])))
}

test "a grade never changes its meaning" {
  swapped = cod(["Small", "Large"])
  expect not is_allowed("kari", Role.office.rank(), db => db.lots.put(("trip", "cod"), swapped))
}
