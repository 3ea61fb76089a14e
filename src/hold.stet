// The species in a trip's hold. Everyone may see them, and the office lists and corrects them.
import calls { Edit }
import unicode
import server/backend { Staff, Tx, User }
import ../share/grades { GradeSet, max_grades }
import ../share/money { Prices }
import ../share/names { with_email }
import ./access
import ./account
import ./spares { is_room }
import ./state { CartonWeight, GradeName, Lot, Name, OrderRow, Species, State }

// `unsold` are the cartons that no order has been given, as things stand.
pub data ShownGrade { name: Text, frozen: Int, unsold: Int }

pub data ShownLot {
  key id: Text,
  name: Text,
  carton_kg: CartonWeight,
  grades: List<ShownGrade>,
  prices: Prices,
  is_unused: Bool,

  // How many more could be ordered from each set of its grades, by that set's number. The page can
  // then answer as soon as a box is ticked.
  room: List<Int>,
}

export query lots(_: User, db: State, trip_id: Text) -> List<ShownLot> {
  claim succeeds == (db.trips.row(trip_id) is not none)
  claim if succeeds {
    every lot_id: Text {
      if db.lots.row((trip_id, lot_id)) is some(saved) {
        any lot in result {
          lot.id == lot_id and lot.grades.size == saved.species.grades.size
        }
      }
    }
  }

  claim if succeeds {
    every lot in result { shows_exact_room(db, trip_id, lot) }
  }

  access.lots(db, trip_id).map(((id, lot)) => shown(db, trip_id, id, lot))
}

spec fn shows_exact_room(db: State, trip_id: Str, lot: ShownLot) -> Bool {
  lot.room.size == 1 << lot.grades.size and every number, most in lot.room {
    if db.is_fixed(trip_id) {
      most == 0
    } else {
      is_room(
        db.held_in(trip_id, lot.id),
        db.asked_of(trip_id, lot.id),
        GradeSet.numbered(number),
        most,
      )
    }
  }
}

fn shown(db: State, trip_id: Str, id: Str, lot: Lot) -> ShownLot {
  claim shows_exact_room(db, trip_id, result)
  claim result.id == id and result.grades.size == lot.species.grades.size

  Species { name, carton_kg, grades: names } = lot.species
  book = db.book(trip_id, id)
  ShownLot {
    id,
    name,
    carton_kg,
    grades: List.filled_by(names.size, grade => ShownGrade {
      name: names[grade],
      frozen: lot.frozen[grade],
      unsold: book.unsold(grade),
    }),
    prices: lot.prices,
    is_unused: is_unused(db, trip_id, id, lot),
    room: book.room_by_set(names.size)
      .map(cartons => if db.is_fixed(trip_id) { 0 } else { cartons }),
  }
}

// `grades` has a name on each line, with the biggest fish first.
export mutation add_species(
  _: Staff,
  edit db: State,
  edit tx: Tx,
  trip_id: Text,
  name: Name,
  carton_kg: CartonWeight,
  grades: Text,
) -> Text {
  _ = access.trip_on_sale(db, trip_id)
  if access.lots(db, trip_id).any(((_, lot)) => is_same_name(lot.species.name, name)) {
    fail calls.invalid("This trip already has {name}.", field: "name")
  }

  id = tx.new_id()
  db.lots.insert((trip_id, id), Lot {
    species: Species { name, carton_kg, grades: read_grades(grades) },
  })

  id
}

fn read_grades(lines: Str) -> List<GradeName> {
  var names = List<GradeName>()
  for line in lines.lines().map(line => Text(unicode.trim(line))) {
    if line.is_empty() { continue }
    if names.size == max_grades {
      fail bad_grades("A species can have up to {max_grades} grades.")
    }

    if names.any(name => is_same_name(name, line)) { fail bad_grades("That has a grade twice.") }
    names.push(GradeName.of(line) else fail bad_grades("Keep each grade to 24 characters."))
  }

  if names.is_empty() { fail bad_grades("Enter at least one grade.") }
  names
}

fn bad_grades(message: Str) -> calls.CallError { calls.invalid(message, field: "grades") }

fn is_same_name(a: Str, b: Str) -> Bool { unicode.name_key(a) == unicode.name_key(b) }

// Kilos and amounts are worked out from the weight as they're shown, so no order is touched.
export mutation correct_weight(
  staff: Staff,
  edit db: State,
  edit tx: Tx,
  trip_id: Text,
  lot_id: Text,
  change: Edit<CartonWeight>,
) -> CartonWeight {
  spec key = (trip_id, lot_id)
  claim identical(db, State { ..old db, lots: db.lots })
  claim db.lots.differs_only_at((old db).lots, key)

  // `typed` is what the office entered, if its form was up to date.
  claim if (old db).lots.row(key) is some(was)
      and change.over(was.species.carton_kg) returns typed {
    succeeds
      == ((old db).trips.row(trip_id) is some(trip)
        and trip.fixed_at is none
        and (typed <= was.species.carton_kg
          or (old db).are_within_most(trip_id, lot_id, typed, was.first_weight())))
  }

  claim if succeeds {
    (old db).lots.row(key) is some(was)
      and change.over(was.species.carton_kg) returns typed
      and db.lots.row(key) is some(now)
      and now == Lot {
        ..was,
        species: Species { ..was.species, carton_kg: typed },
        first_kg: now.first_kg,
      }
      and if typed == was.species.carton_kg { now == was }
  }

  lot = access.lot_on_sale(db, trip_id, lot_id)
  carton_kg = change.over(lot.species.carton_kg)
  if carton_kg == lot.species.carton_kg { return carton_kg }

  species = Species { ..lot.species, carton_kg }
  corrected = Lot { ..lot, species, first_kg: lot.first_weight() }
  if carton_kg > lot.species.carton_kg {
    in_the_way = db.rows_exceeding_most(trip_id, lot_id, corrected)
    if not in_the_way.is_empty() { fail most_exceeded(staff, db, tx, carton_kg, in_the_way) }
  }

  db.lots.put((trip_id, lot_id), corrected)
  carton_kg
}

const max_named = 20

// The refusal has a line for each of the oldest orders that are in the way.
fn most_exceeded(
  staff: Staff,
  db: State,
  tx: Tx,
  kg: CartonWeight,
  rows: [OrderRow],
) -> calls.CallError {
  var message: Text = "No order may cost more than the most that its buyer was shown. At {kg} kg, {rows.size.with_noun("order", "orders")} could, so this wasn't saved."
  for (_, row) in rows[..min(rows.size, max_named)] {
    order = access.read_order(User.of_staff(staff), row) else panic("the office may read any order")
    email = tx.members.get(row.owner)?.name else panic("a buyer's account is never removed")
    message.add("\n{with_email(account.name_of(db, row.owner), email)}")
    reference = order.reference.replace("\n", " ")  // so that it can't pass for another's line
    if not reference.is_blank() { message.add(", “{reference}”") }
    message.add(": {order.booking.cartons.with_noun("carton", "cartons")}")
  }

  if rows.size > max_named {
    message.add("\nAnd {(rows.size - max_named).with_commas()} more.")
  }

  calls.invalid(message)
}

export mutation remove_species(_: Staff, edit db: State, trip_id: Text, lot_id: Text) {
  lot = access.lot_on_sale(db, trip_id, lot_id)
  if not is_unused(db, trip_id, lot_id, lot) {
    fail calls.invalid(
      "{lot.species.name} has been frozen or ordered, so it has to stay on the list."
    )
  }

  db.lots.remove((trip_id, lot_id))
}

fn is_unused(db: State, trip_id: Str, lot_id: Str, lot: Lot) -> Bool {
  lot.frozen.all(cartons => cartons == 0) and db.orders.count_under((trip_id, lot_id)) == 0
}
