// The species in a trip's hold. Everyone may see them, and the office lists them.
import calls
import unicode
import server/backend { Staff, Tx, User }
import ../share/grades { max_grades }
import ./access
import ./state { CartonWeight, GradeName, Kilos, Lot, Name, Species, State }

pub data ShownGrade { name: Text, frozen: Int }

pub data ShownLot {
  key id: Text,
  name: Text,
  carton_kg: Kilos,
  grades: List<ShownGrade>,
  is_unused: Bool,
}

export query lots(_: User, db: State, trip_id: Text) -> List<ShownLot> {
  access.lots(db, trip_id).map(((id, lot)) => shown(id, lot))
}

fn shown(id: Str, lot: Lot) -> ShownLot {
  var grades = List<ShownGrade>()
  for grade, name in lot.species.grades {
    grades.push(ShownGrade { name, frozen: lot.frozen[grade] })
  }

  ShownLot {
    id,
    name: lot.species.name,
    carton_kg: lot.species.carton_kg,
    grades,
    is_unused: lot.is_empty(),
  }
}

// `grades` has a name on each line, with the biggest fish first.
export mutation add_species(
  _: Staff,
  edit db: State,
  edit tx: Tx,
  trip_id: Text,
  name: Name,
  carton_kg: CartonWeight,
  grades: Text,
) -> Text {
  _ = access.trip_on_sale(db, trip_id)
  if access.lots(db, trip_id).any(((_, lot)) => is_same_name(lot.species.name, name)) {
    fail calls.invalid("This trip already has {name}.", field: "name")
  }

  id = tx.new_id()
  db.lots.insert((trip_id, id), Lot {
    species: Species { name, carton_kg, grades: read_grades(grades) },
  })

  id
}

fn read_grades(lines: Str) -> List<GradeName> {
  var names = List<GradeName>()
  for line in lines.lines().map(line => Text(unicode.trim(line))) {
    if line.is_empty() { continue }
    if names.size == max_grades {
      fail bad_grades("A species can have up to {max_grades} grades.")
    }

    if names.any(name => is_same_name(name, line)) { fail bad_grades("That has a grade twice.") }
    names.push(GradeName.of(line) else fail bad_grades("Keep each grade to 24 characters."))
  }

  if names.is_empty() { fail bad_grades("Enter at least one grade.") }
  names
}

fn bad_grades(message: Str) -> calls.CallError { calls.invalid(message, field: "grades") }

fn is_same_name(a: Str, b: Str) -> Bool { unicode.name_key(a) == unicode.name_key(b) }

export mutation remove_species(_: Staff, edit db: State, trip_id: Text, lot_id: Text) {
  lot = access.lot_on_sale(db, trip_id, lot_id)
  if not lot.is_empty() {
    fail calls.invalid("{lot.species.name} is in the hold now, so it has to stay on the list.")
  }

  db.lots.remove((trip_id, lot_id))
}
