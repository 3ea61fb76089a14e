// What a count of the hold leaves short, so that the office can choose what to cut.
import calls
import ../share/refusals { Refusal }
import ./access
import ./spares { total_in }
import ./state { Lot, State }

// The orders that accept only these grades need `missing` more cartons than the `frozen` that those
// have. No other grades are further short, so that's also the fewest cartons that must be cut.
pub data Shortage { key lot_id: Text, species: Text, grades: List<Text>, frozen: Int, missing: Int }

// `lot` has the counts to try, which needn't have been saved.
pub fn shortage_in(db: State, trip_id: Str, lot_id: Str, lot: Lot) -> Shortage? {
  spares = db.spares_from(lot.frozen, trip_id, lot_id)
  short = try spares.shortage()
  Shortage {
    lot_id,
    species: lot.species.name,
    grades: short.to_list().map(grade => Text(lot.species.grades[grade])),
    frozen: total_in(lot.frozen, short),
    missing: -spares.of(short),
  }
}

// Call this once a report and its cuts have been saved. A refusal undoes them all.
pub fn check_none_short(db: State, trip_id: Str, has_cuts: Bool) {
  short = access.lots(db, trip_id).filter_map(((id, lot)) => shortage_in(db, trip_id, id, lot))
  if short.is_empty() { return }
  each_species = short.map(it => describe(it)).join(", and ")
  message: Text = if has_cuts {
    "Those cuts would still leave {each_species}."
  } else {
    "That would leave {each_species}. Check the figures, or choose what to cut."
  }

  fail calls.invalid(message).with_code(Refusal.leaves_orders_short.name)
}

fn describe(it: Shortage) -> Text {
  "{it.species} {it.missing.with_noun("carton", "cartons")} short in {it.grades.join(" or ")}"
}
