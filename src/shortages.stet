// What a count of the hold leaves short, so that the office can choose what to cut.
import ../share/refusals { Refusal }
import ./access
import ../share/grades { GradeSet }
import ./spares { can_fill, spare, total_in }
import ./state { Lot, State }

// The orders that accept only these grades need `missing` more cartons than the `frozen` that those
// have. No other grades are further short, so that's also the fewest cartons that must be cut.
pub data Shortage { key lot_id: Text, species: Text, grades: List<Text>, frozen: Int, missing: Int }

// `lot` has the counts to try, which needn't have been saved.
pub fn shortage_in(db: State, trip_id: Str, lot_id: Str, lot: Lot) -> Shortage? {
  spec asked = db.asked_of(trip_id, lot_id)
  claim (result is none) == can_fill(lot.frozen, asked)
  claim if result is some(it) {
    it.lot_id == lot_id
      and (every set: GradeSet { spare(lot.frozen, asked, set) >= -it.missing })
      and any set: GradeSet { spare(lot.frozen, asked, set) == -it.missing }
  }

  spares = db.spares_from(lot.frozen, trip_id, lot_id)
  short = try spares.shortage()
  Shortage {
    lot_id,
    species: lot.species.name,
    grades: short.to_list().map(grade => Text(lot.species.grades[grade])),
    frozen: total_in(lot.frozen, short),
    missing: -spares.of(short),
  }
}

// Only a report that's partway through being saved has any.
pub fn saved_shortages(db: State, trip_id: Str) -> List<Shortage> {
  claim if succeeds {
    every it in result { not db.is_fillable(trip_id, it.lot_id) }
  }

  claim if succeeds and result.is_empty() { is_all_fillable(db, trip_id) }

  access.lots(db, trip_id).filter_map(((id, lot)) => shortage_in(db, trip_id, id, lot))
}

spec fn is_all_fillable(db: State, trip_id: Str) -> Bool {
  every lot_id: Text {
    if db.lots.row((trip_id, lot_id)) is not none { db.is_fillable(trip_id, lot_id) }
  }
}

// Call this once a report and its cuts have been saved. A refusal undoes them all.
pub fn check_none_short(db: State, trip_id: Str, has_cuts: Bool) {
  claim if succeeds { is_all_fillable(db, trip_id) }

  short = saved_shortages(db, trip_id)
  if short.is_empty() { return }
  each_species = short.map(it => describe(it)).join(", and ")
  message: Text = if has_cuts {
    "Those cuts would still leave {each_species}."
  } else {
    "That would leave {each_species}. Check the figures, or choose what to cut."
  }

  fail Refusal.leaves_orders_short.saying(message)
}

fn describe(it: Shortage) -> Text {
  "{it.species} {it.missing.with_noun("carton", "cartons")} short in {it.grades.join(" or ")}"
}
