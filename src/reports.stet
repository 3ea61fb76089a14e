// The crew's daily reports. Each gives the cartons frozen so far, and so replaces the last one's.
import calls { Edit }
import time
import server/backend { Now, Staff, Tx, User }
import ./access
import ./account
import ./calendar
import ./cuts { ChosenCut, are_cut_as_chosen, cut_for_report }
import ./order { Reason }
import ./roles { Role }
import ./shortages { Shortage, check_none_short, shortage_in }
import ./spares { can_fill }
import ./state { Lot, Remark, Report, ReportLine, State }

pub type Count = Int where 0 <= it <= 999_999, "Enter a whole number from 0 to 999,999."

// The ids let the form take in a colleague's figure for one grade while another is being typed.
pub data GradeTally { key id: Text, cartons: Count }
pub data LotTally { key id: Text, grades: List<GradeTally> }
pub data Tally { lots: List<LotTally> }

// What the form for a new report starts from.
pub data BlankReport { today: time.Date, tally: Tally }

pub data ShownReport {
  key id: Text,
  day: time.Date,
  note: Text,
  entered_by: Text?,  // A buyer gets none.
  total: Int,
  changes: List<ReportLine>,
}

// The newest comes first.
export query list(user: User, db: State, trip_id: Text) -> List<ShownReport> {
  claim if succeeds and user.role < Role.office.rank() { result.all(it => it.entered_by is none) }

  access.reports(db, trip_id).reversed().map(((id, report)) => ShownReport {
    id,
    day: report.day,
    note: report.note,
    entered_by: access.author_id(user, report).map(author_id => account.name_of(db, author_id)),
    total: report.total,
    changes: report.changes,
  })
}

export query blank(_: Staff, db: State, now: Now, trip_id: Text) -> BlankReport {
  _ = access.trip_on_sale(db, trip_id)
  BlankReport { today: calendar.today(now), tally: tally_of(access.lots(db, trip_id)) }
}

fn tally_of(lots: [(Text, Lot)]) -> Tally {
  Tally { lots: lots.map(((id, lot)) => lot_tally(id, lot)) }
}

fn lot_tally(id: Str, lot: Lot) -> LotTally {
  grades = List.filled_by(lot.species.grades.size, grade => GradeTally {
    id: "{id}/{grade}",
    cartons: Count(lot.frozen[grade]),
  })

  LotTally { id, grades }
}

// Which counts a tally has, and in what order.
fn Tally.layout(self) -> List<(Text, List<Text>)> {
  @lots.map(lot => (copy lot.id, lot.grades.map(grade => grade.id)))
}

// What these counts would leave short, for the orders as they stand. It leaves out any species that
// a colleague has removed.
export query shortages(_: Staff, db: State, trip_id: Text, tally: Tally) -> List<Shortage> {
  access.lots(db, trip_id).filter_map(((id, lot)) => {
    counted = try tally.lots.first_where(it => it.id == id)
    shortage_in(db, trip_id, id, with_counts(lot, counted))
  })
}

// The tally is an Edit, so a form that has been open for a while can't undo a newer report. The
// cuts are in the same change, so the cartons that they free are never on sale.
export mutation enter(
  staff: Staff,
  edit db: State,
  edit tx: Tx,
  trip_id: Text,
  change: Edit<Tally>,
  day: time.Date,
  note: Remark,
  reason: Reason? = none,
  cuts: List<ChosenCut> = [],
) -> Tally {
  claim if succeeds { are_cut_as_chosen(old db, db, cuts, reason, tx.now) }

  // It only cuts a species whose orders the new counts couldn't fill.
  claim if succeeds {
    every it in cuts {
      it.cartons == it.order.terms.cartons
        or (it.order.id.trip == trip_id
          and not can_fill(
            db.held_in(trip_id, it.order.id.lot),
            (old db).asked_of(trip_id, it.order.id.lot),
          ))
    }
  }

  _ = access.trip_on_sale(db, trip_id)
  saved = tally_of(access.lots(db, trip_id))
  tally = change.over(saved)
  if tally.layout() != saved.layout() { fail mismatch() }
  check_day(db, trip_id, day, tx.now)

  var changes = List<ReportLine>()
  for counted in tally.lots {
    invariant every key: (Text, Text) {
      identical(db.lots.row(key), (old db).lots.row(key))
        or (key.0 == trip_id
          and (old db).lots.row(key) is some(was)
          and db.lots.row(key) is some(now)
          and now == Lot { ..was, frozen: now.frozen })
    }

    changes.append(recount(edit db, trip_id, counted))
  }

  if not cuts.is_empty() {
    cut_for_report(staff, edit db, trip_id, cuts, reason, tx.now)
  }

  check_none_short(db, trip_id, not cuts.is_empty())
  total = tally.lots.sum(lot => lot.grades.sum(grade => grade.cartons))
  db.reports.insert((trip_id, tx.new_id()), Report {
    day,
    note,
    author_id: staff.id,
    total,
    changes,
  })

  tally
}

fn check_day(db: State, trip_id: Str, day: time.Date, now: Moment) {
  if day > calendar.today(now) {
    fail calls.invalid("That day hasn't come yet.", field: "day")
  }

  if access.reports(db, trip_id).last() is some((_, latest)) and day < latest.day {
    fail calls.invalid(
      "A later day's report is already in, and its totals include this one's.",
      field: "day",
    )
  }
}

// Saves one lot's new totals, and returns those that changed.
fn recount(edit db: State, trip_id: Str, counted: LotTally) -> List<ReportLine> {
  was = access.lot_on_sale(db, trip_id, counted.id)
  now = with_counts(was, counted)
  var changes = List<ReportLine>()
  for position, grade in was.species.grades {
    added = now.frozen[position] - was.frozen[position]
    if added != 0 {
      changes.push(ReportLine { species: was.species.name, grade, added })
    }
  }

  db.lots.put((trip_id, counted.id), now)
  changes
}

fn with_counts(take lot: Lot, counted: LotTally) -> Lot {
  if counted.grades.size != lot.species.grades.size { fail mismatch() }
  for grade, it in counted.grades { lot.frozen[grade] = it.cartons }
  lot
}

fn mismatch() -> calls.CallError {
  calls.invalid("That report doesn't match this trip's species and grades.")
}
