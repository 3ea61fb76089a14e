// The crew's daily reports. Each gives the cartons frozen so far, and so replaces the last one's.
import calls { Edit }
import time
import server/backend { Now, Staff, Tx, User }
import ./access
import ./account
import ./calendar
import ./spares { Spares, total_in }
import ./state { Lot, Remark, Report, ReportLine, State }

pub type Count = Int where 0 <= it <= 999_999, "Enter a whole number from 0 to 999,999."

// The ids let the form take in a colleague's figure for one grade while another is being typed.
pub data GradeTally { key id: Text, cartons: Count }
pub data LotTally { key id: Text, grades: List<GradeTally> }
pub data Tally { lots: List<LotTally> }

// What the form for a new report starts from.
pub data BlankReport { today: time.Date, tally: Tally }

pub data ShownReport {
  key id: Text,
  day: time.Date,
  note: Text,
  entered_by: Text,
  total: Int,
  changes: List<ReportLine>,
}

// The newest comes first.
export query list(_: User, db: State, trip_id: Text) -> List<ShownReport> {
  access.reports(db, trip_id).reversed().map(((id, report)) => ShownReport {
    id,
    day: report.day,
    note: report.note,
    entered_by: account.name_of(db, report.author_id),
    total: report.total,
    changes: report.changes,
  })
}

export query blank(_: Staff, db: State, now: Now, trip_id: Text) -> BlankReport {
  _ = access.trip_on_sale(db, trip_id)
  BlankReport { today: calendar.today(now), tally: tally_of(access.lots(db, trip_id)) }
}

fn tally_of(lots: [(Text, Lot)]) -> Tally {
  Tally { lots: lots.map(((id, lot)) => lot_tally(id, lot)) }
}

fn lot_tally(id: Str, lot: Lot) -> LotTally {
  grades = List.filled_by(lot.species.grades.size, grade => GradeTally {
    id: "{id}/{grade}",
    cartons: Count(lot.frozen[grade]),
  })

  LotTally { id, grades }
}

// Which counts a tally has, and in what order.
fn Tally.layout(self) -> List<(Text, List<Text>)> {
  @lots.map(lot => (copy lot.id, lot.grades.map(grade => grade.id)))
}

// The tally is an Edit, so a form that has been open for a while can't undo a newer report.
export mutation enter(
  staff: Staff,
  edit db: State,
  edit tx: Tx,
  trip_id: Text,
  change: Edit<Tally>,
  day: time.Date,
  note: Remark,
) -> Tally {
  _ = access.trip_on_sale(db, trip_id)
  saved = tally_of(access.lots(db, trip_id))
  tally = change.over(saved)
  if tally.layout() != saved.layout() {
    fail calls.invalid("That report doesn't match this trip's species and grades.")
  }

  check_day(db, trip_id, day, tx.now)

  var changes = List<ReportLine>()
  for counted in tally.lots { changes.append(recount(edit db, trip_id, counted)) }
  total = tally.lots.sum(lot => lot.grades.sum(grade => grade.cartons))
  db.reports.insert((trip_id, tx.new_id()), Report {
    day,
    note,
    author_id: staff.id,
    total,
    changes,
  })

  tally
}

fn check_day(db: State, trip_id: Str, day: time.Date, now: Moment) {
  if day > calendar.today(now) {
    fail calls.invalid("That day hasn't come yet.", field: "day")
  }

  if access.reports(db, trip_id).last() is some((_, latest)) and day < latest.day {
    fail calls.invalid(
      "A later day's report is already in, and its totals include this one's.",
      field: "day",
    )
  }
}

// Saves one lot's new totals, and returns those that changed.
fn recount(edit db: State, trip_id: Str, counted: LotTally) -> List<ReportLine> {
  var lot = access.lot_on_sale(db, trip_id, counted.id), changes = List<ReportLine>()
  for grade, GradeTally { cartons, .. } in counted.grades {
    added = cartons - lot.frozen[grade]
    if added == 0 { continue }
    changes.push(ReportLine { species: lot.species.name, grade: lot.species.grades[grade], added })
    lot.frozen[grade] = cartons
  }

  db.lots.put((trip_id, counted.id), copy lot)
  if not db.can_fill_orders(trip_id, counted.id) {
    fail shortfall(lot, db.spares(trip_id, counted.id))
  }

  changes
}

// Says which orders the office has to choose among.
fn shortfall(lot: Lot, spares: Spares) -> calls.CallError {
  short = spares.shortage() else panic("the orders can't be filled")
  (missing, frozen) = (-spares.of(short), total_in(lot.frozen, short))
  names = short.to_list().map(grade => Text(lot.species.grades[grade])).join(" or ")
  calls.invalid(
    "That would leave {lot.species.name} {missing.with_noun("carton", "cartons")} short. "
      + "Orders that accept only {names} need {(frozen + missing).with_commas()}, and there would be {frozen.with_commas()}. "
      + "Check the figures, or cut those orders first."
  )
}
