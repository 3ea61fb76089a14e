// What the server saves, and the rules that it follows. Rows are held in memory, and each change is
// synced to a log on disk before the reply is sent.
import time
import server/members
import server/saved_state
import server/store
import ../share/grades { max_grades }
import ./roles { Role }
import ./spares { ByGrade }

// A form shows the message that follows each `where`.
pub type UserName = Text
  where not it.is_blank() and it.char_count() <= 100, "Enter a name of up to 100 characters."

pub type Name = Text
  where not it.is_blank() and it.char_count() <= 60, "Enter a name of up to 60 characters."

pub data TripDetails { vessel: Name, port: Name, expected_on: time.Date }

// One voyage. It's on sale until the office fixes its allocation, at landing.
pub data Trip { details: TripDetails, fixed_at: Moment? = none }

pub type Kilos = Decimal(1)
pub type CartonWeight = Kilos where 0.1 <= it <= 1000.0, "Enter a weight from 0.1 to 1,000 kg."
pub type GradeName = Text where not it.is_blank() and it.char_count() <= 24

// The biggest grade comes first.
pub data Species { name: Name, carton_kg: CartonWeight, grades: List<GradeName> }
  where 1 <= grades.size <= max_grades

// All of one species on one trip. `frozen` is what the latest report gave.
pub data Lot { species: Species, frozen: ByGrade = [0; max_grades] }

pub fn Lot.is_empty(self) -> Bool { @frozen.all(cartons => cartons == 0) }

pub type Remark = Text where it.char_count() <= 300, "Keep that to 300 characters."

// `added` is below zero for a correction.
pub data ReportLine { species: Name, grade: GradeName, added: Int }

// `total` is of all the cartons in the hold.
pub data Report {
  day: time.Date,
  note: Remark,
  author_id: Text,
  total: Int,
  changes: List<ReportLine>,
}

pub type State {
  // By user id. Show these to others, and not email addresses.
  pub names: store.Table<Text, UserName> = store.Table(),
  pub trips: store.Table<Text, Trip> = store.Table(),  // by id, so the oldest comes first
  pub lots: store.Table<(Text, Text), Lot> = store.Table(),  // by trip and id
  pub reports: store.Table<(Text, Text), Report> = store.Table(),  // by trip and id
}

pub State is store.Tables

pub const database = saved_state.Database<State>.new()

// Users sign in with an email address that they've shown is theirs. Their session is in a cookie.
pub const store_options: saved_state.Options = saved_state.Options {
  members: members.Options {
    token_transport: :cookie,
    names: :confirmed_emails,
    // So that an admin who leaves can be removed by another. Any admin can then demote or disable
    // the rest.
    top_role: Role.admin.rank(),
  },
}

pub State is saved_state.Stored {
  keeps_members = true
  keeps_jobs = true
  staff_role = Role.office.rank()  // The lowest rank for an export that takes `Staff`.

  // This runs after every change, whichever mutation, job or sign-up made it. If a rule is broken,
  // nothing is saved.
  fn rules(before: State, after: State, edit tx: saved_state.Tx) {
    State { names, trips, lots, reports } = after

    only_own_name = names.all_changes(before.names, (member_id, _, _) => member_id == tx.user_id)
    tx.guard_rule(
      "only staff can set someone else's name",
      only_own_name or tx.role >= Role.office.rank(),
    )

    is_office = tx.role >= Role.office.rank()
    only_office = trips.all_changes(before.trips, (_, _, _) => is_office)
      and lots.all_changes(before.lots, (_, _, _) => is_office)
      and reports.all_changes(before.reports, (_, _, _) => is_office)
    kept_only_office = tx.keeps_rule("only the office can change a trip or its hold", only_office)
    proved require kept_only_office

    same_grades = lots.all_changes(before.lots, (_, old_lot, new_lot) => {
      old_lot is none or new_lot is none or old_lot?.species == new_lot?.species
    })

    kept_same_grades = tx.keeps_rule("a grade never changes its meaning", same_grades)
    proved require kept_same_grades
  }
}
