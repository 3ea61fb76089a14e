// The log of a trip's daily reports.
import fields
import locale
import time
import extra/data_table
import ../../src/account
import ../../src/reports { ShownReport }
import ../../src/trips
import ./layout { Shell }
import ./trip_header { TripHeader }
import ./wording { signed }

data Row {
  id: Text,
  day: time.Date,
  added: Int,
  total: Int,
  changes: Text,
  note: Text,
  entered_by: Text?,
}

Row is fields.Fields

fn Row.new(report: ShownReport) -> Row {
  Row {
    id: report.id,
    day: report.day,
    added: report.changes.sum(line => line.added),
    total: report.total,
    changes: changes_text(report),
    note: report.note,
    entered_by: report.entered_by,
  }
}

// What each species gained, as in "Cod +120, Haddock +45". A grade whose count was lowered is
// listed by itself.
fn changes_text(report: ShownReport) -> Text {
  var added = Map<Text, Int>()
  for line in report.changes {
    label: Text = if line.added < 0 { "{line.species} ({line.grade})" } else { line.species }
    added.get_or_insert(label, 0) += line.added
  }

  added.map((label, cartons) => Text("{label} {signed(cartons)}")).join(", ")
}

view ReportsScreen(id: Text) at "/trips/{id}/reports" in Shell {
  live trip = await Server.trips.one(id)
  live log = await Server.reports.list(id)
  live is_office = await Server.account.is_office()
  live columns = [
    data_table.column("day", "Day"),
    data_table.column("added", "Added"),
    data_table.column("total", "In the hold"),
    data_table.column("changes", "By species", sortable: false, cell_class: "wrap"),
    data_table.column("note", "From the bridge", sortable: false, cell_class: "wrap"),
    data_table.column("entered_by", "Entered by", hidden: not @is_office),
  ]
  live table = data_table.table(@log.map(report => Row(report)), row => row.id, @columns)

  <TripHeader trip={@trip} section={:reports} is_office={@is_office}/>
  <data_table.Table table={@table} label="Daily reports" empty="The crew hasn't reported yet.">
    view cell(row, field) {
      match field {
        "day" => "{locale.date(row.day)}"
        "added" => "{signed(row.added)}"
        "total" => "{locale.number(row.total)}"
        else => "{@table.cell_text(row, field)}"
      }
    }
  </data_table.Table>
  if @table.page_count > 1 { <data_table.Footer table={@table}/> }
}
