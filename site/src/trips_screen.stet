// The first screen, which lists the trips.
import fields
import icons { Icon }
import locale
import extra/data_table
import ../../src/account
import ../../src/trips { ListedTrip, SpeciesTotal }
import ./layout { Shell }
import ./trip_forms { OpenTripDialog }
import ./trip_header { TripTitle }
import ./wording { percent }

view TripsScreen() at "/" in Shell {
  live all_trips = await Server.trips.list()
  live is_office = await Server.account.is_office()
  live at_sea = @all_trips.filter(listed => listed.trip.fixed_at is none)
  live landed = @all_trips.filter(listed => listed.trip.fixed_at is not none)
  var is_opening = false

  <title>"Trips · Freezer Hold"</title>
  <header>
    <h1>"Trips"</h1>
    if @is_office {
      <button class="primary" on.click={@is_opening = true}>
        <Icon name={icons.plus}/>
        "Open a trip"
      </button>
    }
  </header>
  if @at_sea.is_empty() { <p class="empty">"No trip is on sale right now."</p> }
  for listed in @at_sea key listed.trip.id { <TripCard listed={listed}/> }
  if not @landed.is_empty() { <LandedTrips landed={@landed} is_office={@is_office}/> }
  if @is_opening {
    <OpenTripDialog last={@all_trips.first()?.trip.details} on.close={@is_opening = false}/>
  }
}

view TripCard(listed: ListedTrip) {
  <a class="trip-header trip-card" href="/trips/{listed.trip.id}">
    <div class="row dark">
      <TripTitle trip={listed.trip} is_page_title={false}/>
      <span class="button primary end">"See the hold" <Icon name={icons.arrow_right}/></span>
    </div>
    <ul class="species-totals">
      for total in listed.totals { <SpeciesTile total={total}/> }
    </ul>
  </a>
}

view SpeciesTile(total: SpeciesTotal) {
  live unsold = total.frozen - total.ordered

  <li>
    <span>{total.name}</span>
    <span>
      <b>{locale.number(@unsold)}</b>
      <small class="muted">" of {locale.number(total.frozen)} cartons unsold"</small>
    </span>
    <span class="bar sold">
      <span class="unsold" style.width="{percent(@unsold, total.frozen)}%"></span>
    </span>
  </li>
}

data Row { id: Text, vessel: Text, port: Text, fixed_at: Moment?, frozen: Int, sold: Int }

Row is fields.Fields

fn Row.new(listed: ListedTrip) -> Row {
  Row {
    id: listed.trip.id,
    vessel: listed.trip.details.vessel,
    port: listed.trip.details.port,
    fixed_at: listed.trip.fixed_at,
    frozen: listed.totals.sum(total => total.frozen),
    sold: listed.totals.sum(total => total.ordered),
  }
}

// After landing, it's the unloading lists that people come back for.
view LandedTrips(landed: List<ListedTrip>, is_office: Bool) {
  live columns = [
    data_table.column("vessel", "Vessel"),
    data_table.column("port", "Port"),
    data_table.column("fixed_at", "Allocation fixed"),
    data_table.column("frozen", "Cartons landed"),
    data_table.column("sold", "Sold"),
  ]
  live table = data_table.table(landed.map(listed => Row(listed)), row => row.id, @columns)
  live screen = if is_office { "unloading" } else { "list" }

  <h2>"Landed"</h2>
  <data_table.Table table={@table} label="Landed trips">
    view cell(row, field) {
      match field {
        "vessel" => <a class="row-link" href="/trips/{row.id}/{@screen}">{row.vessel}</a>
        "fixed_at" if row.fixed_at is some(moment) => "{locale.moment_date(moment)}"
        "frozen" => "{locale.number(row.frozen)}"
        "sold" => "{locale.number(row.sold)}"
        else => "{@table.cell_text(row, field)}"
      }
    }
  </data_table.Table>
  if @table.page_count > 1 { <data_table.Footer table={@table}/> }
}
