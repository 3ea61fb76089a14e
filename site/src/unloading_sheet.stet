// One unloading list, which prints on a sheet of its own.
import browser
import csv
import fields
import icons
import locale
import extra/data_table { Query }
import ../../src/trips { ShownTrip }
import ../../src/unloading { Line }
import ./buyers { Buyer }
import ./wording { agreed_text, cartons_text, money_text, weight_text }

pub data BuyersList { key id: Text, buyer: Buyer, lines: List<Line> }

data Row {
  species: Text,
  grade: Text,
  references: Text,
  cartons: Int,
  weight: Text,
  price: Text,
  amount: Text,
}

Row is fields.Fields

fn Row.new(line: Line, is_sold: Bool) -> Row {
  Row {
    species: line.species,
    grade: line.grade,
    references: line.references.join(", "),
    cartons: line.cartons,
    weight: weight_text(line.weight),
    price: if is_sold { agreed_text(line.price) } else { "" },
    amount: line.amount.map(amount => money_text(amount)) else "",
  }
}

pub fn BuyersList.has_references(self) -> Bool {
  @lines.any(line => not line.references.is_empty())
}

pub fn BuyersList.has_prices(self) -> Bool { @lines.any(line => line.price is not none) }

pub view Total(label: Str, lines: List<Line>) {
  live amount = lines.filter_map(line => line.amount).sum()
  live unpriced = lines.filter(line => line.amount is none).sum(line => line.cartons)

  <p class="total">
    "{label}: " <b>"{money_text(@amount)} kr"</b>
    if @unpriced > 0 {
      ", leaving out {cartons_text(@unpriced)} whose price is to be agreed"
    }
  </p>
}

// The sheet of what's unsold has no buyer. Give a trip's sheets the same `shows_references` and
// `shows_prices`, so that their columns line up.
pub view UnloadingSheet(
  trip: ShownTrip,
  buyer: Buyer?,
  lines: List<Line>,
  shows_references: Bool,
  shows_prices: Bool,
) {
  live label = buyer?.label() else "Unsold"
  live columns = [
    data_table.column("species", "Species", sortable: false, cell_class: "wrap"),
    data_table.column("grade", "Grade", sortable: false, cell_class: "wrap"),
    data_table.column(
      "references",
      "Reference",
      sortable: false,
      hidden: not shows_references,
      cell_class: "wrap",
    ),
    data_table.column("cartons", "Cartons", sortable: false),
    data_table.column("weight", "Weight", sortable: false, numeric: true),
    data_table.column(
      "price",
      "Price, kr/kg",
      sortable: false,
      hidden: not shows_prices,
      numeric: true,
    ),
    data_table.column(
      "amount",
      "Amount, kr",
      sortable: false,
      hidden: not shows_prices,
      numeric: true,
    ),
  ]

  // A list is never split into pages, since a line that isn't printed wouldn't be unloaded.
  live all_rows = Query { page_size: max(1, lines.size) }
  live table = data_table.table(
    lines.map(line => Row(line, buyer is not none)),
    row => "{row.species}\n{row.grade}\n{row.price}",
    @columns,
    @all_rows,
  )

  <article class="card sheet" class.priced={shows_prices} aria-label={@label}>
    <header class="row">
      <hgroup>
        <h2>{buyer?.name else "Unsold"}</h2>
        if buyer is some(it) { <p class="email">{it.email}</p> }
        <p>"{trip.details.vessel} · {trip.details.port} · {status_text(trip)}"</p>
      </hgroup>
      <p class="end sheet-total">
        <b>{cartons_text(lines.sum(line => line.cartons))}</b>
        <span class="muted">{weight_text(lines.sum(line => line.weight))}</span>
      </p>
    </header>
    <data_table.Table table={@table} label={@label} cards={false}>
      view cell(row, field) {
        if field == "cartons" {
          <b>{locale.number(row.cartons)}</b>
        } else {
          "{@table.cell_text(row, field)}"
        }
      }
    </data_table.Table>
    if shows_prices and buyer is not none { <Total label="Total" lines={lines}/> }
    <p class="signature">"Received by"</p>
  </article>
}

fn status_text(trip: ShownTrip) -> Text {
  fixed_at = trip.fixed_at
    else return "Expected on {locale.date(trip.details.expected_on)} · Draft, which may still change"
  "Fixed on {locale.moment_date(fixed_at)}"
}

// `only_for` is none if the lists are every buyer's, even if there's just one.
pub view SheetButtons(trip: ShownTrip, lists: List<BuyersList>, only_for: Buyer?) {
  <button on.click={Window.print()}><icons.Icon name={icons.printer}/>"Print"</button>
  <button on.click={Files.download(spreadsheet(trip, lists, only_for))}>
    <icons.Icon name={icons.download}/>"Download CSV"
  </button>
}

fn spreadsheet(trip: ShownTrip, lists: [BuyersList], only_for: Buyer?) -> File {
  var sheet = csv.Writer.for_people(',', [
    :words, :words, :words, :words, :general, :general, :words, :general, :general,
  ])
  sheet.write_row([
    "Buyer", "Species", "Grade", "Reference", "Cartons", "Kilos", "Email", "Price", "Amount",
  ])
  for list in lists {
    for line in list.lines {
      sheet.write_row([
        list.buyer.name,
        line.species,
        line.grade,
        line.references.join(", "),
        "{line.cartons}",
        "{line.weight}",
        list.buyer.email,
        line.price.map(price => Text("{price}")) else "",
        line.amount.map(amount => Text("{amount}")) else "",
      ])
    }
  }

  kind = if trip.fixed_at is none { "draft" } else { "unloading" }
  whose: Text = if only_for is some(buyer) { " {buyer.name}" } else { "" }
  name: Text = "{trip.details.vessel} {trip.details.expected_on} {kind}{whose}.csv"

  // Without the mark at the start, Excel would garble a name such as Tromsø.
  File(["\u{feff}{sheet.take_text()}"], name)
}
