// The top of each of a trip's screens.
import icons { Icon }
import locale
import ../../src/trips { ShownTrip }
import ./trip_forms { EditTripDialog }

pub table Section | label: Str            | is_for_office: Bool | is_for_buyers: Bool {
  hold            | "Hold"                | true                | true
  orders          | "Orders"              | true                | false
  reports         | "Reports"             | true                | true
  unloading       | "Unloading"           | true                | false
  list            | "Your unloading list" | false               | true
}

fn sections(is_office: Bool) -> List<Section> {
  Section.all.filter(section => if is_office {
    section.is_for_office
  } else {
    section.is_for_buyers
  })
}

pub view TripHeader(trip: ShownTrip, section: Section, is_office: Bool) {
  var is_editing = false

  <title>"{section.label} · {trip.details.vessel}"</title>
  <div class="trip-header">
    <div class="row dark">
      <TripTitle trip={trip} is_page_title/>
      if is_office and trip.fixed_at is none {
        <div class="row end">
          <button class="ghost" on.click={@is_editing = true}>
            <Icon name={icons.pencil}/>"Edit trip"
          </button>
          <a class="button primary" href="/trips/{trip.id}/reports/new">
            <Icon name={icons.radio}/>"Enter a report"
          </a>
        </div>
      }
    </div>
    <nav aria-label="This trip">
      for other in sections(is_office) {
        <a href={address(trip.id, other)} aria-current={if other == section { "page" }}>
          {other.label}
        </a>
      }
    </nav>
  </div>
  if @is_editing {
    <EditTripDialog trip={trip} on.close={@is_editing = false}/>
  }
}

fn address(trip_id: Str, section: Section) -> Href {
  if section is :hold { "/trips/{trip_id}" } else { "/trips/{trip_id}/{section.name}" }
}

pub view TripTitle(trip: ShownTrip, is_page_title: Bool) {
  <hgroup>
    <div class="row">
      if is_page_title { <h1>{trip.details.vessel}</h1> } else { <h2>{trip.details.vessel}</h2> }
      <span class="badge" class.at-sea={trip.fixed_at is none}>
        if trip.fixed_at is none { "At sea" } else { "Landed" }
      </span>
    </div>
    <p>
      <span>{landing_text(trip)}</span>
      if trip.fixed_at is none and trip.last_report is some(day) {
        " · Last report {locale.date(day, :month_and_day)}"
      }
    </p>
  </hgroup>
}

fn landing_text(trip: ShownTrip) -> Text {
  port = trip.details.port
  if trip.fixed_at is some(moment) {
    return "Landed in {port}. The allocation was fixed on {locale.date_time(moment)}"
  }

  day = locale.date(trip.details.expected_on)
  match trip.days_to_go {
    0 => "Due in {port} on {day}, today"
    1 => "Due in {port} on {day}, tomorrow"
    days if days > 1 => "Due in {port} on {day}, in {days} days"
    else => "Was due in {port} on {day}, and is still taking orders"
  }
}
