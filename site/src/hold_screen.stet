// What's in a trip's hold.
import ../../src/account
import ../../src/trips
import ./layout { Shell }
import ./trip_header { TripHeader }

view HoldScreen(id: Text) at "/trips/{id}" in Shell {
  live trip = await Server.trips.one(id)
  live is_office = await Server.account.is_office()

  <TripHeader trip={@trip} section={:hold} is_office={@is_office}/>
}
