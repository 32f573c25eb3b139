// Reads the demand between cities, and measures how far out of the way the hub is for each pair.
import csv
import ./network { Kilometers, Market, Passengers }
import ./sheet { Name, Sheet, read_rows }

pub type Latitude = F64 where -90.0 <= it <= 90.0, "must be -90 to 90"
pub type Longitude = F64 where -180.0 <= it <= 180.0, "must be -180 to 180"

pub data City { city: Name, latitude: Latitude, longitude: Longitude }
data DemandRow { from: Name, to: Name, passengers: Passengers }

City is csv.Csv
DemandRow is csv.Csv

// Leaves out the demand to and from the hub itself, which needs no connection.
pub fn read_markets(demand_text: Str, cities: Map<Text, City>, hub: Str) -> List<Market> {
  require cities.has(hub)

  hub_city = cities[hub]
  var markets = List<Market>(), pairs = Set<(Text, Text)>(), total = 0
  for row in read_rows<DemandRow>(Sheet.demand, demand_text) {
    DemandRow { from, to, passengers } = row.cells
    origin = cities.get(from) else fail row.error("there's no {from} in cities.csv")
    destination = cities.get(to) else fail row.error("there's no {to} in cities.csv")
    if from == to { fail row.error("{from} is both ends of the trip") }
    if pairs.has((from, to)) { fail row.error("{from} to {to} is listed twice") }
    pairs.add((from, to))
    if from == hub or to == hub { continue }

    // No count of passengers exceeds this total, so none of them can overflow.
    total = total.checked_add(passengers) else fail row.error("the demand is too large to add up")
    markets.push(Market {
      from,
      to,
      demand: passengers,
      direct_km: distance(origin, destination),
      via_hub_km: distance(origin, hub_city) + distance(hub_city, destination),
    })
  }

  markets
}

pub fn read_cities(text: Str, hub: Str) -> Map<Text, City> {
  var cities = Map<Text, City>()
  for row in read_rows<City>(Sheet.cities, text) {
    if cities.has(row.cells.city) { fail row.error("{row.cells.city} is listed twice") }
    cities[row.cells.city] = row.cells
  }

  if not cities.has(hub) { fail Sheet.cities.error("the hub, {hub}, isn't listed") }
  cities
}

const earth_radius_km = 6371.0

// The great-circle distance, by the haversine formula.
fn distance(a: City, b: City) -> Kilometers {
  north = ((b.latitude - a.latitude).to_radians() / 2.0).sin()
  east = ((b.longitude - a.longitude).to_radians() / 2.0).sin()
  narrowing = a.latitude.to_radians().cos() * b.latitude.to_radians().cos()

  // Rounding can take this just past 1 for two points on opposite sides of the Earth.
  haversine = min(north * north + narrowing * east * east, 1.0)
  km = 2.0 * earth_radius_km * haversine.sqrt().asin()
  km.round().to_int() else panic("the coordinates are in range, so the distance is a number")
}
