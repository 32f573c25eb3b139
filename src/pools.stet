// A pool holds places that passengers compete for. It's either one flight's seats or one market's
// demand, and a connecting passenger takes a place in three of them.
import ./connections { Route }
import ./network { Network, Passengers }

// Numbers a network's pools, so that one list can have an item for each. The flights come first.
pub data Pools { flight_count: Size, market_count: Size }

pub fn Pools.new(network: Network) -> Pools {
  Pools { flight_count: network.flights.size, market_count: network.markets.size }
}

// Returns how many places each pool has.
pub fn pool_sizes(network: Network) -> List<Passengers> {
  network.flights.map(flight => flight.seats) + network.markets.map(market => market.demand)
}

pub fn Pools.count(self) -> Int { @flight_count + @market_count }

pub fn Pools.is_flight(self, pool: Size) -> Bool { pool < @flight_count }

pub fn Pools.of_market(self, market: Size) -> Int { @flight_count + market }

// The pools of the route's arrival, its departure and its market, in that order.
pub fn Pools.of_route(self, route: Route) -> [Size; 3] {
  [route.arrival, route.departure, @of_market(route.market)]
}

// Whether the route uses three of these pools, and none of them twice.
pub fn Pools.can_serve(self, route: Route) -> Bool {
  route.arrival < @flight_count
    and route.departure < @flight_count
    and route.arrival != route.departure
    and route.market < @market_count
}
