// Which arrivals at the hub connect with which departures.
import ./clock { Minutes, minutes_per_day }
import ./network { Hub, Market, Network, Passengers, Shift }

// An arrival and a departure that would serve a market, if their times suited. The three are
// positions in the network's lists.
pub data Route { arrival: Size, departure: Size, market: Size, min_wait: Minutes }

// Whether the flights join the market's cities at the hub, without too long a detour, and
// `min_wait` is the minimum for their terminals.
pub spec fn is_route(network: Network, route: Route) -> Bool {
  arrival = network.flights.get(route.arrival) else return false
  departure = network.flights.get(route.departure) else return false
  market = network.markets.get(route.market) else return false
  hub = network.hub
  arrival.from == market.from
    and arrival.to == hub.code
    and departure.from == hub.code
    and departure.to == market.to
    and market.via_hub_km * 100 <= market.direct_km * (100 + hub.max_detour)
    and network.min_waits.get((arrival.terminal, departure.terminal)) == route.min_wait
}

pub spec fn is_connection(network: Network, shifts: [Shift], route: Route) -> Bool {
  if not is_route(network, route) or shifts.size != network.flights.size { return false }
  lands = network.flights[route.arrival].arrives.since_midnight + shifts[route.arrival]
  leaves = network.flights[route.departure].departs.since_midnight + shifts[route.departure]
  route.min_wait <= (leaves - lands).floor_mod(minutes_per_day) <= network.hub.max_wait
}

pub spec fn has_no_repeats<T: Exact + Equal>(items: [T]) -> Bool {
  every j in 0..items.size {
    every i in 0..j { items[i] != items[j] }
  }
}

pub fn find_routes(network: Network) -> List<Route> {
  claim every route: Route { result.has(route) == is_route(network, route) }
  claim has_no_repeats(result)

  var routes = List<Route>()
  for market in 0..network.markets.size {
    invariant has_no_repeats(routes) and every route in routes { route.market < market }

    routes.append(routes_for(network, market))
  }

  routes
}

fn routes_for(network: Network, market: Size) -> List<Route> {
  require market < network.markets.size
  claim every route: Route {
    result.has(route) == (is_route(network, route) and route.market == market)
  }

  claim has_no_repeats(result)

  pair = network.markets[market]
  if not network.hub.allows_detour(pair) { return [] }
  arrivals = flights_between(network, pair.from, network.hub.code)
  departures = flights_between(network, network.hub.code, pair.to)
  var routes = List<Route>()
  for i, arrival in arrivals {
    invariant has_no_repeats(routes)
    invariant every route: Route {
      routes.has(route)
        == (is_route(network, route)
          and route.market == market
          and arrivals[..i].has(route.arrival))
    }

    for j, departure in departures {
      invariant has_no_repeats(routes)
      invariant every route: Route {
        routes.has(route)
          == (is_route(network, route)
            and route.market == market
            and (arrivals[..i].has(route.arrival)
              or (route.arrival == arrival and departures[..j].has(route.departure))))
      }

      terminals = (network.flights[arrival].terminal, network.flights[departure].terminal)
      min_wait = network.min_waits.get(terminals) else panic("input checks the terminals")
      routes.push(Route { arrival, departure, market, min_wait })
    }
  }

  routes
}

fn flights_between(network: Network, from: Str, to: Str) -> List<Size> {
  claim every i: Size {
    result.has(i)
      == (network.flights.get(i) is some(flight) and flight.from == from and flight.to == to)
  }

  claim has_no_repeats(result)

  var found = List<Size>()
  for i, flight in network.flights {
    if flight.from == from and flight.to == to { found.push(i) }
  }

  found
}

// The wait for the next departure, which may be after midnight.
pub fn Route.wait(self, network: Network, shifts: [Shift]) -> Minutes {
  lands = network.flights[@arrival].arrives.plus(shifts[@arrival])
  lands.until(network.flights[@departure].departs.plus(shifts[@departure]))
}

pub fn Route.connects(self, network: Network, shifts: [Shift]) -> Bool {
  @min_wait <= @wait(network, shifts) <= network.hub.max_wait
}

// How many passengers the route could carry if it had no rivals.
pub fn Route.capacity(self, network: Network) -> Passengers {
  seats = min(network.flights[@arrival].seats, network.flights[@departure].seats)
  min(seats, network.markets[@market].demand)
}

// Returns false if the wait is too short or too long however far the two flights move.
pub fn Route.could_connect(self, network: Network) -> Bool {
  arrival = network.flights[@arrival]
  departure = network.flights[@departure]
  shortest = arrival.arrives.plus(arrival.later).until(departure.departs.plus(-departure.earlier))
  longest = shortest + arrival.earlier + arrival.later + departure.earlier + departure.later

  // A wait that grows to a whole day starts again from 0.
  (shortest <= network.hub.max_wait and longest >= @min_wait)
    or longest - minutes_per_day >= @min_wait
}

pub fn find_connections(network: Network, shifts: [Shift]) -> List<Route> {
  require shifts.size == network.flights.size
  claim every route: Route { result.has(route) == is_connection(network, shifts, route) }
  claim has_no_repeats(result)

  find_routes(network).filter(route => route.connects(network, shifts))
}
