// Shares out seats and demand as if passengers could be split into fractions. That's a linear
// program, so it can be solved for the whole hub at once. The answer is only approximate, and no
// claim relies on it.
import ./connections { Route }
import ./ledger { Booking }
import ./network { Network, Passengers }

// A limit is a flight's seats or a market's demand. The flights come first.
pub fn capacities(network: Network) -> List<Passengers> {
  network.flights.map(flight => flight.seats) + network.markets.map(market => market.demand)
}

// The positions of the limits that each of the route's passengers counts toward.
pub fn limits_of(network: Network, route: Route) -> [Size; 3] {
  [route.arrival, route.departure, network.flights.size + route.market]
}

pub data Relaxed {
  passengers: List<F64>,  // For each route.
  prices: List<F64>,      // For each limit: how many passengers one more place there would add.
}

// `room` is what the route could carry if it had no rivals, and `stride` scales its steps to that.
// `reach` adds up the strides that use a limit.
data Flow { limits: [Size; 3], room: F64, stride: F64, passengers: F64 }
data Limit { capacity: F64, reach: F64 = 0.0, load: F64 = 0.0, price: F64 = 0.0 }

// These were tuned on made-up airlines.
const stride_per_place = 0.1
const max_rounds = 5000
const rounds_per_look = 8
const tolerance = 1e-7

pub fn relax(network: Network, routes: [Route]) -> Relaxed {
  nothing = Relaxed {
    passengers: List.filled(routes.size, 0.0),
    prices: List.filled(network.flights.size + network.markets.size, 0.0),
  }

  relax_from(network, routes, nothing, tolerance)
}

// Begins with the passengers and prices of a schedule that's much like this one, which is quicker.
// It stops once a round changes nothing by `max_change`.
pub fn relax_near(
  network: Network,
  bookings: [Booking],
  prices: [F64],
  max_change: F64,
) -> Relaxed {
  start = Relaxed { passengers: bookings.map(booking => F64(booking.passengers)), prices }
  relax_from(network, bookings.map(booking => booking.route), start, max_change)
}

// What the route's passengers would pay beyond the prices of their places, if it were full.
pub fn surplus_of(network: Network, route: Route, prices: [F64]) -> F64 {
  profit = 1.0 - limits_of(network, route).sum(limit => prices[limit])
  max(profit, 0.0) * F64(route.capacity(network))
}

// However the seats are shared, the routes can't carry more than this. That's so for any prices.
pub fn most_at_prices(network: Network, routes: [Route], prices: [F64]) -> F64 {
  var most = routes.sum(route => surplus_of(network, route, prices))
  for limit, capacity in capacities(network) { most += F64(capacity) * prices[limit] }
  most
}

// Returns such a ceiling, at prices that are improved until it's below `needed` or they've settled.
pub fn most_if_at_least(network: Network, bookings: [Booking], prices: [F64], needed: F64) -> F64 {
  start = Relaxed { passengers: bookings.map(booking => F64(booking.passengers)), prices }
  routes = bookings.map(booking => booking.route)
  most_at_prices(network, routes, relax_from(network, routes, start, 1e-5, needed).prices)
}

// The primal-dual method of Chambolle and Pock. In each round, a route gains passengers if its
// limits' prices add up to less than 1, and a limit's price rises if it's overloaded.
fn relax_from(
  network: Network,
  routes: [Route],
  start: Relaxed,
  max_change: F64,
  needed: F64? = none,
) -> Relaxed {
  var limits = capacities(network).map(capacity => Limit { capacity: F64(capacity) })
  var flows = List<Flow>()
  for i, route in routes {
    used = limits_of(network, route)
    room = min(min(limits[used[0]].capacity, limits[used[1]].capacity), limits[used[2]].capacity)
    stride = stride_per_place * max(room, 1.0)
    for at in used {
      limits[at].reach += stride
      limits[at].price = start.prices[at]
    }

    flows.push(Flow { limits: used, room, stride, passengers: start.passengers[i] })
  }

  // Most markets have no connections.
  in_use = List.filled_by(limits.size, at => Size(at)).filter(at => limits[at].reach > 0.0)
  for round in 1..=max_rounds {
    moved = adjust_passengers(edit flows, edit limits)
    if max(moved, adjust_prices(edit limits, in_use)) < max_change { break }
    if needed is some(least)
        and round % rounds_per_look == 0
        and most_of(flows, limits, in_use) < least {
      break
    }
  }

  Relaxed {
    passengers: flows.map(flow => flow.passengers),
    prices: limits.map(limit => limit.price),
  }
}

// Returns the largest change, in strides.
fn adjust_passengers(edit flows: [Flow], edit limits: [Limit]) -> F64 {
  var largest = 0.0
  for edit flow in flows {
    var profit = 1.0
    for at in flow.limits { profit -= limits[at].price }
    change = max(flow.stride * profit, -flow.passengers)
    flow.passengers += change
    largest = max(largest, change.abs() / flow.stride)

    // Counting the change twice looks a round ahead, without which the prices would never settle.
    for at in flow.limits { limits[at].load += flow.passengers + change }
  }

  largest
}

// Returns the largest change.
fn adjust_prices(edit limits: [Limit], in_use: [Size]) -> F64 {
  var largest = 0.0
  for at in in_use {
    edit limit = limits[at]

    // The method only converges if this step is divided by the 3 limits that each route uses.
    change = max((limit.load - limit.capacity) / (3.0 * limit.reach), -limit.price)
    limit.price += change
    limit.load = 0.0
    largest = max(largest, change.abs())
  }

  largest
}

// The same as `most_at_prices`, while the prices are being found.
fn most_of(flows: [Flow], limits: [Limit], in_use: [Size]) -> F64 {
  in_use.sum(at => limits[at].capacity * limits[at].price)
    + flows.sum(flow => flow.room * max(1.0 - flow.limits.sum(at => limits[at].price), 0.0))
}
