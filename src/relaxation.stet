// Shares out seats and demand as if passengers could be split into fractions. That's a linear
// program, so it can be solved for the whole hub at once. The answer is only approximate, and no
// claim relies on it.
import ./connections { Route }
import ./ledger { Booking }
import ./network { Network }
import ./pools { Pools, pool_sizes }

pub data Relaxed {
  passengers: List<F64>,  // For each route.
  prices: List<F64>,      // For each pool: how many passengers one more place there would add.
}

// `room` is what the route could carry if it had no rivals, and `stride` scales its steps to that.
// `reach` adds up the strides that use a pool.
data Flow { pools: [Size; 3], room: F64, stride: F64, passengers: F64 }
data PricedPool { places: F64, reach: F64 = 0.0, load: F64 = 0.0, price: F64 = 0.0 }

// These were tuned on made-up airlines.
const stride_per_place = 0.1
const max_rounds = 5000
const rounds_per_look = 8

// The relaxation stops once a round changes nothing by the tolerance. A smaller one takes more
// rounds, so each caller asks for no more than it needs.
pub table Precision | tolerance: F64 {
  rough             | 1e-3  // For a count that's made over and over, and only steers a search.
  fair              | 1e-4  // For a count that later ones start from, if `full` is too slow.
  fine              | 1e-5  // For telling apart totals that differ by a single passenger.
  full              | 1e-7  // For a ceiling, which multiplies a price's error by a pool's size.
}

pub fn relax(network: Network, routes: [Route]) -> Relaxed {
  nothing = Relaxed {
    passengers: List.filled(routes.size, 0.0),
    prices: List.filled(Pools(network).count(), 0.0),
  }

  relax_from(network, routes, nothing, :full)
}

// Begins with the passengers and prices of a schedule that's much like this one, which is quicker.
pub fn relax_near(
  network: Network,
  bookings: [Booking],
  prices: [F64],
  precision: Precision,
) -> Relaxed {
  start = Relaxed { passengers: bookings.map(booking => F64(booking.passengers)), prices }
  relax_from(network, bookings.map(booking => booking.route), start, precision)
}

// What the route's passengers would pay beyond the prices of their places, if it were full.
pub fn surplus_of(network: Network, route: Route, prices: [F64]) -> F64 {
  profit = 1.0 - Pools(network).of_route(route).sum(pool => prices[pool])
  max(profit, 0.0) * F64(route.capacity(network))
}

// However the seats are shared, the routes can't carry more than this. That's so for any prices.
pub fn most_at_prices(network: Network, routes: [Route], prices: [F64]) -> F64 {
  var most = routes.sum(route => surplus_of(network, route, prices))
  for pool, places in pool_sizes(network) { most += F64(places) * prices[pool] }
  most
}

// Returns such a ceiling, at prices that are improved until it's below `needed` or they've settled.
pub fn most_if_at_least(network: Network, bookings: [Booking], prices: [F64], needed: F64) -> F64 {
  start = Relaxed { passengers: bookings.map(booking => F64(booking.passengers)), prices }
  routes = bookings.map(booking => booking.route)
  most_at_prices(network, routes, relax_from(network, routes, start, :fine, needed).prices)
}

// The primal-dual method of Chambolle and Pock. In each round, a route gains passengers if its
// pools' prices add up to less than 1, and a pool's price rises if it's overloaded.
fn relax_from(
  network: Network,
  routes: [Route],
  start: Relaxed,
  precision: Precision,
  needed: F64? = none,
) -> Relaxed {
  var pools = pool_sizes(network).map(places => PricedPool { places: F64(places) })
  var flows = List<Flow>()
  for i, route in routes {
    used = Pools(network).of_route(route)
    room = F64(route.capacity(network))
    stride = stride_per_place * max(room, 1.0)
    for at in used {
      pools[at].reach += stride
      pools[at].price = start.prices[at]
    }

    flows.push(Flow { pools: used, room, stride, passengers: start.passengers[i] })
  }

  // Most markets have no connections.
  in_use = List.filled_by(pools.size, at => Size(at)).filter(at => pools[at].reach > 0.0)
  for round in 1..=max_rounds {
    moved = adjust_passengers(edit flows, edit pools)
    if max(moved, adjust_prices(edit pools, in_use)) < precision.tolerance { break }
    if needed is some(least)
        and round % rounds_per_look == 0
        and most_of(flows, pools, in_use) < least {
      break
    }
  }

  Relaxed { passengers: flows.map(flow => flow.passengers), prices: pools.map(pool => pool.price) }
}

// Returns the largest change, in strides.
fn adjust_passengers(edit flows: [Flow], edit pools: [PricedPool]) -> F64 {
  var largest = 0.0
  for edit flow in flows {
    var profit = 1.0
    for at in flow.pools { profit -= pools[at].price }
    change = max(flow.stride * profit, -flow.passengers)
    flow.passengers += change
    largest = max(largest, change.abs() / flow.stride)

    // Counting the change twice looks a round ahead, without which the prices would never settle.
    for at in flow.pools { pools[at].load += flow.passengers + change }
  }

  largest
}

// Returns the largest change.
fn adjust_prices(edit pools: [PricedPool], in_use: [Size]) -> F64 {
  var largest = 0.0
  for at in in_use {
    edit pool = pools[at]

    // The method only converges if this step is divided by the 3 pools that each route uses.
    change = max((pool.load - pool.places) / (3.0 * pool.reach), -pool.price)
    pool.price += change
    pool.load = 0.0
    largest = max(largest, change.abs())
  }

  largest
}

// The same as `most_at_prices`, while the prices are being found.
fn most_of(flows: [Flow], pools: [PricedPool], in_use: [Size]) -> F64 {
  in_use.sum(at => pools[at].places * pools[at].price)
    + flows.sum(flow => flow.room * max(1.0 - flow.pools.sum(at => pools[at].price), 0.0))
}
