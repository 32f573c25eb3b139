// Finds a number of passengers that no sharing of a schedule's seats can exceed.
//
// Put a price on each seat and each place in a market, so that every connection costs at least one
// fare. Then the passengers can't outnumber the fares that it would take to buy every place. Any
// such prices give a true ceiling, and the relaxation's make it a close one.
import ./connections { Route, find_connections, is_connection }
import ./ledger { Booking, passengers_in_market, passengers_on_flight }
import ./network { Network, Shift }
import ./pools { Pools, pool_sizes }
import ./relaxation { relax }
import ./seating { can_carry, is_within_capacity }

// Prices are whole numbers, so that the sums are exact. They're rounded to one part in this many.
const fare = 1 << 30

type Price = Int where 0 <= it <= fare

pub fn passenger_ceiling(network: Network, shifts: [Shift]) -> i128 {
  require shifts.size == network.flights.size
  claim every bookings: List<Booking> {
    if can_carry(network, shifts, bookings) {
      bookings.sum(booking => booking.passengers) <= result
    }
  }

  connections = find_connections(network, shifts)
  ceiling_by(network, shifts, connections, relax(network, connections).prices)
}

// The same, from the schedule's connections and an estimate of each pool's price.
pub fn ceiling_by(
  network: Network,
  shifts: [Shift],
  connections: [Route],
  estimates: [F64],
) -> i128 {
  require shifts.size == network.flights.size
  proved require every route: Route {
    connections.has(route) == is_connection(network, shifts, route)
  }

  claim every bookings: List<Booking> {
    if can_carry(network, shifts, bookings) {
      bookings.sum(booking => booking.passengers) <= result
    }
  }

  prices = find_prices(network, connections, estimates)
  var total: i128 = 0
  for pool, places in pool_sizes(network) {
    invariant total == cost_of_everything(network, prices, pool)

    total += i128(places) * prices[pool]
  }

  prove every bookings: List<Booking> {
    if can_carry(network, shifts, bookings) {
      fare * bookings.sum(booking => booking.passengers) <= total
    }
  } by {
    passengers_pay_their_fares(network, prices, bookings)
    passengers_buy_no_more_than_everything(network, prices, bookings, prices.size)
  }

  total / fare
}

fn find_prices(network: Network, routes: [Route], estimates: [F64]) -> List<Price> {
  require routes.all(route => Pools(network).can_serve(route))
  claim result.size == Pools(network).count()
  claim every route in routes { costs_a_fare(network, result, route) }

  places = pool_sizes(network)
  var prices =
    List.filled_by(places.size, at => Price((estimates[at] * F64(fare)).to_int_clamped(0, fare)))
  for route in routes {
    // Any shortfall goes where it raises the ceiling least.
    [arrival, departure, market] = Pools(network).of_route(route)
    shortfall = fare - prices[arrival] - prices[departure] - prices[market]
    flight = if places[arrival] < places[departure] { arrival } else { departure }
    scarcest = if places[flight] < places[market] { flight } else { market }
    if shortfall > 0 { prices[scarcest] += shortfall }
  }

  prices
}

// The proof spells out for itself which pool is which, so that it checks src/pools too.
spec fn costs_a_fare(network: Network, prices: [Price], route: Route) -> Bool {
  flights = network.flights.size
  route.arrival != route.departure
    and route.arrival < flights
    and route.departure < flights
    and flights + route.market < prices.size
    and prices[route.arrival] + prices[route.departure] + prices[flights + route.market] >= fare
}

// What it costs to buy every place in the first `count` pools.
spec fn cost_of_everything(network: Network, prices: [Price], count: Int) -> Int {
  require count <= prices.size == Pools(network).count()

  if count <= 0 { return 0 }
  pool = count - 1
  market = pool - network.flights.size
  places = if market < 0 { network.flights[pool].seats } else { network.markets[market].demand }
  cost_of_everything(network, prices, pool) + places * prices[pool]
}

// What these passengers' places in the first `count` pools cost.
spec fn cost_of(bookings: [Booking], network: Network, prices: [Price], count: Int) -> Int {
  require count <= prices.size

  if count <= 0 { return 0 }
  pool = count - 1
  market = pool - network.flights.size
  places = if market < 0 {
    passengers_on_flight(bookings, pool)
  } else {
    passengers_in_market(bookings, market)
  }

  cost_of(bookings, network, prices, pool) + places * prices[pool]
}

proof fn passengers_buy_no_more_than_everything(
  network: Network,
  prices: [Price],
  bookings: [Booking],
  count: Int,
) {
  require count <= prices.size == Pools(network).count()
  require is_within_capacity(network, bookings)
  claim cost_of(bookings, network, prices, count) <= cost_of_everything(network, prices, count)

  if count > 0 {
    passengers_buy_no_more_than_everything(network, prices, bookings, count - 1)
  }
}

proof fn passengers_pay_their_fares(network: Network, prices: [Price], bookings: [Booking]) {
  require every booking in bookings { costs_a_fare(network, prices, booking.route) }
  claim cost_of(bookings, network, prices, prices.size)
    >= fare * bookings.sum(booking => booking.passengers)

  if not bookings.is_empty() {
    passengers_pay_their_fares(network, prices, bookings[..bookings.size - 1])
    last_booking_pays_for_its_pools(network, prices, bookings, prices.size)
  }
}

proof fn last_booking_pays_for_its_pools(
  network: Network,
  prices: [Price],
  bookings: [Booking],
  count: Int,
) {
  require count <= prices.size and not bookings.is_empty()

  spec last = bookings[bookings.size - 1]
  spec route = last.route
  spec market = network.flights.size + route.market

  require costs_a_fare(network, prices, route)

  claim cost_of(bookings, network, prices, count)
    == cost_of(bookings[..bookings.size - 1], network, prices, count)
      + (if route.arrival < count { last.passengers * prices[route.arrival] } else { 0 })
      + (if route.departure < count { last.passengers * prices[route.departure] } else { 0 })
      + (if market < count { last.passengers * prices[market] } else { 0 })

  if count > 0 {
    last_booking_pays_for_its_pools(network, prices, bookings, count - 1)
  }
}
