// Keeps count of the passengers on each route, and never lets them exceed seats or demand.
import ./connections { Route }
import ./network { Network, Passengers }

pub data Booking { route: Route, passengers: Passengers }

pub spec fn passengers_on_flight(bookings: [Booking], flight: Int) -> Int {
  bookings.sum(booking => {
    if booking.route.arrival == flight or booking.route.departure == flight {
      booking.passengers
    } else {
      0
    }
  })
}

pub spec fn passengers_in_market(bookings: [Booking], market: Int) -> Int {
  bookings.sum(booking => if booking.route.market == market { booking.passengers } else { 0 })
}

pub type Ledger {
  pub readonly seats: List<Passengers>,
  pub readonly demand: List<Passengers>,
  pub readonly seats_left: List<Passengers>,
  pub readonly demand_left: List<Passengers>,
  pub readonly bookings: List<Booking>,
  pub readonly total: Int,
  history: List<(Size, Int)> = [],  // What each booking has gained since the last `keep`.
}
  claim @seats_left.size == @seats.size and @demand_left.size == @demand.size
  claim every booking in @bookings { fits(booking.route, @seats.size, @demand.size) }
  claim every flight, left in @seats_left {
    passengers_on_flight(@bookings, flight) + left == @seats[flight]
  }
  claim every market, left in @demand_left {
    passengers_in_market(@bookings, market) + left == @demand[market]
  }
  claim @total == @bookings.sum(booking => booking.passengers)

pub fn fits(route: Route, flight_count: Size, market_count: Size) -> Bool {
  route.arrival < flight_count
    and route.departure < flight_count
    and route.arrival != route.departure
    and route.market < market_count
}

// Begins with an empty booking for each route.
pub fn Ledger.new(network: Network, routes: [Route]) -> Ledger {
  require routes.all(route => fits(route, network.flights.size, network.markets.size))

  seats = network.flights.map(flight => flight.seats)
  demand = network.markets.map(market => market.demand)
  bookings = routes.map(route => Booking { route, passengers: 0 })
  Ledger { seats, demand, seats_left: seats, demand_left: demand, bookings, total: 0 }
}

// Returns how many more passengers the booking at this position could take.
pub fn Ledger.room(self, at: Size) -> Passengers {
  route = @bookings[at].route
  min(min(@seats_left[route.arrival], @seats_left[route.departure]), @demand_left[route.market])
}

// A limit is a flight's seats or a market's demand. The flights come first.
pub fn Ledger.places_left(self, limit: Size) -> Passengers {
  market = limit - @seats_left.size
  if market < 0 { @seats_left[limit] } else { @demand_left[market] }
}

// Adds passengers to a booking, or removes them if `added` is negative.
pub fn Ledger.book(edit self, at: Size, added: Int) {
  require at < @bookings.size
  proved require -@bookings[at].passengers <= added <= @room(at)

  route = @bookings[at].route
  @bookings[at].passengers += added
  @seats_left[route.arrival] -= added
  @seats_left[route.departure] -= added
  @demand_left[route.market] -= added
  @total += added
  @history.push((at, added))
}

pub fn Ledger.keep(edit self) { @history.clear() }

// Returns a point that `undo_to` can go back to. Just after `keep`, it's 0.
pub fn Ledger.checkpoint(self) -> Size { @history.size }

pub fn Ledger.undo_to(edit self, checkpoint: Size) {
  while @history.size > checkpoint {
    (at, added) = @history[@history.size - 1]
    if added > @bookings[at].passengers or -added > @room(at) {
      panic("undoing the latest entry returns to an earlier state")
    }

    @book(at, -added)
    @history.truncate(@history.size - 2)  // The entry, and the one that just reversed it.
  }
}
