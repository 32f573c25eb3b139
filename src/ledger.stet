// Keeps count of the passengers on each route, and never lets them exceed seats or demand.
import ./connections { Route }
import ./network { Network, Passengers }
import ./pools { Pools, pool_sizes }

pub data Booking { route: Route, passengers: Passengers }

pub spec fn passengers_on_flight(bookings: [Booking], flight: Int) -> Int {
  bookings.sum(booking => {
    if booking.route.arrival == flight or booking.route.departure == flight {
      booking.passengers
    } else {
      0
    }
  })
}

pub spec fn passengers_in_market(bookings: [Booking], market: Int) -> Int {
  bookings.sum(booking => if booking.route.market == market { booking.passengers } else { 0 })
}

pub type Ledger {
  pub readonly pools: Pools,
  pub readonly places: List<Passengers>,  // For each pool.
  pub readonly places_left: List<Passengers>,
  pub readonly bookings: List<Booking>,
  pub readonly total: Int,
  history: List<(Size, Int)> = [],  // What each booking has gained since the last `keep`.
}
  claim @places.size == @pools.count() and @places_left.size == @pools.count()
  claim every booking in @bookings { @pools.can_serve(booking.route) }
  claim every flight in 0..@pools.flight_count {
    passengers_on_flight(@bookings, flight) + @places_left[flight] == @places[flight]
  }
  claim every market in 0..@pools.market_count {
    pool = @pools.of_market(market)
    passengers_in_market(@bookings, market) + @places_left[pool] == @places[pool]
  }
  claim @total == @bookings.sum(booking => booking.passengers)

// Begins with an empty booking for each route.
pub fn Ledger.new(network: Network, routes: [Route]) -> Ledger {
  require routes.all(route => Pools(network).can_serve(route))

  places = pool_sizes(network)
  bookings = routes.map(route => Booking { route, passengers: 0 })
  Ledger { pools: Pools(network), places, places_left: places, bookings, total: 0 }
}

// The pools in which each passenger of the booking at this position takes a place.
pub fn Ledger.pools_of(self, at: Size) -> [Size; 3] { @pools.of_route(@bookings[at].route) }

// Returns how many more passengers the booking could take. The search spends much of its time here,
// and going through `pools_of` is slower.
pub fn Ledger.room(self, at: Size) -> Passengers {
  route = @bookings[at].route
  seats = min(@places_left[route.arrival], @places_left[route.departure])
  min(seats, @places_left[@pools.of_market(route.market)])
}

// Adds passengers to a booking, or removes them if `added` is negative.
pub fn Ledger.book(edit self, at: Size, added: Int) {
  require at < @bookings.size
  proved require -@bookings[at].passengers <= added <= @room(at)

  [arrival, departure, market] = @pools_of(at)
  @bookings[at].passengers += added
  @places_left[arrival] -= added
  @places_left[departure] -= added
  @places_left[market] -= added
  @total += added
  @history.push((at, added))
}

pub fn Ledger.keep(edit self) { @history.clear() }

// Returns a point that `undo_to` can go back to. Just after `keep`, it's 0.
pub fn Ledger.checkpoint(self) -> Size { @history.size }

pub fn Ledger.undo_to(edit self, checkpoint: Size) {
  while @history.size > checkpoint {
    (at, added) = @history[@history.size - 1]
    if added > @bookings[at].passengers or -added > @room(at) {
      panic("undoing the latest entry returns to an earlier state")
    }

    @book(at, -added)
    @history.truncate(@history.size - 2)  // The entry, and the one that just reversed it.
  }
}
