// Makes a plan's moves a group at a time, and counts each schedule on the way.
import ./ceiling { ceiling_by }
import ./connections { Route, find_routes, has_no_repeats, is_route }
import ./ledger { Booking, Ledger }
import ./network { Network, Shift }
import ./seating { can_carry, is_within_capacity }
import ./move_groups { GroupPicker }
import ./terms { Terms }

// A schedule at which the planners could stop. It can carry the `bookings`, and however its seats
// are shared, it can't carry more than the `ceiling`.
pub data Stop { shifts: List<Shift>, bookings: List<Booking>, ceiling: i128 }

pub fn Stop.passengers(self) -> Int { @bookings.sum(booking => booking.passengers) }

pub fn Stop.flights_moved(self) -> Size { @shifts.count(shift => shift != 0) }

// Whether it gains enough for the further flights that it moves, however the seats of the earlier
// stop were shared.
pub fn Stop.surely_beats(self, earlier: Stop, terms: Terms) -> Bool {
  terms.is_worthwhile(@passengers() - earlier.ceiling, @flights_moved() - earlier.flights_moved())
}

pub spec fn is_counted(network: Network, stop: Stop) -> Bool {
  stop.shifts.size == network.flights.size
    and can_carry(network, stop.shifts, stop.bookings)
    and has_no_repeats(stop.bookings.map(booking => booking.route))
    and every bookings: List<Booking> {
      if can_carry(network, stop.shifts, bookings) {
        bookings.sum(booking => booking.passengers) <= stop.ceiling
      }
    }
}

// The first stop is the supplied schedule, and the last is the plan, which has to be flyable.
pub fn find_stops(network: Network, plan: [Shift]) -> List<Stop> {
  require plan.size == network.flights.size
  claim result.size > 0 and every stop in result { is_counted(network, stop) }
  claim every stop in result {
    every flight, shift in stop.shifts { shift == 0 or shift == plan[flight] }
  }

  routes = find_routes(network)
  var picker = GroupPicker(network, plan), stops = List<Stop>()
  loop {
    shifts = List.filled_by(plan.size, flight => if picker.has_moved(flight) {
      plan[flight]
    } else {
      Shift(0)
    })

    stops.push(count_stop(network, routes, shifts, picker))
    if shifts == plan { return stops }
    picker.adopt_best_group()
  }
}

// The picker's count and prices are only proposals, so neither has to be trusted.
fn count_stop(network: Network, routes: [Route], shifts: [Shift], picker: GroupPicker) -> Stop {
  require shifts.size == network.flights.size
  proved require every route: Route { routes.has(route) == is_route(network, route) }
  proved require has_no_repeats(routes)
  claim result.shifts == shifts and is_counted(network, result)

  connections = routes.filter(route => route.connects(network, shifts))
  var ledger = Ledger(network, connections)
  for at, booking in picker.draft.bookings_for(shifts) {
    if booking.passengers > ledger.room(at) {
      panic("the picker has these connections, in this order")
    }

    ledger.book(at, booking.passengers)
  }

  prove ledger.bookings.map(booking => booking.route) == connections
  prove has_no_repeats(connections)
  prove is_within_capacity(network, ledger.bookings)
  Stop {
    shifts,
    bookings: ledger.bookings.filter(booking => booking.passengers > 0),
    ceiling: ceiling_by(network, shifts, connections, picker.prices),
  }
}
