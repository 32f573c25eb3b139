// What the planners ask of a plan, beyond that it can be flown.
import ./network { FlightCount, Passengers }

// At most `max_moved` flights move, and the plan gains at least `min_gain` for each.
pub data Terms { max_moved: FlightCount? = none, min_gain: Passengers = 0 }

pub fn Terms.flights_over_cap(self, flights_moved: Int) -> Int {
  if @max_moved is some(cap) { max(flights_moved - cap, 0) } else { 0 }
}

pub fn Terms.is_within_cap(self, flights_moved: Int) -> Bool {
  @flights_over_cap(flights_moved) == 0
}

// What moving this many flights has to be worth, in passengers.
pub fn Terms.charge_for(self, flights: Int) -> i128 { i128(@min_gain) * flights }

// Even if nothing is charged, flights don't move for no gain.
pub fn Terms.is_worthwhile(self, gain: i128, flights: Int) -> Bool {
  gain > 0 and gain >= @charge_for(flights)
}
