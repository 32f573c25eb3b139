// A running count of the movements under each runway limit, so that a move is quick to test.
import ./clock { ClockTime, minutes_per_day }
import ./network { Network, RunwayLimit, Shift }

// `in_span` has the number of movements in the span that starts at each minute of the day.
data Counter {
  limit: RunwayLimit,
  in_span: List<Int>,
  crowded_spans: Int = 0,
  users: List<User> = [],
}

// A flight that can reach a limit's hours.
data User { flight: Size, planned: ClockTime }

// An arrival or a departure, and the position of a counter that it counts toward.
data CountedMovement { counter: Size, planned: ClockTime }

pub type RunwayLoad {
  counters: List<Counter>,
  movements_by_flight: List<List<CountedMovement>>,
  pub readonly crowded_spans: Int = 0,
}

// Begins with every flight at its supplied time.
pub fn RunwayLoad.new(network: Network) -> RunwayLoad {
  var load = RunwayLoad {
    counters: network.runway_limits.map(limit => Counter {
      limit,
      in_span: List.filled(minutes_per_day, 0),
    }),
    movements_by_flight: List.filled(network.flights.size, List<CountedMovement>()),
  }

  for i, flight in network.flights {
    for counter, limit in network.runway_limits {
      planned = limit.movement_of(flight) else continue

      // With a limit for each slot, most of them are at hours that the flight can't reach.
      earliest = planned.plus(-flight.earlier)
      if not limit.is_in_force(earliest)
          and earliest.until(limit.from) > flight.earlier + flight.later {
        continue
      }

      load.movements_by_flight[i].push(CountedMovement { counter, planned })
      load.counters[counter].users.push(User { flight: i, planned })
    }

    load.count(i, 0, 1)
  }

  load
}

pub fn RunwayLoad.is_within_limits(self) -> Bool { @crowded_spans == 0 }

// Whether the flight, which has this shift, is in a span that has too many movements.
pub fn RunwayLoad.is_crowded(self, flight: Size, shift: Shift) -> Bool {
  @crowded_span(flight, shift) is not none
}

// Returns the flights in such a span, including this one, or no flights if it isn't in any.
pub fn RunwayLoad.crowd_around(self, flight: Size, shifts: [Shift]) -> List<Size> {
  (at, start) = @crowded_span(flight, shifts[flight]) else return []
  limit = @counters[at].limit
  @counters[at].users.filter_map(user => {
    time = user.planned.plus(shifts[user.flight])
    if start.until(time) < limit.minutes and limit.is_in_force(time) { user.flight } else { none }
  })
}

// Returns the position of its counter, and its start.
fn RunwayLoad.crowded_span(self, flight: Size, shift: Shift) -> (Size, ClockTime)? {
  for movement in @movements_by_flight[flight] {
    counter = @counters[movement.counter]
    time = movement.planned.plus(shift)
    if counter.crowded_spans == 0 or not counter.limit.is_in_force(time) { continue }
    for back in 0..counter.limit.minutes {
      start = time.plus(-back)
      if counter.in_span[start.since_midnight] > counter.limit.limit {
        return (movement.counter, start)
      }
    }
  }

  none
}

// Counts the spans with too many movements that the flight would leave, if its shift changed.
pub fn RunwayLoad.spans_eased(self, flight: Size, from: Shift, to: Shift) -> Int {
  var eased = 0
  for movement in @movements_by_flight[flight] {
    counter = @counters[movement.counter]
    limit = counter.limit
    (time, new_time) = (movement.planned.plus(from), movement.planned.plus(to))
    if not limit.is_in_force(time) { continue }
    for back in 0..limit.minutes {
      start = time.plus(-back)
      if counter.in_span[start.since_midnight] <= limit.limit { continue }
      if start.until(new_time) >= limit.minutes or not limit.is_in_force(new_time) { eased += 1 }
    }
  }

  eased
}

pub fn RunwayLoad.move_flight(edit self, flight: Size, from: Shift, to: Shift) {
  @count(flight, from, -1)
  @count(flight, to, 1)
}

// Adds `change` to every span that holds one of the flight's movements.
fn RunwayLoad.count(edit self, flight: Size, shift: Shift, change: Int) {
  for movement in @movements_by_flight[flight] {
    edit counter = @counters[movement.counter]
    time = movement.planned.plus(shift)
    if not counter.limit.is_in_force(time) { continue }

    // Some of those spans may start before midnight.
    end = time.since_midnight + 1
    start = end - counter.limit.minutes
    limit = counter.limit.limit
    var crowded = add_to_each(edit counter.in_span[max(start, 0)..end], change, limit)
    if start < 0 {
      crowded += add_to_each(edit counter.in_span[start + minutes_per_day..], change, limit)
    }

    counter.crowded_spans += crowded
    @crowded_spans += crowded
  }
}

// Returns how many more of the counts are then over the limit. A search spends much of its time
// here.
fn add_to_each(edit counts: [Int], change: Int, limit: Int) -> Int {
  var crowded = 0
  for edit count in counts {
    crowded += Int(count + change > limit) - Int(count > limit)
    count += change
  }

  crowded
}
