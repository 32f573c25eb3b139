// Finds the turns that each aircraft makes between its flights, including the one overnight.
import ./clock { Minutes, minutes_per_day }
import ./network { Aircraft, Flight, Network, Shift }

// The turnaround rule: on every day, each aircraft has its own turnaround time between the flights
// that it then flies.
pub spec fn keeps_turnarounds(network: Network, shifts: [Shift]) -> Bool {
  require shifts.size == network.flights.size

  every at, aircraft in network.fleet {
    every days: Days {
      leaves_time(network, flown_after(network, at, days.count), aircraft.turnaround, shifts)
    }
  }
}

spec data Days { count: Int }

// The position of the sequence that an aircraft flies, this many days after it flew its own.
spec fn flown_after(network: Network, at: Int, days: Int) -> Int {
  require 0 <= at < network.fleet.size
  claim 0 <= result < network.fleet.size

  if days <= 0 { return at }
  yesterday = flown_after(network, at, days - 1)
  network.fleet[yesterday].next_day else yesterday
}

// Whether the sequence at this position leaves `turnaround` minutes after each of its flights.
spec fn leaves_time(network: Network, at: Int, turnaround: Int, shifts: [Shift]) -> Bool {
  require 0 <= at < network.fleet.size and shifts.size == network.flights.size

  flights = network.flights
  aircraft = network.fleet[at]
  legs = aircraft.legs
  first = legs[0]
  last = legs[legs.size - 1]
  by_day = every k in 1..legs.size {
    landing(flights[first], flights[legs[k - 1]], shifts[legs[k - 1]]) + turnaround
      <= takeoff(flights[first], flights[legs[k]], shifts[legs[k]])
  }

  // Nothing is known of tomorrow if the aircraft ends its day elsewhere, and has no `next_day`.
  if aircraft.next_day is none and flights[last].to != flights[first].from { return by_day }

  next = network.fleet[aircraft.next_day else at].legs[0]
  by_day
    and landing(flights[first], flights[last], shifts[last]) + turnaround
      <= minutes_per_day + flights[next].departs.since_midnight + shifts[next]
}

// In minutes from the midnight before `first`, which is the aircraft's first flight of the day. A
// flight that's earlier than that one by the clock leaves after the next midnight.
spec fn takeoff(first: Flight, flight: Flight, shift: Int) -> Int {
  minute = flight.departs.since_midnight
  shift + if minute < first.departs.since_midnight { minute + minutes_per_day } else { minute }
}

spec fn landing(first: Flight, flight: Flight, shift: Int) -> Int {
  takeoff(first, flight, shift)
    + (flight.arrives.since_midnight - flight.departs.since_midnight).floor_mod(minutes_per_day)
}

// An aircraft's stay on the ground between two flights, which are positions in the list of flights.
pub data Turn {
  aircraft: Text,
  inbound: Size,
  outbound: Size,
  ground: Int,  // Its length in minutes, in the supplied schedule.
  turnaround: Minutes,
}

// This is negative if the turn is too short.
pub fn Turn.spare_minutes(self, shifts: [Shift]) -> Int {
  @ground + shifts[@outbound] - shifts[@inbound] - @turnaround
}

pub spec fn are_long_enough(turns: [Turn], shifts: [Shift]) -> Bool {
  every turn in turns {
    turn.inbound < shifts.size
      and turn.outbound < shifts.size
      and turn.ground + shifts[turn.outbound] - shifts[turn.inbound] >= turn.turnaround
  }
}

pub fn find_turns(network: Network) -> List<Turn> {
  // No turn is missing, and each has its true length, however the flights are moved.
  claim every shifts: List<Shift> {
    if shifts.size == network.flights.size {
      are_long_enough(result, shifts) == keeps_turnarounds(network, shifts)
    }
  }

  slowest = slowest_aircraft(network)
  var turns = List<Turn>()
  for at in 0..network.fleet.size {
    invariant every shifts: List<Shift> {
      if shifts.size == network.flights.size {
        are_long_enough(turns, shifts) == every done in 0..at {
          leaves_time(network, done, network.fleet[slowest[done]].turnaround, shifts)
        }
      }
    }

    turns.append(turns_of(network, at, network.fleet[slowest[at]]))
  }

  turns
}

// Returns, for each sequence, the position of the slowest aircraft to turn that ever flies it.
fn slowest_aircraft(network: Network) -> List<Size> {
  claim are_fliers(network, result)
  claim every at, aircraft in network.fleet {
    every days: Days {
      network.fleet[result[flown_after(network, at, days.count)]].turnaround >= aircraft.turnaround
    }
  } by {
    is_slowest_every_day(network, result, at, days.count)
  }

  fleet = network.fleet
  var slowest = List.filled_by(fleet.size, at => Size(at))
  prove every at in 0..fleet.size { flown_after(network, at, Days { count: 0 }.count) == at }
  for at, aircraft in fleet {
    invariant are_fliers(network, slowest)
    invariant every sequence, flier in slowest {
      (flier == sequence and sequence >= at) or is_passed_on(fleet, slowest, sequence)
    }

    // Once it meets an aircraft that's as slow, that one covers the sequences beyond.
    var today = Size(at)
    spec var days = Days { count: 0 }
    while fleet[today].next_day is some(next)
        and fleet[slowest[next]].turnaround < aircraft.turnaround {
      invariant are_fliers(network, slowest)
      invariant days.count >= 0 and flown_after(network, at, days.count) == today
      invariant every sequence, flier in slowest {
        (flier == sequence and sequence > at)
          or (sequence == today and flier == at)
          or is_passed_on(fleet, slowest, sequence)
      }

      spec days = Days { count: days.count + 1 }
      slowest[next] = at
      today = next
    }
  }

  slowest
}

// Whether each sequence has an aircraft that flies it on some day, and is no quicker than its own.
spec fn are_fliers(network: Network, fliers: [Size]) -> Bool {
  fliers.size == network.fleet.size and every sequence, at in fliers {
    at < network.fleet.size
      and network.fleet[at].turnaround >= network.fleet[sequence].turnaround
      and any days: Days { flown_after(network, at, days.count) == sequence }
  }
}

// Whether the sequence that follows this one is held to at least as long a turnaround.
spec fn is_passed_on(fleet: [Aircraft], slowest: [Size], sequence: Int) -> Bool {
  require 0 <= sequence < fleet.size and slowest.size == fleet.size
  require every at in slowest { at < fleet.size }
  require (fleet[sequence].next_day else 0) < fleet.size

  next = fleet[sequence].next_day else return true
  fleet[slowest[next]].turnaround >= fleet[slowest[sequence]].turnaround
}

proof fn is_slowest_every_day(network: Network, slowest: [Size], at: Int, days: Int) {
  spec fleet = network.fleet

  require 0 <= at < fleet.size and slowest.size == fleet.size
  require every flier in slowest { flier < fleet.size }
  require fleet[slowest[at]].turnaround >= fleet[at].turnaround
  require every sequence in 0..fleet.size { is_passed_on(fleet, slowest, sequence) }

  claim fleet[slowest[flown_after(network, at, days)]].turnaround >= fleet[at].turnaround

  if days > 0 { is_slowest_every_day(network, slowest, at, days - 1) }
}

// The turns that an aircraft makes when it flies the sequence at this position.
fn turns_of(network: Network, at: Size, flown_by: Aircraft) -> List<Turn> {
  require at < network.fleet.size
  claim every shifts: List<Shift> {
    if shifts.size == network.flights.size {
      are_long_enough(result, shifts) == leaves_time(network, at, flown_by.turnaround, shifts)
    }
  }

  aircraft = Aircraft { ..network.fleet[at], name: flown_by.name, turnaround: flown_by.turnaround }
  legs = aircraft.legs
  var turns = List.filled_by(
    legs.size - 1,
    k => turn_between(aircraft, legs[k], legs[k + 1], network.flights),
  )
  if flown_tomorrow(network.fleet, at, network.flights) is some(tomorrow) {
    turns.push(overnight_turn(aircraft, network.fleet[tomorrow], network.flights))
  }

  turns
}

// The ground time is negative if the flights are out of order.
pub fn turn_between(aircraft: Aircraft, inbound: Size, outbound: Size, flights: [Flight]) -> Turn {
  lands = leaves_at(aircraft, inbound, flights) + flights[inbound].duration()
  ground = leaves_at(aircraft, outbound, flights) - lands
  Turn { aircraft: aircraft.name, inbound, outbound, ground, turnaround: aircraft.turnaround }
}

fn overnight_turn(today: Aircraft, tomorrow: Aircraft, flights: [Flight]) -> Turn {
  inbound = today.last()
  outbound = tomorrow.first()
  lands = leaves_at(today, inbound, flights) + flights[inbound].duration()
  ground = minutes_per_day + leaves_at(tomorrow, outbound, flights) - lands
  Turn { aircraft: today.name, inbound, outbound, ground, turnaround: today.turnaround }
}

// In minutes from the midnight before the aircraft's first flight.
fn leaves_at(aircraft: Aircraft, leg: Size, flights: [Flight]) -> Int {
  starts = flights[aircraft.first()].departs
  starts.since_midnight + starts.until(flights[leg].departs)
}

// Returns the position of the aircraft whose flights this one flies tomorrow. That's none if it
// ends its day somewhere else, and nothing says what it flies next.
pub fn flown_tomorrow(fleet: [Aircraft], at: Size, flights: [Flight]) -> Size? {
  aircraft = fleet[at]
  if aircraft.next_day is some(named) { return named }
  if flights[aircraft.last()].to == flights[aircraft.first()].from { at } else { none }
}

// An aircraft that repeats its day is never wanted for two flights at once. By the revised clock
// times alone, none of its flights leaves until another has landed and been turned around.
pub proof fn is_never_needed_twice(network: Network, shifts: [Shift], at: Size, i: Size, j: Size) {
  require shifts.size == network.flights.size and keeps_turnarounds(network, shifts)
  require every flight in network.flights { flight.departs != flight.arrives }
  require at < network.fleet.size and flown_tomorrow(network.fleet, at, network.flights) == at

  spec legs = network.fleet[at].legs

  require i < legs.size and j < legs.size and i != j

  spec one = network.flights[legs[i]]
  spec other = network.flights[legs[j]]
  claim one.departs.plus(shifts[legs[i]]).until(other.departs.plus(shifts[legs[j]]))
    >= one.duration() + network.fleet[at].turnaround

  // The earlier flight leaves after the day's first.
  flies_in_order(network, shifts, at, 0, min(i, j))

  // The later one leaves after that.
  flies_in_order(network, shifts, at, min(i, j), max(i, j))

  // The day's last lands in time for tomorrow's first, so the two are less than a day apart.
  flies_in_order(network, shifts, at, max(i, j), legs.size - 1)
  first = network.flights[legs[0]]
  gap = takeoff(first, other, shifts[legs[j]]) - takeoff(first, one, shifts[legs[i]])

  // So the clock shows the whole gap, which has room for the flight and the turn.
  prove one.duration() + network.fleet[at].turnaround
    <= (if i < j { gap } else { gap + minutes_per_day })
    < minutes_per_day

  // The clock shows that gap, less any whole days.
  matches_the_clock(first, one, shifts[legs[i]], other, shifts[legs[j]])
}

proof fn matches_the_clock(first: Flight, a: Flight, a_shift: Shift, b: Flight, b_shift: Shift) {
  claim a.departs.plus(a_shift).until(b.departs.plus(b_shift))
    == (takeoff(first, b, b_shift) - takeoff(first, a, a_shift)).floor_mod(minutes_per_day)
}

// What holds from one flight to the next holds from any flight to a later one.
proof fn flies_in_order(network: Network, shifts: [Shift], at: Size, i: Int, j: Int) {
  require shifts.size == network.flights.size and at < network.fleet.size
  require leaves_time(network, at, network.fleet[at].turnaround, shifts)
  require 0 <= i <= j < network.fleet[at].legs.size

  spec legs = network.fleet[at].legs
  spec first = network.flights[legs[0]]
  claim i == j
    or landing(first, network.flights[legs[i]], shifts[legs[i]]) + network.fleet[at].turnaround
      <= takeoff(first, network.flights[legs[j]], shifts[legs[j]])

  decreases j

  if i < j { flies_in_order(network, shifts, at, i, j - 1) }
}
