// Splits a plan into stages that can be adopted in order, stopping after any of them.
import ./ceiling { passenger_ceiling }
import ./ledger { Booking }
import ./network { Network, Shift }
import ./plan { Plan }
import ./rules { find_breaches, is_flyable }
import ./seating { can_carry, is_fair_count }
import ./stopping_points { Stop, find_stops, is_counted }
import ./terms { Terms }

// Returns the supplied schedule, and then the schedule after each stage.
pub fn make_stages(network: Network, terms: Terms, plan: Plan) -> List<Stop> {
  require plan.shifts.size == network.flights.size
  proved require is_fair_count(network, network.no_shifts(), plan.before)
  proved require is_fair_count(network, plan.shifts, plan.after)
  proved require every stop in plan.stops { is_counted(network, stop) }

  // The stages lead from the supplied schedule and its count to the revised one and its count.
  claim result.size > 0
    and result[0].shifts == network.no_shifts()
    and result[0].bookings == plan.before
  claim result[result.size - 1].shifts == plan.shifts
  claim result.size == 1 or result[result.size - 1].bookings == plan.after

  // A flight moves just once, and takes its whole shift.
  claim every k in 1..result.size {
    is_step_toward(plan.shifts, result[k - 1].shifts, result[k].shifts)
  }

  // Stopping after any stage leaves a schedule that can be flown, and can carry its passengers.
  claim every k in 1..result.size {
    is_flyable(network, result[k].shifts)
      and can_carry(network, result[k].shifts, result[k].bookings)
  }

  // Stopping one stage sooner would connect fewer passengers, however the seats were shared.
  claim every k in 1..result.size {
    every bookings: List<Booking> {
      if can_carry(network, result[k - 1].shifts, bookings) {
        bookings.sum(booking => booking.passengers)
          < result[k].bookings.sum(booking => booking.passengers)
      }
    }
  }

  // That gain is at least `min_gain` for each of the stage's flights.
  claim every k in 1..result.size {
    flights =
      result[k].shifts.count(shift => shift != 0) - result[k - 1].shifts.count(shift => shift != 0)
    every bookings: List<Booking> {
      if can_carry(network, result[k - 1].shifts, bookings) {
        bookings.sum(booking => booking.passengers) + terms.min_gain * flights
          <= result[k].bookings.sum(booking => booking.passengers)
      }
    }
  }

  unchanged = network.no_shifts()
  supplied = stop_at(network, unchanged, plan.before)
  if plan.shifts == unchanged { return [supplied] }

  stops = if plan.stops.is_empty() { find_stops(network, plan.shifts) } else { plan.stops }
  revised = stop_at(network, plan.shifts, plan.after)
  stages = join_stops(supplied, stops[1..stops.size - 1], revised, terms)
  for k in 1..stages.size {
    invariant every done in 1..k {
      is_stage(network, terms, plan.shifts, stages[done - 1], stages[done])
    }

    check_stage(network, terms, plan.shifts, stages[k - 1], stages[k])
  }

  stages
}

fn stop_at(network: Network, shifts: [Shift], bookings: [Booking]) -> Stop {
  require shifts.size == network.flights.size
  proved require is_fair_count(network, shifts, bookings)
  claim result.shifts == shifts and result.bookings == bookings and is_counted(network, result)

  Stop { shifts, bookings, ceiling: passenger_ceiling(network, shifts) }
}

spec fn is_stage(
  network: Network,
  terms: Terms,
  plan: [Shift],
  earlier: Stop,
  stage: Stop,
) -> Bool {
  gain = stage.bookings.sum(booking => booking.passengers) - earlier.ceiling
  flights = stage.shifts.count(shift => shift != 0) - earlier.shifts.count(shift => shift != 0)
  is_step_toward(plan, earlier.shifts, stage.shifts)
    and is_flyable(network, stage.shifts)
    and gain > 0
    and gain >= terms.min_gain * flights
}

fn check_stage(network: Network, terms: Terms, plan: [Shift], earlier: Stop, stage: Stop) {
  require plan.size == earlier.shifts.size == stage.shifts.size
  claim is_stage(network, terms, plan, earlier, stage)

  if not find_breaches(network, stage.shifts).is_empty() { panic("a stage keeps the rules") }
  if not stage.surely_beats(earlier, terms) { panic("a stage's gain is certain") }
  for flight, shift in stage.shifts {
    had = earlier.shifts[flight]
    if shift != had and (had != 0 or shift != plan[flight]) { panic("a flight moves once") }
  }
}

spec fn is_step_toward(plan: [Shift], before: [Shift], after: [Shift]) -> Bool {
  before.size == plan.size and after.size == plan.size and every flight, shift in plan {
    after[flight] == before[flight] or (before[flight] == 0 and after[flight] == shift)
  }
}

// Passes over each stop that shouldn't end a stage, so that its moves join another.
fn join_stops(supplied: Stop, between: [Stop], revised: Stop, terms: Terms) -> List<Stop> {
  claim result.size >= 2 and result[0] == supplied and result[result.size - 1] == revised
  claim every stage in result { stage == supplied or between.has(stage) or stage == revised }

  var stages: List<Stop> = [supplied]
  for stop in between {
    drop_weaker_stages(edit stages, stop)
    if stop.surely_beats(stages[stages.size - 1], terms) { stages.push(stop) }
  }

  drop_weaker_stages(edit stages, revised)
  while stages.size > 1 and not revised.surely_beats(stages[stages.size - 1], terms) {
    _ = stages.pop()
  }

  stages.push(revised)
  stages
}

// If going on to `next` gains more for each flight than the last stage does, then the search missed
// a better group, and the two together are nearer to it.
fn drop_weaker_stages(edit stages: List<Stop>, next: Stop) {
  claim stages.size >= min((old stages).size, 1) and (old stages).starts_with(stages)

  while stages.size > 1 {
    (start, last) = (stages[stages.size - 2], stages[stages.size - 1])
    gain = i128(last.passengers() - start.passengers())
    next_gain = i128(next.passengers() - last.passengers())
    flights = last.flights_moved() - start.flights_moved()
    next_flights = next.flights_moved() - last.flights_moved()
    if gain * next_flights >= next_gain * flights { return }
    _ = stages.pop()
  }
}
