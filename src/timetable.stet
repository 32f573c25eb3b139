// A schedule that's being changed. Moving a flight drags along the others that its aircraft flies.
import random
import ./clock { minutes_per_day }
import ./network { Flight, Network, Shift }
import ./runway_load { RunwayLoad }
import ./turns { Turn, find_turns }

// Flights move by whole multiples of this many minutes.
pub type Step = Int where 1 <= it < minutes_per_day

pub spec fn is_whole_steps(minutes: Int, step: Step) -> Bool { minutes.floor_mod(step) == 0 }

pub fn allowed_shifts(flight: Flight, step: Step) -> List<Int> {
  claim every shift in result { is_whole_steps(shift, step) }

  steps_earlier = flight.earlier / step
  List.filled_by(steps_earlier + flight.later / step + 1, i => (i - steps_earlier) * step)
}

pub data Move { flight: Size, shift: Int }

// A flight that has moved, and the shift that undoing the move would give it.
pub data UndoRecord { flight: Size, previous: Shift }

pub type Timetable {
  pub readonly shifts: List<Shift>,
  pub readonly minutes_moved: Int = 0,  // Added up over all flights, whichever way they moved.
  pub readonly flights_moved: Int = 0,
  pub readonly undo_log: List<UndoRecord> = [],  // Since the last `keep` or `undo`, oldest first.
  pub readonly step: Step,
  turns_by_flight: List<List<Turn>>,
  runways: RunwayLoad,
}
  claim every shift in @shifts { is_whole_steps(shift, @step) }
  claim every record in @undo_log { is_whole_steps(record.previous, @step) }
  claim every method { @step == old @step }

// Begins as the supplied schedule.
pub fn Timetable.new(network: Network, step: Step) -> Timetable {
  var turns_by_flight = List.filled(network.flights.size, List<Turn>())
  for turn in find_turns(network) {
    turns_by_flight[turn.inbound].push(turn)
    turns_by_flight[turn.outbound].push(turn)
  }

  Timetable { shifts: network.no_shifts(), step, turns_by_flight, runways: RunwayLoad(network) }
}

// Returns the positions of the flights whose shifts aren't 0.
pub fn Timetable.moved_positions(self) -> List<Size> {
  var moved = List<Size>()
  for flight, shift in @shifts {
    if shift != 0 { moved.push(flight) }
  }

  moved
}

// Moves a flight, and pushes others the same way by the fewest steps that keep their turnarounds.
// Returns false if a flight would have to move further than it may. The caller then has to `undo`.
pub fn Timetable.drag(edit self, network: Network, flight: Size, shift: Int) -> Bool {
  proved require is_whole_steps(shift, @step)

  var next = @undo_log.size
  if not @shift_if_allowed(network, flight, shift) { return false }
  while next < @undo_log.size {
    moved = @undo_log[next].flight
    next += 1
    for k in 0..@turns_by_flight[moved].size {
      (pushed, pushed_to) = @push_for(@turns_by_flight[moved][k], moved) else continue
      if not @shift_if_allowed(network, pushed, pushed_to) { return false }
    }
  }

  true
}

// If `moved` has made the turn too short, returns the turn's other flight and the shift it needs.
fn Timetable.push_for(self, turn: Turn, moved: Size) -> (Size, Int)? {
  claim if result is some((_, shift)) { is_whole_steps(shift, @step) }

  shortfall = -turn.spare_minutes(@shifts)
  if shortfall <= 0 { return none }
  push = shortfall.round_up(@step)
  if moved == turn.inbound {
    (turn.outbound, @shifts[turn.outbound] + push)
  } else {
    (turn.inbound, @shifts[turn.inbound] - push)
  }
}

// `drag` leaves this to its caller, so that two flights can trade places on a full runway.
pub fn Timetable.fits_runways(self) -> Bool { @runways.is_within_limits() }

// These were tuned on made-up airlines.
const max_flights_to_make_room = 6
const max_shifts_to_compare = 13

// Returns these moves, and then random ones that make room for them on the runways, if it finds
// any. Each flight that's in the way moves on, and may displace another, until one finds a free
// slot.
pub fn Timetable.with_room_made(
  edit self,
  network: Network,
  moves: [Move],
  edit rng: random.Rng,
) -> List<Move>? {
  require @undo_log.is_empty()
  proved require every move in moves { is_whole_steps(move.shift, @step) }
  claim if result is some(all) {
    every move in all { is_whole_steps(move.shift, @step) }
  }

  var all = copy moves
  is_in_reach = moves.all(move => @drag(network, move.flight, move.shift))
  while is_in_reach and not @fits_runways() and all.size < moves.size + max_flights_to_make_room {
    flight = rng.choice(@untouched_flights_in_the_way()) else break
    shift = @roomy_shift(network, flight, edit rng) else break
    _ = @drag(network, flight, shift)
    all.push(Move { flight, shift })
  }

  fits = is_in_reach and @fits_runways()
  @undo()
  if fits { all } else { none }
}

fn Timetable.untouched_flights_in_the_way(self) -> List<Size> {
  for record in reverse @undo_log {
    crowd = @runways.crowd_around(record.flight, @shifts)
    if crowd.is_empty() { continue }
    return crowd.filter(flight => not @undo_log.any(each => each.flight == flight))
  }

  []
}

// Draws another shift for the flight. The less crowding one leaves, the likelier it is, and then
// the fewer flights it drags.
fn Timetable.roomy_shift(edit self, network: Network, flight: Size, edit rng: random.Rng) -> Int? {
  claim if result is some(shift) { is_whole_steps(shift, @step) }

  kept = @undo_log.size
  var choices = allowed_shifts(network.flights[flight], @step)
  var best: Int? = none, least = F64.infinity()
  for _ in 0..min(choices.size, max_shifts_to_compare) {
    shift = choices.swap_remove(rng.below(choices.size))
    if shift != @shifts[flight] and @drag(network, flight, shift) {
      cost = (F64(@runways.crowded_spans) + 0.01 * F64(@undo_log.size - kept)) * rng.float()
      if cost < least { (best, least) = (shift, cost) }
    }

    @undo_to(kept)
  }

  best
}

// Returns moves that put the flight back, along with each moved flight that's then in the way on a
// runway. Several trades can leave a ring of flights, which can only go back together. Given
// `max_moves`, it leaves out the rest of a longer ring.
pub fn Timetable.moves_to_restore(
  edit self,
  network: Network,
  flight: Size,
  max_moves: Size? = none,
) -> List<Move> {
  require @undo_log.is_empty()
  claim every move in result { move.shift == 0 }

  var moves = List<Move>(), next: Size? = flight
  while moves.size != max_moves and next is some(moved) {
    if not @drag(network, moved, 0) { panic("the supplied schedule has room for every turn") }
    moves.push(Move { flight: moved, shift: 0 })
    next = @moved_flight_in_the_way()
  }

  @undo()
  moves
}

fn Timetable.moved_flight_in_the_way(self) -> Size? {
  if @fits_runways() { return none }
  for flight, shift in @shifts {
    if shift != 0 and @runways.is_crowded(flight, shift) { return flight }
  }

  none
}

// Returns up to `max_groups` ways to give these flights their shifts in a plan that can be flown.
// Each is a sorted list of them and the other flights that then have to take their whole shifts
// too. There can be several ways, since any of several flights may make room on a runway.
pub fn Timetable.groups_with(
  edit self,
  network: Network,
  plan: [Shift],
  flights: [Size],
  max_groups: Size,
) -> List<List<Size>> {
  require @undo_log.is_empty()
  proved require every shift in plan { is_whole_steps(shift, @step) }

  var groups = List<List<Size>>(), seen = Set<List<Size>>(), waiting: List<List<Size>> = [flights]
  while groups.size < max_groups and waiting.pop() is some(wanted) {
    group = @adopt(network, plan, wanted)
    is_needless = groups.any(found => found.all(flight => group.has(flight)))
    if not is_needless and seen.add(group) {
      if @fits_runways() { groups.push(group) }
      for flight in @flights_to_make_room(plan) { waiting.push(group + [flight]) }
    }

    @undo()
  }

  groups
}

// Gives the plan's shifts to these flights and to all that they drag, and returns them in order.
fn Timetable.adopt(edit self, network: Network, plan: [Shift], flights: [Size]) -> List<Size> {
  proved require every shift in plan { is_whole_steps(shift, @step) }

  var group = copy flights, next = 0
  while group.get(next) is some(flight) {
    next += 1
    first = @undo_log.size
    if not @drag(network, flight, plan[flight]) { panic("the plan has room for every turn") }
    for record in @undo_log[first..] { _ = group.push_unique(record.flight) }
  }

  group.sorted()
}

// The flight that would make the most room comes last.
fn Timetable.flights_to_make_room(self, plan: [Shift]) -> List<Size> {
  if @fits_runways() { return [] }
  var helpers = List<(Int, Size)>()
  for flight, shift in @shifts {
    if shift == plan[flight] { continue }
    eased = @runways.spans_eased(flight, shift, plan[flight])
    if eased > 0 { helpers.push((eased, flight)) }
  }

  helpers.sorted().map(((_, flight)) => flight)
}

pub fn Timetable.keep(edit self) { @undo_log.clear() }

pub fn Timetable.undo(edit self) { @undo_to(0) }

fn Timetable.undo_to(edit self, kept: Size) {
  while @undo_log.size > kept and @undo_log.pop() is some(record) {
    @set_shift(record.flight, record.previous)
  }
}

fn Timetable.shift_if_allowed(edit self, network: Network, flight: Size, shift: Int) -> Bool {
  proved require is_whole_steps(shift, @step)

  if not network.flights[flight].may_shift(shift) { return false }
  @undo_log.push(UndoRecord { flight, previous: @shifts[flight] })
  @set_shift(flight, shift)
  true
}

fn Timetable.set_shift(edit self, flight: Size, shift: Shift) {
  proved require is_whole_steps(shift, @step)

  @runways.move_flight(flight, @shifts[flight], shift)
  @minutes_moved += shift.abs() - @shifts[flight].abs()
  @flights_moved += Int(shift != 0) - Int(@shifts[flight] != 0)
  @shifts[flight] = shift
}
