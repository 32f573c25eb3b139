// Seats can often be shared in several equally good ways, so two schedules' counts can differ for
// no reason. This shares them again, to carry as many with less change in the city pairs'
// passengers.
//
// It makes random exchanges of passengers in one count or the other, and keeps each that leaves the
// two no further apart. Their distance is the sum of each market's rise or fall.
import random
import ./ledger { Booking, Ledger }
import ./network { Network, Passengers, Shift }
import ./seating { carry_over, finish_count, is_fair_count }

// These were tuned on made-up airlines. A small one can afford many more tries for each connection.
const tries_per_connection = 15
const extra_tries_per_connection = 2000
const max_extra_tries = 100_000
const mean_links = 8

// Takes the counts of the supplied schedule and of the one with these shifts, and returns them
// both.
pub fn align_counts(
  network: Network,
  shifts: [Shift],
  before: [Booking],
  after: [Booking],
) -> (List<Booking>, List<Booking>) {
  require shifts.size == network.flights.size
  proved require is_fair_count(network, network.no_shifts(), before)
  proved require is_fair_count(network, shifts, after)
  claim is_fair_count(network, network.no_shifts(), result.0)
    and is_fair_count(network, shifts, result.1)

  // Neither total is lowered.
  claim result.0.sum(booking => booking.passengers) >= before.sum(booking => booking.passengers)
  claim result.1.sum(booking => booking.passengers) >= after.sum(booking => booking.passengers)

  unchanged = network.no_shifts()
  var supplied = Count(carry_over(network, unchanged, before))
  var revised = Count(carry_over(network, shifts, after))
  totals = (supplied.ledger.total, revised.ledger.total)
  bring_together(network, edit supplied, edit revised)
  if supplied.ledger.total < totals.0 or revised.ledger.total < totals.1 {
    panic("an exchange that loses passengers is undone")
  }

  (finish_count(network, unchanged, supplied.ledger), finish_count(network, shifts, revised.ledger))
}

fn bring_together(network: Network, edit supplied: Count, edit revised: Count) {
  var distance: i128 = 0
  for market in 0..network.markets.size { distance += supplied.excess(revised, market).abs() }

  var rng = random.new(1)  // The seed is fixed, so that the same files always give the same plan.
  size = supplied.ledger.bookings.size + revised.ledger.bookings.size
  tries = tries_per_connection * size + min(extra_tries_per_connection * size, max_extra_tries)
  for done in 0..tries {
    // Once no market falls, they can't come any closer.
    if distance == revised.ledger.total - supplied.ledger.total { return }
    distance += if done % 2 == 0 {
      try_exchange(network, edit revised, edit supplied, edit rng)
    } else {
      try_exchange(network, edit supplied, edit revised, edit rng)
    }
  }
}

// Returns the change in the distance, which is never more than 0.
fn try_exchange(
  network: Network,
  edit one: Count,
  edit other: Count,
  edit rng: random.Rng,
) -> i128 {
  if one.ledger.bookings.is_empty() { return 0 }
  gainer = rng.below(one.ledger.bookings.size)
  demand = network.markets[one.ledger.bookings[gainer].route.market].demand
  var is_even = one.exchange(other, gainer, some_of(demand, edit rng), edit rng)

  // Some exchanges only pay if the other count makes a similar one.
  if is_even and one.drift > 0 {
    (pool, passengers) = one.touched[rng.below(one.touched.size)]
    if rng.choice(other.routes_by_pool[pool]) is some(follower) {
      is_even = other.exchange(one, follower, passengers, edit rng)
    }
  }

  drift = one.drift + other.drift
  is_kept = is_even and drift <= 0
  one.conclude(is_kept)
  other.conclude(is_kept)
  if is_kept { drift } else { 0 }
}

// Halves the number a random number of times, so that a few passengers are as likely as many.
fn some_of(passengers: Passengers, edit rng: random.Rng) -> Passengers {
  var halvings = 0
  while passengers >> halvings > 1 { halvings += 1 }
  passengers >> rng.below(halvings + 1)
}

// One schedule's count, during an exchange. Routes are named by their positions in the ledger.
type Count {
  ledger: Ledger,
  routes_by_pool: List<List<Size>>,
  drift: i128 = 0,  // How much the exchange has added to the distance.
  // The pools in which it has moved passengers, and how many.
  touched: List<(Size, Passengers)> = [],
}

fn Count.new(take ledger: Ledger) -> Count {
  var routes_by_pool = List.filled(ledger.pools.count(), List<Size>())
  for at in 0..ledger.bookings.size {
    for pool in ledger.pools_of(at) { routes_by_pool[pool].push(at) }
  }

  Count { ledger, routes_by_pool }
}

// How many more passengers this count has in the market than the other does.
fn Count.excess(self, other: Count, market: Size) -> Int {
  pool = @ledger.pools.of_market(market)
  other.ledger.places_left[pool] - @ledger.places_left[pool]
}

// Gives a route up to this many passengers in place of its rivals', and fills the gaps. While the
// total is short, it goes on to a route beside a gap. Returns whether the total was made up.
fn Count.exchange(
  edit self,
  other: Count,
  first: Size,
  passengers: Passengers,
  edit rng: random.Rng,
) -> Bool {
  total = @ledger.total
  var gainer = first, wanted = passengers
  loop {
    var losers = List<Size>()
    for pool in @ledger.pools_of(gainer) {
      if @ledger.places_left[pool] > 0 { continue }
      loser = @pick_loser(other, pool, gainer, edit rng) else return false
      wanted = min(wanted, @ledger.bookings[loser].passengers)
      @book(other, loser, -wanted)
      losers.push(loser)
    }

    @book(other, gainer, min(wanted, @ledger.room(gainer)))
    neighbors = @routes_beside_gaps(losers).filter(at => at != gainer)
    start = if neighbors.is_empty() { 0 } else { rng.below(neighbors.size) }
    for i in 0..neighbors.size {
      at = neighbors[(start + i) % neighbors.size]
      count = min(@ledger.room(at), total - @ledger.total)
      if count > 0 { @book(other, at, count) }
    }

    if @ledger.total >= total { return true }
    if rng.below(mean_links) == 0 { return false }
    gainer = rng.choice(neighbors) else return false
    wanted = total - @ledger.total
  }
}

// Half the time, it prefers a route whose market has more passengers than in the other count.
fn Count.pick_loser(self, other: Count, pool: Size, gainer: Size, edit rng: random.Rng) -> Size? {
  loaded = @routes_by_pool[pool].filter(at => at != gainer and @ledger.bookings[at].passengers > 0)
  in_excess = loaded.filter(at => @excess(other, @ledger.bookings[at].route.market) > 0)
  rng.choice(if in_excess.is_empty() or rng.below(2) == 0 { loaded } else { in_excess })
}

// Returns the other routes that could use the places which these have given up.
fn Count.routes_beside_gaps(self, losers: [Size]) -> List<Size> {
  var routes = List<Size>()
  for loser in losers {
    for pool in @ledger.pools_of(loser) {
      if @ledger.places_left[pool] == 0 { continue }
      for at in @routes_by_pool[pool] {
        if at != loser { routes.push(at) }
      }
    }
  }

  routes
}

fn Count.book(edit self, other: Count, at: Size, added: Int) {
  require at < @ledger.bookings.size
  proved require -@ledger.bookings[at].passengers <= added <= @ledger.room(at)

  route = @ledger.bookings[at].route
  @drift -= @excess(other, route.market).abs()
  @ledger.book(at, added)
  @drift += @excess(other, route.market).abs()
  for pool in @ledger.pools_of(at) { @touched.push((pool, added.abs())) }
}

fn Count.conclude(edit self, is_kept: Bool) {
  if is_kept { @ledger.keep() } else { @ledger.undo_to(0) }
  @drift = 0
  @touched.clear()
}
