// A draft has four ways to count its passengers. From the quickest to the surest, they are:
// 1. The running count follows every move. It only makes short exchanges of passengers beside the
//    routes that open or close, so it can miss a move's gain, and after many moves it's a little
//    low.
// 2. Chains go on from the running count to exchanges of any length, which takes a look at the
//    whole hub. An attempt asks for them by its `Counting`.
// 3. `reshare` shares out all the seats again by the relaxation, starting from the count and the
//    prices that it has. It never lowers the count.
// 4. `recount` starts from nothing, as the count that a plan is printed with does.
part of draft

// How an attempt counts the passengers after its moves.
pub type Counting =
  | running
  | chains
  // Follows chains only if these prices, of a similar schedule, show that it could matter.
  | chains_if_in_doubt(prices: [F64])

// Brings the count up to date with the moves that have just been made. `accept` is what will judge
// the new score.
fn Draft.count_moves(edit self, counting: Counting, accept: fn(Score) -> Bool) {
  before = @seating.ledger.total
  @reseat()
  follows_chains = match counting {
    :running => false
    :chains => true
    :chains_if_in_doubt(prices) => @is_count_in_doubt(before, prices, accept)
  }

  if follows_chains { @seating.follow_chains() }
}

// Updates the running count, by opening and closing the routes of the flights that have just moved.
fn Draft.reseat(edit self) {
  @for_each_stale_route((edit seating, at) => {
    if seating.is_open[at] {
      seating.close(at)
    } else {
      seating.open(at)
      seating.displace_rivals(at)
    }
  })
}

// Whether the moves may carry more than the running count shows, and may be kept. Their new routes
// can only add their surplus to the passengers that there were before.
fn Draft.is_count_in_doubt(self, before: Int, prices: [F64], accept: fn(Score) -> Bool) -> Bool {
  var surplus = 0.0
  for at in @seating.toggled {
    if @seating.is_open[at] { surplus += surplus_of(@network, @routes[at], prices) }
  }

  score = @score()
  hoped = Score {
    ..score,
    passengers: before + surplus.to_int_clamped(0, Int.max_value() - before),
  }

  hoped.passengers > score.passengers
    and (accept(score) or (hoped.passengers > before and accept(hoped)))
}

// Takes the prices of a similar schedule, and returns its own.
pub fn Draft.reshare(edit self, prices: [F64], precision: Precision) -> List<F64> {
  relaxed = relax_near(@network, @bookings_for(@timetable.shifts), prices, precision)
  @seating.reshare(relaxed.passengers)
  relaxed.prices
}

pub fn Draft.recount(edit self) { @seating = Seating(@network, @routes, @timetable.shifts) }

// Returns the relaxation's prices for the draft as it is now.
pub fn Draft.fresh_prices(self) -> List<F64> {
  relax(@network, @bookings_for(@timetable.shifts).map(booking => booking.route)).prices
}

// Returns the prices with which it was last counted afresh, which takes no time.
pub fn Draft.counted_prices(self) -> List<F64> { @seating.prices }
