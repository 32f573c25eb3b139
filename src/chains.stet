// Finds room for more passengers at the end of a chain of exchanges, however long it is. One route
// takes places from a rival, which frees that rival's other places for a third route, and so on.
// It's slower than `displace_rivals`, so the search doesn't use it on every move.
part of seating

// `gainer` gets more passengers, with the places that `loser` gives up. `previous` is the position
// of the link whose gainer needed that. The first link of a chain has neither.
data Link { gainer: Size, loser: Size? = none, previous: Size? = none }

// A breadth-first search. Each link's gainer is held up by one full pool, which is beside it.
data ChainSearch { links: List<(Link, Size)> = [], is_reached: List<Bool> }

pub fn Seating.follow_chains(edit self) {
  while @gain_by_a_chain() {}
}

fn Seating.gain_by_a_chain(edit self) -> Bool {
  var search = ChainSearch { is_reached: List.filled(@ledger.pools.count(), false) }
  for gainer in 0..@is_open.size {
    if @is_open[gainer] and @try_link(edit search, Link { gainer }, []) { return true }
  }

  var next = 0, is_scanned = List.filled(@ledger.pools.flight_count, false)
  while search.links.get(next) is some((_, full)) {
    for loser in copy @open_by_pool[full] {
      if @ledger.bookings[loser].passengers == 0 { continue }
      freed = @ledger.pools_of(loser).filter(pool => pool != full)
      for pool in freed {
        // A flight's routes are only tried once. Any that needs both freed places is in the market.
        if @ledger.pools.is_flight(pool) and replace(edit is_scanned[pool], true) { continue }
        for gainer in copy @open_by_pool[pool] {
          link = Link { gainer, loser, previous: next }
          if gainer != loser and @try_link(edit search, link, freed) { return true }
        }
      }
    }

    next += 1
  }

  false
}

// If nothing holds the gainer up, makes the chain's exchanges, and returns whether they gained. If
// just one pool does, leaves the search to go on from there.
fn Seating.try_link(edit self, edit search: ChainSearch, link: Link, freed: [Size]) -> Bool {
  var obstacle: Size? = none
  for pool in @ledger.pools_of(link.gainer) {
    if @ledger.places_left[pool] > 0 or freed.has(pool) { continue }
    if obstacle is not none or search.is_reached[pool] { return false }
    obstacle = pool
  }

  full = obstacle else return exchange(edit @ledger, search.chain_to(link))
  search.is_reached[full] = true
  search.links.push((link, full))
  false
}

fn ChainSearch.chain_to(self, last: Link) -> List<Link> {
  var chain: List<Link> = [last]
  while chain[chain.size - 1].previous is some(previous) { chain.push(@links[previous].0) }
  chain
}

// Moves as many passengers along the chain as pays. That can be none, if two of its links need the
// same spare place.
fn exchange(edit ledger: Ledger, chain: [Link]) -> Bool {
  losers = chain.filter_map(link => link.loser)
  var count =
    losers.map(at => ledger.bookings[at].passengers).min() else ledger.room(chain[0].gainer)
  before = ledger.total
  checkpoint = ledger.checkpoint()
  while count > 0 {
    for at in losers { ledger.book(at, -min(count, ledger.bookings[at].passengers)) }
    for link in chain {
      ledger.book(link.gainer, min(count, ledger.room(link.gainer)))
    }

    if ledger.total > before { return true }
    ledger.undo_to(checkpoint)
    count /= 2
  }

  false
}
