// How a device compares the ways that it could follow a clock, and which it has to remember.

// A device's permanent identity.
pub type Id = Size

// A reading of a timer, or a length of time, in milliseconds.
pub type Millis = Int

// A lower rank is a better quality.
pub data Clock { rank: Int, id: Id }

// A way to follow `clock`, which is `links` away, through the neighbor `via`. The route to a
// device's own clock has no links, and goes through that device itself.
pub data Route { clock: Clock, links: Size, via: Id }

// A route that may be followed until the device's own timer reads `expires`.
pub data Offer { route: Route, expires: Millis }

// The spec's order: quality first, then identity, and then distance.
pub spec fn is_better(a: Route, b: Route) -> Bool {
  if a.clock.rank != b.clock.rank { return a.clock.rank < b.clock.rank }
  if a.clock.id != b.clock.id { return a.clock.id < b.clock.id }
  a.links < b.links
}

// The order that a device chooses by. Between two paths of one length, the lower neighbor wins.
pub spec fn is_preferred(a: Route, b: Route) -> Bool {
  is_better(a, b) or (a.clock == b.clock and a.links == b.links and a.via < b.via)
}

// Whether `route` is at least as good as following `clock` from `links` away.
pub spec fn is_as_good(route: Route, clock: Clock, links: Int) -> Bool {
  if route.clock.rank != clock.rank { return route.clock.rank < clock.rank }
  if route.clock.id != clock.id { return route.clock.id < clock.id }
  route.links <= links
}

// Whether `offer` would be chosen as soon as `route`, and lasts at least until `until`.
pub spec fn covers(offer: Offer, route: Route, until: Int) -> Bool {
  not is_preferred(route, offer.route) and offer.expires >= until
}

// The lower key is preferred. Ending with the neighbor keeps a device from wavering between two
// paths of one length.
pub fn Route.key(self) -> (Int, Id, Size, Id) { (@clock.rank, @clock.id, @links, @via) }

// Returns the offers that could be the best one now or later, best first. A worse offer stays if it
// outlasts all the better ones, so the fallback is already at hand when they expire.
pub fn shortlist(take offers: List<Offer>, now: Millis) -> List<Offer> {
  claim every kept in result { (old offers).has(kept) and kept.expires > now }
  claim every i in 0..result.size, j in i..result.size {
    not is_preferred(result[j].route, result[i].route)
  }

  claim every offer in old offers {
    offer.expires <= now or any kept in result { covers(kept, offer.route, offer.expires) }
  }

  offers.sort_by(offer => (offer.route.key(), -offer.expires))
  var kept = List<Offer>(), covered_until = now
  for at, offer in offers {
    invariant covered_until == if kept.last() is some(last) { last.expires } else { now }
    invariant every held in kept { offers[..at].has(held) and held.expires > now }
    invariant every seen in offers[..at] {
      seen.expires <= now or any held in kept { covers(held, seen.route, seen.expires) }
    }

    if offer.expires > covered_until {
      kept.push(offer)
      covered_until = offer.expires
    }
  }

  kept
}
