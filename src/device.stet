// The rules that each device follows. They use nothing but its own timer and the messages it gets.
//
// Timers don't agree on the time, and a message doesn't show how long it was on its way. So a
// sender writes each deadline in terms of the *recipient's* timer, working from the newest reading
// of that timer that it has seen. That reading can only be behind, so the deadline can only come
// out early, and the recipient can judge it however late the message is.
import ./offers {
  Clock, Id, Millis, Offer, Route, covers, is_as_good, is_better, is_preferred, shortlist,
}

// A timer starts from zero at each boot, so a time means nothing without the boot that it's from.
pub data Reading { boot: Size, time: Millis }

// `links` is how far the sender is from the clock, and `expires` is on the recipient's timer.
pub data Announcement { clock: Clock, links: Size, expires: Millis }

pub data Message {
  from: Id,
  sent: Reading,
  for_boot: Size?,  // The recipient's boot that the deadlines are for, if the sender knows of one.
  announcements: List<Announcement>,
}

pub spec fn is_later(a: Reading, b: Reading) -> Bool {
  a.boot > b.boot or (a.boot == b.boot and a.time > b.time)
}

// A neighbor's timer had reached `sent` by the time that this device's timer read `received`.
pub data Sighting { sent: Reading, received: Millis }

pub type Device {
  pub readonly clock: Clock,
  pub readonly lifetime: Millis,  // How long an announcement lasts. It's the same on all devices.
  pub readonly boot: Size,        // Counts restarts. It has to survive a crash, as the clock does.
  pub readonly sightings: Map<Id, Sighting>,
  pub readonly offers: List<Offer>,  // Other clocks, and any old ranks of its own.
}
  claim if @sightings.is_empty() { @offers.is_empty() }
  claim every offer in @offers { is_better(offer.route, own_route(@clock)) }
  claim every offer in @offers {
    route = offer.route
    if @is_own_old_rank(offer) { route == own_route(route.clock) } else { route.links > 0 }
  }
  claim every i in 0..@offers.size, j in i..@offers.size {
    not is_preferred(@offers[j].route, @offers[i].route)
  }

pub fn Device.new(clock: Clock, lifetime: Millis, boot: Size = 0) -> Device {
  Device { clock, lifetime, boot, sightings: Map(), offers: [] }
}

pub fn own_route(clock: Clock) -> Route { Route { clock, links: 0, via: clock.id } }

// An old rank is the device's own clock, at a better rank that it used to announce. Others may
// follow the device on the strength of it for one more lifetime, and following one of them could
// close a circle. So the device waits it out, by keeping it as an offer that other clocks have to
// beat. It's never relayed.
fn Device.old_rank_offer(self, now: Millis) -> Offer {
  Offer { route: own_route(@clock), expires: now + @lifetime }
}

// Every other offer has crossed a link.
fn is_old_rank(offer: Offer) -> Bool { offer.route.links == 0 }

// The same idea for claims, which go by whose clock it is so that they don't rely on `is_old_rank`.
spec fn Device.is_own_old_rank(self, offer: Offer) -> Bool { offer.route.clock.id == @clock.id }

// Whether, from `now` until `until`, the device has a route as good as `clock` from `links` away.
pub spec fn Device.can_match(self, clock: Clock, links: Int, until: Int, now: Int) -> Bool {
  until <= now or is_as_good(own_route(@clock), clock, links) or any offer in @offers {
    is_as_good(offer.route, clock, links) and until <= offer.expires
  }
}

// A device whose rank gets worse has to wait out its old rank.
pub fn Device.set_rank(edit self, rank: Int, now: Millis) {
  claim @clock == Clock { rank, id: old @clock.id }
  claim @lifetime == old @lifetime and @boot == old @boot and identical(@sightings, old @sightings)
  claim if rank == old @clock.rank { identical(self, old self) }

  // A device stays with another's clock unless its own has become better.
  spec chosen = (old self).choice(now)
  claim if chosen.links > 0 and is_better(chosen, own_route(@clock)) { @choice(now) == chosen }

  // Only the old rank is added, and nothing is dropped unless what's left is as good for as long.
  claim every offer in @offers {
    (old @offers).has(offer)
      or (offer.route == own_route(old @clock) and offer.expires == now + @lifetime)
  }

  claim @sightings.is_empty() or @can_match(old @clock, 0, now + @lifetime, now)
  claim every offer in old @offers {
    @can_match(offer.route.clock, offer.route.links, offer.expires, now)
  }

  if rank == @clock.rank { return }
  old_rank = @old_rank_offer(now)
  @clock.rank = rank
  if @sightings.is_empty() { return }  // It has had nobody to announce to.
  @offers =
    shortlist((@offers + [old_rank]).filter(offer => outranks(offer.route.clock, @clock)), now)
}

// The best offer that hasn't expired, if there is one. It may be an old rank, and then the device
// follows nobody.
pub fn Device.best_offer(self, now: Millis) -> Offer? {
  claim if result is some(offer) { @offers.has(offer) and offer.expires > now }
  claim every other in @offers {
    other.expires <= now or (result is some(offer) and not is_preferred(other.route, offer.route))
  }

  @offers.first_where(offer => offer.expires > now)
}

// The device's reference, and the neighbor that it follows it through. While an old rank is its
// best offer, that's its own clock at the old rank.
pub fn Device.choice(self, now: Millis) -> Route {
  claim result == own_route(@clock)
    or any offer in @offers { offer.route == result and offer.expires > now }
  claim not is_preferred(own_route(@clock), result)
  claim every offer in @offers {
    offer.expires <= now or not is_preferred(offer.route, result)
  }

  @best_offer(now)?.route else own_route(@clock)
}

// Whether the device can itself follow `clock`, from `links` away, until its timer reads `until`.
pub spec fn Device.can_offer(self, clock: Clock, links: Int, until: Int, now: Int) -> Bool {
  (clock == @clock and links == 0 and until == now + @lifetime) or any offer in @offers {
    offer.route.clock == clock and offer.route.links == links > 0 and offer.expires == until
  }
}

// Whether `offer` is `announcement`, heard from `via` and counting the link that it crossed.
pub spec fn is_made_from(offer: Offer, announcement: Announcement, via: Id) -> Bool {
  offer.route.clock == announcement.clock
    and offer.route.links == announcement.links + 1
    and offer.route.via == via
    and offer.expires == announcement.expires
}

// Whether `message` announces `clock`, from `links` away, until its sender's timer reads `until`.
// `seen` is the sender's sighting of the recipient's timer.
pub spec fn announces(
  message: Message,
  clock: Clock,
  links: Int,
  until: Int,
  seen: Sighting,
) -> Bool {
  any made in message.announcements {
    made.clock == clock
      and made.links == links
      and made.expires - seen.sent.time == until - seen.received
  }
}

// Announces the device's own clock, and relays every live offer but its old ranks.
pub fn Device.message_for(self, neighbor: Id, now: Millis) -> Message {
  claim result.from == @clock.id and result.sent == Reading { boot: @boot, time: now }
  claim result.for_boot == @sightings.get(neighbor)?.sent.boot
  claim every made in result.announcements {
    @sightings.get(neighbor) is some(seen)
      and @can_offer(made.clock, made.links, made.expires - seen.sent.time + seen.received, now)
  }

  // A neighbor that has been heard from is told of all of them, with all the life that they have
  // left.
  claim if @sightings.get(neighbor) is some(seen) {
    announces(result, @clock, 0, now + @lifetime, seen) and every offer in @offers {
      offer.expires <= now
        or @is_own_old_rank(offer)
        or announces(result, offer.route.clock, offer.route.links, offer.expires, seen)
    }
  }

  sent = Reading { boot: @boot, time: now }
  sighting = @sightings.get(neighbor)
    else return Message { from: @clock.id, sent, for_boot: none, announcements: [] }

  shift = sighting.sent.time - sighting.received
  own = Offer { route: own_route(@clock), expires: now + @lifetime }
  relayed = @offers.filter(offer => offer.expires > now and not is_old_rank(offer))
  announcements = (relayed + [own]).map(offer => Announcement {
    clock: offer.route.clock,
    links: offer.route.links,
    expires: offer.expires + shift,
  })

  Message { from: @clock.id, sent, for_boot: sighting.sent.boot, announcements }
}

pub fn Device.receive(edit self, message: Message, now: Millis) {
  claim @clock == old @clock and @lifetime == old @lifetime and @boot == old @boot
  claim every id: Id {
    @sightings.get(id) == (old @sightings).get(id)
      or (id == message.from
        and @sightings.get(id) == Sighting { sent: message.sent, received: now })
  }

  // The sender has now been heard from, and the newest reading of its timer is the one that's kept.
  claim @sightings.get(message.from) is some(seen)
    and not is_later(message.sent, seen.sent)
    and if (old @sightings).get(message.from) is some(earlier) {
      is_later(message.sent, earlier.sent) or seen == earlier
    }

  // Nothing is made up.
  spec is_accepted = message.for_boot == old @boot and (old @boot == 0 or now >= old @lifetime)
  claim every offer in @offers {
    (old @offers).has(offer)
      or (is_accepted
        and any heard in message.announcements { is_made_from(offer, heard, message.from) })
  }

  // Nothing is dropped unless it has expired, or what's kept is as good for as long.
  claim every offer in old @offers {
    offer.expires <= now or any kept in @offers { covers(kept, offer.route, offer.expires) }
  }

  claim every heard in message.announcements {
    if is_accepted and heard.expires > now and heard.clock.id != @clock.id {
      is_as_good(own_route(@clock), heard.clock, heard.links + 1) or any kept in @offers {
        is_as_good(kept.route, heard.clock, heard.links + 1)
          and kept.expires >= heard.expires
          and if kept.route.clock == heard.clock and kept.route.links == heard.links + 1 {
            kept.route.via <= message.from
          }
      }
    }
  }

  if is_news(message.sent, @sightings.get(message.from)) {
    @sightings[message.from] = Sighting { sent: message.sent, received: now }
  }

  if message.for_boot != @boot or @is_waiting(now) { return }
  heard = message.announcements
    .filter(
      announcement => announcement.clock.id != @clock.id and outranks(announcement.clock, @clock)
    )
    .map(announcement => offer_of(announcement, message.from))
  @offers = shortlist(@offers + heard, now)
}

// Others may still be following a restarted device on the strength of offers that it has forgotten.
// Following one of them could close a circle, so it follows nobody until those have all expired.
fn Device.is_waiting(self, now: Millis) -> Bool { @boot > 0 and now < @lifetime }

fn is_news(sent: Reading, known: Sighting?) -> Bool {
  sighting = known else return true
  (sent.boot, sent.time) > (sighting.sent.boot, sighting.sent.time)
}

fn outranks(a: Clock, b: Clock) -> Bool { (a.rank, a.id) < (b.rank, b.id) }

// What an announcement offers to a device that hears it from the neighbor `via`.
fn offer_of(announcement: Announcement, via: Id) -> Offer {
  route = Route { clock: announcement.clock, links: announcement.links + 1, via }
  Offer { route, expires: announcement.expires }
}
