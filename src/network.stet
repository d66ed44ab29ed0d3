// Devices and the messages on their way between them, seen from outside in true time.
//
// The caller decides who sends to whom and when, what arrives and what crashes. So whatever holds
// of a Network holds for every layout, and for any loss, delay, repeat or split.
import ./course { Course, course_of }
import ./device { Device, Message, Reading, own_route }
import ./offers { Clock, Id, Millis, Route, is_as_good, is_better }

// Names a message that's on its way.
pub type Ticket = Size

// For each clock, the true time of its newest message that has led to this place by some chain of
// messages. Only proofs see it, and it takes no account of what the messages say.
type News = ProofOnly<List<Millis>>

const never_heard = Int.min_value()

pub data Station {
  device: Device,
  is_up: Bool,
  started: Millis,  // The true time at which the device's timer read zero.
  news: News,
}

// A station's course at the true time `time`, if nothing happens to it before then.
pub spec fn Station.course_at(self, time: Int) -> Course? {
  if not @is_up { return none }
  best = @device.offers.first_where(offer => @started + offer.expires > time)
  course_of(best?.route else own_route(@device.clock))
}

data Packet { to: Id, message: Message, news: News }

// A clock at a rank that it had until the true time `until`.
pub data FormerRank { clock: Clock, until: Millis }

pub type Network {
  pub readonly lifetime: Millis,
  pub readonly now: Millis,
  pub readonly stations: List<Station>,
  in_flight: Map<Ticket, Packet>,
  next_ticket: Ticket,

  // For each millisecond that has gone by, each device's course as it ended.
  pub readonly past: ProofOnly<List<List<Course?>>>,

  // Every rank that a device has given up.
  pub readonly former_ranks: ProofOnly<List<FormerRank>> = proof_only([]),
}
  claim @past.size == @now
  claim every station in @stations { 0 <= station.started <= @now }
  claim every id, station in @stations {
    station.device.clock.id == id
      and station.device.lifetime == @lifetime
      and station.news.size == @stations.size
  }
  claim every _, packet in @in_flight {
    packet.to < @stations.size and packet.news.size == @stations.size
  }
  claim every station in @stations {
    every time in station.news { time <= @now }
  }
  claim every _, packet in @in_flight {
    every time in packet.news { time <= @now }
  }

  // Nobody believes that another's timer is further on than it is.
  claim every station in @stations {
    every id, seen in station.device.sightings {
      had_reached(@stations, id, seen.sent, station.started + seen.received)
    }
  }
  claim every _, packet in @in_flight {
    had_reached(@stations, packet.message.from, packet.message.sent, @now)
      and (packet.message.for_boot else 0) <= @stations[packet.to].device.boot
  }

  // So no deadline, in true time, is more than a lifetime after the clock's own announcement. Here
  // and below, an offer with no links is one of the device's old ranks, which came in no message.
  claim every station in @stations {
    every offer in station.device.offers {
      deadline = station.started + offer.expires
      deadline <= @now + @lifetime
        and (offer.route.links == 0
          or is_within_life(station.news, offer.route.clock, deadline, @lifetime))
    }
  }
  claim every _, packet in @in_flight {
    recipient = @stations[packet.to]
    packet.message.for_boot != recipient.device.boot or every made in packet.message.announcements {
      is_within_life(packet.news, made.clock, recipient.started + made.expires, @lifetime)
    }
  }

  // Nor is any more than a lifetime after the clock last had the rank that it gives.
  claim every former in @former_ranks { former.until <= @now }
  claim every station in @stations {
    every offer in station.device.offers {
      had_rank(
        @stations,
        @former_ranks,
        offer.route.clock,
        station.started + offer.expires - @lifetime,
      )
    }
  }
  claim every _, packet in @in_flight {
    recipient = @stations[packet.to]
    packet.message.for_boot != recipient.device.boot or every made in packet.message.announcements {
      had_rank(@stations, @former_ranks, made.clock, recipient.started + made.expires - @lifetime)
    }
  }

  // Whoever made an offer stands behind it for as long as it lasts. This is what rules out circles.
  claim every station in @stations {
    every offer in station.device.offers {
      route = offer.route
      route.links == 0
        or (route.via < @stations.size
          and stands_behind(
            @stations[route.via],
            route.clock,
            route.links - 1,
            station.started + offer.expires,
            @now,
          ))
    }
  }
  claim every _, packet in @in_flight {
    sender = @stations[packet.message.from]
    recipient = @stations[packet.to]
    packet.message.for_boot != recipient.device.boot or every made in packet.message.announcements {
      stands_behind(sender, made.clock, made.links, recipient.started + made.expires, @now)
    }
  }
  claim every station in @stations {
    not waits_until(station, @now + 1)
      or every offer in station.device.offers { offer.route.links == 0 }
  }

// Whether, from `now` until `time`, a station will either follow nobody or do at least as well as
// `clock` from `links` away. Until it has heard from someone, it's free to drop its own rank.
spec fn stands_behind(station: Station, clock: Clock, links: Int, time: Int, now: Int) -> Bool {
  time <= now
    or waits_until(station, time)
    or (not station.device.sightings.is_empty()
      and is_as_good(own_route(station.device.clock), clock, links))
    or any offer in station.device.offers {
      is_as_good(offer.route, clock, links) and time <= station.started + offer.expires
    }
}

// Whether a station's wait after a restart lasts until `time`.
spec fn waits_until(station: Station, time: Int) -> Bool {
  station.device.boot > 0 and time <= station.started + station.device.lifetime
}

// Whether the timer of device `id` had reached `reading` by the true time `time`.
spec fn had_reached(stations: [Station], id: Id, reading: Reading, time: Int) -> Bool {
  id < stations.size
    and reading.boot <= stations[id].device.boot
    and (reading.boot < stations[id].device.boot or stations[id].started + reading.time <= time)
}

spec fn is_within_life(news: [Int], clock: Clock, time: Int, lifetime: Int) -> Bool {
  clock.id < news.size and time <= news[clock.id] + lifetime
}

// Whether `clock` gives the rank that its device has now, or one that it had at `since` or later.
pub spec fn had_rank(
  stations: [Station],
  former_ranks: [FormerRank],
  clock: Clock,
  since: Int,
) -> Bool {
  (clock.id < stations.size and stations[clock.id].device.clock == clock)
    or any former in former_ranks { former.clock == clock and former.until >= since }
}

// Powers on one device for each rank. A device's identity is its position.
pub fn Network.new(ranks: [Int], lifetime: Millis) -> Network {
  no_news: News = proof_only(List.filled(ranks.size, never_heard))
  stations = List.filled_by(ranks.size, id => Station {
    device: Device(Clock { rank: ranks[id], id }, lifetime),
    is_up: true,
    started: 0,
    news: no_news,
  })

  Network { lifetime, now: 0, stations, in_flight: Map(), next_ticket: 0, past: proof_only([]) }
}

// A device's route now, or none if it's down.
pub fn Network.choice(self, id: Id) -> Route? {
  require id < @stations.size

  claim (result is not none) == @stations[id].is_up
  claim course_of(result) == @stations[id].course_at(@now)

  // Another device's clock is in control only for a lifetime after the newest of its messages that
  // got through, by whatever path and however late.
  claim if result is some(route) and route.links > 0 {
    route.clock.id < @stations.size and @now < @stations[id].news[route.clock.id] + @lifetime
  }

  // A rank counts only for a lifetime after its clock has given it up.
  claim if result is some(route) {
    had_rank(@stations, @former_ranks, route.clock, @now - @lifetime + 1)
  }

  // A device never follows its own clock by way of a neighbor.
  claim if result is some(route) and (route.links == 0 or route.clock.id == id) {
    course_of(route) == Course { reference: id, links: 0, via: id }
  }

  station = @stations[id]
  if station.is_up { station.device.choice(@now - station.started) } else { none }
}

// The true time at which a device's best offer expires, or none if it has no live offer. Its choice
// can't lapse any sooner. A device that's waiting out an old rank has such a time, though it's on
// its own clock, and so may one that's down.
pub fn Network.best_offer_expires(self, id: Id) -> Millis? {
  require id < @stations.size

  claim every time: Millis {
    if time >= @now and (result is none or (result is some(lapse) and time < lapse)) {
      @stations[id].course_at(time) == @stations[id].course_at(@now)
    }
  }

  station = @stations[id]
  offer = try station.device.best_offer(@now - station.started)
  station.started + offer.expires
}

pub fn Network.advance_to(edit self, time: Millis) {
  require time >= @now

  claim identical(self, Network { ..old self, now: time, past: @past })
  claim (old @past).is_prefix_of(@past)
  claim every moment in old @now..time { @past[moment] == courses_at(@stations, moment) }

  @past = proof_only(@past + range_list(@now, time).map(moment => courses_at(@stations, moment)))
  @now = time
}

pub spec fn courses_at(stations: [Station], time: Int) -> [Course?] {
  stations.map(station => station.course_at(time))
}

// Puts a message on its way. Sending twice at one moment makes two copies of the same message.
pub fn Network.send(edit self, from: Id, to: Id) -> Ticket {
  require from < @stations.size, to < @stations.size, @stations[from].is_up

  message = @stations[from].device.message_for(to, @now - @stations[from].started)
  news: News = proof_only(@stations[from].news.with_item_at(from, @now))
  ticket = @next_ticket
  @next_ticket += 1
  @in_flight[ticket] = Packet { to, message, news }
  ticket
}

// Returns the message's recipient, which is the only device that this can change.
pub fn Network.deliver(edit self, ticket: Ticket) -> ignorable Id {
  claim @now == old @now and identical(@past, old @past) and @stations.size == old @stations.size
  claim every id, station in @stations { id == result or identical(station, (old @stations)[id]) }

  packet = @in_flight.swap_remove(ticket) else panic("a ticket is used only once")
  edit station = @stations[packet.to]
  if not station.is_up { return packet.to }
  station.device.receive(packet.message, @now - station.started)
  station.news = proof_only(newest(station.news, packet.news))
  packet.to
}

spec fn newest(a: [Int], b: [Int]) -> [Int] {
  require a.size == b.size
  claim result.size == a.size
  claim every i in 0..a.size { result[i] == max(a[i], b[i]) }

  range_list(0, a.size).map(i => max(a[i], b[i]))
}

pub fn Network.lose(edit self, ticket: Ticket) { @in_flight.swap_remove(ticket) }

pub fn Network.crash(edit self, id: Id) {
  require id < @stations.size

  @stations[id].is_up = false
}

// Boots a device afresh, whether it was down or running.
pub fn Network.restart(edit self, id: Id) {
  require id < @stations.size

  edit station = @stations[id]
  station.device = Device(station.device.clock, @lifetime, boot: station.device.boot + 1)
  station.is_up = true
  station.started = @now
}

// Changes a device's rank, whether it's down or running.
pub fn Network.set_rank(edit self, id: Id, rank: Int) {
  require id < @stations.size

  claim @now == old @now and identical(@past, old @past) and @stations.size == old @stations.size
  claim every other, station in @stations {
    other == id or identical(station, (old @stations)[other])
  }

  claim @stations[id].device.clock.rank == rank and @stations[id].is_up == old @stations[id].is_up

  former = FormerRank { clock: @stations[id].device.clock, until: @now }
  if rank != former.clock.rank { @former_ranks = proof_only(@former_ranks + [former]) }

  spec before = @stations
  edit station = @stations[id]
  station.device.set_rank(rank, @now - station.started)

  // Each device still stands behind the offers that it has made, and there are no new ones.
  prove every holder in before {
    every offer in holder.device.offers {
      route = offer.route
      route.links == 0
        or stands_behind(
          @stations[route.via],
          route.clock,
          route.links - 1,
          holder.started + offer.expires,
          @now,
        )
    }
  }

  prove every other, holder in @stations {
    holder.started == before[other].started and every offer in holder.device.offers {
      offer.route.links == 0 or before[other].device.offers.has(offer)
    }
  }
}

// A device follows a neighbor only if that one follows nobody, or has a strictly better route.
pub proof fn leads_uphill(network: Network, id: Id) {
  require id < network.stations.size

  claim if network.choice(id) is some(route) and route.links > 0 {
    route.via < network.stations.size
      and if network.choice(route.via) is some(next) and next.links > 0 { is_better(next, route) }
  }
}

// If each device in `chain` follows the next one, then the chain doesn't end where it began.
pub proof fn no_circle(network: Network, chain: [Id]) {
  require chain.size >= 2, every id in chain { id < network.stations.size }
  require every i in 1..chain.size {
    network.choice(chain[i - 1]) is some(route) and route.links > 0 and route.via == chain[i]
  }

  claim chain[0] != chain[chain.size - 1]

  chain_leads_uphill(network, chain, chain.size - 1)
}

proof fn chain_leads_uphill(network: Network, chain: [Id], at: Int) {
  require 1 <= at < chain.size, every id in chain { id < network.stations.size }
  require every i in 1..chain.size {
    network.choice(chain[i - 1]) is some(route) and route.links > 0 and route.via == chain[i]
  }

  claim if network.choice(chain[at]) is some(route) and route.links > 0 {
    network.choice(chain[0]) is some(first) and is_better(route, first)
  }

  leads_uphill(network, chain[at - 1])
  if at > 1 { chain_leads_uphill(network, chain, at - 1) }
}
