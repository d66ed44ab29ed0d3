import random

const lifetime = 100

fn Network.tell(edit self, from: Id, to: Id) {
  @deliver(@send(to, from))
  @deliver(@send(from, to))
}

fn Network.reference(self, id: Id) -> Id? { @choice(id)?.clock.id }

test "passing a dead clock's announcement around a ring doesn't keep it alive" {
  var network = Network([1, 2, 3, 4], lifetime)
  network.tell(0, 1)
  network.crash(0)
  for time in 0..3 * lifetime {
    network.advance_to(time)
    for (from, to) in [(1, 2), (2, 3), (3, 1)] { network.tell(from, to) }
    for id in 1..4 {
      expect network.reference(id) == if time < lifetime { 0 } else { 1 }
    }
  }
}

test "a restarted device doesn't follow a device that still depends on it" {
  var network = Network([1, 2, 3, 4], lifetime)
  for (from, to) in [(0, 1), (1, 2), (2, 3)] { network.tell(from, to) }
  network.restart(1)
  network.tell(3, 1)
  expect network.choice(3)?.via == 2 and network.choice(2)?.via == 1
  expect network.reference(1) == 1
}

test "a clock that gets worse during its wait after a restart still waits for its old rank" {
  var network = Network([1, 2], lifetime)
  network.restart(0)
  network.advance_to(90)
  network.tell(0, 1)
  network.set_rank(0, 3)
  network.advance_to(189)
  network.tell(1, 0)
  expect network.reference(0) == 0 and network.reference(1) == 0
  network.advance_to(190)
  expect network.reference(0) == 1 and network.reference(1) == 1
}

test "a choice lapses at the time that was predicted, on a timer that started late" {
  var network = Network([1, 2], lifetime)
  network.advance_to(40)
  network.restart(1)
  network.advance_to(500)
  network.tell(0, 1)
  expect network.best_offer_expires(1) == 600 and network.best_offer_expires(0) is none
  network.advance_to(599)
  expect network.reference(1) == 0
  network.advance_to(600)
  expect network.reference(1) == 1
}

test "a device that waits out an old rank is on its own clock, until a time that's predicted" {
  var network = Network([1, 2], lifetime)
  network.tell(0, 1)
  network.advance_to(30)
  network.set_rank(0, 3)
  expect network.reference(0) == 0 and network.best_offer_expires(0) == 30 + lifetime
  network.advance_to(30 + lifetime)
  expect network.best_offer_expires(0) is none
}

test "a message isn't kept once it has been delivered or lost" {
  var network = Network([1, 2], lifetime)
  network.lose(network.send(0, 1))
  network.deliver(network.send(1, 0))
  expect network.in_flight.is_empty()
}

const device_count = 5

// For each clock, the true time of its newest announcement that could have reached some place.
type TrackedNews = List<Millis?>

data Held { ticket: Ticket, to: Id, news: TrackedNews }

// Following neighbors from `start` ends at a device that follows nobody.
fn Network.leads_out(self, start: Id) -> Bool {
  var at = start
  for _ in 0..device_count {
    route = @choice(at) else return true
    if route.links == 0 { return true }
    at = route.via
  }

  false
}

// This tracks what each device could possibly have heard, with no regard to the messages' contents.
test "a hostile network makes no circle and revives no expired clock or rank" (seed: u32) {
  var rng = random.new(seed)
  var network = Network(List.filled_by(device_count, _ => rng.below(3)), lifetime)
  var heard: List<TrackedNews> = List.filled(device_count, List.filled(device_count, none))
  var held = List<Held>(), given_up = Map<Clock, Millis>()
  rank_chance = each(0.0, 0.05)
  for _ in 0..1500 {
    id = rng.below(device_count)
    if rng.chance(rank_chance) {
      given_up[network.stations[id].device.clock] = network.now
      network.set_rank(id, rng.below(4))
    }

    match rng.below(100) {
      0..=44 => if network.stations[id].is_up {
        heard[id][id] = network.now
        to = rng.below(device_count)
        held.push(Held { ticket: network.send(id, to), to, news: heard[id] })
      }
      45..=84 => if not held.is_empty() {
        packet = held.remove(if rng.chance(0.8) { held.size - 1 } else { rng.below(held.size) })
        network.deliver(packet.ticket)
        for clock, news in packet.news {
          if news is some(time) {
            heard[packet.to][clock] = max(time, heard[packet.to][clock] else 0)
          }
        }
      }
      85..=97 => network.advance_to(network.now + rng.below(lifetime / 4))
      98 => network.restart(id)
      else => if rng.chance(0.3) { network.crash(id) }
    }

    for each_id in 0..device_count {
      expect network.leads_out(each_id)
      if network.reference(each_id) is some(clock) and clock != each_id {
        expect heard[each_id][clock] is some(time) and network.now < time + lifetime
      }

      clock = network.choice(each_id)?.clock else continue
      if clock != network.stations[clock.id].device.clock {
        expect given_up.get(clock) is some(time) and network.now < time + lifetime
      }
    }
  }
}
