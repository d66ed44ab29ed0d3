// Devices and the messages on their way between them, seen from outside in true time.
//
// The caller decides who sends to whom and when, what arrives and what crashes. So whatever holds
// of a Network holds for every layout, and for any loss, delay, repeat or split.
import ./device { Device, Message }
import ./offers { Clock, Id, Millis, Route }

// Names a message that's on its way.
pub type Ticket = Size

pub data Station {
  device: Device,
  is_up: Bool,
  started: Millis,     // The true time at which the device's timer read zero.
  last_sent: Millis?,  // The true time of its latest message.
}

data Packet { to: Id, message: Message }

pub type Network {
  pub readonly lifetime: Millis,
  pub readonly now: Millis,
  pub readonly stations: List<Station>,
  in_flight: Map<Ticket, Packet>,
  next_ticket: Ticket,
}

// Powers on one device for each rank. A device's identity is its position.
pub fn Network.new(ranks: [Int], lifetime: Millis) -> Network {
  stations = List.filled_by(ranks.size, id => Station {
    device: Device(Clock { rank: ranks[id], id }, lifetime),
    is_up: true,
    started: 0,
    last_sent: none,
  })

  Network { lifetime, now: 0, stations, in_flight: Map(), next_ticket: 0 }
}

// What a device follows now, or none if it's down.
pub fn Network.choice(self, id: Id) -> Route? {
  require id < @stations.size

  station = @stations[id]
  if station.is_up { station.device.choice(@now - station.started) } else { none }
}

// The true time at which a device's choice will lapse, unless it's on its own clock.
pub fn Network.choice_expires(self, id: Id) -> Millis? {
  require id < @stations.size

  station = @stations[id]
  offer = try station.device.followed(@now - station.started)
  station.started + offer.expires
}

pub fn Network.advance_to(edit self, time: Millis) {
  require time >= @now

  @now = time
}

// Puts a message on its way. Sending twice at one moment makes two copies of the same message.
pub fn Network.send(edit self, from: Id, to: Id) -> Ticket {
  require from < @stations.size, to < @stations.size, @stations[from].is_up

  message = @stations[from].device.message_for(to, @now - @stations[from].started)
  @stations[from].last_sent = @now
  ticket = @next_ticket
  @next_ticket += 1
  @in_flight[ticket] = Packet { to, message }
  ticket
}

pub fn Network.deliver(edit self, ticket: Ticket) {
  packet = @in_flight.swap_remove(ticket) else panic("a ticket is used only once")
  edit station = @stations[packet.to]
  if station.is_up {
    station.device.receive(packet.message, @now - station.started)
  }
}

pub fn Network.lose(edit self, ticket: Ticket) { @in_flight.swap_remove(ticket) }

pub fn Network.crash(edit self, id: Id) {
  require id < @stations.size

  @stations[id].is_up = false
}

// Boots a device afresh, whether it was down or running.
pub fn Network.restart(edit self, id: Id) {
  require id < @stations.size

  edit station = @stations[id]
  station.device = Device(station.device.clock, @lifetime, boot: station.device.boot + 1)
  station.is_up = true
  station.started = @now
}
