const lifetime = 1000
const desk = Clock { rank: 1, id: 7 }
const rack = Clock { rank: 2, id: 3 }
const amp = Clock { rank: 3, id: 5 }

// `to` greets `from`, which answers. It takes no time, and both timers read `now`.
fn tell(edit from: Device, edit to: Device, now: Millis) {
  from.receive(to.message_for(from.clock.id, now), now)
  to.receive(from.message_for(to.clock.id, now), now)
}

test "a device follows a better clock, and not a worse one" {
  var better = Device(desk, lifetime), worse = Device(amp, lifetime)
  expect worse.choice(0) == Route { clock: amp, links: 0, via: amp.id }
  tell(edit better, edit worse, 10)
  tell(edit worse, edit better, 20)
  expect worse.choice(20) == Route { clock: desk, links: 1, via: desk.id }
  expect better.choice(20) == Route { clock: desk, links: 0, via: desk.id }
}

test "the lower identity wins between equal clocks" {
  var low = Device(Clock { rank: 1, id: 1 }, lifetime)
  var high = Device(Clock { rank: 1, id: 2 }, lifetime)
  tell(edit low, edit high, 10)
  tell(edit high, edit low, 20)
  expect low.choice(20).clock.id == 1 and high.choice(20).clock.id == 1
}

test "relaying counts a link, adds no life, and passes on the fallback too" {
  var first = Device(desk, lifetime), second = Device(rack, lifetime), third = Device(amp, lifetime)
  tell(edit first, edit second, 10)
  tell(edit second, edit third, 900)
  expect third.choice(1009) == Route { clock: desk, links: 2, via: rack.id }
  expect third.choice(1010) == Route { clock: rack, links: 1, via: rack.id }
  expect third.choice(1900) == Route { clock: amp, links: 0, via: amp.id }
}

test "a deadline carries over between timers that disagree" {
  var sender = Device(desk, lifetime), recipient = Device(amp, lifetime)

  // The sender's timer is 50,000 ahead, and the greeting takes 30 to reach it.
  sender.receive(recipient.message_for(desk.id, 0), 50_030)
  recipient.receive(sender.message_for(amp.id, 50_100), 105)
  expect recipient.choice(1069).clock == desk
  expect recipient.choice(1070).clock == amp
}

test "a late announcement is refused, even by a device that never heard of its clock" {
  var sender = Device(desk, lifetime), recipient = Device(amp, lifetime)
  sender.receive(recipient.message_for(desk.id, 0), 0)
  recipient.receive(sender.message_for(amp.id, 0), 1000)
  expect recipient.choice(1000).clock == amp
}

test "an announcement from before a restart is refused, though the new timer makes it look fresh" {
  var sender = Device(desk, lifetime), restarted = Device(amp, lifetime, boot: 1)
  sender.receive(Device(amp, lifetime).message_for(desk.id, 9000), 9000)
  restarted.receive(sender.message_for(amp.id, 9000), 2000)
  expect restarted.choice(2000).clock == amp
}

test "a late greeting doesn't replace a newer one" {
  var sender = Device(desk, lifetime), restarted = Device(amp, lifetime, boot: 1)
  sender.receive(restarted.message_for(desk.id, 2000), 2000)
  sender.receive(restarted.message_for(desk.id, 5), 2000)
  sender.receive(Device(amp, lifetime).message_for(desk.id, 9000), 2000)
  restarted.receive(sender.message_for(amp.id, 2000), 2000)
  expect restarted.choice(2999).clock == desk
}

test "a restarted device follows nobody for one lifetime" {
  var sender = Device(desk, lifetime), restarted = Device(amp, lifetime, boot: each(1, 2))
  tell(edit sender, edit restarted, 999)
  expect restarted.choice(999).clock == amp
  tell(edit sender, edit restarted, 1000)
  expect restarted.choice(1000).clock == desk
}

test "a message has the sender's clock and its live offers, once the recipient has been heard" {
  var first = Device(desk, lifetime), second = Device(rack, lifetime), third = Device(amp, lifetime)
  tell(edit first, edit second, 10)
  expect second.message_for(amp.id, 20).announcements.is_empty()

  second.receive(third.message_for(rack.id, 5020), 20)
  expect second.message_for(amp.id, 1009).announcements == [
    Announcement { clock: desk, links: 1, expires: 6010 },
    Announcement { clock: rack, links: 0, expires: 7009 },
  ]
  expect second.message_for(amp.id, 1010).announcements
    == [Announcement { clock: rack, links: 0, expires: 7010 }]
}

test "between paths of one length the lower neighbor wins, whichever is heard first or is fresher" {
  var source = Device(desk, lifetime), chooser = Device(Clock { rank: 9, id: 9 }, lifetime)
  var relays = [Device(rack, lifetime), Device(amp, lifetime)]
  fresher = each(0, 1)
  tell(edit source, edit relays[1 - fresher], 10)
  tell(edit source, edit relays[fresher], 20)
  first = each(0, 1)
  tell(edit relays[first], edit chooser, 30)
  tell(edit relays[1 - first], edit chooser, 40)
  expect chooser.choice(40) == Route { clock: desk, links: 2, via: rack.id }
  expect chooser.choice(1010).via == if fresher == 0 { rack.id } else { amp.id }
}

test "a device announces only its new rank, even when the old one is relayed back to it" {
  var source = Device(desk, lifetime), follower = Device(amp, lifetime)
  tell(edit source, edit follower, 10)
  rank = each(0, 2, 9)
  source.set_rank(rank, 20)
  tell(edit follower, edit source, 30)
  expect source.message_for(amp.id, 30).announcements.filter(made => made.clock.id == desk.id)
    == [Announcement { clock: Clock { rank, id: desk.id }, links: 0, expires: 1030 }]
}

test "a clock that gets worse doesn't follow its follower until its old rank has expired" {
  var source = Device(desk, lifetime), follower = Device(amp, lifetime)
  tell(edit source, edit follower, 10)
  source.set_rank(9, 10)
  source.set_rank(each(8, 9, 10), 400)  // This neither ends the wait nor adds to it.
  tell(edit follower, edit source, 500)
  expect follower.choice(1009).clock == desk and source.choice(1009).links == 0
  expect follower.choice(1010).links == 0 and source.choice(1010).clock == amp
}

test "a device keeps following a clock that beats both its old rank and its new one" {
  var source = Device(desk, lifetime), follower = Device(amp, lifetime)
  tell(edit source, edit follower, 10)
  follower.set_rank(each(2, 3, 200), 20)
  expect follower.choice(20) == Route { clock: desk, links: 1, via: desk.id }
}

test "a device that becomes the best uses its own clock at once" {
  var source = Device(desk, lifetime), follower = Device(amp, lifetime)
  tell(edit source, edit follower, 10)
  follower.set_rank(1, 20)
  expect follower.choice(20) == own_route(Clock { rank: 1, id: amp.id })
}

test "a device that has announced to nobody has no old rank to wait for" {
  var source = Device(desk, lifetime), other = Device(amp, lifetime)
  source.set_rank(9, 0)
  tell(edit other, edit source, 10)
  expect source.choice(10).clock == amp
}
