// What a technician describes: devices, the links between them, and what happens to them when.
import ./offers { Id, Millis }

// The longest time that a Duration holds. A run adds up a few of these, which an Int has room for.
pub const max_time = (1 << 60) / 1000

pub type Time = Millis where 0 <= it <= max_time
pub type Period = Millis where 1 <= it <= max_time
pub type Chance = F64 where 0.0 <= it <= 1.0

pub data Member { name: Text, identity: u64, rank: Int }

// A link carries messages both ways.
pub data Link { low: Id, high: Id } where low < high

pub fn Link.between(a: Id, b: Id) -> Link {
  require a != b

  claim (result.low == a and result.high == b) or (result.low == b and result.high == a)

  Link { low: min(a, b), high: max(a, b) }
}

pub data Delay { least: Time, most: Time } where least <= most

// Some messages are held up for as much as `most`, on top of their delay.
pub data Lateness { chance: Chance, most: Time }

pub type Change =
  | crash(Id)
  | restart(Id)
  | rank(id: Id, rank: Int)
  | cut(Link)
  | mend(Link)
  | split(Set<Id>)  // Cuts every link between these devices and the rest.
  | heal            // Mends every link.
  | loss(Chance)
  | repeat(Chance)
  | delay(Delay)
  | late(Lateness)

// `words` is the change as the technician wrote it.
pub data Event { at: Time, change: Change, words: Text }

pub data Layout {
  // In order of identity, so a device's position can stand for its identity as its Id.
  members: List<Member>,
  links: Set<Link>,
  events: List<Event> = [],  // In order of time.
  interval: Period = 100,
  lifetime: Period? = none,
  end: Time? = none,
}

// A stretch of a run, which begins with its events and lasts until the next ones.
pub data Phase { start: Time, events: List<Event> }

// The first phase starts at power on, even if nothing else happens then.
pub fn Layout.phases(self) -> List<Phase> {
  var phases: List<Phase> = [Phase { start: 0, events: [] }]
  for event in @events {
    if phases[phases.size - 1].start != event.at {
      phases.push(Phase { start: event.at, events: [] })
    }

    phases[phases.size - 1].events.push(event)
  }

  phases
}
