// The single faults that a hall can have, and what each does to its wiring.
import ./hall { Hall }
import ./layout { Change, Link }
import ./offers { Clock, Id }

pub type Fault = crash(Id) | cut(Link)

pub fn Fault.change(self) -> Change {
  match self {
    :crash(id) => :crash(id)
    :cut(link) => :cut(link)
  }
}

pub fn Fault.repair(self) -> Change {
  match self {
    :crash(id) => :restart(id)
    :cut(link) => :mend(link)
  }
}

// Whether this is a crash of a running device, or a cut of a link that can carry messages.
pub spec fn Fault.can_befall(self, hall: Hall) -> Bool {
  match self {
    :crash(id) => id < hall.ranks.size and hall.is_up[id]
    :cut(link) => hall.is_joined(link.low, link.high)
  }
}

pub fn single_faults(hall: Hall) -> List<Fault> {
  claim every fault: Fault { result.has(fault) == fault.can_befall(hall) }
  claim every i in 0..result.size, j in 0..i { result[i] != result[j] }

  var faults = Set<Fault>()
  for id in 0..hall.ranks.size {
    invariant every fault in faults { fault.can_befall(hall) }
    invariant every done in 0..id { not hall.is_up[done] or faults.has(:crash(done)) }
    invariant every link: Link {
      if link.low < id and hall.is_joined(link.low, link.high) { faults.has(:cut(link)) }
    }

    if not hall.is_up[id] { continue }
    faults.add(:crash(id))
    spec earlier = faults
    for at, other in hall.neighbors[id] {
      invariant every fault in faults { fault.can_befall(hall) }
      invariant every fault in earlier { faults.has(fault) }
      invariant every link: Link {
        if link.low == id
            and hall.neighbors[id][..at].has(link.high)
            and hall.is_joined(id, link.high) {
          faults.has(:cut(link))
        }
      }

      if hall.can_reach(id, other) { faults.add(:cut(Link.between(id, other))) }
    }
  }

  faults.keys()
}

// The devices that a fault names, lowest first.
pub fn Fault.devices(self) -> List<Id> {
  match self {
    :crash(id) => [id]
    :cut(link) => [link.low, link.high]
  }
}

pub fn Fault.applied_to(self, take hall: Hall) -> Hall {
  hall.apply(@change())
  hall
}

// A fault may break its own segment into pieces. The main piece has the most running devices, or
// among equals the best clock.
pub data Damage {
  reference: Clock?,   // The main piece's best clock, or none if nothing's left of the segment.
  stranded: List<Id>,  // The running devices in the other pieces, in order.
}

pub fn Damage.of(hall: Hall, fault: Fault) -> Damage {
  // Running devices are in one segment, or one piece, just if they have the same reference.
  before = references(hall)
  after = references(fault.applied_to(hall))
  segment = before[fault.devices()[0]]
  ids = List.filled_by(before.size, id => Id(id))
  survivors = ids.filter(id => before[id] == segment and after[id] is not none)

  pieces = survivors.filter_map(id => after[id])
  reference = main_piece(pieces)
  Damage { reference, stranded: survivors.filter(id => after[id] != reference) }
}

// Each device's rightful reference, or none for a device that's down.
fn references(hall: Hall) -> List<Clock?> { hall.right_routes().map(route => route?.clock) }

// Given the reference of each device, picks the commonest, or among equals the best.
fn main_piece(pieces: [Clock]) -> Clock? {
  Set.of(pieces)
    .keys()
    .min_by(clock => (-pieces.count(other => other == clock), clock.rank, clock.id))
}

pub fn Damage.is_single_point(self) -> Bool { not @stranded.is_empty() }
