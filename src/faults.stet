// The single faults that a hall can have, and what each does to its wiring.
import ./hall { Hall }
import ./layout { Change, Link }
import ./offers { Clock, Id, Route }

pub type Fault = crash(Id) | cut(Link)

pub fn Fault.change(self) -> Change {
  match self {
    :crash(id) => :crash(id)
    :cut(link) => :cut(link)
  }
}

pub fn Fault.repair(self) -> Change {
  match self {
    :crash(id) => :restart(id)
    :cut(link) => :mend(link)
  }
}

// Whether this is a crash of a running device, or a cut of a link that can carry messages.
pub spec fn Fault.can_befall(self, hall: Hall) -> Bool {
  match self {
    :crash(id) => id < hall.ranks.size and hall.is_up[id]
    :cut(link) => hall.is_joined(link.low, link.high)
  }
}

pub fn single_faults(hall: Hall) -> List<Fault> {
  claim every fault: Fault { result.has(fault) == fault.can_befall(hall) }
  claim every i in 0..result.size, j in 0..i { result[i] != result[j] }

  var faults = Set<Fault>()
  for id in 0..hall.ranks.size {
    invariant every fault in faults { fault.can_befall(hall) }
    invariant every done in 0..id { not hall.is_up[done] or faults.has(:crash(done)) }
    invariant every link: Link {
      if link.low < id and hall.is_joined(link.low, link.high) { faults.has(:cut(link)) }
    }

    if not hall.is_up[id] { continue }
    faults.add(:crash(id))
    spec earlier = faults
    for at, other in hall.neighbors[id] {
      invariant every fault in faults { fault.can_befall(hall) }
      invariant every fault in earlier { faults.has(fault) }
      invariant every link: Link {
        if link.low == id
            and hall.neighbors[id][..at].has(link.high)
            and hall.is_joined(id, link.high) {
          faults.has(:cut(link))
        }
      }

      if hall.can_reach(id, other) { faults.add(:cut(Link.between(id, other))) }
    }
  }

  faults.keys()
}

// The devices that a fault names, lowest first.
pub fn Fault.devices(self) -> List<Id> {
  match self {
    :crash(id) => [id]
    :cut(link) => [link.low, link.high]
  }
}

pub fn Fault.applied_to(self, take hall: Hall) -> Hall {
  hall.apply(@change())
  hall
}

// A fault may break its own segment into pieces. The main piece has the most running devices, or
// among equals the best clock.
pub data Damage {
  reference: Clock?,   // The main piece's best clock, or none if nothing's left of the segment.
  stranded: List<Id>,  // The running devices in the other pieces, in order.
}

pub fn Damage.of(hall: Hall, fault: Fault) -> Damage {
  spec healthy = hall.right_routes()
  spec damaged = fault.applied_to(hall).right_routes()
  spec origin = fault.devices()[0]

  // Those of the fault's own segment that still run are stranded, unless they have the reference.
  claim every id: Id {
    result.stranded.has(id)
      == (are_together(healthy, origin, id)
        and damaged[id] is some(route)
        and route.clock != result.reference)
  }

  // Wherever in the hall two devices are parted, that's a single point of failure. Nothing else is.
  claim result.is_single_point()
    == any a in 0..hall.ranks.size, b in 0..hall.ranks.size { are_parted(healthy, damaged, a, b) }

  // Running devices are in one segment, or one piece, just if they have the same reference.
  before = references(hall)
  after = references(fault.applied_to(hall))
  segment = before[fault.devices()[0]]
  ids = List.filled_by(before.size, id => Id(id))
  survivors = ids.filter(id => before[id] == segment and after[id] is not none)

  pieces = survivors.filter_map(id => after[id])
  reference = main_piece(pieces)
  stranded = survivors.filter(id => after[id] != reference)

  prove every id: Id {
    survivors.has(id) == (are_together(healthy, origin, id) and damaged[id] is not none)
  }

  prove if reference is some(clock) {
    any id in survivors { after[id] == clock }
  }

  prove if not stranded.is_empty() {
    any id in survivors { are_parted(healthy, damaged, stranded[0], id) }
  }

  prove every id in 0..hall.ranks.size {
    if healthy[id] is some(route) and not are_together(healthy, origin, id) {
      are_together(damaged, id, route.clock.id)
    }
  } by {
    spares_other_segments(hall, origin, fault.applied_to(hall), healthy, damaged, id)
  }

  Damage { reference, stranded }
}

// Whether two devices are running, and in one segment by these routes.
spec fn are_together(routes: [Route?], a: Id, b: Id) -> Bool {
  a < routes.size
    and b < routes.size
    and routes[a] is some(first)
    and routes[b] is some(second)
    and first.clock == second.clock
}

// Whether two devices that were in one segment are both still running, but in different ones.
spec fn are_parted(before: [Route?], after: [Route?], a: Id, b: Id) -> Bool {
  are_together(before, a, b)
    and are_together(after, a, a)
    and are_together(after, b, b)
    and not are_together(after, a, b)
}

// A device outside the fault's own segment can still reach the reference that it had.
proof fn spares_other_segments(
  hall: Hall,
  origin: Id,
  damaged: Hall,
  before: [Route?],
  after: [Route?],
  id: Id,
) {
  require hall.is_right(before), damaged.is_right(after), id < hall.ranks.size
  require damaged.ranks == hall.ranks
  require every a in 0..hall.ranks.size { a == origin or damaged.is_up[a] == hall.is_up[a] }
  require every a in 0..hall.ranks.size, b in 0..hall.ranks.size {
    a == origin or b == origin or damaged.is_joined(a, b) == hall.is_joined(a, b)
  }

  claim if before[id] is some(route) and not are_together(before, origin, id) {
    are_together(after, id, route.clock.id)
  }

  decreases before[id]?.links else 0

  if before[id] is some(route) and route.links > 0 {
    spares_other_segments(hall, origin, damaged, before, after, route.via)
  }
}

// Each device's rightful reference, or none for a device that's down.
fn references(hall: Hall) -> List<Clock?> { hall.right_routes().map(route => route?.clock) }

// Given the reference of each device, picks the commonest, or among equals the best.
fn main_piece(pieces: [Clock]) -> Clock? {
  claim (result is none) == pieces.is_empty()
  claim if result is some(main) {
    pieces.has(main) and every rival in pieces {
      (size, rival_size) =
        (pieces.count(clock => clock == main), pieces.count(clock => clock == rival))
      size > rival_size or (size == rival_size and (main.rank, main.id) <= (rival.rank, rival.id))
    }
  }

  Set.of(pieces)
    .keys()
    .min_by(clock => (-pieces.count(other => other == clock), clock.rank, clock.id))
}

pub fn Damage.is_single_point(self) -> Bool { not @stranded.is_empty() }
