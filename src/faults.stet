// The single faults that a hall can have, and what each does to its wiring.
import ./hall { Hall }
import ./layout { Change, Link }
import ./offers { Id }

pub type Fault = crash(Id) | cut(Link)

pub fn Fault.change(self) -> Change {
  match self {
    :crash(id) => :crash(id)
    :cut(link) => :cut(link)
  }
}

pub fn Fault.repair(self) -> Change {
  match self {
    :crash(id) => :restart(id)
    :cut(link) => :mend(link)
  }
}

// A crash of each running device, and a cut of each link that can carry messages.
pub fn single_faults(hall: Hall) -> List<Fault> {
  var faults = Set<Fault>()
  for id in 0..hall.ranks.size {
    if not hall.is_up[id] { continue }
    faults.add(:crash(id))
    for other in hall.neighbors[id] {
      if hall.can_reach(id, other) { faults.add(:cut(Link.between(id, other))) }
    }
  }

  faults.keys()
}
