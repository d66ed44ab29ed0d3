// The true state of the wiring and the power, which no device can see, and the routes it calls for.
//
// Runs are judged against those routes, so this shares no logic with the devices' own rules.
import ./layout { Chance, Change, Delay, Lateness, Layout, Link }
import ./offers { Clock, Id, Route }

// How the network treats each message.
pub data Conditions {
  loss: Chance = 0.0,
  repeat: Chance = 0.0,
  delay: Delay = Delay { least: 1, most: 5 },
  late: Lateness = Lateness { chance: 0.0, most: 0 },
}

pub type Hall {
  ranks: List<Int>,
  pub readonly neighbors: List<List<Id>>,
  pub readonly conditions: Conditions,
  is_up: List<Bool>,
  cut: Set<Link>,
}

pub fn Hall.new(layout: Layout) -> Hall {
  var neighbors = List.filled(layout.members.size, List<Id>())
  for link in layout.links {
    neighbors[link.low].push(link.high)
    neighbors[link.high].push(link.low)
  }

  // With these in order, a run doesn't depend on the order of the layout's `link` lines.
  for edit ids in neighbors { ids.sort() }

  Hall {
    ranks: layout.members.map(member => member.rank),
    neighbors,
    conditions: Conditions {},
    is_up: List.filled(layout.members.size, true),
    cut: Set(),
  }
}

pub fn Hall.apply(edit self, change: Change) {
  match change {
    :crash(id) => @is_up[id] = false
    :restart(id) => @is_up[id] = true
    :cut(link) => @cut.add(link)
    :mend(link) => @cut.swap_remove(link)
    :split(side) => for id in side {
      for other in @neighbors[id] {
        if not side.has(other) { @cut.add(Link.between(id, other)) }
      }
    }
    :heal => @cut = Set()
    :loss(chance) => @conditions.loss = chance
    :repeat(chance) => @conditions.repeat = chance
    :delay(delay) => @conditions.delay = delay
    :late(lateness) => @conditions.late = lateness
  }
}

pub fn Hall.is_cut(self, a: Id, b: Id) -> Bool { @cut.has(Link.between(a, b)) }

// The route that each device should settle on, or none for a device that's down.
pub fn Hall.right_routes(self) -> List<Route?> {
  var routes: List<Route?> = List.filled(@ranks.size, none)
  clocks = List.filled_by(@ranks.size, id => Clock { rank: @ranks[id], id })

  // Best first, so a clock that no earlier search has reached is the best in its segment.
  for clock in clocks.sorted_by(clock => (clock.rank, clock.id)) {
    if @is_up[clock.id] and routes[clock.id] is none { @spread(clock, edit routes) }
  }

  routes
}

// Searches outward from `clock`, one link at a time, and gives a route to each device it reaches.
fn Hall.spread(self, clock: Clock, edit routes: List<Route?>) {
  routes[clock.id] = Route { clock, links: 0, via: clock.id }
  var frontier: List<Id> = [clock.id], links = 0
  while not frontier.is_empty() {
    links += 1
    var reached = List<Id>()
    for via in frontier {
      for id in @neighbors[via] {
        if routes[id] is none and @can_reach(via, id) {
          routes[id] = Route { clock, links, via }
          reached.push(id)
        }
      }
    }

    frontier = reached.sorted()  // The lowest identity wins between paths of one length.
  }
}

fn Hall.can_reach(self, from: Id, to: Id) -> Bool {
  @is_up[to] and not @is_cut(from, to) and @conditions.loss < 1.0
}
