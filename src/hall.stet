// The true state of the wiring and the power, which no device can see, and the routes it calls for.
//
// Runs are judged against those routes, so this shares no logic with the devices' own rules.
import ./layout { Chance, Change, Delay, Lateness, Layout, Link }
import ./offers { Clock, Id, Route }

// How the network treats each message.
pub data Conditions {
  loss: Chance = 0.0,
  repeat: Chance = 0.0,
  delay: Delay = Delay { least: 1, most: 5 },
  late: Lateness = Lateness { chance: 0.0, most: 0 },
}

pub type Hall {
  pub readonly ranks: List<Int>,
  pub readonly neighbors: List<List<Id>>,
  pub readonly conditions: Conditions,
  pub readonly is_up: List<Bool>,
  cut: Set<Link>,
}
  claim @neighbors.size == @ranks.size and @is_up.size == @ranks.size

  // Links work both ways.
  claim every a, ids in @neighbors {
    every b in ids { b < @neighbors.size and b != a and @neighbors[b].has(a) }
  }

pub fn Hall.new(layout: Layout) -> Hall {
  claim result.ranks == layout.members.map(member => member.rank)
  claim every a in 0..layout.members.size, b: Id {
    result.neighbors[a].has(b) == (a != b and layout.links.has(Link.between(a, b)))
  }

  claim result.is_up.all(is_up => is_up) and result.cut.is_empty() and result.conditions.loss == 0.0

  var neighbors = List.filled(layout.members.size, List<Id>())
  for link in layout.links {
    invariant neighbors.size == layout.members.size
    invariant every done in layout.links { _rest.has(done) or done.high < neighbors.size }
    invariant every a in 0..neighbors.size, b: Id {
      neighbors[a].has(b)
        == (a != b and layout.links.has(Link.between(a, b)) and not _rest.has(Link.between(a, b)))
    }

    neighbors[link.low].push(link.high)
    neighbors[link.high].push(link.low)
  }

  // With these in order, a run doesn't depend on the order of the layout's `link` lines.
  for edit ids in neighbors { ids.sort() }

  Hall {
    ranks: layout.members.map(member => member.rank),
    neighbors,
    conditions: Conditions {},
    is_up: List.filled(layout.members.size, true),
    cut: Set(),
  }
}

pub fn Hall.apply(edit self, change: Change) {
  claim @ranks == old @ranks and @neighbors == old @neighbors
  claim every id in 0..@is_up.size {
    @is_up[id] == (change == :restart(id) or ((old @is_up)[id] and change != :crash(id)))
  }

  claim @conditions.loss == if change is :loss(chance) { chance } else { old @conditions.loss }
  claim every link: Link {
    was_cut = (old @cut).has(link)
    @cut.has(link) == match change {
      :cut(named) => was_cut or link == named
      :mend(named) => was_cut and link != named
      :split(side) => was_cut or @crosses(link, side)
      :heal => false
      else => was_cut
    }
  }

  match change {
    :crash(id) => @is_up[id] = false
    :restart(id) => @is_up[id] = true
    :cut(link) => @cut.add(link)
    :mend(link) => @cut.swap_remove(link)
    :split(side) => @split(side)
    :heal => @cut = Set()
    :loss(chance) => @conditions.loss = chance
    :repeat(chance) => @conditions.repeat = chance
    :delay(delay) => @conditions.delay = delay
    :late(lateness) => @conditions.late = lateness
  }
}

fn Hall.split(edit self, side: Set<Id>) {
  claim identical(self, Hall { ..old self, cut: @cut })
  claim every link: Link {
    @cut.has(link) == ((old @cut).has(link) or @crosses(link, side))
  }

  for id in side {
    invariant every link: Link {
      is_done = not _rest.has(link.low) and not _rest.has(link.high)
      @cut.has(link) == ((old @cut).has(link) or (@crosses(link, side) and is_done))
    }

    spec earlier = @cut
    for at, other in @neighbors[id] {
      invariant every link: Link {
        far = if link.low == id { link.high } else { link.low }
        is_done = (link.low == id or link.high == id) and @neighbors[id][..at].has(far)
        @cut.has(link) == (earlier.has(link) or (is_done and not side.has(far)))
      }

      if not side.has(other) { @cut.add(Link.between(id, other)) }
    }
  }
}

// Whether `link` is one of the hall's, and has just one of its ends in `side`.
spec fn Hall.crosses(self, link: Link, side: Set<Id>) -> Bool {
  link.low < @neighbors.size
    and @neighbors[link.low].has(link.high)
    and side.has(link.low) != side.has(link.high)
}

pub fn Hall.is_cut(self, a: Id, b: Id) -> Bool { @cut.has(Link.between(a, b)) }

// The route that each device should settle on, or none for a device that's down.
pub fn Hall.right_routes(self) -> List<Route?> {
  var routes: List<Route?> = List.filled(@ranks.size, none)
  clocks = List.filled_by(@ranks.size, id => Clock { rank: @ranks[id], id })

  // Best first, so a clock that no earlier search has reached is the best in its segment.
  for clock in clocks.sorted_by(clock => (clock.rank, clock.id)) {
    if @is_up[clock.id] and routes[clock.id] is none { @spread(clock, edit routes) }
  }

  routes
}

// Searches outward from `clock`, one link at a time, and gives a route to each device it reaches.
fn Hall.spread(self, clock: Clock, edit routes: List<Route?>) {
  routes[clock.id] = Route { clock, links: 0, via: clock.id }
  var frontier: List<Id> = [clock.id], links = 0
  while not frontier.is_empty() {
    links += 1
    var reached = List<Id>()
    for via in frontier {
      for id in @neighbors[via] {
        if routes[id] is none and @can_reach(via, id) {
          routes[id] = Route { clock, links, via }
          reached.push(id)
        }
      }
    }

    frontier = reached.sorted()  // The lowest identity wins between paths of one length.
  }
}

fn Hall.can_reach(self, from: Id, to: Id) -> Bool {
  @is_up[to] and not @is_cut(from, to) and @conditions.loss < 1.0
}
