// The true state of the wiring and the power, which no device can see, and the routes it calls for.
//
// Runs are judged against those routes, so this shares no logic with the devices' own rules.
part segments

import ./layout { Chance, Change, Delay, Lateness, Layout, Link }
import ./offers { Clock, Id, Route }

// How the network treats each message.
pub data Conditions {
  loss: Chance = 0.0,
  repeat: Chance = 0.0,
  delay: Delay = Delay { least: 1, most: 5 },
  late: Lateness = Lateness { chance: 0.0, most: 0 },
}

pub type Hall {
  pub readonly ranks: List<Int>,
  pub readonly neighbors: List<List<Id>>,
  pub readonly conditions: Conditions,
  pub readonly is_up: List<Bool>,
  pub readonly cut: Set<Link>,
}
  claim @neighbors.size == @ranks.size and @is_up.size == @ranks.size

  // Links work both ways.
  claim every a, ids in @neighbors {
    every b in ids { b < @neighbors.size and b != a and @neighbors[b].has(a) }
  }

pub fn Hall.new(layout: Layout) -> Hall {
  claim result.ranks == layout.members.map(member => member.rank)
  claim every a in 0..layout.members.size, b: Id {
    result.neighbors[a].has(b) == (a != b and layout.links.has(Link.between(a, b)))
  }

  claim result.is_up.all(is_up => is_up) and result.cut.is_empty() and result.conditions.loss == 0.0

  var neighbors = List.filled(layout.members.size, List<Id>())
  for link in layout.links {
    invariant every a in 0..neighbors.size, b: Id {
      neighbors[a].has(b)
        == (a != b and layout.links.has(Link.between(a, b)) and not _rest.has(Link.between(a, b)))
    }

    neighbors[link.low].push(link.high)
    neighbors[link.high].push(link.low)
  }

  // With these in order, a run doesn't depend on the order of the layout's `link` lines.
  for edit ids in neighbors { ids.sort() }

  Hall {
    ranks: layout.members.map(member => member.rank),
    neighbors,
    conditions: Conditions {},
    is_up: List.filled(layout.members.size, true),
    cut: Set(),
  }
}

pub fn Hall.apply(edit self, change: Change) {
  claim @neighbors == old @neighbors
  claim @ranks
    == if change is :rank(id, rank) { (old @ranks).with_item_at(id, rank) } else { old @ranks }
  claim every id in 0..@is_up.size {
    @is_up[id] == (change == :restart(id) or ((old @is_up)[id] and change != :crash(id)))
  }

  claim @conditions.loss == if change is :loss(chance) { chance } else { old @conditions.loss }
  claim every link: Link {
    was_cut = (old @cut).has(link)
    @cut.has(link) == match change {
      :cut(named) => was_cut or link == named
      :mend(named) => was_cut and link != named
      :split(side) => was_cut or @crosses(link, side)
      :heal => false
      else => was_cut
    }
  }

  match change {
    :crash(id) => @is_up[id] = false
    :restart(id) => @is_up[id] = true
    :rank(id, rank) => @ranks[id] = rank
    :cut(link) => @cut.add(link)
    :mend(link) => @cut.swap_remove(link)
    :split(side) => @split(side)
    :heal => @cut = Set()
    :loss(chance) => @conditions.loss = chance
    :repeat(chance) => @conditions.repeat = chance
    :delay(delay) => @conditions.delay = delay
    :late(lateness) => @conditions.late = lateness
  }
}

fn Hall.split(edit self, side: Set<Id>) {
  claim identical(self, Hall { ..old self, cut: @cut })
  claim every link: Link {
    @cut.has(link) == ((old @cut).has(link) or @crosses(link, side))
  }

  for id in side {
    invariant every link: Link {
      is_done = not _rest.has(link.low) and not _rest.has(link.high)
      @cut.has(link) == ((old @cut).has(link) or (@crosses(link, side) and is_done))
    }

    spec earlier = @cut
    for at, other in @neighbors[id] {
      invariant every link: Link {
        far = if link.low == id { link.high } else { link.low }
        is_done = (link.low == id or link.high == id) and @neighbors[id][..at].has(far)
        @cut.has(link) == (earlier.has(link) or (is_done and not side.has(far)))
      }

      if not side.has(other) { @cut.add(Link.between(id, other)) }
    }
  }
}

// Whether `link` is one of the hall's, and has just one of its ends in `side`.
spec fn Hall.crosses(self, link: Link, side: Set<Id>) -> Bool {
  link.low < @neighbors.size
    and @neighbors[link.low].has(link.high)
    and side.has(link.low) != side.has(link.high)
}

pub fn Hall.is_cut(self, a: Id, b: Id) -> Bool { @cut.has(Link.between(a, b)) }

// Whether a message can get from `a` straight to `b`.
pub spec fn Hall.is_joined(self, a: Id, b: Id) -> Bool {
  a < @ranks.size
    and @neighbors[a].has(b)
    and @is_up[a]
    and @is_up[b]
    and not @cut.has(Link.between(a, b))
    and @conditions.loss < 1.0
}

// Whether each running device has the best of its own clock and of what its neighbors have, and
// the others have nothing.
pub spec fn Hall.is_right(self, routes: [Route?]) -> Bool {
  @is_founded(routes) and @is_agreed(routes) and every id in 0..@ranks.size {
    not @is_up[id] or (routes[id] is some(route) and is_no_worse(route.clock, @ranks[id], id))
  }
}

spec fn is_no_worse(clock: Clock, rank: Int, id: Id) -> Bool {
  clock.rank < rank or (clock.rank == rank and clock.id <= id)
}

// Whether each route is a running device's own clock, or else a neighbor's route and one more link.
spec fn Hall.is_founded(self, routes: [Route?]) -> Bool {
  routes.size == @ranks.size and every id in 0..@ranks.size {
    if routes[id] is some(route) {
      if route.links == 0 {
        @is_up[id] and route.clock == Clock { rank: @ranks[id], id } and route.via == id
      } else {
        @is_joined(route.via, id)
          and routes[route.via] is some(next)
          and next.clock == route.clock
          and next.links + 1 == route.links
      }
    }
  }
}

spec fn Hall.is_agreed(self, routes: [Route?]) -> Bool {
  routes.size == @ranks.size and every from in 0..@ranks.size, to in 0..@ranks.size {
    if @is_joined(from, to) { has_passed(routes[from], from, routes[to]) }
  }
}

// Whether `heard` has the clock of the route that `from` offers, and can't gain by going through
// it.
spec fn has_passed(offered: Route?, from: Id, heard: Route?) -> Bool {
  near = offered else return true
  heard is some(far)
    and far.clock == near.clock
    and (far.links <= near.links or (far.links == near.links + 1 and far.via <= from))
}

// The route that each device should settle on, or none for a device that's down.
pub fn Hall.right_routes(self) -> List<Route?> {
  claim @is_right(result)

  var routes: List<Route?> = List.filled(@ranks.size, none)
  clocks = List.filled_by(@ranks.size, id => Clock { rank: @ranks[id], id })

  // Best first, so a clock that no earlier search has reached is the best in its segment.
  best_first = clocks.sorted_by(clock => (clock.rank, clock.id))
  for at, clock in best_first {
    invariant every done in best_first[..at] { not @is_up[done.id] or routes[done.id] is not none }
    invariant every id in 0..@ranks.size {
      if routes[id] is some(route) { is_no_worse(route.clock, @ranks[id], id) }
    }

    if @is_up[clock.id] and routes[clock.id] is none { @spread(clock, edit routes) }
  }

  routes
}

// The best clock of each segment, best first.
pub fn Hall.best_clocks(self) -> List<Clock> {
  claim every clock: Clock {
    result.has(clock) == any route in @right_routes() { route?.clock == clock }
  }

  claim every i in 0..result.size, j in 0..i {
    (result[j].rank, result[j].id) < (result[i].rank, result[i].id)
  }

  clocks = @right_routes().filter_map(route => route?.clock)
  Set.of(clocks).keys().sorted_by(clock => (clock.rank, clock.id))
}

// Searches outward from `clock`, one link at a time, and gives a route to each device it reaches.
fn Hall.spread(self, clock: Clock, edit routes: List<Route?>) {
  proved require @is_founded(routes) and @is_agreed(routes)
  proved require clock.id < @ranks.size and clock.rank == @ranks[clock.id]
  proved require @is_up[clock.id] and routes[clock.id] is none
  claim @is_founded(routes) and @is_agreed(routes) and routes[clock.id] is not none
  claim every id in 0..@ranks.size {
    routes[id] == (old routes)[id]
      or ((old routes)[id] is none and routes[id] is some(route) and route.clock == clock)
  }

  spec before = routes
  routes[clock.id] = Route { clock, links: 0, via: clock.id }
  var frontier: List<Id> = [clock.id], links = 0
  while not frontier.is_empty() {
    invariant @is_founded(routes) and routes[clock.id] is not none and links >= 0
    invariant has_spread(before, routes, clock, links, frontier)
    invariant is_ascending(frontier)
    invariant every from in 0..@ranks.size, to in 0..@ranks.size {
      if @is_joined(from, to) {
        frontier.has(from) or has_passed(routes[from], from, routes[to])
      }
    }

    spec (inner, near) = (routes, frontier)
    prove every via in frontier, to in 0..@ranks.size {
      if @is_joined(via, to) { @is_joined(to, via) and before[to] is none }
    }

    links += 1
    frontier = @reach_from(frontier, clock, links, edit routes)
    prove every from in 0..@ranks.size, to in 0..@ranks.size {
      if @is_joined(from, to) and not frontier.has(from) and not near.has(from) {
        routes[from] == inner[from]
          and has_passed(inner[from], from, inner[to])
          and has_passed(routes[from], from, routes[to])
      }
    }
  }
}

// Gives a route of `links` links to each device beside the frontier that has none, and returns
// them.
fn Hall.reach_from(
  self,
  frontier: [Id],
  clock: Clock,
  links: Size,
  edit routes: List<Route?>,
) -> List<Id> {
  proved require @is_founded(routes) and is_ascending(frontier)
  proved require every via in frontier {
    via < @ranks.size
      and routes[via] is some(route)
      and route.clock == clock
      and route.links + 1 == links
  }

  proved require every via in frontier, to in 0..@ranks.size {
    if @is_joined(via, to) and routes[to] is some(route) {
      route.clock == clock and route.links < links
    }
  }

  claim @is_founded(routes)
    and has_spread(old routes, routes, clock, links, result)
    and is_ascending(result)
  claim every id in result { routes[id] is some(route) and route.links == links }
  claim every via in frontier, to in 0..@ranks.size {
    if @is_joined(via, to) { has_passed(routes[via], via, routes[to]) }
  }

  spec before = routes
  var reached = List<Id>()
  for at, via in frontier {
    invariant @is_founded(routes) and has_spread(before, routes, clock, links, reached)
    invariant every id in reached {
      routes[id] is some(route)
        and route.links == links
        and at > 0
        and route.via <= frontier[at - 1]
    }

    invariant every from in frontier[..at], to in 0..@ranks.size {
      if @is_joined(from, to) {
        routes[to] is some(route) and (route.links < links or route.via <= from)
      }
    }

    for tried, id in @neighbors[via] {
      invariant @is_founded(routes) and has_spread(before, routes, clock, links, reached)
      invariant every found in reached {
        routes[found] is some(route) and route.links == links and route.via <= via
      }

      invariant every from in frontier[..at], to in 0..@ranks.size {
        if @is_joined(from, to) {
          routes[to] is some(route) and (route.links < links or route.via <= from)
        }
      }

      invariant every to in @neighbors[via][..tried] {
        not @is_joined(via, to) or routes[to] is not none
      }

      if routes[id] is none and @can_reach(via, id) {
        routes[id] = Route { clock, links, via }
        reached.push(id)
      }
    }
  }

  reached.sorted()  // The lowest identity wins between paths of one length.
}

spec fn is_ascending(ids: [Id]) -> Bool {
  every i in 0..ids.size, j in i..ids.size { ids[i] <= ids[j] }
}

// Whether `routes` only adds to `before`, and what it adds leads to `clock` within `links`.
// `farthest` is the devices that it adds at just that distance.
spec fn has_spread(
  before: [Route?],
  routes: [Route?],
  clock: Clock,
  links: Int,
  farthest: [Id],
) -> Bool {
  routes.size == before.size
    and every id in farthest {
      id < routes.size and before[id] is none and routes[id] is not none
    }
    and every id in 0..routes.size {
      routes[id] == before[id]
        or (before[id] is none
          and routes[id] is some(route)
          and route.clock == clock
          and route.links <= links
          and farthest.has(id) == (route.links == links))
    }
}

// Whether a message that `from` sends to its neighbor `to` has any chance of arriving.
pub fn Hall.can_reach(self, from: Id, to: Id) -> Bool {
  @is_up[to] and not @is_cut(from, to) and @conditions.loss < 1.0
}
