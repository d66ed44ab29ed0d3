// What the right routes mean for a whole segment, in the spec's own terms.
//
// `Hall.is_right` only compares each device with its neighbors. These follow that along any path.
part of hall

// Whether `path` goes from one running device to another, over links that work. Two devices are in
// one segment if there's such a path between them.
pub spec fn Hall.is_path(self, path: [Id]) -> Bool {
  path.size > 0
    and every id in path { id < @ranks.size and @is_up[id] }
    and every i in 1..path.size { @is_joined(path[i - 1], path[i]) }
}

// Every device in a segment names the same reference.
pub proof fn one_reference(hall: Hall, routes: [Route?], path: [Id]) {
  require hall.is_right(routes), hall.is_path(path)

  claim routes[path[0]] is some(first)
    and routes[path[path.size - 1]] is some(last)
    and first.clock == last.clock

  along_path(hall, routes, path, path.size - 1)
}

// No clock in a segment has a better quality than the reference, or as good a one and a lower
// identity.
pub proof fn best_reference(hall: Hall, routes: [Route?], path: [Id]) {
  require hall.is_right(routes), hall.is_path(path)

  spec rival = path[path.size - 1]
  claim routes[path[0]] is some(route)
    and route.clock.id < hall.ranks.size
    and (hall.ranks[route.clock.id] < hall.ranks[rival]
      or (hall.ranks[route.clock.id] == hall.ranks[rival] and route.clock.id <= rival))

  one_reference(hall, routes, path)
  leads_to_reference(hall, routes, path[0])
}

// Going from each device to the neighbor that it follows is a path to the reference, with as many
// links as the route says. So the reference is running and in the segment, and there's no circle.
pub proof fn leads_to_reference(hall: Hall, routes: [Route?], id: Id) {
  require hall.is_right(routes), id < hall.ranks.size

  claim (routes[id] is not none) == hall.is_up[id]
  claim if routes[id] is some(route) {
    path = trail(routes, id, route.links)
    hall.is_path(path)
      and path[route.links] == route.clock.id
      and route.clock.rank == hall.ranks[route.clock.id]
      and routes[route.clock.id] == Route { clock: route.clock, links: 0, via: route.clock.id }
  }

  decreases routes[id]?.links else 0

  if routes[id] is some(route) and route.links > 0 { leads_to_reference(hall, routes, route.via) }
}

// No path to the reference is shorter than the route, and none as short starts at a lower neighbor.
pub proof fn shortest_path(hall: Hall, routes: [Route?], path: [Id]) {
  require hall.is_right(routes), hall.is_path(path)

  claim if routes[path[0]] is some(route) and route.clock.id == path[path.size - 1] {
    route.links <= path.size - 1 and if 0 < route.links == path.size - 1 { route.via <= path[1] }
  }

  leads_to_reference(hall, routes, path[0])
  if path.size > 1 { along_path(hall, routes, path[1..], path.size - 2) }
}

// The devices that are met by following routes from `id`, for `links` links.
pub spec fn trail(routes: [Route?], id: Id, links: Int) -> [Id] {
  claim result.size == max(links, 0) + 1 and result[0] == id

  if links <= 0 { return [id] }
  [id] + trail(
    routes,
    if id < routes.size and routes[id] is some(route) { route.via } else { id },
    links - 1,
  )
}

proof fn along_path(hall: Hall, routes: [Route?], path: [Id], at: Int) {
  require hall.is_right(routes), hall.is_path(path), 0 <= at < path.size

  claim routes[path[0]] is some(first)
    and routes[path[at]] is some(later)
    and first.clock == later.clock
    and first.links <= later.links + at

  if at > 0 {
    along_path(hall, routes, path, at - 1)
    prove hall.is_joined(path[at], path[at - 1])
  }
}
