import ./helpers { hall_after, layout_of }

// A square of a, b, d and c, with e hanging off d. a and e have equally good clocks.
const square = """
  device a id 1 rank 1
  device b id 2 rank 3
  device c id 3 rank 2
  device d id 4 rank 3
  device e id 5 rank 1
  link a c
  link a b
  link c d
  link b d
  link d e
  """

// Gives each device's reference, neighbor and distance after `changes`.
fn routes_after(changes: Str) -> Text {
  layout = layout_of("{square}; {changes}")
  names = layout.members.map(member => member.name)
  words = hall_after(layout).right_routes().map(right => match right {
    some(route) => "{names[route.clock.id]}{names[route.via]}{route.links}"
    none => "down"
  })

  words.join(" ")
}

test routes_after {
  ""                   => "aa0 aa1 aa1 ab2 ad3"
  "cut a b"            => "aa0 ad3 aa1 ac2 ad3"
  "cut a b; mend b a"  => "aa0 aa1 aa1 ab2 ad3"
  "crash a"            => "down ed2 ed2 ee1 ee0"
  "crash a; crash e"   => "down cd2 cc0 cc1 down"
  "crash d"            => "aa0 aa1 aa1 down ee0"
  "crash d; restart d" => "aa0 aa1 aa1 ab2 ad3"
  "split b d"          => "aa0 bb0 aa1 bb1 ee0"
  "split b d; heal"    => "aa0 aa1 aa1 ab2 ad3"
  "rank a 2"           => "eb3 ed2 ed2 ee1 ee0"
  "crash a; rank a 0"  => "down ed2 ed2 ee1 ee0"
  "loss 100%"          => "aa0 bb0 cc0 dd0 ee0"
}

test "events at one time share a phase" {
  layout = layout_of("{square}; at 2s crash a; at 1s crash b; at 2s heal")
  expect layout.phases().map(phase => (phase.start, phase.events.size))
    == [(0, 0), (1000, 1), (2000, 2)]
}
