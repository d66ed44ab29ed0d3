// What runs are judged, traced and reported by. No device uses it.
//
// A route has the rank that its clock was heard with, and a course doesn't. So a device is on the
// right course even before it has heard its reference's new rank.
import ./offers { Id, Route }

// A device follows `reference`, which is `links` away, through the neighbor `via`.
pub data Course { reference: Id, links: Size, via: Id }

// A device that's down has neither a route nor a course.
pub fn course_of(route: Route?) -> Course? {
  Route { clock, links, via } = try route
  Course { reference: clock.id, links, via }
}

pub fn courses_of(routes: [Route?]) -> List<Course?> { routes.map(route => course_of(route)) }
