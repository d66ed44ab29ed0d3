// Tries each single fault of a hall, and its repair, in a run of its own.
import ./faults { single_faults }
import ./hall { Hall }
import ./layout { Event, Layout, Period, Time }
import ./timing { TooLong, lifetime_for }

// What all of a survey's trials share.
pub data Schedule {
  lifetime: Period,
  advised_lifetime: Period,
  fault_at: Time,
  repair_at: Time,
  end: Time,
}

fn Schedule.of(layout: Layout, hall: Hall) -> Schedule {
  var advised_lifetime = lifetime_for(hall, layout.interval)
  for fault in single_faults(hall) {
    advised_lifetime = max(advised_lifetime, lifetime_for(fault.applied_to(hall), layout.interval))
  }

  lifetime = layout.lifetime else advised_lifetime
  step = 3 * max(lifetime, advised_lifetime)
  end = Time.of(3 * step) else fail TooLong {}
  Schedule { lifetime, advised_lifetime, fault_at: step, repair_at: 2 * step, end }
}

fn power_on_events(layout: Layout) -> List<Event> { layout.events.filter(event => event.at == 0) }

fn hall_at_power_on(layout: Layout) -> Hall {
  var hall = Hall(layout)
  for event in power_on_events(layout) { hall.apply(event.change) }
  hall
}
