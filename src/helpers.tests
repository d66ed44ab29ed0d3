// Helpers that the tests of several subjects use. The layouts given to them may have "; " for a
// line break.
import random
import ./hall { Hall }
import ./layout { Layout }
import ./layout_file
import ./offers { Id, Millis }
import ./samples { ring_of_four }
import ./simulation { Outcome, Run }
import ./timing { Timing }

pub fn with_line_breaks(text: Str) -> Text { text.replace("; ", "\n") }

pub fn layout_of(text: Str) -> Layout { layout_file.parse(with_line_breaks(text)) }

pub fn timing_of(text: Str) -> Timing { Timing.of(layout_of(text)) }

// The hall once all of the layout's changes have been made.
pub fn hall_after(layout: Layout) -> Hall {
  var hall = Hall(layout)
  for event in layout.events { hall.apply(event.change) }
  hall
}

// As with `simulation.run`, the outcomes list no switches unless the run is traced.
pub fn run_text(text: Str, seed: u64 = 1, is_traced: Bool = false) -> Run {
  layout = layout_of(text)
  simulation.run(layout, Timing.of(layout), seed, is_traced: is_traced)
}

// A traced run of the ring of four, with `lines` added.
pub fn run_ring(lines: Str, seed: u64 = 1) -> Run {
  run_text("{ring_of_four}; {lines}", seed, is_traced: true)
}

pub fn references(outcome: Outcome) -> List<Id?> {
  outcome.courses.map(course => course?.reference)
}

// Sets every condition and link that bears on the ring of four's lifetime, at the time `at`.
pub fn draw_conditions(edit rng: random.Rng, at: Millis) -> Text {
  loss = [0, 5, 30, 90, 99, 100][rng.below(6)]
  changes: List<Text> = [
    "loss {loss}%",
    "delay 0ms {rng.below(200)}ms",
    "late {rng.below(50)}% {rng.below(5000)}ms",
    if rng.chance(0.5) { "cut desk left" } else { "mend desk left" },
  ]
  changes.map(change => "at {at}ms {change}").join("; ")
}
