// Decides how a phase went.
import ./course { Course }
import ./offers { Millis }
import ./timing { PhaseTimes }

pub type Verdict =
  // Every device was right from then until the phase ended.
  | settled(after: Millis)
  // The same, but for less time than is `needed` to trust a lifetime that may be too short.
  | unconfirmed(after: Millis, needed: Millis)
  // The phase ended before the devices had had their time to settle.
  | unfinished
  // Some device was wrong even after that time.
  | unstable

// Each device has just one right course, so a switch means that it was wrong before or is wrong
// now. `last_switch` is the time of the phase's last one, if it had any.
pub fn judge(
  courses: [Course?],
  right_courses: [Course?],
  last_switch: Millis?,
  times: PhaseTimes,
) -> Verdict {
  spec is_right_in_time = courses == right_courses
    and if last_switch is some(time) { time <= times.deadline }
  claim (result is :settled(_))
    == (is_right_in_time and times.end - (last_switch else times.start) >= times.time_to_confirm)
  claim (result is :settled(_) | :unconfirmed(_, _)) == is_right_in_time

  if last_switch is some(time) and time > times.deadline { return :unstable }
  if courses != right_courses {
    return if times.end <= times.deadline { :unfinished } else { :unstable }
  }

  right_since = last_switch else times.start
  after = right_since - times.start
  if times.end - right_since < times.time_to_confirm {
    return :unconfirmed(after, times.time_to_confirm)
  }

  :settled(after)
}
