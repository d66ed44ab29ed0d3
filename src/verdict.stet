// Decides how a phase went.
import ./offers { Course, Millis }

pub type Verdict =
  // Every device was right from then until the phase ended.
  | settled(after: Millis)
  // The same, but for less time than is `needed` to trust a lifetime that may be too short.
  | unconfirmed(after: Millis, needed: Millis)
  // The phase ended before the devices had had their time to settle.
  | unfinished
  // Some device was wrong even after that time.
  | unstable

// Each device has just one right route, so a switch means that it was wrong before or is wrong now.
// Times count from the phase's start, so the time to settle is negative if it had already run out.
pub fn judge(
  routes: [Course?],
  right_routes: [Course?],
  last_switch: Millis?,
  length: Millis,
  time_to_settle: Millis,
  time_to_confirm: Millis,
) -> Verdict {
  spec is_right_in_time = routes == right_routes
    and if last_switch is some(time) { time <= time_to_settle }
  claim (result is :settled(_))
    == (is_right_in_time and length - (last_switch else 0) >= time_to_confirm)
  claim (result is :settled(_) | :unconfirmed(_, _)) == is_right_in_time

  if last_switch is some(time) and time > time_to_settle { return :unstable }
  if routes != right_routes {
    return if length <= time_to_settle { :unfinished } else { :unstable }
  }

  after = last_switch else 0
  if length - after < time_to_confirm { return :unconfirmed(after, time_to_confirm) }
  :settled(after)
}
