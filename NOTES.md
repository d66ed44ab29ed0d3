# Notes

## Open questions
- **Which way does the quality ranking run?** The spec doesn't say. Here a lower rank is better, as
  in "first choice", and between equal clocks the lower identity wins.
- **May devices follow one another in a circle for a moment?** The spec only forbids staying in one.
  Here a circle never forms at all. The price is that a restarted device stays on its own clock for
  one announcement lifetime before it follows anyone. So rebooting the sample hall's desk takes every
  device behind it off a healthy master, for about a third of a second.
- **Do the devices' timers drift?** The spec leaves out adjusting clocks, so timers here may disagree
  on the time but run at one rate. Real devices would have to take a margin for drift off each
  deadline, and add it to the wait after a restart. That margin has to grow with the time since the
  neighbor was last heard: after an hour apart, a drift of 100ppm adds 360ms to an announcement.
- **Can a real device keep its boot count through a crash?** Here it always does. One that lost it
  after an hour's running could be handed announcements that last an hour, which breaks rule 4. The
  alternative is a random number for each boot, with a handshake.
- **Should a run pass if an earlier phase was cut short?** Here it does, so events that come less than
  two lifetimes apart can hide devices that never settle between them. Failing such runs would rule
  out trying a quick series of faults.
- **How long must devices stay right to count as settled?** Here any time will do if the lifetime is as
  long as the phase needs, so a run that ends soon after a crash can pass while the dead clock's last
  message is still on its way. With a shorter lifetime, they have to stay right for the one that's
  needed, which can still miss a rare lapse. Asking for longer would fail more short, healthy runs.
- **Should a brief burst of loss set the default lifetime?** Here the worst phase does, however short.
  One second of `loss 99%` takes the sample hall's lifetime, and so its failover, from 2.55s to over
  11 minutes. The alternative is to ride out short phases. A layout can set its own lifetime.

## Rules that must always hold
1. Once things settle, every device in a connected segment names the same reference.
2. That reference has the best quality in the segment, and permanent identity decides between equals.
3. Once things settle, each device follows its reference along a shortest path.
4. An expired announcement never puts a clock back in control, however late it arrives and however
   often it's relayed.
5. Devices never follow one another in a circle.
6. The same layout and seed always give the same report, and it never calls a wrong state settled.

## Other rules that a user would notice
- All devices share one interval and one lifetime, and a device's rank doesn't change during a run.
- Between paths of one length, the neighbor with the lower id wins.
- A device announces to a neighbor only after it has heard from it, so joining takes a round trip.
- A device doesn't detect a cut link or a dead neighbor. It keeps that route until it expires.
- While a restarted device waits, it announces its own clock and relays nothing. Devices whose only
  path is through it may fall back to another clock meanwhile. There's no wait at first power on.
- Restarting a running device reboots it. Crashing one that's down, or cutting a cut link, does nothing.
- Changes at the same time apply in the order that they're written, and before any message that's
  due then.
- A message is lost if its link is cut when it's sent or when it arrives, or if its recipient is down
  when it arrives. So it can outlive its sender, or outlast a split.
- Under `loss 100%`, each device counts as a segment of its own.
- Each phase's wiring and conditions need a certain lifetime, and the default is the longest of those.
  The report warns if the layout sets a shorter one.
- Devices get two lifetimes to settle after a change. If that phase needs a longer lifetime than the
  layout sets, the one that it needs is used for this, and in the last phase for the run's end.
