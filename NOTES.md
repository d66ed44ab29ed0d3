# Notes

## Open questions
None.

## Rules that must always hold
1. Once things settle, every device in a connected segment follows the same reference, along a shortest
   path. It's the best in the segment by the ranks that devices have now: the lower rank wins, and then
   the lower id.
2. An expired announcement never puts a clock back in control, however late it arrives and however
   often it's relayed. Nor does it bring back a rank that the clock no longer has.
3. Devices never follow one another in a circle, even for a moment.
4. In a hall that has long been settled, with the lifetime that it needs, one change of rank that leaves
   the same clock best in its segment changes no device's reference. The exception is when two clocks
   both get worse, or both get better, within a lifetime. A device may then compare the old rank of one
   with the new rank of the other, and briefly follow the clock that isn't best.
5. The same layout and seed always give the same report, whichever line endings the layout uses.
6. A report never calls a wrong state settled. Each phase is judged by the lifetime in use and by all
   that it needs, even if the default lifetime rides it out.
7. A change that does nothing gives devices no more time to settle.
8. The default lifetime is as long as each phase needs, or else longer than that phase lasts. The last
   phase always gets what it needs.
9. A plain "Passed." never ends a report with a phase still settling or a warning about the lifetime, or
   a survey of a hall that starts in pieces.
10. A survey tries every single fault exactly once. It misses no single point of failure, and names
    none falsely.
11. Each row of a survey has the times and counts of an ordinary run of that trial, whatever other
    trials were run.

## Other rules that a user would notice
- All devices share one interval and one lifetime.
- Between paths of one length, the neighbor with the lower id wins.
- A device announces to a neighbor only after it has heard from it, so joining takes a round trip.
- A device doesn't detect a cut link or a dead neighbor. It keeps that route until it expires.
- While a restarted device waits, it announces its own clock and relays nothing. Devices whose only
  path is through it may fall back to another clock meanwhile. That's the accepted price of rule 3.
  There's no wait at first power on.
- For one lifetime after its rank gets worse, a device follows only a clock that beats its old rank, and
  otherwise stays on its own. That's the price of rule 3 too. There's no such wait if it has heard from
  nobody since it booted, as at 0s.
- Of several ranks that a device is given at one time, only the last has any effect.
- Devices compare announcements by the ranks that they carry. So while a reference's old and new ranks
  are both about, a device may briefly take another path to it, which counts as a switch.
- A lapse counts even if it's mended in its own millisecond. A phase looks at every device before the
  messages that are due at its start, so it may see such a lapse where a run without that phase wouldn't.
- Timers may disagree on the time but run at one rate, and boot counts survive a crash.
- Restarting a running device reboots it. Crashing one that's down, or cutting a cut link, does nothing.
- Changes at the same time apply in the order that they're written, and before any message that's
  due then.
- A message is lost if its link is cut when it's sent or when it arrives, or if its recipient is down
  when it arrives. So it can outlive its sender, or outlast a split.
- Under `loss 100%`, each device counts as a segment of its own.
- Each phase's wiring and conditions need a certain lifetime. A phase counts for the lesser of that
  need, and its own length plus what the next phase counts for. The last counts for all that it needs,
  whatever `end` says. The default lifetime is the most that any phase counts for, and the report warns
  only if the layout sets a shorter one.
- A layout is refused if any phase, however brief, needs more than the longest time that can be
  written, which is about 36,000 years.
- Devices get two lifetimes to settle after a phase that does something. If that phase needs a longer
  lifetime than the layout sets, the one that it needs is used for this, and in the last phase for the
  run's end.
- A phase that does nothing is judged only by what happens in it, from its first millisecond. So it can
  be settled after an unstable one, and it still counts as the last event for the default end.
- With the lifetime that a phase needs, being right until it ends counts as settled, however briefly.
  With a shorter one, devices have to stay right for the one that's needed, which can miss a rare lapse.
- An earlier phase that's cut short doesn't fail a run, which still exits with 0. The last line counts
  the phases that say "Still settling", out of all of them, and not those that say "Right after".
- A survey checks later events and `end` as any run does, so a mistake in one is still bad input. After
  that they count for nothing, even if one would need too long a lifetime. An `end` alone doesn't bring
  the line "Events after 0s are left out."
- A survey is refused if the hall needs too long a lifetime, at power on or with any one fault, or if
  three steps are longer than the longest time that can be written. That holds even with no faults.
- A survey's `reference` and `stranded` come from the wiring, so an unstable row gives what devices
  should have chosen. Devices that were in another segment at power on are never stranded.
- A survey's `switched` counts devices in any segment. With too short a lifetime, that includes those
  that would have lost their reference without the fault.
- A survey's "Power on" line is the first phase of every trial, which lasts one step. It's run even if
  there are no faults.
