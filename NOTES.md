# Notes

## Open questions
None.

## Rules that must always hold
1. Once things settle, every device in a connected segment follows the same reference, along a shortest
   path. It's the best in the segment by the ranks that devices have now: the lower rank wins, and then
   the lower id.
2. An expired announcement never puts a clock back in control, however late it arrives and however
   often it's relayed. Nor does it bring back a rank that the clock no longer has.
3. Devices never follow one another in a circle, even for a moment.
4. In a hall that has long been settled, with the lifetime that it needs, one change of rank that leaves
   the same clock best in its segment changes no device's reference. The exception is when two clocks
   both get worse, or both get better, within a lifetime. A device may then compare the old rank of one
   with the new rank of the other, and briefly follow the clock that isn't best.
5. The same layout and seed always give the same report, whichever line endings the layout uses.
6. A report never calls a wrong state settled. Each phase is judged by the lifetime in use and by all
   that it needs, even if the default lifetime rides it out.
7. A change that does nothing gives devices no more time to settle.
8. The default lifetime is as long as each phase needs, or else longer than that phase lasts. The last
   phase always gets what it needs.
9. A plain "Passed." never ends a report with a phase still settling or a warning about the lifetime, or
   a survey of a hall that starts in pieces.
10. A survey tries every single fault exactly once. It misses no single point of failure, and names
    none falsely.
11. Each row of a survey has the times and counts of an ordinary run of that trial, whatever other
    trials were run.

## Other rules that a user would notice
These are the ones that neither SPEC.md nor README.md gives.

### Devices
- All devices share one interval and one lifetime.
- Between paths of one length, the neighbor with the lower id wins.
- A device announces to a neighbor only after it has heard from it, so joining takes a round trip.
- A device doesn't detect a cut link or a dead neighbor. It keeps that route until it expires.
- A restarted device still announces its own clock while it waits. Devices whose only path is through it
  may fall back to another clock meanwhile. There's no wait at first power on.
- A device waits out an old rank however briefly it had it, unless it has heard from nobody since it
  booted, as at 0s. This wait and the one after a restart are the accepted price of rule 3.
- Devices compare announcements by the ranks that they carry. So while a reference's old and new ranks
  are both about, a device may briefly take another path to it, which counts as a switch.

### Changes and messages
- Changes at the same time apply in the order that they're written, and before any message that's due
  then. Of several ranks that a device is given at one time, only the last has any effect.
- Restarting a running device reboots it. Crashing one that's down, or cutting a cut link, does nothing.
- A message is lost if its link is cut when it's sent or when it arrives, or if its recipient is down
  when it arrives. So it can outlive its sender, or outlast a split.

### Times and verdicts
- By default the last phase lasts three lifetimes, or three times the lifetime that it needs if that's
  longer. That holds even if it does nothing.
- A phase that does nothing is judged only by what happens in it, from its first millisecond. So it can
  be settled after an unstable one.
- A layout is refused if any phase, however brief, needs more than the longest time that can be
  written, which is about 36,000 years.

### Surveys
- A survey checks later events and `end` as any run does, so a mistake in one is still bad input. After
  that they count for nothing, even if one would need too long a lifetime. An `end` alone doesn't bring
  the line "Events after 0s are left out."
- A survey is refused if the hall needs too long a lifetime, at power on or with any one fault, or if
  three steps are longer than the longest time that can be written. That holds even with no faults.
- A survey's `reference` and `stranded` come from the wiring, so an unstable row gives what devices
  should have chosen. Devices that were in another segment at power on are never stranded.
- A survey's `switched` counts devices in any segment. With too short a lifetime, that includes those
  that would have lost their reference without the fault.
- A survey's "Power on" line is the first phase of every trial, which lasts one step. It's run even if
  there are no faults.
