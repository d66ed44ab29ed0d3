# Reviews

## 2027-01-06, after `rank` was added
No bug found.

### Tried
All on the built program. The random runs were compared with a model written for this review.
- 5,000 layouts of up to 12 devices, with changes of rank among crashes, restarts, splits, loss and late
  messages, from 1ms to 30s apart. Each passed, and each phase's verdict and order of rows fitted the
  model. No trace had a circle, or a device that took up a clock a lifetime after it had crashed.
- 4,000 settled halls of up to 20 devices, each with one change of rank that left the same clock best.
  No device changed reference.
- 600 surveys with ranks at 0s. Their faults, references and stranded devices were right. Each survey
  and trace was the same as with that rank on the `device` line, apart from the heading.
- 45 odd layouts, each also as a survey: extreme ranks, ids, times and percentages, wrong forms of `rank`,
  devices named `rank` and `at`, other scripts, CR LF, a layout given twice, and a change at `end`.
  Also a file cut short, a link, a pipe, a report as input, and a full disk for output. Nothing panicked.
- Long runs: three hours of a venue of 57 with a change of rank each minute took 7s, 20,000 changes in
  the sample hall 0.3s, and a chain of 300 with 5% loss and a change of rank 27s.

### For the owner to decide
These follow from rules in NOTES.md, so they aren't bugs, but each could hurt a user. "The sample hall"
is examples/hall.layout without its `at` lines.

1. **Two clocks that get worse together can move a device to the worse one.** Two GPS clocks that lose
   the same satellites would do this. Give `a`, `b` and `c` the ids 1, 2 and 3 and the ranks 1, 2 and 9,
   link `c` to both, and add `at 5s rank a 7` and `at 5s rank b 8`. Though `a` is always best, with
   `--seed 2 --trace`, `c` follows `b` from 5.235s to 5.297s. It does so with 9 of the first 20 seeds.
   Should "changes no device's reference" cover several changes?
2. **A rank that's held for a moment costs a whole lifetime.** In the sample hall, add
   `at 20s rank desk 0` and `at 20.001s rank desk 2`. Nobody hears of rank 0, yet the desk stays on its
   own clock until 22.551s, while four devices go on following the master through it. Is this wait an
   accepted price of "never a circle", as the one after a restart is?
3. **A new rank for the reference can briefly change a path.** In the sample hall, with
   `at 20s rank master 0`, the stagebox moves to the right amp for 67ms. So the phase says "Settled
   after 240ms", though the right routes never changed. Does such a detour matter?
4. **Too short a lifetime can pass a run of the default length.** The sample hall with `lifetime 600ms`
   gets the warning, but says "Passed." with each of the first 20 seeds. With `end 1h`, 19 of them fail.
   Is the warning enough for a technician who's trying for a quicker failover?

### What's called proved
In a scratch copy, the claims around each of these slips were still proved. README.md should call those
steps only tested.
- A survey's crash crashes nothing, so no device is ever a single point of failure.
- Devices are given the default lifetime, though the layout sets its own.
- A message that the run counts as delivered never reaches one device's rules.

## 2027-01-06, a second look
No bug found. This review looked where the first didn't: at timing, verdicts, replays, options and size.

### Tried
All on the built program.
- 20,000 layouts of up to 7 devices on harsh networks that change during the run: intervals from 1ms to
  an hour, delays from none to 50 intervals, and loss, repeats and lateness up to 100%. Some set a
  lifetime or an early `end`. Each table, verdict, settling time and exit code fitted a model that read
  the trace. Lifetimes, warnings and ends fitted too, though the model took its formula for a phase's
  need from the code. None was unstable with the advised lifetime. Leaving out `--trace` and shuffling
  the lines that aren't changes left the rest of the report the same.
- 1,500 surveys on such networks, some with a crash, restart or split at 0s, or a short lifetime. All
  9,066 rows had the times and counts of a replay made from the printed times.
- 4,000 single changes of rank on such networks, which left the same clock best, and 6,000 one-second
  bursts of 99% loss, delay or lateness in chains. No device changed reference.
- About 90 odd times, percentages, names, encodings and command lines. Nothing panicked. Over ten hours,
  the shares of lost, repeated and late messages were those asked for.
- Size, four runs at a time: a star of 20,000 took 0.5s, a full mesh of 200 took 3s, and a week of the
  sample hall 22s. Surveys of venues of 201 and 393 devices took 26s and 94s.

### For the owner to decide
These follow from the tickets or NOTES.md, so they aren't bugs. The worst come first. The seed is 1 unless
it's given, and the numbers go on from the first review's.

5. **A change that does nothing can turn a failure into a plain pass.** The sample hall with
   `lifetime 500ms` and `end 20s` says "FAILED.", since the monitors lose the master at 10.761s. Add
   `at 8s rank master 1` or `at 8s heal`, and devices do just the same, but it says "Settled after
   2.862s" and "Passed.", and exits with 0. Both runs warn of the lifetime. The ticket's cases give such
   a change a phase of its own. Should it also bring a new time to settle?
6. **A survey doesn't warn of a hall that's already in pieces.** Link three devices of rank 5 in a ring,
   and add a `gps` of rank 1 but forget its link. Nobody ever follows it, yet the survey ends "Passed.
   Faults tried: 7. Single points of failure: 0." Should the "Power on" line count the segments?
7. **A device that keeps rebooting cuts off the master, and the run exits with 0.** In the sample hall,
   restart the desk every 2s from 10s to 610s. Its wait never ends, so for ten minutes no other device
   follows the master. The last line is "Passed, but 300 of 302 phases were still settling." Should
   being wrong for that long fail a run?
8. **Devices can switch to a clock that's already dead.** In the sample hall with `at 10s crash desk`,
   four devices move from the master to the dead desk at about 12.41s, and to the stagebox 84ms later.
   The desk's last announcement hasn't expired, but each changes reference twice where once would do. Some
   device does so with each of the first 20 seeds. Is that an accepted price of keeping a fallback?
9. **Trouble at the end of a layout hides the faults before it.** Add `at 50s loss 99%` and `end 51s` to
   examples/hall.layout. That one second takes the lifetime to 11m34.55s, so devices never notice the
   cut, the crash or the split. It says "Passed, but 3 of 6 phases were still settling." Should the
   report name the phase that set the lifetime?
10. **A burst of 99% loss is ridden out, but one of 100% isn't.** In the sample hall, `at 5s loss 99%` and
    `at 8s loss 5%` give a lifetime of 5.55s, and nobody switches. With 100%, it stays at 2.55s, and every
    device falls back to its own clock. Both say "Passed." Should the default ride out a blackout too?
11. **An early `end` can call a phase settled just before it goes wrong,** as README.md warns. Link `a`
    and `b`, with the ids and ranks 1 and 2, and add `delay 1s 1s`, `lifetime 5s` and `at 1.5s crash a`.
    With `end 2s`, the crash is "Settled after 0s". Without it, `b` follows the dead `a` from 2.07s to
    5.47s. Should the report itself warn of so early an end?
12. **A switch that lasts no time can fail a run.** The sample hall with `lifetime 500ms`, `end 20s` and
    `--seed 79` is "NOT STABLE" only because the monitors leave the master at 14.092s, and are back at
    14.092s. Should a lapse that's mended in the same millisecond count?

## Since decided
The owner has ruled on gaps 4, 5 and 6, and the program no longer behaves as they describe. README.md has
the rules.
