# Reviews

## 2027-01-06, after `rank` was added
No bug found.

### Tried
All on the built program. The random runs were compared with a model written for this review.
- 5,000 layouts of up to 12 devices, with changes of rank among crashes, restarts, splits, loss and late
  messages, from 1ms to 30s apart. Each passed, and each phase's verdict and order of rows fitted the
  model. No trace had a circle, or a device that took up a clock a lifetime after it had crashed.
- 4,000 settled halls of up to 20 devices, each with one change of rank that left the same clock best.
  No device changed reference.
- 600 surveys with ranks at 0s. Their faults, references and stranded devices were right. Each survey
  and trace was the same as with that rank on the `device` line, apart from the heading.
- 45 odd layouts, each also as a survey: extreme ranks, ids, times and percentages, wrong forms of `rank`,
  devices named `rank` and `at`, other scripts, CR LF, a layout given twice, and a change at `end`.
  Also a file cut short, a link, a pipe, a report as input, and a full disk for output. Nothing panicked.
- Long runs: three hours of a venue of 57 with a change of rank each minute took 7s, 20,000 changes in
  the sample hall 0.3s, and a chain of 300 with 5% loss and a change of rank 27s.

### For the owner to decide
These follow from rules in NOTES.md, so they aren't bugs, but each could hurt a user. "The sample hall"
is examples/hall.layout without its `at` lines.

1. **Two clocks that get worse together can move a device to the worse one.** Two GPS clocks that lose
   the same satellites would do this. Give `a`, `b` and `c` the ids 1, 2 and 3 and the ranks 1, 2 and 9,
   link `c` to both, and add `at 5s rank a 7` and `at 5s rank b 8`. Though `a` is always best, with
   `--seed 2 --trace`, `c` follows `b` from 5.235s to 5.297s. It does so with 9 of the first 20 seeds.
   Should "changes no device's reference" cover several changes?
2. **A rank that's held for a moment costs a whole lifetime.** In the sample hall, add
   `at 20s rank desk 0` and `at 20.001s rank desk 2`. Nobody hears of rank 0, yet the desk stays on its
   own clock until 22.551s, while four devices go on following the master through it. Is this wait an
   accepted price of "never a circle", as the one after a restart is?
3. **A new rank for the reference can briefly change a path.** In the sample hall, with
   `at 20s rank master 0`, the stagebox moves to the right amp for 67ms. So the phase says "Settled
   after 240ms", though the right routes never changed. Does such a detour matter?
4. **Too short a lifetime can pass a run of the default length.** The sample hall with `lifetime 600ms`
   gets the warning, but says "Passed." with each of the first 20 seeds. With `end 1h`, 19 of them fail.
   Is the warning enough for a technician who's trying for a quicker failover?

### What's called proved
In a scratch copy, the claims around each of these slips were still proved. README.md should call those
steps only tested.
- A survey's crash crashes nothing, so no device is ever a single point of failure.
- Devices are given the default lifetime, though the layout sets its own.
- A message that the run counts as delivered never reaches one device's rules.
