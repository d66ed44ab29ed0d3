# refclock

The digital audio devices in a concert hall have to follow one clock, or the sound clicks and drifts.
refclock has rules by which they agree on that clock, and it tries those rules on a simulated network.
You describe your hall and what goes wrong in it, such as a crash, a cut cable or lost messages. The
report tells you which clock each device ends up following, and how long that takes.

These are the words that it uses:
- A **layout** is a text file that lists your devices, the links between them and what happens when.
- A **rank** is the number that you give a device for the quality of its clock. A lower rank is better,
  and between equal ranks, the device with the lower id wins.
- A **reference** is the clock that a device follows, which may be its own.
- A **segment** is a group of running devices that can reach one another. They have **settled** once
  they all follow the best clock among them, each by a shortest path.
- The **lifetime** is how long an announcement lasts. Devices keep announcing their clocks and relaying
  one another's, so they give up a dead clock within one lifetime.
- A **phase** is one stretch of a run. The first starts at power on, and another starts at each later
  time at which the layout changes something.

## Running a layout
The layout in examples/small.layout has three devices in a row, and the best one crashes after five
seconds:

    device gps  id 1 rank 1
    device desk id 2 rank 2
    device amp  id 3 rank 5
    link gps desk
    link desk amp
    at 5s crash gps

Build the program with the Stet compiler, and run it on that file:

    stet build -o tmp/refclock
    tmp/refclock examples/small.layout

It prints this report:

    3 devices and 2 links, with seed 1.
    Devices announce every 100ms, and an announcement lasts 330ms.

    At 0s: power on
      Settled after 155ms.
      device  reference  via   links
      gps     gps        -         0
      desk    gps        gps       1
      amp     gps        desk      2

    At 5s: crash gps
      Settled after 296ms.
      device  reference  via   links
      desk    desk       -         0
      amp     desk       desk      1
      gps     (down)     -         -

    Messages: 230 sent, 10 lost, 0 repeated, 0 late.
    Passed. The run ended at 5.99s.

Each phase ends with a table that gives every device's reference, the neighbor that it follows it
through, and how many links away it is. Here everyone follows the GPS clock at first, and the desk has
taken over 296ms after the crash.

Add `--trace` to list every switch, which is a change of reference or path. Add `--seed 7`, or any other
number, to try other luck with the messages. There's a larger hall to try in examples/hall.layout.

## Finding weak points with a survey
A survey finds which one device or cable can stop the show. It crashes and restarts each running device,
and cuts and mends each link that can carry messages. Each of those faults gets a run of its own, which
is called a trial. A survey takes the hall as it is at power on, and leaves out later changes and `end`.

    tmp/refclock examples/small.layout --survey

It prints a row for each fault:

    3 devices and 2 links, with seed 1.
    Devices announce every 100ms, and an announcement lasts 330ms.
    Events after 0s are left out.
    Each trial has its fault at 990ms, its repair at 1.98s and its end at 2.97s.
    Power on: settled after 155ms.

      fault         reference  settled  switched  repaired  switched  stranded
      cut gps desk  desk       308ms           2  174ms            2  gps
      crash gps     desk       308ms           2  177ms            2  -
      crash desk    gps        287ms           1  476ms            1  amp
      cut desk amp  gps        287ms           1  74ms             1  amp
      crash amp     gps        0s              0  374ms            0  -

    Passed. Faults tried: 5. Single points of failure: 3.

| Column | Meaning |
|-|-|
| `reference` | A fault may break its segment into pieces. This is the best clock of the main piece, which has the most running devices, or among equals the best clock. It's `-` if nothing's left. |
| `settled`, `repaired` | How long devices took to settle after the fault and after its repair, or `NOT STABLE`. |
| `switched` | How many devices changed reference in that phase, even if they came back. A change of path doesn't count, nor does the device that's crashed or restarted. |
| `stranded` | The running devices in the other pieces. A fault that strands any is a single point of failure. |

Unstable rows come first, and then those with the most switched by the fault, and the most stranded. A
survey fails if any phase is unstable, power on included. Stranding alone fails nothing.

## Writing a layout
Give the program a file, or `-` for standard input. Lines come in any order, and `#` starts a comment. A
line ends at LF, CR LF or a lone CR, in any mix. Times are whole milliseconds, written as `250ms`,
`1.5s` or `2m`.

| Line | Meaning |
|-|-|
| `device desk id 21 rank 2` | A device. The lowest rank wins, and then the lowest id. |
| `link desk amp` | A two-way link. |
| `interval 100ms` | How often devices announce. This is the default. |
| `lifetime 2s` | How long an announcement lasts. By default, it's fitted to the layout. |
| `end 1m` | When the run ends. By default, three lifetimes after the last change, or longer if the lifetime may be too short. |
| `at 5s CHANGE` | One of the changes below. Without `at`, a change applies from the start. |

| Change | Meaning |
|-|-|
| `crash desk`, `restart desk` | The device goes down, or boots afresh. |
| `rank desk 7` | The device announces this rank from then on, without rebooting. It lasts through crashes and restarts, and a device that's down takes it and stays down. |
| `cut desk amp`, `mend desk amp` | One link fails, or works again. |
| `split desk amp`, `heal` | Cuts the named devices off from the rest, or mends every link. |
| `loss 5%`, `repeat 2%` | How many messages are lost, or arrive twice. None by default. |
| `delay 1ms 5ms` | The least and most time that a message takes. This is the default. |
| `late 1% 20s` | How many messages are held up, and for how long at most. None by default. |

A GPS clock that loses its satellites keeps running as a worse clock, and later recovers:

    at 5s rank gps 7
    at 20s rank gps 1

Each phase is judged by the ranks that devices have in it, and a rank that's given at 0s is as if the
`device` line gave it. Reports show no ranks, so a new rank alone isn't a switch. A device is right if
it has the right reference, neighbor and count of links, whichever of that reference's ranks it has
heard.

## Reading a report
Each phase gets one of four verdicts.

| Verdict | Meaning |
|-|-|
| `Settled after` | Every device was right from then until the phase ended. |
| `Right after` | The same is true, but the lifetime is shorter than the phase needs, so devices may be right only now and then. They haven't yet stayed right for the lifetime that's needed. |
| `Still settling` | The next change or the end came before devices had had their time to settle. |
| `NOT STABLE` | A device was wrong after it had had time to settle. |

Devices get two lifetimes to settle, or twice the lifetime that the phase needs if that's longer.

A phase after power on **does nothing** if it restarts no device, and its changes together leave the
running devices, ranks, cut links, loss, repeat, delay and late as they were. It brings no more time to
settle: its time runs out when that of the phase before it does. "Settled after" and "Right after" still
count from its own start. Any other phase gets the full time, however harmless its changes are.

A run passes if it ends settled and was never unstable. A phase that's cut short by the next change
doesn't fail the run, but the last line counts those that say "Still settling":

    Passed, but 3 of 5 phases were still settling. The run ended at 3m40s.

The exit code is 0 for a pass, even one with a "but", and 1 for a failure. It's 2 for bad input, and 3
if the report couldn't be written.

## Choosing a lifetime
A dead clock stays in control for up to one lifetime, but too short a lifetime makes devices lose a live
one. The lifetime that a phase **needs** is cautious: it allows for a one-in-a-million run of losses on
every link of the longest path.

The default lifetime rides out a brief phase. Each phase counts for what it needs, or for its own length
plus what the next phase counts for, whichever is less. The last counts for all that it needs, whatever
`end` says, and the default is the most that any counts for. So a second of `loss 99%` takes
examples/hall.layout from 2.55s to 3.55s, though that second is still judged by the 11m34.55s that it
needs.

Set a shorter lifetime to try a quicker failover. The report then warns of it, and advises the default.
A run or a survey that passes repeats the warning in its last line, after any other "but":

    Passed, but the lifetime may be too short. The run ended at 7.65s.
    Passed, but 1 of 4 phases was still settling, and the lifetime may be too short. The run ended at 6.2s.

## More about surveys
`--survey` can't be used with `--trace`.

If the running devices form more than one segment at power on, as with a forgotten link, a line after
"Power on" gives each segment's best clock, best first, and names five at most:

    The hall starts in 2 segments, with these references: gps, a.

A pass then begins "Passed, but the hall starts in 2 segments."

All trials use one lifetime. The advised one is the most that the hall needs at power on or with any one
fault, and it's used unless the layout sets its own. The fault, the repair and the end come a step
apart, which is three times the longer of the lifetime in use and the advised one.

**To replay a row,** take out the layout's later changes, `end` and `lifetime`. Add the survey's
lifetime, the fault, its repair and the end, at the times that the survey gives, and use the same seed.
This replays the first row of the survey above. For a crash, the repair is `restart`.

    { grep -v '^at ' examples/small.layout
      echo 'lifetime 330ms'
      echo 'at 990ms cut gps desk'
      echo 'at 1.98s mend gps desk'
      echo 'end 2.97s'
    } | tmp/refclock - --trace

## The rules that devices follow
The rules are in src/device.stet and src/offers.stet.

- **Announcing.** At each interval, a device sends each neighbor its own clock, and the announcements
  that it holds, each with its count of links.
- **Choosing.** It follows the best that hasn't expired, by rank, then id, then links. It also keeps
  worse ones that last longer, so a fallback is ready.
- **Freshness.** Devices don't share a time of day. Each message carries the sender's timer and boot
  count, and a sender writes each deadline in terms of the recipient's timer, from the newest reading
  that it has. So a deadline can only move earlier as it's relayed, and a late message shows as late.
- **Restarting.** A restarted device stays on its own clock for one lifetime, until everything that it
  relayed before has expired.
- **Changing rank.** Announcements that were already sent keep the old rank, and expire as usual. So for
  one lifetime after its rank gets worse, a device follows only a clock that beats its old rank, or it
  might follow one of its own followers. It ignores announcements of its own clock.

## Limits
A report can mislead you in these ways. A lapse is a spell in which a settled device goes wrong.
- **A short run can miss rare lapses,** so try a shorter lifetime with an `end` as long as the show.
  Without its `at` lines, examples/hall.layout with `lifetime 600ms` passes with each of the first 20
  seeds, but with `end 1h`, 19 of them fail.
- **An early end can miss a message that's still on its way.** With a long enough lifetime, being right
  until a phase ends counts as settled, however briefly. So put `end` at least one lifetime after the
  last change.
- **A harmless change can excuse a lapse** that comes soon after it, since it brings a new time to
  settle. A new rank for a clock that nobody follows is one such change.
- **With too short a lifetime, a change that does nothing can, rarely, fail a run.** A lapse counts even
  if it's mended in its own millisecond. A phase looks at every device before the messages that are due
  at its start, so it may see such a lapse where a run without that phase wouldn't.
- **Trouble in the last phase sets the default lifetime for the whole run.** One last second of
  `loss 99%` takes examples/hall.layout to 11m34.55s, and its devices then never notice the faults that
  come before.
- **`loss 100%` isn't ridden out.** It makes each device a segment of its own, which adds nothing to the
  default lifetime. If it lasts that long, every device falls back to its own clock, and the run can
  still pass.

The devices' rules have these costs:
- **A device that keeps rebooting within a lifetime never relays,** so those behind it can't follow a
  clock on its other side. Those phases only count as still settling, and the run can still exit with 0.
- **A device can briefly take up a dead clock** whose announcement hasn't expired. It then changes
  reference twice, where once would do.

Anyone who puts these rules in real devices has to meet two limits, which the simulation takes as given:
- **Timers run at one rate.** They may disagree on the time, but drift stretches deadlines, by more the
  longer it is since a neighbor was heard. After an hour apart, 100ppm adds 360ms to an announcement.
- **Boot counts survive a crash.** A device that lost its count after an hour's running could be handed
  announcements that last an hour.

## Speed
A grid of 400 devices takes about 3 seconds to simulate, and one of 2,000 with 5% loss and a crash about
three minutes. Long paths cost the most: a chain of 300 with 5% loss takes about half a minute.

A survey takes one run for each fault. A venue of 57 devices on a ring of eight switches takes about 3
seconds, one ring of all 57 about 17, and a grid of 100 about a minute.

## What's proved and what's tested
In short, it's proved that devices never form a circle or revive an expired announcement, and that a
report never calls a wrong state settled. **That devices do settle, and in time, is only tested,** and
so are the steps that join the proved parts. No proof rules out a panic, or a run that never ends.

**The devices.** These proofs cover any number of devices, and any order of sending, delivery, loss,
crashes, restarts and changes of rank. They assume that timers run at one rate, and that boot counts
survive a crash.
- Devices never follow one another in a circle, even for a moment.
- A device follows another's clock only if it has heard, directly or through others, a message that the
  clock sent less than a lifetime ago. It does so only at a rank that the clock has had in that time.
- A device picks the best of its own clock and the live announcements that it holds. While it waits out
  an old rank, its own clock counts at that rank.
- At the moment that its rank changes, a device stays with another's clock, unless its own is now better.
- A device keeps each live announcement of another's clock, unless it has one as good for as long. That
  doesn't cover its wait after a restart, or a message that was meant for an earlier boot.
- Once a device has heard from a neighbor, each message to that neighbor has all of those announcements,
  and its own clock at its present rank only. It makes none up.

**A run.** These proofs cover any layout and seed.
- A run is judged against the right answer for its wiring, ranks, cuts and crashes. That's the best
  running clock of each segment, by a shortest path, and then by the lowest neighbor. Devices have those
  same ranks.
- A phase is only called settled or right if every device was right at the end of each millisecond from
  the time given until the phase ended. That says nothing of a longer run. If the lifetime is shorter
  than the phase needs, it's only called settled once they've been right for as long as it needs.
- A phase is "NOT STABLE" if a device was wrong at the end of any of its milliseconds after the time to
  settle.
- Each table has the devices' own last choices, and the phases cover the whole run. A message that
  arrives is passed on for delivery, unless its link is cut or its recipient is down.
- A run only passes if its last phase is settled and none is unstable.

**The timing.** Given the phases, what each needs and which do nothing, it's proved that the lifetime in
use, the default lifetime and each time to settle are as described above. The default is as long as each
phase needs, or else longer than that phase lasts, and the last phase always gets what it needs.

**A survey.** These proofs take as given the hall at power on, and the hall with each fault.
- It tries each single fault once, and lists each segment's best clock once, best first.
- A fault is a single point of failure exactly when it parts two devices of one segment that are both
  still running. The stranded are just the running devices of that segment that are cut off from the
  row's reference.
- It passes exactly when power on, every fault and every repair were called settled.

**The last line.** It's proved to begin "FAILED." exactly when a run or a survey didn't pass. A pass gets
a "but" exactly when the lifetime is below the advised one, a run had a phase still settling, or a
survey's hall starts in pieces. The compiler also checks that reports use no clock, file or unseeded
random number, so they depend only on the layout and the options.

**Only tested.** Runs are compared with a separate slow model on every wiring of four devices, and runs
and surveys on random layouts too. Each row of a random survey is compared with its replay. Tests alone
show these things:
- Devices settle in time, which the command also checks in every run. No phase is called "NOT STABLE"
  without cause.
- In a hall that has long been settled, with the lifetime that it needs, one change of rank that leaves
  the same clock best changes no device's reference. A rank that's given at 0s runs as if the `device`
  line gave it.
- A layout is read correctly and divided into phases, with the right needs, phases that do nothing, and
  default end.
- The simulation applies each change at its time and in its order, and changes a rank without a reboot.
  It gives devices their lifetime and messages, and announces, loses, repeats and delays as it's asked
  to.
- A survey starts from the right hall, and applies and repairs the fault that each row names. Its
  advised lifetime, main pieces, times, counts and order of rows are right.
- `--trace` lists every switch, and the exit code and the rest of the report's text are right.
