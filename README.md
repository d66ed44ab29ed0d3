# refclock

Rules by which networked audio devices agree on one reference clock, and a command that tries them
on a simulated network that loses, delays and repeats messages, splits apart and crashes devices.

    stet build -o tmp/refclock
    tmp/refclock examples/hall.layout
    tmp/refclock examples/hall.layout --seed 7 --trace
    tmp/refclock examples/hall.layout --survey

The report has a part for power on and one for each later time at which something happens:

    At 20s: crash master
      Settled after 2.519s.
      device     reference  via        links
      desk       desk       -              0
      right-amp  desk       desk           1
      stagebox   desk       right-amp      2
      left-amp   desk       stagebox       3
      monitors   desk       stagebox       3
      master     (down)     -              -

"Still settling" means that the next event or the end came too soon, and "NOT STABLE" that a device
was wrong after it had had time to settle. If the lifetime is shorter than a phase needs, devices
may be right only now and then. So they have to stay right for the lifetime that's needed, and until
they have, the report says "Right after" and not "Settled after".

A phase after power on does nothing if it restarts no device, and its changes together leave the running
devices, ranks, cut links, loss, repeat, delay and late as they were. It brings no more time to settle:
its time runs out when that of the phase before it does. "Settled after" and "Right after" still count
from its own start. Any other phase gets the usual two lifetimes, however harmless its changes, so a new
rank for a clock that nobody follows can still excuse a lapse that comes soon after it.

A phase that's cut short by the next event doesn't fail the run, but the last line counts those that
say "Still settling":

    Passed, but 3 of 5 phases were still settling. The run ended at 3m40s.

`--trace` adds every change of reference or path, and `--seed` picks other luck. The exit code is 0 if
the run ends settled and was never unstable, 1 if not, 2 for bad input, and 3 if the report couldn't
be written. A pass with a "but" still exits with 0.

## Layouts
A layout is a text file, or `-` for standard input. Lines come in any order, and `#` starts a comment.
A line ends at LF, CR LF or a lone CR, in any mix. Times are whole milliseconds, written as `250ms`,
`1.5s` or `2m`.

| Line | Meaning |
|-|-|
| `device desk id 21 rank 2` | A device. The lowest rank wins, and then the lowest id. |
| `link desk amp` | A two-way link. |
| `interval 100ms` | How often devices announce. This is the default. |
| `lifetime 2s` | How long an announcement lasts. By default, it's fitted to the layout. |
| `end 1m` | When the run ends. By default, three lifetimes after the last event, or longer if the lifetime may be too short. |
| `at 5s CHANGE` | One of the changes below. Without `at`, a change applies from the start. |

| Change | Meaning |
|-|-|
| `crash desk`, `restart desk` | The device goes down, or boots afresh. |
| `rank desk 7` | The device announces this rank from then on, without rebooting. It lasts through crashes and restarts, and a device that's down takes it and stays down. |
| `cut desk amp`, `mend desk amp` | One link fails, or works again. |
| `split desk amp`, `heal` | Cuts the named devices off from the rest, or mends every link. |
| `loss 5%`, `repeat 2%` | How many messages are lost, or arrive twice. None by default. |
| `delay 1ms 5ms` | The least and most time that a message takes. This is the default. |
| `late 1% 20s` | How many messages are held up, and for how long at most. None by default. |

A GPS clock that loses its satellites keeps running as a worse clock, and later recovers:

    at 5s rank gps 7
    at 20s rank gps 1

Each phase is judged by the ranks that devices have in it, and a rank that's given at 0s is as if the
`device` line gave it. Reports show no ranks, so a new rank alone isn't a switch. A device is right if
it has the right reference, neighbor and count of links, whichever of that reference's ranks it has heard.

## Surveys
`--survey` finds which one device or cable can stop the show. It takes the hall as it is at power on,
and leaves out later events and `end`. It crashes and restarts each running device, and cuts and mends
each link that can carry messages, each in a run of its own. For examples/hall.layout it prints:

    6 devices and 6 links, with seed 1.
    Devices announce every 100ms, and an announcement lasts 2.55s.
    Events after 0s are left out.
    Each trial has its fault at 7.65s, its repair at 15.3s and its end at 22.95s.
    Power on: settled after 359ms.

      fault                   reference  settled  switched  repaired  switched  stranded
      cut master desk         desk       2.469s          5  261ms            5  master
      crash master            desk       2.469s          5  259ms            5  -
      crash desk              stagebox   2.45s           4  2.758s           4  master
      crash stagebox          master     2.454s          1  2.662s           1  monitors
      cut stagebox monitors   master     2.454s          1  59ms             1  monitors
      crash left-amp          master     2.357s          0  2.643s           0  -
      crash right-amp         master     0s              0  2.556s           0  -
      crash monitors          master     0s              0  2.561s           0  -
      cut desk left-amp       master     2.362s          0  143ms            0  -
      cut desk right-amp      master     2.363s          0  57ms             0  -
      cut stagebox left-amp   master     2.357s          0  40ms             0  -
      cut stagebox right-amp  master     0s              0  0s               0  -

    Passed. Faults tried: 12. Single points of failure: 4.

| Column | Meaning |
|-|-|
| `reference` | A fault may break its segment into pieces. This is the best clock of the main piece, which has the most running devices, or among equals the best clock. It's `-` if nothing's left. |
| `settled`, `repaired` | How long devices took to settle after the fault and after its repair, or `NOT STABLE`. |
| `switched` | How many devices changed reference in that phase, even if they came back. A change of path doesn't count, nor does the device that's crashed or restarted. |
| `stranded` | The running devices in the other pieces. A fault that strands any is a single point of failure. |

Unstable rows come first, and then those with the most switched by the fault, and the most stranded.
A survey fails, and exits with 1, if any phase is unstable, power on included. Stranding alone fails
nothing. `--survey` can't be used with `--trace`.

If the running devices form more than one segment at power on, as with a forgotten link, a line after
"Power on" gives each segment's best clock, best first, and names five at most:

    The hall starts in 2 segments, with these references: gps, a.

A pass then begins "Passed, but the hall starts in 2 segments."

All trials use one lifetime. The advised one is the most that the hall needs at power on or with any one
fault, and it's used unless the layout sets its own. The fault, the repair and the end come a step
apart, which is three times the longer of the lifetime in use and the advised one.

**To replay a row,** take out the layout's later events, `end` and `lifetime`. Add the survey's lifetime,
the fault, its repair and the end, at the times that the survey gives, and use the same seed. This replays
the first row above. For a crash, the repair is `restart`.

    { grep -v '^at ' examples/hall.layout
      echo 'lifetime 2.55s'
      echo 'at 7.65s cut master desk'
      echo 'at 15.3s mend master desk'
      echo 'end 22.95s'
    } | tmp/refclock - --trace

## The rules
They're in src/device.stet and src/offers.stet.

- **Announcing.** At each interval, a device sends each neighbor its own clock, and the announcements
  that it holds, each with its count of links.
- **Choosing.** It follows the best that hasn't expired, by rank, then id, then links. It also keeps
  worse ones that last longer, so a fallback is ready.
- **Freshness.** Devices don't share a time of day. Each message carries the sender's timer and boot
  count, and a sender writes each deadline in terms of the recipient's timer, from the newest reading
  that it has. So a deadline can only move earlier as it's relayed, and a late message shows as late.
- **Restarting.** A restarted device stays on its own clock for one lifetime, until everything that
  it relayed before has expired.
- **Changing rank.** Announcements that were already sent keep the old rank, and expire as usual. So for
  one lifetime after its rank gets worse, a device follows only a clock that beats its old rank, or it
  might follow one of its own followers. It ignores announcements of its own clock.

## The default lifetime
A dead clock stays in control for up to one lifetime. The lifetime that a phase needs is cautious: it
allows for a one-in-a-million run of losses on every link of the longest path.

The default rides out a brief phase. Each phase counts for what it needs, or for its own length plus
what the next phase counts for, whichever is less. The last counts for all that it needs, and the
default is the most that any counts for. So a second of `loss 99%` takes the sample hall from 2.55s to
3.55s, though that second is still judged by the 11m34.55s that it needs.

Set a shorter lifetime to try a quicker failover. The report then warns of it, and advises the default.
A run or a survey that passes repeats the warning in its last line, after any other "but":

    Passed, but the lifetime may be too short. The run ended at 7.65s.
    Passed, but 1 of 4 phases was still settling, and the lifetime may be too short. The run ended at 6.2s.

**A short run can miss rare lapses,** so try a shorter lifetime with an `end` as long as the show. Without
its `at` lines, the sample hall with `lifetime 600ms` passes with each of the first 20 seeds, but with
`end 1h`, 19 of them fail.

## Limits
Anyone who puts these rules in real devices has to meet two limits, which the simulation takes as given:
- **Timers run at one rate.** They may disagree on the time, but drift stretches deadlines, by more the
  longer it is since a neighbor was heard. After an hour apart, 100ppm adds 360ms to an announcement.
- **Boot counts survive a crash.** A device that lost its count after an hour's running could be handed
  announcements that last an hour.

With a long enough lifetime, being right until a phase ends counts as settled, however briefly. So an
`end` less than one lifetime after the last event can miss a message that's still on its way.

## What's proved and what's tested
The proofs don't rule out a panic, or a run that never ends. Nor do they show that devices ever settle.
That, and the steps that join the proved parts, are under "Only tested" below.

**Proved of the devices,** for any number of them and any order of sending, delivery, loss, crashes,
restarts and changes of rank, given that all timers run at the same rate and boot counts survive a crash:
- A device follows another's clock only if it has heard, directly or through others, a message that the
  clock sent less than one lifetime ago. So no delay, repeat or relaying revives an expired announcement.
- A device follows a clock only at a rank that the clock has now, or gave up less than one lifetime ago.
- Devices never follow one another in a circle, even for a moment.
- A device picks the best of its own clock and the live announcements that it holds, by rank, then id,
  then links, then the lower neighbor. While it waits out an old rank, its own clock counts at that rank.
- A device keeps each live announcement of another's clock that it's given, unless it has something as
  good for as long. That doesn't cover its wait after a restart, or a message meant for an earlier boot.
- Once a device has heard from a neighbor, each message to that neighbor announces its own clock, at its
  present rank only. It relays every live announcement that it holds of other clocks, and makes none up.
- At the moment that a device's rank changes, it keeps its route to another's clock, unless its own is
  now better.

**Proved of the routes that a run is judged by,** for any wiring, ranks, cuts and crashes (src/segments.stet):
- Every running device in a segment has the same reference, which is a running device in that segment.
- No clock in the segment has a better rank, or the same rank and a lower id.
- Going from neighbor to neighbor reaches the reference over working links, in the number of links
  given. No path is shorter, and none as short starts at a lower neighbor.
- The wiring and ranks that they're worked out from start as the layout's, and each crash, restart, rank,
  cut, mend, split and heal changes them as it should.

**Proved of a run,** for any layout and seed (src/simulation.stet):
- A phase is only called settled or right if every device had just those routes, at the end of every
  millisecond from the time given until the phase ended. No switch or expiry in that time goes unseen.
  That doesn't show that they'd have stayed right in a longer run. Routes are compared by reference,
  neighbor and links.
- A phase is called "NOT STABLE" if any device was wrong at the end of any of its milliseconds after its
  time to settle ran out, even if that was before the phase began.
- Devices have the ranks that their phase is judged by, through crashes and restarts.
- If the lifetime is shorter than a phase needs, it's only called settled once devices have stayed
  right for the lifetime that it needs.
- The routes given for a phase, settled or not, are the devices' own choices in its last millisecond.
- The phases cover the whole run. It only passes if the last one is settled and none is unstable.
- A message that arrives is passed on for delivery, unless its link is cut or its recipient is down.

**Proved of the default lifetime,** for any layout, given its phases and what each needs (src/timing.stet):
- It's the most that any phase counts for, and it's chosen unless the layout sets its own.
- It's as long as each phase needs, or else longer than that phase lasts. The last phase always gets
  what it needs.

**Proved of the time to settle,** given the same, the lifetime, and which phases do nothing: for a phase
after power on that does nothing, it runs out just when it does for the phase before. Any other phase
gets twice the longer of the lifetime and what it needs. Telling which phases do nothing is only tested.

**Proved of a survey,** given the hall at power on and the hall with each fault (src/faults.stet and
src/survey.stet):
- It has just one trial for each running device and each link that can carry messages, and no others.
- A trial's fault counts as a single point of failure exactly when it parts two devices that were in one
  segment and are both still running.
- The stranded are just the running devices of the fault's segment that are cut off from the row's
  reference.
- It finds each segment's best clock at power on, once each and best first. So it finds more than one
  exactly when two running devices start in different segments.
- It passes exactly when power on, every fault and every repair were called settled.

**Proved of the report's last line** (src/report.stet):
- It begins "FAILED." exactly when the run or the survey didn't pass.
- A run's says a plain "Passed." exactly when it passed, no phase was still settling, and the lifetime is
  at least the advised one.
- A survey's does so exactly when it passed, the hall starts in one segment at most, and the lifetime is
  at least the advised one.

**Checked by the compiler:** reading a layout, timing it, running it and wording the report use no
clock, file or unseeded random number, so they depend only on the layout and the options. The same goes
for a survey.

**Only tested:**
- That devices do settle, and in time. The proofs say what "settled" means when a run says it, and not
  that it will. Runs are compared with a separate slow model, on every wiring of four devices and on
  random layouts with random trouble. The command also checks this in every run, and reports what it
  finds.
- That in a hall that has long been settled, with the lifetime that it needs, one change of rank that
  leaves the same clock best changes no device's reference. If two clocks get worse within a lifetime,
  a device can briefly switch.
- That a rank that's given at 0s runs as if the `device` line gave it.
- That the simulation gives devices the chosen lifetime and each message that's passed on for delivery,
  and changes a rank without a reboot.
- That each change is applied at its time and in its order, and that a phase isn't called "NOT STABLE"
  without cause.
- That devices announce at each interval, how often messages are lost, repeated and held up, and how
  long they take.
- That `--trace` lists every switch. It's compared with looking at each device in every millisecond.
- Reading layouts, which includes their line endings, and putting devices in order of id.
- Dividing a layout into phases, the lifetime that each needs, and the default end. Also which phases do
  nothing, and that times to settle are worked out from those. Verdicts are compared with the slow model
  on random layouts, and idle changes are added to unstable runs, which have to stay unstable.
- That a survey applies the fault that each row names, both to find who's stranded and in its trial, and
  then repairs it. Also its hall at power on, its advised lifetime, each row's main piece, times and
  counts, and the order of the rows. Surveys of random layouts are compared with the slow model, and
  each of their rows with a replay of it as a layout.
- The exit code and the rest of the report's text, including the warning, the line about segments, and
  what comes after "Passed, but".

A grid of 400 devices takes about 3 seconds to simulate, and one of 2,000 with 5% loss and a crash about
three minutes. Long paths cost the most: a chain of 300 with 5% loss takes about half a minute.

A survey takes one run for each fault. A venue of 57 devices on a ring of eight switches takes about 3
seconds, one ring of all 57 about 17, and a grid of 100 about a minute.
