# Sensor Timestamp Restorer
This is a library for C that gives buffered sensor samples trustworthy times. It's for comparing loggers
that each have their own drifting clock, and that send their samples in batches over a network.

Your program, the *collector*, keeps the network. It pushes each batch to the library, with the logger's
counter and the time that the batch arrived. The library fits each logger's clock to the least delayed
arrivals, and follows it through wraps of the counter, drift and restarts. It holds each batch briefly, and
then releases it with times on the collector's clock, a quality mark and any gap before it.

## Build it and try it
These commands build the library and a sample collector, and run that. They need Stet and a C compiler.

    stet release restorer.stet --lib c -o dist/c
    cc -O2 -iquote dist/c hosts/c/collector.c dist/c/librestorer.a -pthread -o dist/collector
    dist/collector

The sample simulates five drifting loggers that feel the same knock at 75 s. One has restarted, one is on a
link that takes 40 ms, one is behind a stalled link, and one can't send for its first five minutes. The
output ends like this:

    mirror cell: knock at 75.000 s (locked), which arrived at 75.0 s
    chiller: knock at 75.000 s (locked), which arrived at 75.0 s
    wind screen: knock at 75.000 s (locked), which arrived at 75.1 s
    dome drive: knock at 75.000 s (locked), which arrived at 78.0 s
    pier: run 1 begins
    pier: knock at 217.400 s (adjusted), which arrived at 307.5 s
    pier: knock revised to 75.000 s (extended)

The first four agree, however late their batches came. The pier's first time is wrong, as its mark warns,
and the library puts it right later.

## The words that this page uses
- A **run** is a series of one logger's samples that share a clock. A restart ends it, and so does a long
  loss of samples. A **boot** is all that a logger does between two restarts.
- A batch is **prompt** if it arrives within 2 ms (`jitter_ns`) of when the logger's fitted clock expects it.
- A **backlog** is the batches that a logger kept while its link was down. It has **drained** when the
  logger has caught up, and is sending **live** batches as it samples them.
- A batch **follows on** if its counter begins just where the last batch's ended.
- A batch that doesn't plainly continue its run is **in doubt**. It waits for a **verdict**, in which the
  library uses the batches after it to decide whether it joins the run, begins a new one, or is **handed
  back** without times. The verdict comes within 9 s.

The times on this page are those of the default settings. In the API, a logger is called a device.

## Calling it
Start from [hosts/c/collector.c](hosts/c/collector.c). The header, dist/c/restorer.h, describes every type
and setting.

| Call | When |
|-|-|
| `restorer_Restorer_new` | Once, with `restorer_default_settings()` or your own |
| `restorer_Restorer_add_device` | For each logger, with its counter's width, its rates and its channels |
| `restorer_Restorer_set_link_delay` | Whenever you've measured a logger's link. See [A link's delay](#a-links-delay) |
| `restorer_Restorer_push` | For each batch, with the counter at its first sample. The values are copied |
| `restorer_Restorer_release` | A few times a second. Batches pile up until you call it |
| `restorer_Restorer_flush`, `restorer_Restorer_remove_device` | To get what's still held or owed, for all devices or for one |
| `restorer_drop_EventList`, `restorer_drop_Restorer` | To free each list of events, and the restorer |

Times are nanoseconds on a clock of yours that's never stepped, such as `CLOCK_MONOTONIC` or a slewed
`CLOCK_TAI`. Bad input gives a problem, which `restorer_explain` puts in words. Running out of memory
aborts. Use a restorer from one thread at a time.

`release` returns a list of events, which are in order for each device.

| Event | Meaning |
|-|-|
| `new_run` | A device's first samples follow, or its first since a restart or a long loss |
| `samples` | A batch, with a time for each sample and one of the marks below |
| `gap` | This many samples are missing between these two times |
| `unplaced` | A batch that's handed back without times, such as a repeat, or one that came too late |
| `revision` | What became of a batch that wasn't `locked`, often with better times. See [Revisions](#revisions) |

The mark says how far a batch's times can be trusted.

| Mark | Meaning |
|-|-|
| `locked` | The clock has settled, and a batch from within 15 s arrived promptly. Compare loggers by these |
| `holdover` | The clock was carried through congestion or an outage, so it may have drifted. Or it was carried across what may have been a restart or a lost wrap, or other batches contradicted it, or the logger may have paused, and it may be far out |
| `settling` | The clock is new, and the times may be late by the network's delay |
| `adjusted` | The times were stretched or squeezed to reach a better fit, or a new link delay. Keep them out of a spectrum |

A batch is held for 1 s (`hold_ns`), or for up to 10 s (`max_hold_ns`) while a clock settles or a restart is
in doubt. **Raise `max_hold_ns` for a logger that sends seldom,** in long batches or in bursts.

## What it does when things go wrong
Each of these holds within the [limits](#limits) below.

**A batch that's overtaken by less than `hold_ns` gets its place.** That holds inside any backlog that's
shorter than half a wrap, a run's first included, if the logger hasn't restarted.

**A batch that's over 250 ms late** (`shortest_restart_ns`) is `locked` only if, by its release, one with
later samples has come no more than that late. Otherwise it's `holdover`, as the start of a slow backlog is.

**A restart whose backlog drains within 7 s begins a new run,** however fast it drains, and even if it
begins with the old boot's batches. The two main exceptions are a counter that follows on exactly, and one
that lands within about a second of where it would have been.

**A logger that only reconnects keeps its run,** if its backlog and any queue in the network behind it have
both cleared within 7 s.

If a backlog is still draining at the verdict, and the counter could have restarted, the library guesses.
**It's a reconnection if the counter is within 10 s of where it stopped and the backlog has already gained
over 10 s, and otherwise a restart.** Those times are all set by `max_hold_ns`. When a run is kept on a
guess, its times are `holdover` until a prompt batch bears the guess out.

**A lone batch that could belong to either run is handed back,** if it can't go back to its own place.
So one that's delayed past a restart doesn't open the next run, and a lone repeat doesn't begin one. A batch
is lone if no other has carried on from it by its verdict.

**A long loss ends the run,** even if the logger only lost its link. A new run begins with its own clock,
and no gap is reported. A loss is long if it lasts over `longest_congestion_ns`, and the logger's
`max_drift_ppm` over it comes to more than a hundredth of a wrap. What counts is the samples lost, so a
backlog that makes up for a long silence keeps its run. So does a counter that follows on exactly.

At 100 ppm, a loss is long if it's over 6553.6 s for a 16-bit counter of 1000 samples a second, or 2048 s at
3200 a second. For a 32-bit counter of microseconds it's about five days.

## A link's delay
Arrivals can't show a link's least delay, so it stays in that logger's times until you set it:

    restorer_NothingOrProblem set = restorer_Restorer_set_link_delay(restorer, device, 40000000);
    if (set.kind == restorer_NothingOrProblem_failed) give_up(set.failed);

Give the least time, in nanoseconds, from a batch's last sample to its arrival. The device's samples,
gaps and revisions are then that much earlier. Arrivals are reported as you pushed them, and holds count
from those. A delay may be from 0 to 60 s, and any other is refused with `bad_delay`. It's 0 each time
that a device is added, and lasts through restarts and flushes.

**You can set it at any time.** It replaces the last one, for every batch that's released afterward,
including those already held. The run goes on, and the same batches get times at the same releases. But
a run's times have to increase, so it's best set before the first batch:
- **Lowering it** stretches the next batch by the difference.
- **Raising it** squeezes as much of the run as the difference, down to a nanosecond for each sample.
  Going from 0 to 40 ms squeezes one batch of 100 ms, and from 0 to 60 s a minute of them.
- Those batches are `adjusted`, unless the change is within `jitter_ns` and 1% of a batch. If a gap comes
  first, the time across it takes as much of the change as it can.
- **Revisions follow the `locked` times as they were released.** So a delay that's set while an opening
  backlog drains puts all of it right, and one that's set after the next `locked` batch doesn't move it.
  A change between two `locked` batches counts as their disagreeing. So what it squeezed or stretched is
  `stepped`, or if the change is small enough, it's spread over the stretch.

## Revisions
Set `revise_within_ns`, and each batch that's given times but isn't `locked` is later followed by one
`revision`. It has the device, the run, the batch's id and an outcome, but no values, so keep what you
want to put right. The other events are the same as with the default of 0, which turns revisions off.

A *stretch* is all of a run's batches between two `locked` ones, or before the first, or after the last.

| Outcome | When | `times` |
|-|-|-|
| `bridged` | The stretch has `locked` batches on both sides | Evenly spaced between the nearest `locked` samples, gaps included |
| `extended` | It opens the run | Dated back from the first `locked` sample, at the clock's latest settled rate |
| `guessed` | Either of those, but a gap cuts the batch off from each `locked` side | As above, but a wrap may be miscounted |
| `stepped` | The stretch's two sides disagree, as after a pause | None |
| `run_ended` | The run ended with no `locked` batch after it | None |
| `expired` | The batch waited `revise_within_ns` with no `locked` batch after it | None |

`stepped`, `run_ended` and `expired` leave a batch with the times and the mark that it had. `stepped` means
that the time between the sides is off its nominal length by more than `max_drift_ppm` allows, plus the
lesser of twice `jitter_ns` and 1%. For an hour at 100 ppm that's 364 ms.

`times` has the batch's first and last samples, and the rest lie evenly between. A batch that would end
after its arrival, less the link's delay, is moved back to end there, and those before it move as far as
order needs. That delay is the one that the stretch's `locked` sides had, or the lesser of the two.

A stretch is revised `window_ns` (120 s) after the next `locked` batch is released, so that the clock has
had time to find its rate. That comes sooner if one of its batches has waited `revise_within_ns`, or the
run ends. So allow for your longest drain and that window, and for the ten minutes that a clock takes to
be fitted afresh after a pause. A device's revisions come in order, and before its next `new_run`.

## Limits
Arrivals can't show everything. The figures here come from simulation, where a *draw* is one random trial.
"16 bits" and "32 bits" are the width of the logger's counter.

### Limits that can give wrong `locked` times
These come with restarts.
- **A restart inside a run's first backlog can be missed,** which merges the two boots. The first was
  `locked` 33 s late on 32 bits, and good batches were handed back. On 16 bits, half were missed.
- **A restart whose backlog is also shuffled can go wrong.** If only the new boot's batches were shuffled,
  it was missed, or had batches misplaced or handed back, in 4 to 11% of draws. In up to 0.5%, wrong times were
  `locked`. It's far worse if both boots' batches are shuffled together. Such stalls were drained at 1 ms a
  batch, 1402 times for each jitter. With 10 ms of jitter, half had batches misplaced or handed back. With
  300 ms all did, and 5% had wrong `locked` times.
- **An old boot's batch may be taken for the new run's, if its counter fits.** Its wrong times may be
  `locked`. It has to arrive within about 0.4 s of when the new counter gets there, or else go just before
  the new run's first batch, by joining up with it or by being overtaken by less than `hold_ns`.
- **A restart that lands a counter within about a second of where it would have been looks like a gap.**
  That's one or two restarts in a hundred for a counter that wraps every minute. The margin grows with the
  drift, by 0.7 s for each hour of silence at 100 ppm, until the loss is long. Keeping the run is then a
  guess. If the counter lands as close as drift could have brought it, `locked` times can be out by up to that much.

These come with pauses, queues and slow links.
- **A pause inside a run's first backlog** leaves the batches before it `locked` late by all of it.
- **A pause looks like a backlog,** and so does a restart whose counter follows on exactly from the last batch.
  The times are early until the clock is fitted afresh, ten minutes later, and are `holdover`. But a pause of
  up to 250 ms looks like a queue, and its first 15 s may be `locked`. A pause of whole wraps looks like a
  loss. If batches are shuffled, any one that follows on may be misplaced. Times are `locked` and right
  within twelve minutes of a pause's end, if the logger sends at least every 15 s and each burst ends on time.
- **A queue that stands for over 7 s after a reconnection can start a false run,** which can be `locked` late
  by the whole queue. It can give the same arrivals as a restart, and the counter then decides. After a loss
  of up to 5 s, with a backlog that ends in a 1 to 3 s queue that stands for 20 s, 6% of reconnections did
  that on 16 bits at 1000 Hz, and 17% at 3200 Hz.
- **A backlog that barely gains** looks like drift. One that gains 0.3% or more on the sampling pace
  leaves `locked` times within 5 ms, and at 0.05% they may be 15 ms late. One that's slower still is
  taken for the link's least delay after `longest_congestion_ns`, and is then `locked` that late. A
  small standing queue passes for drift sooner: one of 50 ms is `locked` that late after four minutes.
- **The least delay of each link** stays in that device's times, unless you set it. Two loggers agree only
  as well as what's left of their least delays does. Above that floor, simulated times are within 1 ms when
  delays average 1 ms.
- **A link that gets slower, with its delay set to match,** has the change taken out twice. From 2 to 40 ms,
  times were 38 ms early for three minutes, and the first 13 s were `locked`.

These come with slow crystals.
- **A long `window_ns`** locks a slow crystal before its rate is known. One that's 90 ppm slow was 10 ms
  early with 3600 s, and 243 ms with 86,400 s.
- **A clock that's several percent slow** isn't followed if it's close to `max_drift_ppm`. At 4.8% with 5%
  allowed, a few times were `locked` 8 ms early. At 9.5% with 10%, none was, and they were 606 ms early.

These need a counter that wraps quickly. The first three weren't seen with 32 bits of microseconds.
- **A batch that's delayed by whole wraps** can take the place of the live batch with the same counter.
  It's marked `adjusted`, unless it looks prompt, and is then `locked`.
- **Shuffling or repeats can upset a backlog that's longer than half a wrap.** One such batch is usually
  handed back, and harms the others about once in a hundred times. With 3% of them, half of such backlogs
  had wrong times or good batches handed back, and 2% had wrong `locked` times.
- **Old data that's sent beside live data can be misplaced, if it's a wrap or more late.** On 16 bits, after
  outages of up to seven minutes, a fifth of uploads had old samples placed whole wraps late, and a seventh
  had live batches handed back. Wrong times were `locked` in 1 or 2% of uploads that kept up with the
  sampling pace, and in 20% of those at half of it.
- **Repeats on a counter that wraps in seconds** can be `locked` whole wraps early.
- **Arrivals can't show which loss took a whole wrap.** A backlog may be many wraps long and have losses inside
  it. It keeps its times if it drains within 7 s and those losses add up to less than a wrap, with a second to
  spare for each. Otherwise parts of it may be whole wraps out, and aren't `locked`. The exception is a part
  whose counter follows on exactly from an earlier part's, whole wraps later. That's believed.

### Missed restarts and false runs
After a missed restart, no prompt batch bears the guess out. The times are then out by seconds or minutes,
for ten to twenty minutes until the clock is fitted afresh, and there may be a false gap or good batches
handed back.
- **A logger that sends seldom, in long batches or in bursts, needs a longer `max_hold_ns`.** At the default
  its restarts can be missed, and its reconnections can begin a false run or lose a wrap. 30 s put right the
  cases that were tried, with batches of 5000 or 30,000 samples at 1000 Hz, and with a restart between bursts.
- **The verdict needs to have seen a second of live batches,** and comes 9 s after a backlog's first. So a
  logger that sends less than once a second, or in bursts, or whose link fails again just then, may have to
  drain in less than 7 s, or need a longer `max_hold_ns`.
- **A restart in a stall, whose first batches are lost,** is missed if the first that arrives is within about
  a second of where the old counter stopped.
- **Some restarts are missed after a silence that's just short of a long loss.** At 100 ppm that was 5% on 16
  bits at 1000 Hz, 7% at 3200 Hz, and 4% on 32 bits of microseconds.
- **Arrivals can't show whether a slow backlog will make up for a long silence.** If it's still draining after
  9 s, the loss is a guess. After twelve hours off and such a backlog, 21% of restarts kept their run on 16
  bits at 1000 Hz and 12% at 3200 Hz, with `holdover` times that were hours early. At 3200 Hz, just past the
  limit for a long loss, over 80% did. And a backlog that did make up for twelve hours got a new run, with
  wrong times that weren't `locked`, in 13% of draws at 1000 Hz and 59% at 3200 Hz.
- **The guess between a restart and a reconnection can be wrong.** The table says how often, with the counter
  anywhere and backlogs that took 9 to 40 s to drain. A counter that wraps within 20 s is always within 10 s
  of where it stopped, so for it the first row is 94%.

| | 16 bits at 1000 Hz | 32 bits of microseconds |
|-|-|-|
| A restart was missed, when the backlog came at over twice the sampling pace | 32% | 0.5% |
| A restart was missed, when it came more slowly | 2% | under 0.1% |
| A reconnection, most with a loss or a resend, started a new run | 20% | 2% or less |

### Lone batches and repeats
- **A lone batch that comes long after a logger's last may begin a run, on any counter,** even if it's a
  repeat. Long is over `longest_congestion_ns`. So may one from a logger that has never sent two batches
  within 9 s, or one with counter 0 where none of the run's batches would have begun.
- **A run's own first batch can begin another run,** if it comes after the logger's last, well within ten
  minutes. One that came two minutes after did.
- **Two repeats that come together before a silence can begin a run,** if the counter has just wrapped. Their
  samples then come out twice.
- **A boot's real first batch may be handed back,** if nothing follows it for 9 s.

### Backlogs and gaps
- **A backlog that takes longer than `max_hold_ns` to drain** gets wrong times, marked `settling` or
  `adjusted`, if it opens a run. If your loggers buffer for minutes, turn on revisions or raise that setting.
  If such a backlog is sent twice, its samples may come out twice, in two runs.
- **A run's first backlog is weaker in other ways.** If it has a restart and its arrival times are all equal,
  the new boot's part is handed back. A loss of over ten minutes inside it splits the run, and the part
  before is `settling` and late by the loss. If it's shuffled and also has losses or repeats, one or two in
  a thousand lose batches or begin a false run. That's rarer in other backlogs.
- **A slow backlog that's longer than a wrap may keep its run and be whole wraps out.** Of the reconnections in
  the table above, 2% were on 16 bits at 1000 Hz, and 7% at 3200 Hz.
- **The gap after a very long outage may be whole wraps out, if the counter follows on exactly.** That's once
  the clock may have drifted by half a wrap, which takes 14 hours on 16 bits at 3200 Hz.
- **A flush during a backlog** guesses at once, so it may hand back good batches or be a wrap out.

### Links and loggers
- **A noisy link with long batches** can leave times worse than arrivals. With batches of 10 s and delays of
  30 ms, nothing was `locked`, and times were up to 117 ms early.
- **Bursts with losses** are seldom `locked` on 16 bits, though their `holdover` times were right.
- **A counter of microseconds is rounded to whole samples.** A break that isn't a whole number of them leaves
  `holdover` times out by the rest. Reading the counter late gives false gaps, and batches are handed back.
- **A sensor with its own oscillator,** apart from the counter's, isn't supported, and nothing says so at run
  time. At 1% fast, every second batch was handed back.

### Revised times
The table has the worst error in a backlog that drained at ten times the sampling pace, first in the middle
draw and then in the worst of 300. Each crystal was steady, and up to 50 ppm out.

| The backlog, and the link's average delay | 5 min, 1 ms | 1 hour, 1 ms | 5 min, 10 ms | 1 hour, 10 ms |
|-|-|-|-|-|
| `bridged` | 0.01 ms, 0.1 ms | 0.1 ms, 1.2 ms | 0.1 ms, 2 ms | 0.6 ms, 4 ms |
| `extended` | 0.3 ms, 2.5 ms | 0.4 ms, 2 ms | 1.3 ms, 3 ms | 1.7 ms, 12 ms |
| `extended`, by a flush 10 s after it drained | 1.3 ms, 17 ms | 13 ms, 220 ms | 10 ms, 51 ms | 120 ms, 560 ms |

- **All new times rest on `locked` ones,** and share their errors, including those above.
- **`bridged` takes the rate to be steady.** A change of 1 ppm halfway through an hour leaves 0.9 ms. A
  pause that's too short to be `stepped` is spread over the stretch, so times may be out by all of it.
- **`extended` takes the rate to have been what it is now,** and each ppm of difference is 3.6 ms an hour.
  It has no second side to check against. So batches from before a pause, or a loss of exactly whole
  wraps, are late by all of that, or end at their arrivals, less the link's delay, if that's sooner.
- **`guessed` is as good as those if the gaps are the right size.** Otherwise it's out by whole wraps, or
  by any amount if a gap hides a restart.
- **A stretch of a batch or two can be `stepped`** by a change of fit alone, on a noisy link.
- **Batches that are moved back can run out of room,** and the earliest are then squeezed. No mark says so, so
  check a revised batch's length before a spectrum.
- **Times that `expired`** can be out of order with the revised ones after them.
- **Revisions take memory.** A batch that's waiting takes 72 bytes however many samples it has, or up to twice
  that with spare room. So two hours of ten batches a second take 5 to 10 MB for each logger. A stretch's
  revisions all come in one call, which brings that to about 210 bytes a batch until you free the events. Two
  million took 420 MB.

## What's proved, and what's tested
The proofs say that no batch is lost, changed or put out of order. **They don't say that a time is right,
even a `locked` one, or that a batch is in the right run.** That's only tested, and the limits above
say where it fails.

**These are proved for any settings, loggers, batches and sequence of calls.**
- No call aborts or loops forever, unless memory runs out or the caller breaks the header's rules.
- A batch of whole samples from a known device is accepted, if its arrival is in range and in order,
  up to 2^56 batches.
- Every batch comes out exactly once, either placed or handed back, with the values, counter and arrival
  that were pushed. `release` returns all that has waited for `max_hold_ns`, and `flush` and
  `remove_device` return the rest.
- A batch that's placed has one time for each sample, and none is after its arrival.
- Within a device's run, every released time is later than all before it. A new run's times may begin
  before the last run's ended.
- Runs are numbered in order, and each begins with a `new_run`. A gap lies between two batches of a run,
  and gives their times.
- No gap that's reported is a long loss, unless the counter follows on exactly across it.
- On a counter of samples, the gap between two batches of a run is what their counters show, give or
  take whole wraps. So if there's no gap, the second's counter follows on from the first's.
- A batch that follows on from its run joins it, even while others are in doubt. It has to come within
  half a wrap's time of the last, not early, and with no more than `shortest_restart_ns` of extra delay.
  That leaves out a batch that's more than that late in all, and follows on from batches in doubt too.
- With revisions on, each placed batch that isn't `locked` gets one revision, in the order of release.
  None is still owed at its device's next `new_run`, or after a flush or its removal. No other batch gets
  one, and with revisions off there are none.
- A revision has times if it's `bridged`, `extended` or `guessed`, and otherwise has none.
- A run's `locked` and revised times, taken together, increase with its samples, and none is after its
  arrival. That leaves out a batch whose revision has no times, which may be out of order with them.
- `set_link_delay` accepts only a known device and a delay from 0 to 60 s, and changes nothing but that
  device's delay. A refusal changes nothing. Adding a device sets its delay to 0, and no other call
  changes one. All of the above holds however delays are changed.

**These are proved of `push` and `release`, while none of the device's batches is in doubt.**
- A batch that follows on from the last joins the end of the run, across a wrap or not, and raises no
  doubt. It has to come within half a wrap's time of that batch.
- A batch that looks over `jitter_ns` late, after a prompt one, leaves the clock's fit as it was. One
  that's over half a wrap late may look early instead, as below.
- `release` keeps the run's number and its clock, however long a backlog it holds. The exception is a run
  that holds a batch from after a long loss. Samples that are handed back count toward that loss.
- With that same exception, each batch that `release` places either has the clock's times less the link's
  delay, or is marked `adjusted`. Its end may be off by `jitter_ns`, and its start may be early by that
  and one sample.

**These are proved of the library's parts, but how the parts join up is only tested.**
- A batch that's over `shortest_restart_ns` late by the clock that dates it isn't `locked`, unless its run
  holds a batch with later samples that's no more than that late.
- A run is kept on a guess if its counter goes back and then passes where it had reached, or jumps ahead
  to where it could have begun from zero. From that batch on, none is `locked` until one of them is prompt
  or the clock is fitted afresh. That says nothing of batches from before the jump, or of a delayed batch
  that's put in behind the newest. Telling whether a counter could have begun from zero is only tested.
- A batch in doubt whose counter follows on from the run is never judged a restart, however long the
  device was silent. Nor is a group of up to eight batches, if the run has gone on for `hold_ns` since.
- One batch that's earlier than jitter and drift allow leaves a settled clock's fit as it was, if there
  has been no other within `window_ns`.
- Batches that are later than drift could explain don't move the clock, until congestion has lasted for
  `longest_congestion_ns`. What drift could explain grows with the time since a prompt batch, by 12 ms a
  minute at 100 ppm, so a small queue can move it sooner. Timing the congestion is only tested.
- A batch's wait for its revision counts from no later than its release. Once it has waited
  `revise_within_ns`, its revision is due, and giving revisions leaves none that's due.
- No link delay costs a batch its place. If the delay hasn't changed in its run, each of the batch's times
  is earlier by exactly the delay.
- A batch ends by its arrival less the link's delay. If the times already released leave no room for that,
  it's squeezed in after them, with a nanosecond for each sample.

**These are only tested.**
- A good batch is placed, even if it was overtaken, and isn't handed back or marked `adjusted`.
- A lone repeat begins no run, and a batch from before a restart stays out of the next run.
- Repeats and shuffled batches cost about as much time as others.
- The clock is close to the truth, and recovers after an outage or a pause. The marks are right, beyond the
  rules above on guesses and late batches.
- Restarts are told from congestion and reconnections, and the wraps in a gap are counted. So it's only tested
  that a long loss is seen to be long, and that a shorter one keeps its run.
- A gap has the right size on a counter with several ticks to a sample, such as one of microseconds.
- A batch is held for as long as it should be, and no longer than `hold_ns` on a settled clock.
- A revision has the right outcome and times, and comes no sooner or later than it should. Those are compared
  with a slow model.
- Turning revisions on changes no other event.
- A steady link delay moves revisions by just as much, and changes no mark and no time of release.
- One device's delay changes no other's events.

The tests use a simulated network that knows the true times, arbitrary batches, and hours of load from
C, where 32 triaxial loggers at 3200 Hz take about a second of CPU for each hour. No real logger has
been tried.

To check all of this, run `stet prove --thorough`, and then `stet test --thorough --scripts`.
