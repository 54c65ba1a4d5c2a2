# Notes

## Open questions about the spec
There are none.

## Rules that must always hold
1. Within a device's run, every released time is later than the one before.
2. No sample is given a time after it arrived.
3. No value is changed or invented, and every batch comes out exactly once.
4. A counter that wraps normally doesn't start a new run.
5. One delayed batch doesn't shift the clock.
6. Samples that are missing within a run are reported as a gap, and never closed up.
7. No batch is held for longer than the longest hold.
8. A restart whose backlog drains in time (7 s by default) gets its own run and clock, however fast it
   drains, and whether or not it begins with the old boot's batches. That's unless its counter follows on
   exactly, or lands within about a second of where it would have been, or within what the clock may have
   drifted over a loss that isn't long. It's also within the limits that README.md gives for a restart
   inside a run's first backlog, for one whose backlog is shuffled or loses its start, for a boot with one
   lone batch, and for a logger that sends too seldom for `max_hold_ns`.
9. Times that rest on an unconfirmed guess about a restart are never marked `locked`, unless the restart
   is inside a run's first backlog, or its own backlog is shuffled.
10. Short of a long loss, a logger that only reconnects keeps its run and its times, across a wrap too,
    within the limits that README.md gives for a slow backlog, for losses and shuffling inside one, and
    for a standing queue. It keeps its run if its backlog and any queue have both cleared within 7 s.
    Both need a logger that sends often enough for `max_hold_ns`. Neither holds across a loss of over
    `longest_congestion_ns` inside a run's first backlog, or for a flush while the backlog drains.
11. A late batch is never `locked` until a later one shows that the logger didn't pause. It's late if
    it's over `shortest_restart_ns` behind its run's clock, and the later one has to be no more than that.
    Inside a run's first backlog, the later one can't show a pause, and vouches all the same.
12. No run goes on across a long loss, unless its counter follows on exactly. A loss is long if its
    samples take over `longest_congestion_ns`, and `max_drift_ppm` of that is over a hundredth of a wrap.
    If a backlog is still draining at the verdict, the loss is the gap that keeping the run would leave.
13. With revisions on, each placed batch that isn't `locked` gets exactly one, at the latest by the first
    release `revise_within_ns` after its own. No other batch gets one.
14. A run's `locked` and revised times, taken together, increase with its samples, and none is after its
    arrival.
15. Apart from the revisions, the events are exactly those that come with revisions off.
16. With a link delay that's set before a device's first batch and never changed, its events are those it
    would have had with none, at the same releases, except that every time but an arrival is earlier by
    exactly that delay. Only a revision that would be before -2^63 ns falls short of that.
17. One device's delay changes nothing for any other device.
18. Within the limits that README.md gives, a batch that's overtaken by less than `hold_ns` gets its place.
    If the logger hasn't restarted, that holds in any backlog that's shorter than half a wrap.
19. Within those limits, a lone repeat never begins a run.

## Other rules
- A counter that could have begun from zero since the logger's last sample is the sign of a restart. One
  that begins elsewhere is noticed if it goes backward or leaps ahead of the clock, so long as the logger
  sends often enough for `max_hold_ns`. One that resumes where it stopped, or between there and the
  clock, looks like congestion.
- The counter decides between a restart and a reconnection that give the same arrivals, as when a backlog
  ends in a steady delay of over a second, or barely gains, or stalls for less than one of its batches.
  It's a restart unless the counter is within 10 s of where it stopped and couldn't have begun from zero.
  So such a reconnection across a wrap starts a new run, and a restart that resumes a few seconds back
  needs its backlog to drain within 5 s.
- If a backlog has a loss before it and another inside it, and they add up to more than a wrap, the first
  takes the whole wraps. The samples between the two are never `locked`.
- On a narrow counter, shuffled backlogs and old data beside live data keep the limits that README.md
  gives. Those guesses aren't to be sharpened.
- A later batch vouches for a late one only once it's in the same run. If keeping it was a guess, a batch
  since the jump has to have been prompt too.
- After a long loss, the new run waits for the verdict at 9 s, as after a restart. Old data that fills in
  enough of the gap while it's held keeps the run.
- So long as a backlog is still draining, a counter within 10 s of where it stopped can keep its run
  across a long silence, with `holdover` times that are early by all of it. README.md gives the rates.
- A repeat, or a batch that comes after later samples were released, is handed back with its values and
  a reason, and no times. So a logger that sends live data first and fills in old data afterward gets
  no times for the old data, unless the gap is still held. README.md gives the limits on a narrow counter,
  in a slow first backlog, and for a logger that sends seldom.
- A batch joins the run if it follows on and leaves no time for a restart, whatever else is in doubt. One
  that's late does leave time, so if it follows on from batches in doubt too, it waits with them.
- Inside a backlog, a counter that jumps across zero, or back to within a second after it, waits for a
  verdict. It's a restart only if the backlog then ends on another clock.
- Nothing is `locked` while batches that are over `hold_ns` late keep being let in beside live ones,
  even as repeats, or while their counter passes the live one. One such batch alone doesn't count.
- A batch is held for one second on a settled clock, and ten at most. Both are settings.
- The common timeline is one clock, the collector's. Events are in order for each device, but not across
  devices, so a stalled logger doesn't hold up the rest.
- A batch's samples are evenly spaced, with none missing inside it. Values are 32-bit integers.
- A device's counter and its sampling run from one oscillator, at whole numbers of hertz. A sample
  takes one tick or at least two, and from 2 ns to 1 s.
- A counter has 3 to 64 bits, and a wrap takes at least four samples and four times
  `shortest_restart_ns`. The drift may be up to 10%, though a clock that's slow by nearly all of a limit
  of several percent isn't followed.
- An arrival that's before the same device's last one is refused. A flush forgets the last one.
- A batch that repeats any sample is handed back whole, and its new samples become a gap.
- If a batch is handed back, the gap that it leaves is reported when later samples are released.
  Nothing is reported as missing before a run's first sample, after its last, or between runs.
- A clock settles when four batches, over `settle_ns`, agree with its fit. A batch that's earlier than
  jitter and drift allow starts the fit afresh, in the same run. A settled fit takes two of those within
  `window_ns`, and after the first, times within an eighth of that are `holdover`.
- Late batches move the clock only when four agree and drift could explain them, or when a steady delay
  has lasted for `longest_congestion_ns`. The run goes on. They have to agree, without gaining, for an
  eighth of the time that the drift would have needed. The longest silence among them counts toward
  neither time. A delay is steady if it has changed by no more than drift or `shortest_restart_ns`.
  It's also steady, whatever came before it, if batches keep coming back to within drift of it and none is
  earlier. They may stay above it for a fortieth of `longest_congestion_ns` at a time.
- A batch is `adjusted` if either end is off the fit by more than `jitter_ns`, or 1% of its length.
- `locked` needs a prompt batch within an eighth of `window_ns`.
- Keeping a run is a guess if its counter went back and carried on, or jumped to where it could have
  begun from zero, or jumped at all before a second batch had agreed with the clock. A prompt batch bears
  that out, once the batches since the jump have stopped gaining for `hold_ns`. But if the counter jumps
  again before a batch is prompt and two agree, nothing still held from before that is ever `locked`.
- A counter that follows on exactly is believed, unless live batches show that whole wraps were lost.
- If there was time to lose whole wraps, a batch in doubt waits for another to agree with it, or for the
  verdict at 9 s.
- A batch that lands in a gap fills it, unless it's over `hold_ns` late and could be from a new boot. One
  that was overtaken by less than `hold_ns` fills it however late it is, up to half a wrap.
- A jump ahead isn't a restart if later arrivals fill it in, apart from gaps of up to a second that don't
  cross zero.
- Up to eight batches that would go before a run's first have to join up with it, or else have been
  overtaken by less than `hold_ns`. From before the counter's zero they need both, or they're handed back.
- A lone batch could be a repeat if the run has already had its counter, give or take whole wraps.
- A run ends if its counter takes it 2^62 samples from its start. A push is refused after 2^56 batches.
- A flush ends every run. A device's run numbers go on after a flush, or after it's removed and added.
- `revise_within_ns` is 0 by default, which turns revisions off. A negative one is refused.
- A stretch is all of a run's batches between two `locked` ones, or before the first, or after the last.
  Samples are counted as released, gaps included.
- A stretch with a `locked` batch on both sides is `bridged`, evenly between the nearest `locked` samples.
  It's `stepped`, with no times, if the time between those is off its nominal length by more than
  `max_drift_ppm` of that length, plus the lesser of twice `jitter_ns` and 1% of it.
- A stretch that opens its run is `extended`, back from the first `locked` sample, at the rate that the
  clock last had while it was settled.
- A batch that's dated in either way is `guessed` if a gap cuts it off from each `locked` side.
- A revised batch that would end after its arrival, less the link's delay, ends there. Those before it
  move back whole, until each ends a nanosecond before the next begins. If they run out of room, the
  earliest are squeezed.
- That delay is the one that the `locked` samples beside the stretch were released with, or the lesser if
  the two differ. So a delay that's set or corrected while a backlog drains puts all of that backlog right.
- A revision doesn't say when its times are weak, as when its fit is young or it was squeezed. README.md
  gives the limits.
- A stretch's revisions come at the first release `window_ns` after the one that gave the next `locked`
  batch. Once that batch is out, they come as soon as one of them has waited `revise_within_ns`.
- A batch with no `locked` one after it is `expired` once it has waited `revise_within_ns`, and the rest
  of its stretch waits on. A release gives its batches first, so a `locked` one among them is in time.
- Whatever ends a run gives all that are owed. Those with no `locked` batch after them are `run_ended`,
  even if they would have expired at that release.
- A device's revisions come in the order that their batches were released, and before its next `new_run`.
- If the time given to `release` goes back, a batch has waited at least as long as any that came out
  after it.
- A link's delay is from 0 to 60 s, and any other is refused with `bad_delay`, after the check for an
  unknown device. It's 0 each time that a device is added, and lasts through restarts and flushes.
- A delay replaces the one before, and applies to every batch that's released after it's set. Holds still
  count from arrivals. A stretch is revised from the `locked` times beside it, as they were released.
- No delay, or change of one, ends a run, makes a gap, hands a batch back or changes when it's released.
- Rule 1 outranks a delay that's raised. Batches are squeezed, down to a nanosecond for each sample, until
  the new times have passed those already released. A lowered delay stretches the next batch, unless a gap
  comes first. Either is `adjusted`, by the same measure as a change of fit.
