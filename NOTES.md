# Notes

## Open questions about the spec
There are none.

## Rules that must always hold
1. Within a device's run, every released time is later than the one before. The run's `locked` and revised
   times, taken together, increase with its samples too.
2. No sample is given a time after it arrived, even by a revision.
3. No value is changed or invented, and every batch comes out exactly once.
4. A counter that wraps normally doesn't start a new run.
5. One delayed batch doesn't shift the clock.
6. Samples that are missing within a run are reported as a gap, and never closed up.
7. No batch is held for longer than the longest hold.
8. A restart whose backlog drains in time (7 s by default) gets its own run and clock, however fast it
   drains, and whether or not it begins with the old boot's batches. That's unless its counter follows on
   exactly, or lands within about a second of where it would have been, or within what the clock may have
   drifted over a loss that isn't long. It's also within the limits that README.md gives for a restart
   inside a run's first backlog, for one whose backlog is shuffled or loses its start, for a boot with one
   lone batch, and for a logger that sends too seldom for `max_hold_ns`.
9. Times that rest on an unconfirmed guess about a restart are never marked `locked`, unless the restart
   is inside a run's first backlog, or its own backlog is shuffled.
10. Short of a long loss, a logger that only reconnects keeps its run and its times, across a wrap too,
    within the limits that README.md gives for a slow backlog, for losses and shuffling inside one, and
    for a standing queue. It keeps its run if its backlog and any queue have both cleared within 7 s.
    Both need a logger that sends often enough for `max_hold_ns`. Neither holds across a loss of over
    `longest_congestion_ns` inside a run's first backlog, or for a flush while the backlog drains.
11. A batch that's over `shortest_restart_ns` behind its run's clock is never `locked` until a later one in
    the same run, and no more than that behind, shows that the logger didn't pause. If keeping the later one
    was a guess, a batch since the jump has to have been prompt too. Inside a run's first backlog, the later
    one can't show a pause, and vouches all the same.
12. No run goes on across a long loss, as README.md defines it, unless its counter follows on exactly. If a
    backlog is still draining at the verdict, the loss is the gap that keeping the run would leave.
13. With revisions on, each placed batch that isn't `locked` gets exactly one, at the latest by the first
    release `revise_within_ns` after its own. No other batch gets one, and the other events are exactly
    those that come with revisions off.
14. A link's delay changes nothing for any other device. If it's set before its device's first batch and
    never changed, that device's events are those it would have had with none, at the same releases, except
    that every time but an arrival is earlier by exactly the delay. Only a revision that would be before
    -2^63 ns falls short of that.
15. Within the limits that README.md gives, a batch that's overtaken by less than `hold_ns` gets its place.
    If the logger hasn't restarted, that holds in any backlog that's shorter than half a wrap.
16. Within those limits, a lone repeat never begins a run.

## Other rules
### Loggers and calls
- A batch's samples are evenly spaced, with none missing inside it. Values are 32-bit integers.
- A counter has 3 to 64 bits, and a wrap takes at least four samples and four times `shortest_restart_ns`.
  Rates are whole numbers of hertz. A sample takes one tick or at least two, and from 2 ns to 1 s. The drift
  may be up to 10%.
- An arrival that's before the same device's last one is refused, and so is a negative `revise_within_ns`.
  `set_link_delay` checks for an unknown device before it checks the delay.
- A flush ends every run, and forgets each device's last arrival. A device's run numbers go on after a flush,
  or after it's removed and added. A run also ends if its counter takes it 2^62 samples from its start.
- Events are in order for each device, but not across devices, so a stalled logger doesn't hold up the rest.

### Restarts and wraps
- A counter that could have begun from zero since the logger's last sample is the sign of a restart. One
  that begins elsewhere is noticed if it goes backward or leaps ahead of the clock, so long as the logger
  sends often enough for `max_hold_ns`. One that resumes where it stopped, or between there and the
  clock, looks like congestion.
- A restart and a reconnection give the same arrivals if a backlog ends in a steady delay of over a second,
  or barely gains, or stalls for less than one of its batches. It's then a restart unless the counter is
  within 10 s of where it stopped and couldn't have begun from zero. So such a reconnection across a wrap
  starts a new run, and a restart that resumes a few seconds back needs its backlog to drain within 5 s.
- A batch waits for a verdict if it's over `shortest_restart_ns` late and follows on from batches in doubt,
  even if it follows on from the run too.
- Inside a backlog, a counter that jumps across zero, or back to within a second after it, waits for a
  verdict. It's a restart only if the backlog then ends on another clock.
- A jump ahead isn't a restart if later arrivals fill it in, apart from gaps of up to a second that don't
  cross zero.
- A counter that follows on exactly is believed, unless live batches show that whole wraps were lost. If
  there was time to lose whole wraps, a batch in doubt waits for another to agree with it, or for the
  verdict at 9 s.
- If a backlog has a loss before it and another inside it, and they add up to more than a wrap, the first
  takes the whole wraps. The samples between the two are never `locked`.
- After a long loss, the new run waits for the verdict at 9 s, as after a restart. Old data that fills in
  enough of the gap while it's held keeps the run.
- Keeping a run is a guess if its counter went back and carried on, or jumped to where it could have
  begun from zero, or jumped at all before a second batch had agreed with the clock. A prompt batch bears
  that out, once the batches since the jump have stopped gaining for `hold_ns`. But if the counter jumps
  again before a batch is prompt and two agree, nothing still held from before that is ever `locked`.

### Repeats, old batches and gaps
- A batch that repeats any sample, or that comes after later samples were released, is handed back whole.
  So old data that's sent after live data gets no times, unless its gap is still held.
- The samples that a handed-back batch leaves missing are reported as a gap when later ones are released.
  Nothing is reported as missing before a run's first sample, after its last, or between runs.
- A batch that lands in a gap fills it, unless it's over `hold_ns` late and could be from a new boot. One
  that was overtaken by less than `hold_ns` fills it however late it is, up to half a wrap.
- Up to eight batches that would go before a run's first have to join up with it, or else have been
  overtaken by less than `hold_ns`. From before the counter's zero they need both, or they're handed back.
- A lone batch could be a repeat if the run has already had its counter, give or take whole wraps.
- Nothing is `locked` while batches that are over `hold_ns` late keep being let in beside live ones,
  even as repeats, or while their counter passes the live one. One such batch alone doesn't count.

### Clocks and marks
- A clock settles when four batches, over `settle_ns`, agree with its fit. A batch that's earlier than
  jitter and drift allow starts the fit afresh, in the same run. A settled fit takes two of those within
  `window_ns`, and after the first, times within an eighth of that are `holdover`.
- `locked` needs a prompt batch within an eighth of `window_ns`.
- Late batches move the clock in just two cases, and the run goes on in both. The longest silence among them
  counts toward neither time.
  - Four agree, and drift could explain them. They have to agree, without gaining, for an eighth of the time
    that the drift would have needed.
  - A steady delay has lasted for `longest_congestion_ns`. It's steady if it has changed by no more than
    drift or `shortest_restart_ns`. It's also steady, whatever came before it, if batches keep coming back to
    within drift of it and none is earlier. They may stay above it for a fortieth of that setting at a time.
- A batch is `adjusted` if either end is off the fit by more than `jitter_ns`, or 1% of its length.

### Revisions
- When a revised batch is moved back, those before it move back whole, until each ends a nanosecond before
  the next begins.
- When a batch is `expired`, the rest of its stretch waits on. A release gives its batches first, so a
  `locked` one among them is in time.
- A batch with no `locked` one after it is `run_ended` when its run ends, even if it would have expired at
  that release.
- If the time given to `release` goes back, a batch has waited at least as long as any that came out
  after it.
