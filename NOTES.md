# Notes

## Open questions about the spec
- **Which wins when a restart and a reconnection give the same arrivals?** Rules 8 and 10 clash if a
  reconnection's backlog ends in a steady delay of over a second, or barely gains, or stalls for less
  than one of its batches. The counter decides: it's a restart unless the counter is within 10 s of
  where it stopped and couldn't have begun from zero. So such a reconnection across a wrap starts a new
  run, and a restart that resumes a few seconds back needs its backlog to drain within 5 s.
- **Which of two losses took a whole wrap?** If a backlog has a loss before it and another inside it, and
  they add up to more than a wrap, the arrivals can't say. The first is given the whole wraps, as when a
  buffer overflows in an outage, and the samples between the two are never `locked`.
- **Should a long silence end the run?** After hours, drift could explain much of a narrow counter's wrap,
  so a restart often passes for a gap, and a gap's wraps can't be counted. The run is kept, and its times
  may be `holdover` and seconds out for ten minutes. Ending it would give right times at once, but would
  give a logger that only reconnected a new run and no gap.
- **Do any 16-bit loggers shuffle or repeat batches in a backlog, or send old data beside live data?**
  Their wraps then can't always be counted, and some wrong times are `locked`, as README.md says. The
  cure is a wider counter, or a sequence number or a mark on old data that the collector passes in.
- **Do any loggers resume their counter after a pause or a restart?** That's taken for a backlog, so
  15 s of samples are `locked` and early by the whole pause. Marking every late batch `holdover` until a
  prompt one follows would stop that, and would cost the first 15 s of each long backlog their `locked`.

## Rules that must always hold
1. Within a device's run, every released time is later than the one before.
2. No sample is given a time after it arrived.
3. No value is changed or invented, and every batch comes out exactly once.
4. A counter that wraps normally doesn't start a new run.
5. One delayed batch doesn't shift the clock.
6. Missing samples are reported as a gap, and never closed up.
7. No batch is held for longer than the longest hold.
8. A restart whose backlog drains in time (7 s by default) gets its own run and clock, unless its
   counter follows on exactly, or lands within about a second of where it would have been, or within
   what the clock may have drifted.
9. Times that rest on an unconfirmed guess about a restart are never marked `locked`.
10. A logger that only reconnects keeps its run and its times, across a wrap too, within the limits
    that README.md gives for a slow backlog, and for losses and shuffling inside one.

## Other rules
- A counter that could have begun from zero since the logger's last sample is the sign of a restart. One
  that begins elsewhere is noticed if it goes backward or leaps ahead of the clock. One that resumes
  where it stopped, or between there and the clock, looks like congestion.
- A repeat, or a batch that comes after later samples were released, is handed back with its values and
  a reason, and no times. So a logger that sends live data first and fills in old data afterward gets
  no times for the old data, unless the gap is still held. README.md gives the limit on a narrow counter.
- A batch joins the run if it follows on and leaves no time for a restart, whatever else is in doubt.
- Nothing is `locked` while batches that are over `hold_ns` late keep being let in beside live ones,
  even as repeats, or while their counter passes the live one. One such batch alone doesn't count.
- A batch is held for one second on a settled clock, and ten at most. Both are settings.
- The common timeline is one clock, the collector's. Events are in order for each device, but not across
  devices, so a stalled logger doesn't hold up the rest.
- A batch's samples are evenly spaced, with none missing inside it. Values are 32-bit integers.
- A device's counter and its sampling run from one oscillator, at whole numbers of hertz. A sample
  takes one tick or at least two, and from 2 ns to 1 s.
- A counter has 3 to 64 bits, and a wrap takes at least four samples and four times
  `shortest_restart_ns`. The drift may be up to 10%.
- An arrival that's before the same device's last one is refused. A flush forgets the last one.
- A batch that repeats any sample is handed back whole, and its new samples become a gap.
- If a batch is handed back, the gap that it leaves is reported when later samples are released.
  Nothing is reported as missing before a run's first sample, after its last, or between runs.
- A clock settles when four batches, over `settle_ns`, agree with its fit. A batch that's earlier than
  jitter and drift allow starts the fit afresh, in the same run. A settled fit takes two of those within
  `window_ns`, and after the first, times within an eighth of that are `holdover`.
- Late batches move the clock only when four agree and drift could explain them, or when a steady delay
  has lasted for `longest_congestion_ns`. The run goes on. They have to agree, without gaining, for an
  eighth of the time that the drift would have needed. The longest silence among them counts toward
  neither time. A delay is steady if it has changed by no more than drift or `shortest_restart_ns`.
- A batch is `adjusted` if either end is off the fit by more than `jitter_ns`, or 1% of its length.
- `locked` needs a prompt batch within an eighth of `window_ns`.
- Keeping a run is a guess if its counter went back and carried on, or jumped to where it could have
  begun from zero, or jumped at all before a second batch had agreed with the clock. A prompt batch bears
  that out, once the batches since the jump have stopped gaining for `hold_ns`. But if the counter jumps
  again before a batch is prompt and two agree, nothing still held from before that is ever `locked`.
- A counter that follows on exactly is believed, unless live batches show that whole wraps were lost.
- If there was time to lose whole wraps, a batch in doubt waits for another to agree with it, or for the
  verdict at 9 s.
- A batch that lands in a gap fills it, unless it's over `hold_ns` late and could be from a new boot.
- A run ends if its counter takes it 2^62 samples from its start. A push is refused after 2^56 batches.
- A flush ends every run. A device's run numbers go on after a flush, or after it's removed and added.
