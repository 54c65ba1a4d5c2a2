# Notes

## Open questions about the spec
- **What does a logger's counter do at a restart?** The spec doesn't say. The library takes a counter
  that could have begun from zero since the logger's last sample as the sign of a restart. It also
  notices a counter that begins elsewhere, if that goes backward or leaps ahead of the clock. One that
  resumes where it stopped, or between there and the clock, looks like congestion.
- **What happens to a batch that can't be given a time?** A repeat, or a batch that comes after later
  samples were released, would break the rule that times increase. It's handed back with its values
  and a reason, and no times. So a logger that sends live data first and fills in old data afterward
  gets no times for the old data.
- **How long is "briefly"?** One second on a settled clock and ten at most. Both are settings.
- **Does "a common timeline" mean one sorted stream?** Here it means one clock, the collector's. Events
  are in order for each device, but not across devices, so a stalled logger doesn't hold up the rest.

## Rules that must always hold
1. Within a device's run, every released time is later than the one before.
2. No sample is given a time after it arrived.
3. No value is changed or invented, and every batch comes out exactly once.
4. A counter that wraps normally doesn't start a new run.
5. One delayed batch doesn't shift the clock.
6. Missing samples are reported as a gap, and never closed up.
7. No batch is held for longer than the longest hold.

## Other rules
- A batch's samples are evenly spaced, with none missing inside it. Values are 32-bit integers.
- A device's counter and its sampling run from one oscillator, at whole numbers of hertz. A sample
  takes one tick or at least two, and from 2 ns to 1 s.
- A counter has 3 to 64 bits, and a wrap takes at least four samples and four times
  `shortest_restart_ns`. The drift may be up to 10%.
- An arrival that's before the same device's last one is refused. A flush forgets the last one.
- A batch that repeats any sample is handed back whole, and its new samples become a gap.
- If a batch is handed back, the gap that it leaves is reported when later samples are released.
  Nothing is reported as missing before a run's first sample, after its last, or between runs.
- A clock settles when four batches, over `settle_ns`, agree with its fit. A batch that's earlier than
  jitter and drift allow starts the fit afresh, in the same run.
- Late batches move the clock only when four agree and drift could explain them, or when a steady delay
  has lasted for `longest_congestion_ns`. The run goes on.
- A batch is `adjusted` if either end is off the fit by more than `jitter_ns`, or 1% of its length.
- `locked` needs a prompt batch within an eighth of `window_ns`.
- A flush ends every run. A device's run numbers go on after a flush, or after it's removed and added.
