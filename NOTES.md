# Notes

## Open questions about the spec
- **What does a logger's counter do at a restart?** The spec doesn't say. The library takes a counter
  that could have begun from zero since the logger's last sample as the sign of a restart. It also
  notices a counter that begins elsewhere, if that goes backward or leaps ahead of the clock.
- **What happens to a batch that can't be given a time?** A repeat, or a batch that comes after later
  samples were released, would break the rule that times increase. It's handed back with its values
  and a reason, and no times.
- **How long is "briefly"?** One second on a settled clock and ten at most. Both are settings.

## Rules that must always hold
1. Within a device's run, every released time is later than the one before.
2. No sample is given a time after it arrived.
3. No value is changed or invented, and every batch comes out exactly once.
4. A counter that wraps normally doesn't start a new run.
5. One delayed batch doesn't shift the clock.
6. Missing samples are reported as a gap, and never closed up.
7. No batch is held for longer than the longest hold.
