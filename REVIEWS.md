# Reviews

## 2027-01-09, of 1aa93f3
I called the C library with simulated loggers whose true times are known, in about 40,000 draws. They had
restarts, boot loops, stalls, losses, repeats, shuffling, bursts, pauses and tied arrivals, on counters of
16 to 32 bits, with other holds, windows and paces of release. I also tried the limits of counters, drift
and arrivals, and loads of up to 865,000 batches. **I found seven bugs, and none is in `set_link_delay`.** In
600 draws, a steady delay moved each time exactly, a changing one moved no release, and another device's
changed nothing.

Unless a case says otherwise, the settings are the defaults, with `revise_within_ns` at 7200 s and a release
every 250 ms. A logger counts 1000 samples a second in 16 bits, is exact and is allowed 100 ppm. It starts at
1000 s with counter 0, and each batch of 100 arrives with its last sample. Batches are numbered from 0. In a
restart, it's off for 3 s and begins again at counter 0. Rules are numbered as in NOTES.md.

### Bugs, worst first
1. **One delayed batch from before a restart is `locked` in the next run, at the wrong time.**
   - Input: 600 batches, a restart, and 600 more. Batch 595 is 5 s late, and arrives at 1064.599 s.
   - Right: it begins at 1059.500 s in run 1, or is handed back, as it is when it's 3 s or 8 s late. Run 2
     begins at 1063.000 s, with no gap. `locked` times are those to compare loggers by, and README.md's
     exception is only for a delay of whole wraps.
   - Got: it opens run 2, `locked` at 1056.964 s, so 2.536 s early. A gap of 5936 samples follows, which
     were never taken. With one of a boot's last ten batches up to 15 s late, 10 of 400 draws did this.
2. **A restart during a stall is missed, and good batches are handed back.**
   - Input: batches of 128. There are 1050, a restart, and 9000 more. The link holds all that's due from
     1130 s until 1160 s, and then delivers one each millisecond, so it drains in 0.24 s.
   - Right: run 2 begins at 1137.400 s with batch 1050, by rule 8. The counter went back from 3328 to 0, so
     it neither follows on nor lands within a second of where it would have been.
   - Got: batches 1050 to 1075 are `stray`. All the rest stay in run 1 with no gap, as `holdover` and 6.328 s
     early, for the 19 minutes that I ran, and no revision gives them times. Of 300 such draws, 25 missed a
     restart that rule 8 covers.
   - On 32 bits too: 300 batches of 100, a restart, and the same stall from 1025 s to 1080 s. Batches 300 to
     599 are `stray`, and the rest are 33 s early. With one batch every 2 ms, all are right.
3. **A restart inside a run's first backlog merges two boots, and can be `locked` 33 s late.**
   - Input: 32 bits. There are 600 batches, a restart, 300, a restart, and 900. The link holds all that's due
     from 1060 s until 1126 s, and then delivers one each microsecond.
   - Right: three runs, by rule 8. No time that rests on a guess about the restart is `locked`, by rule 9.
   - Got: two runs. Batches 600 to 899 are 33 s late, 749 to 899 as `locked` and the others as `extended`.
     Batches 900 to 1199 repeat nothing, and are handed back as `overlaps`. The two boots have to be about
     as long as each other, as in 19 of 400 draws.
   - On 16 bits they needn't be: 400 batches, a restart, and 600, all held until 1060 s and then one each
     millisecond. There's one run, with a false gap of 25536, and the first boot is 22.536 s early, as
     `holdover` and `guessed`. Half of 400 such draws missed the restart.
   - A resend or a loss could give these same arrivals, so it may be rule 8 and README.md that have to change.
4. **Equal arrival times cost a new boot its whole backlog.**
   - Input: 32 bits. There are 200 batches, a restart, and 600. All that's due by 1040 s arrives at exactly
     1040 s, as when a collector stamps one read of its socket.
   - Right: run 2 begins at 1023.000 s with batch 200, as it does if those arrivals are 1 ns apart.
   - Got: batches 200 to 379 are handed back as `overlaps`, which is 18 s of samples that repeat nothing.
     Run 2 begins at 1041.000 s.
5. **A slow logger's restart is missed if its counter goes back, but not to zero.**
   - Input: 32 bits, and batches of 5000. There are 120, and the logger is off for 5 s. It resumes from a
     saved counter of 300000, and sends 240 more. Every batch is prompt.
   - Right: run 2 begins at 1605.000 s, as it does with batches of 3000. NOTES.md says that a counter which
     goes backward is noticed, and there's no backlog to drain.
   - Got: five minutes of batches are `stray`. The next ten minutes are in run 1 with no gap, as `holdover`
     and 305 s early, and then `stepped`. Batches of 4000 do the same.
6. **A backlog that's sent twice takes quadratic time.**
   - Input: 32 bits, and revisions off. After 600 batches, the link is down for 12 hours. The 432,000 batches
     then come 5 µs apart, and are all sent again at once, as after a lost acknowledgment.
   - Right: a second or two, since sending them once takes 0.7 s.
   - Got: 177 s, in which the collector can serve no other logger. Four hours take 24 s, or 13 s if the
     batches are 50 µs apart, and two hours take 8 s.
7. **A slow clock that's inside `max_drift_ppm` is never followed.**
   - Input: 32 bits, and `max_drift_ppm` of 100000. The logger is 9.5% slow, and sends 15,000 prompt batches.
   - Right: `locked` and right, as they are at 9.5% fast or 9% slow. The header calls the setting "how far
     the device's clock may be from its nominal rate".
   - Got: none is `locked`, and times are up to 606 ms early. At 4.8% slow with 5% allowed, 99% are
     `holdover` and up to 52 ms early, and the rest are `locked` up to 8 ms early. A crystal at 100 ppm is fine.

### For the owner to decide
README.md and NOTES.md give no warning of these:
- **A link that gets slower, with its delay set to match, is taken out twice.** A link goes from 2 ms to
  40 ms at 1060 s, and the delay follows at 1061 s. Times are 38 ms early for three minutes, and the first
  13 s of them are `locked`. That's what the ticket asks for, but the engineer did everything right.
- **A pause inside a run's first backlog is `locked`.** There are 100 batches, a pause of 5 s, and 600, all
  held until 1020 s and then one each millisecond. Batches 1 to 99 are `locked` 5 s late.
- **A repeat that's a logger's last batch can begin a run.** After 660 batches, the last comes again 5 s
  later. Its samples come out twice, the second time in run 2, as `settling` and 5 s late.
- **Times that `expired` can be out of order with revised ones.** A backlog is held until 1300 s and comes
  one every 10 ms, with `revise_within_ns` at 20 s. A batch that's left at 1217.151 s is followed by one
  that's revised to 1072.600 s.

They name these, and I saw each. Are they acceptable?
- **Wrong `locked` times.** A batch of 128 that's delayed by one wrap is `locked` 65.5 s late, and the live
  one is handed back. After a pause of 200 ms, 13 s of batches are `locked` that early. A standing queue of
  50 ms is `locked` that late after four and a half minutes.
- **Missed restarts.** One that lands 164 ms from the old counter keeps its run, with a false gap of 3036.
  So does one with a backlog of 60 s at five times the pace, whose `holdover` times are 1.3 s late.
- **Old data beside live data.** With 3000 old batches sent at half pace, 2947 batches were handed back,
  and about 50 were placed seven minutes late, as `adjusted` or `settling`.
- **A five-minute backlog that opens a run** is up to 210 s late with revisions off, which is the default.
- **Raising a delay from 0 to 60 s mid-run** squeezes a minute of samples together, and no revision mends them.
