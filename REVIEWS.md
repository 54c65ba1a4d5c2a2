# Reviews

## 2027-01-09, of 1aa93f3
I called the C library with simulated loggers whose true times are known, in about 40,000 draws. They had
restarts, boot loops, stalls, losses, repeats, shuffling, bursts, pauses and tied arrivals, on counters of
16 to 32 bits, with other holds, windows and paces of release. I also tried the limits of counters, drift
and arrivals, and loads of up to 865,000 batches. **I found seven bugs, and none is in `set_link_delay`.** In
600 draws, a steady delay moved each time exactly, a changing one moved no release, and another device's
changed nothing.

Unless a case says otherwise, the settings are the defaults, with `revise_within_ns` at 7200 s and a release
every 250 ms. A logger counts 1000 samples a second in 16 bits, is exact and is allowed 100 ppm. It starts at
1000 s with counter 0, and each batch of 100 arrives with its last sample. Batches are numbered from 0. In a
restart, it's off for 3 s and begins again at counter 0. Rules are numbered as in NOTES.md.

### Bugs, worst first
1. **One delayed batch from before a restart is `locked` in the next run, at the wrong time.**
   - Input: 600 batches, a restart, and 600 more. Batch 595 is 5 s late, and arrives at 1064.599 s.
   - Right: it begins at 1059.500 s in run 1, or is handed back, as it is when it's 3 s or 8 s late. Run 2
     begins at 1063.000 s, with no gap. `locked` times are those to compare loggers by, and README.md's
     exception is only for a delay of whole wraps.
   - Got: it opens run 2, `locked` at 1056.964 s, so 2.536 s early. A gap of 5936 samples follows, which
     were never taken. With one of a boot's last ten batches up to 15 s late, 10 of 400 draws did this.
2. **A restart during a stall is missed, and good batches are handed back.**
   - Input: batches of 128. There are 1050, a restart, and 9000 more. The link holds all that's due from
     1130 s until 1160 s, and then delivers one each millisecond, so it drains in 0.24 s.
   - Right: run 2 begins at 1137.400 s with batch 1050, by rule 8. The counter went back from 3328 to 0, so
     it neither follows on nor lands within a second of where it would have been.
   - Got: batches 1050 to 1075 are `stray`. All the rest stay in run 1 with no gap, as `holdover` and 6.328 s
     early, for the 19 minutes that I ran, and no revision gives them times. Of 300 such draws, 25 missed a
     restart that rule 8 covers.
   - On 32 bits too: 300 batches of 100, a restart, and the same stall from 1025 s to 1080 s. Batches 300 to
     599 are `stray`, and the rest are 33 s early. With one batch every 2 ms, all are right.
3. **A restart inside a run's first backlog merges two boots, and can be `locked` 33 s late.**
   - Input: 32 bits. There are 600 batches, a restart, 300, a restart, and 900. The link holds all that's due
     from 1060 s until 1126 s, and then delivers one each microsecond.
   - Right: three runs, by rule 8. No time that rests on a guess about the restart is `locked`, by rule 9.
   - Got: two runs. Batches 600 to 899 are 33 s late, 749 to 899 as `locked` and the others as `extended`.
     Batches 900 to 1199 repeat nothing, and are handed back as `overlaps`. The two boots have to be about
     as long as each other, as in 19 of 400 draws.
   - On 16 bits they needn't be: 400 batches, a restart, and 600, all held until 1060 s and then one each
     millisecond. There's one run, with a false gap of 25536, and the first boot is 22.536 s early, as
     `holdover` and `guessed`. Half of 400 such draws missed the restart.
   - A resend or a loss could give these same arrivals, so it may be rule 8 and README.md that have to change.
4. **Equal arrival times cost a new boot its whole backlog.**
   - Input: 32 bits. There are 200 batches, a restart, and 600. All that's due by 1040 s arrives at exactly
     1040 s, as when a collector stamps one read of its socket.
   - Right: run 2 begins at 1023.000 s with batch 200, as it does if those arrivals are 1 ns apart.
   - Got: batches 200 to 379 are handed back as `overlaps`, which is 18 s of samples that repeat nothing.
     Run 2 begins at 1041.000 s.
5. **A slow logger's restart is missed if its counter goes back, but not to zero.**
   - Input: 32 bits, and batches of 5000. There are 120, and the logger is off for 5 s. It resumes from a
     saved counter of 300000, and sends 240 more. Every batch is prompt.
   - Right: run 2 begins at 1605.000 s, as it does with batches of 3000. NOTES.md says that a counter which
     goes backward is noticed, and there's no backlog to drain.
   - Got: five minutes of batches are `stray`. The next ten minutes are in run 1 with no gap, as `holdover`
     and 305 s early, and then `stepped`. Batches of 4000 do the same.
6. **A backlog that's sent twice takes quadratic time.**
   - Input: 32 bits, and revisions off. After 600 batches, the link is down for 12 hours. The 432,000 batches
     then come 5 µs apart, and are all sent again at once, as after a lost acknowledgment.
   - Right: a second or two, since sending them once takes 0.7 s.
   - Got: 177 s, in which the collector can serve no other logger. Four hours take 24 s, or 13 s if the
     batches are 50 µs apart, and two hours take 8 s.
7. **A slow clock that's inside `max_drift_ppm` is never followed.**
   - Input: 32 bits, and `max_drift_ppm` of 100000. The logger is 9.5% slow, and sends 15,000 prompt batches.
   - Right: `locked` and right, as they are at 9.5% fast or 9% slow. The header calls the setting "how far
     the device's clock may be from its nominal rate".
   - Got: none is `locked`, and times are up to 606 ms early. At 4.8% slow with 5% allowed, 99% are
     `holdover` and up to 52 ms early, and the rest are `locked` up to 8 ms early. A crystal at 100 ppm is fine.

### For the owner to decide
README.md and NOTES.md give no warning of these:
- **A link that gets slower, with its delay set to match, is taken out twice.** A link goes from 2 ms to
  40 ms at 1060 s, and the delay follows at 1061 s. Times are 38 ms early for three minutes, and the first
  13 s of them are `locked`. That's what the ticket asks for, but the engineer did everything right.
- **A pause inside a run's first backlog is `locked`.** There are 100 batches, a pause of 5 s, and 600, all
  held until 1020 s and then one each millisecond. Batches 1 to 99 are `locked` 5 s late.
- **A repeat that's a logger's last batch can begin a run.** After 660 batches, the last comes again 5 s
  later. Its samples come out twice, the second time in run 2, as `settling` and 5 s late.
- **Times that `expired` can be out of order with revised ones.** A backlog is held until 1300 s and comes
  one every 10 ms, with `revise_within_ns` at 20 s. A batch that's left at 1217.151 s is followed by one
  that's revised to 1072.600 s.

They name these, and I saw each. Are they acceptable?
- **Wrong `locked` times.** A batch of 128 that's delayed by one wrap is `locked` 65.5 s late, and the live
  one is handed back. After a pause of 200 ms, 13 s of batches are `locked` that early. A standing queue of
  50 ms is `locked` that late after four and a half minutes.
- **Missed restarts.** One that lands 164 ms from the old counter keeps its run, with a false gap of 3036.
  So does one with a backlog of 60 s at five times the pace, whose `holdover` times are 1.3 s late.
- **Old data beside live data.** With 3000 old batches sent at half pace, 2947 batches were handed back,
  and about 50 were placed seven minutes late, as `adjusted` or `settling`.
- **A five-minute backlog that opens a run** is up to 210 s late with revisions off, which is the default.
- **Raising a delay from 0 to 60 s mid-run** squeezes a minute of samples together, and no revision mends them.

## 2027-01-09, of df8e9b7
The code is as it was for the review above, so I looked elsewhere, in about 45,000 draws through the C library.
I tried shuffled backlogs on wide counters, loggers that send seldom or in bursts, batches of varying size,
counters of 8 to 64 bits with several ticks to a sample, wandering crystals, noisy links, odd settings, and a
flush while a restart is in doubt. **I found five more bugs.**

Steady loggers were fine on every counter, and so were live batches that were overtaken by under a second.
Backlogs of 100,000 batches took under a second, even reversed, full of holes, or with a release after each push.
Three threads, each with its own restorer, got back all of 14 million batches, with memory flat. Valgrind found
nothing in a shorter run. The cases below have the same defaults as those above.

### Bugs, worst first
1. **A batch that's overtaken by milliseconds inside a backlog is handed back, on any counter.**
   - Input: 32 bits, of samples or of microseconds, and 3000 batches. The link holds all that's due from 1060 s
     until 1120 s, and then delivers one each millisecond. Batch 700 comes 3.5 ms after its turn, at 1120.1035 s.
   - Right: it begins at 1070.000 s with no gap, as it does if it's 2.5 ms after its turn. The header says that one
     which is overtaken by less than `hold_ns` "still gets its place", and NOTES.md that a batch which lands in a
     gap fills it. README.md's limit on shuffling is for a counter that wraps quickly.
   - Got: it's `stray`, in the very release that gives batches 699 and 701, and its samples become a gap.
     With batches of 1000, a swap of two neighbors is enough.
   - With 0 to 10 ms of jitter on each arrival, all of 20 draws lost batches, and 15 lost over 260 of the
     backlog's 600. If the backlog comes newest first, in 60 ms, 498 are `stray` while their gap is still held.
   - In a run's first backlog, 81% of 1500 shuffled draws lost batches, and 6% began a false run too.
2. **After a pause, a logger that sends in uneven bursts can stay wrong for hours.**
   - Input: 32 bits. There are 3000 batches, a pause of 5 s, and 216,000 more. They go in bursts of 80, 100 and
     120 in turn. Each burst arrives with its last sample, and its batches are 1 µs apart.
   - Right: `locked` and right from about 1935 s, as with bursts that are all of 100. README.md says that the clock
     is fitted afresh ten minutes after a pause, and the end of every burst is late by the same 5 s.
   - Got: all six hours are `holdover` and 5 s early, and no revision gives them times. With random bursts of 7 to
     13 s, 7 of 20 draws were still wrong after two hours. With bursts of 1 to 3 s, half took 40 minutes or more.
   - Without bursts, it takes 20 minutes if the last batch before the pause was just 3 ms late.
3. **A logger with long batches loses its run or its times when it only reconnects.**
   - Input: 32 bits, and 80 batches of 30,000. The link is down when batch 20 is due. At 1700 s the logger sends
     batch 19 again, and then 20 to 22, 10 ms apart. The rest are prompt.
   - Right: one run, with the repeat handed back, as when the same samples come in batches of 300. Rule 10 keeps
     the run if the backlog clears within 7 s, and this one takes 30 ms.
   - Got: the repeat begins run 2, so 30 s of samples come out twice. It and batches 20 to 22 are `settling` and
     10 s late, until they're revised. A repeat came out twice in 55% of draws with batches of 15 to 60 s, and in
     none with batches of 10 s or less.
   - Input: 16 bits, and 100 batches of 30,000. Batches 15 and 16 are lost, and 17 and 18 arrive at 1570.50 s and
     1570.51 s. The rest are prompt.
   - Right: a gap of 60,000, and batch 17 begins at 1510.000 s, as on 32 bits. The loss is less than a wrap, with
     over a second to spare.
   - Got: batch 17 is `overlaps`, and the gap is 24,464. The next 21 minutes are 65.536 s early, as `holdover`
     and then `stepped`.
   - NOTES.md lets the counter decide if a backlog "stalls for less than one of its batches". If that's meant to
     cover these, rule 10 and README.md have to say so.
4. **A loss of over ten minutes inside a run's first backlog strands the samples before it.**
   - Input: 32 bits. The logger's buffer fills after 1000 batches, and it drops the next 6100. The collector
     starts at 1710 s, and gets those 1000 at one each 0.1 ms, and then 4000 live ones.
   - Right: one run with a gap of 610,000, and batch 0 begins at 1000.000 s. It does if 5900 are dropped and the
     collector starts at 1690 s. README.md says that a backlog keeps its times if it drains within 7 s and its
     losses are less than a wrap, which is 49 days here. The loss isn't long either.
   - Got: two runs and no gap. Batches 0 to 999 are `settling` and 610 s late, and their revisions are `run_ended`.
5. **A logger that uploads every 30 or 60 s often has its restarts missed, on 16 bits.**
   - Input: bursts of 300 batches, which arrive as in bug 2. There are 4500 batches, a restart that's off for
     20 s, and 18,000 more.
   - Right: run 2 begins at 1470.000 s, as it does without bursts. The counter lands 11 s from where it would have
     been, so rule 8 covers it. README.md says that such a logger "may have to drain sooner", but each burst
     takes 0.3 ms.
   - Got: one run, with a false gap of 8752. The next 630 s are 11.248 s early, as `holdover` and then `stepped`.
     Such a restart was missed in 37 of 109 draws at 1000 Hz, and 83 of 86 at 3200 Hz.

### For the owner to decide
README.md and NOTES.md give no warning of these:
- **A long `window_ns` locks a slow crystal before its rate is known.** At 3600 s, one that's 90 ppm slow is `locked`
  up to 10 ms early in its first two minutes. At 86,400 s that's 243 ms, and at the default under 0.1 ms.
- **Repeats on a counter that wraps in seconds can be `locked` whole wraps early.** That's 16 bits at 25,600 Hz, with
  batches of up to 2 s that each come again 0.6 or 0.95 s later. Two draws were `locked` 5.12 s early at their start.
- **A flush during a backlog guesses at once.** After a loss of 64 s, a backlog of 100 s comes at one batch each
  5 ms. A flush 1 s into it hands back 16 good batches, and gives the rest as `holdover` and 65.536 s early.
- **A noisy link can leave times worse than arrivals.** With batches of 10 s, delays that average 30 ms and a crystal
  that's 90 ppm slow, nothing was `locked` in two hours, and times were up to 117 ms early.
- **Bursts with losses are seldom `locked` on 16 bits.** With an upload each minute and 1% of batches lost, none
  was in an hour, though the `holdover` times were right to 1 ms.
- **A counter of microseconds is rounded to whole samples.** At 10 Hz, a break of 20.04 s that the counter shows
  exactly leaves three minutes of `holdover`, 40 ms early. At 3200 Hz, reading the counter up to 200 µs late
  got 139 of 6000 batches handed back, with 255 false gaps.

They name this, and I saw it. Is it acceptable?
- **A sensor with its own oscillator** isn't supported, and nothing says so at run time. If it's 1% faster than the
  counter of microseconds that stamps it, every second batch of 320 is handed back as `overlaps`.
