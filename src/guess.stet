// Remembers that a jump in a counter was taken for a loss or a resend, when a restart could explain
// it too. If it was a restart, the times on one side of the jump come from the other side's clock.

import ./clock { Clock }
import ./counter { Wide }
import ./events { BatchId }
import ./line { Point }
import ./queue { Ticket }

pub type Guess {
  // The first batch that was placed on the guess.
  first: Ticket,
  // The device time of the last sample before the jump.
  jumped_from: Wide,
  // A clock that has only seen the batches since the jump.
  since: Clock,
  is_open: Bool = true,
}

// A guess that's made on top of an open one covers its batches too.
pub fn Guess.new(earlier: Guess?, ticket: Ticket, jumped_from: Wide, take since: Clock) -> Guess {
  first = if earlier is some(guess) and guess.is_open { guess.first } else { ticket }
  Guess { first, jumped_from, since }
}

pub fn Guess.observe(edit self, point: Point) {
  if @is_open { @since.observe(point) }
}

// A prompt batch bears the guess out, unless it's part of a backlog that's still gaining. After a
// wrong guess, one of those may cross the run's clock on its way to the device's real one.
pub fn Guess.review(edit self, run: Clock, now: Wide) {
  has_stopped_gaining = @since.is_confirmed() and @since.is_steady_at(now)
  if has_stopped_gaining and run.confirmed_at > @jumped_from { @is_open = false }
}

// Whether a batch's times rest on the guess, with nothing to confirm it. Those from before the jump
// do if the run's clock has been fitted afresh since, which is to the other side alone.
pub fn Guess.affects(self, id: BatchId, run: Clock) -> Bool {
  if id >= @first.id { @is_open } else { run.steady_since() >= @first.arrival }
}
