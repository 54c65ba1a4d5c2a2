// Remembers that a jump in a counter was taken for a loss or a resend, when a restart could explain
// it too. If it was a restart, the times on one side of the jump come from the other side's clock.

import ./clock { Clock }
import ./events { BatchId }
import ./line { DeviceTime, Estimate, Point }
import ./timeline { Ticket }

pub type Guess {
  // The first batch that was placed on the guess.
  first: Ticket,
  // The device time of the last sample before the jump.
  jumped_from: DeviceTime,
  // A clock that has only seen the batches since the jump.
  since: Clock,
  is_open: Bool = true,
  // Nothing can bear out the batches before this one any more.
  stranded_before: BatchId,
}

// Whether a batch was placed on the guess, and the guess hasn't been accepted for it.
pub spec fn Guess.covers(self, id: BatchId) -> Bool {
  id < @stranded_before or (@is_open and id >= @first.id)
}

// Whether any batch from after the jump has been prompt by the run's clock, or begun it afresh.
pub spec fn Guess.has_a_witness(self, run: Clock) -> Bool { run.confirmed_at > @jumped_from }

// A guess that's made on top of an open one covers its batches too.
pub fn Guess.new(
  earlier: Guess?,
  ticket: Ticket,
  jumped_from: DeviceTime,
  take since: Clock,
) -> Guess {
  first = match earlier {
    some(guess) if guess.is_open and guess.first.id < ticket.id => guess.first
    else => ticket
  }

  Guess { first, jumped_from, since, stranded_before: earlier?.stranded_before else 0 }
}

// If the counter jumps again before the device was seen to be live, whole wraps may have been lost
// at either jump. Later batches then say nothing about those in between.
pub fn Guess.note_jump(edit self, id: BatchId, run: Clock) {
  if @is_open and id != @first.id and not @was_live(run) {
    @stranded_before = max(@stranded_before, id)
  }
}

pub fn Guess.observe(edit self, point: Point) {
  if @is_open { @since.observe(point) }
}

// A prompt batch bears the guess out, unless it's part of a backlog that's still gaining. After a
// wrong guess, one of those may cross the run's clock on its way to the device's real one.
pub fn Guess.review(edit self, run: Clock, now: Estimate) {
  if @was_live(run) and @since.is_steady_at(now) { @is_open = false }
}

// Whether a batch was placed on the guess, and none from after the jump has been prompt.
pub fn Guess.awaits_a_witness(self, id: BatchId, run: Clock) -> Bool {
  @is_open and id >= @first.id and run.confirmed_at <= @jumped_from
}

// Whether a batch since the jump has been prompt, and two have agreed, as no two in a backlog do.
fn Guess.was_live(self, run: Clock) -> Bool {
  @since.is_confirmed() and run.confirmed_at > @jumped_from
}

// Whether a batch's times rest on the guess, with nothing to confirm it. Those from before the jump
// do if the run's clock has been fitted afresh since, which is to the other side alone.
pub fn Guess.affects(self, id: BatchId, run: Clock) -> Bool {
  if id < @stranded_before { return true }
  if id >= @first.id { @is_open } else { run.steady_since() >= @first.arrival }
}
