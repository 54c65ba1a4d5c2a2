// Keeps account of which of a track's batches rest on a guess, and so mustn't be locked.

part of track

// Call this before adding the batches from `first` up to the sample `end`. If they carry the track
// on from a counter that went back, or that could have begun from zero, adding them is a guess. So
// is any jump before the clock is confirmed, since nothing then says how many wraps it took.
fn Track.note_jump(edit self, first: Held, end: Wide) {
  claim if (old self).may_hide_a_restart(first.ticket, first.index, end) {
    @is_guessed_from(first.ticket.id)
  }

  claim @keeps_the_guesses_of(old self)

  ticket = first.ticket
  if end <= @newest.end() or first.index == @newest.end() { return }

  if edit @guess is some(guess) { guess.note_jump(ticket.id, @clock) }
  is_plain_loss = first.index > @newest.end() and @clock.is_confirmed()
  if is_plain_loss and not boot.had_time_by_arrival(self, ticket) { return }

  since = Clock(@profile.settings, @profile.max_drift_ppb, point_of(@profile, first))
  @guess = Guess(@guess, ticket, point_of(@profile, @newest).device_ns, since)
}

pub fn Track.review_guess(edit self, now: Estimate) {
  // **A guess stands until a batch from after the jump is prompt,** or begins the clock afresh.
  claim every id: BatchId {
    if (old self).is_unwitnessed(id) { @is_guessed(id) }
  }

  if edit @guess is some(guess) { guess.review(@clock, now) }
}

// Makes a guess of every batch so far, here or in the rival, that nothing can bear out.
pub fn Track.note_mixing_with(edit self, rival: Track) {
  claim every id: BatchId {
    if id <= max(@newest.ticket.id, rival.newest.ticket.id) { @is_guessed(id) }
  }

  claim @keeps_the_guesses_of(old self)

  @mixed_up_to = max(@mixed_up_to else 0, max(@newest.ticket.id, rival.newest.ticket.id))
}

fn Track.may_be_mixed(self, id: BatchId) -> Bool { @mixed_up_to is some(last) and id <= last }

fn Track.rests_on_a_guess(self, id: BatchId) -> Bool {
  @may_be_mixed(id) or (@guess is some(guess) and guess.affects(id, @clock))
}

// The rest of this file defines the terms that claims use.

// Whether a batch's times rest on a guess about a restart or a wrap that hasn't been accepted.
pub spec fn Track.is_guessed(self, id: BatchId) -> Bool {
  @may_be_mixed(id) or (@guess is some(guess) and guess.covers(id))
}

// Whether they do, and no batch from after the jump has been prompt.
pub spec fn Track.is_unwitnessed(self, id: BatchId) -> Bool {
  @guess is some(guess) and guess.covers(id) and not guess.has_a_witness(@clock)
}

// Whether a restart could explain batches that begin with `first` and end before the sample `end`.
// They carry the track on, from a counter that went back or could have begun from zero.
pub spec fn Track.may_hide_a_restart(self, first: Ticket, index: Int, end: Int) -> Bool {
  end > @newest.end()
    and (index < @newest.end() or (index > @newest.end() and boot.had_time_by_arrival(self, first)))
}

// Whether a batch and all that are pushed after it rest on a guess.
pub spec fn Track.is_guessed_from(self, first: BatchId) -> Bool {
  every id: BatchId {
    if id >= first { @is_guessed(id) }
  }
}

pub spec fn Track.keeps_the_guesses_of(self, before: Track) -> Bool {
  every id: BatchId {
    if before.is_guessed(id) { @is_guessed(id) }
  }
}
