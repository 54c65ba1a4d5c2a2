// Lets batches into a track, either on trust as they arrive, or by a verdict on their rival track.

part of track

// Returns a batch with its index here if it plainly belongs, and needs no verdict.
pub fn Track.place_on_trust(self, ticket: Ticket) -> Held? {
  claim if result is some(held) {
    held.ticket == ticket and held.index == @nearest_index(ticket.counter)
  }

  // **A normal wrap is invisible.**
  claim if @is_next(ticket.counter, ticket.arrival) { result?.index == @newest.end() }

  proof finds_the_next(self, ticket)
  held = Held { ticket, index: try Index.of(@nearest_index(ticket.counter)) }
  if @takes_on_trust(held) { held } else { none }
}

// Whether a batch is from after the newest, shows no time for a restart, and isn't too early.
pub fn Track.expects(self, held: Held) -> Bool {
  proved require held.index == @nearest_index(held.ticket.counter)
  claim if @is_next(held.ticket.counter, held.ticket.arrival) and @is_in_time(held.ticket) {
    result and held.index == @newest.end()
  }

  proof finds_the_next(self, held.ticket)
  point = point_of(@profile, held)
  lateness = @clock.line.lateness(point)
  is_too_early = @clock.is_settled() and -lateness > @clock.uncertainty(point.device_ns)
  held.index >= @newest.end() and @adds_too_little_for_a_restart(lateness) and not is_too_early
}

// Whether a rival's first batch past the newest here would have been taken on trust.
pub fn Track.would_trust_the_rest_of(self, rival: Track) -> Bool {
  start = @nearest_index(rival.first.counter)
  (_, some(next)) = rival.queue.around(@newest.end() - start - 1) else return false
  held = Held { ..next, index: Index.of(start + next.index) else return false }
  @takes_on_trust(held) and @adds_too_little_for_a_restart(@lateness_of(held))
}

// Adds a batch that `place_on_trust` has placed.
pub fn Track.admit(edit self, held: Held) {
  spec ticket = held.ticket
  proved require held.index == @nearest_index(held.ticket.counter)
  claim @profile == old @profile and @first == old @first and @released == old @released
  claim if old @is_rival() and ticket.arrival >= @first.arrival { @is_rival() }

  // **A normal wrap is invisible.**
  claim if (old self).is_next(ticket.counter, ticket.arrival) {
    @has_gone_on_from(old self, ticket)
  }

  // **One delayed batch doesn't shift the clock.**
  claim if old (@clock.was_last_prompt() and @is_delayed(ticket)) {
    @clock.has_the_fit_of(old @clock)
  }

  // **Keeping a batch that a restart could explain is a guess,** and no batch ends a guess.
  claim if (old self).may_hide_a_restart(ticket, held.index, held.end()) {
    @is_guessed_from(ticket.id)
  }

  claim @keeps_the_guesses_of(old self)

  claim every other: Ticket {
    @copies(other) == old @copies(other) + if other == ticket { 1 } else { 0 }
  }

  proof finds_the_next(self, held.ticket)
  @add(held)
}

fn Track.takes_on_trust(self, held: Held) -> Bool {
  counter = @profile.counter
  lateness = @lateness_of(held)

  // A counter that follows on is believed, unless there was time to lose a whole wrap of samples.
  if held.index == @newest.end() {
    return lateness - @lateness_of(@newest) < counter.wrap_time() / 2
  }

  // So is a small loss or reordering that shows no time for a restart.
  jump = counter.duration(held.index - @newest.end())
  is_too_early = @clock.is_settled() and -lateness > @leeway(counter.duration(held.end()))
  jump.abs() <= @profile.max_jump_ns()
    and @adds_too_little_for_a_restart(lateness)
    and not is_too_early
    and not boot.passes_zero(counter, -held.index, @first.counter)
}

// Whether a batch with this lateness adds too little to the newest's for a restart to have come
// between them.
fn Track.adds_too_little_for_a_restart(self, lateness: Estimate) -> Bool {
  lateness - @lateness_of(@newest) <= @profile.settings.shortest_restart_ns
}

fn Track.add(edit self, held: Held) {
  proved require @is_in_place(held)
  spec is_prompt = (old self).lateness_of(held) <= (old @profile).settings.jitter_ns
  claim if held.end() > old @newest.end() {
    @newest == held and (not is_prompt or @clock.was_last_prompt())
  }

  claim if not is_prompt and old @clock.was_last_prompt() { @clock.has_the_fit_of(old @clock) }
  claim if (old self).may_hide_a_restart(held.ticket, held.index, held.end()) {
    @is_guessed_from(held.ticket.id)
  }

  claim @keeps_the_guesses_of(old self)
  claim every other in @items() { other == held or (old @items()).has(other) }
  claim every ticket: Ticket {
    @copies(ticket) == old @copies(ticket) + copies_in([held], ticket)
  }

  @queue.add(held)
  @learn_from(held)

  // A batch that may be from a new boot says nothing about the last one.
  may_have_booted = @guess is some(guess) and guess.awaits_a_witness(held.ticket.id, @clock)
  reaches_further = @voucher is not some(voucher) or held.end() > voucher.end()
  if reaches_further and not @is_late_enough_for_a_restart(held) and not may_have_booted {
    @voucher = held
  }
}

fn Track.learn_from(edit self, held: Held) {
  proved require @is_in_place(held)

  point = point_of(@profile, held)
  if held.end() <= @newest.end() { return @clock.observe_overtaken(point) }

  @note_jump(held, held.end())
  @is_draining = @drains_with(held)
  step = held.end() - @newest.end()
  @shortest_step = min(@shortest_step else step, step)
  if @lateness_of(held) <= @leeway(point.device_ns) {
    @on_time_at = max(@on_time_at, held.ticket.arrival)
  }

  proof takes_longer(@profile.counter, @newest.end() - 1, held.end() - 1)
  @newest = held
  @clock.observe(point)
  if edit @guess is some(guess) { guess.observe(point) }
}

// A backlog begins with a stall, and lasts while its batches gain. One that comes at over twice the
// sampling pace is plain without that.
fn Track.drains_with(self, held: Held) -> Bool {
  settings = @profile.settings
  gain = @lateness_of(@newest) - @lateness_of(held)
  -gain > settings.shortest_restart_ns
    or (@is_draining and gain > settings.jitter_ns)
    or 2 * gain > @profile.counter.duration(held.end() - @newest.end())
}

// Whether every batch would have an index in a run where the first batch had this one.
pub fn Track.fits_at(self, index: Distance) -> Bool {
  Index.of(index) is not none and @held().all(held => Index.of(held.index + index) is not none)
}

// Takes over a rival's batches, given the index here of its first.
pub fn Track.absorb(edit self, take rival: Track, index: Distance) {
  proved require rival.fits_at(index)
  proved require rival.profile == @profile and @leads_to(index, rival.first.counter)
  claim @profile == old @profile and @first == old @first
  claim every ticket: Ticket {
    @copies(ticket) == old @copies(ticket) + (old rival).copies(ticket)
  }

  // **Keeping a rival that a restart could explain is a guess,** whichever verdict let it in.
  claim if (old self).may_hide_a_restart(old rival.first, index, index + old rival.newest.end()) {
    @is_guessed_from(old rival.first.id)
  }

  claim @keeps_the_guesses_of(old self)

  // The first batch to arrive may be a resend, or have overtaken others, and then `add` wouldn't
  // see it jump.
  @note_jump(Held { ticket: rival.first, index }, index + rival.newest.end())

  batches = rival.queue.all()
  for at, held in batches {
    invariant every ticket: Ticket {
      @copies(ticket) == old @copies(ticket) + copies_in(batches[..at], ticket)
    }

    proof leads_on(
      @profile.counter, @first.counter, index, rival.first.counter, held.index, held.ticket.counter,
    )
    @add(Held { ..held, index: held.index + index })
  }
}

// The rest of this file defines the terms that claims use.

// Whether the counter has advanced by just the newest batch to reach this one, across a wrap or
// not, and this one has come within half a wrap's time.
pub spec fn Track.is_next(self, counter: u64, arrival: Int) -> Bool {
  last = @newest.ticket
  arrival - last.arrival < @profile.counter.wrap_time() / 2
    and @newest.end() <= max_index
    and any ticks: u64 {
      @profile.counter.has_advanced(last.counter, counter, ticks, last.count)
    }
}

// Whether this is the same run as before, and a batch has joined its end with no gap.
pub spec fn Track.has_gone_on_from(self, before: Track, ticket: Ticket) -> Bool {
  @first == before.first
    and @released == before.released
    and @newest.ticket == ticket
    and @newest.index == before.newest.end()
    and (@clock.was_last_prompt() or before.is_delayed(ticket))
}

// How late a batch that has just arrived is, with the fewest wraps from the newest.
spec fn Track.lateness_on_arrival(self, ticket: Ticket) -> Int {
  ticket.arrival - @time_of(@nearest_index(ticket.counter) + ticket.count - 1)
}

pub spec fn Track.is_delayed(self, ticket: Ticket) -> Bool {
  @lateness_on_arrival(ticket) > @profile.settings.jitter_ns
}

pub spec fn Track.leaves_time_for_a_restart(self, ticket: Ticket) -> Bool {
  @lateness_on_arrival(ticket) > @profile.settings.shortest_restart_ns
}

// Whether a batch is no earlier than the jitter allows, and is delayed by no more than the newest
// was and the shortest restart.
pub spec fn Track.is_in_time(self, ticket: Ticket) -> Bool {
  settings = @profile.settings
  -settings.jitter_ns
    <= @lateness_on_arrival(ticket)
    <= @lateness_of(@newest) + settings.shortest_restart_ns
}
