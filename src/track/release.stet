// Dates a track's batches when they're due, and gives them to the timeline.

part of track

// Releases every batch that had arrived by `cutoff`, and those that belong before it. If it meets a
// long loss, it stops there and returns false, and the batches that are left are a new run.
pub fn Track.release(edit self, cutoff: Wide, edit timeline: Timeline) -> Bool {
  require cutoff <= 1 << 100
  proved require @is_awaited_by(timeline) and @is_linked_to(timeline)
  claim @is_linked_to(timeline)
  claim @profile == old @profile and @first == old @first
  claim timeline.has_only_released(@profile.device, old timeline)
  claim every ticket: Ticket {
    timeline.awaits(@profile, ticket) - @copies(ticket)
      == (old timeline).awaits(@profile, ticket) - old @copies(ticket)
  }

  claim every ticket: Ticket {
    if result and ticket.arrival <= cutoff { @copies(ticket) == 0 }
  }

  // **Only a long loss ends a run here,** and otherwise it keeps its number and its clock.
  claim if result {
    @run_number(timeline) == (old self).run_number(old timeline)
      and identical(@clock, old @clock)
      and @newest == old @newest
  } else {
    (old self).has_a_long_loss(timeline) and @steps_left() < (old self).steps_left()
  }

  // **Times that rest on a guess are never locked.**
  claim every samples: Samples {
    if timeline.has_placed(samples, old timeline) and (old self).is_guessed(samples.id) {
      samples.quality != :locked
    }
  }

  // **A late batch isn't locked until a later one shows that the device didn't pause.**
  claim every samples: Samples {
    if timeline.has_placed(samples, old timeline) and (old self).may_follow_a_pause(samples.id) {
      samples.quality != :locked
    }
  }

  // **Times come from the track's clock,** and all are in one run.
  claim every samples: Samples {
    if timeline.has_placed(samples, old timeline) {
      samples.run == (old self).run_number(old timeline)
        and (old self).has_dated(samples, old timeline)
    }
  }

  // The clock may have moved since the voucher came.
  vouched_to = if @voucher is some(held) and not @is_late_enough_for_a_restart(held) {
    held.end()
  } else {
    none
  }

  dues = @queue.take_due(cutoff)
  if dues.any(due => due.held == @voucher) { @voucher = none }

  spec batches = dues.map(due => due.held)
  prove every ticket: Ticket {
    old @copies(ticket) == copies_in(batches, ticket) + @copies(ticket)
  }

  for at, due in dues {
    invariant @released == old @released
      or (at > 0 and @released is some(last) and batches.has(last))
    invariant old @released is not some(was)
      or (@released is some(last) and was.end() <= last.end())
    invariant every held in batches[..at] {
      timeline.has_handed_back(held.ticket.id)
        or (@released is some(last) and held.end() <= last.end())
    }

    invariant every samples: Samples {
      if timeline.has_placed(samples, old timeline) {
        samples.run == @run_number(timeline)
          and (old self).has_dated(samples, old timeline)
          and (samples.quality != :locked or not @is_guessed(samples.id))
          and (samples.quality != :locked or not (old self).may_follow_a_pause(samples.id))
      }
    }

    invariant timeline.has_only_released(@profile.device, old timeline)
    invariant every ticket: Ticket {
      timeline.awaits(@profile, ticket)
        == (old timeline).awaits(@profile, ticket) - copies_in(batches[..at], ticket)
    }

    if @is_cut_off(due.held) {
      proof finds_the_loss(old self, at, @released, timeline)
      prove dues.size + @items().size == (old @items()).size
      @end_run(edit timeline)
      @begin_run(dues[at..].map(left => left.held) + @queue.all())
      return false
    }

    proof counts_the_next(batches, at)
    is_vouched_for = vouched_to is some(end) and due.held.end() < end
    @release_one(
      due,
      may_have_paused: not is_vouched_for and @is_late_enough_for_a_restart(due.held),
      edit timeline,
    )
  }

  true
}

// Whether a long loss lies before a batch, and its counter doesn't follow on exactly. Verdicts
// leave few of these, such as one that old data didn't fill in time.
fn Track.is_cut_off(self, held: Held) -> Bool {
  last = @released else return false
  count = last.ticket.count
  held.index > last.end()
    and not @profile.allows_gap(held.index - last.end())
    and @profile.counter.nearest_distance(last.ticket.counter, held.ticket.counter, count) != count
}

// Gives the revisions that the run is still owed.
pub fn Track.end_run(self, edit timeline: Timeline) {
  claim timeline.has_only_revised(@profile.device, old timeline)
    and not timeline.has_ledger(@profile.device)

  timeline.end_run(@profile, @clock.settled_drift_ppb())
}

// Makes a new run of these batches alone, with a clock that's fitted to them.
fn Track.begin_run(edit self, batches: [Held]) {
  proved require not batches.is_empty() and every held in batches { @is_in_place(held) }
  claim @profile == old @profile and @first == old @first and @released is none
  claim @keeps_the_guesses_of(old self) and @items().size == batches.size
  claim every ticket: Ticket { @copies(ticket) == copies_in(batches, ticket) }

  var next = holding(@profile, @first, batches[0])
  for at in 1..batches.size { next.add(batches[at]) }

  self = Track { ..next, guess: @guess, mixed_up_to: @mixed_up_to }
}

fn Track.release_one(edit self, due: Due, may_have_paused: Bool, edit timeline: Timeline) {
  proved require timeline.awaits(@profile, due.held.ticket) == 1
  proved require @is_in_place(due.held) and @is_linked_to(timeline) and not @is_cut_off(due.held)
  claim (@released == old @released and timeline.has_handed_back(due.held.ticket.id))
    or (@released == due.held and (old @released is not some(last) or last.end() <= due.held.index))
  claim timeline.has_released(due.held.ticket.id, old timeline) and @is_linked_to(timeline)
  claim @run_number(timeline) == (old self).run_number(old timeline)
  claim every samples: Samples {
    if timeline.has_placed(samples, old timeline) {
      samples.run == @run_number(timeline)
        and @has_dated_as(samples, due.held, (old timeline).link_delay_of(@profile.device))
        and (samples.quality != :locked or not (may_have_paused or @is_guessed(samples.id)))
    }
  }

  Due { held, latest } = due
  id = held.ticket.id
  if @released is some(last) and held.index < last.end() { return timeline.reject(id, :overlaps) }

  quality = @quality_of(held, may_have_paused)
  proposal = @propose(held, latest, quality) else return timeline.reject(id, :no_room)
  proof measures_the_gap(self, held, timeline)
  if timeline.place(id, proposal) { @released = held }
}

// Returns none if the batch's times, or the gap before it, are too far out for an event to hold.
fn Track.propose(self, held: Held, latest: Time, quality: Quality) -> Proposal? {
  from = try to_time(@time_of(held.index - 1))
  to = try to_time(@time_of(held.end() - 1))
  link: Link = match @released {
    some(last) => :skips(try Size.of(held.index - last.end()))
    none => :begins_run
  }

  Proposal {
    link,
    index: held.index,
    count: held.ticket.count,
    from,
    to,
    latest,
    quality,
    // Stretching a batch by 1% would show in its spectrum, however short the batch is.
    tolerance: min(@profile.settings.jitter_ns, (to - from) / 100),
  }
}

fn Track.quality_of(self, held: Held, may_have_paused: Bool) -> Quality {
  quality = @clock.quality(point_of(@profile, held).device_ns)
  is_guessed = @rests_on_a_guess(held.ticket.id)
  if quality == :locked and (is_guessed or may_have_paused) { :holdover } else { quality }
}

// The timeline would pull a time that's past `max_time` back to its arrival anyway.
fn to_time(time: Wide) -> Time? { Time.of(min(time, max_time)) }

// Hands every batch back as a stray.
pub fn Track.reject(take self, edit timeline: Timeline) {
  proved require @is_awaited_by(timeline)
  claim timeline.has_only_released(old @profile.device, old timeline)
  claim timeline.has_ledger(old @profile.device) == (old timeline).has_ledger(old @profile.device)
  claim timeline.last_placed(old @profile.device) == (old timeline).last_placed(old @profile.device)
  claim every ticket: Ticket {
    timeline.awaits(old @profile, ticket)
      == (old timeline).awaits(old @profile, ticket) - old @copies(ticket)
  }

  batches = @queue.all()
  for at, held in batches {
    invariant timeline.has_only_released(@profile.device, old timeline)
    invariant every ticket: Ticket {
      timeline.awaits(@profile, ticket)
        == (old timeline).awaits(@profile, ticket) - copies_in(batches[..at], ticket)
    }

    proof counts_the_next(batches, at)
    timeline.reject(held.ticket.id, :stray)
  }
}

// The rest of this file defines the terms that claims use.

// Whether the device's last batch on the timeline is the last that this track released.
pub spec fn Track.is_linked_to(self, timeline: Timeline) -> Bool {
  held = @released else return not timeline.has_ledger(@profile.device)
  timeline.has_ledger_if(true, @profile.device)
    and timeline.last_placed(@profile.device) is some(last)
    and last.batch.counter == held.ticket.counter
    and last.times_ns.size == held.ticket.count
    and @is_in_place(held)
}

// Whether a long loss lies before a batch that's held. The samples of any that the timeline has
// handed back count as lost, since they become a gap.
pub spec fn Track.has_a_long_loss(self, timeline: Timeline) -> Bool {
  opaque
  any later in @items() {
    (@released is some(last) and @has_a_long_loss_between(last, later, timeline))
      or any earlier in @items() { @has_a_long_loss_between(earlier, later, timeline) }
  }
}

spec fn Track.has_a_long_loss_between(
  self,
  earlier: Held,
  later: Held,
  timeline: Timeline,
) -> Bool {
  missing = later.index - earlier.end()
  not @profile.may_skip(earlier.ticket.counter, earlier.ticket.count, missing, later.ticket.counter)
    and (@released is not some(last) or last.end() <= earlier.end())
    and every held in @items() {
      if held.end() > earlier.end() and held.index < later.index {
        timeline.has_handed_back(held.ticket.id)
      }
    }
}

// This falls each time that a long loss ends a run.
pub spec fn Track.steps_left(self) -> Int {
  2 * @items().size + if @released is none { 0 } else { 1 }
}

// Whether a batch arrived later than the shortest restart, as did all that have later samples.
pub spec fn Track.may_follow_a_pause(self, id: BatchId) -> Bool {
  every held in @items() {
    if held.ticket.id == id {
      @came_late(held)
        and every later in @items() { later.end() <= held.end() or @came_late(later) }
    }
  }
}

spec fn Track.came_late(self, held: Held) -> Bool {
  held.ticket.arrival - @time_of(held.end() - 1) > @profile.settings.shortest_restart_ns
}

// The number that the track's samples are released under.
pub spec fn Track.run_number(self, timeline: Timeline) -> Int {
  timeline.last_run(@profile.device) + if @released is none { 1 } else { 0 }
}

// Whether samples are a batch that's held here, with the clock's times less the link's delay to
// within the jitter, or else marked as adjusted.
pub spec fn Track.has_dated(self, samples: Samples, timeline: Timeline) -> Bool {
  any held in @items() {
    @has_dated_as(samples, held, timeline.link_delay_of(@profile.device))
  }
}

spec fn Track.has_dated_as(self, samples: Samples, held: Held, delay: Int) -> Bool {
  from = min(@time_of(held.index - 1), max_time) - delay
  to = min(@time_of(held.end() - 1), max_time) - delay
  samples.id == held.ticket.id
    and (samples.quality == :adjusted
      or promises.spans(samples.times_ns, from, to, @profile.settings.jitter_ns))
}

// Whether the timeline is waiting for every batch that's held, and none is held twice.
pub spec fn Track.is_awaited_by(self, timeline: Timeline) -> Bool {
  every ticket: Ticket { @copies(ticket) <= timeline.awaits(@profile, ticket) }
}
