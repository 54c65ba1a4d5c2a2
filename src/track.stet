// Batches whose counters belong together, with the clock that's fitted to them. A track puts them
// in order, and holds them until they're due.

part proofs/track

import ./clock { Clock }
import ./counter {
  Counter, Distance, Index, Span, Wide, leads_back, leads_on, max_index, takes_longer,
  wraps_are_invisible,
}
import ./events { Arrival, BatchId, Quality, Samples, max_time }
import ./guess { Guess }
import ./line { Estimate, Point, rises }
import ./logger { Profile }
import ./promises
import ./queue { Due, Held, Queue, copies_in }
import ./timeline { Count, Link, Proposal, Ticket, Time, Timeline }

pub type Track {
  pub readonly profile: Profile,
  pub readonly clock: Clock,
  // The batch that began the track, which its indexes count from.
  pub readonly first: Ticket,
  // The batch that reaches furthest, whether or not it has been released.
  pub readonly newest: Held,
  // The arrival of the latest new batch that was within the clock's leeway.
  pub readonly on_time_at: Arrival,
  // Whether the newest batch may have come in a backlog.
  pub readonly is_draining: Bool = true,
  // The fewest samples by which a batch has taken the track further, which shows how often the
  // device sends.
  pub readonly shortest_step: Distance? = none,
  queue: Queue,
  // Of the held batches that weren't late enough for a restart, the one that reaches furthest. It
  // shows that the device didn't pause before it.
  voucher: Held?,
  // The last batch of the run that was given times.
  pub readonly released: Held? = none,
  // The latest jump in the counter that a restart could explain.
  guess: Guess? = none,
  // Old samples may be mixed in with the batches up to this one.
  mixed_up_to: BatchId? = none,
}
  claim @is_in_place(@newest) and every held in @items() { @is_in_place(held) }
  claim if @voucher is some(held) { @items().has(held) }
  claim @clock.settings == @profile.settings
  claim @clock.has_no_anchor_after(@profile.counter.duration(@newest.end() - 1))

pub fn Track.new(profile: Profile, ticket: Ticket) -> Track {
  claim result.profile == profile and result.first == ticket and result.is_rival()
  claim every other: Ticket {
    result.copies(other) == if other == ticket { 1 } else { 0 }
  }

  holding(profile, ticket, Held { ticket, index: 0 })
}

// A track with just one batch, whose index counts from `first`.
fn holding(profile: Profile, first: Ticket, held: Held) -> Track {
  proved require profile.counter.leads(first.counter, held.index, held.ticket.counter)

  clock = Clock(profile.settings, profile.max_drift_ppb, point_of(profile, held))
  var queue = Queue()
  queue.add(held)
  Track {
    profile,
    clock,
    first,
    newest: held,
    on_time_at: held.ticket.arrival,
    queue,
    voucher: held,
  }
}

// A batch can't leave its device before its last sample is taken, so that's the one to compare with
// its arrival.
fn point_of(profile: Profile, held: Held) -> Point {
  Point { device_ns: profile.counter.duration(held.end() - 1), collector_ns: held.ticket.arrival }
}

// When the clock says that a sample was taken.
pub fn Track.time_of(self, index: Distance) -> Estimate {
  @clock.line.time_at(@profile.counter.duration(index))
}

// When the first sample was taken at the latest, if the last was taken by `deadline`. No earlier
// time than `-max_time` can be released.
pub fn Track.began_by(self, deadline: Estimate?) -> Estimate {
  own = @time_of(0)
  length = @profile.counter.duration(@newest.end())
  max(min(own, (deadline else return own) - length), -max_time)
}

// How long after the clock says that a batch's last sample was taken it arrived.
pub fn Track.lateness_of(self, held: Held) -> Estimate {
  @clock.line.lateness(point_of(@profile, held))
}

// Whether a batch is so late that its device could have restarted or paused before it.
pub fn Track.is_late_enough_for_a_restart(self, held: Held) -> Bool {
  @lateness_of(held) > @profile.settings.shortest_restart_ns
}

// Whether a batch would be that late, with the fewest wraps from the newest.
pub fn Track.would_be_late_enough_for_a_restart(self, ticket: Ticket) -> Bool {
  claim if result { @leaves_time_for_a_restart(ticket) }

  Index.of(@nearest_index(ticket.counter)) is some(index)
    and @is_late_enough_for_a_restart(Held { ticket, index })
}

// The batches that haven't been released, in the order of their samples.
pub fn Track.held(self) -> List<Held> { @queue.all() }
pub fn Track.earliest(self) -> Held? { @queue.get(0) }
pub fn Track.size(self) -> Int { @queue.size() }
pub fn Track.is_lone(self) -> Bool { @size() == 1 }

// The index that a counter's reading has if it's within half a wrap of the newest batch's end.
pub fn Track.nearest_index(self, reading: u64) -> Distance {
  claim @leads_to(result, reading)

  last = @newest.ticket
  distance = @profile.counter.nearest_distance(last.counter, reading, last.count)
  @newest.index + distance
}

// Whether a reading is the one that the newest batch leads to, give or take whole wraps.
pub fn Track.ends_at_reading(self, reading: u64) -> Bool {
  @nearest_index(reading) == @newest.end()
}

// Whether a batch is from after the newest, shows no time for a restart, and isn't too early.
pub fn Track.expects(self, ticket: Ticket) -> Bool {
  claim if @is_next(ticket.counter, ticket.arrival) and @is_in_time(ticket) {
    result and @ends_at_reading(ticket.counter)
  }

  proof finds_the_next(self, ticket)
  index = Index.of(@nearest_index(ticket.counter)) else return false
  point = point_of(@profile, Held { ticket, index })
  lateness = @clock.line.lateness(point)
  is_too_early = @clock.is_settled() and -lateness > @clock.uncertainty(point.device_ns)
  index >= @newest.end() and @adds_too_little_for_a_restart(lateness) and not is_too_early
}

// Adds a batch if it plainly belongs here, and returns whether it did.
pub fn Track.offer(edit self, ticket: Ticket) -> Bool {
  claim @profile == old @profile and @first == old @first and @released == old @released
  claim if old @is_rival() and ticket.arrival >= @first.arrival { @is_rival() }
  claim if not result { identical(self, old self) }

  // **A normal wrap is invisible.**
  claim if (old self).is_next(ticket.counter, ticket.arrival) {
    result and @has_gone_on_from(old self, ticket)
  }

  // **One delayed batch doesn't shift the clock.**
  claim if old (@clock.was_last_prompt() and @is_delayed(ticket)) {
    @clock.has_the_fit_of(old @clock)
  }

  // **Keeping a batch that a restart could explain is a guess,** and no batch ends a guess.
  spec place = (old self).nearest_index(ticket.counter)
  claim if result and (old self).may_hide_a_restart(ticket, place, place + ticket.count) {
    @is_guessed_from(ticket.id)
  }

  claim @keeps_the_guesses_of(old self)

  claim every other: Ticket {
    @copies(other) == old @copies(other) + if result and other == ticket { 1 } else { 0 }
  }

  proof finds_the_next(self, ticket)
  index = Index.of(@nearest_index(ticket.counter)) else return false
  held = Held { ticket, index }
  if not @takes_on_trust(held) { return false }

  @add(held)
  true
}

// Whether a batch plainly belongs here, and needs no verdict.
fn Track.takes_on_trust(self, held: Held) -> Bool {
  counter = @profile.counter
  lateness = @lateness_of(held)

  // A counter that follows on is believed, unless there was time to lose a whole wrap of samples.
  if held.index == @newest.end() {
    return lateness - @lateness_of(@newest) < counter.wrap_time() / 2
  }

  // So is a small loss or reordering that shows no time for a restart.
  jump = counter.duration(held.index - @newest.end())
  is_too_early = @clock.is_settled() and -lateness > @leeway(counter.duration(held.end()))
  is_before_zero = counter.duration(-held.index) > counter.uptime(@first.counter)
  jump.abs() <= @profile.max_jump_ns()
    and @adds_too_little_for_a_restart(lateness)
    and not is_too_early
    and not is_before_zero
}

// Whether a batch with this lateness adds too little to the newest's for a restart to have come
// between them.
fn Track.adds_too_little_for_a_restart(self, lateness: Estimate) -> Bool {
  lateness - @lateness_of(@newest) <= @profile.settings.shortest_restart_ns
}

// Whether a rival's first batch past the newest here would have been taken on trust.
pub fn Track.would_trust_the_rest_of(self, rival: Track) -> Bool {
  start = @nearest_index(rival.first.counter)
  (_, some(next)) = rival.queue.around(@newest.end() - start - 1) else return false
  held = Held { ..next, index: Index.of(start + next.index) else return false }
  @takes_on_trust(held) and @adds_too_little_for_a_restart(@lateness_of(held))
}

// Whether the counter jumps across zero in a backlog, or back to just after it. A restart there
// needn't add any delay, since the backlog can gain all that it took.
pub fn Track.jumps_to_zero(self, ticket: Ticket) -> Bool {
  claim if @is_next(ticket.counter, ticket.arrival) { not result }

  proof finds_the_next(self, ticket)
  if not @is_draining { return false }

  counter = @profile.counter
  reading = ticket.counter
  jump = counter.duration(@nearest_index(reading) - @newest.end())
  counter.uptime(reading) < jump or (jump < 0 and @profile.is_near_zero(reading))
}

// Whether a batch that doesn't follow on would make a young clock earlier, with no backlog to
// explain that.
pub fn Track.leaps_to(self, ticket: Ticket) -> Bool {
  index = Index.of(@nearest_index(ticket.counter)) else return false
  (@clock.is_confirmed() or @is_lone())
    and index != @newest.end()
    and -@lateness_of(Held { ticket, index }) > @profile.settings.jitter_ns
}

// How far a batch can be from the clock without any suspicion of a restart.
pub fn Track.leeway(self, device_ns: Span) -> Wide {
  @clock.uncertainty(device_ns) + @profile.settings.shortest_restart_ns
}

// Whether a counter that had this reading at `time` could have started from zero after the newest
// sample.
pub fn Track.could_have_booted(self, reading: u64, time: Estimate) -> Bool {
  counter = @profile.counter
  uptime = counter.uptime(reading)
  booted_at = time - uptime
  booted_at + @leeway(counter.duration(@newest.end()) + uptime) >= @time_of(@newest.end())
}

// Call this before adding the batches from `first` up to the sample `end`. If they carry the track
// on from a counter that went back, or that could have begun from zero, adding them is a guess. So
// is any jump before the clock is confirmed, since nothing then says how many wraps it took.
fn Track.note_jump(edit self, first: Held, end: Wide) {
  claim if (old self).may_hide_a_restart(first.ticket, first.index, end) {
    @is_guessed_from(first.ticket.id)
  }

  claim @keeps_the_guesses_of(old self)

  ticket = first.ticket
  if end <= @newest.end() or first.index == @newest.end() { return }

  if edit @guess is some(guess) { guess.note_jump(ticket.id, @clock) }
  is_plain_loss = first.index > @newest.end() and @clock.is_confirmed()
  if is_plain_loss and not @could_have_booted(ticket.counter, ticket.arrival) { return }

  since = Clock(@profile.settings, @profile.max_drift_ppb, point_of(@profile, first))
  @guess = Guess(@guess, ticket, point_of(@profile, @newest).device_ns, since)
}

pub fn Track.review_guess(edit self, now: Estimate) {
  // **A guess stands until a batch from after the jump is prompt,** or begins the clock afresh.
  claim every id: BatchId {
    if (old self).is_unwitnessed(id) { @is_guessed(id) }
  }

  if edit @guess is some(guess) { guess.review(@clock, now) }
}

// Makes a guess of every batch so far, here or in the rival, that nothing can bear out.
pub fn Track.note_mixing_with(edit self, rival: Track) {
  claim every id: BatchId {
    if id <= max(@newest.ticket.id, rival.newest.ticket.id) { @is_guessed(id) }
  }

  claim @keeps_the_guesses_of(old self)

  @mixed_up_to = max(@mixed_up_to else 0, max(@newest.ticket.id, rival.newest.ticket.id))
}

fn Track.may_be_mixed(self, id: BatchId) -> Bool { @mixed_up_to is some(last) and id <= last }

fn Track.add(edit self, held: Held) {
  proved require @is_in_place(held)
  spec is_prompt = (old self).lateness_of(held) <= (old @profile).settings.jitter_ns
  claim if held.end() > old @newest.end() {
    @newest == held and (not is_prompt or @clock.was_last_prompt())
  }

  claim if not is_prompt and old @clock.was_last_prompt() { @clock.has_the_fit_of(old @clock) }
  claim if (old self).may_hide_a_restart(held.ticket, held.index, held.end()) {
    @is_guessed_from(held.ticket.id)
  }

  claim @keeps_the_guesses_of(old self)
  claim every other in @items() { other == held or (old @items()).has(other) }
  claim every ticket: Ticket {
    @copies(ticket) == old @copies(ticket) + copies_in([held], ticket)
  }

  @queue.add(held)
  @learn_from(held)

  // A batch that may be from a new boot says nothing about the last one.
  may_have_booted = @guess is some(guess) and guess.awaits_a_witness(held.ticket.id, @clock)
  reaches_further = @voucher is not some(voucher) or held.end() > voucher.end()
  if reaches_further and not @is_late_enough_for_a_restart(held) and not may_have_booted {
    @voucher = held
  }
}

fn Track.learn_from(edit self, held: Held) {
  proved require @is_in_place(held)

  point = point_of(@profile, held)
  if held.end() <= @newest.end() { return @clock.observe_overtaken(point) }

  @note_jump(held, held.end())
  @is_draining = @drains_with(held)
  step = held.end() - @newest.end()
  @shortest_step = min(@shortest_step else step, step)
  if @lateness_of(held) <= @leeway(point.device_ns) {
    @on_time_at = max(@on_time_at, held.ticket.arrival)
  }

  proof takes_longer(@profile.counter, @newest.end() - 1, held.end() - 1)
  @newest = held
  @clock.observe(point)
  if edit @guess is some(guess) { guess.observe(point) }
}

// A backlog begins with a stall, and lasts while its batches gain. One that comes at over twice the
// sampling pace is plain without that.
fn Track.drains_with(self, held: Held) -> Bool {
  settings = @profile.settings
  gain = @lateness_of(@newest) - @lateness_of(held)
  -gain > settings.shortest_restart_ns
    or (@is_draining and gain > settings.jitter_ns)
    or 2 * gain > @profile.counter.duration(held.end() - @newest.end())
}

// Whether a batch would fit in a gap that hasn't been released yet.
pub fn Track.has_hole_for(self, index: Distance, count: Count) -> Bool {
  (before, after) = @queue.around(index)
  start = (before else @released)?.end() else return false
  start <= index and after is some(next) and index + count <= next.index
}

pub fn Track.holds_any_of(self, index: Distance, count: Count) -> Bool {
  (before, after) = @queue.around(index)
  (before is some(last) and last.end() > index)
    or (after is some(next) and next.index < index + count)
}

// Whether a batch fits just before one that overtook it by less than the hold, and no wrap earlier
// is held too.
pub fn Track.keeps_a_place_for(self, index: Wide, ticket: Ticket) -> Bool {
  require -(1 << 67) <= index <= 1 << 67

  (before, some(next)) = @queue.around(index) else return false
  counter = @profile.counter
  ((before else @released) is not some(last) or last.end() <= index)
    and index + ticket.count <= next.index
    and ticket.arrival - next.ticket.arrival < @profile.settings.hold_ns
    and @earliest() is some(first)
    and index - first.index < counter.samples_in(counter.wrap_time())
}

// Whether it keeps one for all but `spare` of the batches that it has passed, of a rival whose
// first has this index.
pub fn Track.keeps_places_for(self, rival: Track, index: Distance, spare: Size) -> Bool {
  var left = spare
  for at in 0..rival.size() {
    held = rival.queue.get(at) else break
    if index + held.index >= @newest.end() { break }
    if @keeps_a_place_for(index + held.index, held.ticket) { continue }
    if left == 0 { return false }
    left -= 1
  }

  true
}

// Whether every batch would have an index in a run where the first batch had this one.
pub fn Track.fits_at(self, index: Distance) -> Bool {
  Index.of(index) is not none and @held().all(held => Index.of(held.index + index) is not none)
}

// Takes over a rival's batches, given the index here of its first.
pub fn Track.absorb(edit self, take rival: Track, index: Distance) {
  proved require rival.fits_at(index)
  proved require rival.profile == @profile and @leads_to(index, rival.first.counter)
  claim @profile == old @profile and @first == old @first
  claim every ticket: Ticket {
    @copies(ticket) == old @copies(ticket) + (old rival).copies(ticket)
  }

  // **Keeping a rival that a restart could explain is a guess,** whichever verdict let it in.
  claim if (old self).may_hide_a_restart(old rival.first, index, index + old rival.newest.end()) {
    @is_guessed_from(old rival.first.id)
  }

  claim @keeps_the_guesses_of(old self)

  // The first batch to arrive may be a resend, or have overtaken others, and then `add` wouldn't
  // see it jump.
  @note_jump(Held { ticket: rival.first, index }, index + rival.newest.end())

  batches = rival.queue.all()
  for at, held in batches {
    invariant every ticket: Ticket {
      @copies(ticket) == old @copies(ticket) + copies_in(batches[..at], ticket)
    }

    proof leads_on(
      @profile.counter, @first.counter, index, rival.first.counter, held.index, held.ticket.counter,
    )
    @add(Held { ..held, index: held.index + index })
  }
}

// Hands every batch back as a stray.
pub fn Track.reject(take self, edit timeline: Timeline) {
  proved require @is_awaited_by(timeline)
  claim timeline.has_only_released(old @profile.device, old timeline)
  claim timeline.has_ledger(old @profile.device) == (old timeline).has_ledger(old @profile.device)
  claim timeline.last_placed(old @profile.device) == (old timeline).last_placed(old @profile.device)
  claim every ticket: Ticket {
    timeline.awaits(old @profile, ticket)
      == (old timeline).awaits(old @profile, ticket) - old @copies(ticket)
  }

  batches = @queue.all()
  for at, held in batches {
    invariant timeline.has_only_released(@profile.device, old timeline)
    invariant every ticket: Ticket {
      timeline.awaits(@profile, ticket)
        == (old timeline).awaits(@profile, ticket) - copies_in(batches[..at], ticket)
    }

    proof counts_the_next(batches, at)
    timeline.reject(held.ticket.id, :stray)
  }
}

// Releases every batch that had arrived by `cutoff`, and those that belong before it. If it meets a
// long loss, it stops there and returns false, and the batches that are left are a new run.
pub fn Track.release(edit self, cutoff: Wide, edit timeline: Timeline) -> Bool {
  require cutoff <= 1 << 100
  proved require @is_awaited_by(timeline) and @is_linked_to(timeline)
  claim @is_linked_to(timeline)
  claim @profile == old @profile and @first == old @first
  claim timeline.has_only_released(@profile.device, old timeline)
  claim every ticket: Ticket {
    timeline.awaits(@profile, ticket) - @copies(ticket)
      == (old timeline).awaits(@profile, ticket) - old @copies(ticket)
  }

  claim every ticket: Ticket {
    if result and ticket.arrival <= cutoff { @copies(ticket) == 0 }
  }

  // **Only a long loss ends a run here,** and otherwise it keeps its number and its clock.
  claim if result {
    @run_number(timeline) == (old self).run_number(old timeline)
      and identical(@clock, old @clock)
      and @newest == old @newest
  } else {
    (old self).has_a_long_loss(timeline) and @steps_left() < (old self).steps_left()
  }

  // **Times that rest on a guess are never locked.**
  claim every samples: Samples {
    if timeline.has_placed(samples, old timeline) and (old self).is_guessed(samples.id) {
      samples.quality != :locked
    }
  }

  // **A late batch isn't locked until a later one shows that the device didn't pause.**
  claim every samples: Samples {
    if timeline.has_placed(samples, old timeline) and (old self).may_follow_a_pause(samples.id) {
      samples.quality != :locked
    }
  }

  // **Times come from the track's clock,** and all are in one run.
  claim every samples: Samples {
    if timeline.has_placed(samples, old timeline) {
      samples.run == (old self).run_number(old timeline)
        and (old self).has_dated(samples, old timeline)
    }
  }

  // The clock may have moved since the voucher came.
  vouched_to = if @voucher is some(held) and not @is_late_enough_for_a_restart(held) {
    held.end()
  } else {
    none
  }

  dues = @queue.take_due(cutoff)
  if dues.any(due => due.held == @voucher) { @voucher = none }

  spec batches = dues.map(due => due.held)
  prove every ticket: Ticket {
    old @copies(ticket) == copies_in(batches, ticket) + @copies(ticket)
  }

  for at, due in dues {
    invariant @released == old @released
      or (at > 0 and @released is some(last) and batches.has(last))
    invariant old @released is not some(was)
      or (@released is some(last) and was.end() <= last.end())
    invariant every held in batches[..at] {
      timeline.has_handed_back(held.ticket.id)
        or (@released is some(last) and held.end() <= last.end())
    }

    invariant every samples: Samples {
      if timeline.has_placed(samples, old timeline) {
        samples.run == @run_number(timeline)
          and (old self).has_dated(samples, old timeline)
          and (samples.quality != :locked or not @is_guessed(samples.id))
          and (samples.quality != :locked or not (old self).may_follow_a_pause(samples.id))
      }
    }

    invariant timeline.has_only_released(@profile.device, old timeline)
    invariant every ticket: Ticket {
      timeline.awaits(@profile, ticket)
        == (old timeline).awaits(@profile, ticket) - copies_in(batches[..at], ticket)
    }

    if @is_cut_off(due.held) {
      proof finds_the_loss(old self, at, @released, timeline)
      prove dues.size + @items().size == (old @items()).size
      @end_run(edit timeline)
      @begin_run(dues[at..].map(left => left.held) + @queue.all())
      return false
    }

    proof counts_the_next(batches, at)
    is_vouched_for = vouched_to is some(end) and due.held.end() < end
    @release_one(
      due,
      may_have_paused: not is_vouched_for and @is_late_enough_for_a_restart(due.held),
      edit timeline,
    )
  }

  true
}

// Whether a long loss lies before a batch, and its counter doesn't follow on exactly. Verdicts
// leave few of these, such as one that old data didn't fill in time.
fn Track.is_cut_off(self, held: Held) -> Bool {
  last = @released else return false
  count = last.ticket.count
  held.index > last.end()
    and not @profile.allows_gap(held.index - last.end())
    and @profile.counter.nearest_distance(last.ticket.counter, held.ticket.counter, count) != count
}

// Gives the revisions that the run is still owed.
pub fn Track.end_run(self, edit timeline: Timeline) {
  claim timeline.has_only_revised(@profile.device, old timeline)
    and not timeline.has_ledger(@profile.device)

  timeline.end_run(@profile, @clock.settled_drift_ppb())
}

// Makes a new run of these batches alone, with a clock that's fitted to them.
fn Track.begin_run(edit self, batches: [Held]) {
  proved require not batches.is_empty() and every held in batches { @is_in_place(held) }
  claim @profile == old @profile and @first == old @first and @released is none
  claim @keeps_the_guesses_of(old self) and @items().size == batches.size
  claim every ticket: Ticket { @copies(ticket) == copies_in(batches, ticket) }

  var next = holding(@profile, @first, batches[0])
  for at in 1..batches.size { next.add(batches[at]) }

  self = Track { ..next, guess: @guess, mixed_up_to: @mixed_up_to }
}

fn Track.release_one(edit self, due: Due, may_have_paused: Bool, edit timeline: Timeline) {
  proved require timeline.awaits(@profile, due.held.ticket) == 1
  proved require @is_in_place(due.held) and @is_linked_to(timeline) and not @is_cut_off(due.held)
  claim (@released == old @released and timeline.has_handed_back(due.held.ticket.id))
    or (@released == due.held and (old @released is not some(last) or last.end() <= due.held.index))
  claim timeline.has_released(due.held.ticket.id, old timeline) and @is_linked_to(timeline)
  claim @run_number(timeline) == (old self).run_number(old timeline)
  claim every samples: Samples {
    if timeline.has_placed(samples, old timeline) {
      samples.run == @run_number(timeline)
        and @has_dated_as(samples, due.held, (old timeline).link_delay_of(@profile.device))
        and (samples.quality != :locked or not (may_have_paused or @is_guessed(samples.id)))
    }
  }

  Due { held, latest } = due
  id = held.ticket.id
  if @released is some(last) and held.index < last.end() { return timeline.reject(id, :overlaps) }

  quality = @quality_of(held, may_have_paused)
  proposal = @propose(held, latest, quality) else return timeline.reject(id, :no_room)
  proof measures_the_gap(self, held, timeline)
  if timeline.place(id, proposal) { @released = held }
}

// Returns none if the batch's times, or the gap before it, are too far out for an event to hold.
fn Track.propose(self, held: Held, latest: Time, quality: Quality) -> Proposal? {
  from = try to_time(@time_of(held.index - 1))
  to = try to_time(@time_of(held.end() - 1))
  link: Link = match @released {
    some(last) => :skips(try Size.of(held.index - last.end()))
    none => :begins_run
  }

  Proposal {
    link,
    index: held.index,
    count: held.ticket.count,
    from,
    to,
    latest,
    quality,
    // Stretching a batch by 1% would show in its spectrum, however short the batch is.
    tolerance: min(@profile.settings.jitter_ns, (to - from) / 100),
  }
}

fn Track.quality_of(self, held: Held, may_have_paused: Bool) -> Quality {
  quality = @clock.quality(point_of(@profile, held).device_ns)
  id = held.ticket.id
  is_guessed = @may_be_mixed(id) or (@guess is some(guess) and guess.affects(id, @clock))
  if quality == :locked and (is_guessed or may_have_paused) { :holdover } else { quality }
}

// The timeline would pull a time that's past `max_time` back to its arrival anyway.
fn to_time(time: Wide) -> Time? { Time.of(min(time, max_time)) }

// The rest of this file defines the terms that claims use.

// Whether a batch's index is where its counter leads.
pub spec fn Track.is_in_place(self, held: Held) -> Bool {
  @leads_to(held.index, held.ticket.counter)
}

pub spec fn Track.leads_to(self, index: Int, reading: u64) -> Bool {
  @profile.counter.leads(@first.counter, index, reading)
}

// Whether the device's last batch on the timeline is the last that this track released.
pub spec fn Track.is_linked_to(self, timeline: Timeline) -> Bool {
  held = @released else return not timeline.has_ledger(@profile.device)
  timeline.has_ledger_if(true, @profile.device)
    and timeline.last_placed(@profile.device) is some(last)
    and last.batch.counter == held.ticket.counter
    and last.times_ns.size == held.ticket.count
    and @is_in_place(held)
}

// Whether a long loss lies before a batch that's held. The samples of any that the timeline has
// handed back count as lost, since they become a gap.
pub spec fn Track.has_a_long_loss(self, timeline: Timeline) -> Bool {
  opaque
  any later in @items() {
    (@released is some(last) and @has_a_long_loss_between(last, later, timeline))
      or any earlier in @items() { @has_a_long_loss_between(earlier, later, timeline) }
  }
}

spec fn Track.has_a_long_loss_between(
  self,
  earlier: Held,
  later: Held,
  timeline: Timeline,
) -> Bool {
  missing = later.index - earlier.end()
  not @profile.may_skip(earlier.ticket.counter, earlier.ticket.count, missing, later.ticket.counter)
    and (@released is not some(last) or last.end() <= earlier.end())
    and every held in @items() {
      if held.end() > earlier.end() and held.index < later.index {
        timeline.has_handed_back(held.ticket.id)
      }
    }
}

// This falls each time that a long loss ends a run.
pub spec fn Track.steps_left(self) -> Int {
  2 * @items().size + if @released is none { 0 } else { 1 }
}

// The batches that haven't been released, in the order of their samples.
pub spec fn Track.items(self) -> [Held] { @queue.items() }

// How many of those have this ticket.
pub spec fn Track.copies(self, ticket: Ticket) -> Int { copies_in(@items(), ticket) }

// Whether a batch's times rest on a guess about a restart or a wrap that hasn't been accepted.
pub spec fn Track.is_guessed(self, id: BatchId) -> Bool {
  @may_be_mixed(id) or (@guess is some(guess) and guess.covers(id))
}

// Whether they do, and no batch from after the jump has been prompt.
pub spec fn Track.is_unwitnessed(self, id: BatchId) -> Bool {
  @guess is some(guess) and guess.covers(id) and not guess.has_a_witness(@clock)
}

// Whether a batch arrived later than the shortest restart, as did all that have later samples.
pub spec fn Track.may_follow_a_pause(self, id: BatchId) -> Bool {
  every held in @items() {
    if held.ticket.id == id {
      @came_late(held)
        and every later in @items() { later.end() <= held.end() or @came_late(later) }
    }
  }
}

spec fn Track.came_late(self, held: Held) -> Bool {
  held.ticket.arrival - @time_of(held.end() - 1) > @profile.settings.shortest_restart_ns
}

// Whether a restart could explain batches that begin with `first` and end before the sample `end`.
// They carry the track on, from a counter that went back or could have begun from zero.
pub spec fn Track.may_hide_a_restart(self, first: Ticket, index: Int, end: Int) -> Bool {
  end > @newest.end()
    and (index < @newest.end()
      or (index > @newest.end() and @could_have_booted(first.counter, first.arrival)))
}

// Whether a batch and all that are pushed after it rest on a guess.
pub spec fn Track.is_guessed_from(self, first: BatchId) -> Bool {
  every id: BatchId {
    if id >= first { @is_guessed(id) }
  }
}

pub spec fn Track.keeps_the_guesses_of(self, before: Track) -> Bool {
  every id: BatchId {
    if before.is_guessed(id) { @is_guessed(id) }
  }
}

// Whether the counter has advanced by just the newest batch to reach this one, across a wrap or
// not, and this one has come within half a wrap's time.
pub spec fn Track.is_next(self, counter: u64, arrival: Int) -> Bool {
  last = @newest.ticket
  arrival - last.arrival < @profile.counter.wrap_time() / 2
    and @newest.end() <= max_index
    and any ticks: u64 {
      @profile.counter.has_advanced(last.counter, counter, ticks, last.count)
    }
}

// Whether this is the same run as before, and a batch has joined its end with no gap.
pub spec fn Track.has_gone_on_from(self, before: Track, ticket: Ticket) -> Bool {
  @first == before.first
    and @released == before.released
    and @newest.ticket == ticket
    and @newest.index == before.newest.end()
    and (@clock.was_last_prompt() or before.is_delayed(ticket))
}

// How late a batch that has just arrived is, with the fewest wraps from the newest.
spec fn Track.lateness_on_arrival(self, ticket: Ticket) -> Int {
  ticket.arrival - @time_of(@nearest_index(ticket.counter) + ticket.count - 1)
}

pub spec fn Track.is_delayed(self, ticket: Ticket) -> Bool {
  @lateness_on_arrival(ticket) > @profile.settings.jitter_ns
}

pub spec fn Track.leaves_time_for_a_restart(self, ticket: Ticket) -> Bool {
  @lateness_on_arrival(ticket) > @profile.settings.shortest_restart_ns
}

// Whether a batch is no earlier than the jitter allows, and is delayed by no more than the newest
// was and the shortest restart.
pub spec fn Track.is_in_time(self, ticket: Ticket) -> Bool {
  settings = @profile.settings
  -settings.jitter_ns
    <= @lateness_on_arrival(ticket)
    <= @lateness_of(@newest) + settings.shortest_restart_ns
}

// The number that the track's samples are released under.
pub spec fn Track.run_number(self, timeline: Timeline) -> Int {
  timeline.last_run(@profile.device) + if @released is none { 1 } else { 0 }
}

// Whether samples are a batch that's held here, with the clock's times less the link's delay to
// within the jitter, or else marked as adjusted.
pub spec fn Track.has_dated(self, samples: Samples, timeline: Timeline) -> Bool {
  any held in @items() {
    @has_dated_as(samples, held, timeline.link_delay_of(@profile.device))
  }
}

spec fn Track.has_dated_as(self, samples: Samples, held: Held, delay: Int) -> Bool {
  from = min(@time_of(held.index - 1), max_time) - delay
  to = min(@time_of(held.end() - 1), max_time) - delay
  samples.id == held.ticket.id
    and (samples.quality == :adjusted
      or promises.spans(samples.times_ns, from, to, @profile.settings.jitter_ns))
}

// Whether nothing has been released, and no batch arrived before the first.
pub spec fn Track.is_rival(self) -> Bool {
  @released is none and every held in @items() { held.ticket.arrival >= @first.arrival }
}

// Whether the timeline is waiting for every batch that's held, and none is held twice.
pub spec fn Track.is_awaited_by(self, timeline: Timeline) -> Bool {
  every ticket: Ticket { @copies(ticket) <= timeline.awaits(@profile, ticket) }
}
