// The tests behind the questions in doubt.stet, in the order that they're first asked.

part of doubt

// A rival with more batches than this is a stream of its own, such as a part of a backlog.
const max_stragglers = 8

// Whether the rival is ahead of the run, and the batches in between have come since.
fn Case.has_overtaken(self, index: Distance) -> Bool {
  end = @run.newest.end()
  is_a_wrap_on = is_a_wrap_apart(@run, @position.by_counter, index)
  if index <= end or @reach.first.index >= 0 or is_a_wrap_on { return false }

  from = index + @reach.first.index
  first = @reach.first.ticket
  if from >= end {
    return boot.cannot_be_in_gap(@run.profile, from - end, first.counter)
  }

  // A new boot's batches join up too, but they go back over the run's to zero.
  @run.released is none
    or not boot.is_near_zero(@run.profile, first.counter)
    or room.keeps_a_place_for(@run, from, first)
}

// Whether the run has passed the rival's first batch, and kept the places of all that it has
// passed.
fn Case.was_overtaken(self, index: Distance) -> Bool {
  repeats = if @may_have_repeats(index) { max_stragglers } else { 0 }
  index < @run.newest.end() and room.keeps_places_for(@run, @rival, index, spare: repeats)
}

// A few batches may be repeats and not a new boot's, if they came amid a backlog that has gone on.
fn Case.may_have_repeats(self, index: Distance) -> Bool {
  earliest = @rival.earliest() else return false
  has_gone_on = index + @rival.newest.end() > @run.newest.end()
    or max(@run.newest.ticket.id, @latest.newest.ticket.id) > @rival.newest.ticket.id
  has_gone_on
    and (not @run.clock.is_settled() or @run.is_late_enough_for_a_restart(@run.newest))
    and @rival.first.arrival - @run.newest.ticket.arrival < @run.profile.settings.hold_ns
    and not boot.is_near_zero(@run.profile, earliest.ticket.counter)
}

// Whether a rival is only a few batches, and the run has gone on for longer after them than a batch
// is overtaken for.
fn has_outlived(run: Track, rival: Track) -> Bool {
  gone_on = run.newest.ticket.arrival - rival.newest.ticket.arrival
  gone_on >= run.profile.settings.hold_ns and rival.size() <= max_stragglers
}

// A batch that was overtaken goes back to its place. This is none if that's too long ago to be
// still held.
fn Case.straggler_index(self, position: Position) -> Distance? {
  if @kept_index(position) is some(index) { return index }

  is_recent = position.lateness <= @run.profile.settings.max_hold_ns
  if is_recent or position.goes_further { position.by_clock } else { none }
}

// The rival's index in a short backlog, if the run has kept a place there for any of its batches.
fn Case.kept_index(self, position: Position) -> Distance? {
  index = try position.in_a_short_backlog(@run)
  if room.keeps_any_place_for(@run, @rival, index) { index } else { none }
}

// Whether this rival or a later one has caught up, and is still well behind the run's clock.
fn Case.is_on_another_clock(self, rival: Track) -> Bool {
  position_of(@run, rival).lateness > @run.profile.settings.hold_ns and has_caught_up(rival, @now)
}

// A restart takes time, so there was none if the run was already as late as the rival is.
fn Case.is_level_with_the_run(self) -> Bool {
  rise = @position.lateness - @run.lateness_of(@run.newest)
  if rise.abs() > @run.profile.settings.shortest_restart_ns { return false }

  // That's only so of a delay that stands. A backlog passes through every delay, so a rival that
  // catches up may stop at the last of them by chance.
  may_be_chance =
    @run.is_draining and @had_time_to_boot() and (not @is_overdue or has_caught_up(@rival, @now))
  not may_be_chance
}

fn Case.had_time_to_boot(self) -> Bool { boot.had_time_by_own_clock(@run, @rival) }

// A clock that hasn't settled may have been fitted to a backlog, and then later samples seem early.
fn Case.may_be_ahead_in_backlog(self) -> Bool {
  not @run.clock.is_settled()
    and 0 < @position.jump(@run) <= @run.profile.settings.longest_congestion_ns
}

// A restarted counter can land in a long gap too, but it's then later than an overtaken batch is.
fn Case.fills_a_gap(self) -> Bool {
  may_be_chance = @position.lateness > @run.profile.settings.hold_ns and @had_time_to_boot()
  not may_be_chance and room.has_hole_for(@run, @position.by_clock, @rival.first.count)
}

// A backlog may leave too little of the hold for a new clock to settle, but where it ended shows a
// restart all the same. If some of it was lost, it ends in the latest rival.
fn Case.has_drained_to_another_clock(self) -> Bool {
  if backlog_of(@rival) <= @run.profile.settings.hold_ns { return false }

  // A resend that ends in a standing queue does that too, and only its counter tells it apart.
  if @is_near_the_end() and not @had_time_to_boot() { return false }

  @is_on_another_clock(@rival) or @is_on_another_clock(@latest)
}

fn Case.is_near_the_end(self) -> Bool {
  @position.jump(@run).abs() <= @run.profile.settings.max_hold_ns
}

// Whether a few batches would lie outside a run that's just beginning, with nothing to tie them to
// it.
fn Case.may_be_from_an_earlier_run(self, index: Distance) -> Bool {
  head = @run.earliest() else return false
  if @run.released is not none or @rival.size() > max_stragglers { return false }
  if index > @run.newest.end() { return @is_ahead_of_live(index) }

  // One that overlaps the run's batches mustn't come before them, in its samples or its time.
  profile = @run.profile
  is_early = @run.time_of(index) - @rival.time_of(0) > profile.settings.jitter_ns
  if @rival.is_lone() and room.holds_any_of(@run, index, @rival.first.count) {
    return index < head.index or is_early
  }

  if index >= head.index { return false }

  // Either tie will do, except before the counter's zero, where a new boot has no samples.
  reading = head.ticket.counter
  joins_up = boot.cannot_be_in_gap(profile, head.index - (index + @reach.end), reading)
  is_recent = room.keeps_a_place_for(@run, index, @rival.first)
  needs_both = boot.passes_rounded_zero(profile.counter, head.index - index, reading)
  is_tied = if needs_both { joins_up and is_recent } else { joins_up or is_recent }
  not is_tied
}

// Whether live batches have gone on behind the rival, and show that it came before it was sampled.
fn Case.is_ahead_of_live(self, index: Distance) -> Bool {
  hold = @run.profile.settings.hold_ns
  start = @run.nearest_index(@latest.first.counter)
  ahead = Distance.of(index - start) else return false
  @latest.clock.is_confirmed()
    and @latest.newest.ticket.arrival - @rival.newest.ticket.arrival >= hold
    and @run.earliest() is some(head)
    and head.index <= start < index
    and @latest.time_of(ahead) > @rival.time_of(0) + hold
}

// A verdict may count on more of a backlog to make up the silence, but none is coming once the
// rival has caught up.
fn Case.follows_a_long_loss(self, index: Distance) -> Bool {
  is_long_loss_to(@run, index)
    or (is_long_loss_to(@run, @position.by_clock) and has_caught_up(@rival, @now))
}

fn is_long_loss_to(run: Track, index: Wide) -> Bool {
  require -(1 << 67) <= index <= 1 << 67

  not run.profile.allows_gap(index - run.newest.end())
}

// Whether the rival is one batch that the run may have had already, and a new boot would have sent
// another by the verdict.
fn Case.may_be_a_repeat(self) -> Bool {
  settings = @run.profile.settings
  counter = @run.profile.counter
  ticket = @rival.first
  silence = ticket.arrival - @run.newest.ticket.arrival
  step = counter.duration(max(@run.shortest_step else 0, ticket.count))
  back = counter.longest_distance(@run.newest.ticket.counter, ticket.counter, 0)
  @rival.is_lone()
    and @run.newest.index + back >= 0
    and not boot.surely_begins_with(counter, ticket, back)
    and silence <= settings.longest_congestion_ns
    and step < settings.max_hold_ns - settings.hold_ns
}
