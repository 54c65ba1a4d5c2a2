// One device's current run, and the batches that may or may not belong to it.

part proofs/device

import ./counter { Wide }
import ./doubt
import ./events { Arrival, BatchId, DeviceId, Samples, max_time }
import ./line { Estimate }
import ./logger { Profile }
import ./routing
import ./survey { Survey }
import ./timeline { Ticket, Timeline }
import ./track { Track, losses_stay }

pub type Device {
  pub readonly profile: Profile,
  pub readonly run: Track? = none,
  // Tracks that wait for a verdict, oldest first.
  rivals: Deque<Track> = Deque(),
  survey: Survey = Survey(),
  pub readonly last_arrival: Arrival = 0,
}
  claim if @run is some(run) { run.profile == @profile } else { @rivals.is_empty() }
  claim are_rivals(@rivals.items(), @profile)
  claim every rival in @rivals { rival.first.arrival <= @last_arrival }

// A time at which every batch is overdue.
const end_of_time: Estimate = 1 << 100

pub fn Device.new(profile: Profile) -> Device { Device { profile } }

pub fn Device.push(edit self, ticket: Ticket) {
  proved require ticket.arrival >= @last_arrival
  claim @profile == old @profile
  claim @run is some(run)
    and run.released == (old @run)?.released
    and run.first == ((old @run)?.first else ticket)
  claim if old @run is none { @undoubted_run()?.newest.ticket == ticket }
  claim if (old self).undoubted_run() is some(was) and was.is_next(ticket.counter, ticket.arrival) {
    @undoubted_run() is some(run) and run.has_gone_on_from(was, ticket)
  }

  claim if old @run is some(was)
      and was.is_next(ticket.counter, ticket.arrival)
      and was.is_in_time(ticket)
      and not (old self).is_contested(ticket) {
    @run is some(run) and run.has_gone_on_from(was, ticket)
  }

  claim if old @run is some(was) and was.clock.was_last_prompt() and was.is_delayed(ticket) {
    @run is some(run) and run.clock.has_the_fit_of(was.clock)
  }

  claim every other: Ticket {
    @copies(other) == old @copies(other) + if other == ticket { 1 } else { 0 }
  }

  @last_arrival = ticket.arrival
  edit run = @run else {
    @run = Track(@profile, ticket)
    return
  }

  match routing.route(run, @rivals, ticket) {
    :run(held) => run.admit(held)
    :rival(at, held) => {
      spec before = @rivals.items()
      @rivals[at].admit(held)
      proof counts_the_change(before, @rivals.items(), at)
    }
    :new_rival => @rivals.push_back(Track(@profile, ticket))
  }
}

pub fn Device.release(edit self, now: Estimate, edit timeline: Timeline) {
  proved require @is_in_step_with(timeline)
  claim @profile == old @profile and @is_in_step_with(timeline)
  claim timeline.has_only_released(@profile.device, old timeline)
  claim timeline.has_released_up_to(@profile, now - @profile.settings.max_hold_ns)
  claim if (old self).unbroken_run(timeline) is some(was) {
    @has_kept(was, timeline, old timeline) and every samples: Samples {
      if timeline.has_placed(samples, old timeline) { are_from(samples, was, old timeline) }
    }
  }

  edit run = @run else {
    proof holds_all_that_wait(self, timeline, now - @profile.settings.max_hold_ns)
    return
  }

  settle_doubts(edit run, edit @rivals, edit @survey, now, edit timeline)

  // A rival may turn out to fill a gap, so the run waits for it.
  settings = @profile.settings
  hold = if @rivals.is_empty() { settings.hold_ns } else { settings.max_hold_ns }
  release_runs(edit run, now, now - hold, now - settings.max_hold_ns, edit timeline)
  spec unrevised = timeline
  timeline.revise(@profile, run.clock.settled_drift_ppb())
  proof losses_stay(unrevised, timeline)
  prove every samples: Samples {
    timeline.has_placed(samples, old timeline) == unrevised.has_placed(samples, old timeline)
      or not timeline.has_placed(samples, old timeline)
  }

  proof holds_all_that_wait(self, timeline, now - @profile.settings.max_hold_ns)
}

// Releases what had arrived by the cutoff for the run's clock, and goes on to the run after each
// long loss.
fn release_runs(
  edit run: Track,
  now: Estimate,
  settled_cutoff: Wide,
  settling_cutoff: Wide,
  edit timeline: Timeline,
) {
  require settling_cutoff <= settled_cutoff <= end_of_time
  proved require run.is_awaited_by(timeline) and run.is_linked_to(timeline)
  claim run.profile == old run.profile and run.is_linked_to(timeline)
  claim timeline.has_only_released(run.profile.device, old timeline)
  claim every ticket: Ticket {
    timeline.awaits(run.profile, ticket) - run.copies(ticket)
      == (old timeline).awaits(run.profile, ticket) - old run.copies(ticket)
  }

  claim every ticket: Ticket {
    if ticket.arrival <= settling_cutoff { run.copies(ticket) == 0 }
  }

  claim if not (old run).has_a_long_loss(timeline) {
    run.run_number(timeline) == (old run).run_number(old timeline)
      and run.newest == old run.newest
      and identical(run.clock, old run.clock)
      and every samples: Samples {
        if timeline.has_placed(samples, old timeline) { are_from(samples, old run, old timeline) }
      }
  }

  loop {
    decreases run.steps_left()
    invariant run.profile == old run.profile and run.is_linked_to(timeline)
    invariant (old run).has_a_long_loss(timeline)
      or (identical(run, old run) and identical(timeline, old timeline))

    run.review_guess(now)
    cutoff = if run.clock.is_settled() { settled_cutoff } else { settling_cutoff }
    spec before = timeline
    is_done = run.release(cutoff, edit timeline)
    proof losses_stay(before, timeline)
    if is_done { return }
  }
}

// Releases all that's held, and forgets the run.
pub fn Device.flush(edit self, edit timeline: Timeline) {
  proved require @is_in_step_with(timeline)
  claim identical(self, Device(old @profile)) and @is_in_step_with(timeline)
  claim timeline.has_only_released(@profile.device, old timeline)
  claim timeline.has_released_up_to(@profile, max_time)

  @release(end_of_time, edit timeline)
  if @run is some(run) { run.end_run(edit timeline) }
  self = Device(@profile)
}

// Acts on the verdict for each rival in turn, until one has to wait.
fn settle_doubts(
  edit run: Track,
  edit rivals: Deque<Track>,
  edit survey: Survey,
  now: Estimate,
  edit timeline: Timeline,
) {
  proved require are_in_step(run, rivals.items(), timeline)
    and are_rivals(rivals.items(), run.profile)
  claim run.profile == old run.profile
    and timeline.has_only_released(run.profile.device, old timeline)
  claim are_in_step(run, rivals.items(), timeline) and are_rivals(rivals.items(), run.profile)
  claim every rival in rivals {
    any was in old rivals { was.first == rival.first }
  }

  claim if old rivals.is_empty() {
    rivals.is_empty() and identical(run, old run) and identical(timeline, old timeline)
  }

  claim rivals.is_empty() or now - rivals[0].first.arrival < run.profile.settings.max_hold_ns

  while not rivals.is_empty() {
    decreases rivals.size
    invariant run.profile == old run.profile
      and timeline.has_only_released(run.profile.device, old timeline)
    invariant are_in_step(run, rivals.items(), timeline) and are_rivals(rivals.items(), run.profile)

    proof first_and_rest(rivals.items())
    if not survey.refresh(rivals, now) { return }

    verdict = doubt.judge(run, rivals, survey, now)
    if doubt.may_be_mixed_in(run, rivals[0], verdict) { run.note_mixing_with(rivals[0]) }

    match verdict {
      :wait => return
      :same_run(index) if rivals[0].fits_at(index) => run.absorb(rivals.remove(0), index)
      :stray => rivals.remove(0).reject(edit timeline)
      // A run that has used up its indexes ends too.
      :restart | :same_run(_) => {
        release_runs(edit run, now, end_of_time, end_of_time, edit timeline)
        run.end_run(edit timeline)
        run = rivals.remove(0)
      }
    }

    if rivals.is_empty() { survey = Survey() }
  }
}

// The rest of this file defines the terms that claims use.

spec fn are_rivals(rivals: [Track], profile: Profile) -> Bool {
  every later in 0..rivals.size {
    rivals[later].profile == profile
      and rivals[later].is_rival()
      and every earlier in 0..later { rivals[earlier].first.arrival <= rivals[later].first.arrival }
  }
}

// Whether a batch is late enough for a restart to have come before it, and follows on from a rival.
pub spec fn Device.is_contested(self, ticket: Ticket) -> Bool {
  @run is some(run)
    and run.leaves_time_for_a_restart(ticket)
    and any rival in @rivals { rival.ends_at_reading(ticket.counter) }
}

// The run, if no batch is waiting for a verdict.
pub spec fn Device.undoubted_run(self) -> Track? {
  if @rivals.is_empty() { @run } else { none }
}

// That run, unless it has a long loss.
pub spec fn Device.unbroken_run(self, timeline: Timeline) -> Track? {
  run = try @undoubted_run()
  if run.has_a_long_loss(timeline) { none } else { run }
}

// Whether a run that was in no doubt still isn't, and has the same number, clock and newest batch.
pub spec fn Device.has_kept(self, was: Track, timeline: Timeline, before: Timeline) -> Bool {
  opaque
  @undoubted_run() is some(run)
    and run.run_number(timeline) == was.run_number(before)
    and run.newest == was.newest
    and identical(run.clock, was.clock)
}

// Whether samples are in a run, have its clock's times less the link's delay, and aren't locked on
// an unwitnessed guess or after what may be a pause.
pub spec fn are_from(samples: Samples, run: Track, before: Timeline) -> Bool {
  samples.run == run.run_number(before)
    and run.has_dated(samples, before)
    and not (samples.quality == :locked and run.is_unwitnessed(samples.id))
    and not (samples.quality == :locked and run.may_follow_a_pause(samples.id))
}

// How many copies of a ticket the run and its rivals hold.
pub spec fn Device.copies(self, ticket: Ticket) -> Int {
  (@run?.copies(ticket) else 0) + copies_among(@rivals.items(), ticket)
}

spec fn copies_among(rivals: [Track], ticket: Ticket) -> Int {
  claim result >= 0

  rivals.sum(rival => rival.copies(ticket))
}

// Whether the device holds one ticket for each of its batches that's waiting, and no others.
pub spec fn Device.is_in_step_with(self, timeline: Timeline) -> Bool {
  (@run?.is_linked_to(timeline) else (not timeline.has_ledger(@profile.device)))
    and every ticket: Ticket { @copies(ticket) == timeline.awaits(@profile, ticket) }
}

spec fn are_in_step(run: Track, rivals: [Track], timeline: Timeline) -> Bool {
  run.is_linked_to(timeline) and every ticket: Ticket {
    run.copies(ticket) + copies_among(rivals, ticket) == timeline.awaits(run.profile, ticket)
  }
}
