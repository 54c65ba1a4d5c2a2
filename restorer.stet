// Gives buffered sensor samples trustworthy times, by estimating each device's clock from the times
// at which its batches arrive.
//
// Add each device, push its batches as they arrive, and call `release` regularly. Every time is in
// nanoseconds on the collector's clock, which mustn't be stepped.

// A panic would abort the collector, and an endless loop would hang it.
must not panic
must terminate

import ./src/device {
  Device, are_from, others_stay_in_step, others_stay_kept, was_kept_from_the_start,
  stay_kept_on_delivery,
}
import ./src/events { Arrival, Batch, BatchId, DeviceId, Event, LinkDelay, Samples, max_time }
import ./src/logger { Logger }
import ./src/problem { Problem }
import ./src/promises
import ./src/settings { Settings, ValidSettings }
import ./src/timeline { Timeline, max_batches, shows_what_is_owed }
import ./src/track { Track, losses_stay }

pub type Restorer { settings: ValidSettings, devices: Map<DeviceId, Device>, timeline: Timeline }
  // Every batch that hasn't come out yet is held by its device, just once.
  claim are_in_step(@devices, @settings, @timeline) and @timeline.is_delivered()

spec fn are_in_step(
  devices: Map<DeviceId, Device>,
  settings: Settings,
  timeline: Timeline,
) -> Bool {
  (every id, device in devices {
    device.profile.device == id
      and device.profile.settings == settings
      and device.is_in_step_with(timeline)
  })
    and timeline.gives_revisions == settings.gives_revisions()
    and (every id: DeviceId { devices.has(id) or not timeline.has_ledger(id) })
    and every id: BatchId {
      if timeline.is_waiting(id) {
        devices.get(timeline.pushed[id].batch.device)?.profile == timeline.pushed[id].profile
      }
    }
}

spec fn Restorer.run_of(self, device: DeviceId) -> Track? {
  known = try @devices.get(device)
  known.run
}

spec fn Restorer.undoubted_run_of(self, device: DeviceId) -> Track? {
  known = try @devices.get(device)
  known.undoubted_run()
}

spec fn Restorer.unbroken_run_of(self, device: DeviceId, timeline: Timeline) -> Track? {
  known = try @devices.get(device)
  known.unbroken_run(timeline)
}

// Settings for crystal-clocked loggers on a wired network, which send several batches a second.
export fn default_settings() -> Settings { Settings {} }

export fn explain(problem: Problem) -> Str { problem.message }

export fn Restorer.new(settings: Settings) -> Restorer fails Problem {
  claim succeeds == settings.is_valid()
  claim if succeeds {
    result.settings == settings and result.timeline.pushed == [] and result.timeline.delivered == []
  }

  if not settings.is_valid() { fail :bad_settings }
  Restorer { settings, devices: Map(), timeline: Timeline(settings.gives_revisions()) }
}

export fn Restorer.add_device(edit self, device: DeviceId, logger: Logger) fails Problem {
  claim succeeds == (not (old @devices).has(device) and logger.profile(device, @settings) succeeds)
  claim if succeeds {
    @devices.get(device) is some(added) and added.profile.describes(logger)
  }

  claim @timeline.delivered == old @timeline.delivered and @timeline.pushed == old @timeline.pushed
  claim @settings == old @settings
  claim if fails { identical(self, old self) }

  // It begins with no link delay, even if it had one before it was removed.
  claim if succeeds { @timeline.has_only_set_delay(device, 0, old @timeline) }

  if @devices.has(device) { fail :duplicate_device }
  @devices[device] = Device(logger.profile(device, @settings))
  @timeline.set_delay(device, 0)
}

// Makes a device's times earlier by the least delay of its link, which may be from 0 to 60 s. This
// replaces any earlier delay, for every batch that's released from now on, and lasts until the
// device is removed.
export fn Restorer.set_link_delay(edit self, device: DeviceId, delay_ns: Int) fails Problem {
  claim if not (old @devices).has(device) {
    fails :unknown_device
  } else if 0 <= delay_ns <= 60_000_000_000 {
    succeeds
  } else {
    fails :bad_delay
  }

  claim if fails { identical(self, old self) }

  // Nothing changes but this device's delay, so its run goes on.
  claim if succeeds {
    @timeline.has_only_set_delay(device, delay_ns, old @timeline)
  }

  claim identical(@devices, old @devices) and @settings == old @settings

  if not @devices.has(device) { fail :unknown_device }
  delay = LinkDelay.of(delay_ns) else fail :bad_delay
  @timeline.set_delay(device, delay)
}

// Takes a copy of a batch, and returns the id that it will come out under. `counter` is the
// device's counter at the first sample, and any bits above the counter's width are ignored. A
// device's batches have to be pushed in the order that they arrived.
export fn Restorer.push(
  edit self,
  device: DeviceId,
  counter: u64,
  arrival_ns: Int,
  values: [i32],
) -> BatchId fails Problem {
  // Every batch of whole samples from a known device is accepted, if it arrived in order.
  claim succeeds
    == ((old @devices).get(device) is some(sender)
      and values.size > 0
      and values.size % sender.profile.channels == 0
      and sender.last_arrival <= arrival_ns <= max_time
      and old @timeline.pushed.size < max_batches)

  claim if succeeds {
    result == (old @timeline.pushed).size
      and @timeline.pushed == old @timeline.pushed + [@timeline.pushed[result]]
      and @timeline.pushed[result].batch == Batch { device, counter, arrival_ns, values }
      and @timeline.pushed[result].profile == (old @devices).get(device)?.profile
  }

  claim @timeline.delivered == old @timeline.delivered and @settings == old @settings
  claim @timeline.has_the_delays_of(old @timeline)
  claim if fails { identical(self, old self) }
  claim every other: DeviceId {
    other == device or identical(@devices.get(other), (old @devices).get(other))
  }

  // A device's first batch begins a run, with no restart in doubt.
  claim if succeeds and (old self).run_of(device) is none {
    @undoubted_run_of(device)?.newest.ticket.id == result
  }

  // A normal wrap doesn't start a new run. The next batch joins the end of the run, and leaves no
  // restart in doubt, whether or not the counter has wrapped.
  claim if succeeds
      and (old self).undoubted_run_of(device) is some(was)
      and was.is_next(counter, arrival_ns) {
    @undoubted_run_of(device) is some(run)
      and @timeline.ticket_of(result) is some(ticket)
      and run.has_gone_on_from(was, ticket)
  }

  // Whatever is in doubt, the next batch joins the run if it adds too little delay for a restart.
  // The exception is a late one that follows on from batches in doubt too.
  claim if succeeds
      and (old self).run_of(device) is some(was)
      and was.is_next(counter, arrival_ns)
      and @timeline.ticket_of(result) is some(ticket)
      and was.is_in_time(ticket)
      and (old @devices).get(device)?.is_contested(ticket) == false {
    @run_of(device) is some(run) and run.has_gone_on_from(was, ticket)
  }

  // One delayed batch, after a prompt one, doesn't shift the clock that `release` takes times from.
  claim if succeeds
      and (old self).run_of(device) is some(was)
      and was.clock.was_last_prompt()
      and @timeline.ticket_of(result) is some(ticket)
      and was.is_delayed(ticket) {
    @run_of(device) is some(run) and run.clock.has_the_fit_of(was.clock)
  }

  edit sender = @devices.get(device) else fail :unknown_device
  if values.is_empty() or values.size % sender.profile.channels != 0 { fail :bad_batch_size }
  arrival = Arrival.of(arrival_ns) else fail :bad_arrival
  if arrival < sender.last_arrival { fail :arrival_went_back }
  if @timeline.is_out_of_ids() { fail :out_of_ids }

  ticket = @timeline.accept(sender.profile, Batch { device, counter, arrival_ns: arrival, values })
  sender.push(ticket)
  ticket.id
}

// Returns what has been held long enough, and the revisions that are due. Each device's events are
// in order. Push everything that had arrived by `now_ns` first.
export fn Restorer.release(edit self, now_ns: Int) -> List<Event> {
  claim @timeline.delivered == old @timeline.delivered + result
  claim @timeline.pushed == old @timeline.pushed and @settings == old @settings
  claim @timeline.has_the_delays_of(old @timeline)

  // All that has come out is in order, no later than it arrived, unchanged and never repeated, with
  // a time for each sample and every gap reported.
  claim promises.are_kept(old @timeline.delivered + result, @timeline.pushed)

  // Only a batch that was placed and isn't locked is revised, once and in turn, and its new times
  // are in order with the locked ones and no later than it arrived.
  claim promises.revises_in_turn(old @timeline.delivered + result, @settings.revise_within_ns > 0)

  // No batch is held for longer than the longest hold.
  claim every id, pushed in @timeline.pushed {
    if now_ns - pushed.batch.arrival_ns >= @settings.max_hold_ns {
      promises.has_come_out(old @timeline.delivered + result, id)
    }
  }

  // A run with no restart in doubt and no long loss goes on, with the same number and the same
  // clock, however long a backlog it holds.
  claim every id, was in old @devices {
    if was.unbroken_run(@timeline) is some(run) {
      @devices.get(id) is some(kept) and kept.has_kept(run, @timeline, old @timeline)
    }
  }

  // Its samples have that number and that clock's times, less the link's delay. A guess among them
  // isn't locked, and nor is a late batch that no later one vouches for.
  claim every event in result {
    if event is :samples(samples)
        and (old self).unbroken_run_of(samples.batch.device, @timeline) is some(run) {
      are_from(samples, run, old @timeline)
    }
  }

  @timeline.begin_release(now_ns)
  for _, edit device in @devices {
    invariant are_in_step(@devices, @settings, @timeline)
    invariant every id, done in @devices {
      _rest.has(id) or @timeline.has_released_up_to(done.profile, now_ns - @settings.max_hold_ns)
    }

    invariant every id, _ in old @devices { @devices.has(id) }
    invariant every id, kept in @devices {
      if _rest.has(id) {
        identical((old @devices).get(id), kept)
          and @timeline.last_run(id) == (old @timeline).last_run(id)
      }
    }

    invariant every id, kept in @devices {
      if not _rest.has(id) and (old self).unbroken_run_of(id, @timeline) is some(run) {
        kept.has_kept(run, @timeline, old @timeline)
      }
    }

    invariant every samples: Samples {
      if @timeline.has_placed(samples, old @timeline)
          and (old self).unbroken_run_of(samples.batch.device, @timeline) is some(run) {
        are_from(samples, run, old @timeline)
      }
    }

    spec before = @timeline
    spec was = device
    device.release(now_ns, edit @timeline)
    proof others_stay_in_step(device.profile.device, before, @timeline)
    proof losses_stay(before, @timeline)

    // The devices that went first left this one's run number alone, and it leaves theirs alone.
    proof was_kept_from_the_start(was, device, old @timeline, before, @timeline)
    proof others_stay_kept(device.profile.device, old @timeline, before, @timeline)
  }

  spec undelivered = @timeline
  events = @timeline.deliver()
  proof stay_kept_on_delivery(old @timeline, undelivered, @timeline)
  events
}

// Returns all that's still held or owed, and ends every run. Call it before the collector stops, or
// when its clock has been stepped.
export fn Restorer.flush(edit self) -> List<Event> {
  claim @timeline.delivered == old @timeline.delivered + result
  claim @timeline.pushed == old @timeline.pushed and @settings == old @settings
  claim @timeline.has_the_delays_of(old @timeline)

  // All that has come out is in order, no later than it arrived, unchanged and never repeated, with
  // a time for each sample and every gap reported.
  claim promises.are_kept(old @timeline.delivered + result, @timeline.pushed)

  // Revisions keep the promises that they do in `release`, and none is still owed.
  claim promises.revises_in_turn(old @timeline.delivered + result, @settings.revise_within_ns > 0)
  claim every device: DeviceId {
    promises.owes_nothing(old @timeline.delivered + result, device, @settings.revise_within_ns > 0)
  }

  // Every batch that was ever pushed has now come out.
  claim every id in 0..@timeline.pushed.size {
    promises.has_come_out(old @timeline.delivered + result, id)
  }

  for _, edit device in @devices {
    invariant are_in_step(@devices, @settings, @timeline)
    invariant every id, _ in @devices { _rest.has(id) or not @timeline.has_ledger(id) }
    invariant every id, done in @devices {
      _rest.has(id) or @timeline.has_released_up_to(done.profile, max_time)
    }

    spec before = @timeline
    device.flush(edit @timeline)
    proof others_stay_in_step(device.profile.device, before, @timeline)
  }

  proof shows_what_is_owed(@timeline)
  @timeline.deliver()
}

// Returns all that's still held or owed for a device, and forgets it. If it's added again, perhaps
// with another rate, its runs go on being numbered from where they were.
export fn Restorer.remove_device(edit self, device: DeviceId) -> List<Event> fails Problem {
  claim succeeds == (old @devices).has(device) and not @devices.has(device)
  claim if succeeds { @timeline.delivered == old @timeline.delivered + result }
  claim @timeline.pushed == old @timeline.pushed and @settings == old @settings
  claim @timeline.has_the_delays_of(old @timeline)
  claim if fails { identical(self, old self) }
  claim if succeeds {
    promises.are_kept(old @timeline.delivered + result, @timeline.pushed)
  }

  // Revisions keep the promises that they do in `release`, and the device is owed no more.
  claim if succeeds {
    promises.revises_in_turn(old @timeline.delivered + result, @settings.revise_within_ns > 0)
      and promises.owes_nothing(
        old @timeline.delivered + result,
        device,
        @settings.revise_within_ns > 0,
      )
  }

  // Every batch that the device ever sent has now come out.
  claim if succeeds {
    every id, pushed in @timeline.pushed {
      if pushed.batch.device == device {
        promises.has_come_out(old @timeline.delivered + result, id)
      }
    }
  }

  var removed = @devices.swap_remove(device) else fail :unknown_device
  removed.flush(edit @timeline)
  proof shows_what_is_owed(@timeline)
  @timeline.deliver()
}
