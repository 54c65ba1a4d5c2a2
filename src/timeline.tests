import ./logger { Logger }
import ./settings { Settings }

fn Timeline.take_in(edit self, batch: Batch) -> BatchId {
  logger = Logger {
    counter_bits: 16,
    ticks_per_second: 1000,
    samples_per_second: 1000,
    channels: 1,
    max_drift_ppm: 100,
  }

  @accept(logger.profile(batch.device, Settings {}), batch).id
}

fn batch_at(arrival_ns: Int, device: DeviceId = 7) -> Batch {
  Batch { device, counter: 0, arrival_ns, values: [5, -6, 7, -8] }
}

// Places a batch of four samples, and returns the events that this made.
fn Timeline.try_span(edit self, batch: Batch, link: Link, from: Time, to: Time) -> List<Event> {
  id = @take_in(batch)
  _ = @place(id, Proposal {
    link,
    index: 0,
    count: 4,
    from,
    to,
    latest: max_time,
    quality: :locked,
    tolerance: 2,
  })

  @deliver()
}

// A timeline whose device has released the times 10, 20, 30 and 40.
fn begun() -> Timeline {
  var timeline = Timeline()
  _ = timeline.try_span(batch_at(50), :begins_run, 0, 40)
  timeline
}

test "a run begins with an event, and then the batch as it was pushed" {
  var timeline = Timeline()
  expect timeline.try_span(batch_at(50), :begins_run, 0, 40) == [
    :new_run(NewRun { device: 7, run: 1 }),
    :samples(Samples {
      id: 0,
      batch: batch_at(50),
      run: 1,
      quality: :locked,
      times_ns: [10, 20, 30, 40],
    }),
  ]
  expect timeline.deliver().is_empty()
}

test "a small change of fit is spread over the next batch" {
  var timeline = begun()
  expect timeline.try_span(batch_at(99), :skips(0), 42, 82) is [:samples(samples)]
    and samples.times_ns == [50, 61, 71, 82]
    and samples.quality == :locked
}

test "a fit that goes back before the released times is squeezed, and marked" {
  var timeline = begun()
  expect timeline.try_span(batch_at(99), :skips(0), -20, 20) is [:samples(samples)]
    and samples.times_ns == [41, 42, 43, 44]
    and samples.quality == :adjusted
}

test "a fit that passes the arrival stops there, and is marked" {
  var timeline = begun()
  expect timeline.try_span(batch_at(60), :skips(0), 40, 80) is [:samples(samples)]
    and samples.times_ns == [45, 50, 55, 60]
    and samples.quality == :adjusted
}

test "a gap is reported, and left open" {
  var timeline = begun()
  expect timeline.try_span(batch_at(200), :skips(3), 70, 110) is [:gap(gap), :samples(samples)]
    and gap == Gap { device: 7, run: 1, missing_samples: 3, after_ns: 40, before_ns: 80 }
    and samples.times_ns == [80, 90, 100, 110]
}

test "a batch is handed back only if its samples can't have a nanosecond each" {
  var timeline = begun()
  expect timeline.try_span(batch_at(43), :skips(0), 40, 80)
    == [:unplaced(Unplaced { id: 1, batch: batch_at(43), reason: :no_room })]
  expect timeline.try_span(batch_at(44), :skips(0), 40, 80) is [:samples(_)]
}

test "each device counts its own runs, and a new run isn't bound by the last" {
  var timeline = begun()
  expect timeline.try_span(batch_at(50, device: 8), :begins_run, 0, 40)[0]
    == :new_run(NewRun { device: 8, run: 1 })
  expect timeline.try_span(batch_at(50), :begins_run, -4, 0) is [:new_run(_), :samples(samples)]
    and samples.run == 2
    and samples.times_ns == [-3, -2, -1, 0]
}

test "a rejected batch keeps its values" {
  var timeline = Timeline()
  id = timeline.take_in(batch_at(50))
  timeline.reject(id, :stray)
  expect timeline.deliver() == [:unplaced(Unplaced { id, batch: batch_at(50), reason: :stray })]
}
