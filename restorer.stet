// Gives buffered sensor samples trustworthy times, by estimating each device's clock from the times
// at which its batches arrive.
//
// Add each device, push its batches as they arrive, and call `release` regularly. Every time is in
// nanoseconds on the collector's clock, which mustn't be stepped.

// A panic would abort the collector.
must only panic explicitly

import ./src/device { Device }
import ./src/events { Arrival, Batch, BatchId, DeviceId, Event }
import ./src/logger { Channels, Logger }
import ./src/problem { Problem }
import ./src/promises
import ./src/queue { Ticket }
import ./src/settings { Settings, ValidSettings }
import ./src/timeline { Timeline }

pub type Restorer { settings: ValidSettings, devices: Map<DeviceId, Entry>, timeline: Timeline }
  // These are about everything that the restorer has ever returned.
  claim promises.is_in_order(@timeline.delivered)
  claim promises.is_never_after_arrival(@timeline.delivered)
  claim promises.is_faithful(@timeline.delivered, @timeline.pushed)
  claim promises.has_no_repeats(@timeline.delivered)

data Entry { channels: Channels, device: Device }

// Settings for crystal-clocked loggers on a wired network, which send several batches a second.
export fn default_settings() -> Settings { Settings {} }

export fn explain(problem: Problem) -> Str { problem.message }

export fn Restorer.new(settings: Settings) -> Restorer fails Problem {
  if not settings.is_valid() { fail :bad_settings }
  Restorer { settings, devices: Map(), timeline: Timeline() }
}

export fn Restorer.add_device(edit self, device: DeviceId, logger: Logger) fails Problem {
  claim @timeline.delivered == old @timeline.delivered and @timeline.pushed == old @timeline.pushed
  claim if fails { identical(self, old self) }

  if @devices.has(device) { fail :duplicate_device }
  profile = logger.profile(@settings)
  @devices[device] = Entry { channels: logger.channels, device: Device(profile) }
}

// Takes a copy of a batch, and returns the id that it will come out under. `counter` is the
// device's counter at the first sample, and any bits above the counter's width are ignored. A
// device's batches have to be pushed in the order that they arrived.
export fn Restorer.push(
  edit self,
  device: DeviceId,
  counter: u64,
  arrival_ns: Int,
  values: [i32],
) -> BatchId fails Problem {
  claim if succeeds {
    result == (old @timeline.pushed).size
      and @timeline.pushed == old @timeline.pushed + [Batch { device, counter, arrival_ns, values }]
  }

  claim @timeline.delivered == old @timeline.delivered
  claim if fails { identical(self, old self) }

  edit entry = @devices.get(device) else fail :unknown_device
  if values.is_empty() or values.size % entry.channels != 0 { fail :bad_batch_size }
  arrival = Arrival.of(arrival_ns) else fail :bad_arrival
  if arrival < entry.device.last_arrival { fail :arrival_went_back }

  id = @timeline.accept(Batch { device, counter, arrival_ns: arrival, values })
  entry.device.push(Ticket { id, counter, count: values.size / entry.channels, arrival })
  id
}

// Returns what has been held long enough. Each device's events are in order. Push everything that
// had arrived by `now_ns` first.
export fn Restorer.release(edit self, now_ns: Int) -> List<Event> {
  claim @timeline.delivered == old @timeline.delivered + result
  claim @timeline.pushed == old @timeline.pushed

  for _, edit entry in @devices { entry.device.release(now_ns, edit @timeline) }
  @timeline.deliver()
}

// Returns all that's still held, and ends every run. Call it before the collector stops, or when
// its clock has been stepped.
export fn Restorer.flush(edit self) -> List<Event> {
  claim @timeline.delivered == old @timeline.delivered + result
  claim @timeline.pushed == old @timeline.pushed

  for _, edit entry in @devices { entry.device.flush(edit @timeline) }
  @timeline.deliver()
}

// Returns all that's still held for a device, and forgets it. If it's added again, perhaps with
// another rate, its runs go on being numbered from where they were.
export fn Restorer.remove_device(edit self, device: DeviceId) -> List<Event> fails Problem {
  claim if succeeds { @timeline.delivered == old @timeline.delivered + result }
  claim @timeline.pushed == old @timeline.pushed
  claim if fails { @timeline.delivered == old @timeline.delivered }

  var entry = @devices.swap_remove(device) else fail :unknown_device
  entry.device.flush(edit @timeline)
  @timeline.deliver()
}
