// Keeps batches in the order of their samples. Taking those that are due costs no more when many
// are held, since a device may send each sample in a batch of its own.

import ./counter { Index, Wide }
import ./events { Arrival, BatchId, max_time }
import ./timeline { Count, Time }

// A batch without its values, which wait in the timeline.
pub data Ticket { id: BatchId, counter: u64, count: Count, arrival: Arrival }

// `index` is the number of the batch's first sample. The track's first batch begins at 0.
pub data Held { ticket: Ticket, index: Index }

// The number of the sample after the batch.
pub fn Held.end(self) -> Wide { @index + @ticket.count }

// `latest` is the latest time for the batch's last sample that leaves a nanosecond for each sample
// behind it. That matters in a burst, whose batches can all have one arrival time.
pub data Due { held: Held, latest: Time }

// `earliest` is the earliest arrival of this batch and those behind it, so it never falls.
data Entry { held: Held, earliest: Arrival }

// Batches may overlap. Those with the same index stay in the order that they were added.
pub type Queue { entries: Deque<Entry> }

pub fn Queue.new() -> Queue { Queue { entries: Deque() } }

pub fn Queue.all(self) -> List<Held> { @entries.map(entry => entry.held) }

pub fn Queue.add(edit self, held: Held) {
  at = @count_where(entry => entry.held.index <= held.index)
  arrival = held.ticket.arrival
  earliest = min(arrival, @entries.get(at)?.earliest else max_time)
  @entries.insert(at, Entry { held, earliest })
  for i in reverse 0..at {
    if @entries[i].earliest <= arrival { break }
    @entries[i].earliest = arrival
  }
}

// The last batch that begins at or before a sample, and the first that begins after it.
pub fn Queue.around(self, index: Wide) -> (Held?, Held?) {
  at = @count_where(entry => entry.held.index <= index)
  (@entries.get(at - 1)?.held, @entries.get(at)?.held)
}

// Removes every batch that had arrived by `cutoff`, and those that belong before it.
pub fn Queue.take_due(edit self, cutoff: Wide) -> List<Due> {
  require cutoff <= 1 << 100

  count = @count_where(entry => entry.earliest <= cutoff)
  if count == 0 { return [] }

  // A batch that arrived later than this has room for all the samples before it.
  horizon = cutoff + @entries[@entries.size - 1].held.end() - @entries[0].held.index
  var due = List<Due>(), latest: Time = max_time
  for i in reverse 0..@count_where(entry => entry.earliest <= horizon) {
    held = @entries[i].held
    latest = min(latest, held.ticket.arrival)
    if i < count { due.push(Due { held, latest }) }
    latest = max(latest - held.ticket.count, 1 - max_time)
  }

  for _ in 0..count { @entries.pop_front() }
  due.reverse()
  due
}

// A binary search, for a test that's true of the entries up to some point and false after it.
fn Queue.count_where(self, is_before: fn(Entry) -> Bool) -> Size {
  claim result <= @entries.size

  var low = 0, high = @entries.size
  while low < high {
    middle = (low + high) / 2
    if is_before(@entries[middle]) { low = middle + 1 } else { high = middle }
  }

  low
}
