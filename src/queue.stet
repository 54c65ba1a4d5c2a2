// Keeps batches in the order of their samples. Adding one anywhere, or taking those that are due,
// costs little more when many are held, since a backlog may be hours long.

import ./counter { Index, Wide }
import ./events { Arrival, max_time }
import ./rope { Rope }
import ./timeline { Ticket, Time }

// `index` is the number of the batch's first sample. The track's first batch begins at 0.
pub data Held { ticket: Ticket, index: Index }

// The number of the sample after the batch.
pub fn Held.end(self) -> Wide { @index + @ticket.count }

// `latest` is the latest time for the batch's last sample that leaves a nanosecond for each sample
// behind it. That matters in a burst, whose batches can all have one arrival time.
pub data Due { held: Held, latest: Time }

// `earliest` is the earliest arrival of this batch and those behind it, so it never falls.
data Entry { held: Held, earliest: Arrival }

// Batches may overlap. Those with the same index stay in the order that they were added.
pub type Queue { entries: Rope<Entry> }
  claim is_in_order(@entries.items())

spec fn is_in_order(entries: [Entry]) -> Bool {
  every later in 0..entries.size {
    entries[later].earliest <= entries[later].held.ticket.arrival and every earlier in 0..later {
      entries[earlier].held.index <= entries[later].held.index
        and entries[earlier].earliest <= entries[later].earliest
    }
  }
}

pub spec fn Queue.items(self) -> [Held] { @entries.items().map(entry => entry.held) }

// How many of the batches have this ticket.
pub spec fn copies_in(batches: [Held], ticket: Ticket) -> Int {
  batches.count(held => held.ticket == ticket)
}

pub fn Queue.new() -> Queue {
  claim result.items() == []

  Queue { entries: Rope() }
}

pub fn Queue.all(self) -> List<Held> {
  claim result == @items()

  List.filled_by(@size(), at => @entries.at(at).held)
}

pub fn Queue.size(self) -> Int { @entries.size() }
pub fn Queue.get(self, at: Int) -> Held? { @entries.get(at)?.held }

pub fn Queue.add(edit self, held: Held) {
  claim every ticket: Ticket {
    copies_in(@items(), ticket) == copies_in(old @items(), ticket) + copies_in([held], ticket)
  }

  claim @items().has(held)
  claim every other in @items() { other == held or (old @items()).has(other) }

  at = @count_where(entry => entry.held.index <= held.index)
  arrival = held.ticket.arrival
  earliest = min(arrival, @entries.get(at)?.earliest else max_time)
  lower_earliest(edit @entries, at, arrival)
  @entries.insert(at, Entry { held, earliest })
  prove @items() == (old @items())[..at] + [held] + (old @items())[at..]
}

// Tells the entries before `at` that a batch behind them came at `arrival`.
fn lower_earliest(edit entries: Rope<Entry>, at: Int, arrival: Arrival) {
  require 0 <= at <= entries.size()
  proved require is_in_order(entries.items())
  claim is_lowered(old entries.items(), entries.items(), 0, at, arrival)

  for i in reverse 0..at {
    entry = entries.at(i)
    if entry.earliest <= arrival { break }
    entries.set(i, Entry { ..entry, earliest: arrival })
  }
}

spec fn is_lowered(before: [Entry], after: [Entry], from: Int, to: Int, arrival: Int) -> Bool {
  after.size == before.size and every i in 0..before.size {
    limit = if from <= i < to { arrival } else { max_time }
    after[i].held == before[i].held and after[i].earliest == min(before[i].earliest, limit)
  }
}

// The last batch that begins at or before a sample, and the first that begins after it.
pub fn Queue.around(self, index: Wide) -> (Held?, Held?) {
  at = @count_where(entry => entry.held.index <= index)
  (@entries.get(at - 1)?.held, @entries.get(at)?.held)
}

// Removes every batch that had arrived by `cutoff`, and those that belong before it.
pub fn Queue.take_due(edit self, cutoff: Wide) -> List<Due> {
  require cutoff <= 1 << 100
  claim result.map(due => due.held) + @items() == old @items()
  claim every held in @items() { held.ticket.arrival > cutoff }

  count = @count_where(entry => entry.earliest <= cutoff)
  if count == 0 { return [] }

  // The first count allows for all the samples that are held, and the second for far fewer.
  crowded = @count_crowded(cutoff, among: @count_crowded(cutoff, among: @size()))
  var due = List<Due>(), latest: Time = max_time
  for i in reverse 0..crowded {
    invariant due.size == max(count - i, 0)
    invariant every j in 0..due.size { due[j].held == @entries.items()[count - 1 - j].held }

    held = @entries.at(i).held
    latest = min(latest, held.ticket.arrival)
    if i < count { due.push(Due { held, latest }) }
    latest = max(latest - held.ticket.count, 1 - max_time)
  }

  for taken in 0..count {
    invariant @entries.items() == (old @entries.items())[taken..]

    @entries.remove_first()
  }

  due.reverse()
  due
}

// How many of the first `among` batches arrived too soon after `cutoff` to be sure of room for all
// the samples before them.
fn Queue.count_crowded(self, cutoff: Wide, among: Int) -> Int {
  proved require 0 <= cutoff <= 1 << 100 and 1 <= among <= @items().size
  claim result <= @items().size and every at, entry in @entries.items() {
    if entry.earliest <= cutoff { at < result }
  }

  horizon = cutoff + @entries.at(among - 1).held.end() - @entries.at(0).held.index
  @count_where(entry => entry.earliest <= horizon)
}

// A binary search, for a test that's true of the entries up to some point and false after it.
// That point is usually at one end.
fn Queue.count_where(self, is_before: pure fn(Entry) -> Bool) -> Int {
  claim 0 <= result <= @entries.size()
  claim result == 0 or is_before(@entries.items()[result - 1])
  claim result == @entries.size() or not is_before(@entries.items()[result])

  var low = 0, high = @entries.size()
  if high == 0 or is_before(@entries.at(high - 1)) { return high }
  if not is_before(@entries.at(0)) { return 0 }

  while low < high {
    middle = (low + high) / 2
    if is_before(@entries.at(middle)) { low = middle + 1 } else { high = middle }
  }

  low
}
