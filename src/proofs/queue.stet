part of queue

proof fn stays_in_order(before: [Entry], lowered: [Entry], at: Size, entry: Entry) {
  spec arrival = entry.held.ticket.arrival

  require at <= before.size and is_in_order(before) and is_lowered(before, lowered, 0, at, arrival)
  require at == 0 or before[at - 1].held.index <= entry.held.index
  require at == before.size or entry.held.index < before[at].held.index
  require entry.earliest == min(arrival, before.get(at)?.earliest else max_time)

  claim is_in_order(lowered[..at] + [entry] + lowered[at..])

  prove is_in_order(lowered)
  prove every i in 0..at {
    lowered[i].held.index <= entry.held.index and lowered[i].earliest <= entry.earliest
  }

  prove every i in at..before.size {
    entry.held.index <= lowered[i].held.index and entry.earliest <= lowered[i].earliest
  }
}

proof fn rest_is_in_order(entries: [Entry], count: Size) {
  require count <= entries.size and is_in_order(entries)
  claim is_in_order(entries[count..])
  claim every entry in entries[count..] { entries[count].earliest <= entry.held.ticket.arrival }
}
