part of track

proof fn counts_the_next(batches: [Held], at: Size) {
  require at < batches.size
  claim every ticket: Ticket {
    copies_in(batches[..at + 1], ticket)
      == copies_in(batches[..at], ticket) + if batches[at].ticket == ticket { 1 } else { 0 }
  }

  claim copies_in(batches[..at], batches[at].ticket) < copies_in(batches, batches[at].ticket)
}

proof fn measures_the_gap(track: Track, held: Held, timeline: Timeline) {
  spec counter = track.profile.counter

  require track.is_in_place(held) and track.is_linked_to(timeline)

  claim if track.released?.end() is some(next)
      and timeline.last_placed(track.profile.device) is some(last) {
    counter.leads(last.batch.counter, last.times_ns.size + (held.index - next), held.ticket.counter)
  }

  // Go back from the last released batch to the track's first, and on to this one.
  if track.released?.end() is some(next)
      and timeline.last_placed(track.profile.device) is some(last) {
    spec start = next - last.times_ns.size
    leads_back(counter, track.first.counter, start, last.batch.counter)
    leads_on(
      counter,
      last.batch.counter,
      -start,
      track.first.counter,
      held.index,
      held.ticket.counter,
    )
  }
}

proof fn finds_the_next(track: Track, ticket: Ticket) {
  spec counter = track.profile.counter
  spec last = track.newest.ticket
  spec end = track.newest.end()
  claim if track.is_next(ticket.counter, ticket.arrival) {
    track.nearest_index(ticket.counter) == end
  }

  claim track.time_of(end - 1) <= track.time_of(end + ticket.count - 1)

  prove every ticks: u64 {
    if counter.has_advanced(last.counter, ticket.counter, ticks, last.count) {
      counter.nearest_distance(last.counter, ticket.counter, last.count) == last.count
    }
  } by {
    wraps_are_invisible(counter, last.counter, ticket.counter, ticks, last.count)
  }

  // The batch was sampled after the newest.
  takes_longer(counter, end - 1, end + ticket.count - 1)

  // So it adds no more delay than the time between their arrivals.
  rises(track.clock.line, counter.duration(end - 1), counter.duration(end + ticket.count - 1))
}

// A batch that's cut off from the last to be placed shows a long loss, if any between were handed
// back.
proof fn finds_the_loss(track: Track, at: Size, placed: Held?, timeline: Timeline) {
  spec batches = track.items()

  require at < batches.size
  require placed is some(last)
    and (placed == track.released or batches.has(last))
    and (track.released is not some(was) or was.end() <= last.end())
    and not track.profile.may_skip(
      last.ticket.counter,
      last.ticket.count,
      batches[at].index - last.end(),
      batches[at].ticket.counter,
    )
    and every i in 0..at {
      timeline.has_handed_back(batches[i].ticket.id) or batches[i].end() <= last.end()
    }

  claim track.has_a_long_loss(timeline)
}

pub proof fn losses_stay(before: Timeline, after: Timeline) {
  require every id: BatchId { after.has_handed_back(id) or not before.has_handed_back(id) }
  claim every track: Track {
    if track.has_a_long_loss(before) { track.has_a_long_loss(after) }
  }
}
