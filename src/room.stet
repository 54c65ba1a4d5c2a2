// Whether there's room for a rival's batches among those that a track holds.

import ./counter { Distance, Wide }
import ./timeline { Count, Ticket }
import ./track { Track }

// Whether a batch would fit in a gap that hasn't been released yet.
pub fn has_hole_for(track: Track, index: Distance, count: Count) -> Bool {
  (before, after) = track.around(index)
  start = (before else track.released)?.end() else return false
  start <= index and after is some(next) and index + count <= next.index
}

pub fn holds_any_of(track: Track, index: Distance, count: Count) -> Bool {
  (before, after) = track.around(index)
  (before is some(last) and last.end() > index)
    or (after is some(next) and next.index < index + count)
}

// Whether a batch fits just before one that overtook it by less than the hold, and no wrap earlier
// is held too.
pub fn keeps_a_place_for(track: Track, index: Wide, ticket: Ticket) -> Bool {
  require -(1 << 67) <= index <= 1 << 67

  (before, some(next)) = track.around(index) else return false
  counter = track.profile.counter
  ((before else track.released) is not some(last) or last.end() <= index)
    and index + ticket.count <= next.index
    and ticket.arrival - next.ticket.arrival < track.profile.settings.hold_ns
    and track.earliest() is some(first)
    and index - first.index < counter.samples_in(counter.wrap_time())
}

// Whether the track keeps one for all but `spare` of the batches that it has passed, of a rival
// whose first has this index.
pub fn keeps_places_for(track: Track, rival: Track, index: Distance, spare: Size) -> Bool {
  var left = spare
  for at in 0..rival.size() {
    held = rival.held_at(at) else break
    if index + held.index >= track.newest.end() { break }
    if keeps_a_place_for(track, index + held.index, held.ticket) { continue }
    if left == 0 { return false }
    left -= 1
  }

  true
}

// Whether a place is kept for any of the batches of a rival whose first has this index.
pub fn keeps_any_place_for(track: Track, rival: Track, index: Distance) -> Bool {
  rival.held().any(held => keeps_a_place_for(track, index + held.index, held.ticket))
}
