// A shuffled backlog is scattered over many rivals, and each alone looks like a jump in the
// counter. A survey lays them side by side, to see which of them join up.

import ./boot
import ./counter { Distance, Index, Wide }
import ./events { BatchId }
import ./line { Estimate }
import ./logger { Profile }
import ./queue { Held }
import ./timeline { Ticket }
import ./track { Track }

// The samples that a rival has together with those that it joins up with, by its own indexes.
pub data Reach { first: Held, end: Distance }

// Whether a rival is an early part of a shuffled backlog, which may stop at any delay by chance.
pub fn Reach.goes_beyond(self, rival: Track) -> Bool { @end > rival.newest.end() }

// Each rival's reach is kept by the id of its first batch.
pub type Survey { made_at: Estimate? = none, reaches: Map<BatchId, Reach> = Map() }

// Rivals' samples, counted from the oldest rival's first batch. `origin` is a rival's own index 0.
type Position = Wide where -(1 << 124) <= it <= 1 << 124
data Piece { id: BatchId, origin: Position, first: Ticket, from: Position, to: Position }

// Sorting many rivals is slow, so it isn't done more often than this in one hold.
const surveys_per_hold = 4

pub fn Survey.new() -> Survey { Survey {} }

// Brings the survey up to date with all that the oldest rival can have overtaken. Returns false if
// that has to wait, and with it the rival's verdict.
pub fn Survey.refresh(edit self, rivals: Deque<Track>, now: Estimate) -> Bool {
  claim result or now - rivals[0].first.arrival < rivals[0].profile.settings.max_hold_ns

  if rivals.size <= 1 { return true }

  settings = rivals[0].profile.settings
  age = now - rivals[0].first.arrival
  if age < settings.hold_ns { return true }
  if @made_at is some(time) {
    if time - rivals[0].first.arrival >= settings.hold_ns { return true }
    if now - time < settings.hold_ns / surveys_per_hold and age < settings.max_hold_ns {
      return false
    }
  }

  self = Survey { made_at: now, reaches: join_up(rivals[0].profile, lay_out(rivals)) }
  true
}

// A rival may have grown since the survey, or begun since.
pub fn Survey.reach_of(self, rival: Track) -> Reach {
  own = Reach { first: rival.earliest() else rival.newest, end: rival.newest.end() }
  surveyed = @reaches.get(rival.first.id) else return own
  first = if surveyed.first.index < own.first.index { surveyed.first } else { own.first }
  Reach { first, end: max(surveyed.end, own.end) }
}

// Each rival is put within half a wrap of where the one before it ends.
fn lay_out(rivals: Deque<Track>) -> List<Piece> {
  var pieces = List<Piece>(), origin: Position = 0
  for i, rival in rivals {
    invariant origin.abs() <= i * (1 << 66)

    if i > 0 { origin += rivals[i - 1].nearest_index(rival.first.counter) }
    earliest = rival.earliest() else continue
    pieces.push(Piece {
      id: rival.first.id,
      origin,
      first: earliest.ticket,
      from: origin + earliest.index,
      to: origin + rival.newest.end(),
    })
  }

  pieces.sort_by(piece => piece.from)
  pieces
}

fn join_up(profile: Profile, pieces: [Piece]) -> Map<BatchId, Reach> {
  var reaches = Map<BatchId, Reach>(), start = 0, to: Position = 0
  for i, piece in pieces {
    to = if i == start { piece.to } else { max(to, piece.to) }
    if pieces.get(i + 1) is some(next)
        and boot.cannot_be_in_gap(profile, next.from - to, next.first.counter) {
      continue
    }

    // Only garbage lies further from a rival than its indexes go.
    for member in pieces[start..i + 1] {
      index = Index.of(pieces[start].from - member.origin) else continue
      end = Distance.of(to - member.origin) else continue
      reaches[member.id] = Reach { first: Held { ticket: pieces[start].first, index }, end }
    }

    start = i + 1
  }

  reaches
}
