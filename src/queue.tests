type Small = Int where 0 <= it <= 40
type Step = add(Small, Small) | take_due(Small)

// The plain version, which looks at every batch each time.
fn take_due_plainly(edit batches: List<Held>, cutoff: Int) -> List<Due> {
  batches.sort_by(held => held.index)
  last = batches.find_last_where(held => held.ticket.arrival <= cutoff) else return []
  due = List.filled_by(last + 1, i => {
    var latest = batches[i].ticket.arrival
    for j in i + 1..batches.size {
      latest = min(latest, batches[j].ticket.arrival - 2 * (j - i))
    }

    Due { held: batches[i], latest }
  })

  batches.remove_range(0, last + 1)
  due
}

test "a queue agrees with a plain list" (steps: List<Step>) {
  var queue = Queue(), batches = List<Held>()
  for id, step in steps {
    match step {
      :add(slot, arrival) => {
        // The plain version leaves room for repeats too, which are never given times.
        if batches.any(held => held.index == 2 * slot) { continue }
        held = Held { ticket: Ticket { id, counter: 0, count: 2, arrival }, index: 2 * slot }
        queue.add(held)
        batches.push(held)
      }
      :take_due(cutoff) => expect queue.take_due(cutoff) == take_due_plainly(edit batches, cutoff)
    }
  }
}
