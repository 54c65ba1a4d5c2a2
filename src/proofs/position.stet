part of position

proof fn leads_to_its_first(run: Track, rival: Track, distance: Int) {
  spec counter = run.profile.counter
  spec from = run.newest
  spec to = rival.newest

  require counter.leads(from.ticket.counter, distance, to.ticket.counter)

  claim if rival.profile == run.profile {
    run.leads_to(from.index + distance - to.index, rival.first.counter)
  }

  // Go from the run's first batch to its newest, on to the rival's newest, and back to its first.
  if rival.profile == run.profile {
    leads_on(
      counter, run.first.counter, from.index, from.ticket.counter, distance, to.ticket.counter,
    )
    leads_back(counter, rival.first.counter, to.index, to.ticket.counter)
    leads_on(
      counter,
      run.first.counter,
      from.index + distance,
      to.ticket.counter,
      -to.index,
      rival.first.counter,
    )
  }
}
