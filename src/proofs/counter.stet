part of counter

// A tick is no longer than a sample, so ticks that are within a wrap round to samples that are.
proof fn stays_near(counter: Counter, samples: Distance, exact: i128, ticks: i128) {
  spec tick_rate = counter.ticks_per_second
  spec sample_rate = counter.samples_per_second
  spec reach = counter.modulus + 1

  require exact == (samples * tick_rate).floor_div(sample_rate)
  require (ticks - exact).abs() <= counter.modulus

  claim (samples - reach) * tick_rate <= ticks * sample_rate <= (samples + reach) * tick_rate
  claim ((2 * ticks * sample_rate + tick_rate).floor_div(2 * tick_rate) - samples).abs() <= reach

  // The ticks are at most a wrap past the exact count, whatever the rate.
  prove ticks * sample_rate <= (exact + counter.modulus) * sample_rate
}

proof fn counts_samples(counter: Counter, from: Int, to: Int, max_ticks: Int) {
  spec rate = counter.ticks_per_second
  spec ticks = max_ticks - (max_ticks - (to - from)).floor_mod(counter.modulus)
  claim counter.leads(from, (2 * ticks * counter.samples_per_second + rate).floor_div(2 * rate), to)

  prove (2 * ticks * rate + rate).floor_div(2 * rate) == ticks
}

pub proof fn leads_on(counter: Counter, from: Int, first: Int, via: Int, second_leg: Int, to: Int) {
  require counter.leads(from, first, via) and counter.leads(via, second_leg, to)
  claim counter.leads(from, first + second_leg, to)
}

pub proof fn leads_back(counter: Counter, from: Int, samples: Int, to: Int) {
  require counter.leads(from, samples, to)
  claim counter.leads(to, -samples, from)
}

proof fn unwraps(from: u64, ticks: u64, max_ticks: i128, modulus: Modulus) {
  require max_ticks - modulus < ticks <= max_ticks

  claim (max_ticks - ((from + ticks) % modulus - from)).floor_mod(modulus) == max_ticks - ticks
}

proof fn rounds(ticks: u64, samples: Int, tick_rate: Rate, sample_rate: Rate) {
  require -tick_rate < 2 * (ticks * sample_rate - samples * tick_rate) < tick_rate

  claim (2 * ticks * sample_rate + tick_rate).floor_div(2 * tick_rate) == samples
}

pub proof fn takes_longer(counter: Counter, fewer: Distance, more: Distance) {
  require fewer < more
  claim counter.duration(fewer) < counter.duration(more)
}
