// A batch arrives a second time, and its samples mustn't come out twice.

import random
import ./support/bench { after_prompt_start, opened_with }
import ./support/collector { Dated }
import ./support/log { batches_in, gaps_in, handed_back_in, openers_in }
import ./support/loggers { ms, roomy, second, wrap_ms }
import ./support/outcome { sum_up }
import ./support/restarts { draw_boot }

test "a repeat is handed back, even if nothing follows it" {
  var bench = after_prompt_start()
  bench.resend(1, each(0, 500, 5000) * ms)
  bench.send_promptly(each(0, 100))
  expect bench.play().is_exact(runs: 1, unplaced: 1)
}

test "a repeat that comes before a loss is handed back" {
  var bench = opened_with(660)
  bench.repeat(659, 3 * second)
  bench.lose(200)
  bench.send_promptly(600)
  expect bench.play().is_exact(runs: 1, gaps: [200], unplaced: 1)
}

test "a repeat of the last batch doesn't carry off a backlog that comes seconds after it" {
  var bench = opened_with(660)
  bench.repeat(659, 3 * second)
  bench.drain(600, from: each(1072, 1077) * second, pace: each(30, 80) * ms)
  expect bench.play().is_exact(runs: 1, unplaced: 1)
}

// The repeat is of any batch from the last wrap, and comes within ten minutes of the last.
fn expect_repeat_is_handed_back(seed: Int) {
  var rng = random.new(seed)
  boot = draw_boot(edit rng)
  span_ms = wrap_ms(boot.logger) - 1500
  behind = rng.between(1, if rng.chance(0.5) { 10 } else { min(boot.batches, span_ms / 200) })
  wait_ms = rng.below(min(if rng.chance(0.5) { 5000 } else { 600_000 }, span_ms - behind * 100))
  var bench = copy boot.bench
  bench.repeat(boot.batches - behind, ((behind - 1) * 100 + wait_ms) * ms)

  lost = wait_ms / 100 + rng.between(3, 200)
  match rng.below(3) {
    0 => expect bench.play().is_exact(runs: 1, unplaced: 1)
    1 => {
      bench.lose(lost)
      bench.send_promptly(150)
      expect bench.play().is_exact(runs: 1, gaps: [lost], unplaced: 1)
    }
    else => {
      if not boot.restart_after(lost * 100).can_be_found() { return }
      bench.restart(lost * 100 * ms)
      bench.send_promptly(150)
      expect bench.play().is_exact(runs: 2, unplaced: 1)
    }
  }
}

test "a lone repeat never begins a run, whatever follows it" (seed: u32) {
  expect_repeat_is_handed_back(seed)
}

test "a repeat begins no run if the next boot comes up to it, or shares its clock, by chance" {
  expect_repeat_is_handed_back(each(102_032, 108_723, 105_168))
}

test "a batch that repeats some samples is handed back whole, and its new ones are a gap" {
  var bench = opened_with(300)
  bench.go_back(50)
  bench.send_promptly(301)
  expect bench.taken[300].counter == 29_950 and bench.arrivals()[300].arrival == 1030_049 * ms

  log = bench.record(until: 1080 * second)
  expect handed_back_in(log) == [(300, :overlaps)] and batches_in(log).size == 600
  expect gaps_in(log).map(gap => (gap.missing_samples, gap.before_ns)) == [(50, 1030_050 * ms)]
  outcome = sum_up(bench, log)
  expect outcome.runs == 1 and outcome.qualities == [:locked] and outcome.worst_error < 10_000
}

fn with_the_last_repeated(at: Int) -> List<Dated> {
  var bench = opened_with(600, roomy)
  bench.repeat(599, at - 1059_999 * ms)
  bench.record(until: 1680 * second)
}

test "a repeat that comes ten minutes after a logger's last batch is handed back" {
  log = with_the_last_repeated(at: 1659_999 * ms)
  expect handed_back_in(log) == [(600, :stray)] and openers_in(log) == [0]
}

test "a repeat that comes a nanosecond over ten minutes after the last batch begins a run" {
  log = with_the_last_repeated(at: 1659_999 * ms + 1)
  expect openers_in(log) == [0, 600] and batches_in(log)[600].quality == :settling
}
