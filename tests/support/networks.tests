// Networks that misbehave at random.

import random
import ./bench { Bench, opened_with }
import ./loggers { ms, narrow, quick, second, wide }

// A logger with revisions on, and four spells of losses, pauses, restarts and backlogs.
pub fn draw_network(edit rng: random.Rng) -> Bench {
  var bench = opened_with(rng.between(1, 60), [narrow, quick, wide][rng.below(3)])
  bench.settings.window_ns = rng.between(4, 40) * second
  bench.settings.longest_congestion_ns = rng.between(5, 30) * second
  bench.settings.revise_within_ns = second << rng.below(8)
  for _ in 0..4 {
    match rng.below(5) {
      0 => bench.lose(rng.below(100))
      1 => bench.pause(rng.below(5000) * ms)
      2 => bench.restart(rng.below(20_000) * ms)
      else => {}
    }

    from = bench.now + rng.below(10_000) * ms
    bench.drain(rng.below(200), from, pace: rng.below(60) * ms)
    bench.send(rng.below(100), _ => rng.below(1 << rng.below(28)))
  }

  bench
}

// Delays on a quiet network have a floor, which is left out here, and a long tail.
pub fn queueing(edit rng: random.Rng, mean: Int) -> Int {
  (-(1.0 - rng.float()).ln() * F64(mean)).to_int() else panic("a delay is finite")
}

// One kind of bad weather on a link.
pub type Spell = calm | lossy | shuffled | outage | backlog | overflow | queue

pub fn suffer(edit bench: Bench, spell: Spell, edit rng: random.Rng) {
  length = rng.between(1, 200)
  match spell {
    :calm => bench.send(length, _ => queueing(edit rng, ms))
    :lossy =>
      bench.send(length, _ => if rng.chance(0.4) { none } else { queueing(edit rng, 20 * ms) })
    :shuffled => bench.send(length, _ => rng.below(800 * ms))
    :outage => bench.lose(length * 5)
    :backlog => bench.send_backlog(length)
    :overflow => {
      bench.lose(length * 5)
      bench.send_backlog(length)
    }
    :queue => {
      bench.send(length, i => if rng.chance(0.1) { none } else { min(i * 50 * ms, 2 * second) })
      bench.send(20, i => (19 - i) * 100 * ms)
    }
  }
}
