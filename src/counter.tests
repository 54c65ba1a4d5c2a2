const short = Counter { modulus: 1 << 16, ticks_per_second: 1000, samples_per_second: 1000 }
const micros = Counter { modulus: 1 << 32, ticks_per_second: 1_000_000, samples_per_second: 3200 }
const long = Counter { modulus: 1 << 64, ticks_per_second: 1, samples_per_second: 1 }

test "the nearest distance crosses a wrap in either direction" {
  expect short.nearest_distance(65_500, 64, 100) == 100
  expect short.nearest_distance(64, 65_500, 100) == -100
  expect short.nearest_distance(0, 100, 200_000) == 3 * 65_536 + 100
  expect long.nearest_distance(u64.max_value(), 99, 100) == 100
}

test "the longest distance stays within its limit" {
  expect short.longest_distance(0, 100, 65_636) == 65_636
  expect short.longest_distance(0, 100, 65_635) == 100
  expect short.longest_distance(0, 100, 99) == 100 - 65_536
  expect long.longest_distance(0, 5, 0) == 5 - (1 << 64)
}

test "a sample needn't be a whole number of ticks" {
  expect micros.nearest_distance(0, each(312, 313), 1) == 1
  expect micros.nearest_distance(u32.max_value() - 311, 0, 1) == 1
}

test "times follow from the rates" {
  expect micros.duration(3) == 937_500 and micros.duration(-3) == -937_500
  expect micros.samples_in(937_500) == 3 and micros.samples_in(937_499) == 2
  expect short.wrap_time() == 65_536_000_000
}
