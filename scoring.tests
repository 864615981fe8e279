// These were worked out by a separate program. If one changes, stored data can't be found.
test "scores never change" {
  expect score_of(seed_of(0), 0, 1) == 1_764_690_200_639_175_700_655_374_336
  expect score_of(seed_of(1), 2, 3) == 86_702_889_201_773_979_548_949_920
  expect score_of(seed_of(42), 7, 4_000) == 23_556_015_467_098_054_292_297
  expect score_of(seed_of(18_446_744_073_709_551_615), 4_294_967_295, 4_294_967_295)
    == 88_326_950_589_825_024
}

fn add_to_digest(digest: i128, value: i128) -> i128 {
  (digest * 1_000_003 + value) % ((1 << 61) - 1)
}

fn next_number(number: u64) -> u64 {
  number *% 6_364_136_223_846_793_005 +% 1_442_695_040_888_963_407
}

// The proofs can't notice an edit that's made to both this module and formula.stet, so these two
// digests came from a separate program too.
test "scores never change, for weights of every magnitude" {
  var digest: i128 = 0, number: u64 = 0
  for step in 0..100_000 {
    object = next_number(number)
    number = next_number(object)
    weight = max(1, u32.wrap(number) >> (step % 32))
    digest = add_to_digest(digest, score_of(seed_of(object), u32(number >> 32), weight))
  }

  expect digest == 1_200_433_632_563_532_498
}

test "delays never change, on either side of a halving" {
  var digest: i128 = 0
  for bit in 1..32 {
    for offset in -1..=1 {
      digest = add_to_digest(digest, delay_of(u32(one - (1 << bit) + offset)))
    }
  }

  expect digest == 232_258_051_873_863_604
}

fn delay_error(draw: u32) -> F64 {
  exact = -(1.0 - F64(draw) / F64(one)).ln()
  (F64(delay_of(draw)) / F64(one) - exact).abs()
}

test "a delay is the logarithm that it stands for" (draw: u32) {
  expect delay_error(draw) < 2e-6
  expect delay_error(key_of(draw)) < 2e-6  // Generated numbers tend to be small, and this isn't.
}

test "a delay is right on both sides of each halving" {
  edge = one - (1 << each(1..32))
  expect delay_error(u32(edge + each(-1, 0, 1))) < 2e-6
}

// In a large map only tiny draws win, so those can't afford to lose any bits.
test "a tiny draw is its own delay" {
  expect every draw in 0..1000 { delay_of(u32(draw)) == draw }
}

// Pearson's statistic, for counts that should all be equal. By chance it's about their number.
fn chi_squared(counts: [Int]) -> F64 {
  mean = F64(counts.sum()) / F64(counts.size)
  counts.sum(count => (F64(count) - mean).powi(2) / mean)
}

test "two disks' draws are independent, however regular the numbers are" {
  (a, b) = each((0, 1), (2, 3), (7, 1 << 31), (1 << 16, 1 << 17))
  stride = each(1, 1 << 40)
  var counts = List.filled(256, 0)
  for step in 0..25_600 {
    seed = seed_of(u64(step * stride))
    row = draw_of(seed, key_of(u32(a))) >> 28
    column = draw_of(seed, key_of(u32(b))) >> 28
    counts[Int(row) * 16 + column] += 1
  }

  expect chi_squared(counts) < 345.0  // That's four standard deviations above the mean of 255.
}
