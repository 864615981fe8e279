// The formula by which stored data was placed, written out plainly. Never change what it computes.
//
// scoring.stet may be tuned, but it's proved to give these scores for every object, disk and
// weight. The two share no code and no constant, so that one slip can't change both. The library
// never calls these functions: they're for the claims, and for the model in the tests.

import ./equipment { Disk }

// The object prefers disk `a` to disk `b`. The lower score wins, and a tie goes to the lower id.
pub spec fn is_ahead(object: u64, a: Disk, b: Disk) -> Bool {
  a.weight > 0
    and b.weight > 0
    and (score(object, a.id, a.weight) < score(object, b.id, b.weight)
      or (score(object, a.id, a.weight) == score(object, b.id, b.weight) and a.id < b.id))
}

pub fn score(object: u64, id: u32, weight: u32) -> i128 {
  require weight > 0
  claim never panics
  claim terminates

  i128(delay(draw(object, id))) * ((1 << 56) / Int(weight))
}

pub fn draw(object: u64, id: u32) -> u32 {
  seed = split_mix(object)
  a = (murmur(id) ^ u32.wrap(seed)) *% 0x7feb_352d
  ((a ^ (a >> 15)) +% u32.wrap(seed >> 32)) *% 0x846c_a68b
}

fn split_mix(object: u64) -> u64 {
  a = object +% 0x9e37_79b9_7f4a_7c15
  b = (a ^ (a >> 30)) *% 0xbf58_476d_1ce4_e5b9
  c = (b ^ (b >> 27)) *% 0x94d0_49bb_1331_11eb
  c ^ (c >> 31)
}

fn murmur(id: u32) -> u32 {
  a = (id ^ (id >> 16)) *% 0x85eb_ca6b
  b = (a ^ (a >> 13)) *% 0xc2b2_ae35
  b ^ (b >> 16)
}

// This is about -ln(1 - draw), with 32 bits after the point. Its rounding is part of the formula.
pub fn delay(draw: u32) -> Int {
  halvings = Int((~draw).leading_zeros())
  rest = ((1 << 32) - Int(draw)) << halvings
  halvings * 2_977_044_472 + series((1 << 32) - rest)
}

pub fn series(x: Int) -> Int {
  require 0 <= x < 1 << 31

  t = x * (1 << 32) / ((1 << 32) - x / 2)
  square = t * t / (1 << 32)
  a = (square / 2304 + 9_586_980) * square / (1 << 32)
  b = (a + 53_687_091) * square / (1 << 32)
  c = (b + 357_913_941) * square / (1 << 32)
  t + c * t / (1 << 32)
}
