// Scores a disk for an object. The disks run a race, in which each one's time is exponentially
// distributed with its weight as the rate, so its chance to come first is its share of the weight.
// A score depends on nothing but the object and that disk's id and weight.
//
// Stored data is found again by these functions, so no result of theirs may ever change, and
// they're proved to follow formula.stet. They use only integers, so that every processor agrees.

import ./formula

// A disk's time in the race, so lower is better.
pub type Score = i128 where it >= 0

// An object's number, scrambled.
pub data Seed { low: u32, high: u32 }

// This is the first output of SplitMix64.
pub fn seed_of(object: u64) -> Seed {
  var bits = object +% 0x9e37_79b9_7f4a_7c15
  bits = (bits ^ (bits >> 30)) *% 0xbf58_476d_1ce4_e5b9
  bits = (bits ^ (bits >> 27)) *% 0x94d0_49bb_1331_11eb
  bits ^= bits >> 31
  Seed { low: u32.wrap(bits), high: u32.wrap(bits >> 32) }
}

// Scrambles a disk's id with MurmurHash3's finalizer. No two ids get the same key.
pub fn key_of(id: u32) -> u32 {
  var bits = (id ^ (id >> 16)) *% 0x85eb_ca6b
  bits = (bits ^ (bits >> 13)) *% 0xc2b2_ae35
  bits ^ (bits >> 16)
}

// Returns a disk's uniform random number for an object. It runs for every disk on every lookup,
// so it's short and stays in 32 bits, and relies on both inputs being scrambled already.
pub inline fn draw_of(seed: Seed, key: u32) -> u32 {
  bits = (key ^ seed.low) *% 0x7feb_352d
  ((bits ^ (bits >> 15)) +% seed.high) *% 0x846c_a68b
}

// These are fixed-point numbers, with 32 bits after the point.
const one = 1 << 32
const ln_2 = 2_977_044_472

type BelowHalf = Int where 0 <= it < one / 2
type Delay = Int where 0 <= it <= 33 * one

// Returns -ln(1 - x), to within two millionths. It's the series of 2 atanh(t / 2), where t is
// x / (1 - x / 2).
fn small_delay(x: BelowHalf) -> Int {
  claim result == formula.series(x), x <= result < one

  t = x * one / (one - x / 2)
  square = t * t / one
  var tail = square / 2304
  tail = (tail + one / 448) * square / one
  tail = (tail + one / 80) * square / one
  tail = (tail + one / 12) * square / one
  t + tail * t / one
}

// Turns a uniform draw into an exponential one, which is -ln(1 - draw).
fn delay_of(draw: u32) -> Delay {
  claim result == formula.delay(draw), result >= draw

  var rest = one - Int(draw), halvings = 0
  while rest <= one / 2 {
    invariant 0 <= halvings <= 32 and 1 << halvings <= rest <= one
    invariant rest == (one - Int(draw)) << halvings
    decreases one - rest

    rest *= 2
    halvings += 1
  }

  halvings * ln_2 + small_delay(one - rest)
}

// This leaves even the heaviest disk's pace with 24 bits of precision.
const slowest_pace = 1 << 56

// Returns the inverse of a weight.
fn pace_of(weight: u32) -> Int {
  require weight > 0
  claim 1 <= result <= slowest_pace

  slowest_pace / Int(weight)
}

pub fn score_of(seed: Seed, id: u32, weight: u32) -> Score {
  require weight > 0
  claim never panics
  claim terminates

  i128(delay_of(draw_of(seed, key_of(id)))) * pace_of(weight)
}

pub proof fn score_follows_formula(object: u64, id: u32, weight: u32) {
  require weight > 0
  claim score_of(seed_of(object), id, weight) == formula.score(object, id, weight)
}

pub proof fn weight_never_slows(seed: Seed, id: u32, lighter: u32, heavier: u32) {
  require 0 < lighter <= heavier
  claim score_of(seed, id, heavier) <= score_of(seed, id, lighter)
}

// Returns the highest draw with which a disk might score less than `deadline`. That takes no
// logarithm, since a delay is never less than its draw.
pub fn cutoff_of(weight: u32, deadline: Score) -> u32 {
  require weight > 0

  u32(min(deadline / pace_of(weight), one - 1))
}

// Doubling a deadline is the same as halving every score, and so every draw.
pub proof fn cutoff_is_safe(seed: Seed, id: u32, weight: u32, deadline: Score, doublings: Int) {
  require weight > 0, 0 <= doublings < 32, score_of(seed, id, weight) >> doublings < deadline
  claim draw_of(seed, key_of(id)) >> doublings <= cutoff_of(weight, deadline)

  draw = draw_of(seed, key_of(id))
  halved_product(draw, pace_of(weight), score_of(seed, id, weight), deadline, doublings)
}

proof fn halved_product(draw: Int, pace: Int, score: Int, deadline: Int, doublings: Int) {
  require draw >= 0, pace > 0, draw * pace <= score
  require 0 <= doublings < 32, score >> doublings < deadline
  claim draw >> doublings <= deadline / pace

  prove (draw >> doublings) * pace <= score >> doublings
}

// Returns the score that about `count` disks beat, in a large map of this total weight.
pub fn deadline_for(count: Int, total_weight: i128) -> Score {
  require total_weight > 0, 0 <= count, count / 4 <= total_weight

  i128(one) * slowest_pace / total_weight * count
}
