// Guesses each number of a series from the eight before it, so that only the misses are stored.
//
// Guessing is done in wrapping 32-bit arithmetic, and `restore` makes the same guesses as
// `find_misses`. So any predictor gives the series back exactly, and a poor one only costs bytes.
//
// A series here begins with `order` numbers of history, which aren't themselves guessed.

pub const order = 8

const max_shift = 12

pub type Shift = Int where 0 <= it <= max_shift

// The weights are for the oldest number first, in units of 2^-shift.
pub data Predictor { shift: Shift, weights: [i32; order] }

// Returns what's added to a weighted sum so that shifting it rounds to the nearest.
inline fn Predictor.half(self) -> i32 { (i32(1) << @shift) >> 1 }

// The weighted sum of the first `count` numbers of `recent`.
spec fn Predictor.sum_of(self, recent: [i32], count: Int) -> i32 {
  require 0 <= count <= order, recent.size == order

  if count == 0 {
    @half()
  } else {
    @sum_of(recent, count - 1) +% @weights[count - 1] *% recent[count - 1]
  }
}

spec fn Predictor.guess(self, recent: [i32]) -> i32 {
  opaque

  require recent.size == order

  @sum_of(recent, order) >> @shift
}

pub spec fn after_silence(numbers: [i32]) -> [i32] { [i32(0); order] + numbers }

pub spec fn Predictor.misses(self, series: [i32]) -> [i32] {
  opaque

  require series.size >= order
  claim result.size == series.size - order
  claim every at in 0..result.size {
    result[at] == series[at + order] -% @guess(series[at..at + order])
  }

  range_list(0, series.size - order).map(at => series[at + order] -% @guess(series[at..at + order]))
}

inline fn Predictor.guess_from(self, recent: [i32]) -> i32 {
  require recent.size == order
  claim result == @guess(recent)

  var sum = @half()
  for i in 0..order { sum +%= @weights[i] *% recent[i] }

  sum >> @shift
}

pub simd fn Predictor.find_misses(self, series: [i32], edit misses: [i32]) {
  require series.size == order + misses.size
  claim misses == @misses(series)

  predictor = self
  for at in 0..misses.size {
    misses[at] = series[at + order] -% predictor.guess_from(series[at..at + order])
  }
}

// Turns misses back into the numbers that they came from, taking the history to be zeros. Each
// guess waits for the one before, so unrolling this, which vectorizes the sum, makes it slower.
pub simd fn Predictor.restore(self, edit numbers: [i32]) {
  claim every sent: List<i32> {
    if old numbers == @misses(after_silence(sent)) { numbers == sent }
  }

  predictor = self
  var recent = [i32(0); order]
  for at, edit number in numbers {
    invariant every sent: List<i32> {
      if old numbers == @misses(after_silence(sent)) {
        numbers[..at] == sent[..at] and recent[..] == after_silence(sent)[at..at + order]
      }
    }

    number +%= predictor.guess_from(recent)
    for i in 0..order - 1 { recent[i] = recent[i + 1] }
    recent[order - 1] = number
  }
}

// Fits a predictor by least squares. Floats are only added, multiplied and divided, in a fixed
// order, so every machine finds the same one.
pub fn fit(series: [i32]) -> Predictor {
  require series.size >= order
  claim never panics
  claim terminates

  shift = shift_for(series)
  ideal = solve(autocorrelation(tapered(series[order..])))

  // Each weight makes up for the rounding of its neighbor, which matters most for low notes.
  var weights = [i32(0); order], owed = 0.0
  for i in 0..order {
    invariant owed.abs() <= 1.0

    owed += ideal[order - 1 - i] * F64(1 << shift)
    weights[i] = i32(owed.round().to_int() else never)
    owed -= F64(weights[i])
  }

  Predictor { shift, weights }
}

// Gives the weights as much precision as leaves room for a guess of twice the series' peak.
simd fn shift_for(series: [i32]) -> Shift {
  var magnitudes: u32 = 0
  for number in series { magnitudes |= u32.wrap(number ^ (number >> 31)) }
  (30 - magnitudes.bit_width()).clamp(0, max_shift)
}

// How many floats are added up side by side. This affects their rounding, and so the packed bytes.
const lanes = 8

// F32 sums are moved into F64 totals this often, before they lose much precision.
const run_size = 256

// Fades the numbers in and out with a parabola, so that the piece's abrupt ends don't spoil the
// fit. The result has `order` zeros before it, and zeros after it to fill its last lanes.
simd fn tapered(numbers: [i32]) -> List<F32> {
  var padded = List.filled(order + numbers.size.round_up(lanes), F32(0))
  edit faded = padded[order..order + numbers.size]
  scale = F32(1) / F32(numbers.size + 1)
  for at in 0..numbers.size {
    position = F32(i32.wrap(at + 1)) * scale
    faded[at] = F32(numbers[at]) * position * (1.0 - position)
  }

  padded
}

// Returns the sum of the products of numbers that are 0, 1, 2… places apart.
simd fn autocorrelation(padded: [F32]) -> [F64; order + 1] {
  require padded.size >= order

  var totals = [0.0; order + 1], at: Size = 0
  while at + order + lanes <= padded.size {
    end = min(at + order + run_size, padded.size)
    var sums = [[F32(0); lanes]; order + 1]
    while at + order + lanes <= end {
      near = padded[at..at + order + lanes]
      for lag in 0..order + 1 {
        for k in 0..lanes { sums[lag][k] += near[order + k] * near[order + k - lag] }
      }

      at += lanes
    }

    for lag in 0..order + 1 {
      for k in 0..lanes { totals[lag] += F64(sums[lag][k]) }
    }
  }

  totals
}

// The Levinson-Durbin recursion. Returns the weights for the newest number first. It stops early
// if a step wouldn't be stable, as for silence or a perfect tone, so no weight exceeds 70.
fn solve(correlation: [F64; order + 1]) -> [F64; order] {
  // A looser bound is easier to prove, and is enough for `fit` not to overflow.
  claim every weight in result { weight.abs() <= 1000.0 }

  // The trace of added noise is about as large as the rounding errors in the correlation.
  var weights = [0.0; order], error = correlation[0] * (1.0 + 1.0e-7)
  for count in 0..order {
    invariant every weight in weights { weight.abs() <= F64(3 << count) - 2.0 }

    var unexplained = correlation[count + 1]
    for i in 0..count { unexplained -= weights[i] * correlation[count - i] }
    if not unexplained.abs() < error { break }

    reflection = unexplained / error
    prove reflection.abs() <= 1.0
    before = weights
    for i in 0..count { weights[i] = before[i] - reflection * before[count - 1 - i] }
    weights[count] = reflection
    error *= 1.0 - reflection * reflection
  }

  weights
}
