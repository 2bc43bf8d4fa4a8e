import random

fn with_history(numbers: [i32]) -> List<i32> { List.filled(order, i32(0)) + numbers }

fn misses_of(predictor: Predictor, numbers: [i32]) -> List<i32> {
  var misses = List.filled(numbers.size, i32(0))
  predictor.find_misses(with_history(numbers), edit misses)
  misses
}

// Leaves out the first few, which have no history to be guessed from.
fn mean_miss(numbers: [i32]) -> Int {
  misses = misses_of(fit(with_history(numbers)), numbers)
  misses[order..].sum(miss => Int(miss).abs()) / (misses.size - order)
}

fn chord(loudness: F64) -> List<i32> {
  List.filled_by(4001, i => {
    wave = (F64(i) * 0.3).sin() + (F64(i) * 1.1).sin()
    i32((loudness * wave).round().to_int() else panic("it's finite"))
  })
}

test "a predictor that continues a straight line, worked by hand" {
  line = Predictor { shift: 1, weights: [0, 0, 0, 0, 0, 0, -2, 4] }
  expect misses_of(line, [5, 7, 9, 11, 12]) == [5, -3, 0, 0, -1]
}

test "any predictor gives any series back" (predictor: Predictor, numbers: List<i32>) {
  var restored = misses_of(predictor, numbers)
  predictor.restore(edit restored)
  expect restored == numbers
}

test "any series can be fitted, with modest weights" (numbers: List<i32>) {
  predictor = fit(with_history(numbers))
  expect predictor.weights.all(weight => Int(weight).abs() <= 70 << predictor.shift)
}

test "silence needs no weights" { expect fit([0; 100]).weights == [0; order] }

test "a chord is guessed closely" { expect mean_miss(chord(10_000.0)) <= 10 }

// This leaves the weights 7 bits of precision, so misses near 1% remain. An overflow gives
// millions.
test "a chord that fills 24 bits doesn't overflow the guesses" {
  expect mean_miss(chord(4_000_000.0)) <= 40_000
}

test "noise isn't made worse" {
  var rng = random.new(1)
  expect mean_miss(List.filled_by(4000, _ => i32(rng.below(2001) - 1000))) <= 510
}

test "the weights lose a bit of precision for each bit of loudness over 18" {
  for bits in 18..30 {
    expect shift_for([0, i32((1 << bits) - 1), i32(-(1 << bits))]) == 30 - bits
    expect shift_for([i32(1 << bits)]) == 29 - bits
  }

  expect shift_for([0]) == 12 and shift_for([i32.min_value()]) == 0
}

// Such a series is so predictable that each step of the fit is nearly unstable.
test "a steady climb is fitted as in earlier releases" {
  expect fit(with_history(List.filled(4000, i32(3))))
    == Predictor { shift: 12, weights: [-1272, -480, 210, 431, 244, 1541, 1173, 2249] }
}
