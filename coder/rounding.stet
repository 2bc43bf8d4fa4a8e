// Rounds samples to multiples of a step. This is the only stage that loses anything.
//
// Each sample is rounded by itself, before any prediction. So the error doesn't depend on the later
// stages, and a whole piece can be rounded with vector instructions.

pub const min_sample = -(1 << 23)
pub const max_sample = (1 << 23) - 1
pub const max_step = max_sample - min_sample

pub type Sample = i32 where min_sample <= it <= max_sample
pub type Step = Int where 1 <= it <= max_step
pub type LevelCount = Int where it >= 1

// The values that a piece is rounded to: the multiples of step, kept within its own extremes.
pub data Grid { step: Step, low: Sample, high: Sample } where low <= high

// Chooses the coarsest grid that meets max_error, unless that would flatten a quiet piece to fewer
// than min_levels steps.
pub simd fn choose_grid(samples: [Sample], max_error: Size, min_levels: LevelCount) -> Grid {
  require samples.size > 0
  claim every sample in samples { result.low <= sample <= result.high }
  claim samples.has(result.low) and samples.has(result.high)
  claim result.step / 2 <= max_error
  claim result.step == 1 or result.step * min_levels <= result.high - result.low

  var low = samples[0], high = samples[0]
  for sample in samples {
    low = min(low, sample)
    high = max(high, sample)
  }

  coarsest_for_swing = max(1, Int(high - low) / min_levels)
  Grid { step: min(2 * max_error + 1, coarsest_for_swing), low, high }
}

// Returns which multiple of the step is nearest to a sample. A tie goes up.
pub fn Grid.level_of(self, sample: Sample) -> i32 {
  i32((Int(sample) + @step / 2).floor_div(@step))
}

// Returns the sample that a level stands for. The nearest multiple can lie beyond the piece's
// extremes, and pulling it back keeps a 16-bit recording within 16 bits. The product wraps only for
// a level that no encoder wrote.
pub inline fn Grid.sample_at(self, level: i32) -> Sample {
  min(max(level *% i32(@step), @low), @high)
}

// Divides by a grid's step with a multiplication, which vectors can do.
pub type Rounder { bias: i32, lowest_level: i32, multiplier: u32, shift: Int where 0 <= it < 64 }

// The sums that are divided are below 2^dividend_bits.
const dividend_bits = 26

pub fn Rounder.new(grid: Grid) -> Rounder {
  // Counting from a level below every sample keeps the dividend from being negative.
  lowest_level = min_sample.floor_div(grid.step)
  shift = dividend_bits + grid.step.bit_width()
  Rounder {
    bias: i32(grid.step / 2 - lowest_level * grid.step),
    lowest_level: i32(lowest_level),
    multiplier: u32((1 << shift) / grid.step + 1),
    shift,
  }
}

// Gives the same answer as Grid.level_of. Nothing here wraps, but a guard would stop vectorizing.
pub inline fn Rounder.level_of(self, sample: Sample) -> i32 {
  dividend = u32.wrap(sample +% @bias)
  i32.wrap((u64(dividend) * u64(@multiplier)) >> @shift) +% @lowest_level
}

pub proof fn a_rounder_divides_exactly(grid: Grid, sample: Sample) {
  claim Rounder(grid).level_of(sample) == grid.level_of(sample)

  spec rounder = Rounder(grid)
  spec dividend = Int(sample) + rounder.bias
  spec scale = 1 << rounder.shift
  prove 0 <= dividend < 1 << dividend_bits
  prove scale >= grid.step * (1 << dividend_bits)
  prove rounder.multiplier == scale / grid.step + 1
  reciprocal_is_exact(dividend, grid.step, scale)
  prove (dividend * rounder.multiplier) >> rounder.shift == dividend / grid.step
  prove dividend / grid.step + rounder.lowest_level
    == (Int(sample) + grid.step / 2).floor_div(grid.step)
}

// The reciprocal is too large by at most 1 / scale, which can't carry a quotient to the next one.
proof fn reciprocal_is_exact(dividend: Int, divisor: Int, scale: Int) {
  require 0 <= dividend, 0 < divisor, dividend * divisor < scale
  claim dividend * (scale / divisor + 1) / scale == dividend / divisor

  spec multiplier = scale / divisor + 1
  spec quotient = dividend / divisor
  prove quotient * scale <= dividend * multiplier
  prove dividend * multiplier * divisor < (dividend + 1) * scale
  prove (dividend + 1) * scale <= (quotient + 1) * divisor * scale
}
