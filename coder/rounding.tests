test "a loud piece gets the coarsest step that meets the limit" {
  expect choose_grid([-9000, 40, 9000], 8, 32) == Grid { step: 17, low: -9000, high: 9000 }
  expect choose_grid([-9000, 40, 9000], 0, 32).step == 1
}

test "a quiet piece gets a finer step" {
  expect choose_grid([-80, 3, 80], 8, 32).step == 5
  expect choose_grid([-3, 3], 8, 32).step == 1
  expect choose_grid([7, 7], 8, 32).step == 1
}

test "rounding keeps silence silent, and stays within the piece's extremes" {
  grid = Grid { step: 1000, low: -32_768, high: 32_767 }
  expect grid.sample_at(grid.level_of(0)) == 0
  expect grid.sample_at(grid.level_of(-1499)) == -1000
  expect grid.sample_at(grid.level_of(32_767)) == 32_767
  expect grid.sample_at(grid.level_of(-32_768)) == -32_768
}

test "a Rounder agrees with division" (grid: Grid, sample: Sample) {
  expect Rounder(grid).level_of(sample) == grid.level_of(sample)
}

// A reciprocal is least exact for the largest dividends, on either side of a change of level.
test "a Rounder agrees with division where the level changes" {
  var steps = List.filled_by(2000, i => i + 1)
  for bits in 11..=24 {
    steps.extend([(1 << bits) - 1, (1 << (bits - 1)) + 1, 1 << (bits - 1)])
  }

  for step in steps {
    grid = Grid { step, low: min_sample, high: max_sample }
    change = (max_sample + step / 2) / step * step - step / 2
    for value in [min_sample, change - 1, change, max_sample] {
      if Sample.of(value) is some(sample) {
        expect Rounder(grid).level_of(sample) == grid.level_of(sample)
      }
    }
  }
}
