// Recordings for the other tests. They use no floats, so they're the same on every machine.

import random

import ./rounding { Sample }

// Noise that's spread evenly from -peak to peak.
pub fn noise(seed: u64, size: Size, peak: Size) -> List<Sample> {
  var rng = random.new(seed)
  List.filled_by(size, _ => Sample(rng.below(2 * peak + 1) - peak))
}

// Noise through a resonance, which is as predictable as a voice, and peaks at a few thousand.
pub fn hum(seed: u64, size: Size) -> List<Sample> {
  var last = 0, before = 0
  noise(seed, size, 60).map(push => {
    (last, before) = ((490 * last - 245 * before) / 256 + push, last)
    Sample(last)
  })
}

pub fn silence(size: Size) -> List<Sample> { List.filled(size, Sample(0)) }

// The sound in README.md's example.
pub fn rising_ramp(size: Size) -> List<Sample> {
  List.filled_by(size, i => Sample(i * i / 1000 % 20_000))
}

// A sawtooth that repeats exactly.
pub fn tone(size: Size, period: Size) -> List<Sample> {
  List.filled_by(size, i => Sample(i % period * 50))
}

// A drum roll: the same hit every `gap` samples, with each gap longer by up to `slack`.
pub fn roll(seed: u64, size: Size, hit_size: Size, gap: Size, slack: Size) -> List<Sample> {
  var rng = random.new(seed), samples = List<Sample>()
  hit = noise(seed, hit_size, 10_000)
  while samples.size < size {
    samples.extend(hit + silence(gap - hit_size + rng.below(slack + 1)))
  }

  samples
}

pub fn interleaved(channels: [List<Sample>]) -> List<Sample> {
  List.filled_by(
    channels.size * channels[0].size,
    i => channels[i % channels.size][i / channels.size],
  )
}
