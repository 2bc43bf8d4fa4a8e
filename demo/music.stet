// Makes up a 16-bit stereo recording, so that the demo and the benchmark need no files.

import math { tau }
import random

import stablesound { Sample }

pub const rate = 48_000

const pitches = [220.0, 261.6, 293.7, 329.6, 392.0, 440.0, 523.3, 587.3]
const note_frames = rate / 4
const overtone_count = 6

// A fading sine wave, as a point that turns and shrinks a little in each frame.
type Overtone { x: F64, y: F64, turn_x: F64, turn_y: F64 }

fn Overtone.new(pitch: F64, loudness: F64) -> Overtone {
  angle = tau * pitch / F64(rate)
  Overtone { x: loudness, y: 0.0, turn_x: 0.9997 * angle.cos(), turn_y: 0.9997 * angle.sin() }
}

fn Overtone.next(edit self) -> F64 {
  (@x, @y) = (@x * @turn_x - @y * @turn_y, @x * @turn_y + @y * @turn_x)
  @y
}

// Plucked notes at random, over a microphone's hiss.
pub fn plucked(seconds: Size) -> List<Sample> {
  var rng = random.new(1), samples = List<Sample>()
  samples.reserve(2 * rate * seconds)
  for _ in 0..seconds * rate / note_frames {
    pitch = pitches[rng.below(pitches.size)]
    loudness = 2000.0 + 10_000.0 * rng.float()
    pan = 0.3 + 0.4 * rng.float()
    var overtones =
      List.filled_by(overtone_count, i => Overtone(pitch * F64(i + 1), loudness / F64(i + 1)))
    for _ in 0..note_frames {
      var wave = 0.0
      for edit overtone in overtones { wave += overtone.next() }
      for share in [pan, 1.0 - pan] {
        hiss = 60.0 * (rng.float() - 0.5)
        samples.push(Sample((share * wave + hiss).to_int_clamped(-32_768, 32_767)))
      }
    }
  }

  samples
}
