// Packs one piece of a recording, using nothing but its own samples and the caller's settings.
//
// Numbers are LEB128 varints, in zigzag form if they're marked as signed:
//
//   version           1 byte, which is 1
//   channels, frames
//   step              the grid that the samples were rounded to (rounding.stet)
//   low, high         signed
//
// Then, for each channel:
//
//   first, last       signed. These two samples are exact
//
// and if there are any samples between those:
//
//   is_relative       1 byte, which is 1 if the previous channel's changes were subtracted
//   shift             1 byte
//   weights           8, signed (prediction.stet)
//   misses            one for each inner sample, and zeros to fill the last block (rice.stet)
//
// What's predicted is each inner sample's *change*, which is its level on the grid less the level
// of the sample before it.

import cursor
import leb128

import ./prediction { Predictor, order }
import ./rice { Malformed }
import ./rounding { Grid, LevelCount, Rounder, Sample, Step }

const version = 1

// As many channels as a WAV file can have.
pub const max_channels = 65_535

// About six minutes at 48 kHz. With max_channels, this keeps every count far from overflowing.
pub const max_frames = 1 << 24

pub type ChannelCount = Int where 1 <= it <= max_channels
pub type FrameCount = Int where 1 <= it <= max_frames

pub data Header { channels: ChannelCount, frames: FrameCount, grid: Grid }

pub fn Header.sample_count(self) -> Size { @channels * @frames }

fn Header.inner_frames(self) -> Size { max(@frames - 2, 0) }

pub fn pack(
  samples: [Sample],
  channels: ChannelCount,
  max_error: Size,
  min_levels: LevelCount,
) -> List<u8> {
  require samples.size % channels == 0, channels <= samples.size <= channels * max_frames

  grid = rounding.choose_grid(samples, max_error, min_levels)
  header = Header { channels, frames: samples.size / channels, grid }
  var out = List<u8>()
  header.write(edit out)

  inner = header.inner_frames()
  var changes = List.filled(order + inner, i32(0)), earlier = List.filled(order + inner, i32(0))
  var misses = List.filled(inner.round_up(rice.block_size), i32(0))
  for channel in 0..channels {
    leb128.put_zigzag(edit out, samples[channel])
    leb128.put_zigzag(edit out, samples[samples.size - channels + channel])
    if inner == 0 { continue }

    find_changes(samples[channel..], channels, Rounder(grid), edit changes[order..])
    is_relative = channel > 0 and resembles(changes, earlier)
    if is_relative { subtract_from(changes, edit earlier) }
    series = if is_relative { earlier[..] } else { changes[..] }

    predictor = prediction.fit(series)
    predictor.find_misses(series, edit misses[..inner])
    out.push(u8(Int(is_relative)))
    write_predictor(predictor, edit out)
    rice.write(misses, edit out)
    swap(edit changes, edit earlier)
  }

  out
}

fn Header.write(self, edit out: List<u8>) {
  out.push(version)
  for count in [@channels, @frames, @grid.step] { leb128.put(edit out, u64(count)) }
  for extreme in [@grid.low, @grid.high] { leb128.put_zigzag(edit out, extreme) }
}

fn write_predictor(predictor: Predictor, edit out: List<u8>) {
  out.push(u8(predictor.shift))
  for weight in predictor.weights { leb128.put_zigzag(edit out, weight) }
}

// Finds the changes of the channel that `samples` starts with.
simd fn find_changes(
  samples: [Sample],
  channels: ChannelCount,
  rounder: Rounder,
  edit changes: [i32],
) {
  require changes.size * channels < samples.size

  var levels = List.filled(changes.size + 1, i32(0))

  // Vectors can only load a channel's samples if the distance between them is a literal.
  match channels {
    1 => find_levels(samples, 1, rounder, edit levels)
    2 => find_levels(samples, 2, rounder, edit levels)
    else => find_levels(samples, channels, rounder, edit levels)
  }

  for at in 0..changes.size { changes[at] = levels[at + 1] -% levels[at] }
}

inline fn find_levels(
  samples: [Sample],
  channels: ChannelCount,
  rounder: Rounder,
  edit levels: [i32],
) {
  require (levels.size - 1) * channels < samples.size

  for at in 0..levels.size { levels[at] = rounder.level_of(samples[at * channels]) }
}

// Whether a channel gets smoother, and so cheaper, when the other is subtracted from it.
simd fn resembles(changes: [i32], other: [i32]) -> Bool {
  require changes.size == other.size

  var saving = 0
  for at in 1..changes.size {
    bend = changes[at] -% changes[at - 1]
    relative_bend = bend -% (other[at] -% other[at - 1])
    saving +%= Int(i32.wrap(bend.abs() -% relative_bend.abs()))
  }

  saving > 0
}

simd fn subtract_from(changes: [i32], edit other: [i32]) {
  require changes.size == other.size

  for at in 0..other.size { other[at] = changes[at] -% other[at] }
}

// A piece whose header has been read.
pub type Opened { pub readonly bytes: [u8], pub readonly header: Header, body: [u8] }

pub fn open(bytes: [u8]) -> Opened fails Malformed {
  claim never panics

  // A few bytes can't make the caller set aside a great deal of memory.
  claim if succeeds {
    result.header.sample_count() <= rice.max_numbers_per_byte * bytes.size
  }

  var input = cursor.new(bytes)
  header = read_header(edit input) catch cursor.Error(_) { fail Malformed {} }
  if header.sample_count() > rice.max_numbers_per_byte * bytes.size { fail Malformed {} }
  Opened { bytes, header, body: input.rest }
}

fn read_header(edit input: cursor.Cursor) -> Header {
  if input.u8() != version { fail Malformed {} }
  channels = ChannelCount.of(input.varint_size()) else fail Malformed {}
  frames = FrameCount.of(input.varint_size()) else fail Malformed {}
  step = Step.of(input.varint_size()) else fail Malformed {}
  low = read_sample(edit input)
  high = read_sample(edit input)
  if low > high { fail Malformed {} }
  Header { channels, frames, grid: Grid { step, low, high } }
}

fn read_sample(edit input: cursor.Cursor) -> Sample {
  Sample.of(input.zigzag_varint()) else fail Malformed {}
}

fn read_predictor(edit input: cursor.Cursor) -> Predictor {
  shift = prediction.Shift.of(input.u8()) else fail Malformed {}
  var weights = [i32(0); order]
  for edit weight in weights {
    weight = i32.of(input.zigzag_varint()) else fail Malformed {}
  }

  Predictor { shift, weights }
}

pub fn Opened.unpack(self, edit samples: [Sample]) fails Malformed {
  require samples.size == @header.sample_count()
  claim never panics

  var input = cursor.new(@body)
  read_channels(edit input, @header, edit samples) catch cursor.Error(_) { fail Malformed {} }
  if not input.is_at_end() { fail Malformed {} }
}

fn read_channels(edit input: cursor.Cursor, header: Header, edit samples: [Sample]) {
  require samples.size == header.sample_count()

  channels = header.channels
  inner = header.inner_frames()
  var changes = List.filled(inner.round_up(rice.block_size), i32(0)), earlier = copy changes
  for channel in 0..channels {
    samples[channel] = read_sample(edit input)
    samples[samples.size - channels + channel] = read_sample(edit input)
    if inner == 0 { continue }

    is_relative = match input.u8() {
      0 => false
      1 if channel > 0 => true
      else => fail Malformed {}
    }

    predictor = read_predictor(edit input)
    rice.read(edit input, edit changes)
    predictor.restore(edit changes[..inner])
    if is_relative { add_to(edit changes, earlier) }
    apply_changes(changes[..inner], header.grid, channels, edit samples[channel..])
    swap(edit changes, edit earlier)
  }
}

simd fn add_to(edit changes: [i32], other: [i32]) {
  require changes.size == other.size

  for at in 0..changes.size { changes[at] +%= other[at] }
}

// Fills in the inner samples of the channel that `samples` starts with, whose first is in place.
fn apply_changes(changes: [i32], grid: Grid, channels: ChannelCount, edit samples: [Sample]) {
  require changes.size * channels < samples.size

  var level = grid.level_of(samples[0])
  for at, change in changes {
    level +%= change
    samples[(at + 1) * channels] = grid.sample_at(level)
  }
}
