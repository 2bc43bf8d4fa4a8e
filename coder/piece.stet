// Packs one piece of a recording, using nothing but its own samples and the caller's settings.
//
// Numbers are LEB128 varints, in zigzag form if they're marked as signed:
//
//   version           1 byte, which is 1
//   channels, frames
//   step              the grid that the samples were rounded to (rounding.stet)
//   low, high         signed
//
// Then, for each channel:
//
//   first, last       signed. These two samples are exact
//
// and if there are any samples between those:
//
//   is_relative       1 byte, which is 1 if the previous channel's changes were subtracted
//   shift             1 byte
//   weights           8, signed (prediction.stet)
//   misses            one for each inner sample, and zeros to fill the last block (rice.stet)
//
// What's predicted is each inner sample's *change*, which is its level on the grid less the level
// of the sample before it.

part proofs/piece

import cursor
import leb128

import ./prediction { Predictor, after_silence, order }
import ./rice { Malformed }
import ./rounding { Grid, LevelCount, Rounder, Sample, Step }

const version = 1

// As many channels as a WAV file can have.
pub const max_channels = 65_535

// About six minutes at 48 kHz. With max_channels, this keeps every count far from overflowing.
pub const max_frames = 1 << 24

pub type ChannelCount = Int where 1 <= it <= max_channels
pub type FrameCount = Int where 1 <= it <= max_frames

pub data Header { channels: ChannelCount, frames: FrameCount, grid: Grid }

pub fn Header.sample_count(self) -> Size { @channels * @frames }

fn Header.inner_frames(self) -> Size { max(@frames - 2, 0) }

// No piece is packed to more than this. The 400 covers the header, a channel's ends and predictor,
// and the zeros that fill its last block.
fn Header.max_bytes(self) -> Size {
  // This is the limit that users are promised. It's stated again so that a slip below can't move
  // it.
  claim result == 5 * @sample_count() + 400 * @channels

  5 * @sample_count() + 400 * @channels
}

// Rounds a count of numbers up to whole blocks of the Rice code.
fn whole_blocks(size: Size) -> Int {
  (size + rice.block_size - 1) / rice.block_size * rice.block_size
}

// What the spec promises of one piece: the same number of samples, each within the limit, and the
// first and last frames exact. No sample is beyond the piece's own extremes either.
pub spec fn is_faithful(
  decoded: [Sample],
  original: [Sample],
  channels: Int,
  max_error: Int,
) -> Bool {
  decoded.size == original.size and every at in 0..original.size {
    (Int(decoded[at]) - original[at]).abs() <= max_error
      and (channels <= at < original.size - channels or decoded[at] == original[at])
      and original.any(sample => sample <= decoded[at])
      and original.any(sample => sample >= decoded[at])
  }
}

// `pack` writes a source's `bytes`, and `unpack` turns those into its `rounded` samples.
pub proof fn rounding_is_faithful(
  samples: [Sample],
  channels: ChannelCount,
  max_error: Size,
  min_levels: LevelCount,
) {
  require samples.size % channels == 0, channels <= samples.size <= channels * max_frames

  spec source = Source.of(samples, channels, max_error, min_levels)
  claim is_faithful(source.rounded(), samples, channels, max_error)
}

// ## The format, as the proofs see it

// What a piece is packed from.
pub spec data Source { samples: [Sample], header: Header }
  where samples.size == header.sample_count()

pub spec fn Source.of(
  samples: [Sample],
  channels: ChannelCount,
  max_error: Size,
  min_levels: LevelCount,
) -> Source {
  require samples.size % channels == 0, channels <= samples.size <= channels * max_frames

  grid = rounding.choose_grid(samples, max_error, min_levels)
  Source { samples, header: Header { channels, frames: samples.size / channels, grid } }
}

// What the piece is packed to.
pub spec fn Source.bytes(self) -> [u8] {
  opaque
  @header.bytes() + @channels_bytes(@header.channels)
}

// What it's unpacked to.
pub spec fn Source.rounded(self) -> [Sample] {
  opaque

  claim result.size == @samples.size
  claim every at in 0..@samples.size { result[at] == @rounded_at(at) }

  range_list(0, @samples.size).map(at => @rounded_at(at))
}

pub spec fn Source.rounded_at(self, at: Int) -> Sample {
  require 0 <= at < @samples.size

  if at < @header.channels or at >= @samples.size - @header.channels { return @samples[at] }
  @header.grid.sample_at(@header.grid.level_of(@samples[at]))
}

spec fn signed(number: Int) -> [u8] {
  require Int.min_value() <= number <= Int.max_value()

  leb128.encoding(leb128.zigzag(number))
}

spec fn Header.bytes(self) -> [u8] {
  [u8(version)]
    + leb128.encoding(@channels)
    + leb128.encoding(@frames)
    + leb128.encoding(@grid.step)
    + signed(@grid.low)
    + signed(@grid.high)
}

spec fn Source.sample(self, channel: Int, frame: Int) -> Sample {
  opaque
  @samples.get(frame * @header.channels + channel) else 0
}

spec fn Source.level(self, channel: Int, frame: Int) -> i32 {
  @header.grid.level_of(@sample(channel, frame))
}

spec fn Source.changes(self, channel: Int) -> [i32] {
  opaque

  claim result.size == @header.inner_frames()
  claim every at in 0..result.size { result[at] == @level(channel, at + 1) -% @level(channel, at) }

  range_list(0, @header.inner_frames()).map(at => @level(channel, at + 1) -% @level(channel, at))
}

spec fn Source.is_relative(self, channel: Int) -> Bool {
  opaque

  claim if result { channel > 0 }

  channel > 0 and resembles(after_silence(@changes(channel)), after_silence(@changes(channel - 1)))
}

// The numbers that are predicted.
spec fn Source.series(self, channel: Int) -> [i32] {
  opaque

  claim result.size == @header.inner_frames()
  claim every at in 0..result.size {
    result[at]
      == if @is_relative(channel) {
        @changes(channel)[at] -% @changes(channel - 1)[at]
      } else {
        @changes(channel)[at]
      }
  }

  if not @is_relative(channel) { return @changes(channel) }
  range_list(0, @header.inner_frames())
    .map(at => @changes(channel)[at] -% @changes(channel - 1)[at])
}

spec fn weights_bytes(weights: [i32]) -> [u8] { weights.flat_map(weight => signed(weight)) }

spec fn predictor_bytes(predictor: Predictor) -> [u8] {
  [u8(predictor.shift)] + weights_bytes(predictor.weights)
}

spec fn padded_misses(predictor: Predictor, series: [i32]) -> [i32] {
  opaque

  require series.size <= max_frames
  claim result.size == whole_blocks(series.size)
  claim result[..series.size] == predictor.misses(after_silence(series))
  claim every at in series.size..result.size { result[at] == 0 }

  padding = range_list(series.size, whole_blocks(series.size)).map(_ => i32(0))
  predictor.misses(after_silence(series)) + padding
}

spec fn predictor_for(series: [i32]) -> Predictor {
  opaque

  require series.size <= max_frames

  prediction.fit(after_silence(series))
}

spec fn series_bytes(series: [i32]) -> [u8] {
  opaque

  require series.size <= max_frames
  claim series.size <= rice.max_numbers_per_byte * result.size

  predictor_bytes(predictor_for(series))
    + rice.encoding(padded_misses(predictor_for(series), series))
}

spec fn Source.inner_bytes(self, channel: Int) -> [u8] {
  if @header.inner_frames() == 0 { return [] }
  [u8(Int(@is_relative(channel)))] + series_bytes(@series(channel))
}

spec fn Source.channel_bytes(self, channel: Int) -> [u8] {
  opaque
  signed(@sample(channel, 0)) + signed(@sample(channel, @header.frames - 1)) + @inner_bytes(channel)
}

// The bytes of the first `count` channels.
spec fn Source.channels_bytes(self, count: Int) -> [u8] {
  opaque

  claim if count <= 0 { result == [] }

  if count <= 0 { [] } else { @channels_bytes(count - 1) + @channel_bytes(count - 1) }
}

// ## Packing

pub fn pack(
  samples: [Sample],
  channels: ChannelCount,
  max_error: Size,
  min_levels: LevelCount,
) -> List<u8> {
  require samples.size % channels == 0, channels <= samples.size <= channels * max_frames
  claim result == Source.of(samples, channels, max_error, min_levels).bytes()
  claim never panics
  claim terminates

  grid = rounding.choose_grid(samples, max_error, min_levels)
  header = Header { channels, frames: samples.size / channels, grid }
  var out = List<u8>()
  header.write(edit out)
  write_channels(samples, header, edit out)
  out
}

fn Header.write(self, edit out: List<u8>) {
  claim out == old out + @bytes()

  out.push(version)
  leb128.put(edit out, u64(@channels))
  leb128.put(edit out, u64(@frames))
  leb128.put(edit out, u64(@grid.step))
  write_signed(@grid.low, edit out)
  write_signed(@grid.high, edit out)
}

fn write_signed(number: Int, edit out: List<u8>) {
  claim out == old out + signed(number)

  leb128.put_zigzag(edit out, number)
}

fn write_channels(samples: [Sample], header: Header, edit out: List<u8>) {
  spec source = Source { samples, header }

  require samples.size == header.sample_count()
  claim out == old out + source.channels_bytes(header.channels)
  claim never panics
  claim terminates

  inner = header.inner_frames()
  var changes = List.filled(order + inner, i32(0)), earlier = List.filled(order + inner, i32(0))
  var misses = List.filled(whole_blocks(inner), i32(0))
  for channel in 0..header.channels {
    proof { channel_is_added(source, channel) }

    write_ends(samples, header, channel, edit out)
    if inner == 0 { continue }

    find_changes(samples, header, channel, edit changes[order..])
    write_changes(samples, header, channel, changes, edit earlier, edit misses, edit out)
    swap(edit changes, edit earlier)
  }
}

// It has room for `size` numbers, after a history of zeros.
spec fn is_series(numbers: [i32], size: Int) -> Bool {
  size >= 0 and numbers.size == order + size and every at in 0..order { numbers[at] == 0 }
}

// It has room for `size` numbers, and then zeros to the end of a block.
spec fn is_padded(numbers: [i32], size: Size) -> Bool {
  numbers.size == whole_blocks(size) and every at in size..numbers.size { numbers[at] == 0 }
}

fn write_ends(samples: [Sample], header: Header, channel: Size, edit out: List<u8>) {
  spec source = Source { samples, header }

  require samples.size == header.sample_count(), channel < header.channels
  claim out
    == old out
      + signed(source.sample(channel, 0))
      + signed(source.sample(channel, header.frames - 1))
  claim never panics

  write_signed(samples[channel], edit out)
  write_signed(samples[samples.size - header.channels + channel], edit out)
}

// `earlier` has the previous channel's changes, and is overwritten.
fn write_changes(
  samples: [Sample],
  header: Header,
  channel: Size,
  changes: [i32],
  edit earlier: [i32],
  edit misses: [i32],
  edit out: List<u8>,
) {
  spec source = Source { samples, header }
  spec inner = header.inner_frames()

  proved require samples.size == header.sample_count() and inner > 0
  proved require changes == after_silence(source.changes(channel))
    and is_series(earlier, inner)
    and is_padded(misses, inner)
  proved require if channel > 0 { earlier == after_silence(source.changes(channel - 1)) }
  claim out == old out + source.inner_bytes(channel)
  claim is_series(earlier, inner) and is_padded(misses, inner)
  claim never panics
  claim terminates

  is_relative = channel > 0 and resembles(changes, earlier)
  out.push(u8(Int(is_relative)))
  if is_relative { subtract_from(changes, edit earlier) }
  series = if is_relative { earlier[..] } else { changes[..] }
  prove series == after_silence(source.series(channel))
  write_series(series, edit misses, edit out)
}

fn write_series(series: [i32], edit misses: [i32], edit out: List<u8>) {
  require order <= series.size <= order + max_frames
  proved require is_series(series, series.size - order) and is_padded(misses, series.size - order)
  claim out == old out + series_bytes(series[order..]) and is_padded(misses, series.size - order)
  claim never panics
  claim terminates

  predictor = prediction.fit(series)
  prove predictor == predictor_for(series[order..])
  predictor.find_misses(series, edit misses[..series.size - order])
  write_predictor(predictor, edit out)
  rice.write(misses, edit out)
}

fn write_predictor(predictor: Predictor, edit out: List<u8>) {
  claim out == old out + predictor_bytes(predictor)

  out.push(u8(predictor.shift))
  for at, weight in predictor.weights {
    invariant out == old out + [u8(predictor.shift)] + weights_bytes(predictor.weights[..at])

    write_signed(weight, edit out)
  }
}

simd fn find_changes(samples: [Sample], header: Header, channel: Size, edit changes: [i32]) {
  spec source = Source { samples, header }

  require samples.size == header.sample_count(),
    channel < header.channels,
    changes.size == header.inner_frames()
  claim changes == source.changes(channel)
  claim never panics

  var levels = List.filled(changes.size + 1, i32(0))
  rounder = Rounder(header.grid)

  // Vectors can only load a channel's samples if the distance between them is a literal.
  proof place_in_frames(changes.size, channel, header.channels, header.frames)
  match header.channels {
    1 => find_levels(samples[channel..], 1, rounder, edit levels)
    2 => find_levels(samples[channel..], 2, rounder, edit levels)
    else => find_levels(samples[channel..], header.channels, rounder, edit levels)
  }

  prove every at in 0..levels.size { levels[at] == source.level(channel, at) } by {
    rounding.a_rounder_divides_exactly(header.grid, source.sample(channel, at))
  }

  for at in 0..changes.size { changes[at] = levels[at + 1] -% levels[at] }
}

inline fn find_levels(
  samples: [Sample],
  channels: ChannelCount,
  rounder: Rounder,
  edit levels: [i32],
) {
  require (levels.size - 1) * channels < samples.size
  claim every at in 0..levels.size { levels[at] == rounder.level_of(samples[at * channels]) }

  for at in 0..levels.size { levels[at] = rounder.level_of(samples[at * channels]) }
}

// Whether a channel gets smoother, and so cheaper, when the other is subtracted from it.
simd fn resembles(changes: [i32], other: [i32]) -> Bool {
  require changes.size == other.size
  claim never panics

  var saving = 0
  for at in 1..changes.size {
    bend = changes[at] -% changes[at - 1]
    relative_bend = bend -% (other[at] -% other[at - 1])
    saving +%= Int(i32.wrap(bend.abs() -% relative_bend.abs()))
  }

  saving > 0
}

simd fn subtract_from(changes: [i32], edit other: [i32]) {
  require changes.size == other.size
  claim every at in 0..other.size { other[at] == changes[at] -% (old other)[at] }

  for at in 0..other.size { other[at] = changes[at] -% other[at] }
}

// ## Unpacking
//
// Each reader claims that if a part of some source's bytes comes next, it returns that part and
// moves past it.

// A piece whose header has been read.
pub type Opened { pub readonly bytes: [u8], pub readonly header: Header, body: [u8] }
  // Whatever is done with its bytes takes time in proportion to its samples, which callers limit.
  claim @bytes.size <= @header.max_bytes()

// Whether it's the packed form of this source.
pub spec fn Opened.holds(self, source: Source) -> Bool {
  @header == source.header and @body == source.channels_bytes(source.header.channels)
}

pub fn open(bytes: [u8]) -> Opened fails Malformed {
  claim never panics
  claim if succeeds { result.bytes == bytes }

  // A few bytes can't make the caller set aside a great deal of memory.
  claim if succeeds {
    result.header.sample_count() <= rice.max_numbers_per_byte * bytes.size
  }

  claim every source: Source {
    if bytes == source.bytes() { succeeds and result.holds(source) }
  }

  prove every source: Source {
    if bytes == source.bytes() {
      bytes == source.header.bytes() + source.channels_bytes(source.header.channels)
        and source.header.bytes().is_prefix_of(bytes)
        and source.header.sample_count() <= rice.max_numbers_per_byte * bytes.size
        and bytes.size <= source.header.max_bytes()
    }
  } by {
    channels_take_room(source, source.header.channels)
    source_fits(source)
  }

  var input = cursor.new(bytes)
  header = read_header(edit input) catch cursor.Error(_) { fail Malformed {} }
  if header.sample_count() > rice.max_numbers_per_byte * bytes.size { fail Malformed {} }
  if bytes.size > header.max_bytes() { fail Malformed {} }
  Opened { bytes, header, body: input.rest }
}

fn read_header(edit input: cursor.Cursor) -> Header {
  claim every sent: Header {
    if sent.bytes().is_prefix_of(old input.rest) {
      succeeds and result == sent and old input.rest == sent.bytes() + input.rest
    }
  }

  if input.u8() != version { fail Malformed {} }
  channels = ChannelCount.of(read_size(edit input)) else fail Malformed {}
  frames = FrameCount.of(read_size(edit input)) else fail Malformed {}
  step = Step.of(read_size(edit input)) else fail Malformed {}
  low = read_sample(edit input)
  high = read_sample(edit input)
  if low > high { fail Malformed {} }
  Header { channels, frames, grid: Grid { step, low, high } }
}

fn read_size(edit input: cursor.Cursor) -> Size {
  claim every sent: Size {
    if leb128.encoding(sent).is_prefix_of(old input.rest) {
      succeeds and result == sent and old input.rest == leb128.encoding(sent) + input.rest
    }
  }

  input.varint_size()
}

fn read_signed(edit input: cursor.Cursor) -> Int {
  claim every sent: Int {
    if signed(sent).is_prefix_of(old input.rest) {
      succeeds and result == sent and old input.rest == signed(sent) + input.rest
    }
  }

  input.zigzag_varint()
}

fn read_sample(edit input: cursor.Cursor) -> Sample {
  claim every sent: Sample {
    if signed(sent).is_prefix_of(old input.rest) {
      succeeds and result == sent and old input.rest == signed(sent) + input.rest
    }
  }

  Sample.of(read_signed(edit input)) else fail Malformed {}
}

fn read_predictor(edit input: cursor.Cursor) -> Predictor {
  claim every sent: Predictor {
    if predictor_bytes(sent).is_prefix_of(old input.rest) {
      succeeds and result == sent and old input.rest == predictor_bytes(sent) + input.rest
    }
  }

  shift = prediction.Shift.of(input.u8()) else fail Malformed {}
  var weights = [i32(0); order]
  for at in 0..order {
    invariant every sent: Predictor {
      if predictor_bytes(sent).is_prefix_of(old input.rest) {
        shift == sent.shift
          and weights[..at] == sent.weights[..at]
          and old input.rest == [u8(shift)] + weights_bytes(sent.weights[..at]) + input.rest
      }
    }

    prove every sent: Predictor {
      if predictor_bytes(sent).is_prefix_of(old input.rest) {
        signed(sent.weights[at]).is_prefix_of(input.rest)
          and weights_bytes(sent.weights[..at + 1])
            == weights_bytes(sent.weights[..at]) + signed(sent.weights[at])
      }
    }

    weights[at] = i32.of(read_signed(edit input)) else fail Malformed {}
  }

  Predictor { shift, weights }
}

pub fn Opened.unpack(self, edit samples: [Sample]) fails Malformed {
  require samples.size == @header.sample_count()
  claim never panics
  claim every source: Source {
    if @holds(source) { succeeds and samples == source.rounded() }
  }

  var input = cursor.new(@body)
  read_channels(edit input, @header, edit samples) catch cursor.Error(_) { fail Malformed {} }
  if not input.is_at_end() { fail Malformed {} }
}

// Whether the first `count` channels have been unpacked.
spec fn Source.is_rounded_in(self, samples: [Sample], count: Int) -> Bool {
  opaque
  samples.size == @samples.size and every at in 0..samples.size {
    if at % @header.channels < count { samples[at] == @rounded()[at] }
  }
}

fn read_channels(edit input: cursor.Cursor, header: Header, edit samples: [Sample]) {
  require samples.size == header.sample_count()
  claim never panics
  claim every source: Source {
    if source.header == header and old input.rest == source.channels_bytes(header.channels) {
      succeeds and input.rest == [] and samples == source.rounded()
    }
  }

  spec body = input.rest
  inner = header.inner_frames()
  var changes = List.filled(whole_blocks(inner), i32(0)), earlier = copy changes

  for channel in 0..header.channels {
    invariant every source: Source {
      if source.header == header and body == source.channels_bytes(header.channels) {
        body == source.channels_bytes(channel) + input.rest
          and source.is_rounded_in(samples, channel)
          and (channel == 0 or earlier[..inner] == source.changes(channel - 1))
      }
    }

    prove every source: Source {
      if source.header == header and body == source.channels_bytes(header.channels) {
        source.channel_bytes(channel).is_prefix_of(input.rest)
          and source.channels_bytes(channel + 1)
            == source.channels_bytes(channel) + source.channel_bytes(channel)
      }
    } by {
      earlier_channels_come_first(source, channel + 1, header.channels)
    }

    spec before = samples
    (first, last) = read_channel(edit input, header, channel, earlier, edit changes)
    fill_channel(header, channel, first, last, changes[..inner], edit samples)
    prove every source: Source {
      if source.header == header and body == source.channels_bytes(header.channels) {
        source.is_rounded_in(samples, channel + 1)
      }
    } by {
      channel_is_rounded(source, channel, before, samples)
    }

    swap(edit changes, edit earlier)
  }
}

// Returns a channel's first and last samples. `earlier` has the previous channel's changes.
fn read_channel(
  edit input: cursor.Cursor,
  header: Header,
  channel: Size,
  earlier: [i32],
  edit changes: [i32],
) -> (Sample, Sample) {
  spec inner = header.inner_frames()

  require changes.size == earlier.size == whole_blocks(header.inner_frames())
  claim never panics
  claim every source: Source {
    if source.header == header
        and source.channel_bytes(channel).is_prefix_of(old input.rest)
        and (channel == 0 or earlier[..inner] == source.changes(channel - 1)) {
      succeeds
        and old input.rest == source.channel_bytes(channel) + input.rest
        and result == (source.sample(channel, 0), source.sample(channel, header.frames - 1))
        and changes[..inner] == source.changes(channel)
    }
  }

  prove every source: Source {
    source.channel_bytes(channel)
      == signed(source.sample(channel, 0))
        + signed(source.sample(channel, source.header.frames - 1))
        + source.inner_bytes(channel)
  }

  first = read_sample(edit input)
  last = read_sample(edit input)
  if header.inner_frames() > 0 {
    read_changes(edit input, header, channel, earlier, edit changes)
  }

  (first, last)
}

fn read_changes(
  edit input: cursor.Cursor,
  header: Header,
  channel: Size,
  earlier: [i32],
  edit changes: [i32],
) {
  spec inner = header.inner_frames()

  require changes.size == earlier.size == whole_blocks(header.inner_frames())
  proved require inner > 0
  claim never panics
  claim every source: Source {
    if source.header == header
        and source.inner_bytes(channel).is_prefix_of(old input.rest)
        and (channel == 0 or earlier[..inner] == source.changes(channel - 1)) {
      succeeds
        and old input.rest == source.inner_bytes(channel) + input.rest
        and changes[..inner] == source.changes(channel)
    }
  }

  is_relative = match input.u8() {
    0 => false
    1 if channel > 0 => true
    else => fail Malformed {}
  }

  read_series(edit input, header.inner_frames(), edit changes)
  if is_relative { add_to(edit changes, earlier) }
}

fn read_series(edit input: cursor.Cursor, size: Size, edit numbers: [i32]) {
  require size <= max_frames, numbers.size == whole_blocks(size)
  claim never panics
  claim every sent: List<i32> {
    if sent.size == size and series_bytes(sent).is_prefix_of(old input.rest) {
      succeeds and old input.rest == series_bytes(sent) + input.rest and numbers[..size] == sent
    }
  }

  predictor = read_predictor(edit input)

  rice.read(edit input, edit numbers)

  predictor.restore(edit numbers[..size])
}

simd fn add_to(edit changes: [i32], other: [i32]) {
  require changes.size == other.size
  claim every at in 0..changes.size { changes[at] == (old changes)[at] +% other[at] }

  for at in 0..changes.size { changes[at] +%= other[at] }
}

// The level that the first `count` changes lead to.
spec fn level_after(start: i32, changes: [i32], count: Int) -> i32 {
  if 0 < count <= changes.size {
    level_after(start, changes, count - 1) +% changes[count - 1]
  } else {
    start
  }
}

// Whether one channel has been filled in, and the others left as they were.
spec fn is_filled(
  samples: [Sample],
  before: [Sample],
  header: Header,
  channel: Int,
  first: Sample,
  last: Sample,
  changes: [i32],
) -> Bool {
  opaque
  samples.size == before.size and every at in 0..samples.size {
    samples[at]
      == if at % header.channels != channel {
        before[at]
      } else if at / header.channels == header.frames - 1 {
        last
      } else if at / header.channels == 0 {
        first
      } else {
        header.grid.sample_at(
          level_after(header.grid.level_of(first), changes, at / header.channels)
        )
      }
  }
}

fn fill_channel(
  header: Header,
  channel: Size,
  first: Sample,
  last: Sample,
  changes: [i32],
  edit samples: [Sample],
) {
  require samples.size == header.sample_count(),
    channel < header.channels,
    changes.size == header.inner_frames()
  claim is_filled(samples, old samples, header, channel, first, last, changes)
  claim never panics

  Header { channels, frames, grid } = header

  samples[channel] = first
  var level = grid.level_of(first)
  for frame, change in changes {
    invariant level == level_after(grid.level_of(first), changes, frame)
    invariant every at in 0..samples.size {
      samples[at]
        == if at % channels != channel or at / channels > frame {
          (old samples)[at]
        } else if at / channels == 0 {
          first
        } else {
          grid.sample_at(level_after(grid.level_of(first), changes, at / channels))
        }
    }

    level +%= change
    samples[(frame + 1) * channels + channel] = grid.sample_at(level)
  }

  samples[(frames - 1) * channels + channel] = last
}
