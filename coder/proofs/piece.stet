// Why the packer and the reader in piece.stet follow their spec functions.

part of piece

proof fn place_in_frames(frame: Int, channel: Int, channels: Int, frames: Int) {
  require 0 <= frame < frames, 0 <= channel < channels

  spec at = frame * channels + channel
  claim 0 <= at < frames * channels, at / channels == frame, at % channels == channel
}

proof fn channel_is_added(source: Source, channel: Int) {
  require 0 <= channel < source.header.channels
  claim source.channels_bytes(channel + 1)
    == source.channels_bytes(channel) + source.channel_bytes(channel)
}

proof fn earlier_channels_come_first(source: Source, count: Int, total: Int) {
  require 0 <= count <= total <= source.header.channels
  decreases total
  claim source.channels_bytes(count).is_prefix_of(source.channels_bytes(total))

  if count < total { earlier_channels_come_first(source, count, total - 1) }
}

// So the limit on how much a few bytes may stand for never refuses a real piece.
proof fn channels_take_room(source: Source, count: Int) {
  require 0 <= count <= source.header.channels
  decreases count
  claim count * source.header.frames
    <= rice.max_numbers_per_byte * source.channels_bytes(count).size

  if count > 0 { channels_take_room(source, count - 1) }
}

// Nor does the limit on how many bytes a few samples may have.
proof fn source_fits(source: Source) {
  claim source.bytes().size <= source.header.max_bytes()

  // The prover can do without this step, which accounts for the bytes before the first channel.
  header_fits(source.header)
  channels_fit(source, source.header.channels)
}

proof fn varint_fits(number: Int) {
  require 0 <= number < 1 << 35
  claim leb128.encoding(number).size <= 5
}

proof fn signed_fits(number: i32) {
  claim signed(number).size <= 5

  varint_fits(leb128.zigzag(number))
}

proof fn header_fits(header: Header) {
  claim header.bytes().size <= 26

  // One step for each field that adds to the size.
  varint_fits(header.channels)
  varint_fits(header.frames)
  varint_fits(header.grid.step)
  signed_fits(header.grid.low)
  signed_fits(header.grid.high)
}

proof fn weights_fit(weights: [i32], count: Int) {
  require 0 <= count <= weights.size
  decreases count
  claim weights_bytes(weights[..count]).size <= 5 * count

  if count > 0 {
    weights_fit(weights, count - 1)
    signed_fits(weights[count - 1])
  }
}

proof fn series_fits(series: [i32]) {
  require series.size <= max_frames
  claim series_bytes(series).size <= 5 * series.size + 200

  weights_fit(predictor_for(series).weights, order)
  rice.encoding_fits(padded_misses(predictor_for(series), series))
}

proof fn channels_fit(source: Source, count: Int) {
  require 0 <= count <= source.header.channels
  decreases count
  claim source.channels_bytes(count).size <= count * (5 * source.header.frames + 211)

  if count > 0 {
    channels_fit(source, count - 1)

    // A channel is its first sample, its last, and the series between them.
    signed_fits(source.sample(count - 1, 0))
    signed_fits(source.sample(count - 1, source.header.frames - 1))
    series_fits(source.series(count - 1))
  }
}

proof fn changes_add_up(source: Source, channel: Int, count: Int) {
  require 0 <= channel < source.header.channels, 0 <= count <= source.header.inner_frames()
  decreases count
  claim level_after(source.level(channel, 0), source.changes(channel), count)
    == source.level(channel, count)

  if count > 0 { changes_add_up(source, channel, count - 1) }
}

proof fn channel_is_rounded(source: Source, channel: Int, before: [Sample], samples: [Sample]) {
  require 0 <= channel < source.header.channels, before.size == samples.size == source.samples.size
  require source.is_rounded_in(before, channel)
  require is_filled(
    samples,
    before,
    source.header,
    channel,
    source.sample(channel, 0),
    source.sample(channel, source.header.frames - 1),
    source.changes(channel),
  )
  claim source.is_rounded_in(samples, channel + 1)

  spec channels = source.header.channels
  prove every at in 0..samples.size {
    if at % channels == channel { samples[at] == source.rounded()[at] }
  } by {
    if 0 < at / channels < source.header.frames - 1 {
      changes_add_up(source, channel, at / channels)
    }
  }
}
