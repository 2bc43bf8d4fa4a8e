// Why the packer and the reader in piece.stet follow their spec functions.

part of piece

proof fn place_in_frames(frame: Int, channel: Int, channels: Int, frames: Int) {
  require 0 <= frame < frames, 0 <= channel < channels

  spec at = frame * channels + channel
  claim 0 <= at < frames * channels, at / channels == frame, at % channels == channel
}

proof fn channel_is_added(source: Source, channel: Int) {
  require 0 <= channel < source.header.channels
  claim source.channels_bytes(channel + 1)
    == source.channels_bytes(channel) + source.channel_bytes(channel)
}

proof fn frame_of_place(at: Int, channels: Int, frames: Int) {
  require channels > 0, 0 <= at < channels * frames
  claim 0 <= at / channels < frames, at == at / channels * channels + at % channels
  claim (at / channels == 0) == (at < channels)
  claim (at / channels == frames - 1) == (at >= channels * frames - channels)
}

proof fn earlier_channels_come_first(source: Source, count: Int, total: Int) {
  require 0 <= count <= total <= source.header.channels
  decreases total
  claim source.channels_bytes(count).is_prefix_of(source.channels_bytes(total))

  if count < total { earlier_channels_come_first(source, count, total - 1) }
}

// So the limit on how much a few bytes may stand for never refuses a real piece.
proof fn channels_take_room(source: Source, count: Int) {
  require 0 <= count <= source.header.channels
  decreases count
  claim count * source.header.frames
    <= rice.max_numbers_per_byte * source.channels_bytes(count).size

  if count > 0 { channels_take_room(source, count - 1) }
}

proof fn changes_add_up(source: Source, channel: Int, count: Int) {
  require 0 <= channel < source.header.channels, 0 <= count <= source.header.inner_frames()
  decreases count
  claim level_after(source.level(channel, 0), source.changes(channel), count)
    == source.level(channel, count)

  if count > 0 { changes_add_up(source, channel, count - 1) }
}

proof fn channel_is_rounded(source: Source, channel: Int, before: [Sample], samples: [Sample]) {
  require 0 <= channel < source.header.channels, before.size == samples.size == source.samples.size
  require source.is_rounded_in(before, channel)
  require is_filled(
    samples,
    before,
    source.header,
    channel,
    source.sample(channel, 0),
    source.sample(channel, source.header.frames - 1),
    source.changes(channel),
  )
  claim source.is_rounded_in(samples, channel + 1)

  spec channels = source.header.channels
  prove every at in 0..samples.size {
    if at % channels == channel { samples[at] == source.rounded()[at] }
  } by {
    frame_of_place(at, channels, source.header.frames)

    if 0 < at / channels < source.header.frames - 1 {
      changes_add_up(source, channel, at / channels)
    }
  }
}
