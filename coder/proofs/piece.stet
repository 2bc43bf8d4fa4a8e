// Why the packer and the reader in piece.stet follow their spec functions.

part of piece

proof fn place_in_frames(frame: Int, channel: Int, channels: Int, frames: Int) {
  require 0 <= frame < frames, 0 <= channel < channels

  spec at = frame * channels + channel
  claim 0 <= at < frames * channels, at / channels == frame, at % channels == channel
}

proof fn channel_is_added(source: Source, channel: Int) {
  require 0 <= channel < source.header.channels
  claim source.channels_bytes(channel + 1)
    == source.channels_bytes(channel) + source.channel_bytes(channel)

  unfold source.channels_bytes(channel + 1)
}
