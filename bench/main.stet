// Times an hour of 48 kHz stereo, or as many seconds as the argument says. An hour needs 4 GB.

import stablesound { Settings }

import ../demo/music

fn report(job: Str, start: MonotonicTime, sample_count: Size) {
  seconds = (Clock.monotonic() - start).float_seconds()
  Console.print(
    "{job}: {seconds.to_fixed(2)} s, {(F64(sample_count) / seconds / 1.0e6).to_fixed(0)} million samples a second"
  )
}

fn main() -> u8 {
  seconds = match Env.args() {
    [] => 3600
    [text] if text.to_int() is some(count) and 1 <= count <= 86_400 => count
    else => {
      Log.line("give the number of seconds, up to a day")
      return 2
    }
  }

  settings = Settings { channels: 2, max_error: 8 }
  var samples = music.plucked(seconds)

  var start = Clock.monotonic()
  first = stablesound.encode(samples, settings)
  report("encode", start, samples.size)

  start = Clock.monotonic()
  decoded = stablesound.decode(first.manifest, first.pieces)
  report("decode", start, decoded.size)

  var size = 0
  for _, bytes in first.pieces { size += bytes.size }
  Console.print(
    "{first.pieces.size} pieces, {size.with_commas()} bytes, {(8.0 * F64(size) / F64(samples.size)).to_fixed(3)} bits a sample"
  )

  samples.remove_range(2 * 10_000, 2 * 22_345)
  second = stablesound.encode(samples, settings, first.manifest.ids())
  sent = second.manifest.new_ids().keys().sum(id => second.pieces[id].size)
  Console.print(
    "after a cut: {second.manifest.new_ids().size} new pieces, {sent.with_commas()} bytes, and a manifest of {second.manifest.to_bytes().size.with_commas()}"
  )

  start = Clock.monotonic()
  difference = stablesound.difference(first.manifest, second.manifest)
  made = Clock.monotonic()
  _ = stablesound.apply_difference(first.manifest, difference)
  Console.print(
    "or a difference of {difference.size} bytes, made in {made - start} and applied in {Clock.monotonic() - made}"
  )
  0
}
