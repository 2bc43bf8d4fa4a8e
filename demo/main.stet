// Uploads a recording, cuts a cough out of it, and uploads only what that changed.

import stablesound { Encoded, Manifest, Pieces, Settings }

import ./music { rate }

const settings = Settings { channels: 2, max_error: 8 }

// Sends what's new since the earlier version to a pretend server, and returns the manifest as the
// server reads it.
fn upload(name: Str, earlier: Manifest, version: Encoded, edit server: Pieces) -> Manifest {
  difference = stablesound.difference(earlier, version.manifest)
  new_ids = version.manifest.new_ids()
  var sent = 0
  for id in new_ids {
    server[id] = version.pieces[id]
    sent += version.pieces[id].size
  }

  Console.print(
    "{name}: sent {new_ids.size} of {version.pieces.size} pieces in {sent.with_commas()} bytes, and a difference of {difference.size.with_commas()}"
  )
  stablesound.apply_difference(earlier, difference)
}

fn main() {
  var server = Pieces(), samples = music.plucked(seconds: 20)
  Console.print("recorded {(2 * samples.size).with_commas()} bytes of 16-bit stereo")
  empty = Manifest { channels: settings.channels }
  first = upload("original", empty, stablesound.encode(samples, settings), edit server)

  // Removing 12,345 frames at the five-second mark would shift every later block of a fixed size.
  cough = 5 * rate
  samples.remove_range(2 * cough, 2 * (cough + 12_345))
  second = upload("edited", first, stablesound.encode(samples, settings, first.ids()), edit server)

  played = stablesound.decode(second, server)
  var worst = 0
  for at, sample in samples { worst = max(worst, Int(played[at] - sample).abs()) }
  Console.print(
    "decoded {played.size.with_commas()} of {samples.size.with_commas()} samples, none off by more than {worst}"
  )
}
