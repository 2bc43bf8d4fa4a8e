// Removes 28,800 pauses from a day of sound, and compares the time with editing it an hour at a
// time. `stet test --scripts` would take minutes over this, so run it from `stet build`.

import stablesound { Encoded, Manifest }

import ../demo/music
import ../test/support/checks { check }
import ../test/support/timed_edits { edit_of, repeated, stereo, without_pauses }

fn check_pauses(name: Str, versions: [Manifest], hour: Encoded) {
  day = edit_of(versions, without_pauses(28_800, versions.size), stereo, hour.pieces)
  day.report(name)
  check(day.summary() == (2530, 422_232, 1349, "4c02384e"), "{name} gives what it did before")
  check(day.to_ask < 2s, "{name} is planned quickly")

  just_the_hour = [hour.manifest]
  var hours = 0s
  for _ in 0..24 {
    hours += edit_of(just_the_hour, without_pauses(1200, 1), stereo, hour.pieces).to_edit
  }

  Console.print("an hour at a time: edited in {hours}")
  check(day.to_edit * 2 <= hours * 3, "{name} takes little longer than its hours do")
}

fn main() {
  hour = stablesound.encode(music.plucked(seconds: 3600), stereo)
  day = repeated(hour.manifest, 24)
  check_pauses("a day without pauses", [day], hour)
  check_pauses("a day from two versions", [day, repeated(hour.manifest, 25)], hour)
}
