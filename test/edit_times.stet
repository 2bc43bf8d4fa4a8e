// Times edits of many ranges with the optimized package, on versions as long as a day.

import random

import stablesound { Encoded, Entry, Manifest, Sample, Settings }

import ../demo/music
import ./support/checks { best_of_three, check }
import ./support/timed_edits { Range, edit_of, parts_of, repeated, stereo, without_pauses }

// ## The benchmark's hour, and a day of it

// slow/day_of_cuts.stet makes this edit.
fn check_pauses_are_planned(name: Str, versions: [Manifest]) {
  parts = parts_of(without_pauses(28_800, versions.size))
  start = Clock.monotonic()
  needed = stablesound.needed_ids_numbered(versions, parts, stereo)
  check(Clock.monotonic() - start < 2s, "{name} is planned quickly")
  check(needed.size == 2530, "{name} needs what it did before")
}

fn check_touching_ranges(day: Manifest) {
  ranges =
    List.filled_by(10_000, i => Range { version: 0, from: i * 414_720, to: (i + 1) * 414_720 })
  same = edit_of([day], ranges, stereo, Map())
  same.report("touching ranges")
  check(same.needed.is_empty() and same.edited.pieces.is_empty(), "touching ranges use no piece")
  check(
    same.edited.manifest.entries.map(entry => entry.id) == day.entries.map(entry => entry.id),
    "touching ranges change nothing",
  )
  check(same.to_ask < 2s and same.to_edit < 2s, "touching ranges are quick")
}

fn check_single_frames(hour: Encoded) {
  ranges = List.filled_by(480_000, i => Range { version: 0, from: 479_999 - i, to: 480_000 - i })
  backwards = edit_of([hour.manifest], ranges, stereo, hour.pieces)
  backwards.report("single frames")
  check(backwards.summary() is (60, 55, _, "67d93b50"), "single frames give what they did before")
  check(backwards.to_ask < 2s and backwards.to_edit < 2s, "single frames are quick")
}

fn check_a_day() {
  hour = stablesound.encode(music.plucked(seconds: 3600), stereo)
  day = repeated(hour.manifest, 24)
  check(day.entries.size == 505_968, "the day is as long as it was")

  check_pauses_are_planned("a day without pauses", [day])
  check_pauses_are_planned("a day from two versions", [day, repeated(hour.manifest, 25)])
  check_touching_ranges(day)
  check_single_frames(hour)
}

// ## Edits of every shape

// Pieces are tiny, so that packing doesn't hide the time that's spent on finding them.
const tiny = Settings { channels: 1, max_error: 0, min_frames: 4, max_frames: 32 }

type Kinship = alone | unrelated | same_but_for_marks | same_but_for_the_end | many_short
type Order = rising | falling | shuffled | touching | all_at_the_end | empty

// Each has `count` entries, unless they're short, and then they have that many in all.
fn versions_of(kinship: Kinship, count: Size, stock: [Entry]) -> List<Manifest> {
  var rng = random.new(1)
  entries = List.filled_by(count, _ => stock[rng.below(stock.size)])
  lists: List<List<Entry>> = match kinship {
    :alone => [entries]
    :unrelated => [entries, entries.reversed()]
    :same_but_for_marks => [entries, entries.map(entry => Entry { ..entry, is_supplied: true })]
    :same_but_for_the_end => [entries + [stock[0]], entries + [stock[1]]]
    :many_short => entries.chunks(20).map(chunk => chunk.list())
  }

  lists.map(list => Manifest { channels: 1, entries: list })
}

// They take each version in turn, and keep within the frames that all the versions have.
fn ranges_of(order: Order, count: Size, versions: [Manifest]) -> List<Range> {
  var rng = random.new(2)
  frames = versions.map(version => version.frame_count()).min() else panic("there's a version")
  List.filled_by(count, i => {
    slot = match order {
      :rising | :touching | :empty => i
      :falling => count - 1 - i
      :shuffled => rng.below(count)
      :all_at_the_end => count - 1
    }

    from = slot * frames / count
    to = match order {
      :touching => (slot + 1) * frames / count
      :empty => from
      else => from + 1
    }

    Range { version: i % versions.size, from, to }
  })
}

// The time for 64,000 ranges and entries in all, in edits of `count` each.
fn time_of(kinship: Kinship, order: Order, count: Size, stock: Encoded) -> Duration {
  versions = versions_of(kinship, count, stock.manifest.entries)
  ranges = ranges_of(order, count, versions)
  best_of_three(() => {
    var total = 0s
    for _ in 0..64_000 / count {
      outcome = edit_of(versions, ranges, tiny, stock.pieces)
      total += outcome.to_ask + outcome.to_edit
    }

    total
  })
}

// One large edit takes as long as 64 small ones if ranges and entries are added, and 64 times as
// long if they're multiplied. The limit is halfway between those, in ratio.
fn check_growth() {
  var rng = random.new(3)
  stock = stablesound.encode(List.filled_by(500, _ => Sample(rng.below(1000))), tiny)
  for kinship in Kinship.all {
    for order in Order.all {
      (small, large) =
        (time_of(kinship, order, 1000, stock), time_of(kinship, order, 64_000, stock))
      shape = "{kinship.name}, {order.name}"
      Console.print("{shape}: {small}, and then {large}")
      check(large <= small * 8, "the time follows the parts plus the entries: {shape}")
    }
  }
}

fn main() {
  check_growth()
  check_a_day()
}
