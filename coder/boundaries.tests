import random

import ./sounds { hum, noise, roll, silence, tone }

type Small = Int where 0 <= it <= 12
type Faint = Int where -1 <= it <= 1
type Gap = Int where 1 <= it <= 30
type Slack = Int where 1 <= it <= 4

const lengths = Lengths { min_frames: 20, max_frames: 160 }

// Tests every frame against the definition.
fn plain_anchors(prints: [u32], reach: Int) -> List<Int> {
  List.filled_by(prints.size, at => at).filter(at => {
    if at < reach or at + reach > prints.size { return false }
    every other in at - reach + 1..at + reach { other == at or prints[other] < prints[at] }
  })
}

// Lists the greatest fingerprints in first..=last, and takes the last of the most uneven.
fn plain_peak(prints: [u32], first: Int, last: Int) -> Int {
  greatest_print = prints[first..last + 1].max()
  peaks =
    List.filled_by(last + 1 - first, i => first + i).filter(at => prints[at] == greatest_print)
  ranks = List.filled_by(peaks.size, i => {
    (if i < 2 { 0 } else { (peaks[i] - 2 * peaks[i - 1] + peaks[i - 2]).abs() }, peaks[i])
  })

  ranks.sorted()[ranks.size - 1].1
}

// Cuts at every anchor, and then divides the stretches that are too long.
fn plain_split(samples: [Sample], channels: ChannelCount, limits: Lengths) -> List<Int> {
  prints = fingerprint.of_windows(samples, channels, limits.min_frames)
  var pieces = List<Int>(), start = 0
  for end in plain_anchors(prints, limits.min_frames) + [samples.size / channels] {
    while end - start > limits.max_frames {
      best =
        plain_peak(prints, start + limits.min_frames, start + limits.max_frames - limits.min_frames)
      pieces.push(best - start)
      start = best
    }

    if end > start { pieces.push(end - start) }
    start = end
  }

  pieces
}

fn check_split(samples: [Sample], channels: ChannelCount, limits: Lengths) {
  expect split(samples, channels, limits, true).map(n => Int(n))
    == plain_split(samples, channels, limits)
}

fn pieces_of(samples: [Sample], limits: Lengths = lengths) -> List<List<Sample>> {
  var start = 0
  split(samples, 1, limits, true).map(length => {
    start += length
    copy samples[start - length..start]
  })
}

// How many of a version's frames are in pieces that neither the original nor itself has had yet.
fn new_frames(original: [Sample], edited: [Sample]) -> Int {
  var seen = Set.of(pieces_of(original)), total = 0
  for part in pieces_of(edited) {
    if not seen.has(part) { total += part.size }
    seen.add(part)
  }

  total
}

// Identical clicks at uneven times, with nothing between them.
fn morse(seed: u64, size: Size) -> List<Sample> {
  var rng = random.new(seed)
  List.filled_by(size, _ => Sample(if rng.below(8) == 0 { 1000 } else { 0 }))
}

fn medley(seed: u64) -> List<Sample> {
  hum(seed, 900) + silence(500) + noise(seed, 600, 1) + tone(600, 7) + morse(seed, 700)
}

// With three values and tiny windows, fingerprints often tie.
test "it cuts where the definition says" (values: List<Faint>, least: Small, spare: Small) {
  limits = Lengths { min_frames: least + 1, max_frames: 2 * (least + 1) + spare }
  check_split(values.map(value => Sample(value)), 1, limits)
}

test "it cuts each kind of sound where the definition says" (seed: u64) {
  for channels in 1..=3 {
    check_split(medley(seed), channels, lengths)
    check_split(medley(seed), channels, Lengths { min_frames: 50, max_frames: 100 })
  }
}

test "it cuts a roll where the definition says" (seed: u64, gap: Gap, slack: Slack) {
  check_split(roll(seed, 2000, 1, gap, slack), 1, lengths)
}

test "of equal peaks, the most uneven is chosen, and otherwise the last" {
  expect most_uneven_peak([9, 0, 9, 0, 9, 0, 9, 0]) == 6
  expect most_uneven_peak([0, 0, 0, 9, 9, 0]) == 4

  // The gaps are 1, 4, 2 and 2.
  expect most_uneven_peak([9, 9, 0, 0, 0, 9, 0, 9, 0, 9]) == 5
}

test "a short recording is one piece, and an empty one is none" {
  expect split([], 1, lengths, true) == []
  expect split(hum(1, 6), 2, lengths, true) == [3]
  expect split(silence(160), 1, lengths, true) == [160]
  expect split(silence(161), 1, lengths, true) == [140, 21]
}

test "what follows can't change the pieces that were already given" (seed: u64, size: u16) {
  samples = medley(seed)
  early = split(samples[..size % samples.size], 1, lengths, false)
  rest = split(samples[early.sum()..], 1, lengths, true)
  expect early + rest == split(samples, 1, lengths, true)
}

test "any splice keeps the pieces before it, and those from the next anchor on" (
  seed: u64,
  at: u16,
  removed: u8,
  added: u8,
) {
  original = medley(seed)
  from = at % (original.size - 255)
  to = from + removed
  edited = pieces_of(original[..from] + noise(seed, added, 500) + original[to..])
  anchors = plain_anchors(fingerprint.of_windows(original, 1, 20), 20)
  resumed = anchors.first_where(anchor => anchor >= to + 20) else original.size

  parts = pieces_of(original)
  var start = 0
  for index, part in parts {
    if start + lengths.lookahead() <= from { expect edited[index] == part }
    if start >= resumed { expect edited[edited.size - (parts.size - index)] == part }
    start += part.size
  }
}

test "trimming any amount from the front of any kind of sound costs only a piece or two" {
  original = each(
    hum(1, 4000),
    noise(1, 4000, 1),
    morse(1, 4000),
    silence(4000),
    tone(4000, 7),
    tone(4000, 33),
  )
  for trimmed in 1..200 { expect new_frames(original, original[trimmed..]) <= 2 * 160 }
}

// A hit that recurs within the minimum ties with itself, so there may be no anchor, however uneven
// its timing is. Pieces that merely recur don't count here: the cuts have to be the same.
test "the cuts get back in step after a trim, whatever a roll's hit and timing are" (
  seed: u64,
  hit_size: Gap,
  gap: Gap,
  slack: Slack,
  trimmed: u8,
) {
  original = roll(seed, 30_000, min(hit_size, gap), gap, slack)
  ending = split(original, 1, lengths, true).last_items(50)
  expect split(original[trimmed..], 1, lengths, true).last_items(50) == ending
}

// Such a sound has no anchors, so the proofs about edits say nothing of what follows one.
test "a short period gives the same pieces again, with the least maximum that NOTES.md allows" {
  limits = Lengths { min_frames: 12, max_frames: 36 }
  original = tone(400, each(1..12))
  known = Set.of(pieces_of(original, limits))
  for removed in 1..40 {
    parts = pieces_of(original[removed..], limits)
    expect parts[1..parts.size - 1].all(part => known.has(part))
  }
}

// The proofs about edits would still hold if there were no anchors at all.
test "noise of any kind has an anchor about every two minimums" (seed: u64) {
  for samples in [hum(seed, 4000), noise(seed, 4000, 1), noise(seed, 4000, 8_000_000)] {
    expect 75 <= plain_anchors(fingerprint.of_windows(samples, 1, 20), 20).size <= 125
  }
}
