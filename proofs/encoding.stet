// Lemmas about how a recording's pieces fit together, for encoding.stet, streaming.stet and
// promises.stet.

part of stablesound

proof fn piece_is_in_place(settings: Settings, samples: [Sample], cuts: [FrameCount], index: Int) {
  require settings.channels * cuts.sum() <= samples.size, 0 <= index < cuts.size

  spec from = settings.channels * cuts[..index].sum()
  spec to = from + settings.channels * cuts[index]
  claim 0 <= from < to <= samples.size and to == settings.channels * cuts[..index + 1].sum()
  claim settings.piece_samples(samples, cuts, index) == samples[from..to]
  claim settings.is_one_piece(samples[from..to])
}

proof fn entries_join(
  settings: Settings,
  samples: [Sample],
  size: Int,
  early: [FrameCount],
  late: [FrameCount],
  supplied: Set<PieceId>,
) {
  spec used = settings.channels * early.sum()

  require 0 <= used <= size <= samples.size, used + settings.channels * late.sum() <= samples.size

  claim settings.entries_for(samples, early + late, supplied)
    == settings.entries_for(samples[..size], early, supplied)
      + settings.entries_for(samples[used..], late, supplied)

  spec cuts = early + late
  spec rest = samples[settings.channels * early.sum()..]
  prove cuts.sum() == early.sum() + late.sum()
  prove every index in 0..early.size {
    settings.piece_samples(samples, cuts, index)
      == settings.piece_samples(samples[..size], early, index)
  }

  prove every index in early.size..cuts.size {
    settings.piece_samples(samples, cuts, index)
      == settings.piece_samples(rest, late, index - early.size)
  } by {
    piece_is_in_place(settings, rest, late, index - early.size)
  }
}

// The entries that the start of a recording settles are the whole recording's, whatever follows.
proof fn early_entries_are_final(
  settings: Settings,
  samples: [Sample],
  size: Int,
  supplied: Set<PieceId>,
) {
  require 0 <= size <= samples.size

  spec early = settings.cuts_of(samples[..size], false)
  spec used = settings.channels * early.sum()
  claim 0 <= used <= size and size - used < settings.channels * settings.lengths().lookahead()
  claim settings.entries_of(samples, supplied)
    == settings.entries_for(samples[..size], early, supplied)
      + settings.entries_of(samples[used..], supplied)

  boundaries.early_cuts_are_final(samples, settings.channels, settings.lengths(), size)
  spec rest = samples[settings.channels * settings.cuts_of(samples[..size], false).sum()..]
  entries_join(
    settings,
    samples,
    size,
    settings.cuts_of(samples[..size], false),
    settings.cuts_of(rest, true),
    supplied,
  )
}

proof fn packing_keeps_step(
  before: Encoded,
  after: Encoded,
  waiting: [Sample],
  pushed: [Sample],
  settings: Settings,
  supplied: Set<PieceId>,
  used: Int,
) {
  spec cuts = settings.cuts_of(waiting, false)

  require is_in_step(before, waiting, pushed, settings, supplied)
  require waiting.size % settings.channels == 0
  require used == settings.channels * cuts.sum(), 0 <= used <= waiting.size
  require after.manifest.channels == settings.channels, after.covered() == before.covered() + used
  require after.manifest.entries
    == before.manifest.entries + settings.entries_for(waiting, cuts, supplied)

  claim is_in_step(after, waiting[used..], pushed, settings, supplied)

  spec done = pushed.size - waiting.size
  prove every whole: Recording {
    if settings.whole_frames_of(pushed).is_prefix_of(whole.samples) {
      settings.entries_of(whole.samples, supplied)
        == after.manifest.entries + settings.entries_of(whole.samples[done + used..], supplied)
    }
  } by {
    early_entries_are_final(settings, whole.samples[done..], waiting.size, supplied)
  }
}

proof fn rest_is_waiting(
  encoded: Encoded,
  waiting: [Sample],
  pushed: [Sample],
  settings: Settings,
  supplied: Set<PieceId>,
) {
  require is_in_step(encoded, waiting, pushed, settings, supplied)
  claim settings.entries_of(settings.whole_frames_of(pushed), supplied)
    == encoded.manifest.entries + settings.entries_of(settings.whole_frames_of(waiting), supplied)
  claim pushed.size % settings.channels == waiting.size % settings.channels

  prove pushed.size % settings.channels == waiting.size % settings.channels
}

proof fn entry_describes_its_piece(
  manifest: Manifest,
  samples: [Sample],
  settings: Settings,
  supplied: Set<PieceId>,
  index: Int,
) {
  spec original = manifest.piece_samples(samples, index)

  require manifest.channels == settings.channels,
    manifest.entries == settings.entries_of(samples, supplied)
  require 0 <= index < manifest.entries.size

  claim settings.is_one_piece(original)
    and original.size == settings.channels * manifest.entries[index].frames
  claim is_packing(
    settings.packed(original),
    settings.source_of(original),
    manifest.entries[index].id,
    manifest.entries[index].frames,
    settings.channels,
  )

  spec cuts = settings.cuts_of(samples, true)
  piece_is_in_place(settings, samples, cuts, index)
  prove manifest.entries[..index].sum(entry => Int(entry.frames)) == cuts[..index].sum()
  prove manifest.entries[..index + 1].sum(entry => Int(entry.frames)) == cuts[..index + 1].sum()
}

proof fn pieces_cover_the_recording(
  manifest: Manifest,
  decoded: [Sample],
  samples: [Sample],
  max_error: Int,
  count: Int,
) {
  require decoded.size == samples.size,
    0 <= count <= manifest.entries.size,
    manifest.start_of(count) <= samples.size
  require every index in 0..count {
    piece.is_faithful(
      manifest.piece_samples(decoded, index),
      manifest.piece_samples(samples, index),
      manifest.channels,
      max_error,
    )
  }

  decreases count
  claim every at in 0..manifest.start_of(count) {
    (Int(decoded[at]) - samples[at]).abs() <= max_error
  }

  if count > 0 {
    pieces_cover_the_recording(manifest, decoded, samples, max_error, count - 1)
  }
}

proof fn entries_resume_at_an_anchor(
  samples: [Sample],
  ending: [Sample],
  settings: Settings,
  supplied: Set<PieceId>,
  anchor: Int,
) {
  require samples.size % settings.channels == 0,
    ending.size % settings.channels == 0,
    ends_with(samples, ending)
  require samples.size <= Size.max_items()
  require boundaries.has_anchor_at(ending, settings.channels, settings.lengths(), anchor)

  spec kept = settings.entries_of(ending[anchor * settings.channels..], supplied)
  spec all = settings.entries_of(samples, supplied)
  claim 0 <= anchor * settings.channels < ending.size
  claim kept.size <= all.size and all[all.size - kept.size..] == kept
  claim kept.sum(entry => Int(entry.frames)) == ending.size / settings.channels - anchor

  spec channels = settings.channels
  spec skipped = samples.size / channels - ending.size / channels
  boundaries.anchors_are_local(samples, channels, settings.lengths(), skipped, anchor)
  spec early = boundaries.cuts_before(samples, channels, settings.lengths(), skipped + anchor)
  spec rest = samples[(skipped + anchor) * channels..]
  spec late = settings.cuts_of(rest, true)
  prove rest == ending[anchor * channels..] and rest == samples[channels * early.sum()..]
  entries_join(settings, samples, samples.size, early, late, supplied)
}
