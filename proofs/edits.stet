// Lemmas about what an edit plays, for edits.stet, edits/assembling.stet and promises.stet.

part of stablesound

// ## From parts to spans

spec fn span_sound(store: Pieces, span: Span, channels: ChannelCount) -> [Sample] {
  piece_sound(store, span.origin.id, span.origin.frames, channels)[channels * span.from
    ..channels * span.to]
}

spec fn spans_sound(store: Pieces, spans: [Span], channels: ChannelCount) -> [Sample] {
  spans.flat_map(span => span_sound(store, span, channels))
}

spec fn has_origins(store: Pieces, spans: [Span], channels: Int) -> Bool {
  every span in spans {
    is_packed_in(store, span.origin.id, span.origin.frames, channels)
  }
}

// They do so from any entry on.
proof fn same_versions_sound_the_same(
  store: Pieces,
  one: Manifest,
  other: Manifest,
  first: Int,
  channels: ChannelCount,
) {
  require is_same_version(one, other), 0 <= first <= one.entries.size
  decreases one.entries.size - first
  claim version_sound(store, one.entries[first..], channels)
    == version_sound(store, other.entries[first..], channels)

  if first < one.entries.size {
    same_versions_sound_the_same(store, one, other, first + 1, channels)
  }
}

proof fn ranges_merge(
  store: Pieces,
  settings: Settings,
  earlier: Manifest,
  later: Manifest,
  start: Int,
  middle: Int,
  end: Int,
) {
  require is_same_version(earlier, later),
    0 <= start <= middle <= end <= min(later.exact_frames(), Int.max_value())
  claim Part.range(later, start, end).sound(store, settings)
    == Part.range(earlier, start, middle).sound(store, settings)
      + Part.range(later, middle, end).sound(store, settings)

  same_versions_sound_the_same(store, earlier, later, 0, settings.channels)
}

proof fn empty_part_is_silent(store: Pieces, settings: Settings, part: Part) {
  require part.is_empty()
  claim part.sound(store, settings) == []
}

proof fn spans_have_their_range(
  store: Pieces,
  entries: [Entry],
  skip: Int,
  count: Int,
  is_stored: Bool,
  channels: ChannelCount,
) {
  spec spans = joins.spans_after(entries, skip, count, is_stored)

  require skip >= 0, count >= 0, skip + count <= entries.sum(entry => Int(entry.frames))
  decreases entries.size

  claim spans_sound(store, spans, channels)
    == version_sound(store, entries, channels)[channels * skip..channels * (skip + count)]
  claim if has_version(store, entries, channels) { has_origins(store, spans, channels) }

  unfold joins.spans_after(entries, skip, count, is_stored)
  unfold version_sound(store, entries, channels)
  if count > 0 and entries.first() is some(first) {
    if skip >= first.frames {
      spans_have_their_range(store, entries[1..], skip - first.frames, count, is_stored, channels)
    } else {
      spans_have_their_range(
        store,
        entries[1..],
        0,
        count - min(first.frames - skip, count),
        is_stored,
        channels,
      )
    }
  }
}

proof fn merging_keeps_the_sound(store: Pieces, parts: [Part], settings: Settings) {
  require are_allowed(parts, settings.channels), has_versions(store, parts, settings)
  decreases parts.size
  claim are_allowed(merged(parts), settings.channels)
    and has_versions(store, merged(parts), settings)
  claim parts_sound(store, merged(parts), settings) == parts_sound(store, parts, settings)

  unfold merged(parts)
  if parts.last() is some(part) {
    spec before = merged(parts[..parts.size - 1])
    merging_keeps_the_sound(store, parts[..parts.size - 1], settings)
    prove parts_sound(store, parts, settings)
      == parts_sound(store, before, settings) + part.sound(store, settings)
    if part.is_empty() {
      empty_part_is_silent(store, settings, part)
    } else if part is :range(version, from, to)
        and before.last() is some(:range(earlier, start, end))
        and end == from
        and is_same_version(earlier, version) {
      ranges_merge(store, settings, earlier, version, start, from, to)
      prove parts_sound(store, before, settings)
        == parts_sound(store, before[..before.size - 1], settings)
          + Part.range(earlier, start, from).sound(store, settings)
    }
  }
}

proof fn a_part_becomes_spans(store: Pieces, part: Part, settings: Settings) {
  require part.is_allowed(settings.channels),
    has_version(store, part.entries(settings), settings.channels)
  claim spans_sound(store, part.spans(settings), settings.channels) == part.sound(store, settings)
  claim has_origins(store, part.spans(settings), settings.channels)

  match part {
    :range(version, from, to) =>
      spans_have_their_range(store, version.entries, from, to - from, true, settings.channels)
    :new_samples(samples) => {
      spans_have_their_range(
        store,
        part.entries(settings),
        0,
        part.frames(settings.channels),
        false,
        settings.channels,
      )
    }
  }
}

proof fn spans_keep_the_sound(store: Pieces, parts: [Part], settings: Settings) {
  require are_allowed(parts, settings.channels), has_versions(store, parts, settings)
  decreases parts.size
  claim spans_sound(store, spans_of(parts, settings), settings.channels)
    == parts_sound(store, parts, settings)
  claim has_origins(store, spans_of(parts, settings), settings.channels)

  if parts.last() is some(part) {
    spans_keep_the_sound(store, parts[..parts.size - 1], settings)
    a_part_becomes_spans(store, part, settings)
    prove spans_of(parts, settings)
      == spans_of(parts[..parts.size - 1], settings) + part.spans(settings)
  }
}

proof fn parts_become_spans(parts: [Part], settings: Settings) {
  spec spans = spans_of(merged(parts), settings)

  require are_allowed(parts, settings.channels)

  claim every store: Pieces {
    if has_versions(store, parts, settings) {
      has_origins(store, spans, settings.channels)
        and spans_sound(store, spans, settings.channels) == parts_sound(store, parts, settings)
    }
  } by {
    merging_keeps_the_sound(store, parts, settings)
    spans_keep_the_sound(store, merged(parts), settings)
  }
}

// ## From spans to entries

proof fn manifests_join(
  before: Manifest,
  added: Manifest,
  after: Manifest,
  sound: [Sample],
  more: [Sample],
  store: Pieces,
  settings: Settings,
) {
  require stands_for(before, sound, store, settings), stands_for(added, more, store, settings)
  require after.channels == settings.channels, after.entries == before.entries + added.entries
  claim stands_for(after, sound + more, store, settings)

  spec count = before.entries.size
  prove every index in 0..count + 1 {
    after.start_of(index) == before.start_of(index) <= sound.size
  }

  prove every index in count..after.entries.size + 1 {
    after.start_of(index) == sound.size + added.start_of(index - count)
  }

  prove every index in 0..count {
    after.piece_samples(sound + more, index) == before.piece_samples(sound, index)
  }

  prove every index in count..after.entries.size {
    after.piece_samples(sound + more, index) == added.piece_samples(more, index - count)
  }
}

// What Plan.assemble lists for a stretch. `joined` has its samples, if it's a join.
spec fn entries_added(
  stretch: Stretch,
  joined: [Sample],
  settings: Settings,
  supplied: Set<PieceId>,
) -> [Entry] {
  match stretch {
    :kept(Origin { id, frames, .. }) => [Entry { id, frames, is_supplied: supplied.has(id) }]
    :join(_) => settings.lossless().entries_of(joined, supplied)
  }
}

proof fn stretch_is_heard(
  plan: Plan,
  index: Int,
  before: Manifest,
  after: Manifest,
  unpacked: Unpacked,
  settings: Settings,
  supplied: Set<PieceId>,
) {
  require 0 <= index < plan.stretches.size, plan.is_heard_in(before, index, unpacked, settings)
  require after.channels == settings.channels

  spec stretch = plan.stretches[index]

  require every store: Pieces {
    if plan.draws_on(store, unpacked, settings) {
      more = spans_sound(store, stretch.spans(), settings.channels)
      more.size % settings.channels == 0
        and after.entries == before.entries + entries_added(stretch, more, settings, supplied)
    }
  }

  claim plan.is_heard_in(after, index + 1, unpacked, settings)

  spec spans = joins.spans_in(plan.stretches[..index + 1])
  prove every store: Pieces {
    if plan.draws_on(store, unpacked, settings) {
      stands_for(after, spans_sound(store, spans, settings.channels), store, settings)
    }
  } by {
    stretch_is_added(before, after, plan.stretches, index, store, settings, supplied)
  }
}

// What a stretch adds to the manifest stands for the stretch's sound.
proof fn stretch_is_added(
  before: Manifest,
  after: Manifest,
  stretches: [Stretch],
  index: Int,
  store: Pieces,
  settings: Settings,
  supplied: Set<PieceId>,
) {
  require 0 <= index < stretches.size

  spec stretch = stretches[index]
  spec sound = spans_sound(store, joins.spans_in(stretches[..index]), settings.channels)
  spec more = spans_sound(store, stretch.spans(), settings.channels)

  require stands_for(before, sound, store, settings),
    has_origins(store, joins.spans_in(stretches), settings.channels)
  require after.channels == settings.channels
  require after.entries == before.entries + entries_added(stretch, more, settings, supplied)
  require more.size % settings.channels == 0

  claim stands_for(
    after,
    spans_sound(store, joins.spans_in(stretches[..index + 1]), settings.channels),
    store,
    settings,
  )

  prove has_origins(store, stretch.spans(), settings.channels)
  prove joins.spans_in(stretches[..index + 1])
    == joins.spans_in(stretches[..index]) + stretch.spans()
  prove spans_sound(store, joins.spans_in(stretches[..index + 1]), settings.channels)
    == sound + more
  spec added = Manifest { ..after, entries: after.entries[before.entries.size..] }
  if stretch is :kept(origin) {
    prove more == piece_sound(store, origin.id, origin.frames, settings.channels)
    prove added.piece_samples(more, 0) == more
    prove stands_for(added, more, store, settings)
  } else {
    prove added.entries == settings.lossless().entries_of(more, supplied)
    a_join_stands_for_its_samples(added, more, store, settings, supplied)
  }

  manifests_join(before, added, after, sound, more, store, settings)
}

proof fn a_join_stands_for_its_samples(
  manifest: Manifest,
  samples: [Sample],
  store: Pieces,
  settings: Settings,
  supplied: Set<PieceId>,
) {
  require samples.size % settings.channels == 0, manifest.channels == settings.channels
  require manifest.entries == settings.lossless().entries_of(samples, supplied)
  claim stands_for(manifest, samples, store, settings)

  prove every index, entry in manifest.entries {
    is_entry_for(entry, manifest.piece_samples(samples, index), store, settings)
  } by {
    entry_describes_its_piece(manifest, samples, settings.lossless(), supplied, index)
  }
}

// ## From entries to samples

proof fn pieces_make_the_sound(store: Pieces, manifest: Manifest, sound: [Sample], first: Int) {
  require 0 <= first <= manifest.entries.size,
    sound.size == manifest.start_of(manifest.entries.size)
  require every index, entry in manifest.entries {
    manifest.piece_samples(sound, index)
      == piece_sound(store, entry.id, entry.frames, manifest.channels)
  }

  decreases manifest.entries.size - first
  claim 0 <= manifest.start_of(first) <= sound.size
  claim sound[manifest.start_of(first)..]
    == version_sound(store, manifest.entries[first..], manifest.channels)

  if first < manifest.entries.size { pieces_make_the_sound(store, manifest, sound, first + 1) }
}

proof fn the_store_has_the_result(
  edited: Encoded,
  parts: [Part],
  store: Pieces,
  settings: Settings,
) {
  require has_versions(store, parts, settings),
    has_intact(store, edited.pieces),
    are_under_their_hashes(edited.pieces)
  require every entry in edited.manifest.entries {
    edited.pieces.has(entry.id) or is_listed(parts, entry.id)
  }

  claim every entry in edited.manifest.entries { is_intact_in(store, entry.id) }
}

proof fn an_entry_plays_what_it_stands_for(
  entry: Entry,
  sound: [Sample],
  store: Pieces,
  settings: Settings,
) {
  spec exact = settings.lossless()

  require is_entry_for(entry, sound, store, settings)
  require store.get(entry.id) is some(bytes)
    and id_of(bytes) == entry.id
    and not collide(bytes, exact.packed(sound))

  claim is_packed_in(store, entry.id, entry.frames, settings.channels)
  claim sound == piece_sound(store, entry.id, entry.frames, settings.channels)

  if exact.is_one_piece(sound)
      and is_packing(
        exact.packed(sound),
        exact.source_of(sound),
        entry.id,
        entry.frames,
        settings.channels,
      ) {
    piece.rounding_is_faithful(sound, settings.channels, 0, settings.min_levels)
  }
}

proof fn a_manifest_plays_what_it_stands_for(
  manifest: Manifest,
  sound: [Sample],
  store: Pieces,
  settings: Settings,
) {
  require stands_for(manifest, sound, store, settings), sound.size <= Size.max_items()
  require every entry in manifest.entries { is_intact_in(store, entry.id) }
  require not has_collision(store, sound, manifest, settings.lossless())
  claim has_version(store, manifest.entries, settings.channels) and decode(manifest, store) == sound

  prove every index, entry in manifest.entries {
    is_packed_in(store, entry.id, entry.frames, settings.channels)
      and manifest.piece_samples(sound, index)
        == piece_sound(store, entry.id, entry.frames, settings.channels)
  } by {
    an_entry_plays_what_it_stands_for(entry, manifest.piece_samples(sound, index), store, settings)
  }

  pieces_make_the_sound(store, manifest, sound, 0)
  a_version_decodes_to_its_sound(manifest, store)
}
