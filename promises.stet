// The spec's promises, stated of `encode`, `decode` and `splice` themselves, and proved for all
// recordings and settings.

part of stablesound

// ## What comes back

// Every sample is back, within the limit, and each piece is faithful: its ends are exact, and
// nothing is beyond its extremes.
spec fn is_faithful(
  decoded: [Sample],
  samples: [Sample],
  manifest: Manifest,
  settings: Settings,
) -> Bool {
  decoded.size == samples.size == manifest.start_of(manifest.entries.size)
    and (every at in 0..samples.size {
      (Int(decoded[at]) - samples[at]).abs() <= settings.max_error
    })
    and every index in 0..manifest.entries.size {
      piece.is_faithful(
        manifest.piece_samples(decoded, index),
        manifest.piece_samples(samples, index),
        settings.channels,
        settings.max_error,
      )
    }
}

// Two different strings of bytes with the same SHA-256. Nobody has found any, but they must exist.
spec fn collide(a: [u8], b: [u8]) -> Bool { a != b and id_of(a) == id_of(b) }

// Whether what's stored for one of this recording's pieces collides with that piece.
spec fn has_collision(
  pieces: Pieces,
  samples: [Sample],
  manifest: Manifest,
  settings: Settings,
) -> Bool {
  any index in 0..manifest.entries.size {
    pieces.get(manifest.entries[index].id) is some(stored)
      and collide(stored, settings.packed(manifest.piece_samples(samples, index)))
  }
}

pub proof fn decode_undoes_encode(samples: [Sample], settings: Settings, supplied: Set<PieceId>) {
  require samples.size % settings.channels == 0

  spec encoded = encode(samples, settings, supplied)
  claim if not has_collision(encoded.pieces, samples, encoded.manifest, settings) {
    is_faithful(decode(encoded.manifest, encoded.pieces), samples, encoded.manifest, settings)
  }

  any_full_store_decodes(samples, settings, supplied, encode(samples, settings, supplied).pieces)
}

// So does any store that has something under each id, and keeps every piece under its own hash.
pub proof fn any_full_store_decodes(
  samples: [Sample],
  settings: Settings,
  supplied: Set<PieceId>,
  store: Pieces,
) {
  spec manifest = encode(samples, settings, supplied).manifest

  require samples.size % settings.channels == 0, are_under_their_hashes(store)
  require every entry in manifest.entries { store.has(entry.id) }

  claim if not has_collision(store, samples, manifest, settings) {
    is_faithful(decode(manifest, store), samples, manifest, settings)
  }

  spec listed = encode(samples, settings, supplied).manifest
  if not has_collision(store, samples, listed, settings) {
    prove every index in 0..listed.entries.size {
      settings.is_one_piece(listed.piece_samples(samples, index))
        and has_packing(
          store,
          settings.source_of(listed.piece_samples(samples, index)),
          listed.entries[index].id,
          listed.entries[index].frames,
          settings.channels,
        )
    } by {
      entry_describes_its_piece(listed, samples, settings, supplied, index)
    }

    nothing_wrong_is_played(samples, settings, supplied, store, system.default_decode_limit)
  }
}

// A server that had the supplied pieces has them all, once it has been sent the new ones.
pub proof fn no_needed_upload_is_skipped(
  samples: [Sample],
  settings: Settings,
  supplied: Set<PieceId>,
) {
  require samples.size % settings.channels == 0

  spec manifest = encode(samples, settings, supplied).manifest
  claim every id: PieceId {
    manifest.new_ids().has(id) == (manifest.ids().has(id) and not supplied.has(id))
  }
}

// Whatever has happened to the store, `decode` either fails or gives the right sound.
pub proof fn nothing_wrong_is_played(
  samples: [Sample],
  settings: Settings,
  supplied: Set<PieceId>,
  store: Pieces,
  max_samples: Size,
) {
  require samples.size % settings.channels == 0

  spec manifest = encode(samples, settings, supplied).manifest
  claim if decode(manifest, store, max_samples) returns decoded
      and not has_collision(store, samples, manifest, settings) {
    is_faithful(decoded, samples, manifest, settings)
  }

  spec listed = encode(samples, settings, supplied).manifest
  if decode(listed, store, max_samples) returns decoded
      and not has_collision(store, samples, listed, settings) {
    prove every index in 0..listed.entries.size {
      piece.is_faithful(
        listed.piece_samples(decoded, index),
        listed.piece_samples(samples, index),
        settings.channels,
        settings.max_error,
      )
    } by {
      spec original = listed.piece_samples(samples, index)
      entry_describes_its_piece(listed, samples, settings, supplied, index)
      prove has_packing(
        store,
        settings.source_of(original),
        listed.entries[index].id,
        listed.entries[index].frames,
        settings.channels,
      )
      piece.rounding_is_faithful(
        original, settings.channels, settings.max_error, settings.min_levels,
      )
    }

    pieces_cover_the_recording(listed, decoded, samples, settings.max_error, listed.entries.size)
  }
}

// A piece's own bytes decode by themselves, and no others do, short of a collision.
pub proof fn one_piece_decodes(
  samples: [Sample],
  settings: Settings,
  supplied: Set<PieceId>,
  index: Size,
  bytes: [u8],
) {
  spec manifest = encode(samples, settings, supplied).manifest
  spec original = manifest.piece_samples(samples, index)

  require samples.size % settings.channels == 0, index < manifest.entries.size

  claim if bytes == settings.packed(original) {
    piece.is_faithful(
      decode_piece(manifest, index, bytes),
      original,
      settings.channels,
      settings.max_error,
    )
  } else {
    collide(bytes, settings.packed(original)) or decode_piece(manifest, index, bytes) fails _
  }

  spec listed = encode(samples, settings, supplied).manifest
  entry_describes_its_piece(listed, samples, settings, supplied, index)
  piece.rounding_is_faithful(
    listed.piece_samples(samples, index),
    settings.channels,
    settings.max_error,
    settings.min_levels,
  )
}

pub proof fn pieces_have_allowed_lengths(
  samples: [Sample],
  settings: Settings,
  supplied: Set<PieceId>,
) {
  require samples.size % settings.channels == 0
  claim every entry in encode(samples, settings, supplied).manifest.entries {
    min(settings.min_frames, samples.size / settings.channels)
      <= entry.frames
      <= settings.max_frames
  }
}

// ## What an edit leaves alone

// Two pieces with the same samples have the same id, wherever they are in any two recordings.
pub proof fn same_samples_pack_the_same(
  first: [Sample],
  second: [Sample],
  settings: Settings,
  supplied: Set<PieceId>,
  in_first: Size,
  in_second: Size,
) {
  spec one = encode(first, settings).manifest
  spec other = encode(second, settings, supplied).manifest

  require first.size % settings.channels == 0, second.size % settings.channels == 0
  require in_first < one.entries.size, in_second < other.entries.size
  require one.piece_samples(first, in_first) == other.piece_samples(second, in_second)

  claim one.entries[in_first].id == other.entries[in_second].id

  entry_describes_its_piece(encode(first, settings).manifest, first, settings, Set(), in_first)
  entry_describes_its_piece(
    encode(second, settings, supplied).manifest,
    second,
    settings,
    supplied,
    in_second,
  )
}

// If two versions begin with the same `kept` samples, they begin with the same pieces. Those are
// all that start at least max_frames + 2 * min_frames frames before the versions differ.
pub proof fn pieces_before_an_edit_survive(
  original: [Sample],
  edited: [Sample],
  settings: Settings,
  supplied: Set<PieceId>,
  kept: Size,
) {
  spec before = encode(original, settings, supplied).manifest
  spec after = encode(edited, settings, supplied).manifest
  spec margin = settings.channels * (settings.max_frames + 2 * settings.min_frames)

  require original.size % settings.channels == 0, edited.size % settings.channels == 0
  require kept <= min(original.size, edited.size), original[..kept] == edited[..kept]

  claim every index, entry in before.entries {
    if before.start_of(index) + margin <= kept { after.entries.get(index) == entry }
  }

  spec cuts = settings.cuts_of(original[..kept], false)
  spec early = settings.entries_for(original[..kept], cuts, supplied)
  spec listed = encode(original, settings, supplied).manifest
  early_entries_are_final(settings, original, kept, supplied)
  early_entries_are_final(settings, edited, kept, supplied)
  prove listed.entries[..early.size] == early
  prove listed.start_of(early.size) == settings.channels * cuts.sum()
  prove every index in early.size..listed.entries.size {
    listed.start_of(index) >= listed.start_of(early.size)
  }
}

// If two versions end with the same samples, they end with the same pieces, from any anchor of that
// ending on. The sizes of the two beginnings needn't be related.
pub proof fn pieces_after_an_edit_survive(
  original: [Sample],
  edited: [Sample],
  ending: [Sample],
  settings: Settings,
  supplied: Set<PieceId>,
  anchor: Size,
) {
  spec before = encode(original, settings, supplied).manifest
  spec after = encode(edited, settings, supplied).manifest

  require original.size % settings.channels == 0,
    edited.size % settings.channels == 0,
    ending.size % settings.channels == 0
  require ends_with(original, ending), ends_with(edited, ending)
  require boundaries.has_anchor_at(ending, settings.channels, settings.lengths(), anchor)

  spec kept = settings.entries_of(ending[anchor * settings.channels..], supplied)
  claim kept.sum(entry => Int(entry.frames)) == ending.size / settings.channels - anchor
  claim kept.size <= min(before.entries.size, after.entries.size)
  claim before.entries[before.entries.size - kept.size..] == kept
  claim after.entries[after.entries.size - kept.size..] == kept

  entries_resume_at_an_anchor(original, ending, settings, supplied, anchor)
  entries_resume_at_an_anchor(edited, ending, settings, supplied, anchor)
}

spec fn ends_with(samples: [Sample], ending: [Sample]) -> Bool {
  ending.size <= samples.size and samples[samples.size - ending.size..] == ending
}

// ## What a splice plays
//
// The terms here are those of splice's own claims, in edits.stet.

// A range's sound is just what `decode` gives for those frames of its version.
pub proof fn a_version_decodes_to_its_sound(version: Manifest, store: Pieces) {
  require has_version(store, version.entries, version.channels)
  require version.sample_count() <= Size.max_items()
  claim decode(version, store) == version_sound(store, version.entries, version.channels)

  prove is_complete(store, version) by {
    prove every entry in version.entries {
      any source: Source {
        has_packing(store, source, entry.id, entry.frames, version.channels)
      }
    }
  }

  spec decoded = decode(version, store)
  prove every index, entry in version.entries {
    version.piece_samples(decoded, index)
      == piece_sound(store, entry.id, entry.frames, version.channels)
  }

  pieces_make_the_sound(store, version, decoded, 0)
}

// An edit decodes to its parts' sounds, one after another. The store then has the result as it had
// the versions, so the same holds of an edit of that.
pub proof fn an_edit_plays_its_parts(
  parts: [Part],
  settings: Settings,
  stored: Pieces,
  supplied: Set<PieceId>,
  max_samples: Size,
  edited: Encoded,
  store: Pieces,
) {
  spec sound = parts_sound(store, parts, settings)

  require splice(parts, settings, stored, supplied, max_samples) returns made
    and identical(made, edited)
  require has_versions(store, parts, settings), has_new_samples(store, parts, settings)
  require has_intact(store, stored), has_intact(store, edited.pieces)
  require sound.size <= Size.max_items()
  require not has_collision(store, sound, edited.manifest, settings.lossless())

  claim decode(edited.manifest, store) == sound
  claim has_version(store, edited.manifest.entries, settings.channels)

  the_store_has_the_result(edited, parts, store, settings)
  a_manifest_plays_what_it_stands_for(edited.manifest, sound, store, settings)
}
