import ./coder/sounds { hum, silence }
import ./helpers { Few, mono, stereo, version_a, with_last_bit_changed, without }

test "a missing piece is named" {
  Encoded { manifest, pieces } = encode(hum(1, 1000), mono)
  id = manifest.entries[2].id
  expect decode(manifest, without(pieces, id)) fails :missing_piece(named) and named == id
}

test "a missing piece is named before an earlier one that's damaged" {
  Encoded { manifest, pieces } = version_a()
  (damaged, missing) = (manifest.entries[9].id, manifest.entries[10].id)
  store = without(with_last_bit_changed(pieces, damaged), missing)
  expect decode(manifest, store) fails :missing_piece(id) and id == missing
}

fn refusal_of(decoding: fn() -> List<Sample> fails DecodeError) -> Text {
  _ = decoding() catch failure { return "{failure}" }
  panic("it's refused")
}

test "a recording that's too long is refused before any piece is looked for" {
  a = version_a().manifest
  first = "{a.entries[0].id}"
  expect first.starts_with("2a7309ee") and first.size == 64
  expect refusal_of(() => decode(a, Map(), 479_999))
    == "the recording has more samples than max_samples, which is 479999"
  expect refusal_of(() => decode(a, Map(), 480_000)) == "piece {first} is missing"
}

test "one entry decodes from its own bytes, and not from another's" {
  Encoded { manifest, pieces } = version_a()
  (own, other) = (manifest.entries[3].id, manifest.entries[4].id)
  expect "{own}".starts_with("93bdd267")
  expect decode_piece(manifest, 3, pieces[own]).size == 4910
  expect refusal_of(() => decode_piece(manifest, 3, pieces[other]))
    == "piece {own} is damaged, or isn't what the manifest describes"
}

test "a change to any byte of a piece is noticed" {
  Encoded { manifest, pieces } = encode(hum(1, 300), mono)
  id = manifest.entries[1].id
  for at in 0..pieces[id].size {
    var damaged = copy pieces
    damaged[id][at] ^= 1
    expect decode(manifest, damaged) fails :damaged_piece(named) and named == id
    expect decode_piece(manifest, 1, damaged[id]) fails :damaged_piece(_)
  }
}

test "a manifest that disagrees with its pieces is refused" {
  Encoded { manifest, pieces } = encode(hum(1, 1000), mono)
  expect decode(Manifest { ..manifest, channels: 2 }, pieces) fails :damaged_piece(_)

  var longer = manifest
  longer.entries[0].frames = piece.max_frames
  expect decode(longer, pieces) fails :damaged_piece(_)
}

test "a malformed piece is refused even if its id is right" {
  bytes: List<u8> = piece.pack([1, 4, 9], 1, 1, 1) + [0]
  entry = Entry { id: PieceId.of_bytes(bytes), frames: 3, is_supplied: false }
  expect decode_piece(Manifest { channels: 1, entries: [entry] }, 0, bytes) fails :damaged_piece(_)
}

// It has more bytes than one sample could need, so its header is enough to refuse it.
test "a padded piece that's listed many times is refused at once" {
  bytes: List<u8> = piece.pack([5], 1, 0, 1) + List.filled(4_000_000, u8(0))
  entry = Entry { id: PieceId.of_bytes(bytes), frames: 1, is_supplied: false }
  manifest = Manifest { channels: 1, entries: List.filled(100_000, entry) }
  pieces = Map.of_pairs([(entry.id, bytes)])
  expect decode(manifest, pieces, 100_000) fails :damaged_piece(named) and named == entry.id
}

test "max_samples limits what's decoded" {
  Encoded { manifest, pieces } = encode(silence(1000), stereo)
  expect decode(manifest, pieces, 1000).size == 1000
  expect decode(manifest, pieces, 999) fails :too_long(999)
}

test "of several damaged pieces, the first is named" {
  var encoded = encode(hum(1, 2000), mono)
  ids = encoded.manifest.entries.map(entry => entry.id)
  for index in [7, 3, 5] { encoded.pieces[ids[index]].push(0) }
  expect decode(encoded.manifest, encoded.pieces) fails :damaged_piece(named) and named == ids[3]
}

// What may have happened to an entry, or to the piece that it lists.
type Harm = intact | bit_changed | padded | missing | other_length

test "however pieces recur, decoding gives each entry's samples, or the first failure" (
  listed: List<Few>,
  harms: [Harm; 4],
) {
  var store = Pieces(), stock = List<Entry>()
  for index, harm in harms {
    var bytes = piece.pack(hum(u64(index), 10 + index), 1, 0, 1)
    if harm is :padded { bytes.push(0) }
    id = PieceId.of_bytes(bytes)
    if harm is :bit_changed { bytes[bytes.size - 1] ^= 1 }
    if harm is not :missing { store[id] = bytes }
    stock.push(Entry { id, frames: 10 + index, is_supplied: false })
  }

  // A piece of another length is listed rightly the first time.
  choices = listed.map(number => number - 1)
  is_misdescribed = List.filled_by(
    choices.size,
    at => harms[choices[at]] is :other_length and choices[..at].has(choices[at]),
  )
  entries = List.filled_by(choices.size, at => {
    Entry { ..stock[choices[at]], frames: stock[choices[at]].frames + Int(is_misdescribed[at]) }
  })

  // Every header is checked before any piece is unpacked.
  manifest = Manifest { channels: 1, entries }
  indexes = List.filled_by(choices.size, at => at)
  first_bad = indexes.find_where(at => is_misdescribed[at] or harms[choices[at]] is :missing)
    else choices.find_where(choice => harms[choice] is :bit_changed | :padded)
  match first_bad {
    none =>
      expect decode(manifest, store) == choices.flat_map(choice => hum(u64(choice), 10 + choice))
    some(at) if harms[choices[at]] is :missing =>
      expect decode(manifest, store) fails :missing_piece(id) and id == entries[at].id
    some(at) => expect decode(manifest, store) fails :damaged_piece(id) and id == entries[at].id
  }
}

test "a recording that no list could hold is refused, even with no limit" {
  entry = Entry { id: PieceId.of_bytes([]), frames: piece.max_frames, is_supplied: false }
  manifest = Manifest { channels: piece.max_channels, entries: List.filled(257, entry) }
  expect decode(manifest, Map()) fails :too_long(limit) and limit == Size.max_items()
}
