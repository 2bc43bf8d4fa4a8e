// Times how soon the optimized package refuses a damaged piece that's listed many times.

import stablesound { DecodeError, Encoded, Entry, Manifest, PieceId, Pieces, Sample, Settings }

import ./support/checks { Broken, best_of_three, check, loudest_noise }

// An hour of 48 kHz stereo.
const max_samples = 345_600_000

// A piece, and the entry that it's listed and stored by.
data Stored { entry: Entry, bytes: List<u8> }

fn under_its_hash(take bytes: List<u8>, frames: Int) -> Stored {
  Stored { entry: Entry { id: PieceId.of_bytes(bytes), frames, is_supplied: false }, bytes }
}

fn packed(samples: [Sample], channels: Int) -> Stored {
  pieces = stablesound.encode(samples, Settings { channels, max_error: 0 }).pieces
  under_its_hash(pieces.values()[0], samples.size / channels)
}

fn Stored.padded_to(self, size: Size) -> Stored {
  under_its_hash(@bytes + List.filled(size - @bytes.size, u8(0)), @entry.frames)
}

fn store_of(pieces: [Stored]) -> Pieces { Map.of(pieces, piece => (piece.entry.id, piece.bytes)) }

// Checks that `decode` names this piece as damaged, and returns how long that took.
fn time_to_refuse(manifest: Manifest, store: Pieces, damaged: PieceId) -> Duration {
  start = Clock.monotonic()
  _ = stablesound.decode(manifest, store, max_samples) catch :damaged_piece(id) {
    check(id == damaged, "the first damaged piece is named")
    return Clock.monotonic() - start
  }

  fail Broken { rule: "a damaged piece is refused" }
}

// One frame of zeros is padded to the most bytes that a header allows, and listed up to the limit.
fn check_padded_piece(channels: Int, intact_count: Size) {
  intact = packed(List.filled(channels, Sample(0)), channels)
  padded = intact.padded_to(405 * channels)
  entries = List.filled_by(max_samples / channels, index => {
    if index < intact_count { intact.entry } else { padded.entry }
  })

  (manifest, store) = (Manifest { channels, entries }, store_of([intact, padded]))
  time = time_to_refuse(manifest, store, padded.entry.id)
  name = "a padded piece of {channels} channels, after {intact_count} intact entries"
  Console.print("{name}: refused in {time}")
  check(time < 2s, "{name}, is refused quickly")

  // Each piece is too short to keep, so an edit has to unpack it.
  start = Clock.monotonic()
  _ = stablesound.splice(
    [:range(manifest, 0, manifest.frame_count())],
    Settings { channels, max_error: 0 },
    store,
  ) catch DecodeError.damaged_piece(_) {
    return check(Clock.monotonic() - start < 2s, "{name}, is refused quickly by an edit")
  }

  fail Broken { rule: "an edit refuses a damaged piece" }
}

// ## Every kind of damage, wherever it's listed

type Damage = padded | padded_under_the_old_id | one_byte_more | one_byte_less | last_bit_changed
type Layout = throughout | after_intact_entries | only_at_the_end | in_turn_with_others

fn Stored.with_damage(self, damage: Damage, channels: Int) -> Stored {
  most_bytes = channels * (5 * @entry.frames + 400)
  (front, last) = (@bytes[..@bytes.size - 1], @bytes[@bytes.size - 1])
  match damage {
    :padded => @padded_to(most_bytes)
    :padded_under_the_old_id => Stored { entry: @entry, bytes: @padded_to(most_bytes).bytes }
    :one_byte_more => @padded_to(@bytes.size + 1)
    :one_byte_less => under_its_hash(front.list(), @entry.frames)
    :last_bit_changed => Stored { entry: @entry, bytes: front + [last ^ 1] }
  }
}

// The stock is an intact piece, and then two damaged ones.
fn listing(layout: Layout, count: Size, stock: [Stored]) -> List<Entry> {
  List.filled_by(count, index => {
    choice = match layout {
      :throughout => 1
      :after_intact_entries => Int(index >= count / 2)
      :only_at_the_end => Int(index == count - 1)
      :in_turn_with_others => index % 3
    }

    stock[choice].entry
  })
}

fn time_to_decode_silence() -> Duration {
  Encoded { manifest, pieces } =
    stablesound.encode(List.filled(max_samples, Sample(0)), Settings { channels: 2, max_error: 8 })
  best_of_three(() => {
    start = Clock.monotonic()
    check(stablesound.decode(manifest, pieces).size == max_samples, "silence decodes")
    Clock.monotonic() - start
  })
}

fn check_every_kind() {
  silence = time_to_decode_silence()

  // Pieces of three frames are the shortest that have a predictor and a block for each channel.
  for (channels, frames) in [(65_535, 1), (1000, 3), (2, 4000)] {
    noises = [0, 1, 2].map(seed => packed(loudest_noise(channels * frames, u64(seed)), channels))
    for damage in Damage.all {
      stock = [
        noises[0],
        noises[1].with_damage(damage, channels),
        noises[2].with_damage(damage, channels),
      ]
      (store, first_damaged) = (store_of(stock), stock[1].entry.id)
      each_once = Manifest { channels, entries: stock.map(piece => piece.entry) }
      reading = best_of_three(() => time_to_refuse(each_once, store, first_damaged))

      for layout in Layout.all {
        manifest = Manifest {
          channels,
          entries: listing(layout, max_samples / (channels * frames), stock),
        }

        time = best_of_three(() => time_to_refuse(manifest, store, first_damaged))
        kind = "{channels} channels, {damage.name}, {layout.name}"
        Console.print("{kind}: {time}, against {silence} and {reading}")
        check(time <= (silence + reading) * 2, "refusing costs silence and one reading: {kind}")
      }
    }
  }
}

fn main() {
  check_every_kind()
  check_padded_piece(65_535, intact_count: 0)
  check_padded_piece(65_535, intact_count: 100)
  check_padded_piece(1000, intact_count: 0)
}
