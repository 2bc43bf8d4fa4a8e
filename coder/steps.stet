// Describes a manifest's entries by steps, which take what they can from an earlier manifest's.

import ./manifest { Entry, PieceId }
import ./piece { FrameCount }
import ./suffixes { Match, Suffixes }

// The Bool in each case is the supplied mark. A run doesn't copy the earlier marks, which are about
// the version before that one.
pub type Step =
  // Earlier pieces that come one after another: the index of the first, and how many there are.
  | run(Size, Size, Bool)
  // It holds an id's bare hash, so that it's saved in no more bytes than a manifest's entry is.
  | entry([u8; 32], FrameCount, Bool)

pub fn Step.is_within(self, earlier: [Entry]) -> Bool {
  self is not :run(from, count, _) or from + count <= earlier.size
}

// A manifest from outside may give one id two lengths, so both have to match.
fn piece_of(entry: Entry) -> ([u8; 32], FrameCount) { (entry.id.hash, entry.frames) }

// Each run is as long as it can be, which gives the fewest. It ends where the marks change.
pub fn between(earlier: [Entry], later: [Entry]) -> List<Step> {
  known = earlier.map(piece_of)
  suffixes = Suffixes.new(known)
  var steps = List<Step>()
  for marked_alike in later.chunks_by(entry => entry.is_supplied) {
    wanted = marked_alike.map(piece_of)
    var done = 0
    while done < wanted.size {
      Entry { id, frames, is_supplied } = marked_alike[done]
      Match { from, count } = suffixes.longest_match(wanted[done..])
      if count == 0 {
        steps.push(:entry(id.hash, frames, is_supplied))
        done += 1
      } else {
        steps.push(:run(from, count, is_supplied))
        done += count
      }
    }
  }

  steps
}

// Returns how many entries the steps stand for, or the largest Int if that's less.
pub fn entry_count(steps: [Step]) -> Int {
  var total = 0
  for step in steps {
    total = total.saturating_add(if step is :run(_, count, _) { count } else { 1 })
  }

  total
}

pub fn follow(steps: [Step], earlier: [Entry]) -> List<Entry> {
  require steps.all(step => step.is_within(earlier))

  var entries = List<Entry>()
  for step in steps {
    match step {
      :run(from, count, is_supplied) => for entry in earlier[from..from + count] {
        entries.push(Entry { ..entry, is_supplied })
      }
      :entry(hash, frames, is_supplied) =>
        entries.push(Entry { id: PieceId { hash }, frames, is_supplied })
    }
  }

  entries
}
