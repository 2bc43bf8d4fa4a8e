// Describes a manifest's entries by steps, which take what they can from an earlier manifest's.

import ./manifest { Entry, Manifest, PieceId, is_same_version, key_of }
import ./piece { FrameCount }
import ./suffixes { Match, Suffixes }

// The Bool in each case is the supplied mark. A run doesn't copy the earlier marks, which are about
// the version before that one.
pub type Step =
  // Earlier pieces that come one after another: the index of the first, and how many there are.
  | run(Size, Size, Bool)
  // It holds an id's bare hash, so that it's saved in no more bytes than a manifest's entry is.
  | entry([u8; 32], FrameCount, Bool)

fn Step.size(self) -> Int {
  if self is :run(_, count, _) { count } else { 1 }
}

pub fn Step.is_within(self, earlier: [Entry]) -> Bool {
  self is not :run(from, count, _) or from + count <= earlier.size
}

// The entries that a step stands for.
pub spec fn Step.entries(self, earlier: [Entry]) -> [Entry] {
  match self {
    :run(from, count, is_supplied) => if from + count <= earlier.size {
      earlier[from..from + count].map(entry => Entry { ..entry, is_supplied })
    } else {
      []
    }
    :entry(hash, frames, is_supplied) => [Entry { id: PieceId { hash }, frames, is_supplied }]
  }
}

pub spec fn entries_of(steps: [Step], earlier: [Entry]) -> [Entry] {
  steps.flat_map(step => step.entries(earlier))
}

pub proof fn marks_are_ignored(steps: [Step], one: Manifest, other: Manifest) {
  require is_same_version(one, other)
  claim entries_of(steps, one.entries) == entries_of(steps, other.entries)
}

// Each run is as long as it can be, which gives the fewest. It ends where the marks change.
pub fn between(earlier: [Entry], later: [Entry]) -> List<Step> {
  claim entries_of(result, earlier) == later and result.sum(step => step.size()) == later.size
  claim result.size <= later.size
  claim every step in result { step.is_within(earlier) }

  (known, wanted) = (earlier.map(key_of), later.map(key_of))
  suffixes = Suffixes.new(known)
  var steps = List<Step>(), done = 0, marked_alike_to = 0
  while done < later.size {
    // The steps so far stand for the entries that are done.
    invariant entries_of(steps, earlier) == later[..done]
    invariant every at in done..marked_alike_to { later[at].is_supplied == later[done].is_supplied }
    invariant steps.sum(step => step.size()) == done and steps.size <= done
    decreases later.size - done

    Entry { id, frames, is_supplied } = later[done]
    while marked_alike_to < later.size and later[marked_alike_to].is_supplied == is_supplied {
      marked_alike_to += 1
    }

    Match { from, count } = suffixes.longest_match(wanted[done..marked_alike_to])
    step: Step = if count > 0 {
      :run(from, count, is_supplied)
    } else {
      :entry(id.hash, frames, is_supplied)
    }

    // A match has the same pieces, and they all have this mark.
    prove step.entries(earlier) == later[done..done + step.size()]
    steps.push(step)
    done += step.size()
  }

  steps
}

// Returns how many entries the steps stand for, or the largest Int if that's less.
pub fn entry_count(steps: [Step]) -> Int {
  claim result == min(steps.sum(step => step.size()), Int.max_value())

  var total = 0
  for step in steps { total = total.saturating_add(step.size()) }

  total
}

pub fn follow(steps: [Step], earlier: [Entry]) -> List<Entry> {
  proved require every step in steps { step.is_within(earlier) }
  claim result == entries_of(steps, earlier) and result.size == steps.sum(step => step.size())

  var entries = List<Entry>()
  for step in steps {
    match step {
      :run(from, count, is_supplied) => for entry in earlier[from..from + count] {
        entries.push(Entry { ..entry, is_supplied })
      }
      :entry(hash, frames, is_supplied) =>
        entries.push(Entry { id: PieceId { hash }, frames, is_supplied })
    }
  }

  entries
}
