// With so few ids and lengths, versions often repeat themselves and each other.
type Name = u8 where it <= 3
type Length = Int where 1 <= it <= 2

fn entry(name: u8, is_supplied: Bool, frames: FrameCount = 1) -> Entry {
  Entry { id: PieceId { hash: [name; 32] }, frames, is_supplied }
}

fn entries(names: [u8], is_supplied: Bool) -> List<Entry> {
  names.map(name => entry(name, is_supplied))
}

test "runs may be moved and repeated, and take the later marks" {
  later = entries("cdeab", true) + entries("x", false) + entries("ab", true) + entries("cd", false)
  expect between(entries("abcde", each(false, true)), later) == [
    :run(2, 3, true),
    :run(0, 2, true),
    :entry(['x'; 32], 1, false),
    :run(0, 2, true),
    :run(2, 2, false),
  ]
}

test "the steps give the later entries back, whatever their lengths and marks" (
  before: List<(Name, Bool, Length)>,
  after: List<(Name, Bool, Length)>,
) {
  earlier = before.map(((name, is_supplied, frames)) => entry(name, is_supplied, frames))
  later = after.map(((name, is_supplied, frames)) => entry(name, is_supplied, frames))
  steps = between(earlier, later)
  expect follow(steps, earlier) == later
  expect steps.size <= entry_count(steps) == later.size
}

// Tries every way to cover the names that the earlier version has.
fn fewest_runs(earlier: [u8], later: [u8]) -> Int {
  var fewest = List.filled(later.size + 1, 0)
  for to in 1..=later.size {
    fewest[to] = fewest[to - 1] + if earlier.has(later[to - 1]) { 1 } else { 0 }
    for from in 0..to {
      if earlier.contains(later[from..to]) { fewest[to] = min(fewest[to], fewest[from] + 1) }
    }
  }

  fewest[later.size]
}

test "there's a step for each new piece and each of the fewest runs, even if pieces repeat" (
  before: List<Name>,
  after: List<Name>,
) {
  (earlier, later) = (before.map(name => u8(name)), after.map(name => u8(name)))
  steps = between(entries(earlier, false), later.map(name => entry(name, earlier.has(name))))
  expect steps.count(step => step is :entry(_, _, _)) == later.count(name => not earlier.has(name))
  expect steps.count(step => step is :run(_, _, _)) == fewest_runs(earlier, later)
}
