// With only three, lists often repeat themselves and each other.
type Letter = Int where 0 <= it <= 2

fn check_match(items: [Int], wanted: [Int]) {
  Match { from, count } = Suffixes.new(items).longest_match(wanted)
  expect items[from..from + count] == wanted[..count]
  expect every start in 0..items.size { items[start..].common_prefix(wanted).size <= count }
}

test "the suffixes are sorted" (items: List<Letter>) {
  expect Suffixes.new(items).starts.map(start => copy items[start..])
    == List.filled_by(items.size, start => copy items[start..]).sorted()
}

test "no match is longer than the one that's found" (items: List<Letter>, wanted: List<Letter>) {
  check_match(items.map(item => Int(item)), wanted.map(item => Int(item)))
}

// The bits of a number, after its highest.
fn bits_of(number: Int) -> List<Int> {
  number.to_radix(2, 1).bytes[1..].map(digit => Int(digit - '0'))
}

test "the longest match is found in every short list of two items" {
  for items in 1..128 {
    for wanted in 1..64 { check_match(bits_of(items), bits_of(wanted)) }
  }
}

test "a long repeat is matched where it goes on as wanted" {
  zeros = List.filled(3000, 0)
  suffixes = Suffixes.new(zeros + [1] + zeros + [2] + zeros)
  expect suffixes.longest_match(zeros[..2000] + [2, 0, 7]) == Match { from: 4001, count: 2002 }
  expect suffixes.longest_match([7, 0]).count == 0
}
