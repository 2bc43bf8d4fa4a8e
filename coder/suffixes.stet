// Finds the longest stretch of a list that another list begins with. It keeps the list's suffixes
// in order (a suffix array), so a search is quick however often the items repeat, as silence does.

pub type Suffixes<T> { pub readonly items: [T], starts: List<Size> }
  claim every start in @starts { start < @items.size }

pub fn Suffixes.new<T: Ordered>(items: [T]) -> Suffixes<T> {
  claim result.items == items

  // The suffixes are in order of their first `width` items, which their ranks stand for.
  var starts = List.filled_by(items.size, at => Size(at)), width = 1
  var ranks = sort_and_rank(edit starts, items)
  while width < items.size and ranks.max() != items.size {
    decreases items.size - width

    // A suffix that ends here comes before those that go on.
    pairs = List.filled_by(items.size, at => (ranks[at], ranks.get(at + width) else 0))
    ranks = sort_and_rank(edit starts, pairs)
    width *= 2
  }

  Suffixes { items, starts }
}

// Sorts the positions by their keys, and returns each one's rank, from 1. Equal keys share a rank.
fn sort_and_rank<K: Ordered>(edit starts: [Size], keys: [K]) -> List<Int> {
  proved require every start in starts { start < keys.size }
  claim result.size == keys.size and every start in starts { start < keys.size }

  starts.sort_with((one, other) => keys[one] < keys[other])
  var ranks = List.filled(keys.size, 0), rank = 0
  for place, start in starts {
    if place == 0 or keys[starts[place - 1]] < keys[start] { rank += 1 }
    ranks[start] = rank
  }

  ranks
}

// Its count is 0 if the list lacks the first item that's wanted.
pub data Match { from: Size, count: Size }

pub fn Suffixes.longest_match<T: Ordered>(self, wanted: [T]) -> Match {
  claim result.from + result.count <= @items.size and result.count <= wanted.size
  claim every at in 0..result.count { @items[result.from + at] == wanted[at] }

  from = @best_start(wanted) else return Match { from: 0, count: 0 }

  // Counting it here means that a match is right, whatever the search does.
  Match { from, count: @items[from..].common_prefix(wanted).size }
}

fn Suffixes.best_start<T: Ordered>(self, wanted: [T]) -> Size? {
  claim if result is some(start) { start < @items.size }

  // These suffixes begin with the first `at` items that are wanted.
  var matching = @starts[..]
  for at, item in wanted {
    low = matching.partition_point(start => start + at >= @items.size or @items[start + at] < item)
    rest = matching[low..]
    count = rest.partition_point(start => @items.get(start + at) == item)
    if count == 0 { break }

    matching = rest[..count]
  }

  matching.first()
}
