// What the scripts in test/ and slow/ share.

import random

import stablesound { Sample }

pub data Broken { rule: Text }

pub fn check(holds: Bool, rule: Str) {
  if not holds { fail Broken { rule } }
}

// The best of three tries, since other scripts share the machine.
pub fn best_of_three<E>(time: fn() -> Duration fails E) -> Duration fails E {
  min(time(), min(time(), time()))
}

// It packs to the most bytes, and takes the longest to unpack.
pub fn loudest_noise(size: Size, seed: u64 = 1) -> List<Sample> {
  var rng = random.new(seed)
  List.filled_by(size, _ => Sample(rng.below(1 << 24) - (1 << 23)))
}
