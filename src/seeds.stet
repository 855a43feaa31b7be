// The seeds that a search tries in every cell.

// The place of a seed among the search's seeds, counting from the lowest. A `seed_id` is always
// one of these, and a `seed` is always the user's own number.
pub type SeedId = Size

pub type SeedCount = Int where it >= 1

// There's at least one, and they rise with no repeats, so the order that they came in can't matter.
pub type Seeds { pub readonly numbers: List<Int> }
  claim @numbers.size >= 1
  claim every later in 0..@numbers.size {
    every earlier in 0..later { @numbers[earlier] < @numbers[later] }
  }

// Returns none if there are no numbers.
pub fn Seeds.of(take numbers: List<Int>) -> Seeds? {
  claim (result is none) == (old numbers).is_empty()
  claim if result is some(seeds) {
    (every seed in old numbers { seeds.numbers.has(seed) })
      and every seed in seeds.numbers { (old numbers).has(seed) }
  }

  if numbers.is_empty() { return none }
  numbers.sort()
  numbers.dedup()
  Seeds { numbers }
}

// Whether the table, the log and the messages speak of seeds. A lone seed is never named, so that
// `--seeds 5` gives just what `--seed 5` does.
pub fn names_seeds(seed_count: SeedCount) -> Bool { seed_count > 1 }
