// Lemmas about lists in general.

pub proof fn two_match<T: Exact>(items: [T], matches: fn(T) -> Bool, i: Int, j: Int) {
  require 0 <= i < j < items.size, matches(items[i]), matches(items[j])
  claim items.count(matches) >= 2

  if j < items.size - 1 { two_match(items[..items.size - 1], matches, i, j) }
}

pub proof fn at_most_one_matches<T: Exact>(items: [T], matches: fn(T) -> Bool) {
  require every j in 0..items.size {
    every i in 0..j { not (matches(items[i]) and matches(items[j])) }
  }

  claim items.count(matches) <= 1

  if items.size > 0 { at_most_one_matches(items[..items.size - 1], matches) }
}
