// Lemmas about lists in general.
import ../inputs { Name }

pub proof fn two_match<T: Exact>(items: [T], matches: fn(T) -> Bool, i: Int, j: Int) {
  require 0 <= i < j < items.size, matches(items[i]), matches(items[j])
  claim items.count(matches) >= 2

  if j < items.size - 1 { two_match(items[..items.size - 1], matches, i, j) }
}

pub proof fn at_most_one_matches<T: Exact>(items: [T], matches: fn(T) -> Bool) {
  require every j in 0..items.size {
    every i in 0..j { not (matches(items[i]) and matches(items[j])) }
  }

  claim items.count(matches) <= 1

  if items.size > 0 { at_most_one_matches(items[..items.size - 1], matches) }
}

pub spec fn distinct(names: [Name]) -> [Name] {
  claim result.all_distinct(name => name)
  claim every name: Name { result.has(name) == names.has(name) }

  last = names.last() else return []
  earlier = distinct(names[..names.size - 1])
  if earlier.has(last) { earlier } else { earlier + [last] }
}

// A sum may leave out the names that add nothing to it.
pub proof fn sum_of_subset(subset: [Name], names: [Name], term: fn(Name) -> Int) {
  require subset.all_distinct(name => name), names.all_distinct(name => name)
  require every name in subset { names.has(name) }
  require every name in names { subset.has(name) or term(name) == 0 }
  decreases names.size
  claim subset.sum(term) == names.sum(term)

  if names.last() is some(last) {
    others = if subset.find_where(name => name == last) is some(at) {
      subset.without(at)
    } else {
      subset
    }

    sum_of_subset(others, names[..names.size - 1], term)
  }
}

// `first` and `second` only have to agree on the items that are kept.
pub proof fn filters_commute<T: Exact>(
  items: [T],
  keeps: fn(T) -> Bool,
  first: fn(T) -> Bool,
  second: fn(T) -> Bool,
) {
  require every item in items {
    if keeps(item) { first(item) == second(item) }
  }

  claim identical(items.filter(first).filter(keeps), items.filter(keeps).filter(second))

  if items.size > 0 {
    filters_commute(items[..items.size - 1], keeps, first, second)
  }
}

pub proof fn filter_keeps_all<T: Exact>(items: [T], keeps: fn(T) -> Bool) {
  require every item in items { keeps(item) }
  claim identical(items.filter(keeps), items)

  if items.size > 0 { filter_keeps_all(items[..items.size - 1], keeps) }
}
