// Lemmas about sums over distinct keys.

pub spec fn is_distinct<T: Exact + Equal>(items: [T]) -> Bool {
  every i in 0..items.size {
    every j in 0..i { items[i] != items[j] }
  }
}

pub spec fn without_repeats<T: Exact + Equal>(items: [T]) -> [T] {
  claim is_distinct(result)
  claim every item in items { result.has(item) }
  claim every item in result { items.has(item) }

  last = items.last() else return []
  rest = without_repeats(items[..items.size - 1])
  if rest.has(last) { rest } else { rest + [last] }
}

// A sum over distinct keys can leave out those that add nothing, and take the rest in any order.
pub proof fn same_sum<T: Exact + Equal>(keys: [T], others: [T], amount: fn(T) -> Int) {
  require is_distinct(keys) and is_distinct(others)
  require every key in keys { others.has(key) or amount(key) == 0 }
  require every key in others { keys.has(key) or amount(key) == 0 }

  claim keys.sum(amount) == others.sum(amount)

  if keys.size == 0 { return }
  (rest, last) = (keys[..keys.size - 1], keys[keys.size - 1])
  if others.find(last) is some(at) {
    same_sum(rest, others.without(at), amount)
  } else {
    same_sum(rest, others, amount)
  }
}
