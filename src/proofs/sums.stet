// Lemmas about adding up over lists that have no item twice.

pub proof fn same_members_permute<T: Exact>(a: [T], b: [T]) {
  require a.all_distinct(item => item), b.all_distinct(item => item)
  require every item in a { b.has(item) }
  require every item in b { a.has(item) }
  claim is_permutation(a, b)

  prove every item in a + b { a.count_of(item) == b.count_of(item) } by {
    appears_once(a, item)
    appears_once(b, item)
  }
}

proof fn appears_once<T: Exact>(items: [T], item: T) {
  require items.all_distinct(it => it)
  claim items.count_of(item) == if items.has(item) { 1 } else { 0 }
}

// Two lists have the same sum if they differ only in their order and in items that add nothing.
pub proof fn zeros_add_nothing<T: Exact>(a: [T], b: [T], amount: fn(T) -> Int) {
  require a.all_distinct(item => item), b.all_distinct(item => item)
  require every item in a { amount(item) == 0 or b.has(item) }
  require every item in b { amount(item) == 0 or a.has(item) }
  claim a.sum(amount) == b.sum(amount)

  (of_a, of_b) = (a.filter(item => amount(item) != 0), b.filter(item => amount(item) != 0))
  same_members_permute(of_a, of_b)
  permutation_sum(of_a, of_b, amount)
}
