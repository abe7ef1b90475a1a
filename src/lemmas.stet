// Facts about lists and numbers that the proofs use.

pub proof fn filter_twice<T: Exact>(
  xs: [T],
  f: fn(T) -> Bool,
  g: fn(T) -> Bool,
  both: fn(T) -> Bool,
) {
  require every x in xs { both(x) == (f(x) and g(x)) }
  claim identical(xs.filter(f).filter(g), xs.filter(both))
}

pub proof fn count_filtered<T: Exact>(
  xs: [T],
  f: fn(T) -> Bool,
  g: fn(T) -> Bool,
  both: fn(T) -> Bool,
) {
  require every x in xs { both(x) == (f(x) and g(x)) }
  claim xs.filter(f).count(g) == xs.count(both)
}

pub proof fn same_members_permute<T: Exact>(a: [T], b: [T]) {
  require a.all_distinct(x => x), b.all_distinct(x => x)
  require every x in a + b { a.has(x) and b.has(x) }
  claim is_permutation(a, b)
}

pub proof fn more_doublings(start: Int, few: Int, many: Int) {
  require start >= 0, 0 <= few <= many
  claim start * Int(2).power(few) <= start * Int(2).power(many)
}

pub proof fn subset_sum<T: Exact>(few: [T], many: [T], f: fn(T) -> Int) {
  require few.all_distinct(x => x), every x in few { many.has(x) }
  require every x in many { f(x) >= 0 }
  claim few.sum(f) <= many.sum(f)

  if few.last() is some(last) and many.find(last) is some(at) {
    subset_sum(few[..few.size - 1], many.without(at), f)
  }
}
