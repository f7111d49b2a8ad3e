// Lemmas about sums, for the proofs about closeness.

import ../closeness { source }
import ../format { Side }

// A sum can be taken in any order.
pub proof fn reordered(n: Int, to: fn(Int) -> Int, from: fn(Int) -> Int, f: fn(Int) -> Int) {
  require every i in 0..n { 0 <= to(i) < n and from(to(i)) == i }
  require every j in 0..n { 0 <= from(j) < n and to(from(j)) == j }
  claim range_list(0, n).sum(i => f(to(i))) == range_list(0, n).sum(f)

  all = range_list(0, n)
  prove every i in 0..n {
    f(to(i)) == all.sum(j => if j == to(i) { f(j) } else { 0 })
  } by {
    one_term(n, to(i), f(to(i)), j => if j == to(i) { f(j) } else { 0 })
  }

  prove every j in 0..n {
    f(j) == all.sum(i => if j == to(i) { f(j) } else { 0 })
  } by {
    one_term(n, from(j), f(j), i => if j == to(i) { f(j) } else { 0 })
  }

  sum_by_rows_or_columns(all, all, (i, j) => if j == to(i) { f(j) } else { 0 }, i => f(to(i)), f)
}

proof fn one_term(n: Int, at: Int, value: Int, f: fn(Int) -> Int) {
  require every i in 0..n {
    f(i) == if i == at { value } else { 0 }
  }

  decreases n
  claim range_list(0, n).sum(f) == if 0 <= at < n { value } else { 0 }

  if n > 0 { one_term(n - 1, at, value, f) }
}

pub proof fn flip_undoes_itself(side: Side, flip: Int, i: Int) {
  require 0 <= flip < 4, 0 <= i < 3 * side * side
  claim 0 <= source(side, flip, i) < 3 * side * side
  claim source(side, flip, source(side, flip, i)) == i
}

pub proof fn sum_of_flipped(side: Side, flip: Int, f: fn(Int) -> Int) {
  require 0 <= flip < 4
  claim range_list(0, 3 * side * side).sum(i => f(source(side, flip, i)))
    == range_list(0, 3 * side * side).sum(f)

  reordered(3 * side * side, i => source(side, flip, i), i => source(side, flip, i), f)
}

pub proof fn last_four(n: Int, f: fn(Int) -> Int) {
  require n >= 0
  claim range_list(0, 4 * n + 4).sum(f)
    == range_list(0, 4 * n).sum(f) + f(4 * n) + f(4 * n + 1) + f(4 * n + 2) + f(4 * n + 3)
}
