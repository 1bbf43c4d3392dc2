// Lemmas about counting the positions below `n` at which something is true.

// If `f` implies `g`, apart perhaps from at one position, it's true at most once more often.
pub proof fn count_at_most(n: Int, except: Int?, f: fn(Int) -> Bool, g: fn(Int) -> Bool) {
  require every i in 0..n {
    if i != except and f(i) { g(i) }
  }

  claim range_list(0, n).count(f)
    <= range_list(0, n).count(g) + Int(except is some(i) and 0 <= i < n)
  decreases n

  if n > 0 { count_at_most(n - 1, except, f, g) }
}

// A liar alone is never two.
pub proof fn count_only(n: Int, liar: Int?, f: fn(Int) -> Bool) {
  require every i in 0..n { i == liar or not f(i) }
  claim range_list(0, n).count(f) < 2
}

// Leaving out a liar and an origin leaves all but two.
pub proof fn count_all_but_two(n: Int, liar: Int?, origin: Int, f: fn(Int) -> Bool) {
  require every i in 0..n {
    if i != liar and i != origin { f(i) }
  }

  claim range_list(0, n).count(f) >= n - 2
}

// A count of one or two means that it's true at that many different positions.
pub proof fn count_two(n: Int, f: fn(Int) -> Bool) {
  claim (range_list(0, n).count(f) >= 1) == any a in 0..n { f(a) }
  claim (range_list(0, n).count(f) >= 2) == any a in 0..n {
    any b in 0..n { a != b and f(a) and f(b) }
  }

  decreases n

  if n > 0 { count_two(n - 1, f) }
}
