// Facts about counts and sums over a range of numbers.

pub proof fn count_range_between(from: Int, to: Int, a: Int, b: Int, counts: fn(Int) -> Bool) {
  require from <= a <= b <= to, every time in from..to { counts(time) == (a <= time < b) }
  claim range_list(from, to).count(counts) == b - a
  decreases to - from

  if from < to {
    count_range_between(from, to - 1, min(a, to - 1), min(b, to - 1), counts)
  }
}

pub proof fn sum_with_one_more(
  count: Int,
  at: Int,
  extra: Int,
  less: fn(Int) -> Int,
  more: fn(Int) -> Int,
) {
  require 0 <= count,
    every id in 0..count {
      more(id) == less(id) + if id == at { extra } else { 0 }
    }

  claim range_list(0, count).sum(more)
    == range_list(0, count).sum(less) + if 0 <= at < count { extra } else { 0 }
  decreases count

  if count > 0 { sum_with_one_more(count - 1, at, extra, less, more) }
}
