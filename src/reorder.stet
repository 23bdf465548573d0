// Moves rows to where a pass has decided that they go. A pass only works out a key for each row, so
// it can't lose one.

import ./events { Event }

// Returns the rows in order of their keys. Those with the same key stay in their present order.
pub fn by_keys<K: Ordered + Plain>(take rows: List<Event>, keys: [K]) -> List<Event> {
  require keys.size == rows.size
  claim is_permutation(result, rows)

  // If the keys agree with the times, the result is in order of time.
  claim if every a, earlier in rows {
    every b, later in rows { not (earlier.time < later.time) or keys[a] < keys[b] }
  } {
    every later in 0..result.size {
      every earlier in 0..later { result[earlier].time <= result[later].time }
    }
  }

  if keys.is_sorted() { return rows }

  var keyed = List<(K, Event)>()
  for at, row in take rows {
    invariant keyed.map(((_, done)) => done) == (old rows)[..at]
    invariant every done, (key, _) in keyed { key == keys[done] }

    keyed.push((keys[at], row))
  }

  keyed.sort_by(((key, _)) => key)

  // `map` would copy each row.
  var sorted = List<Event>()
  spec all = keyed.map(((_, row)) => row)
  for at, (_, row) in take keyed {
    invariant sorted == all[..at]

    sorted.push(row)
  }

  sorted
}
