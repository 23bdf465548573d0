type Small = Int where 0 <= it <= 12

test "slots agree with a plain list, and a copy keeps what it had" (
  size: Small,
  raises: List<(Small, Small, Step)>,
) {
  var slots = Slots.new(size), plain = List<Step>.filled(size, 0)
  var copies = List<(Slots, List<Step>)>()
  for (from, to, step) in raises {
    slots.raise(from, to, step)
    for slot in from..min(to, size) { plain[slot] = max(plain[slot], step) }
    copies.push((slots, plain))
  }

  for (kept, expected) in copies {
    expect List.filled_by(size, slot => kept.get(slot)) == expected
  }
}
