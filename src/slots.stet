// A row of slots that each hold a step, at first 0. It's a tree of halves whose copies share their
// nodes, so a copy is free, and reading a slot or raising a range takes logarithmic time.

import ./events { Step }

pub type Slots { pub readonly size: Size, root: Frozen<Node>? = none }

// Every slot below a node holds at least its `floor`.
type Node { floor: Step = 0, left: Frozen<Node>? = none, right: Frozen<Node>? = none }

pub fn Slots.new(size: Size) -> Slots {
  claim result.size == size and every slot in 0..size { result.holds(slot) == 0 }

  Slots { size }
}

pub spec fn Slots.holds(self, slot: Int) -> Step { highest_floor(@root, @size, slot) }

spec fn highest_floor(tree: Frozen<Node>?, size: Int, slot: Int) -> Step {
  node = tree else return 0
  half = size / 2
  max(
    node.floor,
    if slot < half {
      highest_floor(node.left, half, slot)
    } else {
      highest_floor(node.right, size - half, slot - half)
    },
  )
}

pub fn Slots.get(self, slot: Size) -> Step {
  claim result == @holds(slot)

  read_slot(@root, @size, slot)
}

fn read_slot(tree: Frozen<Node>?, size: Size, slot: Size) -> Step {
  claim result == highest_floor(tree, size, slot)

  node = tree else return 0
  half = size / 2
  max(
    node.floor,
    if slot < half {
      read_slot(node.left, half, slot)
    } else {
      read_slot(node.right, size - half, slot - half)
    },
  )
}

// Makes each slot in `from..to` hold at least `step`.
pub fn Slots.raise(edit self, from: Size, to: Size, step: Step) {
  claim @size == old @size
  claim every slot in 0..@size {
    @holds(slot) == max((old self).holds(slot), if from <= slot < to { step } else { 0 })
  }

  @root = raised(@root, @size, from, to, step)
}

fn raised(tree: Frozen<Node>?, size: Size, from: Int, to: Int, step: Step) -> Frozen<Node>? {
  claim every slot in 0..size {
    highest_floor(result, size, slot)
      == max(highest_floor(tree, size, slot), if from <= slot < to { step } else { 0 })
  }

  if max(from, 0) >= min(to, size) { return tree }
  node = if tree is some(shared) { shared.value } else { Node {} }
  if from <= 0 and to >= size {
    return Frozen.of(Node { ..node, floor: max(node.floor, step) })
  }

  half = size / 2
  Frozen.of(Node {
    floor: node.floor,
    left: raised(node.left, half, from, to, step),
    right: raised(node.right, size - half, from - half, to - half, step),
  })
}
