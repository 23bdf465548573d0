// Lays out the family tree as rows of text, in the manner of `git log --graph`.

import ./family { Family, RunId }

pub data Row { graph: Text, run: RunId }

// Returns the rows of each family. A run's largest branch carries on straight below it, so a
// thousand restarts in a row need no indent, and no tree is deeper than the logarithm of its size.
pub fn families(tree: Family) -> List<List<Row>> {
  children = children_by_size(tree)
  var drawn = List<List<Row>>()
  for id, run in tree.runs {
    if run.origin is :checkpoint(_, _) { continue }
    var rows = List<Row>()
    draw_line(children, id, "", "", edit rows)
    drawn.push(rows)
  }

  drawn
}

// Draws `first` and its descendants. `lead` goes before its own row, and `indent` before the rest.
fn draw_line(children: [List<RunId>], first: RunId, lead: Str, indent: Str, edit rows: List<Row>) {
  var id = first
  loop {
    rows.push(Row { graph: "{if id == first { lead } else { indent }}*", run: id })
    largest = children[id].last() else return
    for branch in children[id][..children[id].size - 1] {
      draw_line(children, branch, "{indent}|-", "{indent}| ", edit rows)
    }

    id = largest
  }
}

// Returns each run's children, with the one that has the most descendants last. Ties are in order
// of time.
fn children_by_size(tree: Family) -> List<List<RunId>> {
  var children = List.filled(tree.runs.size, List<RunId>()), sizes = List.filled(tree.runs.size, 1)
  for id, run in reverse tree.runs {
    children[id].sort_by(child => (sizes[child], child))
    parent = run.origin.parent() else continue
    children[parent.run].push(id)
    sizes[parent.run] += sizes[id]
  }

  children
}
