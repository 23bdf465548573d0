import ./helpers { family_of }

fn picture(rows: [Str]) -> List<List<Text>> {
  tree = family_of(rows)
  families(tree).map(drawn => drawn.map(row => "{row.graph} {tree.runs[row.run].launch.label()}"))
}

test "the largest branch goes straight down, and the others are indented" {
  rows: [Str] = [
    "0 a start", "1 a saved 1 fa", "2 x start",
    "2 b start", "2 b load - fa", "2 b saved 2 fb",
    "3 c start", "3 c load - fa", "3 c saved 2 fc",
    "4 d start", "4 d load - fc",
    "5 e start", "5 e load - fb",
    "6 f start", "6 f load - fb",
  ]
  expect picture(rows) == [["* a", "|-* c", "| * d", "* b", "|-* e", "* f"], ["* x"]]
}
