// What a result's figures mean. The claims use these, and none of it is built.
part of results

// It has its result's own step and work, which no other result has any part in deciding.
spec fn is_true_of(tree: Family, summary: Summary) -> Bool {
  tree.results.get(summary.name) is some(point)
    and summary.step == point.mark.step
    and summary.kept == lineage.cost_behind(tree, [point])
}

spec fn ranks_above(a: Summary, b: Summary) -> Bool {
  a.kept > b.kept or (a.kept == b.kept and a.name < b.name)
}

spec fn chosen_points(tree: Family, prefix: Str) -> [Point] {
  tree.results.entry_list().filter(entry => entry.key.starts_with(prefix)).map(entry => entry.value)
}

spec fn has_no_name_twice(summaries: [Summary]) -> Bool {
  every summary in summaries { summaries.count(other => other.name == summary.name) == 1 }
}

// A paper can't claim more hours than the lab kept, or fewer than any one of its results took. With
// every result chosen, it has just the report's kept work.
pub proof fn total_is_within_bounds(tree: Family, prefix: Str, is_live: Bool) {
  claim total(tree, prefix) <= hours.lab_kept(tree, is_live)
  claim if prefix.is_empty() { total(tree, prefix) == hours.lab_kept(tree, is_live) }
  claim every summary in rank(tree, prefix) { summary.kept <= total(tree, prefix) } by {
    lineage.more_tips_cost_no_less(tree, [tree.results[summary.name]], chosen_points(tree, prefix))
  }

  hours.results_cost_the_kept_work(tree, is_live)
  lineage.more_tips_cost_no_less(tree, chosen_points(tree, prefix), tree.results.values())
}
