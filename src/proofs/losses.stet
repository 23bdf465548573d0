// The steps from what each function works out to the rules in losses_rules.stet.
part of losses

spec fn time_of(loss: Loss) -> Int {
  loss.at(:share(:kept))
    + loss.at(:share(:pending))
    + loss.at(:share(:repeated))
    + loss.at(:share(:startup))
    + loss.at(:share(:abandoned))
}

spec fn is_listed(loss: Loss) -> Bool { loss.restarts > 0 or time_of(loss) > 0 }

spec fn has_no_job_twice(lines: [Line]) -> Bool {
  every line in lines { lines.count(other => other.job == line.job) == 1 }
}
