import ./helpers { hour }

test "no two runs have the same label" {
  var names: List<Text> = ["a", "#", "2"]
  for _ in 0..3 {
    for name in copy names {
      for last in ["a", "#", "1", "2"] { names.push_unique(name + last) }
    }
  }

  var runs = Map<Text, Launch>()
  for job in names {
    for number in [1, 2, 12] {
      launch = Launch { job, number, devices: 1, time: hour(0) }
      expect runs.get(launch.label()) is none
      runs[launch.label()] = launch
    }
  }
}
