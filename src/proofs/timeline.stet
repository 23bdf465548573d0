part of timeline

proof fn count_between(run: Run, a: Moment, b: Moment, counts: fn(Int) -> Bool) {
  require run.launch.time <= a <= b <= run.until
  require every time in lifetime(run) { counts(time) == (a.micros() <= time < b.micros()) }
  claim lifetime(run).count(counts) == b.micros() - a.micros()

  (from, to) = (run.launch.time.micros(), run.until.micros())
  prove every time in from..to { counts(time) == (a.micros() <= time < b.micros()) } by {
    prove lifetime(run)[time - from] == time
  }

  counting.count_range_between(from, to, a.micros(), b.micros(), counts)
}
