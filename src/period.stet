// The stretch of time whose moments are counted.

// It includes `from` and not `to`. With neither, it's all of time.
pub data Period { from: Moment? = none, to: Moment? = none }

pub fn Period.has(self, time: Moment) -> Bool {
  claim result == @covers(time.micros())

  if @from is some(from) and time < from { return false }
  if @to is some(to) { time < to } else { true }
}

// Moves a time that's outside the period to its nearer edge. So what's between two clipped times is
// just the part of the period that was between them.
pub fn Period.clip(self, time: Moment) -> Moment {
  begun = max(time, @from else time)
  min(begun, @to else begun)
}

// The microsecond that begins at `time` is in the period.
pub spec fn Period.covers(self, time: Int) -> Bool {
  (if @from is some(from) { from.micros() <= time }) and (if @to is some(to) { time < to.micros() })
}

pub spec fn Period.is_split_at(self, middle: Moment) -> Bool {
  (@from else middle) <= middle <= (@to else middle)
}
