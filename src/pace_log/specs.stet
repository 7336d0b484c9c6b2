// What a pace log means, for claims to compare the program with. None of it is built.
part of pace_log

// Positive if a steady pace from `before` to `after` puts the runners beyond `distance` at `time`,
// and zero if it puts them just there. It's multiplied by the duration, so that nothing is rounded.
spec fn lead(before: Sample, after: Sample, time: Int, distance: Int) -> Int {
  (after.distance - before.distance) * (time - before.time)
    - (distance - before.distance) * (after.time - before.time)
}

// The same, at any time. After the last sample, the runners stand still.
pub spec fn PaceLog.lead(self, time: Int, distance: Int) -> Int {
  next =
    @samples.find_where(sample => sample.time > time) else return @end_point().distance - distance
  if next == 0 { -distance } else { lead(@samples[next - 1], @samples[next], time, distance) }
}

// How far the runners have gone at `time`, rounded down to a millimetre.
pub spec fn PaceLog.position(self, time: Int) -> Int {
  claim 0 <= result <= @end_point().distance

  next = @samples.find_where(sample => sample.time > time) else return @end_point().distance
  if next == 0 { return 0 }
  (before, after) = (@samples[next - 1], @samples[next])
  before.distance
    + (after.distance - before.distance) * (time - before.time) / (after.time - before.time)
}

pub spec fn PaceLog.end_point(self) -> Point {
  last = @samples[@samples.size - 1]
  Point { time: last.time, distance: last.distance }
}

// The point that's `amount` further on than `start`, found by trying every millisecond.
pub spec fn PaceLog.point_after(self, start: Point, amount: amounts.Amount) -> Point? {
  opaque

  claim if result is some(point) {
    point.time >= start.time and point.distance >= start.distance and match amount.measure {
      :time => point.time == start.time + amount.value
      :distance =>
        point.distance == start.distance + amount.value and point.distance <= @end_point().distance
    }
  }

  match amount.measure {
    :time => {
      time = start.time + amount.value
      if time > Int.max_value() { return none }
      Point { time, distance: max(start.distance, @position(time)) }
    }
    :distance => {
      distance = start.distance + amount.value
      if distance > @end_point().distance { return none }
      first =
        try range_list(0, @end_point().time + 1).find_where(time => @lead(time, distance) >= 0)
      Point { time: max(start.time, first), distance }
    }
  }
}

// The point that's `amount` before the time or distance `mark`, if that's after `start`.
pub spec fn PaceLog.point_before(self, mark: Int, amount: amounts.Amount, start: Point) -> Point? {
  rest = mark - start.along(amount.measure) - amount.value
  if rest <= 0 { return none }
  @point_after(start, amounts.Amount { ..amount, value: try Thousandths.of(rest) })
}

// These two are the ends of a stretch, found by trying every millisecond.
pub spec fn PaceLog.entry_point(self, near: Thousandths) -> Point? {
  opaque

  claim if result is some(entry) { entry.distance == near }
  claim every time: Int {
    if time >= 0 and @gets_to(near, time) { result is some(entry) and entry.time <= time }
  }

  time = range_list(0, @end_point().time + 1).find_where(time => @gets_to(near, time))
  Point { time: try time, distance: near }
}

pub spec fn PaceLog.exit_point(self, far: Thousandths) -> Point? {
  opaque

  claim if result is none {
    every time in 0..=@end_point().time { @stays_within(far, time) }
  }

  claim if result is some(exit) {
    0 <= exit.time <= @end_point().time
      and exit.distance == far
      and not @stays_within(far, exit.time)
      and every time in 0..exit.time { @stays_within(far, time) }
  }

  claim every time: Int {
    if result is some(exit) and @stays_within(far, time) { time < exit.time }
  }

  time = range_list(0, @end_point().time + 1).find_where(time => not @stays_within(far, time))
  if time is some(left) { proof @stays_out(far, left) }
  Point { time: try time, distance: far }
}

// Whether the runners have gone `amount` further than `start` by `time`.
pub spec fn PaceLog.has_gone_by(self, amount: amounts.Amount, start: Point, time: Int) -> Bool {
  time >= start.time and match amount.measure {
    :time => time - start.time >= amount.value
    :distance => @lead(time, start.distance + amount.value) >= 0
  }
}

// Whether `due` is the first millisecond since `start` with no more than `left` to go to `end`.
pub spec fn PaceLog.comes_within(
  self,
  left: amounts.Amount,
  end: Point,
  start: Point,
  due: Int,
) -> Bool {
  due >= start.time and every time in max(start.time, 0)..end_of_time {
    (time >= due) == match left.measure {
      :time => end.time - time <= left.value
      :distance => @lead(time, end.distance - left.value) >= 0
    }
  }
}

// These three are about the instants between `time` and the next millisecond. At one of those, the
// runners are at least as far as `near`, no further than `far`, or both.
pub spec fn PaceLog.gets_to(self, near: Int, time: Int) -> Bool {
  @lead(time, near) >= 0 or @lead(time + 1, near) > 0
}

pub spec fn PaceLog.stays_within(self, far: Int, time: Int) -> Bool {
  @lead(time, far) < 0 or @lead(time + 1, far) <= 0
}

pub spec fn PaceLog.is_between(self, near: Int, far: Int, time: Int) -> Bool {
  @gets_to(near, time) and @stays_within(far, time)
}
