// Where the runners were at each moment. Between two samples they keep a steady pace, and after the
// last one they stand still. A time or a point that they never get to is none.
part pace_log/specs, pace_log/lemmas

import ./amounts { Measure, Thousandths }
import ./times { Span, end_of_time }

// Milliseconds and millimetres from the start.
pub data Point { time: Int, distance: Int }

pub fn Point.along(self, measure: Measure) -> Int {
  match measure {
    :time => @time
    :distance => @distance
  }
}

pub data Sample { time: Thousandths, distance: Thousandths }

pub const first_sample = Sample { time: 0, distance: 0 }

pub type PaceLog { samples: List<Sample> }
  claim @samples.size > 0 and @samples[0] == Sample { time: 0, distance: 0 }
  claim every j in 0..@samples.size {
    every i in 0..j {
      @samples[i].time < @samples[j].time and @samples[i].distance <= @samples[j].distance
    }
  }

pub table Problem | message: Str {
  false_start     | "the distance at time 0 has to be 0"
  time_stalls     | "the time has to go up"
  distance_falls  | "the distance goes down, but it's the total since the start"
}

pub fn PaceLog.new() -> PaceLog { PaceLog { samples: [first_sample] } }

pub fn PaceLog.add(edit self, sample: Sample) {
  if sample.time == 0 and @has_only_start() { fail Problem.false_start }
  if sample.time <= @last().time { fail Problem.time_stalls }
  if sample.distance < @last().distance { fail Problem.distance_falls }
  @samples.push(sample)
}

pub fn PaceLog.has_only_start(self) -> Bool { @samples.size == 1 }

fn PaceLog.last(self) -> Sample { @samples[@samples.size - 1] }

pub fn PaceLog.end(self) -> Point {
  claim 0 <= result.time < end_of_time and result == @end_point()

  Point { time: @last().time, distance: @last().distance }
}

pub fn PaceLog.distance_at(self, time: Int) -> Int {
  require time >= 0
  claim result == @position(time)
  claim @lead(time, result) >= 0 and @lead(time, result + 1) < 0

  @rounded_distance(time, :floor)
}

fn PaceLog.rounded_distance(self, time: Int, rounding: Round) -> Int {
  require time >= 0
  claim if rounding == :floor { result == @position(time) }
  claim every distance: Int {
    if rounding == :floor { (@lead(time, distance) >= 0) == (distance <= result) }
  }

  claim every distance: Int {
    if rounding == :ceiling { (@lead(time, distance) > 0) == (distance < result) }
  }

  next = @samples.partition_point(sample => sample.time <= time)
  before = @samples[next - 1]
  after = @samples.get(next) else return before.distance
  covered = (after.distance - before.distance).mul_div(
    time - before.time,
    after.time - before.time,
    rounding,
  )
  rounded = before.distance + (covered else panic("a part is no larger than the whole"))
  proof lead_falls(before, after, time, rounded)
  rounded
}

// Before the millisecond that begins at `time` is over, the runners have entered each stretch that
// begins at or before this distance.
pub fn PaceLog.furthest_entered(self, time: Int) -> Int {
  claim every near: Int { @gets_to(near, time) == (near <= result) }

  max(@rounded_distance(time, :floor), @furthest_passed(time))
}

// For all of the millisecond that begins at `time`, the runners have left each stretch that ends at
// or before this distance. They have to be there when it begins, and not stand there throughout.
pub fn PaceLog.furthest_left(self, time: Int) -> Int {
  claim every far: Int { @stays_within(far, time) == (far > result) }

  min(@rounded_distance(time, :floor), @furthest_passed(time))
}

// The last whole millimetre that the runners are beyond, and not merely at, when the millisecond
// that begins at `time` is over.
fn PaceLog.furthest_passed(self, time: Int) -> Int {
  first_not_passed = @rounded_distance(time + 1, :ceiling)
  first_not_passed - 1
}

// When the runners pass `distance` on their way from one sample to the next.
fn crossing(before: Sample, after: Sample, distance: Int, rounding: Round) -> Int {
  require before.time < after.time, before.distance < after.distance
  require before.distance <= distance <= after.distance
  claim before.time <= result <= after.time
  claim every time in before.time..=after.time {
    if rounding == :floor { (lead(before, after, time, distance) > 0) == (result < time) }
  }

  claim every time in before.time..=after.time {
    if rounding == :ceiling {
      (lead(before, after, time, distance) >= 0) == (result <= time)
    }
  }

  taken = (after.time - before.time).mul_div(
    distance - before.distance,
    after.distance - before.distance,
    rounding,
  )
  before.time + (taken else panic("a part is no larger than the whole"))
}

// When the runners first reach `distance`, if they ever do.
fn PaceLog.arrival(self, distance: Int, rounding: Round) -> Int? {
  claim if result is some(arrived) { 0 <= arrived <= @last().time }
  claim every time in 0..end_of_time {
    if rounding == :floor {
      @gets_to(distance, time) == (result is some(arrived) and arrived <= time)
    }
  }

  claim every time in 0..end_of_time {
    if rounding == :ceiling {
      (@lead(time, distance) >= 0) == (result is some(arrived) and arrived <= time)
    }
  }

  next = @samples.partition_point(sample => sample.distance < distance)
  proof @passes(next, distance)
  if next == 0 { return 0 }
  crossing(@samples[next - 1], try @samples.get(next), distance, rounding)
}

// When the runners move beyond `distance`, if they ever do. That's later than their arrival if they
// stop there.
fn PaceLog.departure(self, distance: Thousandths) -> Int? {
  claim if result is some(left) { 0 <= left <= @last().time }
  claim every time in 0..end_of_time {
    @stays_within(distance, time) == not (result is some(left) and left <= time)
  }

  next = @samples.partition_point(sample => sample.distance <= distance)
  proof @passes(next, distance)
  crossing(@samples[next - 1], try @samples.get(next), distance, :ceiling)
}

// The point that's `amount` further on than `start`, or none for a distance that's never covered.
// The measure that was asked for is exact, so ten steps of 400 m end at just 4 km.
pub fn PaceLog.advance(self, start: Point, amount: amounts.Amount) -> Point? {
  claim if result is some(point) { point.time >= start.time }

  // It's the first millisecond by which the amount has gone by.
  claim every time in 0..end_of_time {
    @has_gone_by(amount, start, time) == (result is some(point) and point.time <= time)
  }

  claim result == @point_after(start, amount)

  match amount.measure {
    :time => {
      time = start.time + amount.value
      Point { time, distance: max(start.distance, @distance_at(time)) }
    }
    :distance => {
      distance = start.distance + amount.value
      Point { time: max(start.time, try @arrival(distance, :ceiling)), distance }
    }
  }
}

// The point that's `amount` before `mark`, or none if that's at or before `start`. The mark is a
// time if the amount is, and otherwise a distance, which may be beyond the log.
pub fn PaceLog.retreat(self, mark: Int, amount: amounts.Amount, start: Point) -> Point? {
  claim result == @point_before(mark, amount, start)
  claim every end: Point {
    if result is some(point) and end.along(amount.measure) == mark {
      @comes_within(amount, end, start, point.time)
    }
  }

  rest = mark - amount.value - start.along(amount.measure)
  if rest <= 0 { return none }
  @advance(start, amounts.Amount { ..amount, value: rest })
}

// Where the runners enter a stretch that begins at `near`, if they ever do.
pub fn PaceLog.entry(self, near: Thousandths) -> Point? {
  claim result == @entry_point(near)

  Point { time: try @arrival(near, :floor), distance: near }
}

// Where the runners leave a stretch that ends at `far`, if they ever do.
pub fn PaceLog.exit(self, far: Thousandths) -> Point? {
  claim result == @exit_point(far)

  Point { time: try @departure(far), distance: far }
}

// All the time that the runners spend from one distance to another, including any that they spend
// standing at either end. It's rounded outward, and lasts to the end of time if they never leave.
pub fn PaceLog.time_between(self, near: Thousandths, far: Thousandths) -> Span? {
  claim every time in 0..end_of_time {
    @is_between(near, far, time) == (result is some(span) and span.start <= time < span.end)
  }

  claim every time in 0..end_of_time {
    if @lead(time, near) >= 0 and @lead(time, far) <= 0 {
      result is some(span) and span.start <= time <= span.end
    }
  }

  claim if result is some(span) {
    0 <= span.start and span.end <= end_of_time and (near >= far or span.start < span.end)
  }

  Span { start: try @arrival(near, :floor), end: @departure(far) else end_of_time }
}
