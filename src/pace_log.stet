// Where the runners were at each moment. Between two samples they keep a steady pace, and after the
// last one they stand still.
import ./amounts { Measure, Thousandths, Unit }
import ./mistake { Mistake }
import ./times { Span, end_of_time }

// Milliseconds and millimetres from the start.
pub data Point { time: Int, distance: Int }

pub fn Point.along(self, measure: Measure) -> Int {
  match measure {
    :time => @time
    :distance => @distance
  }
}

data Sample { time: Thousandths, distance: Thousandths }

pub type PaceLog { samples: List<Sample> }
  claim @samples.size > 0 and @samples[0] == Sample { time: 0, distance: 0 }
  claim every j in 0..@samples.size {
    every i in 0..j {
      @samples[i].time < @samples[j].time and @samples[i].distance <= @samples[j].distance
    }
  }

// Reads lines of `time,distance`. The start, at `0,0`, may be left out.
pub fn parse(text: Str) -> PaceLog {
  var log = PaceLog { samples: [Sample { time: 0, distance: 0 }] }
  lines = text.lines()
  for index, line in lines {
    row = line.cut('#').0.trim()
    if row.is_empty() { continue }
    if log.samples.size == 1 and row.replace(" ", "").lower_ascii() == "time,distance" { continue }

    sample = parse_sample(row, index + 1)
    if log.samples.size == 1 and sample == log.last() { continue }
    log.add(sample, index + 1)
  }

  if log.samples.size == 1 {
    fail Mistake { line: max(lines.size, 1), message: "the log has no samples after the start" }
  }

  log
}

fn PaceLog.add(edit self, sample: Sample, line: Int) {
  if sample.time == 0 and @samples.size == 1 {
    fail Mistake { line, message: "the distance at time 0 has to be 0" }
  }

  if sample.time <= @last().time { fail Mistake { line, message: "the time has to go up" } }
  if sample.distance < @last().distance {
    fail Mistake { line, message: "the distance goes down, but it's the total since the start" }
  }

  @samples.push(sample)
}

fn parse_sample(row: Str, line: Int) -> Sample {
  [time, distance] = row.split(',').list()
    else fail Mistake { line, message: "expected a time and a distance, such as 1:30,400" }

  Sample {
    time: parse_cell(time.trim(), :s, line),
    distance: parse_cell(distance.trim(), :m, line),
  }
}

fn parse_cell(cell: Str, unit: Unit, line: Int) -> Thousandths {
  amount = amounts.parse(cell, unit) catch problem {
    fail Mistake { line, message: "`{cell}` {problem.message}" }
  }

  if amount.measure != unit.measure {
    fail Mistake { line, message: "`{cell}` isn't a {unit.measure.name}" }
  }

  amount.value
}

fn PaceLog.last(self) -> Sample { @samples[@samples.size - 1] }

pub fn PaceLog.end(self) -> Point {
  claim 0 <= result.time < end_of_time and result == @end_point()

  Point { time: @last().time, distance: @last().distance }
}

pub fn PaceLog.distance_at(self, time: Int) -> Int {
  require time >= 0
  claim result == @position(time)
  claim @lead(time, result) >= 0 and @lead(time, result + 1) < 0

  @rounded_distance(time, :floor)
}

fn PaceLog.rounded_distance(self, time: Int, rounding: Round) -> Int {
  require time >= 0
  claim if rounding == :floor { result == @position(time) }
  claim every distance: Int {
    if rounding == :floor { (@lead(time, distance) >= 0) == (distance <= result) }
  }

  claim every distance: Int {
    if rounding == :ceiling { (@lead(time, distance) > 0) == (distance < result) }
  }

  next = @samples.partition_point(sample => sample.time <= time)
  before = @samples[next - 1]
  after = @samples.get(next) else return before.distance
  covered = (after.distance - before.distance).mul_div(
    time - before.time,
    after.time - before.time,
    rounding,
  )
  rounded = before.distance + (covered else panic("a part is no larger than the whole"))
  proof lead_falls(before, after, time, rounded)
  rounded
}

// By `time`, the runners have entered each stretch that begins at or before this distance.
pub fn PaceLog.furthest_entered(self, time: Int) -> Int {
  claim every near: Int { @gets_to(near, time) == (near <= result) }

  max(@rounded_distance(time, :floor), @rounded_distance(time + 1, :ceiling) - 1)
}

// By `time`, the runners have left each stretch that ends at or before this distance.
pub fn PaceLog.furthest_left(self, time: Int) -> Int {
  claim every far: Int { @stays_within(far, time) == (far > result) }

  min(@rounded_distance(time, :floor), @rounded_distance(time + 1, :ceiling) - 1)
}

// When the runners pass `distance` on their way from one sample to the next.
fn crossing(before: Sample, after: Sample, distance: Int, rounding: Round) -> Int {
  require before.time < after.time, before.distance < after.distance
  require before.distance <= distance <= after.distance
  claim before.time <= result <= after.time
  claim every time in before.time..=after.time {
    if rounding == :floor { (lead(before, after, time, distance) > 0) == (result < time) }
  }

  claim every time in before.time..=after.time {
    if rounding == :ceiling {
      (lead(before, after, time, distance) >= 0) == (result <= time)
    }
  }

  taken = (after.time - before.time).mul_div(
    distance - before.distance,
    after.distance - before.distance,
    rounding,
  )
  before.time + (taken else panic("a part is no larger than the whole"))
}

// When the runners first reach `distance`, if they ever do.
fn PaceLog.arrival(self, distance: Int, rounding: Round) -> Int? {
  claim if result is some(arrived) { 0 <= arrived <= @last().time }
  claim every time in 0..end_of_time {
    if rounding == :floor {
      @gets_to(distance, time) == (result is some(arrived) and arrived <= time)
    }
  }

  claim every time in 0..end_of_time {
    if rounding == :ceiling {
      (@lead(time, distance) >= 0) == (result is some(arrived) and arrived <= time)
    }
  }

  next = @samples.partition_point(sample => sample.distance < distance)
  proof @passes(next, distance)
  if next == 0 { return 0 }
  crossing(@samples[next - 1], try @samples.get(next), distance, rounding)
}

// When the runners move beyond `distance`, which is later than their arrival if they stop there.
fn PaceLog.departure(self, distance: Thousandths) -> Int {
  claim result == end_of_time or 0 <= result <= @last().time
  claim every time in 0..end_of_time { @stays_within(distance, time) == (time < result) }

  next = @samples.partition_point(sample => sample.distance <= distance)
  proof @passes(next, distance)
  after = @samples.get(next) else return end_of_time
  crossing(@samples[next - 1], after, distance, :ceiling)
}

// The point that's `amount` further on than `start`, or none for a distance that's never covered.
// The measure that was asked for is exact, so ten steps of 400 m end at just 4 km.
pub fn PaceLog.advance(self, start: Point, amount: amounts.Amount) -> Point? {
  claim if result is some(point) { point.time >= start.time }

  // It's the first millisecond by which the amount has gone by.
  claim every time in 0..end_of_time {
    @has_gone_by(amount, start, time) == (result is some(point) and point.time <= time)
  }

  claim result == @point_after(start, amount)

  match amount.measure {
    :time => {
      time = start.time + amount.value
      Point { time, distance: max(start.distance, @distance_at(time)) }
    }
    :distance => {
      distance = start.distance + amount.value
      Point { time: max(start.time, try @arrival(distance, :ceiling)), distance }
    }
  }
}

// The point that's `amount` before `end`, or none if that's at or before `start`.
pub fn PaceLog.retreat(self, end: Point, amount: amounts.Amount, start: Point) -> Point? {
  claim result == @point_before(end, amount, start)
  claim if result is some(point) { @comes_within(amount, end, start, point.time) }

  rest = end.along(amount.measure) - amount.value - start.along(amount.measure)
  if rest <= 0 { return none }
  @advance(start, amounts.Amount { ..amount, value: rest })
}

// Where the runners enter a stretch that begins at `near`. That's at the end of time if they don't.
pub fn PaceLog.entry(self, near: Thousandths) -> Point {
  claim result == @entry_point(near)

  Point { time: @arrival(near, :floor) else end_of_time, distance: near }
}

// Where the runners leave a stretch that ends at `far`, if they ever do.
pub fn PaceLog.exit(self, far: Thousandths) -> Point? {
  claim result == @exit_point(far)

  time = @departure(far)
  if time == end_of_time { none } else { Point { time, distance: far } }
}

// All the time that the runners spend from one distance to another, including any that they spend
// standing at either end. It's rounded outward.
pub fn PaceLog.time_between(self, near: Thousandths, far: Thousandths) -> Span? {
  claim every time in 0..end_of_time {
    @is_between(near, far, time) == (result is some(span) and span.start <= time < span.end)
  }

  claim every time in 0..end_of_time {
    if @lead(time, near) >= 0 and @lead(time, far) <= 0 {
      result is some(span) and span.start <= time <= span.end
    }
  }

  claim if result is some(span) {
    0 <= span.start and span.end <= end_of_time and (near >= far or span.start < span.end)
  }

  Span { start: try @arrival(near, :floor), end: @departure(far) }
}

// Positive if a steady pace from `before` to `after` puts the runners beyond `distance` at `time`,
// and zero if it puts them just there. It's multiplied by the duration, so that nothing is rounded.
spec fn lead(before: Sample, after: Sample, time: Int, distance: Int) -> Int {
  (after.distance - before.distance) * (time - before.time)
    - (distance - before.distance) * (after.time - before.time)
}

// The further the distance, the smaller the lead.
proof fn lead_falls(before: Sample, after: Sample, time: Int, mark: Int) {
  require before.time < after.time
  claim every distance: Int {
    if distance < mark {
      lead(before, after, time, distance) >= lead(before, after, time, mark - 1)
    }
  }

  claim every distance: Int {
    if distance > mark {
      lead(before, after, time, distance) <= lead(before, after, time, mark + 1)
    }
  }
}

// The same, at any time. After the last sample, the runners stand still.
pub spec fn PaceLog.lead(self, time: Int, distance: Int) -> Int {
  next =
    @samples.find_where(sample => sample.time > time) else return @end_point().distance - distance
  if next == 0 { -distance } else { lead(@samples[next - 1], @samples[next], time, distance) }
}

// How far the runners have gone at `time`, rounded down to a millimetre.
pub spec fn PaceLog.position(self, time: Int) -> Int {
  claim 0 <= result <= @end_point().distance

  next = @samples.find_where(sample => sample.time > time) else return @end_point().distance
  if next == 0 { return 0 }
  (before, after) = (@samples[next - 1], @samples[next])
  before.distance
    + (after.distance - before.distance) * (time - before.time) / (after.time - before.time)
}

pub spec fn PaceLog.end_point(self) -> Point {
  last = @samples[@samples.size - 1]
  Point { time: last.time, distance: last.distance }
}

// The point that's `amount` further on than `start`, found by trying every millisecond.
pub spec fn PaceLog.point_after(self, start: Point, amount: amounts.Amount) -> Point? {
  opaque

  claim if result is some(point) {
    point.time >= start.time and point.distance >= start.distance and match amount.measure {
      :time => point.time == start.time + amount.value
      :distance =>
        point.distance == start.distance + amount.value and point.distance <= @end_point().distance
    }
  }

  match amount.measure {
    :time => {
      time = start.time + amount.value
      if time > Int.max_value() { return none }
      Point { time, distance: max(start.distance, @position(time)) }
    }
    :distance => {
      distance = start.distance + amount.value
      if distance > @end_point().distance { return none }
      first =
        try range_list(0, @end_point().time + 1).find_where(time => @lead(time, distance) >= 0)
      Point { time: max(start.time, first), distance }
    }
  }
}

// The point that's `amount` before `end`, if that's after `start`.
pub spec fn PaceLog.point_before(self, end: Point, amount: amounts.Amount, start: Point) -> Point? {
  rest = end.along(amount.measure) - start.along(amount.measure) - amount.value
  if rest <= 0 { return none }
  @point_after(start, amounts.Amount { ..amount, value: try Thousandths.of(rest) })
}

// These two are the ends of a stretch, found by trying every millisecond.
pub spec fn PaceLog.entry_point(self, near: Thousandths) -> Point {
  opaque

  claim result.distance == near
  claim every time: Int {
    if time >= 0 and @gets_to(near, time) { result.time <= time }
  }

  time = range_list(0, @end_point().time + 1).find_where(time => @gets_to(near, time))
  Point { time: time else end_of_time, distance: near }
}

pub spec fn PaceLog.exit_point(self, far: Thousandths) -> Point? {
  opaque

  claim if result is none {
    every time in 0..=@end_point().time { @stays_within(far, time) }
  }

  claim if result is some(exit) {
    0 <= exit.time <= @end_point().time
      and exit.distance == far
      and not @stays_within(far, exit.time)
  }

  claim every time: Int {
    if result is some(exit) and @stays_within(far, time) { time < exit.time }
  }

  time = range_list(0, @end_point().time + 1).find_where(time => not @stays_within(far, time))
  if time is some(left) { proof @stays_out(far, left) }
  Point { time: try time, distance: far }
}

// Whether the runners have gone `amount` further than `start` by `time`.
pub spec fn PaceLog.has_gone_by(self, amount: amounts.Amount, start: Point, time: Int) -> Bool {
  time >= start.time and match amount.measure {
    :time => time - start.time >= amount.value
    :distance => @lead(time, start.distance + amount.value) >= 0
  }
}

// Whether `due` is the first millisecond since `start` with no more than `left` to go to `end`.
pub spec fn PaceLog.comes_within(
  self,
  left: amounts.Amount,
  end: Point,
  start: Point,
  due: Int,
) -> Bool {
  due >= start.time and every time in max(start.time, 0)..end_of_time {
    (time >= due) == match left.measure {
      :time => end.time - time <= left.value
      :distance => @lead(time, end.distance - left.value) >= 0
    }
  }
}

// These three are about the instants between `time` and the next millisecond. At one of those, the
// runners are at least as far as `near`, no further than `far`, or both.
pub spec fn PaceLog.gets_to(self, near: Int, time: Int) -> Bool {
  @lead(time, near) >= 0 or @lead(time + 1, near) > 0
}

pub spec fn PaceLog.stays_within(self, far: Int, time: Int) -> Bool {
  @lead(time, far) < 0 or @lead(time + 1, far) <= 0
}

pub spec fn PaceLog.is_between(self, near: Int, far: Int, time: Int) -> Bool {
  @gets_to(near, time) and @stays_within(far, time)
}

// Where the runners are before, during and after the leg that ends at the sample `next`.
proof fn PaceLog.passes(self, next: Int, distance: Int) {
  require 0 <= next <= @samples.size
  claim every time in 0..=end_of_time {
    if next > 0 and (next == @samples.size or time <= @samples[next - 1].time) {
      (@samples[next - 1].distance >= distance or @lead(time, distance) < 0)
        and (@samples[next - 1].distance > distance or @lead(time, distance) <= 0)
    }
  }

  claim every time in 0..=end_of_time {
    if next < @samples.size and time >= @samples[next].time {
      (@samples[next].distance < distance or @lead(time, distance) >= 0)
        and (@samples[next].distance <= distance or @lead(time, distance) > 0)
    }
  }

  claim every time in 0..=end_of_time {
    if 0 < next < @samples.size and @samples[next - 1].time <= time < @samples[next].time {
      @lead(time, distance) == lead(@samples[next - 1], @samples[next], time, distance)
    }
  }
}

// Once the runners have left a stretch, they're never in it again.
proof fn PaceLog.stays_out(self, far: Thousandths, left: Int) {
  require 0 <= left <= @end_point().time and not @stays_within(far, left)
  claim every time: Int {
    if time >= left { not @stays_within(far, time) }
  }

  prove @departure(far) <= left
  prove not @stays_within(far, @end_point().time)
}
