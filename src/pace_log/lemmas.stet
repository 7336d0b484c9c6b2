// Facts that the pace log's proofs need.
part of pace_log

// The further the distance, the smaller the lead.
proof fn lead_falls(before: Sample, after: Sample, time: Int, mark: Int) {
  require before.time < after.time
  claim every distance: Int {
    if distance < mark {
      lead(before, after, time, distance) >= lead(before, after, time, mark - 1)
    }
  }

  claim every distance: Int {
    if distance > mark {
      lead(before, after, time, distance) <= lead(before, after, time, mark + 1)
    }
  }
}

// Where the runners are before, during and after the leg that ends at the sample `next`.
proof fn PaceLog.passes(self, next: Int, distance: Int) {
  require 0 <= next <= @samples.size
  claim every time in 0..=end_of_time {
    if next > 0 and (next == @samples.size or time <= @samples[next - 1].time) {
      (@samples[next - 1].distance >= distance or @lead(time, distance) < 0)
        and (@samples[next - 1].distance > distance or @lead(time, distance) <= 0)
    }
  }

  claim every time in 0..=end_of_time {
    if next < @samples.size and time >= @samples[next].time {
      (@samples[next].distance < distance or @lead(time, distance) >= 0)
        and (@samples[next].distance <= distance or @lead(time, distance) > 0)
    }
  }

  claim every time in 0..=end_of_time {
    if 0 < next < @samples.size and @samples[next - 1].time <= time < @samples[next].time {
      @lead(time, distance) == lead(@samples[next - 1], @samples[next], time, distance)
    }
  }
}

// Once the runners have left a stretch, they're never in it again.
proof fn PaceLog.stays_out(self, far: Thousandths, left: Int) {
  require 0 <= left <= @end_point().time and not @stays_within(far, left)
  claim every time: Int {
    if time >= left { not @stays_within(far, time) }
  }

  prove @departure(far) is some(departed) and departed <= left
}
