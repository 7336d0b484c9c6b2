// The quiet stretches, together with the log that says when the runners get to them. This is what
// moves the end of a step that has `extend` or `trim`.
import ./amounts { Amount }
import ./meaning
import ./pace_log { PaceLog, Point }
import ./workout { Clearance, QuietStretch }

pub data Route { log: read PaceLog, quiet: [QuietStretch] }

pub data Move {
  end: Point?,    // This is none if the log ends first.
  stretch: Text,  // The first-written one that's in the way at the planned end.
}

// Returns none if a step that begins at `start` can end as planned. If trimming would leave less
// than half of its time, it's extended instead.
pub fn Route.move(self, clearance: Clearance, start: Point, planned: Point) -> Move? {
  claim result == meaning.move_from(self, clearance, start, planned)

  if planned.time > @log.end().time { return none }
  margin = clearance.margin
  stretch = (try @obstacles(margin, planned).first()).name
  if clearance.remedy is :trim
      and @trim(margin, start, planned) is some(end)
      and 2 * (end.time - start.time) >= planned.time - start.time {
    return Move { end, stretch }
  }

  Move { end: @extend(margin, planned), stretch }
}

// The stretches that keep `point` from being clear, in the order written.
fn Route.obstacles(self, margin: Amount, point: Point) -> List<QuietStretch> {
  require point.time >= 0, margin.value > 0
  claim result == meaning.obstacles(self, margin, point)

  behind = @log.furthest_left(point.time)
  ahead = match margin.measure {
    :time => @log.furthest_entered(point.time + margin.value - 1)
    :distance => point.distance + margin.value - 1
  }

  @quiet.filter(stretch => behind < stretch.far and stretch.near <= ahead)
}

// Returns none if the log ends before a clear point.
fn Route.extend(self, margin: Amount, planned: Point) -> Point? {
  claim result == meaning.extended(self, margin, planned)

  var end = planned
  loop {
    invariant meaning.extended(self, margin, end) == meaning.extended(self, margin, planned)

    far = @obstacles(margin, end).map(stretch => stretch.far).max() else return end
    end = try @log.exit(far)
  }
}

// Returns none if there's no clear point after `start`.
fn Route.trim(self, margin: Amount, start: Point, planned: Point) -> Point? {
  claim result == meaning.trimmed(self, margin, start, planned)

  var end = planned
  loop {
    invariant meaning.trimmed(self, margin, start, end)
      == meaning.trimmed(self, margin, start, planned)

    near = @obstacles(margin, end).map(stretch => stretch.near).min() else return end
    edge = match margin.measure {
      :time => @log.entry(near)?.time else panic("a stretch that's in the way of a time is entered")
      :distance => near
    }

    end = try @log.retreat(edge, margin, start)
  }
}
