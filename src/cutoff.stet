import ./pace_log { PaceLog, Point }

// Where a block has to end. That's at a limit, its own or one around it, or else where the log
// does.
pub data Cutoff { point: Point, is_limit: Bool }

// A limit is one that the log gets to, and anything else is just where the log ends.
pub spec fn Cutoff.is_within(self, log: PaceLog) -> Bool {
  if @is_limit { @point.time <= log.end_point().time } else { @point == log.end_point() }
}
