// The quiet stretches, together with the log that says when the runners get to them.
import ./pace_log { PaceLog }
import ./workout { QuietStretch }

pub data Route { log: read PaceLog, quiet: [QuietStretch] }
