// A slow, plain model of the rules in README.md and NOTES.md, which goes through a run one
// millisecond at a time. It shares no code with the program.
import ./sessions { Extent, Item, Leeway, Mark, Session, Speech, Step, nearest_limit }

const forever = 1 << 60

// The distance at each millisecond, rounded down and rounded up.
type Track { positions: List<(Int, Int)> }

fn Track.new(samples: [Mark]) -> Track {
  var positions: List<(Int, Int)> = [(0, 0)]
  for leg in 1..samples.size {
    from = samples[leg - 1]
    duration = samples[leg].time - from.time
    for elapsed in 1..=duration {
      scaled = from.distance * (duration - elapsed) + samples[leg].distance * elapsed
      positions.push((scaled / duration, (scaled + duration - 1) / duration))
    }
  }

  Track { positions }
}

fn Track.last_time(self) -> Int { @positions.size - 1 }
fn Track.position(self, time: Int) -> Int { @positions[min(time, @last_time())].0 }
fn Track.position_up(self, time: Int) -> Int { @positions[min(time, @last_time())].1 }

// Whether an extent is over by `time`, and if so, the distance that the next one counts from.
fn Track.completed(self, extent: Extent, since: Mark, time: Int) -> Int? {
  goal = extent.count + if extent.is_time { since.time } else { since.distance }
  if extent.is_time {
    if time >= goal { @position(time) } else { none }
  } else {
    if @position(time) >= goal { goal } else { none }
  }
}

data Call {
  speech: Speech,
  round: Text,
  reached: Int? = none,  // When the workout got to it, if it's a cue.
  due: Int,
  deadline: Int,
  closing: Text,
  is_reminder: Bool,
  cut_short_at: Int? = none,
}

fn Call.priority(self) -> Int {
  @speech.priority else if @is_reminder { 3 } else { 5 }
}

fn Call.close(edit self, time: Int, closing: Str) {
  if time < @deadline { (@deadline, @closing) = (time, closing) }
}

data Timer {
  delay: Extent,
  recurs: Bool,
  speech: Speech,
  since: Mark,
  counts_to: Limit? = none,
  fired: List<Mark> = [],
}

// A limit as it's written, with where its block began, or a moved step's new end.
type Limit = after(Extent, Mark) | at(Mark)

// A quiet stretch. Its times are `forever` if the runners never get there.
data Crossing { name: Text, entry: Mark, exit: Mark }

type Player {
  session: Session,
  track: Track,
  crossings: List<Crossing>,
  now: Int = 0,
  distance: Int = 0,         // Where the latest step ended.
  limits: List<Limit> = [],  // The limits of the open blocks.
  rounds: List<Int> = [0],   // The round of each open repeat.
  timers: List<Timer> = [],
  calls: List<Call> = [],
  lines: List<Text> = [],
  timings: List<Text> = [],
  cut_off_cues: List<Text> = [],  // Their lines, in order.
}

fn Player.mark(self) -> Mark { Mark { time: @now, distance: @distance } }

fn Player.round(self) -> Text { "{@rounds[@rounds.size - 1]}" }

// Whether a limit is reached by `time`, and if so, the distance that the next step counts from.
fn Player.reached(self, limit: Limit, time: Int) -> Int? {
  match limit {
    :after(extent, since) => @track.completed(extent, since, time)
    :at(end) => if time >= end.time { end.distance } else { none }
  }
}

fn Player.has_reached(self, limits: [Limit]) -> Bool {
  limits.any(limit => @reached(limit, @now) is not none)
}

fn Player.must_stop(self) -> Bool { @now == @track.last_time() or @has_reached(@limits) }

// A distance can come round more than once in a millisecond.
fn Player.fire_timers(edit self) {
  for edit timer in @timers {
    while timer.recurs or timer.fired.is_empty() {
      since = timer.fired.last() else timer.since
      distance = @track.completed(timer.delay, since, @now) else break
      timer.fired.push(Mark { time: @now, distance })
    }
  }
}

// Runs on to the first limit that's reached.
fn Player.wait(edit self) {
  while not @must_stop() {
    @fire_timers()
    @now += 1
  }

  reached = @limits.filter_map(limit => @reached(limit, @now))
  @distance = reached.min() else @track.position(@now)
}

fn Player.call(
  self,
  speech: Speech,
  due: Mark,
  is_reminder: Bool,
  is_countdown: Bool = false,
) -> Call {
  spare = if is_countdown { 3000 } else { 10_000 }
  window = speech.window else Extent { is_time: true, count: speech.full.length() + spare }
  var deadline = due.time
  while deadline < forever and @track.completed(window, due, deadline) is none {
    deadline = if window.is_time or deadline < @track.last_time() { deadline + 1 } else { forever }
  }

  Call {
    speech,
    round: @round(),
    due: due.time,
    deadline,
    closing: "its window closed",
    is_reminder,
  }
}

fn Player.cue(self, speech: Speech) -> Call {
  var due = @mark()
  for _ in 0..(speech.early else 0) {
    if due.time > 0 {
      due = Mark { time: due.time - 1, distance: @track.position(due.time - 1) }
    }
  }

  Call { ..@call(speech, due, false), reached: @now }
}

fn Player.cancel(edit self, timer: Timer) {
  turns = timer.fired
  if turns.is_empty() {
    story = "{timer.speech.full.quoted(@round())} hadn't come due when its block ended"
    @note(@now, "cancelled {story} {@session.line_of(timer.speech)}")
  }

  for at, due in turns {
    var call = @call(timer.speech, due, true, is_countdown: timer.counts_to is not none)
    if turns.get(at + 1) is some(turn) { call.close(turn.time, "its next turn came") }
    call.close(@now, "its block ended")
    if timer.counts_to is some(limit) and @has_reached(@limits) and not @has_reached([limit]) {
      (call.cut_short_at, call.deadline) = (@now, call.due)
    }

    @calls.push(call)
  }
}

fn Player.cut_off(edit self, speech: Speech) {
  story = "{speech.full.quoted(@round())} wasn't reached before its block ended"
  @note(@now, "cancelled {story} {@session.line_of(speech)}")
  @cut_off_cues.push(@lines[@lines.size - 1])
}

fn Player.end_step(edit self, cues: [Int]) {
  for at in cues {
    if @calls[at].speech.window is none { @calls[at].close(@now, "its step ended") }
  }
}

// How far into a step that begins now a countdown is due, and what it counts to.
fn Player.countdown(self, left: Extent, limits: [Extent], new_end: Mark?) -> (Extent, Limit) {
  if new_end is some(end) {
    whole = if left.is_time { end.time - @now } else { end.distance - @distance }
    count = if end.time < forever and left.count < whole { whole - left.count } else { forever }
    return (Extent { ..left, count }, :at(end))
  }

  limit = nearest_limit(limits, left.is_time) else panic("a countdown has a limit")
  (Extent { ..left, count: limit - left.count }, :after(Extent { ..left, count: limit }, @mark()))
}

// These three return false if they were cut off from outside. `limits` and `new_end` are those of a
// `run` whose body this is.
fn Player.play(edit self, items: [Item], limits: [Extent] = [], new_end: Mark? = none) -> Bool {
  outer_timers = @timers.size
  var cues = List<Int>(), is_whole = true
  for at, item in items {
    if @must_stop() and items[at..].any(later => later.is_step()) { is_whole = false }

    if not is_whole {
      if item is :say(speech) and @has_reached(@limits) { @cut_off(speech) }
      continue
    }

    match item {
      :say(speech) => {
        cues.push(@calls.size)
        @calls.push(@cue(speech))
      }
      :remind(delay, recurs, speech) =>
        @timers.push(Timer { delay, recurs, speech, since: @mark() })
      :countdown(left, speech) => {
        (delay, counts_to) = @countdown(left, limits, new_end)
        @timers.push(Timer { delay, recurs: false, speech, since: @mark(), counts_to })
      }
      :run(step) => is_whole = @run(step)
      :repeat(rounds, step) => is_whole = @repeat(rounds, step)
    }

    if item.is_step() { @end_step(cues) }
  }

  if not limits.is_empty() { @wait() }
  @end_step(cues.filter(at => @calls[at].reached != @now))
  for timer in @timers.split_off(outer_timers) { @cancel(timer) }
  is_whole
}

fn Player.planned_end(self, limits: [Extent]) -> Mark? {
  for time in @now..=@track.last_time() {
    reached = limits.filter_map(limit => @track.completed(limit, @mark(), time))
    if reached.min() is some(distance) { return Mark { time, distance } }
  }

  none
}

fn Mark.is_within(self, extent: Extent, end: Mark) -> Bool {
  (if extent.is_time { end.time - @time } else { end.distance - @distance }) < extent.count
}

fn Crossing.is_in_the_way(self, mark: Mark, clear: Extent) -> Bool {
  mark.time < @exit.time and mark.is_within(clear, @entry)
}

// Goes back a millisecond or a millimetre, unless that gets to the start of the step.
fn Player.step_back(self, mark: Mark, is_time: Bool) -> Mark? {
  if is_time {
    if mark.time - 1 <= @now { return none }
    return Mark { time: mark.time - 1, distance: @track.position(mark.time - 1) }
  }

  var back = Mark { ..mark, distance: mark.distance - 1 }
  if back.distance <= @distance { return none }
  while @track.position(back.time - 1) >= back.distance { back.time -= 1 }
  back
}

fn Player.trimmed(self, planned: Mark, clear: Extent) -> Mark? {
  var end = planned
  while @crossings.any(one => one.is_in_the_way(end, clear)) {
    end = try @step_back(end, clear.is_time)
  }

  end
}

fn Player.extended(self, planned: Mark, clear: Extent) -> Mark {
  in_the_way = @crossings.filter(one => one.is_in_the_way(planned, clear))
  furthest = in_the_way.max_by(one => one.exit.distance) else return planned
  @extended(furthest.exit, clear)
}

data Detour { planned: Mark, end: Mark, stretch: Text, tag: Text }

// Where a step that begins now is moved to, if it is.
fn Player.detour(self, step: Step) -> Detour? {
  Leeway { trims, clear, tag } = try step.leeway
  planned = try @planned_end(step.limits)
  stretch = (try @crossings.first_where(one => one.is_in_the_way(planned, clear))).name
  var sooner = if trims { @trimmed(planned, clear) } else { none }
  if sooner is some(end) and end.time - @now < planned.time - end.time { sooner = none }
  Detour { planned, end: sooner else @extended(planned, clear), stretch, tag }
}

// A moved step has just ended. Without its option, it would have gone on to its planned end, or to
// the first of the limits that are still open.
fn Player.note_detour(edit self, detour: Detour, start: Int) {
  var unmoved = start
  while unmoved < detour.planned.time and @limits.all(limit => @reached(limit, unmoved) is none) {
    unmoved += 1
  }

  story =
    "Ends at {clock(@now)} instead of {clock(unmoved)}, for quiet stretch \"{detour.stretch}\""
  line = @session.line_with(detour.tag)
  if unmoved < @now { @note(unmoved, "extended {story} {line}") }
  if @now < unmoved { @note(@now, "trimmed {story} {line}") }
}

fn Player.run(edit self, step: Step) -> Bool {
  if step.title is some(title) { @note(@now, "begin {title}") }
  if step.limits.is_empty() { return @play(step.body) }

  outer_limits = @limits.size
  (start, detour) = (@now, @detour(step))
  if detour is some(moved) {
    @limits.push(:at(moved.end))
  } else {
    for limit in step.limits { @limits.push(:after(limit, @mark())) }
  }

  _ = @play(step.body.sorted_by(item => item is not :countdown(_, _)), step.limits, detour?.end)
  own_limits = @limits.split_off(outer_limits)
  if detour is some(moved) { @note_detour(moved, start) }
  @has_reached(own_limits)
}

fn Player.repeat(edit self, rounds: Int?, step: Step) -> Bool {
  outer_limits = @limits.size
  for limit in step.limits { @limits.push(:after(limit, @mark())) }
  total: Text = if rounds is some(count) { " of {count}" } else { "" }
  var done = 0
  while done != rounds and not @must_stop() {
    @rounds.push(done + 1)
    if step.title is some(title) { @note(@now, "begin {title}, round {done + 1}{total}") }
    if @play(step.body) { done += 1 }
    _ = @rounds.pop()
  }

  if done != rounds { @wait() }
  @has_reached(@limits.split_off(outer_limits)) or done == rounds
}

fn clock(time: Int) -> Text {
  "{time / 60_000}:{(time / 1000 % 60).zero_pad(2)}.{time % 1000 / 100}"
}

fn Player.note(edit self, time: Int, what: Str) {
  @lines.push("{clock(time)} {(@track.position(time) + 500) / 1000} m {what}")
}

fn Session.line_of(self, speech: Speech) -> Text { @line_with(speech.full.quoted(`{round}`)) }

fn Session.line_with(self, text: Str) -> Text {
  index = @workout().lines().find_where(line => line.contains(text))
  "(line {1 + (index else panic("every prompt and tag is in the workout"))})"
}

// Nothing may be said from `start` up to `end`.
data Obstacle { name: Text, start: Int, end: Int }

fn Obstacle.blocks(self, start: Int, length: Int) -> Bool {
  @start < start + length and start < @end
}

// Whether the runners are in a stretch at any instant between `time` and the next millisecond.
fn Track.is_inside(self, near: Int, far: Int, time: Int) -> Bool {
  (@position(time) >= near or @position_up(time + 1) > near)
    and (@position(time) < far or @position_up(time + 1) <= far)
}

fn Track.crossing(self, quiet: [(Int, Int)], at: Int) -> Crossing {
  (near, far) = quiet[at]
  var inside = List<Int>()
  for time in 0..=@last_time() {
    if @is_inside(near, far, time) { inside.push(time) }
  }

  start = inside.first() else forever
  end = if inside.last() == @last_time() { forever } else { start + inside.size }
  Crossing {
    name: "q{at}",
    entry: Mark { time: start, distance: near },
    exit: Mark { time: end, distance: far },
  }
}

// Lists the quiet stretches that begin before the workout ends, and returns all that are reached.
fn Player.quiet_stretches(edit self) -> List<Obstacle> {
  var obstacles = List<Obstacle>()
  for crossing in copy @crossings {
    (name, start, end) = (crossing.name, crossing.entry.time, crossing.exit.time)
    if start == forever { continue }
    obstacles.push(Obstacle { name: "quiet stretch \"{name}\"", start, end })
    until: Text = if end == forever { "the log ends" } else { clock(end) }
    if start < @now { @note(start, "quiet {name}, until {until}") }
  }

  obstacles
}

// Ahead of a cue's place in the workout, no wording may end before the full one would have.
fn Call.is_too_soon(self, start: Int, length: Int) -> Bool {
  @reached is some(reached) and start < reached and start + length < @due + @speech.full.length()
}

// Tries each start in turn. It blames one obstacle for as long as that's in the way.
fn find_room(call: Call, length: Int, obstacles: [Obstacle]) -> (Int?, List<Obstacle>) {
  var blamed = List<Obstacle>()
  for start in call.due..=call.deadline - length {
    if call.is_too_soon(start, length) { continue }
    if blamed.last() is some(latest) and latest.blocks(start, length) {
      if latest.end == forever { break }
      continue
    }

    blamed.push(obstacles.first_where(one => one.blocks(start, length)) else return (start, blamed))
  }

  (none, blamed)
}

fn blame(obstacles: [Obstacle]) -> Text {
  var names = obstacles.map(obstacle => obstacle.name)
  if names.size > 2 {
    names = [names[0], "{names.size - 2} more", names[names.size - 1]]
  }

  if names.is_empty() { "" } else { ", held up by {names.join(", then ")}" }
}

fn Call.timing(self, start: Int, length: Int) -> Text {
  tenths = (start - @due + 99) / 100
  delay: Text = if start == @due { "on time" } else { "{tenths / 10}.{tenths % 10} s late" }
  "until {clock(start + length)}, {delay}"
}

// Notes what becomes of a call, and returns the time that it takes from others if it's said.
fn Player.place(edit self, call: Call, obstacles: [Obstacle]) -> Obstacle? {
  speech = call.speech
  full = speech.full.quoted(call.round)
  (room, met_in_full) = find_room(call, speech.full.length(), obstacles)
  misfit: Text = if call.cut_short_at is some(end) {
    "{full} would be untrue, since its step is cut short at {clock(end)}"
  } else if call.deadline == forever {
    "{full} didn't fit before the log ended"
  } else {
    "{full} didn't fit before {call.closing} at {clock(call.deadline)}"
  }

  phrase = if room is none { speech.short else speech.full } else { speech.full }
  length = phrase.length()
  (found, met) = find_room(call, length, obstacles)
  blamed = if found is none or met_in_full.is_empty() { met } else { met_in_full }
  ending = "{blame(blamed)} {@session.line_of(speech)}"
  said: Text = if found is some(start) { "{start}..{start + length}" } else { "no time" }
  @timings.push("{full} has {call.due}..{call.deadline} and takes {said}")
  start = found else {
    is_cancelled = call.cut_short_at is not none or call.closing == "its block ended"
    verdict = if is_cancelled { "cancelled" } else { "dropped" }
    @note(call.due, "{verdict} {misfit}{ending}")
    return none
  }

  if room is none {
    @note(
      start,
      "shortened {phrase.quoted(call.round)} {call.timing(start, length)}: {misfit}{ending}",
    )
  } else {
    @note(start, "spoken {full} {call.timing(start, length)}{ending}")
  }

  gap = @session.gap else 1000
  Obstacle {
    name: "{full} at priority {call.priority()}",
    start: start - gap,
    end: start + length + gap,
  }
}

// What a call that's been placed at `taken` keeps from another. Two cues keep the order in which
// they're due. If they're due together, they keep the order in which they were reached, unless the
// second has the higher priority.
fn Player.kept_from(self, at: Int, placed: Int, taken: Obstacle) -> Obstacle {
  (first, second) = (@calls[min(at, placed)], @calls[max(at, placed)])
  if first.is_reminder or second.is_reminder { return taken }
  if first.due == second.due and second.priority() > first.priority() { return taken }
  if (@calls[placed].due, placed) < (@calls[at].due, at) {
    Obstacle { ..taken, start: -forever }
  } else {
    Obstacle { ..taken, end: forever }
  }
}

fn summary(lines: [Text]) -> Text {
  verdicts = ["spoken", "shortened", "dropped", "cancelled"]
  counts = verdicts.map(verdict => lines.count(line => line.contains(" m {verdict} ")))
  parts = List.filled_by(4, at => "{counts[at]} {verdicts[at]}")
  "{counts.sum().with_commas()} prompt{if counts.sum() == 1 { "" } else { "s" }}: {parts.join(", ")}."
}

// `lines` is the whole script, with single spaces. It only shows tenths of a second, so `timings`
// gives each prompt's milliseconds. Both are in alphabetical order. `cut_off_cues` has those cues'
// lines, in the script's order.
pub data Expected { lines: List<Text>, timings: List<Text>, cut_off_cues: List<Text> }

pub fn expected(session: Session) -> Expected {
  track = Track(session.samples)
  crossings = List.filled_by(session.quiet.size, at => track.crossing(session.quiet, at))
  var player = Player { session, track, crossings }, said = List<(Int, Obstacle)>()
  is_whole = player.play(session.items)
  ending = if is_whole { "The workout is complete" } else { "The log ends before the workout does" }
  player.note(player.now, "end {ending}")
  quiet = player.quiet_stretches()
  calls = player.calls
  queue = List
    .filled_by(calls.size, at => at)
    .sorted_by(at => (-calls[at].priority(), calls[at].is_reminder, calls[at].due))
  for at in queue {
    prompts = said.map(((placed, taken)) => player.kept_from(at, placed, taken))
    said.push((at, player.place(calls[at], quiet + prompts) else continue))
    said.sort_by(((_, taken)) => taken.start)
  }

  Expected {
    lines: (player.lines + ["", summary(player.lines)]).sorted(),
    timings: player.timings.sorted(),
    cut_off_cues: player.cut_off_cues,
  }
}
