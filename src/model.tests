// A slow, plain model of the rules in README.md, which goes through a run one second at a time. It
// shares no code with the program. In each second the runners stand or cover one stride of 5 m, so
// everything happens on a whole second.
import random

data Extent { is_time: Bool, count: Int }  // Seconds or strides.
data Speech { name: Int, length: Int, short: Int?, priority: Int, window: Extent? }

type Item =
  | say(Speech)
  | remind(Extent, Bool, Speech)
  | run(List<Extent>, List<Item>)
  | repeat(Int, List<Extent>, List<Item>)

// `strides` has the position at each second.
pub type Session { items: List<Item>, gap: Int, quiet: List<(Int, Int)>, strides: List<Int> }

type Dice { rng: random.Rng, names: Int = 0 }

fn Dice.below(edit self, limit: Int) -> Int { @rng.below(limit) }

fn Dice.extent(edit self, most: Int) -> Extent {
  Extent { is_time: @below(2) == 0, count: 1 + @below(most) }
}

fn Dice.speech(edit self) -> Speech {
  @names += 1
  length = 1 + @below(4)
  window = Extent { is_time: @below(2) == 0, count: length + @below(8) }
  Speech {
    name: @names,
    length,
    short: if length > 1 and @below(2) == 0 { 1 } else { none },
    priority: @below(3),
    window: if @below(3) > 0 { window } else { none },
  }
}

fn Dice.step(edit self, depth: Int) -> Item {
  limits = List.filled_by(@below(3), _ => @extent(10 + 15 * depth))
  if depth == 0 { return :run(limits + [@extent(15)], []) }
  body = @items(depth - 1)
  if @below(2) == 0 { :run(limits, body) } else { :repeat(1 + @below(4), limits, body) }
}

fn Dice.items(edit self, depth: Int) -> List<Item> {
  var items: List<Item> = [@step(depth)]
  for _ in 0..@below(5) {
    item: Item = match @below(5) {
      0 | 1 => :say(@speech())
      2 | 3 => :remind(@extent(14), @below(3) > 0, @speech())
      else => @step(@below(depth + 1))
    }

    items.insert(@below(items.size + 1), item)
  }

  items
}

pub fn Session.new(seed: u32) -> Session {
  var dice = Dice { rng: random.new(seed) }, strides: List<Int> = [0]
  for second in 0..10 + dice.below(110) { strides.push(strides[second] + min(dice.below(4), 1)) }
  quiet = List.filled_by(dice.below(4), _ => {
    near = dice.below(40)
    (near, near + 1 + dice.below(6))
  })

  Session { items: dice.items(3), gap: dice.below(3), quiet, strides }
}

fn Extent.source(self) -> Text {
  if @is_time { "{@count}s" } else { "{@count * 5}m" }
}

fn Speech.source(self) -> Text {
  var text: Text = "say \"p{@name}\" takes {@length}s priority {@priority}"
  if @short is some(length) { text.add(" short \"s{@name}\" takes {length}s") }
  if @window is some(window) { text.add(" within {window.source()}") }
  text
}

fn source_of(items: [Item]) -> Text {
  lines: List<Text> = items.map(item => match item {
    :say(speech) => speech.source()
    :remind(delay, recurs, speech) =>
      "{if recurs { "every" } else { "after" }} {delay.source()} {speech.source()}"
    :run(limits, body) => block_source("run", limits.map(limit => limit.source()), body)
    :repeat(rounds, limits, body) =>
      block_source("repeat", limits.map(limit => limit.source()) + ["{rounds} rounds"], body)
  })

  lines.join("\n")
}

fn block_source(keyword: Str, limits: [Text], body: [Item]) -> Text {
  "{keyword} {if limits.is_empty() { "" } else { "for" }} {limits.join(" or ")} \{\n{source_of(body)}\n}"
}

pub fn Session.workout(self) -> Text {
  quiet = List.filled_by(@quiet.size, at => {
    (near, far) = @quiet[at]
    "quiet \"q{at}\" from {near * 5}m to {far * 5}m\n"
  })

  "gap {@gap}s\n{quiet.join("")}{source_of(@items)}\n"
}

pub fn Session.log(self) -> Text {
  List.filled_by(@strides.size, second => "{second},{@strides[second] * 5}\n").join("")
}

fn Session.position(self, second: Int) -> Int { @strides[min(second, @strides.size - 1)] }

fn Session.has_elapsed(self, extent: Extent, since: Int, now: Int) -> Bool {
  extent.count <= if extent.is_time { now - since } else { @position(now) - @position(since) }
}

const horizon = 2000  // Long enough to say everything that's waiting when the log ends.

data Call { speech: Speech, due: Int, deadline: Int, closing: Text, is_reminder: Bool }

fn Call.close(edit self, time: Int, closing: Str) {
  if time < @deadline { (@deadline, @closing) = (time, closing) }
}

data Timer { delay: Extent, recurs: Bool, speech: Speech, since: Int, fired: List<Int> = [] }

type Player {
  session: Session,
  now: Int = 0,
  limits: List<(Extent, Int)> = [],  // The limits of the open blocks, with when each began.
  timers: List<Timer> = [],
  calls: List<Call> = [],
  lines: List<Text> = [],
}

fn Player.has_reached(self, limits: [(Extent, Int)]) -> Bool {
  limits.any(((limit, since)) => @session.has_elapsed(limit, since, @now))
}

fn Player.must_stop(self) -> Bool { @now == @session.strides.size - 1 or @has_reached(@limits) }

fn Player.tick(edit self) {
  @now += 1
  for edit timer in @timers {
    is_live = timer.recurs or timer.fired.is_empty()
    if is_live and @session.has_elapsed(timer.delay, timer.fired.last() else timer.since, @now) {
      timer.fired.push(@now)
    }
  }
}

fn Player.call(self, speech: Speech, due: Int, is_reminder: Bool) -> Call {
  window = speech.window else Extent { is_time: true, count: speech.length + 10 }
  var deadline = due
  while deadline < horizon and not @session.has_elapsed(window, due, deadline) { deadline += 1 }
  Call { speech, due, deadline, closing: "its window closed", is_reminder }
}

fn Player.cancel(edit self, timer: Timer) {
  turns = timer.fired.filter(due => due < @now)
  if turns.is_empty() {
    story = "\"p{timer.speech.name}\" hadn't come due when its block ended"
    @note(@now, "cancelled {story} {@session.line_of(timer.speech)}")
  }

  for at, due in turns {
    var call = @call(timer.speech, due, true)
    if turns.get(at + 1) is some(turn) { call.close(turn, "its next turn came") }
    call.close(@now, "its block ended")
    @calls.push(call)
  }
}

fn Player.end_step(edit self, cues: [Int]) {
  for at in cues {
    edit call = @calls[at]
    if call.speech.window is none and call.due < @now { call.close(@now, "its step ended") }
  }
}

// These two return false if they were cut off from outside.
fn Player.play(edit self, items: [Item], waits: Bool) -> Bool {
  outer_timers = @timers.size
  var cues = List<Int>(), is_whole = true
  for at, item in items {
    if @must_stop() and items[at..].any(later => later is :run(_, _) | :repeat(_, _, _)) {
      is_whole = false
    }

    if not is_whole { break }
    match item {
      :say(speech) => {
        cues.push(@calls.size)
        @calls.push(@call(speech, @now, false))
      }
      :remind(delay, recurs, speech) => @timers.push(Timer { delay, recurs, speech, since: @now })
      :run(limits, body) => is_whole = @block(1, limits, body, waits: not limits.is_empty())
      :repeat(rounds, limits, body) => is_whole = @block(rounds, limits, body, waits: false)
    }

    @end_step(cues)
  }

  while waits and not @must_stop() { @tick() }
  @end_step(cues)
  for timer in @timers.split_off(outer_timers) { @cancel(timer) }
  is_whole
}

fn Player.block(edit self, rounds: Int, limits: [Extent], body: [Item], waits: Bool) -> Bool {
  outer_limits = @limits.size
  for limit in limits { @limits.push((limit, @now)) }
  var done = 0
  while done < rounds and not @must_stop() and @play(body, waits) { done += 1 }
  own_limits = @limits.split_off(outer_limits)
  @has_reached(own_limits) or (done == rounds and not waits)
}

fn clock(second: Int) -> Text { "{second / 60}:{(second % 60).zero_pad(2)}.0" }

fn Player.note(edit self, second: Int, what: Str) {
  @lines.push("{clock(second)} {@session.position(second) * 5} m {what}")
}

fn Session.line_of(self, speech: Speech) -> Text {
  index = @workout().lines().find_where(line => line.contains("\"p{speech.name}\""))
  "(line {1 + (index else panic("every prompt is in the workout"))})"
}

// Nothing may be said from `start` up to `end`.
data Obstacle { name: Text, start: Int, end: Int }

fn Obstacle.blocks(self, start: Int, length: Int) -> Bool {
  @start < start + length and start < @end
}

// Lists the quiet stretches that begin before the workout ends, and returns all that are reached.
fn Player.quiet_stretches(edit self) -> List<Obstacle> {
  var obstacles = List<Obstacle>()
  for at, (near, far) in copy @session.quiet {
    var inside = List<Int>()
    for second in 0..horizon {
      if near <= @session.position(second) and @session.position(second + 1) <= far {
        inside.push(second)
      }
    }

    start = inside.first() else continue
    end = start + inside.size
    obstacles.push(Obstacle { name: "quiet stretch \"q{at}\"", start, end })
    until: Text = if end == horizon { "the log ends" } else { clock(end) }
    if start < @now { @note(start, "quiet q{at}, until {until}") }
  }

  obstacles
}

// Tries each start in turn. It blames one obstacle for as long as that's in the way.
fn find_room(call: Call, length: Int, obstacles: [Obstacle]) -> (Int?, List<Obstacle>) {
  var blamed = List<Obstacle>()
  for start in call.due..=call.deadline - length {
    if blamed.last() is some(latest) and latest.blocks(start, length) { continue }
    blamed.push(obstacles.first_where(one => one.blocks(start, length)) else return (start, blamed))
  }

  (none, blamed)
}

fn blame(obstacles: [Obstacle]) -> Text {
  var names = obstacles.map(obstacle => obstacle.name)
  if names.size > 2 {
    names = [names[0], "{names.size - 2} more", names[names.size - 1]]
  }

  if names.is_empty() { "" } else { ", held up by {names.join(", then ")}" }
}

fn Call.timing(self, start: Int, length: Int) -> Text {
  delay: Text = if start == @due { "on time" } else { "{start - @due}.0 s late" }
  "until {clock(start + length)}, {delay}"
}

// Notes what becomes of a call, and returns the time that it takes from others if it's said.
fn Player.place(edit self, call: Call, obstacles: [Obstacle]) -> Obstacle? {
  speech = call.speech
  full = "\"p{speech.name}\""
  (room, blamed) = find_room(call, speech.length, obstacles)
  ending = "{blame(blamed)} {@session.line_of(speech)}"
  misfit: Text = if call.deadline == horizon {
    "{full} didn't fit before the log ended"
  } else {
    "{full} didn't fit before {call.closing} at {clock(call.deadline)}"
  }

  length = if room is none { speech.short else speech.length } else { speech.length }
  start = (room else find_room(call, length, obstacles).0) else {
    verdict = if call.closing == "its block ended" { "cancelled" } else { "dropped" }
    @note(call.due, "{verdict} {misfit}{ending}")
    return none
  }

  if room is none {
    @note(start, "shortened \"s{speech.name}\" {call.timing(start, length)}: {misfit}{ending}")
  } else {
    @note(start, "spoken {full} {call.timing(start, length)}{ending}")
  }

  gap = @session.gap
  Obstacle {
    name: "{full} at priority {speech.priority}",
    start: start - gap,
    end: start + length + gap,
  }
}

fn summary(lines: [Text]) -> Text {
  verdicts = ["spoken", "shortened", "dropped", "cancelled"]
  counts = verdicts.map(verdict => lines.count(line => line.contains(" m {verdict} ")))
  parts = List.filled_by(4, at => "{counts[at]} {verdicts[at]}")
  "{counts.sum()} prompt{if counts.sum() == 1 { "" } else { "s" }}: {parts.join(", ")}."
}

// Every line of the script, with single spaces and in alphabetical order.
pub fn Session.expected(self) -> List<Text> {
  var player = Player { session: self }, said = List<Obstacle>()
  is_whole = player.play(@items, waits: false)
  ending = if is_whole { "The workout is complete" } else { "The log ends before the workout does" }
  player.note(player.now, "end {ending}")
  quiet = player.quiet_stretches()
  for call in player.calls.sorted_by(call => (-call.speech.priority, call.is_reminder, call.due)) {
    said.push(player.place(call, quiet + said) else continue)
    said.sort_by(obstacle => obstacle.start)
  }

  (player.lines + ["", summary(player.lines)]).sorted()
}
