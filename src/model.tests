// A slow, plain model of the rules in README.md, which goes through a run one second at a time. It
// shares no code with the program. In each second the runners stand or cover one stride of 5 m, so
// everything happens on a whole second.
import random

data Extent { is_time: Bool, count: Int }  // Seconds or strides.
data Speech { name: Int, length: Int, short: Int?, priority: Int, window: Extent? }

type Item =
  | say(Speech)
  | remind(Extent, Bool, Speech)
  | run(List<Extent>, List<Item>)
  | repeat(Int, List<Extent>, List<Item>)

// `strides` has the position at each second.
pub type Session { items: List<Item>, gap: Int, quiet: List<(Int, Int)>, strides: List<Int> }

fn draw_extent(edit rng: random.Rng, most: Int) -> Extent {
  Extent { is_time: rng.below(2) == 0, count: 1 + rng.below(most) }
}

fn draw_speech(edit rng: random.Rng) -> Speech {
  length = 1 + rng.below(4)
  window = Extent { is_time: rng.below(2) == 0, count: length + rng.below(8) }
  Speech {
    name: rng.below(1000),
    length,
    short: if length > 1 and rng.below(2) == 0 { 1 } else { none },
    priority: rng.below(3),
    window: if rng.below(3) > 0 { window } else { none },
  }
}

fn draw_step(edit rng: random.Rng, depth: Int) -> Item {
  limits = List.filled_by(rng.below(3), _ => draw_extent(edit rng, 10 + 15 * depth))
  if depth == 0 { return :run(limits + [draw_extent(edit rng, 15)], []) }
  body = draw_items(edit rng, depth - 1)
  if rng.below(2) == 0 { :run(limits, body) } else { :repeat(1 + rng.below(4), limits, body) }
}

fn draw_items(edit rng: random.Rng, depth: Int) -> List<Item> {
  var items: List<Item> = [draw_step(edit rng, depth)]
  for _ in 0..rng.below(5) {
    item: Item = match rng.below(5) {
      0 | 1 => :say(draw_speech(edit rng))
      2 | 3 => :remind(draw_extent(edit rng, 14), rng.below(3) > 0, draw_speech(edit rng))
      else => draw_step(edit rng, rng.below(depth + 1))
    }

    items.insert(rng.below(items.size + 1), item)
  }

  items
}

pub fn Session.new(seed: u32) -> Session {
  var rng = random.new(seed), strides: List<Int> = [0]
  for second in 0..10 + rng.below(110) { strides.push(strides[second] + min(rng.below(4), 1)) }
  quiet = List.filled_by(rng.below(4), _ => {
    near = rng.below(40)
    (near, near + 1 + rng.below(6))
  })

  Session { items: draw_items(edit rng, 3), gap: rng.below(3), quiet, strides }
}

fn Extent.source(self) -> Text {
  if @is_time { "{@count}s" } else { "{@count * 5}m" }
}

fn Speech.source(self) -> Text {
  var text: Text = "say \"p{@name}\" takes {@length}s priority {@priority}"
  if @short is some(length) { text.add(" short \"s{@name}\" takes {length}s") }
  if @window is some(window) { text.add(" within {window.source()}") }
  text
}

fn source_of(items: [Item]) -> Text {
  lines: List<Text> = items.map(item => match item {
    :say(speech) => speech.source()
    :remind(delay, recurs, speech) =>
      "{if recurs { "every" } else { "after" }} {delay.source()} {speech.source()}"
    :run(limits, body) => block_source("run", limits.map(limit => limit.source()), body)
    :repeat(rounds, limits, body) =>
      block_source("repeat", limits.map(limit => limit.source()) + ["{rounds} rounds"], body)
  })

  lines.join("\n")
}

fn block_source(keyword: Str, limits: [Text], body: [Item]) -> Text {
  "{keyword} {if limits.is_empty() { "" } else { "for" }} {limits.join(" or ")} \{\n{source_of(body)}\n}"
}

pub fn Session.workout(self) -> Text {
  quiet = @quiet.map(((near, far)) => "quiet \"q\" from {near * 5}m to {far * 5}m\n")
  "gap {@gap}s\n{quiet.join("")}{source_of(@items)}\n"
}

pub fn Session.log(self) -> Text {
  List.filled_by(@strides.size, second => "{second},{@strides[second] * 5}\n").join("")
}

fn Session.position(self, second: Int) -> Int { @strides[min(second, @strides.size - 1)] }

fn Session.has_elapsed(self, extent: Extent, since: Int, now: Int) -> Bool {
  extent.count <= if extent.is_time { now - since } else { @position(now) - @position(since) }
}

const horizon = 2000  // Long enough to say everything that's waiting when the log ends.

data Call { speech: Speech, due: Int, deadline: Int, is_reminder: Bool, is_cancelled: Bool = false }
data Timer { delay: Extent, recurs: Bool, speech: Speech, since: Int, fired: List<Int> = [] }

type Player {
  session: Session,
  now: Int = 0,
  limits: List<(Extent, Int)> = [],  // The limits of the open blocks, with when each began.
  timers: List<Timer> = [],
  calls: List<Call> = [],
  lines: List<Text> = [],
}

fn Player.has_reached(self, limits: [(Extent, Int)]) -> Bool {
  limits.any(((limit, since)) => @session.has_elapsed(limit, since, @now))
}

fn Player.must_stop(self) -> Bool { @now == @session.strides.size - 1 or @has_reached(@limits) }

fn Player.tick(edit self) {
  @now += 1
  for edit timer in @timers {
    is_live = timer.recurs or timer.fired.is_empty()
    if is_live and @session.has_elapsed(timer.delay, timer.fired.last() else timer.since, @now) {
      timer.fired.push(@now)
    }
  }
}

fn Player.call(self, speech: Speech, due: Int, is_reminder: Bool) -> Call {
  window = speech.window else Extent { is_time: true, count: speech.length + 10 }
  var deadline = due
  while deadline < horizon and not @session.has_elapsed(window, due, deadline) { deadline += 1 }
  Call { speech, due, deadline, is_reminder }
}

fn Player.cancel(edit self, timer: Timer) {
  turns = timer.fired.filter(due => due < @now)
  if turns.is_empty() { @note(@now, "cancelled \"p{timer.speech.name}\"") }
  for at, due in turns {
    var call = @call(timer.speech, due, true)
    call.deadline = min(call.deadline, turns.get(at + 1) else horizon)
    call.is_cancelled = @now < call.deadline
    call.deadline = min(call.deadline, @now)
    @calls.push(call)
  }
}

fn Player.end_step(edit self, cues: [Int]) {
  for at in cues {
    edit call = @calls[at]
    if call.speech.window is none and call.due < @now { call.deadline = min(call.deadline, @now) }
  }
}

// These two return false if they were cut off from outside.
fn Player.play(edit self, items: [Item], waits: Bool) -> Bool {
  outer_timers = @timers.size
  var cues = List<Int>(), is_whole = true
  for at, item in items {
    if @must_stop() and items[at..].any(later => later is :run(_, _) | :repeat(_, _, _)) {
      is_whole = false
    }

    if not is_whole { break }
    match item {
      :say(speech) => {
        cues.push(@calls.size)
        @calls.push(@call(speech, @now, false))
      }
      :remind(delay, recurs, speech) => @timers.push(Timer { delay, recurs, speech, since: @now })
      :run(limits, body) => is_whole = @block(1, limits, body, waits: not limits.is_empty())
      :repeat(rounds, limits, body) => is_whole = @block(rounds, limits, body, waits: false)
    }

    @end_step(cues)
  }

  while waits and not @must_stop() { @tick() }
  @end_step(cues)
  for timer in @timers.split_off(outer_timers) { @cancel(timer) }
  is_whole
}

fn Player.block(edit self, rounds: Int, limits: [Extent], body: [Item], waits: Bool) -> Bool {
  outer_limits = @limits.size
  for limit in limits { @limits.push((limit, @now)) }
  var done = 0
  while done < rounds and not @must_stop() and @play(body, waits) { done += 1 }
  own_limits = @limits.split_off(outer_limits)
  @has_reached(own_limits) or (done == rounds and not waits)
}

fn Player.note(edit self, second: Int, what: Str) {
  @lines.push(
    "{second / 60}:{(second % 60).zero_pad(2)}.0 {@session.position(second) * 5} m {what}"
  )
}

fn Session.find_room(self, call: Call, length: Int, speaking: Set<Int>) -> Int? {
  for start in call.due..=call.deadline - length {
    var is_free = true
    for second in start - @gap..start + length + @gap {
      if speaking.has(second) { is_free = false }
    }

    for second in start..start + length {
      if @quiet.any(((near, far)) => near <= @position(second) and @position(second + 1) <= far) {
        is_free = false
      }
    }

    if is_free { return start }
  }

  none
}

// The time, the distance, the verdict and the words of each prompt, and the end of the workout.
pub fn Session.expected(self) -> List<Text> {
  var player = Player { session: self }, speaking = Set<Int>()
  is_whole = player.play(@items, waits: false)
  player.note(player.now, if is_whole { "end The workout" } else { "end The log" })
  for call in player.calls.sorted_by(call => (-call.speech.priority, call.is_reminder, call.due)) {
    name = call.speech.name
    if @find_room(call, call.speech.length, speaking) is some(start) {
      for second in start..start + call.speech.length { speaking.add(second) }
      player.note(start, "spoken \"p{name}\"")
    } else if call.speech.short is some(length)
        and @find_room(call, length, speaking) is some(start) {
      for second in start..start + length { speaking.add(second) }
      player.note(start, "shortened \"s{name}\"")
    } else {
      player.note(call.due, "{if call.is_cancelled { "cancelled" } else { "dropped" }} \"p{name}\"")
    }
  }

  player.lines.sorted()
}
