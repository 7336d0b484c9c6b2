// Generates a workout and a pace log, as data for the model and as text for the program. It shares
// no code with the program.
import random

pub data Extent { is_time: Bool, count: Int }  // Milliseconds or millimetres.
pub data Phrase { words: List<Text>, takes: Int? }

pub data Speech {
  full: Phrase,
  short: Phrase?,
  priority: Int?,
  window: Extent?,
  early: Int? = none,
}

// `tag` is a comment that marks its line.
pub data Leeway { trims: Bool, clear: Extent, tag: Text }
pub data Step { title: Text?, limits: List<Extent>, body: List<Item>, leeway: Leeway? = none }

pub type Item =
  | say(Speech)
  | remind(Extent, Bool, Speech)
  | countdown(Extent, Speech)
  | run(Step)
  | repeat(Int?, Step)

pub fn Item.is_step(self) -> Bool { self is :run(_) | :repeat(_, _) }

pub fn Phrase.length(self) -> Int { @takes else (500 * (@words.size + 1)) }

pub fn Phrase.quoted(self, round: Str) -> Text {
  "\"{@words.map(word => if word == `{round}` { copy round } else { copy word }).join(" ")}\""
}

pub data Mark { time: Int, distance: Int }

pub data Session { items: List<Item>, gap: Int?, quiet: List<(Int, Int)>, samples: List<Mark> }

// Amounts are drawn as a number of beats or strides.
pub table Grain | beat: Int | stride: Int | is_ragged: Bool {
  whole         | 1000      | 5000        | false  // Things often happen at just the same time.
  ragged        | 700       | 2500        | true   // A real run, where nothing divides evenly.
  tiny          | 2         | 3           | true   // Rounding decides much of what happens.
}

type Dice {
  rng: random.Rng,
  grain: Grain,
  // It's apart, so that early cues change nothing else in a seed's session.
  early_rng: random.Rng?,
  names: Int = 0,
  open_repeats: Int = 0,
}

fn Dice.below(edit self, limit: Int) -> Int { @rng.below(limit) }

// `count` units, or on a ragged grain, up to one unit less.
fn Dice.about(edit self, count: Int, unit: Int) -> Int {
  count * unit - if @grain.is_ragged and count > 0 { @below(unit) } else { 0 }
}

fn Dice.time(edit self, beats: Int) -> Int { @about(beats, @grain.beat) }
fn Dice.distance(edit self, strides: Int) -> Int { @about(strides, @grain.stride) }

fn Dice.extent(edit self, least: Int, choices: Int) -> Extent {
  count = least + @below(choices)
  if @below(2) == 0 { return Extent { is_time: true, count: @time(count) } }
  Extent { is_time: false, count: @distance(count) }
}

// The default lengths and gap would crowd everything else out of a tiny session.
fn Dice.takes_default(edit self) -> Bool {
  @below(if @grain is :tiny { 30 } else { 3 }) == 0
}

fn Dice.phrase(edit self, most_beats: Int) -> Phrase {
  @names += 1
  var words: List<Text> = ["p{@names}"]
  for _ in 0..@below(most_beats) {
    words.push(if @open_repeats > 0 and @below(2) == 0 { `{round}` } else { "go" })
  }

  Phrase { words, takes: if @takes_default() { none } else { @time(1 + @below(most_beats)) } }
}

fn Dice.speech(edit self) -> Speech {
  full = @phrase(4)
  var short: Phrase? = @phrase(2), window = @extent(1, 11)
  if short?.length() is some(length) and (length >= full.length() or @below(4) == 0) {
    short = none
  }

  if window.is_time {
    window.count = max(window.count, short?.length() else full.length())
  }

  Speech {
    full,
    short,
    priority: if @below(2) == 0 { 2 + @below(5) } else { none },
    window: if @below(3) > 0 { window } else { none },
  }
}

// Most early cues are due in the step before theirs, and some are due several steps before.
fn Dice.cue(edit self) -> Item {
  var speech = @speech()
  if edit @early_rng is some(rng) and rng.below(2) == 0 {
    most = if rng.below(4) == 0 { 30 } else { 4 }
    time = 1 + rng.below(most * @grain.beat)
    speech.early = if @grain.is_ragged { time } else { time.round_up(@grain.beat) }
  }

  :say(speech)
}

pub fn nearest_limit(limits: [Extent], is_time: Bool) -> Int? {
  limits.filter(limit => limit.is_time == is_time).map(limit => limit.count).min()
}

fn Dice.add_countdown(edit self, edit run: Step) {
  left = @extent(1, 6)
  if nearest_limit(run.limits, left.is_time) is some(limit) and left.count < limit {
    run.body.insert(@below(run.body.size + 1), :countdown(left, @speech()))
  }
}

fn Dice.step(edit self, depth: Int) -> Item {
  @names += 1
  tag = "# s{@names}."
  var step = Step {
    title: if @below(3) == 0 { "b{@names}" } else { none },
    limits: List.filled_by(@below(3), _ => @extent(1, 10 + 15 * depth)),
    body: [],
  }

  if depth > 0 and @below(2) == 0 {
    @open_repeats += 1
    step.body = @items(depth - 1)
    @open_repeats -= 1
    is_counted = step.limits.is_empty() or @below(2) == 0
    return :repeat(if is_counted { 1 + @below(4) } else { none }, step)
  }

  if depth > 0 {
    step.body = @items(depth - 1)
  } else {
    step.limits.push(@extent(1, 15))
    step.body = List.filled_by(@below(2), _ => @cue())
  }

  if not step.limits.is_empty() and @below(2) == 0 {
    // Many a `trim` ends up extending its step, so there are more of them, and small amounts.
    most = 1 + @below(6)
    step.leeway = Leeway { trims: @below(3) > 0, clear: @extent(1, most), tag }
  }

  for _ in 0..@below(3) { @add_countdown(edit step) }
  :run(step)
}

fn Dice.items(edit self, depth: Int) -> List<Item> {
  var items: List<Item> = [@step(depth)]
  for _ in 0..@below(5) {
    item: Item = match @below(5) {
      0 | 1 => @cue()
      2 | 3 => :remind(@extent(1, 14), @below(3) > 0, @speech())
      else => @step(@below(depth + 1))
    }

    items.insert(@below(items.size + 1), item)
  }

  items
}

// The runners stand for a quarter of the legs. On a ragged grain, the pace changes at each one.
fn Dice.samples(edit self) -> List<Mark> {
  var samples: List<Mark> = [Mark { time: 0, distance: 0 }]
  for at in 0..5 + @below(55) {
    beats = 1 + @below(3)
    strides = if @grain.is_ragged { 1 + @below(4) } else { beats }
    samples.push(Mark {
      time: samples[at].time + @time(beats),
      distance: samples[at].distance + if @below(4) == 0 { 0 } else { @distance(strides) },
    })
  }

  samples
}

pub fn Session.new(seed: u32, grain: Grain, has_early_cues: Bool) -> Session {
  early_rng: random.Rng? = if has_early_cues { random.new(~seed) } else { none }
  var dice = Dice { rng: random.new(seed), grain, early_rng }
  samples = dice.samples()
  quiet = List.filled_by(dice.below(6), _ => {
    near = dice.distance(dice.below(40))
    (near, near + dice.distance(1 + dice.below(6)))
  })

  gap: Int? = if dice.takes_default() { none } else { dice.time(dice.below(3)) }
  Session { items: dice.items(3), gap, quiet, samples }
}

fn decimal(thousandths: Int) -> Text { "{thousandths / 1000}.{(thousandths % 1000).zero_pad(3)}" }

fn Extent.source(self) -> Text { "{decimal(@count)}{if @is_time { "s" } else { "m" }}" }

fn Phrase.source(self) -> Text {
  text = @quoted(`{round}`)
  if @takes is some(length) { "{text} takes {decimal(length)}s" } else { text }
}

fn Speech.source(self) -> Text {
  var text: Text = "say {@full.source()}"
  if @priority is some(priority) { text.add(" priority {priority}") }
  if @short is some(short) { text.add(" short {short.source()}") }
  if @window is some(window) { text.add(" within {window.source()}") }
  if @early is some(time) { text.add(" early {decimal(time)}s") }
  text
}

fn source_of(items: [Item]) -> Text {
  lines: List<Text> = items.map(item => match item {
    :say(speech) => speech.source()
    :remind(delay, recurs, speech) =>
      "{if recurs { "every" } else { "after" }} {delay.source()} {speech.source()}"
    :countdown(left, speech) => "with {left.source()} left {speech.source()}"
    :run(step) => step.source("run", none)
    :repeat(rounds, step) => step.source("repeat", rounds)
  })

  lines.join("\n")
}

fn Step.source(self, keyword: Str, rounds: Int?) -> Text {
  var text: Text = keyword, limits = @limits.map(limit => limit.source())
  if rounds is some(count) { limits.push("{count} rounds") }
  if @title is some(title) { text.add(" \"{title}\"") }
  if not limits.is_empty() { text.add(" for {limits.join(" or ")}") }
  if @leeway is some(leeway) {
    text.add(" {if leeway.trims { "trim" } else { "extend" }} for {leeway.clear.source()} clear")
  }

  "{text} \{{@leeway?.tag else ""}\n{source_of(@body)}\n}"
}

pub fn Session.workout(self) -> Text {
  quiet = List.filled_by(@quiet.size, at => {
    (near, far) = @quiet[at]
    "quiet \"q{at}\" from {decimal(near)}m to {decimal(far)}m\n"
  })

  gap: Text = if @gap is some(time) { "gap {decimal(time)}s" } else { "" }
  "{gap}\n{quiet.join("")}{source_of(@items)}\n"
}

pub fn Session.log(self) -> Text {
  @samples.map(sample => "{decimal(sample.time)},{decimal(sample.distance)}\n").join("")
}
