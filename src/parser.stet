// Reads the workout language, which README.md describes.
import scan
import ./amounts { Amount, Measure, Thousandths, Unit, number_bytes }
import ./mistake { Mistake }
import ./times { Length }
import ./workout {
  Block, Clearance, Countdown, Kind, Prompt, QuietStretch, Remedy, Reminder, Rounds, Statement,
  Trigger, Wording, Workout, round_marker,
}

const letters = ascii_set_where(c => c is 'a'..='z' | 'A'..='Z')
const text_ends = ascii_set("\"\r\n")

type Parser { input: scan.Scanner, lines: scan.LineIndex, is_in_repeat: Bool = false }

pub fn parse(source: Str) -> Workout {
  text = source.trim_prefix("\u{feff}")
  var parser = Parser {
    input: scan.new(text, scan.Comments { line: "#" }),
    lines: scan.LineIndex.new(text),
  }

  parser.workout() catch TooDeep {} { fail parser.mistake("the blocks are nested too deeply") }
}

fn Parser.workout(edit self) -> Workout {
  var gap: Thousandths? = none, quiet = List<QuietStretch>(), body = List<Statement>()
  while @input.skip_to_token() is not none {
    if @eat("gap") {
      if gap is not none { fail @mistake("the gap is set twice") }
      gap = @measured(:time).value
    } else if @eat("quiet") {
      quiet.push(@quiet_stretch())
    } else {
      body.push(@statement())
    }
  }

  if not body.any(statement => statement.takes_time()) {
    fail Mistake { line: 1, message: "the workout has no `run` in it" }
  }

  Workout { gap: gap else workout.default_gap, quiet, body }
}

fn Parser.quiet_stretch(edit self) -> QuietStretch {
  name = @quoted()
  @require_word("from")
  near = @measured(:distance).value
  @require_word("to")
  far = @measured(:distance).value
  if far <= near { fail @mistake("a quiet stretch has to end after it begins") }
  QuietStretch { name, near, far }
}

fn Parser.statement(edit self) -> Statement {
  max_depth 200  // Far deeper than any workout, and well within the stack.

  if @eat("say") { return :cue(@prompt(is_reminder: false)) }
  if @eat("every") { return :reminder(@reminder(:recurring(@positive_amount()))) }
  if @eat("after") { return :reminder(@reminder(:once(@positive_amount()))) }
  if @eat("run") { return :block(@block(:run)) }
  if @eat("repeat") { return :block(@block(:repeat(none))) }
  if @eat("gap") or @eat("quiet") { fail @mistake("`gap` and `quiet` go outside all blocks") }
  if @eat("with") {
    fail @mistake("`with` goes directly inside a `run` that has a limit")
  }

  if @eat("takes") {
    fail @mistake("`takes` goes straight after the words that it times")
  }

  if @eat_remedy() is some(remedy) { fail @misplaced(remedy) }

  fail @expected("`say`, `run`, `repeat`, `every`, `after` or `with`")
}

fn Parser.block(edit self, kind: Kind) -> Block {
  line = @line()
  name = if @input.skip_to_token() == '"' { some(@quoted()) } else { none }
  var block = Block { kind, name, limits: [], body: [] }
  if @eat("for") {
    @add_limit(edit block)
    while @eat("or") { @add_limit(edit block) }
  }

  if @eat_remedy() is some(remedy) {
    if kind is not :run or block.limits.is_empty() { fail @misplaced(remedy) }
    block.clearance = @clearance(remedy, line)
  }

  if @input.eat_token("\{") {
    was_in_repeat = @is_in_repeat
    @is_in_repeat = was_in_repeat or kind is :repeat(_)
    var countdowns = List<Statement>()
    while not @input.eat_token("}") {
      if @input.is_at_end() {
        fail Mistake { line, message: "this block has no closing `}`" }
      }

      if kind is :run and @eat("with") {
        countdowns.push(:reminder(@countdown(block.limits)))
      } else {
        block.body.push(@statement())
      }
    }

    // A reminder starts where it stands, but a countdown is about its whole run. At the top, it
    // counts from the run's start, and a step that's cut off can't keep it from being started.
    block.body = countdowns + block.body
    @is_in_repeat = was_in_repeat
  }

  if block_flaw(block) is some(message) { fail Mistake { line, message } }
  block
}

// Every block has to take some time and have an end, or a repeat could go round forever.
fn block_flaw(block: Block) -> Text? {
  has_step = block.body.any(statement => statement.takes_time())
  match block.kind {
    :run if block.limits.is_empty() and not has_step =>
      "a `run` needs a limit, such as `for 400m`, or a `run` inside it"
    :repeat(none) if block.limits.is_empty() =>
      "a `repeat` needs a limit, such as `for 6 rounds` or `for 20min`"
    :repeat(_) if not has_step => "a `repeat` needs a `run` inside it"
    else => none
  }
}

fn Parser.add_limit(edit self, edit block: Block) {
  var ahead = copy @input
  _ = ahead.eat_word(number_bytes)
  if ahead.eat_word(letters) is not "round" | "rounds" {
    block.limits.push(@positive_amount())
    return
  }

  if block.kind is :run { fail @mistake("only a `repeat` has rounds") }
  if block.kind is :repeat(some(_)) { fail @mistake("the rounds are given twice") }
  rounds = Rounds.of(@whole_number()) else fail @mistake("a `repeat` needs at least 1 round")
  _ = @input.eat_word(letters)
  block.kind = :repeat(rounds)
}

fn Parser.eat_remedy(edit self) -> Remedy? {
  if @eat("extend") { :extend } else if @eat("trim") { :trim } else { none }
}

fn Parser.clearance(edit self, remedy: Remedy, line: Int) -> Clearance {
  margin = @margin() catch mistake { fail after_option(remedy.name, mistake) }
  if @eat("or") { fail @misplaced(remedy) }
  if @eat_remedy() is not none {
    fail @mistake("a `run` may have only one `extend` or `trim`")
  }

  Clearance { remedy, margin, line }
}

fn Parser.margin(edit self) -> Amount {
  @require_word("for")
  margin = @positive_amount()
  @require_word("clear")
  margin
}

fn Parser.misplaced(self, remedy: Remedy) -> Mistake {
  @mistake("`{remedy.name}` goes straight after the last limit of a `run`")
}

fn Parser.reminder(edit self, trigger: Trigger) -> Reminder {
  @require_word("say")
  Reminder { trigger, prompt: @prompt(is_reminder: true) }
}

// It counts down to the nearest of its run's limits that has the same measure.
fn Parser.countdown(edit self, limits: [Amount]) -> Reminder {
  left = @positive_amount()
  @require_word("left")
  measure = left.measure
  limit = limits.filter(one => one.measure == measure).min_by(one => one.value)
    else fail @mistake("this `run` has no {measure.name} limit to count down to")

  if left.value >= limit.value {
    fail @mistake("what's left has to be less than the whole `run`")
  }

  @reminder(:countdown(Countdown { left, limit }))
}

fn Parser.prompt(edit self, is_reminder: Bool) -> Prompt {
  line = @line()
  text = @spoken_text()
  Options { length, short, priority, window, early } = @options(is_reminder)
  default_priority = if is_reminder { workout.reminder_priority } else { workout.cue_priority }
  prompt = Prompt {
    line,
    full: wording(text, length),
    short,
    priority: priority else default_priority,
    window,
    early: early?.value else 0,
  }

  if prompt_flaw(prompt) is some(message) { fail Mistake { line, message } }
  prompt
}

// The options of a `say`, as they're written.
data Options {
  length: Length? = none,
  short: Wording? = none,
  priority: Int? = none,
  window: Amount? = none,
  early: Amount? = none,
}

fn Parser.options(edit self, is_reminder: Bool) -> Options {
  var given = Options {}
  loop {
    if given.short is none and @eat_option("takes", given.length is not none) {
      given.length = @length()
    } else if @eat_option("short", given.short is not none) {
      given.short = wording(@spoken_text(), if @eat("takes") { @length() } else { none })
    } else if @eat_option("priority", given.priority is not none) {
      given.priority = @whole_number()
    } else if @eat_option("within", given.window is not none) {
      given.window = @positive_amount()
    } else if @eat_option("early", given.early is not none) {
      if is_reminder {
        fail @mistake("only a cue can be `early`, and this is a reminder")
      }

      given.early = @positive(@measured(:time)) catch e { fail after_option("early", e) }
    } else {
      return given
    }
  }
}

fn prompt_flaw(prompt: Prompt) -> Text? {
  if prompt.short is some(short) and short.length >= prompt.full.length {
    return "the short form has to take less time than the full one"
  }

  shortest = prompt.short?.length else prompt.full.length
  if prompt.window is some(window) and window.measure == :time and window.value < shortest {
    return "this prompt takes longer to say than its window lasts"
  }

  none
}

fn wording(text: Str, length: Length?) -> Wording {
  Wording { text, length: length else workout.estimated_length(text) }
}

fn Parser.length(edit self) -> Length {
  Length.of(@measured(:time).value) else fail @mistake("a prompt has to take some time")
}

fn Parser.spoken_text(edit self) -> Text {
  text = @quoted()
  if text.replace(round_marker, "").has('{') {
    fail @mistake("the only thing that can go in braces is {round_marker}")
  }

  if text.contains(round_marker) and not @is_in_repeat {
    fail @mistake("{round_marker} only makes sense inside a `repeat`")
  }

  text
}

fn Parser.quoted(edit self) -> Text {
  if not @input.eat_token("\"") { fail @expected("words in double quotes") }
  text = @input.eat_until_one_of(text_ends)
  if not @input.eat("\"") { fail @mistake("the closing quote is missing") }
  if text.is_blank() { fail @mistake("there's nothing between the quotes") }
  if text.char_list().any(c => c.is_unsafe_to_print()) {
    fail @mistake("there's a control character between the quotes")
  }

  text
}

fn Parser.whole_number(edit self) -> Int {
  digits = @input.eat_word(number_bytes)
  if digits.is_empty() { fail @expected("a whole number") }
  digits.to_int() else fail @mistake("`{digits}` isn't a whole number, or is too large")
}

fn Parser.amount(edit self) -> Amount {
  number = @input.eat_word(number_bytes)
  if number.is_empty() { fail @expected("a time or a distance, such as 90s or 400m") }

  // A unit may follow a space, but any other word there belongs to what comes next.
  var written: Text = "{number}{@input.eat_while(letters)}"
  if written == number and Unit.from_name(@next_word()) is not none {
    written.add(@input.eat_word(letters))
  }

  amounts.parse(written) catch problem { fail @mistake("`{written}` {problem.message}") }
}

fn Parser.positive_amount(edit self) -> Amount { @positive(@amount()) }

// Checks an amount that has just been read.
fn Parser.positive(self, amount: Amount) -> Amount {
  if amount.value == 0 {
    fail @mistake("this {amount.measure.name} has to be more than 0")
  }

  amount
}

fn Parser.measured(edit self, measure: Measure) -> Amount {
  amount = @amount()
  if amount.measure != measure {
    fail @mistake("expected a {measure.name}, but found a {amount.measure.name}")
  }

  amount
}

fn Parser.next_word(self) -> Text {
  var ahead = copy @input
  ahead.eat_word(letters)
}

fn Parser.eat(edit self, keyword: Str) -> Bool { @input.eat_keyword(keyword, letters) }

fn Parser.eat_option(edit self, keyword: Str, is_given: Bool) -> Bool {
  if not @eat(keyword) { return false }
  if is_given { fail @mistake("`{keyword}` is given twice") }
  true
}

fn Parser.require_word(edit self, keyword: Str) {
  if not @eat(keyword) { fail @expected("`{keyword}`") }
}

fn Parser.line(self) -> Int { @lines.line_at(@input.offset()) }

fn Parser.mistake(self, message: Str) -> Mistake { Mistake { line: @line(), message } }

fn after_option(keyword: Str, mistake: Mistake) -> Mistake {
  Mistake { ..mistake, message: "after `{keyword}`, {mistake.message}" }
}

fn Parser.expected(edit self, wanted: Str) -> Mistake {
  _ = @input.skip_to_token()
  found = @input.rest.words().first() else return @mistake("expected {wanted}, but the file ends")
  @mistake("expected {wanted}, but found `{found}`")
}
