import ./tests/helpers { distance, mistake_in, time }

test "a prompt has a length, a priority and a window, or else their defaults" {
  parsed = parse("""
    say "Easy jog"  # a comment
    say "Go # hard" takes 2.5 s
      within 50m short "Go" takes 0:01 priority 9
    run for 1min
    """)

  easy = Wording { text: "Easy jog", length: 1500 }
  expect parsed.gap == 1000
  expect parsed.body[0]
    == :cue(Prompt { line: 1, full: easy, short: none, priority: 5, window: none })
  expect parsed.body[1] == :cue(Prompt {
    line: 2,
    full: Wording { text: "Go # hard", length: 2500 },
    short: Wording { text: "Go", length: 1000 },
    priority: 9,
    window: distance(50_000),
  })
}

test "blocks nest, and may have several limits" {
  inner = Block { kind: :run, name: none, limits: [time(90_000), distance(400_000)], body: [] }
  expect parse(`run "Main" { run for 1:30 or 400 m }`).body
    == [:block(Block { kind: :run, name: "Main", limits: [], body: [:block(inner)] })]
}

test "the gap and quiet stretches" {
  parsed = parse("\u{feff}gap 0s\r\nrun for 1km\r\nquiet \"Bridge\" from 0m to 0.2km\r\n")
  expect parsed.gap == 0
  expect parsed.quiet == [QuietStretch { name: "Bridge", near: 0, far: 200_000 }]
}

test "mistakes in the outline" {
  expect mistake_in(each("", `say "Hi"`), parse) == "1: the workout has no `run` in it"
  expect mistake_in("run for 1s\n\njog", parse).starts_with("3: expected `say`")
  expect mistake_in("\nrun for 1s \{\n\n", parse) == "2: this block has no closing `}`"
  expect mistake_in(each("run 400m", `run { say "Hi" }`), parse)
    .starts_with("1: a `run` needs a limit")
  expect mistake_in("run for 1s \{ gap 1s }", parse) == "1: `gap` and `quiet` go outside all blocks"
  expect mistake_in("gap 1s\ngap 2s", parse) == "2: the gap is set twice"
  expect mistake_in(`quiet "A" from 2m to 2m`, parse)
    == "1: a quiet stretch has to end after it begins"
  expect mistake_in(`quiet "A" from 2m`, parse) == "1: expected `to`, but the file ends"
  expect mistake_in("run \{".repeat(5000), parse) == "1: the blocks are nested too deeply"
}

test "mistakes in amounts" {
  expect mistake_in("run for 400\nrun", parse).starts_with("1: `400` needs one of the units")
  expect mistake_in("run for 0km", parse) == "1: this distance has to be more than 0"
  expect mistake_in("run for -5s", parse).ends_with("but found `-5s`")
  expect mistake_in("gap 2m", parse) == "1: expected a time, but found a distance"
}

test "mistakes in prompts" {
  expect mistake_in("say \"Hi\nrun", parse) == "1: the closing quote is missing"
  expect mistake_in(`say " "`, parse) == "1: there's nothing between the quotes"
  expect mistake_in("say \"a\u{1b}[2J\"", parse)
    == "1: there's a control character between the quotes"
  expect mistake_in(`say "Hi" takes 0s`, parse) == "1: a prompt has to take some time"
  expect mistake_in(`say "Hi" priority 1 priority 2`, parse) == "1: `priority` is given twice"
  expect mistake_in(`say "Hi" priority 1.5`, parse)
    == "1: `1.5` isn't a whole number, or is too large"
  expect mistake_in(`say "Hi there" short "Hi" priority 1 takes 2s`, parse)
    .starts_with("1: `takes` goes straight after")
  expect mistake_in(`say "Hi" short "Hello"`, parse)
    .starts_with("1: the short form has to take less")
  expect mistake_in(`say "Hi" takes 3s within 2s`, parse).starts_with("1: this prompt takes longer")
}

test "a repeat's limits may include its rounds" {
  step = Block { kind: :run, name: none, limits: [time(1000)], body: [] }
  expect parse("repeat for 2km or 6 rounds \{ run for 1s }").body == [
    :block(Block {
      kind: :repeat(6),
      name: none,
      limits: [distance(2_000_000)],
      body: [:block(step)],
    }),
  ]
}

test "mistakes in repeats" {
  expect mistake_in(`repeat { run for 1s }`, parse).starts_with("1: a `repeat` needs a limit")
  expect mistake_in(`repeat for 1h { say "Hi" }`, parse) == "1: a `repeat` needs a `run` inside it"
  expect mistake_in("repeat for 0 rounds", parse) == "1: a `repeat` needs at least 1 round"
  expect mistake_in("repeat for 1 round or 2 rounds", parse) == "1: the rounds are given twice"
  expect mistake_in("run for 2 rounds", parse) == "1: only a `repeat` has rounds"
  expect mistake_in(`say "{lap}"`, parse).starts_with("1: the only thing that can go in braces")
  expect mistake_in(`repeat for 1s { run for 1s } say "{round}"`, parse)
    .ends_with("inside a `repeat`")
}

test "a countdown is a reminder at the top of its block, and knows its limit" {
  var expected = parse(`run for 2min or 400m { after 300m say "Kick" priority 3 run for 1s }`)
  if edit expected.body[0] is :block(run) and edit run.body[0] is :reminder(reminder) {
    reminder.trigger = :countdown(Countdown { left: distance(100_000), limit: distance(400_000) })
  }

  expect parse(`run for 2min or 400m { run for 1s with 100m left say "Kick" }`) == expected
}

test "mistakes in reminders" {
  expect mistake_in(`every 0s say "Hi"`, parse) == "1: this time has to be more than 0"
  expect mistake_in(`every 1min "Hi"`, parse).starts_with("1: expected `say`, but found")
  expect mistake_in(each("with 1s left", "repeat for 9s \{ with 1s left"), parse)
    .starts_with("1: `with` goes")
  expect mistake_in("run for 9m \{ with 1s left", parse)
    .ends_with("has no time limit to count down to")
  expect mistake_in("run for 9m \{ with 9m left", parse).ends_with("less than the whole `run`")
}

test "`takes` may follow other options, until there's a short form that it could mean" {
  expect parse(`say "Hi" priority 1 takes 2s run for 9s`)
    == parse(`say "Hi" takes 2s priority 1 run for 9s`)
}

test "any kind of space separates the words that a default length counts" {
  words =
    ["Keep", "left", "at", "the", "gate"].join(each(" ", "  ", "\u{a0}", "\u{2009}", "\u{3000}"))
  expect parse("say \"{words}\" run for 9s").body[0] is :cue(prompt) and prompt.full.length == 3000
}

test "`extend` or `trim` may follow a run's limits, and keeps the line of the word `run`" {
  expect parse("run for 90s extend for 430m clear").body[0] is :block(jog)
    and jog.clearance == Clearance { remedy: :extend, margin: distance(430_000), line: 1 }
  expect parse("\nrun  # hard\n\"Tempo\" for 1km or 5:00\ntrim for 5 s clear \{ }").body[0]
      is :block(tempo)
    and tempo.clearance == Clearance { remedy: :trim, margin: time(5000), line: 2 }
}

test "`extend` or `trim` is a mistake anywhere else" {
  word = each("extend", "trim")
  place = each(
    `repeat for 5min _ { run for 1s }`,
    `repeat for 2 rounds _ { run for 1s }`,
    `run "Set" _ { run for 1s }`,
    `run _ for 1s`,
    `run for 1s _ or 5m`,
    `run for 1s { _ }`,
    `run for 1s { } _`,
    `run for 1s say "Go" _`,
    `_ run for 1s`,
  )

  expect mistake_in(place.replace("_", "{word} for 5s clear"), parse)
    == "1: `{word}` goes straight after the last limit of a `run`"
}

test "mistakes in `extend` and `trim`" {
  word = each("extend", "trim")
  expect mistake_in("run for 9s {word} for 5s clear\n{each("extend", "trim")} for 5s clear", parse)
    == "2: a `run` may have only one `extend` or `trim`"
  expect mistake_in("run for 9s {word} for 0m clear", parse)
    == "1: after `{word}`, this distance has to be more than 0"
  expect mistake_in("run for 9s {word} 5s clear", parse)
    == "1: after `{word}`, expected `for`, but found `5s`"
  expect mistake_in("run for 9s {word} for 5s", parse)
    == "1: after `{word}`, expected `clear`, but the file ends"
}

test "`early` may stand anywhere among a cue's options" {
  var options: List<Text> = ["takes 3s", `short "Go" takes 1s`, "priority 8", "within 0:09"]
  options.insert(each(0..=4), "early {each("2.5s", "2.5 s", "0:02.5")}")
  expect parse("say \"Ready, go\" {options.join(" ")} run for 9s").body[0] == :cue(Prompt {
    line: 1,
    full: Wording { text: "Ready, go", length: 3000 },
    short: Wording { text: "Go", length: 1000 },
    priority: 8,
    window: time(9000),
    early: 2500,
  })
}

test "mistakes in `early`" {
  expect mistake_in(`say "Go" early 10m`, parse)
    == "1: after `early`, expected a time, but found a distance"
  expect mistake_in(`say "Go" early 0s`, parse)
    == "1: after `early`, this time has to be more than 0"
  expect mistake_in("say \"Go\" early {each("", "0", "3", "-3s", "0m", "0.0004s")}", parse)
    .starts_with("1: after `early`, ")
  expect mistake_in("say \"Go\" early 1s priority 1\nearly 1s", parse)
    == "2: `early` is given twice"
  expect mistake_in("run for 9s early 1s", parse).ends_with("but found `early`")
}

test "no reminder can be `early`" {
  expect mistake_in(
    "run for 9s \{ {each("every 3s", "after 3s", "with 3s left")} say \"Hi\" early 1s }",
    parse,
  ) == "1: only a cue can be `early`, and this is a reminder"
}
