// Writes the cue script: a line for each thing that happens, in order of time. The lines are plain
// words with no symbols or rules, so that they make sense through a screen reader.
import unicode
import ./amounts { clock }
import ./pace_log { PaceLog, end_of_time }
import ./rehearsal { Rehearsal }
import ./timeline { Occurrence, Timeline, Unreached }
import ./voice { Decision, Holdup, Obstacle, Span }
import ./workout { Workout }

type Verdict = spoken | shortened | dropped | cancelled

data Row { time: Int, kind: Text, detail: Text }

pub fn write(plan: Workout, log: PaceLog) -> Text {
  Rehearsal { events, decisions } = rehearsal.rehearse(plan, log)
  var rows = outline_rows(events)
  for decision in decisions { rows.push(prompt_row(decision, events)) }
  for reminder in events.unreached { rows.push(unreached_row(reminder)) }
  rows.sort_by(row => row.time)

  var cells = List<List<Text>>()
  for row in take rows {
    cells.push([clock(row.time), amounts.metres(log.distance_at(row.time)), row.kind, row.detail])
  }

  "{unicode.format_table(cells, [:right, :right, :left, :left])}\n{summary(decisions, events)}\n"
}

fn outline_rows(events: Timeline) -> List<Row> {
  var rows =
    events.headings.map(heading => Row { time: heading.time, kind: "begin", detail: heading.title })
  for stretch in events.quiet {
    if stretch.span.start >= events.end { continue }
    end: Text = if stretch.span.end == end_of_time {
      "the log ends"
    } else {
      clock(stretch.span.end)
    }

    rows.push(Row {
      time: stretch.span.start,
      kind: "quiet",
      detail: "{stretch.name}, until {end}",
    })
  }

  ending = if events.is_finished {
    "The workout is complete"
  } else {
    "The log ends before the workout does"
  }

  rows.push(Row { time: events.end, kind: "end", detail: ending })
  rows
}

fn verdict(decision: Decision, events: Timeline) -> Verdict {
  match decision.outcome {
    :spoken(_) => :spoken
    :shortened(_) => :shortened
    :missed if events.occurrences[decision.request.id].closing is :block_end => :cancelled
    :missed => :dropped
  }
}

// A prompt that isn't said is listed at the time when it was due.
fn prompt_row(decision: Decision, events: Timeline) -> Row {
  occurrence = events.occurrences[decision.request.id]
  due = decision.request.due
  cause: Text = if decision.holdup is some(holdup) {
    ", held up by {obstacles(holdup, events)}"
  } else {
    ""
  }

  story: Text = match decision.outcome {
    :spoken(span) => "\"{occurrence.text}\" {timing(span, due)}{cause}"
    :shortened(span) => {
      short = occurrence.short_text else panic("only a prompt with a short form is shortened")
      "\"{short}\" {timing(span, due)}: \"{occurrence.text}\" {misfit(occurrence)}{cause}"
    }
    :missed => "\"{occurrence.text}\" {misfit(occurrence)}{cause}"
  }

  Row {
    time: decision.outcome.span()?.start else due,
    kind: verdict(decision, events).name,
    detail: "{story} (line {occurrence.line})",
  }
}

fn unreached_row(reminder: Unreached) -> Row {
  Row {
    time: reminder.block_end,
    kind: Verdict.cancelled.name,
    detail: "\"{reminder.text}\" hadn't come due when its block ended (line {reminder.line})",
  }
}

fn timing(span: Span, due: Int) -> Text {
  if span.start == due { return "until {clock(span.end)}, on time" }
  "until {clock(span.end)}, {amounts.seconds(span.start - due)} late"
}

fn misfit(occurrence: Occurrence) -> Text {
  deadline = occurrence.request.deadline
  if deadline == end_of_time { return "didn't fit before the log ended" }
  event = match occurrence.closing {
    :window => "its window closed"
    :step_end => "its step ended"
    :next_turn => "its next turn came"
    :block_end => "its block ended"
  }

  "didn't fit before {event} at {clock(deadline)}"
}

fn obstacles(holdup: Holdup, events: Timeline) -> Text {
  first = obstacle(holdup.first, events)
  last = obstacle(holdup.last, events)
  match holdup.count {
    1 => first
    2 => "{first}, then {last}"
    else => "{first}, then {holdup.count - 2} more, then {last}"
  }
}

fn obstacle(which: Obstacle, events: Timeline) -> Text {
  match which {
    :quiet(at) => "quiet stretch \"{events.quiet[at].name}\""
    :prompt(id) => {
      rival = events.occurrences[id]
      "\"{rival.text}\" at priority {rival.request.priority}"
    }
  }
}

fn summary(decisions: [Decision], events: Timeline) -> Text {
  verdicts = decisions.map(decision => verdict(decision, events))
    + List.filled(events.unreached.size, Verdict.cancelled)
  counts = Verdict.all.map(kind => "{verdicts.count(one => one == kind)} {kind.name}")
  "{verdicts.size.with_noun("prompt", "prompts")}: {counts.join(", ")}."
}
