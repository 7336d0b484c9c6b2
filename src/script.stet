// Writes the cue script: a line for each thing that happens, in order of time. The lines are plain
// words with no symbols or rules, so that they make sense through a screen reader.
import unicode
import ./amounts { clock }
import ./meaning { Agenda, Call }
import ./pace_log { PaceLog }
import ./rehearsal { Rehearsal }
import ./timeline { Lapse, Occurrence, Shift, Timeline }
import ./times { Span, end_of_time }
import ./voice { Decision, Holdup, Obstacle }
import ./workout { Workout }

type Verdict = spoken | shortened | dropped | cancelled

// A row is a landmark of the run, or says what became of the prompt on a line of the workout.
type Subject =
  | extended(line: Int)
  | trimmed(line: Int)
  | begin
  | quiet
  | end
  | prompt(line: Int, verdict: Verdict)

// Rows that have the same time stand in this order. Those of one rank keep the order of the list
// that they come from, which is given beside it.
type Rank =
  | shift    // Outer steps come first.
  | heading  // Outer blocks come first.
  | quiet    // They're in the order written.
  | end
  | decision         // They're in the order that the voice placed them.
  | lapsed_reminder  // Inner blocks come first, and a block's are in the order started.
  | cut_off_cue      // Inner blocks come first, and a block's are in the order written.

data Row { time: Int, rank: Rank, subject: Subject, detail: Text }

pub fn write(plan: Workout, log: PaceLog) -> Text {
  rows = rows_of(plan, log)
  totals = summary(rows)
  var cells = List<List<Text>>()
  for row in take rows { cells.push(cells_of(row, log)) }
  "{unicode.format_table(cells, [:right, :right, :left, :left])}\n{totals}\n"
}

fn rows_of(plan: Workout, log: PaceLog) -> List<Row> {
  // There's one row for each prompt, which tells what the rehearsal decided.
  spec agenda = meaning.workout_agenda(plan, log)
  claim is_permutation(listed(result), listing(rehearsal.rehearse(plan, log).decisions, agenda))
  claim every j in 0..result.size {
    every i in 0..j { result[i].time <= result[j].time }
  }

  Rehearsal { events, decisions } = rehearsal.rehearse(plan, log)
  decided = decisions.map(decision => prompt_row(decision, events))
  lapsed = events.lapses.map(lapse => lapse_row(lapse))
  outline = outline_rows(events)
  prove decided.map(row => (row.time, row.subject))
    == decisions.map(decision => entry(decision, agenda.calls))
  prove listed(decided) == decisions.map(decision => entry(decision, agenda.calls))
  prove listed(lapsed)
    == agenda.lapses.map(lapse => (lapse.block_end, Subject.prompt(lapse.prompt.line, :cancelled)))
  prove listed(outline) == []
  var rows = outline + decided + lapsed
  prove listed(rows) == listing(decisions, agenda)
  spec unsorted = rows
  rows.sort_by(row => (row.time, Int(row.rank)))
  proof permutation_filter(rows, unsorted, row => row.subject is :prompt(_, _))
  proof permutation_map(
    rows.filter(row => row.subject is :prompt(_, _)),
    unsorted.filter(row => row.subject is :prompt(_, _)),
    row => (row.time, row.subject),
  )
  rows
}

spec fn listed(rows: [Row]) -> [(Int, Subject)] {
  rows.filter(row => row.subject is :prompt(_, _)).map(row => (row.time, row.subject))
}

// When each prompt is to be listed, and as what.
spec fn listing(decisions: [Decision], agenda: Agenda) -> [(Int, Subject)] {
  decisions.map(decision => entry(decision, agenda.calls))
    + agenda.lapses.map(lapse => (lapse.block_end, Subject.prompt(lapse.prompt.line, :cancelled)))
}

spec fn entry(decision: Decision, calls: [Call]) -> (Int, Subject) {
  call = calls.get(decision.request.id) else return (0, :end)
  line = call.prompt.line
  match decision.outcome {
    :spoken(span) => (span.start, :prompt(line, :spoken))
    :shortened(span) => (span.start, :prompt(line, :shortened))
    :missed => (
      call.due,
      :prompt(
        line,
        if call.is_untrue or call.is_closed_by_block() { :cancelled } else { :dropped },
      ),
    )
  }
}

fn cells_of(take row: Row, log: PaceLog) -> List<Text> {
  (time, distance) = (clock(row.time), amounts.metres(log.distance_at(row.time)))
  label = if row.subject is :prompt(_, verdict) { verdict.name } else { row.subject.name }
  detail: Text = match row.subject {
    :extended(line) | :trimmed(line) | :prompt(line, _) => "{row.detail} (line {line})"
    :begin | :quiet | :end => row.detail
  }

  [time, distance, label, detail]
}

fn outline_rows(events: Timeline) -> List<Row> {
  claim every row in result { row.subject is not :prompt(_, _) }

  var rows = events.shifts.map(shift => shift_row(shift))
  rows += events.headings.map(heading => Row {
    time: heading.time,
    rank: :heading,
    subject: :begin,
    detail: heading.title,
  })

  for stretch in events.quiet {
    if stretch.span.start >= events.end { continue }
    end: Text = if stretch.span.end == end_of_time {
      "the log ends"
    } else {
      clock(stretch.span.end)
    }

    rows.push(Row {
      time: stretch.span.start,
      rank: :quiet,
      subject: :quiet,
      detail: "{stretch.name}, until {end}",
    })
  }

  ending = if events.is_finished {
    "The workout is complete"
  } else {
    "The log ends before the workout does"
  }

  rows.push(Row { time: events.end, rank: :end, subject: :end, detail: ending })
  rows
}

fn shift_row(shift: Shift) -> Row {
  times = "{clock(shift.end)} instead of {clock(shift.old_end)}"
  Row {
    time: min(shift.end, shift.old_end),
    rank: :shift,
    subject: if shift.end > shift.old_end { :extended(shift.line) } else { :trimmed(shift.line) },
    detail: "Ends at {times}, for quiet stretch \"{shift.stretch}\"",
  }
}

fn verdict(decision: Decision, events: Timeline) -> Verdict {
  match decision.outcome {
    :spoken(_) => :spoken
    :shortened(_) => :shortened
    :missed if events.occurrences[decision.request.id].closing is :block_end | :untrue(_) =>
      :cancelled
    :missed => :dropped
  }
}

// A prompt that isn't said is listed at the time when it was due.
fn prompt_row(decision: Decision, events: Timeline) -> Row {
  occurrence = events.occurrences[decision.request.id]
  due = decision.request.due
  cause: Text = if decision.holdup is some(holdup) {
    ", held up by {obstacles(holdup, events)}"
  } else {
    ""
  }

  story: Text = match decision.outcome {
    :spoken(span) => "\"{occurrence.text}\" {timing(span, due)}{cause}"
    :shortened(span) => {
      short = occurrence.short_text else panic("only a prompt with a short form is shortened")
      "\"{short}\" {timing(span, due)}: \"{occurrence.text}\" {misfit(occurrence)}{cause}"
    }
    :missed => "\"{occurrence.text}\" {misfit(occurrence)}{cause}"
  }

  Row {
    time: decision.outcome.span()?.start else due,
    rank: :decision,
    subject: :prompt(occurrence.line, verdict(decision, events)),
    detail: story,
  }
}

fn lapse_row(lapse: Lapse) -> Row {
  reason = if lapse.is_reminder { "hadn't come due when" } else { "wasn't reached before" }
  Row {
    time: lapse.block_end,
    rank: if lapse.is_reminder { :lapsed_reminder } else { :cut_off_cue },
    subject: :prompt(lapse.line, :cancelled),
    detail: "\"{lapse.text}\" {reason} its block ended",
  }
}

fn timing(span: Span, due: Int) -> Text {
  if span.start == due { return "until {clock(span.end)}, on time" }
  "until {clock(span.end)}, {amounts.seconds(span.start - due)} late"
}

fn misfit(occurrence: Occurrence) -> Text {
  deadline = occurrence.request.deadline
  event = match occurrence.closing {
    :window => "its window closed"
    :step_end => "its step ended"
    :next_turn => "its next turn came"
    :block_end => "its block ended"
    :untrue(end) => return "would be untrue, since its step is cut short at {clock(end)}"
  }

  if deadline == end_of_time { return "didn't fit before the log ended" }
  "didn't fit before {event} at {clock(deadline)}"
}

fn obstacles(holdup: Holdup, events: Timeline) -> Text {
  first = obstacle(holdup.first, events)
  last = obstacle(holdup.last, events)
  match holdup.count {
    1 => first
    2 => "{first}, then {last}"
    else => "{first}, then {holdup.count - 2} more, then {last}"
  }
}

fn obstacle(which: Obstacle, events: Timeline) -> Text {
  match which {
    :quiet(at) => "quiet stretch \"{events.quiet[at].name}\""
    :prompt(id) => {
      rival = events.occurrences[id]
      "\"{rival.text}\" at priority {rival.request.priority}"
    }
  }
}

fn summary(rows: [Row]) -> Text {
  verdicts = rows.filter_map(row => if row.subject is :prompt(_, verdict) { verdict } else { none })
  counts = Verdict.all.map(kind => "{verdicts.count(one => one == kind)} {kind.name}")
  "{verdicts.size.with_noun("prompt", "prompts")}: {counts.join(", ")}."
}
