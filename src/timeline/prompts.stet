// What listing a cue and listing a reminder have in common.
part of timeline

data Deadline { time: Int, closing: Closing }

// If the two times are the same, the first reason stands.
fn Deadline.or_sooner(self, time: Int, closing: Closing) -> Deadline {
  if time < @time { Deadline { time, closing } } else { self }
}

// The end of a prompt's whole window.
fn Walk.window(self, prompt: Prompt, due: Point, patience: Int) -> Deadline {
  claim result.time == meaning.call_at(@route.log, prompt, due, patience).window_end
  claim result.closing is :window

  time = match prompt.window {
    some(window) => @route.log.advance(due, window)?.time else end_of_time
    none => due.time + patience + prompt.full.length
  }

  Deadline { time, closing: :window }
}

fn Walk.list_occurrence(
  edit self,
  prompt: Prompt,
  due: Int,
  deadline: Deadline,
  reached: Int,
  is_reminder: Bool,
) {
  request = Request {
    id: @occurrences.size,
    due,
    reached,
    deadline: deadline.time,
    length: prompt.full.length,
    short_length: prompt.short?.length,
    priority: prompt.priority,
    is_reminder,
  }

  @occurrences.push(Occurrence {
    line: prompt.line,
    text: @words(prompt.full),
    short_text: prompt.short.map(short => @words(short)),
    request,
    closing: deadline.closing,
  })
}

// Lists a prompt that never came due in the block that has just ended.
fn Walk.list_lapse(edit self, prompt: Prompt, is_reminder: Bool) {
  text = @words(prompt.full)
  @lapses.push(Lapse { line: prompt.line, text, block_end: @now.time, is_reminder })
}

fn Walk.words(self, wording: Wording) -> Text {
  wording.text.replace(workout.round_marker, "{@round}")
}
