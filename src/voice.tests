fn span(start: Int, end: Int) -> Span { Span { start, end } }

fn cue(id: Size, due: Int, deadline: Int, length: Length) -> Request {
  Request { id, due, reached: due, deadline, length, priority: 5 }
}

fn reminder(id: Size, due: Int, deadline: Int, length: Length) -> Request {
  Request { id, due, reached: due, deadline, length, priority: 3, is_reminder: true }
}

fn outcomes(requests: [Request], quiet: [Span], gap: Size) -> List<Outcome> {
  schedule(requests, quiet, gap).sorted_by(one => one.request.id).map(one => one.outcome)
}

test "a second prompt waits for the first, and for the gap" {
  expect outcomes([cue(0, 0, 20, 4), cue(1, 1, 20, 3)], [], 2)
    == [:spoken(span(0, 4)), :spoken(span(6, 9))]
}

test "a prompt may end just as its window closes or a quiet stretch begins" {
  expect outcomes([cue(0, 0, 4, 4)], [span(4, 9)], 2) == [:spoken(span(0, 4))]
  expect outcomes([cue(0, 0, 3, 4)], [], 2) == [:missed]
  expect outcomes([cue(0, 0, 13, 4)], [span(3, 9)], 2) == [:spoken(span(9, 13))]
}

test "the short form is used only when the full one has no room" {
  request = Request { ..cue(0, 0, 13, 4), short_length: 2 }
  expect outcomes([request], [span(3, 9)], 0) == [:spoken(span(9, 13))]
  expect outcomes([request], [span(3, 10)], 0) == [:shortened(span(0, 2))]
}

test "a reminder isn't begun if it would run into a later cue" {
  expect outcomes([reminder(0, 0, 20, 4), cue(1, 3, 20, 3)], [], 1)
    == [:spoken(span(7, 11)), :spoken(span(3, 6))]
}

test "a cue beats a reminder of equal priority, but not one of higher" {
  early = reminder(0, 0, 4, 4)
  expect outcomes([Request { ..early, priority: 5 }, cue(1, 1, 5, 4)], [], 0)
    == [:missed, :spoken(span(1, 5))]
  expect outcomes([Request { ..early, priority: 6 }, cue(1, 1, 5, 4)], [], 0)
    == [:spoken(span(0, 4)), :missed]
}

test "a decision names what held it up" {
  decisions = schedule([cue(0, 0, 9, 4), cue(1, 0, 30, 4)], [span(11, 20), span(6, 12)], 1)
  expect decisions[0].holdup is none
  expect decisions[1].holdup == Holdup { first: :prompt(0), last: :quiet(0), count: 3 }
}

test "cues keep the order in which they're due, whatever their ids and priorities" {
  later = Request { ..cue(0, 10, 30, 2), priority: each(4, 5, 6) }
  expect outcomes([later, cue(1, 0, 30, 2)], [], 1) == [:spoken(span(10, 12)), :spoken(span(0, 2))]
  expect outcomes([later, cue(1, 0, 30, 2)], [span(0, 9)], 1)
    == if later.priority == 6 {
      [:spoken(span(10, 12)), :missed]
    } else {
      [:spoken(span(12, 14)), :spoken(span(9, 11))]
    }
}

test "a cue keeps its order with two that are due together and have changed places" {
  (first, last) = (cue(0, 10, 40, 2), Request { ..cue(2, 10, 40, 2), priority: 6 })
  (due, outcome) = each((0, Outcome.spoken(span(0, 2))), (9, :missed), (11, :spoken(span(16, 18))))
  middle = Request { ..cue(1, due, 40, 2), priority: 4 }
  expect outcomes([first, middle, last], [], 1)
    == [:spoken(span(13, 15)), outcome, :spoken(span(10, 12))]
}

// Small numbers make prompts collide often.
type Tick = Int where 0 <= it <= 30
type Few = Int where 0 <= it <= 3

data Sample {
  due: Tick,
  early: Few,
  window: Tick,
  extra: Few,
  has_short: Bool,
  priority: Few,
  repeats: Bool,
}

fn requests_of(samples: [Sample]) -> List<Request> {
  List.filled_by(samples.size, id => {
    sample = samples[id]
    Request {
      id,
      due: sample.due,
      reached: sample.due + sample.early,
      deadline: sample.due + sample.window,
      length: 2 + sample.extra,
      short_length: if sample.has_short { 1 } else { none },
      priority: sample.priority,
      is_reminder: sample.repeats,
    }
  })
}

test "taking away the less important prompts changes nothing for the rest" (
  samples: List<Sample>,
  stretches: List<(Tick, Few)>,
  gap: Few,
  floor: Few,
) {
  requests = requests_of(samples)
  quiet = stretches.map(((start, extra)) => span(start, start + 1 + extra))
  expect schedule(requests, quiet, gap).filter(one => one.request.priority >= floor)
    == schedule(requests.filter(request => request.priority >= floor), quiet, gap)
}
