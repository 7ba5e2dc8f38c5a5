import sim
import ./helpers { completed_run, spans_by_step, steps_of }
import ./model
import ./plain_idle

// A wrong share seldom changes the winner, so this looks at every rival's.
test "each rival's share is the plain one, and within its bound" (seed: u32) {
  build = model.crowded_build(seed).with_and_without_cached()
  (parsed, traced) = (steps_of(build.file()), completed_run(build.file(), 8, 0))
  spans = spans_by_step(traced)
  ran = spans.filter_map(span => span)
  moment = ran.map(span => span.end).filter(end => end > 0).min() else return
  var tie = Tie {}
  for span in ran {
    ready = plain_idle.ready_at(build, spans, span.step)
    if ready == moment { tie.released.push(span.step) }
    if ready < moment and span.end == moment { tie.rivals.push(span.step) }
  }

  outcomes = Outcomes.check(parsed, traced)
  scores = plain_idle.scores(build, spans, 0, moment)
  groups = tie.groups(parsed, outcomes, 0, moment)
  bounds = groups.bounds()
  var masks = List.filled(bounds.size, u64(0))
  for rivals in List.filled_by(tie.rivals.size, rival => rival).chunks(sim.one_of([lanes, 3])) {
    for lane, Share { work, count } in groups.released_by(rivals, edit masks) {
      rival = rivals[lane]
      expect scores.has(plain_idle.Score { step: tie.rivals[rival], work, count })
      expect work <= bounds[rival].work and count <= bounds[rival].count
    }
  }

  for at_once in [1, 2, lanes] {
    expect tie.settle(parsed, outcomes, 0, moment, at_once) == plain_idle.winner(scores)
  }
}

test "a rival whose bound counts some steps twice still loses to one that released more" {
  file = """
    x 1us
    y 1us
    z 1us
    left 0s after x z
    right 0s after x y
    both 1us after left right
    far 0s after y z
    own 0s after y
    """
  parsed = steps_of(file)
  outcomes = Outcomes.check(parsed, completed_run(file, 4, 0))
  tie = Tie { rivals: [0, 1, 2], released: [3, 4, 5, 6, 7] }
  expect tie.groups(parsed, outcomes, 0, 1).bounds()[..2]
    == [Share { work: 1, count: 4 }, Share { work: 1, count: 4 }]
  expect tie.settle(parsed, outcomes, 0, 1, at_once: 1) == (1, 4)
}
