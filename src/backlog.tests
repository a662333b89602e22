import /test/typist { first_design, work_after }

// One change is made at 0s and another at 1s, during a try that ends at `end`.
fn time_left_after_try(end: Duration, is_saved: Bool) -> Duration? {
  start = Clock.monotonic()
  var backlog = Backlog.new(first_design)
  backlog.post([work_after("r")], first_design, start)
  batch = backlog.begin_try()
  backlog.post([work_after("rl")], first_design, start + 1s)

  outcome = if is_saved { Outcome { saved: Set.of([first_design]) } } else { Outcome {} }
  backlog.end_try(batch, outcome, start + end)
  backlog.time_until_overdue(start + end)
}

test time_left_after_try {
  1500ms, true  => 1500ms
  1500ms, false => 500ms
  2500ms, true  => 0s
}

test "opening a design needs a try, but is never overdue" {
  start = Clock.monotonic()
  var backlog = Backlog.new(first_design)
  batch = backlog.begin_try()
  backlog.end_try(batch, Outcome {}, start)
  expect not backlog.needs_try()

  backlog.post([], DesignId { ..first_design, number: 2 }, start)
  expect backlog.needs_try() and backlog.time_until_overdue(start + 1m) is none
}
