import ./samples { Sketch }

test "each step is a majority, made only of earlier steps' companies" (sketch: Sketch) {
  found = report(sketch.structure())
  expect found.steps.is_empty() == (found.controller is none)
  if found.steps.last() is some(last) { expect last.company == found.company }
  for at, step in found.steps {
    expect 2 * step.pooled_votes > step.total_votes
    for vote in step.through {
      expect found.steps[..at].any(earlier => earlier.company == vote.company)
    }
  }
}
