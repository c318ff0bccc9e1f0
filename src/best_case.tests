import ./samples { Sketch, company }

// A slow model of a best case: the person is recorded as holding the missing votes, or the only
// vote of a company that has none, and control is found in the usual way.
fn by_recording(person: Size, votes: Votes) -> VotingPower {
  filled = List.filled_by(votes.tables.size, at => {
    table = votes.tables[at]
    if votes.is_exempt[at] { return table }
    if samples.votes_in(at, votes.tables) == 0 { return company(1, [(:person(person), 1)]) }
    samples.with_holding(table, :person(person), Int(table.unrecorded()))
  })

  controls = control.find(filled)
  bloc = control.tally(filled[customer], customer, controls, controls.size).get(person) else 0
  total = samples.votes_in(customer, votes.tables)
  VotingPower {
    bloc: if total == 0 { 0 } else { bloc },
    total_votes: total,
    has_control: controls[customer]?.person == person,
  }
}

test "it agrees with recording the missing votes for one person at a time" (
  sketch: Sketch,
  is_exempt: [Bool; 5],
) {
  for group in sketch.structures(30) {
    votes = Votes { tables: group.tables, is_exempt }
    found = find(votes, samples.person_count)
    expect found.people == List.filled_by(samples.person_count, at => by_recording(at, votes))
    expect found.unknown == by_recording(samples.person_count, votes)
  }
}

test "a company that holds all of its own votes has missing votes, unless it's exempt" {
  tables = [company(100, [(:company(1), 60), (:person(0), 40)]), company(5, [(:company(1), 5)])]
  open = Votes { tables, is_exempt: [false, false] }
  expect open.vote_gaps() == [1] and find(open, 1).unknown.has_control
  excused = Votes { tables, is_exempt: [false, true] }
  expect excused.vote_gaps() == [] and not find(excused, 1).unknown.has_control
  expect open.excused_vote_gaps() == [] and excused.excused_vote_gaps() == [1]
}
