import ./control_steps { Vote }
import ./samples { Sketch, companies_controlled_by, company, votes_in }

test "each step is a majority, made only of earlier steps' companies" (sketch: Sketch) {
  found = report(sketch.structure())
  expect found.steps.is_empty() == (found.controller is none)
  if found.steps.last() is some(last) { expect last.company == found.company }
  for at, step in found.steps {
    expect 2 * step.pooled_votes > step.total_votes
    for vote in step.through {
      expect found.steps[..at].any(earlier => earlier.company == vote.company)
    }
  }
}

test "a step leaves out a company that someone else controls" {
  group = samples.group([
    company(100, [(:company(1), 30), (:company(2), 40), (:person(0), 25)]),
    company(1, [(:person(0), 1)]),
    company(1, [(:person(1), 1)]),
  ])
  found = report(group)
  expect found.controller == group.people[0]
  expect found.steps.map(step => step.company) == [group.companies[1], group.companies[0]]
  expect found.steps[1].through == [Vote { company: group.companies[1], votes: 30 }]
  expect found.steps[1].own_votes == 25 and found.steps[1].pooled_votes == 55
}

test "blocs are listed largest first, and those that tie in the order of entry" {
  group = samples.group([company(10, [(:person(2), 2), (:person(1), 5), (:person(0), 2)])])
  expect report(group).blocs.map(bloc => bloc.person) == [1, 0, 2].map(at => group.people[at])
}

fn position(party: Party, parties: [Party]) -> Size {
  parties.find(party) else panic("a report only names the group's parties")
}

test "the controller and the blocs agree with the register" (sketch: Sketch) {
  for group in sketch.structures(30) {
    table = group.tables[customer]
    var controller: Party? = none, blocs = List<Bloc>()
    for at, person in group.people {
      controlled = companies_controlled_by(at, group.tables)
      if controlled.has(customer) { controller = person }
      var votes = table.held.get(:person(at)) else 0
      for other in controlled {
        if other != customer { votes += table.held.get(:company(other)) else 0 }
      }

      if votes > 0 {
        blocs.insert(blocs.count(bloc => bloc.votes >= votes), Bloc { person, votes })
      }
    }

    found = report(group)
    expect found.company == group.companies[customer]
    expect found.total_votes == votes_in(customer, group.tables)
    expect found.controller == controller and found.blocs == blocs
    expect found.unattributed_votes + blocs.sum(bloc => bloc.votes) == found.total_votes
  }
}

test "each step has the register's votes, for the controller alone" (sketch: Sketch) {
  for group in sketch.structures(30) {
    found = report(group)
    person = position(found.controller else continue, group.people)
    controlled = companies_controlled_by(person, group.tables)
    for at, step in found.steps {
      held = position(step.company, group.companies)
      table = group.tables[held]
      expect step.total_votes == votes_in(held, group.tables)
      expect step.own_votes == (table.held.get(:person(person)) else 0)
      expect step.pooled_votes == step.own_votes + step.through.sum(vote => vote.votes)
      expect 2 * step.pooled_votes > step.total_votes
      for vote in step.through {
        parent = position(vote.company, group.companies)
        expect controlled.has(parent) and table.held.get(:company(parent)) == vote.votes
        expect step.through.count(each => each.company == vote.company) == 1
      }

      // No step is repeated, and a later one needs each but the customer's.
      expect not found.steps[..at].any(earlier => earlier.company == step.company)
      expect step.company == found.company
        or found.steps[at + 1..].any(
          later => later.through.any(vote => vote.company == step.company)
        )
    }
  }
}
