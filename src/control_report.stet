// The report on who controls a company, and why.
import json { Json }
import server/db
import server/http { SignedIn }
import server/verbs { Verbs }
import ./control { Control, has_majority, pooled }
import ./control_steps { Step }
import ./register { Party, Structure }
import ./structure { Amount, customer }

pub fn add_routes(edit router: http.Router<Text>) {
  router.read("GET /companies/:id/control", show_control)
}

fn show_control(caller: SignedIn<Text>, request: http.Request, id: Int) -> http.Response {
  extract = db.snapshot(tx => register.extract(caller, edit tx, id))
  http.json(200, request.compute(() => json.encode(report(extract.structure(:votes)))))
}

data Report {
  company: Party,
  controller: Party?,
  total_votes: Amount,
  // The votes of the shares that it holds in itself, which are in no other count.
  treasury_votes: Amount,
  blocs: List<Bloc>,
  // These have no recorded holder, or belong to a company that nobody controls.
  unattributed_votes: Amount,
  steps: List<Step>,
}

Report is Json { writes_null = true }

// A person's votes in the customer, with those of all the companies that they control.
data Bloc { person: Party, votes: Amount }

fn report(group: Structure) -> Report {
  spec table = group.tables[customer]
  spec everyone = group.tables.size
  spec treasury = table.held.get(:company(customer)) else 0
  claim result.company == group.companies[customer]
  claim result.total_votes == table.total - treasury and result.treasury_votes == treasury

  // Someone whose own shares outvote all that anyone else could cast is never missed.
  claim every person in 0..group.people.size {
    own = table.held.get(:person(person)) else 0
    if own > table.total - treasury - own { result.controller == group.people[person] }
  }

  // The controller is the person who has a majority, and is null only if nobody has.
  claim every person: Size {
    has_majority(table, customer, person, control.find(group.tables), everyone)
      == (person < group.people.size and result.controller == group.people[person])
  }

  claim if result.controller is some(party) { group.people.has(party) }

  claim are_blocs(result.blocs, group, control.find(group.tables))
  claim result.blocs.sum(bloc => bloc.votes) + result.unattributed_votes == result.total_votes

  claim if result.controller is none { result.steps.is_empty() }
  claim every person in 0..group.people.size {
    if result.controller == group.people[person] {
      control_steps.show_control(result.steps, person, group)
    }
  }

  controls = control.find(group.tables)
  total_votes = control.total_votes(group.tables[customer], customer)
  blocs = list_blocs(group, controls)
  if controls[customer] is some(found) {
    proof control.keeps_majority(table, customer, controls, found, everyone)
  }

  proof register.in_order_of_entry(group)
  Report {
    company: group.companies[customer],
    controller: controls[customer].map(found => group.people[found.person]),
    total_votes,
    treasury_votes: control.treasury_votes(group.tables[customer], customer),
    unattributed_votes: total_votes - blocs.sum(bloc => bloc.votes),
    blocs,
    steps: if controls[customer] is none { [] } else { control_steps.find(group, controls) },
  }
}

spec fn Bloc.is_for(self, person: Int, group: Structure, controls: [Control?]) -> Bool {
  0 <= person < group.people.size
    and customer < group.tables.size
    and @person == group.people[person]
    and @votes == pooled(group.tables[customer], customer, person, controls, controls.size)
}

// There's a bloc for everyone who has votes, with the largest first and ties in the order of entry.
spec fn are_blocs(blocs: [Bloc], group: Structure, controls: [Control?]) -> Bool {
  customer < group.tables.size
    and (every bloc in blocs {
      any person in 0..group.people.size { bloc.is_for(person, group, controls) }
    })
    and (every person: Size {
      pooled(group.tables[customer], customer, person, controls, controls.size) == 0
        or any bloc in blocs { bloc.is_for(person, group, controls) }
    })
    and every later in 0..blocs.size {
      every earlier in 0..later {
        (a, b) = (blocs[earlier], blocs[later])
        a.votes > b.votes or (a.votes == b.votes and a.person.id < b.person.id)
      }
    }
}

fn list_blocs(group: Structure, controls: [Control?]) -> List<Bloc> {
  claim are_blocs(result, group, controls)

  var tallied =
    control.tally(group.tables[customer], customer, controls, controls.size).entry_list()
  tallied.sort_by(entry => (-entry.value, entry.key))
  blocs = tallied.map(entry => Bloc { person: group.people[entry.key], votes: entry.value })
  prove every at, entry in tallied { blocs[at].is_for(entry.key, group, controls) }
  proof register.in_order_of_entry(group)
  blocs
}
