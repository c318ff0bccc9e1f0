// The report on who controls a company, and why.
import json { Json }
import server/db
import server/http { SignedIn }
import server/verbs { Verbs }
import ./control { Control }
import ./register { Party, Structure }
import ./structure { Amount, customer }

pub fn add_routes(edit router: http.Router<Text>) {
  router.read("GET /companies/:id/control", show_control)
}

fn show_control(caller: SignedIn<Text>, request: http.Request, id: Int) -> http.Response {
  extract = db.snapshot(tx => register.extract(caller, edit tx, id))
  http.json(200, request.compute(() => json.encode(report(extract.structure(:votes)))))
}

data Report {
  company: Party,
  controller: Party?,
  total_votes: Amount,
  blocs: List<Bloc>,
  // These have no recorded holder, or belong to a company that nobody controls.
  unattributed_votes: Amount,
  steps: List<Step>,
}

Report is Json { writes_null = true }

// A person's votes in the customer, with those of all the companies that they control.
data Bloc { person: Party, votes: Amount }

// Why the controller controls one company. It only goes through the companies of earlier steps.
data Step {
  company: Party,
  total_votes: Amount,
  pooled_votes: Amount,
  own_votes: Amount,
  through: List<Vote>,
}

data Vote { company: Party, votes: Amount }

fn report(group: Structure) -> Report {
  controls = control.find(group.tables)
  table = group.tables[customer]
  var blocs = control.tally(table, controls, controls.size)
    .map((person, votes) => Bloc { person: group.people[person], votes })
  blocs.sort_by(bloc => (-bloc.votes, bloc.person.id))

  Report {
    company: group.companies[customer],
    controller: controls[customer].map(found => group.people[found.person]),
    total_votes: table.total,
    unattributed_votes: table.total - blocs.sum(bloc => bloc.votes),
    blocs,
    steps: if controls[customer] is none { [] } else { steps(group, controls) },
  }
}

// Returns the steps that control of the customer rests on, ending with the customer's own.
fn steps(group: Structure, controls: [Control?]) -> List<Step> {
  var ranked = List<(Size, Step)>(), due: List<Size> = [customer], seen = Set.of(due)
  while due.pop() is some(company) {
    found = controls[company] else panic("only a controlled company's votes are pooled")
    table = group.tables[company]
    var through = List<Vote>()
    for holder, votes in table.held {
      :company(parent) = holder else continue
      if control.voter(holder, controls, found.rank) != found.person { continue }
      through.push(Vote { company: group.companies[parent], votes })
      if not seen.has(parent) {
        seen.add(parent)
        due.push(parent)
      }
    }

    own_votes = table.held.get(:person(found.person)) else 0
    pooled_votes = own_votes + through.sum(vote => vote.votes)
    step = Step {
      company: group.companies[company],
      total_votes: table.total,
      pooled_votes,
      own_votes,
      through,
    }

    ranked.push((found.rank, step))
  }

  ranked.sort_by(pair => pair.0)
  ranked.map(pair => pair.1)
}
