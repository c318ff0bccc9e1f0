// The report on who owns a company, and how much of it is unexplained.
import json { Json }
import server/db
import server/http { SignedIn }
import server/verbs { Verbs }
import ./disclosure { Percent, Threshold }
import ./fraction { Fraction }
import ./register { Party, Structure }
import ./stakes { Stakes }
import ./structure { CapTable, customer }
import ./thresholds

pub fn add_routes(edit router: http.Router<Text>) {
  router.read("GET /companies/:id/owners", show_owners)
}

fn show_owners(caller: SignedIn<Text>, request: http.Request, id: Int) -> http.Response {
  (extract, threshold) = db.snapshot(tx => {
    (register.extract(caller, edit tx, id), thresholds.current(caller, edit tx).percent)
  })

  http.json(200, request.compute(() => json.encode(report(extract.structure(:capital), threshold))))
}

data Report is Json {
  company: Party,
  threshold_percent: Threshold,
  owners: List<Owner>,
  unexplained: Portion,
  gaps: List<Gap>,
}

// A part of the customer. The fraction is exact, and the percentage is rounded down.
data Portion { fraction: Text, percent: Percent }

fn portion(part: Fraction) -> Portion {
  Portion { fraction: "{part}", percent: disclosure.percent(part) }
}

data Owner { person: Party, stake: Portion, must_disclose: Bool }

// Where some of the unexplained portion stops, which is where an analyst has to look next.
data Gap { company: Party, reason: Reason, stake: Portion }

type Reason = unrecorded_holders | no_capital | closed_loop

fn report(group: Structure, threshold: Threshold) -> Report {
  found = stakes.find(group.tables, group.people.size)
  owners = found.owners().map(person => {
    stake = found.of_person(person)
    Owner {
      person: group.people[person],
      stake: portion(stake),
      must_disclose: disclosure.must_disclose(stake, threshold),
    }
  })

  gaps = found.companies_with_gaps().map(company => Gap {
    company: group.companies[company],
    reason: reason_for_gap(group.tables[company]),
    stake: portion(found.gap_at(company)),
  })

  Report {
    company: group.companies[customer],
    threshold_percent: threshold,
    owners,
    unexplained: portion(found.unexplained()),
    gaps,
  }
}

// A company whose capital is all recorded only has a gap if it's in a closed loop.
fn reason_for_gap(table: CapTable) -> Reason {
  if table.total == 0 { return :no_capital }
  if table.unrecorded() > 0 { :unrecorded_holders } else { :closed_loop }
}
