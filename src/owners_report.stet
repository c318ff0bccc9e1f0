// The report on who owns a company, and how much of it is unexplained.
import json { Json }
import server/db
import server/http { SignedIn }
import server/verbs { Verbs }
import ./chains
import ./disclosure { Percent, Threshold }
import ./fraction { Fraction }
import ./register { Party, Structure }
import ./stakes { Stakes }
import ./structure { CapTable, customer }
import ./thresholds

pub fn add_routes(edit router: http.Router<Text>) {
  router.read("GET /companies/:id/owners", show_owners)
}

type ChainCount = Int where 0 <= it <= 100

// `chains` is the most that are listed for each owner. It doesn't affect the stakes.
data Detail is http.Query { chains: ChainCount = 5 }

fn show_owners(
  caller: SignedIn<Text>,
  request: http.Request,
  id: Int,
  detail: Detail,
) -> http.Response {
  (extract, threshold) = db.snapshot(tx => {
    (register.extract(caller, edit tx, id), thresholds.current(caller, edit tx).percent)
  })

  body = request.compute(
    () => json.encode(report(extract.structure(:capital), threshold, detail.chains))
  )
  http.json(200, body)
}

data Report is Json {
  company: Party,
  threshold_percent: Threshold,
  owners: List<Owner>,
  unexplained: Portion,
  gaps: List<Gap>,
}

// A part of the customer. The fraction is exact, and the percentage is rounded down.
data Portion { fraction: Fraction, percent: Percent }

fn portion(part: Fraction) -> Portion {
  Portion { fraction: part, percent: disclosure.percent(part) }
}

data Owner {
  person: Party,
  stake: Portion,
  must_disclose: Bool,
  chains: List<Chain>,
  // What the chains that aren't listed add to the stake.
  other_chains: Portion,
}

data Chain { stake: Portion, links: List<Link> }
data Link { company: Party, share: Fraction }

// Where some of the unexplained portion stops, which is where an analyst has to look next.
data Gap { company: Party, reason: Reason, stake: Portion }

type Reason = unrecorded_holders | no_capital | closed_loop

fn report(group: Structure, threshold: Threshold, most_chains: ChainCount) -> Report {
  found = stakes.find(group.tables, group.people.size)
  strongest = chains.strongest(group.tables, most_chains)
  owners = found.owners().map(person => {
    stake = found.of_person(person)
    listed = strongest.of_person(person)
    Owner {
      person: group.people[person],
      stake: portion(stake),
      must_disclose: disclosure.must_disclose(stake, threshold),
      chains: listed.map(chain => describe(chain, group)),
      other_chains: portion(unlisted(stake, listed)),
    }
  })

  gaps = found.companies_with_gaps().map(company => Gap {
    company: group.companies[company],
    reason: reason_for_gap(group.tables[company]),
    stake: portion(found.gap_at(company)),
  })

  Report {
    company: group.companies[customer],
    threshold_percent: threshold,
    owners,
    unexplained: portion(found.unexplained()),
    gaps,
  }
}

fn describe(chain: chains.Chain, group: Structure) -> Chain {
  links =
    chain.links.map(link => Link { company: group.companies[link.company], share: link.share })
  Chain { stake: portion(chain.stake), links }
}

fn unlisted(take stake: Fraction, listed: [chains.Chain]) -> Fraction {
  for chain in listed {
    stake = stake.checked_sub(chain.stake) else panic("a stake is the sum of all its chains")
  }

  stake
}

// A company whose capital is all recorded only has a gap if it's in a closed loop.
fn reason_for_gap(table: CapTable) -> Reason {
  if table.total == 0 { return :no_capital }
  if table.unrecorded() > 0 { :unrecorded_holders } else { :closed_loop }
}
