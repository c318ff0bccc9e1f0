// The report on who must be disclosed, and who still might be.
import json { Json }
import server/db
import server/http { SignedIn }
import server/verbs { Verbs }
import ./best_case { Votes }
import ./disclosure { Reason, Threshold, VotingPower }
import ./fraction { Fraction }
import ./owners_report { Gap, Portion, list_gaps, portion }
import ./register { Extract, Party, Structure }
import ./stakes { Stakes }
import ./structure { Amount, CapTable, customer }
import ./control
import ./exemptions
import ./thresholds

pub fn add_routes(edit router: http.Router<Text>) {
  router.read("GET /companies/:id/disclosure", show_disclosure)
}

fn show_disclosure(caller: SignedIn<Text>, request: http.Request, id: Int) -> http.Response {
  enquiry = read_enquiry(caller, id)
  http.json(200, request.compute(() => json.encode(enquiry.report())))
}

// All that a report goes by, as it was at one moment.
pub type Enquiry { extract: Extract, exempt_ids: Set<Int>, threshold: Threshold }

// Fails with 404 if there's no such company.
pub fn read_enquiry(caller: SignedIn<Text>, customer_id: Int) -> Enquiry {
  db.snapshot(tx => {
    extract = register.extract(caller, edit tx, customer_id)
    exempt_ids = exemptions.among(caller, edit tx, extract.company_ids())
    Enquiry { extract, exempt_ids, threshold: thresholds.current(caller, edit tx).percent }
  })
}

pub fn Enquiry.report(self) -> Report {
  group = @extract.structure(:capital)
  is_exempt = group.companies.map(company => @exempt_ids.has(company.id))
  report(group, Votes { tables: @extract.structure(:votes).tables, is_exempt }, @threshold)
}

pub data Report is Json {
  company: Party,
  threshold_percent: Threshold,
  total_votes: Amount,
  disclose: List<Entry>,
  excused: Portion,
  open: Portion,
  excused_gaps: List<Gap>,
  open_gaps: List<Gap>,
  vote_gaps: List<Party>,
  // These have today's stake and votes, and the reasons of their best case.
  possible: List<Entry>,
  unknown_person: List<Reason>,
  complete: Bool,
}

pub data Entry { person: Party, stake: Portion, votes: Amount, reasons: List<Reason> }

pub fn Report.disclosed_ids(self) -> Set<Int> { Set.of(@disclose.map(entry => entry.person.id)) }

// `group` has the companies' tables of capital.
fn report(group: Structure, votes: Votes, threshold: Threshold) -> Report {
  require votes.tables.size == group.tables.size

  found = stakes.find(group.tables, group.people.size)
  with_gaps = found.companies_with_gaps()
  excused_at = with_gaps.filter(company => votes.is_exempt[company])
  open_at = with_gaps.filter(company => not votes.is_exempt[company])
  open = found.sum_of_gaps(open_at)

  powers = voting_powers(votes.tables, group.people.size)
  today = List.filled_by(
    group.people.size,
    person => disclosure.reasons(found.people[person], found.whole, powers[person], threshold),
  )

  best = best_case.find(votes, group.people.size)
  at_best = List<List<Reason>>.filled_by(group.people.size, person => {
    if not today[person].is_empty() { return [] }
    disclosure.reasons(found.people[person].add(open), found.whole, best.people[person], threshold)
  })

  possible = list_people(group, found, powers, at_best)
  unknown_person = disclosure.reasons(open, found.whole, best.unknown, threshold)
  Report {
    company: group.companies[customer],
    threshold_percent: threshold,
    total_votes: control.total_votes(votes.tables[customer], customer),
    disclose: list_people(group, found, powers, today),
    excused: portion(Fraction(found.sum_of_gaps(excused_at), found.whole)),
    open: portion(Fraction(open, found.whole)),
    excused_gaps: list_gaps(group, found, excused_at),
    open_gaps: list_gaps(group, found, open_at),
    vote_gaps: votes.gaps().map(at => group.companies[at]).sorted_by(company => company.id),
    complete: possible.is_empty() and unknown_person.is_empty(),
    possible,
    unknown_person,
  }
}

// Returns what each person has today.
fn voting_powers(votes: [CapTable], person_count: Size) -> List<VotingPower> {
  controls = control.find(votes)
  blocs = control.tally(votes[customer], customer, controls, controls.size)
  total_votes = control.total_votes(votes[customer], customer)
  List.filled_by(person_count, person => VotingPower {
    bloc: blocs.get(person) else 0,
    total_votes,
    has_control: controls[customer]?.person == person,
  })
}

// Takes each person's reasons, and lists those who have any.
fn list_people(
  group: Structure,
  found: Stakes,
  powers: [VotingPower],
  reasons: [List<Reason>],
) -> List<Entry> {
  var order = List<Size>.filled_by(group.people.size, person => person)
  order.retain(person => not reasons[person].is_empty())
  order.sort_with((a, b) => found.people[a].compare(found.people[b]) > 0)
  order.map(person => Entry {
    person: group.people[person],
    stake: portion(found.of_person(person)),
    votes: powers[person].bloc,
    reasons: reasons[person],
  })
}
