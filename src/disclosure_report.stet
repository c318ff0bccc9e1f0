// The report on who must be disclosed, and who still might be.
import big { Nat }
import json { Json }
import server/db { Tx }
import server/http { SignedIn }
import server/verbs { Verbs }
import ./best_case { Votes }
import ./capital_gaps { Gap, list_gaps }
import ./disclosure { Reason, Threshold, VotingPower, are_reasons }
import ./fraction { Fraction, total }
import ./portions { Portion, portion }
import ./register { Extract, Party, Structure }
import ./stakes { Stakes, value_at }
import ./structure { Amount, CapTable, customer }
import ./control
import ./exemptions
import ./thresholds

pub fn add_routes(edit router: http.Router<Text>) {
  router.read("GET /companies/:id/disclosure", show_disclosure)
}

fn show_disclosure(caller: SignedIn<Text>, request: http.Request, id: Int) -> http.Response {
  enquiry = db.snapshot(tx => read_enquiry(caller, edit tx, id))
  http.json(200, request.compute(() => json.encode(enquiry.report())))
}

// All that a report goes by, as it was at one moment.
pub type Enquiry { pub readonly extract: Extract, exempt_ids: Set<Int>, threshold: Threshold }

// Fails with 404 if there's no such company. `tx` has to be a snapshot.
pub fn read_enquiry(caller: SignedIn<Text>, edit tx: Tx, customer_id: Int) -> Enquiry {
  extract = register.extract(caller, edit tx, customer_id)
  exempt_ids = exemptions.among(caller, edit tx, extract.company_ids())
  Enquiry { extract, exempt_ids, threshold: thresholds.current(caller, edit tx).percent }
}

pub fn Enquiry.report(self) -> Report {
  group = @extract.structure(:capital)
  is_exempt = group.companies.map(company => @exempt_ids.has(company.id))
  report(group, @vote_tables(), is_exempt, @threshold)
}

// Returning just the tables frees the rest of the Structure, which is another copy of every name.
// Near a request's memory limit, there's no room for that beside the report.
fn Enquiry.vote_tables(self) -> List<CapTable> { @extract.structure(:votes).tables }

pub data Report is Json {
  company: Party,
  threshold_percent: Threshold,
  total_votes: Amount,
  disclose: List<Entry>,
  excused: Portion,
  open: Portion,
  excused_gaps: List<Gap>,
  open_gaps: List<Gap>,
  vote_gaps: List<Party>,
  excused_vote_gaps: List<Party>,
  // These have today's stake and votes, and the reasons of their best case.
  possible: List<Entry>,
  unknown_person: List<Reason>,
  complete: Bool,
}

pub data Entry { person: Party, stake: Portion, votes: Amount, reasons: List<Reason> }

pub fn Report.disclosed_ids(self) -> Set<Int> { Set.of(@disclose.map(entry => entry.person.id)) }

// `group` has the companies' tables of capital. An exemption excuses a gap in either kind of table.
fn report(
  group: Structure,
  vote_tables: [CapTable],
  is_exempt: [Bool],
  threshold: Threshold,
) -> Report {
  require customer < group.tables.size
  require vote_tables.size == group.tables.size, is_exempt.size == group.tables.size
  spec owned = stakes.find(group.tables, group.people.size)
  spec voted = voting_powers(vote_tables, group.people.size)
  spec now = reasons_today(owned, voted, threshold)
  spec cases = best_case.find(Votes { tables: vote_tables, is_exempt }, group.people.size)
  spec gain = split_gaps(owned, is_exempt).open
  claim result.company == group.companies[customer] and result.threshold_percent == threshold
  claim result.total_votes == control.castable(vote_tables[customer], customer)

  // Nothing that settles `disclose` depends on an exemption.
  claim lists(result.disclose, group, owned, voted, now)
  claim lists(
    result.possible,
    group,
    owned,
    voted,
    reasons_at_best(now, owned, gain, cases.people, threshold),
  )
  claim are_reasons(result.unknown_person, owned.over_whole(gain.value()), cases.unknown, threshold)
  claim result.complete == (result.possible.size + result.unknown_person.size == 0)

  // Everyone's stakes, `open` and `excused` total exactly one, and the gaps add up to those two.
  claim result.open.fraction.equals(owned.over_whole(gain.value()))
  claim result.excused.fraction.equals(
    owned.over_whole(owned.whole.value() - stakes.sum(owned.people) - gain.value())
  )
  claim result.open.fraction.equals(total(result.open_gaps.map(gap => gap.stake.fraction)))
  claim result.excused.fraction.equals(total(result.excused_gaps.map(gap => gap.stake.fraction)))

  found = stakes.find(group.tables, group.people.size)
  gaps = split_gaps(found, is_exempt)
  votes = Votes { tables: vote_tables, is_exempt }
  powers = voting_powers(votes.tables, group.people.size)
  today = reasons_today(found, powers, threshold)

  best = best_case.find(votes, group.people.size)
  at_best = reasons_at_best(today, found, gaps.open, best.people, threshold)
  possible = list_people(group, found, powers, at_best)
  unknown_person = disclosure.reasons(gaps.open, found.whole, best.unknown, threshold)
  Report {
    company: group.companies[customer],
    threshold_percent: threshold,
    total_votes: control.total_votes(votes.tables[customer], customer),
    disclose: list_people(group, found, powers, today),
    excused: portion(Fraction(gaps.excused, found.whole)),
    open: portion(Fraction(gaps.open, found.whole)),
    excused_gaps: list_gaps(group, found, gaps.excused_at),
    open_gaps: list_gaps(group, found, gaps.open_at),
    vote_gaps: list_companies(group, votes.vote_gaps()),
    excused_vote_gaps: list_companies(group, votes.excused_vote_gaps()),
    complete: possible.is_empty() and unknown_person.is_empty(),
    possible,
    unknown_person,
  }
}

// They come in the order of entry.
fn list_companies(group: Structure, positions: [Size]) -> List<Party> {
  positions.map(at => group.companies[at]).sorted_by(company => company.id)
}

// The companies with each kind of gap, largest first, and their sums as numerators over `whole`.
data Split { excused_at: List<Size>, open_at: List<Size>, excused: Nat, open: Nat }

fn split_gaps(found: Stakes, is_exempt: [Bool]) -> Split {
  claim every at in result.excused_at { is_exempt.get(at) == true }
  claim every at in result.open_at { is_exempt.get(at) == false }
  claim result.excused.value() == result.excused_at.sum(at => value_at(found.gaps, at))
  claim result.open.value() == result.open_at.sum(at => value_at(found.gaps, at))
  claim result.excused.value() + result.open.value() == stakes.sum(found.gaps)

  with_gaps = found.companies_with_gaps()
  excused_at = with_gaps.filter(company => is_exempt[company])
  open_at = with_gaps.filter(company => not is_exempt[company])

  // The prover needs a long search to find this by itself.
  prove excused_at.sum(at => value_at(found.gaps, at)) + open_at.sum(at => value_at(found.gaps, at))
    == with_gaps.sum(at => value_at(found.gaps, at))
  Split {
    excused: found.sum_of_gaps(excused_at),
    open: found.sum_of_gaps(open_at),
    excused_at,
    open_at,
  }
}

// Returns what each person has today.
fn voting_powers(votes: [CapTable], person_count: Size) -> List<VotingPower> {
  claim result.size == person_count
  claim every person, power in result {
    (table, found) = (votes[customer], control.find(votes))
    power.bloc == control.pooled(table, customer, person, found, votes.size)
      and power.total_votes == control.castable(table, customer)
      and power.has_control == control.has_majority(table, customer, person, found, votes.size)
  }

  controls = control.find(votes)
  if controls[customer] is some(found) {
    proof control.keeps_majority(votes[customer], customer, controls, found, votes.size)
  }

  blocs = control.tally(votes[customer], customer, controls, controls.size)
  total_votes = control.total_votes(votes[customer], customer)
  List.filled_by(person_count, person => VotingPower {
    bloc: blocs.get(person) else 0,
    total_votes,
    has_control: controls[customer]?.person == person,
  })
}

// Returns each person's reasons.
fn reasons_today(found: Stakes, powers: [VotingPower], threshold: Threshold) -> List<List<Reason>> {
  claim result.size == powers.size
  claim every person, power in powers {
    are_reasons(result[person], found.stake(person), power, threshold)
  }

  List.filled_by(
    powers.size,
    person => disclosure.reasons(found.people[person], found.whole, powers[person], threshold),
  )
}

// Returns the reasons in the best case of each person who has none today.
fn reasons_at_best(
  today: [List<Reason>],
  found: Stakes,
  open: Nat,
  powers: [VotingPower],
  threshold: Threshold,
) -> List<List<Reason>> {
  require today.size == powers.size
  claim result.size == powers.size
  claim every person, power in powers {
    stake = found.over_whole(value_at(found.people, person) + open.value())
    if today[person].size > 0 {
      result[person].size == 0
    } else {
      are_reasons(result[person], stake, power, threshold)
    }
  }

  List<List<Reason>>.filled_by(powers.size, person => {
    if not today[person].is_empty() { return [] }
    disclosure.reasons(found.people[person].add(open), found.whole, powers[person], threshold)
  })
}

spec fn Entry.is_for(
  self,
  person: Size,
  group: Structure,
  found: Stakes,
  powers: [VotingPower],
  reasons: [List<Reason>],
) -> Bool {
  person < min(group.people.size, min(powers.size, reasons.size))
    and @person == group.people[person]
    and @stake.fraction.equals(found.stake(person))
    and @votes == powers[person].bloc
    and @reasons == reasons[person]
}

// The entries are those of the people who have reasons, by largest stake and then in the order of
// entry.
spec fn lists(
  entries: [Entry],
  group: Structure,
  found: Stakes,
  powers: [VotingPower],
  reasons: [List<Reason>],
) -> Bool {
  opaque

  any order: List<Size> {
    stakes.ranks(order, found.people, person => person < reasons.size and reasons[person].size > 0)
      and order.size == entries.size
      and every at, entry in entries { entry.is_for(order[at], group, found, powers, reasons) }
  }
}

fn list_people(
  group: Structure,
  found: Stakes,
  powers: [VotingPower],
  reasons: [List<Reason>],
) -> List<Entry> {
  require reasons.size == found.people.size
  claim lists(result, group, found, powers, reasons)

  order = stakes.largest_first(found.people, person => not reasons[person].is_empty())

  // This is a loop for the prover's sake. If a `map` makes the entries, it can no longer prove
  // Fraction's claim that a denominator is above zero.
  var entries = List<Entry>()
  for at, person in order {
    invariant entries.size == at
    invariant every done, entry in entries {
      entry.is_for(order[done], group, found, powers, reasons)
    }

    entries.push(Entry {
      person: group.people[person],
      stake: portion(found.of_person(person)),
      votes: powers[person].bloc,
      reasons: reasons[person],
    })
  }

  entries
}
