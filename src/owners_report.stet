// The report on who owns a company, and how much of it is unexplained.
part proofs/owners_report

import json { Json }
import server/db
import server/http { SignedIn }
import server/verbs { Verbs }
import ./capital_gaps { Gap, list_gaps }
import ./chain_sums { is_sum_over_chains }
import ./chains
import ./disclosure { Threshold }
import ./fraction { Fraction, total }
import ./portions { Portion, portion }
import ./ratio { Ratio }
import ./register { Party, Structure }
import ./stakes { Stakes }
import ./structure { customer }
import ./thresholds

pub fn add_routes(edit router: http.Router<Text>) {
  router.read("GET /companies/:id/owners", show_owners)
}

type ChainCount = Int where 0 <= it <= 100

// `chains` is the most that are listed for each owner. It doesn't affect the stakes.
data Detail is http.Query { chains: ChainCount = 5 }

fn show_owners(
  caller: SignedIn<Text>,
  request: http.Request,
  id: Int,
  detail: Detail,
) -> http.Response {
  (extract, threshold) = db.snapshot(tx => {
    (register.extract(caller, edit tx, id), thresholds.current(caller, edit tx).percent)
  })

  body = request.compute(
    () => json.encode(report(extract.structure(:capital), threshold, detail.chains))
  )
  http.json(200, body)
}

data Report is Json {
  company: Party,
  threshold_percent: Threshold,
  owners: List<Owner>,
  unexplained: Portion,
  gaps: List<Gap>,
}

data Owner {
  person: Party,
  stake: Portion,
  must_disclose: Bool,
  chains: List<Chain>,
  // What the chains that aren't listed add to the stake.
  other_chains: Portion,
}

data Chain { stake: Portion, links: List<Link> }
data Link { company: Party, share: Fraction }

// Whether this is the entry for a person, with their own stake and their own chains.
spec fn Owner.is_for(self, person: Size, group: Structure) -> Bool {
  person < group.people.size
    and @person == group.people[person]
    and is_sum_over_chains(@stake.fraction.ratio(), :person(person), group.tables)
    and every shown in @chains {
      any chain: chains.Chain {
        chain.is_real(person, group.tables) and shown.shows(chain, group)
      }
    }
}

spec fn Chain.shows(self, chain: chains.Chain, group: Structure) -> Bool {
  @stake.fraction == chain.stake
    and @links.size == chain.links.size
    and every at, link in chain.links {
      group.companies.get(link.company) == @links[at].company and @links[at].share == link.share
    }
}

// The mark follows the exact stake, and the rounded percentage agrees with it.
spec fn Owner.is_marked_by(self, threshold: Threshold) -> Bool {
  @must_disclose
      == not Ratio { top: threshold.units, bottom: 100 * 10_000 }.exceeds(@stake.fraction.ratio())
    and @must_disclose == (@stake.percent >= threshold)
}

spec fn Owner.adds_up(self) -> Bool {
  @other_chains.fraction.equals(
    @stake.fraction.ratio().minus(total(@chains.map(chain => chain.stake.fraction)))
  )
}

spec fn Owner.comes_before(self, other: Owner) -> Bool {
  (mine, theirs) = (@stake.fraction.ratio(), other.stake.fraction.ratio())
  @person.id != other.person.id
    and (mine.exceeds(theirs) or (mine.equals(theirs) and @person.id < other.person.id))
}

// The list has everyone whose chains add up to anything, and nobody else.
spec fn are_owners(owners: [Owner], group: Structure) -> Bool {
  (every owner in owners {
    owner.stake.fraction.ratio().top > 0
      and any person in 0..group.people.size { owner.is_for(person, group) }
  })
    and every person in 0..group.people.size {
      (any owner in owners { owner.is_for(person, group) })
        or is_sum_over_chains(Ratio { top: 0, bottom: 1 }, :person(person), group.tables)
    }
}

// Each comes once, with the largest first, and those who tie in the order of entry.
spec fn are_in_order(owners: [Owner]) -> Bool {
  every later in 0..owners.size {
    every earlier in 0..later { owners[earlier].comes_before(owners[later]) }
  }
}

fn report(group: Structure, threshold: Threshold, most_chains: ChainCount) -> Report {
  claim result.company == group.companies[customer] and result.threshold_percent == threshold
  claim are_owners(result.owners, group) and are_in_order(result.owners)
  claim every owner in result.owners { owner.is_marked_by(threshold) and owner.adds_up() }
  claim total(result.owners.map(owner => owner.stake.fraction))
    .plus(result.unexplained.fraction.ratio())
    .equals(Ratio { top: 1, bottom: 1 })
  claim result.unexplained.fraction.equals(total(result.gaps.map(gap => gap.stake.fraction)))

  found = stakes.find(group.tables, group.people.size)
  owners = list_owners(group, found, threshold, most_chains)
  gaps = list_gaps(group, found, found.companies_with_gaps())
  unexplained = portion(found.unexplained())
  proof totals_one(
    found,
    total(owners.map(owner => owner.stake.fraction)),
    total(gaps.map(gap => gap.stake.fraction)),
    unexplained.fraction,
  )

  Report {
    company: group.companies[customer],
    threshold_percent: threshold,
    owners,
    unexplained,
    gaps,
  }
}

fn list_owners(
  group: Structure,
  found: Stakes,
  threshold: Threshold,
  most_chains: ChainCount,
) -> List<Owner> {
  proved require found.people.size == group.people.size
  proved require every person in 0..group.people.size {
    is_sum_over_chains(found.stake(person), :person(person), group.tables)
  }

  claim are_owners(result, group) and are_in_order(result)
  claim every owner in result { owner.is_marked_by(threshold) and owner.adds_up() }
  claim total(result.map(owner => owner.stake.fraction))
    .equals(found.over_whole(stakes.sum(found.people)))

  strongest = chains.strongest(group.tables, most_chains)
  order = found.owners()
  var owners = List<Owner>()
  for at, person in order {
    invariant owners.size == at

    stake = found.of_person(person)
    proof chain_sums.same_stake(stake.ratio(), found.stake(person), :person(person), group.tables)
    owners.push(describe_owner(group, person, stake, strongest.of_person(person), threshold))
  }

  proof lists_everyone(group, found, order, owners)
  proof lists_in_order(group, found, order, owners)
  proof stakes.total_over(
    found.whole.value(),
    found.people,
    order,
    owners.map(owner => owner.stake.fraction),
  )
  owners
}

fn describe_owner(
  group: Structure,
  person: Size,
  stake: Fraction,
  listed: [chains.Chain],
  threshold: Threshold,
) -> Owner {
  proved require is_sum_over_chains(stake.ratio(), :person(person), group.tables)
  proved require every chain in listed { chain.is_real(person, group.tables) }
  claim result.is_for(person, group) and result.stake.fraction == stake
  claim result.is_marked_by(threshold) and result.adds_up()

  described = listed.map(chain => describe(chain, group))

  prove described.map(chain => chain.stake.fraction) == listed.map(chain => chain.stake)
  Owner {
    person: group.people[person],
    stake: portion(stake),
    must_disclose: disclosure.must_disclose(stake, threshold),
    chains: described,
    other_chains: portion(unlisted(stake, listed)),
  }
}

fn describe(chain: chains.Chain, group: Structure) -> Chain {
  claim result.shows(chain, group)

  links =
    chain.links.map(link => Link { company: group.companies[link.company], share: link.share })
  Chain { stake: portion(chain.stake), links }
}

fn unlisted(stake: Fraction, listed: [chains.Chain]) -> Fraction {
  claim result.equals(stake.ratio().minus(total(listed.map(chain => chain.stake))))

  var rest = copy stake
  for at, chain in listed {
    less = rest.checked_sub(chain.stake) else panic("a stake is the sum of all its chains")
    proof one_less(stake, listed[..at].map(each => each.stake), chain.stake, rest, less)
    rest = less
  }

  rest
}
