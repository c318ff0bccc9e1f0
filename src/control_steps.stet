// The majorities that control of the customer rests on.
import ./control { Control, castable, has_majority, pooled, votes_for }
import ./register { Party, Structure }
import ./structure { Amount, CapTable, customer }

// Why the controller controls one company. It only goes through the companies of earlier steps.
pub data Step {
  company: Party,
  total_votes: Amount,
  treasury_votes: Amount,
  pooled_votes: Amount,
  own_votes: Amount,
  through: List<Vote>,
}

pub data Vote { company: Party, votes: Amount }

// A step has the register's own figures for the person, and they make a majority. Every company
// that it goes through is one of `earlier`, and it pools no more than they and the person have.
spec fn Step.is_for(self, company: Size, person: Size, earlier: [Size], group: Structure) -> Bool {
  if company >= group.tables.size { return false }
  table = group.tables[company]
  @company == group.companies[company]
    and @total_votes == castable(table, company)
    and @total_votes + @treasury_votes == table.total
    and @own_votes == (table.held.get(:person(person)) else 0)
    and @pooled_votes == @own_votes + @through.sum(vote => vote.votes)
    and 2 * @pooled_votes > @total_votes
    and @pooled_votes <= votes_with(table, person, earlier)
    and every vote in @through {
      any parent in earlier {
        parent != company
          and group.companies.get(parent) == vote.company
          and table.held.get(:company(parent)) == vote.votes
      }
    }
}

// The votes that a person and some companies have between them.
spec fn votes_with(table: CapTable, person: Size, companies: [Size]) -> Int {
  table.held.entry_list().sum(entry => {
    is_counted = entry.key == :person(person) or (entry.key is :company(at) and companies.has(at))
    if is_counted { entry.value } else { 0 }
  })
}

// The steps are enough to show that the person controls the customer, going only by the register.
pub spec fn show_control(steps: [Step], person: Size, group: Structure) -> Bool {
  opaque

  any order: List<Size> {
    order.size == steps.size
      and order.last() == customer
      and every at, step in steps { step.is_for(order[at], person, order[..at], group) }
  }
}

// Takes what control.find gave, for a customer that has a controller.
pub fn find(group: Structure, controls: [Control?]) -> List<Step> {
  proved require controls.size == group.tables.size
  proved require every company in 0..controls.size {
    if controls[company] is some(found) {
      has_majority(group.tables[company], company, found.person, controls, found.rank)
    }
  }

  claim controls[customer] is some(found) and show_control(result, found.person, group)

  person = control_of(customer, controls).person
  order = companies_needed(group.tables, controls, person)
  var steps = List<Step>()
  for at, company in order {
    invariant steps.size == at

    steps.push(describe(group, controls, company, proof_only(order[..at])))
  }

  steps
}

fn control_of(company: Size, controls: [Control?]) -> Control {
  controls[company] else panic("only a controlled company's votes are pooled")
}

// Whether `companies` has each company whose votes were pooled in this one.
spec fn has_voters(
  companies: [Size],
  company: Size,
  tables: [CapTable],
  controls: [Control?],
) -> Bool {
  company < tables.size
    and controls.get(company) is some(some(found))
    and every holder, _ in tables[company].held {
      if holder is :company(parent)
          and votes_for(holder, company, found.person, controls, found.rank) {
        companies.has(parent)
      }
    }
}

spec fn rank_of(company: Size, controls: [Control?]) -> Int {
  if controls.get(company) is some(some(found)) { found.rank } else { 0 }
}

spec fn is_controlled_by(company: Size, person: Size, controls: [Control?]) -> Bool {
  controls.get(company) is some(some(found)) and found.person == person
}

// Returns the customer and the companies that its control rests on, in the order they were settled.
fn companies_needed(tables: [CapTable], controls: [Control?], person: Size) -> List<Size> {
  proved require is_controlled_by(customer, person, controls)
  claim result.last() == customer
  claim every company in result { is_controlled_by(company, person, controls) }
  claim every at, company in result { has_voters(result[..at], company, tables, controls) }

  var needed: List<Size> = [customer], seen = Set.of(needed), done: Size = 0
  while done < needed.size {
    invariant every each in seen { needed.has(each) }
    invariant every each in needed {
      is_controlled_by(each, person, controls)
        and (each == customer or rank_of(each, controls) < rank_of(customer, controls))
    }

    // The companies that voted in those already visited have all been added.
    invariant every at in 0..done { has_voters(needed, needed[at], tables, controls) }

    company = needed[done]
    voters = pooled_companies(tables[company], company, controls, control_of(company, controls))
    for at, (parent, _) in voters {
      invariant every earlier in 0..at { needed.has(voters[earlier].0) }

      if not seen.has(parent) {
        seen.add(parent)
        needed.push(parent)
      }
    }

    done += 1
  }

  prove every each in needed { has_voters(needed, each, tables, controls) }

  // A company is settled after those that voted in it, so this puts them before it.
  needed.sort_by(company => controls[company]?.rank else 0)
  prove every each in needed { has_voters(needed, each, tables, controls) }

  needed
}

// Returns the companies whose votes were pooled to settle a control, and how many each has.
fn pooled_companies(
  table: CapTable,
  company: Size,
  controls: [Control?],
  found: Control,
) -> List<(Size, Amount)> {
  claim every pair in result {
    table.held.get(:company(pair.0)) == pair.1
      and votes_for(:company(pair.0), company, found.person, controls, found.rank)
  }

  claim every holder, _ in table.held {
    if holder is :company(parent)
        and votes_for(holder, company, found.person, controls, found.rank) {
      any pair in result { pair.0 == parent }
    }
  }

  claim result.sum(pair => pair.1) + (table.held.get(:person(found.person)) else 0)
    == pooled(table, company, found.person, controls, found.rank)

  var voters = List<(Size, Amount)>()
  for holder, votes in table.held {
    invariant voters.sum(pair => pair.1)
        + (if _rest.has(:person(found.person)) {
          0
        } else {
          table.held.get(:person(found.person)) else 0
        })
        + _rest.entry_list()
          .sum(entry => if votes_for(entry.key, company, found.person, controls, found.rank) {
            entry.value
          } else {
            0
          })
      == pooled(table, company, found.person, controls, found.rank)

    :company(parent) = holder else continue
    if control.voter(holder, company, controls, found.rank) == found.person {
      voters.push((parent, votes))
    }
  }

  voters
}

fn describe(
  group: Structure,
  controls: [Control?],
  company: Size,
  earlier: ProofOnly<List<Size>>,
) -> Step {
  proved require has_voters(earlier, company, group.tables, controls)
  proved require controls[company] is some(found)
    and has_majority(group.tables[company], company, found.person, controls, found.rank)
  claim controls[company] is some(found) and result.is_for(company, found.person, earlier, group)

  found = control_of(company, controls)
  table = group.tables[company]
  voters = pooled_companies(table, company, controls, found)
  through = voters.map(((parent, votes)) => Vote { company: group.companies[parent], votes })
  own_votes = table.held.get(:person(found.person)) else 0
  prove pooled(table, company, found.person, controls, found.rank)
    <= votes_with(table, found.person, earlier)
  prove through.sum(vote => vote.votes) == voters.sum(pair => pair.1)

  Step {
    company: group.companies[company],
    total_votes: control.total_votes(table, company),
    treasury_votes: control.treasury_votes(table, company),
    pooled_votes: own_votes + through.sum(vote => vote.votes),
    own_votes,
    through,
  }
}
