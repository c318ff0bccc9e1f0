// Who controls each company, by pooling the votes of the companies that they already control.
import ./structure { Amount, CapTable, Holder }

// `rank` is how many companies were settled before this one. Only their votes were pooled, so two
// companies that hold each other can't be each other's reason for being controlled.
pub data Control { person: Size, rank: Size }

// The votes of the shares that a company holds in itself. Nobody can cast them.
pub fn treasury_votes(table: CapTable, company: Size) -> Amount {
  table.held.get(:company(company)) else 0
}

// All the rest, including those with no recorded holder.
pub fn total_votes(table: CapTable, company: Size) -> Amount {
  table.total - treasury_votes(table, company)
}

// The same for claims, which don't rely on the two functions above.
pub spec fn castable(table: CapTable, company: Size) -> Int {
  table.total - (table.held.get(:company(company)) else 0)
}

// Returns the person who casts this holder's votes in a company, going by the controls below
// `rank`.
pub fn voter(holder: Holder, company: Size, controls: [Control?], rank: Size) -> Size? {
  match holder {
    :person(person) => person
    :company(parent) if parent == company => none
    :company(parent) => if controls.get(parent) is some(some(control)) and control.rank < rank {
      control.person
    } else {
      none
    }
  }
}

pub spec fn votes_for(
  holder: Holder,
  company: Size,
  person: Int,
  controls: [Control?],
  rank: Int,
) -> Bool {
  match holder {
    :person(own) => own == person
    :company(parent) => parent != company
      and parent < controls.size
      and controls[parent] is some(control)
      and control.person == person
      and control.rank < rank
  }
}

// A person's own votes in a company, and those of their companies that rank below `rank`.
pub spec fn pooled(
  table: CapTable,
  company: Size,
  person: Int,
  controls: [Control?],
  rank: Int,
) -> Int {
  table.held.entry_list().sum(entry => if votes_for(entry.key, company, person, controls, rank) {
    entry.value
  } else {
    0
  })
}

pub spec fn has_majority(
  table: CapTable,
  company: Size,
  person: Int,
  controls: [Control?],
  rank: Int,
) -> Bool {
  2 * pooled(table, company, person, controls, rank) > castable(table, company)
}

// Two people never both have a majority, even if one counts more companies than the other.
proof fn one_majority(
  table: CapTable,
  company: Size,
  controls: [Control?],
  first: Int,
  first_rank: Int,
  second: Int,
  second_rank: Int,
) {
  claim if has_majority(table, company, first, controls, first_rank)
      and has_majority(table, company, second, controls, second_rank) {
    first == second
  }

  prove first == second
    or pooled(table, company, first, controls, first_rank)
        + pooled(table, company, second, controls, second_rank)
      <= table.held.values().sum() - (table.held.get(:company(company)) else 0)
}

// A majority stays one when more companies are counted.
pub proof fn keeps_majority(
  table: CapTable,
  company: Size,
  controls: [Control?],
  found: Control,
  rank: Int,
) {
  require has_majority(table, company, found.person, controls, found.rank), found.rank <= rank
  claim has_majority(table, company, found.person, controls, rank)
}

// Returns the pooled votes of each person who has any.
pub fn tally(
  table: CapTable,
  company: Size,
  controls: [Control?],
  rank: Size,
) -> Map<Size, Amount> {
  claim every person: Size {
    (result.get(person) else 0) == pooled(table, company, person, controls, rank)
  }

  var blocs = Map<Size, Amount>()
  for holder, votes in table.held {
    if voter(holder, company, controls, rank) is some(person) {
      blocs[person] = (blocs.get(person) else 0) + votes
    }
  }

  blocs
}

fn majority_holder(table: CapTable, company: Size, controls: [Control?], rank: Size) -> Size? {
  claim if result is some(person) { has_majority(table, company, person, controls, rank) }
  claim if result is none {
    every person: Size { not has_majority(table, company, person, controls, rank) }
  }

  for person, votes in tally(table, company, controls, rank) {
    if 2 * votes > total_votes(table, company) { return person }
  }

  none
}

// Takes each company's table of votes, and returns who controls each.
pub fn find(tables: [CapTable]) -> List<Control?> {
  claim result.size == tables.size

  // A controller has more than half of the votes, without those of any company settled later.
  claim every company in 0..tables.size {
    if result[company] is some(control) {
      control.rank < tables.size
        and has_majority(tables[company], company, control.person, result, control.rank)
    }
  }

  // Whoever has more than half, counting all of their companies, is the one who's reported.
  claim every company in 0..tables.size {
    every person: Size {
      if has_majority(tables[company], company, person, result, tables.size) {
        result[company] is some(control) and control.person == person
      }
    }
  }

  var controls = List<Control?>.filled(tables.size, none), settled: Size = 0
  loop {
    invariant settled == controls.count(each => each is not none)
    invariant every each in controls {
      if each is some(control) { control.rank < settled }
    }

    settled_before = settled

    // Holders tend to come after what they hold, so this order needs few passes.
    for company in reverse 0..tables.size {
      invariant if settled == settled_before {
        every done in company..tables.size {
          if controls[done] is none {
            every person: Size {
              not has_majority(tables[done], done, person, controls, settled)
            }
          }
        }
      }

      if controls[company] is none
          and majority_holder(tables[company], company, controls, settled) is some(person) {
        controls[company] = Control { person, rank: settled }
        settled += 1
      }
    }

    if settled == settled_before { break }
  }

  prove every company in 0..tables.size {
    every person: Size {
      if controls[company] is some(control)
          and has_majority(tables[company], company, person, controls, tables.size) {
        control.person == person
      }
    }
  } by {
    if controls[company] is some(control) {
      one_majority(
        tables[company],
        company,
        controls,
        control.person,
        control.rank,
        person,
        tables.size,
      )
    }
  }

  controls
}
