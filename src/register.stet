// Reads the part of the register that stands above one company.
import error
import json { Json }
import sql { Row }
import server/db { Tx }
import server/http { SignedIn }
import ./access
import ./holdings { HoldingRow }
import ./share_classes { ShareClassRow }
import ./structure { CapTable, Holder, Holding, Right, ShareClass }

// A company or a person, as a report names them.
pub data Party is Json, Row { id: Int, name: Text }

// A customer, and every company and person with a chain of holdings that leads to it.
pub type Extract {
  customer_id: Int,
  companies: List<Party>,
  people: List<Party>,
  classes: List<ShareClassRow>,
  holdings: List<HoldingRow>,
}

// Fails with 404 if there's no such company. `tx` has to be a snapshot, since this runs several
// queries, and a report mustn't mix the register before a change with the register after it.
pub fn extract(caller: SignedIn<Text>, edit tx: Tx, customer_id: Int) -> Extract {
  plan_for_lookups(edit tx)

  // Postgres makes one plan for finding any company's holders, so a scan in it would be repeated
  // for each. The arrays and the order leave it the index `holding_by_class`, where a join or a
  // test for null may bring in another. A person's holding gives a null, which matches nothing.
  companies = tx.all<Party>("""
    with recursive above (id) as (
      select {customer_id}::bigint
      union
      select unnest(array(
        select holding.holder_company_id from {access.holdings(caller)}
        where holding.share_class_id = any(array(
          select share_class.id from {access.share_classes(caller)}
          where share_class.company_id = above.id))
        order by holding.share_class_id, holding.id))
      from above)
    select * from {access.companies(caller)} where company.id in (select id from above)
    """)
  if companies.is_empty() { fail error.not_found() }

  company_ids = companies.map(company => company.id)
  classes = tx.all<ShareClassRow>(
    "select * from {access.share_classes(caller)} where company_id = any({company_ids}) order by id"
  )

  class_ids = classes.map(class => class.id.value)
  held = tx.all<HoldingRow>(
    "select * from {access.holdings(caller)} where share_class_id = any({class_ids}) order by id"
  )

  person_ids = held.filter_map(holding => holding.holder_person_id)
  people =
    tx.all<Party>("select * from {access.people(caller)} where id = any({person_ids}) order by id")
  Extract { customer_id, companies, people, classes, holdings: held }
}

// One widely held company skews the register's statistics, and Postgres then expects every lookup
// to find so many rows that it's worth scanning a table, or compiling the query. These settings
// end with the transaction.
fn plan_for_lookups(edit tx: Tx) {
  _ = tx.one<Text>("select set_config('enable_seqscan', 'off', true)")
  _ = tx.one<Text>("select set_config('jit', 'off', true)")
}

pub fn Extract.company_ids(self) -> List<Int> { @companies.map(company => company.id) }

pub fn Extract.person_ids(self) -> List<Int> { @people.map(person => person.id) }

// An extract, with positions for its ids. The customer is the first company, and each other comes
// after one that it holds. The people are in the order that they were entered, which settles ties.
pub data Structure { companies: List<Party>, people: List<Party>, tables: List<CapTable> }
  where tables.size == companies.size
    and every at in 1..people.size { people[at - 1].id < people[at].id }

// Structure only compares neighbors, and this extends that to any two people.
pub proof fn in_order_of_entry(group: Structure) {
  claim every later in 0..group.people.size {
    every earlier in 0..later { group.people[earlier].id < group.people[later].id }
  }
}

// Each company and person has the same position for either right.
pub fn Extract.structure(self, right: Right) -> Structure {
  classes_of = @classes.group_by(class => class.company_id)
  holdings_of = @holdings.group_by(holding => holding.share_class_id)
  person_at = Map.of_pairs(List.filled_by(@people.size, at => (@people[at].id, at)))

  var company_ids: List<Int> = [@customer_id], company_at = Map.of_pairs([(@customer_id, 0)])
  var tables = List<CapTable>()
  while tables.size < company_ids.size {
    var classes = List<ShareClass>()
    for class in classes_of.get(company_ids[tables.size]) else [] {
      var held = List<Holding>()
      for row in holdings_of.get(class.id.value) else [] {
        holder: Holder = match row.holder() {
          :person(id) => :person(person_at.get(id) else panic("each holder was read"))
          :company(id) => {
            if not company_at.has(id) { company_ids.push(id) }
            :company(company_at.get_or_insert(id, company_ids.size - 1))
          }
        }

        held.push(Holding { holder, shares: row.shares })
      }

      classes.push(ShareClass {
        issued: class.issued,
        votes_per_share: class.votes_per_share,
        capital_per_share: class.capital_per_share,
        holdings: held,
      })
    }

    tables.push(structure.cap_table(classes, right))
  }

  by_id = Map.of(@companies, company => (company.id, company))
  companies = company_ids.map(id => by_id.get(id) else panic("each holder was read"))
  Structure { companies, people: @people, tables }
}
