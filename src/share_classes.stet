// The routes for a company's share classes.
import error
import json { Json }
import sql { Row }
import server/db { Page, Tx }
import server/http { Created, SignedIn }
import server/owned
import server/row
import server/row_ids { Id }
import server/verbs { Verbs }
import ./access { Analyst, ShareClasses }
import ./companies { Company }
import ./names { Name }
import ./structure { Shares, Weight }

pub fn add_routes(edit router: http.Router<Text>) {
  router.query("GET /companies/:id/share-classes", list_classes)
  router.change("POST /companies/:id/share-classes", add_class)
  router.query("GET /share-classes/:id", show_class)
  router.change("PATCH /share-classes/:id", change_class)
  router.change("DELETE /share-classes/:id", delete_class)
}

pub data ShareClassRow is Json, Row {
  id: Id<ShareClasses>,
  company_id: Int,
  name: Text,
  issued: Shares,
  votes_per_share: Weight,
  capital_per_share: Weight,
}

data NewClass is Json {
  name: Name,
  issued: Shares,
  votes_per_share: Weight = 1,
  capital_per_share: Weight = 1,
}

fn list_classes(
  caller: SignedIn<Text>,
  edit tx: Tx,
  id: Int,
  paging: owned.Wanted<100>,
) -> Page<ShareClassRow> {
  _ = error.found(tx.find<Company>(access.companies(caller), id))
  rows = access.share_classes(caller).where("company_id = {id}")
  tx.page<ShareClassRow>(rows, "id", paging.page())
}

fn add_class(analyst: Analyst, edit tx: Tx, id: Int, terms: NewClass) -> Created<ShareClassRow> {
  _ = error.found(tx.find<Company>(access.editable_companies(analyst), id))
  Created(row.required(tx.execute_one<ShareClassRow>("""
    insert into {access.editable_share_classes(analyst)}
      (company_id, name, issued, votes_per_share, capital_per_share)
    values ({id}, {terms.name}, {terms.issued}, {terms.votes_per_share}, {terms.capital_per_share})
    returning *
    """)))
}

fn show_class(caller: SignedIn<Text>, edit tx: Tx, id: Int) -> ShareClassRow {
  error.found(tx.find<ShareClassRow>(access.share_classes(caller), id))
}

// What's left out stays as it's stored, even a name that would now be refused.
data Changes { name: Name?, issued: Shares?, votes_per_share: Weight?, capital_per_share: Weight? }
Changes is Json { null_is_none = false }

fn change_class(
  analyst: Analyst,
  edit tx: Tx,
  id: Int,
  body: http.Later<Changes>,
) -> ShareClassRow {
  rows = access.editable_share_classes(analyst)
  current = error.found(tx.find_for_update<ShareClassRow>(rows, id))
  changes = body.read()
  changed = ShareClassRow {
    ..copy current,
    name: changes.name else current.name,
    issued: changes.issued else current.issued,
    votes_per_share: changes.votes_per_share else current.votes_per_share,
    capital_per_share: changes.capital_per_share else current.capital_per_share,
  }

  tx.save(rows, current, changed)
  changed
}

fn delete_class(analyst: Analyst, edit tx: Tx, id: Int) {
  tx.must_change("delete from {access.editable_share_classes(analyst)} where id = {id}")
}
