// The routes for companies.
import error
import json { Json }
import sql { Row }
import server/db { Page, Tx }
import server/http { Created, SignedIn }
import server/owned
import server/row
import server/row_ids { Id }
import server/verbs { Verbs }
import ./access { Analyst, Companies }
import ./names { Named, Search }

pub fn add_routes(edit router: http.Router<Text>) {
  router.read("GET /companies", list_companies)
  router.change("POST /companies", add_company)
  router.query("GET /companies/:id", show_company)
  router.change("PATCH /companies/:id", rename_company)
  router.change("DELETE /companies/:id", delete_company)
}

pub data Company is Json, Row { id: Id<Companies>, name: Text }

fn list_companies(
  caller: SignedIn<Text>,
  search: Search,
  paging: owned.Wanted<100>,
) -> Page<Company> {
  db.page<Company>(search.narrow(access.companies(caller)), "id", paging.page())
}

fn add_company(analyst: Analyst, edit tx: Tx, new: Named) -> Created<Company> {
  rows = access.editable_companies(analyst)
  added = tx.execute_one<Company>("insert into {rows} (name) values ({new.name}) returning *")
  Created(row.required(added))
}

fn show_company(caller: SignedIn<Text>, edit tx: Tx, id: Int) -> Company {
  error.found(tx.find<Company>(access.companies(caller), id))
}

fn rename_company(analyst: Analyst, edit tx: Tx, id: Int, new: Named) -> Company {
  rows = access.editable_companies(analyst)
  error.found(
    tx.execute_one<Company>("update {rows} set name = {new.name} where id = {id} returning *")
  )
}

fn delete_company(analyst: Analyst, edit tx: Tx, id: Int) {
  tx.must_change("delete from {access.editable_companies(analyst)} where id = {id}")
}
