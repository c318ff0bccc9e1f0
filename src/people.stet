// The routes for people.
import error
import json { Json }
import sql { Row }
import server/db { Page, Tx }
import server/http { Created, SignedIn }
import server/owned
import server/row
import server/row_ids { Id }
import server/verbs { Verbs }
import ./access { Analyst, People }
import ./names { Named, Search }

pub fn add_routes(edit router: http.Router<Text>) {
  router.read("GET /people", list_people)
  router.change("POST /people", add_person)
  router.query("GET /people/:id", show_person)
  router.change("PATCH /people/:id", rename_person)
  router.change("DELETE /people/:id", delete_person)
}

pub data Person is Json, Row { id: Id<People>, name: Text }

fn list_people(caller: SignedIn<Text>, search: Search, paging: owned.Wanted<100>) -> Page<Person> {
  db.page<Person>(search.narrow(access.people(caller)), "id", paging.page())
}

fn add_person(analyst: Analyst, edit tx: Tx, new: Named) -> Created<Person> {
  rows = access.editable_people(analyst)
  added = tx.execute_one<Person>("insert into {rows} (name) values ({new.name}) returning *")
  Created(row.required(added))
}

fn show_person(caller: SignedIn<Text>, edit tx: Tx, id: Int) -> Person {
  error.found(tx.find<Person>(access.people(caller), id))
}

fn rename_person(analyst: Analyst, edit tx: Tx, id: Int, new: Named) -> Person {
  rows = access.editable_people(analyst)
  error.found(
    tx.execute_one<Person>("update {rows} set name = {new.name} where id = {id} returning *")
  )
}

fn delete_person(analyst: Analyst, edit tx: Tx, id: Int) {
  tx.must_change("delete from {access.editable_people(analyst)} where id = {id}")
}
