// The routes for companies.
import json { Json }
import sql { Row }
import server/db { Tx }
import server/http { Created }
import server/row
import server/row_ids { Id }
import server/verbs { Verbs }
import ./access { Analyst, Companies }
import ./names { Name }

pub fn add_routes(edit router: http.Router<Text>) { router.change("POST /companies", add_company) }

pub data Company is Json, Row { id: Id<Companies>, name: Text }
data Details is Json { name: Name }

fn add_company(analyst: Analyst, edit tx: Tx, details: Details) -> Created<Company> {
  Created(
    row.required(
      tx.execute_one<Company>(
        "insert into {access.editable_companies(analyst)} (name) values ({details.name}) returning *"
      )
    )
  )
}
