// The routes for exemptions. One excuses what's missing at its own company, and nothing above it.
import error
import json { Json }
import sql { Row }
import server/db { Tx }
import server/http { SignedIn }
import server/row
import server/verbs { Verbs }
import ./access { Reviewer }
import ./companies { Company }

pub fn add_routes(edit router: http.Router<Text>) {
  router.query("GET /companies/:id/exemption", show_exemption)
  router.change("PUT /companies/:id/exemption", set_exemption)
  router.change("DELETE /companies/:id/exemption", end_exemption)
}

type ExemptionReason = listed | state_owned
ExemptionReason is Json
ExemptionReason is Row

// `set_by` is the reviewer's account.
data Exemption is Json, Row { reason: ExemptionReason, set_by: Int, set_at: Moment }

fn show_exemption(caller: SignedIn<Text>, edit tx: Tx, id: Int) -> Exemption {
  error.found(
    tx.one<Exemption>("select * from {access.exemptions(caller)} where company_id = {id}")
  )
}

data NewExemption is Json { reason: ExemptionReason }

fn set_exemption(reviewer: Reviewer, edit tx: Tx, id: Int, new: NewExemption) -> Exemption {
  _ = error.found(tx.find<Company>(access.companies(reviewer.caller), id))
  row.required(tx.execute_one<Exemption>("""
    insert into {access.editable_exemptions(reviewer)} (company_id, reason, set_by)
    values ({id}, {new.reason}, {reviewer.id})
    on conflict (company_id) do update
      set reason = excluded.reason, set_by = excluded.set_by, set_at = excluded.set_at
    returning *
    """))
}

fn end_exemption(reviewer: Reviewer, edit tx: Tx, id: Int) {
  tx.must_change("delete from {access.editable_exemptions(reviewer)} where company_id = {id}")
}

// Returns those of the companies that are exempt.
pub fn among(caller: SignedIn<Text>, edit tx: Tx, company_ids: [Int]) -> Set<Int> {
  rows = access.exemptions(caller)
  Set.of(tx.all<Int>("select company_id from {rows} where company_id = any({company_ids})"))
}
