// Who is calling, and what they may do. A statement takes each table from one of these functions,
// and those that allow a write ask for the caller who may make it.

import error
import json { Json }
import keys
import sql { Row }
import server/auth
import server/http { SignedIn, Staff }
import server/row_ids
import server/tables
import server/verbs

// ## Callers

// The roles are separate duties, and none includes another. The admin comes last because the
// library takes the highest number for its Staff.
pub type Role = analyst | reviewer | admin
pub Role is Json
pub Role is Row

pub check Analyst {}

pub Analyst is verbs.Caller<Text> {
  checks = ["analyst"]
  fn admit(take by: SignedIn<Text>, _given: (), edit _tx: verbs.NoDatabase) -> Analyst {
    claim succeeds == (by.role == Int(Role.analyst))

    if by.role != Int(Role.analyst) { fail error.forbidden() }
    Analyst {}
  }
}

pub check Reviewer { pub id: Int, pub caller: SignedIn<Text> }

pub Reviewer is verbs.Caller<Text> {
  checks = ["reviewer"]
  fn admit(take by: SignedIn<Text>, _given: (), edit _tx: verbs.NoDatabase) -> Reviewer {
    claim succeeds == (by.role == Int(Role.reviewer))

    if by.role != Int(Role.reviewer) { fail error.forbidden() }
    id = by.id.to_int() else panic("sign_in gives an account's number")
    Reviewer { id, caller: by }
  }
}

// The first migration adds this account.
const admin_id: Str = "1"

data TokenOwner is Row { id: Int, role: Role }

// The admin's token is a setting. Every other is stored, as its hash.
pub fn sign_in(request: http.SignInRequest, admin_token: keys.Key) -> auth.SignIn<Text> {
  proof = auth.verify_key("ADMIN_TOKEN", request.bearer(), admin_token) catch e {
    return auth.key_unavailable(e)
  }

  if proof is not none {
    return auth.by_proof_lookup(proof, _ => :found(copy admin_id, Int(Role.admin)))
  }

  auth.by_hash(request.bearer(), hash => {
    owner = Accounts.whole().find_by_token<TokenOwner>("token_hash", hash) else return :unknown
    :found("{owner.id}", Int(owner.role))
  })
}

// ## Tables

pub type Accounts {}

Accounts is tables.OfMember {
  name = "account"
  member_column = "id"
}

pub fn editable_accounts(admin: Staff<Text>) -> sql.Writable<Accounts, sql.Everyone> {
  Accounts.whole().for_staff(admin)
}

pub type Companies {}
Companies is tables.Shared { name = "company" }

pub Companies is row_ids.Table {
  Key = Int
  fn column() -> row_ids.Column { Companies.whole().ids_in("id") }
}

pub fn companies(_: SignedIn<Text>) -> sql.Rows<Companies> { Companies.rows().read_only() }

pub fn editable_companies(_: Analyst) -> sql.Writable<Companies, sql.Everyone> { Companies.rows() }

pub type People {}
People is tables.Shared { name = "person" }

pub People is row_ids.Table {
  Key = Int
  fn column() -> row_ids.Column { People.whole().ids_in("id") }
}

pub fn people(_: SignedIn<Text>) -> sql.Rows<People> { People.rows().read_only() }

pub fn editable_people(_: Analyst) -> sql.Writable<People, sql.Everyone> { People.rows() }

pub type FormerIds {}

FormerIds is tables.Shared {
  name = "former_id"
  fixed = ["id"]
}

pub fn former_ids(_: SignedIn<Text>) -> sql.Rows<FormerIds> { FormerIds.rows().read_only() }

pub fn editable_former_ids(_: Analyst) -> sql.Writable<FormerIds, sql.Everyone> { FormerIds.rows() }

pub type ShareClasses {}

ShareClasses is tables.Shared {
  name = "share_class"
  fixed = ["company_id"]
}

pub ShareClasses is row_ids.Table {
  Key = Int
  fn column() -> row_ids.Column { ShareClasses.whole().ids_in("id") }
}

pub fn share_classes(_: SignedIn<Text>) -> sql.Rows<ShareClasses> {
  ShareClasses.rows().read_only()
}

pub fn editable_share_classes(_: Analyst) -> sql.Writable<ShareClasses, sql.Everyone> {
  ShareClasses.rows()
}

pub type Holdings {}

Holdings is tables.Shared {
  name = "holding"
  fixed = ["share_class_id", "holder_company_id"]  // A merge sets holder_person_id.
}

pub fn holdings(_: SignedIn<Text>) -> sql.Rows<Holdings> { Holdings.rows().read_only() }

pub fn editable_holdings(_: Analyst) -> sql.Writable<Holdings, sql.Everyone> { Holdings.rows() }

pub type Thresholds {}

Thresholds is tables.Shared {
  name = "threshold"
  fixed = ["percent", "set_by", "set_at"]
}

pub fn thresholds(_: SignedIn<Text>) -> sql.Rows<Thresholds> { Thresholds.rows().read_only() }

pub fn editable_thresholds(_: Reviewer) -> sql.Writable<Thresholds, sql.Everyone> {
  Thresholds.rows()
}

pub type Exemptions {}

Exemptions is tables.Shared {
  name = "exemption"
  fixed = ["company_id"]
}

pub fn exemptions(_: SignedIn<Text>) -> sql.Rows<Exemptions> { Exemptions.rows().read_only() }

pub fn editable_exemptions(_: Reviewer) -> sql.Writable<Exemptions, sql.Everyone> {
  Exemptions.rows()
}

pub type SignOffs {}

SignOffs is tables.Shared {
  name = "sign_off"
  fixed = ["company_id", "signed_by", "signed_at", "note", "report"]
}

pub SignOffs is row_ids.Table {
  Key = Int
  fn column() -> row_ids.Column { SignOffs.whole().ids_in("id") }
}

pub fn sign_offs(_: SignedIn<Text>) -> sql.Rows<SignOffs> { SignOffs.rows().read_only() }

pub fn editable_sign_offs(_: Reviewer) -> sql.Writable<SignOffs, sql.Everyone> { SignOffs.rows() }
