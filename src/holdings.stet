// The routes for holdings. None of them compares a class's holdings with its shares issued, since
// the database's rule `held_within_issued` does that for every write.
import error
import json { Json }
import sql { Row }
import server/db { Page, Tx }
import server/http { Created, SignedIn }
import server/owned
import server/row
import server/verbs { Verbs }
import ./access { Analyst }
import ./companies { Company }
import ./people { Person }
import ./share_classes { ShareClassRow }
import ./structure { Shares }

pub fn add_routes(edit router: http.Router<Text>) {
  router.query("GET /share-classes/:id/holdings", list_holdings)
  router.change("POST /share-classes/:id/holdings", add_holding)
  router.query("GET /holdings/:id", show_holding)
  router.change("PATCH /holdings/:id", change_holding)
  router.change("DELETE /holdings/:id", delete_holding)
}

pub type HolderId = person(Int) | company(Int)

data HoldingReply is Json { id: Int, share_class_id: Int, holder: HolderId, shares: Shares }

pub data HoldingRow is Row {
  id: Int,
  share_class_id: Int,
  holder_person_id: Int?,
  holder_company_id: Int?,
  shares: Shares,
}

pub fn HoldingRow.holder(self) -> HolderId {
  match (@holder_person_id, @holder_company_id) {
    (some(id), none) => :person(id)
    (none, some(id)) => :company(id)
    else => panic("the constraint one_holder allows exactly one")
  }
}

fn HoldingRow.reply(self) -> HoldingReply {
  HoldingReply { id: @id, share_class_id: @share_class_id, holder: @holder(), shares: @shares }
}

fn list_holdings(
  caller: SignedIn<Text>,
  edit tx: Tx,
  id: Int,
  paging: owned.Wanted<100>,
) -> Page<HoldingReply> {
  _ = error.found(tx.find<ShareClassRow>(access.share_classes(caller), id))
  rows = access.holdings(caller).where("share_class_id = {id}")
  page = tx.page<HoldingRow>(rows, "id", paging.page())
  Page { items: page.items.map(holding => holding.reply()), next: page.next }
}

data NewHolding is Json { holder: HolderId, shares: Shares }

fn add_holding(analyst: Analyst, edit tx: Tx, id: Int, new: NewHolding) -> Created<HoldingReply> {
  _ = error.found(tx.find<ShareClassRow>(access.editable_share_classes(analyst), id))

  var person_id: Int? = none, company_id: Int? = none
  match new.holder {
    :person(holder) => {
      // This waits for a merge. The foreign key would too, but by then the two could deadlock.
      rows = access.editable_people(analyst)
      found = tx.one<Person>("select * from {rows} where id = {holder} for key share")
      person_id = error.check_field("holder", found, "isn't a known person").id.value
    }
    :company(holder) => {
      found = tx.find<Company>(access.editable_companies(analyst), holder)
      company_id = error.check_field("holder", found, "isn't a known company").id.value
    }
  }

  added = tx.execute_one<HoldingRow>("""
    insert into {access.editable_holdings(analyst)}
      (share_class_id, holder_person_id, holder_company_id, shares)
    values ({id}, {person_id}, {company_id}, {new.shares})
    returning *
    """)
  Created(row.required(added).reply())
}

fn show_holding(caller: SignedIn<Text>, edit tx: Tx, id: Int) -> HoldingReply {
  error.found(tx.find<HoldingRow>(access.holdings(caller), id)).reply()
}

data Correction is Json { shares: Shares }

fn change_holding(analyst: Analyst, edit tx: Tx, id: Int, new: Correction) -> HoldingReply {
  rows = access.editable_holdings(analyst)
  changed = tx.execute_one<HoldingRow>(
    "update {rows} set shares = {new.shares} where id = {id} returning *"
  )
  error.found(changed).reply()
}

fn delete_holding(analyst: Analyst, edit tx: Tx, id: Int) {
  tx.must_change("delete from {access.editable_holdings(analyst)} where id = {id}")
}
