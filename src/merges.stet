// The route that merges two entries for one person, and the ids that it leaves behind.
import error
import json { Json }
import sql { Row }
import server/db { Tx }
import server/http { SignedIn }
import server/row_ids
import server/verbs { Verbs }
import ./access { Analyst }
import ./people { Person }

pub fn add_routes(edit router: http.Router<Text>) { router.change("POST /people/:id/merge", merge) }

data Merge is Json { duplicate: Int }

// It has no row's `Id`, so a repeat gets the first reply even if this entry has since gone.
data Kept is Json { id: Int, name: Text }
Kept is row_ids.Searchable { skip name }

fn merge(analyst: Analyst, edit tx: Tx, id: Int, body: http.Later<Merge>) -> Kept {
  rows = access.editable_people(analyst)
  _ = error.found(tx.find<Person>(rows, id))
  duplicate = body.read().duplicate

  // Until the commit, nobody else can merge or delete either entry, or give it a holding.
  locked =
    tx.all<Person>("select * from {rows} where id in ({id}, {duplicate}) order by id for update")
  kept = error.found(locked.first_where(person => person.id.value == id))
  other = locked.first_where(person => person.id.value != id)
  _ = error.check_field("duplicate", other, "isn't another known person")

  pass_holdings(analyst, edit tx, duplicate, id)
  pass_ids(analyst, edit tx, duplicate, id)
  tx.must_change("delete from {rows} where id = {duplicate}")
  Kept { id, name: kept.name }
}

fn pass_holdings(analyst: Analyst, edit tx: Tx, duplicate: Int, kept: Int) {
  rows = access.editable_holdings(analyst)

  // A correction that's under way ends first, and so is in the sums. A later one has to wait.
  _ = tx.all<Int>(
    "select id from {rows} where holder_person_id in ({duplicate}, {kept}) order by id for update"
  )

  // Where both hold shares in one class, the kept entry's holding takes the other's. Postgres would
  // turn `in` or `exists` into a join, and try every pair if it expects a person to hold little.
  tx.execute("""
    update {rows} set shares = shares + (
      select other.shares from {rows} other
      where other.holder_person_id = {duplicate} and other.share_class_id = holding.share_class_id)
    where holder_person_id = {kept} and 0 < (
      select count(*) from {rows} other
      where other.holder_person_id = {duplicate} and other.share_class_id = holding.share_class_id)
    """)
  tx.execute("""
    delete from {rows} where holder_person_id = {duplicate} and 0 < (
      select count(*) from {rows} other
      where other.holder_person_id = {kept} and other.share_class_id = holding.share_class_id)
    """)
  tx.execute("update {rows} set holder_person_id = {kept} where holder_person_id = {duplicate}")
}

// The duplicate's own former ids pass on too, so that each leads to its person in one step.
fn pass_ids(analyst: Analyst, edit tx: Tx, duplicate: Int, kept: Int) {
  rows = access.editable_former_ids(analyst)
  tx.execute("update {rows} set person_id = {kept} where person_id = {duplicate}")
  tx.execute("insert into {rows} (id, person_id) values ({duplicate}, {kept})")
}

data FormerId is Row { id: Int, person_id: Int }

// Maps the id of each entry that was merged into one of these people to that person's.
pub fn into(caller: SignedIn<Text>, edit tx: Tx, person_ids: [Int]) -> Map<Int, Int> {
  rows = access.former_ids(caller)
  found = tx.all<FormerId>("select * from {rows} where person_id = any({person_ids})")
  Map.of(found, former => (former.id, former.person_id))
}
