// The routes for sign-offs. Each keeps its report as the JSON that was sent, so that it reads the
// same whatever becomes of the parties that it names. The database refuses to change or delete one.
import error
import json { Json, RawJson }
import sql { Row }
import server/db { Page, Tx }
import server/http { Created, SignedIn }
import server/owned
import server/row
import server/row_ids { Id }
import server/verbs { Verbs }
import ./access { Reviewer, SignOffs }
import ./companies { Company }
import ./disclosure_report { Entry, Report }
import ./merges
import ./names
import ./register { Party }

pub fn add_routes(edit router: http.Router<Text>) {
  router.query("GET /companies/:id/sign-offs", list_sign_offs)
  router.query("GET /sign-offs/:id", show_sign_off)
  router.read("GET /sign-offs/:id/changes", show_changes)

  // The body has room for more people than a report can hold.
  router.with(http.Options { max_body: 8 << 20 }, group => {
    group.change_after("POST /companies/:id/sign-offs", approve, save)
  })
}

// `signed_by` is the reviewer's account.
data Summary is Row { id: Id<SignOffs>, signed_by: Int, signed_at: Moment, note: Text? }
Summary is Json { writes_null = true }

data SignOff { id: Id<SignOffs>, signed_by: Int, signed_at: Moment, note: Text?, report: RawJson }
SignOff is Json { writes_null = true }

fn Summary.with_report(self, take report: RawJson) -> SignOff {
  SignOff { id: @id, signed_by: @signed_by, signed_at: @signed_at, note: @note, report }
}

fn list_sign_offs(
  caller: SignedIn<Text>,
  edit tx: Tx,
  id: Int,
  paging: owned.Wanted<100>,
) -> Page<Summary> {
  _ = error.found(tx.find<Company>(access.companies(caller), id))
  tx.page<Summary>(access.sign_offs(caller).where("company_id = {id}"), "id", paging.page())
}

data Saved is Row { summary: Summary, report: json.AsText<RawJson> }

fn show_sign_off(caller: SignedIn<Text>, edit tx: Tx, id: Int) -> SignOff {
  saved = error.found(tx.find<Saved>(access.sign_offs(caller), id))
  saved.summary.with_report(saved.report.value)
}

// ## Signing

type Note = Text where is_note(it), "must have 1 to 2,000 characters, and not be blank"

fn is_note(text: Str) -> Bool { text.char_count() <= 2000 and not names.is_blank(text) }

type PersonIds = List<Int> where Set.of(it).size == it.size, "must not repeat an id"

data NewSignOff is Json { people: PersonIds, note: Note? }

type Refusal = wrong_people | needs_note

fn refusal(report: Report, new: NewSignOff) -> Refusal? {
  spec are_the_people = (every entry in report.disclose { new.people.has(entry.person.id) })
    and every id in new.people {
      any entry in report.disclose { entry.person.id == id }
    }

  claim (result == :wrong_people) == not are_the_people
  claim (result is none) == (are_the_people and (report.complete or new.note is not none))

  if report.disclosed_ids() != Set.of(new.people) { return :wrong_people }
  if not report.complete and new.note is none { return :needs_note }
  none
}

type Approved { company_id: Int, note: Note?, report: RawJson }

// The statements of a change can each see a different moment, so the report is read before it, from
// a snapshot. That also keeps a long calculation from holding a connection.
fn approve(
  reviewer: Reviewer,
  take _key: http.CallKey,
  request: http.Request,
  id: Int,
  new: NewSignOff,
) -> Approved {
  enquiry = db.snapshot(tx => disclosure_report.read_enquiry(reviewer.caller, edit tx, id))
  request.compute(() => {
    report = enquiry.report()
    match refusal(report, new) {
      some(:wrong_people) =>
        fail error.conflict("Those aren't exactly the people who must be disclosed.")
      some(:needs_note) =>
        fail error.conflict("The report is incomplete, so a sign-off needs a note.")
      none => Approved { company_id: id, note: new.note, report: json.encode_raw(report) }
    }
  })
}

fn save(reviewer: Reviewer, edit tx: Tx, approved: Approved) -> Created<SignOff> {
  summary = row.required(tx.execute_one<Summary>("""
    insert into {access.editable_sign_offs(reviewer)} (company_id, signed_by, note, report)
    values ({approved.company_id}, {reviewer.id}, {approved.note}, {approved.report.text()})
    returning id, signed_by, signed_at, note
    """))
  Created(summary.with_report(approved.report))
}

// ## Changes since

// The entries stay as they were written, so that their fractions needn't be read.
data Disclosed is Row { company_id: Int, entries: json.AsText<List<RawJson>>? }
data SavedEntry is Json { person: Party }

data Changes is Json { added: List<Entry>, removed: List<RawJson>, complete: Bool }

fn show_changes(caller: SignedIn<Text>, request: http.Request, id: Int) -> http.Response {
  signed = error.found(db.one<Disclosed>("""
    select company_id, report::json -> 'disclose' as entries
    from {access.sign_offs(caller)} where id = {id}
    """))
  entries = signed.entries else panic("every report has `disclose`")

  // The merges are of the same moment as the report, or one in between would look like a change.
  (enquiry, merged_into) = db.snapshot(tx => {
    today = disclosure_report.read_enquiry(caller, edit tx, signed.company_id)
    merged = merges.into(caller, edit tx, today.extract.person_ids())
    (today, merged)
  })

  body = request.compute(() => json.encode(changes(entries.value, merged_into, enquiry.report())))
  http.json(200, body)
}

fn changes(saved: [RawJson], merged_into: Map<Int, Int>, today: Report) -> Changes {
  claim result.added == today.disclose.filter(now => {
    not saved.any(then => person_id(then, merged_into) == now.person.id)
  })

  claim result.removed == saved.filter(then => {
    not today.disclose.any(now => person_id(then, merged_into) == now.person.id)
  })

  saved_ids = Set.of(saved.map(entry => person_id(entry, merged_into)))
  todays_ids = today.disclosed_ids()
  Changes {
    added: today.disclose.filter(entry => not saved_ids.has(entry.person.id)),
    removed: saved.filter(entry => not todays_ids.has(person_id(entry, merged_into))),
    complete: today.complete,
  }
}

// The id that a saved entry's person has today.
fn person_id(saved: RawJson, merged_into: Map<Int, Int>) -> Int {
  entry = saved.decode<SavedEntry>() catch _ { panic("every entry has a person") }
  merged_into.get(entry.person.id) else entry.person.id
}
