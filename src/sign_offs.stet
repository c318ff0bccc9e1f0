// The routes for sign-offs. Each keeps its report as the JSON that was sent, so that it reads the
// same whatever becomes of the parties that it names. The database refuses to change or delete one.
import error
import json { Json, RawJson }
import sql { Row }
import tasks
import server/db { Page, Tx }
import server/http { Created, SignedIn }
import server/owned
import server/row
import server/row_ids { Id }
import server/verbs { Verbs }
import ./access { Reviewer, SignOffs }
import ./companies { Company }
import ./disclosure_report { Report }
import ./names

pub fn add_routes(edit router: http.Router<Text>) {
  router.query("GET /companies/:id/sign-offs", list_sign_offs)
  router.stream("GET /sign-offs/:id", show_sign_off)

  router.with(whole_report_limits, large => {
    // The body has room for more people than a report can hold.
    large.with(http.Options { max_body: 8 << 20 }, group => {
      group.change_after("POST /companies/:id/sign-offs", approve, save)
    })
  })
}

// For the routes that hold a whole saved report, a few times over.
pub const whole_report_limits = http.Options { cpu: 5s, memory: 1 << 30 }

// A report of this size can be saved, and compared with today's, within those limits.
const max_report_bytes = 64 << 20

// `signed_by` is the reviewer's account.
data Summary is Row { id: Id<SignOffs>, signed_by: Int, signed_at: Moment, note: Text? }
Summary is Json { writes_null = true }

data SignOff { id: Id<SignOffs>, signed_by: Int, signed_at: Moment, note: Text?, report: RawJson }
SignOff is Json { writes_null = true }

fn Summary.with_report(self, take report: RawJson) -> SignOff {
  SignOff { id: @id, signed_by: @signed_by, signed_at: @signed_at, note: @note, report }
}

fn list_sign_offs(
  caller: SignedIn<Text>,
  edit tx: Tx,
  id: Int,
  paging: owned.Wanted<100>,
) -> Page<Summary> {
  _ = error.found(tx.find<Company>(access.companies(caller), id))
  tx.page<Summary>(access.sign_offs(caller).where("company_id = {id}"), "id", paging.page())
}

data Saved is Row { summary: Summary, report_bytes: Size }

// Postgres unpacks the whole report for each piece, so smaller ones would be slow.
const piece_bytes = 8 << 20

// It sends the report a piece at a time, so that none is too large for a request's limits. The
// pieces needn't share a snapshot, since a sign-off never changes.
fn show_sign_off(caller: SignedIn<Text>, edit out: http.Stream, id: Int) {
  rows = access.sign_offs(caller)
  saved = error.found(tasks.limit_waits(30s, () => db.one<Saved>("""
    select id, signed_by, signed_at, note, octet_length(report) as report_bytes
    from {rows} where id = {id}
    """)))
  start = json.encode(saved.summary).trim_suffix("}") + `,"report":`
  out.send_with(http.json(200, ""), to => {
    to.set_length(start.size + saved.report_bytes + 1)
    to.add(start)
    for at in 0..saved.report_bytes by piece_bytes {
      to.add(row.required(tasks.limit_waits(30s, () => db.one<List<u8>>("""
        select substr(convert_to(report, 'UTF8'), {at + 1}::int, {piece_bytes}::int)
        from {rows} where id = {id}
        """))))
    }

    to.add("}")
  })
}

// ## Signing

type Note = Text where is_note(it), "must have 1 to 2,000 characters, and not be blank"

fn is_note(text: Str) -> Bool { text.char_count() <= 2000 and not names.is_blank(text) }

type PersonIds = List<Int> where Set.of(it).size == it.size, "must not repeat an id"

data NewSignOff is Json { people: PersonIds, note: Note? }

type Refusal = wrong_people | needs_note

fn refusal(report: Report, new: NewSignOff) -> Refusal? {
  spec are_the_people = (every entry in report.disclose { new.people.has(entry.person.id) })
    and every id in new.people {
      any entry in report.disclose { entry.person.id == id }
    }

  claim (result == :wrong_people) == not are_the_people
  claim (result is none) == (are_the_people and (report.complete or new.note is not none))

  if report.disclosed_ids() != Set.of(new.people) { return :wrong_people }
  if not report.complete and new.note is none { return :needs_note }
  none
}

type Approved { company_id: Int, note: Note?, report: RawJson }

// The statements of a change can each see a different moment, so the report is read before it, from
// a snapshot. That also keeps a long calculation from holding a connection.
fn approve(
  reviewer: Reviewer,
  take _key: http.CallKey,
  request: http.Request,
  id: Int,
  new: NewSignOff,
) -> Approved {
  enquiry = db.snapshot(tx => disclosure_report.read_enquiry(reviewer.caller, edit tx, id))
  request.compute(() => {
    report = enquiry.report()
    match refusal(report, new) {
      some(:wrong_people) =>
        fail error.conflict("Those aren't exactly the people who must be disclosed.")
      some(:needs_note) =>
        fail error.conflict("The report is incomplete, so a sign-off needs a note.")
      none => Approved { company_id: id, note: new.note, report: to_save(report) }
    }
  })
}

fn to_save(report: Report) -> RawJson {
  encoded = json.encode_raw(report)
  if encoded.text().size > max_report_bytes {
    fail error.with_client_message(
      error.new(507, "a report is over max_report_bytes"),
      "The report is over 64 MiB, which is too large to sign off.",
    )
  }

  encoded
}

fn save(reviewer: Reviewer, edit tx: Tx, approved: Approved) -> Created<SignOff> {
  summary = row.required(tx.execute_one<Summary>("""
    insert into {access.editable_sign_offs(reviewer)} (company_id, signed_by, note, report)
    values ({approved.company_id}, {reviewer.id}, {approved.note}, {approved.report.text()})
    returning id, signed_by, signed_at, note
    """))
  Created(summary.with_report(approved.report))
}
