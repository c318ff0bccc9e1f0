// The route by which a reviewer signs off a customer's disclosure report.
import error
import json { Json, RawJson }
import server/db { Tx }
import server/http { Created }
import server/row
import server/verbs { Verbs }
import ./access { Reviewer }
import ./disclosure_report { Report }
import ./names
import ./sign_offs { SignOff, Signature, max_report_bytes }

pub fn add_routes(edit router: http.Router<Text>) {
  router.with(sign_offs.whole_report_limits, large => {
    // The body has room for more people than a report can hold.
    large.with(http.Options { max_body: 8 << 20 }, group => {
      group.change_after("POST /companies/:id/sign-offs", approve, save)
    })
  })
}

type Note = Text where is_note(it), "must have 1 to 2,000 characters, and not be blank"

fn is_note(text: Str) -> Bool { text.char_count() <= 2000 and not names.is_blank(text) }

type PersonIds = List<Int> where Set.of(it).size == it.size, "must not repeat an id"

data NewSignOff is Json { people: PersonIds, note: Note? }

type Refusal = wrong_people | needs_note

fn refusal(report: Report, new: NewSignOff) -> Refusal? {
  spec are_the_people = (every entry in report.disclose { new.people.has(entry.person.id) })
    and every id in new.people {
      any entry in report.disclose { entry.person.id == id }
    }

  claim (result == :wrong_people) == not are_the_people
  claim (result is none) == (are_the_people and (report.complete or new.note is not none))

  if report.disclosed_ids() != Set.of(new.people) { return :wrong_people }
  if not report.complete and new.note is none { return :needs_note }
  none
}

type Approved { company_id: Int, note: Note?, report: RawJson }

// The statements of a change can each see a different moment, so the report is read before it, from
// a snapshot. That also keeps a long calculation from holding a connection.
fn approve(
  reviewer: Reviewer,
  take _key: http.CallKey,
  request: http.Request,
  id: Int,
  new: NewSignOff,
) -> Approved {
  enquiry = db.snapshot(tx => disclosure_report.read_enquiry(reviewer.caller, edit tx, id))
  request.compute(() => {
    report = enquiry.report()
    match refusal(report, new) {
      some(:wrong_people) =>
        fail error.conflict("Those aren't exactly the people who must be disclosed.")
      some(:needs_note) =>
        fail error.conflict("The report is incomplete, so a sign-off needs a note.")
      none => Approved { company_id: id, note: new.note, report: to_save(report) }
    }
  })
}

fn to_save(report: Report) -> RawJson {
  encoded = json.encode_raw(report)
  if encoded.text().size > max_report_bytes {
    fail error.with_client_message(
      error.new(507, "a report is over max_report_bytes"),
      "The report is over 64 MiB, which is too large to sign off.",
    )
  }

  encoded
}

fn save(reviewer: Reviewer, edit tx: Tx, approved: Approved) -> Created<SignOff> {
  signature = row.required(tx.execute_one<Signature>("""
    insert into {access.editable_sign_offs(reviewer)} (company_id, signed_by, note, report)
    values ({approved.company_id}, {reviewer.id}, {approved.note}, {approved.report.text()})
    returning id, signed_by, signed_at, note
    """))
  Created(signature.with_report(approved.report))
}
