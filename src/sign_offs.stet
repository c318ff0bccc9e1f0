// What a sign-off is, and the routes that read one back. Each keeps its report as the JSON that was
// sent, so that it reads the same whatever becomes of the parties that it names. The database
// refuses to change or delete one.
import error
import format { Flat }
import json { Json, RawJson }
import sql { Row }
import tasks
import server/db { Page, Tx }
import server/http { SignedIn }
import server/owned
import server/row
import server/row_ids { Id }
import server/verbs { Verbs }
import ./access { SignOffs }
import ./companies { Company }

pub fn add_routes(edit router: http.Router<Text>) {
  router.query("GET /companies/:id/sign-offs", list_sign_offs)
  router.stream("GET /sign-offs/:id", show_sign_off)
}

// For the routes that hold a whole saved report, a few times over.
pub const whole_report_limits = http.Options { cpu: 5s, memory: 1 << 30 }

// A report of this size can be saved, and compared with today's, within those limits.
pub const max_report_bytes = 64 << 20

// All of a sign-off but its report. `signed_by` is the reviewer's account.
pub data Signature is Row { id: Id<SignOffs>, signed_by: Int, signed_at: Moment, note: Text? }
Signature is Json { writes_null = true }

// The reply to signing off, and to reading a sign-off back. The report has to come last.
pub data SignOff is Json { signature: Flat<Signature>, report: RawJson }

pub fn Signature.with_report(take self, take report: RawJson) -> SignOff {
  SignOff { signature: Flat(self), report }
}

// Returns a SignOff's JSON up to its report, after which there's only the closing brace. It's cut
// from one that has a stand-in for the report, so that a sign-off reads back as it was first sent.
fn Signature.json_before_report(self) -> Text {
  whole = json.encode(@with_report(json.encode_raw("report")))
  whole.strip_suffix(`"report"}`) else panic("the report comes last")
}

fn list_sign_offs(
  caller: SignedIn<Text>,
  edit tx: Tx,
  id: Int,
  paging: owned.Wanted<100>,
) -> Page<Signature> {
  _ = error.found(tx.find<Company>(access.companies(caller), id))
  tx.page<Signature>(access.sign_offs(caller).where("company_id = {id}"), "id", paging.page())
}

data SignatureAndSize is Row { signature: Signature, report_bytes: Size }

// Postgres unpacks the whole report for each piece, so smaller ones would be slow.
const piece_bytes = 8 << 20

// It sends the report a piece at a time, so that none is too large for a request's limits. The
// pieces needn't share a snapshot, since a sign-off never changes.
fn show_sign_off(caller: SignedIn<Text>, edit out: http.Stream, id: Int) {
  rows = access.sign_offs(caller)
  saved = error.found(tasks.limit_waits(30s, () => db.one<SignatureAndSize>("""
    select id, signed_by, signed_at, note, octet_length(report) as report_bytes
    from {rows} where id = {id}
    """)))
  start = saved.signature.json_before_report()
  out.send_with(http.json(200, ""), to => {
    to.set_length(start.size + saved.report_bytes + 1)
    to.add(start)
    for at in 0..saved.report_bytes by piece_bytes {
      to.add(row.required(tasks.limit_waits(30s, () => db.one<List<u8>>("""
        select substr(convert_to(report, 'UTF8'), {at + 1}::int, {piece_bytes}::int)
        from {rows} where id = {id}
        """))))
    }

    to.add("}")
  })
}
