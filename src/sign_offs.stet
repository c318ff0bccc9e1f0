// The routes for sign-offs. Each keeps its report as the JSON that was sent, so that it reads the
// same whatever becomes of the parties that it names. The database refuses to change or delete one.
import error
import json { Json, RawJson }
import sql { Row }
import tasks
import server/db { Page, Tx }
import server/http { Created, SignedIn }
import server/owned
import server/row
import server/row_ids { Id }
import server/verbs { Verbs }
import ./access { Reviewer, SignOffs }
import ./companies { Company }
import ./disclosure { Reason }
import ./disclosure_report { Entry, Report }
import ./merges
import ./names
import ./register { Party }

pub fn add_routes(edit router: http.Router<Text>) {
  router.query("GET /companies/:id/sign-offs", list_sign_offs)
  router.stream("GET /sign-offs/:id", show_sign_off)

  // These hold a whole saved report, a few times over.
  router.with(http.Options { cpu: 5s, memory: 1 << 30 }, large => {
    large.read("GET /sign-offs/:id/changes", show_changes)

    // The body has room for more people than a report can hold.
    large.with(http.Options { max_body: 8 << 20 }, group => {
      group.change_after("POST /companies/:id/sign-offs", approve, save)
    })
  })
}

// A report of this size can be saved, and compared with today's, within those limits.
const max_report_bytes = 64 << 20

// `signed_by` is the reviewer's account.
data Summary is Row { id: Id<SignOffs>, signed_by: Int, signed_at: Moment, note: Text? }
Summary is Json { writes_null = true }

data SignOff { id: Id<SignOffs>, signed_by: Int, signed_at: Moment, note: Text?, report: RawJson }
SignOff is Json { writes_null = true }

fn Summary.with_report(self, take report: RawJson) -> SignOff {
  SignOff { id: @id, signed_by: @signed_by, signed_at: @signed_at, note: @note, report }
}

fn list_sign_offs(
  caller: SignedIn<Text>,
  edit tx: Tx,
  id: Int,
  paging: owned.Wanted<100>,
) -> Page<Summary> {
  _ = error.found(tx.find<Company>(access.companies(caller), id))
  tx.page<Summary>(access.sign_offs(caller).where("company_id = {id}"), "id", paging.page())
}

data Saved is Row { summary: Summary, report_bytes: Size }

// Postgres unpacks the whole report for each piece, so smaller ones would be slow.
const piece_bytes = 8 << 20

// It sends the report a piece at a time, so that none is too large for a request's limits. The
// pieces needn't share a snapshot, since a sign-off never changes.
fn show_sign_off(caller: SignedIn<Text>, edit out: http.Stream, id: Int) {
  rows = access.sign_offs(caller)
  saved = error.found(tasks.limit_waits(30s, () => db.one<Saved>("""
    select id, signed_by, signed_at, note, octet_length(report) as report_bytes
    from {rows} where id = {id}
    """)))
  start = json.encode(saved.summary).trim_suffix("}") + `,"report":`
  out.send_with(http.json(200, ""), to => {
    to.set_length(start.size + saved.report_bytes + 1)
    to.add(start)
    for at in 0..saved.report_bytes by piece_bytes {
      to.add(row.required(tasks.limit_waits(30s, () => db.one<List<u8>>("""
        select substr(convert_to(report, 'UTF8'), {at + 1}::int, {piece_bytes}::int)
        from {rows} where id = {id}
        """))))
    }

    to.add("}")
  })
}

// ## Signing

type Note = Text where is_note(it), "must have 1 to 2,000 characters, and not be blank"

fn is_note(text: Str) -> Bool { text.char_count() <= 2000 and not names.is_blank(text) }

type PersonIds = List<Int> where Set.of(it).size == it.size, "must not repeat an id"

data NewSignOff is Json { people: PersonIds, note: Note? }

type Refusal = wrong_people | needs_note

fn refusal(report: Report, new: NewSignOff) -> Refusal? {
  spec are_the_people = (every entry in report.disclose { new.people.has(entry.person.id) })
    and every id in new.people {
      any entry in report.disclose { entry.person.id == id }
    }

  claim (result == :wrong_people) == not are_the_people
  claim (result is none) == (are_the_people and (report.complete or new.note is not none))

  if report.disclosed_ids() != Set.of(new.people) { return :wrong_people }
  if not report.complete and new.note is none { return :needs_note }
  none
}

type Approved { company_id: Int, note: Note?, report: RawJson }

// The statements of a change can each see a different moment, so the report is read before it, from
// a snapshot. That also keeps a long calculation from holding a connection.
fn approve(
  reviewer: Reviewer,
  take _key: http.CallKey,
  request: http.Request,
  id: Int,
  new: NewSignOff,
) -> Approved {
  enquiry = db.snapshot(tx => disclosure_report.read_enquiry(reviewer.caller, edit tx, id))
  request.compute(() => {
    report = enquiry.report()
    match refusal(report, new) {
      some(:wrong_people) =>
        fail error.conflict("Those aren't exactly the people who must be disclosed.")
      some(:needs_note) =>
        fail error.conflict("The report is incomplete, so a sign-off needs a note.")
      none => Approved { company_id: id, note: new.note, report: to_save(report) }
    }
  })
}

fn to_save(report: Report) -> RawJson {
  encoded = json.encode_raw(report)
  if encoded.text().size > max_report_bytes {
    fail error.with_client_message(
      error.new(507, "a report is over max_report_bytes"),
      "The report is over 64 MiB, which is too large to sign off.",
    )
  }

  encoded
}

fn save(reviewer: Reviewer, edit tx: Tx, approved: Approved) -> Created<SignOff> {
  summary = row.required(tx.execute_one<Summary>("""
    insert into {access.editable_sign_offs(reviewer)} (company_id, signed_by, note, report)
    values ({approved.company_id}, {reviewer.id}, {approved.note}, {approved.report.text()})
    returning id, signed_by, signed_at, note
    """))
  Created(summary.with_report(approved.report))
}

// ## Changes since

// The entries stay as they were written, so that their fractions needn't be read.
data Disclosed is Row { company_id: Int, entries: json.AsText<List<RawJson>>? }
data SavedEntry is Json { person: Party, reasons: List<Reason> }

// After a merge, a person can have several saved entries.
data Changed { then: List<RawJson>, now: Entry }

data Changes is Json {
  added: List<Entry>,
  removed: List<RawJson>,
  changed: List<Changed>,
  complete: Bool,
}

fn show_changes(caller: SignedIn<Text>, request: http.Request, id: Int) -> http.Response {
  signed = error.found(db.one<Disclosed>("""
    select company_id, report::json -> 'disclose' as entries
    from {access.sign_offs(caller)} where id = {id}
    """))
  entries = signed.entries else panic("every report has `disclose`")

  // The merges are of the same moment as the report, or one in between would look like a change.
  (enquiry, merged_into) = db.snapshot(tx => {
    today = disclosure_report.read_enquiry(caller, edit tx, signed.company_id)
    merged = merges.into(caller, edit tx, today.extract.person_ids())
    (today, merged)
  })

  body = request.compute(() => {
    saved = entries.value.map(entry => Signed(entry, merged_into))
    json.encode(changes(saved, enquiry.report()))
  })

  http.json(200, body)
}

// A saved entry, with the id that its person has today.
data Signed { person_id: Int, reasons: List<Reason>, entry: RawJson }

fn Signed.new(take entry: RawJson, merged_into: Map<Int, Int>) -> Signed {
  SavedEntry { person, reasons } = entry.decode<SavedEntry>() catch _ {
    panic("every entry has a person and reasons")
  }

  Signed { person_id: merged_into.get(person.id) else person.id, reasons, entry }
}

spec fn gave(saved: [Signed], person_id: Int, reason: Reason) -> Bool {
  any then in saved { then.person_id == person_id and then.reasons.has(reason) }
}

spec fn Changes.shows(self, person_id: Int, saved: [Signed]) -> Bool {
  (any now in @added { now.person.id == person_id })
    or (any item in @changed { item.now.person.id == person_id })
    or any then in saved { then.person_id == person_id and @removed.has(then.entry) }
}

fn changes(saved: [Signed], today: Report) -> Changes {
  claim result.added == added(saved, today) and result.changed == changed(saved, today)
  claim result.removed == removed(saved, today).map(then => then.entry)

  // Nobody gains or loses a reason unseen.
  claim every id: Int {
    every reason: Reason {
      has_it = any now in today.disclose { now.person.id == id and now.reasons.has(reason) }
      if has_it != gave(saved, id, reason) { result.shows(id, saved) }
    }
  }

  Changes {
    added: added(saved, today),
    removed: removed(saved, today).map(then => then.entry),
    changed: changed(saved, today),
    complete: today.complete,
  }
}

fn added(saved: [Signed], today: Report) -> List<Entry> {
  claim result
    == today.disclose.filter(now => not saved.any(then => then.person_id == now.person.id))

  saved_ids = Set.of(saved.map(then => then.person_id))
  today.disclose.filter(now => not saved_ids.has(now.person.id))
}

fn removed(saved: [Signed], today: Report) -> List<Signed> {
  claim result
    == saved.filter(then => not today.disclose.any(now => then.person_id == now.person.id))

  todays_ids = today.disclosed_ids()
  saved.filter(then => not todays_ids.has(then.person_id))
}

fn changed(saved: [Signed], today: Report) -> List<Changed> {
  claim result.map(item => item.now) == today.disclose.filter(now => has_changed(now, saved))
  claim every item in result {
    item.then == saved.filter(then => then.person_id == item.now.person.id).map(then => then.entry)
  }

  saved_of = saved.group_by(then => then.person_id)
  var found = List<Changed>()
  for at, now in today.disclose {
    invariant found.map(item => item.now)
      == today.disclose[..at].filter(each => has_changed(each, saved))
    invariant every item in found {
      item.then
        == saved.filter(then => then.person_id == item.now.person.id).map(then => then.entry)
    }

    theirs = saved_of.get(now.person.id) else continue
    if has_same_reasons(theirs, now) { continue }
    found.push(Changed { then: theirs.map(then => then.entry), now })
  }

  found
}

spec fn has_changed(now: Entry, saved: [Signed]) -> Bool {
  (any then in saved { then.person_id == now.person.id }) and any reason: Reason {
    now.reasons.has(reason) != gave(saved, now.person.id, reason)
  }
}

fn has_same_reasons(theirs: [Signed], now: Entry) -> Bool {
  claim result == every reason: Reason {
    now.reasons.has(reason) == any then in theirs { then.reasons.has(reason) }
  }

  Reason.all.all(reason => now.reasons.has(reason) == theirs.any(then => then.reasons.has(reason)))
}
