// The route that compares the people whom a sign-off disclosed with those who are disclosed today.
import error
import json { Json, RawJson }
import sql { Row }
import server/db
import server/http { SignedIn }
import server/verbs { Verbs }
import ./access
import ./disclosure { Reason }
import ./disclosure_report { Entry, Report }
import ./merges
import ./register { Party }
import ./sign_offs

pub fn add_routes(edit router: http.Router<Text>) {
  router.with(sign_offs.whole_report_limits, large => {
    large.read("GET /sign-offs/:id/changes", show_changes)
  })
}

// After a merge, a person can have several saved entries.
data Changed { then: List<RawJson>, now: Entry }

data Changes is Json {
  added: List<Entry>,
  removed: List<RawJson>,
  changed: List<Changed>,
  complete: Bool,
}

// A sign-off's customer and its report's `disclose`. The entries stay as they were written, so that
// their fractions needn't be read.
data SavedDisclosure is Row { company_id: Int, entries: json.AsText<List<RawJson>>? }

fn show_changes(caller: SignedIn<Text>, request: http.Request, id: Int) -> http.Response {
  signed = error.found(db.one<SavedDisclosure>("""
    select company_id, report::json -> 'disclose' as entries
    from {access.sign_offs(caller)} where id = {id}
    """))
  entries = signed.entries else panic("every report has `disclose`")

  // The merges are of the same moment as the report, or one in between would look like a change.
  (enquiry, merged_into) = db.snapshot(tx => {
    today = disclosure_report.read_enquiry(caller, edit tx, signed.company_id)
    merged = merges.into(caller, edit tx, today.extract.person_ids())
    (today, merged)
  })

  body = request.compute(() => {
    saved = entries.value.map(entry => SavedEntry(entry, merged_into))
    json.encode(changes(saved, enquiry.report()))
  })

  http.json(200, body)
}

// One of those entries, with the id that its person has today.
data SavedEntry { person_id: Int, reasons: List<Reason>, entry: RawJson }

// All that's read of a saved entry's JSON.
data EntryFields is Json { person: Party, reasons: List<Reason> }

fn SavedEntry.new(take entry: RawJson, merged_into: Map<Int, Int>) -> SavedEntry {
  EntryFields { person, reasons } = entry.decode<EntryFields>() catch _ {
    panic("every entry has a person and reasons")
  }

  SavedEntry { person_id: merged_into.get(person.id) else person.id, reasons, entry }
}

spec fn gave(saved: [SavedEntry], person_id: Int, reason: Reason) -> Bool {
  any then in saved { then.person_id == person_id and then.reasons.has(reason) }
}

spec fn Changes.shows(self, person_id: Int, saved: [SavedEntry]) -> Bool {
  (any now in @added { now.person.id == person_id })
    or (any item in @changed { item.now.person.id == person_id })
    or any then in saved { then.person_id == person_id and @removed.has(then.entry) }
}

fn changes(saved: [SavedEntry], today: Report) -> Changes {
  claim result.added == added(saved, today) and result.changed == changed(saved, today)
  claim result.removed == removed(saved, today).map(then => then.entry)

  // Nobody gains or loses a reason unseen.
  claim every id: Int {
    every reason: Reason {
      has_it = any now in today.disclose { now.person.id == id and now.reasons.has(reason) }
      if has_it != gave(saved, id, reason) { result.shows(id, saved) }
    }
  }

  Changes {
    added: added(saved, today),
    removed: removed(saved, today).map(then => then.entry),
    changed: changed(saved, today),
    complete: today.complete,
  }
}

fn added(saved: [SavedEntry], today: Report) -> List<Entry> {
  claim result
    == today.disclose.filter(now => not saved.any(then => then.person_id == now.person.id))

  saved_ids = Set.of(saved.map(then => then.person_id))
  today.disclose.filter(now => not saved_ids.has(now.person.id))
}

fn removed(saved: [SavedEntry], today: Report) -> List<SavedEntry> {
  claim result
    == saved.filter(then => not today.disclose.any(now => then.person_id == now.person.id))

  todays_ids = today.disclosed_ids()
  saved.filter(then => not todays_ids.has(then.person_id))
}

fn changed(saved: [SavedEntry], today: Report) -> List<Changed> {
  claim result.map(item => item.now) == today.disclose.filter(now => has_changed(now, saved))
  claim every item in result {
    item.then == saved.filter(then => then.person_id == item.now.person.id).map(then => then.entry)
  }

  saved_of = saved.group_by(then => then.person_id)
  var found = List<Changed>()
  for at, now in today.disclose {
    invariant found.map(item => item.now)
      == today.disclose[..at].filter(each => has_changed(each, saved))
    invariant every item in found {
      item.then
        == saved.filter(then => then.person_id == item.now.person.id).map(then => then.entry)
    }

    theirs = saved_of.get(now.person.id) else continue
    if has_same_reasons(theirs, now) { continue }
    found.push(Changed { then: theirs.map(then => then.entry), now })
  }

  found
}

spec fn has_changed(now: Entry, saved: [SavedEntry]) -> Bool {
  (any then in saved { then.person_id == now.person.id }) and any reason: Reason {
    now.reasons.has(reason) != gave(saved, now.person.id, reason)
  }
}

fn has_same_reasons(theirs: [SavedEntry], now: Entry) -> Bool {
  claim result == every reason: Reason {
    now.reasons.has(reason) == any then in theirs { then.reasons.has(reason) }
  }

  Reason.all.all(reason => now.reasons.has(reason) == theirs.any(then => then.reasons.has(reason)))
}
