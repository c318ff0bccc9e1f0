// Helpers that read replies, most of them into short texts for a test to compare.
import server/scenarios { Reply, TestClient }

pub fn texts_at(reply: Reply, prefix: Str, fields: [Str]) -> List<Text> {
  fields.map(field => reply.text_at("{prefix}{field}"))
}

// Some fields of each item in a list.
pub fn rows_at(reply: Reply, list: Str, fields: [Str]) -> List<Text> {
  List.filled_by(
    reply.int_at("{list}.size"),
    at => texts_at(reply, "{list}.{at}.", fields).join(" "),
  )
}

// ## The owners report

pub fn owners_of(ann: TestClient, customer: Str) -> List<Text> {
  rows_at(ann.get("{customer}/owners"), "owners", ["person.name", "stake.fraction"])
}

// Each owner's stake, then each chain's with its companies, and then `other_chains`.
pub fn chains_shown(report: Reply) -> List<Text> {
  List.filled_by(report.int_at("owners.size"), owner => {
    listed = List.filled_by(report.int_at("owners.{owner}.chains.size"), at => {
      chain = "owners.{owner}.chains.{at}"
      companies = rows_at(report, "{chain}.links", ["company.name"])
      "{report.text_at("{chain}.stake.fraction")} ({companies.join(", ")})"
    })

    (stake, rest) = (
      report.text_at("owners.{owner}.stake.fraction"),
      report.text_at("owners.{owner}.other_chains.fraction"),
    )
    "{stake} = {listed.join(" + ")} + {rest}"
  })
}

// ## The disclosure report

fn reasons_at(reply: Reply, list: Str) -> Text {
  List.filled_by(reply.int_at("{list}.size"), at => reply.text_at("{list}.{at}")).join(" ")
}

// A person's name, stake, votes and reasons.
pub fn entry_at(reply: Reply, entry: Str) -> Text {
  person = texts_at(reply, "{entry}.", ["person.name", "stake.fraction", "votes"])
  "{person.join(" ")}: {reasons_at(reply, "{entry}.reasons")}"
}

pub fn entries_at(reply: Reply, list: Str) -> List<Text> {
  List.filled_by(reply.int_at("{list}.size"), at => entry_at(reply, "{list}.{at}"))
}

// `part` is "open" or "excused". Its gaps follow it.
pub fn gaps_at(report: Reply, part: Str) -> List<Text> {
  texts_at(report, part, [".fraction"])
    + rows_at(report, "{part}_gaps", ["company.name", "reason", "stake.fraction"])
}

pub fn vote_gaps(report: Reply) -> List<Text> { rows_at(report, "vote_gaps", ["name"]) }

pub fn excused_vote_gaps(report: Reply) -> List<Text> {
  rows_at(report, "excused_vote_gaps", ["name"])
}

// Returns who's possible, and last any unknown person. A report is complete if there's nobody.
pub fn doubts(report: Reply) -> List<Text> {
  var found = entries_at(report, "possible")
  unknown = reasons_at(report, "unknown_person")
  if not unknown.is_empty() { found.push("unknown: {unknown}") }
  expect report.json_at("complete") == "{found.is_empty()}"
  found
}

// ## Sign-offs

pub fn is_refused_for_people(reply: Reply) -> Bool {
  reply.status() == 409 and reply.contains("aren't exactly the people")
}

pub const no_changes: Str = `{"added":[],"removed":[],"changed":[],"complete":true}`
