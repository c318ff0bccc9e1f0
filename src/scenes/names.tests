// Which names are blank, what a search finds, and which names of classes are the same.
import json
import random
import sql
import tasks
import unicode
import server/scenarios { Reply, TestClient }
import server/test_db
import /src/main { with_server, with_upgraded_server }
import /src/names
import ./helpers/clients {
  add_class, add_company, add_person, admin, give, named, new_account, sign_off, try_class,
}
import ./helpers/groups { enter_group }
import ./helpers/replies { no_changes, owners_of, rows_at }

with main

// ## Helpers

// The control characters and Unicode's default ignorables, as README.md lists them.
const invisible_ranges: List<(Int, Int)> = [
  (0x00, 0x1f),
  (0x7f, 0x9f),
  (0xad, 0xad),
  (0x34f, 0x34f),
  (0x61c, 0x61c),
  (0x115f, 0x1160),
  (0x17b4, 0x17b5),
  (0x180b, 0x180f),
  (0x200b, 0x200f),
  (0x202a, 0x202e),
  (0x2060, 0x206f),
  (0x3164, 0x3164),
  (0xfe00, 0xfe0f),
  (0xfeff, 0xfeff),
  (0xffa0, 0xffa0),
  (0xfff0, 0xfff8),
  (0x1bca0, 0x1bca3),
  (0x1d173, 0x1d17a),
  (0xe0000, 0xe0fff),
]

fn is_unseen(char: Char) -> Bool {
  char.is_space() or invisible_ranges.any(((first, last)) => first <= Int(char) <= last)
}

fn characters(first: Int, last: Int) -> List<Char> {
  List.filled_by(last - first + 1, at => Char.of(u32(first + at))).filter_map(each => each)
}

fn text_of(chars: [Char]) -> Text { chars.map(char => "{char}").join("") }

// All white space and invisible characters but NUL, which Postgres can't store. Each is by itself,
// apart from the thousands past U+FFFF.
fn unseen_characters() -> List<Text> {
  characters(1, 0xffff).filter(is_unseen).map(char => "{char}")
    + characters(0x1_0000, 0xe_0fff).filter(is_unseen).chunks(40).map(text_of)
}

// Between them, these have every letter of the usual Latin, Greek and Cyrillic alphabets.
fn names_with_every_letter() -> List<Text> {
  var letters = List<Char>()
  for (first, last) in [('A', 'ſ'), ('Ș', 'ț'), ('Ạ', 'ỹ'), ('Ά', 'ώ'), ('Ѐ', 'џ')] {
    for code in Int(first)..=Int(last) {
      letter = Char.of(u32(code)) else panic("these ranges have only characters")
      if unicode.is_upper(letter) or unicode.is_lower(letter) { letters.push(letter) }
    }
  }

  letters.chunks(40).map(chunk => chunk.map(letter => "{letter}").join(""))
}

fn found_by(ann: TestClient, list: Str, search: Str) -> List<Text> {
  rows_at(ann.get("{list}?name={search.percent_encode()}"), "items", ["name"])
}

fn is_refused_as_repeat(reply: Reply) -> Bool {
  reply.status() == 409 and reply.contains("The company already has that class.")
}

// ## Blank names

test "a name can't be blank, too long or unstorable" {
  with_server(() => {
    ann = new_account("analyst")
    for name in ["", " \u{a0}", "x".repeat(201), "a\u{0}b"] {
      expect ann.post("/companies", named(name)).status() == 400
    }

    expect ann.post("/companies", named("é".repeat(200))).status() == 201
  })
}

test "a name of only invisible characters and spaces is blank" {
  with_server(() => {
    (ann, blank) = (new_account("analyst"), "\u{200b} ")
    expect ann.post("/people", named("\u{200b}")).status() == 400
    expect ann.post("/people", named(blank)).status() == 400
    expect ann.post("/companies", named(blank)).status() == 400
    expect try_class(ann, add_company(ann, "Acme"), blank).status() == 400
  })
}

test "a name or a note of only a filler or a direction mark is blank" {
  with_server(() => {
    (ann, rex) = (new_account("analyst"), new_account("reviewer"))
    acme = "/companies/{add_company(ann, "Acme")}"
    for blank in ["\u{3164}", "\u{202e}"] {
      expect ann.post("/people", named(blank)).status() == 400
      expect sign_off(rex, acme, [], blank).status() == 400
    }

    added = ann.post("/people", named("\u{202a}Pia\u{202c}"))
    expect added.status() == 201 and added.text_at("name") == "\u{202a}Pia\u{202c}"
  })
}

test "a character is blank exactly when it's white space or invisible" {
  for char in characters(0, 0x10_ffff) { expect names.is_blank("{char}") == is_unseen(char) }
}

test "wherever a name is entered, it has to have something to see" {
  with_server(() => {
    ann = new_account("analyst")
    (acme, pia) = (add_company(ann, "Acme"), add_person(ann, "Pia"))
    class = add_class(ann, acme, 100)
    for blank in unseen_characters() + [text_of(characters(1, 0xffff).filter(is_unseen))] {
      for list in ["/companies", "/people"] { expect ann.post(list, named(blank)).status() == 400 }
      expect try_class(ann, acme, blank).status() == 400
      account = json.object().put("name", blank).put("role", "analyst").finish()
      expect admin().post("/accounts", account).status() == 400

      for path in ["/companies/{acme}", "/people/{pia}", "/share-classes/{class}"] {
        expect ann.patch(path, named(blank)).status() == 400
        expect ann.patch(path, named("{blank}A")).text_at("name") == "{blank}A"
      }
    }
  })
}

// ## Searches

test "a search finds a name that was entered in capitals, or with its accents apart" {
  with_server(() => {
    ann = new_account("analyst")
    _ = (add_person(ann, "MEHMET YILMAZ"), add_company(ann, "Socie\u{301}te\u{301} Anonyme"))
    expect ann.get("/people?name={"Yılmaz".percent_encode()}").int_at("items.size") == 1
    expect ann.get("/companies?name={"Société".percent_encode()}").int_at("items.size") == 1
  })
}

test "a search counts white space, invisible characters and the kind of apostrophe" {
  with_server(() => {
    ann = new_account("analyst")
    for name in ["Di\u{a0}Stone", "Strauß", "Cy  Stone", "Ada St\u{ad}one", "O\u{2019}Brien"] {
      _ = add_person(ann, name)
    }

    expect found_by(ann, "/people", "Di Stone") == ["Di\u{a0}Stone"]
    expect found_by(ann, "/people", "STRAUSS") == ["Strauß"]
    for search in ["Cy Stone", "Ada Stone", "O'Brien"] {
      expect found_by(ann, "/people", search) == []
    }
  })
}

test "a search finds a Greek name however its iota subscript was typed" {
  with_server(() => {
    ann = new_account("analyst")
    (herod, thrace) = ("\u{1f29}ρ\u{1ff4}δης", "Θρα\u{301}\u{345}κη")
    _ = (add_person(ann, herod), add_company(ann, thrace))
    expect found_by(ann, "/people", "Η\u{314}ρω\u{301}\u{345}δης") == [herod]
    expect found_by(ann, "/companies", "Θρ\u{1fb4}κη") == [thrace]
    for same in ["ἩΡΏΙΔΗΣ", "Ἡρώιδης"] { expect found_by(ann, "/people", same) == [herod] }
    for other in ["Ηρωδης", "Ἡρώδης", "Ἡρῳδης"] { expect found_by(ann, "/people", other) == [] }
  })
}

test "every spelling of a name finds all of its spellings, and no other name" {
  with_server(() => {
    ann = new_account("analyst")
    for list in ["/companies", "/people"] {
      for name in names_with_every_letter() {
        spellings = [name, unicode.upper(name), unicode.lower(name), unicode.nfd(name)]
        ids = spellings.map(spelling => ann.post(list, named("A {spelling} Z")).int_at("id"))
        for spelling in spellings {
          page = ann.get("{list}?name={spelling.percent_encode()}")
          expect rows_at(page, "items", ["id"]) == ids.map(id => "{id}")
        }
      }
    }
  })
}

// It takes them from Postgres's version of Unicode, so no alphabet is left out. The Korean
// syllables are all made in one way, so a few stand for the rest.
test "every character that can be typed in parts is found by each way of typing it" {
  with_server(() => {
    ann = new_account("analyst")
    composed = test_db.rows("""
      select chr(code) from generate_series(128, 196607) code
      where code not between 44096 and 57343 and chr(code) is not nfd normalized
      """)
      .filter_map(row => row[0])
    expect composed.size > 2000
    for chunk in composed.chunks(40) {
      name = chunk.join("")
      spellings = [name, unicode.nfd(name), unicode.nfc(name)]
      for spelling in spellings { _ = add_person(ann, spelling) }
      for spelling in spellings { expect found_by(ann, "/people", spelling) == spellings }
    }
  })
}

// ## The names of classes

test "a class can't be entered again under another spelling" {
  with_server(() => {
    ann = new_account("analyst")
    acme = add_company(ann, "Acme")
    ordinary = add_class(ann, acme, 100)
    give(ann, ordinary, "person", add_person(ann, "Pia"), 60)
    give(ann, ordinary, "person", add_person(ann, "Quinn"), 40)
    for name in ["ordinary", " ORDINARY ", "Ordi\u{200b}nary", "Ordinary"] {
      expect is_refused_as_repeat(try_class(ann, acme, name))
    }

    expect ann.get("/companies/{acme}/control").text_at("controller.name") == "Pia"
    expect ann.get("/companies/{acme}/owners").text_at("owners.1.stake.fraction") == "2/5"

    expect try_class(ann, acme, "Préférence").status() == 201
    expect is_refused_as_repeat(try_class(ann, acme, "Pre\u{301}fe\u{301}rence"))
    preference = add_class(ann, acme, 100, name: "Preference")
    for name in ["ordinary", "Ordinary"] {
      expect is_refused_as_repeat(ann.patch("/share-classes/{preference}", named(name)))
    }

    expect ann.patch("/share-classes/{ordinary}", named("ORDINARY")).text_at("name") == "ORDINARY"
    expect try_class(ann, add_company(ann, "Birch"), " ordinary").text_at("name") == " ordinary"
  })
}

test "a class can't be entered again with what pasted text carries" {
  with_server(() => {
    ann = new_account("analyst")
    acme = enter_group(ann, ["Acme"], [("Pia", "Acme", 60), ("Quinn", "Acme", 40)])
    pasted = [
      "\u{202a}Ordinary\u{202c}",
      "\u{2066}Ordinary\u{2069}",
      "Ordinary\u{fe0f}",
      "Ordinary\u{3164}",
      "Ordinary\u{7f}",
    ]
    for name in pasted { expect is_refused_as_repeat(try_class(ann, 1, name)) }
    expect ann.get("{acme}/control").text_at("controller.name") == "Pia"

    other = "/share-classes/{add_class(ann, 1, 100, name: "Preference")}"
    for name in pasted { expect is_refused_as_repeat(ann.patch(other, named(name))) }
  })
}

test "no spelling of a class's name is free for another class, and every other name is" {
  with_server(() => {
    ann = new_account("analyst")
    acme = add_company(ann, "Acme")
    other = "/share-classes/{add_class(ann, acme, 100)}"
    for name in names_with_every_letter() {
      expect try_class(ann, acme, name).status() == 201
      for spelling in [name, unicode.upper(name), unicode.lower(name), unicode.nfd(name)] {
        expect is_refused_as_repeat(try_class(ann, acme, spelling))
        expect is_refused_as_repeat(ann.patch(other, named(spelling)))
      }
    }

    expect try_class(ann, acme, "Série ﬁ 1").status() == 201
    for gap in unseen_characters() {
      expect is_refused_as_repeat(try_class(ann, acme, "{gap}Se{gap}\u{301}rie{gap}fi１{gap}"))
    }

    for name in ["Serie fi 1", "Sèrie fi 1", "Série-fi 1", "Série fi 1.", "Série fi 11"] {
      expect try_class(ann, acme, name).status() == 201
    }
  })
}

test "an invisible character is ignored wherever it stands, and its neighbors in Unicode aren't" {
  with_server(() => {
    ann = new_account("analyst")
    acme = add_company(ann, "Acme")

    // Each letter has two accents, which can be typed in either order.
    expect try_class(ann, acme, "ῴệ").status() == 201
    for typed in ["ω\u{301}\u{345}e\u{323}\u{302}", "ω\u{345}\u{301}e\u{302}\u{323}"] {
      chars = typed.char_list()
      for at in 0..=chars.size {
        for gap in [" ", "\u{34f}", "\u{200b}"] {
          name = text_of(chars[..at]) + gap + text_of(chars[at..])
          expect is_refused_as_repeat(try_class(ann, acme, name))
        }
      }
    }

    for (first, last) in invisible_ranges {
      for char in characters(max(first - 1, 0), first) + characters(last, last + 1) {
        if is_unseen(char) { continue }
        company = add_company(ann, "Birch")
        expect ["A", "A{char}"].map(name => try_class(ann, company, name).status()) == [201, 201]
      }
    }
  })
}

// Some characters stand for a whole word, so a name can be far longer once it's normalized.
test "the longest names are told apart by their last character" {
  with_server(() => {
    ann = new_account("analyst")
    acme = add_company(ann, "Acme")
    var rng = random.new(1), words = ""
    for _ in 0..199 {
      words.push_char(Char.of(u32(0x3300 + rng.below(88))) else panic("it's one"))
    }

    for start in [words, "\u{fdfa}".repeat(199)] {
      expect ["a", "b", "A"].map(last => try_class(ann, acme, start + last).status())
        == [201, 201, 409]
    }
  })
}

test "of analysts who give classes the same name at once, just one has their way" {
  with_server(() => {
    analysts = List.filled_by(4, _ => new_account("analyst"))
    acme = add_company(analysts[0], "Acme")
    renamed = ["A", "B"].map(name => add_class(analysts[0], acme, 100, name))
    spellings = ["Ordinary", "ordinary", "ORDINARY", "Ordi nary"]
    statuses = simulate(only: [], () => tasks.map_index(4, i => {
      if i >= 2 { return try_class(analysts[i], acme, spellings[i]).status() }
      analysts[i].patch("/share-classes/{renamed[i]}", named(spellings[i])).status()
    }))

    expect statuses.count(status => status < 300) == 1
    expect statuses.count(status => status == 409) == 3
    expect test_db.rows("select id from share_class where name ilike 'ordi%'").size == 1
  })
}

// ## Names that an older version stored

// The migrations from before blank and repeated names were refused.
const older_steps = 9

const stored_blanks: Sql = """
  insert into account (name, role) values (chr(8203), 'analyst');
  insert into company (name) values (chr(8203));
  insert into person (name) values (chr(8203));
  insert into share_class (company_id, name, issued, votes_per_share, capital_per_share)
    values (1, chr(8203), 100, 1, 1);
  insert into holding (share_class_id, holder_person_id, shares) values (1, 1, 60)
  """

const stored_pair: Sql = """
  insert into company (name) values ('Acme');
  insert into person (name) values ('Pia'), ('Quinn');
  insert into share_class (company_id, name, issued, votes_per_share, capital_per_share)
    values (1, 'Ordinary', 100, 1, 1), (1, 'ordinary', 100, 1, 1);
  insert into holding (share_class_id, holder_person_id, shares) values (1, 1, 60), (1, 2, 40)
  """

// Starts the server on a database from before the rules about names, in which Acme has "Ordinary"
// (class 1: Pia 60, Quinn 40) and "ordinary" (class 2: no holdings).
fn with_stored_pair(scene: fn()) { with_upgraded_server(older_steps, [stored_pair], scene) }

// The migrations from when only a few characters counted as invisible.
const steps_with_few_invisibles = 20

// In SQL's quotes.
const stored_report: Sql = `'{"company":{"id":1,"name":"Acme"},"threshold_percent":25.0000,"total_votes":"200","disclose":[{"person":{"id":1,"name":"Pia"},"stake":{"fraction":"4/5","percent":80.0000},"votes":"160","reasons":["stake","votes","control"]}],"excused":{"fraction":"0/1","percent":0.0000},"open":{"fraction":"0/1","percent":0.0000},"excused_gaps":[],"open_gaps":[],"vote_gaps":[],"possible":[],"unknown_person":[],"complete":true}'`

const stored_invisibles: Sql = """
  insert into company (name) values ('Acme'), ('Birch');
  insert into person (name) values ('Pia'), ('Quinn'), (chr(12644)), (chr(127));
  insert into share_class (company_id, name, issued, votes_per_share, capital_per_share) values
    (1, 'Ordinary', 100, 1, 1),
    (1, 'Ordinary' || chr(65039), 100, 1, 1),
    (2, chr(8234) || 'Ordinary' || chr(8236), 100, 1, 1);
  insert into holding (share_class_id, holder_person_id, shares)
    values (1, 1, 60), (1, 2, 40), (2, 1, 100);
  insert into sign_off (company_id, signed_by, signed_at, note, report)
    values (1, 1, '2027-01-06T09:00:00Z', chr(12644), {stored_report})
  """

test "an entry that already has a blank name can be found, reported on and corrected" {
  with_upgraded_server(older_steps, [stored_blanks], () => {
    (ann, blank) = (new_account("analyst"), "\u{200b}")
    expect admin().get("/accounts").text_at("items.1.name") == blank
    expect ann.get("/companies/1/share-classes").text_at("items.0.name") == blank
    for list in ["/companies", "/people"] {
      expect ann.get("{list}?name={blank.percent_encode()}").int_at("items.size") == 1
    }

    expect ann.get("/companies/1/control").text_at("controller.name") == blank
    expect ann.get("/companies/1/owners").text_at("owners.0.person.name") == blank
    expect ann.patch("/share-classes/1", `{"issued":60}`).text_at("name") == blank
    for path in ["/companies/1", "/people/1", "/share-classes/1"] {
      expect ann.get(path).text_at("name") == blank
      expect ann.patch(path, named("Ash")).text_at("name") == "Ash"
    }
  })
}

test "a pair of classes that's already stored counts as before, and can be corrected" {
  with_stored_pair(() => {
    ann = new_account("analyst")
    expect ann.get("/companies/1/owners").text_at("owners.0.stake.fraction") == "3/10"
    expect ann.patch("/share-classes/2", `{"issued":50}`).status() == 200
    expect ann.get("/companies/1/owners").text_at("owners.0.stake.fraction") == "2/5"
    expect is_refused_as_repeat(try_class(ann, 1, "ORDINARY"))
    expect ann.delete("/share-classes/2").status() == 204
    expect ann.get("/companies/1/owners").text_at("owners.0.stake.fraction") == "3/5"
  })
}

test "one of a stored pair can keep its name, but no class can take it" {
  with_stored_pair(() => {
    ann = new_account("analyst")
    (id, name) = each((1, "Ordinary"), (2, "ordinary"))
    path = "/share-classes/{id}"
    unchanged = json.object().put("name", name).put("issued", 200).finish()
    expect ann.patch(path, unchanged).int_at("issued") == 200
    expect is_refused_as_repeat(ann.patch(path, named("ORDINARY")))

    // The one that's left still has the name, whichever was entered first.
    expect ann.patch(path, named("Founder")).status() == 200
    expect is_refused_as_repeat(ann.patch(path, named(name)))
    expect is_refused_as_repeat(try_class(ann, 1, name))
    expect ann.patch("/share-classes/{3 - id}", named("ORDINARY")).status() == 200
  })
}

test "classes, names and notes that were stored with invisible characters outlast the upgrade" {
  with_upgraded_server(steps_with_few_invisibles, [stored_invisibles], () => {
    ann = new_account("analyst")
    summary = `"id":1,"signed_by":1,"signed_at":"2027-01-06T09:00:00.000Z","note":"` + "\u{3164}\""
    report = test_db.rows("select {stored_report}")[0][0] else panic("it isn't null")
    expect ann.get("/sign-offs/1").body == "\{{summary},\"report\":{report}}"
    expect ann.get("/companies/1/sign-offs").text_at("items.0.note") == "\u{3164}"
    expect ann.get("/sign-offs/1/changes").body == no_changes

    expect owners_of(ann, "/companies/1") == ["Pia 4/5", "Quinn 1/5"]
    for class in [1, 2] {
      expect ann.patch("/share-classes/{class}", `{"issued":200}`).status() == 200
    }

    expect owners_of(ann, "/companies/1") == ["Pia 2/5", "Quinn 1/10"]
    expect ann.patch("/share-classes/2", named("Ordinary\u{fe0f}")).status() == 200
    expect is_refused_as_repeat(ann.patch("/share-classes/2", named("Ordinary\u{fe0e}")))
    expect is_refused_as_repeat(try_class(ann, 2, "Ordinary"))

    for (person, blank) in [(3, "\u{3164}"), (4, "\u{7f}")] {
      expect rows_at(ann.get("/people?name={blank.percent_encode()}"), "items", ["id", "name"])
        == ["{person} {blank}"]
      expect ann.patch("/people/{person}", named(blank)).status() == 400
    }
  })
}
