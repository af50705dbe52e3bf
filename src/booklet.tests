import random
import ./cases { Case }
import ./catalog { Language, MemberKind, Procedure }
import ./model
import ./planner
import ./reader

fn booklet_of(case: Case) -> Booklet {
  plan = planner.plan(case.work)
  write(case.known, case.family, plan.map, obstacles.explain(plan))
}

// What a reader sees on each sheet, with a bar between the pieces of text.
fn sheets(booklet: Booklet) -> List<Text> {
  reader.pieces(booklet.page.text()).map(sheet => sheet.join(" | "))
}

fn sample(people: Str) -> Case {
  cases.of(
    "pass photo number card LEASE",
    [
      "register at hall for household; needs: show pass, surrender LEASE; posts: number",
      "studio at shop for each person; gives: 4 photo",
      "apply at police for each person; needs: show number, surrender 2 photo; gives: card",
    ],
    people,
  )
}

const family = "; holds: LEASE, pass; wants: card\nadult Ann; holds: 2 photo\nchild Bo"

test "each visit has its sheet, with what to bring and what to do" {
  booklet = booklet_of(sample(family))
  expect booklet.untranslated.is_empty()
  expect sheets(booklet) == [
    "Ihr Weg durch die Ämter | Test | Ann | Bo | Ihre Besuche | {Phrase.intro.german} | "
      + "hall | shop | police | Diese Papiere haben Sie am Ende | card | Ann | Bo",
    "Besuch 1 | hall | Markt 1 | Bitte mitbringen | pass | ☐ 1 × Ann | ☐ 1 × Bo | "
      + "LEASE | ☐ 1 × | Wird dort einbehalten | Das erledigen Sie dort | "
      + "register | Einmal für den ganzen Haushalt | Sie geben ab | LEASE | "
      + "Später kommt mit der Post | number | Ann | Bo",
    "Besuch 2 | shop | Markt 1 | Bitte mitbringen | Sie müssen keine Papiere mitbringen. | "
      + "Das erledigen Sie dort | studio | Für | Bo | Sie erhalten | photo | 4 × Bo",
    "Besuch 3 | police | Markt 1 | Bitte mitbringen | number | ☐ 1 × Ann | ☐ 1 × Bo | "
      + "{Phrase.wait.german} | Beantragt bei Besuch 1 | "
      + "photo | ☐ 2 × Ann | ☐ 2 × Bo | Wird dort einbehalten | Das erledigen Sie dort | "
      + "apply | Für | Ann | Bo | Sie geben ab | photo | 2 × Ann | 2 × Bo | Sie erhalten | card | Ann | Bo",
  ]
}

test "if only some of the copies are kept, the list says how many" {
  case = cases.of(
    "A X",
    ["p at hall for household; needs: show 3 A, surrender A; gives: X"],
    "; holds: 3 A; wants: X\nadult Ann",
  )
  expect sheets(booklet_of(case))[1].contains("A | ☐ 3 × | Wird dort einbehalten 1 |")
}

// The bring-along list for a household procedure with this requirement.
fn brought(requirement: Str, household_holds: Str, ann_holds: Str, bo_holds: Str) -> Text {
  case = cases.of(
    "LETTER card pass X",
    ["register at hall for household; needs: {requirement}; gives: X"],
    "; holds: {household_holds}; wants: X\nadult Ann; holds: {ann_holds}\nadult Bo; holds: {bo_holds}",
  )

  sheet = reader.pieces(booklet_of(case).page.text())[1]
  if sheet[0] != "Besuch 1" { return "no visit" }
  sheet[4..].join(" ").cut_text(" {Phrase.tasks.german}").0.replace(Phrase.kept.german, "kept")
}

test "a household paper is brought once for everyone, or else everyone brings their own" {
  either = each("surrender LETTER or show card", "show card or surrender LETTER")
  expect brought(either, "2 LETTER", "pass", "pass") == "LETTER ☐ 1 × kept"
  expect brought(either, "LETTER", "card", "pass") == "LETTER ☐ 1 × kept"
  expect brought(either, "LETTER", "pass", "card") == "LETTER ☐ 1 × kept"
  expect brought(either, "LETTER", "card", "card") == "card ☐ 1 × Ann ☐ 1 × Bo"
  expect brought("{either} or show pass", "LETTER", "card", "pass")
    == "card ☐ 1 × Ann pass ☐ 1 × Bo"

  expect brought("surrender 2 LETTER or show card", "2 LETTER", "pass", "pass")
    == "LETTER ☐ 2 × kept"
  expect brought("surrender 2 LETTER or show card", "LETTER", "card", "pass") == "no visit"
  expect brought("{either}, {either}", "3 LETTER", "pass", "pass") == "LETTER ☐ 2 × kept"
  expect brought("surrender card or surrender LETTER", "LETTER", "card", "pass")
    == "LETTER ☐ 1 × kept"
  expect brought("surrender card or show LETTER", "LETTER", "card", "card") == "LETTER ☐ 1 ×"
  expect brought("show card or show LETTER", "LETTER", "card", "pass") == "LETTER ☐ 1 ×"
}

test "nobody waits for a letter that they've already handed in" {
  case = cases.of(
    "card STAMP X",
    [
      "order at hall for each person; posts: card",
      "swap at police for each person; needs: surrender card; gives: card, STAMP",
      "open at bank for household; needs: show card, show STAMP; gives: X",
    ],
    "; wants: X\nadult Ann",
  )

  all = sheets(booklet_of(case))
  expect all[2].contains(Phrase.wait.german)
  expect all[3].contains("Bitte mitbringen | card | ☐ 1 × Ann | STAMP | ☐ 1 × | Das erledigen")
}

test "an awaited paper is on the cover, and its warning says that it was requested earlier" {
  people = "; done: register; wants: card\nadult Ann; holds: 2 photo; awaits: number"
    + "\nchild Bo; holds: number, photo; awaits: number, 3 photo"
  all = sheets(booklet_of(sample(people)))
  expect all[0].contains(
    "police | Darauf warten Sie noch | photo | 3 × Bo | number | Ann | Bo | Diese Papiere"
  )

  wait = "{Phrase.wait.german} | Schon früher beantragt"
  expect all[1].contains(
    "Bitte mitbringen | number | ☐ 1 × Ann | {wait} | photo | ☐ 2 × Ann | Wird dort einbehalten | "
      + "number | ☐ 1 × Bo | photo | ☐ 2 × Bo | Wird dort einbehalten | {wait} | Das erledigen"
  )
}

test "an awaited goal is promised without a visit" {
  expect sheets(
    booklet_of(sample("; holds: LEASE, pass; awaits: number; wants: number\nadult Ann"))
  )
    == [
      "Ihr Weg durch die Ämter | Test | Ann | Ihre Besuche | Zurzeit ist kein Besuch geplant. | "
        + "Darauf warten Sie noch | number | Ann | Diese Papiere haben Sie am Ende | number | Ann",
    ]
}

test "a goal that's left out is on the cover, and explained on the last sheet" {
  expect sheets(booklet_of(sample("; holds: pass; wants: number\nadult Ann"))) == [
    "Ihr Weg durch die Ämter | Test | Ann | Ihre Besuche | Zurzeit ist kein Besuch geplant. | "
      + "Noch offen | {Phrase.advice.german} | number | Ann",
    "Für die Beratung | „LEASE“ fehlt | Kein eingetragenes Verfahren stellt es in diesem Fall aus. | "
      + "Deshalb offen: „number“ (Ann)",
  ]
}

test "a family that has only the printed page gets what its cover promises" {
  set_time_limit(120s)
  is_halfway = each(false, true)
  has_appointment = each(false, true)
  var waits = 0, partly_kept = 0, open = 0
  for seed in 0..2400 {
    var town = match seed % 30 {
      0 => model.city(u64(seed))
      1..=9 => model.town(u64(seed))
      else => model.village(u64(seed))
    }

    if is_halfway { town = town.halfway(u64(seed)) }
    if has_appointment { town = town.with_any_appointment(u64(seed)) }
    printed = reader.read_back(town, booklet_of(town.case).page.text())
    expect (seed, model.has_all(reader.follow(town, printed), printed.promised)) == (seed, true)
    expect printed.offices == printed.sheets.map(sheet => sheet.office)
    expect printed.awaited == town.awaited

    // Nothing is printed twice, whether it's the household's or one person's.
    jobs = printed.sheets.flat_map(sheet => sheet.tasks.flat_map(task => task.jobs))
    expect Set.of(jobs).size == jobs.size

    // Each goal is either promised or named as open, and the last sheet explains the open ones.
    expect (printed.promised + printed.open).sorted() == town.goals.sorted()
    explained = printed.for_volunteers
      .filter_map(line => line.strip_prefix("Deshalb offen: "))
      .flat_map(goals => goals.split_text(", ").list())
      .map(goal => goal.replace("„", "").replace("“", "").replace(" (", "/").replace(")", ""))
    expect Set.of(explained) == Set.of(printed.open)

    items = printed.sheets.flat_map(sheet => sheet.bring)
    waits += items.count(item => item.after is not none)
    partly_kept += items.count(item => 0 < item.kept < item.count)
    open += printed.open.size
  }

  expect waits > 30 and partly_kept > 10 and open > 500
}

fn page_for(known: Catalog, people: Household) -> Text {
  booklet_of(Case { known, family: people, work: paperwork.of(known, people) }).page.text()
}

test "a procedure that isn't open to the household might as well not be recorded" {
  set_time_limit(120s)
  var changed = 0
  for seed in 0..1000 {
    case = model.village(u64(seed)).case
    kinds = case.family.people.map(person => if person.is_child { "child" } else { "adult" })
    var rng = random.new(u64(seed + 1000)), marked = copy case.known, open = List<Procedure>()
    for p, procedure in case.known.procedures {
      named = MemberKind.all.filter(_ => rng.below(2) == 0)
      marked.procedures[p].only_with = named
      if named.all(kind => kinds.has(kind.name)) { open.push(procedure) }
    }

    expected = page_for(Catalog { ..case.known, procedures: open }, case.family)
    expect (seed, page_for(marked, case.family)) == (seed, expected)
    if expected != page_for(case.known, case.family) { changed += 1 }
  }

  expect changed > 100
}

test "a translation stands beside the German, and a missing one is reported once" {
  var case = sample(family)
  translated = Map.of(Phrase.all, phrase => (phrase, Text("عبارة")))
  case.family.language = Language {
    code: "ar",
    name: "العربية",
    is_right_to_left: true,
    phrases: translated,
  }

  for edit office in case.known.offices { office.label.name.translations["ar"] = "مكتب" }
  for edit procedure in case.known.procedures { procedure.label.name.translations["ar"] = "معاملة" }
  for edit paper in case.known.papers[1..] { paper.label.name.translations["ar"] = "ورقة" }
  case.known.papers[0].label.name.translations["en"] = "Passport"

  booklet = booklet_of(case)
  expect booklet.page.text()
    .contains("<span>Besuch 2</span><span lang='ar' dir='rtl'>عبارة 2</span>")
  expect sheets(booklet)[1]
    .contains("Bitte mitbringen | عبارة | pass | ☐ 1 × Ann | ☐ 1 × Bo | LEASE | ورقة |")
  expect booklet.untranslated.map(wording => wording.origin) == ["name of paper pass"]
}

// Gives the label a description, and translates its two texts unless they're among the `missing`.
fn translate(edit label: Label, missing: Set<Text>) {
  var about = Wording { origin: "about of {label.id}", german: "Über {label.id}" }
  if not missing.has(about.german) { about.translations["en"] = "en:{about.german}" }
  if not missing.has(label.id) { label.name.translations["en"] = "en:{label.id}" }
  label.about = about
}

test "every text on the family's sheets is translated, or else the volunteer is told" {
  set_time_limit(120s)
  var printed = Set<Text>()
  for seed in 0..400 {
    town = model.village(u64(seed))
    var rng = random.new(u64(seed))
    var case = if seed < 300 { town.case } else { town.halfway(u64(seed)).case }
    ids = case.known.offices.map(it => it.label.id)
      + case.known.papers.map(it => it.label.id)
      + case.known.procedures.map(it => it.label.id)
    texts = Phrase.all.map(phrase => Text(phrase.german)) + ids + ids.map(id => "Über {id}")
    missing = Set.of(texts.filter(_ => rng.below(4) == 0))

    for edit office in case.known.offices { translate(edit office.label, missing) }
    for edit paper in case.known.papers { translate(edit paper.label, missing) }
    for edit procedure in case.known.procedures { translate(edit procedure.label, missing) }
    german = reader.pieces(booklet_of(case).page.text())

    translated = Phrase.all.filter(phrase => not missing.has(phrase.german))
    phrases = Map.of(translated, phrase => (phrase, "en:{phrase.german}"))
    case.family.language = Language {
      code: "en",
      name: "English",
      is_right_to_left: false,
      phrases,
    }

    booklet = booklet_of(case)

    var expected = List<List<Text>>(), warned = Set<Text>()
    for sheet in german {
      var pieces = List<Text>()
      for piece in sheet {
        pieces.push(piece)
        if sheet[0] == "Für die Beratung" { continue }

        // Some phrases have a number after them.
        text = texts.first_where(
          text => piece == text or piece.strip_prefix("{text} ")?.to_int() is not none
        ) else {
          is_name = case.family.people.any(person => person.name == piece) or piece == "Test"
          expect is_name or piece == "Markt 1" or piece.contains("×")
          continue
        }

        printed.add(text)
        if missing.has(text) { warned.add(text) } else { pieces.push("en:{piece}") }
      }

      expected.push(pieces)
    }

    expect reader.pieces(booklet.page.text()) == expected
    expect booklet.untranslated.map(wording => wording.german).sorted() == warned.keys().sorted()

    // The check command lists them all beforehand, whether or not this booklet uses them.
    listed = case.known.untranslated(case.family.language).map(wording => wording.german)
    expect listed.sorted() == missing.keys().sorted()
  }

  expect Phrase.all.all(phrase => printed.has(phrase.german))
}

test "a name can't add markup" {
  page = booklet_of(sample(family.replace("Ann", "<script>&"))).page
  expect page.text().contains("&lt;script&gt;&amp;") and not page.text().contains("<script>")
}
