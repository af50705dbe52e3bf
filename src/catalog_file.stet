// Reads a catalog from the volunteers' files. README.md describes the format.
import unicode
import ./catalog {
  Accepted, Catalog, Count, Group, Issue, Label, Language, MemberKind, Office, Paper, PaperId,
  Procedure, Requirement, Wording,
}
import ./entries { Entry, Field, Place, Source }
import ./phrases { Phrase }

// The kinds of entry. Each refers only to the kinds before it.
type Kind = language | office | paper | procedure

const translated: [Str] = ["name", "about"]

pub fn parse(sources: [Source]) -> Catalog {
  var all = List<Entry>()
  for source in sources { all.append(entries.parse(source)) }
  check_headings(all)

  var known = Catalog {}
  for kind in Kind.all {
    for entry in all {
      if entry.kind != kind.name { continue }
      match kind {
        :language => known.languages.push(parse_language(entry))
        :office => known.offices.push(parse_office(known, entry))
        :paper => known.papers.push(parse_paper(known, entry))
        :procedure => known.procedures.push(parse_procedure(known, entry))
      }
    }
  }

  known
}

fn check_headings(all: [Entry]) {
  var seen = Map<Text, Place>()
  for entry in all {
    if Kind.from_name(entry.kind) is none {
      fail entry.place.mistake("expected language, office, paper or procedure, not '{entry.kind}'")
    }

    if not entry.label.char_list().all(c => unicode.is_letter(c) or c.is_digit() or c == '-') {
      fail entry.place.mistake("'{entry.label}' may only have letters, digits and hyphens")
    }

    heading = "{entry.kind} {entry.label}"
    if seen.get(heading) is some(first) {
      fail entry.place.mistake("{heading} is already recorded at {first.text()}")
    }

    seen[heading] = entry.place
  }
}

fn parse_language(entry: Entry) -> Language {
  if entry.label == "de" { fail entry.place.mistake("German is built in") }
  entry.allow_only(["name", "direction"], ["phrase"])

  var is_right_to_left = false
  if entry.optional("direction") is some(direction) {
    is_right_to_left = match direction.value {
      "left to right" => false
      "right to left" => true
      else => fail direction.place.mistake("expected 'left to right' or 'right to left'")
    }
  }

  var language = Language {
    code: entry.label,
    name: entry.required("name").value,
    is_right_to_left,
  }

  for field in entry.all("phrase") {
    phrase = Phrase.from_name(field.qualifier)
      else fail field.place.mistake("the booklet has no '{field.head()}'")
    language.phrases[phrase] = entry.required(field.head()).value
  }

  language
}

fn parse_wording(known: Catalog, entry: Entry, key: Str) -> Wording {
  var wording = Wording {
    origin: "{key} of {entry.kind} {entry.label}",
    german: entry.required(key).value,
  }

  for field in entry.all(key) {
    code = field.qualifier
    if code.is_empty() { continue }
    if code == "de" {
      fail field.place.mistake("the German text is the plain '{key}'")
    }

    if known.language(code) is none { fail field.place.mistake("there's no language '{code}'") }
    wording.translations[code] = entry.required(field.head()).value
  }

  wording
}

fn parse_label(known: Catalog, entry: Entry) -> Label {
  Label {
    id: entry.label,
    name: parse_wording(known, entry, "name"),
    about: if entry.all("about").is_empty() { none } else { parse_wording(known, entry, "about") },
  }
}

fn parse_office(known: Catalog, entry: Entry) -> Office {
  entry.allow_only(["address"], translated)
  Office { label: parse_label(known, entry), address: entry.required("address").value }
}

fn parse_paper(known: Catalog, entry: Entry) -> Paper {
  entry.allow_only(["for"], translated)
  owner = entry.required("for")
  is_personal = match owner.value {
    "each person" => true
    "household" => false
    else => fail owner.place.mistake("expected 'household' or 'each person'")
  }

  Paper { label: parse_label(known, entry), is_personal }
}

const group_choices = "'each person', 'each adult' or 'each child'"

fn find_group(words: Str) -> Group? { Group.all.first_where(group => group.words == words) }

// Reads the group in "needs from each child" or "gives to each adult".
fn parse_group(field: Field, preposition: Str) -> Group? {
  if field.qualifier.is_empty() { return none }
  if field.qualifier.strip_prefix("{preposition} ") is some(words)
      and find_group(words) is some(group) {
    return group
  }

  fail field.place.mistake("expected '{field.key} {preposition}' and then {group_choices}")
}

// Reads "passport" or "2 photo".
pub fn parse_copies(known: Catalog, text: Str, place: Place) -> (PaperId, Count) {
  (digits, id) = match unicode.words(text) {
    [only] => ("1", only)
    [first, second] => (first, second)
    else => fail place.mistake("expected a paper, or a number and a paper, not '{text}'")
  }

  count = parse_count(digits) else fail place.mistake("'{digits}' isn't a number of copies")
  paper = known.find_paper(id) else fail place.mistake("the catalog has no paper '{id}'")
  (paper, count)
}

fn parse_count(digits: Str) -> Count? { Count.of(try digits.parse_digits(10)) }

// Reads "show passport or surrender 2 photo". Each choice has its own verb, so that nobody has to
// guess which papers the office keeps.
fn parse_accepted(known: Catalog, text: Str, place: Place) -> List<Accepted> {
  var accepted = List<Accepted>()
  for choice in unicode.words(text).join(" ").split_text(" or ") {
    (verb, rest) = choice.cut(' ')
    is_surrendered = match verb {
      "show" => false
      "surrender" => true
      else => fail place.mistake("expected 'show' or 'surrender' at the start of '{choice}'")
    }

    (paper, count) = parse_copies(known, rest else "", place)
    accepted.push(Accepted { paper, count, is_surrendered })
  }

  accepted
}

fn parse_requirements(known: Catalog, entry: Entry) -> List<Requirement> {
  var requirements = List<Requirement>()
  for field in entry.all("needs") {
    group = parse_group(field, "from")
    for part in field.parts() {
      requirements.push(Requirement { accepted: parse_accepted(known, part, field.place), group })
    }
  }

  requirements
}

fn parse_issues(known: Catalog, entry: Entry) -> List<Issue> {
  var issues = List<Issue>()
  for field in entry.all("gives") + entry.all("posts") {
    group = parse_group(field, "to")
    for part in field.parts() {
      (paper, count) = parse_copies(known, part, field.place)
      issues.push(Issue { paper, count, group, is_by_post: field.key == "posts" })
    }
  }

  if issues.is_empty() {
    fail entry.place.mistake("procedure {entry.label} has no 'gives' or 'posts'")
  }

  issues
}

fn parse_only_with(entry: Entry) -> List<MemberKind> {
  var kinds = List<MemberKind>()
  for field in entry.all("only") {
    for part in field.parts() {
      kind = MemberKind.all.first_where(it => it.words == part)
        else fail field.place.mistake("expected 'an adult' or 'a child', not '{part}'")
      kinds.push(kind)
    }
  }

  kinds
}

fn parse_procedure(known: Catalog, entry: Entry) -> Procedure {
  entry.allow_only(["office", "for", "only with"], ["name", "about", "needs", "gives", "posts"])
  at = entry.required("office")
  office = known.find_office(at.value) else fail at.place.mistake("there's no office '{at.value}'")
  subject = entry.required("for")
  group = find_group(subject.value)
  if group is none and subject.value != "household" {
    fail subject.place.mistake("expected 'household', {group_choices}")
  }

  Procedure {
    label: parse_label(known, entry),
    office,
    group,
    only_with: parse_only_with(entry),
    requirements: parse_requirements(known, entry),
    issues: parse_issues(known, entry),
  }
}
