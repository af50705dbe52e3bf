// A household: its members, where it stands, and the papers that it wants.
import unicode
import ./catalog { Catalog, Count, Group, Language, OfficeId, PaperId, ProcedureId }
import ./catalog_file
import ./entries { Entry, Field, Place, Source }
import ./faithful

pub type PersonId = index of Household.people

pub data Person { name: Text, is_child: Bool }

// A paper and whose it is. One that belongs to the whole household has no owner.
pub data Document { paper: PaperId, owner: PersonId? }

// A procedure and who has gone through it. That's none for a household procedure.
pub data Done { procedure: ProcedureId, person: PersonId? }

pub data Household {
  name: Text,
  language: Language,
  people: List<Person>,
  held: Map<Document, Count> = Map(),
  awaited: Map<Document, Count> = Map(),  // These are in the post, and aren't among the held.
  done: List<Done> = [],
  goals: List<Document> = [],  // In the file's order. If two goals compete, the earlier one wins.
  appointment: OfficeId? = none,
}

pub fn Household.members(self, group: Group) -> List<PersonId> {
  claim result.map(id => some(Int(id))) == faithful.members(@people, group)
  claim every n, person in @people {
    faithful.belongs(person, group) == any id in result { Int(id) == n }
  }

  var members = List<PersonId>()
  for id: PersonId, person in @people {
    is_member = match group {
      :everyone => true
      :adults => not person.is_child
      :children => person.is_child
    }

    if is_member { members.push(id) }
  }

  members
}

// Reads a household's file. README.md describes the format.
pub fn parse(known: Catalog, source: Source) -> Household {
  all = entries.parse(source)
  top = all.first() else fail Place { file: source.file, line: 1 }.mistake(no_heading)
  if top.kind != "household" { fail top.place.mistake(no_heading) }
  top.allow_only(["language", "appointment", "holds", "awaits", "done", "wants"])

  code = top.required("language")
  language = known.language(code.value)
    else fail code.place.mistake("the catalog has no language '{code.value}'")

  var family = Household { name: top.label, language, people: parse_people(all[1..]) }
  if family.people.is_empty() {
    fail top.place.mistake("the household has no 'adult' or 'child'")
  }

  if top.optional("appointment") is some(field) {
    family.appointment = parse_appointment(known, field)
  }

  family.add_fields(known, top, none)
  for id in family.members(:everyone) { family.add_fields(known, all[Int(id) + 1], id) }
  if family.goals.is_empty() { fail top.place.mistake("nobody 'wants' a paper") }

  family
}

const no_heading = "the file has to begin with 'household' and a name"

fn parse_appointment(known: Catalog, field: Field) -> OfficeId {
  if field.parts().size > 1 {
    fail field.place.mistake("an appointment is at one office, not '{field.value}'")
  }

  known.find_office(field.value)
    else fail field.place.mistake("the catalog has no office '{field.value}'")
}

fn parse_people(listed: [Entry]) -> List<Person> {
  var people = List<Person>(), names = Set<Text>()
  for entry in listed {
    if entry.kind != "adult" and entry.kind != "child" {
      fail entry.place.mistake("expected 'adult' or 'child', not '{entry.kind}'")
    }

    entry.allow_only(["holds", "awaits", "done", "wants"])
    key = unicode.name_key(entry.label)
    if names.has(key) {
      fail entry.place.mistake("the booklet couldn't tell two people called '{entry.label}' apart")
    }

    names.add(key)
    people.push(Person { name: entry.label, is_child: entry.kind == "child" })
  }

  people
}

// Adds what's listed in the entry of one person, or else of the household.
fn Household.add_fields(edit self, known: Catalog, entry: Entry, person: PersonId?) {
  for field in entry.fields {
    if field.key == "language" or field.key == "appointment" { continue }
    for part in field.parts() {
      if field.key == "done" {
        @add_done(known, part, person, field.place)
      } else {
        @add_paper(known, part, person, field)
      }
    }
  }
}

fn Household.add_paper(edit self, known: Catalog, part: Str, person: PersonId?, field: Field) {
  (paper, count) = catalog_file.parse_copies(known, part, field.place)
  for document in @documents(known, paper, person, field) {
    if field.key == "wants" {
      if count > 1 {
        fail field.place.mistake("a goal is one copy of a paper, not '{part}'")
      }

      @goals.push_unique(document)
      continue
    }

    edit copies = if field.key == "holds" { @held } else { @awaited }
    if copies.has(document) {
      // Adding the two up could count on a copy that doesn't exist.
      state = if field.key == "holds" { "held" } else { "awaited" }
      fail field.place.mistake("'{known.papers[paper].label.id}' is already listed as {state}")
    }

    copies[document] = count
  }
}

// A personal procedure that's listed under the household's heading stands for its whole group.
fn Household.add_done(edit self, known: Catalog, id: Str, person: PersonId?, place: Place) {
  procedure =
    known.find_procedure(id) else fail place.mistake("the catalog has no procedure '{id}'")
  var people: List<PersonId?> = [person]
  if known.procedures[procedure].group is some(group) {
    if person is none {
      people = @members(group).map(member => some(member))
    } else if person is some(member) and not @members(group).has(member) {
      fail place.mistake("'{id}' is for {group.words}, so it isn't for {@people[member].name}")
    }
  } else if person is not none {
    fail place.mistake("'{id}' is a household procedure, so list it under 'household'")
  }

  for member in people {
    done = Done { procedure, person: member }
    if @done.has(done) { fail place.mistake("'{id}' is already listed as done") }
    @done.push(done)
  }
}

// A personal paper that's listed under the household's heading stands for each member's copy.
fn Household.documents(
  self,
  known: Catalog,
  paper: PaperId,
  person: PersonId?,
  field: Field,
) -> List<Document> {
  is_personal = known.papers[paper].is_personal
  if is_personal and person is none {
    return @members(:everyone).map(owner => Document { paper, owner })
  }

  if not is_personal and person is not none {
    id = known.papers[paper].label.id
    fail field.place.mistake("'{id}' is a household paper, so list it under 'household'")
  }

  [Document { paper, owner: person }]
}
