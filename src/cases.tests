// A short way to write a catalog and a household in a test.
import ./catalog { Catalog }
import ./catalog_file
import ./entries { Source }
import ./household { Household }
import ./paperwork { DocumentId, ErrandId, Paperwork }
import ./roadmap { Visit }

pub data Case { known: Catalog, family: Household, work: Paperwork }

// `papers` lists ids, and those in capitals are the household's. Each procedure is a line such as
// "apply at hall for each person; needs: show a; gives: b".
pub fn catalog_text(papers: Str, procedures: [Str]) -> Text {
  var text = "", offices = Set<Text>()
  for id in papers.words() {
    owner = if id == id.upper_ascii() { "household" } else { "each person" }
    text.add("paper {id}\n name: {id}\n for: {owner}\n")
  }

  for line in procedures {
    (id, some(rest)) = line.cut_text(" at ") else panic("a procedure has an office")
    (office, some(fields)) = rest.cut_text(" for ") else panic("a procedure is for someone")
    text.add("procedure {id}\n name: {id}\n office: {office}\n for: {fields.replace(";", "\n")}\n")
    offices.add(office)
  }

  for id in offices { text.add("office {id}\n name: {id}\n address: Markt 1\n") }
  text
}

// `people` is the household's file from its second field on, with a semicolon before each field.
pub fn household_text(people: Str) -> Text {
  "household Test\n language: de\n{people.replace(";", "\n")}"
}

// The headings of the adults P0, P1 and so on, for the end of `people`.
pub fn adults(count: Size) -> Text { List.filled_by(count, n => "\nadult P{n}").join("") }

pub fn of(papers: Str, procedures: [Str], people: Str) -> Case {
  known = catalog_file.parse([Source { file: "catalog", text: catalog_text(papers, procedures) }])
  with_file(known, household_text(people))
}

// `text` is the household's whole file.
pub fn with_file(known: Catalog, text: Str) -> Case {
  family = household.parse(known, Source { file: "household", text })
  work = paperwork.of(known, family)
  Case { known, family, work }
}

fn Case.owned(self, id: Str, owner: household.PersonId?) -> Text {
  if owner is some(person) { "{id}/{@family.people[person].name}" } else { id }
}

// Returns "LEASE" or "photo/Ann".
pub fn Case.document(self, id: DocumentId) -> Text {
  document = @work.documents[id]
  @owned(@known.papers[document.paper].label.id, document.owner)
}

// Returns "register" or "apply/Ann".
pub fn Case.errand(self, id: ErrandId) -> Text {
  errand = @work.errands[id]
  @owned(@known.procedures[errand.procedure].label.id, errand.person)
}

pub fn Case.find_errand(self, name: Str) -> ErrandId {
  for id: ErrandId, _ in @work.errands {
    if @errand(id) == name { return id }
  }

  panic("the test names an errand that exists")
}

// Returns "register apply/Ann, collect/Ann", with a comma between visits.
pub fn Case.outline(self, visits: [Visit]) -> Text {
  visits.map(visit => visit.steps.map(step => @errand(step.errand)).join(" ")).join(", ")
}
