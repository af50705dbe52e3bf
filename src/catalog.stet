// What the volunteers have recorded: offices, papers, and the procedures that link them.
import ./phrases { Phrase }

pub type OfficeId = index of Catalog.offices
pub type PaperId = index of Catalog.papers
pub type ProcedureId = index of Catalog.procedures

// A number of copies of a paper.
pub type Count = u32 where it >= 1

// A German text, and its translations by language code. `origin` tells a volunteer where it's
// recorded, as in "name of paper passport".
pub data Wording { origin: Text, german: Text, translations: Map<Text, Text> = Map() }

pub data Language {
  code: Text,
  name: Text,
  is_right_to_left: Bool,
  phrases: Map<Phrase, Text> = Map(),
}

// How any office, paper or procedure is known. Files refer to it by its `id`.
pub data Label { id: Text, name: Wording, about: Wording? }

pub data Office { label: Label, address: Text }

// Each person has their own copy of a personal paper. Any other belongs to the whole household.
pub data Paper { label: Label, is_personal: Bool }

pub table Group | words: Str {
  everyone      | "each person"
  adults        | "each adult"
  children      | "each child"
}

pub table MemberKind | words: Str {
  adult              | "an adult"
  child              | "a child"
}

// One way to meet a requirement.
pub data Accepted { paper: PaperId, count: Count, is_surrendered: Bool }

// Any one of `accepted` will do, and earlier ones are preferred. If no group is named, the
// requirement applies to whoever the procedure is for.
pub data Requirement { accepted: List<Accepted>, group: Group? }

// A paper that a procedure hands out.
pub data Issue { paper: PaperId, count: Count, group: Group?, is_by_post: Bool }

pub data Procedure {
  label: Label,
  office: OfficeId,
  group: Group?,  // Who may go through it, each on their own. It's none for a household procedure.
  only_with: List<MemberKind>,  // It's open to a household that has a member of each kind.
  requirements: List<Requirement>,
  issues: List<Issue>,
}

pub data Catalog {
  languages: List<Language> = [],
  offices: List<Office> = [],
  papers: List<Paper> = [],
  procedures: List<Procedure> = [],
}

pub fn german() -> Language {
  Language { code: "de", name: "Deutsch", is_right_to_left: false }
}

pub fn Catalog.language(self, code: Str) -> Language? {
  if code == "de" { return german() }
  @languages.first_where(language => language.code == code)
}

pub fn Catalog.find_office(self, id: Str) -> OfficeId? {
  OfficeId.at(@offices, try @offices.find_where(office => office.label.id == id))
}

pub fn Catalog.find_paper(self, id: Str) -> PaperId? {
  PaperId.at(@papers, try @papers.find_where(paper => paper.label.id == id))
}

pub fn Catalog.find_procedure(self, id: Str) -> ProcedureId? {
  ProcedureId.at(@procedures, try @procedures.find_where(procedure => procedure.label.id == id))
}

pub fn Language.wording(self, phrase: Phrase) -> Wording {
  var wording = Wording { origin: "phrase {phrase.name}", german: phrase.german }
  if @phrases.get(phrase) is some(text) { wording.translations[@code] = text }
  wording
}

// Every text that a booklet in this language might need, and that has no translation.
pub fn Catalog.untranslated(self, language: Language) -> List<Wording> {
  var all = Phrase.all.map(phrase => language.wording(phrase))
  labels =
    @offices.map(it => it.label) + @papers.map(it => it.label) + @procedures.map(it => it.label)
  for label in labels {
    all.push(label.name)
    if label.about is some(about) { all.push(about) }
  }

  all.filter(wording => not wording.translations.has(language.code))
}
