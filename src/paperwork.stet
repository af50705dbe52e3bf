// Applies the catalog to one household: each procedure becomes an errand for the household, or one
// for each person who may go through it, and each paper becomes somebody's document.
import ./catalog { Catalog, Count, Group, OfficeId, PaperId, Procedure, ProcedureId }
import ./household { Document, Household, PersonId }

pub type DocumentId = index of Paperwork.documents
pub type ErrandId = index of Paperwork.errands

pub type Counts = SideTable<DocumentId, Size>

// Copies of a document that are put on the counter.
pub data Use { document: DocumentId, count: Count, is_surrendered: Bool }

// Any one of the choices meets the need.
pub data Need { choices: List<Use> }

pub data Grant { document: DocumentId, count: Count, is_by_post: Bool }

pub data Errand {
  procedure: ProcedureId,
  person: PersonId?,  // It's none for a household procedure.
  office: OfficeId,
  needs: List<Need>,
  grants: List<Grant>,
}

pub data Paperwork {
  documents: List<Document> = [],
  // How many copies of each document there are before the first visit.
  held: Counts = Counts.new(),
  errands: List<Errand> = [],
  goals: List<DocumentId> = [],
}

pub fn Paperwork.all_documents(self) -> List<DocumentId> {
  List.filled_by(@documents.size, index => DocumentId.at(@documents, index))
}

pub fn Paperwork.all_errands(self) -> List<ErrandId> {
  List.filled_by(@errands.size, index => ErrandId.at(@errands, index))
}

// Takes out what an errand surrenders, and puts in what it's given.
pub fn Paperwork.apply(self, edit held: Counts, errand: ErrandId, uses: [Use], with_post: Bool) {
  for use in uses {
    if use.is_surrendered { held[use.document] -= use.count }
  }

  for grant in @errands[errand].grants {
    if with_post or not grant.is_by_post { held[grant.document] += grant.count }
  }
}

pub fn Errand.issues(self, document: DocumentId) -> Bool {
  @grants.any(grant => grant.document == document)
}

pub fn Errand.accepts(self, document: DocumentId) -> Bool {
  @needs.any(need => need.choices.any(use => use.document == document))
}

pub fn Use.is_in(self, held: Counts) -> Bool { held[@document] >= @count }

pub fn Need.is_met_by(self, held: Counts) -> Bool { @choices.any(use => use.is_in(held)) }

// Whether there are copies for all the uses of one step. A copy can be shown and then surrendered,
// but it can't be surrendered twice.
pub fn can_afford(uses: [Use], held: Counts) -> Bool {
  uses.all(use => {
    same = uses.filter(other => other.is_surrendered and other.document == use.document)
    use.is_in(held) and same.sum(other => Int(other.count)) <= held[use.document]
  })
}

type Builder {
  known: read Catalog,
  family: read Household,
  work: Paperwork = Paperwork {},
  ids: Map<Document, DocumentId> = Map(),
}

pub fn of(known: Catalog, family: Household) -> Paperwork {
  var builder = Builder { known, family }
  builder.work.goals = family.goals.map(goal => builder.id(goal.paper, goal.owner))
  for id: ProcedureId, procedure in known.procedures {
    for person in builder.concerned(procedure.group, none, is_personal: false) {
      builder.add_errand(id, procedure, person)
    }
  }

  take builder.work
}

// The document that `person` uses as this paper: their own, or else the household's.
fn Builder.id(edit self, paper: PaperId, person: PersonId?) -> DocumentId {
  document = Document { paper, owner: if @known.papers[paper].is_personal { person } else { none } }
  if @ids.get(document) is some(id) { return id }

  @work.documents.push(document)
  @work.held.push(@family.held.get(document).map(count => Size(count)) else 0)
  id = DocumentId.at(@work.documents, @work.documents.size - 1)
  @ids[document] = id
  id
}

// Whom a line of a procedure is about, where none stands for the household. That's the group that
// the line names, or else `subject`. But a household's personal papers are those of every member.
fn Builder.concerned(
  self,
  group: Group?,
  subject: PersonId?,
  is_personal: Bool,
) -> List<PersonId?> {
  if group is none and (subject is not none or not is_personal) { return [subject] }
  @family.members(group else :everyone).map(person => some(person))
}

fn Builder.add_errand(edit self, id: ProcedureId, procedure: Procedure, subject: PersonId?) {
  var needs = List<Need>(), grants = List<Grant>()
  for requirement in procedure.requirements {
    is_personal = requirement.accepted.any(choice => @known.papers[choice.paper].is_personal)
    for person in @concerned(requirement.group, subject, is_personal) {
      choices = requirement.accepted.map(choice => Use {
        document: @id(choice.paper, person),
        count: choice.count,
        is_surrendered: choice.is_surrendered,
      })

      needs.push(Need { choices })
    }
  }

  for issue in procedure.issues {
    for person in @concerned(issue.group, subject, @known.papers[issue.paper].is_personal) {
      document = @id(issue.paper, person)
      grants.push(Grant { document, count: issue.count, is_by_post: issue.is_by_post })
    }
  }

  @work.errands.push(Errand {
    procedure: id,
    person: subject,
    office: procedure.office,
    needs,
    grants,
  })
}
