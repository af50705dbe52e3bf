// Applies the catalog to one household: each procedure becomes an errand for the household, or one
// for each person who may go through it, and each paper becomes somebody's document.
import ./catalog {
  Catalog, Count, Group, Issue, OfficeId, PaperId, Procedure, ProcedureId, Requirement,
}
import ./faithful { position }
import ./household { Document, Done, Household, PersonId }

pub type DocumentId = index of Paperwork.documents
pub type ErrandId = index of Paperwork.errands

pub type Counts = SideTable<DocumentId, Size>

// Copies of a document that are put on the counter.
pub data Use { document: DocumentId, count: Count, is_surrendered: Bool }

// Any one of the choices meets the need. A joint requirement is met by one household paper, or else
// by a personal one from every member. It's a need for each member, and those stand side by side,
// with the requirement's position in its procedure as `joint`.
pub data Need { choices: List<Use>, joint: Int? }

pub data Grant { document: DocumentId, count: Count, is_by_post: Bool }

pub data Errand {
  procedure: ProcedureId,
  person: PersonId?,  // It's none for a household procedure.
  office: OfficeId,
  needs: List<Need>,
  grants: List<Grant>,
}

pub data Paperwork {
  documents: List<Document> = [],
  // How many copies of each document there are before the first visit, once the post has come.
  held_or_awaited: Counts = Counts.new(),
  awaited: Counts = Counts.new(),  // How many of those are still in the post.
  errands: List<Errand> = [],      // Those that are done aren't among them.
  done: List<Errand> = [],         // These only explain where a paper went.
  goals: List<DocumentId> = [],
  appointment: OfficeId? = none,
}

pub fn Paperwork.all_documents(self) -> List<DocumentId> {
  List.filled_by(@documents.size, index => DocumentId.at(@documents, index))
}

pub fn Paperwork.all_errands(self) -> List<ErrandId> {
  List.filled_by(@errands.size, index => ErrandId.at(@errands, index))
}

// Takes out what an errand surrenders, and puts in what it's given.
pub fn Paperwork.apply(self, edit held: Counts, errand: ErrandId, uses: [Use], with_post: Bool) {
  for use in uses {
    if use.is_surrendered { held[use.document] -= use.count }
  }

  for grant in @errands[errand].grants {
    if with_post or not grant.is_by_post { held[grant.document] += grant.count }
  }
}

pub fn Errand.issues(self, document: DocumentId) -> Bool {
  @grants.any(grant => grant.document == document)
}

pub fn Errand.accepts(self, document: DocumentId) -> Bool {
  @needs.any(need => need.choices.any(use => use.document == document))
}

// Whether the need at `n` is part of the same joint requirement as the one before it.
pub fn Errand.is_joined(self, n: Size) -> Bool {
  @needs.get(n)?.joint is some(joint) and @needs.get(n - 1)?.joint == joint
}

// Whether it's a household paper that's used.
pub fn Paperwork.is_shared(self, use: Use) -> Bool { @documents[use.document].owner is none }

pub fn Use.shown(self) -> Use { Use { ..self, is_surrendered: false } }

pub fn Use.is_in(self, held: Counts) -> Bool { held[@document] >= @count }

pub fn Need.is_met_by(self, held: Counts) -> Bool { @choices.any(use => use.is_in(held)) }

// Whether there are copies for all the uses of one step. A copy can be shown and then surrendered,
// but it can't be surrendered twice.
pub fn can_afford(uses: [Use], held: Counts) -> Bool {
  uses.all(use => {
    same = uses.filter(other => other.is_surrendered and other.document == use.document)
    use.is_in(held) and same.sum(other => Int(other.count)) <= held[use.document]
  })
}

// Numbers the documents.
type Register { documents: List<Document> = [], ids: Map<Document, DocumentId> = Map() }
  claim every document, id in @ids { @documents.get(Int(id)) == document }
  claim every d, document in @documents { @ids.get(document) is some(id) and Int(id) == d }

fn Register.add(edit self, document: Document) {
  if @ids.has(document) { return }
  @documents.push(document)
  @ids[document] = DocumentId(@documents.size - 1)
}

fn Register.id(self, document: Document) -> DocumentId {
  claim @documents.get(Int(result)) == document

  @ids.get(document) else panic("every paper is registered for each of its owners")
}

type Builder { known: read Catalog, family: read Household, register: Register }

pub fn of(known: Catalog, family: Household) -> Paperwork {
  claim faithful.is_paperwork(known, family, result)

  var register = Register {}
  for paper: PaperId, kind in known.papers {
    for owner in concerned(family, none, none, kind.is_personal) {
      register.add(Document { paper, owner })
    }
  }

  builder = Builder { known, family, register }
  Paperwork {
    documents: register.documents,
    held_or_awaited: Counts {
      items: register.documents.map(
        document => Size(family.held.get(document) else 0) + (family.awaited.get(document) else 0)
      ),
    },
    awaited: Counts {
      items: register.documents.map(document => Size(family.awaited.get(document) else 0)),
    },
    goals: family.goals.map(goal => register.id(goal)),
    errands: builder.errands(),
    done: family.done.map(done => builder.errand(done.procedure, done.person)),
    appointment: family.appointment,
  }
}

// Whom a line of a procedure is about, where none stands for the household. That's the group that
// the line names, or else `subject`. But a household's personal papers are those of every member.
fn concerned(
  family: Household,
  group: Group?,
  subject: PersonId?,
  is_personal: Bool,
) -> List<PersonId?> {
  claim result.map(person => position(person))
    == faithful.concerned(family, group, position(subject), is_personal)

  if group is none and (subject is not none or not is_personal) { return [subject] }
  family.members(group else :everyone).map(person => some(person))
}

// The document that `person` uses as this paper: their own, or else the household's.
fn Builder.id(self, paper: PaperId, person: PersonId?) -> DocumentId {
  claim faithful.names(
    @register.documents,
    result,
    paper,
    faithful.owner(@known, paper, position(person)),
  )

  @register.id(Document {
    paper,
    owner: if @known.papers[paper].is_personal { person } else { none },
  })
}

fn Builder.need(self, requirement: Requirement, person: PersonId?, joint: Int?) -> Need {
  claim faithful.is_need(@register.documents, result, faithful.Asked {
    choices: faithful.choices(@known, requirement, position(person)),
    joint,
  })

  Need {
    choices: requirement.accepted.map(choice => Use {
      document: @id(choice.paper, person),
      count: choice.count,
      is_surrendered: choice.is_surrendered,
    }),
    joint,
  }
}

// `r` is the requirement's position in its procedure.
fn Builder.needs(self, requirement: Requirement, r: Int, subject: PersonId?) -> List<Need> {
  claim faithful.are_needs(
    @register.documents,
    result,
    faithful.asked(@known, @family, requirement, r, position(subject)),
  )

  is_personal = requirement.accepted.any(choice => @known.papers[choice.paper].is_personal)
  is_mixed =
    is_personal and requirement.accepted.any(choice => not @known.papers[choice.paper].is_personal)
  joint = if is_mixed and subject is none and requirement.group is none { some(r) } else { none }
  concerned(@family, requirement.group, subject, is_personal)
    .map(person => @need(requirement, person, joint))
}

fn Builder.grants(self, issue: Issue, subject: PersonId?) -> List<Grant> {
  claim faithful.are_grants(
    @register.documents,
    result,
    faithful.issued(@known, @family, issue, position(subject)),
  )

  concerned(@family, issue.group, subject, @known.papers[issue.paper].is_personal)
    .map(person => Grant {
      document: @id(issue.paper, person),
      count: issue.count,
      is_by_post: issue.is_by_post,
    })
}

fn Builder.errand(self, id: ProcedureId, subject: PersonId?) -> Errand {
  claim result.procedure == id and result.person == subject
  claim if faithful.is_open(@family, @known.procedures[id])
      and faithful.is_for(@family, @known.procedures[id].group, position(subject))
      and not faithful.is_done(@family, Int(id), position(subject)) {
    faithful.is_errand(@known, @family, @register.documents, result)
  }

  procedure = @known.procedures[id]
  var needs = List<Need>(), grants = List<Grant>()
  for r, requirement in procedure.requirements {
    invariant faithful.are_needs(
      @register.documents,
      needs,
      faithful.all_asked(@known, @family, procedure.requirements[..r], position(subject)),
    )

    needs.append(@needs(requirement, r, subject))
  }

  for i, issue in procedure.issues {
    invariant faithful.are_grants(
      @register.documents,
      grants,
      faithful.all_issued(@known, @family, procedure.issues[..i], position(subject)),
    )

    grants.append(@grants(issue, subject))
  }

  Errand { procedure: id, person: subject, office: procedure.office, needs, grants }
}

// Everyone who may go through a procedure for this group, each once.
fn subjects(family: Household, group: Group?) -> List<PersonId?> {
  claim every subject in result { faithful.is_for(family, group, position(subject)) }
  claim every subject: Int? {
    if faithful.is_for(family, group, subject) {
      any found in result { position(found) == subject }
    }
  }

  claim every j in 0..result.size {
    every i in 0..j { result[i] != result[j] }
  }

  named = group else return [none]
  family.members(named).map(person => some(person))
}

fn is_open(family: Household, procedure: Procedure) -> Bool {
  claim result == faithful.is_open(family, procedure)

  procedure.only_with.all(kind => family.people.any(person => person.is_child == (kind == :child)))
}

fn is_done(family: Household, procedure: ProcedureId, person: PersonId?) -> Bool {
  claim result == faithful.is_done(family, Int(procedure), position(person))

  family.done.has(Done { procedure, person })
}

fn Builder.errands(self) -> List<Errand> {
  claim faithful.has_every_errand(@known.procedures, @family, result)
  claim faithful.has_no_errand_twice(result)
  claim every errand in result {
    faithful.is_errand(@known, @family, @register.documents, errand)
  }

  var errands = List<Errand>()
  for p, procedure in @known.procedures {
    invariant every errand in errands {
      Int(errand.procedure) < p and faithful.is_errand(@known, @family, @register.documents, errand)
    }

    if not is_open(@family, procedure) { continue }
    id = ProcedureId.at(@known.procedures, p)
    left = subjects(@family, procedure.group).filter(subject => not is_done(@family, id, subject))
    errands.append(left.map(subject => @errand(id, subject)))
  }

  errands
}
