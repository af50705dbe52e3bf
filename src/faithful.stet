// What it means for paperwork to say just what the catalog and the household do. This is only for
// proofs, and shares no code with paperwork.stet, which is proved against it.
//
// A person is their position in the household, and none stands for the household itself.
import ./catalog { Catalog, Count, Group, Issue, PaperId, Procedure, Requirement }
import ./household { Document, Household, Person, PersonId }
import ./paperwork { DocumentId, Errand, Grant, Need, Paperwork }

// Copies of somebody's paper. `is_marked` means surrendered for a need, and posted for a grant.
pub spec data Copies { paper: PaperId, owner: Int?, count: Count, is_marked: Bool }

// What a requirement asks of one person, or of the household.
pub spec data Asked { choices: List<Copies>, joint: Int? }

pub spec fn position(person: PersonId?) -> Int? {
  if person is some(id) { some(Int(id)) } else { none }
}

pub spec fn belongs(person: Person, group: Group) -> Bool {
  group == :everyone or person.is_child == (group == :children)
}

pub spec fn members(people: [Person], group: Group) -> [Int?] {
  range_list(0, people.size).filter(n => belongs(people[n], group)).map(n => some(n))
}

pub spec fn is_personal(known: Catalog, paper: PaperId) -> Bool {
  known.papers.get(Int(paper)) is some(found) and found.is_personal
}

// A personal paper is that person's own, and any other is the household's.
pub spec fn owner(known: Catalog, paper: PaperId, person: Int?) -> Int? {
  if is_personal(known, paper) { person } else { none }
}

// Whom a line of a procedure is about, when `subject` goes through it.
pub spec fn concerned(
  family: Household,
  group: Group?,
  subject: Int?,
  has_personal: Bool,
) -> [Int?] {
  if group is some(named) { return members(family.people, named) }
  if subject is none and has_personal { members(family.people, :everyone) } else { [subject] }
}

// The choices that the catalog gives each person who has to meet a procedure's requirement at `r`.
// It's joint if the procedure is the household's, the line names no group, and it accepts both a
// household paper and a personal one.
pub spec fn asked(
  known: Catalog,
  family: Household,
  requirement: Requirement,
  r: Int,
  subject: Int?,
) -> [Asked] {
  has_personal = any choice in requirement.accepted { is_personal(known, choice.paper) }
  has_shared = any choice in requirement.accepted { not is_personal(known, choice.paper) }
  is_joint = subject is none and requirement.group is none and has_personal and has_shared
  joint = if is_joint { some(r) } else { none }
  concerned(family, requirement.group, subject, has_personal)
    .map(person => Asked { choices: choices(known, requirement, person), joint })
}

pub spec fn choices(known: Catalog, requirement: Requirement, person: Int?) -> [Copies] {
  requirement.accepted.map(choice => Copies {
    paper: choice.paper,
    owner: owner(known, choice.paper, person),
    count: choice.count,
    is_marked: choice.is_surrendered,
  })
}

// The copies that a `gives` or a `posts` hands out, when `subject` goes through its procedure.
pub spec fn issued(known: Catalog, family: Household, issue: Issue, subject: Int?) -> [Copies] {
  concerned(family, issue.group, subject, is_personal(known, issue.paper)).map(person => Copies {
    paper: issue.paper,
    owner: owner(known, issue.paper, person),
    count: issue.count,
    is_marked: issue.is_by_post,
  })
}

// Whether the id stands for this owner's copy of the paper.
pub spec fn names(documents: [Document], id: DocumentId, paper: PaperId, whose: Int?) -> Bool {
  documents.get(Int(id)) is some(document)
    and document.paper == paper
    and position(document.owner) == whose
}

pub spec fn is_need(documents: [Document], need: Need, wanted: Asked) -> Bool {
  expected = wanted.choices
  need.joint == wanted.joint
    and need.choices.size == expected.size
    and every n, use in need.choices {
      names(documents, use.document, expected[n].paper, expected[n].owner)
        and use.count == expected[n].count
        and use.is_surrendered == expected[n].is_marked
    }
}

pub spec fn are_needs(documents: [Document], needs: [Need], expected: [Asked]) -> Bool {
  needs.size == expected.size and every n, need in needs { is_need(documents, need, expected[n]) }
}

pub spec fn are_grants(documents: [Document], grants: [Grant], expected: [Copies]) -> Bool {
  grants.size == expected.size and every n, grant in grants {
    names(documents, grant.document, expected[n].paper, expected[n].owner)
      and grant.count == expected[n].count
      and grant.is_by_post == expected[n].is_marked
  }
}

pub spec fn all_asked(
  known: Catalog,
  family: Household,
  requirements: [Requirement],
  subject: Int?,
) -> [Asked] {
  last = requirements.last() else return []
  r = requirements.size - 1
  all_asked(known, family, requirements[..r], subject) + asked(known, family, last, r, subject)
}

pub spec fn all_issued(
  known: Catalog,
  family: Household,
  issues: [Issue],
  subject: Int?,
) -> [Copies] {
  issues.flat_map(issue => issued(known, family, issue, subject))
}

// A household procedure is for the household alone, and a personal one for each member of its
// group.
pub spec fn is_for(family: Household, group: Group?, subject: Int?) -> Bool {
  named = group else return subject is none
  subject is some(n) and family.people.get(n) is some(person) and belongs(person, named)
}

// The household has each kind of member that the procedure is only for.
pub spec fn is_open(family: Household, procedure: Procedure) -> Bool {
  has_adult = any person in family.people { not person.is_child }
  has_child = any person in family.people { person.is_child }
  (has_adult or not procedure.only_with.has(:adult))
    and (has_child or not procedure.only_with.has(:child))
}

pub spec fn is_done(family: Household, procedure: Int, subject: Int?) -> Bool {
  any done in family.done {
    Int(done.procedure) == procedure and position(done.person) == subject
  }
}

// The errand's procedure is open to the household. The errand is for someone who may go through it
// and hasn't yet, and is at its office. It has all of its requirements and results, for the right
// owners, and no others.
pub spec fn is_errand(
  known: Catalog,
  family: Household,
  documents: [Document],
  errand: Errand,
) -> Bool {
  procedure = known.procedures.get(Int(errand.procedure)) else return false
  subject = position(errand.person)
  is_open(family, procedure)
    and is_for(family, procedure.group, subject)
    and not is_done(family, Int(errand.procedure), subject)
    and errand.office == procedure.office
    and are_needs(
      documents,
      errand.needs,
      all_asked(known, family, procedure.requirements, subject),
    )
    and are_grants(documents, errand.grants, all_issued(known, family, procedure.issues, subject))
}

pub spec fn has_errand(errands: [Errand], procedure: Int, subject: Int?) -> Bool {
  any errand in errands {
    Int(errand.procedure) == procedure and position(errand.person) == subject
  }
}

// No procedure that's open to the household is left out for anyone that it's for, unless they've
// done it.
pub spec fn has_every_errand(
  procedures: [Procedure],
  family: Household,
  errands: [Errand],
) -> Bool {
  every p, procedure in procedures {
    every subject: Int? {
      if is_open(family, procedure) and is_for(family, procedure.group, subject) {
        is_done(family, p, subject) or has_errand(errands, p, subject)
      }
    }
  }
}

pub spec fn has_no_errand_twice(errands: [Errand]) -> Bool {
  every j, second in errands {
    every first in errands[..j] {
      first.procedure != second.procedure or first.person != second.person
    }
  }
}

// Each document is listed once, with the copies that the household's file gives it.
pub spec fn has_holdings(family: Household, work: Paperwork) -> Bool {
  work.held_or_awaited.items.size == work.documents.size
    and work.awaited.items.size == work.documents.size
    and every d, document in work.documents {
      not work.documents[..d].has(document)
        and work.awaited.items[d] == (family.awaited.get(document) else 0)
        and work.held_or_awaited.items[d] - work.awaited.items[d]
          == (family.held.get(document) else 0)
    }
}

pub spec fn has_goals(family: Household, work: Paperwork) -> Bool {
  work.goals.size == family.goals.size
    and every g, goal in work.goals { work.documents.get(Int(goal)) == family.goals[g] }
}

// The whole rule. Each open procedure is one errand for the household, or one for each person in
// its group, unless it's done. The holdings, the goals and the appointment are those of the
// household's file.
pub spec fn is_paperwork(known: Catalog, family: Household, work: Paperwork) -> Bool {
  has_holdings(family, work)
    and has_goals(family, work)
    and work.appointment == family.appointment
    and has_every_errand(known.procedures, family, work.errands)
    and has_no_errand_twice(work.errands)
    and every errand in work.errands { is_errand(known, family, work.documents, errand) }
}
