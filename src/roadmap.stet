// What a sound roadmap is. The planner only proposes visits. They become a Roadmap, and so can be
// printed, by passing the check here, which shares none of the planner's code.
import ./catalog { Catalog, OfficeId, ProcedureId }
import ./faithful
import ./household { Household, PersonId }
import ./paperwork { DocumentId, Errand, ErrandId, Grant, Paperwork, Use }

// An errand, with the choice that's made for each of its needs.
pub data Step { errand: ErrandId, uses: List<Use> }

// Steps are taken in order. What's handed over the counter can be used at once, and what's posted
// can be used from the next visit on.
pub data Visit { office: OfficeId, steps: List<Step> }

pub type Roadmap {
  pub readonly work: Paperwork,
  pub readonly goals: List<DocumentId>,
  pub readonly visits: List<Visit>,
}
  // No visit asks for a paper that isn't held yet, or has been surrendered.
  claim every v, visit in @visits { is_in_hand(@work, @visits[..v], visit) }

  // Every step is at the right office, and meets each requirement with something that's accepted.
  claim every visit in @visits {
    every step in visit.steps { is_accepted(@work, visit.office, step) }
  }

  // No errand is run twice.
  claim every visit in @visits {
    every step in visit.steps { times_run(@visits, step.errand) == 1 }
  }

  // The goals are among the household's, and are held at the end.
  claim every goal in @goals {
    @work.goals.has(goal) and held_after(@work, @visits, goal) >= 1
  }

spec fn grants_of(work: Paperwork, step: Step) -> [Grant] {
  if work.errands.get(Int(step.errand)) is some(errand) { errand.grants } else { [] }
}

spec fn surrendered(step: Step, document: DocumentId) -> Int {
  step.uses.sum(use => if use.document == document and use.is_surrendered { use.count } else { 0 })
}

spec fn granted(work: Paperwork, step: Step, document: DocumentId, is_by_post: Bool) -> Int {
  grants_of(work, step)
    .sum(grant => if grant.document == document and grant.is_by_post == is_by_post {
      grant.count
    } else {
      0
    })
}

// How many more copies there are in the folder after these steps of one visit.
spec fn gained_at_counter(work: Paperwork, steps: [Step], document: DocumentId) -> Int {
  steps.sum(step => granted(work, step, document, false) - surrendered(step, document))
}

spec fn posted(work: Paperwork, steps: [Step], document: DocumentId) -> Int {
  steps.sum(step => granted(work, step, document, true))
}

// How many copies are held once these visits are over, and their post has come.
spec fn held_after(work: Paperwork, visits: [Visit], document: DocumentId) -> Int {
  (work.held.get(document) else 0) + visits.sum(
    visit => gained_at_counter(work, visit.steps, document) + posted(work, visit.steps, document)
  )
}

// Whether someone who came with this many copies has enough for a use in the step at `s`.
spec fn is_enough(work: Paperwork, visit: Visit, s: Int, use: Use, brought: Int) -> Bool {
  step = visit.steps.get(s) else return false
  in_folder = brought + gained_at_counter(work, visit.steps[..s], use.document)
  use.count <= in_folder and surrendered(step, use.document) <= in_folder
}

spec fn is_in_hand(work: Paperwork, earlier: [Visit], visit: Visit) -> Bool {
  every s, step in visit.steps {
    every use in step.uses {
      is_enough(work, visit, s, use, held_after(work, earlier, use.document))
    }
  }
}

spec fn is_accepted(work: Paperwork, office: OfficeId, step: Step) -> Bool {
  errand = work.errands.get(Int(step.errand)) else return false
  errand.office == office
    and step.uses.size == errand.needs.size
    and every n, need in errand.needs { need.choices.has(step.uses[n]) }
}

spec fn times_run(visits: [Visit], errand: ErrandId) -> Int {
  visits.sum(visit => visit.steps.count(step => step.errand == errand))
}

spec fn is_run_of(work: Paperwork, step: Step, procedure: ProcedureId, person: PersonId?) -> Bool {
  work.errands.get(Int(step.errand)) is some(errand)
    and errand.procedure == procedure
    and errand.person == person
}

// In the catalog's terms: nobody goes through a procedure twice, or through one that isn't for
// them. So a household procedure appears at most once, and never for one person.
pub proof fn no_procedure_is_repeated(
  known: Catalog,
  family: Household,
  map: Roadmap,
  procedure: ProcedureId,
  person: PersonId?,
) {
  require faithful.is_paperwork(known, family, map.work)

  spec runs =
    map.visits.sum(visit => visit.steps.count(step => is_run_of(map.work, step, procedure, person)))
  claim runs <= 1
  claim if runs > 0 {
    known.procedures.get(Int(procedure)) is some(found)
      and faithful.is_for(family, found.group, faithful.position(person))
  }
}

pub fn Step.count_surrendered(self, document: DocumentId) -> Int {
  claim result == surrendered(self, document)

  @uses.sum(use => if use.document == document and use.is_surrendered { Int(use.count) } else { 0 })
}

fn count_granted(work: Paperwork, step: Step, document: DocumentId, is_by_post: Bool) -> Int {
  claim result == granted(work, step, document, is_by_post)

  work.errands[step.errand].grants.sum(
    grant => if grant.document == document and grant.is_by_post == is_by_post {
      Int(grant.count)
    } else {
      0
    }
  )
}

fn count_gained_at_counter(work: Paperwork, steps: [Step], document: DocumentId) -> Int {
  claim result == gained_at_counter(work, steps, document)

  var total = 0
  for step in steps {
    total += count_granted(work, step, document, false) - step.count_surrendered(document)
  }

  total
}

fn count_posted(work: Paperwork, steps: [Step], document: DocumentId) -> Int {
  claim result == posted(work, steps, document)

  var total = 0
  for step in steps { total += count_granted(work, step, document, true) }
  total
}

fn count_held_after(work: Paperwork, visits: [Visit], document: DocumentId) -> Int {
  claim result == held_after(work, visits, document)

  var total = 0
  for visit in visits {
    total += count_gained_at_counter(work, visit.steps, document)
      + count_posted(work, visit.steps, document)
  }

  work.held[document] + total
}

// How many copies have to be brought to the visit for a use in the step at `s`.
fn count_to_bring(work: Paperwork, visit: Visit, s: Size, use: Use) -> Int {
  claim every brought: Int {
    is_enough(work, visit, s, use, brought) == (brought >= result)
  }

  asked = max(Int(use.count), visit.steps[s].count_surrendered(use.document))
  asked - count_gained_at_counter(work, visit.steps[..s], use.document)
}

fn check_in_hand(work: Paperwork, earlier: [Visit], visit: Visit) -> Bool {
  claim result == is_in_hand(work, earlier, visit)

  for s, step in visit.steps {
    for use in step.uses {
      if count_held_after(work, earlier, use.document) < count_to_bring(work, visit, s, use) {
        return false
      }
    }
  }

  true
}

fn check_accepted(work: Paperwork, office: OfficeId, step: Step) -> Bool {
  claim result == is_accepted(work, office, step)

  errand = work.errands[step.errand]
  if errand.office != office or step.uses.size != errand.needs.size { return false }
  for n, need in errand.needs {
    if not need.choices.has(step.uses[n]) { return false }
  }

  true
}

fn count_runs(visits: [Visit], errand: ErrandId) -> Int {
  claim result == times_run(visits, errand)

  visits.sum(visit => visit.steps.count(step => step.errand == errand))
}

// Returns none if the visits break one of a Roadmap's rules.
pub fn checked(work: Paperwork, goals: [DocumentId], visits: [Visit]) -> Roadmap? {
  claim if result is some(map) {
    identical(map.work, work) and map.goals == goals and map.visits == visits
  }

  for v, visit in visits {
    if not check_in_hand(work, visits[..v], visit) { return none }
    for step in visit.steps {
      if not check_accepted(work, visit.office, step) or count_runs(visits, step.errand) != 1 {
        return none
      }
    }
  }

  for goal in goals {
    if not work.goals.has(goal) or count_held_after(work, visits, goal) < 1 { return none }
  }

  Roadmap { work, goals, visits }
}

// How many copies of each document to bring to the visit at `v`.
pub fn Roadmap.packing_list(self, v: Size) -> Map<DocumentId, Int> {
  require v < @visits.size

  // With only these in the folder, nothing is missing at the counter.
  claim every s, step in @visits[v].steps {
    every use in step.uses {
      is_enough(@work, @visits[v], s, use, result.get(use.document) else 0)
    }
  }

  // All of them are held by then.
  claim every document, count in result { 1 <= count <= held_after(@work, @visits[..v], document) }

  visit = @visits[v]
  var list = Map<DocumentId, Int>()
  for s, step in visit.steps {
    for use in step.uses {
      count = count_to_bring(@work, visit, s, use)
      if count > (list.get(use.document) else 0) { list[use.document] = count }
    }
  }

  list
}

// If the visit at `v` can't have `count` copies without something that comes by post, returns the
// latest visit that has a copy sent.
pub fn Roadmap.awaited_from(self, v: Size, document: DocumentId, count: Int) -> Size? {
  earlier = @visits[..v]
  by_post = earlier.sum(visit => count_posted(@work, visit.steps, document))
  if count_held_after(@work, earlier, document) - by_post >= count { return none }
  earlier.find_last_where(visit => count_posted(@work, visit.steps, document) > 0)
}
