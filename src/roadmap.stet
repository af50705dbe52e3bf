// What a sound roadmap is. The planner only proposes visits. They become a Roadmap, and so can be
// printed, by passing the check here, which shares none of the planner's code.
import ./catalog { Catalog, OfficeId, ProcedureId }
import ./faithful
import ./household { Household, PersonId }
import ./paperwork { DocumentId, Errand, ErrandId, Grant, Need, Paperwork, Use }

// An errand, with the choice that's made for each of its needs. If a household paper meets a joint
// requirement, it's the first member's use, and the others only show those same copies.
pub data Step { errand: ErrandId, uses: List<Use> }

// Steps are taken in order. What's handed over the counter can be used at once, and what's posted
// can be used from the next visit on.
pub data Visit { office: OfficeId, steps: List<Step> }

// The same office and the same errands in the same order, whatever the substitutes.
pub spec fn is_alike(a: Visit, b: Visit) -> Bool {
  a.office == b.office
    and a.steps.size == b.steps.size
    and every s, step in a.steps { step.errand == b.steps[s].errand }
}

pub spec fn are_alike(a: [Visit], b: [Visit]) -> Bool {
  a.size == b.size and every v, visit in a { is_alike(visit, b[v]) }
}

pub type Roadmap {
  pub readonly work: Paperwork,
  pub readonly goals: List<DocumentId>,
  pub readonly visits: List<Visit>,
}
  // No visit asks for a paper that isn't held yet, or has been surrendered.
  claim every v, visit in @visits { is_in_hand(@work, @visits[..v], visit) }

  // Every step is at the right office, and meets each requirement with something that's accepted.
  claim every visit in @visits {
    every step in visit.steps { is_accepted(@work, visit.office, step) }
  }

  // No errand is run twice.
  claim every visit in @visits {
    every step in visit.steps { times_run(@visits, step.errand) == 1 }
  }

  // The goals are among the household's, and are held at the end.
  claim every goal in @goals {
    @work.goals.has(goal) and held_after(@work, @visits, goal) >= 1
  }

spec fn grants_of(work: Paperwork, step: Step) -> [Grant] {
  if work.errands.get(Int(step.errand)) is some(errand) { errand.grants } else { [] }
}

spec fn surrendered(step: Step, document: DocumentId) -> Int {
  step.uses.sum(use => if use.document == document and use.is_surrendered { use.count } else { 0 })
}

spec fn granted(work: Paperwork, step: Step, document: DocumentId, is_by_post: Bool) -> Int {
  grants_of(work, step)
    .sum(grant => if grant.document == document and grant.is_by_post == is_by_post {
      grant.count
    } else {
      0
    })
}

// How many more copies there are in the folder after these steps of one visit.
spec fn gained_at_counter(work: Paperwork, steps: [Step], document: DocumentId) -> Int {
  steps.sum(step => granted(work, step, document, false) - surrendered(step, document))
}

spec fn posted(work: Paperwork, steps: [Step], document: DocumentId) -> Int {
  steps.sum(step => granted(work, step, document, true))
}

// How many copies are held once these visits are over, and their post has come.
spec fn held_after(work: Paperwork, visits: [Visit], document: DocumentId) -> Int {
  (work.held_or_awaited.get(document) else 0) + visits.sum(
    visit => gained_at_counter(work, visit.steps, document) + posted(work, visit.steps, document)
  )
}

// Whether someone who came with this many copies has enough for a use in the step at `s`.
spec fn is_enough(work: Paperwork, visit: Visit, s: Int, use: Use, brought: Int) -> Bool {
  step = visit.steps.get(s) else return false
  in_folder = brought + gained_at_counter(work, visit.steps[..s], use.document)
  use.count <= in_folder and surrendered(step, use.document) <= in_folder
}

spec fn is_in_hand(work: Paperwork, earlier: [Visit], visit: Visit) -> Bool {
  every s, step in visit.steps {
    every use in step.uses {
      is_enough(work, visit, s, use, held_after(work, earlier, use.document))
    }
  }
}

spec fn is_household_paper(work: Paperwork, use: Use) -> Bool {
  work.documents.get(Int(use.document)) is some(document) and document.owner is none
}

// The use at `n` is one that its need accepts. In a joint requirement, a household paper counts
// once and for everyone, so it's never mixed with personal ones.
spec fn meets_need(work: Paperwork, needs: [Need], uses: [Use], n: Int) -> Bool {
  need = needs.get(n) else return false
  use = uses.get(n) else return false
  if need.joint is none or needs.get(n - 1)?.joint != need.joint { return need.choices.has(use) }

  previous = uses[n - 1]
  if is_household_paper(work, previous) {
    use.document == previous.document and use.count == previous.count and not use.is_surrendered
  } else {
    need.choices.has(use) and not is_household_paper(work, use)
  }
}

spec fn is_accepted(work: Paperwork, office: OfficeId, step: Step) -> Bool {
  errand = work.errands.get(Int(step.errand)) else return false
  errand.office == office
    and step.uses.size == errand.needs.size
    and every n in 0..errand.needs.size { meets_need(work, errand.needs, step.uses, n) }
}

spec fn times_run(visits: [Visit], errand: ErrandId) -> Int {
  visits.sum(visit => visit.steps.count(step => step.errand == errand))
}

spec fn is_run_of(work: Paperwork, step: Step, procedure: ProcedureId, person: PersonId?) -> Bool {
  work.errands.get(Int(step.errand)) is some(errand)
    and errand.procedure == procedure
    and errand.person == person
}

// In the catalog's terms: nobody goes through a procedure twice, or through one that they've
// already done, that isn't for them or that isn't open to their household. So a household procedure
// appears at most once, and never for one person.
pub proof fn no_procedure_is_repeated(
  known: Catalog,
  family: Household,
  map: Roadmap,
  procedure: ProcedureId,
  person: PersonId?,
) {
  require faithful.is_paperwork(known, family, map.work)

  spec runs =
    map.visits.sum(visit => visit.steps.count(step => is_run_of(map.work, step, procedure, person)))
  claim runs <= 1
  claim if runs > 0 {
    known.procedures.get(Int(procedure)) is some(found)
      and faithful.is_open(family, found)
      and faithful.is_for(family, found.group, faithful.position(person))
  }

  claim every done in family.done {
    if done.procedure == procedure and done.person == person { runs == 0 }
  }
}

fn Step.count_surrendered(self, document: DocumentId) -> Int {
  claim result == surrendered(self, document)

  @uses.sum(use => if use.document == document and use.is_surrendered { Int(use.count) } else { 0 })
}

// How many copies have to be in the folder for one of the step's uses.
pub fn Step.count_asked(self, use: Use) -> Int {
  max(Int(use.count), @count_surrendered(use.document))
}

fn count_granted(work: Paperwork, step: Step, document: DocumentId, is_by_post: Bool) -> Int {
  claim result == granted(work, step, document, is_by_post)

  work.errands[step.errand].grants.sum(
    grant => if grant.document == document and grant.is_by_post == is_by_post {
      Int(grant.count)
    } else {
      0
    }
  )
}

fn count_gained_at_counter(work: Paperwork, steps: [Step], document: DocumentId) -> Int {
  claim result == gained_at_counter(work, steps, document)

  var total = 0
  for step in steps {
    total += count_granted(work, step, document, false) - step.count_surrendered(document)
  }

  total
}

fn count_posted(work: Paperwork, steps: [Step], document: DocumentId) -> Int {
  claim result == posted(work, steps, document)

  var total = 0
  for step in steps { total += count_granted(work, step, document, true) }
  total
}

fn count_held_after(work: Paperwork, visits: [Visit], document: DocumentId) -> Int {
  claim result == held_after(work, visits, document)

  var total = 0
  for visit in visits {
    total += count_gained_at_counter(work, visit.steps, document)
      + count_posted(work, visit.steps, document)
  }

  work.held_or_awaited[document] + total
}

// How many copies have to be brought to the visit for a use in the step at `s`.
fn count_to_bring(work: Paperwork, visit: Visit, s: Size, use: Use) -> Int {
  claim every brought: Int {
    is_enough(work, visit, s, use, brought) == (brought >= result)
  }

  visit.steps[s].count_asked(use) - count_gained_at_counter(work, visit.steps[..s], use.document)
}

fn check_in_hand(work: Paperwork, earlier: [Visit], visit: Visit) -> Bool {
  claim result == is_in_hand(work, earlier, visit)

  for s, step in visit.steps {
    for use in step.uses {
      if count_held_after(work, earlier, use.document) < count_to_bring(work, visit, s, use) {
        return false
      }
    }
  }

  true
}

fn check_need(work: Paperwork, errand: Errand, uses: [Use], n: Size) -> Bool {
  claim result == meets_need(work, errand.needs, uses, n)

  is_listed = errand.needs[n].choices.has(uses[n])
  if not errand.is_joined(n) { return is_listed }
  if work.is_shared(uses[n - 1]) { return uses[n] == uses[n - 1].shown() }
  is_listed and not work.is_shared(uses[n])
}

fn check_accepted(work: Paperwork, office: OfficeId, step: Step) -> Bool {
  claim result == is_accepted(work, office, step)

  errand = work.errands[step.errand]
  if errand.office != office or step.uses.size != errand.needs.size { return false }
  for n in 0..errand.needs.size {
    if not check_need(work, errand, step.uses, n) { return false }
  }

  true
}

fn count_runs(visits: [Visit], errand: ErrandId) -> Int {
  claim result == times_run(visits, errand)

  visits.sum(visit => visit.steps.count(step => step.errand == errand))
}

// Returns none if the visits break one of a Roadmap's rules.
pub fn checked(work: Paperwork, goals: [DocumentId], visits: [Visit]) -> Roadmap? {
  claim if result is some(map) {
    identical(map.work, work) and map.goals == goals and map.visits == visits
  }

  for v, visit in visits {
    if not check_in_hand(work, visits[..v], visit) { return none }
    for step in visit.steps {
      if not check_accepted(work, visit.office, step) or count_runs(visits, step.errand) != 1 {
        return none
      }
    }
  }

  for goal in goals {
    if not work.goals.has(goal) or count_held_after(work, visits, goal) < 1 { return none }
  }

  Roadmap { work, goals, visits }
}

spec fn is_needed(work: Paperwork, visit: Visit, document: DocumentId, count: Int) -> Bool {
  any s, step in visit.steps {
    any use in step.uses {
      use.document == document and not is_enough(work, visit, s, use, count - 1)
    }
  }
}

// How many copies of each document to bring to the visit at `v`.
pub fn Roadmap.packing_list(self, v: Size) -> Map<DocumentId, Int> {
  require v < @visits.size

  // With only these in the folder, nothing is missing at the counter.
  claim every s, step in @visits[v].steps {
    every use in step.uses {
      is_enough(@work, @visits[v], s, use, result.get(use.document) else 0)
    }
  }

  // All of them are held by then.
  claim every document, count in result { 1 <= count <= held_after(@work, @visits[..v], document) }

  // With one copy fewer, something would be missing.
  claim every document, count in result { is_needed(@work, @visits[v], document, count) }

  visit = @visits[v]
  var list = Map<DocumentId, Int>()
  for s, step in visit.steps {
    for use in step.uses {
      count = count_to_bring(@work, visit, s, use)
      if count > (list.get(use.document) else 0) { list[use.document] = count }
    }
  }

  list
}

// How many copies there are after these visits if no letter has come yet. It can be negative.
spec fn held_without_post(work: Paperwork, visits: [Visit], document: DocumentId) -> Int {
  (work.held_or_awaited.get(document) else 0)
    - (work.awaited.get(document) else 0)
    + visits.sum(visit => gained_at_counter(work, visit.steps, document))
}

// Whether these visits couldn't have been made unless this many copies had come by post.
spec fn must_have_come(
  work: Paperwork,
  visits: [Visit],
  document: DocumentId,
  copies: Int,
) -> Bool {
  copies <= 0 or any v, visit in visits {
    is_needed(work, visit, document, held_without_post(work, visits[..v], document) + copies)
  }
}

// A copy that's waited for was requested before the first visit, or at the one in this position.
pub type Request = earlier | at_visit(Size)

// A family that has made the earlier visits, and isn't told to wait, has the copies however slow
// the post is. One that's told to wait needs a copy that may still be on its way, and is pointed to
// the last of the earlier visits that has a copy sent. If none has, it already awaited one.
spec fn is_wait_right(
  work: Paperwork,
  earlier: [Visit],
  document: DocumentId,
  count: Int,
  awaited_from: Request?,
) -> Bool {
  from_post = count - held_without_post(work, earlier, document)
  is_at_hand = must_have_come(work, earlier, document, from_post)
  request = awaited_from else return is_at_hand
  not is_at_hand and match request {
    :earlier => (work.awaited.get(document) else 0) > 0
      and every visit in earlier { posted(work, visit.steps, document) == 0 }
    :at_visit(from) => earlier.get(from) is some(visit)
      and posted(work, visit.steps, document) > 0
      and every later in earlier[from + 1..] { posted(work, later.steps, document) == 0 }
  }
}

fn count_held_without_post(work: Paperwork, visits: [Visit], document: DocumentId) -> Int {
  claim result == held_without_post(work, visits, document)

  work.held_or_awaited[document]
    - work.awaited[document]
    + visits.sum(visit => count_gained_at_counter(work, visit.steps, document))
}

fn check_needed(work: Paperwork, visit: Visit, document: DocumentId, count: Int) -> Bool {
  claim result == is_needed(work, visit, document, count)

  for s, step in visit.steps {
    for use in step.uses {
      if use.document == document and count_to_bring(work, visit, s, use) >= count { return true }
    }
  }

  false
}

fn check_must_have_come(
  work: Paperwork,
  visits: [Visit],
  document: DocumentId,
  copies: Int,
) -> Bool {
  claim result == must_have_come(work, visits, document, copies)

  if copies <= 0 { return true }
  for v, visit in visits {
    count = count_held_without_post(work, visits[..v], document) + copies
    if check_needed(work, visit, document, count) { return true }
  }

  false
}

// How many copies have to have come by post for these visits to be made.
pub fn count_come(work: Paperwork, visits: [Visit], document: DocumentId) -> Int {
  claim result >= 0 and must_have_come(work, visits, document, result)
  claim not must_have_come(work, visits, document, result + 1)

  var come = 0
  for v, visit in visits {
    at_hand = count_held_without_post(work, visits[..v], document)
    for s, step in visit.steps {
      for use in step.uses {
        if use.document == document {
          come = max(come, count_to_bring(work, visit, s, use) - at_hand)
        }
      }
    }
  }

  come
}

// If the visit at `v` can't have `count` copies without one that may still be in the post, returns
// the latest request for a copy.
fn Roadmap.awaited_from(self, v: Size, document: DocumentId, count: Int) -> Request? {
  require v <= @visits.size
  claim if count <= held_after(@work, @visits[..v], document) {
    is_wait_right(@work, @visits[..v], document, count, result)
  }

  earlier = @visits[..v]
  from_post = count - count_held_without_post(@work, earlier, document)
  if check_must_have_come(@work, earlier, document, from_post) { return none }
  from = earlier.find_last_where(visit => count_posted(@work, visit.steps, document) > 0)
  if from is some(last) { :at_visit(last) } else { :earlier }
}

// A line of a bring-along list, with its warnings: how many of the copies the office keeps, and
// which request's post has to be waited for.
pub data Item { document: DocumentId, count: Int, kept: Int, awaited_from: Request? }

// The list that's printed for the visit at `v`.
pub fn Roadmap.bring_along(self, v: Size) -> List<Item> {
  require v < @visits.size
  spec visit = @visits[v]

  // With only these in the folder, nothing is missing at the counter.
  claim every s, step in visit.steps {
    every use in step.uses {
      is_enough(@work, visit, s, use, 0) or any item in result {
        item.document == use.document and is_enough(@work, visit, s, use, item.count)
      }
    }
  }

  // No document has two lines. All the copies are held by then, and none could be left at home.
  claim every j in 0..result.size {
    every i in 0..j { result[i].document != result[j].document }
  }

  claim every item in result {
    1 <= item.count <= held_after(@work, @visits[..v], item.document)
  }

  claim every item in result { is_needed(@work, visit, item.document, item.count) }

  claim every item in result {
    is_wait_right(@work, @visits[..v], item.document, item.count, item.awaited_from)
  }

  // The copies that are marked as kept are those that are surrendered, as far as they were brought.
  claim every item in result {
    item.kept == min(item.count, visit.steps.sum(step => surrendered(step, item.document)))
  }

  // A copy that isn't marked as kept comes home again.
  claim every item in result {
    item.kept == item.count
      or item.count + gained_at_counter(@work, visit.steps, item.document) >= item.count - item.kept
  }

  @packing_list(v).map((document, count) => Item {
    document,
    count,
    kept: min(count, @visits[v].steps.sum(step => step.count_surrendered(document))),
    awaited_from: @awaited_from(v, document, count),
  })
}

// No more copies have to come than were awaited or posted.
proof fn only_sent_copies_come(
  work: Paperwork,
  visits: [Visit],
  document: DocumentId,
  copies: Int,
) {
  require every v, visit in visits { is_in_hand(work, visits[..v], visit) }
  require must_have_come(work, visits, document, copies)
  claim held_without_post(work, visits, document) + copies <= held_after(work, visits, document)

  last = visits.last() else return
  earlier = visits[..visits.size - 1]
  prove posted(work, last.steps, document) >= 0
  if must_have_come(work, earlier, document, copies) {
    only_sent_copies_come(work, earlier, document, copies)
  } else {
    prove is_needed(work, last, document, held_without_post(work, earlier, document) + copies)
    prove is_in_hand(work, earlier, last)
  }
}

// A folder that's enough for a visit's steps doesn't run below zero.
proof fn steps_leave_no_debt(
  work: Paperwork,
  visit: Visit,
  document: DocumentId,
  brought: Int,
  taken: Int,
) {
  require brought >= 0, 0 <= taken <= visit.steps.size
  require not is_needed(work, visit, document, brought + 1)
  claim brought + gained_at_counter(work, visit.steps[..taken], document) >= 0

  if taken == 0 { return }
  steps_leave_no_debt(work, visit, document, brought, taken - 1)
}

proof fn visits_leave_no_debt(work: Paperwork, visits: [Visit], document: DocumentId, come: Int) {
  require come >= 0, held_without_post(work, [], document) >= 0
  require not must_have_come(work, visits, document, come + 1)
  claim held_without_post(work, visits, document) + come >= 0

  last = visits.last() else return
  earlier = visits[..visits.size - 1]
  visits_leave_no_debt(work, earlier, document, come)
  steps_leave_no_debt(
    work,
    last,
    document,
    held_without_post(work, earlier, document) + come,
    last.steps.size,
  )
}

// The copies of a document that are in the folder, and those that may still be in the post.
pub data Standing { held: Int, awaited: Int }

// Where the household stands with a document after the first `made` visits.
pub fn Roadmap.standing(self, made: Size, document: DocumentId) -> Standing {
  require made <= @visits.size
  spec visits = @visits[..made]

  // No copy is lost or made up, and neither number falls below zero.
  claim result.held + result.awaited == held_after(@work, visits, document)
  claim result.awaited >= 0
  claim if held_without_post(@work, [], document) >= 0 { result.held >= 0 }

  // As many copies have come by post as the visits couldn't have been made without, and no more.
  spec from_post = result.held - held_without_post(@work, visits, document)
  claim from_post >= 0 and must_have_come(@work, visits, document, from_post)
  claim not must_have_come(@work, visits, document, from_post + 1)

  earlier = @visits[..made]
  come = count_come(@work, earlier, document)
  proof only_sent_copies_come(@work, earlier, document, come)
  prove if held_without_post(@work, [], document) >= 0 {
    held_without_post(@work, earlier, document) + come >= 0
  } by {
    visits_leave_no_debt(@work, earlier, document, come)
  }

  held = count_held_without_post(@work, earlier, document) + come
  Standing { held, awaited: count_held_after(@work, earlier, document) - held }
}
