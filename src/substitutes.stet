// Chooses substitutes for visits whose order is fixed.
//
// Each need gets its best choice that doesn't spoil the rest. A failed attempt names the documents
// that were short, and only a choice that surrenders one of those is worth changing. The search may
// give up, but if it says that no choices work, then none do.
import ./choosing
import ./paperwork { Counts, DocumentId, ErrandId, Paperwork, Use }
import ./post { Post }
import ./rehearsal
import ./roadmap { Step, Visit }

// What's found is the uses for each errand.
pub type Outcome = found(Map<ErrandId, List<Use>>) | impossible | gave_up

data GaveUp {}

// Where the family stands after `taken` steps. `held` includes what's in the post. If there's a
// limit on the copies that are handed in, `allowed` is what's left of it.
data Position { taken: Size = 0, held: Counts, at_hand: Counts, post: Post, allowed: Counts? }

type Search {
  work: read Paperwork,
  goals: List<DocumentId>,
  planned: List<Step>,
  ends_visit: Set<ErrandId>,
  unaided: Size,  // This many of the first steps have to do without the awaited copies.
  attempts: Int,
  chosen: Map<ErrandId, List<Use>> = Map(),
  // By the number of steps taken: copies that have turned out not to be enough for the rest.
  dead_ends: List<List<Map<DocumentId, Size>>>,
}

// It may hand in any paper that the goals can do without. It gives up after more than this many
// failed `attempts`.
pub fn find(work: Paperwork, goals: [DocumentId], visits: [Visit], attempts: Int) -> Outcome {
  find_within(work, goals, visits, attempts, allowed: none, unaided: 0)
}

// Looks for substitutes with which the first visit needs no awaited copy. No more copies of any
// document are handed in, so whatever was held at the end still is.
pub fn find_unaided(work: Paperwork, visits: [Visit], attempts: Int) -> Outcome {
  allowed = rehearsal.surrendered(work, rehearsal.all_uses(visits))
  find_within(work, [], visits, attempts, allowed, unaided: visits[0].steps.size)
}

fn find_within(
  work: Paperwork,
  goals: [DocumentId],
  visits: [Visit],
  attempts: Int,
  take allowed: Counts?,
  unaided: Size,
) -> Outcome {
  planned = visits.flat_map(visit => visit.steps)
  var search = Search {
    work,
    goals,
    dead_ends: List.filled(planned.size, []),
    planned,
    ends_visit: Set.of(visits.filter_map(visit => visit.steps.last()?.errand)),
    unaided,
    attempts,
  }

  start = Position { held: work.held, at_hand: work.held, post: Post(work), allowed }
  short = search.shortage_from(start) catch GaveUp(_) { return :gave_up }
  if short is none { :found(search.chosen) } else { :impossible }
}

// Chooses the uses for the steps that are left, and returns none. If no choices work, it returns
// documents that are to blame: nothing but more copies of those could help.
fn Search.shortage_from(edit self, at: Position) -> Set<DocumentId>? {
  if at.taken == @planned.size {
    return Set.of([try @goals.first_where(goal => at.held[goal] == 0)])
  }

  for too_few in @dead_ends[at.taken] {
    if too_few.all((id, count) => at.held[id] <= count) { return Set.of(too_few.keys()) }
  }

  short = try @shortage_after(at, [])
  @dead_ends[at.taken].push(Map.of(short.keys(), id => (id, at.held[id])))
  short
}

// The same, once the next step has these uses for its first needs.
fn Search.shortage_after(edit self, at: Position, uses: [Use]) -> Set<DocumentId>? {
  id = @planned[at.taken].errand
  if uses.size == @work.errands[id].needs.size {
    @chosen[id] = uses
    return @shortage_from(@after(copy at, Step { errand: id, uses }))
  }

  var short = Set<DocumentId>()
  for use in @choices(at, uses) {
    more = choosing.pooled(@work, id, uses + [use])
    same = more.filter(other => other.document == use.document)
    if not @can_take(at, Step { errand: id, uses: same }) {
      short.add(use.document)
      continue
    }

    later = try @shortage_after(at, more)
    if not use.is_surrendered or not later.has(use.document) { return later }
    if @attempts == 0 { fail GaveUp {} }
    @attempts -= 1
    short.add_all(later)
  }

  short
}

fn Search.can_take(self, at: Position, step: Step) -> Bool {
  if at.taken < @unaided and at.post.holds_up(step, at.at_hand) { return false }
  if at.allowed is some(allowed)
      and not paperwork.can_afford(step.uses.filter(use => use.is_surrendered), allowed) {
    return false
  }

  paperwork.can_afford(step.uses, at.at_hand)
}

// The choices for the need that comes after these uses, with the best first.
fn Search.choices(self, at: Position, uses: [Use]) -> List<Use> {
  step = @planned[at.taken]
  errand = @work.errands[step.errand]
  n = uses.size
  if errand.is_joined(n) and @work.is_shared(uses[n - 1]) { return [uses[n - 1].shown()] }
  errand.needs[n].choices.sorted_by(use => choosing.rank(use, step.uses[n], at.post, at.at_hand))
}

fn Search.after(self, take at: Position, step: Step) -> Position {
  at.post.record(@work, step, at.at_hand)
  @work.apply(edit at.at_hand, step.errand, step.uses, with_post: false)
  @work.apply(edit at.held, step.errand, step.uses, with_post: true)
  for use in step.uses {
    if use.is_surrendered and edit at.allowed is some(allowed) {
      allowed[use.document] -= use.count
    }
  }

  if @ends_visit.has(step.errand) { at.at_hand = at.held }
  at.taken += 1
  at
}
