// Chooses substitutes for visits whose order an appointment has fixed.
//
// Each need gets its best choice that doesn't spoil the rest. A failed attempt names the documents
// that were short, and only a choice that surrenders one of those is worth changing. The search may
// give up, but if it says that no choices work, then none do.
//
// rehearsal.stet can't do this job. The volunteer is told why an appointment's visit isn't first,
// so "impossible" has to be certain, and each member's choices mustn't multiply those of the
// others.
import ./choosing
import ./paperwork { DocumentId, ErrandId, Paperwork, Use }
import ./progress { Progress }
import ./roadmap { Step, Visit }

// What's found is the uses for each errand.
pub type Outcome = found(Map<ErrandId, List<Use>>) | impossible | gave_up

data GaveUp {}

type Search {
  work: read Paperwork,
  goals: List<DocumentId>,
  planned: List<Step>,
  ends_visit: Set<ErrandId>,
  attempts: Int,
  chosen: Map<ErrandId, List<Use>> = Map(),
  // By the number of steps taken: copies that have turned out not to be enough for the rest.
  dead_ends: List<List<Map<DocumentId, Size>>>,
}

// It may hand in any paper that the goals can do without. It gives up after more than this many
// failed `attempts`.
pub fn find(work: Paperwork, goals: [DocumentId], visits: [Visit], attempts: Int) -> Outcome {
  find_from(work, goals, visits, attempts, Progress(work))
}

// Looks for substitutes with which the first visit needs no awaited copy. No more copies of any
// document are handed in, so whatever was held at the end still is.
pub fn find_unaided(work: Paperwork, visits: [Visit], attempts: Int) -> Outcome {
  find_from(work, [], visits, attempts, Progress.within(work, visits, unaided: 1))
}

fn find_from(
  work: Paperwork,
  goals: [DocumentId],
  visits: [Visit],
  attempts: Int,
  start: Progress,
) -> Outcome {
  planned = visits.flat_map(visit => visit.steps)
  var search = Search {
    work,
    goals,
    dead_ends: List.filled(planned.size, []),
    planned,
    ends_visit: Set.of(visits.filter_map(visit => visit.steps.last()?.errand)),
    attempts,
  }

  short = search.shortage_from(start, taken: 0) catch GaveUp(_) { return :gave_up }
  if short is none { :found(search.chosen) } else { :impossible }
}

// Chooses the uses for the steps after those that are `taken`, and returns none. If no choices
// work, it returns documents that are to blame: nothing but more copies of those could help.
fn Search.shortage_from(edit self, at: Progress, taken: Size) -> Set<DocumentId>? {
  if taken == @planned.size {
    return Set.of([try @goals.first_where(goal => at.count_after_post(goal) == 0)])
  }

  for too_few in @dead_ends[taken] {
    if too_few.all((id, count) => at.count_after_post(id) <= count) {
      return Set.of(too_few.keys())
    }
  }

  short = try @shortage_after(at, taken, [])
  @dead_ends[taken].push(Map.of(short.keys(), id => (id, at.count_after_post(id))))
  short
}

// The same, once the next step has these uses for its first needs.
fn Search.shortage_after(edit self, at: Progress, taken: Size, uses: [Use]) -> Set<DocumentId>? {
  id = @planned[taken].errand
  if uses.size == @work.errands[id].needs.size {
    @chosen[id] = uses
    return @shortage_from(@after(copy at, Step { errand: id, uses }), taken + 1)
  }

  var short = Set<DocumentId>()
  for use in @choices(at, @planned[taken], uses) {
    more = choosing.pooled(@work, id, uses + [use])
    same = more.filter(other => other.document == use.document)
    if not at.can_take(Step { errand: id, uses: same }) {
      short.add(use.document)
      continue
    }

    later = try @shortage_after(at, taken, more)
    if not use.is_surrendered or not later.has(use.document) { return later }
    if @attempts == 0 { fail GaveUp {} }
    @attempts -= 1
    short.add_all(later)
  }

  short
}

// The choices for the need that comes after these uses, with the best first.
fn Search.choices(self, at: Progress, step: Step, uses: [Use]) -> List<Use> {
  errand = @work.errands[step.errand]
  n = uses.size
  if errand.is_joined(n) and @work.is_shared(uses[n - 1]) { return [uses[n - 1].shown()] }
  errand.needs[n].choices.sorted_by(use => choosing.rank(use, step.uses[n], at))
}

fn Search.after(self, take at: Progress, step: Step) -> Progress {
  at.take_step(@work, step)
  if @ends_visit.has(step.errand) { at.end_visit() }
  at
}
