// Combines a route's steps into few visits. improvements.stet takes them from there.
import ./catalog { OfficeId }
import ./choosing
import ./paperwork { DocumentId, ErrandId, Paperwork, Use }
import ./progress { Progress }
import ./roadmap { Step, Visit }

// How many unfinished schedules are followed at a time. Up to this many, every order of offices is
// tried. It only affects how many visits are needed.
const beam_width = 32

// The visits so far. The steps that are `left` always lead to the goals, in the order they're in.
// Drafts are copied often, so they share their steps.
data Draft { visits: List<Frozen<Visit>> = [], progress: Progress, left: List<Frozen<Step>> }

pub fn visits(work: Paperwork, goals: [DocumentId], route: [Step]) -> List<Visit> {
  var drafts: List<Draft> = [
    Draft { progress: Progress(work), left: route.map(step => Frozen.of(step)) },
  ]
  loop {
    if drafts[0].left.is_empty() {
      return drafts[0].visits.map(visit => Visit { office: visit.office, steps: visit.steps })
    }

    var next = List<Draft>(), seen = Set<List<ErrandId>>()
    for draft in drafts {
      for longer in take draft.continuations(work, goals) {
        key = longer.left.map(step => step.errand)
        if not seen.has(key) { next.push(longer) }
        seen.add(key)
      }
    }

    next.sort_by(draft => (draft.offices_left(work).size, draft.left.size))
    next.truncate(beam_width)
    drafts = next
  }
}

fn Draft.offices_left(self, work: Paperwork) -> Set<OfficeId> {
  Set.of(@left.map(step => work.errands[step.errand].office))
}

// The drafts with one more visit. There's always one, since the first step that's left can be
// taken.
fn Draft.continuations(self, work: Paperwork, goals: [DocumentId]) -> List<Draft> {
  var found = List<Draft>()
  for office in @offices_left(work) {
    longer = @after_visit(work, goals, office) else continue

    // Nothing is gained by putting off a visit that settles everything at its office.
    if not longer.offices_left(work).has(office) { return [longer] }
    found.push(longer)
  }

  found
}

// Goes to the office, and does all that can be done there. Returns none if nothing can.
fn Draft.after_visit(self, work: Paperwork, goals: [DocumentId], office: OfficeId) -> Draft? {
  var next = self, steps = List<Step>()
  loop {
    candidates = next.steps_at(work, office, steps)
    step = next.possible_step(work, goals, candidates) else break
    next.left.retain(other => other.errand != step.errand)
    next.progress.take_step(work, step)
    steps.push(step)
  }

  if steps.is_empty() { return none }
  next.progress.end_visit()
  next.visits.push(Frozen.of(Visit { office, steps }))
  next
}

// The steps that are left at an office. So that the booklet can put a procedure under one heading,
// those that go on with the latest one come first. The others are in the catalog's order.
fn Draft.steps_at(self, work: Paperwork, office: OfficeId, taken: [Step]) -> List<Frozen<Step>> {
  latest = taken.last().map(step => work.errands[step.errand].procedure)
  @left
    .filter(step => work.errands[step.errand].office == office)
    .sorted_by(step => (latest != work.errands[step.errand].procedure, Int(step.errand)))
}

// The first of the candidates that can be taken with what's at hand, and doesn't spoil the others.
fn Draft.possible_step(
  self,
  work: Paperwork,
  goals: [DocumentId],
  candidates: [Frozen<Step>],
) -> Step? {
  for planned in candidates {
    step = @adapted(work, planned) else continue
    if step.uses.all(use => not use.is_surrendered) or @can_go_first(work, goals, step) {
      return @with_fewer_waits(work, goals, step)
    }
  }

  none
}

// The step with the best choices that are at hand, if it's possible now.
fn Draft.adapted(self, work: Paperwork, planned: Step) -> Step? {
  var uses = List<Use>()
  for n, need in work.errands[planned.errand].needs {
    choices = need.choices.filter(use => @progress.can_use(use))
    uses.push(try choices.min_by(use => choosing.rank(use, planned.uses[n], @progress)))
  }

  step = Step { errand: planned.errand, uses: choosing.pooled(work, planned.errand, uses) }
  if @progress.can_take(step) { step } else { none }
}

// A route takes no notice of the post, so it may surrender an awaited copy where one in the folder
// would do. Swaps each such copy, unless that spoils the other steps.
fn Draft.with_fewer_waits(self, work: Paperwork, goals: [DocumentId], take step: Step) -> Step {
  needs = work.errands[step.errand].needs
  for n, need in needs {
    for c in 0..need.choices.size {
      if not step.uses[n].is_surrendered or not @progress.is_awaited(step.uses[n]) { break }

      // A household paper can only be replaced in a joint requirement if everyone does without it.
      is_for_all = need.joint is not none and work.is_shared(step.uses[n])
      var planned = copy step
      for m, other in needs {
        if m == n or (is_for_all and other.joint == need.joint) {
          planned.uses[m] = other.choices[c]
        }
      }

      swapped = @adapted(work, planned) else continue
      if @count_waits(swapped) < @count_waits(step) and @can_go_first(work, goals, swapped) {
        step = swapped
      }
    }
  }

  step
}

fn Draft.count_waits(self, step: Step) -> Int { step.uses.count(use => @progress.may_delay(use)) }

// Whether the other steps that are left still lead to the goals after this one.
fn Draft.can_go_first(self, work: Paperwork, goals: [DocumentId], first: Step) -> Bool {
  var held = @progress.after_post()
  work.apply(edit held, first.errand, first.uses, with_post: true)
  for step in @left {
    if step.errand == first.errand { continue }
    if not paperwork.can_afford(step.uses, held) { return false }
    work.apply(edit held, step.errand, step.uses, with_post: true)
  }

  goals.all(goal => held[goal] > 0)
}
