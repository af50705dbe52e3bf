// Keeps count of the papers while a family goes through its visits, one step after another.
import ./paperwork { Counts, DocumentId, Grant, Paperwork, Use }
import ./roadmap { Step, Visit }

pub type Progress {
  // The copies that the next step could use, if the family waited for those that were sent before
  // this visit.
  pub readonly at_hand: Counts,
  posted: List<Grant> = [],       // What this visit has had sent.
  sent: Set<DocumentId> = Set(),  // What any step so far has had sent.
  awaited: Map<DocumentId, Int>,  // The awaited copies that no step has needed yet.
  unaided: Size,                  // This many more visits have to do without those.
  allowed: Counts? = none,        // The copies that may still be handed in, if there's a limit.
}

// Before the first visit. The first `unaided` visits may not use an awaited copy.
pub fn Progress.new(work: Paperwork, unaided: Size = 0) -> Progress {
  var awaited = Map<DocumentId, Int>()
  for id: DocumentId, _ in work.documents {
    if work.awaited[id] > 0 { awaited[id] = work.awaited[id] }
  }

  Progress { at_hand: work.held_or_awaited, awaited, unaided }
}

// The same, if no more copies of any document may be handed in than in the `planned` visits. With
// the same errands, whatever those visits left the family at the end is then still held.
pub fn Progress.within(work: Paperwork, planned: [Visit], unaided: Size) -> Progress {
  var progress = Progress(work, unaided)
  progress.allowed = surrendered(work, all_uses(planned))
  progress
}

pub fn all_uses(visits: [Visit]) -> List<Use> {
  visits.flat_map(visit => visit.steps.flat_map(step => step.uses))
}

pub fn surrendered(work: Paperwork, uses: [Use]) -> Counts {
  var copies = Counts.filled(work.documents, 0)
  for use in uses {
    if use.is_surrendered { copies[use.document] += use.count }
  }

  copies
}

// The copies that there are once this visit's post has come too.
pub fn Progress.after_post(self) -> Counts {
  var copies = copy @at_hand
  for grant in @posted { copies[grant.document] += grant.count }
  copies
}

// The same, for one document.
pub fn Progress.count_after_post(self, document: DocumentId) -> Size {
  @at_hand[document]
    + @posted.sum(grant => if grant.document == document { Int(grant.count) } else { 0 })
}

pub fn Progress.is_awaited(self, use: Use) -> Bool {
  @awaited.get(use.document) is some(count) and @at_hand[use.document] - count < use.count
}

pub fn Progress.may_delay(self, use: Use) -> Bool { @sent.has(use.document) or @is_awaited(use) }

fn Progress.has_to_wait(self, step: Step) -> Bool {
  step.uses.any(
    use => @awaited.get(use.document) is some(count)
      and @at_hand[use.document] - count < step.count_asked(use)
  )
}

// Whether the next step could have this use, if it had no other.
pub fn Progress.can_use(self, use: Use) -> Bool {
  if @unaided > 0 and @is_awaited(use) { return false }
  if use.is_surrendered and @allowed is some(allowed) and not use.is_in(allowed) { return false }
  use.is_in(@at_hand)
}

pub fn Progress.can_take(self, step: Step) -> Bool {
  if @unaided > 0 and @has_to_wait(step) { return false }
  if @allowed is some(allowed)
      and not paperwork.can_afford(step.uses.filter(use => use.is_surrendered), allowed) {
    return false
  }

  paperwork.can_afford(step.uses, @at_hand)
}

pub fn Progress.take_step(edit self, work: Paperwork, step: Step) {
  for use in step.uses {
    if edit @awaited.get(use.document) is some(count) {
      count = min(count, @at_hand[use.document] - step.count_asked(use))
    }

    if use.is_surrendered and edit @allowed is some(allowed) { allowed[use.document] -= use.count }
  }

  for grant in work.errands[step.errand].grants {
    if not grant.is_by_post { continue }
    @posted.push(grant)
    @sent.add(grant.document)
  }

  work.apply(edit @at_hand, step.errand, step.uses, with_post: false)
}

pub fn Progress.end_visit(edit self) {
  for grant in @posted { @at_hand[grant.document] += grant.count }
  @posted.clear()
  if @unaided > 0 { @unaided -= 1 }
}

// Takes the visit's steps as they're planned. Returns false at the first that can't be taken.
pub fn Progress.make_visit(edit self, work: Paperwork, visit: Visit) -> Bool {
  for step in visit.steps {
    if not @can_take(step) { return false }
    @take_step(work, step)
  }

  @end_visit()
  true
}
