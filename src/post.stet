// Follows what the family may have to wait for, as it goes through its steps. Wherever there's an
// `at_hand`, it has the copies that a step could use once the post has come.
import ./paperwork { Counts, DocumentId, Paperwork, Use }
import ./roadmap { Step }

pub type Post {
  sent: Set<DocumentId>,          // What the steps so far have had sent.
  awaited: Map<DocumentId, Int>,  // The awaited copies that no step has needed yet.
}

// Before the first visit.
pub fn Post.new(work: Paperwork) -> Post {
  var awaited = Map<DocumentId, Int>()
  for id: DocumentId, _ in work.documents {
    if work.awaited[id] > 0 { awaited[id] = work.awaited[id] }
  }

  Post { sent: Set(), awaited }
}

pub fn Post.is_awaited(self, use: Use, at_hand: Counts) -> Bool {
  @awaited.get(use.document) is some(count) and at_hand[use.document] - count < use.count
}

pub fn Post.holds_up(self, step: Step, at_hand: Counts) -> Bool {
  step.uses.any(
    use => @awaited.get(use.document) is some(count)
      and at_hand[use.document] - count < step.count_asked(use)
  )
}

pub fn Post.may_delay(self, use: Use, at_hand: Counts) -> Bool {
  @sent.has(use.document) or @is_awaited(use, at_hand)
}

// Takes note of a step that's about to be taken.
pub fn Post.record(edit self, work: Paperwork, step: Step, at_hand: Counts) {
  for use in step.uses {
    edit count = @awaited.get(use.document) else continue
    count = min(count, at_hand[use.document] - step.count_asked(use))
  }

  for grant in work.errands[step.errand].grants {
    if grant.is_by_post { @sent.add(grant.document) }
  }
}
