// Rearranges visits, so that more of them can be made before the first that needs an awaited copy.
import ./paperwork { Counts, Paperwork }
import ./rehearsal
import ./roadmap { Visit }

// Makes each change that lets one more visit be made. Returns none if there isn't one.
pub fn shortened(work: Paperwork, all: [Visit]) -> List<Visit>? {
  var best = copy all
  while first_wait(work, best) is some(wait) {
    best = with_visit_moved(work, best, wait) else break
  }

  if best == all { none } else { best }
}

// The position of the first visit that needs an awaited copy.
fn first_wait(work: Paperwork, all: [Visit]) -> Size? {
  var held = Counts { items: work.all_documents().map(id => work.held[id] - work.awaited[id]) }
  for v, visit in all {
    var at_hand = copy held
    for step in visit.steps {
      if not paperwork.can_afford(step.uses, at_hand) { return v }
      work.apply(edit at_hand, step.errand, step.uses, with_post: false)
      work.apply(edit held, step.errand, step.uses, with_post: true)
    }
  }

  none
}

// The `changed` visits, with substitutes that let one more be made than in `all`.
fn without_wait(work: Paperwork, all: [Visit], wait: Size, changed: [Visit]) -> List<Visit>? {
  rehearsal.find(
    work,
    changed,
    wait + 1,
    visits => not swaps_letters(work, all[..wait + 1], visits[..wait + 1]),
  )
}

// Whether the visit that waited, which is the last of those `before`, would only wait for a newer
// letter instead.
fn swaps_letters(work: Paperwork, before: [Visit], after: [Visit]) -> Bool {
  waited = before[before.size - 1].steps.map(step => step.errand)
  steps = after.flat_map(visit => visit.steps.filter(step => waited.has(step.errand)))
  Set.of(steps.flat_map(step => step.uses.map(use => use.document)))
    .any(id => roadmap.count_come(work, after, id) > roadmap.count_come(work, before, id))
}

fn with_visit_moved(work: Paperwork, all: [Visit], wait: Size) -> List<Visit>? {
  // Any move may free a substitute. Those that disturb the order least come first: none at all, and
  // then bringing a later visit forward to just before the wait.
  var moves = Set<(Size, Size)>()
  for from in wait..all.size { moves.add((from, wait)) }
  for from in reverse 0..all.size {
    for to in 0..all.size {
      if from != to { moves.add((from, to)) }
    }
  }

  for (from, to) in moves {
    var moved = copy all
    moved.insert(to, moved.remove(from))
    if without_wait(work, all, wait, moved) is some(better) { return better }
  }

  none
}
