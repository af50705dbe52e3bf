// Rearranges visits, so that more of them can be made before the first that needs an awaited copy.
import ./choosing
import ./paperwork { Paperwork, Use }
import ./progress { Progress, all_uses, surrendered }
import ./rehearsal
import ./roadmap { Step, Visit }

// For this many of a visit's steps that are held up, every mix of staying and being put off is
// tried.
const steps_to_mix = 6

// Makes each change that lets one more visit be made. Returns none if there isn't one.
pub fn shortened(work: Paperwork, all: [Visit]) -> List<Visit>? {
  var best = copy all
  while first_wait(work, best) is some(wait) {
    best = with_visit_moved(work, best, wait) else with_steps_put_off(work, best, wait) else break
  }

  if best == all { none } else { best }
}

// The position of the first visit that needs an awaited copy.
fn first_wait(work: Paperwork, all: [Visit]) -> Size? {
  var at = Progress(work, unaided: all.size)
  for v, visit in all {
    if not at.make_visit(work, visit) { return v }
  }

  none
}

// The `changed` visits, with substitutes that let one more be made than in `all`.
fn without_wait(work: Paperwork, all: [Visit], wait: Size, changed: [Visit]) -> List<Visit>? {
  rehearsal.find(
    work,
    changed,
    wait + 1,
    visits => not swaps_letters(work, all[..wait + 1], visits[..wait + 1]),
  )
}

// Whether the visit that waited, which is the last of those `before`, would only wait for a newer
// letter instead.
fn swaps_letters(work: Paperwork, before: [Visit], after: [Visit]) -> Bool {
  waited = before[before.size - 1].steps.map(step => step.errand)
  steps = after.flat_map(visit => visit.steps.filter(step => waited.has(step.errand)))
  Set.of(steps.flat_map(step => step.uses.map(use => use.document)))
    .any(id => roadmap.count_come(work, after, id) > roadmap.count_come(work, before, id))
}

fn with_visit_moved(work: Paperwork, all: [Visit], wait: Size) -> List<Visit>? {
  // Any move may free a substitute. Those that disturb the order least come first: none at all, and
  // then bringing a later visit forward to just before the wait.
  var moves = Set<(Size, Size)>()
  for from in wait..all.size { moves.add((from, wait)) }
  for from in reverse 0..all.size {
    for to in 0..all.size {
      if from != to { moves.add((from, to)) }
    }
  }

  for (from, to) in moves {
    var moved = copy all
    moved.insert(to, moved.remove(from))
    if without_wait(work, all, wait, moved) is some(better) { return better }
  }

  none
}

// The steps of the visit at `wait` that can't be taken without an awaited copy, even with the
// substitutes that they `may_use`.
fn held_up_steps(
  work: Paperwork,
  all: [Visit],
  wait: Size,
  may_use: fn(Use) -> Bool,
) -> List<Step> {
  var found = List<Step>(), at = Progress(work, unaided: wait + 1)
  for visit in all[..wait] {
    if not at.make_visit(work, visit) { panic("the visits before the first wait can be made") }
  }

  for step in all[wait].steps {
    var uses = copy step.uses
    for n, need in work.errands[step.errand].needs {
      possible = need.choices.filter(use => at.can_use(use) and may_use(use))
      best = possible.min_by(use => use.is_surrendered) else continue
      if not best.is_surrendered or not at.can_use(uses[n]) { uses[n] = best }
    }

    adapted = Step { errand: step.errand, uses: choosing.pooled(work, step.errand, uses) }
    if at.can_take(adapted) { at.take_step(work, adapted) } else { found.push(step) }
  }

  found
}

// The sets of steps that are worth putting off. It's best if a step stays with a substitute, but it
// may then take a paper that's needed by one that's put off.
fn selections(work: Paperwork, all: [Visit], wait: Size) -> List<List<Step>> {
  allowed = surrendered(work, all_uses(all))
  as_planned = held_up_steps(work, all, wait, _ => false)
  var mixed: List<List<Step>> = [as_planned]
  for step in as_planned.first_items(steps_to_mix) {
    mixed.append(mixed.map(steps => steps.filter(other => other.errand != step.errand)))
  }

  var found: List<List<Step>> = [
    held_up_steps(work, all, wait, use => not use.is_surrendered or use.is_in(allowed)),
  ]

  found.push_unique(held_up_steps(work, all, wait, use => not use.is_surrendered))
  for steps in mixed { found.push_unique(steps) }
  found.filter(steps => not steps.is_empty())
}

fn with_steps_put_off(work: Paperwork, all: [Visit], wait: Size) -> List<Visit>? {
  for leaving in selections(work, all, wait) {
    for later in wait + 1..all.size {
      if all[later].office != all[wait].office { continue }
      steps = all[later].steps
      for at in 0..=steps.size {
        var changed = copy all
        changed[wait].steps.retain(step => not leaving.has(step))
        changed[later].steps = copy steps[..at] + leaving + steps[at..]
        changed.retain(visit => not visit.steps.is_empty())
        if without_wait(work, all, wait, changed) is some(better) { return better }
      }
    }
  }

  none
}
