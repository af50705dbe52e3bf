// Tries out other substitutes for visits that have been rearranged, to see whether that gains
// anything. keeping.stet and waiting.stet ask this of every move, and most moves gain nothing. So
// the search is short, and it's no harm if it misses a way: the visits just stay where they were.
//
// substitutes.stet can't do this job. It skips ways by asking which paper was short, but here a way
// may be turned down with no paper short, because the caller doesn't want the result as a whole.
import ./choosing { Ways }
import ./paperwork { Paperwork, Use }
import ./progress { Progress }
import ./roadmap { Step, Visit }

// After a move, the first try keeps to the planned surrenders where nothing can be shown. Other
// ways to share out the same copies are tried until they add up to this many steps.
const steps_to_try = 2_000

// The same errands in the same order, with the first choices that work and are wanted. No more
// copies of any document are handed in, so whatever was held at the end still is. The first
// `unaided` visits need no awaited copy.
pub fn find(
  work: Paperwork,
  planned: [Visit],
  unaided: Size,
  is_wanted: fn([Visit]) -> Bool,
) -> List<Visit>? {
  start = Progress.within(work, planned, unaided)
  var trail = List<Ways>(), tried = 0
  while tried < steps_to_try {
    if rehearsed(work, planned, start, edit trail) is some(visits) and is_wanted(visits) {
      return visits
    }

    tried += trail.size
    if not advance(edit trail) { break }
  }

  none
}

// Moves the latest step that has another way on to it. Returns false if none has.
fn advance(edit trail: List<Ways>) -> Bool {
  while edit trail.last() is some(ways) {
    if ways.current() is some(uses) { ways.skip(uses.size) }
    if ways.current() is not none { return true }
    _ = trail.pop()
  }

  false
}

// Goes through the visits. `trail` has the ways for the first steps, and gets those for the others.
// Returns none at the first step that can't be taken.
fn rehearsed(
  work: Paperwork,
  take visits: List<Visit>,
  take at: Progress,
  edit trail: List<Ways>,
) -> List<Visit>? {
  from work

  var taken = 0
  for edit visit in visits {
    for edit step in visit.steps {
      if taken == trail.size { trail.push(Ways(work, step.errand, choices(work, step, at))) }
      step.uses = try trail[taken].current()
      if not at.can_take(step) { return none }
      at.take_step(work, step)
      taken += 1
    }

    at.end_visit()
  }

  visits
}

// The choices that are worth trying for each of the step's needs, with the best first.
fn choices(work: Paperwork, planned: Step, at: Progress) -> List<List<Use>> {
  needs = work.errands[planned.errand].needs
  List.filled_by(needs.size, n => {
    possible = needs[n].choices.filter(use => at.can_use(use))
    ranked = possible.sorted_by(use => choosing.rank(use, planned.uses[n], at))

    // A paper that can be shown makes the other choices pointless.
    if ranked.all(use => use.is_surrendered) { ranked } else { copy ranked[..1] }
  })
}
