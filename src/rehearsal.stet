// Chooses the substitutes anew for visits that have been rearranged.
import ./choosing { Ways }
import ./paperwork { Counts, Paperwork, Use }
import ./post { Post }
import ./roadmap { Visit }

// After a move, the first try keeps to the planned surrenders where nothing can be shown. Other
// ways to share out the same copies are tried until they add up to this many steps.
const steps_to_try = 2_000

pub fn all_uses(visits: [Visit]) -> List<Use> {
  visits.flat_map(visit => visit.steps.flat_map(step => step.uses))
}

pub fn surrendered(work: Paperwork, uses: [Use]) -> Counts {
  var copies = Counts.filled(work.documents, 0)
  for use in uses {
    if use.is_surrendered { copies[use.document] += use.count }
  }

  copies
}

// The same errands in the same order, with the first choices that work and are wanted. No more
// copies of any document are handed in, so whatever was held at the end still is. The first
// `unaided` visits need no awaited copy.
pub fn find(
  work: Paperwork,
  planned: [Visit],
  unaided: Size,
  is_wanted: fn([Visit]) -> Bool,
) -> List<Visit>? {
  allowed = surrendered(work, all_uses(planned))
  var trail = List<Ways>(), tried = 0
  while tried < steps_to_try {
    if rehearsed(work, planned, unaided, allowed, edit trail) is some(visits)
        and is_wanted(visits) {
      return visits
    }

    tried += trail.size
    if not advance(edit trail) { break }
  }

  none
}

// Moves the latest step that has another way on to it. Returns false if none has.
fn advance(edit trail: List<Ways>) -> Bool {
  while edit trail.last() is some(ways) {
    if ways.current() is some(uses) { ways.skip(uses.size) }
    if ways.current() is not none { return true }
    _ = trail.pop()
  }

  false
}

// Goes through the visits, surrendering only what's allowed. `trail` has the ways for the first
// steps, and gets those for the others. Returns none at the first step that can't be taken.
fn rehearsed(
  work: Paperwork,
  take visits: List<Visit>,
  unaided: Size,
  take allowed: Counts,
  edit trail: List<Ways>,
) -> List<Visit>? {
  from work

  var held = copy work.held, post = Post(work), taken = 0
  for v, edit visit in visits {
    var at_hand = copy held
    for edit step in visit.steps {
      errand = work.errands[step.errand]
      if taken == trail.size {
        choices = List.filled_by(errand.needs.size, n => {
          possible = errand.needs[n].choices.filter(
            use => use.is_in(at_hand)
              and (not use.is_surrendered or use.is_in(allowed))
              and (v >= unaided or not post.is_awaited(use, at_hand))
          )
          ranked = possible.sorted_by(use => choosing.rank(use, step.uses[n], post, at_hand))

          // A paper that can be shown makes the other choices pointless.
          if ranked.all(use => use.is_surrendered) { ranked } else { copy ranked[..1] }
        })

        trail.push(Ways(work, step.errand, choices))
      }

      step.uses = try trail[taken].current()
      surrenders = step.uses.filter(use => use.is_surrendered)
      if not paperwork.can_afford(step.uses, at_hand)
          or not paperwork.can_afford(surrenders, allowed)
          or (v < unaided and post.holds_up(step, at_hand)) {
        return none
      }

      for use in surrenders { allowed[use.document] -= use.count }
      post.record(work, step, at_hand)
      work.apply(edit at_hand, step.errand, step.uses, with_post: false)
      work.apply(edit held, step.errand, step.uses, with_post: true)
      taken += 1
    }
  }

  visits
}
