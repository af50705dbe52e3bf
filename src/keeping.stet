// Moves whole visits, so that the family shows a paper in place of surrendering one.
import ./choosing { Ways }
import ./paperwork { Counts, DocumentId, Paperwork, Use }
import ./post { Post }
import ./roadmap { Visit }

// After a move, the first try keeps to the planned surrenders where nothing can be shown. Other
// ways to share out the same copies are tried until they add up to this many steps.
const steps_to_try = 2_000

// Makes each move that keeps a paper. Returns none if there isn't one.
pub fn reordered(work: Paperwork, all: [Visit]) -> List<Visit>? {
  var best = with_fewer_surrenders(work, all) else copy all
  var dealings = all.map(visit => Dealings.of(work, visit))
  for from in reverse 0..all.size {
    for to in reverse 0..all.size {
      // If it doesn't help to pass the last visit on the way, a shorter move is just as good.
      if from == to or not dealings[max(from, to)].may_gain_ahead_of(dealings[min(from, to)]) {
        continue
      }

      var moved = copy best
      moved.insert(to, moved.remove(from))
      best = with_fewer_surrenders(work, moved) else continue
      dealings.insert(to, dealings.remove(from))
    }
  }

  if best == all { none } else { best }
}

// The documents that a visit hands out, accepts, and may keep.
data Dealings { issued: Set<DocumentId>, accepted: Set<DocumentId>, kept: Set<DocumentId> }

fn Dealings.of(work: Paperwork, visit: Visit) -> Dealings {
  errands = visit.steps.map(step => work.errands[step.errand])
  choices = errands.flat_map(errand => errand.needs.flat_map(need => need.choices))
  Dealings {
    issued: Set.of(errands.flat_map(errand => errand.grants.map(grant => grant.document))),
    accepted: Set.of(choices.map(use => use.document)),
    kept: Set.of(choices.filter(use => use.is_surrendered).map(use => use.document)),
  }
}

fn Dealings.may_gain_ahead_of(self, earlier: Dealings) -> Bool {
  @issued.has_any(earlier.accepted) or @accepted.has_any(earlier.kept)
}

fn all_uses(visits: [Visit]) -> List<Use> {
  visits.flat_map(visit => visit.steps.flat_map(step => step.uses))
}

fn surrendered(work: Paperwork, uses: [Use]) -> Counts {
  var copies = Counts.filled(work.documents, 0)
  for use in uses {
    if use.is_surrendered { copies[use.document] += use.count }
  }

  copies
}

// The same errands in the same order, with a paper shown in place of a surrender, fewer copies
// handed in, and no more of any document. So whatever was held at the end still is.
fn with_fewer_surrenders(work: Paperwork, planned: [Visit]) -> List<Visit>? {
  before = all_uses(planned)
  allowed = surrendered(work, before)
  var trail = List<Ways>(), tried = 0
  while tried < steps_to_try {
    if rehearsed(work, planned, allowed, edit trail) is some(visits) {
      after = all_uses(visits)
      for n, use in before {
        if use.is_surrendered
            and not after[n].is_surrendered
            and surrendered(work, after) != allowed {
          return visits
        }
      }
    }

    tried += trail.size
    if not advance(edit trail) { break }
  }

  none
}

// Moves the latest step that has another way on to it. Returns false if none has.
fn advance(edit trail: List<Ways>) -> Bool {
  while edit trail.last() is some(ways) {
    if ways.current() is some(uses) { ways.skip(uses.size) }
    if ways.current() is not none { return true }
    _ = trail.pop()
  }

  false
}

// Goes through the visits, surrendering only what's allowed. `trail` has the ways for the first
// steps, and gets those for the others. Returns none at the first step that can't be taken.
fn rehearsed(
  work: Paperwork,
  take visits: List<Visit>,
  take allowed: Counts,
  edit trail: List<Ways>,
) -> List<Visit>? {
  from work

  var held = copy work.held, post = Post(work), taken = 0
  for edit visit in visits {
    var at_hand = copy held
    for edit step in visit.steps {
      errand = work.errands[step.errand]
      if taken == trail.size {
        choices = List.filled_by(errand.needs.size, n => {
          possible = errand.needs[n].choices.filter(
            use => use.is_in(at_hand) and (not use.is_surrendered or use.is_in(allowed))
          )
          ranked = possible.sorted_by(use => choosing.rank(use, step.uses[n], post, at_hand))

          // A paper that can be shown makes the other choices pointless.
          if ranked.all(use => use.is_surrendered) { ranked } else { copy ranked[..1] }
        })

        trail.push(Ways(work, step.errand, choices))
      }

      step.uses = try trail[taken].current()
      surrenders = step.uses.filter(use => use.is_surrendered)
      if not paperwork.can_afford(step.uses, at_hand)
          or not paperwork.can_afford(surrenders, allowed) {
        return none
      }

      for use in surrenders { allowed[use.document] -= use.count }
      post.record(work, step, at_hand)
      work.apply(edit at_hand, step.errand, step.uses, with_post: false)
      work.apply(edit held, step.errand, step.uses, with_post: true)
      taken += 1
    }
  }

  visits
}
