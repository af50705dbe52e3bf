// Moves whole visits, so that the family shows a paper in place of surrendering one.
import ./paperwork { DocumentId, Paperwork }
import ./progress { all_uses, surrendered }
import ./rehearsal
import ./roadmap { Visit }

// Makes each move that keeps a paper. Returns none if there isn't one.
pub fn reordered(work: Paperwork, all: [Visit]) -> List<Visit>? {
  var best = with_fewer_surrenders(work, all) else copy all
  var dealings = all.map(visit => Dealings.of(work, visit))
  for from in reverse 0..all.size {
    for to in reverse 0..all.size {
      // If it doesn't help to pass the last visit on the way, a shorter move is just as good.
      if from == to or not dealings[max(from, to)].may_gain_ahead_of(dealings[min(from, to)]) {
        continue
      }

      var moved = copy best
      moved.insert(to, moved.remove(from))
      best = with_fewer_surrenders(work, moved) else continue
      dealings.insert(to, dealings.remove(from))
    }
  }

  if best == all { none } else { best }
}

// The documents that a visit hands out, accepts, and may keep.
data Dealings { issued: Set<DocumentId>, accepted: Set<DocumentId>, kept: Set<DocumentId> }

fn Dealings.of(work: Paperwork, visit: Visit) -> Dealings {
  errands = visit.steps.map(step => work.errands[step.errand])
  choices = errands.flat_map(errand => errand.needs.flat_map(need => need.choices))
  Dealings {
    issued: Set.of(errands.flat_map(errand => errand.grants.map(grant => grant.document))),
    accepted: Set.of(choices.map(use => use.document)),
    kept: Set.of(choices.filter(use => use.is_surrendered).map(use => use.document)),
  }
}

fn Dealings.may_gain_ahead_of(self, earlier: Dealings) -> Bool {
  @issued.has_any(earlier.accepted) or @accepted.has_any(earlier.kept)
}

// The same errands in the same order, with a paper shown in place of a surrender, fewer copies
// handed in, and no more of any document.
fn with_fewer_surrenders(work: Paperwork, planned: [Visit]) -> List<Visit>? {
  before = all_uses(planned)
  rehearsal.find(work, planned, 0, visits => {
    after = all_uses(visits)
    for n, use in before {
      if use.is_surrendered and not after[n].is_surrendered {
        return surrendered(work, after) != surrendered(work, before)
      }
    }

    false
  })
}
