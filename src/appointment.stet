// Puts the visit for which the household has an appointment first, if the papers allow it.
import ./catalog { OfficeId }
import ./paperwork { ErrandId, Use }
import ./rehearsal
import ./roadmap { Roadmap, Step, Visit }
import ./substitutes
import ./switching

// Why a roadmap doesn't begin at the appointment's office. `at` is the position of its first visit
// there.
pub type Setback = no_visit | short_of_papers(at: Size) | gave_up(at: Size)

pub data Outcome { map: Roadmap, setback: Setback? = none }

// The same office and the same errands in the same order, whatever the substitutes.
spec fn is_alike(a: Visit, b: Visit) -> Bool {
  a.office == b.office
    and a.steps.size == b.steps.size
    and every s, step in a.steps { step.errand == b.steps[s].errand }
}

spec fn is_first_at(visits: [Visit], office: OfficeId?, at: Int) -> Bool {
  visits.get(at) is some(visit)
    and office == visit.office
    and every earlier in visits[..at] { office != earlier.office }
}

// The visit at `at` has become the first, and the others have kept their order.
spec fn is_moved(before: [Visit], at: Int, after: [Visit]) -> Bool {
  after.size == before.size and every v, visit in before {
    after.get(if v == at { 0 } else if v < at { v + 1 } else { v }) is some(moved)
      and is_alike(visit, moved)
  }
}

// The search for substitutes is allowed this many failed `attempts`.
pub fn put_first(map: Roadmap, attempts: Int) -> Outcome {
  claim identical(result.map.work, map.work)

  // An appointment never costs a goal, and never adds a visit or an errand.
  claim result.map.goals == map.goals and result.map.visits.size == map.visits.size
  claim every visit in result.map.visits {
    any planned in map.visits { is_alike(planned, visit) }
  }

  // The first visit to its office is moved, or else there's a setback, which names that visit.
  claim every at in 0..map.visits.size {
    if is_first_at(map.visits, map.work.appointment, at) {
      match result.setback {
        none => is_moved(map.visits, at, result.map.visits)
        some(:short_of_papers(v)) | some(:gave_up(v)) => v == at and at > 0
        some(:no_visit) => false
      }
    }
  }

  claim if every visit in map.visits { map.work.appointment != visit.office } {
    result.setback == if map.work.appointment is none { none } else { some(Setback.no_visit) }
  }

  // Nothing else changes the visits, or their substitutes.
  claim if result.setback is not none
      or map.work.appointment is none
      or is_first_at(map.visits, map.work.appointment, 0) {
    result.map.visits == map.visits
  }

  office = map.work.appointment else return Outcome { map }
  at = map.visits.find_where(visit => visit.office == office)
    else return Outcome { map, setback: :no_visit }
  if at == 0 { return Outcome { map } }

  moved = [map.visits[at]] + map.visits[..at] + map.visits[at + 1..]
  chosen = match substitutes.find(map.work, map.goals, moved, attempts) {
    :found(uses) => uses
    :impossible => return Outcome { map, setback: :short_of_papers(at) }
    :gave_up => return Outcome { map, setback: :gave_up(at) }
  }

  visits = with_uses(moved, chosen)

  // An appointment can't wait for the post, so the copies in the folder go to it if they can.
  unaided = rehearsal.find(map.work, visits, 1, _ => true) else visits
  best = switching.improved(map.work, map.goals, unaided) else unaided
  Outcome {
    map: roadmap.checked(map.work, map.goals, best) else panic("the moved visits are unsound"),
  }
}

fn with_uses(visits: [Visit], chosen: Map<ErrandId, List<Use>>) -> List<Visit> {
  visits.map(visit => Visit {
    office: visit.office,
    steps: visit.steps.map(step => Step { errand: step.errand, uses: chosen[step.errand] }),
  })
}
