// Puts the visit for which the household has an appointment first, if the papers allow it.
import ./catalog { OfficeId }
import ./paperwork { ErrandId, Paperwork, Use }
import ./roadmap { Roadmap, Step, Visit, are_alike, is_alike }
import ./substitutes
import ./switching

// Why a roadmap doesn't begin at the appointment's office. `at` is the position of its first visit
// there.
pub type Setback = no_visit | short_of_papers(at: Size) | gave_up(at: Size)

// If `may_wait_in_vain`, the appointment's visit is first but waits for the post, and the search
// for substitutes that would spare that was given up.
pub data Outcome { map: Roadmap, setback: Setback? = none, may_wait_in_vain: Bool = false }

spec fn is_first_at(visits: [Visit], office: OfficeId?, at: Int) -> Bool {
  visits.get(at) is some(visit)
    and office == visit.office
    and every earlier in visits[..at] { office != earlier.office }
}

// The visit at `at` has become the first, and the others have kept their order.
spec fn is_moved(before: [Visit], at: Int, after: [Visit]) -> Bool {
  after.size == before.size and every v, visit in before {
    after.get(if v == at { 0 } else if v < at { v + 1 } else { v }) is some(moved)
      and is_alike(visit, moved)
  }
}

// Each search for substitutes is allowed this many failed `attempts`.
pub fn put_first(map: Roadmap, attempts: Int) -> Outcome {
  claim identical(result.map.work, map.work)

  // An appointment never costs a goal, and never adds a visit or an errand.
  claim result.map.goals == map.goals and result.map.visits.size == map.visits.size
  claim every visit in result.map.visits {
    any planned in map.visits { is_alike(planned, visit) }
  }

  // The first visit to its office is moved, or else there's a setback, which names that visit.
  claim every at in 0..map.visits.size {
    if is_first_at(map.visits, map.work.appointment, at) {
      match result.setback {
        none => is_moved(map.visits, at, result.map.visits)
        some(:short_of_papers(v)) | some(:gave_up(v)) => v == at and at > 0
        some(:no_visit) => false
      }
    }
  }

  claim if every visit in map.visits { map.work.appointment != visit.office } {
    result.setback == if map.work.appointment is none { none } else { some(Setback.no_visit) }
  }

  // Nothing else changes the visits, or their substitutes.
  claim if result.setback is not none
      or map.work.appointment is none
      or (is_first_at(map.visits, map.work.appointment, 0)
        and not begins_with_wait(map.work, map.visits)) {
    result.map.visits == map.visits
  }

  office = map.work.appointment else return Outcome { map }
  at = map.visits.find_where(visit => visit.office == office)
    else return Outcome { map, setback: :no_visit }
  if at == 0 and not begins_with_wait(map.work, map.visits) { return Outcome { map } }
  if at == 0 { return settled(map, map.visits, attempts) }

  moved = [map.visits[at]] + map.visits[..at] + map.visits[at + 1..]
  chosen = match substitutes.find(map.work, map.goals, moved, attempts) {
    :found(uses) => uses
    :impossible => return Outcome { map, setback: :short_of_papers(at) }
    :gave_up => return Outcome { map, setback: :gave_up(at) }
  }

  settled(map, with_uses(moved, chosen), attempts)
}

fn begins_with_wait(work: Paperwork, visits: [Visit]) -> Bool {
  visits[0].steps.any(
    step => step.uses.any(use => roadmap.count_come(work, visits[..1], use.document) > 0)
  )
}

// An appointment can't wait for the post, so the copies in the folder go to it if they can. That's
// tried again after any switch to better substitutes, since other copies are then handed in.
fn settled(map: Roadmap, planned: [Visit], attempts: Int) -> Outcome {
  claim identical(result.map.work, map.work) and result.map.goals == map.goals
  claim are_alike(planned, result.map.visits) and result.setback is none

  var visits = copy planned, has_given_up = false
  loop {
    invariant are_alike(planned, visits)

    has_given_up = false
    if begins_with_wait(map.work, visits) {
      match substitutes.find_unaided(map.work, visits, attempts) {
        :found(chosen) => visits = with_uses(visits, chosen)
        :impossible => {}
        :gave_up => has_given_up = true
      }
    }

    visits = switching.improved(map.work, map.goals, visits) else break
  }

  Outcome {
    map: roadmap.checked(map.work, map.goals, visits) else panic("the moved visits are unsound"),
    may_wait_in_vain: has_given_up,
  }
}

fn with_uses(visits: [Visit], chosen: Map<ErrandId, List<Use>>) -> List<Visit> {
  claim are_alike(visits, result)

  visits.map(visit => Visit {
    office: visit.office,
    steps: visit.steps.map(step => Step { errand: step.errand, uses: chosen[step.errand] }),
  })
}
