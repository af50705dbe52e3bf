// Puts the visit for which the household has an appointment first, if the papers allow it.
import ./catalog { OfficeId }
import ./paperwork { ErrandId, Paperwork, Use }
import ./roadmap { Roadmap, Step, Visit, are_alike, is_alike }
import ./substitutes
import ./switching

// What the volunteer is warned of. `at` is the position of the first visit to the office.
pub type Setback =
  | no_visit
  | short_of_papers(at: Size)
  | gave_up(at: Size)  // The search for a way to put the visit first was given up.
  // The visit is first but waits for the post, and the search for a way to spare that was given up.
  | may_wait_in_vain

// Whether the appointment's visit is the first in spite of this setback.
pub spec fn goes_first(setback: Setback?) -> Bool { setback is none | some(:may_wait_in_vain) }

spec fn is_first_at(visits: [Visit], office: OfficeId?, at: Int) -> Bool {
  visits.get(at) is some(visit)
    and office == visit.office
    and every earlier in visits[..at] { office != earlier.office }
}

// The visit at `at` has become the first, and the others have kept their order.
spec fn is_moved(before: [Visit], at: Int, after: [Visit]) -> Bool {
  after.size == before.size and every v, visit in before {
    after.get(if v == at { 0 } else if v < at { v + 1 } else { v }) is some(moved)
      and is_alike(visit, moved)
  }
}

// Each search for substitutes is allowed this many failed `attempts`.
pub fn put_first(edit map: Roadmap, attempts: Int) -> Setback? {
  claim identical(map.work, old map.work)

  // An appointment never costs a goal, and never adds a visit or an errand.
  claim map.goals == old map.goals and map.visits.size == old map.visits.size
  claim every visit in map.visits {
    any planned in old map.visits { is_alike(planned, visit) }
  }

  // The first visit to its office is moved, or else the setback names that visit.
  claim every at in 0..old map.visits.size {
    if is_first_at(old map.visits, old map.work.appointment, at) {
      match result {
        none | some(:may_wait_in_vain) => is_moved(old map.visits, at, map.visits)
        some(:short_of_papers(v)) | some(:gave_up(v)) => v == at and at > 0
        some(:no_visit) => false
      }
    }
  }

  claim if every visit in old map.visits { old map.work.appointment != visit.office } {
    result == if old map.work.appointment is none { none } else { some(Setback.no_visit) }
  }

  // Nothing else changes the visits, or their substitutes.
  claim if not goes_first(result)
      or old map.work.appointment is none
      or (is_first_at(old map.visits, old map.work.appointment, 0)
        and not begins_with_wait(old map.work, old map.visits)) {
    map.visits == old map.visits
  }

  office = map.work.appointment else return none
  at = map.visits.find_where(visit => visit.office == office) else return :no_visit
  if at == 0 and not begins_with_wait(map.work, map.visits) { return none }
  if at == 0 { return settle(edit map, copy map.visits, attempts) }

  moved = [map.visits[at]] + map.visits[..at] + map.visits[at + 1..]
  chosen = match substitutes.find(map.work, map.goals, moved, attempts) {
    :found(uses) => uses
    :impossible => return :short_of_papers(at)
    :gave_up => return :gave_up(at)
  }

  settle(edit map, with_uses(moved, chosen), attempts)
}

fn begins_with_wait(work: Paperwork, visits: [Visit]) -> Bool {
  visits[0].steps.any(
    step => step.uses.any(use => roadmap.count_come(work, visits[..1], use.document) > 0)
  )
}

// Gives the roadmap these `planned` visits, which begin at the appointment.
//
// An appointment can't wait for the post, so the copies in the folder go to it if they can. That's
// tried again after any switch to better substitutes, since other copies are then handed in.
fn settle(edit map: Roadmap, planned: [Visit], attempts: Int) -> Setback? {
  claim identical(map.work, old map.work) and map.goals == old map.goals
  claim are_alike(planned, map.visits) and goes_first(result)

  var visits = copy planned, has_given_up = false
  loop {
    invariant are_alike(planned, visits)

    has_given_up = false
    if begins_with_wait(map.work, visits) {
      match substitutes.find_unaided(map.work, visits, attempts) {
        :found(chosen) => visits = with_uses(visits, chosen)
        :impossible => {}
        :gave_up => has_given_up = true
      }
    }

    visits = switching.improved(map.work, map.goals, visits) else break
  }

  sound = roadmap.checked(map.work, map.goals, visits) else panic("the moved visits are unsound")
  map = sound
  if has_given_up { :may_wait_in_vain } else { none }
}

fn with_uses(visits: [Visit], chosen: Map<ErrandId, List<Use>>) -> List<Visit> {
  claim are_alike(visits, result)

  visits.map(visit => Visit {
    office: visit.office,
    steps: visit.steps.map(step => Step { errand: step.errand, uses: chosen[step.errand] }),
  })
}
