// Puts the visit for which the household has an appointment first, if the papers allow it.
import ./rehearsal
import ./roadmap { Roadmap, Step, Visit }
import ./substitutes

// Why a roadmap doesn't begin at the appointment's office. `at` is the position of its first visit
// there.
pub type Setback = no_visit | short_of_papers(at: Size) | gave_up(at: Size)

// After a setback, the roadmap is as it was.
pub data Outcome { map: Roadmap, setback: Setback? = none }

// The search for substitutes is allowed this many failed `attempts`.
pub fn put_first(map: Roadmap, attempts: Int) -> Outcome {
  claim identical(result.map.work, map.work)

  office = map.work.appointment else return Outcome { map }
  at = map.visits.find_where(visit => visit.office == office)
    else return Outcome { map, setback: :no_visit }
  if at == 0 { return Outcome { map } }

  moved = [map.visits[at]] + map.visits[..at] + map.visits[at + 1..]
  chosen = match substitutes.find(map.work, map.goals, moved, attempts) {
    :found(uses) => uses
    :impossible => return Outcome { map, setback: :short_of_papers(at) }
    :gave_up => return Outcome { map, setback: :gave_up(at) }
  }

  visits = moved.map(visit => Visit {
    office: visit.office,
    steps: visit.steps.map(step => Step { errand: step.errand, uses: chosen[step.errand] }),
  })

  // An appointment can't wait for the post, so the copies in the folder go to it if they can.
  best = rehearsal.find(map.work, visits, 1, _ => true) else visits
  Outcome {
    map: roadmap.checked(map.work, map.goals, best) else panic("the moved visits are unsound"),
  }
}
