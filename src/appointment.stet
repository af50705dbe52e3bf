// Puts the visit for which the household has an appointment first, if the papers allow it.
import ./roadmap { Roadmap }

// Why a roadmap doesn't begin at the appointment's office. `at` is the position of its first visit
// there.
pub type Setback = no_visit | short_of_papers(at: Size)

// After a setback, the roadmap is as it was.
pub data Outcome { map: Roadmap, setback: Setback? = none }

pub fn put_first(map: Roadmap) -> Outcome {
  claim identical(result.map.work, map.work)

  office = map.work.appointment else return Outcome { map }
  at = map.visits.find_where(visit => visit.office == office)
    else return Outcome { map, setback: :no_visit }
  if at == 0 { return Outcome { map } }

  visits = [map.visits[at]] + map.visits[..at] + map.visits[at + 1..]
  moved = roadmap.checked(map.work, map.goals, visits)
    else return Outcome { map, setback: :short_of_papers(at) }
  Outcome { map: moved }
}
