// Says why a goal can't be reached, in terms that a volunteer can take to an office.
//
// A goal is either out of reach even if offices kept nothing (blocks.stet), or it's short of a
// paper that they keep (shortages.stet). This module gathers the causes that those two find.
import ./blocks
import ./causes { Cause, Finding }
import ./household { PersonId }
import ./paperwork { DocumentId, Paperwork }
import ./planner { Plan }
import ./roadmap { Roadmap }
import ./routes { Patience }
import ./shortages

// One cause, with everyone whose papers it's about, and every goal that it stands in the way of.
pub data Obstacle { cause: Cause, people: List<PersonId> = [], goals: List<DocumentId> = [] }

spec fn is_left_open(map: Roadmap, goal: DocumentId) -> Bool {
  map.work.goals.has(goal) and not map.goals.has(goal)
}

spec fn is_held_up(all: [Obstacle], goal: DocumentId) -> Bool {
  any obstacle in all { obstacle.goals.has(goal) }
}

// No goal is dropped in silence: the obstacles name all that the roadmap leaves open, and no
// others.
pub spec fn accounts_for(all: [Obstacle], map: Roadmap) -> Bool {
  every goal: DocumentId { is_held_up(all, goal) == is_left_open(map, goal) }
}

pub fn unmet_goals(map: Roadmap) -> List<DocumentId> {
  claim every goal: DocumentId { result.has(goal) == is_left_open(map, goal) }

  map.work.goals.filter(goal => not map.goals.has(goal))
}

pub fn explain(plan: Plan, patience: Patience = routes.patient) -> List<Obstacle> {
  claim accounts_for(result, plan.map)
  claim result.is_empty() == every goal in plan.map.work.goals { plan.map.goals.has(goal) }

  map = plan.map
  work = map.work
  reach = routes.reach(work, work.held_or_awaited, work.all_errands())
  circles = blocks.all_circles(work, reach)
  var all = List<Obstacle>(), left = patience
  unmet = unmet_goals(map)
  for g, goal in unmet {
    // The obstacles name exactly the goals that have been looked at.
    invariant every other: DocumentId { is_held_up(all, other) == unmet[..g].has(other) }

    findings: List<Finding> = if plan.undecided.has(goal) {
      [Finding { cause: :undecided, documents: [] }]
    } else if reach.supply[goal] == 0 {
      blocks.find(work, reach, goal)
    } else {
      shortages.find(work, reach, copy map.goals + [goal], circles, edit left)
    }

    if findings.is_empty() { panic("a goal that can't be reached has a cause") }

    for f, finding in findings {
      invariant every other: DocumentId {
        is_held_up(all, other) == (unmet[..g].has(other) or (f > 0 and other == goal))
      }

      record(edit all, work, finding, goal)
    }
  }

  all
}

// Adds the goal and the finding's people to the obstacle that has its cause.
fn record(edit all: List<Obstacle>, work: Paperwork, finding: Finding, goal: DocumentId) {
  claim every other: DocumentId {
    is_held_up(all, other) == (other == goal or is_held_up(old all, other))
  }

  index = all.find_where(obstacle => obstacle.cause == finding.cause) else all.size
  if index == all.size { all.push(Obstacle { cause: finding.cause }) }
  all[index].goals.push_unique(goal)

  edit people = all[index].people
  for id in finding.documents {
    if work.documents[id].owner is some(person) { people.push_unique(person) }
  }

  people.sort()
}
