// Chooses the goals that can be reached together, and the route to them with the fewest visits.
import ./catalog { ProcedureId }
import ./paperwork { DocumentId, ErrandId, Paperwork }
import ./roadmap { Roadmap, Visit }
import ./routes
import ./schedule

// How many proposals in a row may lead to nothing better before the best one is kept. It only
// affects how many visits are needed.
const patience = 16

// The visits for a route that does without some procedures.
data Proposal { avoided: List<ProcedureId>, visits: List<Visit> }

// The roadmap's goals are those of `work` that can be reached.
pub fn plan(work: Paperwork) -> Roadmap {
  goals = attainable_goals(work)
  roadmap.checked(work, goals, best_visits(work, goals))
    else panic("the planned visits are unsound")
}

// Keeps each goal that can be reached together with those that were kept before it.
fn attainable_goals(work: Paperwork) -> List<DocumentId> {
  reach = routes.reach(work, work.held, work.all_errands())
  hopeful = work.goals.filter(goal => reach.supply[goal] > 0)
  if routes.find(work, hopeful, reach.possible) is not none { return hopeful }

  var kept = List<DocumentId>()
  for goal in hopeful {
    kept.push(goal)
    if routes.find(work, kept, reach.possible) is none { _ = kept.pop() }
  }

  kept
}

fn Proposal.errands(self) -> List<ErrandId> {
  @visits.flat_map(visit => visit.steps.map(step => step.errand))
}

fn Proposal.effort(self) -> (Int, Int) { (@visits.size, @visits.sum(visit => visit.steps.size)) }

fn propose(work: Paperwork, goals: [DocumentId], avoided: [ProcedureId]) -> Proposal? {
  allowed = work.all_errands().filter(id => not avoided.has(work.errands[id].procedure))
  route = routes.trimmed(work, goals, try routes.find(work, goals, allowed))
  Proposal { avoided, visits: schedule.visits(work, goals, route) }
}

// Finds other routes by taking the best proposal that's waiting, and doing without each of its
// procedures in turn.
fn best_visits(work: Paperwork, goals: [DocumentId]) -> List<Visit> {
  var best = propose(work, goals, []) else panic("attainable goals have a route")
  var waiting: List<Proposal> = [best]
  var tried = Set<List<ProcedureId>>(), essential = Set<ProcedureId>(), fruitless = 0
  while fruitless < patience and waiting.find_min_by(proposal => proposal.effort()) is some(index) {
    current = waiting.remove(index)
    fruitless += 1
    for procedure in Set.of(current.errands().map(id => work.errands[id].procedure)) {
      avoided = (copy current.avoided + [procedure]).sorted()
      if essential.has(procedure) or tried.has(avoided) { continue }
      tried.add(avoided)

      other = propose(work, goals, avoided) else {
        if current.avoided.is_empty() { essential.add(procedure) }
        continue
      }

      if other.effort() < best.effort() {
        best = other
        fruitless = 0
      }

      waiting.push(other)
    }
  }

  take best.visits
}
