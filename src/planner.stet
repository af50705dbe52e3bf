// Chooses the goals that can be reached together, and the route to them with the fewest visits.
import ./appointment { Setback }
import ./catalog { ProcedureId }
import ./improvements
import ./paperwork { DocumentId, ErrandId, Paperwork }
import ./roadmap { Roadmap, Step, Visit }
import ./routes { Patience }
import ./schedule

// Other routes are compared until they add up to this many steps. That's hundreds of routes for a
// usual household, and keeps a huge one from taking minutes. It only affects the number of visits.
const steps_to_compare = 30_000

// The visits for a route that does without some procedures.
data Proposal { avoided: List<ProcedureId>, visits: List<Visit> }

// The roadmap's goals are those of the household that can be reached. Of the others, `undecided`
// has those for which the search gave up, so that there may be a route after all. `setback` says
// what went wrong with an appointment.
pub data Plan { map: Roadmap, undecided: List<DocumentId>, setback: Setback? }

// Goals, and a route that reaches all of them.
data Selection {
  goals: List<DocumentId> = [],
  route: List<Step> = [],
  undecided: List<DocumentId> = [],
}

pub fn plan(work: Paperwork, patience: Patience = routes.patient) -> Plan {
  claim identical(result.map.work, work)

  // The roadmap begins at the appointment's office just if no setback says otherwise.
  claim if work.appointment is some(office) {
    (result.map.visits.first()?.office == office) == appointment.goes_first(result.setback)
  }

  chosen = select_goals(work, patience)
  scheduled = best_visits(work, chosen.goals, chosen.route)
  visits = improvements.apply_all(work, chosen.goals, scheduled)
  var map = roadmap.checked(work, chosen.goals, visits) else panic("the planned visits are unsound")
  setback = appointment.put_first(edit map, patience.attempts)
  Plan { map, undecided: chosen.undecided, setback }
}

// Keeps each goal that can be reached together with those that were kept before it.
fn select_goals(work: Paperwork, patience: Patience) -> Selection {
  reach = routes.reach(work, work.held_or_awaited, work.all_errands())
  hopeful = work.goals.filter(goal => reach.supply[goal] > 0)

  // This is only a shortcut, so it leaves the reserve to the searches that decide a goal.
  if routes.find(work, hopeful, reach.possible, patience.attempts) is :found(route) {
    return Selection { goals: hopeful, route }
  }

  var chosen = Selection {}, left = patience
  for goal in hopeful {
    goals = copy chosen.goals + [goal]
    match left.find(work, goals, reach.possible) {
      :found(route) => {
        chosen.goals = goals
        chosen.route = route
      }
      :impossible => {}
      :gave_up => chosen.undecided.push(goal)
    }
  }

  chosen
}

fn Proposal.errands(self) -> List<ErrandId> {
  @visits.flat_map(visit => visit.steps.map(step => step.errand))
}

fn Proposal.effort(self) -> (Int, Int) { (@visits.size, @visits.sum(visit => visit.steps.size)) }

fn propose(
  work: Paperwork,
  goals: [DocumentId],
  route: [Step],
  avoided: [ProcedureId],
) -> Proposal {
  Proposal { avoided, visits: schedule.visits(work, goals, routes.trimmed(work, goals, route)) }
}

// Finds other routes by taking the best proposal that's waiting, and doing without each of its
// procedures in turn.
fn best_visits(work: Paperwork, goals: [DocumentId], first: [Step]) -> List<Visit> {
  var best = propose(work, goals, first, [])
  var waiting: List<Proposal> = [best]
  var tried = Set<List<ProcedureId>>(), essential = Set<ProcedureId>(), compared = 0
  while waiting.find_min_by(proposal => proposal.effort()) is some(index) {
    current = waiting.remove(index)
    for procedure in Set.of(current.errands().map(id => work.errands[id].procedure)) {
      avoided = (copy current.avoided + [procedure]).sorted()
      if essential.has(procedure) or tried.has(avoided) { continue }
      tried.add(avoided)

      allowed = work.all_errands().filter(id => not avoided.has(work.errands[id].procedure))
      :found(route) = routes.find(work, goals, allowed, routes.quick) else {
        if current.avoided.is_empty() { essential.add(procedure) }
        continue
      }

      other = propose(work, goals, route, avoided)
      if other.effort() < best.effort() { best = other }
      compared += route.size
      if compared >= steps_to_compare { return take best.visits }
      waiting.push(other)
    }
  }

  take best.visits
}
