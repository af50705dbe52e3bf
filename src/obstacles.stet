// Says why a goal can't be reached, in terms that a volunteer can take to an office.
import graph
import ./catalog { Count, PaperId, ProcedureId }
import ./household { PersonId }
import ./paperwork { DocumentId, ErrandId, Need, Paperwork }
import ./planner { Plan }
import ./roadmap { Roadmap, Step }
import ./routes { Patience, Reach }

pub data Choice { paper: PaperId, count: Count }

// `paper` comes from `procedure`, which needs one of `accepted`. None of those can be had.
pub data Link { paper: PaperId, procedure: ProcedureId, accepted: List<Choice> }

// How many copies of a paper a procedure asks for.
pub data Demand { procedure: ProcedureId, count: Count }

// A paper that offices keep more copies of than can be spared.
pub data Shortage {
  paper: PaperId,
  kept_by: Set<ProcedureId>,
  shown_to: Set<ProcedureId>,
  is_goal: Bool,
}

pub type Cause =
  // Each link's paper is needed by an earlier one, and the first's by a later one.
  | circle(links: Set<Link>)
  | not_issued(paper: PaperId)
  | issued_already(paper: PaperId, sources: List<ProcedureId>)  // Those procedures are done.
  | too_few(paper: PaperId, demands: Set<Demand>, available: Size)
  | surrendered(Shortage)
  | undecided  // The search for a route gave up.
  | unsure     // The search for the reasons behind a shortage gave up.

// One cause, with everyone whose papers it's about, and every goal that it stands in the way of.
pub data Obstacle { cause: Cause, people: List<PersonId> = [], goals: List<DocumentId> = [] }

// A cause, and the documents that it's about.
data Finding { cause: Cause, documents: List<DocumentId> }

fn unsure() -> Finding { Finding { cause: :unsure, documents: [] } }

spec fn is_left_open(map: Roadmap, goal: DocumentId) -> Bool {
  map.work.goals.has(goal) and not map.goals.has(goal)
}

spec fn is_held_up(all: [Obstacle], goal: DocumentId) -> Bool {
  any obstacle in all { obstacle.goals.has(goal) }
}

// No goal is dropped in silence: the obstacles name all that the roadmap leaves open, and no
// others.
pub spec fn accounts_for(all: [Obstacle], map: Roadmap) -> Bool {
  every goal: DocumentId { is_held_up(all, goal) == is_left_open(map, goal) }
}

pub fn unmet_goals(map: Roadmap) -> List<DocumentId> {
  claim every goal: DocumentId { result.has(goal) == is_left_open(map, goal) }

  map.work.goals.filter(goal => not map.goals.has(goal))
}

pub fn explain(plan: Plan, patience: Patience = routes.patient) -> List<Obstacle> {
  claim accounts_for(result, plan.map)
  claim result.is_empty() == every goal in plan.map.work.goals { plan.map.goals.has(goal) }

  map = plan.map
  work = map.work
  reach = routes.reach(work, work.held, work.all_errands())
  circles = trail_behind(work, reach, work.all_documents()).circles(work, reach)
  var all = List<Obstacle>(), left = patience
  unmet = unmet_goals(map)
  for g, goal in unmet {
    // The obstacles name exactly the goals that have been looked at.
    invariant every other: DocumentId { is_held_up(all, other) == unmet[..g].has(other) }

    findings: List<Finding> = if plan.undecided.has(goal) {
      [Finding { cause: :undecided, documents: [] }]
    } else if reach.supply[goal] == 0 {
      find_blocks(work, reach, goal)
    } else {
      goals = copy map.goals + [goal]
      shortages = find_shortages(work, goals, reach.possible, edit left)
      behind = circles_behind(work, reach, goals, circles, shortages, edit left)
      shortages + behind + gone_in_the_way(work, reach, goals, edit left)
    }

    if findings.is_empty() { panic("a goal that can't be reached has a cause") }

    for f, finding in findings {
      invariant every other: DocumentId {
        is_held_up(all, other) == (unmet[..g].has(other) or (f > 0 and other == goal))
      }

      record(edit all, work, finding, goal)
    }
  }

  all
}

// Adds the goal and the finding's people to the obstacle that has its cause.
fn record(edit all: List<Obstacle>, work: Paperwork, finding: Finding, goal: DocumentId) {
  claim every other: DocumentId {
    is_held_up(all, other) == (other == goal or is_held_up(old all, other))
  }

  index = all.find_where(obstacle => obstacle.cause == finding.cause) else all.size
  if index == all.size { all.push(Obstacle { cause: finding.cause }) }
  all[index].goals.push_unique(goal)

  edit people = all[index].people
  for id in finding.documents {
    if work.documents[id].owner is some(person) { people.push_unique(person) }
  }

  people.sort()
}

// The needs that can't be met, of all the errands that would issue the document.
fn unmet_needs(work: Paperwork, reach: Reach, document: DocumentId) -> List<(ErrandId, Need)> {
  reach.blocked
    .filter(id => work.errands[id].issues(document))
    .flat_map(
      id => work.errands[id].needs
        .filter(need => not need.is_met_by(reach.supply))
        .map(need => (id, need))
    )
}

// Documents that can't be had, with an edge to each one that an unmet need would accept, and what
// those needs ask of each.
data Trail {
  documents: List<DocumentId>,
  edges: List<(DocumentId, DocumentId)> = [],
  demands: Map<DocumentId, Set<Demand>> = Map(),
}

// Follows the unmet needs behind these documents.
fn trail_behind(work: Paperwork, reach: Reach, starts: [DocumentId]) -> Trail {
  var trail = Trail { documents: starts }, next = 0
  while trail.documents.get(next) is some(document) {
    next += 1
    for (id, need) in unmet_needs(work, reach, document) {
      for use in need.choices {
        trail.edges.push((document, use.document))
        trail.documents.push_unique(use.document)
        demand = Demand { procedure: work.errands[id].procedure, count: use.count }
        trail.demands.get_or_insert(use.document, Set()).add(demand)
      }
    }
  }

  trail
}

fn Trail.circles(self, work: Paperwork, reach: Reach) -> List<Finding> {
  var findings = List<Finding>()
  for documents in graph.strongly_connected_components(@documents, @edges).reversed() {
    links = links_within(work, reach, @documents.filter(id => documents.has(id)))
    if not links.is_empty() { findings.push(Finding { cause: :circle(links), documents }) }
  }

  findings
}

// Each way back from a goal that's out of reach ends in a circle, or at a paper that can't be had.
// A paper that's asked for in several copies is named wherever it lies on the way, since one more
// copy may not be enough.
fn find_blocks(work: Paperwork, reach: Reach, goal: DocumentId) -> List<Finding> {
  trail = trail_behind(work, reach, [goal])
  var findings = trail.circles(work, reach)
  for id in trail.documents {
    paper = work.documents[id].paper
    available = reach.supply[id]
    if issued_already(work, reach, id) is some(finding) {
      findings.push(finding)
    } else if available == 0 and not trail.edges.any(((from, _)) => from == id) {
      findings.push(Finding { cause: :not_issued(paper), documents: [id] })
    }

    if trail.demands.get(id) is some(demands) and demands.any(demand => demand.count > 1) {
      findings.push(Finding { cause: :too_few(paper, demands, available), documents: [id] })
    }
  }

  findings
}

// Returns none unless no copy of the document can be had, though a done errand issues it.
fn issued_already(work: Paperwork, reach: Reach, id: DocumentId) -> Finding? {
  sources = Set.of(work.done.filter(errand => errand.issues(id)).map(errand => errand.procedure))
  if reach.supply[id] > 0 or sources.is_empty() { return none }
  Finding {
    cause: :issued_already(work.documents[id].paper, sources.keys().sorted()),
    documents: [id],
  }
}

// The unmet needs by which `document` depends on one of these.
fn needs_within(
  work: Paperwork,
  reach: Reach,
  document: DocumentId,
  documents: [DocumentId],
) -> List<(ErrandId, Need)> {
  unmet_needs(work, reach, document)
    .filter(((_, need)) => need.choices.any(use => documents.has(use.document)))
}

// How these documents depend on each other.
fn links_within(work: Paperwork, reach: Reach, documents: [DocumentId]) -> Set<Link> {
  var links = Set<Link>()
  for document in documents {
    for (id, need) in needs_within(work, reach, document, documents) {
      links.add(Link {
        paper: work.documents[document].paper,
        procedure: work.errands[id].procedure,
        accepted: need.choices.map(use => Choice {
          paper: work.documents[use.document].paper,
          count: use.count,
        }),
      })
    }
  }

  links
}

// A circle, and the needs that offices don't insist on if it's broken.
data Breach { circle: Finding, waived: List<(ErrandId, Need)> }

// Waives just the unmet needs that make up the circle.
fn Breach.of(work: Paperwork, reach: Reach, circle: Finding) -> Breach {
  documents = circle.documents
  Breach { circle, waived: documents.flat_map(id => needs_within(work, reach, id, documents)) }
}

// The breach, with whatever else blocks a source of these papers that waits for the circle. A
// source still takes those of the papers that can be had, since an exchange brings no other copy.
fn Breach.widened(take self, work: Paperwork, reach: Reach, papers: Set<DocumentId>) -> Breach {
  for id in reach.blocked {
    errand = work.errands[id]
    if not errand.grants.any(grant => papers.has(grant.document)) { continue }
    unmet = errand.needs.filter(need => not need.is_met_by(reach.supply))
    trail = trail_behind(work, reach, unmet.flat_map(need => need.choices.map(use => use.document)))
    if not @circle.documents.any(document => trail.documents.has(document)) { continue }
    for need in errand.needs {
      if unmet.has(need) or not need.choices.any(use => papers.has(use.document)) {
        @waived.push((id, need))
      }
    }
  }

  self
}

fn with_breaches(take work: Paperwork, breaches: [Breach]) -> Paperwork {
  for breach in breaches {
    for (id, need) in breach.waived { work.errands[id].needs.retain(other => other != need) }
  }

  work
}

// Where papers are short, a circle may cut off another copy or a substitute. Breaking it needn't be
// enough, so each scarce paper is also looked at as if one more copy of it were all that's missing.
fn circles_behind(
  work: Paperwork,
  reach: Reach,
  goals: [DocumentId],
  circles: [Finding],
  shortages: [Finding],
  edit patience: Patience,
) -> List<Finding> {
  breaches = circles.map(circle => Breach.of(work, reach, circle))
  var found = circles_in_the_way(work, goals, breaches, edit patience)
  scarce = shortages.flat_map(shortage => shortage.documents)
  for document in scarce {
    others = circles.filter(circle => not found.has(circle))
    if others.is_empty() or shortages.has(unsure()) { break }
    eased = with_returned(copy work, scarce.filter(other => other != document))
    brink = one_copy_short(eased, goals, document, edit patience) else return found + [unsure()]
    papers = with_substitutes(work, document)
    widened = others.map(circle => Breach.of(brink, reach, circle).widened(brink, reach, papers))
    found.append(circles_in_the_way(brink, goals, widened, edit patience))
  }

  found
}

// The document, and those that some need accepts in its place.
fn with_substitutes(work: Paperwork, document: DocumentId) -> Set<DocumentId> {
  var found = Set<DocumentId>()
  for errand in work.errands {
    for need in errand.needs {
      if need.choices.any(use => use.document == document) {
        found.extend(need.choices.map(use => use.document))
      }
    }
  }

  found
}

// The goals have no route, for want of this document alone. Adds as many copies of it as still
// leave them without one. Returns none if the search gives up.
fn one_copy_short(
  take work: Paperwork,
  goals: [DocumentId],
  document: DocumentId,
  edit patience: Patience,
) -> Paperwork? {
  var more = 1
  while more > 0 {
    work.held[document] += more
    match patience.find(work, goals, work.all_errands()) {
      :found(_) => {
        work.held[document] -= more
        more /= 2
      }
      :impossible => more *= 2
      :gave_up => return none
    }
  }

  work
}

// The goals have no route. Finds some circles that would free them if offices gave way, with none
// to spare, and then looks among the others.
fn circles_in_the_way(
  work: Paperwork,
  goals: [DocumentId],
  breaches: [Breach],
  edit patience: Patience,
) -> List<Finding> {
  var found = List<Finding>(), others = copy breaches
  while not others.is_empty() {
    lenient = with_breaches(copy work, others)
    outcome = patience.find(lenient, goals, work.all_errands())
    if outcome is :gave_up { found.push(unsure()) }
    :found(route) = outcome else break
    errands = routes.trimmed(lenient, goals, route).map(step => step.errand)
    var needed = others.filter(breach => breach.waived.any(((id, _)) => errands.has(id)))
    if needed.is_empty() { panic("the goals have no route unless an office gives way") }
    for breach in copy needed {
      fewer = needed.filter(other => other != breach)
      if fewer.is_empty() { break }
      match patience.find(with_breaches(copy work, fewer), goals, work.all_errands()) {
        :found(_) => needed = fewer
        :impossible => {}
        :gave_up => found.push(unsure())
      }
    }

    others.retain(breach => not needed.has(breach))
    found.append(needed.map(breach => breach.circle))
  }

  found
}

// The same paperwork, if the household still had what the done errands issued of these documents.
fn with_restored(work: Paperwork, restored: [DocumentId]) -> Paperwork {
  var held = copy work.held
  for grant in work.done.flat_map(errand => errand.grants) {
    if restored.has(grant.document) { held[grant.document] += grant.count }
  }

  Paperwork { ..work, held }
}

// Where papers are short, one that's gone may be a substitute, or the way to another copy. Finds
// some that would free the goals, with none to spare, and then looks among the others.
fn gone_in_the_way(
  work: Paperwork,
  reach: Reach,
  goals: [DocumentId],
  edit patience: Patience,
) -> List<Finding> {
  var found = List<Finding>()
  var others = work.all_documents().filter(id => issued_already(work, reach, id) is not none)
  while not others.is_empty() {
    outcome = patience.find(with_restored(work, others), goals, work.all_errands())
    if outcome is :gave_up { found.push(unsure()) }
    :found(route) = outcome else break
    var needed = others.filter(id => route.any(step => step.uses.any(use => use.document == id)))
    for document in copy needed {
      fewer = needed.filter(other => other != document)
      match patience.find(with_restored(work, fewer), goals, work.all_errands()) {
        :found(_) => needed = fewer
        :impossible => {}
        :gave_up => found.push(unsure())
      }
    }

    if needed.is_empty() { panic("the goals have no route unless a paper turns up") }
    others.retain(id => not needed.has(id))
    found.append(needed.filter_map(id => issued_already(work, reach, id)))
  }

  found
}

// The same paperwork, if offices only looked at these documents and never kept them.
fn with_returned(take work: Paperwork, returned: [DocumentId]) -> Paperwork {
  for edit errand in work.errands {
    for edit need in errand.needs {
      for edit use in need.choices {
        if returned.has(use.document) { use.is_surrendered = false }
      }
    }
  }

  work
}

// The goals could be reached if no paper were ever kept. Finds a set of documents that would have
// to be handed back, with none to spare unless the findings say that they're unsure.
fn find_shortages(
  work: Paperwork,
  goals: [DocumentId],
  errands: [ErrandId],
  edit patience: Patience,
) -> List<Finding> {
  everything = work.all_documents()
  :found(first) = routes.find(with_returned(work, everything), goals, errands, 0) else {
    panic("if nothing is kept, goals within reach take no failed attempts")
  }

  var route = first, returned = List<DocumentId>()
  for step in first {
    for need in work.errands[step.errand].needs {
      for use in need.choices {
        if use.is_surrendered { returned.push_unique(use.document) }
      }
    }
  }

  var has_given_up = false
  for document in copy returned {
    fewer = returned.filter(other => other != document)
    match patience.find(with_returned(copy work, fewer), goals, errands) {
      :found(other) => {
        returned = fewer
        route = other
      }
      :impossible => {}
      :gave_up => has_given_up = true
    }
  }

  steps = routes.trimmed(with_returned(work, returned), goals, route)
  var findings = returned.filter_map(id => {
    found = shortage(work, goals, steps, id)

    // If the search gave up above, `returned` may have a document that this route never surrenders.
    if found.kept_by.is_empty() { return none }
    Finding { cause: :surrendered(found), documents: [id] }
  })

  if has_given_up { findings.push(unsure()) }
  findings
}

// Who competes for a document, on a route where it was never kept.
fn shortage(work: Paperwork, goals: [DocumentId], steps: [Step], document: DocumentId) -> Shortage {
  var found = Shortage {
    paper: work.documents[document].paper,
    kept_by: Set(),
    shown_to: Set(),
    is_goal: goals.has(document),
  }

  for step in steps {
    errand = work.errands[step.errand]
    for n, use in step.uses {
      if use.document != document { continue }
      if errand.needs[n].choices.has(use) {
        found.shown_to.add(errand.procedure)
      } else {
        found.kept_by.add(errand.procedure)
      }
    }
  }

  found
}
