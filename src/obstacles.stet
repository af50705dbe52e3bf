// Says why a goal can't be reached, in terms that a volunteer can take to an office.
import graph
import ./catalog { Count, PaperId, ProcedureId }
import ./household { PersonId }
import ./paperwork { DocumentId, ErrandId, Need, Paperwork }
import ./planner { Plan }
import ./roadmap { Roadmap, Step }
import ./routes { Reach }

// `paper` comes from `procedure`, which needs one of `accepted`. None of those can be had.
pub data Link { paper: PaperId, procedure: ProcedureId, accepted: List<PaperId> }

// A paper that offices keep more copies of than can be spared.
pub data Shortage {
  paper: PaperId,
  kept_by: Set<ProcedureId>,
  shown_to: Set<ProcedureId>,
  is_goal: Bool,
}

pub type Cause =
  // Each link's paper is needed by an earlier one, and the first's by a later one.
  | circle(links: Set<Link>)
  | not_issued(paper: PaperId)
  | too_few(paper: PaperId, needed: Count, available: Size)
  | surrendered(Shortage)
  | undecided  // The search gave up.

// One cause, with everyone whose papers it's about, and every goal that it stands in the way of.
pub data Obstacle { cause: Cause, people: List<PersonId> = [], goals: List<DocumentId> = [] }

// A cause, and the documents that it's about.
data Finding { cause: Cause, documents: List<DocumentId> }

pub fn unmet_goals(map: Roadmap) -> List<DocumentId> {
  map.work.goals.filter(goal => not map.goals.has(goal))
}

// Every goal that the roadmap leaves out is in at least one of the obstacles.
pub fn explain(plan: Plan) -> List<Obstacle> {
  map = plan.map
  work = map.work
  reach = routes.reach(work, work.held, work.all_errands())
  var all = List<Obstacle>()
  for goal in unmet_goals(map) {
    findings: List<Finding> = if plan.undecided.has(goal) {
      [Finding { cause: :undecided, documents: [] }]
    } else if reach.supply[goal] == 0 {
      find_blocks(work, reach, goal)
    } else {
      find_shortages(work, copy map.goals + [goal], reach.possible)
    }

    if findings.is_empty() { panic("a goal that can't be reached has a cause") }

    for finding in findings {
      if not all.any(obstacle => obstacle.cause == finding.cause) {
        all.push(Obstacle { cause: finding.cause })
      }

      edit obstacle =
        all.first_where(other => other.cause == finding.cause) else panic("it was just added")
      obstacle.goals.push_unique(goal)
      for id in finding.documents {
        if work.documents[id].owner is some(person) { obstacle.people.push_unique(person) }
      }

      obstacle.people.sort()
    }
  }

  all
}

// The needs that can't be met, of all the errands that would issue the document.
fn unmet_needs(work: Paperwork, reach: Reach, document: DocumentId) -> List<(ErrandId, Need)> {
  reach.blocked
    .filter(id => work.errands[id].issues(document))
    .flat_map(
      id => work.errands[id].needs
        .filter(need => not need.is_met_by(reach.supply))
        .map(need => (id, need))
    )
}

// Follows the unmet needs behind a goal. Each trail ends in a circle, or at a paper that can't be
// had.
fn find_blocks(work: Paperwork, reach: Reach, goal: DocumentId) -> List<Finding> {
  var needed: Map<DocumentId, Count> = Map.of_pairs([(goal, 1)])
  var trail: List<DocumentId> = [goal], edges = List<(DocumentId, DocumentId)>(), next = 0
  while trail.get(next) is some(document) {
    next += 1
    for (_, need) in unmet_needs(work, reach, document) {
      for use in need.choices {
        edges.push((document, use.document))
        trail.push_unique(use.document)
        needed[use.document] = max(use.count, needed.get(use.document) else 1)
      }
    }
  }

  var findings = List<Finding>()
  for documents in graph.strongly_connected_components(trail, edges).reversed() {
    links = links_within(work, reach, trail.filter(id => documents.has(id)))
    if not links.is_empty() { findings.push(Finding { cause: :circle(links), documents }) }
  }

  for id in trail {
    if edges.any(((from, _)) => from == id) { continue }
    paper = work.documents[id].paper
    available = reach.supply[id]
    cause: Cause = if available == 0 {
      :not_issued(paper)
    } else {
      :too_few(paper, needed[id], available)
    }

    findings.push(Finding { cause, documents: [id] })
  }

  findings
}

// The unmet needs by which these documents depend on each other.
fn links_within(work: Paperwork, reach: Reach, documents: [DocumentId]) -> Set<Link> {
  var links = Set<Link>()
  for document in documents {
    for (id, need) in unmet_needs(work, reach, document) {
      if not need.choices.any(use => documents.has(use.document)) { continue }
      links.add(Link {
        paper: work.documents[document].paper,
        procedure: work.errands[id].procedure,
        accepted: need.choices.map(use => work.documents[use.document].paper),
      })
    }
  }

  links
}

// The same paperwork, if offices only looked at these documents and never kept them.
fn with_returned(take work: Paperwork, returned: [DocumentId]) -> Paperwork {
  for edit errand in work.errands {
    for edit need in errand.needs {
      for edit use in need.choices {
        if returned.has(use.document) { use.is_surrendered = false }
      }
    }
  }

  work
}

// The goals could be reached if no paper were ever kept. Finds a set of documents that would have
// to be handed back, with none to spare.
fn find_shortages(work: Paperwork, goals: [DocumentId], errands: [ErrandId]) -> List<Finding> {
  everything = List.filled_by(work.documents.size, index => DocumentId.at(work.documents, index))
  :found(first) = routes.find(with_returned(work, everything), goals, errands, 0) else {
    panic("if nothing is kept, goals within reach take no failed attempts")
  }

  var route = first, returned = List<DocumentId>()
  for step in first {
    for need in work.errands[step.errand].needs {
      for use in need.choices {
        if use.is_surrendered { returned.push_unique(use.document) }
      }
    }
  }

  for document in copy returned {
    fewer = returned.filter(other => other != document)
    if routes.find(with_returned(copy work, fewer), goals, errands, routes.thorough)
        is :found(other) {
      returned = fewer
      route = other
    }
  }

  steps = routes.trimmed(with_returned(work, returned), goals, route)
  returned.map(id => Finding {
    cause: :surrendered(shortage(work, goals, steps, id)),
    documents: [id],
  })
}

// Who competes for a document, on a route where it was never kept.
fn shortage(work: Paperwork, goals: [DocumentId], steps: [Step], document: DocumentId) -> Shortage {
  var found = Shortage {
    paper: work.documents[document].paper,
    kept_by: Set(),
    shown_to: Set(),
    is_goal: goals.has(document),
  }

  for step in steps {
    errand = work.errands[step.errand]
    for n, use in step.uses {
      if use.document != document { continue }
      if errand.needs[n].choices.has(use) {
        found.shown_to.add(errand.procedure)
      } else {
        found.kept_by.add(errand.procedure)
      }
    }
  }

  found
}
