// Explains a goal that's out of reach even if offices never kept a paper. That takes no search for
// a route: it's enough to follow the needs that can't be met.
import graph
import ./causes { Choice, Demand, Finding, Link }
import ./paperwork { DocumentId, ErrandId, Need, Paperwork }
import ./routes { Reach }

// The needs that can't be met, of all the errands that would issue the document.
fn unmet_needs(work: Paperwork, reach: Reach, document: DocumentId) -> List<(ErrandId, Need)> {
  reach.blocked
    .filter(id => work.errands[id].issues(document))
    .flat_map(
      id => work.errands[id].needs
        .filter(need => not need.is_met_by(reach.supply))
        .map(need => (id, need))
    )
}

// Documents that can't be had, with an edge to each one that an unmet need would accept, and what
// those needs ask of each.
data Trail {
  documents: List<DocumentId>,
  edges: List<(DocumentId, DocumentId)> = [],
  demands: Map<DocumentId, Set<Demand>> = Map(),
}

// Follows the unmet needs behind these documents.
fn trail_behind(work: Paperwork, reach: Reach, starts: [DocumentId]) -> Trail {
  var trail = Trail { documents: starts }, next = 0
  while trail.documents.get(next) is some(document) {
    next += 1
    for (id, need) in unmet_needs(work, reach, document) {
      for use in need.choices {
        trail.edges.push((document, use.document))
        trail.documents.push_unique(use.document)
        demand = Demand { procedure: work.errands[id].procedure, count: use.count }
        trail.demands.get_or_insert(use.document, Set()).add(demand)
      }
    }
  }

  trail
}

fn Trail.circles(self, work: Paperwork, reach: Reach) -> List<Finding> {
  var findings = List<Finding>()
  for documents in graph.strongly_connected_components(@documents, @edges).reversed() {
    links = links_within(work, reach, @documents.filter(id => documents.has(id)))
    if not links.is_empty() { findings.push(Finding { cause: :circle(links), documents }) }
  }

  findings
}

pub fn all_circles(work: Paperwork, reach: Reach) -> List<Finding> {
  trail_behind(work, reach, work.all_documents()).circles(work, reach)
}

// These documents, and all that their unmet needs lead back to.
pub fn documents_behind(work: Paperwork, reach: Reach, starts: [DocumentId]) -> List<DocumentId> {
  trail_behind(work, reach, starts).documents
}

// Each way back from a goal that's out of reach ends in a circle, or at a paper that can't be had.
// A paper that's asked for in several copies is named wherever it lies on the way, since one more
// copy may not be enough.
pub fn find(work: Paperwork, reach: Reach, goal: DocumentId) -> List<Finding> {
  trail = trail_behind(work, reach, [goal])
  var findings = trail.circles(work, reach)
  for id in trail.documents {
    paper = work.documents[id].paper
    available = reach.supply[id]
    if issued_already(work, reach, id) is some(finding) {
      findings.push(finding)
    } else if available == 0 and not trail.edges.any(((from, _)) => from == id) {
      findings.push(Finding { cause: :not_issued(paper), documents: [id] })
    }

    if trail.demands.get(id) is some(demands) and demands.any(demand => demand.count > 1) {
      findings.push(Finding { cause: :too_few(paper, demands, available), documents: [id] })
    }
  }

  findings
}

// Returns none unless no copy of the document can be had, though a done errand issues it.
pub fn issued_already(work: Paperwork, reach: Reach, id: DocumentId) -> Finding? {
  sources = Set.of(work.done.filter(errand => errand.issues(id)).map(errand => errand.procedure))
  if reach.supply[id] > 0 or sources.is_empty() { return none }
  Finding {
    cause: :issued_already(work.documents[id].paper, sources.keys().sorted()),
    documents: [id],
  }
}

// The unmet needs by which `document` depends on one of these.
pub fn needs_within(
  work: Paperwork,
  reach: Reach,
  document: DocumentId,
  documents: [DocumentId],
) -> List<(ErrandId, Need)> {
  unmet_needs(work, reach, document)
    .filter(((_, need)) => need.choices.any(use => documents.has(use.document)))
}

// How these documents depend on each other.
fn links_within(work: Paperwork, reach: Reach, documents: [DocumentId]) -> Set<Link> {
  var links = Set<Link>()
  for document in documents {
    for (id, need) in needs_within(work, reach, document, documents) {
      links.add(Link {
        paper: work.documents[document].paper,
        procedure: work.errands[id].procedure,
        accepted: need.choices.map(use => Choice {
          paper: work.documents[use.document].paper,
          count: use.count,
        }),
      })
    }
  }

  links
}
