// Explains goals that could be reached if offices never kept a paper, but have no route as things
// are. It eases the paperwork in some way, and searches again to see whether that would help.
import ./blocks { issued_already, needs_within }
import ./causes { Finding, Shortage }
import ./paperwork { DocumentId, ErrandId, Need, Paperwork }
import ./roadmap { Step }
import ./routes { Outcome, Patience, Reach }

// Finds the papers that are short, and then those of the `circles` and of the papers that are gone
// that cut off a way round them.
pub fn find(
  work: Paperwork,
  reach: Reach,
  goals: [DocumentId],
  circles: [Finding],
  edit patience: Patience,
) -> List<Finding> {
  shortages = find_shortages(work, goals, reach.possible, edit patience)
  behind = circles_behind(work, reach, goals, circles, shortages, edit patience)
  shortages + behind + gone_in_the_way(work, reach, goals, edit patience)
}

fn unsure() -> Finding { Finding { cause: :unsure, documents: [] } }

// Ways to ease the paperwork, and a route that they allow. None of them can be spared, unless the
// search for a route without it `has_given_up`.
data Narrowed<T> { needed: List<T>, route: List<Step>, has_given_up: Bool = false }

// The `candidates` together allow this route. Drops each in turn if `search` finds one without it.
fn narrowed<T: Equal + Copy>(
  candidates: [T],
  route: [Step],
  search: fn([T]) -> Outcome,
) -> Narrowed<T> {
  var least = Narrowed { needed: copy candidates, route }
  for candidate in candidates {
    fewer = least.needed.filter(other => other != candidate)
    match search(fewer) {
      :found(other) => {
        least.needed = fewer
        least.route = other
      }
      :impossible => {}
      :gave_up => least.has_given_up = true
    }
  }

  least
}

// The same paperwork, if offices only looked at these documents and never kept them.
fn with_returned(take work: Paperwork, returned: [DocumentId]) -> Paperwork {
  for edit errand in work.errands {
    for edit need in errand.needs {
      for edit use in need.choices {
        if returned.has(use.document) { use.is_surrendered = false }
      }
    }
  }

  work
}

// The goals could be reached if no paper were ever kept. Finds a set of documents that would have
// to be handed back, with none to spare unless the findings say that they're unsure.
fn find_shortages(
  work: Paperwork,
  goals: [DocumentId],
  errands: [ErrandId],
  edit patience: Patience,
) -> List<Finding> {
  everything = work.all_documents()
  :found(first) = routes.find(with_returned(work, everything), goals, errands, 0) else {
    panic("if nothing is kept, goals within reach take no failed attempts")
  }

  var kept = List<DocumentId>()
  for step in first {
    for need in work.errands[step.errand].needs {
      for use in need.choices {
        if use.is_surrendered { kept.push_unique(use.document) }
      }
    }
  }

  least =
    narrowed(kept, first, fewer => patience.find(with_returned(copy work, fewer), goals, errands))
  steps = routes.trimmed(with_returned(work, least.needed), goals, least.route)
  var findings = least.needed.filter_map(id => {
    found = shortage(work, goals, steps, id)

    // If the search gave up above, a document may be left that this route never surrenders.
    if found.kept_by.is_empty() { return none }
    Finding { cause: :surrendered(found), documents: [id] }
  })

  if least.has_given_up { findings.push(unsure()) }
  findings
}

// Who competes for a document, on a route where it was never kept.
fn shortage(work: Paperwork, goals: [DocumentId], steps: [Step], document: DocumentId) -> Shortage {
  var found = Shortage {
    paper: work.documents[document].paper,
    kept_by: Set(),
    shown_to: Set(),
    is_goal: goals.has(document),
  }

  for step in steps {
    errand = work.errands[step.errand]
    for n, use in step.uses {
      if use.document != document { continue }
      if errand.needs[n].choices.has(use) {
        found.shown_to.add(errand.procedure)
      } else {
        found.kept_by.add(errand.procedure)
      }
    }
  }

  found
}

// A circle, and the needs that offices don't insist on if it's broken.
data Breach { circle: Finding, waived: List<(ErrandId, Need)> }

// Waives just the unmet needs that make up the circle.
fn Breach.of(work: Paperwork, reach: Reach, circle: Finding) -> Breach {
  documents = circle.documents
  Breach { circle, waived: documents.flat_map(id => needs_within(work, reach, id, documents)) }
}

// The breach, with whatever else blocks a source of these papers that waits for the circle. A
// source still takes those of the papers that can be had, since an exchange brings no other copy.
fn Breach.widened(take self, work: Paperwork, reach: Reach, papers: Set<DocumentId>) -> Breach {
  for id in reach.blocked {
    errand = work.errands[id]
    if not errand.grants.any(grant => papers.has(grant.document)) { continue }
    unmet = errand.needs.filter(need => not need.is_met_by(reach.supply))
    missing = unmet.flat_map(need => need.choices.map(use => use.document))
    behind = blocks.documents_behind(work, reach, missing)
    if not @circle.documents.any(document => behind.has(document)) { continue }
    for need in errand.needs {
      if unmet.has(need) or not need.choices.any(use => papers.has(use.document)) {
        @waived.push((id, need))
      }
    }
  }

  self
}

fn with_breaches(take work: Paperwork, breaches: [Breach]) -> Paperwork {
  for breach in breaches {
    for (id, need) in breach.waived { work.errands[id].needs.retain(other => other != need) }
  }

  work
}

// Where papers are short, a circle may cut off another copy or a substitute. Breaking it needn't be
// enough, so each scarce paper is also looked at as if one more copy of it were all that's missing.
fn circles_behind(
  work: Paperwork,
  reach: Reach,
  goals: [DocumentId],
  circles: [Finding],
  shortages: [Finding],
  edit patience: Patience,
) -> List<Finding> {
  breaches = circles.map(circle => Breach.of(work, reach, circle))
  var found = circles_in_the_way(work, goals, breaches, edit patience)
  scarce = shortages.flat_map(shortage => shortage.documents)
  for document in scarce {
    others = circles.filter(circle => not found.has(circle))
    if others.is_empty() or shortages.has(unsure()) { break }
    eased = with_returned(copy work, scarce.filter(other => other != document))
    brink = one_copy_short(eased, goals, document, edit patience) else return found + [unsure()]
    papers = document_and_substitutes(work, document)
    widened = others.map(circle => Breach.of(brink, reach, circle).widened(brink, reach, papers))
    found.append(circles_in_the_way(brink, goals, widened, edit patience))
  }

  found
}

// The document, and those that some need accepts in its place.
fn document_and_substitutes(work: Paperwork, document: DocumentId) -> Set<DocumentId> {
  var found = Set<DocumentId>()
  for errand in work.errands {
    for need in errand.needs {
      if need.choices.any(use => use.document == document) {
        found.extend(need.choices.map(use => use.document))
      }
    }
  }

  found
}

// The goals have no route, for want of this document alone. Adds as many copies of it as still
// leave them without one. Returns none if the search gives up.
//
// A requirement may ask for billions of copies, which is too many to add one at a time with a
// search for each. So the number that's added doubles while there's still no route, and halves
// whenever it's too many. The loop ends when even one more copy would be enough.
fn one_copy_short(
  take work: Paperwork,
  goals: [DocumentId],
  document: DocumentId,
  edit patience: Patience,
) -> Paperwork? {
  var more = 1
  while more > 0 {
    work.held_or_awaited[document] += more
    match patience.find(work, goals, work.all_errands()) {
      :found(_) => {
        work.held_or_awaited[document] -= more
        more /= 2
      }
      :impossible => more *= 2
      :gave_up => return none
    }
  }

  work
}

// The goals have no route. Finds some circles that would free them if offices gave way, with none
// to spare, and then looks among the others.
fn circles_in_the_way(
  work: Paperwork,
  goals: [DocumentId],
  breaches: [Breach],
  edit patience: Patience,
) -> List<Finding> {
  var found = List<Finding>(), others = copy breaches
  while not others.is_empty() {
    lenient = with_breaches(copy work, others)
    outcome = patience.find(lenient, goals, work.all_errands())
    if outcome is :gave_up { found.push(unsure()) }
    :found(route) = outcome else break
    errands = routes.trimmed(lenient, goals, route).map(step => step.errand)
    used = others.filter(breach => breach.waived.any(((id, _)) => errands.has(id)))
    if used.is_empty() { panic("the goals have no route unless an office gives way") }
    least = narrowed(used, route, fewer => {
      // With every circle left as it is, the goals are already known to have no route.
      if fewer.is_empty() { return :impossible }
      patience.find(with_breaches(copy work, fewer), goals, work.all_errands())
    })

    if least.has_given_up { found.push(unsure()) }
    others.retain(breach => not least.needed.has(breach))
    found.append(least.needed.map(breach => breach.circle))
  }

  found
}

// The same paperwork, if the household still had what the done errands issued of these documents.
fn with_restored(work: Paperwork, restored: [DocumentId]) -> Paperwork {
  var copies = copy work.held_or_awaited
  for grant in work.done.flat_map(errand => errand.grants) {
    if restored.has(grant.document) { copies[grant.document] += grant.count }
  }

  Paperwork { ..work, held_or_awaited: copies }
}

// Where papers are short, one that's gone may be a substitute, or the way to another copy. Finds
// some that would free the goals, with none to spare, and then looks among the others.
fn gone_in_the_way(
  work: Paperwork,
  reach: Reach,
  goals: [DocumentId],
  edit patience: Patience,
) -> List<Finding> {
  var found = List<Finding>()
  var others = work.all_documents().filter(id => issued_already(work, reach, id) is not none)
  while not others.is_empty() {
    outcome = patience.find(with_restored(work, others), goals, work.all_errands())
    if outcome is :gave_up { found.push(unsure()) }
    :found(route) = outcome else break
    used = others.filter(id => route.any(step => step.uses.any(use => use.document == id)))
    least = narrowed(
      used,
      route,
      fewer => patience.find(with_restored(work, fewer), goals, work.all_errands()),
    )
    if least.needed.is_empty() { panic("the goals have no route unless a paper turns up") }
    if least.has_given_up { found.push(unsure()) }
    others.retain(id => not least.needed.has(id))
    found.append(least.needed.filter_map(id => issued_already(work, reach, id)))
  }

  found
}
