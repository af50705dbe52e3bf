// Counts copies, to see that goals can't be met without trying each way to share the copies out.
// Five people can't each surrender one of two letters, whoever goes first.
import graph { Network }
import ./catalog { Count }
import ./paperwork { Counts, DocumentId, ErrandId, Need, Paperwork, Use }

// What holds for every route. `supply` has the copies that are held or could be issued. Of those,
// `spoken_for` are surrendered or kept as goals, and `shown` are put on a counter at once.
data Budget { supply: Counts, spoken_for: Counts, shown: Counts }

fn Budget.allows(self, use: Use) -> Bool {
  taken = if use.is_surrendered { @spoken_for[use.document] } else { 0 }
  taken + use.count <= @supply[use.document]
}

fn Budget.commit(edit self, use: Use) {
  if use.is_surrendered {
    @spoken_for[use.document] += use.count
  } else {
    @shown[use.document] = max(@shown[use.document], Size(use.count))
  }
}

// Whether there would be too few copies of the document without these.
fn Budget.relies_on(self, document: DocumentId, count: Int) -> Bool {
  @supply[document] - count < max(@spoken_for[document], @shown[document])
}

// The choices that are left, if the need is sure to use up copies of its own. A joint one isn't.
fn Budget.surrenders_for(self, need: Need) -> List<Use>? {
  can_show = need.choices.any(use => not use.is_surrendered and @allows(use))
  if can_show or need.joint is not none { return none }
  need.choices.filter(use => @allows(use))
}

// If this is false, the spare copies aren't enough for one choice from each list, however they're
// shared out. It matches the lists with documents, each of which can serve only so many.
fn Budget.can_share_out(self, needs: [List<Use>]) -> Bool {
  var smallest = Map<DocumentId, Count>()
  for choices in needs {
    for use in choices {
      smallest[use.document] = min(use.count, smallest.get(use.document) else use.count)
    }
  }

  // The nodes are the needs, the documents, a source and a sink.
  source = needs.size + smallest.size
  sink = source + 1
  var edges = List<(Int, Int)>(), capacities = List<u32>(), nodes = Map<DocumentId, Int>()
  for document, count in smallest {
    nodes[document] = needs.size + nodes.size
    edges.push((nodes[document], sink))
    capacities.push(u32(min((@supply[document] - @spoken_for[document]) / count, needs.size)))
  }

  for n, choices in needs {
    edges.push((source, n))
    for use in choices { edges.push((n, nodes[use.document])) }
  }

  capacities.grow_to(edges.size, 1)
  network = Network.from_edges(sink + 1, edges) else panic("every edge is between two nodes")
  network.max_flow(source, sink, capacities).total == needs.size
}

// If this is true, the `open` errands can't reach the goals. If it's false, they may or may not.
pub fn is_overdrawn(work: Paperwork, goals: [DocumentId], held: Counts, open: [ErrandId]) -> Bool {
  nothing = Counts.filled(work.documents, 0)
  var budget = Budget { supply: held, spoken_for: nothing, shown: nothing }
  for id in open {
    for grant in work.errands[id].grants { budget.supply[grant.document] += grant.count }
  }

  for goal in goals { budget.spoken_for[goal] = 1 }

  // An errand that the budget relies on has to be run, and a need of it that has only one choice
  // left has to be met by that. Either may force more.
  var optional = copy open, undecided = List<(ErrandId, Size)>()
  var met_for_all = List<(ErrandId, Int?)>()  // Joint requirements that take a household paper.
  loop {
    var has_changed = false
    for id in replace(edit optional, []) {
      errand = work.errands[id]
      if errand.grants.any(grant => budget.relies_on(grant.document, grant.count)) {
        for n in 0..errand.needs.size { undecided.push((id, n)) }
      } else {
        optional.push(id)
      }
    }

    for (id, n) in replace(edit undecided, []) {
      need = work.errands[id].needs[n]
      if met_for_all.has((id, need.joint)) { continue }
      match need.choices.filter(use => budget.allows(use)) {
        [] => return true
        [only] => {
          budget.commit(only)
          if need.joint is not none and work.is_shared(only) { met_for_all.push((id, need.joint)) }
          has_changed = true
        }
        else => undecided.push((id, n))
      }
    }

    if not has_changed { break }
  }

  not budget.can_share_out(
    undecided.filter_map(((id, n)) => budget.surrenders_for(work.errands[id].needs[n]))
  )
}
