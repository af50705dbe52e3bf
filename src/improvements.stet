// Makes the improvements that come once a route has been scheduled: fewer visits and errands, fewer
// papers handed in (keeping.stet), a later wait for the post (waiting.stet), and better substitutes
// (switching.stet).
import ./keeping
import ./paperwork { DocumentId, Paperwork }
import ./roadmap { Visit }
import ./switching
import ./waiting

// Rearranges the visits and switches to better substitutes, until neither can be done. They may
// undo each other where substitutes differ in their numbers of copies, and the switches then stand.
pub fn apply_all(work: Paperwork, goals: [DocumentId], take all: List<Visit>) -> List<Visit> {
  var seen = Set<List<Visit>>()
  while not seen.has(all) {
    seen.add(all)
    arranged = rearranged(work, goals, all)
    all = switching.improved(work, goals, arranged) else return arranged
  }

  all
}

// Joins visits to the same office, strikes out steps, moves visits to keep papers and puts off the
// wait for awaited ones, until none of those can be done. This ends, since none of them loses what
// one that's named before it has gained. `schedule.visits` can miss a join where an office takes a
// paper and issues it again, since it never reorders the steps that are left. A route can have a
// step to spare if the search for one without it gave up.
fn rearranged(work: Paperwork, goals: [DocumentId], take all: List<Visit>) -> List<Visit> {
  loop {
    fewer = join_two(work, goals, all) else strike_one(work, goals, all)
    better = fewer else keeping.reordered(work, all) else waiting.shortened(work, all)
    all = better else return all
  }
}

fn strike_one(work: Paperwork, goals: [DocumentId], all: [Visit]) -> List<Visit>? {
  for v, visit in reverse all {
    for s in reverse 0..visit.steps.size {
      var fewer = copy all
      _ = fewer[v].steps.remove(s)
      fewer.retain(other => not other.steps.is_empty())
      if roadmap.checked(work, goals, fewer) is not none { return fewer }
    }
  }

  none
}

fn join_two(work: Paperwork, goals: [DocumentId], all: [Visit]) -> List<Visit>? {
  for late, second in all {
    for early, first in all[..late] {
      if first.office != second.office { continue }
      for at in early..late {
        var fewer = copy all
        _ = fewer.remove(late)
        _ = fewer.remove(early)
        fewer.insert(at, Visit { office: first.office, steps: first.steps + second.steps })
        if roadmap.checked(work, goals, fewer) is not none { return fewer }
      }
    }
  }

  none
}
