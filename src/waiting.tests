import ./cases
import ./model { Copies, Job, Town }
import ./planner
import ./plans { as_copies, as_job, as_jobs, planned }
import ./roadmap { Roadmap, Step }

const collect = "collect at hall for household; needs: show LETTER; gives: PERMIT"

test "visits that need no awaited copy go first, in their own order" {
  procedures: [Str] = [
    collect,
    "open at bank for household; gives: X",
    "rent at estate for household; needs: show X; gives: Y",
  ]

  (fields, expected) = each(
    ("holds: LETTER", "collect, open, rent"),
    ("holds: LETTER; awaits: LETTER", "collect, open, rent"),
    ("awaits: LETTER", "open, rent, collect"),
  )

  expect planned("LETTER PERMIT X Y", procedures, "; {fields}; wants: PERMIT, Y\nadult Ann")
    == expected
}

test "a visit goes first with another substitute, unless that costs a paper" {
  verb = each("show", "surrender")
  apply = "apply at fund for household; needs: show PERMIT or {verb} SLIP; gives: X"
  people = "; holds: SLIP; awaits: LETTER; wants: PERMIT, X\nadult Ann"
  expect planned("LETTER PERMIT SLIP X", [collect, apply], people)
    == if verb == "show" { "apply, collect" } else { "collect, apply" }
}

test "the copy in the folder is surrendered first, and the awaited one later" {
  either = "for household; needs: surrender A or surrender B"
  case = cases.of(
    "A B X Y",
    ["first at hall {either}; gives: X", "second at bank {either}, show X; gives: Y"],
    "; holds: B; awaits: A; wants: Y\nadult Ann",
  )

  uses = progress.all_uses(planner.plan(case.work).map.visits)
  expect uses.map(use => case.document(use.document)) == ["B", "A", "X"]
}

test "a visit doesn't wait for a newer letter in place of an awaited one" {
  case = cases.of(
    "OLD NEW SLIP X Y",
    [
      "order at hall for household; gives: SLIP; posts: NEW",
      "enroll at school for household; needs: show SLIP, show OLD or show NEW; gives: X",
      "open at bank for household; needs: show SLIP; gives: Y",
    ],
    "; awaits: OLD; wants: X, Y\nadult Ann",
  )

  visits = planner.plan(case.work).map.visits
  expect case.outline(visits) == "order, open, enroll"
  expect case.document(visits[2].steps[0].uses[1].document) == "OLD"
}

const permit: [Str] = [
  "apply at hall for each person; posts: letter",
  "collect at hall for each person; needs: show letter; gives: permit",
]

const ann_awaits = "\nadult Ann; awaits: letter; done: apply"

test "a step that needs an awaited copy is put off to a later visit, but none is added for it" {
  expect planned("letter permit", permit, "; wants: permit{ann_awaits}\nchild Bo")
    == "apply/Bo, collect/Ann collect/Bo"
  expect planned("letter permit", permit, "{ann_awaits}; wants: permit\nchild Bo; wants: letter")
    == "apply/Bo collect/Ann"
}

test "a step that relies on one that's put off goes with it, unless it can show another paper" {
  (holds, expected) = each(
    ("", "apply/Bo, collect/Ann work/Ann collect/Bo"),
    ("; holds: visa", "apply/Bo work/Ann, collect/Ann collect/Bo"),
  )

  work = "work at hall for each adult; needs: show permit or show visa, show letter or show visa; gives: job"
  people = "; wants: permit{ann_awaits}; wants: job{holds}\nchild Bo"
  expect planned("letter permit visa job", permit + [work], people) == expected
}

// Follows the roadmap as if the awaited copies never came. Returns the first visit that can't be
// made, and the positions of its steps that can't be taken.
fn held_up(town: Town, map: Roadmap) -> (Size, List<Size>)? {
  var folder = town.held
  for v, visit in map.visits {
    var stuck = List<Size>(), post = List<Copies>()
    for s, step in visit.steps {
      folder = model.presented(folder, as_copies(town.case, step.uses)) else {
        stuck.push(s)
        continue
      }

      results = as_job(town, step).results
      model.receive(edit folder, results.filter(result => not result.is_marked))
      post.append(results.filter(result => result.is_marked))
    }

    if not stuck.is_empty() { return (v, stuck) }
    model.receive(edit folder, post)
  }

  none
}

// What's held once the roadmap has been followed.
fn kept_after(town: Town, map: Roadmap) -> model.Folder {
  var folder = town.start()
  for step in map.visits.flat_map(visit => visit.steps) {
    folder =
      model.presented(folder, as_copies(town.case, step.uses)) else panic("the roadmap is sound")
    model.receive(edit folder, as_job(town, step).results)
  }

  folder
}

// Whether one of these jobs is among the visits, and accepts a paper that an earlier one posts.
fn may_swap_letters(visits: [List<Job>], waited: [Job]) -> Bool {
  v = visits.find_where(jobs => jobs.any(job => waited.has(job))) else return false
  posted = visits[..v].join([]).flat_map(job => job.results.filter(result => result.is_marked))
  visits[v].any(job => job.needs.join([]).any(choice => posted.any(it => it.name == choice.name)))
}

test "no visit could be moved to get more done before the wait, whatever the family then chose" {
  set_time_limit(120s)
  var waits = 0, missed = Set<Int>()
  for seed in 0..3000 {
    town = model.borough(u64(seed)).halfway(u64(seed))
    map = planner.plan(town.case.work).map
    (wait, _) = held_up(town, map) else continue
    visits = as_jobs(town, map.visits)
    kept = kept_after(town, map)
    expect not town.endings(visits, kept, arrival: wait).is_empty()
    for from in 0..visits.size {
      for to in 0..visits.size {
        var moved = copy visits
        moved.insert(to, moved.remove(from))
        if may_swap_letters(moved[..wait + 1], visits[wait]) { continue }
        if not town.endings(moved, kept, arrival: wait + 1).is_empty() { missed.add(seed) }
      }
    }

    waits += 1
  }

  // This town lists two copies of a paper before one. The wait could be spared with the second
  // copy, but that leads to a switch that undoes it.
  expect missed.keys() == [1960]
  expect waits > 500
}

// Each way to put off some of the `stuck` steps of the visit at `wait` to a later one at its
// office.
fn put_off(visits: [List<Job>], wait: Size, stuck: [Size]) -> List<List<List<Job>>> {
  var all = List<List<List<Job>>>(), subsets: List<List<Job>> = [[]]
  for s in stuck {
    subsets.append(subsets.map(jobs => jobs + [visits[wait][s]]))
  }

  for leaving in subsets[1..] {
    for later in wait + 1..visits.size {
      if visits[later][0].office != leaving[0].office { continue }
      for at in 0..=visits[later].size {
        var changed = copy visits
        changed[wait].retain(job => not leaving.has(job))
        changed[later] = copy visits[later][..at] + leaving + visits[later][at..]
        all.push(changed.filter(jobs => not jobs.is_empty()))
      }
    }
  }

  all
}

test "no steps could be put off to get more done before the wait, whatever the family then chose" {
  set_time_limit(120s)
  var tried = 0

  // In the last towns, it matters which steps stay, or where the others go in the later visit.
  for seed in List.filled_by(6000, n => n) + [9863, 11050, 13564, 16165, 45426, 172848] {
    town = model.hamlet(u64(seed)).halfway(u64(seed))
    map = planner.plan(town.case.work).map
    (wait, stuck) = held_up(town, map) else continue
    visits = as_jobs(town, map.visits)
    kept = kept_after(town, map)
    for changed in put_off(visits, wait, stuck) {
      if may_swap_letters(changed[..wait + 1], visits[wait]) { continue }
      expect (seed, town.endings(changed, kept, arrival: wait + 1).size) == (seed, 0)
      tried += 1
    }
  }

  expect tried > 500
}

test "a shorter wait adds no visit or errand, and costs no copy of any paper" {
  set_time_limit(120s)
  is_hamlet = each(false, true)
  var changed = 0
  for seed in 0..3000 {
    drawn = if is_hamlet { model.hamlet(u64(seed)) } else { model.borough(u64(seed)) }
    town = drawn.halfway(u64(seed))
    work = town.case.work

    // These visits are planned as if the post had come.
    unaware =
      planner.plan(Paperwork { ..work, awaited: paperwork.Counts.filled(work.documents, 0) }).map
    visits = shortened(work, unaware.visits) else continue
    map = roadmap.checked(work, unaware.goals, visits) else panic("the visits keep the goals")
    expect visits.size <= unaware.visits.size
    names =
      [map, unaware].map(it => as_jobs(town, it.visits).join([]).map(job => job.name).sorted())
    expect names[0] == names[1]

    kept = kept_after(town, map)
    expect kept_after(town, unaware).all((name, count) => (kept.get(name) else 0) >= count)
    (before, _) = held_up(town, unaware) else panic("there was a wait")
    expect (held_up(town, map)?.0 else visits.size) > before
    changed += 1
  }

  expect changed > 100
}
