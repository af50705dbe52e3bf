import ./model { Copies, Folder, Job, Town }
import ./planner
import ./plans { as_copies, as_job, with_papers }
import ./roadmap { Roadmap }

// A job of the model, with what's put on the counter for each of its requirements.
data Task { job: Job, uses: List<List<Copies>> }

// The job's needs, with those of one requirement together.
fn requirements(job: Job) -> List<List<List<Copies>>> {
  var all = List<List<List<Copies>>>()
  for n, need in job.needs {
    if need[0].joint is none or n == 0 or job.needs[n - 1][0].joint != need[0].joint {
      all.push([])
    }

    all[all.size - 1].push(need)
  }

  all
}

fn tasks_of(town: Town, map: Roadmap) -> List<List<Task>> {
  map.visits.map(visit => visit.steps.map(step => {
    job = as_job(town, step)
    chosen = as_copies(town.case, step.uses)
    var uses = List<List<Copies>>(), n = 0
    for needs in requirements(job) {
      way = model.combinations(needs).first_where(
        way => way.map(it => Copies { ..it, joint: none }) == chosen[n..n + way.size]
      ) else panic("every requirement is met")
      uses.push(way)
      n += needs.size
    }

    Task { job, uses }
  }))
}

// Makes the visits, and lets a copy come by post only when a step is stuck without it. Returns what
// has come by each visit, or none if a paper is missing or a goal is lost.
fn waits(town: Town, visits: [List<Task>], goals: [Text]) -> List<Folder>? {
  var folder = town.held, in_post = town.awaited, come = Folder(), all = List<Folder>()
  for tasks in visits {
    for task in tasks {
      uses = task.uses.join([])
      for use in uses {
        while model.presented(folder, uses.filter(it => it.name == use.name)) is none {
          if (in_post.get(use.name) else 0) == 0 { return none }
          in_post[use.name] -= 1
          folder.increment(use.name)
          come.increment(use.name)
        }
      }

      folder = try model.presented(folder, uses)
      model.receive(edit folder, task.job.results.filter(result => not result.is_marked))
    }

    for task in tasks {
      model.receive(edit in_post, task.job.results.filter(it => it.is_marked))
    }

    all.push(come)
  }

  if goals.any(goal => not model.has_all(folder, [goal]) and not model.has_all(in_post, [goal])) {
    return none
  }

  all
}

fn has_more(folder: Folder, than: Folder, name: Str) -> Bool {
  (folder.get(name) else 0) > (than.get(name) else 0)
}

// The rank of the worst of these uses, as README.md gives it. With them, the copies in `come` have
// to have come by their visit, and without them those in `anyway`.
fn rank(uses: [Copies], needs: [List<Copies>], come: Folder, anyway: Folder) -> (Bool, Bool, Int) {
  uses
      .map(
        use => (
          use.is_marked,
          has_more(come, anyway, use.name),
          needs.filter_map(need => need.find(use))[0],
        )
      )
      .max()
    else panic("a switch changes a use")
}

// Each harmless way to meet one requirement alone, and whether it ranks higher than the roadmap's.
fn harmless_switches(town: Town, map: Roadmap) -> List<(Text, Bool)> {
  goals = map.goals.map(goal => town.case.document(goal))
  visits = tasks_of(town, map)
  before = waits(town, visits, goals) else panic("the roadmap is sound")
  var found = List<(Text, Bool)>()
  for v, tasks in visits {
    for t, task in tasks {
      for r, needs in requirements(task.job) {
        var changed = copy visits
        changed[v][t].uses[r] = []
        anyway = waits(town, changed, goals) else panic("asking for less does no harm")
        for way in model.combinations(needs).filter(way => way != task.uses[r]) {
          changed[v][t].uses[r] = way
          after = waits(town, changed, goals) else continue
          if any w in 0..after.size {
            after[w].any((name, _) => has_more(after[w], before[w], name))
          } {
            continue
          }

          taken = way.filter(use => not task.uses[r].has(use))
          spared = task.uses[r].filter(use => not way.has(use))
          is_better =
            rank(taken, needs, after[v], anyway[v]) < rank(spared, needs, before[v], anyway[v])
          found.push(("{task.job.name}: {taken.map(use => use.name)}", is_better))
        }
      }
    }
  }

  found
}

test "no harmless switch of one requirement leads to a better substitute" {
  set_time_limit(180s)
  has_appointment = each(false, true)
  var harmless = 0
  for seed in 0..6000 {
    var town = if seed % 50 == 1 { model.city(u64(seed)) } else { model.any_small(u64(seed)) }
    if has_appointment { town = town.with_any_appointment(u64(seed)) }
    switches = harmless_switches(town, planner.plan(town.case.work).map)
    expect (seed, switches.filter(((_, is_better)) => is_better)) == (seed, [])
    harmless += switches.size
  }

  expect harmless > 2000
}

// The visit's tasks, with papers from the `folder` shown in place of this one wherever they can be.
fn showing_others(take tasks: List<Task>, name: Str, folder: Folder) -> List<Task> {
  for edit task in tasks {
    for r, needs in requirements(task.job) {
      if not task.uses[r].any(use => use.name == name) { continue }
      task.uses[r] = model.combinations(needs).first_where(
        way => way.all(use => not use.is_marked and use.name != name)
          and model.presented(folder, way) is not none
      ) else continue
    }
  }

  tasks
}

test "no visit waits for a letter if its steps could all show something from the folder" {
  set_time_limit(180s)
  var waited = 0
  for seed in 0..6000 {
    town = model.hamlet(u64(seed)).halfway(u64(seed))
    visits = tasks_of(town, planner.plan(town.case.work).map)
    before = waits(town, visits, []) else panic("the roadmap is sound")
    handed_in = model.handed_in(visits.join([]).flat_map(task => task.uses.join([])))
    for v, come in before {
      earlier = before.get(v - 1) else Folder()
      var folder = copy town.held
      for name, count in earlier { folder.get_or_insert(name, 0) += count }
      for name, count in handed_in { folder.get_or_insert(name, 0) -= count }
      folder.retain((_, count) => count > 0)
      for name, _ in come {
        if not has_more(come, earlier, name) { continue }
        var changed = copy visits
        changed[v] = showing_others(visits[v], name, folder)
        after = waits(town, changed, []) else panic("those papers are never handed in")
        expect (seed, has_more(come, after[v], name)) == (seed, false)
        waited += 1
      }
    }
  }

  expect waited > 1000
}

test "steps that share a letter don't wait for it, unless one of them has to" {
  (more, expected) = each(("", "X CARD X CARD"), (", show TAX", "X TAX TAX X TAX TAX"))
  procedures = [
    Text("register at hall for household; gives: X; posts: TAX, CARD"),
    "open at bank for each person; needs: show X, show TAX or show CARD{more}; gives: account",
  ]

  people = "; holds: CARD; wants: account\nadult Ann\nadult Bo"
  expect with_papers("X TAX CARD account", procedures.map(line => line[..]), people)
    == "register, open/Ann open/Bo: {expected}"
}

test "a letter that's shown and then handed in isn't waited for if both steps can do without" {
  procedures: [Str] = [
    "register at hall for household; gives: X; posts: LETTER",
    "open at bank for household; needs: show X, show LETTER or show CARD; gives: Y",
    "order at bank for household; needs: show Y, surrender LETTER or surrender PHOTO; gives: Z",
  ]

  people = "; holds: CARD, 4 PHOTO; wants: Z\nadult Ann"
  expect with_papers("X Y Z LETTER CARD PHOTO", procedures, people)
    == "register, open order: X CARD Y -PHOTO"
}

test "a wait is put off to the visit that can't do without the letter, but never brought forward" {
  (requirement, card) =
    each(("show LETTER or show CARD", "CARD"), ("surrender LETTER or surrender CARD", "-CARD"))

  procedures = [
    Text("register at hall for household; gives: X; posts: 2 LETTER"),
    "open at bank for household; needs: show X, {requirement}; gives: Y",
    "insure at insurer for household; needs: show Y, show LETTER; gives: Z",
  ]

  people = "; holds: 4 CARD; wants: Z\nadult Ann"
  expect with_papers("X Y Z LETTER CARD", procedures.map(line => line[..]), people)
    == "register, open, insure: X {card} Y LETTER"
}
