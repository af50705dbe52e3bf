import ./model { Copies, Folder, Town }
import ./plans { as_copies, as_jobs, planned }

test "a route that shares an office beats one that's listed first" {
  procedures: [Str] = [
    "far at embassy for household; gives: X",
    "farther at court for household; gives: X",
    "near at hall for household; gives: X",
    "register at hall for household; gives: Y",
  ]

  expect planned("X Y", procedures, "; wants: X, Y\nadult Ann") == "near register"
  expect planned("X Y", procedures, "; wants: X\nadult Ann") == "far"
}

test "if two goals compete for a paper, the earlier one wins" {
  procedures: [Str] = [
    "one at a for household; needs: surrender FORM; gives: X",
    "two at b for household; needs: surrender FORM; gives: Y",
  ]

  expect planned("FORM X Y Z", procedures, "; holds: FORM; wants: X, Y\nadult Ann") == "one"
  expect planned("FORM X Y Z", procedures, "; holds: FORM; wants: Z, Y, X\nadult Ann") == "two"
  expect planned("FORM X Y Z", procedures, "; holds: FORM; wants: FORM, X\nadult Ann") == ""
}

test "a done procedure isn't planned again for whoever did it, and gives and takes nothing" {
  procedures: [Str] = [
    "apply at hall for each person; needs: surrender FORM; gives: card",
    "replace at court for each person; gives: card",
  ]

  people = "; holds: FORM; wants: card\nadult Ann; done: apply\nadult Bo; done: replace"
  expect planned("FORM card", procedures, people) == "apply/Bo, replace/Ann"
}

const permit = "apply at hall for household; needs: surrender PASS or show COPY; gives: X"

test "a visit is put off if the paper to show can't be fetched any sooner" {
  procedures: [Str] = [
    permit,
    "order at court for household; gives: SLIP",
    "fetch at embassy for household; needs: show SLIP; posts: COPY",
  ]

  expect planned("PASS COPY SLIP X", procedures, "; holds: PASS; wants: X, COPY\nadult Ann")
    == "order, fetch, apply"
}

test "a visit isn't moved if that would cost another paper" {
  verb = each("show", "surrender")
  fetch = "fetch at embassy for household; needs: show X or {verb} DEED; gives: COPY"
  expect planned(
    "PASS COPY DEED X",
    [permit, fetch],
    "; holds: PASS, DEED; wants: X, COPY\nadult Ann",
  ) == if verb == "show" { "fetch, apply" } else { "apply, fetch" }
}

// What an office gets to see, and what it keeps.
fn on_counter(uses: [Copies]) -> (Set<(Text, Int)>, Folder) {
  (Set.of(uses.map(use => (use.name, use.count))), model.handed_in(uses))
}

// Makes the visits as the family would, carrying only what each list says. Returns what they hold.
fn follow(town: Town, map: Roadmap) -> Folder {
  var home = town.start(), done = Set.of(town.done.map(job => job.name))
  for v, visit in map.visits {
    var folder = Folder(), post = List<Copies>()
    for document, count in map.packing_list(v) {
      name = town.case.document(document)
      expect home[name] >= count
      home[name] -= count
      folder[name] = count
    }

    for step in visit.steps {
      name = town.case.errand(step.errand)
      job = town.jobs.first_where(job => job.name == name) else panic("{name} isn't on offer")
      expect not done.has(name) and job.office == town.case.known.offices[visit.office].label.id
      done.add(name)

      uses = as_copies(town.case, step.uses)

      expect model.combinations(job.needs).any(way => on_counter(way) == on_counter(uses))
      folder = model.presented(folder, uses) else panic("something is missing for {name}")
      model.receive(edit folder, job.results.filter(result => not result.is_marked))
      post.append(job.results.filter(result => result.is_marked))
    }

    model.receive(
      edit home,
      post + folder.map((name, count) => Copies { name, count, is_marked: false }),
    )
  }

  home
}

test "a family that follows the roadmap gets every goal that it can" {
  set_time_limit(120s)
  is_village = each(false, true)
  is_halfway = each(false, true)
  for seed in 0..1000 {
    var town = if is_village { model.village(u64(seed)) } else { model.town(u64(seed)) }
    if is_halfway { town = town.halfway(u64(seed)) }
    var goals = List<Text>()
    for goal in town.goals {
      if town.can_reach(goals + [goal], town.jobs) { goals.push(goal) }
    }

    map = plan(town.case.work).map
    expect (seed, map.goals.map(goal => town.case.document(goal))) == (seed, goals)
    expect model.has_all(follow(town, map), goals)
  }
}

// Small towns never use up the real number of attempts, so this allows only a few.
test "a goal that can be reached is kept, or else the search admits that it gave up" {
  set_time_limit(120s)
  var undecided = 0
  for seed in 0..2000 {
    town = model.village(u64(seed))
    hurried = plan(town.case.work, Patience { attempts: seed % 3 })
    var kept = List<Text>()
    for goal in town.case.work.goals {
      name = town.case.document(goal)
      if hurried.map.goals.has(goal) {
        kept.push(name)
      } else if hurried.undecided.has(goal) {
        undecided += 1
      } else {
        expect (seed, town.can_reach(kept + [name], town.jobs)) == (seed, false)
      }
    }

    expect model.has_all(follow(town, hurried.map), kept)
  }

  expect undecided > 50
}

// The planner doesn't try every route. In the towns where it misses the best one, offices take a
// paper and issue it again, or an extra errand would save waiting for the post.
test "in 99 of 100 small towns, no route at all has fewer visits" {
  set_time_limit(120s)
  var missed = 0
  for seed in 0..600 {
    town = model.town(u64(seed))
    map = plan(town.case.work).map
    fewest = town.fewest_visits(map.goals.map(goal => town.case.document(goal)))
    expect fewest <= map.visits.size <= fewest + 1
    if map.visits.size > fewest { missed += 1 }
  }

  expect missed <= 6
}

test "no two visits to one office could be made as one" {
  // In the last four towns, the first schedule has such a pair.
  for seed in List.filled_by(1000, n => n) + [1701, 4240, 4265, 5683] {
    map = plan(model.town(u64(seed)).case.work).map
    for late, second in map.visits {
      for early, first in map.visits[..late] {
        if first.office != second.office { continue }
        for at in early..late {
          var merged = copy map.visits
          _ = merged.remove(late)
          _ = merged.remove(early)
          merged.insert(at, Visit { office: first.office, steps: first.steps + second.steps })
          expect (seed, roadmap.checked(map.work, map.goals, merged) is none) == (seed, true)
        }
      }
    }
  }
}

// The errands that could be struck out of the town's roadmap, with nothing else changed.
fn needless_errands(town: Town) -> List<Text> {
  map = plan(town.case.work, Patience { attempts: routes.thorough }).map
  var found = List<Text>()
  for v, visit in map.visits {
    for s, step in visit.steps {
      var fewer = copy map.visits
      _ = fewer[v].steps.remove(s)
      if roadmap.checked(map.work, map.goals, fewer) is not none {
        found.push(town.case.errand(step.errand))
      }
    }
  }

  found
}

test "a needless errand is dropped even if the search for a shorter route gives up" {
  expect needless_errands(model.city(each(477, 685))) == []
}

test "no errand can be struck out of a roadmap, whatever the household's size" {
  set_time_limit(180s)
  for seed in 0..700 {
    for town in [model.town(u64(seed)), model.village(u64(seed)), model.city(u64(seed))] {
      expect (seed, needless_errands(town)) == (seed, [])
    }
  }
}

test "no visit could be moved to spare a surrender, whatever the family then chose" {
  set_time_limit(120s)
  is_halfway = each(false, true)
  var workable = 0, missed = Set<Int>()
  for seed in 0..3000 {
    var town = model.borough(u64(seed))
    if is_halfway { town = town.halfway(u64(seed)) }
    map = plan(town.case.work).map
    kept = follow(town, map)
    visits = as_jobs(town, map.visits)
    steps = map.visits.flat_map(visit => visit.steps)
    surrenders = steps.sum(step => step.uses.count(use => use.is_surrendered))
    for from in 0..visits.size {
      for to in 0..visits.size {
        var moved = copy visits
        moved.insert(to, moved.remove(from))
        for other in town.endings(moved, kept) {
          if other.folder != kept and other.surrenders < surrenders { missed.add(seed) }
          if from != to and surrenders > 0 { workable += 1 }
        }
      }
    }
  }

  // In this town, three people hand in papers of their own, which are listed before the
  // household's. The one for all could be handed in instead, but a switch would undo that.
  expect missed.keys() == if is_halfway { [] } else { [2792] }
  expect workable > 1000
}

// README.md gives this figure.
test "the search gives up in hardly any of 1,000 large towns" {
  set_time_limit(600s)
  seeds = List.filled_by(1000, seed => u64(seed))
  expect seeds.count(seed => not plan(model.city(seed).case.work).undecided.is_empty()) <= 3
}
