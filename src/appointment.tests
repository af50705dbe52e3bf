import random
import ./cases
import ./model { Copies, Town }
import ./paperwork { Paperwork }
import ./planner
import ./plans { as_copies, as_jobs, planned, with_papers }
import ./progress
import ./routes { Patience }

test "the office's first visit goes first, and the others keep their order" {
  procedures: [Str] = [
    "open at bank for household; gives: X",
    "rent at estate for household; gives: Y",
    "apply at hall for each person; posts: letter",
    "collect at hall for each person; needs: show letter; gives: permit",
    "marry at court for household; gives: Z",
  ]

  (office, expected) = each(
    ("bank", "open, rent, apply/Ann apply/Bo, collect/Ann collect/Bo"),
    ("estate", "rent, open, apply/Ann apply/Bo, collect/Ann collect/Bo"),
    ("hall", "apply/Ann apply/Bo, open, rent, collect/Ann collect/Bo"),
    ("court", "no_visit"),
  )

  people = "; appointment: {office}; wants: X, Y, permit\nadult Ann\nchild Bo"
  expect planned("X Y Z letter permit", procedures, people) == expected
}

test "a visit stays if it needs a paper from an earlier one, or takes one that's still needed" {
  (first, second) = each(
    ("gives: X", "needs: show X; gives: Y"),
    ("posts: X", "needs: show X; gives: Y"),
    ("needs: show PASS; gives: X", "needs: surrender PASS; gives: Y"),
  )

  procedures = ["register at hall for household; {first}", "open at bank for household; {second}"]
  people = "; appointment: bank; holds: PASS; wants: X, Y\nadult Ann"
  expect planned("PASS X Y", procedures.map(line => line[..]), people) == "short_of_papers(1)"
}

const duplicate: [Str] = [
  "apply at hall for household; needs: surrender PASS or show COPY; gives: X",
  "fetch at embassy for household; gives: COPY",
]

test "an appointment counts for more than keeping a paper, but not for more than a goal" {
  (fields, expected) = each(
    ("wants: X, COPY", "fetch, apply: COPY"),
    ("appointment: hall; wants: X, COPY", "apply, fetch: -PASS"),
    ("appointment: hall; wants: X, COPY, PASS", "fetch, apply: COPY"),
  )

  expect with_papers("PASS COPY X", duplicate, "; holds: PASS; {fields}\nadult Ann") == expected
}

test "the visits that are passed get other substitutes too" {
  procedures: [Str] = [
    "register at hall for household; needs: show PASS or surrender SLIP; gives: X",
    "open at bank for household; needs: surrender PASS; gives: Y",
  ]

  people = "; holds: PASS, SLIP; wants: X, Y\nadult Ann"
  expect with_papers("PASS SLIP X Y", procedures, people) == "register, open: PASS -PASS"
  expect with_papers("PASS SLIP X Y", procedures, "; appointment: bank{people}")
    == "open, register: -PASS -SLIP"
}

test "the appointment gets the copy in the folder, and a later visit the awaited one" {
  either = "for household; needs: surrender A or surrender B"
  procedures = ["first at hall {either}; gives: X", "second at bank {either}; gives: Y"]
  (fields, expected) =
    each(("", "first, second: -B -A"), ("appointment: bank", "second, first: -B -A"))
  people = "; {fields}; holds: B; awaits: A; wants: X, Y\nadult Ann"
  expect with_papers("A B X Y", procedures.map(line => line[..]), people) == expected
}

test "a search that gives up says so, and leaves the roadmap as it was" {
  case = cases.of(
    "PASS COPY X",
    duplicate,
    "; appointment: hall; holds: PASS; wants: X, COPY, PASS\nadult Ann",
  )

  var map = planner.plan(case.work).map
  before = copy map.visits
  expect put_first(edit map, attempts: 0) == :gave_up(1) and map.visits == before
  expect put_first(edit map, routes.thorough) == :short_of_papers(1)
}

fn handed_in(town: Town, visits: [Visit]) -> model.Folder {
  model.handed_in(as_copies(town.case, progress.all_uses(visits)))
}

test "a visit goes first whenever the model could then reach the same goals" {
  set_time_limit(120s)
  var moved = 0, chosen_anew = 0, stayed = 0
  for seed in 0..4000 {
    town = model.any_small(u64(seed))
    usual = planner.plan(town.case.work).map
    goals = Map.of(usual.goals, goal => (town.case.document(goal), 1))
    before = as_jobs(town, usual.visits)
    for office in town.case.known.offices.map(it => it.label.id) {
      plan = planner.plan(town.with_appointment(office).case.work)
      expect plan.map.goals == usual.goals
      at = before.find_where(jobs => jobs[0].office == office) else {
        expect plan.setback == :no_visit and plan.map.visits == usual.visits
        continue
      }

      var expected = copy before, unchanged = copy usual.visits
      expected.insert(0, expected.remove(at))
      unchanged.insert(0, unchanged.remove(at))
      is_possible = not town.endings(expected, goals).is_empty()
      expect (seed, plan.setback)
        == (seed, if is_possible { none } else { some(Setback.short_of_papers(at)) })
      if at == 0 or not is_possible {
        expect plan.map.visits == usual.visits
        if at > 0 { stayed += 1 }
        continue
      }

      expect as_jobs(town, plan.map.visits) == expected
      moved += 1
      if roadmap.checked(usual.work, usual.goals, unchanged) is none {
        chosen_anew += 1
        continue
      }

      // Where the old substitutes would still do, no more is handed in, unless the new order allows
      // a switch to a better one.
      :found(uses) = substitutes.find(usual.work, usual.goals, unchanged, routes.thorough)
        else panic("the old substitutes would do")
      chosen = with_uses(unchanged, uses)
      is_switched = switching.improved(usual.work, usual.goals, chosen) is not none
      allowed = handed_in(town, usual.visits)
      expect handed_in(town, if is_switched { chosen } else { plan.map.visits })
        .all((name, count) => count <= (allowed.get(name) else 0))
    }
  }

  expect moved > 1000 and chosen_anew > 100 and stayed > 100
}

test "the search doesn't give up in large towns" {
  set_time_limit(180s)
  var moved = 0
  for seed in 0..400 {
    map = planner.plan(model.city(u64(seed)).case.work, Patience { attempts: routes.quick }).map
    for visit in map.visits {
      work = Paperwork { ..map.work, appointment: visit.office }
      var booked =
        roadmap.checked(work, map.goals, map.visits) else panic("the visits are the same")
      setback = put_first(edit booked, routes.thorough)
      expect (seed, setback is some(:gave_up(_) | :may_wait_in_vain)) == (seed, false)
      if booked.visits != map.visits { moved += 1 }
    }
  }

  expect moved > 200
}

// Whether one of each list's papers can be handed in, out of these copies.
fn can_hand_in(lists: [List<Text>], copies: model.Folder) -> Bool {
  papers = lists.first() else return true
  papers.any(
    name => model.presented(copies, [Copies { name, count: 1, is_marked: true }]) is some(left)
      and can_hand_in(lists[1..], left)
  )
}

// Each office takes one of a few personal papers, so every member can be judged alone.
test "the appointment waits only if some member can't help it, however many they are" {
  set_time_limit(180s)
  var spared = 0, waited = 0
  for seed in 0..1500 {
    var rng = random.new(u64(seed))
    accepted = List.filled_by(3 + rng.below(2), _ => {
      var papers: List<Text> = ["a", "b", "c", "letter"]
      rng.shuffle(edit papers)
      copy papers[..1 + rng.below(3)]
    })

    // If the others need its result, the appointment's visit is the first anyway.
    booked = rng.below(accepted.size)
    after_booked = if rng.below(3) == 0 { ", show x{booked}" } else { "" }
    procedures = List.filled_by(accepted.size, n => {
      subject = if rng.below(3) == 0 { "household" } else { "each person" }
      choices = accepted[n].map(paper => "surrender {paper}").join(" or ")
      "p{n} at o{n} for {subject}; needs: {choices}{if n == booked { "" } else { after_booked }}; gives: x{n}"
    })

    results = List.filled_by(accepted.size, n => "x{n}")
    names = List.filled_by(1 + rng.below(14), n => "P{n}")
    one_person = "; holds: a, b, c; awaits: letter; wants: {results.join(", ")}"
    if not can_hand_in(accepted, Map.of(["a", "b", "c", "letter"], paper => (Text(paper), 1))) {
      continue
    }

    case = cases.of(
      "a b c letter {results.join(" ")}",
      procedures.map(line => line[..]),
      "; appointment: o{booked}{one_person}{cases.adults(names.size)}",
    )

    plan = planner.plan(case.work)
    expect plan.setback is none and plan.map.goals == case.work.goals
    if plan.map.bring_along(0).all(item => item.awaited_from is none) {
      spared += 1
      continue
    }

    var lists = copy accepted
    lists[booked].retain(paper => paper != "letter")
    kept = progress.all_uses(plan.map.visits)
      .filter(use => use.is_surrendered)
      .map(use => case.document(use.document))
    is_avoidable = names.all(name => {
      own = kept.filter_map(it => it.strip_suffix("/{name}"))
      can_hand_in(lists, Map.of(own, paper => (Text(paper), 1)))
    })

    expect (seed, is_avoidable) == (seed, false)
    waited += 1
  }

  expect spared > 500 and waited > 50
}

test "the appointment waits only if the model has no other way with the same papers" {
  set_time_limit(120s)
  var waited = 0
  for seed in 0..6000 {
    town = model.any_small(u64(2 * seed)).with_any_appointment(u64(seed))
    plan = planner.plan(town.case.work)
    expect plan.setback != :may_wait_in_vain
    if plan.setback is not none or plan.map.bring_along(0).all(item => item.awaited_from is none) {
      continue
    }

    visits = as_jobs(town, plan.map.visits)
    var kept = town.start()
    model.receive(edit kept, visits.join([]).flat_map(job => job.results))
    for name, count in handed_in(town, plan.map.visits) { kept[name] -= count }
    expect not town.endings(visits, kept).is_empty()
    expect (seed, town.endings(visits, kept, arrival: 1).size) == (seed, 0)
    waited += 1
  }

  expect waited > 500
}
