import random
import ./cases { Case }
import ./model
import ./planner
import ./plans { as_jobs, as_listed }
import ./routes

// What's handed in, or else why there's no answer.
fn handed_in(case: Case, attempts: Int = routes.thorough) -> Text {
  match find(case.work, case.work.goals, as_listed(case.work), attempts) {
    :found(chosen) => chosen.values()
      .join([])
      .filter(use => use.is_surrendered)
      .map(use => case.document(use.document))
      .join(" ")
    :impossible => "impossible"
    :gave_up => "gave up"
  }
}

test "a paper is handed in only if no later step or goal needs it" {
  (later, goals, expected) = each(
    ("show X", "Y", "PASS"),
    ("show PASS", "Y", "DEED"),
    ("show X", "Y, PASS", "DEED"),
    ("show DEED", "Y, PASS", "impossible"),
  )

  case = cases.of(
    "PASS DEED COPY X Y",
    [
      "apply at hall for household; needs: show COPY or surrender PASS or surrender DEED; gives: X",
      "open at bank for household; needs: {later}; gives: Y",
    ],
    "; holds: PASS, DEED; wants: {goals}\nadult Ann",
  )

  expect handed_in(case) == expected
}

test "one member's mistake isn't tried with every choice of the others" {
  subject = each("household", "each person")
  case = cases.of(
    "pass deed X Y",
    [
      "apply at hall for {subject}; needs: surrender pass or surrender deed; gives: X",
      "open at bank for household; needs: show pass; gives: Y",
    ],
    "; holds: pass, deed; wants: Y{cases.adults(40)}",
  )

  expect handed_in(case, attempts: 40) == List.filled_by(40, n => "deed/P{n}").join(" ")
  expect handed_in(case, attempts: 39) == "gave up"
}

test "twenty adults don't try every way to share out vouchers" {
  (state, expected) = each((20, List.filled(20, "STATE").join(" ")), (19, "impossible"))
  case = cases.of(
    "CITY STATE X",
    [
      "enroll at school for each person; needs: surrender CITY or surrender STATE; gives: X",
      "open at bank for household; needs: show 10 CITY; gives: X",
    ],
    "; holds: 10 CITY, {state} STATE; wants: X{cases.adults(20)}",
  )

  expect handed_in(case) == expected
}

test "whatever the order of the visits, choices are found just if the model has some" {
  set_time_limit(120s)
  var changed = 0, impossible = 0
  for seed in 0..6000 {
    town = model.any_small(u64(seed))
    map = planner.plan(town.case.work).map
    var rng = random.new(u64(seed)), visits = copy map.visits
    rng.shuffle(edit visits)
    for edit visit in visits { rng.shuffle(edit visit.steps) }

    jobs = as_jobs(town, visits)
    goals = Map.of(map.goals, goal => (town.case.document(goal), 1))
    outcome = find(map.work, map.goals, visits, routes.thorough)
    expect (seed, outcome is :impossible) == (seed, town.endings(jobs, goals).is_empty())
    if outcome is :impossible {
      impossible += 1
      continue
    }

    :found(chosen) = outcome else panic("the search doesn't give up in a small town")
    if roadmap.checked(map.work, map.goals, visits) is none { changed += 1 }
    for edit visit in visits {
      for edit step in visit.steps { step.uses = chosen[step.errand] }
    }

    expect (seed, roadmap.checked(map.work, map.goals, visits) is none) == (seed, false)
  }

  expect changed > 200 and impossible > 200
}
