import ./cases
import ./model

fn overdraws(papers: Str, procedures: [Str], people: Str) -> Bool {
  work = cases.of(papers, procedures, people).work
  is_overdrawn(work, work.goals, work.held_or_awaited, work.all_errands())
}

test "copies are counted for every errand that a goal can't do without" {
  procedures: [Str] = [
    "fill at a for each person; needs: surrender FORM; gives: slip",
    "apply at a for each person; needs: show slip; gives: card",
  ]

  people = "; wants: card\nadult Ann\nadult Bo\nadult Cy"
  expect overdraws("FORM slip card", procedures, "; holds: 2 FORM{people}")
  expect not overdraws("FORM slip card", procedures, "; holds: 3 FORM{people}")
  expect overdraws("FORM slip card", procedures, "; holds: 3 FORM; wants: FORM{people}")
}

test "a goal may be shown, but its only copy is no substitute to surrender" {
  verb = each("show", "surrender")
  apply = "apply at a for each person; needs: surrender FORM or {verb} pass; gives: card"
  people = "; holds: FORM, pass; wants: card, pass\nadult Ann\nadult Bo"
  expect overdraws("FORM pass card", [apply], people) == (verb == "surrender")
}

test "substitutes are counted together, for just the people who can use them" {
  procedures: [Str] = [
    "enroll at a for each adult; needs: surrender A or surrender 2 B; gives: card",
    "join at a for each child; needs: surrender A or surrender C; gives: card",
  ]

  people = "; wants: card\nadult Ann\nadult Bo\nadult Cy\nchild Di\nchild Ed"
  expect not overdraws("A B C card", procedures, "; holds: 2 A, 4 B, C{people}")
  expect overdraws("A B C card", procedures, "; holds: 2 A, 3 B, C{people}")
  expect overdraws("A B C card", procedures, "; holds: A, 3 B, 4294967295 C{people}")
}

test "substitutes are counted in the largest numbers that a catalog allows" {
  most = 4294967295
  enroll =
    "enroll at a for each person; needs: surrender {most} A or surrender {most} B; gives: card"
  people = "; holds: {most} A, {most} B; wants: card\nadult Ann\nadult Bo"
  expect not overdraws("A B card", [enroll], people)
  expect overdraws("A B card", [enroll], "{people}\nadult Cy")
}

test "goals that overdraw the budget have no route" {
  set_time_limit(120s)
  var overdrawn = 0
  for seed in 0..2000 {
    town = model.village(u64(seed))
    work = town.case.work
    if not is_overdrawn(work, work.goals, work.held_or_awaited, work.all_errands()) { continue }
    expect (seed, town.can_reach(town.goals, town.jobs)) == (seed, false)
    overdrawn += 1
  }

  expect overdrawn > 500
}
