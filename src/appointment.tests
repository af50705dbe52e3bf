import ./cases
import ./paperwork { Paperwork }
import ./planner

// The visits, or else the setback.
fn planned(papers: Str, procedures: [Str], people: Str) -> Text {
  case = cases.of(papers, procedures, people)
  plan = planner.plan(case.work)
  setback = plan.setback else return case.outline(plan.map.visits)
  expect plan.map.visits == planner.plan(Paperwork { ..case.work, appointment: none }).map.visits
  "{setback}"
}

test "the office's first visit goes first, and the others keep their order" {
  procedures: [Str] = [
    "open at bank for household; gives: X",
    "rent at estate for household; gives: Y",
    "apply at hall for each person; posts: letter",
    "collect at hall for each person; needs: show letter; gives: permit",
    "marry at court for household; gives: Z",
  ]

  (office, expected) = each(
    ("bank", "open, rent, apply/Ann apply/Bo, collect/Ann collect/Bo"),
    ("estate", "rent, open, apply/Ann apply/Bo, collect/Ann collect/Bo"),
    ("hall", "apply/Ann apply/Bo, open, rent, collect/Ann collect/Bo"),
    ("court", "no_visit"),
  )

  people = "; appointment: {office}; wants: X, Y, permit\nadult Ann\nchild Bo"
  expect planned("X Y Z letter permit", procedures, people) == expected
}

test "a visit stays if it needs a paper from an earlier one, or takes one that's still needed" {
  (first, second) = each(
    ("gives: X", "needs: show X; gives: Y"),
    ("posts: X", "needs: show X; gives: Y"),
    ("needs: show PASS; gives: X", "needs: surrender PASS; gives: Y"),
  )

  procedures = ["register at hall for household; {first}", "open at bank for household; {second}"]
  people = "; appointment: bank; holds: PASS; wants: X, Y\nadult Ann"
  expect planned("PASS X Y", procedures.map(line => line[..]), people) == "short_of_papers(1)"
}
