import ./cases
import ./routes

test "a step that leads to nothing is struck out, and so is a visit that's left empty" {
  procedures: [Str] = [
    "first at hall for household; gives: X",
    "copy at shop for household; needs: show X; gives: SPARE",
    "second at hall for household; needs: show X; gives: Y",
  ]

  case = cases.of("X Y SPARE", procedures, "; wants: Y, SPARE\nadult Ann")
  work = case.work
  :found(route) = routes.find(work, work.goals, work.all_errands(), routes.thorough)
    else panic("the case has a route")
  all = route.map(step => Visit { office: work.errands[step.errand].office, steps: [step] })
  expect case.outline(all) == "first, copy, second"
  expect case.outline(apply_all(work, work.goals[..1], all)) == "first second"
}
