import ./cases
import ./routes

fn route_of(work: Paperwork) -> List<Step> {
  :found(route) = routes.find(work, work.goals, work.all_errands(), routes.thorough)
    else panic("the case has a route")
  route
}

fn scheduled(papers: Str, procedures: [Str], people: Str) -> Text {
  case = cases.of(papers, procedures, people)
  work = case.work
  route = route_of(case.work)
  found = visits(work, work.goals, routes.trimmed(work, work.goals, route))
  expect roadmap.checked(work, work.goals, found) is not none
  case.outline(found)
}

test "a visit waits until everything at its office can be done" {
  procedures: [Str] = [
    "easy at hall for each person; gives: x",
    "studio at shop for each person; gives: photo",
    "hard at hall for each person; needs: surrender photo; gives: y",
  ]

  expect scheduled("x y photo", procedures, "; wants: x, y\nadult Ann\nchild Bo")
    == "studio/Ann studio/Bo, easy/Ann easy/Bo hard/Ann hard/Bo"
}

test "a paper from the counter is used in the same visit, but one by post takes another" {
  second = "second at hall for household; needs: show X; gives: Y"
  people = "; wants: Y\nadult Ann"
  expect scheduled("X Y", [second, "first at hall for household; gives: X"], people)
    == "first second"
  expect scheduled("X Y", [second, "first at hall for household; posts: X"], people)
    == "first, second"
}

test "visits aren't combined if that would surrender a paper too soon" {
  procedures: [Str] = [
    "register at hall for household; gives: X",
    "swap at hall for household; needs: surrender VISA; gives: Y",
    "bank at bank for household; needs: show X, show VISA; gives: Z",
  ]

  expect scheduled("X Y Z VISA", procedures, "; holds: VISA; wants: Y, Z\nadult Ann")
    == "register, bank, swap"
}

test "the first office is the one that saves a visit later" {
  procedures: [Str] = [
    "a1 at a for household; gives: P",
    "a2 at a for household; needs: show Q; gives: R",
    "b1 at b for household; gives: Q",
    "b2 at b for household; needs: show R; gives: S",
  ]

  expect scheduled("P Q R S", procedures, "; wants: P, S\nadult Ann") == "b1, a1 a2, b2"
}

test "a substitute that's at hand saves waiting for the post" {
  procedures: [Str] = [
    "order at hall for household; posts: CARD",
    "enroll at hall for household; needs: show CARD or show SLIP; gives: X",
  ]

  expect scheduled("CARD SLIP X", procedures, "; holds: SLIP; wants: CARD, X\nadult Ann")
    == "order enroll"
}

// The papers that are put on the counter in the last step.
fn last_uses(papers: Str, procedures: [Str], people: Str) -> List<Text> {
  case = cases.of(papers, procedures, people)
  route = route_of(case.work)
  steps = visits(case.work, case.work.goals, route).flat_map(visit => visit.steps)
  steps[steps.size - 1].uses.map(use => case.document(use.document))
}

test "nothing is surrendered if showing a paper will do, and otherwise the first choice is taken" {
  procedure = "apply at hall for household; needs: surrender A or show B or show C; gives: X"
  expect last_uses("A B C X", [procedure], "; holds: A, B, C; wants: X\nadult Ann") == ["B"]
}

test "a later visit doesn't wait for the post if a substitute is at hand" {
  procedures: [Str] = [
    "order at hall for household; gives: SLIP; posts: CARD",
    "enroll at school for household; needs: show CARD or show SLIP; gives: X",
  ]

  expect last_uses("CARD SLIP X", procedures, "; wants: X\nadult Ann") == ["SLIP"]
}

test "a substitute in the folder beats an awaited one, but showing still beats surrendering" {
  (requirement, fields, expected) = each(
    ("show A or show B", "holds: B; awaits: A", "B"),
    ("show A or show B", "holds: A, B; awaits: A", "A"),
    ("show A or show B", "holds: B; awaits: A, B", "B"),
    ("show 2 A or show B", "holds: A, B; awaits: A", "B"),
    ("show A or show B", "awaits: A, B", "A"),
    ("surrender B or show A", "holds: B; awaits: A", "A"),
    ("surrender A or surrender B", "holds: B; awaits: A", "B"),
    ("surrender A or surrender B", "holds: B; awaits: A; wants: B", "A"),
    ("surrender A or surrender B or surrender C", "holds: B, C; awaits: A; wants: B", "C"),
    ("surrender A or surrender card", "holds: card; awaits: A", "card/Ann card/Bo"),
    ("surrender card or surrender A", "holds: A; awaits: card", "A A"),
  )

  procedure = "apply at hall for household; needs: {requirement}; gives: X"
  people = "; {fields}; wants: X\nadult Ann\nadult Bo"
  expect last_uses("A B C card X", [procedure], people).join(" ") == expected
}

test "an awaited paper that an earlier visit needed has come" {
  procedures: [Str] = [
    "first at hall for household; needs: show B; gives: X",
    "second at school for household; needs: show X, show A or show B; gives: Y",
  ]

  expect last_uses("A B X Y", procedures, "; awaits: A, B; wants: Y\nadult Ann") == ["X", "B"]
}

test "everyone goes through a procedure together, in the household's order" {
  procedures: [Str] = [
    "second at hall for each person; needs: show x; gives: y",
    "first at hall for each person; needs: surrender photo; gives: x",
    "studio at shop for each person; gives: photo",
  ]

  expect scheduled("x y photo", procedures, "; wants: y\nadult Ann\nadult Bo; holds: photo")
    == "studio/Ann, first/Ann first/Bo second/Ann second/Bo"
}
