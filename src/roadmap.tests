import ./cases { Case }

fn sample() -> Case {
  cases.of(
    "pass photo form number card",
    [
      "fill at hall for each person; needs: show pass; gives: form; posts: number",
      "apply at hall for each person; needs: surrender form, surrender photo; gives: card",
      "enroll at hall for each person; needs: show number; gives: card",
      "renew at police for each person; needs: surrender pass; gives: card",
      "twice at police for each person; needs: surrender photo, surrender photo; gives: card",
    ],
    "; holds: pass, photo\nadult Ann; wants: card\nchild Bo",
  )
}

// Reads visits such as "fill/Ann apply/Ann, renew/Bo". Each need is met by its first choice.
fn visits_of(case: Case, text: Str) -> List<Visit> {
  text.split(',').map(part => {
    steps = part.words().map(name => {
      errand = case.find_errand(name)
      Step { errand, uses: case.work.errands[errand].needs.map(need => need.choices[0]) }
    })

    Visit { office: case.work.errands[steps[0].errand].office, steps }
  })
}

fn passes(text: Str) -> Bool {
  case = sample()
  checked(case.work, case.work.goals, visits_of(case, text)) is not none
}

test "a paper can be used once it's handed over, and not before" {
  expect passes("fill/Ann apply/Ann") and passes("fill/Ann, apply/Ann")
  expect not passes("apply/Ann fill/Ann") and not passes("apply/Ann, fill/Ann")
}

test "a paper that's posted can't be used in the same visit" {
  expect passes("fill/Ann, enroll/Ann") and not passes("fill/Ann enroll/Ann")
}

test "a surrendered paper is gone" {
  expect passes("fill/Ann, renew/Ann") and not passes("renew/Ann, fill/Ann")
  expect not passes("twice/Ann")
}

test "one person's paper is no use to another" { expect not passes("fill/Bo apply/Ann") }

test "the check refuses a repeat, a wrong office and a missed goal" {
  expect not passes("fill/Ann, fill/Ann apply/Ann")
  expect not passes("fill/Ann renew/Ann")
  expect not passes("fill/Ann") and not passes("renew/Bo")
}

test "the check refuses a goal that the household doesn't have" {
  case = sample()
  others = case.work.all_documents().filter(id => case.document(id) == "form/Ann")
  expect others.size == 1 and checked(case.work, others, visits_of(case, "fill/Ann")) is none
}

test "the check refuses a requirement that's skipped, or met with the wrong paper" {
  case = sample()
  var visits = visits_of(case, "renew/Ann")
  if each(true, false) {
    visits[0].steps[0].uses = []
  } else {
    visits[0].steps[0].uses[0].is_surrendered = false
  }

  expect checked(case.work, case.work.goals, visits) is none
}

test "the check takes one household paper or everyone's own, and no mix of them" {
  case = cases.of(
    "LETTER card X",
    ["register at hall for household; needs: surrender LETTER or show card; gives: X"],
    "; holds: 2 LETTER, card; wants: X\nadult Ann\nadult Bo",
  )

  var visits = visits_of(case, "register")
  needs = case.work.errands[case.find_errand("register")].needs
  ways = [each("surrenders", "shows", "card"), each("surrenders", "shows", "card")]
  visits[0].steps[0].uses = List.filled_by(2, n => match ways[n] {
    "surrenders" => needs[n].choices[0]
    "shows" => needs[n].choices[0].shown()
    else => needs[n].choices[1]
  })

  expect (checked(case.work, case.work.goals, visits) is not none)
    == (ways == ["surrenders", "shows"] or ways == ["card", "card"])
}

// Each visit's list, with the visit whose post has to be waited for.
fn packing_lists(case: Case, text: Str) -> List<Text> {
  map = checked(case.work, [], visits_of(case, text)) else panic("the test's visits are sound")
  List.filled_by(
    map.visits.size,
    v => map.packing_list(v)
      .map((document, count) => {
        wait = match map.awaited_from(v, document, count) {
          none => ""
          some(:earlier) => " from earlier"
          some(:at_visit(from)) => " after {from}"
        }

        "{count} {case.document(document)}{wait}"
      })
      .join(", "),
  )
}

test "what's handed over during a visit isn't on its list" {
  expect packing_lists(sample(), "fill/Ann apply/Ann") == ["1 pass/Ann, 1 photo/Ann"]
  expect packing_lists(sample(), "fill/Ann, apply/Ann") == ["1 pass/Ann", "1 form/Ann, 1 photo/Ann"]
}

test "a list has a copy for each that's surrendered, and one to show afterwards" {
  case = cases.of(
    "FORM card",
    [
      "apply at hall for each person; needs: surrender FORM; gives: card",
      "ask at hall for household; needs: show FORM; gives: card",
    ],
    "; holds: 5 FORM; wants: card\nadult Ann\nchild Bo",
  )

  expect packing_lists(case, "ask apply/Ann apply/Bo") == ["2 FORM"]
  expect packing_lists(case, "apply/Ann apply/Bo ask") == ["3 FORM"]
}

test "post is waited for only if there's no other copy" {
  expect packing_lists(sample(), "fill/Ann, enroll/Ann")[1] == "1 number/Ann after 0"

  var case = sample()
  number = case.work.errands[case.find_errand("enroll/Ann")].needs[0].choices[0].document
  case.work.held_or_awaited[number] = 1
  expect packing_lists(case, "fill/Ann, enroll/Ann")[1] == "1 number/Ann"
}

test "an awaited copy is from earlier, unless a visit has had another one sent" {
  case = cases.of(
    "CARD X",
    [
      "order at hall for household; posts: CARD",
      "enroll at school for household; needs: show CARD; gives: X",
      "open at bank for household; needs: show CARD; gives: X",
    ],
    "; awaits: CARD; wants: X\nadult Ann",
  )

  expect packing_lists(case, "enroll, order, open") == ["1 CARD from earlier", "", "1 CARD"]
  expect packing_lists(case, "order, enroll") == ["", "1 CARD after 0"]
}
