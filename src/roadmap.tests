import ./cases { Case }

fn sample() -> Case {
  cases.of(
    "pass photo form number card",
    [
      "fill at hall for each person; needs: show pass; gives: form; posts: number",
      "apply at hall for each person; needs: surrender form, surrender photo; gives: card",
      "enroll at hall for each person; needs: show number; gives: card",
      "renew at police for each person; needs: surrender pass; gives: card",
      "twice at police for each person; needs: surrender photo, surrender photo; gives: card",
    ],
    "; holds: pass, photo\nadult Ann; wants: card\nchild Bo",
  )
}

// Reads visits such as "fill/Ann apply/Ann, renew/Bo". Each need is met by its first choice.
fn visits_of(case: Case, text: Str) -> List<Visit> {
  text.split(',').map(part => {
    steps = part.words().map(name => {
      errand = case.find_errand(name)
      Step { errand, uses: case.work.errands[errand].needs.map(need => need.choices[0]) }
    })

    Visit { office: case.work.errands[steps[0].errand].office, steps }
  })
}

fn passes(text: Str) -> Bool {
  case = sample()
  checked(case.work, case.work.goals, visits_of(case, text)) is not none
}

test "a paper can be used once it's handed over, and not before" {
  expect passes("fill/Ann apply/Ann") and passes("fill/Ann, apply/Ann")
  expect not passes("apply/Ann fill/Ann") and not passes("apply/Ann, fill/Ann")
}

test "a paper that's posted can't be used in the same visit" {
  expect passes("fill/Ann, enroll/Ann") and not passes("fill/Ann enroll/Ann")
}

test "a surrendered paper is gone" {
  expect passes("fill/Ann, renew/Ann") and not passes("renew/Ann, fill/Ann")
  expect not passes("twice/Ann")
}

test "one person's paper is no use to another" { expect not passes("fill/Bo apply/Ann") }

test "the check refuses a repeat, a wrong office and a missed goal" {
  expect not passes("fill/Ann, fill/Ann apply/Ann")
  expect not passes("fill/Ann renew/Ann")
  expect not passes("fill/Ann") and not passes("renew/Bo")
}

test "the check refuses a requirement that's skipped, or met with the wrong paper" {
  case = sample()
  var visits = visits_of(case, "renew/Ann")
  if each(true, false) {
    visits[0].steps[0].uses = []
  } else {
    visits[0].steps[0].uses[0].is_surrendered = false
  }

  expect checked(case.work, case.work.goals, visits) is none
}
