import ./cases
import ./plans { as_listed }

test "a visit is moved even if the other surrenders then have to be shared out anew" {
  case = cases.of(
    "PASS COPY FORM SLIP X Y",
    [
      "apply at hall for household; needs: surrender PASS or show COPY; gives: X, SLIP",
      "fetch at embassy for household; needs: surrender SLIP or surrender FORM or surrender PASS; gives: COPY",
      "file at court for household; needs: show COPY, show X, surrender FORM; gives: Y",
    ],
    "; holds: PASS, FORM; wants: Y\nadult Ann",
  )

  moved = reordered(case.work, as_listed(case.work)) else panic("the slip can be kept")
  expect case.outline(moved) == "fetch, apply, file"
  expect all_uses(moved).filter(use => use.is_surrendered).map(use => case.document(use.document))
    == ["PASS", "FORM"]
}
