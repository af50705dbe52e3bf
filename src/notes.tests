import ./cases
import ./planner

fn told(papers: Str, procedures: [Str], people: Str, is_german: Bool = false) -> List<Text> {
  case = cases.of(papers, procedures, people)
  narrator = Narrator { known: case.known, family: case.family, is_german }
  obstacles.explain(planner.plan(case.work)).flat_map(obstacle => {
    note = narrator.note(case.work, obstacle)
    [note.heading] + note.lines
  })
}

const circle: [Str] = [
  "open at bank for each person; needs: show LEASE; gives: account",
  "rent at estate for household; needs: show account or show CASH; gives: LEASE",
]

test "a circle names each paper, procedure and office" {
  expect told("account LEASE CASH", circle, "\nadult Ann; wants: account") == [
    "Circular requirements",
    `"account" comes from "open" (bank), which needs "LEASE". No substitute is recorded.`,
    `"LEASE" comes from "rent" (estate), which needs "account" or "CASH". None of these can be had.`,
    "Please ask these offices whether one of them will accept a substitute.",
    "Concerns: Ann",
    `Holds up: "account" (Ann)`,
    `"CASH" is missing`,
    "No recorded procedure issues it in this case.",
    `Holds up: "account" (Ann)`,
  ]

  expect told("account LEASE CASH", circle, "\nadult Ann; wants: account", is_german: true)[1]
    == "„account“ gibt es über „open“ (bank). Dafür braucht man „LEASE“. Ein Ersatz ist nicht eingetragen."
}

test "a shortage names who keeps the paper and who else needs it" {
  procedures: [Str] = [
    "swap at hall for household; needs: surrender VISA; gives: PERMIT",
    "open at bank for household; needs: show VISA, show PERMIT; gives: X",
  ]

  expect told("VISA PERMIT X", procedures, "; holds: VISA; wants: VISA, X\nadult Ann") == [
    `"VISA" is still needed after it's surrendered`,
    `It's kept by "swap" (hall).`,
    `It has to be shown for "open" (bank).`,
    "The household wants to hold it at the end.",
    "Please ask for another one, or whether a photocopy will do.",
    `Holds up: "X"`,
  ]
}

test "too few copies are counted" {
  apply = "apply at hall for household; needs: show 3 FORM; gives: X"
  expect told("FORM X", [apply], "; holds: FORM; wants: X\nadult Ann")
    == [`There aren't enough of "FORM"`, "Needed: 3. Obtainable: 1.", `Holds up: "X"`]
}

test "a paper that two procedures could do with names what each of them asks for" {
  procedures: [Str] = [
    "short at hall for household; needs: show 2 FORM; gives: X",
    "long at court for household; needs: show 5 FORM; gives: X",
  ]

  expect told("FORM X", procedures, "; holds: FORM; wants: X\nadult Ann") == [
    `There aren't enough of "FORM"`,
    `"short" (hall) asks for 2.`,
    `"long" (court) asks for 5.`,
    "Obtainable: 1.",
    `Holds up: "X"`,
  ]
}

test "too few copies are named even if another copy is held up too" {
  procedures: [Str] = [
    "apply at hall for household; needs: show 5 FORM; gives: X",
    "print at shop for household; needs: show CASH; gives: FORM",
  ]

  lines = told("FORM X CASH", procedures, "; holds: FORM; wants: X\nadult Ann")
  expect lines.has(`There aren't enough of "FORM"`) and lines.has(`"CASH" is missing`)
}

test "a circle says how many copies it takes" {
  procedures: [Str] = [
    "open at bank for household; needs: surrender 2 photo; gives: ACCOUNT",
    "pose at shop for each person; needs: show ACCOUNT; gives: 4 photo",
  ]

  expect told("photo ACCOUNT", procedures, "; wants: ACCOUNT\nadult Ann; holds: photo")[1]
    == `"ACCOUNT" comes from "open" (bank), which needs 2 × "photo". No substitute is recorded.`
}
