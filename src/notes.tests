import ./cases
import ./model { Copies, Job }
import ./planner

fn told(papers: Str, procedures: [Str], people: Str, is_german: Bool = false) -> List<Text> {
  case = cases.of(papers, procedures, people)
  narrator = Narrator { known: case.known, family: case.family, is_german }
  obstacles.explain(planner.plan(case.work)).flat_map(obstacle => {
    note = narrator.note(case.work, obstacle)
    [note.heading] + note.lines
  })
}

const circle: [Str] = [
  "open at bank for each person; needs: show LEASE; gives: account",
  "rent at estate for household; needs: show account or show CASH; gives: LEASE",
]

test "a circle names each paper, procedure and office" {
  expect told("account LEASE CASH", circle, "\nadult Ann; wants: account") == [
    "Circular requirements",
    `"account" comes from "open" (bank), which needs "LEASE". No substitute is recorded.`,
    `"LEASE" comes from "rent" (estate), which needs "account" or "CASH". None of these can be had.`,
    "Please ask these offices whether one of them will accept a substitute.",
    "Concerns: Ann",
    `Holds up: "account" (Ann)`,
    `"CASH" is missing`,
    "No recorded procedure issues it in this case.",
    `Holds up: "account" (Ann)`,
  ]

  expect told("account LEASE CASH", circle, "\nadult Ann; wants: account", is_german: true)[1]
    == "„account“ gibt es über „open“ (bank). Dafür braucht man „LEASE“. Ein Ersatz ist nicht eingetragen."
}

test "a shortage names who keeps the paper and who else needs it" {
  procedures: [Str] = [
    "swap at hall for household; needs: surrender VISA; gives: PERMIT",
    "open at bank for household; needs: show VISA, show PERMIT; gives: X",
  ]

  expect told("VISA PERMIT X", procedures, "; holds: VISA; wants: VISA, X\nadult Ann") == [
    `"VISA" is still needed after it's surrendered`,
    `It's kept by "swap" (hall).`,
    `It has to be shown for "open" (bank).`,
    "The household wants to hold it at the end.",
    "Please ask for another one, or whether a photocopy will do.",
    `Holds up: "X"`,
  ]
}

test "a paper that was issued already names each done procedure once, in the catalog's order" {
  procedures: [Str] = [
    "register at hall for household; posts: CARD",
    "order at shop for each person; gives: CARD",
  ]

  people = "; done: order, register; wants: CARD\nadult Ann\nadult Bo"
  expect told("CARD", procedures, people) == [
    `"CARD" was issued already`,
    `It comes from "register" (hall), which is done.`,
    `It comes from "order" (shop), which is done.`,
    "Please ask whether it's lost, handed in or still in the post.",
    `Holds up: "CARD"`,
  ]

  expect told("CARD", procedures, people, is_german: true) == [
    "„CARD“ wurde schon ausgestellt",
    "Es kommt von „register“ (hall), und das ist schon erledigt.",
    "Es kommt von „order“ (shop), und das ist schon erledigt.",
    "Bitte fragen Sie, ob es verloren, abgegeben oder noch in der Post ist.",
    "Deshalb offen: „CARD“",
  ]
}

test "too few copies are counted" {
  apply = "apply at hall for household; needs: show 3 FORM; gives: X"
  expect told("FORM X", [apply], "; holds: FORM; wants: X\nadult Ann") == [
    `There aren't enough of "FORM"`,
    `"apply" (hall) asks for 3.`,
    "Obtainable: 1.",
    `Holds up: "X"`,
  ]
}

test "a paper that two procedures could do with names what each of them asks for" {
  procedures: [Str] = [
    "short at hall for household; needs: show 2 FORM; gives: X",
    "long at court for household; needs: show 5 FORM; gives: X",
  ]

  expect told("FORM X", procedures, "; holds: FORM; wants: X\nadult Ann") == [
    `There aren't enough of "FORM"`,
    `"short" (hall) asks for 2.`,
    `"long" (court) asks for 5.`,
    "Obtainable: 1.",
    `Holds up: "X"`,
  ]
}

test "too few copies are named even if another copy is held up too" {
  procedures: [Str] = [
    "apply at hall for household; needs: show 5 FORM; gives: X",
    "print at shop for household; needs: show CASH; gives: FORM",
  ]

  lines = told("FORM X CASH", procedures, "; holds: FORM; wants: X\nadult Ann")
  expect lines.has(`There aren't enough of "FORM"`) and lines.has(`"CASH" is missing`)
}

test "a circle says how many copies it takes" {
  procedures: [Str] = [
    "open at bank for household; needs: surrender 2 photo; gives: ACCOUNT",
    "pose at shop for each person; needs: show ACCOUNT; gives: 4 photo",
  ]

  expect told("photo ACCOUNT", procedures, "; wants: ACCOUNT\nadult Ann; holds: photo")[1]
    == `"ACCOUNT" comes from "open" (bank), which needs 2 × "photo". No substitute is recorded.`
}

fn quoted_id(name: Str) -> Text { "\"{name.cut('/').0}\"" }

fn Job.as_told(self) -> Text { "{quoted_id(@name)} ({@office})" }

fn Copies.as_told(self) -> Text {
  if @count == 1 { quoted_id(@name) } else { "{@count} × {quoted_id(@name)}" }
}

test "wherever several copies are asked for in vain, the notes have the catalog's numbers" {
  set_time_limit(120s)
  var counted = 0, circles = 0
  for seed in 0..3000 {
    town = if seed % 2 == 0 { model.town(u64(seed)) } else { model.village(u64(seed)) }
    case = town.case
    narrator = Narrator { known: case.known, family: case.family, is_german: false }
    all = obstacles.explain(planner.plan(case.work))
    at_best = town.at_best()
    for goal in case.work.goals {
      name = case.document(goal)
      if model.has_all(at_best, [name]) { continue }
      notes = all.filter(it => it.goals.has(goal)).map(it => narrator.note(case.work, it))

      asked = town.hopeless()
        .filter(((job, _)) => town.waits_for([name], job))
        .flat_map(((job, need)) => need.map(choice => (job, choice)))
      expected = asked
        .filter(((_, choice)) => asked.any(((_, it)) => it.name == choice.name and it.count > 1))
        .map(
          ((job, choice)) => (
            "There aren't enough of {quoted_id(choice.name)}",
            "{job.as_told()} asks for {choice.count}.",
            "Obtainable: {at_best.get(choice.name) else 0}.",
          )
        )

      var found = Set<(Text, Text, Text)>()
      for note in notes {
        last = note.lines.find_where(line => line.contains("Obtainable")) else continue
        for line in note.lines[..last] { found.add((note.heading, line, note.lines[last])) }
      }

      expect (seed, found) == (seed, Set.of(expected))
      counted += found.size

      for (job, need) in town.circular() {
        if not town.waits_for([name], job) { continue }
        link = "{job.as_told()}, which needs {need.map(it => it.as_told()).join(" or ")}. "
        expect notes.any(note => note.lines.any(line => line.contains(link)))
        if need.any(choice => choice.count > 1) { circles += 1 }
      }
    }
  }

  expect counted > 100 and circles > 100
}

test "each paper behind a goal that's gone was issued already, and is never called missing" {
  set_time_limit(120s)
  var gone = 0
  for seed in 0..2000 {
    town = model.village(u64(seed)).halfway(u64(seed))
    case = town.case
    narrator = Narrator { known: case.known, family: case.family, is_german: false }
    all = obstacles.explain(planner.plan(case.work))
    at_best = town.at_best()
    for goal in case.work.goals {
      name = case.document(goal)
      if model.has_all(at_best, [name]) { continue }
      notes = all.filter(it => it.goals.has(goal)).map(it => narrator.note(case.work, it))
      behind = [name] + town.hopeless()
        .filter(((job, _)) => town.waits_for([name], job))
        .flat_map(((_, need)) => need.map(choice => choice.name))

      var expected = Set<(Text, Text)>(), missing = Set<Text>()
      for paper in behind.filter(it => not model.has_all(at_best, [it])) {
        for job in town.done.filter(job => job.issues(paper)) {
          line = "It comes from {job.as_told()}, which is done."
          expected.add(("{quoted_id(paper)} was issued already", line))
        }

        if not (town.done + town.jobs).any(job => job.issues(paper)) {
          missing.add("{quoted_id(paper)} is missing")
        }
      }

      found = notes.flat_map(
        note => note.lines
          .filter(line => line.ends_with("is done."))
          .map(line => (note.heading, line))
      )

      expect (seed, Set.of(found)) == (seed, expected)
      expect Set.of(notes.map(note => note.heading).filter(it => it.ends_with("missing")))
        == missing
      gone += expected.size
    }
  }

  expect gone > 100
}
