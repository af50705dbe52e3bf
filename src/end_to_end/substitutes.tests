// Which of the accepted papers is shown or handed in.
import server/scenarios { CommandResult, read_file }
import ../cases { household_text }
import ../main { after_visits, run_on, standing, with_tool }

test "the duplicate is fetched first, and the passport stays at home" with scenarios {
  with_tool(() => {
    text = cases.catalog_text("passport duplicate permit", [
      "apply at hall for each person; needs: surrender passport or show duplicate; gives: permit",
      "fetch at consulate for each person; gives: duplicate",
    ])

    expect run_on(text, household_text("\nadult Ann; holds: passport; wants: permit, duplicate"))
      == CommandResult {
        stdout: "Test: 2 of 2 goals in 2 visits\n  1. consulate: fetch\n  2. hall: apply\n",
      }

    expect read_file("booklet.html")?.contains("passport") == false

    // Nobody is sent for a duplicate just to keep a paper that isn't a goal.
    expect run_on(text, household_text("\nadult Ann; holds: passport; wants: permit"))
      == CommandResult { stdout: "Test: 1 of 1 goal in 1 visit\n  1. hall: apply\n" }
  })
}

test "the hall takes the copy if the bank can do without it, and else the passport" with scenarios {
  with_tool(() => {
    text = cases.catalog_text("copy passport permit card account", [
      "apply at hall for each person; needs: surrender copy or surrender passport; gives: permit",
      "open at bank for each person; needs: show card or surrender copy; gives: account",
    ])

    people = "; holds: copy, passport; wants: permit, account\nadult Amal; holds: card\nadult Karim"
    expect standing(run_on(text, household_text(people), after_visits(2))) == [
      "adult Amal",
      "holds: passport, permit, card, account",
      "done: apply, open",
      "adult Karim",
      "holds: permit, account",
      "done: apply, open",
    ]
  })
}

test "a copy is handed in once it's been shown, whatever other procedures would take"
    with scenarios {
  with_tool(() => {
    text = cases.catalog_text("copy passport permit account certificate", [
      "apply at hall for each person; needs: surrender copy or surrender passport, show account; gives: permit",
      "open at bank for each person; needs: show copy; gives: account",
      "exchange at embassy for each person; needs: surrender copy; gives: certificate",
    ])

    expect standing(
      run_on(
        text,
        household_text("; holds: copy, passport; wants: permit\nadult Amal"),
        after_visits(2),
      )
    ) == ["adult Amal", "holds: passport, permit, account", "done: apply, open"]
  })
}
