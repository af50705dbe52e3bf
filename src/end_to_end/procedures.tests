// Whom a procedure is open to, and whose papers it takes.
import server/scenarios { CommandResult }
import ../cases { household_text }
import ../main { refusal, run_on, with_tool }

fn not_issued(goal: Str) -> Text {
  "\n\"{goal}\" is missing\n  No recorded procedure issues it in this case.\n  Holds up: \"{goal}\"\n"
}

const sample_files = embed "../../example/catalog/"

test "the sample has no benefit without a child, and no bank or flat without an adult"
    with scenarios {
  with_tool(() => {
    (member, goal, name) = each(
      ("adult", "child-benefit", "Kindergeldbescheid"),
      ("child", "child-benefit", "Kindergeldbescheid"),
      ("child", "account", "Kontobestätigung"),
      ("child", "landlord-confirmation", "Wohnungsgeberbestätigung"),
    )

    sample = sample_files.map(((_, bytes)) => bytes.utf8_lossy()).join("\n")
    people = "; holds: shelter-confirmation, passport; wants: {goal}\n{member} Ann"
    expect run_on(sample, household_text(people))
      == CommandResult { exit_code: 1, stdout: "Test: 0 of 1 goal in 0 visits\n{not_issued(name)}" }
  })
}

test "a procedure is offered once the household has each kind of member it names" with scenarios {
  with_tool(() => {
    text = cases.catalog_text("pass birth ACCOUNT BENEFIT", [
      "open at bank for household; only with: an adult; needs from each adult: show pass; gives: ACCOUNT",
      "apply at fund for household; only with: an adult, a child; needs: show ACCOUNT; needs from each child: show birth; posts: BENEFIT",
    ])

    wants = "; wants: ACCOUNT, BENEFIT"
    adult = "\nadult Ann; holds: pass"
    child = "\nchild Bo; holds: birth"
    expect run_on(text, household_text(wants + adult)) == CommandResult {
      exit_code: 1,
      stdout: "Test: 1 of 2 goals in 1 visit\n  1. bank: open\n" + not_issued("BENEFIT"),
    }

    expect run_on(text, household_text(wants + child)) == CommandResult {
      exit_code: 1,
      stdout: "Test: 0 of 2 goals in 0 visits\n" + not_issued("ACCOUNT") + not_issued("BENEFIT"),
    }

    expect run_on(text, household_text(wants + adult + child)) == CommandResult {
      stdout: "Test: 2 of 2 goals in 2 visits\n  1. bank: open\n  2. fund: apply\n",
    }

    expect run_on(text.replace("a child", "a guardian"), household_text(wants + adult))
      == refusal("catalog.txt:24: expected 'an adult' or 'a child', not 'a guardian'")
  })
}

test "one letter registers two adults, unless the line names a group" with scenarios {
  with_tool(() => {
    text = cases.catalog_text("LETTER card X", [
      "register at hall for household; needs: surrender LETTER or show card; gives: X",
    ])

    people = "; holds: LETTER; wants: X\nadult Ann\nadult Bo"
    expect run_on(text, household_text(people))
      == CommandResult { stdout: "Test: 1 of 1 goal in 1 visit\n  1. hall: register\n" }
    expect run_on(text.replace("needs", "needs from each person"), household_text(people))
      == CommandResult {
        exit_code: 1,
        stdout: """
          Test: 0 of 1 goal in 0 visits

          "LETTER" is still needed after it's surrendered
            It's kept by "register" (hall).
            Please ask for another one, or whether a photocopy will do.
            Holds up: "X"

          """,
      }
  })
}
