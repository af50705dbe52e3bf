// When the family waits for the post, and how that wait is spared or put off.
import server/scenarios { CommandResult }
import ../cases { household_text }
import ../main { after_visits, run_on, standing, with_tool }
import ./catalogs { leipzig }

test "the job center doesn't wait for the letter about the permit" with scenarios {
  with_tool(() => {
    file = """
      household Familie Test
        language: de
        holds: registration
        done: register
        wants: permit, benefit-notice

      adult Amal
        holds: passport, 2 photo, interim-permit
        awaits: permit-letter
        done: apply-permit

      """

    expect run_on(leipzig, file) == CommandResult {
      stdout: """
        Familie Test: 2 of 2 goals in 2 visits
          1. Jobcenter: Grundsicherung beantragen
          2. Ausländerbehörde: Aufenthaltstitel abholen

        """,
    }
  })
}

test "one member's collection is put off until the other's" with scenarios {
  with_tool(() => {
    file = """
      household Familie Test
        language: de
        holds: registration, passport
        done: register
        wants: permit

      adult Amal
        holds: interim-permit
        awaits: permit-letter
        done: apply-permit

      child Omar
        holds: 2 photo

      """

    expect run_on(leipzig, file) == CommandResult {
      stdout: """
        Familie Test: 2 of 2 goals in 2 visits
          1. Ausländerbehörde: Aufenthaltstitel beantragen
          2. Ausländerbehörde: Aufenthaltstitel abholen

        """,
    }
  })
}

test "a letter that the visit waits for anyway is handed in before the passport" with scenarios {
  with_tool(() => {
    text = cases.catalog_text("REGISTRATION letter ACCOUNT passport CARD", [
      "register at hall for household; gives: REGISTRATION; posts: letter",
      "open at bank for household; needs: show REGISTRATION, show letter; gives: ACCOUNT",
      "order-card at bank for household; needs: show ACCOUNT, surrender letter or surrender passport; gives: CARD",
    ])

    expect standing(
      run_on(text, household_text("; holds: passport; wants: CARD\nadult Amal"), after_visits(2))
    )
      == [
        "holds: REGISTRATION, ACCOUNT, CARD",
        "done: register, open, order-card",
        "adult Amal",
        "holds: passport",
      ]
  })
}

test "a photo in the folder is handed in before a letter that's been sent for" with scenarios {
  with_tool(() => {
    text = cases.catalog_text("REGISTRATION letter photo ACCOUNT", [
      "register at hall for household; gives: REGISTRATION; posts: letter",
      "open at bank for household; needs: show REGISTRATION, surrender letter or surrender photo; gives: ACCOUNT",
    ])

    expect standing(
      run_on(text, household_text("; holds: 4 photo; wants: ACCOUNT\nadult Amal"), after_visits(2))
    )
      == [
        "holds: REGISTRATION, ACCOUNT",
        "done: register, open",
        "adult Amal",
        "holds: 3 photo",
        "awaits: letter",
      ]
  })
}

test "a card that's held, or has been waited for, spares the wait for a tax number" with scenarios {
  with_tool(() => {
    text = cases.catalog_text("REGISTRATION tax-id card NOTICE ACCOUNT", [
      "register at hall for household; gives: REGISTRATION; posts: tax-id, card",
      "ask at jobcenter for household; needs: show card; gives: NOTICE",
      "open at bank for household; needs: show NOTICE, show tax-id or show card; gives: ACCOUNT",
    ])

    expect standing(
      run_on(
        text,
        household_text("; wants: ACCOUNT\nadult Amal; holds: card\nadult Karim"),
        after_visits(3),
      )
    )
      == [
        "holds: REGISTRATION, NOTICE, ACCOUNT",
        "done: register, ask, open",
        "adult Amal",
        "holds: card",
        "awaits: tax-id, card",
        "adult Karim",
        "holds: card",
        "awaits: tax-id",
      ]
  })
}

test "everyone shows the household's card, and its tax number stays in the post" with scenarios {
  with_tool(() => {
    text = cases.catalog_text("REGISTRATION TAX-ID CARD account", [
      "register at hall for household; gives: REGISTRATION; posts: TAX-ID",
      "open at bank for each person; needs: show REGISTRATION, show TAX-ID or show CARD; gives: account",
    ])

    file = household_text("; holds: CARD; wants: account\nadult Amal\nadult Karim")
    expect standing(run_on(text, file, after_visits(2))) == [
      "holds: REGISTRATION, CARD",
      "awaits: TAX-ID",
      "done: register",
      "adult Amal",
      "holds: account",
      "done: open",
      "adult Karim",
      "holds: account",
      "done: open",
    ]
  })
}

test "the bank doesn't wait for a letter just because the insurer will need it" with scenarios {
  with_tool(() => {
    text = cases.catalog_text("REGISTRATION LETTER CARD ACCOUNT POLICY", [
      "register at hall for household; gives: REGISTRATION; posts: LETTER",
      "open at bank for household; needs: show REGISTRATION, show LETTER or show CARD; gives: ACCOUNT",
      "insure at insurer for household; needs: show ACCOUNT, show LETTER; gives: POLICY",
    ])

    file = household_text("; holds: CARD; wants: POLICY\nadult Amal")
    expect standing(run_on(text, file, after_visits(2))) == [
      "holds: REGISTRATION, CARD, ACCOUNT",
      "awaits: LETTER",
      "done: register, open",
      "adult Amal",
    ]
  })
}
