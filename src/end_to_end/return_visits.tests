// The file that `after` prints when a family comes back.
import server/scenarios { CommandResult }
import ../main { after_visits, refusal, run_on, with_tool, write_command }
import ./catalogs { leipzig }

const first_time = """
  # Comes on Tuesdays.
  household Familie Test
    language: de
    holds: landlord-letter, passport
    wants: permit

  adult Amal
    # The photos are new.
    holds: 4 photo

  child Omar
    holds: 2 photo

  """

test "after prints the file as it stands, with its comments" with scenarios {
  with_tool(() => {
    expect run_on(leipzig, first_time, after_visits(2)) == CommandResult {
      stdout: """
        # Comes on Tuesdays.
        household Familie Test
          holds: registration
          done: register
          language: de
          wants: permit

        adult Amal
          holds: passport, 2 photo, interim-permit
          awaits: tax-id, permit-letter
          done: apply-permit
          # The photos are new.

        child Omar
          holds: passport, interim-permit
          awaits: tax-id, permit-letter
          done: apply-permit

        """,
    }
  })
}

test "after counts only the copies that must have come" with scenarios {
  with_tool(() => {
    file = """
      household Familie Test
        language: de
        holds: registration
        done: register

      adult Amal
        wants: permit
        awaits: 3 photo
        holds: photo, passport

      """

    expect run_on(leipzig, file, after_visits(2)) == CommandResult {
      stdout: """
        household Familie Test
          holds: registration
          done: register
          language: de

        adult Amal
          holds: passport, permit-letter, permit
          awaits: 2 photo
          done: apply-permit, collect-permit
          wants: permit

        """,
    }
  })
}

test "after no visit, what's personal moves under each person" with scenarios {
  with_tool(() => {
    file = """
      household Familie Test
        language: de
        done: apply-permit, register
        awaits: permit-letter
        wants: permit

      adult Amal
        holds: interim-permit

      child Omar

      """

    expect run_on(leipzig, file, after_visits(0)) == CommandResult {
      stdout: """
        household Familie Test
          done: register
          language: de
          wants: permit

        adult Amal
          holds: interim-permit
          awaits: permit-letter
          done: apply-permit

        child Omar
          awaits: permit-letter
          done: apply-permit

        """,
    }
  })
}

test "any other number of visits is refused, with how many there are" with scenarios {
  with_tool(() => {
    number = each("4", "-1", "1.5", "99999999999999999999", "two")
    expect run_on(leipzig, first_time, "after catalog.txt family.txt {number}")
      == refusal("the booklet has 3 visits, so N runs from 0 to 3")
    expect run_on(leipzig, first_time, after_visits(3)).exit_code == 0
  })
}

test "after exits with 0 even if a goal is open" with scenarios {
  with_tool(() => {
    file = "household H\n  language: de\n  wants: permit\nadult Amal\n"
    expect run_on(leipzig, file).exit_code == 1
    expect run_on(leipzig, file, after_visits(0)) == CommandResult { stdout: file }
  })
}

test "a household procedure that's done under a person is refused" with scenarios {
  with_tool(() => {
    file = """
      household Familie Test
        language: de
        wants: tax-id

      adult Amal
        holds: passport
        done: register

      """

    command = each(Text(write_command), after_visits(0))
    expect run_on(leipzig, file, command)
      == refusal("family.txt:7: 'register' is a household procedure, so list it under 'household'")
  })
}
