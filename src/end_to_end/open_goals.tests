// What the volunteer is told when a goal is left open.
import server/scenarios { CommandResult }
import ../cases { household_text }
import ../main { run_on, saved_page, with_tool }
import ./catalogs { leipzig }

test "a tax number that's neither held nor awaited was issued already" with scenarios {
  with_tool(() => {
    file = """
      household Familie Test
        language: de
        holds: landlord-letter, registration, passport
        done: register
        wants: tax-id

      adult Amal
        awaits: tax-id

      child Omar

      """

    expect run_on(leipzig, file) == CommandResult {
      exit_code: 1,
      stdout: """
        Familie Test: 1 of 2 goals in 0 visits

        "Steuer-ID" was issued already
          It comes from "Wohnsitz anmelden" (Bürgerbüro), which is done.
          Please ask whether it's lost, handed in or still in the post.
          Concerns: Omar
          Holds up: "Steuer-ID" (Omar)

        """,
    }
  })
}

test "nine adults with eight vouchers are told of the shortage, as seven with six are"
    with scenarios {
  with_tool(() => {
    copies = each(3, 4)
    text = cases.catalog_text("CITY STATE course", [
      "enroll at school for each person; needs: surrender CITY or surrender STATE; gives: course",
    ])

    size = 2 * copies + 1
    people = "; holds: {copies} CITY, {copies} STATE; wants: course{cases.adults(size)}"
    expect run_on(text, household_text(people)) == CommandResult {
      exit_code: 1,
      stdout: """
        Test: {size - 1} of {size} goals in 1 visit
          1. school: enroll

        "STATE" is still needed after it's surrendered
          It's kept by "enroll" (school).
          Please ask for another one, or whether a photocopy will do.
          Holds up: "course" (P{size - 1})

        """,
    }
  })
}

const voucher_circle: [Str] = [
  "grant at jobcenter for household; needs: show ACCOUNT; gives: VOUCHER",
  "open at bank for household; needs: show LEASE; gives: ACCOUNT",
  "rent at landlord for household; needs: show ACCOUNT; gives: LEASE",
]

fn shortage_note(paper: Str) -> Text {
  """

    "{paper}" is still needed after it's surrendered
      It's kept by "enrol" (school).
      Please ask for another one, or whether a photocopy will do.
      Holds up: "course" (Karim)

    """
}

const voucher_circle_note = """

  Circular requirements
    "ACCOUNT" comes from "open" (bank), which needs "LEASE". No substitute is recorded.
    "LEASE" comes from "rent" (landlord), which needs "ACCOUNT". No substitute is recorded.
    Please ask these offices whether one of them will accept a substitute.
    Holds up: "course" (Karim)

  """

test "a circle that only touches another goal doesn't hold up the course" with scenarios {
  with_tool(() => {
    enrol = "enrol at school for each person; needs: surrender VOUCHER; gives: course"
    others: [Str] = [
      "renew at embassy for each person; needs: surrender passport; gives: passport",
      "identify at hall for each person; gives: card",
      "insure at insurer for each person; needs: show passport or show card; gives: insurance",
    ]

    papers = "VOUCHER course ACCOUNT LEASE passport card insurance"
    text = cases.catalog_text(papers, [enrol] + voucher_circle + others)
    expect run_on(
      text,
      household_text("; holds: VOUCHER; wants: insurance, course\nadult Amal\nadult Karim"),
    )
      == CommandResult {
        exit_code: 1,
        stdout: "Test: 3 of 4 goals in 3 visits\n  1. school: enrol\n  2. hall: identify\n  3. insurer: insure\n"
          + shortage_note("VOUCHER")
          + voucher_circle_note,
      }

    page = saved_page()
    expect page.contains("„LEASE“ gibt es über „rent“") and not page.contains("embassy")
  })
}

test "a circle that cuts off a voucher is spelled out, though the form is short too"
    with scenarios {
  with_tool(() => {
    enrol =
      "enrol at school for each person; needs: surrender VOUCHER, surrender FORM; gives: course"
    text = cases.catalog_text("VOUCHER FORM course ACCOUNT LEASE", [enrol] + voucher_circle)
    expect run_on(
      text,
      household_text("; holds: VOUCHER, FORM; wants: course\nadult Amal\nadult Karim"),
    )
      == CommandResult {
        exit_code: 1,
        stdout: "Test: 1 of 2 goals in 1 visit\n  1. school: enrol\n"
          + shortage_note("VOUCHER")
          + shortage_note("FORM")
          + voucher_circle_note,
      }
  })
}

test "a substitute for a scarce voucher was issued already" with scenarios {
  with_tool(() => {
    text = cases.catalog_text("VOUCHER WAIVER course RECEIPT", [
      "enrol at school for each person; needs: surrender VOUCHER or show WAIVER; gives: course",
      "waive at hall for household; gives: WAIVER, RECEIPT",
    ])

    file = household_text("; done: waive; holds: VOUCHER; wants: course\nadult Amal\nadult Karim")
    gone = """

      "WAIVER" was issued already
        It comes from "waive" (hall), which is done.
        Please ask whether it's lost, handed in or still in the post.
        Holds up: "course" (Karim)

      """

    expect run_on(text, file) == CommandResult {
      exit_code: 1,
      stdout: "Test: 1 of 2 goals in 1 visit\n  1. school: enrol\n"
        + shortage_note("VOUCHER")
        + gone,
    }
  })
}

test "a circle that takes several copies also gets the note on too few" with scenarios {
  with_tool(() => {
    text = cases.catalog_text("photo ACCOUNT", [
      "open at bank for household; needs: surrender 2 photo; gives: ACCOUNT",
      "pose at studio for each person; needs: show ACCOUNT; gives: 4 photo",
    ])

    expect run_on(text, household_text("; holds: photo; wants: ACCOUNT\nadult Amal"))
      == CommandResult {
        exit_code: 1,
        stdout: """
          Test: 0 of 1 goal in 0 visits

          Circular requirements
            "ACCOUNT" comes from "open" (bank), which needs 2 × "photo". No substitute is recorded.
            "photo" comes from "pose" (studio), which needs "ACCOUNT". No substitute is recorded.
            Please ask these offices whether one of them will accept a substitute.
            Concerns: Amal
            Holds up: "ACCOUNT"

          There aren't enough of "photo"
            "open" (bank) asks for 2.
            Obtainable: 1.
            Concerns: Amal
            Holds up: "ACCOUNT"

          """,
      }
  })
}
