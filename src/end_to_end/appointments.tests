// What an `appointment` line does to the booklet, the warnings and the updated file.
import server/scenarios { CommandResult, read_file }
import ../cases { household_text }
import ../main { after_visits, refusal, run_on, saved_page, standing, with_tool }
import ../reader
import ./catalogs { leipzig }

fn with_appointment(office: Str, wants: Str = "account, birth-translation, insurance") -> Text {
  """
    household Familie Test
      holds: registration
      language: de
      appointment: {office}
      wants: {wants}

    adult Amal
      holds: passport, 3 photo, birth-certificate

    """
}

test "the booklet begins at the office where there's an appointment" with scenarios {
  with_tool(() => {
    expect run_on(leipzig, with_appointment("insurer")) == CommandResult {
      stdout: """
        Familie Test: 3 of 3 goals in 3 visits
          1. Krankenkasse: Krankenversicherung beantragen
          2. Bank: Konto eröffnen
          3. Übersetzungsbüro: Geburtsurkunde übersetzen lassen

        """,
    }
  })
}

test "a later visit to that office keeps its place, and waits for visit 1's letter" with scenarios {
  with_tool(() => {
    expect run_on(leipzig, with_appointment("immigration", "account, insurance, permit"))
      == CommandResult {
        stdout: """
          Familie Test: 3 of 3 goals in 4 visits
            1. Ausländerbehörde: Aufenthaltstitel beantragen
            2. Bank: Konto eröffnen
            3. Krankenkasse: Krankenversicherung beantragen
            4. Ausländerbehörde: Aufenthaltstitel abholen

          """,
      }

    sheets = reader.pieces(saved_page())
    expect sheets[0].join(" ").contains("Ausländerbehörde Bank Krankenkasse Ausländerbehörde")
    expect sheets[1][..2] == ["Besuch 1", "Ausländerbehörde"]
    expect sheets[4].has("Beantragt bei Besuch 1")
  })
}

test "an appointment goes first even if its visit has to wait for a letter" with scenarios {
  with_tool(() => {
    file = with_appointment("immigration", "account, permit").replace(
      "3 photo, birth-certificate",
      "interim-permit\n  awaits: permit-letter\n  done: apply-permit",
    )
    expect run_on(leipzig, file) == CommandResult {
      stdout: """
        Familie Test: 2 of 2 goals in 2 visits
          1. Ausländerbehörde: Aufenthaltstitel abholen
          2. Bank: Konto eröffnen

        """,
    }

    sheets = reader.pieces(saved_page())
    expect sheets[1].has("Schon früher beantragt")
  })
}

test "an appointment without a visit gets a warning, and changes nothing else" with scenarios {
  with_tool(() => {
    warning = "roadmaps: no visit to 'immigration' is planned\n"
    file = with_appointment("immigration")
    expect run_on(leipzig, file) == CommandResult {
      stdout: """
        Familie Test: 3 of 3 goals in 3 visits
          1. Bank: Konto eröffnen
          2. Übersetzungsbüro: Geburtsurkunde übersetzen lassen
          3. Krankenkasse: Krankenversicherung beantragen

        """,
      stderr: warning,
    }

    no_passport = file.replace("passport, ", "")
    usual = run_on(leipzig, no_passport.replace("appointment", "#"))
    expect usual.exit_code == 1
    expect run_on(leipzig, no_passport) == CommandResult { ..usual, stderr: warning }
  })
}

// With no account, there's no insurance.
fn account_first() -> Text {
  leipzig.replace("needs: show registration, surrender photo", "needs: show account")
}

test "a visit that can't be first gets a warning, and the booklet stays as it is" with scenarios {
  with_tool(() => {
    people = "; holds: registration; wants: insurance\nadult Amal; holds: passport"
    usual = run_on(account_first(), household_text(people))
    page = read_file("booklet.html")
    expect run_on(account_first(), household_text("; appointment: insurer{people}"))
      == CommandResult {
        stdout: usual.stdout,
        stderr: "roadmaps: 'insurer' stays visit 2, since a paper would be missing if it came first\n",
      }

    expect read_file("booklet.html") == page
  })
}

test "one step keeps its whole visit from being first" with scenarios {
  with_tool(() => {
    text = cases.catalog_text("REGISTRATION ACCOUNT ADVICE", [
      "register at hall for household; gives: REGISTRATION",
      "open at bank for household; needs: show REGISTRATION; gives: ACCOUNT",
      "advise at bank for household; gives: ADVICE",
    ])

    file = household_text("; appointment: bank; wants: ACCOUNT, ADVICE\nadult Amal")
    expect run_on(text, file) == CommandResult {
      stdout: "Test: 2 of 2 goals in 2 visits\n  1. hall: register\n  2. bank: open, advise\n",
      stderr: "roadmaps: 'bank' stays visit 2, since a paper would be missing if it came first\n",
    }
  })
}

test "an appointment may cost the passport, with no warning" with scenarios {
  with_tool(() => {
    text = cases.catalog_text("copy passport permit", [
      "certify at embassy for each person; gives: copy",
      "apply at hall for each person; needs: show copy or surrender passport; gives: permit",
    ])

    file = household_text("; appointment: hall; holds: passport; wants: copy, permit\nadult Amal")
    expect run_on(text, file).stderr == ""
    expect standing(run_on(text, file, after_visits(1)))
      == ["adult Amal", "holds: permit", "done: apply"]
  })
}

test "for a crowd that shares out vouchers at one counter, the search may give up" with scenarios {
  with_tool(() => {
    (copies, reason) = each(
      (6, "a paper would be missing if it came first"),
      (8, "the search for a way to put it first was given up"),
    )

    text = cases.catalog_text("CITY STATE X", [
      "fetch at hall for household; gives: STATE",
      "enroll at school for household; needs from each person: surrender CITY or surrender STATE; gives: X",
    ])

    people = "; appointment: school; holds: {copies} CITY, {copies} STATE; wants: X{cases.adults(2 * copies + 1)}"
    expect run_on(text, household_text(people)) == CommandResult {
      stdout: "Test: 1 of 1 goal in 2 visits\n  1. hall: fetch\n  2. school: enroll\n",
      stderr: "roadmaps: 'school' stays visit 2, since {reason}\n",
    }
  })
}

test "however many we are, the appointment takes the copies and not the awaited letters"
    with scenarios {
  with_tool(() => {
    size = each(4, 5, 6, 14)
    text = cases.catalog_text("copy letter registration photo insurance account", [
      "register at hall for each person; needs: surrender copy or surrender letter; gives: registration",
      "insure at insurer for each person; needs: surrender photo; gives: insurance",
      "open at bank for each person; needs: surrender letter or surrender photo or surrender copy; gives: account",
    ])

    adults = cases.adults(size)
    people = "; appointment: bank; holds: photo, copy; awaits: letter"
      + "; wants: registration, insurance, account{adults}"
    expect standing(run_on(text, household_text(people), after_visits(1)))
      == adults.trim()
        .lines()
        .flat_map(adult => [Text(adult), "holds: photo, account", "awaits: letter", "done: open"])
    expect run_on(text, household_text(people)).stderr == ""
  })
}

test "if the search for a way to spare the appointment's wait is given up, write says so"
    with scenarios {
  with_tool(() => {
    warning =
      "roadmaps: 'bank' waits for the post, since the search for other substitutes was given up\n"
    (size, stderr) = each((12, ""), (13, warning))
    needs = "for household; needs from each person:"
    text = cases.catalog_text("COPY LETTER PHOTO X Y Z", [
      "register at hall {needs} surrender COPY or surrender LETTER; gives: X",
      "insure at insurer {needs} surrender PHOTO; gives: Y",
      "open at bank {needs} surrender LETTER or surrender PHOTO or surrender COPY; gives: Z",
    ])

    people = "; appointment: bank; holds: {size} PHOTO, {size} COPY; awaits: {size} LETTER; wants: X, Y, Z{cases.adults(size)}"
    expect run_on(text, household_text(people)) == CommandResult {
      stdout: "Test: 3 of 3 goals in 3 visits\n  1. bank: open\n  2. hall: register\n  3. insurer: insure\n",
      stderr,
    }

    sheets = reader.pieces(saved_page())
    expect sheets[1].has("Schon früher beantragt") == (stderr == warning)
  })
}

test "an unknown office and a second appointment are refused" with scenarios {
  with_tool(() => {
    expect run_on(leipzig, with_appointment("embassy"))
      == refusal("family.txt:4: the catalog has no office 'embassy'")
    expect run_on(leipzig, with_appointment("bank\n  appointment: insurer"))
      == refusal("family.txt:5: 'appointment' is given twice")
    expect read_file("booklet.html") is none
  })
}

test "after counts in the new order, and drops the appointment with its visit" with scenarios {
  with_tool(() => {
    file = with_appointment("insurer")
    expect run_on(leipzig, file, after_visits(0)) == CommandResult { stdout: file }
    expect run_on(leipzig, file, after_visits(1)) == CommandResult {
      stdout: """
        household Familie Test
          holds: registration
          language: de
          wants: account, birth-translation, insurance

        adult Amal
          holds: passport, 2 photo, birth-certificate, insurance
          done: insure

        """,
    }
  })
}

test "after keeps the appointment as written until a visit to its office is made" with scenarios {
  with_tool(() => {
    (office, made, is_kept) =
      each(("insurer", 1, true), ("insurer", 2, false), ("translator", 2, true))
    line = "\tappointment :  {office} \r\n"
    people = "{line}; holds: registration; wants: insurance\nadult Amal; holds: passport"
    expect run_on(account_first(), household_text(people)).exit_code == 0

    result = run_on(account_first(), household_text(people), after_visits(made))
    expect result.exit_code == 0 and result.stderr == ""
    expect result.stdout.contains(line) == is_kept
    expect result.stdout.contains("appointment") == is_kept
  })
}
