// These tests run the real main on a simulated machine.
import server/scenarios { CommandResult, check_all_or_nothing, read_file, run_command, write_file }
import ./cases { household_text }
import ./phrases
import ./reader

const town = """
  office hall
    name: Rathaus
    name en: Town hall
    address: Markt 1
  paper pass
    for: each person
    name: Reisepass
    name en: Passport
  paper card
    for: each person
    name: Ausweis
  procedure apply
    office: hall
    for: each person
    name: Ausweis beantragen
    name en: Apply for a card
    needs: show pass
    gives: card
  """

const family = """
  household Familie Roth
    language: en
    wants: card
  adult Ann
    holds: pass
  child Bo
    holds: pass
  """

fn english() -> Text {
  "language en\n name: English\n"
    + phrases.Phrase.all.map(it => " phrase {it.name}: {it.name}\n").join("")
}

fn with_tool(scene: fn()) {
  files: List<(Text, Text)> = [
    ("catalog/town.txt", town),
    ("catalog/en.txt", english()),
    ("catalog/todo.md", "?"),
    ("empty/todo.md", "?"),
    ("family.txt", family),
  ]
  scenarios.run(
    main,
    autostart: false,
    files: files.map(((name, text)) => (name[..], text[..])),
    scene,
  )
}

fn refusal(message: Str) -> CommandResult {
  CommandResult { exit_code: 2, stderr: "roadmaps: {message}\n" }
}

test "check reads a folder's .txt files, and lists what isn't translated" with scenarios {
  with_tool(() => {
    expect run_command("check catalog") == CommandResult {
      stdout: "The catalog has 1 procedure, 2 papers, 1 office.\n"
        + "no 'en' translation for the name of paper card: Ausweis\n",
    }
  })
}

test "a catalog that can't be used is refused" with scenarios {
  with_tool(() => {
    expect run_command("check nowhere") == refusal("nowhere: no such file or folder")
    expect run_command("check empty") == refusal("empty has no .txt files")
    expect run_command("check catalog/town.txt")
      == refusal("catalog/town.txt:3: there's no language 'en'")

    write_file("catalog/zoo.txt", "paper pass")
    expect run_command("check catalog")
      == refusal("catalog/zoo.txt:1: paper pass is already recorded at catalog/town.txt:5")
  })
}

const write_booklet = "write catalog family.txt --out booklet.html"

test "write saves the booklet, sums it up, and warns of what's only in German" with scenarios {
  with_tool(() => {
    expect run_command(write_booklet) == CommandResult {
      stdout: "Familie Roth: 2 of 2 goals in 1 visit\n  1. Rathaus: Ausweis beantragen\n",
      stderr: "roadmaps: no 'en' translation for the name of paper card: Ausweis\n",
    }

    page = saved_page()
    expect page.contains("<span>Reisepass</span><span lang='en' dir='ltr'>Passport</span>")
  })
}

test "with a goal left open, the booklet covers the rest and the exit code is 1" with scenarios {
  with_tool(() => {
    write_file("family.txt", family.replace("en\n", "de\n").replace("Bo\n  holds: pass", "Bo"))
    expect run_command(write_booklet) == CommandResult {
      exit_code: 1,
      stdout: """
        Familie Roth: 1 of 2 goals in 1 visit
          1. Rathaus: Ausweis beantragen

        "Reisepass" is missing
          No recorded procedure issues it in this case.
          Concerns: Bo
          Holds up: "Ausweis" (Bo)

        """,
    }

    page = saved_page()
    expect page.contains("Besuch 1") and page.contains("Für die Beratung")
  })
}

test "nothing is written after a mistake, or over an input" with scenarios {
  with_tool(() => {
    input = each("family.txt", "catalog/town.txt")
    before = read_file(input)
    expect run_command("write catalog family.txt --out {input}")
      == refusal("--out can't be the household's file or part of the catalog")
    expect read_file(input) == before

    write_file("family.txt", family.replace("card", "cart"))
    expect run_command(write_booklet) == refusal("family.txt:3: the catalog has no paper 'cart'")
    expect read_file("booklet.html") is none
  })
}

test "a booklet that can't be saved is reported with exit code 3" with scenarios {
  with_tool(() => {
    expect run_command("write catalog family.txt --out nowhere/b.html") == CommandResult {
      exit_code: 3,
      stderr: "roadmaps: the booklet wasn't saved: nowhere/b.html: no such file or folder\n",
    }
  })
}

test "whatever fails, the booklet is the old one or the new one" with scenarios {
  with_tool(() => {
    write_file("booklet.html", "last week's")
    check_all_or_nothing(write_booklet)
  })
}

const write_command = "write catalog.txt family.txt --out booklet.html"

fn after_visits(made: Int) -> Text { "after catalog.txt family.txt {made}" }

// Writes the catalog and the household's file, and runs a command, which mustn't change that file.
fn run_on(catalog_text: Str, file: Str, command: Str = write_command) -> CommandResult {
  write_file("catalog.txt", catalog_text)
  write_file("family.txt", file)
  result = run_command(command)
  expect read_file("family.txt") == file
  result
}

fn saved_page() -> Text {
  read_file("booklet.html") else panic("the booklet was saved")
}

fn not_issued(goal: Str) -> Text {
  "\n\"{goal}\" is missing\n  No recorded procedure issues it in this case.\n  Holds up: \"{goal}\"\n"
}

const sample_files = embed "../example/catalog/"

test "the sample has no benefit without a child, and no bank or flat without an adult"
    with scenarios {
  with_tool(() => {
    (member, goal, name) = each(
      ("adult", "child-benefit", "Kindergeldbescheid"),
      ("child", "child-benefit", "Kindergeldbescheid"),
      ("child", "account", "Kontobestätigung"),
      ("child", "landlord-confirmation", "Wohnungsgeberbestätigung"),
    )

    sample = sample_files.map(((_, bytes)) => bytes.utf8_lossy()).join("\n")
    people = "; holds: shelter-confirmation, passport; wants: {goal}\n{member} Ann"
    expect run_on(sample, household_text(people))
      == CommandResult { exit_code: 1, stdout: "Test: 0 of 1 goal in 0 visits\n{not_issued(name)}" }
  })
}

test "a procedure is offered once the household has each kind of member it names" with scenarios {
  with_tool(() => {
    text = cases.catalog_text("pass birth ACCOUNT BENEFIT", [
      "open at bank for household; only with: an adult; needs from each adult: show pass; gives: ACCOUNT",
      "apply at fund for household; only with: an adult, a child; needs: show ACCOUNT; needs from each child: show birth; posts: BENEFIT",
    ])

    wants = "; wants: ACCOUNT, BENEFIT"
    adult = "\nadult Ann; holds: pass"
    child = "\nchild Bo; holds: birth"
    expect run_on(text, household_text(wants + adult)) == CommandResult {
      exit_code: 1,
      stdout: "Test: 1 of 2 goals in 1 visit\n  1. bank: open\n" + not_issued("BENEFIT"),
    }

    expect run_on(text, household_text(wants + child)) == CommandResult {
      exit_code: 1,
      stdout: "Test: 0 of 2 goals in 0 visits\n" + not_issued("ACCOUNT") + not_issued("BENEFIT"),
    }

    expect run_on(text, household_text(wants + adult + child)) == CommandResult {
      stdout: "Test: 2 of 2 goals in 2 visits\n  1. bank: open\n  2. fund: apply\n",
    }

    expect run_on(text.replace("a child", "a guardian"), household_text(wants + adult))
      == refusal("catalog.txt:24: expected 'an adult' or 'a child', not 'a guardian'")
  })
}

test "one letter registers two adults, unless the line names a group" with scenarios {
  with_tool(() => {
    text = cases.catalog_text("LETTER card X", [
      "register at hall for household; needs: surrender LETTER or show card; gives: X",
    ])

    people = "; holds: LETTER; wants: X\nadult Ann\nadult Bo"
    expect run_on(text, household_text(people))
      == CommandResult { stdout: "Test: 1 of 1 goal in 1 visit\n  1. hall: register\n" }
    expect run_on(text.replace("needs", "needs from each person"), household_text(people))
      == CommandResult {
        exit_code: 1,
        stdout: """
          Test: 0 of 1 goal in 0 visits

          "LETTER" is still needed after it's surrendered
            It's kept by "register" (hall).
            Please ask for another one, or whether a photocopy will do.
            Holds up: "X"

          """,
      }
  })
}

test "the duplicate is fetched first, and the passport stays at home" with scenarios {
  with_tool(() => {
    text = cases.catalog_text("passport duplicate permit", [
      "apply at hall for each person; needs: surrender passport or show duplicate; gives: permit",
      "fetch at consulate for each person; gives: duplicate",
    ])

    expect run_on(text, household_text("\nadult Ann; holds: passport; wants: permit, duplicate"))
      == CommandResult {
        stdout: "Test: 2 of 2 goals in 2 visits\n  1. consulate: fetch\n  2. hall: apply\n",
      }

    expect read_file("booklet.html")?.contains("passport") == false

    // Nobody is sent for a duplicate just to keep a paper that isn't a goal.
    expect run_on(text, household_text("\nadult Ann; holds: passport; wants: permit"))
      == CommandResult { stdout: "Test: 1 of 1 goal in 1 visit\n  1. hall: apply\n" }
  })
}

test "nine adults with eight vouchers are told of the shortage, as seven with six are"
    with scenarios {
  with_tool(() => {
    copies = each(3, 4)
    text = cases.catalog_text("CITY STATE course", [
      "enroll at school for each person; needs: surrender CITY or surrender STATE; gives: course",
    ])

    size = 2 * copies + 1
    people = "; holds: {copies} CITY, {copies} STATE; wants: course{cases.adults(size)}"
    expect run_on(text, household_text(people)) == CommandResult {
      exit_code: 1,
      stdout: """
        Test: {size - 1} of {size} goals in 1 visit
          1. school: enroll

        "STATE" is still needed after it's surrendered
          It's kept by "enroll" (school).
          Please ask for another one, or whether a photocopy will do.
          Holds up: "course" (P{size - 1})

        """,
    }
  })
}

const leipzig = """
  office town-hall
    name: Bürgerbüro
    address: Musterstraße 1
  office bank
    name: Bank
    address: Musterstraße 1
  office translator
    name: Übersetzungsbüro
    address: Musterstraße 1
  office insurer
    name: Krankenkasse
    address: Musterstraße 1
  office immigration
    name: Ausländerbehörde
    address: Musterstraße 1
  office jobcenter
    name: Jobcenter
    address: Musterstraße 1
  paper passport
    for: each person
    name: Reisepass
  paper photo
    for: each person
    name: Passfoto
  paper birth-certificate
    for: each person
    name: Geburtsurkunde
  paper landlord-letter
    for: household
    name: Wohnungsgeberbestätigung
  paper registration
    for: household
    name: Meldebestätigung
  paper tax-id
    for: each person
    name: Steuer-ID
  paper account
    for: household
    name: Kontobestätigung
  paper birth-translation
    for: each person
    name: Übersetzung der Geburtsurkunde
  paper insurance
    for: each person
    name: Versicherungsnachweis
  paper interim-permit
    for: each person
    name: Fiktionsbescheinigung
  paper permit-letter
    for: each person
    name: Abholbrief
  paper permit
    for: each person
    name: Aufenthaltstitel
  paper benefit-notice
    for: household
    name: Leistungsbescheid
  procedure register
    office: town-hall
    for: household
    name: Wohnsitz anmelden
    needs: show passport, surrender landlord-letter
    gives: registration
    posts: tax-id
  procedure open-account
    office: bank
    for: household
    name: Konto eröffnen
    needs: show passport, show registration
    gives: account
  procedure translate-birth
    office: translator
    for: each person
    name: Geburtsurkunde übersetzen lassen
    needs: show birth-certificate
    gives: birth-translation
  procedure insure
    office: insurer
    for: each person
    name: Krankenversicherung beantragen
    needs: show registration, surrender photo
    gives: insurance
  procedure apply-permit
    office: immigration
    for: each person
    name: Aufenthaltstitel beantragen
    needs: show passport, show registration, surrender 2 photo
    gives: interim-permit
    posts: permit-letter
  procedure collect-permit
    office: immigration
    for: each person
    name: Aufenthaltstitel abholen
    needs: show permit-letter, surrender interim-permit
    gives: permit
  procedure apply-benefits
    office: jobcenter
    for: household
    name: Grundsicherung beantragen
    needs: show permit or show interim-permit
    needs: show registration
    posts: benefit-notice
  """

const first_time = """
  # Comes on Tuesdays.
  household Familie Test
    language: de
    holds: landlord-letter, passport
    wants: permit

  adult Amal
    # The photos are new.
    holds: 4 photo

  child Omar
    holds: 2 photo

  """

test "the job center doesn't wait for the letter about the permit" with scenarios {
  with_tool(() => {
    file = """
      household Familie Test
        language: de
        holds: registration
        done: register
        wants: permit, benefit-notice

      adult Amal
        holds: passport, 2 photo, interim-permit
        awaits: permit-letter
        done: apply-permit

      """

    expect run_on(leipzig, file) == CommandResult {
      stdout: """
        Familie Test: 2 of 2 goals in 2 visits
          1. Jobcenter: Grundsicherung beantragen
          2. Ausländerbehörde: Aufenthaltstitel abholen

        """,
    }
  })
}

test "one member's collection is put off until the other's" with scenarios {
  with_tool(() => {
    file = """
      household Familie Test
        language: de
        holds: registration, passport
        done: register
        wants: permit

      adult Amal
        holds: interim-permit
        awaits: permit-letter
        done: apply-permit

      child Omar
        holds: 2 photo

      """

    expect run_on(leipzig, file) == CommandResult {
      stdout: """
        Familie Test: 2 of 2 goals in 2 visits
          1. Ausländerbehörde: Aufenthaltstitel beantragen
          2. Ausländerbehörde: Aufenthaltstitel abholen

        """,
    }
  })
}

test "a tax number that's neither held nor awaited was issued already" with scenarios {
  with_tool(() => {
    file = """
      household Familie Test
        language: de
        holds: landlord-letter, registration, passport
        done: register
        wants: tax-id

      adult Amal
        awaits: tax-id

      child Omar

      """

    expect run_on(leipzig, file) == CommandResult {
      exit_code: 1,
      stdout: """
        Familie Test: 1 of 2 goals in 0 visits

        "Steuer-ID" was issued already
          It comes from "Wohnsitz anmelden" (Bürgerbüro), which is done.
          Please ask whether it's lost, handed in or still in the post.
          Concerns: Omar
          Holds up: "Steuer-ID" (Omar)

        """,
    }
  })
}

test "after prints the file as it stands, with its comments" with scenarios {
  with_tool(() => {
    expect run_on(leipzig, first_time, after_visits(2)) == CommandResult {
      stdout: """
        # Comes on Tuesdays.
        household Familie Test
          holds: registration
          done: register
          language: de
          wants: permit

        adult Amal
          holds: passport, 2 photo, interim-permit
          awaits: tax-id, permit-letter
          done: apply-permit
          # The photos are new.

        child Omar
          holds: passport, interim-permit
          awaits: tax-id, permit-letter
          done: apply-permit

        """,
    }
  })
}

test "after counts only the copies that must have come" with scenarios {
  with_tool(() => {
    file = """
      household Familie Test
        language: de
        holds: registration
        done: register

      adult Amal
        wants: permit
        awaits: 3 photo
        holds: photo, passport

      """

    expect run_on(leipzig, file, after_visits(2)) == CommandResult {
      stdout: """
        household Familie Test
          holds: registration
          done: register
          language: de

        adult Amal
          holds: passport, permit-letter, permit
          awaits: 2 photo
          done: apply-permit, collect-permit
          wants: permit

        """,
    }
  })
}

test "after no visit, what's personal moves under each person" with scenarios {
  with_tool(() => {
    file = """
      household Familie Test
        language: de
        done: apply-permit, register
        awaits: permit-letter
        wants: permit

      adult Amal
        holds: interim-permit

      child Omar

      """

    expect run_on(leipzig, file, after_visits(0)) == CommandResult {
      stdout: """
        household Familie Test
          done: register
          language: de
          wants: permit

        adult Amal
          holds: interim-permit
          awaits: permit-letter
          done: apply-permit

        child Omar
          awaits: permit-letter
          done: apply-permit

        """,
    }
  })
}

test "any other number of visits is refused, with how many there are" with scenarios {
  with_tool(() => {
    number = each("4", "-1", "1.5", "99999999999999999999", "two")
    expect run_on(leipzig, first_time, "after catalog.txt family.txt {number}")
      == refusal("the booklet has 3 visits, so N runs from 0 to 3")
    expect run_on(leipzig, first_time, after_visits(3)).exit_code == 0
  })
}

test "after exits with 0 even if a goal is open" with scenarios {
  with_tool(() => {
    file = "household H\n  language: de\n  wants: permit\nadult Amal\n"
    expect run_on(leipzig, file).exit_code == 1
    expect run_on(leipzig, file, after_visits(0)) == CommandResult { stdout: file }
  })
}

test "a household procedure that's done under a person is refused" with scenarios {
  with_tool(() => {
    file = """
      household Familie Test
        language: de
        wants: tax-id

      adult Amal
        holds: passport
        done: register

      """

    command = each(Text(write_command), after_visits(0))
    expect run_on(leipzig, file, command)
      == refusal("family.txt:7: 'register' is a household procedure, so list it under 'household'")
  })
}

fn with_appointment(office: Str, wants: Str = "account, birth-translation, insurance") -> Text {
  """
    household Familie Test
      holds: registration
      language: de
      appointment: {office}
      wants: {wants}

    adult Amal
      holds: passport, 3 photo, birth-certificate

    """
}

test "the booklet begins at the office where there's an appointment" with scenarios {
  with_tool(() => {
    expect run_on(leipzig, with_appointment("insurer")) == CommandResult {
      stdout: """
        Familie Test: 3 of 3 goals in 3 visits
          1. Krankenkasse: Krankenversicherung beantragen
          2. Bank: Konto eröffnen
          3. Übersetzungsbüro: Geburtsurkunde übersetzen lassen

        """,
    }
  })
}

test "a later visit to that office keeps its place, and waits for visit 1's letter" with scenarios {
  with_tool(() => {
    expect run_on(leipzig, with_appointment("immigration", "account, insurance, permit"))
      == CommandResult {
        stdout: """
          Familie Test: 3 of 3 goals in 4 visits
            1. Ausländerbehörde: Aufenthaltstitel beantragen
            2. Bank: Konto eröffnen
            3. Krankenkasse: Krankenversicherung beantragen
            4. Ausländerbehörde: Aufenthaltstitel abholen

          """,
      }

    sheets = reader.pieces(saved_page())
    expect sheets[0].join(" ").contains("Ausländerbehörde Bank Krankenkasse Ausländerbehörde")
    expect sheets[1][..2] == ["Besuch 1", "Ausländerbehörde"]
    expect sheets[4].has("Beantragt bei Besuch 1")
  })
}

test "an appointment goes first even if its visit has to wait for a letter" with scenarios {
  with_tool(() => {
    file = with_appointment("immigration", "account, permit").replace(
      "3 photo, birth-certificate",
      "interim-permit\n  awaits: permit-letter\n  done: apply-permit",
    )
    expect run_on(leipzig, file) == CommandResult {
      stdout: """
        Familie Test: 2 of 2 goals in 2 visits
          1. Ausländerbehörde: Aufenthaltstitel abholen
          2. Bank: Konto eröffnen

        """,
    }

    sheets = reader.pieces(saved_page())
    expect sheets[1].has("Schon früher beantragt")
  })
}

test "an appointment without a visit gets a warning, and changes nothing else" with scenarios {
  with_tool(() => {
    warning = "roadmaps: no visit to 'immigration' is planned\n"
    file = with_appointment("immigration")
    expect run_on(leipzig, file) == CommandResult {
      stdout: """
        Familie Test: 3 of 3 goals in 3 visits
          1. Bank: Konto eröffnen
          2. Übersetzungsbüro: Geburtsurkunde übersetzen lassen
          3. Krankenkasse: Krankenversicherung beantragen

        """,
      stderr: warning,
    }

    no_passport = file.replace("passport, ", "")
    usual = run_on(leipzig, no_passport.replace("appointment", "#"))
    expect usual.exit_code == 1
    expect run_on(leipzig, no_passport) == CommandResult { ..usual, stderr: warning }
  })
}

// With no account, there's no insurance.
fn account_first() -> Text {
  leipzig.replace("needs: show registration, surrender photo", "needs: show account")
}

test "a visit that can't be first gets a warning, and the booklet stays as it is" with scenarios {
  with_tool(() => {
    people = "; holds: registration; wants: insurance\nadult Amal; holds: passport"
    usual = run_on(account_first(), household_text(people))
    page = read_file("booklet.html")
    expect run_on(account_first(), household_text("; appointment: insurer{people}"))
      == CommandResult {
        stdout: usual.stdout,
        stderr: "roadmaps: 'insurer' stays visit 2, since a paper would be missing if it came first\n",
      }

    expect read_file("booklet.html") == page
  })
}

test "for a crowd that shares out vouchers at one counter, the search may give up" with scenarios {
  with_tool(() => {
    (copies, reason) = each(
      (6, "a paper would be missing if it came first"),
      (8, "the search for a way to put it first was given up"),
    )

    text = cases.catalog_text("CITY STATE X", [
      "fetch at hall for household; gives: STATE",
      "enroll at school for household; needs from each person: surrender CITY or surrender STATE; gives: X",
    ])

    people = "; appointment: school; holds: {copies} CITY, {copies} STATE; wants: X{cases.adults(2 * copies + 1)}"
    expect run_on(text, household_text(people)) == CommandResult {
      stdout: "Test: 1 of 1 goal in 2 visits\n  1. hall: fetch\n  2. school: enroll\n",
      stderr: "roadmaps: 'school' stays visit 2, since {reason}\n",
    }
  })
}

test "an unknown office and a second appointment are refused" with scenarios {
  with_tool(() => {
    expect run_on(leipzig, with_appointment("embassy"))
      == refusal("family.txt:4: the catalog has no office 'embassy'")
    expect run_on(leipzig, with_appointment("bank\n  appointment: insurer"))
      == refusal("family.txt:5: 'appointment' is given twice")
    expect read_file("booklet.html") is none
  })
}

test "after counts in the new order, and drops the appointment with its visit" with scenarios {
  with_tool(() => {
    file = with_appointment("insurer")
    expect run_on(leipzig, file, after_visits(0)) == CommandResult { stdout: file }
    expect run_on(leipzig, file, after_visits(1)) == CommandResult {
      stdout: """
        household Familie Test
          holds: registration
          language: de
          wants: account, birth-translation, insurance

        adult Amal
          holds: passport, 2 photo, birth-certificate, insurance
          done: insure

        """,
    }
  })
}

test "after keeps the appointment as written until a visit to its office is made" with scenarios {
  with_tool(() => {
    (office, made, is_kept) =
      each(("insurer", 1, true), ("insurer", 2, false), ("translator", 2, true))
    line = "\tappointment :  {office} \r\n"
    people = "{line}; holds: registration; wants: insurance\nadult Amal; holds: passport"
    expect run_on(account_first(), household_text(people)).exit_code == 0

    result = run_on(account_first(), household_text(people), after_visits(made))
    expect result.exit_code == 0 and result.stderr == ""
    expect result.stdout.contains(line) == is_kept
    expect result.stdout.contains("appointment") == is_kept
  })
}

// The lines of the file that `after` has printed, apart from those that never change.
fn standing(result: CommandResult) -> List<Text> {
  expect result.exit_code == 0 and result.stderr == ""
  result.stdout.lines()
    .map(line => Text(line.trim()))
    .filter(line => ["holds", "awaits", "done", "adult"].any(key => line.starts_with(key)))
}

test "the hall takes the copy if the bank can do without it, and else the passport" with scenarios {
  with_tool(() => {
    text = cases.catalog_text("copy passport permit card account", [
      "apply at hall for each person; needs: surrender copy or surrender passport; gives: permit",
      "open at bank for each person; needs: show card or surrender copy; gives: account",
    ])

    people = "; holds: copy, passport; wants: permit, account\nadult Amal; holds: card\nadult Karim"
    expect standing(run_on(text, household_text(people), after_visits(2))) == [
      "adult Amal",
      "holds: passport, permit, card, account",
      "done: apply, open",
      "adult Karim",
      "holds: permit, account",
      "done: apply, open",
    ]
  })
}

test "a copy is handed in once it's been shown, whatever other procedures would take"
    with scenarios {
  with_tool(() => {
    text = cases.catalog_text("copy passport permit account certificate", [
      "apply at hall for each person; needs: surrender copy or surrender passport, show account; gives: permit",
      "open at bank for each person; needs: show copy; gives: account",
      "exchange at embassy for each person; needs: surrender copy; gives: certificate",
    ])

    expect standing(
      run_on(
        text,
        household_text("; holds: copy, passport; wants: permit\nadult Amal"),
        after_visits(2),
      )
    ) == ["adult Amal", "holds: passport, permit, account", "done: apply, open"]
  })
}

test "a letter that the visit waits for anyway is handed in before the passport" with scenarios {
  with_tool(() => {
    text = cases.catalog_text("REGISTRATION letter ACCOUNT passport CARD", [
      "register at hall for household; gives: REGISTRATION; posts: letter",
      "open at bank for household; needs: show REGISTRATION, show letter; gives: ACCOUNT",
      "order-card at bank for household; needs: show ACCOUNT, surrender letter or surrender passport; gives: CARD",
    ])

    expect standing(
      run_on(text, household_text("; holds: passport; wants: CARD\nadult Amal"), after_visits(2))
    )
      == [
        "holds: REGISTRATION, ACCOUNT, CARD",
        "done: register, open, order-card",
        "adult Amal",
        "holds: passport",
      ]
  })
}

test "a photo in the folder is handed in before a letter that's been sent for" with scenarios {
  with_tool(() => {
    text = cases.catalog_text("REGISTRATION letter photo ACCOUNT", [
      "register at hall for household; gives: REGISTRATION; posts: letter",
      "open at bank for household; needs: show REGISTRATION, surrender letter or surrender photo; gives: ACCOUNT",
    ])

    expect standing(
      run_on(text, household_text("; holds: 4 photo; wants: ACCOUNT\nadult Amal"), after_visits(2))
    )
      == [
        "holds: REGISTRATION, ACCOUNT",
        "done: register, open",
        "adult Amal",
        "holds: 3 photo",
        "awaits: letter",
      ]
  })
}

test "a card that's held, or has been waited for, spares the wait for a tax number" with scenarios {
  with_tool(() => {
    text = cases.catalog_text("REGISTRATION tax-id card NOTICE ACCOUNT", [
      "register at hall for household; gives: REGISTRATION; posts: tax-id, card",
      "ask at jobcenter for household; needs: show card; gives: NOTICE",
      "open at bank for household; needs: show NOTICE, show tax-id or show card; gives: ACCOUNT",
    ])

    expect standing(
      run_on(
        text,
        household_text("; wants: ACCOUNT\nadult Amal; holds: card\nadult Karim"),
        after_visits(3),
      )
    )
      == [
        "holds: REGISTRATION, NOTICE, ACCOUNT",
        "done: register, ask, open",
        "adult Amal",
        "holds: card",
        "awaits: tax-id, card",
        "adult Karim",
        "holds: card",
        "awaits: tax-id",
      ]
  })
}

test "however many we are, the appointment takes the copies and not the awaited letters"
    with scenarios {
  with_tool(() => {
    size = each(4, 5, 6, 14)
    text = cases.catalog_text("copy letter registration photo insurance account", [
      "register at hall for each person; needs: surrender copy or surrender letter; gives: registration",
      "insure at insurer for each person; needs: surrender photo; gives: insurance",
      "open at bank for each person; needs: surrender letter or surrender photo or surrender copy; gives: account",
    ])

    adults = cases.adults(size)
    people = "; appointment: bank; holds: photo, copy; awaits: letter"
      + "; wants: registration, insurance, account{adults}"
    expect standing(run_on(text, household_text(people), after_visits(1)))
      == adults.trim()
        .lines()
        .flat_map(adult => [Text(adult), "holds: photo, account", "awaits: letter", "done: open"])
    expect run_on(text, household_text(people)).stderr == ""
  })
}

test "if the search for a way to spare the appointment's wait is given up, write says so"
    with scenarios {
  with_tool(() => {
    warning =
      "roadmaps: 'bank' waits for the post, since the search for other substitutes was given up\n"
    (size, stderr) = each((12, ""), (13, warning))
    needs = "for household; needs from each person:"
    text = cases.catalog_text("COPY LETTER PHOTO X Y Z", [
      "register at hall {needs} surrender COPY or surrender LETTER; gives: X",
      "insure at insurer {needs} surrender PHOTO; gives: Y",
      "open at bank {needs} surrender LETTER or surrender PHOTO or surrender COPY; gives: Z",
    ])

    people = "; appointment: bank; holds: {size} PHOTO, {size} COPY; awaits: {size} LETTER; wants: X, Y, Z{cases.adults(size)}"
    expect run_on(text, household_text(people)) == CommandResult {
      stdout: "Test: 3 of 3 goals in 3 visits\n  1. bank: open\n  2. hall: register\n  3. insurer: insure\n",
      stderr,
    }

    sheets = reader.pieces(saved_page())
    expect sheets[1].has("Schon früher beantragt") == (stderr == warning)
  })
}

const voucher_circle: [Str] = [
  "grant at jobcenter for household; needs: show ACCOUNT; gives: VOUCHER",
  "open at bank for household; needs: show LEASE; gives: ACCOUNT",
  "rent at landlord for household; needs: show ACCOUNT; gives: LEASE",
]

fn shortage_note(paper: Str) -> Text {
  """

    "{paper}" is still needed after it's surrendered
      It's kept by "enrol" (school).
      Please ask for another one, or whether a photocopy will do.
      Holds up: "course" (Karim)

    """
}

const voucher_circle_note = """

  Circular requirements
    "ACCOUNT" comes from "open" (bank), which needs "LEASE". No substitute is recorded.
    "LEASE" comes from "rent" (landlord), which needs "ACCOUNT". No substitute is recorded.
    Please ask these offices whether one of them will accept a substitute.
    Holds up: "course" (Karim)

  """

test "a circle that only touches another goal doesn't hold up the course" with scenarios {
  with_tool(() => {
    enrol = "enrol at school for each person; needs: surrender VOUCHER; gives: course"
    others: [Str] = [
      "renew at embassy for each person; needs: surrender passport; gives: passport",
      "identify at hall for each person; gives: card",
      "insure at insurer for each person; needs: show passport or show card; gives: insurance",
    ]

    papers = "VOUCHER course ACCOUNT LEASE passport card insurance"
    text = cases.catalog_text(papers, [enrol] + voucher_circle + others)
    expect run_on(
      text,
      household_text("; holds: VOUCHER; wants: insurance, course\nadult Amal\nadult Karim"),
    )
      == CommandResult {
        exit_code: 1,
        stdout: "Test: 3 of 4 goals in 3 visits\n  1. school: enrol\n  2. hall: identify\n  3. insurer: insure\n"
          + shortage_note("VOUCHER")
          + voucher_circle_note,
      }

    page = saved_page()
    expect page.contains("„LEASE“ gibt es über „rent“") and not page.contains("embassy")
  })
}

test "a circle that cuts off a voucher is spelled out, though the form is short too"
    with scenarios {
  with_tool(() => {
    enrol =
      "enrol at school for each person; needs: surrender VOUCHER, surrender FORM; gives: course"
    text = cases.catalog_text("VOUCHER FORM course ACCOUNT LEASE", [enrol] + voucher_circle)
    expect run_on(
      text,
      household_text("; holds: VOUCHER, FORM; wants: course\nadult Amal\nadult Karim"),
    )
      == CommandResult {
        exit_code: 1,
        stdout: "Test: 1 of 2 goals in 1 visit\n  1. school: enrol\n"
          + shortage_note("VOUCHER")
          + shortage_note("FORM")
          + voucher_circle_note,
      }
  })
}
