// Runs the real main on a simulated machine. The tests here are about reading and saving files, and
// exit codes. Those in end_to_end/ are about what's planned, with a file for each subject.
import server/scenarios { CommandResult, check_all_or_nothing, read_file, run_command, write_file }
import ./phrases

const town = """
  office hall
    name: Rathaus
    name en: Town hall
    address: Markt 1
  paper pass
    for: each person
    name: Reisepass
    name en: Passport
  paper card
    for: each person
    name: Ausweis
  procedure apply
    office: hall
    for: each person
    name: Ausweis beantragen
    name en: Apply for a card
    needs: show pass
    gives: card
  """

const family = """
  household Familie Roth
    language: en
    wants: card
  adult Ann
    holds: pass
  child Bo
    holds: pass
  """

fn english() -> Text {
  "language en\n name: English\n"
    + phrases.Phrase.all.map(it => " phrase {it.name}: {it.name}\n").join("")
}

pub fn with_tool(scene: fn()) {
  files: List<(Text, Text)> = [
    ("catalog/town.txt", town),
    ("catalog/en.txt", english()),
    ("catalog/todo.md", "?"),
    ("empty/todo.md", "?"),
    ("family.txt", family),
  ]
  scenarios.run(
    main,
    autostart: false,
    files: files.map(((name, text)) => (name[..], text[..])),
    scene,
  )
}

pub const write_command = "write catalog.txt family.txt --out booklet.html"

pub fn after_visits(made: Int) -> Text { "after catalog.txt family.txt {made}" }

// Writes the catalog and the household's file, and runs a command, which mustn't change that file.
pub fn run_on(catalog_text: Str, file: Str, command: Str = write_command) -> CommandResult {
  write_file("catalog.txt", catalog_text)
  write_file("family.txt", file)
  result = run_command(command)
  expect read_file("family.txt") == file
  result
}

pub fn saved_page() -> Text {
  read_file("booklet.html") else panic("the booklet was saved")
}

// The lines of the file that `after` has printed, apart from those that never change.
pub fn standing(result: CommandResult) -> List<Text> {
  expect result.exit_code == 0 and result.stderr == ""
  result.stdout.lines()
    .map(line => Text(line.trim()))
    .filter(line => ["holds", "awaits", "done", "adult"].any(key => line.starts_with(key)))
}

pub fn refusal(message: Str) -> CommandResult {
  CommandResult { exit_code: 2, stderr: "roadmaps: {message}\n" }
}

test "check reads a folder's .txt files, and lists what isn't translated" with scenarios {
  with_tool(() => {
    expect run_command("check catalog") == CommandResult {
      stdout: "The catalog has 1 procedure, 2 papers, 1 office.\n"
        + "no 'en' translation for the name of paper card: Ausweis\n",
    }
  })
}

test "check skips a subfolder, and lists a phrase that isn't translated" with scenarios {
  with_tool(() => {
    write_file("catalog/old/town.txt", town)
    write_file("catalog/en.txt", english().replace(" phrase idle: idle\n", ""))
    expect run_command("check catalog") == CommandResult {
      stdout: "The catalog has 1 procedure, 2 papers, 1 office.\n"
        + "no 'en' translation for the phrase idle: Zurzeit ist kein Besuch geplant.\n"
        + "no 'en' translation for the name of paper card: Ausweis\n",
    }
  })
}

test "a catalog that can't be used is refused" with scenarios {
  with_tool(() => {
    expect run_command("check nowhere") == refusal("nowhere: no such file or folder")
    expect run_command("check empty") == refusal("empty has no .txt files")
    expect run_command("check catalog/town.txt")
      == refusal("catalog/town.txt:3: there's no language 'en'")

    write_file("catalog/zoo.txt", "paper pass")
    expect run_command("check catalog")
      == refusal("catalog/zoo.txt:1: paper pass is already recorded at catalog/town.txt:5")
  })
}

const write_from_folder = "write catalog family.txt --out booklet.html"

test "write saves the booklet, sums it up, and warns of what's only in German" with scenarios {
  with_tool(() => {
    expect run_command(write_from_folder) == CommandResult {
      stdout: "Familie Roth: 2 of 2 goals in 1 visit\n  1. Rathaus: Ausweis beantragen\n",
      stderr: "roadmaps: no 'en' translation for the name of paper card: Ausweis\n",
    }

    page = saved_page()
    expect page.contains("<span>Reisepass</span><span lang='en' dir='ltr'>Passport</span>")
  })
}

test "with a goal left open, the booklet covers the rest and the exit code is 1" with scenarios {
  with_tool(() => {
    write_file("family.txt", family.replace("en\n", "de\n").replace("Bo\n  holds: pass", "Bo"))
    expect run_command(write_from_folder) == CommandResult {
      exit_code: 1,
      stdout: """
        Familie Roth: 1 of 2 goals in 1 visit
          1. Rathaus: Ausweis beantragen

        "Reisepass" is missing
          No recorded procedure issues it in this case.
          Concerns: Bo
          Holds up: "Ausweis" (Bo)

        """,
    }

    page = saved_page()
    expect page.contains("Besuch 1") and page.contains("Für die Beratung")
  })
}

test "nothing is written after a mistake, or over an input" with scenarios {
  with_tool(() => {
    input = each("family.txt", "catalog/town.txt")
    before = read_file(input)
    expect run_command("write catalog family.txt --out {input}")
      == refusal("--out can't be the household's file or part of the catalog")
    expect read_file(input) == before

    write_file("family.txt", family.replace("card", "cart"))
    expect run_command(write_from_folder)
      == refusal("family.txt:3: the catalog has no paper 'cart'")
    expect read_file("booklet.html") is none
  })
}

test "a booklet that can't be saved is reported with exit code 3" with scenarios {
  with_tool(() => {
    expect run_command("write catalog family.txt --out nowhere/b.html") == CommandResult {
      exit_code: 3,
      stderr: "roadmaps: the booklet wasn't saved: nowhere/b.html: no such file or folder\n",
    }
  })
}

test "whatever fails, the booklet is the old one or the new one" with scenarios {
  with_tool(() => {
    write_file("booklet.html", "last week's")
    check_all_or_nothing(write_from_folder)
  })
}
