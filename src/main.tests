// These tests run the real main on a simulated machine.
import server/scenarios { CommandResult, run_command, write_file }
import ./phrases

const town = """
  office hall
    name: Rathaus
    name en: Town hall
    address: Markt 1
  paper pass
    for: each person
    name: Reisepass
    name en: Passport
  paper card
    for: each person
    name: Ausweis
  procedure apply
    office: hall
    for: each person
    name: Ausweis beantragen
    name en: Apply for a card
    needs: show pass
    gives: card
  """

fn english() -> Text {
  "language en\n name: English\n"
    + phrases.Phrase.all.map(it => " phrase {it.name}: {it.name}\n").join("")
}

fn with_tool(scene: fn()) {
  files: List<(Text, Text)> = [
    ("catalog/town.txt", town),
    ("catalog/en.txt", english()),
    ("catalog/todo.md", "?"),
    ("empty/todo.md", "?"),
  ]
  scenarios.run(
    main,
    autostart: false,
    files: files.map(((name, text)) => (name[..], text[..])),
    scene,
  )
}

fn refusal(message: Str) -> CommandResult {
  CommandResult { exit_code: 2, stderr: "roadmaps: {message}\n" }
}

test "check reads a folder's .txt files, and lists what isn't translated" with scenarios {
  with_tool(() => {
    expect run_command("check catalog") == CommandResult {
      stdout: "The catalog has 1 procedure, 2 papers, 1 office, and no mistakes of form.\n"
        + "no 'en' translation for the name of paper card: Ausweis\n",
    }
  })
}

test "a catalog that can't be used is refused" with scenarios {
  with_tool(() => {
    expect run_command("check nowhere") == refusal("nowhere: no such file or folder")
    expect run_command("check empty") == refusal("empty has no .txt files")
    expect run_command("check catalog/town.txt")
      == refusal("catalog/town.txt:3: there's no language 'en'")

    write_file("catalog/zoo.txt", "paper pass")
    expect run_command("check catalog")
      == refusal("catalog/zoo.txt:1: paper pass is already recorded at catalog/town.txt:5")
  })
}
