// roadmaps check CATALOG
//
// Reads the files that the command line names, and reports. The logic is in the other modules.
import cli
import io
import printf
import system
import ./catalog { Catalog, Language, Wording }
import ./catalog_file
import ./entries { Mistake, Source }

// Writes a household an ordered booklet of office visits.
data Options { command: Command }

type Command =
  | check(catalog: cli.File)  // look for mistakes and missing translations in a catalog

Options is cli.Cli { command as "COMMAND" }

data EmptyFolder { path: Text }

fn read_source(path: Path) -> Source { Source { file: "{path}", text: io.read_text(path) } }

// A catalog is one file, or a folder of .txt files.
fn read_catalog(path: Path) -> Catalog {
  if io.stat(path)?.kind != :folder { return catalog_file.parse([read_source(path)]) }

  names = io.list_names(path)
    .filter(name => name.lower_ascii().ends_with(".txt") and not name.starts_with("."))
  if names.is_empty() { fail EmptyFolder { path: "{path}" } }
  catalog_file.parse(names.map(name => read_source("{path}/{name}")))
}

fn untranslated_line(language: Language, wording: Wording) -> Text {
  "no '{language.code}' translation for the {wording.origin}: {wording.german}"
}

fn print(line: Str) { Console.print(printf.replace_control_chars(line)) }

fn check(path: Path) -> u8 {
  known = read_catalog(path)
  counts = [
    known.procedures.size.with_noun("procedure", "procedures"),
    known.papers.size.with_noun("paper", "papers"),
    known.offices.size.with_noun("office", "offices"),
  ]

  print("The catalog has {counts.join(", ")}, and no mistakes of form.")
  for language in known.languages {
    for wording in known.untranslated(language) { print(untranslated_line(language, wording)) }
  }

  0
}

fn report(exit_code: u8, message: Str) -> u8 {
  io.report(exit_code, "roadmaps: {system.unquoted_line(message)}")
}

fn main() -> u8 {
  options = cli.read<Options>("roadmaps") catch e { return cli.report(e) }
  {
    match options.command {
      :check(known) => check(known.path())
    }
  } catch e {
    match e {
      Mistake(mistake) => report(2, mistake.text())
      EmptyFolder(folder) => report(2, "{folder.path} has no .txt files")
      io.Error(failure) => report(2, failure.unquoted())
    }
  }
}
