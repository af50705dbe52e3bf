// roadmaps write CATALOG HOUSEHOLD --out FILE
// roadmaps after CATALOG HOUSEHOLD N
// roadmaps check CATALOG
//
// Reads the files that the command line names, and reports. The logic is in the other modules.
import cli
import io
import printf
import system
import ./appointment { Setback }
import ./booklet
import ./catalog { Catalog, Language, Wording }
import ./catalog_file
import ./entries { Mistake, Source }
import ./household
import ./notes { Narrator }
import ./obstacles { Obstacle }
import ./paperwork
import ./planner
import ./roadmap { Roadmap }
import ./update

// No file is changed in any other way than by `write` saving the booklet.
claim never uses files except [files.read, write]

// Writes a household an ordered booklet of office visits.
data Options { command: Command }

type Command =
  | write(catalog: cli.File, household: cli.File, Output)  // write a household's booklet
  // print a household's file as it stands after N visits
  | after(catalog: cli.File, household: cli.File, n: Text)
  | check(catalog: cli.File)  // look for mistakes and missing translations in a catalog

data Output {
  out: cli.File,  // where to save the booklet, as a web page to print
}

Options is cli.Cli { command as "COMMAND" }
Output is cli.Cli { out as "-o --out FILE" }

// Why a run ends without a result, apart from a mistake in a file or a file that can't be read.
type Refusal = no_catalog_files(folder: Text) | output_is_input | no_such_visit(visits: Int)

fn read_source(path: Path) -> Source { Source { file: "{path}", text: io.read_text(path) } }

// A catalog is one file, or a folder of .txt files.
fn read_catalog(path: Path) -> Catalog {
  if io.stat(path)?.kind != :folder { return catalog_file.parse([read_source(path)]) }

  names = io.list_names(path)
    .filter(name => name.lower_ascii().ends_with(".txt") and not name.starts_with("."))
  if names.is_empty() { fail Refusal.no_catalog_files("{path}") }
  catalog_file.parse(names.map(name => read_source("{path}/{name}")))
}

fn untranslated_line(language: Language, wording: Wording) -> Text {
  "no '{language.code}' translation for the {wording.origin}: {wording.german}"
}

fn setback_line(office: Str, setback: Setback) -> Text {
  match setback {
    :no_visit => "no visit to '{office}' is planned"
    :short_of_papers(at) =>
      "'{office}' stays visit {at + 1}, since a paper would be missing if it came first"
    :gave_up(at) =>
      "'{office}' stays visit {at + 1}, since the search for a way to put it first was given up"
    :may_wait_in_vain =>
      "'{office}' waits for the post, since the search for other substitutes was given up"
  }
}

fn print(line: Str) { Console.print(printf.replace_control_chars(line)) }

fn check(path: Path) -> u8 {
  known = read_catalog(path)
  counts = [
    known.procedures.size.with_noun("procedure", "procedures"),
    known.papers.size.with_noun("paper", "papers"),
    known.offices.size.with_noun("office", "offices"),
  ]

  print("The catalog has {counts.join(", ")}.")
  for language in known.languages {
    for wording in known.untranslated(language) { print(untranslated_line(language, wording)) }
  }

  0
}

fn write(catalog_path: Path, household_path: Path, out: Path) -> u8 {
  // What's saved is the booklet's page, and it's saved only once `out` is known not to be an input.
  claim before io.save(path, contents, _) {
    path == out
      and io.is_same_file(out, household_path) returned false
      and io.is_within(out, catalog_path) returned false
      and any booklet.write(_, _, _, _) returned made { contents == made.page.text().bytes }
  }

  claim never uses files except [files.read, io.save]

  // With exit code 0 or 1, the booklet has been saved.
  claim if succeeds and result < 2 { io.save returned _ }

  // The exit code is 0 only if the roadmap reaches every goal, and 1 only if it doesn't.
  claim if succeeds and result < 2 {
    any planner.plan(_, _) returned plan {
      (result == 0) == every goal in plan.map.work.goals { plan.map.goals.has(goal) }
    }
  }

  known = read_catalog(catalog_path)
  family = household.parse(known, read_source(household_path))
  if io.is_same_file(out, household_path) or io.is_within(out, catalog_path) {
    fail Refusal.output_is_input
  }

  plan = planner.plan(paperwork.of(known, family))
  map = plan.map
  in_the_way = obstacles.explain(plan)
  written = booklet.write(known, family, map, in_the_way)
  io.save(out, written.page.text()) catch e {
    return report(3, "the booklet wasn't saved: {e.unquoted()}")
  }

  print_summary(Narrator { known, family, is_german: false }, map, in_the_way)
  if family.appointment is some(id) and plan.setback is some(setback) {
    io.print_error("roadmaps: {setback_line(known.offices[id].label.id, setback)}")
  }

  for wording in written.untranslated {
    io.print_error("roadmaps: {untranslated_line(family.language, wording)}")
  }

  if in_the_way.is_empty() { 0 } else { 1 }
}

fn print_summary(narrator: Narrator, map: Roadmap, in_the_way: [Obstacle]) {
  goals = "{map.goals.size} of {map.work.goals.size.with_noun("goal", "goals")}"
  print("{narrator.family.name}: {goals} in {map.visits.size.with_noun("visit", "visits")}")
  for v, visit in map.visits {
    procedures = Set.of(visit.steps.map(step => map.work.errands[step.errand].procedure))
    names = procedures.map(id => narrator.known.procedures[id].label.name.german)
    print("  {v + 1}. {narrator.known.offices[visit.office].label.name.german}: {names.join(", ")}")
  }

  for obstacle in in_the_way {
    note = narrator.note(map.work, obstacle)
    print("")
    print(note.heading)
    for line in note.lines { print("  {line}") }
  }
}

// `number` is read here, so that the refusal of any other can say how many visits there are.
fn print_after(catalog_path: Path, household_path: Path, number: Str) -> u8 {
  known = read_catalog(catalog_path)
  source = read_source(household_path)
  family = household.parse(known, source)
  map = planner.plan(paperwork.of(known, family)).map
  made = number.to_int() else fail Refusal.no_such_visit(map.visits.size)
  if not 0 <= made <= map.visits.size { fail Refusal.no_such_visit(map.visits.size) }

  text = update.file_after(known, family, source, map, made)
  io.write_stdout(text) catch e { return report(3, "the file wasn't printed: {e.unquoted()}") }

  0
}

fn report(exit_code: u8, message: Str) -> u8 {
  io.report(exit_code, "roadmaps: {system.unquoted_line(message)}")
}

fn main() -> u8 {
  options = cli.read<Options>("roadmaps") catch e { return cli.report(e) }
  {
    match options.command {
      :write(known, family, output) => write(known.path(), family.path(), output.out.path())
      :after(known, family, number) => print_after(known.path(), family.path(), number)
      :check(known) => check(known.path())
    }
  } catch e {
    match e {
      Mistake(mistake) => report(2, mistake.text())
      Refusal(:no_catalog_files(folder)) => report(2, "{folder} has no .txt files")
      Refusal(:output_is_input) =>
        report(2, "--out can't be the household's file or part of the catalog")
      Refusal(:no_such_visit(visits)) => report(
        2,
        "the booklet has {visits.with_noun("visit", "visits")}, so N runs from 0 to {visits}",
      )
      io.Error(failure) => report(2, failure.unquoted())
    }
  }
}
