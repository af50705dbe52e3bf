// Brings a household's file up to date, once some of its visits have been made.
import ./catalog { Catalog }
import ./entries { Source }
import ./faithful
import ./household { Done, Household, PersonId }
import ./paperwork { DocumentId }
import ./roadmap { Roadmap }

const replaced_keys: [Str] = ["holds", "awaits", "done"]

// The file as it stands after the first `made` visits. `family` was read from `source`.
pub fn file_after(
  known: Catalog,
  family: Household,
  source: Source,
  map: Roadmap,
  made: Size,
) -> Text {
  require made <= map.visits.size
  proved require faithful.is_paperwork(known, family, map.work)

  // The household's entry comes first, and then each person's.
  all = entries.parse(source)
  owners: List<PersonId?> = [none] + family.members(:everyone).map(id => some(id))
  is_attended = map.visits[..made].any(visit => family.appointment == visit.office)
  dropped = all
    .flat_map(entry => entry.fields)
    .filter(field => replaced_keys.has(field.key) or (is_attended and field.key == "appointment"))

  // Splitting at LF alone leaves a CR where it was.
  var text = ""
  for index, line in source.text.trim_suffix("\n").split('\n').list() {
    if dropped.any(field => field.place.line == index + 1) { continue }
    text.add("{line}\n")
    heading = all.find_where(entry => entry.place.line == index + 1) else continue
    ending = if line.ends_with("\r") { "\r\n" } else { "\n" }
    for field in fields(known, family, map, made, owners[heading]) { text.add("  {field}{ending}") }
  }

  text
}

// The new fields for one person, or else for the household.
fn fields(
  known: Catalog,
  family: Household,
  map: Roadmap,
  made: Size,
  owner: PersonId?,
) -> List<Text> {
  var held = List<Text>(), awaited = List<Text>()
  for id: DocumentId, document in map.work.documents {
    if document.owner != owner { continue }
    paper = known.papers[document.paper].label.id
    standing = map.standing(made, id)
    if standing.held > 0 { held.push(copies(standing.held, paper)) }
    if standing.awaited > 0 { awaited.push(copies(standing.awaited, paper)) }
  }

  done = done_after(family, map, made)
    .filter(it => it.person == owner)
    .sorted_by(it => Int(it.procedure))
    .map(it => known.procedures[it.procedure].label.id)
  field("holds", held) + field("awaits", awaited) + field("done", done)
}

fn done_after(family: Household, map: Roadmap, made: Size) -> List<Done> {
  errands =
    map.visits[..made].flat_map(visit => visit.steps.map(step => map.work.errands[step.errand]))
  family.done + errands.map(errand => Done { procedure: errand.procedure, person: errand.person })
}

fn copies(count: Int, paper: Str) -> Text {
  if count == 1 { paper } else { "{count} {paper}" }
}

// One line, or none if there's nothing to list.
fn field(key: Str, parts: [Text]) -> List<Text> {
  if parts.is_empty() { [] } else { ["{key}: {parts.join(", ")}"] }
}
