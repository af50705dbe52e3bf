// Lays out a roadmap as a web page to print, with German on the left and the family's language on
// the right. Each visit starts a new sheet, which can be shown at the counter.
import markup
import ./catalog { Catalog, Label, Wording }
import ./faithful
import ./household { Document, Household }
import ./notes { Narrator }
import ./obstacles { Obstacle }
import ./paperwork { DocumentId }
import ./phrases { Phrase }
import ./roadmap { Request, Roadmap, Step }

const style: Html = embed "style.html"

// `untranslated` has the texts that are only in German.
pub data Booklet { page: Html, untranslated: List<Wording> }

// A line of a list of papers. Only a bring-along list has `kept` or `awaited_from`.
data Line { document: Document, count: Int = 1, kept: Int = 0, awaited_from: Request? = none }

type Writer {
  known: read Catalog,
  family: read Household,
  map: read Roadmap,
  untranslated: List<Wording> = [],
}

pub fn write(known: Catalog, family: Household, map: Roadmap, in_the_way: [Obstacle]) -> Booklet {
  // The roadmap is for this catalog and this household, and each goal that it leaves is explained.
  proved require faithful.is_paperwork(known, family, map.work)
  proved require obstacles.accounts_for(in_the_way, map)

  var writer = Writer { known, family, map }
  var parts: List<Html> = [writer.cover()]
  for v in 0..map.visits.size { parts.push(writer.visit(v)) }
  if not in_the_way.is_empty() { parts.push(writer.volunteer_page(in_the_way)) }

  page: Html = """
    <!doctype html>
    <html lang="de">
    <head>
    <meta charset="utf-8">
    <meta name="viewport" content="width=device-width, initial-scale=1">
    <title>{Phrase.title.german}: {family.name}</title>
    {style}</head>
    <body>
    {parts}</body>
    </html>

    """

  Booklet { page, untranslated: writer.untranslated }
}

// A text in both languages, side by side, with `number` after each.
fn Writer.pair(edit self, wording: Wording, number: Int? = none) -> Html {
  language = @family.language
  suffix = if number is some(n) { " {n}" } else { "" }
  german: Html = "<span>{wording.german}{suffix}</span>"
  translation = wording.translations.get(language.code) else {
    if language.code != "de" { @untranslated.push_unique(wording) }
    return "<span class='pair'>{german}</span>"
  }

  direction = if language.is_right_to_left { "rtl" } else { "ltr" }
  other: Html = "<span lang='{language.code}' dir='{direction}'>{translation}{suffix}</span>"
  "<span class='pair'>{german}{other}</span>"
}

fn Writer.phrase(edit self, phrase: Phrase, number: Int? = none) -> Html {
  @pair(@family.language.wording(phrase), number)
}

// A name in bold, and its description if it has one.
fn Writer.label(edit self, label: Label) -> Html {
  name: Html = "<p><b>{@pair(label.name)}</b></p>"
  about = label.about else return name
  "{name}<p class='about'>{@pair(about)}</p>"
}

fn Writer.cover(edit self) -> Html {
  names = @family.people.map(person => isolated(person.name))
  var parts: List<Html> = [
    "<h1>{@phrase(:title)}</h1>\n<p><b><bdi>{@family.name}</bdi></b></p>\n",
    "<p class='owners'>{names}</p>\n<h2>{@phrase(:overview)}</h2>\n",
  ]

  if @map.visits.is_empty() {
    parts.push("<p>{@phrase(:idle)}</p>\n")
  } else {
    var offices = List<Html>()
    for visit in @map.visits {
      offices.push("<li>{@pair(@known.offices[visit.office].label.name)}</li>\n")
    }

    parts.push("<p>{@phrase(:intro)}</p>\n<ol>\n{offices}</ol>\n")
  }

  awaited = @awaited_lines()
  if not awaited.is_empty() {
    parts.push("<h2>{@phrase(:awaited)}</h2>\n{@paper_list(awaited)}")
  }

  if not @map.goals.is_empty() {
    parts.push("<h2>{@phrase(:goals)}</h2>\n{@paper_list(@goal_lines(@map.goals))}")
  }

  unmet = obstacles.unmet_goals(@map)
  if not unmet.is_empty() {
    parts.push("<h2>{@phrase(:open)}</h2>\n<p class='warning'>{@phrase(:advice)}</p>\n")
    parts.push(@paper_list(@goal_lines(unmet)))
  }

  "<header>\n{parts}</header>\n"
}

// Keeps a name in another script from reordering the text around it.
fn isolated(name: Str) -> Html { "<bdi>{name}</bdi> " }

fn Writer.goal_lines(self, goals: [DocumentId]) -> List<Line> {
  goals.map(goal => Line { document: @map.work.documents[goal] })
}

fn Writer.awaited_lines(self) -> List<Line> {
  @map.work.documents.filter_map(document => @family.awaited.get(document)
    .map(count => Line { document, count }))
}

fn Writer.visit(edit self, v: Size) -> Html {
  visit = @map.visits[v]
  office = @known.offices[visit.office]
  lines = @map.bring_along(v).map(item => Line {
    document: @map.work.documents[item.document],
    count: item.count,
    kept: item.kept,
    awaited_from: item.awaited_from,
  })

  checklist: Html = if lines.is_empty() {
    "<p>{@phrase(:nothing)}</p>\n"
  } else {
    @paper_list(lines, is_checklist: true)
  }

  var errands = List<Html>()
  for steps in visit.steps.chunks_by(step => @map.work.errands[step.errand].procedure) {
    errands.push(@procedure(steps))
  }

  """
    <section>
    <h2>{@phrase(:visit, v + 1)}</h2>
    {@label(office.label)}
    <p>{office.address}</p>
    <h3>{@phrase(:bring)}</h3>
    {checklist}<h3>{@phrase(:tasks)}</h3>
    <ol>
    {errands}</ol>
    </section>

    """
}

// One procedure, for the household or for each of the people who go through it one after another.
fn Writer.procedure(edit self, steps: [Step]) -> Html {
  work = @map.work
  errands = steps.map(step => work.errands[step.errand])
  names = errands.filter_map(errand => errand.person.map(id => isolated(@family.people[id].name)))
  var parts: List<Html> = [@label(@known.procedures[errands[0].procedure].label)]
  if names.is_empty() {
    parts.push("<p class='label'>{@phrase(:household)}</p>\n")
  } else {
    parts.push("<p class='label'>{@phrase(:people)}</p><p class='owners'>{names}</p>\n")
  }

  surrendered = steps.flat_map(step => step.uses.filter(use => use.is_surrendered))
  parts.push(@exchange(:surrender, surrendered.map(use => (use.document, Int(use.count)))))
  for phrase in [Phrase.receive, Phrase.post] {
    grants = errands.flat_map(
      errand => errand.grants.filter(grant => grant.is_by_post == (phrase == :post))
    )
    parts.push(@exchange(phrase, grants.map(grant => (grant.document, Int(grant.count)))))
  }

  "<li>{parts}</li>\n"
}

// The papers that cross the counter in one direction, under a heading.
fn Writer.exchange(edit self, heading: Phrase, copies: [(DocumentId, Int)]) -> Html {
  if copies.is_empty() { return "" }
  var totals = Map<DocumentId, Int>()
  for (id, count) in copies { totals.get_or_insert(id, 0) += count }
  lines = totals.map((id, count) => Line { document: @map.work.documents[id], count })
  "<p class='label'>{@phrase(heading)}</p>\n{@paper_list(lines)}"
}

// Names each paper once, with whose copies are meant, unless their warnings differ.
fn Writer.paper_list(edit self, lines: [Line], is_checklist: Bool = false) -> Html {
  var items = List<Html>()
  for _, alike in lines.group_by(
    line => (line.document.paper, line.count, line.kept, line.awaited_from)
  ) {
    first = alike[0]
    label = @known.papers[first.document.paper].label
    var parts: List<Html> = [
      if is_checklist { @label(label) } else { "<p>{@pair(label.name)}</p>" },
    ]
    owners = alike.map(line => @owner(line, is_checklist)).filter(text => not text.is_empty())
    if not owners.is_empty() {
      parts.push("<p class='owners'>{owners.map(text => isolated(text))}</p>")
    }

    if first.kept > 0 {
      number = if first.kept < first.count { some(first.kept) } else { none }
      parts.push("<p class='warning'>{@phrase(:kept, number)}</p>")
    }

    if first.awaited_from is some(request) {
      parts.push("<p class='warning'>{@phrase(:wait)}{@request(request)}</p>")
    }

    items.push("<li>{parts}</li>\n")
  }

  "<ul class='papers'>\n{items}</ul>\n"
}

fn Writer.request(edit self, request: Request) -> Html {
  match request {
    :earlier => @phrase(:earlier)
    :at_visit(v) => @phrase(:requested, v + 1)
  }
}

// Returns "☐ 2 × Amal", without the parts that say nothing.
fn Writer.owner(self, line: Line, is_checklist: Bool) -> Text {
  var words = List<Text>()
  if is_checklist { words.push("☐") }
  if is_checklist or line.count > 1 { words.push("{line.count} ×") }
  if line.document.owner is some(id) { words.push(@family.people[id].name) }
  words.join(" ")
}

fn Writer.volunteer_page(self, in_the_way: [Obstacle]) -> Html {
  narrator = Narrator { known: @known, family: @family, is_german: true }
  var parts = List<Html>()
  for obstacle in in_the_way {
    note = narrator.note(@map.work, obstacle)
    parts.push("<h3>{note.heading}</h3>\n")
    for line in note.lines { parts.push("<p>{line}</p>\n") }
  }

  "<section>\n<h2>Für die Beratung</h2>\n{parts}</section>\n"
}
