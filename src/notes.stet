// Puts an obstacle into words for a volunteer: German in the booklet, and English in the terminal.
// Papers and procedures keep their German names in both, since those are what an office knows.
import ./catalog { Catalog, PaperId, ProcedureId }
import ./causes { Cause, Choice, Demand, Link, Shortage }
import ./household { Document, Household }
import ./obstacles { Obstacle }
import ./paperwork { Paperwork }

pub data Note { heading: Text, lines: List<Text> }

pub data Narrator { known: read Catalog, family: read Household, is_german: Bool }

fn Narrator.say(self, german: Str, english: Str) -> Text {
  if @is_german { german } else { english }
}

fn Narrator.quoted(self, name: Str) -> Text { @say("„{name}“", "\"{name}\"") }

fn Narrator.paper(self, id: PaperId) -> Text { @quoted(@known.papers[id].label.name.german) }

fn Narrator.procedure(self, id: ProcedureId) -> Text {
  procedure = @known.procedures[id]
  "{@quoted(procedure.label.name.german)} ({@known.offices[procedure.office].label.name.german})"
}

fn Narrator.document(self, document: Document) -> Text {
  paper = @paper(document.paper)
  if document.owner is some(id) { "{paper} ({@family.people[id].name})" } else { paper }
}

fn Narrator.choice(self, choice: Choice) -> Text {
  paper = @paper(choice.paper)
  if choice.count == 1 { paper } else { "{choice.count} × {paper}" }
}

fn Narrator.link(self, link: Link) -> Text {
  paper = @paper(link.paper)
  procedure = @procedure(link.procedure)
  accepted = link.accepted.map(choice => @choice(choice)).join(@say(" oder ", " or "))
  substitutes = match link.accepted.size {
    1 => @say("Ein Ersatz ist nicht eingetragen.", "No substitute is recorded.")
    else => @say("Nichts davon ist zu bekommen.", "None of these can be had.")
  }

  @say(
    "{paper} gibt es über {procedure}. Dafür braucht man {accepted}. {substitutes}",
    "{paper} comes from {procedure}, which needs {accepted}. {substitutes}",
  )
}

fn Narrator.circle(self, links: Set<Link>) -> Note {
  var lines = links.map(link => @link(link))
  lines.push(
    @say(
      "Bitte fragen Sie diese Stellen, ob eine von ihnen einen Ersatz annimmt.",
      "Please ask these offices whether one of them will accept a substitute.",
    )
  )

  Note { heading: @say("Die Anforderungen drehen sich im Kreis", "Circular requirements"), lines }
}

fn Narrator.shortage(self, shortage: Shortage) -> Note {
  paper = @paper(shortage.paper)
  var lines = shortage.kept_by.map(
    id => @say("Es wird einbehalten bei {@procedure(id)}.", "It's kept by {@procedure(id)}.")
  )
  for id in shortage.shown_to {
    lines.push(
      @say("Es ist vorzuzeigen bei {@procedure(id)}.", "It has to be shown for {@procedure(id)}.")
    )
  }

  if shortage.is_goal {
    lines.push(
      @say(
        "Der Haushalt möchte es am Ende noch haben.",
        "The household wants to hold it at the end.",
      )
    )
  }

  lines.push(
    @say(
      "Bitte fragen Sie nach einem weiteren Exemplar, oder ob eine Kopie genügt.",
      "Please ask for another one, or whether a photocopy will do.",
    )
  )

  Note {
    heading: @say(
      "{paper} wird nach der Abgabe noch gebraucht",
      "{paper} is still needed after it's surrendered",
    ),
    lines,
  }
}

fn Narrator.too_few(self, id: PaperId, demands: Set<Demand>, available: Size) -> Note {
  var lines = demands.map(demand => {
    procedure = @procedure(demand.procedure)
    @say("{procedure} verlangt {demand.count}.", "{procedure} asks for {demand.count}.")
  })

  lines.push(@say("Zu bekommen: {available}.", "Obtainable: {available}."))
  paper = @paper(id)
  Note { heading: @say("{paper} reicht nicht aus", "There aren't enough of {paper}"), lines }
}

fn Narrator.issued_already(self, id: PaperId, sources: [ProcedureId]) -> Note {
  var lines = sources.map(source => {
    procedure = @procedure(source)
    @say(
      "Es kommt von {procedure}, und das ist schon erledigt.",
      "It comes from {procedure}, which is done.",
    )
  })

  lines.push(
    @say(
      "Bitte fragen Sie, ob es verloren, abgegeben oder noch in der Post ist.",
      "Please ask whether it's lost, handed in or still in the post.",
    )
  )

  paper = @paper(id)
  Note { heading: @say("{paper} wurde schon ausgestellt", "{paper} was issued already"), lines }
}

fn Narrator.cause(self, cause: Cause) -> Note {
  match cause {
    :circle(links) => @circle(links)
    :surrendered(shortage) => @shortage(shortage)
    :undecided => Note {
      heading: @say("Die Suche wurde abgebrochen", "The search was given up"),
      lines: [
        @say(
          "Es gibt zu viele Möglichkeiten, knappe Papiere zu verteilen. Vielleicht gibt es einen Weg. Bitte versuchen Sie es mit weniger Zielen.",
          "There are too many ways to share out scarce papers. There may be a route, so please try with fewer goals.",
        ),
      ],
    }
    :unsure => Note {
      heading: @say("Die Gründe sind nicht sicher", "The reasons aren't certain"),
      lines: [
        @say(
          "Die Suche nach den Gründen wurde abgebrochen. Vielleicht sind weniger Papiere knapp als genannt, oder ein Kreis von Anforderungen fehlt hier.",
          "The search for the reasons was given up. Fewer papers may be short than are named, or circular requirements may have been missed.",
        ),
      ],
    }
    :not_issued(paper) => Note {
      heading: @say("{@paper(paper)} fehlt", "{@paper(paper)} is missing"),
      lines: [
        @say(
          "Kein eingetragenes Verfahren stellt es in diesem Fall aus.",
          "No recorded procedure issues it in this case.",
        ),
      ],
    }
    :issued_already(paper, sources) => @issued_already(paper, sources)
    :too_few(paper, demands, available) => @too_few(paper, demands, available)
  }
}

pub fn Narrator.note(self, work: Paperwork, obstacle: Obstacle) -> Note {
  var note = @cause(obstacle.cause)
  if not obstacle.people.is_empty() {
    names = obstacle.people.map(id => @family.people[id].name).join(", ")
    note.lines.push(@say("Betrifft: {names}", "Concerns: {names}"))
  }

  goals = obstacle.goals.map(goal => @document(work.documents[goal])).join(", ")
  note.lines.push(@say("Deshalb offen: {goals}", "Holds up: {goals}"))
  note
}
