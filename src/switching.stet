// Switches requirements to better substitutes, once the visits are settled. Until then, choices are
// made with an eye to steps that may never be taken, and to an order that may still change.
//
// A switch is harmless if no goal is lost, every other use still has its copies, and no copy has to
// come by post any sooner.
import ./choosing
import ./paperwork { DocumentId, Paperwork, Use }
import ./roadmap { Step, Visit }

data Booklet { work: read Paperwork, goals: [DocumentId], visits: List<Visit> }

// Makes each harmless switch to a substitute that ranks higher. Returns none if there isn't one.
// This ends, since a switch spares a surrender or a wait, or else moves up the list.
pub fn improved(work: Paperwork, goals: [DocumentId], all: [Visit]) -> List<Visit>? {
  var booklet = Booklet { work, goals, visits: all }
  loop {
    before = copy booklet.visits
    for v in 0..all.size { booklet.switch_at(v) }
    if booklet.visits == before { break }
  }

  if booklet.visits == all { none } else { booklet.visits }
}

// Gives each requirement of a visit, in turn, its best harmless substitute.
fn Booklet.switch_at(edit self, v: Size) {
  for s in 0..@visits[v].steps.size {
    errand = @work.errands[@visits[v].steps[s].errand]
    for first, need in errand.needs {
      if need.choices.size == 1 or errand.is_joined(first) { continue }
      var end = first + 1
      while errand.is_joined(end) { end += 1 }
      @visits[v].steps[s].uses = @switched(v, @visits[v].steps[s], first, end)
    }
  }
}

// The step's uses, with the best harmless choices for the needs of one requirement. In a joint one,
// the household's paper wins if it's better for any member.
fn Booklet.switched(self, v: Size, step: Step, first: Size, end: Size) -> List<Use> {
  rest = Step { ..step, uses: copy step.uses[..first] + step.uses[end..] }
  var uses = copy step.uses
  for n in first..end {
    uses[n] = @work.errands[step.errand].needs[n].choices
        .filter(use => @is_harmless(use, step, rest))
        .min_by(use => (use.is_surrendered, @causes_wait(use, v, rest)))
      else panic("it's harmless to keep to a choice")
  }

  choosing.pooled(@work, step.errand, uses)
}

fn with_use(step: Step, use: Use) -> Step { Step { ..step, uses: step.uses + [use] } }

// Whether it's harmless if the `planned` step has this use beside the `rest` of its uses.
fn Booklet.is_harmless(self, use: Use, planned: Step, rest: Step) -> Bool {
  after = @arrivals(use.document, with_use(rest, use)) else return false
  before = @arrivals(use.document, planned) else panic("the planned visits are sound")
  every v, count in after { count <= before[v] }
}

// Whether a harmless use takes a copy that the visits up to `v` don't have to wait for anyway.
fn Booklet.causes_wait(self, use: Use, v: Size, rest: Step) -> Bool {
  @arrivals(use.document, with_use(rest, use))?.get(v) != @arrivals(use.document, rest)?.get(v)
}

// How many copies of the document have to have come by post for each visit, if one step is
// `changed`. Returns none if a step or a goal would then be short of a copy.
fn Booklet.arrivals(self, document: DocumentId, changed: Step) -> List<Int>? {
  var sent: Int = @work.awaited[document]
  var without_post = @work.held[document] - sent, come = 0, all = List<Int>()
  for visit in @visits {
    var posted = 0
    for planned in visit.steps {
      step = if planned.errand == changed.errand { changed } else { planned }
      var kept = 0
      for use in step.uses {
        if use.document != document { continue }
        come = max(come, step.count_asked(use) - without_post)
        if use.is_surrendered { kept += use.count }
      }

      without_post -= kept
      for grant in @work.errands[step.errand].grants {
        if grant.document != document { continue }
        if grant.is_by_post { posted += grant.count } else { without_post += grant.count }
      }
    }

    if come > sent { return none }
    sent += posted
    all.push(come)
  }

  if without_post + sent == 0 and @goals.has(document) { none } else { all }
}
