// Switches requirements to better substitutes, once the visits are settled. Until then, choices are
// made with an eye to steps that may never be taken, and to an order that may still change.
//
// A switch is harmless if no goal is lost, every other use still has its copies, and no copy has to
// come by post any sooner.
//
// Unlike rehearsal.stet and substitutes.stet, this doesn't search, so it can't give up. It keeps no
// Progress either: a switch touches few documents, so it follows each of those alone, and counts
// how many of its copies have to have come by post, whether they're awaited or newly sent.
import ./choosing
import ./paperwork { DocumentId, Paperwork, Use }
import ./roadmap { Step, Visit, are_alike }

// The visits as they stand, with the switches that have been made so far.
data Itinerary { work: read Paperwork, goals: [DocumentId], visits: List<Visit> }

// A requirement that has substitutes. It's the needs from `first` up to `end` of one step.
data Place { visit: Size, step: Size, first: Size, end: Size }

// Makes each harmless switch to a substitute that ranks higher. Returns none if there isn't one.
// This ends, since a switch spares a surrender or a wait, or else moves up the list.
pub fn improved(work: Paperwork, goals: [DocumentId], all: [Visit]) -> List<Visit>? {
  // A switch never adds a visit or an errand.
  claim if result is some(visits) { are_alike(all, visits) }

  var itinerary = Itinerary { work, goals, visits: all }
  places = itinerary.places()
  loop {
    before = copy itinerary.visits
    for v in 0..all.size {
      itinerary.spare_waits(v, places.filter(place => place.visit == v))
    }

    for place in places { itinerary.switch(place) }
    if itinerary.visits == before { break }
  }

  if itinerary.visits == all { none } else { itinerary.visits }
}

fn Itinerary.places(self) -> List<Place> {
  var found = List<Place>()
  for v, visit in @visits {
    for s, step in visit.steps {
      errand = @work.errands[step.errand]
      for n, need in errand.needs {
        if errand.is_joined(n) {
          found[found.size - 1].end += 1
        } else if need.choices.size > 1 {
          found.push(Place { visit: v, step: s, first: n, end: n + 1 })
        }
      }
    }
  }

  found
}

fn Itinerary.documents_at(self, place: Place) -> List<DocumentId> {
  @visits[place.visit].steps[place.step].uses[place.first..place.end].map(use => use.document)
}

// Requirements that share a letter each take it as waited for anyway. So they're switched away from
// it together, and that stands if it spares a wait.
fn Itinerary.spare_waits(edit self, v: Size, places: [Place]) {
  claim are_alike(old @visits, @visits)

  for document in Set.of(places.flat_map(place => @documents_at(place))) {
    come = @planned_arrivals(document)
    if come[v] == (come.get(v - 1) else 0) { continue }
    planned = copy @visits[v]
    for place in places {
      if @documents_at(place).has(document) { @switch(place, shunned: document) }
    }

    if @planned_arrivals(document)[v] == come[v] { @visits[v] = planned }
  }
}

// Gives a requirement its best harmless substitute. In a joint one, the household's paper wins if
// it's better for any member. A `shunned` document ranks as one that has to be waited for.
fn Itinerary.switch(edit self, place: Place, shunned: DocumentId? = none) {
  claim are_alike(old @visits, @visits)

  step = @visits[place.visit].steps[place.step]
  rest = Step { ..step, uses: copy step.uses[..place.first] + step.uses[place.end..] }
  var uses = copy step.uses
  for n in place.first..place.end {
    choices = @work.errands[step.errand].needs[n].choices.filter(use => @is_harmless(use, rest))
    best = choices.min_by(
      use => (use.is_surrendered, shunned == use.document or @causes_wait(use, place.visit, rest))
    )
    uses[n] = best else panic("it's harmless to keep to a choice")
  }

  @visits[place.visit].steps[place.step].uses = choosing.pooled(@work, step.errand, uses)
}

fn with_use(step: Step, use: Use) -> Step { Step { ..step, uses: step.uses + [use] } }

// Whether it's harmless if a step has this use beside the `rest` of its uses.
fn Itinerary.is_harmless(self, use: Use, rest: Step) -> Bool {
  after = @arrivals(use.document, with_use(rest, use)) else return false
  before = @planned_arrivals(use.document)
  every v, count in after { count <= before[v] }
}

// Whether a harmless use takes a copy that the visits up to `v` don't have to wait for anyway.
fn Itinerary.causes_wait(self, use: Use, v: Size, rest: Step) -> Bool {
  @arrivals(use.document, with_use(rest, use))?.get(v) != @arrivals(use.document, rest)?.get(v)
}

fn Itinerary.planned_arrivals(self, document: DocumentId) -> List<Int> {
  @arrivals(document, none) else panic("the planned visits are sound")
}

// How many copies of the document have to have come by post for each visit, if one step is
// `changed`. Returns none if a step or a goal would then be short of a copy.
fn Itinerary.arrivals(self, document: DocumentId, changed: Step?) -> List<Int>? {
  var sent: Int = @work.awaited[document]
  var without_post = @work.held_or_awaited[document] - sent, come = 0, all = List<Int>()
  for visit in @visits {
    var posted = 0
    for planned in visit.steps {
      step = if changed is some(other) and other.errand == planned.errand { other } else { planned }
      var kept = 0
      for use in step.uses {
        if use.document != document { continue }
        come = max(come, step.count_asked(use) - without_post)
        if use.is_surrendered { kept += use.count }
      }

      without_post -= kept
      for grant in @work.errands[step.errand].grants {
        if grant.document != document { continue }
        if grant.is_by_post { posted += grant.count } else { without_post += grant.count }
      }
    }

    if come > sent { return none }
    sent += posted
    all.push(come)
  }

  if without_post + sent == 0 and @goals.has(document) { none } else { all }
}
