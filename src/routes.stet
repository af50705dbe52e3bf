// Finds a route: errands, one after another, that lead to the goals. Offices and the post don't
// matter yet, since every step could be a visit of its own.
//
// Most errands can't spoil anything, so the search just runs them. It only tries alternatives where
// an office keeps a paper that may be needed again. There can be astronomically many of those, so
// it may give up, but if it says that there's no route, then there is none.
import ./budget
import ./household { PersonId }
import ./paperwork { Counts, DocumentId, Errand, ErrandId, Need, Paperwork, Use }
import ./roadmap { Step }
import ./choosing { Ways, pooled }

// What could be done if offices never kept a paper. No real route does more.
pub data Reach {
  supply: Counts,
  possible: List<ErrandId>,  // Each comes after those that make it possible.
  blocked: List<ErrandId>,
}

pub type Outcome = found(List<Step>) | impossible | gave_up

// How many failed attempts to allow: when a goal is at stake, and when only a shorter route is.
pub const thorough = 5_000
pub const quick = 100

// How long a series of searches may go on. Each is allowed `attempts` failed attempts, and may then
// use up half of what's left in the `reserve`. An attempt costs the reserve more in a large case,
// so it lasts about as long in any, though no clock is read.
pub data Patience { attempts: Int, reserve: Int = 0 }

// The reserve lasts a few seconds.
pub const patient = Patience { attempts: thorough, reserve: 400_000_000 }

data GaveUp {}

// A route takes no notice of the post, so a copy counts as `held` once it's been sent. `open` has
// the errands that haven't been run, and may still help.
data Position { held: Counts, open: List<ErrandId> }

type Search {
  work: read Paperwork,
  goals: List<DocumentId>,
  left: Patience,
  steps: List<Step> = [],
  dead_ends: Set<(List<ErrandId>, List<Int>)> = Set(),
  stuck: PersonId? = none,  // Whose goals the latest attempt failed at. None is the household.
}

// Looks for a route that runs only `allowed` errands. It may have steps that could be left out.
pub fn find(work: Paperwork, goals: [DocumentId], allowed: [ErrandId], attempts: Int) -> Outcome {
  var patience = Patience { attempts }
  patience.find(work, goals, allowed)
}

// The same search, as one of a series.
pub fn Patience.find(
  edit self,
  work: Paperwork,
  goals: [DocumentId],
  allowed: [ErrandId],
) -> Outcome {
  // Finishing with one person before the next lets different attempts meet in the same position.
  by_person = goals.sorted_by(goal => work.documents[goal].owner.map(id => Int(id)) else -1)
  share = @reserve / 2
  var search = Search { work, goals: by_person, left: Patience { ..self, reserve: share } }
  outcome: Outcome = {
    is_found = search.finish_from(Position { held: work.held_or_awaited, open: allowed })
    if is_found { :found(search.steps) } else { :impossible }
  } catch GaveUp(_) {
    :gave_up
  }

  @reserve -= share - search.left.reserve
  outcome
}

// Drops each step that a route is found without.
pub fn trimmed(work: Paperwork, goals: [DocumentId], take route: List<Step>) -> List<Step> {
  for errand in route.reversed().map(step => step.errand) {
    others = route.map(step => step.errand).filter(other => other != errand)
    if others.size == route.size { continue }
    if find(work, goals, others, quick) is :found(shorter) { route = shorter }
  }

  route
}

pub fn reach(work: Paperwork, held: Counts, errands: [ErrandId]) -> Reach {
  var found = Reach { supply: held, possible: [], blocked: errands }
  loop {
    before = found.possible.size
    for id in replace(edit found.blocked, []) {
      errand = work.errands[id]
      if errand.needs.all(need => need.is_met_by(found.supply)) {
        found.possible.push(id)
        for grant in errand.grants { found.supply[grant.document] += grant.count }
      } else {
        found.blocked.push(id)
      }
    }

    if found.possible.size == before { return found }
  }
}

// For each document, a number of copies that can't run short, whatever the open errands ask for.
fn Search.plenty(self, open: [ErrandId]) -> Counts {
  var plenty = Counts.filled(@work.documents, 0), shown = Counts.filled(@work.documents, 0)
  for goal in @goals { shown[goal] = 1 }
  for id in open {
    for need in @work.errands[id].needs {
      for use in need.choices {
        if use.is_surrendered {
          plenty[use.document] += use.count
        } else {
          shown[use.document] = max(shown[use.document], Size(use.count))
        }
      }
    }
  }

  for id: DocumentId, _ in @work.documents { plenty[id] += shown[id] }
  plenty
}

// Whether a use is possible now, and can't stand in the way of anything later.
fn spoils_nothing(use: Use, held: Counts, plenty: Counts) -> Bool {
  held[use.document] >= if use.is_surrendered { plenty[use.document] } else { use.count }
}

// Closes the errands that can't be run any more, and those whose results nothing is short of.
fn Search.narrow(self, edit at: Position) {
  possible = reach(@work, at.held, at.open).possible
  plenty = @plenty(possible)
  var is_short = SideTable<DocumentId, Bool>.filled(@work.documents, false)
  for goal in @goals { is_short[goal] = at.held[goal] < plenty[goal] }

  var helps = SideTable<ErrandId, Bool>.filled(@work.errands, false), has_grown = true
  while has_grown {
    has_grown = false
    for _, id in reverse possible {
      errand = @work.errands[id]
      if helps[id] or not errand.grants.any(grant => is_short[grant.document]) { continue }
      helps[id] = true
      has_grown = true
      for need in errand.needs {
        if need.choices.any(use => at.held[use.document] >= plenty[use.document]) { continue }
        for use in need.choices { is_short[use.document] = true }
      }
    }
  }

  at.open = possible.filter(id => helps[id])
}

fn Search.run(edit self, edit held: Counts, take step: Step) {
  @work.apply(edit held, step.errand, step.uses, with_post: true)
  @steps.push(step)
}

// Runs the errands that spoil nothing, and closes the useless ones, until there are none of either.
fn Search.settle(edit self, edit at: Position) {
  loop {
    before = at.open.size
    @narrow(edit at)
    plenty = @plenty(at.open)
    for id in replace(edit at.open, []) {
      needs = @work.errands[id].needs
      uses = needs.filter_map(
        need => need.choices.first_where(use => spoils_nothing(use, at.held, plenty))
      )
      if uses.size == needs.size {
        @run(edit at.held, Step { errand: id, uses: pooled(@work, id, uses) })
      } else {
        at.open.push(id)
      }
    }

    if at.open.size == before { return }
  }
}

// Adds the steps that reach the goals, or else leaves the steps as they were and returns false.
fn Search.finish_from(edit self, take at: Position) -> Bool {
  start = @steps.size
  @settle(edit at)
  missing = @goals.first_where(goal => at.held[goal] == 0) else return true

  if @goals.first_where(goal => at.held[goal] == 0 and @issuers(at, goal).is_empty())
      is some(lost) {
    @stuck = @work.documents[lost].owner
  } else if @try_contenders(at, missing) {
    return true
  }

  @steps.truncate(start)
  false
}

fn Search.try_contenders(edit self, at: Position, missing: DocumentId) -> Bool {
  // Spare copies make no difference to what can still be done.
  plenty = @plenty(at.open)
  key = (
    copy at.open,
    List.filled_by(plenty.items.size, d => min(at.held.items[d], plenty.items[d])),
  )
  @stuck = @work.documents[missing].owner
  if @dead_ends.has(key) or budget.is_overdrawn(@work, @goals, at.held, at.open) { return false }

  settled = @steps.size
  var cleared = List<PersonId?>()
  for id in @contenders(at, missing) {
    var ways = ways_to_run(@work, id, at.held, plenty)
    while ways.current() is some(uses) {
      if paperwork.can_afford(uses, at.held) {
        var next = Position { held: at.held, open: at.open.filter(other => other != id) }
        @run(edit next.held, Step { errand: id, uses })
        if @finish_from(next) { return true }
        @steps.truncate(settled)

        // Without this, one person's failure would be met again after every choice of the others.
        if not cleared.has(@stuck) {
          if @fails_alone(at, @stuck) { return false }
          cleared.push(@stuck)
        }
      }

      @count_failed_attempt(at)
      ways.skip(@choices_to_blame(at, id, uses))
    }
  }

  @dead_ends.add(key)
  false
}

// These uses have failed. Returns how many of the first ones are enough to make any way fail, so
// that one member's bad choice isn't tried with every choice of those who come after.
fn Search.choices_to_blame(self, at: Position, id: ErrandId, uses: [Use]) -> Size {
  List.filled_by(uses.size, n => n).partition_point(n => not @is_doomed(at, id, uses[..n]))
}

// If this is true, there's no route that goes on with the errand, even if it needs only these uses.
fn Search.is_doomed(self, at: Position, id: ErrandId, uses: [Use]) -> Bool {
  if not paperwork.can_afford(uses, at.held) { return true }
  var held = copy at.held
  @work.apply(edit held, id, uses, with_post: true)
  ahead = reach(@work, held, at.open.filter(other => other != id))
  @goals.any(goal => ahead.supply[goal] == 0)
    or budget.is_overdrawn(@work, @goals, held, ahead.possible)
}

fn Search.count_failed_attempt(edit self, at: Position) {
  if @left.attempts > 0 {
    @left.attempts -= 1
    return
  }

  // An attempt looks at every document, and takes about ten times as long over an errand or a need.
  cost = @work.documents.size + 10 * at.open.sum(id => 1 + @work.errands[id].needs.size)
  if cost > @left.reserve { fail GaveUp {} }
  @left.reserve -= cost
}

// Whether one person's goals are out of reach from here, even if all the other goals are dropped.
fn Search.fails_alone(edit self, at: Position, owner: PersonId?) -> Bool {
  goals = @goals.filter(goal => @work.documents[goal].owner == owner)
  if goals.size == @goals.size { return false }
  var alone = Search { work: @work, goals, left: @left }
  is_found = alone.finish_from(at) catch gave_up {
    @left = alone.left
    fail gave_up
  }

  @left = alone.left
  not is_found
}

fn Search.issuers(self, at: Position, document: DocumentId) -> List<ErrandId> {
  at.open.filter(id => @work.errands[id].issues(document))
}

// The errands that are worth trying next. If there's a route from here, there's one that begins
// with one of them (they're a "stubborn set"), so unrelated errands aren't tried in every order.
fn Search.contenders(self, at: Position, missing: DocumentId) -> List<ErrandId> {
  var found = @issuers(at, missing), next = 0
  while found.get(next) is some(id) {
    next += 1
    needs = @work.errands[id].needs
    if needs.first_where(need => not need.is_met_by(at.held)) is some(unmet) {
      // It has to wait for one of these.
      for use in unmet.choices {
        for other in @issuers(at, use.document) { found.push_unique(other) }
      }

      continue
    }

    for need in needs {
      if need.choices.any(use => not use.is_surrendered and use.is_in(at.held)) { continue }

      // It may be better to fetch another choice first, or to let others use this one first.
      for use in need.choices {
        for other in at.open {
          errand = @work.errands[other]
          if errand.issues(use.document) or (use.is_surrendered and errand.accepts(use.document)) {
            found.push_unique(other)
          }
        }
      }
    }
  }

  found
}

// The ways to meet an errand's needs with what's held. A choice that spoils nothing makes the
// others pointless.
fn ways_to_run(work: Paperwork, id: ErrandId, held: Counts, plenty: Counts) -> Ways {
  choices = work.errands[id].needs.map(need => {
    safe = need.choices.filter(use => spoils_nothing(use, held, plenty))
    if safe.is_empty() { need.choices.filter(use => use.is_in(held)) } else { copy safe[..1] }
  })

  Ways(work, id, choices)
}
