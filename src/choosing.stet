// What the searches for substitutes share: how to rank the choices that could meet a need, and how
// to turn a choice for each need into the uses of a whole step. Nothing here searches.
//
// A step gets its first substitutes from routes.stet and schedule.stet, as it's put in its place.
// Three modules may change them later, and each leaves the order of the steps as it finds it:
// - rehearsal.stet tries a few ways, to see whether a new order of the visits would gain anything.
// - substitutes.stet searches until it knows whether an appointment's order can work.
// - switching.stet takes substitutes that work, and improves them one requirement at a time.
import ./paperwork { ErrandId, Paperwork, Use }
import ./progress { Progress }

// The lower, the better. Showing a paper is better than surrendering one, and the planned surrender
// is the one that's known to be safe. After that, a paper is better if nobody has to wait for it.
pub fn rank(use: Use, planned: Use, at: Progress) -> (Bool, Bool, Bool) {
  is_risky = use.is_surrendered and use.shown() != planned.shown()
  (use.is_surrendered, is_risky, at.may_delay(use))
}

// `uses` has a choice for each need. Where one member has chosen a household paper for a joint
// requirement, it takes the place of the others' choices.
pub fn pooled(work: Paperwork, id: ErrandId, take uses: List<Use>) -> List<Use> {
  errand = work.errands[id]
  for n in reverse 1..uses.size {
    if errand.is_joined(n) and work.is_shared(uses[n]) and not work.is_shared(uses[n - 1]) {
      uses[n - 1] = uses[n]
    }
  }

  for n in 1..uses.size {
    if errand.is_joined(n) and work.is_shared(uses[n - 1]) { uses[n] = uses[n - 1].shown() }
  }

  uses
}

// Every way to run an errand with these choices for its needs. There can be too many to hold in a
// list.
pub type Ways {
  work: read Paperwork,
  id: ErrandId,
  choices: List<List<Use>>,
  picks: List<Size>,
  is_done: Bool,
}

// Each need's choices come in the order in which they're preferred.
pub fn Ways.new(work: Paperwork, id: ErrandId, take choices: List<List<Use>>) -> Ways {
  is_done = choices.any(uses => uses.is_empty())

  // So that no way comes up twice, it's the first member who chooses a household paper for all.
  for n in reverse 1..choices.size {
    if is_done or not work.errands[id].is_joined(n) { continue }
    shared = choices[n].filter(use => work.is_shared(use))
    is_preferred = work.is_shared(choices[n][0])
    if shared.size == choices[n].size {
      choices[n - 1].retain(use => work.is_shared(use))
    } else {
      choices[n].retain(use => not work.is_shared(use))
    }

    earlier = replace(edit choices[n - 1], [])
    choices[n - 1] = Set.of(if is_preferred { shared + earlier } else { earlier + shared }).keys()
  }

  Ways { work, id, picks: List.filled(choices.size, 0), choices, is_done }
}

pub fn Ways.current(self) -> List<Use>? {
  if @is_done { return none }
  pooled(@work, @id, List.filled_by(@picks.size, n => @choices[n][@picks[n]]))
}

// Moves past all the ways that begin with the same `count` choices as the current one.
pub fn Ways.skip(edit self, count: Size) {
  uses = @current() else return
  for edit pick in @picks[count..] { pick = 0 }
  for n in reverse 0..count {
    if @work.errands[@id].is_joined(n) and @work.is_shared(uses[n]) { continue }
    @picks[n] = (@picks[n] + 1) % @choices[n].size
    if @picks[n] > 0 { return }
  }

  @is_done = true
}
