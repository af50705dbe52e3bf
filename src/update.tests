import ./cases { Case }
import ./model { Copies, Folder, Town }
import ./planner
import ./plans { as_copies, as_job }

fn updated(case: Case, text: Str, map: Roadmap, made: Size) -> Text {
  file_after(case.known, case.family, Source { file: "household", text }, map, made)
}

fn after(text: Str, made: Size) -> Text {
  procedures: [Str] = [
    "collect at hall for each person; needs: surrender letter; gives: card",
    "apply at hall for each person; needs: surrender photo; posts: 2 letter, RECEIPT",
    "marry at hall for household; only with: a child; gives: RECEIPT",
  ]

  known = cases.of("photo letter card RECEIPT", procedures, "; wants: card\nadult Ann").known
  case = cases.with_file(known, text)
  updated(case, text, planner.plan(case.work).map, made)
}

test "only the copies that the visits needed have come, and lists are in the catalog's order" {
  top = "household H\n language: de\n wants: card\n"
  file = "{top} done: marry\nadult Ann\n holds: 3 photo\n"
  expect after(file, 1) == """
    household H
      awaits: RECEIPT
      done: marry
     language: de
     wants: card
    adult Ann
      holds: 2 photo
      awaits: 2 letter
      done: apply

    """

  expect after(file, 2)
    .ends_with("  holds: 2 photo, card\n  awaits: letter\n  done: collect, apply\n")
}

test "every other line stays as it was written" {
  ending = each("\n", "\r\n")
  before = [
    "\u{feff}# holds: nothing",
    "household  H ",
    "\tlanguage : de",
    "   holds : photo",
    "",
    "\u{200f}adult Ann",
    "  # done: apply",
    "\u{200f} awaits: card",
    "  wants: card,card",
    "  awaits: letter",
    "",
    "adult Bo",
  ]

  expect after(before.join(ending) + ending, 0).split_text(ending).list() == [
    "\u{feff}# holds: nothing",
    "household  H ",
    "\tlanguage : de",
    "",
    "\u{200f}adult Ann",
    "  holds: photo",
    "  awaits: letter, card",
    "  # done: apply",
    "  wants: card,card",
    "",
    "adult Bo",
    "  holds: photo",
    "",
  ]
}

test "a heading may be the last line, and have no ending" {
  expect after("household H\n language: de\n holds: card\n wants: card\nadult Ann", 0)
    == "household H\n language: de\n wants: card\nadult Ann\n  holds: card\n"
}

// Makes the first visits, with a post so slow that a copy comes only once a step is short of it.
fn after_slow_post(town: Town, map: Roadmap, made: Size) -> Town {
  var later = town
  for visit in map.visits[..made] {
    var post = List<Copies>()
    for step in visit.steps {
      uses = as_copies(town.case, step.uses)

      for use in uses {
        asked = max(use.count, model.handed_in(uses).get(use.name) else 0)
        while (later.held.get(use.name) else 0) < asked {
          expect later.awaited[use.name] > 0
          later.awaited[use.name] -= 1
          later.held.increment(use.name)
        }
      }

      job = as_job(town, step)
      later.held = model.presented(later.held, uses) else panic("the copies have come")
      model.receive(edit later.held, job.results.filter(result => not result.is_marked))
      post.append(job.results.filter(result => result.is_marked))
      later.done.push(job)
      if later.appointment == job.office { later.appointment = none }
    }

    model.receive(edit later.awaited, post)
  }

  later.held.retain((_, count) => count > 0)
  later.awaited.retain((_, count) => count > 0)
  later
}

test "the updated file says where the family stands, and its booklet promises the same goals" {
  set_time_limit(180s)
  has_appointment = each(false, true)
  var compared = 0
  for seed in 0..1500 {
    var town = match seed % 30 {
      0 => model.city(u64(seed))
      1..=9 => model.hamlet(u64(seed))
      10..=19 => model.borough(u64(seed))
      else => model.village(u64(seed))
    }

    if seed % 7 < 4 { town = town.halfway(u64(seed)) }
    if has_appointment { town = town.with_any_appointment(u64(seed)) }
    first = planner.plan(town.case.work)
    for made in 0..=first.map.visits.size {
      text = updated(town.case, town.file(), first.map, made)
      case = cases.with_file(town.case.known, text)
      expected = cases.with_file(case.known, after_slow_post(town, first.map, made).file()).family
      expect (seed, case.family.held, case.family.awaited)
        == (seed, expected.held, expected.awaited)
      expect Set.of(case.family.done) == Set.of(expected.done)
      expect (seed, case.family.appointment) == (seed, expected.appointment)

      second = planner.plan(case.work)
      expect updated(case, text, second.map, 0) == text
      if not first.undecided.is_empty() or not second.undecided.is_empty() { continue }
      expect (seed, second.map.goals.map(goal => case.document(goal)))
        == (seed, first.map.goals.map(goal => town.case.document(goal)))
      compared += 1
    }
  }

  expect compared > 3000
}
