import random
import ./cases
import ./model

fn route(papers: Str, procedures: [Str], people: Str) -> Text {
  case = cases.of(papers, procedures, people)
  outcome = find(case.work, case.work.goals, case.work.all_errands(), thorough)
  expect outcome is not :gave_up
  :found(found) = outcome else return "no route"
  trimmed(case.work, case.work.goals, found).map(step => case.errand(step.errand)).join(" ")
}

const chain: [Str] = [
  "bank at a for each person; needs: show REGISTERED, show pass or show card; gives: account",
  "embassy at b for each person; gives: pass",
  "register at c for household; gives: REGISTERED",
  "library at d for each person; gives: ticket",
]

test "a route has what the goals need, and nothing else" {
  papers = "account pass card ticket REGISTERED"
  expect route(papers, chain, "; wants: account\nadult Ann; holds: card\nadult Bo")
    == "embassy/Bo register bank/Ann bank/Bo"
  expect route(papers, chain, "\nadult Ann; holds: account; wants: account") == ""
  expect route(papers, chain, "\nadult Ann; wants: card") == "no route"
}

test "a substitute breaks a circle" {
  procedures: [Str] = [
    "rent at a for each person; needs: show account or show cash; gives: lease",
    "bank at b for each person; needs: show lease; gives: account",
  ]

  expect route("lease account cash", procedures, "\nadult Ann; wants: account") == "no route"
  expect route("lease account cash", procedures, "\nadult Ann; holds: cash; wants: account")
    == "rent/Ann bank/Ann"
}

test "a paper is shown everywhere before it's surrendered" {
  procedures: [Str] = [
    "swap at a for each person; needs: surrender visa; gives: permit",
    "bank at b for each person; needs: show visa; gives: account",
  ]

  expect route(
    "visa permit account",
    procedures,
    "\nadult Ann; holds: visa; wants: permit, account",
  ) == "bank/Ann swap/Ann"
  expect route("visa permit account", procedures, "\nadult Ann; holds: visa; wants: permit, visa")
    == "no route"
}

test "the only copy goes to the office that accepts nothing else" {
  procedures: [Str] = [
    "first at a for each person; needs: surrender original or surrender duplicate; gives: x",
    "second at b for each person; needs: surrender original; gives: y",
    "notary at c for each person; needs: show original; gives: duplicate",
  ]

  expect route("original duplicate x y", procedures, "\nadult Ann; holds: original; wants: x, y")
    == "notary/Ann first/Ann second/Ann"
}

test "a surrendered paper is fetched again, but only once" {
  procedures: [Str] = [
    "one at a for each person; needs: surrender 2 photo; gives: x",
    "two at b for each person; needs: surrender 2 photo; gives: y",
    "studio at c for each person; gives: 3 photo",
  ]

  expect route("photo x y", procedures, "\nadult Ann; holds: photo; wants: x, y")
    == "studio/Ann one/Ann two/Ann"
  expect route("photo x y", procedures, "\nadult Ann; wants: x, y") == "no route"
}

test "there's a route exactly if trying everything finds one, and it has no step to spare" {
  var with_route = 0

  // In the last town, it takes many attempts to find the route without a step.
  for seed in List.filled_by(1500, n => n) + [6478] {
    town = model.town(u64(seed))
    work = town.case.work
    outcome = find(work, work.goals, work.all_errands(), thorough)
    expect outcome is not :gave_up
    expect (seed, outcome is :found(_)) == (seed, town.can_reach(town.goals, town.jobs))

    :found(found) = outcome else continue
    steps = trimmed(work, work.goals, found)
    visits =
      steps.map(step => roadmap.Visit { office: work.errands[step.errand].office, steps: [step] })
    expect roadmap.checked(work, work.goals, visits) is not none

    names = steps.map(step => town.case.errand(step.errand))
    for spared in names {
      others = town.jobs.filter(job => names.has(job.name) and job.name != spared)
      expect (seed, town.can_reach(town.goals, others)) == (seed, false)
    }

    with_route += 1
  }

  expect with_route > 400
}

test "a large household is never told that there's no route to what a random one led to" {
  set_time_limit(120s)
  var gave_up = 0
  for seed in 0..300 {
    city = model.city(u64(seed))
    work = city.case.work
    folder = city.wander(u64(seed))
    goals = List
      .filled_by(work.documents.size, n => DocumentId.at(work.documents, n))
      .filter(id => model.has_all(folder, [city.case.document(id)]))

    outcome = find(work, goals, work.all_errands(), thorough)
    expect (seed, outcome is :impossible) == (seed, false)
    if outcome is :gave_up { gave_up += 1 }
  }

  expect gave_up == 0
}

test "an errand that's possible now may have to wait for a substitute" {
  procedures: [Str] = [
    "apply at a for each person; needs: surrender original or surrender duplicate; gives: x",
    "late at b for each person; needs: show x, surrender voucher; gives: duplicate",
    "notary at c for each person; needs: surrender voucher; gives: duplicate",
  ]

  people = "\nadult Ann; holds: original, voucher; wants: x, original"
  expect route("original duplicate voucher x", procedures, people) == "notary/Ann apply/Ann"
}

test "one person's dead end isn't tried against every choice of the others" {
  procedures: [Str] = [
    "one at a for each person; needs: surrender red or surrender blue; gives: x",
    "two at a for each person; needs: surrender red or surrender blue, show X; gives: y",
    "three at a for each child; needs: surrender red or surrender blue; gives: z",
    "all at b for household; needs: show x; gives: X",
  ]

  people = "; holds: red, blue; wants: X, y{cases.adults(24)}\nchild Bo; wants: z"
  expect route("red blue x y z X", procedures, people) == "no route"
}

test "a household errand with a choice for each of many members is run without listing them all" {
  procedures: [Str] = [
    "all at a for household; needs: surrender red or surrender blue; gives: X",
    "own at b for each person; needs: show X, surrender red or surrender blue; gives: y",
  ]

  expect route("red blue X y", procedures, "; holds: red, blue; wants: y{cases.adults(40)}")
      .words()
      .count()
    == 41
}

test "seven people who each have a copy to hand in keep their originals for later" {
  either = "surrender pass or surrender pass-copy, surrender deed or surrender deed-copy"
  procedures: [Str] = [
    "first at a for household; needs: {either}; gives: X",
    "second at b for household; needs: show X, show pass, show deed, {either}; gives: Y",
  ]

  people = "; holds: pass, pass-copy, deed, deed-copy; wants: Y{cases.adults(7)}"
  expect route("pass pass-copy deed deed-copy X Y", procedures, people) == "first second"
}

// Four procedures, most of them for the household, that ask each member for personal papers. Each
// gives a receipt, and the next one has to see it.
fn relay(seed: u64) -> List<Text> {
  var rng = random.new(seed)
  List.filled_by(4, n => {
    subject = if rng.below(5) < 3 { "household" } else { "each person" }
    var line = "p{n} at hall for {subject}; gives: got{n}"
    if n > 0 { line.add("; needs: show got{n - 1}") }
    for _ in 0..=rng.below(2) {
      var papers = ["a", "b", "c", "d"]
      rng.shuffle(edit papers)
      choices = papers[..1 + rng.below(2)].map(
        paper => "{if rng.below(4) == 0 { "show" } else { "surrender" }} {paper}"
      )
      line.add("; needs: {choices.join(" or ")}")
    }

    line
  })
}

test "seven people who each hold the same papers have a route if one of them alone has" {
  set_time_limit(120s)
  var with_route = 0
  for seed in 0..4000 {
    lines = relay(u64(seed))
    outcomes = [1, 7].map(size => {
      people = "; holds: a, b, c, d; wants: got3{cases.adults(size)}"
      work = cases.of("a b c d got0 got1 got2 got3", lines.map(line => line[..]), people).work
      find(work, work.goals, work.all_errands(), thorough) is :found(_)
    })

    expect (seed, outcomes[1]) == (seed, outcomes[0])
    if outcomes[0] { with_route += 1 }
  }

  expect with_route > 500
}

test "searches share one reserve, and each leaves at least half of it to the next" {
  set_time_limit(120s)
  var gave_up = 0, rescued = 0
  for seed in 0..8000 {
    work = model.village(u64(seed)).case.work

    // Half of this pays for at least one attempt in any village.
    var patience = Patience { attempts: 0, reserve: 3000 }
    is_hard = find(work, work.goals, work.all_errands(), 0) is :gave_up
    for _ in 0..5 {
      before = patience.reserve
      outcome = patience.find(work, work.goals, work.all_errands())
      expect 2 * patience.reserve >= before and (patience.reserve < 3000) == is_hard
      if outcome is :gave_up {
        gave_up += 1
      } else {
        expect outcome == find(work, work.goals, work.all_errands(), thorough)
        if is_hard { rescued += 1 }
      }
    }
  }

  expect gave_up > 10 and rescued > 10
}
