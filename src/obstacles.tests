import random
import ./cases { Case }
import ./catalog { PaperId }
import ./causes { Link }
import ./model { Copies, Job }
import ./planner

fn describe(case: Case, cause: Cause) -> Text {
  papers = case.known.papers.map(paper => paper.label.id)
  procedures = case.known.procedures.map(procedure => procedure.label.id)
  match cause {
    :circle(links) => links
      .map(link => {
        accepted = link.accepted.map(choice => papers[Int(choice.paper)]).join("|")
        "{papers[Int(link.paper)]} from {procedures[Int(link.procedure)]} needs {accepted}"
      })
      .join("; ")
    :undecided => "undecided"
    :unsure => "unsure"
    :not_issued(paper) => "no {papers[Int(paper)]}"
    :issued_already(paper, sources) =>
      "{papers[Int(paper)]} gone ({sources.map(id => procedures[Int(id)]).join(" ")})"
    :too_few(paper, demands, available) => {
      needed = demands.map(demand => "{demand.count}").join("|")
      "{available} of {needed} {papers[Int(paper)]}"
    }
    :surrendered(shortage) => {
      kept = shortage.kept_by.map(id => procedures[Int(id)]).join(" ")
      shown = shortage.shown_to.map(id => procedures[Int(id)]).join(" ")
      "{papers[Int(shortage.paper)]} kept ({kept}) shown ({shown}) wanted {shortage.is_goal}"
    }
  }
}

// Each obstacle as "cause: people: goals".
fn explained(papers: Str, procedures: [Str], people: Str) -> List<Text> {
  case = cases.of(papers, procedures, people)
  explain(planner.plan(case.work)).map(obstacle => {
    names = obstacle.people.map(id => case.family.people[id].name).join(" ")
    goals = obstacle.goals.map(goal => case.document(goal)).join(" ")
    "{describe(case, obstacle.cause)}: {names}: {goals}"
  })
}

const circle: [Str] = [
  "hire at firm for each person; needs: show account; gives: job",
  "bank at bank for each person; needs: show address, show pass; gives: account",
  "register at hall for each person; needs: show lease; gives: address",
  "rent at estate for each person; needs: show account or show cash; gives: lease",
]

test "a circle is spelled out once, with everyone in it and the substitute that's missing" {
  people = "; holds: pass; wants: job\nadult Ann\nadult Bo; wants: lease\nadult Cy; holds: cash"
  expect explained("job account address lease pass cash", circle, people) == [
    "account from bank needs address; address from register needs lease; "
      + "lease from rent needs account|cash: Ann Bo: job/Ann job/Bo lease/Bo",
    "no cash: Ann Bo: job/Ann job/Bo lease/Bo",
  ]
}

test "a circle with a way in isn't reported" {
  papers = "job account address lease pass cash"
  expect explained(papers, circle, "; holds: pass, cash; wants: job\nadult Ann").is_empty()
  expect explained(papers, circle, "; holds: lease; wants: job\nadult Ann")
    == ["no pass: Ann: job/Ann"]
}

test "a paper that needs itself is a circle" {
  renew = "renew at hall for each person; needs: surrender pass; gives: pass"
  expect explained("pass", [renew], "; wants: pass\nadult Ann")
    == ["pass from renew needs pass: Ann: pass/Ann"]
}

test "a paper that isn't issued to this person, or not often enough" {
  apply = "apply at hall for each adult; needs: surrender 2 photo; gives: card"
  expect explained("card photo", [apply], "; holds: photo; wants: card\nadult Ann\nchild Bo")
    == ["1 of 2 photo: Ann: card/Ann", "no card: Bo: card/Bo"]
}

test "a paper that's needed after it's surrendered" {
  procedures: [Str] = [
    "swap at a for each person; needs: surrender visa, surrender photo; gives: permit",
    "bank at b for each person; needs: show visa, show permit; gives: account",
  ]

  papers = "visa photo permit account"
  expect explained(papers, procedures, "; holds: visa, photo; wants: account\nadult Ann")
    == ["visa kept (swap) shown (bank) wanted false: Ann: account/Ann"]
  expect explained(papers, procedures, "; holds: visa, photo; wants: permit, visa\nadult Ann")
    == ["visa kept (swap) shown () wanted true: Ann: visa/Ann"]
}

test "a circle that cuts off another copy of a scarce paper is spelled out, but no other" {
  procedures: [Str] = [
    "apply at a for each person; needs: surrender FORM; gives: card",
    "print at b for household; needs: show ACCOUNT; gives: FORM",
    "open at c for household; needs: show LEASE; gives: ACCOUNT",
    "rent at d for household; needs: show ACCOUNT; gives: LEASE",
    "renew at e for each person; needs: surrender pass; gives: pass",
  ]

  people = "; holds: FORM; wants: card\nadult Ann\nadult Bo"
  expect explained("FORM ACCOUNT LEASE card pass", procedures, people) == [
    "FORM kept (apply) shown () wanted false: : card/Bo",
    "ACCOUNT from open needs LEASE; LEASE from rent needs ACCOUNT: : card/Bo",
  ]
}

test "a paper was issued already only for those to whom a done procedure issues it" {
  apply = "apply at hall for household; gives to each adult: card"
  expect explained("card", [apply], "; done: apply; wants: card\nadult Ann\nadult Bo\nchild Cy")
    == ["card gone (apply): Ann Bo: card/Ann card/Bo", "no card: Cy: card/Cy"]
}

test "a done procedure counts even if it isn't open to the household" {
  apply = "apply at hall for household; only with: a child; gives: CARD"
  expect explained("CARD", [apply], "; done: apply; wants: CARD\nadult Ann")
    == ["CARD gone (apply): : CARD"]
}

test "a paper of which too few copies are left wasn't issued already" {
  procedures: [Str] = [
    "take at studio for household; gives: 4 PHOTO",
    "apply at hall for household; needs: surrender 2 PHOTO; gives: X",
  ]

  expect explained("PHOTO X", procedures, "; done: take; holds: PHOTO; wants: X\nadult Ann")
    == ["1 of 2 PHOTO: : X"]
}

test "a paper was issued already even if its other sources are blocked, but not if one is open" {
  procedures: [Str] = [
    "issue at hall for household; gives: PASS",
    "renew at hall for household; needs: surrender PASS; gives: PASS",
    "replace at hall for household; needs: show REPORT; gives: PASS",
    "open at bank for household; needs: show PASS; gives: X",
  ]

  people = "; done: issue; wants: X\nadult Ann"
  expect explained("PASS REPORT X", procedures, people)
    == ["PASS from renew needs PASS: : X", "PASS gone (issue): : X", "no REPORT: : X"]
  expect explained("PASS REPORT X", procedures, "; holds: REPORT{people}").is_empty()
}

test "a paper that's gone is named behind a shortage, but only if it would help" {
  procedures: [Str] = [
    "certify at notary for household; gives: COPY, STUB",
    "apply at hall for household; needs: surrender PASS or show COPY, show STUB or show PASS; gives: X",
  ]

  people = "; holds: PASS; done: certify; wants: PASS, X\nadult Ann"
  expect explained("PASS COPY STUB X", procedures, people)
    == ["PASS kept (apply) shown (apply) wanted true: : X", "COPY gone (certify): : X"]
}

test "if having one paper back would end a shortage, it's named" {
  set_time_limit(120s)
  var named = 0
  for seed in 0..8000 {
    town = model.town(u64(seed)).halfway(u64(seed))
    case = town.case
    plan = planner.plan(case.work)
    all = explain(plan)
    at_best = town.at_best()
    for goal in unmet_goals(plan.map) {
      if not model.has_all(at_best, [case.document(goal)]) { continue }
      goals = (copy plan.map.goals + [goal]).map(id => case.document(id))
      told = all.filter(it => it.goals.has(goal)).map(it => describe(case, it.cause))
      for name, count in model.totals(town.done.flat_map(job => job.results)) {
        var lucky = copy town
        lucky.held[name] = count
        if model.has_all(at_best, [name]) or not lucky.can_reach(goals, town.jobs) { continue }
        expect (seed, told.any(line => line.starts_with("{name.cut('/').0} gone"))) == (seed, true)
        named += 1
      }
    }
  }

  expect named > 10
}

fn Link.accepts(self, paper: PaperId) -> Bool { @accepted.any(choice => choice.paper == paper) }

test "every goal is reached or explained, and every circle closes" {
  set_time_limit(120s)
  var circles = 0, shortages = 0
  towns = List.filled_by(1000, seed => model.town(u64(seed)))
    + List.filled_by(1000, seed => model.village(u64(seed)))
    + List.filled_by(100, seed => model.city(u64(seed)))
  for town in towns {
    plan = planner.plan(town.case.work)
    map = plan.map
    all = explain(plan)
    for goal in map.work.goals {
      expect map.goals.has(goal) != all.any(obstacle => obstacle.goals.has(goal))
    }

    for obstacle in all {
      if obstacle.cause is :circle(links) {
        circles += 1
        expect links.all(link => links.any(other => link.accepts(other.paper)))
        expect links.all(link => links.any(other => other.accepts(link.paper)))
      }

      if obstacle.cause is :surrendered(shortage) {
        shortages += 1
        expect not shortage.kept_by.is_empty()
      }
    }
  }

  expect circles > 50 and shortages > 50
}

// Whether the link spells out this requirement of one of the model's jobs.
fn Link.names(self, case: Case, job: Job, need: [Copies]) -> Bool {
  case.known.procedures[@procedure].label.id == job.name.cut('/').0
    and @accepted.map(choice => (case.known.papers[choice.paper].label.id, Int(choice.count)))
      == need.map(choice => (Text(choice.name.cut('/').0), choice.count))
}

test "every circle that holds up a goal is spelled out for it" {
  set_time_limit(120s)
  var behind_shortage = 0
  for seed in 0..3000 {
    town = if seed % 2 == 0 { model.town(u64(seed)) } else { model.village(u64(seed)) }
    case = town.case
    plan = planner.plan(case.work)
    all = explain(plan)
    circular = town.circular()
    for goal in unmet_goals(plan.map) {
      goals = (copy plan.map.goals + [goal]).map(id => case.document(id))
      links = all
        .filter(obstacle => obstacle.goals.has(goal))
        .flat_map(obstacle => if obstacle.cause is :circle(found) { found.keys() } else { [] })

      expect links.all(link => circular.any(((job, need)) => link.names(case, job, need)))
      name = case.document(goal)
      is_hopeless = not model.has_all(town.at_best(), [name])
      for (job, need) in circular {
        is_named = links.any(link => link.names(case, job, need))
        if is_hopeless and town.waits_for([name], job) { expect (seed, is_named) == (seed, true) }

        // Whatever else is short, the volunteer hears of an office that could free the goal.
        if town.can_reach(goals, town.waiving([(job, need)])) {
          expect (seed, is_named) == (seed, true)
          if not is_hopeless { behind_shortage += 1 }
        }
      }

      // It may take several offices to give way.
      if links.is_empty() and not circular.is_empty() {
        expect (seed, town.can_reach(goals, town.waiving(circular))) == (seed, false)
      }
    }
  }

  expect behind_shortage > 10
}

test "a search that gives up says so, and doesn't blame a paper" {
  procedures: [Str] = [
    "file at hall for each person; needs: surrender FORM; gives: card",
    "apply at hall for each person; needs: surrender SLIP; gives: card",
  ]

  people = "; holds: FORM, SLIP; wants: card\nadult Ann\nadult Bo\nadult Cy"
  case = cases.of("FORM SLIP card", procedures, people)
  hurried = planner.plan(case.work, Patience { attempts: 0 })
  expect hurried.map.goals.size == 2
  expect explain(hurried) == [Obstacle { cause: :undecided, goals: [case.work.goals[2]] }]
  expect explain(planner.plan(case.work)).map(obstacle => describe(case, obstacle.cause))
    == ["SLIP kept (apply) shown () wanted false"]
}

test "if the search for a shortage gives up, it blames no paper that nobody keeps" {
  set_time_limit(120s)
  for seed in 0..150 {
    plan = planner.plan(model.city(u64(seed)).case.work)
    for obstacle in explain(plan, Patience { attempts: 0 }) {
      if obstacle.cause is :surrendered(shortage) {
        expect (seed, shortage.kept_by.is_empty()) == (seed, false)
      }
    }
  }
}

test "five people who compete for two letters get an answer" {
  procedures: [Str] = [
    "pass at hall for each person; needs: surrender LETTER or surrender card; gives: pass",
    "stamp at hall for each person; needs: surrender LETTER; gives: 4 stamp",
    "card at hall for each person; needs: surrender form, show FILE or show LETTER, show form; gives: card",
    "file at hall for household; needs: show stamp or surrender LEASE; gives: FILE",
  ]

  adults = ["Ann", "Bo", "Cy", "Di", "Ed"].map(name => "\nadult {name}").join("")
  people = "; holds: 2 LEASE, 2 LETTER, form; wants: pass, card{adults}"
  expect explained("LETTER LEASE FILE form pass card stamp", procedures, people)
    == ["card kept (pass) shown () wanted true: Cy Di Ed: card/Cy card/Di card/Ed"]
}

test "a paper that's blamed only because the search gave up comes with a caution" {
  set_time_limit(120s)
  var case = model.city(556).case

  // It's as if each joint requirement said `from each person`.
  for edit errand in case.work.errands {
    for edit need in errand.needs { need.joint = none }
  }

  // With 60,000 attempts, the search finds that D4 isn't short.
  causes = explain(planner.plan(case.work), Patience { attempts: routes.thorough })
    .map(obstacle => describe(case, obstacle.cause))
  expect causes.has("D4 kept (p15) shown () wanted true") and causes.has("unsure")
}

test "a hurried search gives a goal the same reasons as a thorough one, or says that it's unsure" {
  set_time_limit(120s)
  var unsure = 0
  for seed in 0..3000 {
    case = model.village(u64(seed)).case
    plan = planner.plan(case.work)
    both = [explain(plan, Patience { attempts: seed % 3 }), explain(plan)]
    for goal in unmet_goals(plan.map) {
      reasons = both.map(
        all => Set.of(all.filter(it => it.goals.has(goal)).map(it => describe(case, it.cause)))
      )

      expect (seed, reasons[1].has("unsure")) == (seed, false)
      if reasons[0].has("unsure") {
        unsure += 1
      } else {
        expect (seed, reasons[0]) == (seed, reasons[1])
      }
    }
  }

  expect unsure > 50
}

// `vouchers` has the copies of each kind, and there's one adult more than they're enough for.
fn expect_one_short(procedures: [Text], vouchers: [Int], places: Int) {
  kinds = List.filled_by(vouchers.size, n => "V{n}")
  holds = List.filled_by(vouchers.size, n => "{vouchers[n]} V{n}").join(", ")
  people = "; holds: {holds}; wants: course{cases.adults(places + 1)}"
  told = explained("{kinds.join(" ")} course", procedures.map(line => line[..]), people)
  expect (
    holds,
    told.map(line => (line.contains(" kept (enroll"), line.ends_with(": course/P{places}"))),
  ) == (holds, [(true, true)])
}

test "however many adults share vouchers, all get a place but the last, who's told of a shortage" {
  set_time_limit(120s)
  for seed in 0..60 {
    var rng = random.new(u64(seed)), vouchers = List<Int>(), choices = List<Text>(), places = 0
    for n in 0..2 + rng.below(3) {
      price = 1 + rng.below(2)
      vouchers.push(price + rng.below(8))
      choices.push("surrender {price} V{n}")
      places += vouchers[n] / price
    }

    enroll = "enroll at school for each person; needs: {choices.join(" or ")}; gives: course"
    expect_one_short([enroll], vouchers, places)
  }
}

test "up to eleven adults are told of the shortage if each voucher has its own procedure" {
  set_time_limit(120s)
  procedures = List.filled_by(
    2,
    n => "enroll{n} at school for each person; needs: surrender V{n}; gives: course",
  )

  for places in 2..=10 {
    expect_one_short(procedures, [places / 2, places - places / 2], places)
  }
}

// What a circle cuts off, where a course takes vouchers that are short.
table Stake         | holds_up_course: Bool {
  another_voucher   | true
  a_substitute      | true
  another_course    | true
  another_goal      | false
  a_look_at_voucher | false
  an_exchange       | false
  the_same_course   | false
}

// Draws a town in which the last adult's course is open, and circle n cuts off the paper Kn or kn.
// Breaking one needn't be enough: other kinds of voucher may be short too, a course may take more
// than the one that's cut off, and that one may need a paper that nobody issues.
// Returns the obstacles, and the circles that hold up the course.
fn voucher_town(seed: Int) -> (List<Text>, Set<Int>) {
  var rng = random.new(u64(seed))
  size = 2 + rng.below(3)
  prices = List.filled_by(1 + rng.below(3), _ => 1 + rng.below(3))
  payments = List.filled_by(prices.size, v => "surrender {prices[v]} V{v}")
  var needs = copy payments
  var papers = "V0 V1 V2 MISSING course card", wants = "course", helpful = Set<Int>()
  var procedures: List<Text> = ["identify at hall for each person; gives: card"]
  for n in 0..1 + rng.below(4) {
    (key, lock, subject) = if rng.below(2) == 0 {
      ("K{n}", "L{n}", "household")
    } else {
      ("k{n}", "l{n}", "each person")
    }

    papers.add(" {key} {lock} x{n}")
    procedures.push("open{n} at bank for {subject}; needs: show {lock}; gives: {key}")
    procedures.push("rent{n} at estate for {subject}; needs: show {key}; gives: {lock}")

    v = rng.below(prices.size)
    also = ["", ", show MISSING"][rng.below(2)]
    stake = Stake.all[rng.below(Stake.all.size)]
    if stake.holds_up_course { helpful.add(n) }
    if stake is :another_goal | :a_look_at_voucher { wants = "x{n}, {wants}" }
    fields = match stake {
      :another_voucher => "household; needs: show {key}{also}; gives: V{v}"
      :a_substitute => {
        needs[v].add(" or show {key}")
        continue
      }
      :another_course => {
        others = payments.filter(payment => payment != payments[v])
        "each person; needs: {(others + ["show {key}"]).join(", ")}; gives: course"
      }
      :another_goal => "each person; needs: show {key} or show card; gives: x{n}"
      :a_look_at_voucher => "each person; needs: show {key} or show V{v}; gives: x{n}"
      :an_exchange => "household; needs: show {key}{also}, surrender V{v}; gives: V{v}"
      :the_same_course => "each person; needs: show {key}, {payments.join(", ")}; gives: course"
    }

    procedures.push("use{n} at office for {fields}")
  }

  procedures.push("enrol at school for each person; needs: {needs.join(", ")}; gives: course")
  rng.shuffle(edit procedures)
  holds = List.filled_by(prices.size, v => "{(size - 1) * prices[v]} V{v}").join(", ")
  people = "; holds: {holds}; wants: {wants}{cases.adults(size)}"
  (explained(papers, procedures.map(line => line[..]), people), helpful)
}

test "behind a shortage, just the circles that cut off a way round it are spelled out" {
  set_time_limit(120s)
  for seed in 0..1500 {
    (told, helpful) = voucher_town(seed)
    named =
      Set.of(List.filled_by(4, n => n).filter(n => told.any(line => line.contains("from rent{n}"))))
    expect (seed, named, told.any(line => line.starts_with("unsure"))) == (seed, helpful, false)
  }
}

test "a circle that cuts off one copy is spelled out, however many more are needed" {
  most = 4294967295
  procedures = [
    "enrol at a for each person; needs: surrender {most} FORM; gives: card",
    "print at b for household; needs: show PASS; gives: FORM",
    "renew at c for household; needs: surrender PASS; gives: PASS",
  ]

  people = "; holds: {most} FORM; wants: card\nadult Ann\nadult Bo"
  expect explained("FORM PASS card", procedures.map(line => line[..]), people) == [
    "FORM kept (enrol) shown () wanted false: : card/Bo",
    "PASS from renew needs PASS: : card/Bo",
  ]
}
