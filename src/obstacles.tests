import ./cases { Case }
import ./model
import ./planner

fn describe(case: Case, cause: Cause) -> Text {
  papers = case.known.papers.map(paper => paper.label.id)
  procedures = case.known.procedures.map(procedure => procedure.label.id)
  match cause {
    :circle(links) => links
      .map(link => {
        accepted = link.accepted.map(id => papers[Int(id)]).join("|")
        "{papers[Int(link.paper)]} from {procedures[Int(link.procedure)]} needs {accepted}"
      })
      .join("; ")
    :undecided => "undecided"
    :not_issued(paper) => "no {papers[Int(paper)]}"
    :too_few(paper, needed, available) => "{available} of {needed} {papers[Int(paper)]}"
    :surrendered(shortage) => {
      kept = shortage.kept_by.map(id => procedures[Int(id)]).join(" ")
      shown = shortage.shown_to.map(id => procedures[Int(id)]).join(" ")
      "{papers[Int(shortage.paper)]} kept ({kept}) shown ({shown}) wanted {shortage.is_goal}"
    }
  }
}

// Each obstacle as "cause: people: goals".
fn explained(papers: Str, procedures: [Str], people: Str) -> List<Text> {
  case = cases.of(papers, procedures, people)
  explain(planner.plan(case.work)).map(obstacle => {
    names = obstacle.people.map(id => case.family.people[id].name).join(" ")
    goals = obstacle.goals.map(goal => case.document(goal)).join(" ")
    "{describe(case, obstacle.cause)}: {names}: {goals}"
  })
}

const circle: [Str] = [
  "hire at firm for each person; needs: show account; gives: job",
  "bank at bank for each person; needs: show address, show pass; gives: account",
  "register at hall for each person; needs: show lease; gives: address",
  "rent at estate for each person; needs: show account or show cash; gives: lease",
]

test "a circle is spelled out once, with everyone in it and the substitute that's missing" {
  people = "; holds: pass; wants: job\nadult Ann\nadult Bo; wants: lease\nadult Cy; holds: cash"
  expect explained("job account address lease pass cash", circle, people) == [
    "account from bank needs address; address from register needs lease; "
      + "lease from rent needs account|cash: Ann Bo: job/Ann job/Bo lease/Bo",
    "no cash: Ann Bo: job/Ann job/Bo lease/Bo",
  ]
}

test "a circle with a way in isn't reported" {
  papers = "job account address lease pass cash"
  expect explained(papers, circle, "; holds: pass, cash; wants: job\nadult Ann").is_empty()
  expect explained(papers, circle, "; holds: lease; wants: job\nadult Ann")
    == ["no pass: Ann: job/Ann"]
}

test "a paper that needs itself is a circle" {
  renew = "renew at hall for each person; needs: surrender pass; gives: pass"
  expect explained("pass", [renew], "; wants: pass\nadult Ann")
    == ["pass from renew needs pass: Ann: pass/Ann"]
}

test "a paper that isn't issued to this person, or not often enough" {
  apply = "apply at hall for each adult; needs: surrender 2 photo; gives: card"
  expect explained("card photo", [apply], "; holds: photo; wants: card\nadult Ann\nchild Bo")
    == ["1 of 2 photo: Ann: card/Ann", "no card: Bo: card/Bo"]
}

test "a paper that's needed after it's surrendered" {
  procedures: [Str] = [
    "swap at a for each person; needs: surrender visa, surrender photo; gives: permit",
    "bank at b for each person; needs: show visa, show permit; gives: account",
  ]

  papers = "visa photo permit account"
  expect explained(papers, procedures, "; holds: visa, photo; wants: account\nadult Ann")
    == ["visa kept (swap) shown (bank) wanted false: Ann: account/Ann"]
  expect explained(papers, procedures, "; holds: visa, photo; wants: permit, visa\nadult Ann")
    == ["visa kept (swap) shown () wanted true: Ann: visa/Ann"]
}

test "every goal is reached or explained, and every circle closes" {
  var circles = 0, shortages = 0
  for seed in 0..1000 {
    plan = planner.plan(model.town(u64(seed)).case.work)
    map = plan.map
    all = explain(plan)
    for goal in map.work.goals {
      expect map.goals.has(goal) != all.any(obstacle => obstacle.goals.has(goal))
    }

    for obstacle in all {
      if obstacle.cause is :circle(links) {
        circles += 1
        expect links.all(link => links.any(other => link.accepted.has(other.paper)))
        expect links.all(link => links.any(other => other.accepted.has(link.paper)))
      }

      if obstacle.cause is :surrendered(shortage) {
        shortages += 1
        expect not shortage.kept_by.is_empty()
      }
    }
  }

  expect circles > 50 and shortages > 50
}

test "a search that gives up says so, and doesn't blame a paper" {
  apply = "apply at hall for each person; needs: surrender FORM; gives: card"
  case =
    cases.of("FORM card", [apply], "; holds: 2 FORM; wants: card\nadult Ann\nadult Bo\nadult Cy")
  hurried = planner.plan(case.work, attempts: 0)
  expect hurried.map.goals.size == 2
  expect explain(hurried) == [Obstacle { cause: :undecided, goals: [case.work.goals[2]] }]
  expect explain(planner.plan(case.work)).map(obstacle => describe(case, obstacle.cause))
    == ["FORM kept (apply) shown () wanted false"]
}
