import ./cases
import ./model { Copies, Job }
import ./plans { as_copies }

// The errands that one procedure makes for Ann and her child Bo.
fn errands(procedure: Str) -> List<Text> {
  case = cases.of("pass card LEASE", [procedure], "; wants: card\nadult Ann\nchild Bo")
  var lines = List<Text>()
  for id: ErrandId, errand in case.work.errands {
    needs = errand.needs.map(need => need.choices.map(use => case.document(use.document)).join("|"))
    grants = errand.grants.map(grant => case.document(grant.document))
    lines.push("{case.errand(id)}: {needs.join(" ")} -> {grants.join(" ")}")
  }

  lines
}

test "a household procedure is one errand, with everyone's personal papers" {
  expect errands("p at hall for household; needs: show pass, show LEASE; gives: card, LEASE")
    == ["p: pass/Ann pass/Bo LEASE -> card/Ann card/Bo LEASE"]
}

test "a joint requirement has a need for each member, with the household's paper in each" {
  expect errands("p at hall for household; needs: show pass or show LEASE; gives: LEASE")
    == ["p: pass/Ann|LEASE pass/Bo|LEASE -> LEASE"]
}

test "a personal procedure is an errand for each person in its group" {
  expect errands("p at hall for each person; needs: show pass, show LEASE; gives: card")
    == ["p/Ann: pass/Ann LEASE -> card/Ann", "p/Bo: pass/Bo LEASE -> card/Bo"]
  expect errands("p at hall for each adult; gives: LEASE") == ["p/Ann:  -> LEASE"]
}

test "a line may name whose papers it means" {
  expect errands("p at hall for each child; needs from each adult: show pass; gives: card")
    == ["p/Bo: pass/Ann -> card/Bo"]
  expect errands(
    "p at hall for household; needs from each child: show pass; gives to each adult: card"
  ) == ["p: pass/Bo -> card/Ann"]
}

test "what's held is counted for its owner alone" {
  case = cases.of("pass", [], "; wants: pass\nadult Ann; holds: 2 pass\nchild Bo")
  expect case.work.goals.map(goal => (case.document(goal), case.work.held_or_awaited[goal]))
    == [("pass/Ann", 2), ("pass/Bo", 0)]
}

// A job with its needs and results in a fixed order, since the spec gives them none.
fn summary(job: Job) -> Text {
  needs = job.needs.map(need => "{need.map(it => (it.name, it.count, it.is_marked))}").sorted()
  results = job.results.map(it => (it.name, it.count, it.is_marked)).sorted()
  "{job.name} at {job.office}: {needs} -> {results}"
}

test "the errands of a random household are the model's jobs" {
  for seed in 0..300 {
    town = if seed % 10 == 0 { model.city(u64(seed)) } else { model.village(u64(seed)) }
    case = town.case
    jobs = case.work.all_errands().map(id => {
      errand = case.work.errands[id]
      Job {
        name: case.errand(id),
        office: case.known.offices[errand.office].label.id,
        needs: errand.needs.map(need => as_copies(case, need.choices)),
        results: errand.grants.map(grant => Copies {
          name: case.document(grant.document),
          count: grant.count,
          is_marked: grant.is_by_post,
        }),
      }
    })

    expect jobs.map(job => summary(job)) == town.jobs.map(job => summary(job))
  }
}
