// What the tests of several modules ask about a plan, and how they put one in the model's terms.
// The model itself stays apart from this file, which calls the planner.
import ./cases { Case }
import ./model { Copies, Job, Town }
import ./paperwork { Paperwork, Use }
import ./planner
import ./progress
import ./roadmap { Step, Visit }

// The outline of the visits, or else the appointment's setback.
pub fn planned(papers: Str, procedures: [Str], people: Str) -> Text {
  case = cases.of(papers, procedures, people)
  plan = planner.plan(case.work)
  setback = plan.setback else return case.outline(plan.map.visits)
  expect plan.map.visits == planner.plan(Paperwork { ..case.work, appointment: none }).map.visits
  "{setback}"
}

// The outline, and the papers that are put on the counter. A minus marks one that's handed in.
pub fn with_papers(papers: Str, procedures: [Str], people: Str) -> Text {
  case = cases.of(papers, procedures, people)
  visits = planner.plan(case.work).map.visits
  uses = progress.all_uses(visits)
    .map(use => "{if use.is_surrendered { "-" } else { "" }}{case.document(use.document)}")
  "{case.outline(visits)}: {uses.join(" ")}"
}

// Each errand as a visit of its own, with the choices that are listed first.
pub fn as_listed(work: Paperwork) -> List<Visit> {
  work.all_errands().map(errand => Visit {
    office: work.errands[errand].office,
    steps: [Step { errand, uses: work.errands[errand].needs.map(need => need.choices[0]) }],
  })
}

pub fn as_copies(case: Case, uses: [Use]) -> List<Copies> {
  uses.map(use => Copies {
    name: case.document(use.document),
    count: use.count,
    is_marked: use.is_surrendered,
  })
}

// A town's jobs are in the same order as its errands, as paperwork.tests checks.
pub fn as_job(town: Town, step: Step) -> Job { town.jobs[Int(step.errand)] }

pub fn as_jobs(town: Town, visits: [Visit]) -> List<List<Job>> {
  visits.map(visit => visit.steps.map(step => as_job(town, step)))
}
