// Small random towns, and a slow, plain model of them that's written from the spec. It knows papers
// and errands only by name, as in "a/Ann", and calls none of the planner's code.
import random
import ./cases { Case }

// For a requirement `is_marked` means surrendered, and for a result it means posted.
pub data Copies { name: Text, count: Int, is_marked: Bool }

pub data Job { name: Text, office: Text, needs: List<List<Copies>>, results: List<Copies> }

pub type Folder = Map<Text, Int>

pub data Town {
  case: Case,  // The same town, as the program reads it.
  jobs: List<Job>,
  held: Folder,
  goals: List<Text>,
}

const papers: List<Text> = ["a", "b", "c", "D", "E"]
const people: List<Text> = ["Ann", "Bo"]  // An adult and a child.

fn is_shared(paper: Str) -> Bool { paper == "D" or paper == "E" }

fn owned(paper: Str, person: Str) -> Text {
  if is_shared(paper) { paper } else { "{paper}/{person}" }
}

fn Copies.of(self, person: Str) -> Copies { Copies { ..self, name: owned(@name, person) } }

fn random_copies(edit rng: random.Rng, marked_in_six: Int) -> Copies {
  Copies {
    name: papers[rng.below(papers.size)],
    count: if rng.below(6) == 0 { 2 } else { 1 },
    is_marked: rng.below(6) < marked_in_six,
  }
}

// Returns a random procedure's line for `cases.of`, and adds its jobs. It gives a receipt that no
// other does, so that goals often force errands that compete for a paper.
fn add_procedure(edit rng: random.Rng, edit jobs: List<Job>, name: Str) -> Text {
  office = "office{rng.below(3)}"
  needs = List.filled_by(
    rng.below(3),
    _ => List.filled_by(1 + rng.below(2), _ => random_copies(edit rng, 4)),
  )
  receipt = Copies { name: "got-{name}", count: 1, is_marked: false }
  results = [receipt] + List.filled_by(rng.below(3), _ => random_copies(edit rng, 2))
  subject = [
    "household", "household", "each person", "each person", "each adult", "each child",
  ][rng.below(6)]

  if subject == "household" {
    var job = Job { name, office, needs: [], results: [] }
    for person in people {
      for need in needs {
        if person == "Ann" or need.any(choice => not is_shared(choice.name)) {
          job.needs.push(need.map(choice => choice.of(person)))
        }
      }

      for result in results {
        if person == "Ann" or not is_shared(result.name) { job.results.push(result.of(person)) }
      }
    }

    jobs.push(job)
  } else {
    for person in people {
      if subject == (if person == "Ann" { "each child" } else { "each adult" }) { continue }
      jobs.push(Job {
        name: "{name}/{person}",
        office,
        needs: needs.map(need => need.map(choice => choice.of(person))),
        results: results.map(result => result.of(person)),
      })
    }
  }

  var line = "{name} at {office} for {subject}"
  for need in needs {
    choices =
      need.map(it => "{if it.is_marked { "surrender" } else { "show" }} {it.count} {it.name}")
    line.add("; needs: {choices.join(" or ")}")
  }

  for it in results {
    line.add("; {if it.is_marked { "posts" } else { "gives" }}: {it.count} {it.name}")
  }

  line
}

pub fn town(seed: u64) -> Town {
  var rng = random.new(seed), jobs = List<Job>(), held = Folder(), goals = List<Text>()
  lines = List.filled_by(2 + rng.below(5), n => add_procedure(edit rng, edit jobs, "p{n}"))

  receipts = List.filled_by(lines.size, n => "got-p{n}")
  var listed = ""
  for heading in ["", "adult Ann", "child Bo"] {
    person = heading.words().last() else ""
    listed.add("\n{heading}")
    for paper in papers + receipts {
      if is_shared(paper) != person.is_empty() { continue }
      name = owned(paper, person)
      if papers.has(paper) and rng.below(5) < 3 {
        held[name] = if rng.below(4) == 0 { 2 } else { 1 }
        listed.add("; holds: {held[name]} {paper}")
      }

      is_issued = jobs.any(job => job.results.any(result => result.name == name))
      is_last_chance = goals.is_empty() and name == "{receipts[receipts.size - 1]}/Bo"
      if rng.below(12) < (if is_issued { 5 } else if held.has(name) { 1 } else { 0 })
          or is_last_chance {
        goals.push(name)
        listed.add("; wants: {paper}")
      }
    }
  }

  case = cases.of((papers + receipts).join(" "), lines.map(line => line[..]), listed)
  Town { case, jobs, held, goals }
}

// Puts the papers on the counter. Returns what's left, or none if something is missing.
pub fn presented(folder: Folder, uses: [Copies]) -> Folder? {
  var left = folder
  for use in uses {
    if (folder.get(use.name) else 0) < use.count { return none }
    if use.is_marked { left.get_or_insert(use.name, 0) -= use.count }
  }

  if left.all((_, count) => count >= 0) { left } else { none }
}

pub fn receive(edit folder: Folder, results: [Copies]) {
  for result in results { folder.get_or_insert(result.name, 0) += result.count }
}

fn combinations(needs: [List<Copies>]) -> List<List<Copies>> {
  first = needs.first() else return [[]]
  combinations(needs[1..]).flat_map(rest => first.map(choice => [choice] + rest))
}

pub fn has_all(folder: Folder, goals: [Text]) -> Bool {
  goals.all(goal => (folder.get(goal) else 0) > 0)
}

fn summary(jobs: [Job], folder: Folder) -> Text {
  "{jobs.map(job => job.name)} {folder.map((name, count) => (name, count)).sorted()}"
}

fn explore(jobs: [Job], folder: Folder, goals: [Text], edit seen: Set<Text>) -> Bool {
  if has_all(folder, goals) { return true }
  key = summary(jobs, folder)
  if seen.has(key) { return false }
  seen.add(key)

  for job in jobs {
    for uses in combinations(job.needs) {
      var next = presented(folder, uses) else continue
      receive(edit next, job.results)
      if explore(jobs.filter(other => other.name != job.name), next, goals, edit seen) {
        return true
      }
    }
  }

  false
}

// Tries these jobs in every order, with every choice.
pub fn Town.can_reach(self, goals: [Text], jobs: [Job]) -> Bool {
  var seen = Set<Text>()
  explore(jobs, @held, goals, edit seen)
}

// The fewest visits that reach the goals by any route, which has to exist.
pub fn Town.fewest_visits(self, goals: [Text]) -> Int {
  var days: List<Progress> = [Progress { left: @jobs, folder: @held }]
  var seen = Set<Text>(), count = 0
  while not days.any(day => has_all(day.folder, goals)) {
    var next = List<Progress>()
    for day in days {
      for office in Set.of(@jobs.map(job => job.office)) {
        go_to(office, day, [], edit next, edit seen)
      }
    }

    days = next
    count += 1
  }

  count
}

data Progress { left: List<Job>, folder: Folder }

// Adds every way in which a visit to the office can go on and end, unless it has been seen.
fn go_to(
  office: Str,
  now: Progress,
  post: [Copies],
  edit ends: List<Progress>,
  edit seen: Set<Text>,
) {
  for job in now.left.filter(job => job.office == office) {
    for uses in combinations(job.needs) {
      var folder = presented(now.folder, uses) else continue
      receive(edit folder, job.results.filter(result => not result.is_marked))
      left = now.left.filter(other => other.name != job.name)
      more_post = post + job.results.filter(result => result.is_marked)
      during =
        "{office} {summary(left, folder)} {more_post.map(it => (it.name, it.count)).sorted()}"
      if seen.has(during) { continue }
      seen.add(during)
      go_to(office, Progress { left, folder }, more_post, edit ends, edit seen)

      receive(edit folder, more_post)
      if not seen.has(summary(left, folder)) { ends.push(Progress { left, folder }) }
      seen.add(summary(left, folder))
    }
  }
}
