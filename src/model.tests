// Random towns, and a slow, plain model of them that's written from the spec. It knows papers
// and errands only by name, as in "a/Ann", and calls none of the planner's code.
import random
import ./cases { Case }

// For a requirement `is_marked` means surrendered, and for a result it means posted. If a household
// meets a requirement together, every member's choices have that requirement's number in `joint`.
pub data Copies { name: Text, count: Int, is_marked: Bool, joint: Int? = none }

pub data Job { name: Text, office: Text, needs: List<List<Copies>>, results: List<Copies> }

pub fn Job.issues(self, name: Str) -> Bool { @results.any(result => result.name == name) }

pub type Folder = Map<Text, Int>

pub data Town {
  case: Case,  // The same town, as the program reads it.
  jobs: List<Job>,
  done: List<Job> = [],  // These aren't among the jobs.
  held: Folder,
  awaited: Folder = Folder(),
  goals: List<Text>,
  appointment: Text? = none,
}

data Member { name: Text, is_child: Bool }

// What a town is drawn from. Papers in capitals are the household's.
data Shape {
  people: List<Member>,
  papers: List<Text>,
  procedures: Size,
  names_groups: Bool,
  offices: Size = 3,
  most_choices: Size = 2,
}

const few_papers: List<Text> = ["a", "b", "c", "D", "E"]
const groups: List<Text> = ["each person", "each adult", "each child"]

fn is_shared(paper: Str) -> Bool { paper == paper.upper_ascii() }

// Returns "D" for a household paper, and "a/Ann" for a personal one.
pub fn owned(paper: Str, person: Str) -> Text {
  if is_shared(paper) { paper } else { "{paper}/{person}" }
}

fn Copies.of(self, person: Str) -> Copies { Copies { ..self, name: owned(@name, person) } }

fn Shape.names(self, group: Str) -> List<Text> {
  @people
    .filter(person => group != (if person.is_child { "each adult" } else { "each child" }))
    .map(person => person.name)
}

// A requirement's choices, or one result, with the group that its line names.
data Line { copies: List<Copies>, group: Text? }

// The line as it applies to each of the people that it's about. The household's name is empty.
fn Shape.spread(self, line: Line, subject: Str) -> List<List<Copies>> {
  names: List<Text> = if line.group is some(group) {
    @names(group)
  } else if subject.is_empty() and line.copies.any(it => not is_shared(it.name)) {
    @names("each person")
  } else {
    [subject]
  }

  names.map(name => line.copies.map(it => it.of(name)))
}

fn Shape.needs(self, lines: [Line], subject: Str) -> List<List<Copies>> {
  var needs = List<List<Copies>>()
  for number, line in lines {
    joint: Int? = if subject.is_empty() and line.group is none { number } else { none }
    for need in @spread(line, subject) { needs.push(need.map(it => Copies { ..it, joint })) }
  }

  needs
}

fn Shape.random_line(self, edit rng: random.Rng, size: Size, marked_in_six: Int) -> Line {
  copies = List.filled_by(size, _ => Copies {
    name: @papers[rng.below(@papers.size)],
    count: if rng.below(6) == 0 { 2 } else { 1 },
    is_marked: rng.below(6) < marked_in_six,
  })

  has_group = @names_groups and rng.below(5) == 0
  Line { copies, group: if has_group { groups[rng.below(groups.size)] } else { none } }
}

// Returns a random procedure's line for `cases.of`, and adds its jobs. It gives a receipt that no
// other does, so that goals often force errands that compete for a paper.
fn Shape.add_procedure(self, edit rng: random.Rng, edit jobs: List<Job>, name: Str) -> Text {
  office = "office{rng.below(@offices)}"
  needs = List.filled_by(rng.below(3), _ => {
    size = 1 + rng.below(@most_choices)
    @random_line(edit rng, size, 4)
  })

  receipt = Line {
    copies: [Copies { name: "got-{name}", count: 1, is_marked: false }],
    group: none,
  }

  results = [receipt] + List.filled_by(rng.below(3), _ => @random_line(edit rng, 1, 2))
  subject = [
    "household", "household", "each person", "each person", "each adult", "each child",
  ][rng.below(6)]

  people: List<Text> = if subject == "household" { [""] } else { @names(subject) }
  for person in people {
    jobs.push(Job {
      name: if person.is_empty() { name } else { "{name}/{person}" },
      office,
      needs: @needs(needs, person),
      results: results.flat_map(result => @spread(result, person)).map(copies => copies[0]),
    })
  }

  var line = "{name} at {office} for {subject}"
  for need in needs {
    choices = need.copies.map(
      it => "{if it.is_marked { "surrender" } else { "show" }} {it.count} {it.name}"
    )
    from = if need.group is some(group) { " from {group}" } else { "" }
    line.add("; needs{from}: {choices.join(" or ")}")
  }

  for result in results {
    it = result.copies[0]
    to = if result.group is some(group) { " to {group}" } else { "" }
    line.add("; {if it.is_marked { "posts" } else { "gives" }}{to}: {it.count} {it.name}")
  }

  line
}

fn Shape.draw(self, edit rng: random.Rng) -> Town {
  var jobs = List<Job>(), held = Folder(), goals = List<Text>()
  lines = List.filled_by(@procedures, n => @add_procedure(edit rng, edit jobs, "p{n}"))

  receipts = List.filled_by(lines.size, n => "got-p{n}")
  last = owned(receipts[receipts.size - 1], @people[@people.size - 1].name)
  headings =
    @people.map(person => "{if person.is_child { "child" } else { "adult" }} {person.name}")
  var listed = ""
  for heading in [Text("")] + headings {
    person = heading.words().last() else ""
    listed.add("\n{heading}")
    for paper in @papers + receipts {
      if is_shared(paper) != person.is_empty() { continue }
      name = owned(paper, person)
      if @papers.has(paper) and rng.below(5) < 3 {
        held[name] = if rng.below(4) == 0 { 2 } else { 1 }
        listed.add("; holds: {held[name]} {paper}")
      }

      is_issued = jobs.any(job => job.results.any(result => result.name == name))
      if rng.below(12) < (if is_issued { 5 } else if held.has(name) { 1 } else { 0 })
          or (goals.is_empty() and name == last) {
        goals.push(name)
        listed.add("; wants: {paper}")
      }
    }
  }

  case = cases.of((@papers + receipts).join(" "), lines.map(line => line[..]), listed)
  Town { case, jobs, held, goals }
}

// An adult and a child, with two to six procedures. Some tests name towns by their seeds, so a
// change here mustn't change what a seed draws.
pub fn town(seed: u64) -> Town {
  var rng = random.new(seed)
  people: List<Member> = [
    Member { name: "Ann", is_child: false },
    Member { name: "Bo", is_child: true },
  ]
  procedures = 2 + rng.below(5)
  Shape { people, papers: few_papers, procedures, names_groups: false }.draw(edit rng)
}

// Any of them may be a child, so a group can be empty.
fn random_people(edit rng: random.Rng, count: Size) -> List<Member> {
  names = ["Ann", "Bo", "Cy", "Di", "Ed", "Flo", "Gus"]
  List.filled_by(count, n => Member { name: names[n], is_child: rng.below(2) == 0 })
}

// One to five people, with lines that name a group. There are at most 12 jobs, so the model can
// still try everything.
pub fn village(seed: u64) -> Town {
  var rng = random.new(seed)
  count = 1 + rng.below(5)
  people = random_people(edit rng, count)
  procedures = min(2 + rng.below(5), 12 / count)
  Shape { people, papers: few_papers, procedures, names_groups: true }.draw(edit rng)
}

// Three to seven people, with 15 to 40 papers. That's too many for `can_reach` and `fewest_visits`.
pub fn city(seed: u64) -> Town {
  var rng = random.new(seed)
  count = 3 + rng.below(5)
  people = random_people(edit rng, count)
  procedures = 5 + rng.below(16)
  papers = List.filled_by(10 + rng.below(11), n => if n % 5 < 3 { "a{n}" } else { "D{n}" })
  Shape { people, papers, procedures, names_groups: true }.draw(edit rng)
}

// One to three people, with many offices and substitutes, so that the order of the visits matters.
pub fn borough(seed: u64) -> Town {
  var rng = random.new(seed)
  count = 1 + rng.below(3)
  people = random_people(edit rng, count)
  Shape {
    people,
    papers: few_papers,
    procedures: 8,
    names_groups: true,
    offices: 8,
    most_choices: 4,
  }.draw(edit rng)
}

// One to three people, with few offices, so that they often go to one of them twice.
pub fn hamlet(seed: u64) -> Town {
  var rng = random.new(seed)
  count = 1 + rng.below(3)
  people = random_people(edit rng, count)
  Shape {
    people,
    papers: few_papers,
    procedures: 8,
    names_groups: true,
    offices: 2,
    most_choices: 3,
  }.draw(edit rng)
}

// A village, a hamlet or a borough, in which every other household is halfway through.
pub fn any_small(seed: u64) -> Town {
  drawn = match seed % 3 {
    0 => village(seed)
    1 => hamlet(seed)
    else => borough(seed)
  }

  if seed % 2 == 0 { drawn.halfway(seed) } else { drawn }
}

// The household's file, with each paper and procedure under its owner.
pub fn Town.file(self) -> Text {
  fields = @held.map((name, count) => ("holds: {count}", name))
    + @awaited.map((name, count) => ("awaits: {count}", name))
    + @done.map(job => (Text("done:"), job.name))
    + @goals.map(name => (Text("wants:"), name))
  headings = @case.family.people.map(
    person => "{if person.is_child { "child" } else { "adult" }} {person.name}"
  )

  var listed = if @appointment is some(office) { "; appointment: {office}" } else { "" }
  for heading in [Text("")] + headings {
    listed.add("\n{heading}")
    for (start, name) in fields {
      (id, owner) = name.cut('/')
      if owner == heading.words().last() { listed.add("; {start} {id}") }
    }
  }

  cases.household_text(listed)
}

// The same town, for a household that has done some of the jobs and lost some of their results,
// and that has some of its copies still in the post.
pub fn Town.halfway(self, seed: u64) -> Town {
  var rng = random.new(~seed), later = Town { ..self, jobs: [] }
  for job in @jobs {
    if rng.below(6) > 0 {
      later.jobs.push(job)
    } else {
      later.done.push(job)
      receive(edit later.held, job.results.filter(_ => rng.below(3) > 0))
    }
  }

  for name, count in replace(edit later.held, Folder()) {
    in_post = rng.below(count + 1)
    if in_post > 0 { later.awaited[name] = in_post }
    if in_post < count { later.held[name] = count - in_post }
  }

  later.case = cases.with_file(@case.known, later.file())
  later
}

pub fn Town.with_appointment(self, office: Str) -> Town {
  var booked = Town { ..self, appointment: office }
  booked.case = cases.with_file(@case.known, booked.file())
  booked
}

pub fn Town.with_any_appointment(self, seed: u64) -> Town {
  var rng = random.new(seed +% 1)
  @with_appointment(@case.known.offices[rng.below(@case.known.offices.size)].label.id)
}

// What the household has once the post has come, before any visit.
pub fn Town.start(self) -> Folder {
  var folder = @held
  for name, count in @awaited { folder.get_or_insert(name, 0) += count }
  folder
}

// Puts the papers on the counter. Returns what's left, or none if something is missing.
pub fn presented(folder: Folder, uses: [Copies]) -> Folder? {
  var left = folder
  for use in uses {
    if (folder.get(use.name) else 0) < use.count { return none }
    if use.is_marked { left.get_or_insert(use.name, 0) -= use.count }
  }

  if left.all((_, count) => count >= 0) { left } else { none }
}

pub fn receive(edit folder: Folder, results: [Copies]) {
  for result in results { folder.get_or_insert(result.name, 0) += result.count }
}

pub fn totals(all: [Copies]) -> Folder {
  var folder = Folder()
  receive(edit folder, all)
  folder
}

pub fn handed_in(uses: [Copies]) -> Folder { totals(uses.filter(use => use.is_marked)) }

// The ways to go on from these uses, so that one more need is met. A joint requirement takes one
// household paper, or else a personal one from every member.
pub fn extended(uses: [Copies], need: [Copies]) -> List<List<Copies>> {
  earlier = uses.first_where(use => use.joint is not none and use.joint == need[0].joint)
    else return need.map(choice => uses + [choice])
  if is_shared(earlier.name) { return [uses] }
  need.filter(choice => not is_shared(choice.name)).map(choice => uses + [choice])
}

pub fn combinations(needs: [List<Copies>]) -> List<List<Copies>> {
  last = needs.last() else return [[]]
  combinations(needs[..needs.size - 1]).flat_map(uses => extended(uses, last))
}

pub fn has_all(folder: Folder, goals: [Text]) -> Bool {
  goals.all(goal => (folder.get(goal) else 0) > 0)
}

fn summary(jobs: [Job], folder: Folder) -> Text {
  "{jobs.map(job => job.name)} {folder.map((name, count) => (name, count)).sorted()}"
}

fn explore(jobs: [Job], folder: Folder, goals: [Text], edit seen: Set<Text>) -> Bool {
  if has_all(folder, goals) { return true }
  key = summary(jobs, folder)
  if seen.has(key) { return false }
  seen.add(key)

  for job in jobs {
    for uses in combinations(job.needs) {
      var next = presented(folder, uses) else continue
      receive(edit next, job.results)
      if explore(jobs.filter(other => other.name != job.name), next, goals, edit seen) {
        return true
      }
    }
  }

  false
}

// Tries these jobs in every order, with every choice.
pub fn Town.can_reach(self, goals: [Text], jobs: [Job]) -> Bool {
  var seen = Set<Text>()
  explore(jobs, @start(), goals, edit seen)
}

// Runs jobs in a random order, with random choices, and returns what's held afterwards. However
// large the town is, there's a route to all of that.
pub fn Town.wander(self, seed: u64) -> Folder {
  var rng = random.new(seed), folder = @start(), jobs = copy @jobs
  rng.shuffle(edit jobs)
  for _ in 0..3 {
    for job in replace(edit jobs, []) {
      var uses = List<Copies>()
      for need in job.needs {
        ways = extended(uses, need)
        uses = ways[rng.below(ways.size)]
      }

      if presented(folder, uses) is some(left) {
        folder = left
        receive(edit folder, job.results)
      } else {
        jobs.push(job)
      }
    }
  }

  folder
}

// All that could be had if offices never kept a paper.
pub fn Town.at_best(self) -> Folder {
  var folder = @start(), left = copy @jobs
  while left.find_where(job => job.needs.all(need => is_met(folder, need))) is some(index) {
    receive(edit folder, left.remove(index).results)
  }

  folder
}

fn is_met(folder: Folder, need: [Copies]) -> Bool {
  need.any(choice => (folder.get(choice.name) else 0) >= choice.count)
}

// The requirements that can't be met even at best.
pub fn Town.hopeless(self) -> List<(Job, List<Copies>)> {
  folder = @at_best()
  @jobs.flat_map(job => job.needs.filter(need => not is_met(folder, need)).map(need => (job, need)))
}

// Whether one of these papers comes from the job, or waits for it through hopeless requirements.
pub fn Town.waits_for(self, names: [Text], job: Job) -> Bool {
  hopeless = @hopeless()
  var behind = Set.of(names)
  for _ in hopeless {
    for (other, need) in hopeless {
      if other.results.any(result => behind.has(result.name)) {
        behind.extend(need.map(choice => choice.name))
      }
    }
  }

  job.results.any(result => behind.has(result.name))
}

// The hopeless requirements that wait for their own job.
pub fn Town.circular(self) -> List<(Job, List<Copies>)> {
  @hopeless().filter(((job, need)) => @waits_for(need.map(choice => choice.name), job))
}

// The jobs, if the offices didn't insist on these requirements.
pub fn Town.waiving(self, waived: [(Job, List<Copies>)]) -> List<Job> {
  @jobs.map(job => Job { ..job, needs: job.needs.filter(need => not waived.has((job, need))) })
}

// The fewest visits that reach the goals by any route, which has to exist.
pub fn Town.fewest_visits(self, goals: [Text]) -> Int {
  var days: List<Progress> = [Progress { left: @jobs, folder: @start() }]
  var seen = Set<Text>(), count = 0
  while not days.any(day => has_all(day.folder, goals)) {
    var next = List<Progress>()
    for day in days {
      for office in Set.of(@jobs.map(job => job.office)) {
        go_to(office, day, [], edit next, edit seen)
      }
    }

    days = next
    count += 1
  }

  count
}

data Progress { left: List<Job>, folder: Folder }

// Adds every way in which a visit to the office can go on and end, unless it has been seen.
fn go_to(
  office: Str,
  now: Progress,
  post: [Copies],
  edit ends: List<Progress>,
  edit seen: Set<Text>,
) {
  for job in now.left.filter(job => job.office == office) {
    for uses in combinations(job.needs) {
      var folder = presented(now.folder, uses) else continue
      receive(edit folder, job.results.filter(result => not result.is_marked))
      left = now.left.filter(other => other.name != job.name)
      more_post = post + job.results.filter(result => result.is_marked)
      during =
        "{office} {summary(left, folder)} {more_post.map(it => (it.name, it.count)).sorted()}"
      if seen.has(during) { continue }
      seen.add(during)
      go_to(office, Progress { left, folder }, more_post, edit ends, edit seen)

      receive(edit folder, more_post)
      if not seen.has(summary(left, folder)) { ends.push(Progress { left, folder }) }
      seen.add(summary(left, folder))
    }
  }
}

// What's held after some visits, and how many requirements were met by a surrender.
pub data Ending { folder: Folder, surrenders: Int }

// Every way in which these visits could end, if they're made in this order and the family
// still holds all that's in `kept`. What it awaits comes just before the visit at `arrival`, if
// there is one.
pub fn Town.endings(self, visits: [List<Job>], kept: Folder, arrival: Int = 0) -> List<Ending> {
  var to_come = totals(visits.join([]).flat_map(job => job.results))
  awaited = @awaited.map((name, count) => Copies { name, count, is_marked: true })
  receive(edit to_come, awaited)
  var all: List<Ending> = [Ending { folder: @held, surrenders: 0 }]
  for v, jobs in visits {
    if v == arrival {
      for copies in awaited { to_come[copies.name] -= copies.count }
      for edit ending in all { receive(edit ending.folder, awaited) }
    }

    for job in jobs {
      given = job.results.filter(result => not result.is_marked)
      for result in given { to_come[result.name] -= result.count }
      var next = Map<Text, Ending>()
      for uses in combinations(job.needs) {
        for ending in all {
          var folder = presented(ending.folder, uses) else continue
          receive(edit folder, given)
          is_lost = kept.any(
            (name, count) => (folder.get(name) else 0) + (to_come.get(name) else 0) < count
          )
          if is_lost { continue }
          surrenders = ending.surrenders + uses.count(use => use.is_marked)
          next["{surrenders} {summary([], folder)}"] = Ending { folder, surrenders }
        }
      }

      all = next.values()
    }

    post = jobs.flat_map(job => job.results.filter(result => result.is_marked))
    for result in post { to_come[result.name] -= result.count }
    for edit ending in all { receive(edit ending.folder, post) }
  }

  all
}
