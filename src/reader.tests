// Reads a German booklet back from its text, and follows it through one of the model's towns. It
// knows only what's printed, and calls none of the program's code.
import ./model { Copies, Folder, Job, Town }
import ./phrases { Phrase }

// What a reader sees on each sheet, as the pieces of text between tags.
pub fn pieces(page: Str) -> List<List<Text>> {
  (_, some(body)) = page.cut_text("<body>") else panic("a page has a body")
  body.split_text("<section>").map(
    sheet => sheet.split('<')
      .map(piece => Text((piece.cut('>').1 else piece).trim()))
      .filter(text => not text.is_empty())
  )
}

// A line of a list of papers. `after` is the number of the visit whose post is waited for, or 0
// for the post that was on its way before the first.
pub data Item { name: Text, count: Int, kept: Int = 0, after: Int? = none }

// A procedure, with a job's name for each person who goes through it.
pub data Task { jobs: List<Text>, surrendered: Folder, received: Folder, posted: Folder }

pub data Sheet { office: Text, bring: List<Item>, tasks: List<Task> }

pub data Printed {
  offices: List<Text>,
  awaited: Folder,
  promised: List<Text>,
  open: List<Text>,
  sheets: List<Sheet>,
  for_volunteers: List<Text>,
}

type Reader { town: read Town, left: List<Text> }

fn Reader.next(edit self) -> Text { @left.remove(0) }

fn Reader.skip(edit self, phrase: Phrase) -> Bool {
  is_there = @left.first() == phrase.german
  if is_there { _ = @next() }
  is_there
}

// Reads a phrase with a number after it.
fn Reader.number(edit self, phrase: Phrase) -> Int? {
  number = try (try (try @left.first()).strip_prefix("{phrase.german} ")).to_int()
  _ = @next()
  number
}

fn Reader.is_at_person(self) -> Bool {
  @town.case.family.people.any(person => @left.first() == person.name)
}

fn Reader.people(edit self) -> List<Text> {
  var names = List<Text>()
  while @is_at_person() { names.push(@next()) }
  names
}

// Reads "☐ 2 × Ann", "2 ×" or "Ann".
fn Reader.item(edit self, paper: Str) -> Item? {
  if @is_at_person() { return Item { name: "{paper}/{@next()}", count: 1 } }
  text = copy try @left.first()
  (number, some(owner)) = text.trim_prefix("☐ ").cut_text(" ×") else return none
  _ = @next()
  name = if owner.is_empty() { Text(paper) } else { "{paper}/{owner.trim()}" }
  Item { name, count: number.to_int() else panic("'{text}' has a number") }
}

fn Reader.papers(edit self) -> List<Item> {
  var all = List<Item>()
  while @town.case.known.papers.any(paper => @left.first() == paper.label.id) {
    paper = @next()
    var items = List<Item>()
    while @item(paper) is some(item) { items.push(item) }
    if items.is_empty() { items.push(Item { name: paper, count: 1 }) }

    is_all_kept = @skip(:kept)
    kept = @number(:kept) else 0
    after: Int? = if not @skip(:wait) {
      none
    } else if @skip(:earlier) {
      0
    } else {
      @number(:requested)
    }

    for item in items {
      all.push(Item { ..item, kept: if is_all_kept { item.count } else { kept }, after })
    }
  }

  all
}

// Reads the papers below a heading, if it's there.
fn Reader.folder(edit self, heading: Phrase) -> Folder {
  items: List<Item> = if @skip(heading) { @papers() } else { [] }
  folder = Map.of(items, item => (item.name, item.count))
  expect folder.size == items.size
  folder
}

fn Reader.task(edit self) -> Task {
  procedure = @next()
  var jobs: List<Text> = [procedure]
  if not @skip(:household) {
    expect @skip(:people)
    jobs = @people().map(person => "{procedure}/{person}")
  }

  Task {
    jobs,
    surrendered: @folder(:surrender),
    received: @folder(:receive),
    posted: @folder(:post),
  }
}

fn Reader.sheet(edit self, number: Int) -> Sheet {
  expect @number(:visit) == number
  office = @next()
  expect @next() == "Markt 1" and @skip(:bring)
  bring: List<Item> = if @skip(:nothing) { [] } else { @papers() }
  expect @skip(:tasks)
  var tasks = List<Task>()
  while not @left.is_empty() { tasks.push(@task()) }
  Sheet { office, bring, tasks }
}

pub fn read_back(town: Town, page: Str) -> Printed {
  all = pieces(page)
  var cover = Reader { town, left: all[0] }
  expect cover.skip(:title) and cover.next() == town.case.family.name
  expect cover.people() == town.case.family.people.map(person => person.name)
  expect cover.skip(:overview) and (cover.skip(:intro) or cover.skip(:idle))
  var offices = List<Text>()
  while cover.left.first()?.starts_with("office") == true { offices.push(cover.next()) }

  awaited = cover.folder(:awaited)
  promised = cover.folder(:goals).keys()
  open: List<Text> = if cover.skip(:open) { cover.folder(:advice).keys() } else { [] }
  expect cover.left.is_empty()

  sheets = List.filled_by(offices.size, v => {
    var reader = Reader { town, left: all[v + 1] }
    reader.sheet(v + 1)
  })

  Printed {
    offices,
    awaited,
    promised,
    open,
    sheets,
    for_volunteers: all[offices.size + 1..].join([]),
  }
}

fn add(edit folder: Folder, more: Folder, sign: Int = 1) {
  for name, count in more { folder.get_or_insert(name, 0) += sign * count }
}

// Whether the jobs can be done in order with what's in the folder, while handing in exactly `due`.
// `uses` has the choices for the first job's needs before the one at `next`.
fn can_serve(jobs: [Job], next: Int, uses: [Copies], folder: Folder, due: Folder) -> Bool {
  job = jobs.first() else return due.all((_, count) => count == 0)
  var left = model.presented(folder, uses) else return false
  var rest = copy due
  add(edit rest, model.handed_in(uses), sign: -1)
  if rest.any((_, count) => count < 0) { return false }

  need = job.needs.get(next) else {
    model.receive(edit left, job.results.filter(result => not result.is_marked))
    return can_serve(jobs[1..], 0, [], left, rest)
  }

  model.extended(uses, need).any(more => can_serve(jobs, next + 1, more, folder, due))
}

// Goes through a sheet's procedures with what's in the folder. Returns what will come by post.
fn at_the_counter(town: Town, sheet: Sheet, edit folder: Folder) -> Folder {
  var post = Folder(), surrendered = Folder()
  for task in sheet.tasks {
    jobs = task.jobs.map(
      name => town.jobs.first_where(job => job.name == name) else panic("{name} isn't on offer")
    )
    results = jobs.flat_map(job => job.results)
    expect jobs.all(job => job.office == sheet.office)
    expect can_serve(jobs, 0, [], folder, task.surrendered)
    expect task.received == model.totals(results.filter(result => not result.is_marked))
    expect task.posted == model.totals(results.filter(result => result.is_marked))

    add(edit folder, task.received)
    add(edit folder, task.surrendered, sign: -1)
    add(edit surrendered, task.surrendered)
    add(edit post, task.posted)
  }

  // The list warns of every copy that's brought and handed in, and of no other.
  for item in sheet.bring {
    expect (item.name, item.kept) == (item.name, min(item.count, surrendered.get(item.name) else 0))
  }

  post
}

// Makes the visits, carrying only what each list says. The post is as slow as it can be: a letter
// comes only when a list says to wait for it. Returns what's held once all of it has come.
pub fn follow(town: Town, printed: Printed) -> Folder {
  var home = town.held, post: List<Folder> = [town.awaited]

  // The copies that the family started with, was handed, or has already had in its folder.
  var seen = town.held
  for sheet in printed.sheets {
    var folder = Folder()
    for item in sheet.bring {
      // Nobody is told to wait for copies that they've seen.
      at_hand = seen.get(item.name) else 0
      expect (item.name, item.after is none) == (item.name, at_hand >= item.count)
      seen[item.name] = max(at_hand - item.count, 0)

      if item.after is some(number) {
        expect post.find_last_where(letters => letters.has(item.name)) == number
        for edit letters in post[..number + 1] {
          if edit letters.get(item.name) is some(count) {
            home.get_or_insert(item.name, 0) += replace(edit count, 0)
          }
        }
      }

      expect not folder.has(item.name) and (home.get(item.name) else 0) >= item.count
      home[item.name] -= item.count
      folder[item.name] = item.count
    }

    post.push(at_the_counter(town, sheet, edit folder))
    add(edit home, folder)
    add(edit seen, folder)
  }

  for letters in post { add(edit home, letters) }
  home
}
