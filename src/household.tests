import ./cases

const papers = """
  language en
    name: English
  paper photo
    for: each person
    name: Foto
  paper permit
    for: each person
    name: Titel
  paper lease
    for: household
    name: Mietvertrag
  """

const sample = """
  household Familie Haddad
    language: en
    holds: lease
    wants: permit
  adult Amal Haddad
    holds: 2 photo
    wants: permit, photo
  child Omar
  """

fn parsed(text: Str) -> Household {
  parse(catalog_file.parse([Source { file: "c", text: papers }]), Source { file: "h", text })
}

fn complaint(right: Str, wrong: Str) -> Text {
  _ = parsed(sample.replace(right, wrong)) catch mistake { return mistake.text() }
  ""
}

fn numbers(document: Document) -> (Int, Int?) {
  (Int(document.paper), document.owner.map(id => Int(id)))
}

test "a personal paper under the household's heading means everyone's" {
  family = parsed(sample)
  expect family.name == "Familie Haddad" and family.language.name == "English"
  expect family.members(:adults).map(id => family.people[id].name) == ["Amal Haddad"]
  expect family.members(:children).map(id => family.people[id].name) == ["Omar"]
  expect family.goals.map(goal => numbers(goal)) == [(1, 0), (1, 1), (0, 0)]
  expect family.held.map((document, count) => (numbers(document), count))
    == [((2, none), 1), ((0, 0), 2)]
}

test "German needs no entry in the catalog" { expect complaint(": en", ": de") == "" }

test "a mistake in a household is refused" {
  expect complaint(sample, "") == "h:1: the file has to begin with 'household' and a name"
  expect complaint("household", "family")
    == "h:1: the file has to begin with 'household' and a name"
  expect complaint(": en", ": fr") == "h:2: the catalog has no language 'fr'"
  expect complaint("child", "baby") == "h:8: expected 'adult' or 'child', not 'baby'"
  expect complaint("Omar", "amal haddad")
    == "h:8: the booklet couldn't tell two people called 'amal haddad' apart"
  expect complaint("2 photo", "lease")
    == "h:6: 'lease' is a household paper, so list it under 'household'"
  expect complaint("lease", "photo") == "h:6: 'photo' is already listed as held"
  expect complaint(", photo", ", 2 photo") == "h:7: a goal is one copy of a paper, not '2 photo'"
  expect complaint("wants", "#") == "h:1: nobody 'wants' a paper"
  expect complaint(sample, "household A\n language: en")
    == "h:1: the household has no 'adult' or 'child'"
}

test "awaits has the forms and the mistakes of holds, and a paper may be in both" {
  family = parsed(sample.replace("holds: lease", "awaits: 3 photo, lease"))
  expect family.held.map((document, count) => (numbers(document), count)) == [((0, 0), 2)]
  expect family.awaited.map((document, count) => (numbers(document), count))
    == [((0, 0), 3), ((0, 1), 3), ((2, none), 1)]

  expect complaint("holds: 2 photo", "awaits: lease")
    == "h:6: 'lease' is a household paper, so list it under 'household'"
  expect complaint("holds: lease", "awaits: photo, 2 photo")
    == "h:3: 'photo' is already listed as awaited"
  expect complaint("holds: lease", "awaits: 0 lease") == "h:3: '0' isn't a number of copies"
  expect complaint("holds: lease", "awaits: deed") == "h:3: the catalog has no paper 'deed'"
}

// Who has done what, or else the mistake, with these fields for the household, Ann and her child
// Bo.
fn done_by(everyone: Str, ann: Str = "", bo: Str = "") -> Text {
  procedures: [Str] = [
    "register at hall for household; gives: x",
    "apply at hall for each person; gives: x",
    "vote at hall for each adult; gives: x",
  ]

  people = "; wants: x; {everyone}\nadult Ann; {ann}\nchild Bo; {bo}"
  case = cases.of("x", procedures, people) catch mistake { return mistake.message }
  case.family.done
    .map(done => {
      id = case.known.procedures[done.procedure].label.id
      if done.person is some(person) { "{id}/{case.family.people[person].name}" } else { id }
    })
    .join(" ")
}

test "a personal procedure that's done under the household's heading means its whole group" {
  expect done_by("done: register, apply; done: vote") == "register apply/Ann apply/Bo vote/Ann"
  expect done_by("", "done: vote", "done: apply") == "vote/Ann apply/Bo"
}

test "a mistake in what's done names the procedure" {
  expect done_by("done: rent") == "the catalog has no procedure 'rent'"
  expect done_by("done: 2 apply") == "the catalog has no procedure '2 apply'"
  expect done_by("", "done: register")
    == "'register' is a household procedure, so list it under 'household'"
  expect done_by("", "", "done: vote") == "'vote' is for each adult, so it isn't for Bo"
  expect done_by("done: register, register") == "'register' is already listed as done"
  expect done_by("done: apply", "", "done: apply") == "'apply' is already listed as done"
  expect done_by("", "done: vote; done: vote") == "'vote' is already listed as done"
}

// The office of the appointment, or else the mistake, with these fields for the household and Ann.
fn appointment_of(everyone: Str, ann: Str = "") -> Text {
  procedures: [Str] = [
    "register at hall for household; gives: x",
    "open at bank for household; gives: x",
  ]
  case = cases.of("x", procedures, "; {everyone}; wants: x\nadult Ann; {ann}") catch mistake {
    return mistake.text()
  }

  office = case.work.appointment else return "none"
  case.known.offices[office].label.id
}

test "a household may have an appointment at one of the catalog's offices" {
  expect appointment_of("appointment: bank") == "bank"
  expect appointment_of("") == "none"
}

test "an unknown office, a second appointment and one under a person are mistakes" {
  expect appointment_of("appointment: court") == "household:4: the catalog has no office 'court'"
  expect appointment_of("appointment: bank; appointment: {each("bank", "hall")}")
    == "household:5: 'appointment' is given twice"
  expect appointment_of("appointment: bank, hall")
    == "household:4: an appointment is at one office, not 'bank, hall'"
  expect appointment_of("", "appointment: bank")
    == "household:7: 'appointment' isn't one of the fields here: holds, awaits, done, wants"
}
