const sample = """
  procedure apply
    office: town-hall
    for: each adult
    name: Antrag
    about: Persönlich erscheinen.
    about ar: احضر شخصياً.
    needs: show lease or surrender 2 photo, show photo
    needs from each child: show photo
    gives: lease
    posts to each child: 4 photo
  paper photo
    for: each person
    name: Foto
  paper lease
    for: household
    name: Mietvertrag
  office town-hall
    name: Rathaus
    address: Markt 1
  language ar
    name: العربية
    direction: right to left
    phrase visit: الزيارة
  """

fn parsed(text: Str) -> Catalog { parse([Source { file: "c", text }]) }

// What's said about the sample once `right` is replaced by `wrong`.
fn complaint(right: Str, wrong: Str) -> Text {
  _ = parsed(sample.replace(right, wrong)) catch mistake { return mistake.text() }
  ""
}

test "a procedure may come before the papers and the office that it names" {
  known = parsed(sample)
  photo = PaperId.at(known.papers, 0)
  lease = PaperId.at(known.papers, 1)
  procedure = known.procedures[0]
  show_photo = Accepted { paper: photo, count: 1, is_surrendered: false }
  expect procedure.group == :adults
  expect procedure.requirements == [
    Requirement {
      accepted: [
        Accepted { paper: lease, count: 1, is_surrendered: false },
        Accepted { paper: photo, count: 2, is_surrendered: true },
      ],
      group: none,
    },
    Requirement { accepted: [show_photo], group: none },
    Requirement { accepted: [show_photo], group: :children },
  ]
  expect procedure.issues == [
    Issue { paper: lease, count: 1, group: none, is_by_post: false },
    Issue { paper: photo, count: 4, group: :children, is_by_post: true },
  ]
  expect procedure.label.about?.translations == Map.of_pairs([("ar", "احضر شخصياً.")])
  expect known.papers.map(paper => paper.is_personal) == [true, false]
  expect known.language("ar")?.is_right_to_left == true
}

test "a mistake in a heading is refused" {
  expect complaint("paper lease", "paper photo") == "c:14: paper photo is already recorded at c:11"
  expect complaint("paper lease", "papers lease")
    == "c:14: expected language, office, paper or procedure, not 'papers'"
  expect complaint("paper lease", "paper a,b")
    == "c:14: 'a,b' may only have letters, digits and hyphens"
  expect complaint("language ar", "language de") == "c:20: German is built in"
}

test "a mistake in a requirement is refused" {
  expect complaint("show lease", "show leese") == "c:7: the catalog has no paper 'leese'"
  expect complaint("or surrender", "or")
    == "c:7: expected 'show' or 'surrender' at the start of '2 photo'"
  expect complaint(", show photo", ", show")
    == "c:7: expected a paper, or a number and a paper, not ''"
  expect complaint("from each child", "from kids")
    == "c:8: expected 'needs from' and then 'each person', 'each adult' or 'each child'"
  expect complaint("needs:", "need:").starts_with("c:7: 'need' isn't one of the fields here")

  count = each("0", "-1", "two", "99999999999999999999")
  expect complaint("2 photo", "{count} photo") == "c:7: '{count}' isn't a number of copies"
}

test "a mistake in another field is refused" {
  expect complaint("office: town-hall", "office: zoo") == "c:2: there's no office 'zoo'"
  expect complaint("each adult", "adults")
    == "c:3: expected 'household', 'each person', 'each adult' or 'each child'"
  expect complaint("about ar", "about fa") == "c:6: there's no language 'fa'"
  expect complaint("about ar", "about de") == "c:6: the German text is the plain 'about'"
  expect complaint("about:", "#") == "c:1: procedure apply has no 'about'"
  expect complaint("gives: lease\n  posts", "#") == "c:1: procedure apply has no 'gives' or 'posts'"
  expect complaint("household", "all") == "c:15: expected 'household' or 'each person'"
  expect complaint("right to left", "rtl") == "c:22: expected 'left to right' or 'right to left'"
  expect complaint("phrase visit", "phrase trip") == "c:23: the booklet has no 'phrase trip'"
}

test "a procedure may be only for households with an adult, a child or both" {
  (lines, expected) = each(
    ("", ""),
    ("only with: an adult", "adult"),
    ("only with: a child", "child"),
    ("only with: an adult, a child", "adult child"),
    ("only with: a child\n  only with: an adult", "child adult"),
  )

  procedure = parsed(sample.replace("gives:", "{lines}\n  gives:")).procedures[0]
  expect procedure.only_with.map(kind => kind.name).join(" ") == expected
}

test "any other kind of member is refused" {
  value = each("a guardian", "adult", "each child", "an adult or a child", "")
  expect complaint("gives:", "only with: a child, {value}\n  gives:")
    == "c:9: expected 'an adult' or 'a child', not '{value}'"

  head = each("only", "only for")
  expect complaint("gives:", "{head}: a child\n  gives:")
    .starts_with("c:9: '{head}' isn't one of the fields here: office, for, only with,")
}

test "a damaged catalog is read or refused" (position: u16, new_byte: u8?) {
  var bytes = copy sample.bytes
  index = Int(position) % bytes.size
  if new_byte is some(byte) { bytes[index] = byte } else { bytes.truncate(index) }
  _ = parsed(bytes.utf8_lossy()) catch _ { return }
}
