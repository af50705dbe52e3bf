fn parsed(text: Str) -> List<Entry> { parse(Source { file: "a.txt", text }) }

fn complaint(text: Str) -> Text {
  {
    for entry in parsed(text) {
      entry.allow_only(["for"], ["name"])
      _ = entry.required("name")
    }
  } catch mistake {
    return mistake.text()
  }

  ""
}

test "fields belong to the heading above them" {
  entries =
    parsed("# Papers\npaper  passport\n  name: Pass: gültig\n\n\tname  en : Passport\nadult A B")
  expect entries.map(entry => (entry.kind, entry.label))
    == [("paper", "passport"), ("adult", "A B")]
  expect entries[0].required("name").value == "Pass: gültig"
  expect entries[0].required("name en").place.line == 5
  expect entries[1].fields.is_empty()
}

test "what editors add to a file is ignored" {
  entries = parsed("\u{feff}paper a\r\n\u{200f}\u{a0} name ar: جواز\u{200f}\r\n")
  expect entries[0].kind == "paper"
  expect entries[0].required("name ar").value == "جواز"
}

test "a mistake names its line" {
  expect complaint("  name: A") == "a.txt:1: an indented line needs a heading above it"
  expect complaint("paper") == "a.txt:1: 'paper' needs a name after it"
  expect complaint("paper a\nname: A")
    == "a.txt:2: a line with a colon has to be indented below a heading"
  expect complaint("paper a\n  name A") == "a.txt:2: expected 'field: value'"
  expect complaint("paper a\n  name:") == "a.txt:2: nothing follows the colon"
  expect complaint("paper a\n  for en: x")
    == "a.txt:2: 'for en' isn't one of the fields here: for, name"
  expect complaint("paper a\n  name: A\n  name: B") == "a.txt:3: 'name' is given twice"
  expect complaint("paper a\n  name en: A") == "a.txt:1: paper a has no 'name'"
}

test "any text is read or refused" (text: Text) { _ = complaint(text) }
