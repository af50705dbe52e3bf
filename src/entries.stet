// Reads the plain-text layout that catalogs and households share:
//
//     # A comment.
//     paper passport
//       name: Reisepass
//       name en: Passport
import unicode

pub data Source { file: Text, text: Text }
pub data Place { file: Text, line: Int }

// Something that a volunteer has to correct in a file.
pub data Mistake { place: Place, message: Text }

// In "name en: Passport", the key is "name" and the qualifier is "en".
pub data Field { place: Place, key: Text, qualifier: Text, value: Text }

// A heading such as "paper passport", and the indented fields below it.
pub data Entry { place: Place, kind: Text, label: Text, fields: List<Field> = [] }

pub fn Place.text(self) -> Text { "{@file}:{@line}" }
pub fn Place.mistake(self, message: Str) -> Mistake { Mistake { place: self, message } }
pub fn Mistake.text(self) -> Text { "{@place.text()}: {@message}" }

// Editors add invisible direction marks around Arabic or Persian text, and a byte-order mark at the
// start of a file.
fn is_invisible(c: Char) -> Bool { c.is_space() or unicode.is_default_ignorable(c) }

fn trimmed(text: Str) -> Str { unicode.trim_where(text, c => is_invisible(c)) }

// Returns the first word, and the other words with one space between them.
fn split_first_word(text: Str) -> (Text, Text) {
  words = unicode.words(trimmed(text))
  first = words.first() else return ("", "")
  (first, words[1..].join(" "))
}

fn parse_heading(line: Str, place: Place) -> Entry {
  (kind, label) = split_first_word(line)
  if line.has(':') {
    fail place.mistake("a line with a colon has to be indented below a heading")
  }

  if label.is_empty() { fail place.mistake("'{kind}' needs a name after it") }
  Entry { place, kind, label }
}

fn parse_field(line: Str, place: Place) -> Field {
  (head, some(rest)) = line.cut(':') else fail place.mistake("expected 'field: value'")
  (key, qualifier) = split_first_word(head)
  value = trimmed(rest)
  if value.is_empty() { fail place.mistake("nothing follows the colon") }
  Field { place, key, qualifier, value }
}

pub fn parse(source: Source) -> List<Entry> {
  var entries = List<Entry>()
  for index, line in source.text.lines() {
    place = Place { file: source.file, line: index + 1 }
    content = trimmed(line)
    if content.is_empty() or content.starts_with("#") { continue }

    (margin, _) = unicode.split_prefix_where(line, c => is_invisible(c))
    if not margin.char_list().any(c => c.is_space()) {
      entries.push(parse_heading(content, place))
    } else if entries.is_empty() {
      fail place.mistake("an indented line needs a heading above it")
    } else {
      entries[entries.size - 1].fields.push(parse_field(content, place))
    }
  }

  entries
}

// The field's key and qualifier, as they were written.
pub fn Field.head(self) -> Text {
  if @qualifier.is_empty() { @key } else { "{@key} {@qualifier}" }
}

// The parts of a value such as "passport, 2 photo".
pub fn Field.parts(self) -> List<Text> { @value.split(',').map(part => Text(trimmed(part))) }

// Refuses any other field, since a misspelled one would silently drop a requirement.
pub fn Entry.allow_only(self, plain: [Str], qualified: [Str] = []) {
  for field in @fields {
    if qualified.has(field.key) or plain.has(field.head()) { continue }
    known = plain.map(key => Text(key)) + qualified.map(key => Text(key))
    fail field.place.mistake("'{field.head()}' isn't one of the fields here: {known.join(", ")}")
  }
}

pub fn Entry.all(self, key: Str) -> List<Field> { @fields.filter(field => field.key == key) }

pub fn Entry.optional(self, head: Str) -> Field? {
  found = @fields.filter(field => field.head() == head)
  if found.get(1) is some(second) { fail second.place.mistake("'{head}' is given twice") }
  found.first()
}

pub fn Entry.required(self, head: Str) -> Field {
  @optional(head) else fail @place.mistake("{@kind} {@label} has no '{head}'")
}
