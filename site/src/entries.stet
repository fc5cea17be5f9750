// The word list: its stems and endings, and the plain text that it's kept and shared as.
import json { Json }
import unicode
import ./casing { in_case }
import ./tokens { is_tag, scan }

// What an entry can do in a compound. A spelling can be listed under several kinds, and that's how
// the page knows that "test ventil" has two readings.
pub table Kind | label: Str     | hint: Str {
  noun         | "Noun"         | "Can be any piece of a compound, like ventil."
  front        | "Front piece"  | "Only goes before another piece, like hoved."
  abbreviation | "Abbreviation" | "Joins the next word with a hyphen, like HMS."
  adjective    | "Adjective"    | "Stays apart unless the whole compound is listed, like tom in tomgang."
  command      | "Command"      | "A verb that can go before its object, like test in “test ventil”."
  verb         | "Verb"         | "A verb that can follow its subject, like starter in “pumpe starter”."
  amount       | "Amount"       | "A container that can measure something, like fat in “fat olje”."
  plain        | "Plain word"   | "Explained but never joined, like kontrollert."
  ending       | "Ending"       | "Ends a noun, like -ene. In its meaning, … stands for the noun."
}

// The letter that a noun takes before the next piece.
pub table Link | letter: Str | label: Str {
  bare         | ""          | "None"
  s            | "s"         | "-s-"
  e            | "e"         | "-e-"
}

pub data Entry { spelling: Text, kind: Kind, link: Link = :bare, meaning: Text }

pub Kind is Json
pub Link is Json
pub Entry is Json

pub table Problem | message: Str {
  no_spelling     | "Write the Norwegian word."
  tag             | "That looks like an equipment tag, and tags are never changed."
  not_one_word    | "Use one word, without spaces, hyphens or punctuation."
  too_short       | "A stem needs at least two letters."
  no_meaning      | "Write what it means in English."
}

// Makes an entry from what someone typed.
pub fn Entry.checked(spelling: Str, kind: Kind, link: Link, meaning: Str) -> Entry fails Problem {
  typed = unicode.trim(spelling)
  word = if kind == :ending { typed.trim_prefix("-") } else { typed }
  if word.is_empty() { fail Problem.no_spelling }
  if is_tag(word) { fail Problem.tag }
  if word.has('-') or scan(word).map(token => token.kind) != [:word] { fail Problem.not_one_word }
  if kind != :ending and word.char_count() < 2 { fail Problem.too_short }
  english = unicode.words(meaning).join(" ")
  if english.is_empty() { fail Problem.no_meaning }

  Entry {
    spelling: if kind == :abbreviation { word } else { fold(word) },
    kind,
    link: if kind == :noun { link } else { :bare },
    meaning: english,
  }
}

// No two entries in a list have the same id.
pub fn Entry.id(self) -> Text { "{fold(@spelling)} {@kind.name}" }

// Puts the entry in place of the one that has its id, or else at the end.
pub fn put(edit list: List<Entry>, take entry: Entry) {
  id = entry.id()
  match list.find_where(other => other.id() == id) {
    some(at) => list[at] = entry
    none => list.push(entry)
  }
}

pub fn put_ignored(edit ignored: List<Text>, word: Str) {
  folded = fold(word)
  if not ignored.has(folded) { ignored.push(folded) }
}

// Whether putting the entry would replace one that someone has added or changed.
pub fn replaces_own(list: [Entry], entry: Entry) -> Bool {
  id = entry.id()
  list.any(other => other.id() == id and other != entry and not starter.has(other))
}

// Adds the entries of a file to the list.
pub fn merge(edit list: List<Entry>, added: [Entry]) {
  // Whatever someone has added or changed stays.
  claim every entry in old list { starter.has(entry) or list.has(entry) }

  for entry in added {
    if not replaces_own(list, entry) { put(edit list, entry) }
  }
}

// Lowers the case without changing any letter's size, so a position means the same in both texts.
pub fn fold(text: Str) -> Text { in_case(text, :lower) }

pub data BadLine { number: Int, message: Text }

pub data ListFile { entries: List<Entry>, ignored: List<Text> = [] }

// Reads lines such as "sikkerhet; noun; s; safety" and "sprukket; ignored". Those that start with #
// are comments.
pub fn read_file(text: Str) -> ListFile fails BadLine {
  var by_id = Map<Text, Entry>(), ignored = List<Text>()
  for index, line in text.trim_prefix("\u{feff}").lines() {
    if line.is_blank() or line.starts_with("#") { continue }
    if line.split_n(';', 3) is [word, kind, ..] and kind.trim() == "ignored" {
      put_ignored(edit ignored, read_ignored(word, index + 1))
    } else {
      entry = read_line(line, index + 1)
      by_id[entry.id()] = entry
    }
  }

  ListFile { entries: by_id.values(), ignored }
}

pub fn read_list(text: Str) -> List<Entry> fails BadLine { read_file(text).entries }

// Any word of a text can be ignored, so unlike an entry it may have a hyphen.
fn read_ignored(spelling: Str, number: Int) -> Text fails BadLine {
  word = unicode.trim(spelling)
  if scan(word).map(token => token.kind) != [:word] {
    fail BadLine { number, message: "Only a single word can be ignored." }
  }

  word
}

fn read_line(line: Str, number: Int) -> Entry fails BadLine {
  [spelling, kind_name, letter, meaning] = line.split_n(';', 4)
    else fail BadLine { number, message: "Write it as “word; kind; linking letter; meaning”." }
  kind = Kind.from_name(kind_name.trim())
    else fail BadLine { number, message: "There's no kind called “{kind_name.trim()}”." }
  link = Link.all.first_where(link => link.letter == letter.trim())
    else fail BadLine { number, message: "The linking letter is s, e or nothing." }
  Entry.checked(spelling, kind, link, meaning) catch problem {
    fail BadLine { number, message: problem.message }
  }
}

pub fn write_list(list: [Entry], ignored: [Text] = []) -> Text {
  var text = "# word; kind; linking letter; meaning\n"
  for entry in list {
    text.add("{entry.spelling}; {entry.kind.name}; {entry.link.letter}; {entry.meaning}\n")
  }

  for word in ignored { text.add("{word}; ignored\n") }

  text
}

const starter_text: Str = embed "starter_list.txt"

pub const starter: List<Entry> = read_list(starter_text) catch bad { panic("{bad.message}") }
