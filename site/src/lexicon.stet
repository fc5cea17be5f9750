// The word list, indexed by every way that its entries can be spelled inside a word.
import ./casing { is_capitals }
import ./entries { Entry, Kind, fold }
import ./small_words { small_words }

pub type Role = stem(Entry) | link | hyphen | ending(Entry) | unknown

// The size is in bytes.
pub data Piece { role: Role, size: Int }

// One way to read some letters. The lower its cost, the likelier it is.
pub data Reading { pieces: List<Piece> = [], cost: Int = 0 }

// Where a word stands. Only before a word that isn't in capitals does an abbreviation stand out.
pub type Setting = before_lower_case | elsewhere

pub fn Setting.before(next: Str) -> Setting {
  if is_capitals(next) { :elsewhere } else { :before_lower_case }
}

// Each stem costs the same, so the reading with the fewest wins. The smaller costs break ties.
pub const stem_cost = 12
const tail_cost = 1
const odd_cost = 3

pub type Lexicon {
  by_spelling: Map<Text, List<Entry>> = Map(),
  // What can come before another piece, such as "sikkerhets".
  pub readonly fronts: Map<Text, Reading> = Map(),
  // What can end a word, such as "ventilene". That piece is the compound's head.
  pub readonly heads: Map<Text, Reading> = Map(),
}
  claim every spelling, reading in @fronts { is_front_reading(reading, spelling) }

// A linking letter can be taken off a word, so nothing but a final s or e may be read as one.
pub spec fn has_true_link(reading: Reading, word: [u8]) -> Bool {
  if reading.pieces.last() is some(piece) and piece.role == :link {
    piece.size == 1 and word.last() is some('s' | 'e' | 'S' | 'E')
  }
}

pub spec fn is_front_reading(reading: Reading, letters: [u8]) -> Bool {
  reading.pieces.size > 0
    and reading.pieces.sum(piece => piece.size) == letters.size
    and has_true_link(reading, letters)
}

pub fn Lexicon.new(list: [Entry]) -> Lexicon {
  endings = list.filter(entry => entry.kind == :ending)
  var lexicon = Lexicon {}
  for entry in list {
    lexicon.by_spelling.get_or_insert(fold(entry.spelling), []).push(entry)
    for form in front_forms(entry) { keep_cheapest(edit lexicon.fronts, entry, form) }
    for form in head_forms(entry, endings) { keep_cheapest(edit lexicon.heads, entry, form) }
  }

  // An abbreviation that's spelled like another word is only read where it stands out.
  for entry in list.filter(entry => entry.kind == :abbreviation) {
    stem = fold(entry.spelling)
    if not lexicon.has_ordinary_word(stem) {
      keep_cheapest(edit lexicon.fronts, entry, Form { stem })
    }
  }

  lexicon
}

fn Lexicon.has_ordinary_word(self, folded: Str) -> Bool {
  small_words.has(folded)
    or @fronts.has(folded)
    or @heads.has(folded)
    or @by_spelling[folded].any(entry => entry.kind is not :abbreviation | :ending)
}

// The abbreviation that the word is, up to any hyphen, if it stands out: it's written as it's
// listed, before a word that isn't in capitals. Then it can't be anything else.
pub fn Lexicon.clear_abbreviation(self, word: Str, setting: Setting) -> Entry? {
  (front, rest) = word.cut('-')
  own_setting = if rest is some(next) and not next.is_empty() {
    Setting.before(next)
  } else {
    setting
  }

  if own_setting == :elsewhere { return none }
  entry = try @find(front, :abbreviation)
  if entry.spelling == front { entry } else { none }
}

// The entry of this kind that's spelled exactly like the word, whatever its case.
pub fn Lexicon.find(self, word: Str, kind: Kind) -> Entry? {
  listed = try @by_spelling.get(fold(word))
  listed.first_where(entry => entry.kind == kind)
}

// A stem as it's spelled in some word, and the link or the ending that follows it there.
data Form { stem: Text, tail: Text = "", tail_role: Role = :link, extra_cost: Int = 0 }

fn front_forms(entry: Entry) -> List<Form> {
  claim every form in result { form.tail is "" | "s" | "e" }

  stem = fold(entry.spelling)
  match entry.kind {
    :noun => noun_front_forms(stem, entry.link.letter)
    :front => [Form { stem }]
    :adjective | :command => [Form { stem, extra_cost: odd_cost }]
    else => []
  }
}

// People leave a link out, or put in an s that doesn't belong, so those are read too.
fn noun_front_forms(stem: Str, link: Str) -> List<Form> {
  var forms: List<Form> = [Form { stem, tail: link }]
  if link != "" { forms.push(Form { stem, extra_cost: tail_cost }) }

  // After an e, an s makes a passive verb, as in "olje pumpes".
  if link != "s" and not stem.ends_with("e") and not stem.ends_with("s") {
    forms.push(Form { stem, tail: "s", extra_cost: odd_cost })
  }

  forms
}

fn head_forms(entry: Entry, endings: [Entry]) -> List<Form> {
  stem = fold(entry.spelling)
  match entry.kind {
    :noun => [Form { stem }] + endings.flat_map(ending => inflected(stem, ending))
    :adjective => ["", "t", "e"].map(tail => Form { stem: "{stem}{tail}", extra_cost: odd_cost })
    else => []
  }
}

// The ways that a noun may be spelled with an ending. The list has no genders, so some aren't
// real words, but then nobody writes them either.
fn inflected(stem: Str, ending: Entry) -> List<Form> {
  tail = fold(ending.spelling)
  var spellings: List<(Text, Text)> = [(stem, tail)]

  // pumpe gives pumpen and pumpa.
  if stem.strip_suffix("e") is some(short) {
    spellings.push(if tail.strip_prefix("e") is some(rest) { (stem, rest) } else { (short, tail) })
  }

  // rom gives rommet, kabel gives kabler, and måler gives målere and målerne.
  if stem.ends_with("m") { spellings.push(("{stem}m", tail)) }
  for base in [stem, contracted(stem)] {
    spellings.push((base, tail))
    if stem.ends_with("er") and tail == "er" { spellings.push((base, "e")) }
    if stem.ends_with("er") and tail == "ene" { spellings.push((base, "ne")) }
  }

  spellings.map(((base, rest)) => Form { stem: base, tail: rest, tail_role: :ending(ending) })
}

// A stem in -el or -er can lose that e, and then a double consonant too: nøkkel gives nøkl-.
fn contracted(stem: Str) -> Text {
  front = (stem.strip_suffix("el") else stem.strip_suffix("er")) else return stem
  single = if ends_in_double_consonant(front) { front[..front.size - 1] } else { front }
  "{single}{stem.last_bytes(1)}"
}

pub fn ends_in_double_consonant(folded: [u8]) -> Bool {
  [.., before, last] = folded else return false
  before == last and "bdfgklmnprst".has(last)
}

fn keep_cheapest(edit forms: Map<Text, Reading>, entry: Entry, form: Form) {
  var reading = Reading {
    pieces: [Piece { role: :stem(entry), size: form.stem.size }],
    cost: stem_cost + form.extra_cost,
  }

  if form.tail != "" {
    reading.pieces.push(Piece { role: form.tail_role, size: form.tail.size })
    reading.cost += tail_cost
  }

  spelling = form.stem + form.tail
  if reading.is_likelier_than(forms.get(spelling)) { forms[spelling] = reading }
}

pub fn Reading.is_likelier_than(self, other: Reading?) -> Bool {
  if other is some(rival) { @cost < rival.cost } else { true }
}

pub fn Reading.stems(self) -> List<Entry> {
  @pieces.filter_map(piece => if piece.role is :stem(entry) { entry } else { none })
}
