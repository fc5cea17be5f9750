// Explains a word piece by piece.
import ./english
import ./entries { Entry, Kind }
import ./lexicon { Lexicon, Piece, Reading, Role, Setting }
import ./reading { read }

pub data Part { text: Text, role: Role }

// The page draws parts only from a Compound, and no Compound's parts can misspell its word.
pub type Compound {
  pub readonly word: Text,
  pub readonly parts: List<Part>,
  pub readonly meaning: Text,
}
  claim @parts.flat_map(part => part.text.bytes) == @word.bytes
  claim every part in @parts { not part.text.is_empty() }

// A word that's listed as it stands, like the command "kontroller", isn't a stem with an ending.
const whole_word_kinds: List<Kind> = [:noun, :plain, :command, :verb]

pub fn explain(lexicon: Lexicon, word: Str, setting: Setting = :elsewhere) -> Compound {
  claim result.word == word

  reading = likeliest_reading(lexicon, word, setting)
  pieces = reading.pieces.flat_map(piece => finest(lexicon, piece))
  Compound { word, parts: cut_up(word, pieces), meaning: english.meaning_of(reading) }
}

fn likeliest_reading(lexicon: Lexicon, word: Str, setting: Setting) -> Reading {
  if lexicon.clear_abbreviation(word, setting) is none {
    for kind in whole_word_kinds {
      if lexicon.find(word, kind) is some(entry) { return whole(word, :stem(entry)) }
    }
  }

  if read(lexicon, word, setting: setting).likeliest() is some(known) { return known }
  read(lexicon, word, setting: setting, guesses: true).likeliest() else whole(word, :unknown)
}

fn whole(word: Str, role: Role) -> Reading { Reading { pieces: [Piece { role, size: word.size }] } }

// A compound that's listed whole, such as livbåt, gives its meaning but is still shown in pieces.
fn finest(lexicon: Lexicon, piece: Piece) -> List<Piece> {
  :stem(entry) = piece.role else return [piece]
  if entry.kind is not :noun | :adjective { return [piece] }
  split = read(lexicon, entry.spelling, must_split: true).as_word else return [piece]

  // In this word the stem may be longer or shorter than it's listed, and that's always at its end.
  var pieces = split.pieces.flat_map(inner => finest(lexicon, inner))
  edit last = pieces[pieces.size - 1]
  last.size += piece.size - entry.spelling.size
  pieces
}

// Slices the word itself, so the parts spell it whatever the pieces say. Any letters that they
// don't account for become an unknown part.
fn cut_up(word: Str, pieces: [Piece]) -> List<Part> {
  claim result.flat_map(part => part.text.bytes) == word.bytes
  claim every part in result { not part.text.is_empty() }

  var parts = List<Part>(), at = 0
  for piece in pieces {
    if piece.size <= 0 { continue }
    text = word.slice(at, at + piece.size) else break
    parts.push(Part { text, role: piece.role })
    at += piece.size
  }

  if at < word.size { parts.push(Part { text: word[at..], role: :unknown }) }
  parts
}

// Whether the word is made of two or more listed stems. It's quicker than explaining it.
pub fn is_compound(lexicon: Lexicon, word: Str) -> Bool {
  reading = read(lexicon, word).likeliest() else return false
  reading.pieces.flat_map(piece => finest(lexicon, piece)).count(piece => piece.role is :stem(_))
    > 1
}

pub fn Compound.has_unknown_parts(self) -> Bool { @parts.any(part => part.role == :unknown) }

pub fn Compound.stem_count(self) -> Int { @parts.count(part => part.role is :stem(_)) }
