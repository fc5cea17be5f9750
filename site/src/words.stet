// What the word list says about one word of the text.
import ./casing { cased, lines_up }
import ./entries { Entry, Kind, fold }
import ./lexicon { Lexicon, Reading, Setting, has_true_link }
import ./reading { Readings, read }
import ./small_words { small_words }
import ./tokens { Token }

pub type Word {
  pub readonly text: Text,
  pub readonly folded: Text,
  // The "AT" of "AT skjema" is one, and so is none of the ordinary words with its spelling.
  pub readonly is_clear_abbreviation: Bool,
  pub readonly setting: Setting,
  pub readonly readings: Readings,
}
  claim lines_up(@text, @folded) and @folded.bytes == cased(@text, :lower)
  claim if @readings.as_front is some(front) { has_true_link(front, @text) }

pub spec fn texts_of(words: [Word]) -> [Text] { words.map(word => word.text) }

// All that the reading of a word depends on, besides the list.
pub data Occurrence { text: Text, setting: Setting }

pub fn occurrence_at(tokens: [Token], at: Int) -> Occurrence {
  Occurrence { text: tokens[at].text, setting: setting_at(tokens, at) }
}

pub fn Word.new(lexicon: Lexicon, take occurrence: Occurrence) -> Word {
  claim result.text == (old occurrence).text and result.setting == (old occurrence).setting

  Occurrence { text, setting } = take occurrence
  folded = fold(text)
  is_clear_abbreviation = lexicon.clear_abbreviation(text, setting) is not none

  // A plain word only looks like a noun, as "testet" looks like test with an ending.
  is_plain = not is_clear_abbreviation and lexicon.find(folded, :plain) is not none
  readings = if is_plain { Readings {} } else { read(lexicon, text, setting: setting) }
  Word { text, folded, is_clear_abbreviation, setting, readings }
}

// Letters that have no place in the text, such as a spelling that's being tried or the last piece
// of a compound. With no word after them, they can't stand out as an abbreviation.
pub fn Word.alone(lexicon: Lexicon, take text: Text) -> Word {
  Word(lexicon, Occurrence { text, setting: :elsewhere })
}

// Words that are joined have the setting of their `last`, since that depends on what follows.
pub fn Word.joined(lexicon: Lexicon, take text: Text, last: Word) -> Word {
  Word(lexicon, Occurrence { text, setting: last.setting })
}

// The setting of the word at this token. In a series, a hyphen and a comma come before the next
// one.
pub fn setting_at(tokens: [Token], at: Int) -> Setting {
  require 0 <= at < tokens.size
  claim never panics

  var gap = at + 1
  for mark in ["-", ","] {
    if tokens.get(gap)?.text == mark { gap += 1 }
  }

  if tokens.get(gap)?.kind == :gap and tokens.get(gap + 1) is some(next) and next.kind == :word {
    Setting.before(next.text)
  } else {
    :elsewhere
  }
}

// The word's entry of this kind. Use this and `is_among` to learn what job a word has in the text,
// since they don't mistake an abbreviation for an ordinary word.
pub fn Word.listed_as(self, lexicon: Lexicon, kind: Kind) -> Entry? {
  if @is_clear_abbreviation { none } else { lexicon.find(@folded, kind) }
}

// Whether it's one of these ordinary words, which are in lower case.
pub fn Word.is_among(self, words: [Text]) -> Bool {
  not @is_clear_abbreviation and words.has(@folded)
}

pub fn Word.is_small(self) -> Bool {
  @text.char_count() == 1 or (not @is_clear_abbreviation and small_words.has(@folded))
}

fn last_kind(reading: Reading?) -> Kind? { (try reading).stems().last()?.kind }

pub fn Word.is_noun(self) -> Bool { last_kind(@readings.as_word) == :noun }

pub fn Word.is_adjective(self) -> Bool { last_kind(@readings.as_word) == :adjective }

// Whether another piece can follow it.
pub fn Word.is_front(self) -> Bool {
  last_kind(@readings.as_front) is some(:noun | :front | :abbreviation)
}

// Whether it's unfinished without another piece, like "sikkerhets" or "hoved".
pub fn Word.is_bound(self) -> Bool {
  @readings.as_word is none and last_kind(@readings.as_front) is some(:noun | :front)
}

pub fn Word.starts_with_abbreviation(self) -> Bool {
  @readings.likeliest()?.stems().first()?.kind == :abbreviation
}

pub fn Word.starts_with_abbreviation_as_listed(self) -> Bool {
  @readings.likeliest()?.stems().first() is some(stem)
    and stem.kind == :abbreviation
    and @text.starts_with(stem.spelling)
}

pub fn Word.ends_in_recased_abbreviation(self) -> Bool {
  @front_stem() is some(stem) and stem.kind == :abbreviation and not @text.ends_with(stem.spelling)
}

// The stem that a further piece would be joined to.
pub fn Word.front_stem(self) -> Entry? { (try @readings.as_front).stems().last() }

// The size of the linking letter that it's written with, which is 0 if it has none.
pub fn Word.link_size(self) -> Int {
  if @readings.as_front?.pieces.last() is some(piece) and piece.role == :link {
    piece.size
  } else {
    0
  }
}

// A word that isn't read in pieces counts as one.
pub fn Word.stem_count(self) -> Int { @readings.likeliest()?.stems().size else 1 }

// Whether it ends in an s that its stem doesn't take as a link. owners.stet says what follows.
pub fn Word.has_stray_s(self) -> Bool {
  @link_size() > 0 and @folded.ends_with("s") and @front_stem()?.link != :s
}

// This and `is_listed` ask nothing about the word's job, so any entry with its spelling will do.
pub fn Word.is_known(self, lexicon: Lexicon) -> Bool {
  @readings.likeliest() is not none or lexicon.find(@folded, :plain) is not none
}

// Whether the list can read the whole of it, if only as a word that's never part of a compound.
pub fn Word.is_listed(self, lexicon: Lexicon) -> Bool {
  @is_known(lexicon)
    or lexicon.find(@folded, :verb) is not none
    or lexicon.find(@folded, :amount) is not none
}

pub fn Word.stem_meanings(self) -> Text {
  reading = @readings.likeliest() else return ""
  reading.stems().map(stem => stem.meaning).join(" ")
}
