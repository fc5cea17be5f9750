// What the word list says about one word of the text.
import ./casing { cased, lines_up }
import ./entries { Entry, Kind, fold }
import ./lexicon { Lexicon, Reading, Setting, has_true_link }
import ./reading { Readings, read }
import ./tokens { Token }

pub type Word {
  pub readonly text: Text,
  pub readonly folded: Text,
  // What to look for among the commands, the small words and so on. That's the folded word, except
  // for a clear abbreviation, like the "AT" of "AT skjema", which is none of those.
  pub readonly ordinary: Text,
  pub readonly setting: Setting,
  pub readonly readings: Readings,
}
  claim lines_up(@text, @folded) and @folded.bytes == cased(@text, :lower)
  claim @ordinary == @folded or @ordinary == ""
  claim if @readings.as_front is some(front) { has_true_link(front, @text) }

pub spec fn texts_of(words: [Word]) -> [Text] { words.map(word => word.text) }

pub fn Word.new(lexicon: Lexicon, text: Str, setting: Setting = :elsewhere) -> Word {
  claim result.text == text and result.setting == setting

  folded = fold(text)
  ordinary = if lexicon.clear_abbreviation(text, setting) is none { folded } else { "" }

  // A plain word only looks like a noun, as "testet" looks like test with an ending.
  is_plain = lexicon.find(ordinary, :plain) is not none
  readings = if is_plain { Readings {} } else { read(lexicon, text, setting: setting) }
  Word { text, folded, ordinary, setting, readings }
}

// The setting of the word at this token. In a series, a hyphen and a comma come before the next
// one.
pub fn setting_at(tokens: [Token], at: Int) -> Setting {
  require 0 <= at < tokens.size
  claim never panics

  var gap = at + 1
  for mark in ["-", ","] {
    if tokens.get(gap)?.text == mark { gap += 1 }
  }

  if tokens.get(gap)?.kind == :gap and tokens.get(gap + 1) is some(next) and next.kind == :word {
    Setting.before(next.text)
  } else {
    :elsewhere
  }
}

fn last_kind(reading: Reading?) -> Kind? { (try reading).stems().last()?.kind }

pub fn Word.is_noun(self) -> Bool { last_kind(@readings.as_word) == :noun }

pub fn Word.is_adjective(self) -> Bool { last_kind(@readings.as_word) == :adjective }

// Whether another piece can follow it.
pub fn Word.is_front(self) -> Bool {
  last_kind(@readings.as_front) is some(:noun | :front | :abbreviation)
}

// Whether it's unfinished without another piece, like "sikkerhets" or "hoved".
pub fn Word.is_bound(self) -> Bool {
  @readings.as_word is none and last_kind(@readings.as_front) is some(:noun | :front)
}

pub fn Word.starts_with_abbreviation(self) -> Bool {
  @readings.likeliest()?.stems().first()?.kind == :abbreviation
}

pub fn Word.starts_with_abbreviation_as_listed(self) -> Bool {
  @readings.likeliest()?.stems().first() is some(stem)
    and stem.kind == :abbreviation
    and @text.starts_with(stem.spelling)
}

pub fn Word.ends_in_recased_abbreviation(self) -> Bool {
  @front_stem() is some(stem) and stem.kind == :abbreviation and not @text.ends_with(stem.spelling)
}

// The stem that a further piece would be joined to.
pub fn Word.front_stem(self) -> Entry? { (try @readings.as_front).stems().last() }

// The size of the linking letter that it's written with, which is 0 if it has none.
pub fn Word.link_size(self) -> Int {
  if @readings.as_front?.pieces.last() is some(piece) and piece.role == :link {
    piece.size
  } else {
    0
  }
}

// A word that isn't read in pieces counts as one.
pub fn Word.stem_count(self) -> Int { @readings.likeliest()?.stems().size else 1 }

// Whether it ends in an s that its stem doesn't take as a link, so that it may be a possessive.
pub fn Word.has_stray_s(self) -> Bool {
  @link_size() > 0 and @folded.ends_with("s") and @front_stem()?.link != :s
}

pub fn Word.is_known(self, lexicon: Lexicon) -> Bool {
  @readings.likeliest() is not none or lexicon.find(@text, :plain) is not none
}

// Whether the list can read the whole of it, if only as a word that's never part of a compound.
pub fn Word.is_listed(self, lexicon: Lexicon) -> Bool {
  @is_known(lexicon)
    or lexicon.find(@text, :verb) is not none
    or lexicon.find(@text, :amount) is not none
}

pub fn Word.stem_meanings(self) -> Text {
  reading = @readings.likeliest() else return ""
  reading.stems().map(stem => stem.meaning).join(" ")
}
