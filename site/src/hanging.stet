// What shared endings and series have in common: a word gets a hanging hyphen, which stands for the
// head of a later compound. In "drifts- og vedlikeholdsplan", the head is "plan".
import ./compounds { Compound, explain }
import ./joining { Joined, Rule, hung, join }
import ./lexicon { Lexicon }
import ./words { Word }

// The head that the page may suggest sharing. Nothing in the text says that it's shared, so the
// word must be a noun with two listed stems.
pub fn head_to_suggest(lexicon: Lexicon, word: Str) -> Text? {
  if not Word.alone(lexicon, word).is_noun() { return none }
  compound = explain(lexicon, word)
  if compound.stem_count() < 2 { none } else { last_piece(compound, may_be_unknown: false) }
}

// The head that the writer's own hyphen shows to be shared. Then any finished word of two pieces
// will do, even if the list doesn't know them all.
pub fn head_after_hyphen(lexicon: Lexicon, word: Str) -> Text? {
  if Word.alone(lexicon, word).is_bound() { return none }
  last_piece(explain(lexicon, word), may_be_unknown: true)
}

// The last piece as it's written, with its ending. A word of one piece has nothing to share.
fn last_piece(compound: Compound, may_be_unknown: Bool) -> Text? {
  start = try compound.parts.find_last_where(
    part => part.role is :stem(_) or (may_be_unknown and part.role == :unknown)
  )
  if start == 0 { none } else { compound.parts[start..].map(part => part.text).join("") }
}

// `text` is a word with its linking letter and its hyphen, and `full` is the compound that it
// stands for.
pub data Hanging { text: Text, rules: List<Rule>, full: Joined }

// It's none if the word can't begin a compound.
pub fn hang(lexicon: Lexicon, word: Word, head: Str) -> Hanging? {
  if not word.is_front() { return none }
  full = join(lexicon, word, Word.alone(lexicon, head))
  linked = hung(word, try word.front_stem(), full)
  Hanging { text: "{linked.text}-", rules: linked.rules, full }
}

// What the word means with its hyphen.
pub fn Hanging.meaning(self, lexicon: Lexicon) -> Text { explain(lexicon, @full.text).meaning }

// What it means without.
pub fn meaning_alone(lexicon: Lexicon, word: Word) -> Text {
  explain(lexicon, word.text, setting: word.setting).meaning
}

pub spec fn is_unfinished_word(word: Word) -> Bool {
  word.readings.as_word is none
    and word.readings.as_front is not none
    and not word.folded.ends_with("e")
}

// Whether the list has no way for the word to stand by itself, as an owner or a command.
pub fn is_front_only(lexicon: Lexicon, word: Word) -> Bool {
  word.is_bound() and not word.has_stray_s() and word.listed_as(lexicon, :command) is none
}

// "reserve" is listed only as a front piece, but it's also a noun, and "kjøle" is a verb.
pub fn is_sure_to_hang(lexicon: Lexicon, word: Word) -> Bool {
  is_front_only(lexicon, word) and not word.folded.ends_with("e")
}
