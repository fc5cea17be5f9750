// The page can't understand a sentence, so this one rule says which spaces it may close without
// asking. It only ever holds a join back: whether words are offered at all is decided in seams.
import ./lexicon { Lexicon }
import ./words { Word }

const prepositions: List<Text> = [
  "av", "bak", "etter", "for", "fra", "i", "med", "mot", "over", "på", "til", "under", "uten",
  "ved",
]

// Whether the space after the word `at` may be closed, when the words being joined begin at `from`.
// The words are one phrase, so there's only a gap between each and the next.
pub fn may_close(lexicon: Lexicon, words: [Word], from: Int, at: Int) -> Bool {
  if cannot_stand_alone(lexicon, words[at]) { return true }
  if from > 0 and lexicon.find(words[from - 1].text, :command) is not none { return true }
  follows_preposition = from > 0 and prepositions.has(words[from - 1].folded)
  (follows_preposition or words[from].starts_with_abbreviation())
    and not is_stem_with_er(lexicon, words[at + 1].folded)
}

// A final e may make a verb, as in "å kjøle motoren", so it doesn't count.
pub fn cannot_stand_alone(lexicon: Lexicon, word: Word) -> Bool {
  has_linking_s = word.link_size() > 0 and word.folded.ends_with("s")
  is_front_piece = lexicon.find(word.text, :front) is not none and not word.folded.ends_with("e")
  word.is_bound() and (has_linking_s or is_front_piece)
}

// Such a plural is spelled like a verb: "faller", "prøver", "rommer". So is "starter", which is
// start with the ending even though it's listed whole too.
fn is_stem_with_er(lexicon: Lexicon, folded: Str) -> Bool {
  bare = folded.strip_suffix("er") else return false
  lexicon.heads.get(folded)?.pieces.last()?.role is some(:ending(_))
    or [bare, "{bare}e"].any(stem => lexicon.find(stem, :noun) is not none)
}
