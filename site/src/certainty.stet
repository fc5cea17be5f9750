// The page can't understand a sentence, so this one rule says which spaces it may close without
// asking. It only ever holds a join back: whether words are offered at all is decided in seams.
import ./lexicon { Lexicon }
import ./tokens { Token }
import ./words { Word, occurrence_at }

const prepositions: List<Text> = [
  "av", "bak", "etter", "for", "fra", "i", "med", "mot", "over", "på", "til", "under", "uten",
  "ved",
]

// The rule as README.md gives it, for the space at the token `gap` of words that begin at the token
// `first`. It's written out apart from `may_close`, so that a slip in one can't change both.
pub spec fn is_beyond_doubt(lexicon: Lexicon, tokens: [Token], first: Int, gap: Int) -> Bool {
  if not 0 <= first < gap < tokens.size - 1 { return false }
  opening = Word(lexicon, occurrence_at(tokens, first))
  before = Word(lexicon, occurrence_at(tokens, gap - 1))
  after = Word(lexicon, occurrence_at(tokens, gap + 1))
  may_be_verb = is_stem_with_er(lexicon, after.folded)
  has_lead = first >= 2 and tokens[first - 1].kind == :gap and tokens[first - 2].kind == :word
  is_led = if has_lead {
    lead = Word(lexicon, occurrence_at(tokens, first - 2))
    is_command = lexicon.find(lead.folded, :command) is not none
    not lead.is_clear_abbreviation and (is_command or (is_preposition(lead) and not may_be_verb))
  } else {
    false
  }

  is_abbreviated = opening.starts_with_abbreviation_as_listed() and not may_be_verb
  cannot_stand_alone(lexicon, before)
    or ((is_led or is_abbreviated) and not before.ends_in_recased_abbreviation())
}

spec fn is_preposition(word: Word) -> Bool {
  word.folded is "av" | "bak" | "etter" | "for" | "fra" | "i" | "med" | "mot" | "over" | "på"
    | "til" | "under" | "uten" | "ved"
}

// Whether the space after the word `at` may be closed, when the words being joined begin at `from`.
// The words are one phrase, so there's only a gap between each and the next.
pub fn may_close(lexicon: Lexicon, words: [Word], from: Int, at: Int) -> Bool {
  if cannot_stand_alone(lexicon, words[at]) { return true }

  // It may be a word that the list doesn't have, like the "Ta" of "Ta prøve".
  if words[at].ends_in_recased_abbreviation() { return false }
  if from > 0 and words[from - 1].listed_as(lexicon, :command) is not none { return true }
  follows_preposition = from > 0 and words[from - 1].is_among(prepositions)
  (follows_preposition or words[from].starts_with_abbreviation_as_listed())
    and not is_stem_with_er(lexicon, words[at + 1].folded)
}

// Whether it's a listed command or one of the rule's prepositions.
pub fn is_lead(lexicon: Lexicon, word: Word) -> Bool {
  word.listed_as(lexicon, :command) is not none or word.is_among(prepositions)
}

// A final e may make a verb, as in "å kjøle motoren", so it doesn't count.
pub fn cannot_stand_alone(lexicon: Lexicon, word: Word) -> Bool {
  // A word that the list can read as a finished one is never joined on its own account.
  claim if result {
    word.readings.as_word is none and not word.folded.ends_with("e")
  }

  has_linking_s = word.link_size() > 0 and word.folded.ends_with("s")
  is_front_piece = word.listed_as(lexicon, :front) is not none and not word.folded.ends_with("e")
  word.is_bound() and (has_linking_s or is_front_piece)
}

// Such a plural is spelled like a verb: "faller", "prøver", "rommer". So is "starter", which is
// start with the ending even though it's listed whole too.
fn is_stem_with_er(lexicon: Lexicon, folded: Str) -> Bool {
  bare = folded.strip_suffix("er") else return false
  lexicon.heads.get(folded)?.pieces.last()?.role is some(:ending(_))
    or [bare, "{bare}e"].any(stem => lexicon.find(stem, :noun) is not none)
}
