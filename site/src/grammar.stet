// Just enough grammar to tell when a word that's both a noun and a verb could be the verb. Where
// these signs say nothing, it could, and so the page asks.
import ./lexicon { Lexicon }
import ./words { Word }

// After a preposition, an article or the like, a noun is on its way.
const before_nouns: List<Text> = [
  "av", "bak", "etter", "for", "fra", "i", "inn", "med", "mot", "over", "på", "til", "under", "ut",
  "uten", "ved", "en", "ei", "et", "den", "de", "denne", "alle", "begge", "hver", "to", "tre",
  "ny", "nye", "nytt", "defekt", "er", "var", "har", "ble",
]

// A clause has only one of these, or one other finite verb.
const finite_verbs: List<Text> = [
  "er", "var", "har", "ble", "blir", "må", "skal", "kan", "bør", "vil",
]

const infinitive_markers: List<Text> = ["å"]

const conjunctions: List<Text> = ["og", "eller"]

const clause_starters: List<Text> = [
  "at", "da", "dersom", "fordi", "før", "hvis", "men", "mens", "når", "om", "som", "så",
]

// A sentence can open with one of these and a noun, and then give an order: "Ved brann start
// pumpe".
const openers: List<Text> = ["etter", "før", "under", "ved"]

// In these the noun is finished, and whatever follows it is something else.
const set_phrases: List<Text> = [
  "i dag", "i natt", "i gang", "hver dag", "hver natt", "hver gang", "neste dag", "neste gang",
  "en gang", "første gang", "en slags", "hva slags", "alle slags",
]

// No clause in a work order is longer, and this keeps the search quick in a text with no stops.
const longest_clause = 20

// Whether the word could be a verb with its object after it, as in "test ventil".
pub fn may_be_command(lexicon: Lexicon, words: [Word], at: Int) -> Bool {
  if at > 0 {
    before = words[at - 1]
    if before.is_among(infinitive_markers) { return true }
    if expects_noun(lexicon, before) { return false }
    if before.is_front() and words[at].is_noun() and not follows_opener(words, at) { return false }
  }

  not clause_after(words, at).any(word => word.is_among(finite_verbs))
}

// Whether the word could be what its clause says about a subject, as in "pumpe starter".
pub fn may_be_predicate(lexicon: Lexicon, words: [Word], at: Int) -> Bool {
  if at > 0 and expects_noun(lexicon, words[at - 1]) { return false }
  before = clause_before(words, at)
  if before.any(word => is_verb(lexicon, word)) { return false }

  // In "Når pumpe stopper skal leder varsles", the later verb is another clause's.
  is_subordinate = before.first() is some(first) and first.is_among(clause_starters)
  is_subordinate or not clause_after(words, at).any(word => word.is_among(finite_verbs))
}

// Whether the word has a job of its own here, though it's spelled like a stem, as "tre" is in
// "tre pumper" and "dag" in "i dag".
pub fn stands_alone(words: [Word], at: Int) -> Bool {
  word = words[at]
  word.is_among(before_nouns)
    or word.is_among(clause_starters)
    or (at > 0 and is_set_phrase(words[at - 1], word))
}

fn is_set_phrase(first: Word, second: Word) -> Bool {
  not (first.is_clear_abbreviation or second.is_clear_abbreviation)
    and set_phrases.has("{first.folded} {second.folded}")
}

fn follows_opener(words: [Word], at: Int) -> Bool {
  words[0].is_among(openers) and at <= longest_clause and words[1..at].all(word => word.is_front())
}

fn expects_noun(lexicon: Lexicon, word: Word) -> Bool {
  word.is_among(before_nouns) or word.is_bound() or is_only_command(lexicon, word)
}

fn is_verb(lexicon: Lexicon, word: Word) -> Bool {
  word.is_among(finite_verbs) or is_only_command(lexicon, word)
}

fn is_only_command(lexicon: Lexicon, word: Word) -> Bool {
  word.listed_as(lexicon, :command) is not none and not word.is_front()
}

fn clause_before(words: [Word], at: Int) -> [Word] {
  near = words[max(0, at - longest_clause)..at]
  near[(near.find_last_where(word => word.is_among(clause_starters)) else 0)..]
}

// A verb after "og" may have a subject of its own, so looking ahead stops there too.
fn clause_after(words: [Word], at: Int) -> [Word] {
  near = words[at + 1..min(words.size, at + 1 + longest_clause)]
  end = near.find_where(word => word.is_among(clause_starters) or is_conjunction(word))
  near[..(end else near.size)]
}

pub fn is_conjunction(word: Word) -> Bool { word.is_among(conjunctions) }
