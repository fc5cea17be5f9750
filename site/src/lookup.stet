// Chooses the words to explain for a place in the text.
import ./compounds { Compound, explain }
import ./grammar { is_conjunction }
import ./lexicon { Lexicon }
import ./marks { Mark }
import ./review { Review }
import ./words { Word, setting_at }

// Words that are still apart are explained as they would be joined. That gives two compounds if
// they share an ending.
pub data Lookup { compounds: List<Compound>, is_still_apart: Bool = false }

pub fn look_up(lexicon: Lexicon, review: Review, token: Int) -> Lookup? {
  // Any word outside the findings is explained, and as it's written.
  claim if review.tokens.get(token) is some(word)
      and word.kind == :word
      and not review.findings.any(finding => finding.first <= token <= finding.last) {
    result is some(found) and found.compounds.size == 1 and found.compounds[0].word == word.text
  }

  if review.findings.first_where(finding => finding.first <= token <= finding.last)
      is some(finding) {
    joined = finding.offer.joined.text.words()
      .list()
      .filter(word => not is_conjunction(Word.alone(lexicon, word)))
    setting = setting_at(review.tokens, finding.first)
    return Lookup {
      compounds: joined.map(word => explain(lexicon, word, setting: setting)),
      is_still_apart: true,
    }
  }

  word = try review.tokens.get(token)
  if word.kind != :word { return none }
  Lookup { compounds: [explain(lexicon, word.text, setting: setting_at(review.tokens, token))] }
}

// The word that the caret is in, or else the last one before it.
pub fn word_at(review: Review, caret: Int) -> Int? {
  review.tokens.find_last_where(token => token.kind == :word and token.start <= caret)
}

// What to show before a word has been chosen: the longest compound, or else the longest finding.
pub fn showpiece(marks: [Mark]) -> Int? {
  candidates =
    (marks + marks.flat_map(mark => mark.inner)).filter(mark => mark.kind is :compound | :split)
  candidates.max_by(mark => (mark.kind == :compound, mark.text.size))?.token
}
