// An offer at its place in a text, and all that's claimed of it. The spec functions never run.
import ./certainty { cannot_stand_alone, is_beyond_doubt }
import ./hanging { is_unfinished_word }
import ./kept { Kept }
import ./lexicon { Lexicon }
import ./mending { is_phrase }
import ./offers { Offer }
import ./shared_endings { is_sure_to_share }
import ./spelling { is_joined, parting_keeps_signs, sharing_keeps_signs, signs_in, signs_of_all }
import ./tokens { Token, spelled_by }
import ./words { Occurrence, Word, occurrence_at, setting_at, texts_of }

part proofs/findings

// An offer for the tokens from `first` to `last`, both included.
pub data Finding { first: Int, last: Int, offer: Offer }

pub fn Finding.is_in_series(self) -> Bool { @offer.kind == :series_hyphen }

pub fn Finding.is_question(self) -> Bool { @offer.apart is not none }

// All that a review claims of each of its findings.
pub spec fn is_sound(lexicon: Lexicon, tokens: [Token], finding: Finding, kept: [Kept]) -> Bool {
  respells(tokens, finding)
    and keeps_to_rule(lexicon, tokens, finding)
    and spares(tokens, finding, kept)
    and if finding.is_in_series() { spares_comma(tokens, finding, kept) }
}

pub spec fn are_in_order(findings: [Finding]) -> Bool {
  every j in 0..findings.size {
    every i in 0..j { findings[i].last < findings[j].first }
  }
}

pub spec fn words_in(tokens: [Token]) -> [Text] {
  tokens.filter(token => token.kind == :word).map(token => token.text)
}

pub spec fn respells(tokens: [Token], finding: Finding) -> Bool {
  if not is_phrase(tokens, finding.first, finding.last) { return false }
  if finding.is_in_series() {
    return any word: Text { hangs(tokens, finding, word) }
  }

  finding.offer.respells(words_in(tokens[finding.first..finding.last + 1]))
}

// Whether it writes its words as this one, with a hyphen. A comma comes straight after them, so
// they have no hyphen already.
spec fn hangs(tokens: [Token], finding: Finding, word: Text) -> Bool {
  is_phrase(tokens, finding.first, finding.last)
    and is_joined(words_in(tokens[finding.first..finding.last + 1]), word)
    and finding.offer.hangs(word)
    and tokens.get(finding.last + 1)?.text == ","
}

pub spec fn keeps_to_rule(lexicon: Lexicon, tokens: [Token], finding: Finding) -> Bool {
  asks_before_closing(lexicon, tokens, finding) and asks_before_hanging(lexicon, tokens, finding)
}

// Whether the rule allows each space that an answer closes, apart from one that's asked about.
pub spec fn asks_before_closing(lexicon: Lexicon, tokens: [Token], finding: Finding) -> Bool {
  finding.first == finding.last
    or (finding.offer.apart is none
      and closes_by_rule(lexicon, tokens, finding.first, finding.last))
    or any at in 1..tokens.size { parts_at(lexicon, tokens, finding, at) }
}

// The finding's word `at` comes after the space that's asked about, or is the "og" or "eller".
pub spec fn parts_at(lexicon: Lexicon, tokens: [Token], finding: Finding, at: Int) -> Bool {
  (first, middle, last) = (finding.first, finding.first + 2 * at, finding.last)
  if not is_phrase(tokens, first, last) { return false }
  (words, offer) = (words_in(tokens[first..last + 1]), finding.offer)
  closes_by_rule(lexicon, tokens, first, middle - 2)
    and ((offer.asks_about_space(words, at) and closes_anywhere(lexicon, tokens, middle, last))
      or (offer.shares_ending(words, at) and closes_by_rule(lexicon, tokens, middle + 2, last))
      or (offer.joins_to_share(words, at) and has_one_doubt(lexicon, tokens, middle + 2, last)))
}

// Whether a hanging hyphen is either a question or beyond doubt.
pub spec fn asks_before_hanging(lexicon: Lexicon, tokens: [Token], finding: Finding) -> Bool {
  if not is_phrase(tokens, finding.first, finding.last) { return false }
  if finding.offer.apart is not none { return true }
  if finding.is_in_series() {
    return any word: Text {
      hangs(tokens, finding, word) and is_unfinished_word(Word(lexicon, Occurrence {
        text: word,
        setting: setting_at(tokens, finding.last),
      }))
    }
  }

  finding.offer.joins(words_in(tokens[finding.first..finding.last + 1])) or any words: List<Word> {
    texts_of(words) == words_in(tokens[finding.first..finding.last + 1])
      and (every word in words {
        word == Word(lexicon, Occurrence { text: word.text, setting: word.setting })
      })
      and is_sure_to_share(lexicon, words, finding.offer)
  }
}

pub spec fn closes_by_rule(lexicon: Lexicon, tokens: [Token], first: Int, last: Int) -> Bool {
  every gap, token in tokens {
    if first <= gap <= last and token.kind == :gap { is_beyond_doubt(lexicon, tokens, first, gap) }
  }
}

// Whether the rule allows each space whatever comes before these words, and so in either answer.
pub spec fn closes_anywhere(lexicon: Lexicon, tokens: [Token], first: Int, last: Int) -> Bool {
  every at, token in tokens {
    if first <= at < last and token.kind == :word {
      cannot_stand_alone(lexicon, Word(lexicon, occurrence_at(tokens, at)))
    }
  }
}

// Whether it allows every space but the one before some word.
pub spec fn has_one_doubt(lexicon: Lexicon, tokens: [Token], first: Int, last: Int) -> Bool {
  any next in first + 2..=last {
    closes_by_rule(lexicon, tokens, first, next - 2)
      and closes_anywhere(lexicon, tokens, next, last)
  }
}

pub spec fn leaves_out(tokens: [Token], findings: [Finding], kept: [Kept]) -> Bool {
  every finding in findings {
    is_phrase(tokens, finding.first, finding.last)
      and spares(tokens, finding, kept)
      and if finding.is_in_series() { spares_comma(tokens, finding, kept) }
  }
}

// Whether the finding has none of the spaces that were kept, however much more or less it covers.
pub spec fn spares(tokens: [Token], finding: Finding, kept: [Kept]) -> Bool {
  every gap, token in tokens {
    if finding.first <= gap <= finding.last and token.kind == :gap {
      every place in kept { not place.words.start <= token.start < place.words.end }
    }
  }
}

// Whether the writer has refused no hyphen at the comma after the finding.
spec fn spares_comma(tokens: [Token], finding: Finding, kept: [Kept]) -> Bool {
  tokens.get(finding.last + 1) is some(comma) and every place in kept {
    not (place.refuses_hyphen and place.words.end == comma.start)
  }
}
