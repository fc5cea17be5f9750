// Most words come up many times in a text, and each is read only once in each setting.
import ./lexicon { Lexicon }
import ./tokens { Token }
import ./words { Occurrence, Word, occurrence_at, setting_at }

pub type WordCache { known: Map<Occurrence, Word> }

pub fn WordCache.new() -> WordCache { WordCache { known: Map() } }

pub spec fn WordCache.is_true_to(self, lexicon: Lexicon) -> Bool {
  every occurrence, word in @known {
    word == Word(lexicon, occurrence)
      and word.text == occurrence.text
      and word.setting == occurrence.setting
  }
}

pub fn WordCache.word_at(edit self, lexicon: Lexicon, tokens: [Token], at: Int) -> Word {
  proved require 0 <= at < tokens.size and @is_true_to(lexicon)
  claim @is_true_to(lexicon) and result == Word(lexicon, occurrence_at(tokens, at))
  claim result.text == tokens[at].text and result.setting == setting_at(tokens, at)

  occurrence = occurrence_at(tokens, at)
  if @known.get(occurrence) is some(word) { return word }
  word = Word(lexicon, occurrence)
  @known[occurrence] = word
  word
}
