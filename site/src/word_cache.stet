// Most words come up many times in a text, and each is read only once in each setting.
import ./lexicon { Lexicon, Setting }
import ./tokens { Token }
import ./words { Word, setting_at }

pub type WordCache { known: Map<(Text, Setting), Word> }

pub fn WordCache.new() -> WordCache { WordCache { known: Map() } }

pub spec fn WordCache.is_true_to(self, lexicon: Lexicon) -> Bool {
  every key, word in @known {
    word == Word(lexicon, key.0, key.1) and word.text == key.0 and word.setting == key.1
  }
}

pub fn WordCache.word_at(edit self, lexicon: Lexicon, tokens: [Token], at: Int) -> Word {
  proved require 0 <= at < tokens.size and @is_true_to(lexicon)
  claim @is_true_to(lexicon) and result == Word.at(lexicon, tokens, at)
  claim result.text == tokens[at].text and result.setting == setting_at(tokens, at)

  (text, setting) = (tokens[at].text, setting_at(tokens, at))
  if @known.get((text, setting)) is some(word) { return word }
  word = Word(lexicon, text, setting)
  @known[(text, setting)] = word
  word
}
