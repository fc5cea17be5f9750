// Finds what's wrongly written apart in a whole text.
import ./lexicon { Lexicon }
import ./mending { is_phrase }
import ./offers { Offer }
import ./proposals { propose }
import ./tokens { Token, scan }
import ./words { Word }

// An offer for the tokens from `first` to `last`, both included.
pub data Finding { first: Int, last: Int, offer: Offer }

pub type Review { pub readonly tokens: List<Token>, pub readonly findings: List<Finding> }
  // Nothing is ever offered across punctuation, a line end or a tag.
  claim every finding in @findings { is_phrase(@tokens, finding.first, finding.last) }

pub fn Review.new(lexicon: Lexicon, text: Str) -> Review {
  claim result.tokens.flat_map(token => token.text.bytes) == text.bytes

  tokens = scan(text)
  Review { tokens, findings: find(lexicon, tokens) }
}

fn find(lexicon: Lexicon, tokens: [Token]) -> List<Finding> {
  claim every finding in result { is_phrase(tokens, finding.first, finding.last) }

  var findings = List<Finding>(), known = Map<Text, Word>(), at = 0
  while at < tokens.size {
    places = phrase_at(tokens, at)
    words = places.map(place => word_for(lexicon, tokens[place].text, edit known))
    for proposal in propose(lexicon, words) {
      (first, last) = (places[proposal.run.from], places[proposal.run.to])
      findings.push(Finding { first, last, offer: proposal.offer })
    }

    at = (places.last() else at) + 1
  }

  findings
}

// Where the words are in the phrase that starts at this token. It's empty if that isn't a word.
fn phrase_at(tokens: [Token], start: Int) -> List<Int> {
  require 0 <= start < tokens.size
  claim every j in 0..result.size {
    every i in 0..=j { is_phrase(tokens, result[i], result[j]) }
  }

  if tokens[start].kind != :word { return [] }
  var places: List<Int> = [start], last = start
  while last + 2 < tokens.size
      and tokens[last + 1].kind == :gap
      and tokens[last + 2].kind == :word {
    invariant is_phrase(tokens, start, last)
    invariant every place in places { start <= place <= last and tokens[place].kind == :word }
    invariant every j in 0..places.size {
      every i in 0..=j { places[i] <= places[j] }
    }

    last += 2
    places.push(last)
  }

  places
}

// Most words come up many times, and each is read only once.
fn word_for(lexicon: Lexicon, text: Str, edit known: Map<Text, Word>) -> Word {
  if known.get(text) is some(word) { return word }
  word = Word(lexicon, text)
  known[text] = word
  word
}

// The finding's words as they stand in the text.
pub fn Review.written(self, finding: Finding) -> Text {
  @tokens[finding.first..finding.last + 1].map(token => token.text).join("")
}
