// The only code that rewrites someone's text. Whatever the word list and the grammar propose, it
// keeps to the rules about punctuation, line ends and tags.
import ./spelling { signs_in }
import ./tokens { Token, is_gap, is_tag, spelled_by }

part proofs/mending

// Replaces the tokens from `first` to `last`, both included.
pub data Mend { first: Int, last: Int, replacement: Text }

// Whether the tokens are words with nothing but gaps between them.
pub fn is_phrase(tokens: [Token], first: Int, last: Int) -> Bool {
  0 <= first <= last < tokens.size
    and tokens[first].kind == :word
    and tokens[last].kind == :word
    and tokens[first..last + 1].all(token => token.kind is :word | :gap)
}

// Any ASCII character but a letter, a digit, a space or a hyphen, so line ends and tabs count too.
spec fn is_punctuation(byte: u8) -> Bool {
  byte < 128 and byte is not 'a'..='z' | 'A'..='Z' | '0'..='9' | ' ' | '-'
}

pub spec fn are_in_order(tokens: [Token], mends: [Mend]) -> Bool {
  every j, mend in mends {
    is_phrase(tokens, mend.first, mend.last) and every i in 0..j { mends[i].last < mend.first }
  }
}

// The text with each mend's replacement in place of its words, and all the rest as it was.
pub spec fn spliced(tokens: [Token], mends: [Mend]) -> [u8] {
  mend = mends.last() else return spelled_by(tokens)
  if not 0 <= mend.first <= mend.last < tokens.size { return [] }
  spliced(tokens[..mend.first], mends[..mends.size - 1])
    + mend.replacement.bytes
    + spelled_by(tokens[mend.last + 1..])
}

pub spec fn Mend.keeps_signs(self, tokens: [Token]) -> Bool {
  0 <= @first <= @last < tokens.size
    and signs_in(@replacement) == signs_in(spelled_by(tokens[@first..@last + 1]))
}

pub fn mended(tokens: [Token], mends: [Mend]) -> Text {
  proved require are_in_order(tokens, mends) and every mend in mends { mend.keeps_signs(tokens) }
  claim result.bytes == spliced(tokens, mends)
  claim signs_in(result) == signs_in(spelled_by(tokens))

  proof splicing_keeps_signs(tokens, mends)
  texts = rewrite(tokens, mends)
  proof texts_are_spliced(tokens, mends, texts)
  proof joining_spells(texts)
  texts.join("")
}

// Gives what each token becomes. A mend's first token becomes its replacement, and its others
// vanish.
fn rewrite(tokens: [Token], mends: [Mend]) -> List<Text> {
  proved require are_in_order(tokens, mends)
  claim result.size == tokens.size and is_rewritten(tokens, mends, result)

  // A tag stays as it is, and so do the gaps that keep it apart from its neighbors.
  claim every i, token in tokens {
    if is_tag(token.text) { result[i] == token.text }
  }

  claim every i in 1..tokens.size {
    (left, right) = (tokens[i - 1].text, tokens[i].text)
    if (is_tag(left) and is_gap(right)) or (is_gap(left) and is_tag(right)) {
      result[i - 1] == left and result[i] == right
    }
  }

  // Punctuation and line ends stay as they are, and so does all else outside the mends.
  claim every i, token in tokens {
    if token.text.bytes.any(is_punctuation) { result[i] == token.text }
  }

  claim every i, token in tokens {
    result[i] == token.text or mends.any(mend => mend.first <= i <= mend.last)
  }

  var texts = tokens.map(token => token.text)
  for mend in mends {
    for i in mend.first..=mend.last {
      texts[i] = if i == mend.first { mend.replacement } else { "" }
    }
  }

  texts
}
