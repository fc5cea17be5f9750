// Shows that rewriting token by token gives the spliced text, with the same digits and marks.
part of mending

proof fn joining_spells(texts: [Text]) {
  claim texts.join("").bytes == texts.flat_map(text => text.bytes)
}

spec fn is_rewritten(tokens: [Token], mends: [Mend], texts: [Text]) -> Bool {
  texts.size == tokens.size
    and (every mend in mends {
      0 <= mend.first <= mend.last < texts.size
        and texts[mend.first] == mend.replacement
        and every i in mend.first + 1..=mend.last { texts[i] == "" }
    })
    and every i, token in tokens {
      texts[i] == token.text or mends.any(mend => mend.first <= i <= mend.last)
    }
}

proof fn texts_are_spliced(tokens: [Token], mends: [Mend], texts: [Text]) {
  require is_rewritten(tokens, mends, texts)
  require every j, mend in mends {
    every i in 0..j { mends[i].last < mend.first }
  }

  claim texts.flat_map(text => text.bytes) == spliced(tokens, mends)

  if mends.last() is some(mend) {
    (first, after) = (mend.first, mend.last + 1)
    texts_are_spliced(tokens[..first], mends[..mends.size - 1], texts[..first])
    flat_map_same(texts[after..], text => text.bytes, tokens[after..], token => token.text.bytes)
  } else {
    flat_map_same(texts, text => text.bytes, tokens, token => token.text.bytes)
  }
}

proof fn splicing_keeps_signs(tokens: [Token], mends: [Mend]) {
  require are_in_order(tokens, mends) and every mend in mends { mend.keeps_signs(tokens) }
  claim signs_in(spliced(tokens, mends)) == signs_in(spelled_by(tokens))

  if mends.last() is some(mend) {
    splicing_keeps_signs(tokens[..mend.first], mends[..mends.size - 1])
  }
}
