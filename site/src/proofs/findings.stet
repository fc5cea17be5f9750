// Shows that no answer to a finding adds, drops or moves a digit or a mark.
part of findings

pub proof fn answers_keep_signs(tokens: [Token], finding: Finding) {
  require respells(tokens, finding)

  spec signs = signs_in(spelled_by(tokens[finding.first..finding.last + 1]))
  claim signs_in(finding.offer.joined.text) == signs
  claim if finding.offer.apart is some(apart) { signs_in(apart.text) == signs }

  covered = tokens[finding.first..finding.last + 1]
  gaps_have_no_signs(covered)
  if not finding.is_in_series() { offer_keeps_signs(finding.offer, words_in(covered)) }
}

proof fn offer_keeps_signs(offer: Offer, words: [Text]) {
  require offer.respells(words)
  claim signs_in(offer.joined.text) == signs_of_all(words)
  claim if offer.apart is some(apart) { signs_in(apart.text) == signs_of_all(words) }

  prove every at in 1..words.size {
    if offer.shares_ending(words, at) {
      signs_in(offer.joined.text) == signs_of_all(words)
        and if offer.apart is some(apart) { signs_in(apart.text) == signs_of_all(words) }
    }
  } by {
    sharing_keeps_signs(words, at, offer.joined.text, true)
  }

  prove every at in 1..words.size {
    if offer.joins_to_share(words, at) and offer.apart is some(apart) {
      signs_in(offer.joined.text) == signs_of_all(words)
        and signs_in(apart.text) == signs_of_all(words)
    }
  } by {
    if offer.apart is some(unjoined) { parting_keeps_signs(words, at, unjoined.text) }
  }
}

proof fn gaps_have_no_signs(tokens: [Token]) {
  require every token in tokens { token.kind is :word | :gap }
  claim signs_in(spelled_by(tokens)) == signs_of_all(words_in(tokens))

  if tokens.last() is some(last) {
    gaps_have_no_signs(tokens[..tokens.size - 1])
    prove tokens == tokens[..tokens.size - 1] + [last]
    prove if last.kind == :gap { signs_in(last.text).size == 0 }
  }
}
