// Carries what's claimed of a phrase's words over to the tokens that they came from.
part of phrases

// Whether the places are of words that follow each other, with one gap between each and the next.
spec fn is_row(tokens: [Token], places: [Int]) -> Bool {
  every i, place in places {
    0 <= place < tokens.size
      and place == places[0] + 2 * i
      and tokens[place].kind == :word
      and (i == 0 or (place > 0 and tokens[place - 1].kind == :gap))
  }
}

// Whether each word is what the list makes of the token at its place.
spec fn are_read(lexicon: Lexicon, tokens: [Token], places: [Int], words: [Word]) -> Bool {
  words.size == places.size and every i, place in places {
    0 <= place < tokens.size
      and words[i].text == tokens[place].text
      and words[i].setting == setting_at(tokens, place)
      and words[i] == Word(lexicon, occurrence_at(tokens, place))
  }
}

proof fn claims_carry_over(
  lexicon: Lexicon,
  tokens: [Token],
  places: [Int],
  words: [Word],
  proposal: Proposal,
) {
  require is_row(tokens, places) and are_read(lexicon, tokens, places, words)
  require proposal.respells(words) and proposal.keeps_to_rule(lexicon, words)
  claim respells(tokens, placed(proposal, places))
  claim keeps_to_rule(lexicon, tokens, placed(proposal, places))

  (from, to) = (proposal.run.from, proposal.run.to)
  words_of_row(tokens, places, texts_of(words), from, to)
  rule_carries_over(lexicon, tokens, places, words, proposal.run)
  prove every middle in from + 1..=to {
    if proposal.parts_at(lexicon, words, middle) {
      asks_before_closing(lexicon, tokens, placed(proposal, places))
    }
  } by {
    parting_carries_over(lexicon, tokens, places, words, proposal, middle)
  }

  prove texts_of(words[from..to + 1]) == words_in(tokens[places[from]..places[to] + 1])
}

proof fn parting_carries_over(
  lexicon: Lexicon,
  tokens: [Token],
  places: [Int],
  words: [Word],
  proposal: Proposal,
  middle: Int,
) {
  require is_row(tokens, places) and are_read(lexicon, tokens, places, words)
  require proposal.parts_at(lexicon, words, middle)
  claim asks_before_closing(lexicon, tokens, placed(proposal, places))

  (from, to) = (proposal.run.from, proposal.run.to)
  words_of_row(tokens, places, texts_of(words), from, to)
  rule_carries_over(lexicon, tokens, places, words, Run { from, to: middle - 1 })
  anywhere_carries_over(lexicon, tokens, places, words, Run { from: middle, to })
  if middle < to {
    rule_carries_over(lexicon, tokens, places, words, Run { from: middle + 1, to })
    doubt_carries_over(lexicon, tokens, places, words, Run { from: middle + 1, to })
  }

  prove parts_at(lexicon, tokens, placed(proposal, places), middle - from)
}

proof fn doubt_carries_over(
  lexicon: Lexicon,
  tokens: [Token],
  places: [Int],
  words: [Word],
  run: Run,
) {
  require is_row(tokens, places) and run.to < places.size
  require are_read(lexicon, tokens, places, words)
  claim if run.has_one_doubt(lexicon, words) {
    has_one_doubt(lexicon, tokens, places[run.from], places[run.to])
  }

  prove every next in run.from + 1..=run.to {
    if is_allowed(lexicon, words, Run { from: run.from, to: next - 1 })
        and is_allowed_anywhere(lexicon, words, Run { from: next, to: run.to }) {
      has_one_doubt(lexicon, tokens, places[run.from], places[run.to])
    }
  } by {
    rule_carries_over(lexicon, tokens, places, words, Run { from: run.from, to: next - 1 })
    anywhere_carries_over(lexicon, tokens, places, words, Run { from: next, to: run.to })
  }
}

proof fn words_of_row(tokens: [Token], places: [Int], texts: [Text], from: Int, to: Int) {
  require is_row(tokens, places) and 0 <= from <= to < places.size
  require texts.size == places.size and every i, text in texts { text == tokens[places[i]].text }
  claim is_phrase(tokens, places[from], places[to])
  claim words_in(tokens[places[from]..places[to] + 1]) == texts[from..to + 1]

  if from < to { words_of_row(tokens, places, texts, from, to - 1) }
}

proof fn rule_carries_over(
  lexicon: Lexicon,
  tokens: [Token],
  places: [Int],
  words: [Word],
  run: Run,
) {
  require is_row(tokens, places) and run.to < places.size
  require are_read(lexicon, tokens, places, words)
  claim if is_allowed(lexicon, words, run) {
    closes_by_rule(lexicon, tokens, places[run.from], places[run.to])
  }

  prove every at in run.from..run.to {
    if may_close(lexicon, words, run.from, at) {
      is_beyond_doubt(lexicon, tokens, places[run.from], places[at] + 1)
    }
  }

  prove every gap in places[run.from]..=places[run.to] {
    at = (gap - places[0]) / 2
    run.from <= at <= run.to and (gap == places[at] or (at < run.to and gap == places[at] + 1))
  }
}

proof fn anywhere_carries_over(
  lexicon: Lexicon,
  tokens: [Token],
  places: [Int],
  words: [Word],
  run: Run,
) {
  require is_row(tokens, places) and run.to < places.size
  require are_read(lexicon, tokens, places, words)
  claim if is_allowed_anywhere(lexicon, words, run) {
    closes_anywhere(lexicon, tokens, places[run.from], places[run.to])
  }

  prove every at in run.from..run.to {
    if cannot_stand_alone(lexicon, words[at]) {
      cannot_stand_alone(lexicon, Word(lexicon, occurrence_at(tokens, places[at])))
    }
  }

  prove every place in places[run.from]..places[run.to] {
    at = (place - places[0]) / 2
    run.from <= at < run.to and (place == places[at] or place == places[at + 1] - 1)
  }
}

proof fn sparing_carries_over(
  tokens: [Token],
  places: [Int],
  kept: [Kept],
  is_kept: [Bool],
  proposal: Proposal,
) {
  require is_row(tokens, places) and proposal.run.spares(is_kept)
  require is_kept == places.map(place => keeps_space_after(kept, tokens, place))
  claim spares(tokens, placed(proposal, places), kept)

  run = proposal.run
  prove every gap in places[run.from]..=places[run.to] {
    at = (gap - places[0]) / 2
    run.from <= at <= run.to
      and (gap == places[at] or (at < run.to and gap == places[at] + 1 and not is_kept[at]))
  }
}
