// Walks a text a phrase at a time, and places each phrase's offers among the tokens.
import ./certainty { cannot_stand_alone, is_beyond_doubt, may_close }
import ./findings {
  Finding, are_in_order, asks_before_closing, asks_before_hanging, closes_anywhere, closes_by_rule,
  has_one_doubt, keeps_to_rule, leaves_out, parts_at, respells, spares, words_in,
}
import ./kept { Kept, keeps_space_after }
import ./lexicon { Lexicon }
import ./mending { is_phrase }
import ./proposals { Proposal, propose }
import ./runs { Run, is_allowed, is_allowed_anywhere }
import ./spans { Span }
import ./tokens { Token }
import ./word_cache { WordCache }
import ./words { Word, occurrence_at, setting_at, texts_of }

part proofs/phrases

pub fn find_in_phrases(
  lexicon: Lexicon,
  tokens: [Token],
  kept: [Kept],
  doubted: [Span],
) -> List<Finding> {
  claim every finding in result { is_phrase(tokens, finding.first, finding.last) }
  claim every finding in result { not finding.is_in_series() }
  claim are_in_order(result) and leaves_out(tokens, result, kept)
  claim every finding in result { respells(tokens, finding) }
  claim every finding in result { keeps_to_rule(lexicon, tokens, finding) }

  var findings = List<Finding>(), cache = WordCache(), at = 0
  while at < tokens.size {
    invariant are_in_order(findings) and findings.all(finding => finding.last < at)

    places = phrase_at(tokens, at)
    findings.append(find_in_phrase(lexicon, tokens, places, kept, doubted, edit cache))
    at = (places.last() else at) + 1
  }

  findings
}

fn find_in_phrase(
  lexicon: Lexicon,
  tokens: [Token],
  places: [Int],
  kept: [Kept],
  doubted: [Span],
  edit cache: WordCache,
) -> List<Finding> {
  proved require is_row(tokens, places) and cache.is_true_to(lexicon)
  claim cache.is_true_to(lexicon) and are_in_order(result) and leaves_out(tokens, result, kept)
  claim every finding in result { not finding.is_in_series() }
  claim every finding in result {
    places.size > 0 and places[0] <= finding.first and finding.last <= places[places.size - 1]
  }

  claim every finding in result { respells(tokens, finding) }
  claim every finding in result { keeps_to_rule(lexicon, tokens, finding) }

  var words = List<Word>()
  for at, place in places {
    invariant cache.is_true_to(lexicon) and are_read(lexicon, tokens, places[..at], words)

    words.push(cache.word_at(lexicon, tokens, place))
  }

  is_kept = places.map(place => keeps_space_after(kept, tokens, place))
  is_doubted = places.map(
    place => tokens.get(place + 1) is some(space) and doubted.any(span => span.has(space.start))
  )
  proposals = propose(lexicon, words, is_kept, is_doubted)
  prove every proposal in proposals {
    finding = placed(proposal, places)
    respells(tokens, finding) and keeps_to_rule(lexicon, tokens, finding)
  } by {
    claims_carry_over(lexicon, tokens, places, words, proposal)
  }

  prove every proposal in proposals { spares(tokens, placed(proposal, places), kept) } by {
    sparing_carries_over(tokens, places, kept, is_kept, proposal)
  }

  findings = proposals.map(proposal => placed(proposal, places))
  prove every finding in findings { asks_before_closing(lexicon, tokens, finding) }
  prove every finding in findings { asks_before_hanging(lexicon, tokens, finding) }
  findings
}

// Turns the positions of a phrase's words into those of their tokens.
fn placed(proposal: Proposal, places: [Int]) -> Finding {
  Finding { first: places[proposal.run.from], last: places[proposal.run.to], offer: proposal.offer }
}

// Where the words are in the phrase that starts at this token. It's empty if that isn't a word.
fn phrase_at(tokens: [Token], start: Int) -> List<Int> {
  require 0 <= start < tokens.size
  claim every j in 0..result.size {
    every i in 0..=j { is_phrase(tokens, result[i], result[j]) }
  }

  claim every i in 0..result.size { result[i] == start + 2 * i }
  claim is_row(tokens, result)

  if tokens[start].kind != :word { return [] }
  var places: List<Int> = [start], last = start
  while last + 2 < tokens.size
      and tokens[last + 1].kind == :gap
      and tokens[last + 2].kind == :word {
    invariant is_phrase(tokens, start, last) and last == start + 2 * (places.size - 1)
    invariant every i, place in places { place == start + 2 * i and tokens[place].kind == :word }

    last += 2
    places.push(last)
  }

  places
}
