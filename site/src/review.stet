// All that's found in a whole text: the offers of its phrases, then of its series, and then hints.
import ./findings { Finding, answers_keep_signs, are_in_order, keeps_to_rule, leaves_out, respells }
import ./hints { Hint, are_apart, find_hints, is_called_for, is_clear_of, is_open, joins_pair }
import ./kept { Kept }
import ./lexicon { Lexicon }
import ./mending { Mend, is_phrase }
import ./phrases { find_in_phrases }
import ./series { with_series }
import ./spans { Span }
import ./spelling { signs_in }
import ./tokens { Token, are_placed, scan, spelled_by }

pub type Review {
  pub readonly tokens: List<Token>,
  pub readonly findings: List<Finding>,
  pub readonly hints: List<Hint>,
}
  claim are_placed(@tokens, 0)
  // Nothing is ever offered across punctuation, a line end or a tag.
  claim every finding in @findings { is_phrase(@tokens, finding.first, finding.last) }
  claim are_in_order(@findings)
  // Each answer is the text's own words, respelled.
  claim every finding in @findings { respells(@tokens, finding) }
  // A hint closes the one space between two words, and shares neither with an offer or another
  // hint.
  claim every hint in @hints { joins_pair(@tokens, hint) and is_clear_of(@findings, hint) }
  claim are_apart(@hints)

// Whether it's a review of this text, and leaves out these places.
pub spec fn Review.is_of(self, text: Str, kept: [Kept]) -> Bool {
  spelled_by(@tokens) == text.bytes
    and leaves_out(@tokens, @findings, kept)
    and every hint in @hints { is_open(@tokens, hint, kept) }
}

// Leaves out the words that the writer has `kept` apart. No command, preposition or abbreviation
// makes a `doubted` space certain. The `ignored` words, which are in lower case, get no hints.
pub fn Review.new(
  lexicon: Lexicon,
  text: Str,
  kept: [Kept] = [],
  doubted: [Span] = [],
  ignored: [Text] = [],
) -> Review {
  claim result.is_of(text, kept)
  claim every finding in result.findings { keeps_to_rule(lexicon, result.tokens, finding) }
  claim every hint in result.hints { is_called_for(lexicon, result.tokens, ignored, hint) }

  // The offers are just those that there would be without hints, whatever is ignored.
  claim result.findings == with_series(
    lexicon,
    result.tokens,
    find_in_phrases(lexicon, result.tokens, kept, doubted),
    kept,
  )

  tokens = scan(text)
  findings = with_series(lexicon, tokens, find_in_phrases(lexicon, tokens, kept, doubted), kept)
  Review { tokens, findings, hints: find_hints(lexicon, tokens, findings, kept, ignored) }
}

// The finding's words as they stand in the text.
pub fn Review.written(self, finding: Finding) -> Text {
  claim result.bytes == spelled_by(@tokens[finding.first..finding.last + 1])

  @tokens[finding.first..finding.last + 1].map(token => token.text).join("")
}

pub fn Review.span(self, first: Int, last: Int) -> Span {
  Span { start: @tokens[first].start, end: @tokens[last].end() }
}

pub spec fn Review.certain_joins(self) -> [Mend] {
  @findings.filter(finding => finding.offer.apart is none).map(finding => Mend {
    first: finding.first,
    last: finding.last,
    replacement: finding.offer.joined.text,
  })
}

// What "Mend all" does. It takes every finding that's certain, and leaves each question's words.
pub fn Review.certain_mends(self) -> List<Mend> {
  claim result == @certain_joins() and mending.are_in_order(@tokens, result)
  claim every mend in result { mend.keeps_signs(@tokens) }
  claim every mend in result {
    every finding in @findings {
      if finding.is_question() { mend.last < finding.first or finding.last < mend.first }
    }
  }

  prove every finding in @findings {
    signs_in(finding.offer.joined.text)
      == signs_in(spelled_by(@tokens[finding.first..finding.last + 1]))
  } by {
    answers_keep_signs(@tokens, finding)
  }

  @findings.filter(finding => not finding.is_question()).map(finding => Mend {
    first: finding.first,
    last: finding.last,
    replacement: finding.offer.joined.text,
  })
}

pub fn Review.line_of(self, first: Int) -> Int {
  @tokens[..first].count(token => token.text == "\n") + 1
}

// The position of the card for the words that the caret is in. The hints come after the findings.
pub fn Review.card_at(self, caret: Int) -> Int? {
  if @findings.find_where(finding => @has_caret(finding.first, finding.last, caret)) is some(at) {
    return at
  }

  @findings.size + (try @hints.find_where(hint => @has_caret(hint.first, hint.last(), caret)))
}

fn Review.has_caret(self, first: Int, last: Int, caret: Int) -> Bool {
  @tokens[first].start <= caret <= @tokens[last].end()
}
