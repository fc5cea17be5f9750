// Finds what's wrongly written apart in a whole text.
import ./findings {
  Finding, answers_keep_signs, are_in_order, asks_before_closing, asks_before_hanging, is_sound,
  keeps_to_rule, leaves_out, respells,
}
import ./hints { Hint, are_hintable, hint_for }
import ./joining { join }
import ./lexicon { Lexicon }
import ./mending { Mend, is_phrase }
import ./offers { Offer }
import ./phrases { find_in_phrases }
import ./series { Ending, endings_at_commas }
import ./spans { Span, is_next_in }
import ./spelling { is_joint, joint_keeps_signs, signs_in }
import ./tokens { Token, are_placed, scan, spelled_by }
import ./word_cache { WordCache }
import ./words { Word, setting_at }

pub type Review {
  pub readonly tokens: List<Token>,
  pub readonly findings: List<Finding>,
  pub readonly hints: List<Hint>,
}
  claim are_placed(@tokens, 0)
  // Nothing is ever offered across punctuation, a line end or a tag.
  claim every finding in @findings { is_phrase(@tokens, finding.first, finding.last) }
  claim are_in_order(@findings)
  // Each answer is the text's own words, respelled.
  claim every finding in @findings { respells(@tokens, finding) }
  // A hint closes the one space between two words, and shares neither with an offer or another
  // hint.
  claim every hint in @hints { joins_pair(@tokens, hint) and is_clear_of(@findings, hint) }
  claim are_apart(@hints)

pub spec fn joins_pair(tokens: [Token], hint: Hint) -> Bool {
  is_pair(tokens, hint.first)
    and is_joint(tokens[hint.first].text, tokens[hint.first + 2].text, hint.joined)
}

spec fn is_clear_of(findings: [Finding], hint: Hint) -> Bool {
  every finding in findings { finding.last < hint.first or hint.first + 2 < finding.first }
}

spec fn are_apart(hints: [Hint]) -> Bool {
  every j in 0..hints.size {
    every i in 0..j { hints[i].first + 2 < hints[j].first }
  }
}

// Whether one of its words is unlisted, and neither is small or ignored.
spec fn is_called_for(lexicon: Lexicon, tokens: [Token], ignored: [Text], hint: Hint) -> Bool {
  if not is_pair(tokens, hint.first) { return false }
  left = Word.at(lexicon, tokens, hint.first)
  right = Word.at(lexicon, tokens, hint.first + 2)
  are_hintable(lexicon, left, right)
    and every word in ignored { word != left.folded and word != right.folded }
}

// Whether it's a review of this text, and leaves out these places.
pub spec fn Review.is_of(self, text: Str, kept: [Span]) -> Bool {
  spelled_by(@tokens) == text.bytes
    and leaves_out(@tokens, @findings, kept)
    and every hint in @hints { is_open(@tokens, hint, kept) }
}

// Whether the hint's space is in none of the places that were kept.
spec fn is_open(tokens: [Token], hint: Hint, kept: [Span]) -> Bool {
  is_pair(tokens, hint.first)
    and every span in kept { not span.start <= tokens[hint.first + 1].start < span.end }
}

// Leaves out the words that the writer has `kept` apart. No command, preposition or abbreviation
// makes a `doubted` space certain. The `ignored` words, which are in lower case, get no hints.
pub fn Review.new(
  lexicon: Lexicon,
  text: Str,
  kept: [Span] = [],
  doubted: [Span] = [],
  ignored: [Text] = [],
) -> Review {
  claim result.is_of(text, kept)
  claim every finding in result.findings { keeps_to_rule(lexicon, result.tokens, finding) }
  claim every hint in result.hints { is_called_for(lexicon, result.tokens, ignored, hint) }

  // The offers are just those that there would be without hints, whatever is ignored.
  claim result.findings == with_series(
    lexicon,
    result.tokens,
    find_in_phrases(lexicon, result.tokens, kept, doubted),
    kept,
  )

  tokens = scan(text)
  findings = with_series(lexicon, tokens, find_in_phrases(lexicon, tokens, kept, doubted), kept)
  Review { tokens, findings, hints: find_hints(lexicon, tokens, findings, kept, ignored) }
}

// Adds the hyphens of each series to what was found in the phrases.
fn with_series(lexicon: Lexicon, tokens: [Token], found: [Finding], kept: [Span]) -> List<Finding> {
  proved require are_in_order(found) and every finding in found {
    not finding.is_in_series and is_sound(lexicon, tokens, finding, kept)
  }

  claim are_in_order(result) and leaves_out(tokens, result, kept)
  claim every finding in result { respells(tokens, finding) }
  claim every finding in result { keeps_to_rule(lexicon, tokens, finding) }

  // Where a text has no series, its offers are just those of its phrases.
  claim if not result.any(finding => finding.is_in_series) { result == found }

  endings = endings_at_commas(lexicon, tokens, found)
  var findings = List<Finding>(), next = 0, at = 0
  while at < tokens.size {
    invariant 0 <= next <= found.size and 0 <= at
    invariant every i, finding in found {
      if i < next { finding.last < at } else { at <= finding.first }
    }

    invariant are_in_order(findings) and every finding in findings { finding.last < at }
    invariant every finding in findings { asks_before_closing(lexicon, tokens, finding) }
    invariant every finding in findings { asks_before_hanging(lexicon, tokens, finding) }
    invariant if not findings.any(finding => finding.is_in_series) { findings == found[..next] }

    finding = if found.get(next) is some(offered) and offered.first == at {
      next += 1
      with_hyphen(lexicon, tokens, endings, kept, offered)
    } else if hyphen_at(lexicon, tokens, endings, kept, at) is some(hyphen)
        and not waits_for_link(lexicon, tokens, found[..next], at) {
      hyphen
    } else {
      at += 1
      continue
    }

    at = finding.last + 1
    findings.push(finding)
  }

  findings
}

// The hyphen for a word that's in no other offer.
fn hyphen_at(
  lexicon: Lexicon,
  tokens: [Token],
  endings: Map<Int, Ending>,
  kept: [Span],
  at: Int,
) -> Finding? {
  claim if result is some(hyphen) {
    hyphen.first == at
      and hyphen.last == at
      and hyphen.is_in_series
      and is_sound(lexicon, tokens, hyphen, kept)
  }

  if tokens[at].kind != :word or not has_open_comma(tokens, at, kept) { return none }
  ending = try endings.get(at + 1)
  offer = try series.offer(lexicon, Word.at(lexicon, tokens, at), ending)
  Finding { first: at, last: at, offer, is_in_series: true }
}

// A certain join takes in its word's hyphen, if that's certain too. Otherwise the hyphen waits.
fn with_hyphen(
  lexicon: Lexicon,
  tokens: [Token],
  endings: Map<Int, Ending>,
  kept: [Span],
  finding: Finding,
) -> Finding {
  proved require not finding.is_in_series and is_sound(lexicon, tokens, finding, kept)
  claim result.first == finding.first and result.last == finding.last
  claim is_sound(lexicon, tokens, result, kept) and (result.is_in_series or result == finding)

  text = finding.offer.joined.text
  if finding.is_question() or text.has(' ') { return finding }
  if not has_open_comma(tokens, finding.last, kept) { return finding }
  ending = endings.get(finding.last + 1) else return finding
  word = Word(lexicon, text, setting_at(tokens, finding.last))
  hyphen = series.offer(lexicon, word, ending) else return finding
  if hyphen.apart is not none { return finding }
  offer = Offer(hyphen.joined, hyphen.rules + finding.offer.rules)
  Finding { ..finding, offer, is_in_series: true }
}

// Whether the word's linking letter depends on a question that ends just before it. "vann" takes an
// s only once "Reserve sjø vann" has got its "sjøvann". The two are read alone, as pieces of
// that compound and not as words of the sentence.
fn waits_for_link(lexicon: Lexicon, tokens: [Token], earlier: [Finding], at: Int) -> Bool {
  earlier.last() is some(finding)
    and finding.is_question()
    and finding.last == at - 2
    and is_pair(tokens, at - 2)
    and join(
      lexicon,
      Word.alone(lexicon, tokens[at - 2].text),
      Word.alone(lexicon, tokens[at].text),
    ).is_listed
}

// Whether a comma comes straight after the token, and the writer hasn't said no to a hyphen there.
fn has_open_comma(tokens: [Token], at: Int, kept: [Span]) -> Bool {
  tokens.get(at + 1)?.text == "," and not is_next_in(tokens, at, kept)
}

fn find_hints(
  lexicon: Lexicon,
  tokens: [Token],
  findings: [Finding],
  kept: [Span],
  ignored: [Text],
) -> List<Hint> {
  proved require are_in_order(findings)
  proved require every finding in findings { 0 <= finding.first <= finding.last }
  claim are_apart(result)
  claim every hint in result { joins_pair(tokens, hint) and is_clear_of(findings, hint) }
  claim every hint in result { is_open(tokens, hint, kept) }
  claim every hint in result { is_called_for(lexicon, tokens, ignored, hint) }

  var hints = List<Hint>(), cache = WordCache(), next_finding = 0, at = 0
  while at < tokens.size {
    invariant 0 <= next_finding <= findings.size and cache.is_true_to(lexicon)
    invariant every i, finding in findings {
      if i < next_finding { finding.last < at } else { at <= finding.first }
    }

    invariant are_apart(hints) and every hint in hints { hint.first + 2 < at }
    invariant every hint in hints { joins_pair(tokens, hint) and is_clear_of(findings, hint) }

    if findings.get(next_finding) is some(finding) and finding.first <= at + 2 {
      next_finding += 1
      at = finding.last + 1
    } else if hint_at(lexicon, tokens, at, ignored, edit cache) is some(hint)
        and not is_next_in(tokens, at, kept) {
      hints.push(hint)
      at = hint.last() + 1
    } else {
      at += 1
    }
  }

  hints
}

fn hint_at(
  lexicon: Lexicon,
  tokens: [Token],
  at: Int,
  ignored: [Text],
  edit cache: WordCache,
) -> Hint? {
  proved require cache.is_true_to(lexicon)
  claim cache.is_true_to(lexicon)
  claim if result is some(hint) {
    hint.first == at and joins_pair(tokens, hint) and is_called_for(lexicon, tokens, ignored, hint)
  }

  if not is_pair(tokens, at) { return none }
  lead: Word? = if is_pair(tokens, at - 2) { cache.word_at(lexicon, tokens, at - 2) } else { none }

  left = cache.word_at(lexicon, tokens, at)
  right = cache.word_at(lexicon, tokens, at + 2)
  hint = try hint_for(lexicon, at, lead, left, right)
  if ignored.has(left.folded) or ignored.has(right.folded) { none } else { hint }
}

// Whether a word, a gap and another word begin at this token.
fn is_pair(tokens: [Token], at: Int) -> Bool {
  0 <= at < tokens.size - 2
    and tokens[at].kind == :word
    and tokens[at + 1].kind == :gap
    and tokens[at + 2].kind == :word
}

// The finding's words as they stand in the text.
pub fn Review.written(self, finding: Finding) -> Text {
  claim result.bytes == spelled_by(@tokens[finding.first..finding.last + 1])

  @tokens[finding.first..finding.last + 1].map(token => token.text).join("")
}

pub fn Review.span(self, first: Int, last: Int) -> Span {
  Span { start: @tokens[first].start, end: @tokens[last].end() }
}

pub spec fn Review.certain_joins(self) -> [Mend] {
  @findings.filter(finding => finding.offer.apart is none).map(finding => Mend {
    first: finding.first,
    last: finding.last,
    replacement: finding.offer.joined.text,
  })
}

// What "Mend all" does. It takes every finding that's certain, and leaves each question's words.
pub fn Review.certain_mends(self) -> List<Mend> {
  claim result == @certain_joins() and mending.are_in_order(@tokens, result)
  claim every mend in result { mend.keeps_signs(@tokens) }
  claim every mend in result {
    every finding in @findings {
      if finding.is_question() { mend.last < finding.first or finding.last < mend.first }
    }
  }

  prove every finding in @findings {
    signs_in(finding.offer.joined.text)
      == signs_in(spelled_by(@tokens[finding.first..finding.last + 1]))
  } by {
    answers_keep_signs(@tokens, finding)
  }

  @findings.filter(finding => not finding.is_question()).map(finding => Mend {
    first: finding.first,
    last: finding.last,
    replacement: finding.offer.joined.text,
  })
}

pub fn Review.line_of(self, first: Int) -> Int {
  @tokens[..first].count(token => token.text == "\n") + 1
}

// The position of the card for the words that the caret is in. The hints come after the findings.
pub fn Review.card_at(self, caret: Int) -> Int? {
  if @findings.find_where(finding => @has_caret(finding.first, finding.last, caret)) is some(at) {
    return at
  }

  @findings.size + (try @hints.find_where(hint => @has_caret(hint.first, hint.last(), caret)))
}

fn Review.has_caret(self, first: Int, last: Int, caret: Int) -> Bool {
  @tokens[first].start <= caret <= @tokens[last].end()
}

pub proof fn hint_keeps_signs(tokens: [Token], hint: Hint) {
  require joins_pair(tokens, hint)
  claim signs_in(hint.joined) == signs_in(spelled_by(tokens[hint.first..hint.first + 3]))

  (left, gap, right) = (tokens[hint.first], tokens[hint.first + 1], tokens[hint.first + 2])
  joint_keeps_signs(left.text, right.text, hint.joined)
  prove signs_in(gap.text).size == 0
}
