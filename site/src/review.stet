// Finds what's wrongly written apart in a whole text.
import ./certainty { cannot_stand_alone, is_beyond_doubt, may_close }
import ./hints { Hint, are_hintable, hint_for }
import ./joining { join }
import ./lexicon { Lexicon, Setting }
import ./mending { Mend, is_phrase }
import ./offers { Offer }
import ./proposals { Proposal, propose }
import ./runs { Run, is_allowed, is_allowed_anywhere }
import ./series { Ending, endings_at_commas }
import ./shared_endings { is_sure_to_share, is_unfinished_word }
import ./spans { Span }
import ./spelling {
  is_joined, is_joint, joint_keeps_signs, parting_keeps_signs, sharing_keeps_signs, signs_in,
  signs_of_all,
}
import ./tokens { Token, are_placed, scan, spelled_by }
import ./words { Word, setting_at, texts_of }

part proofs/review

// An offer for the tokens from `first` to `last`, both included. One that's in a series is for the
// hyphen between them and the comma that comes next.
pub data Finding { first: Int, last: Int, offer: Offer, is_in_series: Bool = false }

pub fn Finding.is_question(self) -> Bool { @offer.apart is not none }

pub type Review {
  pub readonly tokens: List<Token>,
  pub readonly findings: List<Finding>,
  pub readonly hints: List<Hint>,
}
  claim are_placed(@tokens, 0)
  // Nothing is ever offered across punctuation, a line end or a tag.
  claim every finding in @findings { is_phrase(@tokens, finding.first, finding.last) }
  claim are_in_order(@findings)
  // Each answer is the text's own words, respelled.
  claim every finding in @findings { respells(@tokens, finding) }
  // A hint closes the one space between two words, and shares neither with an offer or another
  // hint.
  claim every hint in @hints { joins_pair(@tokens, hint) and is_clear_of(@findings, hint) }
  claim are_apart(@hints)

pub spec fn words_in(tokens: [Token]) -> [Text] {
  tokens.filter(token => token.kind == :word).map(token => token.text)
}

pub spec fn respells(tokens: [Token], finding: Finding) -> Bool {
  if not is_phrase(tokens, finding.first, finding.last) { return false }
  if finding.is_in_series {
    return any word: Text { hangs(tokens, finding, word) }
  }

  finding.offer.respells(words_in(tokens[finding.first..finding.last + 1]))
}

// Whether it writes its words as this one, with a hyphen. A comma comes straight after them, so
// they have no hyphen already.
spec fn hangs(tokens: [Token], finding: Finding, word: Text) -> Bool {
  is_phrase(tokens, finding.first, finding.last)
    and is_joined(words_in(tokens[finding.first..finding.last + 1]), word)
    and finding.offer.hangs(word)
    and tokens.get(finding.last + 1)?.text == ","
}

spec fn are_in_order(findings: [Finding]) -> Bool {
  every j in 0..findings.size {
    every i in 0..j { findings[i].last < findings[j].first }
  }
}

pub spec fn joins_pair(tokens: [Token], hint: Hint) -> Bool {
  is_pair(tokens, hint.first)
    and is_joint(tokens[hint.first].text, tokens[hint.first + 2].text, hint.joined)
}

spec fn is_clear_of(findings: [Finding], hint: Hint) -> Bool {
  every finding in findings { finding.last < hint.first or hint.first + 2 < finding.first }
}

spec fn are_apart(hints: [Hint]) -> Bool {
  every j in 0..hints.size {
    every i in 0..j { hints[i].first + 2 < hints[j].first }
  }
}

// Whether one of its words is unlisted, and neither is small or ignored.
spec fn is_called_for(lexicon: Lexicon, tokens: [Token], ignored: [Text], hint: Hint) -> Bool {
  if not is_pair(tokens, hint.first) { return false }
  left = Word.at(lexicon, tokens, hint.first)
  right = Word.at(lexicon, tokens, hint.first + 2)
  are_hintable(lexicon, left, right)
    and every word in ignored { word != left.folded and word != right.folded }
}

spec fn keeps_to_rule(lexicon: Lexicon, tokens: [Token], finding: Finding) -> Bool {
  asks_before_closing(lexicon, tokens, finding) and asks_before_hanging(lexicon, tokens, finding)
}

// Whether the rule allows each space that an answer closes, apart from one that's asked about.
spec fn asks_before_closing(lexicon: Lexicon, tokens: [Token], finding: Finding) -> Bool {
  finding.first == finding.last
    or (finding.offer.apart is none
      and closes_by_rule(lexicon, tokens, finding.first, finding.last))
    or any at in 1..tokens.size { parts_at(lexicon, tokens, finding, at) }
}

// The finding's word `at` comes after the space that's asked about, or is the "og" or "eller".
spec fn parts_at(lexicon: Lexicon, tokens: [Token], finding: Finding, at: Int) -> Bool {
  (first, middle, last) = (finding.first, finding.first + 2 * at, finding.last)
  if not is_phrase(tokens, first, last) { return false }
  (words, offer) = (words_in(tokens[first..last + 1]), finding.offer)
  closes_by_rule(lexicon, tokens, first, middle - 2)
    and ((offer.asks_about_space(words, at) and closes_anywhere(lexicon, tokens, middle, last))
      or (offer.shares_ending(words, at) and closes_by_rule(lexicon, tokens, middle + 2, last))
      or (offer.joins_to_share(words, at) and has_one_doubt(lexicon, tokens, middle + 2, last)))
}

// Whether a hanging hyphen is either a question or beyond doubt.
spec fn asks_before_hanging(lexicon: Lexicon, tokens: [Token], finding: Finding) -> Bool {
  if not is_phrase(tokens, finding.first, finding.last) { return false }
  if finding.offer.apart is not none { return true }
  if finding.is_in_series {
    return any word: Text {
      hangs(tokens, finding, word)
        and is_unfinished_word(Word(lexicon, word, setting_at(tokens, finding.last)))
    }
  }

  finding.offer.joins(words_in(tokens[finding.first..finding.last + 1])) or any words: List<Word> {
    texts_of(words) == words_in(tokens[finding.first..finding.last + 1])
      and (every word in words { word == Word(lexicon, word.text, word.setting) })
      and is_sure_to_share(lexicon, words, finding.offer)
  }
}

spec fn closes_by_rule(lexicon: Lexicon, tokens: [Token], first: Int, last: Int) -> Bool {
  every gap, token in tokens {
    if first <= gap <= last and token.kind == :gap { is_beyond_doubt(lexicon, tokens, first, gap) }
  }
}

// Whether the rule allows each space whatever comes before these words, and so in either answer.
spec fn closes_anywhere(lexicon: Lexicon, tokens: [Token], first: Int, last: Int) -> Bool {
  every at, token in tokens {
    if first <= at < last and token.kind == :word {
      cannot_stand_alone(lexicon, Word.at(lexicon, tokens, at))
    }
  }
}

// Whether it allows every space but the one before some word.
spec fn has_one_doubt(lexicon: Lexicon, tokens: [Token], first: Int, last: Int) -> Bool {
  any next in first + 2..=last {
    closes_by_rule(lexicon, tokens, first, next - 2)
      and closes_anywhere(lexicon, tokens, next, last)
  }
}

// Whether it's a review of this text, and leaves out these places.
pub spec fn Review.is_of(self, text: Str, kept: [Span]) -> Bool {
  spelled_by(@tokens) == text.bytes
    and leaves_out(@tokens, @findings, kept)
    and every hint in @hints { is_open(@tokens, hint, kept) }
}

// Whether the hint's space is in none of the places that were kept.
spec fn is_open(tokens: [Token], hint: Hint, kept: [Span]) -> Bool {
  is_pair(tokens, hint.first)
    and every span in kept { not span.start <= tokens[hint.first + 1].start < span.end }
}

spec fn leaves_out(tokens: [Token], findings: [Finding], kept: [Span]) -> Bool {
  every finding in findings {
    is_phrase(tokens, finding.first, finding.last)
      and spares(tokens, finding, kept)
      and if finding.is_in_series { spares_comma(tokens, finding, kept) }
  }
}

// Whether the finding has none of the spaces that were kept, however much more or less it covers.
spec fn spares(tokens: [Token], finding: Finding, kept: [Span]) -> Bool {
  every gap, token in tokens {
    if finding.first <= gap <= finding.last and token.kind == :gap {
      every span in kept { not span.start <= token.start < span.end }
    }
  }
}

spec fn spares_comma(tokens: [Token], finding: Finding, kept: [Span]) -> Bool {
  tokens.get(finding.last + 1) is some(comma)
    and every span in kept { not span.start <= comma.start < span.end }
}

// Leaves out the words that the writer has `kept` apart. No command, preposition or abbreviation
// makes a `doubted` space certain. The `ignored` words, which are in lower case, get no hints.
pub fn Review.new(
  lexicon: Lexicon,
  text: Str,
  kept: [Span] = [],
  doubted: [Span] = [],
  ignored: [Text] = [],
) -> Review {
  claim result.is_of(text, kept)
  claim every finding in result.findings { keeps_to_rule(lexicon, result.tokens, finding) }
  claim every hint in result.hints { is_called_for(lexicon, result.tokens, ignored, hint) }

  // The offers are just those that there would be without hints, whatever is ignored.
  claim result.findings
    == with_series(lexicon, result.tokens, find(lexicon, result.tokens, kept, doubted), kept)

  tokens = scan(text)
  findings = with_series(lexicon, tokens, find(lexicon, tokens, kept, doubted), kept)
  Review { tokens, findings, hints: find_hints(lexicon, tokens, findings, kept, ignored) }
}

// All that a review claims of each of its findings.
spec fn is_sound(lexicon: Lexicon, tokens: [Token], finding: Finding, kept: [Span]) -> Bool {
  respells(tokens, finding)
    and keeps_to_rule(lexicon, tokens, finding)
    and spares(tokens, finding, kept)
    and if finding.is_in_series { spares_comma(tokens, finding, kept) }
}

// Adds the hyphens of each series to what was found in the phrases.
fn with_series(lexicon: Lexicon, tokens: [Token], found: [Finding], kept: [Span]) -> List<Finding> {
  proved require are_in_order(found) and every finding in found {
    not finding.is_in_series and is_sound(lexicon, tokens, finding, kept)
  }

  claim are_in_order(result) and leaves_out(tokens, result, kept)
  claim every finding in result { respells(tokens, finding) }
  claim every finding in result { keeps_to_rule(lexicon, tokens, finding) }

  // Where a text has no series, its offers are just those of its phrases.
  claim if not result.any(finding => finding.is_in_series) { result == found }

  endings = endings_at_commas(lexicon, tokens, found)
  var findings = List<Finding>(), next = 0, at = 0
  while at < tokens.size {
    invariant 0 <= next <= found.size and 0 <= at
    invariant every i, finding in found {
      if i < next { finding.last < at } else { at <= finding.first }
    }

    invariant are_in_order(findings) and every finding in findings { finding.last < at }
    invariant every finding in findings { asks_before_closing(lexicon, tokens, finding) }
    invariant every finding in findings { asks_before_hanging(lexicon, tokens, finding) }
    invariant if not findings.any(finding => finding.is_in_series) { findings == found[..next] }

    finding = if found.get(next) is some(offered) and offered.first == at {
      next += 1
      with_hyphen(lexicon, tokens, endings, kept, offered)
    } else if hyphen_at(lexicon, tokens, endings, kept, at) is some(hyphen)
        and not waits_for_link(lexicon, tokens, found[..next], at) {
      hyphen
    } else {
      at += 1
      continue
    }

    at = finding.last + 1
    findings.push(finding)
  }

  findings
}

// The hyphen for a word that's in no other offer.
fn hyphen_at(
  lexicon: Lexicon,
  tokens: [Token],
  endings: Map<Int, Ending>,
  kept: [Span],
  at: Int,
) -> Finding? {
  claim if result is some(hyphen) {
    hyphen.first == at
      and hyphen.last == at
      and hyphen.is_in_series
      and is_sound(lexicon, tokens, hyphen, kept)
  }

  if tokens[at].kind != :word or not has_open_comma(tokens, at, kept) { return none }
  ending = try endings.get(at + 1)
  offer = try series.offer(lexicon, Word.at(lexicon, tokens, at), ending)
  Finding { first: at, last: at, offer, is_in_series: true }
}

// A certain join takes in its word's hyphen, if that's certain too. Otherwise the hyphen waits.
fn with_hyphen(
  lexicon: Lexicon,
  tokens: [Token],
  endings: Map<Int, Ending>,
  kept: [Span],
  finding: Finding,
) -> Finding {
  proved require not finding.is_in_series and is_sound(lexicon, tokens, finding, kept)
  claim result.first == finding.first and result.last == finding.last
  claim is_sound(lexicon, tokens, result, kept) and (result.is_in_series or result == finding)

  text = finding.offer.joined.text
  if finding.is_question() or text.has(' ') { return finding }
  if not has_open_comma(tokens, finding.last, kept) { return finding }
  ending = endings.get(finding.last + 1) else return finding
  word = Word(lexicon, text, setting_at(tokens, finding.last))
  hyphen = series.offer(lexicon, word, ending) else return finding
  if hyphen.apart is not none { return finding }
  offer = Offer(hyphen.joined, hyphen.rules + finding.offer.rules)
  Finding { ..finding, offer, is_in_series: true }
}

// Whether the word's linking letter depends on a question that ends just before it. "vann" takes an
// s only once "Reserve sjø vann" has got its "sjøvann". The two are read alone, as pieces of
// that compound and not as words of the sentence.
fn waits_for_link(lexicon: Lexicon, tokens: [Token], earlier: [Finding], at: Int) -> Bool {
  earlier.last() is some(finding)
    and finding.is_question()
    and finding.last == at - 2
    and is_pair(tokens, at - 2)
    and join(
      lexicon,
      Word.alone(lexicon, tokens[at - 2].text),
      Word.alone(lexicon, tokens[at].text),
    ).is_listed
}

// Whether a comma comes straight after the token, and the writer hasn't said no to a hyphen there.
fn has_open_comma(tokens: [Token], at: Int, kept: [Span]) -> Bool {
  tokens.get(at + 1)?.text == "," and not is_next_in(tokens, at, kept)
}

fn find_hints(
  lexicon: Lexicon,
  tokens: [Token],
  findings: [Finding],
  kept: [Span],
  ignored: [Text],
) -> List<Hint> {
  proved require are_in_order(findings)
  proved require every finding in findings { 0 <= finding.first <= finding.last }
  claim are_apart(result)
  claim every hint in result { joins_pair(tokens, hint) and is_clear_of(findings, hint) }
  claim every hint in result { is_open(tokens, hint, kept) }
  claim every hint in result { is_called_for(lexicon, tokens, ignored, hint) }

  var hints = List<Hint>(), known = Known(), next_finding = 0, at = 0
  while at < tokens.size {
    invariant 0 <= next_finding <= findings.size and is_true_to(lexicon, known)
    invariant every i, finding in findings {
      if i < next_finding { finding.last < at } else { at <= finding.first }
    }

    invariant are_apart(hints) and every hint in hints { hint.first + 2 < at }
    invariant every hint in hints { joins_pair(tokens, hint) and is_clear_of(findings, hint) }

    if findings.get(next_finding) is some(finding) and finding.first <= at + 2 {
      next_finding += 1
      at = finding.last + 1
    } else if hint_at(lexicon, tokens, at, ignored, edit known) is some(hint)
        and not is_next_in(tokens, at, kept) {
      hints.push(hint)
      at = hint.last() + 1
    } else {
      at += 1
    }
  }

  hints
}

fn hint_at(
  lexicon: Lexicon,
  tokens: [Token],
  at: Int,
  ignored: [Text],
  edit known: Known,
) -> Hint? {
  proved require is_true_to(lexicon, known)
  claim is_true_to(lexicon, known)
  claim if result is some(hint) {
    hint.first == at and joins_pair(tokens, hint) and is_called_for(lexicon, tokens, ignored, hint)
  }

  if not is_pair(tokens, at) { return none }
  lead: Word? = if is_pair(tokens, at - 2) {
    word_for(lexicon, tokens, at - 2, edit known)
  } else {
    none
  }

  left = word_for(lexicon, tokens, at, edit known)
  right = word_for(lexicon, tokens, at + 2, edit known)
  hint = try hint_for(lexicon, at, lead, left, right)
  if ignored.has(left.folded) or ignored.has(right.folded) { none } else { hint }
}

// Whether a word, a gap and another word begin at this token.
fn is_pair(tokens: [Token], at: Int) -> Bool {
  0 <= at < tokens.size - 2
    and tokens[at].kind == :word
    and tokens[at + 1].kind == :gap
    and tokens[at + 2].kind == :word
}

fn find(lexicon: Lexicon, tokens: [Token], kept: [Span], doubted: [Span]) -> List<Finding> {
  claim every finding in result { is_phrase(tokens, finding.first, finding.last) }
  claim every finding in result { not finding.is_in_series }
  claim are_in_order(result) and leaves_out(tokens, result, kept)
  claim every finding in result { respells(tokens, finding) }
  claim every finding in result { keeps_to_rule(lexicon, tokens, finding) }

  var findings = List<Finding>(), known = Known(), at = 0
  while at < tokens.size {
    invariant are_in_order(findings) and findings.all(finding => finding.last < at)

    places = phrase_at(tokens, at)
    findings.append(find_in_phrase(lexicon, tokens, places, kept, doubted, edit known))
    at = (places.last() else at) + 1
  }

  findings
}

fn find_in_phrase(
  lexicon: Lexicon,
  tokens: [Token],
  places: [Int],
  kept: [Span],
  doubted: [Span],
  edit known: Known,
) -> List<Finding> {
  proved require is_row(tokens, places) and is_true_to(lexicon, known)
  claim is_true_to(lexicon, known) and are_in_order(result) and leaves_out(tokens, result, kept)
  claim every finding in result { not finding.is_in_series }
  claim every finding in result {
    places.size > 0 and places[0] <= finding.first and finding.last <= places[places.size - 1]
  }

  claim every finding in result { respells(tokens, finding) }
  claim every finding in result { keeps_to_rule(lexicon, tokens, finding) }

  var words = List<Word>()
  for at, place in places {
    invariant is_true_to(lexicon, known) and are_read(lexicon, tokens, places[..at], words)

    words.push(word_for(lexicon, tokens, place, edit known))
  }

  is_kept = places.map(place => is_next_in(tokens, place, kept))
  is_doubted = places.map(place => is_next_in(tokens, place, doubted))
  proposals = propose(lexicon, words, is_kept, is_doubted)
  prove every proposal in proposals {
    finding = placed(proposal, places)
    respells(tokens, finding) and keeps_to_rule(lexicon, tokens, finding)
  } by {
    claims_carry_over(lexicon, tokens, places, words, proposal)
  }

  prove every proposal in proposals { spares(tokens, placed(proposal, places), kept) } by {
    sparing_carries_over(tokens, places, kept, is_kept, proposal)
  }

  findings = proposals.map(proposal => placed(proposal, places))
  prove every finding in findings { asks_before_closing(lexicon, tokens, finding) }
  prove every finding in findings { asks_before_hanging(lexicon, tokens, finding) }
  findings
}

// Whether the token after this one, such as a word's space or its comma, is in one of the spans.
fn is_next_in(tokens: [Token], place: Int, spans: [Span]) -> Bool {
  tokens.get(place + 1) is some(next) and spans.any(span => span.start <= next.start < span.end)
}

// Turns the positions of a phrase's words into those of their tokens.
fn placed(proposal: Proposal, places: [Int]) -> Finding {
  Finding { first: places[proposal.run.from], last: places[proposal.run.to], offer: proposal.offer }
}

// Where the words are in the phrase that starts at this token. It's empty if that isn't a word.
fn phrase_at(tokens: [Token], start: Int) -> List<Int> {
  require 0 <= start < tokens.size
  claim every j in 0..result.size {
    every i in 0..=j { is_phrase(tokens, result[i], result[j]) }
  }

  claim every i in 0..result.size { result[i] == start + 2 * i }
  claim is_row(tokens, result)

  if tokens[start].kind != :word { return [] }
  var places: List<Int> = [start], last = start
  while last + 2 < tokens.size
      and tokens[last + 1].kind == :gap
      and tokens[last + 2].kind == :word {
    invariant is_phrase(tokens, start, last) and last == start + 2 * (places.size - 1)
    invariant every i, place in places { place == start + 2 * i and tokens[place].kind == :word }

    last += 2
    places.push(last)
  }

  places
}

// Most words come up many times, and each is read only once in each setting.
type Known = Map<(Text, Setting), Word>

fn word_for(lexicon: Lexicon, tokens: [Token], at: Int, edit known: Known) -> Word {
  proved require 0 <= at < tokens.size and is_true_to(lexicon, known)
  claim is_true_to(lexicon, known)
  claim result == Word.at(lexicon, tokens, at)
  claim result.text == tokens[at].text and result.setting == setting_at(tokens, at)

  (text, setting) = (tokens[at].text, setting_at(tokens, at))
  if known.get((text, setting)) is some(word) { return word }
  word = Word(lexicon, text, setting)
  known[(text, setting)] = word
  word
}

// The finding's words as they stand in the text.
pub fn Review.written(self, finding: Finding) -> Text {
  claim result.bytes == spelled_by(@tokens[finding.first..finding.last + 1])

  @tokens[finding.first..finding.last + 1].map(token => token.text).join("")
}

pub fn Review.span(self, first: Int, last: Int) -> Span {
  Span { start: @tokens[first].start, end: @tokens[last].end() }
}

pub spec fn Review.certain_joins(self) -> [Mend] {
  @findings.filter(finding => finding.offer.apart is none).map(finding => Mend {
    first: finding.first,
    last: finding.last,
    replacement: finding.offer.joined.text,
  })
}

// What "Mend all" does. It takes every finding that's certain, and leaves each question's words.
pub fn Review.certain_mends(self) -> List<Mend> {
  claim result == @certain_joins() and mending.are_in_order(@tokens, result)
  claim every mend in result { mend.keeps_signs(@tokens) }
  claim every mend in result {
    every finding in @findings {
      if finding.is_question() { mend.last < finding.first or finding.last < mend.first }
    }
  }

  prove every finding in @findings {
    signs_in(finding.offer.joined.text)
      == signs_in(spelled_by(@tokens[finding.first..finding.last + 1]))
  } by {
    answers_keep_signs(@tokens, finding)
  }

  @findings.filter(finding => not finding.is_question()).map(finding => Mend {
    first: finding.first,
    last: finding.last,
    replacement: finding.offer.joined.text,
  })
}

pub fn Review.line_of(self, first: Int) -> Int {
  @tokens[..first].count(token => token.text == "\n") + 1
}

// The position of the card for the words that the caret is in. The hints come after the findings.
pub fn Review.card_at(self, caret: Int) -> Int? {
  if @findings.find_where(finding => @has_caret(finding.first, finding.last, caret)) is some(at) {
    return at
  }

  @findings.size + (try @hints.find_where(hint => @has_caret(hint.first, hint.last(), caret)))
}

fn Review.has_caret(self, first: Int, last: Int, caret: Int) -> Bool {
  @tokens[first].start <= caret <= @tokens[last].end()
}
