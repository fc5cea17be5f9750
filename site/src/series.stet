// More words can come before a shared ending, as in "drifts-, vedlikeholds- og beredskapsplan".
// Each is in a phrase of its own, so they're looked for once the phrases have their offers.
import ./entries { fold }
import ./findings {
  Finding, are_in_order, asks_before_closing, asks_before_hanging, is_sound, keeps_to_rule,
  leaves_out, respells,
}
import ./grammar { is_conjunction }
import ./hanging { hang, head_after_hyphen, is_sure_to_hang, is_unfinished_word, meaning_alone }
import ./joining { Rule, join }
import ./kept { Kept, refuses_hyphen_at }
import ./lexicon { Lexicon }
import ./offers { Choice, Offer }
import ./tokens { Token, TokenKind, is_pair }
import ./words { Occurrence, Word, occurrence_at, setting_at }

// `head` is the piece that the hyphens stand for, in lower case. It isn't certain while it's a
// question's answer.
data Ending { head: Text, is_certain: Bool }

// Adds the hyphens of each series to what was found in the phrases.
pub fn with_series(
  lexicon: Lexicon,
  tokens: [Token],
  found: [Finding],
  kept: [Kept],
) -> List<Finding> {
  proved require are_in_order(found) and every finding in found {
    not finding.is_in_series() and is_sound(lexicon, tokens, finding, kept)
  }

  claim are_in_order(result) and leaves_out(tokens, result, kept)
  claim every finding in result { respells(tokens, finding) }
  claim every finding in result { keeps_to_rule(lexicon, tokens, finding) }

  // Where a text has no series, its offers are just those of its phrases.
  claim if not result.any(finding => finding.is_in_series()) { result == found }

  endings = endings_at_commas(lexicon, tokens, found)
  var findings = List<Finding>(), next = 0, at = 0
  while at < tokens.size {
    invariant 0 <= next <= found.size and 0 <= at
    invariant every i, finding in found {
      if i < next { finding.last < at } else { at <= finding.first }
    }

    invariant are_in_order(findings) and every finding in findings { finding.last < at }
    invariant every finding in findings { asks_before_closing(lexicon, tokens, finding) }
    invariant every finding in findings { asks_before_hanging(lexicon, tokens, finding) }
    invariant if not findings.any(finding => finding.is_in_series()) { findings == found[..next] }

    finding = if found.get(next) is some(offered) and offered.first == at {
      next += 1
      with_hyphen(lexicon, tokens, endings, kept, offered)
    } else if hyphen_at(lexicon, tokens, endings, kept, at) is some(hyphen)
        and not may_end_listed(lexicon, tokens, found[..next], at) {
      hyphen
    } else {
      at += 1
      continue
    }

    at = finding.last + 1
    findings.push(finding)
  }

  findings
}

// The hyphen for a word that's in no other offer.
fn hyphen_at(
  lexicon: Lexicon,
  tokens: [Token],
  endings: Map<Int, Ending>,
  kept: [Kept],
  at: Int,
) -> Finding? {
  claim if result is some(hyphen) {
    hyphen.first == at
      and hyphen.last == at
      and hyphen.is_in_series()
      and is_sound(lexicon, tokens, hyphen, kept)
  }

  if tokens[at].kind != :word or not has_open_comma(tokens, at, kept) { return none }
  ending = try endings.get(at + 1)
  offer = try offer_for(lexicon, Word(lexicon, occurrence_at(tokens, at)), ending)
  Finding { first: at, last: at, offer }
}

// A certain join takes in its word's hyphen, if that's certain too. Otherwise the hyphen waits.
fn with_hyphen(
  lexicon: Lexicon,
  tokens: [Token],
  endings: Map<Int, Ending>,
  kept: [Kept],
  finding: Finding,
) -> Finding {
  proved require not finding.is_in_series() and is_sound(lexicon, tokens, finding, kept)
  claim result.first == finding.first and result.last == finding.last
  claim is_sound(lexicon, tokens, result, kept) and (result.is_in_series() or result == finding)

  if finding.is_question() or finding.offer.kind != :one_word { return finding }
  if not has_open_comma(tokens, finding.last, kept) { return finding }
  ending = endings.get(finding.last + 1) else return finding
  word = joined_word(lexicon, tokens, finding)
  hyphen = offer_for(lexicon, word, ending) else return finding
  if hyphen.apart is not none { return finding }
  offer = Offer(:series_hyphen, hyphen.joined, hyphen.rules + finding.offer.rules)
  Finding { ..finding, offer }
}

// Whether the word may become the end of a listed compound, by a question that ends just before it.
// Its hyphen then waits, since "vann" takes an s only once "Reserve sjø vann" has got its
// "sjøvann". In a phrase, only a word whose link would really change waits. That's found by joining
// it to the next word, and here a comma comes next, so any listed compound holds the hyphen back.
fn may_end_listed(lexicon: Lexicon, tokens: [Token], earlier: [Finding], at: Int) -> Bool {
  finding = earlier.last() else return false
  if not (finding.is_question() and finding.last == at - 2 and is_pair(tokens, at - 2)) {
    return false
  }

  // They're read as pieces of that compound, and not as words of the sentence.
  (front, back) = (tokens[at - 2].text, tokens[at].text)
  join(lexicon, Word.alone(lexicon, front), Word.alone(lexicon, back)).is_listed
}

// Whether a comma comes straight after the token, and the writer hasn't said no to a hyphen there.
fn has_open_comma(tokens: [Token], at: Int, kept: [Kept]) -> Bool {
  tokens.get(at + 1) is some(next) and next.text == "," and not refuses_hyphen_at(kept, next)
}

// The ending that's shared by the words after each comma of a series, by that comma's token.
fn endings_at_commas(lexicon: Lexicon, tokens: [Token], findings: [Finding]) -> Map<Int, Ending> {
  var endings = Map<Int, Ending>()
  for at, token in reverse tokens {
    if token.text != "," or not has_kinds(tokens, at + 1, [:gap, :word]) { continue }
    if ending_from(lexicon, tokens, findings, endings, at + 2) is some(ending) {
      endings[at] = ending
    }
  }

  endings
}

// The ending that the word at this token shares, given those at the `later` commas. Words that are
// certain to be joined count as one, so that Mend all doesn't bring more of the series to light.
fn ending_from(
  lexicon: Lexicon,
  tokens: [Token],
  findings: [Finding],
  later: Map<Int, Ending>,
  at: Int,
) -> Ending? {
  finding = finding_from(findings, at)
  if finding is some(offered) {
    if offered.offer.kind is :shared_ending(head) {
      return Ending { head, is_certain: not offered.is_question() }
    }

    if offered.is_question() { return none }
  }

  next = (finding?.last else at) + 1
  if tokens.get(next)?.text == "-" {
    return later.get(next + 1) else written_ending(lexicon, tokens, findings, next + 1)
  }

  ending = try later.get(next)
  word = match finding {
    some(offered) => joined_word(lexicon, tokens, offered)
    none => Word(lexicon, occurrence_at(tokens, at))
  }

  if word.is_front() { ending } else { none }
}

fn joined_word(lexicon: Lexicon, tokens: [Token], finding: Finding) -> Word {
  Word(lexicon, Occurrence {
    text: finding.offer.joined.text,
    setting: setting_at(tokens, finding.last),
  })
}

// Looks for "og" or "eller" and a compound, from the token after a hyphen.
fn written_ending(lexicon: Lexicon, tokens: [Token], findings: [Finding], at: Int) -> Ending? {
  if not has_kinds(tokens, at, [:gap, :word, :gap, :word]) { return none }
  between = Word(lexicon, occurrence_at(tokens, at + 1))
  if not is_conjunction(between) { return none }
  split = finding_from(findings, at + 3)

  // The ending is certain if there's a compound however a question about these words is answered.
  at_least = split?.offer.apart?.text else split?.offer.joined.text else tokens[at + 3].text
  if head_in(lexicon, at_least) is some(head) { return Ending { head, is_certain: true } }

  Ending { head: try head_in(lexicon, (try split).offer.joined.text), is_certain: false }
}

// The head of an answer's first word, which may have a hanging hyphen of its own. It's put in lower
// case, as a shared ending's is in its offer's kind, so that a series reads the same before both.
fn head_in(lexicon: Lexicon, answer: Str) -> Text? {
  fold(try head_after_hyphen(lexicon, answer.cut(' ').0.trim_suffix("-")))
}

fn finding_from(findings: [Finding], first: Int) -> read Finding? {
  finding = try findings.get(findings.partition_point(earlier => earlier.first < first))
  if finding.first == first { finding } else { none }
}

fn has_kinds(tokens: [Token], from: Int, kinds: [TokenKind]) -> Bool {
  tokens.size - from >= kinds.size
    and tokens[from..from + kinds.size].map(token => token.kind) == kinds
}

// The hyphen for a word that comes just before one of a series' commas, if it belongs to the
// series.
fn offer_for(lexicon: Lexicon, word: Word, ending: Ending) -> Offer? {
  claim if result is some(hyphen) { hyphen.hangs(word.text) }
  claim if result is some(hyphen) and hyphen.apart is none {
    ending.is_certain and is_unfinished_word(word)
  }

  hanging = try hang(lexicon, word, ending.head)
  joined = Choice { text: hanging.text, meaning: hanging.meaning(lexicon) }
  rules = [Rule.shared_ending(ending.head)] + hanging.rules
  if ending.is_certain and is_sure_to_hang(lexicon, word) {
    return Offer(:series_hyphen, joined, rules)
  }

  Offer(:series_hyphen, joined, rules, apart: Choice {
    text: word.text,
    meaning: meaning_alone(lexicon, word),
  })
}
