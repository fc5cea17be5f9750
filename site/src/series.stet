// More words can come before a shared ending, as in "drifts-, vedlikeholds- og beredskapsplan".
// Each is in a phrase of its own, so they're looked for once the phrases have their offers.
import ./compounds { explain }
import ./entries { fold }
import ./findings { Finding }
import ./grammar { is_conjunction }
import ./joining { Rule, hung, join }
import ./lexicon { Lexicon }
import ./offers { Choice, Offer }
import ./shared_endings { is_sure_to_hang, is_unfinished_word, meaning_alone }
import ./tokens { Token, TokenKind }
import ./words { Word, setting_at }

// `head` is the piece that the hyphens stand for. It isn't certain while it's a question's answer.
pub data Ending { head: Text, is_certain: Bool }

// The ending that's shared by the words after each comma of a series, by that comma's token.
pub fn endings_at_commas(
  lexicon: Lexicon,
  tokens: [Token],
  findings: [Finding],
) -> Map<Int, Ending> {
  var endings = Map<Int, Ending>()
  for at, token in reverse tokens {
    if token.text != "," or not has_kinds(tokens, at + 1, [:gap, :word]) { continue }
    if ending_from(lexicon, tokens, findings, endings, at + 2) is some(ending) {
      endings[at] = ending
    }
  }

  endings
}

// The ending that the word at this token shares, given those at the `later` commas. Words that are
// certain to be joined count as one, so that Mend all doesn't bring more of the series to light.
fn ending_from(
  lexicon: Lexicon,
  tokens: [Token],
  findings: [Finding],
  later: Map<Int, Ending>,
  at: Int,
) -> Ending? {
  finding = finding_from(findings, at)
  if finding is some(offered) {
    if offered.offer.rules.first() is some(:shared_ending(head)) {
      return Ending { head, is_certain: not offered.is_question() }
    }

    if offered.is_question() { return none }
  }

  next = (finding?.last else at) + 1
  if tokens.get(next)?.text == "-" {
    return later.get(next + 1) else written_ending(lexicon, tokens, findings, next + 1)
  }

  ending = try later.get(next)
  word =
    Word(lexicon, finding?.offer.joined.text else tokens[at].text, setting_at(tokens, next - 1))
  if word.is_front() { ending } else { none }
}

// Looks for "og" or "eller" and a compound, from the token after a hyphen.
fn written_ending(lexicon: Lexicon, tokens: [Token], findings: [Finding], at: Int) -> Ending? {
  if not has_kinds(tokens, at, [:gap, :word, :gap, :word]) { return none }
  between = Word.at(lexicon, tokens, at + 1)
  if not is_conjunction(between) { return none }
  split = finding_from(findings, at + 3)

  // The ending is certain if there's a compound however a question about these words is answered.
  at_least = split?.offer.apart?.text else split?.offer.joined.text else tokens[at + 3].text
  if head_of(lexicon, first_word(at_least)) is some(head) {
    return Ending { head, is_certain: true }
  }

  Ending {
    head: try head_of(lexicon, first_word((try split).offer.joined.text)),
    is_certain: false,
  }
}

fn first_word(answer: Str) -> Str { answer.cut(' ').0.trim_suffix("-") }

// A compound's last piece, with its ending. The writer's hyphen shows that it's shared, so the list
// needn't know all of the compound.
fn head_of(lexicon: Lexicon, word: Str) -> Text? {
  if Word.alone(lexicon, word).is_bound() { return none }
  parts = explain(lexicon, word).parts
  start = try parts.find_last_where(part => part.role is :stem(_) | :unknown)
  if start == 0 { none } else { fold(parts[start..].map(part => part.text).join("")) }
}

fn finding_from(findings: [Finding], first: Int) -> read Finding? {
  finding = try findings.get(findings.partition_point(earlier => earlier.first < first))
  if finding.first == first { finding } else { none }
}

fn has_kinds(tokens: [Token], from: Int, kinds: [TokenKind]) -> Bool {
  tokens.size - from >= kinds.size
    and tokens[from..from + kinds.size].map(token => token.kind) == kinds
}

// The hyphen for a word that comes just before one of a series' commas, if it belongs to the
// series.
pub fn offer(lexicon: Lexicon, word: Word, ending: Ending) -> Offer? {
  claim if result is some(hyphen) { hyphen.hangs(word.text) }
  claim if result is some(hyphen) and hyphen.apart is none {
    ending.is_certain and is_unfinished_word(word)
  }

  if not word.is_front() { return none }
  full = join(lexicon, word, Word.alone(lexicon, ending.head))
  hanging = hung(word, (try word.front_stem()).link, full)
  joined = Choice { text: "{hanging.text}-", meaning: explain(lexicon, full.text).meaning }
  rules = [Rule.shared_ending(ending.head)] + hanging.rules
  if ending.is_certain and is_sure_to_hang(lexicon, word) { return Offer(joined, rules) }
  Offer(joined, rules, apart: Choice { text: word.text, meaning: meaning_alone(lexicon, word) })
}
