// Points out two neighboring words that may be one, where the list can't read them both. A hint is
// no offer: it's looked for once the offers are made, and only among the words that they leave.
import ./certainty { cannot_stand_alone, is_lead }
import ./english
import ./entries { Entry }
import ./findings { Finding, are_in_order }
import ./joining { Rule, join }
import ./kept { Kept, keeps_space_after }
import ./lexicon { Lexicon, Reading, Setting }
import ./spelling { is_joint, joint_keeps_signs, signs_in }
import ./tokens { Token, is_pair, spelled_by }
import ./unlisted { guess_entry, has_its_s, is_formula, join_unlisted, looks_abbreviated }
import ./word_cache { WordCache }
import ./words { Occurrence, Word, occurrence_at }

// What a listed word means, or how an unlisted one would probably be listed.
pub type Sense = listed(meaning: Text) | unlisted(guess: Entry)

pub data HintWord { text: Text, sense: Sense }

// A hint for the word at the token `first`, and the one after it.
pub data Hint { first: Int, left: HintWord, right: HintWord, joined: Text, rules: List<Rule> }

pub fn Hint.last(self) -> Int { @first + 2 }

pub spec fn joins_pair(tokens: [Token], hint: Hint) -> Bool {
  is_pair(tokens, hint.first)
    and is_joint(tokens[hint.first].text, tokens[hint.first + 2].text, hint.joined)
}

pub spec fn is_clear_of(findings: [Finding], hint: Hint) -> Bool {
  every finding in findings { finding.last < hint.first or hint.first + 2 < finding.first }
}

pub spec fn are_apart(hints: [Hint]) -> Bool {
  every j in 0..hints.size {
    every i in 0..j { hints[i].first + 2 < hints[j].first }
  }
}

// Whether the hint's space is in none of the places that were kept.
pub spec fn is_open(tokens: [Token], hint: Hint, kept: [Kept]) -> Bool {
  is_pair(tokens, hint.first) and every place in kept {
    not place.words.start <= tokens[hint.first + 1].start < place.words.end
  }
}

// Whether one of its words is unlisted, and neither is small or ignored.
pub spec fn is_called_for(lexicon: Lexicon, tokens: [Token], ignored: [Text], hint: Hint) -> Bool {
  if not is_pair(tokens, hint.first) { return false }
  left = Word(lexicon, occurrence_at(tokens, hint.first))
  right = Word(lexicon, occurrence_at(tokens, hint.first + 2))
  are_hintable(lexicon, left, right)
    and every word in ignored { word != left.folded and word != right.folded }
}

// Whether the words are of the kinds that a hint is for. The second never begins with a lone
// letter.
spec fn are_hintable(lexicon: Lexicon, left: Word, right: Word) -> Bool {
  not (left.is_listed(lexicon) and right.is_listed(lexicon))
    and not left.is_small()
    and not right.is_small()
    and right.text.cut('-').0.char_count() != 1
}

pub proof fn hint_keeps_signs(tokens: [Token], hint: Hint) {
  require joins_pair(tokens, hint)
  claim signs_in(hint.joined) == signs_in(spelled_by(tokens[hint.first..hint.first + 3]))

  (left, gap, right) = (tokens[hint.first], tokens[hint.first + 1], tokens[hint.first + 2])
  joint_keeps_signs(left.text, right.text, hint.joined)
  prove signs_in(gap.text).size == 0
}

pub fn find_hints(
  lexicon: Lexicon,
  tokens: [Token],
  findings: [Finding],
  kept: [Kept],
  ignored: [Text],
) -> List<Hint> {
  proved require are_in_order(findings)
  proved require every finding in findings { 0 <= finding.first <= finding.last }
  claim are_apart(result)
  claim every hint in result { joins_pair(tokens, hint) and is_clear_of(findings, hint) }
  claim every hint in result { is_open(tokens, hint, kept) }
  claim every hint in result { is_called_for(lexicon, tokens, ignored, hint) }

  var hints = List<Hint>(), cache = WordCache(), next_finding = 0, at = 0
  while at < tokens.size {
    invariant 0 <= next_finding <= findings.size and cache.is_true_to(lexicon)
    invariant every i, finding in findings {
      if i < next_finding { finding.last < at } else { at <= finding.first }
    }

    invariant are_apart(hints) and every hint in hints { hint.first + 2 < at }
    invariant every hint in hints { joins_pair(tokens, hint) and is_clear_of(findings, hint) }

    if findings.get(next_finding) is some(finding) and finding.first <= at + 2 {
      next_finding += 1
      at = finding.last + 1
    } else if hint_at(lexicon, tokens, at, ignored, edit cache) is some(hint)
        and not keeps_space_after(kept, tokens, at) {
      hints.push(hint)
      at = hint.last() + 1
    } else {
      at += 1
    }
  }

  hints
}

fn hint_at(
  lexicon: Lexicon,
  tokens: [Token],
  at: Int,
  ignored: [Text],
  edit cache: WordCache,
) -> Hint? {
  proved require cache.is_true_to(lexicon)
  claim cache.is_true_to(lexicon)
  claim if result is some(hint) {
    hint.first == at and joins_pair(tokens, hint) and is_called_for(lexicon, tokens, ignored, hint)
  }

  if not is_pair(tokens, at) { return none }
  lead: Word? = if is_pair(tokens, at - 2) { cache.word_at(lexicon, tokens, at - 2) } else { none }

  left = cache.word_at(lexicon, tokens, at)
  right = cache.word_at(lexicon, tokens, at + 2)
  hint = try hint_for(lexicon, at, lead, left, right)
  if ignored.has(left.folded) or ignored.has(right.folded) { none } else { hint }
}

// `lead` is the word that these come straight after, if there is one.
fn hint_for(lexicon: Lexicon, first: Int, lead: Word?, left: Word, right: Word) -> Hint? {
  claim if result is some(hint) {
    hint.first == first
      and is_joint(left.text, right.text, hint.joined)
      and are_hintable(lexicon, left, right)
  }

  if left.is_small() or right.is_small() { return none }
  (knows_left, knows_right) = (left.is_listed(lexicon), right.is_listed(lexicon))
  if knows_left and (knows_right or not left.is_front()) { return none }
  if knows_right and noun_reading(right) is none { return none }
  if starts_abbreviated(lexicon, right, left) { return none }

  // The letter of "O-ring" would be lost in the first word's end.
  if right.text.cut('-').0.char_count() == 1 { return none }

  is_unfinished = if knows_left { cannot_stand_alone(lexicon, left) } else { has_its_s(left) }
  is_abbreviated = knows_right and looks_abbreviated(left.text, right)
  is_led = (knows_left or knows_right) and lead is some(word) and is_lead(lexicon, word)
  if not (is_unfinished or is_abbreviated or is_led) { return none }

  joined = if knows_left { join(lexicon, left, right) } else { join_unlisted(left, right) }
  Hint {
    first,
    left: described(left, left.readings.as_front, right),
    right: described(right, noun_reading(right), left),
    joined: joined.text,
    rules: joined.rules,
  }
}

// The word as a noun, which may have its own linking letter.
fn noun_reading(word: Word) -> Reading? {
  if word.is_noun() { return word.readings.as_word }
  if word.front_stem()?.kind == :noun and not word.has_stray_s() {
    word.readings.as_front
  } else {
    none
  }
}

// As in an offer, "NDT-rapport" is no second word either, since joining would lower its capitals.
fn starts_abbreviated(lexicon: Lexicon, word: Word, other: Word) -> Bool {
  (front, rest) = word.text.cut('-')
  word.starts_with_abbreviation()
    or (rest is some(next)
      and Word(lexicon, Occurrence { text: front, setting: Setting.before(next) })
        .starts_with_abbreviation())
    or is_formula(front)
    or (looks_abbreviated(front, other) and not word.is_listed(lexicon))
}

// The meaning is that of the word's job in the compound, so "styre" is steering and not steer.
fn described(word: Word, reading: Reading?, other: Word) -> HintWord {
  sense: Sense = match reading {
    some(known) => :listed(english.meaning_of(known))
    none => :unlisted(guess_entry(word, other))
  }

  HintWord { text: word.text, sense }
}
