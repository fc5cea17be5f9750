// Points out two neighboring words that may be one, where the list can't read them both. A hint is
// no offer: it's looked for once the offers are made, and only among the words that they leave.
import ./certainty { cannot_stand_alone, is_lead }
import ./english
import ./entries { Entry }
import ./joining { Rule, join }
import ./lexicon { Lexicon, Reading, Setting }
import ./spelling { is_joint }
import ./unlisted { guess_entry, has_its_s, is_formula, join_unlisted, looks_abbreviated }
import ./words { Word }

// What a listed word means, or how an unlisted one would probably be listed.
pub type Sense = listed(meaning: Text) | unlisted(guess: Entry)

pub data HintWord { text: Text, sense: Sense }

// A hint for the word at the token `first`, and the one after it.
pub data Hint { first: Int, left: HintWord, right: HintWord, joined: Text, rules: List<Rule> }

pub fn Hint.last(self) -> Int { @first + 2 }

// Whether the words are of the kinds that a hint is for. The second never begins with a lone
// letter.
pub spec fn are_hintable(lexicon: Lexicon, left: Word, right: Word) -> Bool {
  not (left.is_listed(lexicon) and right.is_listed(lexicon))
    and not left.is_small()
    and not right.is_small()
    and right.text.cut('-').0.char_count() != 1
}

// `lead` is the word that these come straight after, if there is one.
pub fn hint_for(lexicon: Lexicon, first: Int, lead: Word?, left: Word, right: Word) -> Hint? {
  claim if result is some(hint) {
    hint.first == first
      and is_joint(left.text, right.text, hint.joined)
      and are_hintable(lexicon, left, right)
  }

  if left.is_small() or right.is_small() { return none }
  (knows_left, knows_right) = (left.is_listed(lexicon), right.is_listed(lexicon))
  if knows_left and (knows_right or not left.is_front()) { return none }
  if knows_right and noun_reading(right) is none { return none }
  if starts_abbreviated(lexicon, right, left) { return none }

  // The letter of "O-ring" would be lost in the first word's end.
  if right.text.cut('-').0.char_count() == 1 { return none }

  is_unfinished = if knows_left { cannot_stand_alone(lexicon, left) } else { has_its_s(left) }
  is_abbreviated = knows_right and looks_abbreviated(left.text, right)
  is_led = (knows_left or knows_right) and lead is some(word) and is_lead(lexicon, word)
  if not (is_unfinished or is_abbreviated or is_led) { return none }

  joined = if knows_left { join(lexicon, left, right) } else { join_unlisted(left, right) }
  Hint {
    first,
    left: described(left, left.readings.as_front, right),
    right: described(right, noun_reading(right), left),
    joined: joined.text,
    rules: joined.rules,
  }
}

// The word as a noun, which may have its own linking letter.
fn noun_reading(word: Word) -> Reading? {
  if word.is_noun() { return word.readings.as_word }
  if word.front_stem()?.kind == :noun and not word.has_stray_s() {
    word.readings.as_front
  } else {
    none
  }
}

// As in an offer, "NDT-rapport" is no second word either, since joining would lower its capitals.
fn starts_abbreviated(lexicon: Lexicon, word: Word, other: Word) -> Bool {
  (front, rest) = word.text.cut('-')
  word.starts_with_abbreviation()
    or (rest is some(next)
      and Word(lexicon, front, Setting.before(next)).starts_with_abbreviation())
    or is_formula(front)
    or (looks_abbreviated(front, other) and not word.is_listed(lexicon))
}

// The meaning is that of the word's job in the compound, so "styre" is steering and not steer.
fn described(word: Word, reading: Reading?, other: Word) -> HintWord {
  sense: Sense = match reading {
    some(known) => :listed(english.meaning_of(known))
    none => :unlisted(guess_entry(word, other))
  }

  HintWord { text: word.text, sense }
}
