// Decides whether two neighboring words belong together, and when only the writer can say.
import ./english
import ./entries { Entry }
import ./grammar { is_conjunction, may_be_command, may_be_predicate, stands_alone }
import ./joining { join }
import ./lexicon { Lexicon }
import ./owners { is_owner, owners_in }
import ./words { Word }

pub type Seam = apart | together | doubtful(Doubt)

// How two words can also be read apart. The text is what the word that decides it means then.
pub type Doubt =
  | verb_first(Text)       // test ventil
  | verb_last(Text)        // pumpe starter
  | adjective_first(Text)  // tom gang
  | adjective_last(Text)   // vann tett
  | amount(Text)           // fat olje
  | owner                  // operatørs rapport
  | separate               // motor spenning

// Gives the seam after each word of a phrase, so the last is always `apart`. `kept` says of each
// word whether the writer has kept the space after it.
pub fn judge_all(lexicon: Lexicon, words: [Word], kept: [Bool]) -> List<Seam> {
  var seams = List.filled(words.size, Seam.apart)

  // This goes backward, since an unfinished word only joins its left neighbor if it's finished by
  // its right one, as in "nød avstengnings ventil".
  for at in reverse 1..words.size {
    goes_on = seams[at] == :together or is_left_hanging(words, at)
    seams[at - 1] = judge(lexicon, words, at - 1, goes_on)
  }

  doubt_split_owners(lexicon, words, kept, edit seams)
  seams
}

// `judge` goes backward, and so takes each word by itself. Only now is it known which words are
// pieces of one, and may be an owner together.
fn doubt_split_owners(lexicon: Lexicon, words: [Word], kept: [Bool], edit seams: List<Seam>) {
  var from = 0
  for to in 0..words.size {
    if seams[to] == :together and not kept[to] { continue }

    // The word after the pieces is what they may own, unless that seam is settled already.
    end = if seams[to] is :apart | :doubtful(:owner) { to + 1 } else { to + 2 }
    for at in owners_in(lexicon, words[from..end]) { seams[from + at] = :doubtful(:owner) }
    from = to + 1
  }
}

// Whether the word waits for an ending that it shares, as "vanns" does in "brann vanns og …".
fn is_left_hanging(words: [Word], at: Int) -> Bool {
  has_no_noun_after = at + 1 == words.size or is_conjunction(words[at + 1])
  words[at].is_bound() and words[at].folded.ends_with("s") and has_no_noun_after
}

// `goes_on` says that the right word is joined to whatever follows it.
fn judge(lexicon: Lexicon, words: [Word], at: Int, goes_on: Bool) -> Seam {
  (left, right) = (words[at], words[at + 1])
  if left.front_stem() is none or right.starts_with_abbreviation() { return :apart }
  if stands_alone(words, at) or gives_order(lexicon, words, at + 1) { return :apart }
  is_listed = right.is_known(lexicon) and join(lexicon, left, right).is_listed
  if not is_listed and (stands_alone(words, at + 1) or not fits(left, right, goes_on)) {
    return :apart
  }

  if command_at(lexicon, words, at) is some(verb) {
    // Before a compound, as in "test brannpumpen", it's so surely a command that asking would nag.
    if not is_listed and (goes_on or right.stem_count() > 1 or not right.is_noun()) {
      return :apart
    }

    return :doubtful(:verb_first(verb.meaning))
  }

  if left.listed_as(lexicon, :verb) is some(verb) and may_be_predicate(lexicon, words, at) {
    // In "sensor måler trykk", the question to ask is the one about "sensor måler".
    return if at > 0 { :apart } else { :doubtful(:verb_first(verb.meaning)) }
  }

  if left_doubt(lexicon, words, at, is_listed) is some(doubt) { return :doubtful(doubt) }
  if not goes_on and right_doubt(lexicon, words, at + 1) is some(doubt) { return :doubtful(doubt) }
  :together
}

// Whether the two are the kinds of word that make a compound.
fn fits(left: Word, right: Word, goes_on: Bool) -> Bool {
  left.is_front() and (right.is_noun() or goes_on or (right.is_adjective() and left.is_bound()))
}

fn command_at(lexicon: Lexicon, words: [Word], at: Int) -> Entry? {
  verb = try words[at].listed_as(lexicon, :command)
  if may_be_command(lexicon, words, at) and not ends_listed(lexicon, words, at) {
    verb
  } else {
    none
  }
}

// Whether the word could be a command that has its object.
fn gives_order(lexicon: Lexicon, words: [Word], at: Int) -> Bool {
  has_object = at + 1 < words.size and words[at + 1].readings.likeliest() is not none
  has_object and command_at(lexicon, words, at) is not none
}

// How the word could stand by itself before the next one, other than as a verb.
fn left_doubt(lexicon: Lexicon, words: [Word], at: Int, is_listed: Bool) -> Doubt? {
  (word, next) = (words[at], words[at + 1])

  // A stray s on the end of a listed compound is left to `doubt_split_owners`.
  if word.has_stray_s() and not ends_listed(lexicon, words, at) and is_owner(lexicon, word, next) {
    return :owner
  }

  if continues_compound(lexicon, words, at) { return none }
  if word.listed_as(lexicon, :amount) is some(amount) { return :amount(amount.meaning) }
  adjective = try word.listed_as(lexicon, :adjective)

  // The "slags" of "tilbake slags ventil" can't be what the adjective describes.
  if is_listed and next.is_bound() and next.stem_count() == 1 { return none }
  if means_the_same(lexicon, adjective, word, next) {
    none
  } else {
    :adjective_first(adjective.meaning)
  }
}

// After a front piece, a word is already part of a compound, as "fat" is in "olje fat lager".
fn continues_compound(lexicon: Lexicon, words: [Word], at: Int) -> Bool {
  if at == 0 or command_at(lexicon, words, at - 1) is not none { return false }
  words[at - 1].is_bound() or (words[at - 1].is_front() and words[at].is_noun())
}

// How the word could say something about the one before it.
fn right_doubt(lexicon: Lexicon, words: [Word], at: Int) -> Doubt? {
  word = words[at]
  verb = word.listed_as(lexicon, :verb) else word.listed_as(lexicon, :plain)
  if (verb is none and not word.is_adjective()) or not may_be_predicate(lexicon, words, at) {
    return none
  }

  if verb is some(entry) {
    :verb_last(entry.meaning)
  } else {
    :adjective_last(word.stem_meanings())
  }
}

// Whether the word finishes a listed compound, and so isn't what it would be by itself. In
// "høy trykks pumpe", trykk is no command and its s is judged as høytrykk's.
fn ends_listed(lexicon: Lexicon, words: [Word], at: Int) -> Bool {
  at > 0 and join(lexicon, words[at - 1], words[at]).is_listed
}

// "høy trykk" and høytrykk are both high pressure, so that's no second reading.
fn means_the_same(lexicon: Lexicon, adjective: Entry, left: Word, right: Word) -> Bool {
  whole = Word.alone(lexicon, join(lexicon, left, right).text)
  whole.stem_meanings() == "{adjective.meaning} {right.stem_meanings()}"
}

// How to read the words on each side of the seam apart, once each side is joined in itself. A word
// that has become the end of a compound is no longer a verb, an adjective or an amount.
pub fn Seam.reading_between(self, lexicon: Lexicon, left: [Word], right: [Word]) -> Doubt {
  :doubtful(doubt) = self else return reading_apart(lexicon, left, right)
  if doubt.is_of_first_word() and left.size > 1 {
    reading_apart(lexicon, left, right)
  } else {
    doubt
  }
}

// The best way to read words apart when nothing in the sentence points to one.
pub fn reading_apart(lexicon: Lexicon, left: [Word], right: [Word]) -> Doubt {
  if left is [word]
      and (word.listed_as(lexicon, :command) else word.listed_as(lexicon, :verb)) is some(verb) {
    return :verb_first(verb.meaning)
  }

  if right is [word] and word.listed_as(lexicon, :verb) is some(verb) {
    return :verb_last(verb.meaning)
  }

  :separate
}

// The words on one side of a seam, and what they mean by themselves.
pub data Side { words: [Word], meaning: Str }

// What the words mean apart. Where the second may be what the first does, that reading is given
// too.
pub fn Doubt.meaning(self, lexicon: Lexicon, left: Side, right: Side) -> Text {
  last = right.words[right.words.size - 1]
  verb = (if right.words.size == 1 { last.listed_as(lexicon, :verb) } else { none })
    else return @reading(left.meaning, right.meaning, last.is_noun())

  // By itself "feiler" is explained as fails, but as the object of a command it's faults.
  object = last.readings.as_word.map(english.meaning_of) else right.meaning
  reading = @reading(left.meaning, object, last.is_noun())
  if @is_of_first_word() and left.words[0].is_noun() {
    "{english.definite(left.meaning)} {verb.meaning}, or {reading}"
  } else {
    reading
  }
}

fn Doubt.is_of_first_word(self) -> Bool {
  self is :verb_first(_) | :adjective_first(_) | :amount(_)
}

// The doubt in English, given what each side means as a noun.
fn Doubt.reading(self, left: Str, right: Str, right_is_noun: Bool) -> Text {
  match self {
    :verb_first(verb) => "{verb} {if right_is_noun { english.definite(right) } else { right }}"
    :verb_last(verb) => "{english.definite(left)} {verb}"
    :adjective_first(adjective) => english.described(right, adjective)
    :adjective_last(adjective) => "{english.definite(left)} is {adjective}"
    :amount(container) => "{container} of {right}"
    :owner => "{english.definite(left)}'s {right.trim_prefix("the ")}"
    :separate => english.separate([left, right])
  }
}
