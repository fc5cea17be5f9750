// Spells two words as one.
import ./casing { is_capitals, is_recased, lines_up, recased }
import ./entries { Entry, Link, fold }
import ./lexicon { Lexicon, ends_in_double_consonant }
import ./spelling { is_joined, is_joint, is_relinked, keeps_s, spares_a_letter }
import ./words { Word, texts_of }

// A rule of spelling that went into a joined word, for the page to explain.
pub type Rule =
  | link(stem: Text, letter: Text)
  | no_link(stem: Text)
  | unexpected_s(stem: Text)
  | hyphen(abbreviation: Text)
  | three_consonants(letter: Text)
  | shared_ending(head: Text)

// It's listed if the word list has a compound that spans the joint, such as livbåt.
pub data Joined {
  text: Text,
  // The linking letter at the last joint.
  link: Link = :bare,
  rules: List<Rule> = [],
  is_listed: Bool = false,
}

pub fn join(lexicon: Lexicon, left: Word, right: Word) -> Joined {
  claim is_joint(left.text, right.text, result.text)

  // An s that ends the first word stays, unless the compound is listed or the stem links with e.
  claim if left.front_stem() is some(front) and front.link != :e and not result.is_listed {
    keeps_s(left.text, result.text)
  }

  stem = left.front_stem() else return attach(left, :bare, right)
  if stem.kind == :abbreviation { return hyphenate(left, stem.spelling, right) }

  // The list can't know every link, so where it has none, the writer's s is trusted.
  is_unexpected = stem.link == :bare and left.has_stray_s()
  likeliest = if is_unexpected { Link.s } else { stem.link }

  // A listed compound overrides its stem's usual link, as in dagsrapport beside dagskift.
  for link in [likeliest] + Link.all.filter(other => other != likeliest) {
    joined = attach(left, link, right)
    whole = Word.alone(lexicon, joined.text)
    if whole.readings.likeliest() is not none
        and whole.stem_count() < left.stem_count() + right.stem_count() {
      return Joined { ..joined, is_listed: true }
    }
  }

  var unlisted = attach(left, likeliest, right)
  if is_unexpected { unlisted.rules = [:unexpected_s(stem.spelling)] }
  unlisted
}

pub fn join_all(lexicon: Lexicon, words: [Word]) -> Joined {
  require not words.is_empty()
  claim is_joined(texts_of(words), result.text)

  var so_far = Joined { text: words[0].text }
  for at in 1..words.size {
    // Each joint is made on all that's been joined so far, which is how `is_joined` reads too.
    invariant is_joined(texts_of(words)[..at], so_far.text)

    front = if at == 1 { words[0] } else { Word.joined(lexicon, so_far.text, words[at - 1]) }
    next = join(lexicon, front, words[at])
    so_far = Joined { ..next, rules: so_far.rules + next.rules }
  }

  so_far
}

// The word as it goes before a hanging hyphen, where it stands for the compound `full`. It has the
// link of its last `stem`, unless it's written with an s that the compound keeps.
pub fn hung(word: Word, stem: Entry, full: Joined) -> Joined {
  claim is_relinked(word.text, result.text)

  if not (word.has_stray_s() and full.link == :s) { return linked(word, stem.link) }
  rule: Rule = if full.is_listed { :link(stem.spelling, "s") } else { :unexpected_s(stem.spelling) }
  Joined { text: word.text, link: :s, rules: [rule] }
}

// The word with this linking letter, in place of any that it was written with.
fn linked(word: Word, link: Link) -> Joined {
  claim is_relinked(word.text, result.text)
  claim if link == :s or word.link_size() == 0 { keeps_s(word.text, result.text) }

  letter = link.letter
  base = word.text[..word.text.size - word.link_size()]
  stem = word.front_stem()?.spelling else word.folded
  var rules = List<Rule>()
  if letter != "" { rules.push(:link(stem, letter)) }
  if letter == "" and word.link_size() > 0 { rules.push(:no_link(stem)) }
  Joined { text: base + in_case_of(word.text, letter), link, rules }
}

pub fn hyphenate(left: Word, abbreviation: Str, right: Word) -> Joined {
  claim is_joint(left.text, right.text, result.text)

  tail = if is_capitals(right.text) { right.text } else { recased(right.text, :lower) }
  Joined { text: "{left.text}-{tail}", rules: [:hyphen(abbreviation)] }
}

pub fn attach(left: Word, link: Link, right: Word) -> Joined {
  claim is_joint(left.text, right.text, result.text)
  claim if link == :s or left.link_size() == 0 { keeps_s(left.text, result.text) }

  var joined = linked(left, link)
  front = fold(joined.text)
  if ends_in_double_consonant(front) and right.folded.starts_with(front.last_bytes(1)) {
    proof may_spare_a_letter(left.text, joined.text, front, right)
    joined.text.truncate(front.size - 1)
    joined.rules.push(:three_consonants(front.last_bytes(1)))
  }

  joined.text.add(in_case_of(left.text, right.text))
  joined
}

proof fn may_spare_a_letter(left: [u8], linked: [u8], folded: [u8], right: Word) {
  require is_relinked(left, linked) and lines_up(linked, folded)
  require ends_in_double_consonant(folded) and right.folded.get(0) == folded.last()
  claim spares_a_letter(left, linked[..linked.size - 1], right.text)

  last = linked.size - 1
  prove folded[last] is 'a'..='z' and linked[last].lower_ascii() == folded[last]
  prove linked[last - 1].lower_ascii() == folded[last]
  prove right.text[0].lower_ascii() == folded[last]
  prove is_relinked(left, linked[..last] + [linked[last]])
}

// A compound has a capital only at its start, unless it's all in capitals.
fn in_case_of(start: Str, text: Str) -> Text {
  claim is_recased(text, result)

  recased(text, if is_capitals(start) { :upper } else { :lower })
}
