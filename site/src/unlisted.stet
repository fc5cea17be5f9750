// What can be guessed about a word that the list can't read, from its letters alone.
import unicode
import ./casing { is_capitals }
import ./entries { Entry }
import ./joining { Joined, attach, hyphenate }
import ./spelling { is_joint }
import ./words { Word }

const endings_with_s: List<Text> = ["ing", "sjon", "het", "itet", "skap", "else", "stand"]

// In a shorter word, such as "ring" or "skap", those letters are seldom an ending.
const shortest_with_s = 6

const longest_abbreviation = 5

fn takes_s(folded: Str) -> Bool {
  endings_with_s.any(ending => folded.ends_with(ending))
    and folded.char_list().count(unicode.is_letter) >= shortest_with_s
}

// Whether it takes s and is written with it, like "tilstands".
pub fn has_its_s(word: Word) -> Bool {
  word.folded.strip_suffix("s") is some(bare) and takes_s(bare)
}

// `other` is the other word of the pair. Among capitals, an abbreviation doesn't stand out.
pub fn looks_abbreviated(text: Str, other: Word) -> Bool {
  2 <= text.char_count() <= longest_abbreviation
    and is_capitals(text)
    and text.chars.any(unicode.is_upper)
    and not is_capitals(other.text)
}

// A word can only have a digit in a formula such as O2. Without a hyphen after it, or with anything
// before it, the joined word would be read as an equipment tag.
pub fn is_formula(text: Str) -> Bool {
  not text.has('-') and text.bytes.any(byte => byte.is_digit())
}

// The entry that the word would probably have, but for its meaning.
pub fn guess_entry(word: Word, other: Word) -> Entry {
  if looks_abbreviated(word.text, other) or is_formula(word.text) {
    return Entry { spelling: word.text, kind: :abbreviation, meaning: "" }
  }

  spelling = if has_its_s(word) { word.folded.trim_suffix("s") } else { word.folded }
  Entry { spelling, kind: :noun, link: if takes_s(spelling) { :s } else { :bare }, meaning: "" }
}

// Spells two words as one, when the first is unlisted.
pub fn join_unlisted(left: Word, right: Word) -> Joined {
  claim is_joint(left.text, right.text, result.text)

  if guess_entry(left, right).kind == :abbreviation { return hyphenate(left, left.text, right) }
  attach(left, if takes_s(left.folded) { :s } else { :bare }, right)
}
