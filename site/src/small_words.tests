import unicode
import ./entries { fold }
import ./helpers { starter_lexicon }
import ./words { Word }

fn small(text: Str) -> Bool { Word.alone(starter_lexicon, text).is_small() }

test "each kind of small word is known, in any case" {
  expect small(each("A", "ø", "PÅ", "og", "Et", "denne", "tre", "må", "defekt", "riktig", "ikke"))
}

expect not small(each("aksel", "O2", "sprukket", "ventil", "Prepositions"))

// One with a capital or a comma would never match.
expect small_words.all(word => word == fold(word) and word.chars.all(unicode.is_letter))
