// Changes a text's case without changing any letter's size, so a position means the same in both.
import unicode

pub type Case = lower | upper

// Whether the text is the word, either as it stands or put in one case up to its first hyphen.
pub spec fn is_recased(word: Str, text: [u8]) -> Bool {
  (front, _) = word.cut('-')
  lines_up(word, text)
    and (text == word.bytes
      or any case: Case { text == cased(front, case) + word.bytes[front.size..] })
}

pub spec fn cased(text: Str, case: Case) -> [u8] {
  text.chars.remaining().flat_map(c => "{char_in(case, c)}".bytes)
}

// Whether the two have the same ASCII in the same places, apart from its case.
pub spec fn lines_up(text: [u8], other: [u8]) -> Bool {
  other.size == text.size and every i, byte in text {
    if byte < 128 { other[i].lower_ascii() == byte.lower_ascii() } else { other[i] >= 128 }
  }
}

pub fn in_case(text: Str, case: Case) -> Text {
  claim lines_up(text, result) and result.bytes == cased(text, case)

  var changed = ""
  for c in text.chars {
    invariant changed.size + _rest.size == text.size and _rest.bytes == text.bytes[changed.size..]
    invariant lines_up(text.bytes[..changed.size], changed)
    invariant changed.bytes + cased(_rest, case) == cased(text, case)

    proof next_lines_up(text.bytes[..changed.size], changed, c, char_in(case, c))
    changed.push_char(char_in(case, c))
  }

  changed
}

// What follows a hyphen may be an abbreviation, as in "brann-ESD-ventil", so it keeps its case.
pub fn recased(word: Str, case: Case) -> Text {
  claim is_recased(word, result)

  (front, _) = word.cut('-')
  in_case(front, case) + word[front.size..]
}

pub fn is_capitals(text: Str) -> Bool { not text.chars.any(unicode.is_lower) }

fn char_in(case: Case, c: Char) -> Char {
  claim result == c or result == unicode.lower_char(c) or result == unicode.upper_char(c)

  changed = match case {
    :lower => unicode.lower_char(c)
    :upper => unicode.upper_char(c)
  }

  if changed.utf8_size() == c.utf8_size() { changed } else { c }
}

proof fn next_lines_up(text: [u8], other: [u8], c: Char, changed: Char) {
  require lines_up(text, other) and changed.utf8_size() == c.utf8_size()
  require if c < '\u{80}' { changed.lower_ascii() == c.lower_ascii() }
  claim lines_up(text + "{c}", other + "{changed}")
}
