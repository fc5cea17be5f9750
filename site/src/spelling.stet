// What joining may do to the writer's words. None of this runs: it's what the code is claimed to
// keep to, whatever is in the word list.
import ./casing { is_recased, lines_up }

part proofs/spelling

// A text's digits, ASCII punctuation apart from hyphens, tabs and line ends, in order.
pub spec fn signs_in(text: [u8]) -> [u8] { text.filter(is_sign) }

spec fn is_sign(byte: u8) -> Bool { byte < 128 and byte is not 'a'..='z' | 'A'..='Z' | ' ' | '-' }

pub spec fn signs_of_all(words: [Text]) -> [u8] { words.flat_map(word => signs_in(word)) }

pub spec fn is_link(letter: [u8]) -> Bool {
  letter.size == 0 or (letter.size == 1 and letter[0] is 's' | 'e' | 'S' | 'E')
}

// Whether the text is the word, but for an s or an e that's put on its end or taken off, or both.
pub spec fn is_relinked(word: [u8], text: [u8]) -> Bool {
  any stem in 0..=min(word.size, text.size) {
    text[..stem] == word[..stem] and is_link(word[stem..]) and is_link(text[stem..])
  }
}

// Whether the text, which begins with the word, has an s wherever the word ends in one.
pub spec fn keeps_s(word: [u8], text: [u8]) -> Bool {
  if word.last() is some('s' | 'S') { text.get(word.size - 1) is some('s' | 'S') }
}

// Whether the front has left out a letter that would have been the second of three in a row.
pub spec fn spares_a_letter(left: [u8], front: [u8], right: [u8]) -> Bool {
  front.size > 0 and right.size > 0 and any spared: u8 {
    letter = spared.lower_ascii()
    is_relinked(left, front + [spared])
      and "bdfgklmnprst".has(letter)
      and front[front.size - 1].lower_ascii() == letter
      and right[0].lower_ascii() == letter
  }
}

// Whether the text is two words written as one. The second can only change its case.
pub spec fn is_joint(left: [u8], right: Str, text: [u8]) -> Bool {
  if text.size < right.size { return false }
  (front, back) = (text[..text.size - right.size], text[text.size - right.size..])
  is_recased(right, back)
    and (front == left + "-" or is_relinked(left, front) or spares_a_letter(left, front, right))
}

// Whether the text is all these words written as one.
pub spec fn is_joined(words: [Text], text: [u8]) -> Bool {
  last = words.last() else return false
  if words.size == 1 { return text == last.bytes }
  any front: Text {
    is_joined(words[..words.size - 1], front) and is_joint(front, last, text)
  }
}

// Whether the text is the words written as two, with a space before the word `cut`.
pub spec fn is_in_two(words: [Text], cut: Int, text: [u8]) -> Bool {
  0 < cut < words.size and any left: Text {
    any right: Text {
      is_joined(words[..cut], left) and is_joined(words[cut..], right) and text == "{left} {right}"
    }
  }
}

// Whether the text joins the words before the word `at`, and no others.
pub spec fn is_apart_from(words: [Text], at: Int, text: [u8]) -> Bool {
  0 < at < words.size and any left: Text {
    is_joined(words[..at], left) and text == left.bytes + spaced(words[at..])
  }
}

// The words, each with a space before it.
pub spec fn spaced(words: [Text]) -> [u8] { words.flat_map(word => " ".bytes + word.bytes) }

// Whether the text is the word with one hyphen on its end, as in "drifts-".
pub spec fn is_hung(word: [u8], text: [u8]) -> Bool {
  text.last() == some('-') and is_relinked(word, text[..text.size - 1])
}

// Whether the text keeps the word `at` by itself, and joins the words on each side of it. If it
// `hangs`, the first side ends in a hyphen, as in "drifts- og vedlikeholdsplan".
pub spec fn is_around(words: [Text], at: Int, text: [u8], hangs: Bool) -> Bool {
  0 < at < words.size - 1 and any left: Text {
    any right: Text {
      is_joined(words[..at], left)
        and is_joined(words[at + 1..], right)
        and if hangs {
          any linked: Text {
            is_relinked(left, linked) and text == "{linked}- {words[at]} {right}"
          }
        } else {
          text == "{left} {words[at]} {right}"
        }
    }
  }
}
