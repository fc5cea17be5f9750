// Shows that no respelling adds, drops or moves a digit or a mark.
part of spelling

proof fn case_keeps_signs(text: [u8], other: [u8]) {
  require lines_up(text, other)
  claim signs_in(other) == signs_in(text)
}

proof fn link_keeps_signs(word: [u8], text: [u8]) {
  require is_relinked(word, text)

  about is_relinked(word, text)
  claim signs_in(text) == signs_in(word)
}

pub proof fn joint_keeps_signs(left: [u8], right: Str, text: [u8]) {
  require is_joint(left, right, text)
  claim signs_in(text) == signs_in(left) + signs_in(right)

  case_keeps_signs(right, text[text.size - right.size..])
}

proof fn joining_keeps_signs(words: [Text], text: [u8]) {
  require is_joined(words, text)

  about is_joined(words, text)
  claim signs_in(text) == signs_of_all(words)

  if words.size > 1 {
    (rest, last) = (words[..words.size - 1], words[words.size - 1])
    prove every front: Text {
      if is_joined(rest, front) and is_joint(front, last, text) {
        signs_in(text) == signs_of_all(words)
      }
    } by {
      joining_keeps_signs(rest, front)
      joint_keeps_signs(front, last, text)
    }
  }
}

pub proof fn sharing_keeps_signs(words: [Text], at: Int, text: [u8], hangs: Bool) {
  require is_around(words, at, text, hangs)
  claim signs_in(text) == signs_of_all(words)

  prove words == words[..at] + [words[at]] + words[at + 1..]
}

proof fn spacing_keeps_signs(words: [Text]) {
  claim signs_in(spaced(words)) == signs_of_all(words)

  if words.size > 0 { spacing_keeps_signs(words[..words.size - 1]) }
}

pub proof fn parting_keeps_signs(words: [Text], at: Int, text: [u8]) {
  require is_apart_from(words, at, text)
  claim signs_in(text) == signs_of_all(words)

  spacing_keeps_signs(words[at..])
}
