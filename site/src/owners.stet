// An s on the end of a word may link it to the next, or may be a possessive. There are three terms
// for it, and each is narrower than the one before.
//
// - A stray s is one that the word's last stem doesn't take as its link. "livs" has one and
//   "drifts" doesn't. That depends on the word alone, and `Word.has_stray_s` tells.
// - An owner is a word with a stray s that makes no listed compound with the next. "livs" is one in
//   "livs fare", but not in "livs båt". The space after an owner is always a question.
// - An unexpected s is an owner's, where the stem has no link at all. `join` keeps it, and the card
//   says so: "livsfare". Where the stem links with e, it gets that instead: "vernebriller".
import ./joining { join, join_all }
import ./lexicon { Lexicon }
import ./words { Word }

pub fn is_owner(lexicon: Lexicon, word: Word, next: Word) -> Bool {
  word.has_stray_s() and not join(lexicon, word, next).is_listed
}

// The positions of the owners, if these words are joined from the left up to each. Only the whole
// of a split word tells whether its s is a link. It's one in "sjø vanns pumpe", since sjøvann takes
// it, but not in "vanns pumpe" or in "arbeids givers vurdering".
pub fn owners_in(lexicon: Lexicon, words: [Word]) -> List<Int> {
  // The pieces of the word so far. They're only joined where there's an s to judge.
  var owners = List<Int>(), pieces = List<Word>()
  for at in 0..words.size - 1 {
    pieces.push(words[at])
    if not words[at].folded.ends_with("s") { continue }
    if pieces.size > 1 {
      pieces = [Word.joined(lexicon, join_all(lexicon, pieces).text, words[at])]
    }

    if is_owner(lexicon, pieces[0], words[at + 1]) {
      owners.push(at)
      pieces.clear()
    }
  }

  owners
}

// Whether joining these words would close the space after an owner.
pub fn has_owner(lexicon: Lexicon, words: [Word]) -> Bool {
  not owners_in(lexicon, words).is_empty()
}
