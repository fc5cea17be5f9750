// Decides whether two neighboring words belong together.
import ./words { Word }

pub type Seam = apart | together

// Gives the seam after each word of a phrase, so the last is always `apart`.
pub fn judge_all(words: [Word]) -> List<Seam> {
  var seams = List.filled(words.size, Seam.apart)

  // This goes backward, since an unfinished word only joins its left neighbor if it's finished by
  // its right one, as in "nød avstengnings ventil".
  for at in reverse 1..words.size {
    seams[at - 1] = judge(words, at - 1, goes_on: seams[at] == :together)
  }

  seams
}

fn judge(words: [Word], at: Int, goes_on: Bool = false) -> Seam {
  (left, right) = (words[at], words[at + 1])
  if left.front_stem() is none or right.starts_with_abbreviation() { return :apart }
  if fits(left, right, goes_on) { :together } else { :apart }
}

// Whether the two are the kinds of word that make a compound.
fn fits(left: Word, right: Word, goes_on: Bool) -> Bool {
  if not left.is_front() { return false }
  right.is_noun() or (right.is_front() and goes_on) or (right.is_adjective() and left.is_bound())
}
