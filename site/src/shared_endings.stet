// Two compounds with the same last piece can share it, as in "drifts- og vedlikeholdsplan". The
// hyphen stands for the piece that's left out.
import ./compounds { explain }
import ./entries { fold }
import ./joining { Rule, join, join_all, linked }
import ./lexicon { Lexicon }
import ./offers { Choice, Offer }
import ./spelling { is_around }
import ./words { Word, texts_of }

// A shared ending is only made without asking if what comes before "og" or "eller" is unfinished.
pub spec fn is_sure_to_share(lexicon: Lexicon, words: [Word], shared: Offer) -> Bool {
  any at in 1..words.size {
    words[at].folded is "og" | "eller"
      and is_unfinished(lexicon, words[..at])
      and shared.shares_ending(texts_of(words), at)
  }
}

// Whether the words, once they're joined, make only the front of a compound, as "brann vanns" does.
// One that ends in e may be a word that the list doesn't have, like the verb "kjøle".
spec fn is_unfinished(lexicon: Lexicon, words: [Word]) -> Bool {
  if words.is_empty() { return false }
  word = Word(lexicon, join_all(lexicon, words).text)
  word.readings.as_word is none
    and word.readings.as_front is not none
    and not word.folded.ends_with("e")
}

// `front` and `back` are the words on each side of "og" or "eller" that belong together.
pub fn offer(lexicon: Lexicon, front: [Word], conjunction: Word, back: [Word]) -> Offer? {
  claim if result is some(shared) {
    shared.shares_ending(texts_of(front) + [conjunction.text] + texts_of(back), front.size)
  }

  claim if result is some(shared) and shared.apart is none { is_unfinished(lexicon, front) }

  (first, second) = (join_all(lexicon, front), join_all(lexicon, back))
  (lone, compound) = (Word(lexicon, first.text), Word(lexicon, second.text))
  if not lone.is_front() or not compound.is_noun() { return none }
  head = try shared_head(lexicon, compound.text)
  full = join(lexicon, lone, Word(lexicon, head))

  // "drifts" can't stand alone, but "olje" can. That's only worth a question if the writer is seen
  // to split compounds, or if the compound that it would start is a listed one.
  is_front_only =
    lone.is_bound() and not lone.has_stray_s() and lexicon.find(lone.text, :command) is none
  if not is_front_only and (lone.stem_count() > 1 or (back.size == 1 and not full.is_listed)) {
    return none
  }

  // "reserve" is listed only as a front piece, but it's also a noun, and "kjøle" is a verb.
  is_certain = is_front_only and not lone.folded.ends_with("e")
  hanging = linked(lone, (try lone.front_stem()).link)
  rest = "{conjunction.text} {second.text}"
  and_or = if conjunction.folded == "og" { "and" } else { "or" }
  rest_meaning = "{and_or} {explain(lexicon, second.text).meaning}"
  apart = Choice {
    text: "{lone.text} {rest}",
    meaning: "{meaning_alone(lexicon, lone)}, {rest_meaning}",
  }

  joined = Choice {
    text: "{hanging.text}- {rest}",
    meaning: "{explain(lexicon, full.text).meaning} {rest_meaning}",
  }

  rules = [Rule.shared_ending(fold(head))] + first.rules + hanging.rules + second.rules
  Offer(joined, rules, apart: if is_certain { none } else { apart })
}

// A compound's last stem, with its ending. A simple word has nothing to share.
fn shared_head(lexicon: Lexicon, word: Str) -> Text? {
  compound = explain(lexicon, word)
  if compound.stem_count() < 2 { return none }
  start = try compound.parts.find_last_where(part => part.role is :stem(_))
  compound.parts[start..].map(part => part.text).join("")
}

fn meaning_alone(lexicon: Lexicon, word: Word) -> Text { explain(lexicon, word.text).meaning }
