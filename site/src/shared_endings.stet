// Two compounds with the same last piece can share it, as in "drifts- og vedlikeholdsplan". The
// hyphen stands for the piece that's left out.
import ./compounds { explain }
import ./english
import ./entries { fold }
import ./hanging {
  hang, head_to_suggest, is_front_only, is_sure_to_hang, is_unfinished_word, meaning_alone,
}
import ./joining { Rule, join_all }
import ./lexicon { Lexicon }
import ./offers { Choice, Offer, OfferKind }
import ./seams { Side, reading_apart }
import ./spelling { spaced }
import ./words { Occurrence, Word, texts_of }

// A shared ending is only made without asking if what comes before "og" or "eller" is unfinished.
pub spec fn is_sure_to_share(lexicon: Lexicon, words: [Word], shared: Offer) -> Bool {
  any at in 1..words.size {
    words[at].folded is "og" | "eller"
      and is_unfinished(lexicon, words[..at])
      and shared.shares_ending(texts_of(words), at)
  }
}

// Whether the words, once they're joined, make only the front of a compound, as "brann vanns" does.
// One that ends in e may be a word that the list doesn't have, like the verb "kjøle".
spec fn is_unfinished(lexicon: Lexicon, words: [Word]) -> Bool {
  last = words.last() else return false
  joined = Occurrence { text: join_all(lexicon, words).text, setting: last.setting }
  is_unfinished_word(Word(lexicon, joined))
}

// How the compound after "og" or "eller" is written: as one word, or split. It's in doubt if it
// takes a doubtful space to make a compound at all.
pub type Back = whole | split | in_doubt

// `front` and `back` are the words on each side of "og" or "eller" that the joined answer joins.
pub fn offer(
  lexicon: Lexicon,
  front: [Word],
  conjunction: Word,
  back: [Word],
  written: Back,
) -> Offer? {
  require written != :in_doubt or back.size > 1
  claim if result is some(shared) {
    texts = texts_of(front) + [conjunction.text] + texts_of(back)
    if written == :in_doubt {
      shared.joins_to_share(texts, front.size)
    } else {
      shared.shares_ending(texts, front.size)
    }
  }

  claim if result is some(shared) and shared.apart is none { is_unfinished(lexicon, front) }

  (first, second) = (join_all(lexicon, front), join_all(lexicon, back))
  lone = Word.joined(lexicon, first.text, front[front.size - 1])
  if not lone.is_front() { return none }
  head = try head_to_suggest(lexicon, second.text)
  hanging = try hang(lexicon, lone, head)

  // "drifts" can't stand alone, but "olje" can. That's only worth a question if the writer is seen
  // to split compounds, or if the compound that it would start is a listed one.
  if not is_front_only(lexicon, lone)
      and (lone.stem_count() > 1 or (written == :whole and not hanging.full.is_listed)) {
    return none
  }

  kind = OfferKind.shared_ending(fold(head))
  rules = [Rule.shared_ending(fold(head))] + first.rules + hanging.rules + second.rules
  and_or = if conjunction.folded == "og" { "and" } else { "or" }
  back_meaning = explain(lexicon, second.text).meaning
  joined = Choice {
    text: "{hanging.text} {conjunction.text} {second.text}",
    meaning: "{hanging.meaning(lexicon)} {and_or} {back_meaning}",
  }

  lone_meaning = "{meaning_alone(lexicon, lone)}, {and_or}"
  if written == :in_doubt {
    // Saying no to the hyphen leaves the words after it to a question of their own.
    apart = Choice {
      text: "{lone.text} {conjunction.text}",
      meaning: "{lone_meaning} {meaning_apart(lexicon, back)}",
    }

    spec all = texts_of(front) + [conjunction.text] + texts_of(back)
    prove all[..front.size] == texts_of(front) and all[front.size + 2..] == texts_of(back)[1..]
    prove all[front.size..] == [conjunction.text] + texts_of(back)
    prove apart.text.bytes + spaced(texts_of(back)) == lone.text.bytes + spaced(all[front.size..])
    return Offer.settling_part(kind, joined, rules, apart, back)
  }

  apart = Choice {
    text: "{lone.text} {conjunction.text} {second.text}",
    meaning: "{lone_meaning} {back_meaning}",
  }

  Offer(kind, joined, rules, apart: if is_sure_to_hang(lexicon, lone) { none } else { apart })
}

pub fn has_ending_to_share(lexicon: Lexicon, words: [Word]) -> Bool {
  head_to_suggest(lexicon, join_all(lexicon, words).text) is not none
}

fn meaning_apart(lexicon: Lexicon, words: [Word]) -> Text {
  meanings = words.map(word => meaning_alone(lexicon, word))
  [first, second] = meanings else return english.separate(meanings)
  (left, right) =
    (Side { words: words[..1], meaning: first }, Side { words: words[1..], meaning: second })
  reading_apart(lexicon, left.words, right.words).meaning(lexicon, left, right)
}
