// What the page can offer for some words.
import ./joining { Rule }
import ./spelling { is_apart_from, is_around, is_hung, is_in_two, is_joined, spaced }
import ./words { Word, texts_of }

// A way to write the words, and what they then mean.
pub data Choice { text: Text, meaning: Text }

// `head` is the piece that the hyphen stands for. A series' hyphen goes just before a comma.
pub type OfferKind =
  | one_word                   // sikkerhetsventil
  | shared_ending(head: Text)  // drifts- og vedlikeholdsplan
  | series_hyphen              // drifts-

// An offer that has a way to write the words `apart` is a question, which only the writer answers.
pub type Offer {
  pub readonly kind: OfferKind,
  pub readonly joined: Choice,
  pub readonly apart: Choice?,
  // What its card explains, in that order. Nothing is decided by them.
  pub readonly rules: List<Rule>,
  // The words that the apart answer settles, if it leaves the spaces after them to later questions.
  pub readonly settled_part: Text?,
}
  // A question's two answers never have the same meaning.
  claim if @apart is some(apart) { apart.meaning != @joined.meaning }

// Whether each answer is these words and no others, changed only as spelling.stet allows.
pub spec fn Offer.respells(self, words: [Text]) -> Bool {
  @joins(words)
    or any at in 1..words.size { @shares_ending(words, at) or @joins_to_share(words, at) }
}

pub spec fn Offer.joins(self, words: [Text]) -> Bool {
  (@kind == :one_word
      and @apart is none
      and @settled_part is none
      and is_joined(words, @joined.text))
    or any cut in 1..words.size { @asks_about_space(words, cut) }
}

// Whether its answers differ in just the space before the word `cut`, or the apart one also leaves
// all the spaces after that to later questions.
pub spec fn Offer.asks_about_space(self, words: [Text], cut: Int) -> Bool {
  @kind == :one_word
    and is_joined(words, @joined.text)
    and @apart is some(apart)
    and ((is_in_two(words, cut, apart.text) and @settled_part is none)
      or (is_apart_from(words, cut, apart.text) and @leaves_open(words[cut + 1..])))
}

// The word `at` is the "og" or "eller".
pub spec fn Offer.shares_ending(self, words: [Text], at: Int) -> Bool {
  @kind is :shared_ending(_)
    and is_around(words, at, @joined.text, true)
    and @settled_part is none
    and if @apart is some(apart) { is_around(words, at, apart.text, false) }
}

// The same, where only the joined answer makes a compound of the words after "og" or "eller".
pub spec fn Offer.joins_to_share(self, words: [Text], at: Int) -> Bool {
  @kind is :shared_ending(_)
    and is_around(words, at, @joined.text, true)
    and @apart is some(apart)
    and is_apart_from(words, at, apart.text)
    and at + 2 < words.size
    and @leaves_open(words[at + 2..])
}

// Whether the apart answer ends in these words, and settles just what comes before them.
spec fn Offer.leaves_open(self, rest: [Text]) -> Bool {
  @apart is some(apart)
    and @settled_part is some(settled)
    and apart.text.bytes == settled.bytes + spaced(rest)
}

// Whether it gives this word of a series its hyphen. The apart answer is the word as it is.
pub spec fn Offer.hangs(self, word: Text) -> Bool {
  @kind == :series_hyphen
    and is_hung(word, @joined.text)
    and @settled_part is none
    and if @apart is some(apart) { apart.text == word }
}

pub fn Offer.new(
  kind: OfferKind,
  joined: Choice,
  rules: List<Rule>,
  apart: Choice? = none,
) -> Offer {
  claim result.joined == joined and result.rules == rules and result.apart?.text == apart?.text
  claim apart?.meaning == joined.meaning or result.apart == apart
  claim result.kind == kind and result.settled_part is none

  // The list can give a compound any meaning, even the very words that the page has for it apart.
  if apart is some(same) and same.meaning == joined.meaning {
    labeled = Choice { ..same, meaning: "{same.meaning} (written apart)" }
    return Offer { kind, joined, apart: labeled, rules, settled_part: none }
  }

  Offer { kind, joined, apart, rules, settled_part: none }
}

// A question whose apart answer is `front`, and then the `unjoined` words as they're written. That
// settles the space before the first of them, and the others get questions of their own.
pub fn Offer.settling_part(
  kind: OfferKind,
  joined: Choice,
  rules: List<Rule>,
  front: Choice,
  unjoined: [Word],
) -> Offer {
  require not unjoined.is_empty()
  claim result.kind == kind
    and result.joined == joined
    and result.leaves_open(texts_of(unjoined)[1..])
  claim result.apart is some(apart)
    and apart.text.bytes == front.text.bytes + spaced(texts_of(unjoined))

  settled = "{front.text} {unjoined[0].text}"
  apart = Choice { ..front, text: settled + with_spaces(unjoined[1..]) }
  prove texts_of(unjoined) == [unjoined[0].text] + texts_of(unjoined[1..])
  Offer { ..Offer(kind, joined, rules, apart: apart), settled_part: settled }
}

fn with_spaces(words: [Word]) -> Text {
  claim result.bytes == spaced(texts_of(words))

  var text = ""
  for word in words { text.add(" {word.text}") }

  text
}
