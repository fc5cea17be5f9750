// Works out what to offer for one phrase, which is a row of words with only gaps between them.
import ./compounds { explain }
import ./english
import ./entries { fold }
import ./grammar { is_conjunction }
import ./joining { join_all }
import ./lexicon { Lexicon }
import ./offers { Choice, Offer }
import ./owners { has_owner }
import ./runs { Run, Spaces, are_runs, is_allowed, is_allowed_anywhere, runs_of }
import ./seams { Seam, Side }
import ./shared_endings { Back, has_ending_to_share, is_sure_to_share }
import ./spelling { is_joined }
import ./words { Word, texts_of }

part waiting

pub data Proposal { run: Run, offer: Offer }

pub spec fn Proposal.respells(self, words: [Word]) -> Bool {
  @run.to < words.size and @offer.respells(texts_of(words)[@run.from..@run.to + 1])
}

pub spec fn Proposal.keeps_to_rule(self, lexicon: Lexicon, words: [Word]) -> Bool {
  @asks_before_closing(lexicon, words) and @asks_before_hanging(lexicon, words)
}

// Whether the rule allows each space that an answer closes, apart from one that's asked about.
pub spec fn Proposal.asks_before_closing(self, lexicon: Lexicon, words: [Word]) -> Bool {
  (@offer.apart is none and is_allowed(lexicon, words, @run))
    or any middle in @run.from + 1..=@run.to { @parts_at(lexicon, words, middle) }
}

// The word `middle` comes after the space that's asked about, or is the "og" or "eller".
pub spec fn Proposal.parts_at(self, lexicon: Lexicon, words: [Word], middle: Int) -> Bool {
  if not @run.from < middle <= @run.to < words.size { return false }
  (texts, at, to) = (texts_of(words)[@run.from..@run.to + 1], middle - @run.from, @run.to)
  is_allowed(lexicon, words, Run { from: @run.from, to: middle - 1 })
    and ((@offer.asks_about_space(texts, at)
        and is_allowed_anywhere(lexicon, words, Run { from: middle, to }))
      or (middle < to
        and @offer.shares_ending(texts, at)
        and is_allowed(lexicon, words, Run { from: middle + 1, to }))
      or (middle < to
        and @offer.joins_to_share(texts, at)
        and Run { from: middle + 1, to }.has_one_doubt(lexicon, words)))
}

// Whether a shared ending is either a question or beyond doubt.
pub spec fn Proposal.asks_before_hanging(self, lexicon: Lexicon, words: [Word]) -> Bool {
  @run.to < words.size
    and (@offer.apart is not none
      or @offer.joins(texts_of(words)[@run.from..@run.to + 1])
      or is_sure_to_share(lexicon, words[@run.from..@run.to + 1], @offer))
}

// The proposals are in order, and don't overlap. `kept` says of each word whether the writer has
// kept the space after it. The words on each side of such a space are free to be in other offers.
pub fn propose(lexicon: Lexicon, words: [Word], kept: [Bool], doubted: [Bool]) -> List<Proposal> {
  require kept.size == words.size
  claim every j in 0..result.size {
    every i in 0..j { result[i].run.to < result[j].run.from }
  }

  claim every proposal in result { proposal.respells(words) }
  claim every proposal in result { proposal.keeps_to_rule(lexicon, words) }
  claim every proposal in result { proposal.run.spares(kept) }

  judged = seams.judge_all(lexicon, words, kept)
  spaces = Spaces { seams: judged, kept, doubted }
  runs = runs_of(lexicon, words, spaces)
  var proposals = List<Proposal>()
  for at in 0..runs.size {
    waiting = what_waits(lexicon, words, spaces, runs, at, proposals.last())
    if proposal_from(lexicon, words, spaces, runs[at..], waiting) is some(next) {
      proposals.push(next)
    }
  }

  proposals
}

// The offer that begins with the first of these runs.
fn proposal_from(
  lexicon: Lexicon,
  words: [Word],
  spaces: Spaces,
  runs: [Run],
  waiting: Waiting,
) -> Proposal? {
  proved require runs.size > 0 and are_runs(lexicon, words, spaces, runs)
  claim if result is some(proposal) {
    waiting != :every_offer
      and proposal.run.from == runs[0].from
      and proposal.respells(words)
      and proposal.keeps_to_rule(lexicon, words)
      and proposal.run.spares(spaces.kept)
  }

  if waiting == :every_offer { return none }
  if sharing(lexicon, words, spaces, runs) is some(proposal) { return proposal }
  if waiting == :joining { return none }
  run = runs[0]
  if waiting != :asking and spaces.may_join(run.to) {
    return question(lexicon, words, run, runs[1], spaces.seams[run.to])
  }

  if run.from == run.to { return none }
  Proposal { run, offer: offer_for(lexicon, words, run) }
}

// Whether the middle run is an "og" or "eller" that the writer hasn't answered for.
fn may_share(words: [Word], spaces: Spaces, front: Run, middle: Run) -> Bool {
  middle.from == middle.to
    and is_conjunction(words[middle.from])
    and not spaces.kept[front.to]
    and not spaces.kept[middle.to]
}

// Looks for a shared ending whose first half is the first run.
fn sharing(lexicon: Lexicon, words: [Word], spaces: Spaces, runs: [Run]) -> Proposal? {
  proved require are_runs(lexicon, words, spaces, runs)
  claim if result is some(proposal) {
    runs.size > 0
      and proposal.run.from == runs[0].from
      and proposal.respells(words)
      and proposal.keeps_to_rule(lexicon, words)
      and proposal.run.spares(spaces.kept)
  }

  [front, middle, next, ..] = runs else return none
  if not may_share(words, spaces, front, middle) { return none }

  // Until a doubtful space in the first half is settled, there's no telling what the hyphen is for.
  if spaces.follows_doubt(front) { return none }

  // The second half reaches over a doubtful space only if it would otherwise be no compound.
  (back, written) = if not spaces.seems_split(next.to) {
    (next, if next.from == next.to { Back.whole } else { :split })
  } else if has_ending_to_share(lexicon, next.of(words)) {
    (next, Back.split)
  } else {
    (Run { from: next.from, to: runs[3].to }, Back.in_doubt)
  }

  offer =
    try shared_endings.offer(lexicon, front.of(words), words[middle.from], back.of(words), written)
  prove texts_of(words)[front.from..back.to + 1]
    == texts_of(front.of(words)) + [words[middle.from].text] + texts_of(back.of(words))
  Proposal { run: Run { from: front.from, to: back.to }, offer }
}

fn offer_for(lexicon: Lexicon, words: [Word], run: Run) -> Offer {
  claim run.to < words.size and result.apart is none and result.kind == :one_word
  claim is_joined(texts_of(words)[run.from..run.to + 1], result.joined.text)

  joined = join_all(lexicon, run.of(words))
  meaning = explain(lexicon, joined.text, setting: words[run.to].setting).meaning
  Offer(:one_word, Choice { text: joined.text, meaning }, joined.rules)
}

// Asks whether two runs belong together. Each of them is joined in itself whatever the answer,
// unless that would close the space after an owner.
fn question(lexicon: Lexicon, words: [Word], left: Run, right: Run, seam: Seam) -> Proposal {
  proved require left.to + 1 == right.from
  claim result.run.from == left.from and result.run.to == right.to
  claim right.to < words.size
  claim result.offer.asks_about_space(
    texts_of(words)[left.from..right.to + 1],
    right.from - left.from,
  )

  (front, back) = (offer_for(lexicon, words, left).joined, offer_for(lexicon, words, right).joined)
  run = Run { from: left.from, to: right.to }
  offer = offer_for(lexicon, words, run)
  doubt = seam.reading_between(lexicon, left.of(words), right.of(words))

  // A reading that comes out the same as the joined word's would leave nothing to choose by.
  reading = doubt.meaning(
    lexicon,
    Side { words: left.of(words), meaning: front.meaning },
    Side { words: right.of(words), meaning: back.meaning },
  )
  meaning = if reading == offer.joined.meaning {
    english.separate([front.meaning, back.meaning])
  } else {
    reading
  }

  // Apart from "sjø", "vanns" is an owner in "vanns pumpe", so Apart can't join those two.
  if has_owner(lexicon, right.of(words)) {
    apart = Choice { text: front.text, meaning }
    return Proposal {
      run,
      offer: Offer.settling_part(:one_word, offer.joined, offer.rules, apart, right.of(words)),
    }
  }

  apart = Choice { text: "{front.text} {back.text}", meaning }
  Proposal { run, offer: Offer(:one_word, offer.joined, offer.rules, apart: apart) }
}
