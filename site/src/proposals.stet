// Works out what to offer for one phrase, which is a row of words with only gaps between them.
import ./certainty { cannot_stand_alone, may_close }
import ./compounds { explain }
import ./english
import ./grammar { is_conjunction }
import ./joining { join_all }
import ./lexicon { Lexicon }
import ./offers { Choice, Offer }
import ./seams { Doubt, Seam }
import ./shared_endings { is_sure_to_share }
import ./spelling { is_joined }
import ./words { Word, texts_of }

// The words from `from` to `to`, both included.
pub data Run { from: Size, to: Size } where from <= to

fn Run.of(self, words: [Word]) -> [Word] { words[@from..@to + 1] }

// Whether each run begins with the word after the one before it, so that no word is skipped.
spec fn are_side_by_side(runs: [Run]) -> Bool {
  every i in 1..runs.size { runs[i - 1].to + 1 == runs[i].from }
}

pub data Proposal { run: Run, offer: Offer }

pub spec fn Proposal.respells(self, words: [Word]) -> Bool {
  @run.to < words.size and @offer.respells(texts_of(words)[@run.from..@run.to + 1])
}

// Only a question or a shared ending may cover a space that the rule doesn't allow.
pub spec fn Proposal.keeps_to_rule(self, lexicon: Lexicon, words: [Word]) -> Bool {
  @offer.apart is not none
    or is_allowed(lexicon, words, @run)
    or (@run.to < words.size and is_sure_to_share(lexicon, words[@run.from..@run.to + 1], @offer))
}

pub spec fn is_allowed(lexicon: Lexicon, words: [Word], run: Run) -> Bool {
  every at in run.from..run.to { may_close(lexicon, words, run.from, at) }
}

// Whether none of the run's spaces was kept.
pub spec fn Run.spares(self, kept: [Bool]) -> Bool {
  @to < kept.size and every at in @from..@to { not kept[at] }
}

// The proposals are in order, and don't overlap. `kept` says of each word whether the writer has
// kept the space after it. The words on each side of such a space are free to be in other offers.
pub fn propose(lexicon: Lexicon, words: [Word], kept: [Bool]) -> List<Proposal> {
  require kept.size == words.size
  claim every j in 0..result.size {
    every i in 0..j { result[i].run.to < result[j].run.from }
  }

  claim every proposal in result { proposal.respells(words) }
  claim every proposal in result { proposal.keeps_to_rule(lexicon, words) }
  claim every proposal in result { proposal.run.spares(kept) }

  judged = seams.judge_all(lexicon, words)
  runs = runs_of(judged, kept)
  var proposals = List<Proposal>(), at = 0
  while at < runs.size {
    invariant every proposal in proposals {
      every i in at..runs.size { proposal.run.to < runs[i].from }
    }

    run = runs[at]
    if sharing(lexicon, words, runs[at..], kept) is some(proposal) {
      proposals.push(proposal)
      at += 3
    } else if judged[run.to] is :doubtful(doubt)
        and not kept[run.to]
        and sharing(lexicon, words, runs[at + 1..], kept) is none {
      proposals.push(question(lexicon, words, run, runs[at + 1], doubt))
      at += 2
    } else {
      is_cut_off = run.from > 0 and judged[run.from - 1] == :together
      proposals.append(propose_within(lexicon, words, run, is_cut_off))
      at += 1
    }
  }

  proposals
}

// Offers a run whole if the rule allows all its spaces, and asks about each one that it doesn't.
// It's cut off if the word before it seems to belong with it too, but was kept apart.
fn propose_within(lexicon: Lexicon, words: [Word], whole: Run, is_cut_off: Bool) -> List<Proposal> {
  claim every j in 0..result.size {
    every i in 0..j { result[i].run.to < result[j].run.from }
  }

  claim every proposal in result {
    whole.from <= proposal.run.from and proposal.run.to <= whole.to
  }

  claim every proposal in result { proposal.respells(words) }
  claim every proposal in result { proposal.keeps_to_rule(lexicon, words) }

  runs = certain_runs(lexicon, words, whole, is_cut_off)
  var proposals = List<Proposal>(), at = 0
  while at < runs.size {
    invariant every proposal in proposals {
      every i in at..runs.size { proposal.run.to < runs[i].from }
    }

    run = runs[at]
    if runs.get(at + 1) is some(next) {
      doubt = seams.reading_apart(lexicon, run.of(words), next.of(words))
      proposals.push(question(lexicon, words, run, next, doubt))
      at += 2
    } else {
      if run.from < run.to {
        proposals.push(Proposal { run, offer: offer_for(lexicon, words, run) })
      }

      at += 1
    }
  }

  proposals
}

// Cuts a run at each space that has to be asked about.
fn certain_runs(lexicon: Lexicon, words: [Word], whole: Run, is_cut_off: Bool) -> List<Run> {
  claim are_side_by_side(result)
  claim every j in 0..result.size {
    every i in 0..j { result[i].to < result[j].from }
  }

  claim every run in result { whole.from <= run.from and run.to <= whole.to }
  claim every run in result { is_allowed(lexicon, words, run) }

  var runs = List<Run>(), from = whole.from
  for at in whole.from..whole.to {
    // A word inside the run may be a noun, so it's no command: "Har pumpe motor spenning?"
    is_certain = if from == whole.from and not is_cut_off {
      may_close(lexicon, words, from, at)
    } else {
      cannot_stand_alone(lexicon, words[at])
    }

    if is_certain { continue }
    runs.push(Run { from, to: at })
    from = at + 1
  }

  runs.push(Run { from, to: whole.to })
  runs
}

// Looks for a shared ending in the first three runs.
fn sharing(lexicon: Lexicon, words: [Word], runs: [Run], kept: [Bool]) -> Proposal? {
  proved require are_side_by_side(runs) and every run in runs { run.spares(kept) }
  claim if result is some(proposal) {
    runs.size >= 3
      and proposal.run == Run { from: runs[0].from, to: runs[2].to }
      and proposal.respells(words)
      and proposal.keeps_to_rule(lexicon, words)
      and proposal.run.spares(kept)
  }

  [front, middle, back, ..] = runs else return none
  if middle.from != middle.to or not is_conjunction(words[middle.from]) { return none }
  if kept[front.to] or kept[middle.to] { return none }
  offer = try shared_endings.offer(lexicon, front.of(words), words[middle.from], back.of(words))
  prove texts_of(words)[front.from..back.to + 1]
    == texts_of(front.of(words)) + [words[middle.from].text] + texts_of(back.of(words))
  Proposal { run: Run { from: front.from, to: back.to }, offer }
}

// Groups the words that seem to belong together, up to any space that was kept. Any other word is a
// run by itself.
fn runs_of(judged: [Seam], kept: [Bool]) -> List<Run> {
  require kept.size == judged.size
  claim are_side_by_side(result) and every run in result { run.spares(kept) }
  claim every j in 0..result.size {
    every i in 0..j { result[i].to < result[j].from }
  }

  var runs = List<Run>(), from = 0
  for at, seam in judged {
    if seam == :together and not kept[at] { continue }
    runs.push(Run { from, to: at })
    from = at + 1
  }

  runs
}

fn offer_for(lexicon: Lexicon, words: [Word], run: Run) -> Offer {
  claim run.to < words.size and result.apart is none
  claim is_joined(texts_of(words)[run.from..run.to + 1], result.joined.text)

  joined = join_all(lexicon, run.of(words))
  meaning = explain(lexicon, joined.text).meaning
  Offer(Choice { text: joined.text, meaning }, joined.rules)
}

// Asks whether two runs belong together. Each of them is joined in itself, whatever the answer.
fn question(lexicon: Lexicon, words: [Word], left: Run, right: Run, doubt: Doubt) -> Proposal {
  proved require left.to + 1 == right.from
  claim result.run.from == left.from and result.run.to == right.to
  claim result.offer.apart is not none and result.respells(words)

  (front, back) = (offer_for(lexicon, words, left).joined, offer_for(lexicon, words, right).joined)
  run = Run { from: left.from, to: right.to }
  offer = offer_for(lexicon, words, run)

  // A reading that comes out the same as the joined word's would leave nothing to choose by.
  meaning = doubt.meaning(front.meaning, back.meaning, words[right.to].is_noun())
  apart = Choice {
    text: "{front.text} {back.text}",
    meaning: if meaning == offer.joined.meaning {
      english.separate(front.meaning, back.meaning)
    } else {
      meaning
    },
  }

  Proposal { run, offer: Offer(offer.joined, offer.rules, apart: apart) }
}
