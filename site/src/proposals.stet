// Works out what to offer for one phrase, which is a row of words with only gaps between them.
import ./certainty { may_close }
import ./compounds { explain }
import ./grammar { is_conjunction }
import ./joining { join_all }
import ./lexicon { Lexicon }
import ./offers { Choice, Offer }
import ./seams { Doubt, Seam }
import ./shared_endings
import ./words { Word }

// The words from `from` to `to`, both included.
pub data Run { from: Size, to: Size } where from <= to

fn Run.of(self, words: [Word]) -> [Word] { words[@from..@to + 1] }

pub data Proposal { run: Run, offer: Offer }

// Only a question or a shared ending may cover a space that the rule doesn't allow.
spec fn keeps_to_rule(lexicon: Lexicon, words: [Word], proposal: Proposal) -> Bool {
  run = proposal.run
  proposal.offer.apart is not none
    or proposal.offer.rules.first() is some(:shared_ending(_))
    or every at in run.from..run.to { may_close(lexicon, words, run.from, at) }
}

// The proposals are in order, and don't overlap. Once a question's words have been kept apart, the
// second of them is free to be in the next question.
pub fn propose(lexicon: Lexicon, words: [Word], is_kept: fn(Run) -> Bool) -> List<Proposal> {
  claim every j in 0..result.size {
    every i in 0..j { result[i].run.to < result[j].run.from }
  }

  claim every proposal in result { keeps_to_rule(lexicon, words, proposal) }

  judged = seams.judge_all(lexicon, words)
  runs = runs_of(judged)
  var proposals = List<Proposal>(), at = 0
  while at < runs.size {
    invariant every proposal in proposals {
      every i in at..runs.size { proposal.run.to < runs[i].from }
    }

    run = runs[at]
    if sharing(lexicon, words, runs[at..]) is some(proposal) {
      proposals.push(proposal)
      at += 3
    } else if judged[run.to] is :doubtful(doubt)
        and not is_kept(Run { from: run.from, to: runs[at + 1].to })
        and sharing(lexicon, words, runs[at + 1..]) is none {
      proposals.push(question(lexicon, words, run, runs[at + 1], doubt))
      at += 2
    } else {
      if run.from < run.to {
        proposals.push(Proposal { run, offer: offer_for(lexicon, words, run) })
      }

      at += 1
    }
  }

  proposals
}

// Looks for a shared ending in the first three runs.
fn sharing(lexicon: Lexicon, words: [Word], runs: [Run]) -> Proposal? {
  [front, middle, back, ..] = runs else return none
  if middle.from != middle.to or not is_conjunction(words[middle.from]) { return none }
  offer = try shared_endings.offer(lexicon, front.of(words), words[middle.from], back.of(words))
  Proposal { run: Run { from: front.from, to: back.to }, offer }
}

// Groups the words that certainly belong together. Any other word is a run by itself.
fn runs_of(judged: [Seam]) -> List<Run> {
  claim every j in 0..result.size {
    every i in 0..j { result[i].to < result[j].from }
  }

  var runs = List<Run>(), from = 0
  for at, seam in judged {
    if seam == :together { continue }
    runs.push(Run { from, to: at })
    from = at + 1
  }

  runs
}

fn offer_for(lexicon: Lexicon, words: [Word], run: Run) -> Offer {
  joined = join_all(lexicon, run.of(words))
  meaning = explain(lexicon, joined.text).meaning
  Offer { joined: Choice { text: joined.text, meaning }, rules: joined.rules }
}

// Asks whether two runs belong together. Each of them is joined in itself, whatever the answer.
fn question(lexicon: Lexicon, words: [Word], left: Run, right: Run, doubt: Doubt) -> Proposal {
  (front, back) = (offer_for(lexicon, words, left).joined, offer_for(lexicon, words, right).joined)
  apart = Choice {
    text: "{front.text} {back.text}",
    meaning: doubt.meaning(front.meaning, back.meaning, words[right.to].is_noun()),
  }

  run = Run { from: left.from, to: right.to }
  Proposal { run, offer: Offer { ..offer_for(lexicon, words, run), apart } }
}
