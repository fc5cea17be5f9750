// Works out what to offer for one phrase, which is a row of words with only gaps between them.
import ./compounds { explain }
import ./joining { Rule, join_all }
import ./lexicon { Lexicon }
import ./seams { Seam }
import ./words { Word }

// A way to write some words, and what they then mean.
pub data Choice { text: Text, meaning: Text }

pub data Offer { joined: Choice, rules: List<Rule> }

// The words from `from` to `to`, both included.
pub data Run { from: Size, to: Size } where from <= to

pub data Proposal { run: Run, offer: Offer }

// The proposals are in order, and don't overlap.
pub fn propose(lexicon: Lexicon, words: [Word]) -> List<Proposal> {
  runs = runs_of(seams.judge_all(words)).filter(run => run.from < run.to)
  runs.map(run => Proposal { run, offer: offer_for(lexicon, words, run) })
}

// Groups the words that certainly belong together. Any other word is a run by itself.
fn runs_of(judged: [Seam]) -> List<Run> {
  var runs = List<Run>(), from = 0
  for at, seam in judged {
    if seam == :together { continue }
    runs.push(Run { from, to: at })
    from = at + 1
  }

  runs
}

fn offer_for(lexicon: Lexicon, words: [Word], run: Run) -> Offer {
  joined = join_all(lexicon, words[run.from..run.to + 1])
  meaning = explain(lexicon, joined.text).meaning
  Offer { joined: Choice { text: joined.text, meaning }, rules: joined.rules }
}
