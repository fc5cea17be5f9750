// Cuts a phrase into runs, which are the words that may be joined without asking. Every offer is
// made of whole runs, so a space between two of them can only be closed by a question.
import ./certainty { cannot_stand_alone, may_close }
import ./lexicon { Lexicon }
import ./seams { Seam }
import ./words { Word }

// The words from `from` to `to`, both included.
pub data Run { from: Size, to: Size } where from <= to

pub fn Run.of(self, words: [Word]) -> [Word] { words[@from..@to + 1] }

// What the page makes of the space after each word, whether the writer has kept it, and whether
// it came after a question that has since been answered.
pub data Spaces { seams: [Seam], kept: [Bool], doubted: [Bool] }

// Whether the words on each side of the space may yet be joined.
pub fn Spaces.may_join(self, at: Int) -> Bool { @seams[at] != :apart and not @kept[at] }

// The same, if the list has no second meaning for them.
pub fn Spaces.seems_split(self, at: Int) -> Bool { @seams[at] == :together and not @kept[at] }

// Whether the space comes after an owner, which may be split.
pub fn Spaces.follows_owner(self, at: Int) -> Bool { @seams[at] == :doubtful(:owner) }

// Whether the run seems to have been split from the word before it, though that isn't certain.
pub fn Spaces.follows_doubt(self, run: Run) -> Bool { run.from > 0 and @seems_split(run.from - 1) }

// The run, with all the words that seem to have been split from it.
pub fn Spaces.widened(self, run: Run) -> Run {
  var from = run.from, to = run.to
  while from > 0 and @seems_split(from - 1) { from -= 1 }
  while @seems_split(to) { to += 1 }
  Run { from, to }
}

pub spec fn are_runs(lexicon: Lexicon, words: [Word], spaces: Spaces, runs: [Run]) -> Bool {
  (every i in 1..runs.size { runs[i - 1].to + 1 == runs[i].from }) and every run in runs {
    run.spares(spaces.kept)
      and is_allowed(lexicon, words, run)
      and (run.from == 0
        or spaces.seams.get(run.from - 1) == Seam.apart
        or is_allowed_anywhere(lexicon, words, run))
  }
}

pub spec fn is_allowed(lexicon: Lexicon, words: [Word], run: Run) -> Bool {
  every at in run.from..run.to { may_close(lexicon, words, run.from, at) }
}

// Whether the rule allows the run's spaces whatever comes before it.
pub spec fn is_allowed_anywhere(lexicon: Lexicon, words: [Word], run: Run) -> Bool {
  every at in run.from..run.to { at < words.size and cannot_stand_alone(lexicon, words[at]) }
}

// Whether it allows every space but the one before some word.
pub spec fn Run.has_one_doubt(self, lexicon: Lexicon, words: [Word]) -> Bool {
  any next in @from + 1..=@to {
    is_allowed(lexicon, words, Run { from: @from, to: next - 1 })
      and is_allowed_anywhere(lexicon, words, Run { from: next, to: @to })
  }
}

// Whether none of the run's spaces was kept.
pub spec fn Run.spares(self, kept: [Bool]) -> Bool {
  @to < kept.size and every at in @from..@to { not kept[at] }
}

// A word that's certain of neither neighbor is a run by itself.
pub fn runs_of(lexicon: Lexicon, words: [Word], spaces: Spaces) -> List<Run> {
  require spaces.kept.size == words.size
  claim are_runs(lexicon, words, spaces, result)
  claim every j in 0..result.size {
    every i in 0..j { result[i].to < result[j].from }
  }

  var runs = List<Run>(), from = 0
  for at in 0..words.size {
    // A word that seems to belong with these may be a noun, so it's no command to them: "Har pumpe
    // motor spenning?"
    is_first = from == 0 or spaces.seams[from - 1] == :apart
    is_certain = spaces.seems_split(at)
      and if is_first and not spaces.doubted[at] {
        may_close(lexicon, words, from, at)
      } else {
        cannot_stand_alone(lexicon, words[at])
      }

    if is_certain { continue }
    runs.push(Run { from, to: at })
    from = at + 1
  }

  runs
}
