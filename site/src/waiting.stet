// All the reasons why an offer in a phrase waits until another card has been answered.
part of proposals

// Which of the offers that may begin with a run have to wait. Each case takes in the one before.
type Waiting =
  | nothing
  | asking   // The question about the space after it waits.
  | joining  // So does joining its own words, but it may still begin a shared ending.
  | every_offer

// `earlier` is the last offer that has been made before the run `at`.
fn what_waits(
  lexicon: Lexicon,
  words: [Word],
  spaces: Spaces,
  runs: [Run],
  at: Int,
  earlier: read Proposal?,
) -> Waiting {
  proved require 0 <= at < runs.size and are_runs(lexicon, words, spaces, runs)
  claim if earlier is some(last) and result != :every_offer { last.run.to < runs[at].from }

  run = runs[at]

  // Offers that would share a word come one at a time.
  if earlier is some(last) and run.from <= last.run.to { return :every_offer }
  if waits_for_hyphen(lexicon, words, spaces, runs[..at + 1]) { return :every_offer }
  if waits_for_link(lexicon, words, spaces, run.from) { return :joining }

  // "vanns" is an owner in "vanns pumpe", until "sjø" has been joined to it.
  if spaces.follows_doubt(run) and has_owner(lexicon, run.of(words)) { return :joining }
  if not spaces.may_join(run.to) { return :nothing }

  // A question about the space before the run is on its way, and will take the run in.
  if earlier is some(last) and last.run.to + 1 == run.from and puts_off_question(spaces, last) {
    return :asking
  }

  // A split owner is joined first, and is asked about once it's whole.
  if run.from < run.to and spaces.follows_owner(run.to) { return :asking }

  // The next run begins a shared ending, which comes first.
  if sharing(lexicon, words, spaces, runs[at + 1..]) is not none { :asking } else { :nothing }
}

// Whether it's a split owner or a certain shared ending with an open space after it. That space is
// only asked about once the offer has been joined or left.
fn puts_off_question(spaces: Spaces, proposal: Proposal) -> Bool {
  (offer, end) = (proposal.offer, proposal.run.to)
  offer.apart is none
    and spaces.may_join(end)
    and (spaces.follows_owner(end) or offer.kind is :shared_ending(_))
}

// Whether the last run begins the second half of a shared ending whose first half isn't settled. If
// it were joined now, nothing would be left to suggest the hyphen in "sjø vann og olje pumpe".
fn waits_for_hyphen(lexicon: Lexicon, words: [Word], spaces: Spaces, runs: [Run]) -> Bool {
  [.., front, middle, back] = runs else return false
  if not may_share(words, spaces, front, middle) or not spaces.follows_doubt(front) { return false }

  (first, second) = (spaces.widened(front), spaces.widened(back))
  written: Back = if second.from == second.to { :whole } else { :split }
  shared_endings.offer(lexicon, first.of(words), words[middle.from], second.of(words), written)
    is not none
}

// Whether the word's link with the next depends on a space before it that isn't settled. "vann"
// takes an s only once "sjø vann" has become "sjøvann". A series has no next word to try, so
// `may_end_listed` makes a wider test there.
fn waits_for_link(lexicon: Lexicon, words: [Word], spaces: Spaces, at: Int) -> Bool {
  if at == 0 or not spaces.may_join(at - 1) or not spaces.may_join(at) { return false }
  (pair, longer) = (join_all(lexicon, words[at..at + 2]), join_all(lexicon, words[at - 1..at + 2]))
  not fold(longer.text).ends_with(fold(pair.text))
}
