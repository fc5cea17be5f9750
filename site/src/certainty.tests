import ./entries { Kind, starter }
import ./helpers { mended, starter_lexicon }
import ./review { Review }

fn listed(kind: Kind, pick: u16) -> Text {
  spellings = starter.filter(entry => entry.kind == kind).map(entry => entry.spelling)
  spellings[pick % spellings.size]
}

// Any noun stands in for a verb here, since the list can't tell which of them also make one.
test "Mend all never takes a sentence's verb or its object" (first: u16, second: u16, third: u16) {
  (subject, object) = (listed(:noun, first), listed(:noun, second))
  verb = listed(:noun, third).trim_suffix("e") + "er"
  infinitive = ["kjøle", "hjelpe", "låse", "bremse", "verne", "stige"][third % 6]
  for sentence in [
    "{subject} {verb} ikke.",
    "{listed(:abbreviation, first)} {verb} ved test.",
    "Nivået i {subject} {verb}.",
    "Har {subject} {object}?",
    "Lag {object} etter jobben.",
    "Den brukes for å {infinitive} {object}.",
    "Vi må {infinitive} eller hoved{object} svikter.",
  ] {
    expect mended(sentence) == sentence
  }
}

// What the rule makes of some words, marked by hand so that this shares nothing with the code.
table Sample  | text: Str    | is_unfinished: Bool | is_command: Bool | has_er: Bool {
  olje        | "olje"       | false               | false            | false
  tank        | "Tank"       | false               | false            | false
  filter      | "filter"     | false               | false            | false
  gass        | "gass"       | false               | false            | false
  motoren     | "motoren"    | false               | false            | false
  sikkerhets  | "sikkerhets" | true                | false            | false
  hoved       | "HOVED"      | true                | false            | false
  cooling     | "kjøle"      | false               | false            | false
  verne       | "verne"      | false               | false            | false
  faller      | "faller"     | false               | false            | true
  samples     | "prøver"     | false               | false            | true
  lager       | "lager"      | false               | false            | true
  bytt        | "Bytt"       | false               | true             | false
  stopp       | "stopp"      | false               | true             | false
  preposition | "På"         | false               | false            | false
  abbreviated | "UPS"        | false               | false            | false
  har         | "har"        | false               | false            | false
  tag         | "P-101"      | false               | false            | false
  colon       | ":"          | false               | false            | false
}

type Row = List<Sample> where it.size <= 12

test "Mend all closes only the spaces that the rule allows" (row: Row) {
  review = Review(starter_lexicon, row.map(sample => sample.text).join(" "))
  for mend in review.certain_mends() {
    // Every other token is a space.
    from = mend.first / 2
    lead = row[..from].last()
    is_opened = lead == :preposition or row[from] == :abbreviated
    for at in from..mend.last / 2 {
      expect row[at].is_unfinished
        or lead?.is_command == true
        or (is_opened and not row[at + 1].has_er)
    }
  }
}

// Any other word may have a second meaning, and "tre" is also a number.
fn is_only_a_noun(word: Str) -> Bool {
  word != "tre" and starter.count(entry => entry.spelling == word) == 1
}

// A page that asked about everything would pass the test above, and every claim.
test "Mend all does close the spaces that the rule allows" (first: u16, second: u16) {
  (front, back) = (listed(:noun, first), listed(:noun, second))
  if not is_only_a_noun(front) or not is_only_a_noun(back) { return }
  expect mended("Bytt {front} {back}").count(" ") == 1
  expect mended("hoved {back}") == "hoved{back}"
  if not back.ends_with("er") {
    expect mended("På {front} {back}").count(" ") == 1
    expect mended("ESD {back}") == "ESD-{back}"
  }
}

const tails: List<Text> =
  ["", "", "s", "e"] + starter.filter(entry => entry.kind == :ending).map(entry => entry.spelling)

const spaces: List<Text> = [" ", " ", " ", " ", " og ", " eller "]

type Picks = List<(u16, u8, u8)> where it.size <= 40

// That they differ at all is claimed. With the starter list, it mustn't take a label to do that.
test "a question's two meanings never read the same" (picks: Picks) {
  text = picks
    .map(((word, tail, space)) => {
      starter[word % starter.size].spelling + tails[tail % tails.size] + spaces[space % spaces.size]
    })
    .join("")
  for finding in Review(starter_lexicon, text).findings {
    apart = finding.offer.apart else continue
    expect not apart.meaning.starts_with("{finding.offer.joined.meaning} (")
    expect apart.meaning != finding.offer.joined.meaning and apart.text != finding.offer.joined.text
  }
}
