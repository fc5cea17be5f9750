// Puts the meanings of a word's pieces together. English orders a compound as Norwegian does.
import ./lexicon { Reading }

// Stands for the noun in an ending's meaning, and for a piece that isn't known.
const blank = "…"

pub fn meaning_of(reading: Reading) -> Text {
  var words = List<Text>()
  for piece in reading.pieces {
    match piece.role {
      :stem(entry) => words.push(entry.meaning)
      :unknown => words.push(blank)
      :ending(entry) => return with_ending(words.join(" "), entry.meaning)
      :link | :hyphen => {}
    }
  }

  words.join(" ")
}

// The pattern is an ending's meaning, such as "the …s". Three dots will do for the blank.
fn with_ending(noun: Str, pattern: Str) -> Text {
  typed = pattern.replace("...", blank)
  (before, some(after)) = typed.cut_text(blank) else return "{noun} ({pattern})"
  if after.strip_prefix("s") is some(rest) {
    "{before}{plural(noun)}{rest}"
  } else {
    "{before}{noun}{after}"
  }
}

fn plural(noun: Str) -> Text {
  if noun.strip_suffix("sis") is some(front) { return "{front}ses" }
  if ["s", "x", "ch", "sh"].any(end => noun.ends_with(end)) { return "{noun}es" }
  if noun.bytes is [.., before, 'y'] and not "aeou".has(before) {
    return "{noun.trim_suffix("y")}ies"
  }

  "{noun}s"
}

pub fn definite(noun: Str) -> Text {
  if noun.starts_with("the ") { noun } else { "the {noun}" }
}

pub fn described(noun: Str, adjective: Str) -> Text {
  if noun.strip_prefix("the ") is some(bare) {
    "the {adjective} {bare}"
  } else {
    "{adjective} {noun}"
  }
}

pub fn separate(meanings: [Text]) -> Text {
  quoted = meanings.map(meaning => "“{meaning}”")
  "separate words: {quoted[..quoted.size - 1].join(", ")} and {quoted[quoted.size - 1]}"
}
