// The words that have a job of their own in a sentence, and so are never hinted at.

const small_text: Str = embed "small_words.txt"

pub const small_words: Set<Text> =
  Set.of(small_text.lines().filter(line => not line.starts_with("#")).flat_map(words_on))

fn words_on(line: Str) -> List<Text> { line.words().list().map(word => "{word}") }
