import ./entries { read_list }
import ./helpers { starter_lexicon }
import ./lexicon { Lexicon }

fn word(text: Str) -> Word { Word.alone(starter_lexicon, text) }

fn joined(left: Str, right: Str) -> Text { join_unlisted(word(left), word(right)).text }

fn guessed(text: Str, other: Str = "rapport") -> Text {
  entry = guess_entry(word(text), word(other))
  "{entry.spelling} {entry.kind.name} {entry.link.name}"
}

test "a word is listed only if the list can read the whole of it" {
  expect word(each("Ventilene", "sikkerhets", "oljefilter", "bytt", "testet", "ESD-ventil"))
    .is_listed(starter_lexicon)
  expect not word(each("aksel", "akseltetning", "ESD-signal", "ene")).is_listed(starter_lexicon)
}

test "a verb or an amount is listed, though it's no piece of a compound" {
  lexicon = Lexicon(read_list("lekker; verb; ; leaks\nspann; amount; ; pail"))
  expect Word.alone(lexicon, each("lekker", "Spann")).is_listed(lexicon)
}

test "each of the endings takes s, once" {
  stem = each("føring", "revisjon", "tetthet", "kapasitet", "redskap", "hendelse", "tilstand")
  expect joined(each(stem, "{stem}s"), "skjema") == "{stem}sskjema"
  expect guessed(each(stem, "{stem}s")) == "{stem} noun s"
  expect has_its_s(word("{stem}s")) and not has_its_s(word(stem))
}

test "a word of five letters takes no s, however many bytes it has" {
  stem = each("ring", "sving", "åring", "O-ring", "helse")
  expect joined(stem, "test") == "{stem}test" and not has_its_s(word("{stem}s"))
}

expect guessed("boks") == "boks noun bare" and guessed("TILSTANDS") == "tilstand noun s"

test "two to five capitals are an abbreviation, except beside more capitals" {
  text = each("AT", "NDT", "ÆØÅÆØ")
  expect guessed(text) == "{text} abbreviation bare" and joined(text, "Plan") == "{text}-plan"
  expect joined(text, "PLAN") == "{text}PLAN"
}

expect guessed("AKSEL", "TETNING") == "aksel noun bare" and guessed("SIGNAL") == "signal noun bare"
expect guessed("Ndt") == "ndt noun bare" and guessed("日本") == "日本 noun bare"

test "case and three like consonants are as for a listed word" {
  expect joined("pakk", "kasse") == "pakkasse" and joined("Aksel", "Tetning") == "Akseltetning"
  expect joined("TETTHET", "TEST") == "TETTHETSTEST"
}
