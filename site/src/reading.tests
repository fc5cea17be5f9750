import ./helpers { starter_lexicon }

// Writes a reading as its pieces, with a mark on those that aren't stems.
fn cuts(word: Str, guesses: Bool = false) -> Text {
  reading = read(starter_lexicon, word, guesses: guesses).likeliest() else return "no reading"
  var at = 0, shown = List<Text>()
  for piece in reading.pieces {
    text = word[at..at + piece.size]
    shown.push(match piece.role {
      :link => "+{text}"
      :ending(_) => "({text})"
      :unknown => "{text}?"
      else => text
    })

    at += piece.size
  }

  shown.join(" ")
}

test "a compound is read as stems, links and an ending" {
  expect cuts("sikkerhetsventil") == "sikkerhet +s ventil"
  expect cuts("NØDAVSTENGNINGSVENTILENE") == "NØD AVSTENGNING +S VENTIL (ENE)"
  expect cuts("sveisesøm") == "sveis +e søm"
  expect cuts("ESD-ventiltest") == "ESD - ventil test"
  expect cuts("sikkerhets") == "sikkerhet +s"
}

test "two stems can share a consonant" {
  expect cuts("trykkammer") == "tryk kammer"
  expect cuts("kontrolliste") == "kontrol liste"
  expect cuts("trykktank") == "trykk tank"
  expect cuts("trykventil") == "no reading"
}

test "an ending can change its stem" {
  expect cuts("pumpen") == "pumpe (n)" and cuts("pumpa") == "pump (a)"
  expect cuts("rommet") == "romm (et)" and cuts("nøkler") == "nøkl (er)"
  expect cuts("målere") == "måler (e)" and cuts("filtrene") == "filtr (ene)"
}

test "letters that aren't listed are only read as a guess" {
  expect cuts("sikkerhetsgjerde") == "no reading"
  expect cuts("sikkerhetsgjerde", guesses: true) == "sikkerhet +s gjerde?"
  expect cuts("membranventilen", guesses: true) == "membran? ventil (en)"
}

// "del" and "tre" are listed, but they're in these words by chance.
expect cuts("umiddelbar", guesses: true) == "umiddelbar?"
expect cuts("trekking", guesses: true) == "trekking?"

expect cuts("ventil".repeat(100)) == "no reading"
