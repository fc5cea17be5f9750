import ./helpers { starter_lexicon }

fn joined(text: Str) -> Joined {
  join_all(starter_lexicon, text.words().list().map(word => Word.alone(starter_lexicon, word)))
}

test "the linking letter is kept, added or removed" {
  expect joined("sikkerhets ventil").text == "sikkerhetsventil"
  expect joined("sikkerhet ventil").rules == [:link("sikkerhet", "s")]
  expect joined("sikkerhet system").text == "sikkerhetssystem"
  expect joined("sveis søm").text == "sveisesøm" and joined("sveise søm").text == "sveisesøm"
  expect joined("olje filter") == Joined { text: "oljefilter" }
  expect joined("trykks ventil")
    == Joined { text: "trykksventil", link: :s, rules: [:unexpected_s("trykk")] }
  expect joined("livs båt") == Joined { text: "livbåt", rules: [:no_link("liv")], is_listed: true }
  expect joined("verns briller").text == "vernebriller"
}

test "a listed compound decides its own link, and the one after it" {
  expect joined("dag skift").text == "dagskift"
  expect joined("dag rapporten").text == "dagsrapporten" and joined("dag rapporten").is_listed
  expect joined("trykk pumpe").text == "trykkpumpe"
  expect joined("høy trykk pumpe").text == "høytrykkspumpe"
}

test "an abbreviation takes a hyphen" {
  expect joined("ESD ventil") == Joined { text: "ESD-ventil", rules: [:hyphen("ESD")] }
  expect joined("H2S Alarm system").text == "H2S-alarmsystem"
  expect joined("ESD-ventil test").text == "ESD-ventiltest"
}

test "three of a consonant become two" {
  expect joined("trykk kammer") == Joined { text: "trykkammer", rules: [:three_consonants("k")] }
  expect joined("gass sensor").text == "gassensor"
  expect joined("gass detektor").text == "gassdetektor"
}

test "the first word sets the case" {
  expect joined("Nød Avstengning Ventil").text == "Nødavstengningsventil"
  expect joined("SIKKERHET ØVELSE").text == "SIKKERHETSØVELSE"
  expect joined("KONTROLL LISTE").text == "KONTROLLISTE"
  expect joined("HMS PLAN").text == "HMS-PLAN"
}

test "an abbreviation inside the second word keeps its capitals" {
  expect joined("olje Brann-ESD-ventil").text == "oljebrann-ESD-ventil"
  expect joined("HMS brann-PSV-test").text == "HMS-brann-PSV-test"
}
