import ./compounds { explain }
import ./entries { read_list, starter }
import ./helpers { mended, starter_lexicon }
import ./offers { Choice }

// Each finding, as "written > joined", or as "written ? joined" if it's a question.
fn offers(text: Str) -> List<Text> {
  review = Review(starter_lexicon, text)
  review.findings.map(finding => {
    sign = if finding.offer.apart is none { ">" } else { "?" }
    "{review.written(finding)} {sign} {finding.offer.joined.text}"
  })
}

// Both answers to the text's first question, each with its meaning.
fn answers(text: Str) -> Text {
  offer = Review(starter_lexicon, text).findings.first()?.offer else return "nothing found"
  apart = offer.apart else return "no question"
  "{apart.text}: {apart.meaning} / {offer.joined.text}: {offer.joined.meaning}"
}

test "neighboring nouns are offered as one word" {
  expect offers("Bytt sikkerhets ventil og olje filter i dag.").first()
    == "sikkerhets ventil > sikkerhetsventil"
  expect offers("Se nød avstengnings ventilene på hoved dekk")
    == ["nød avstengnings ventilene > nødavstengningsventilene", "hoved dekk > hoveddekk"]
  expect offers("ESD ventil, H2S alarm") == ["ESD ventil > ESD-ventil", "H2S alarm > H2S-alarm"]
  expect offers("er sikkerhets kritisk") == ["sikkerhets kritisk > sikkerhetskritisk"]
}

expect Review(starter_lexicon, "Varsle rednings lag.").findings[0].offer.joined
  == Choice { text: "redningslag", meaning: "rescue team" }

test "words that are right apart are left alone" {
  expect offers(
    each(
      "",
      "Bytt ventil",
      "ny pakning",
      "lav temperatur",
      "pumpen lekker olje",
      "pumpens motor",
      "ventilen lekkasje",
      "ventil testet",
      "deretter pumpes olje",
      "ventil ESD",
      "ventil hoved",
    )
  ).is_empty()
}

test "nothing is offered across punctuation or a line end" {
  between = each(", ", ". ", ",", "\n", " \n", "\r\n", "\t", "/", " - ", "- ", " (", "… ", "   ")
  expect offers("sikkerhets{between}ventil").is_empty()
}

test "nothing is offered that reaches into a tag" {
  expect offers(
    each(
      "21-XV-1034/ESD ventil",
      "sikkerhets ventil-21",
      "brann PUMPE-A",
      "brann PUMPE_A",
      "olje 21-PSV-1034 ventil",
      "ventil PSV 1034",
      "21 ESD 1034 ventil",
      "A.12.PSV ventil",
    )
  ).is_empty()
  expect offers("P-1 olje pumpe P-2") == ["olje pumpe ? oljepumpe"]
}

test "words that make sense both ways get both meanings" {
  expect answers("Test ventil") == "Test ventil: test the valve / Testventil: test valve"
  expect answers("Trykk knapp") == "Trykk knapp: press the button / Trykknapp: push button"
  expect answers("Sjekk liste") == "Sjekk liste: check the list / Sjekkliste: checklist"
  expect answers("Røyk fritt") == "Røyk fritt: smoke freely / Røykfritt: smoke-free"
  expect answers("på tom gang") == "tom gang: empty corridor / tomgang: idling"
  expect answers("vann tett") == "vann tett: the water is tight / vanntett: waterproof"
  expect answers("et fat olje") == "fat olje: drum of oil / fatolje: drum oil"
  expect answers("se operatørs logg")
    == "operatørs logg: the operator's log / operatørslogg: operator log"
  expect answers("Brann pumpe starter ikke")
    == "Brann pumpe: separate words: “fire” and “pump” / Brannpumpe: fire pump"
  expect answers("Brannpumpe starter ikke")
    == "Brannpumpe starter: the fire pump starts / Brannpumpestarter: fire pump starter"
}

test "a word that may be a verb is asked about" {
  expect offers("Sensor måler trykk") == ["Sensor måler ? Sensormåler"]
  expect offers("Steng av og test pumpe") == ["test pumpe ? testpumpe"]
  expect offers("Vi skal nå måle trykk") == ["måle trykk ? måletrykk"]
  expect offers("Å pumpe olje er farlig") == ["pumpe olje ? pumpeolje"]
  expect offers("Test ventil som er byttet") == ["Test ventil ? Testventil"]
  expect offers("Sjekk at pumpe starter") == ["pumpe starter ? pumpestarter"]
  expect offers("UPS starter ikke") == ["UPS starter ? UPS-starter"]
}

test "words are offered as a compound where the sentence leaves no room for a verb" {
  expect offers("Bytt trykk måler") == ["trykk måler > trykkmåler"]
  expect offers("Fyll ut sjekk liste") == ["sjekk liste ? sjekkliste"]
  expect offers("Se i sjekk liste") == ["sjekk liste > sjekkliste"]
  expect offers("Løfte utstyr skal kontrolleres") == ["Løfte utstyr ? Løfteutstyr"]
  expect offers("Løfte verneutstyr skal kontrolleres") == ["Løfte verneutstyr ? Løfteverneutstyr"]
  expect offers("Se lekkasje test rapport") == ["lekkasje test ? lekkasjetest"]
  expect offers("Se i lekkasje test rapport") == ["lekkasje test rapport > lekkasjetestrapport"]
  expect offers("Tanken er gass fri") == ["gass fri ? gassfri"]
  expect answers("Tanken er gass fri")
    == "gass fri: separate words: “gas” and “free” / gassfri: gas-free"
  expect offers("på hoved høy trykk olje pumpe")
    == ["hoved høy trykk olje pumpe > hovedhøytrykksoljepumpe"]
  expect offers("høy trykks pumpe") == ["høy trykks pumpe ? høytrykkspumpe"]
  expect offers("på høy trykks pumpe") == ["høy trykks pumpe > høytrykkspumpe"]
}

test "a verb isn't joined to its object" {
  expect offers("Test brann pumpen") == ["brann pumpen > brannpumpen"]
  expect offers("Sjekk olje nivå") == ["olje nivå > oljenivå"]
  expect offers(
    each("Test sikkerhetsventilen", "Sensoren måler trykk", "Sjekk ventil", "Løfte tom tank")
  ).is_empty()
}

test "a word that can't stand alone shares the next compound's ending" {
  expect offers("drifts og vedlikeholds plan")
    == ["drifts og vedlikeholds plan > drifts- og vedlikeholdsplan"]
  expect offers("Test innløps eller utløpsventil")
    == ["innløps eller utløpsventil > innløps- eller utløpsventil"]
  expect offers("brann vanns og sjø vanns pumpe") == ["brann vanns ? brannvanns"]
  expect offers("på brann vanns og sjøvanns pumpe")
    == ["brann vanns og sjøvanns pumpe > brannvanns- og sjøvannspumpe"]
  expect offers("DRIFTS OG SIKKERHET PLAN")
    == ["DRIFTS OG SIKKERHET PLAN ? DRIFTS- OG SIKKERHETSPLAN"]
  expect offers("DRIFTS OG SIKKERHETS PLAN")
    == ["DRIFTS OG SIKKERHETS PLAN > DRIFTS- OG SIKKERHETSPLAN"]
}

test "a word that can stand alone is asked about" {
  expect answers("olje og gass industri")
    == "olje og gass industri: oil, and separate words: “gas” and “industry” / olje- og gassindustri: oil industry and gas industry"
  expect answers("olje og gassindustri")
    == "olje og gassindustri: oil, and gas industry / olje- og gassindustri: oil industry and gas industry"
  expect offers("drift og vedlikehold plan")
    == ["drift og vedlikehold plan ? drifts- og vedlikeholdsplan"]
  expect offers("HMS og kvalitets plan") == ["HMS og kvalitets plan ? HMS- og kvalitetsplan"]
  expect offers("kjøle og smøreolje") == ["kjøle og smøreolje ? kjøle- og smøreolje"]
  expect offers("olje og gassindustrien") == ["olje og gassindustrien ? olje- og gassindustrien"]
}

test "a word that can stand alone gets a hyphen's question only where README.md says" {
  (text, is_asked) = each(
    ("brann og gass detektor", true),
    ("sjøvann og olje pumpe", true),
    ("oljetank og gass pumpe", false),
    ("Brann og gassdetektor alarm", true),
    ("Brann og gassdetektor feiler", false),
    ("Brann og gassdetektor", false),
    ("olje og gassindustri", true),
    ("HMS og kvalitetsplan", false),
    ("motors og nødventil", false),
    ("motors og nød ventil", true),
    ("løfte og nødutstyr", false),
    ("løfte og nød utstyr", true),
  )
  expect offers(text).any(offer => offer.contains(" ? ") and offer.contains("- og ")) == is_asked
  expect mended(text).count("-") == 0
}

test "a question about a hyphen takes in no more than it needs for a compound, and means just that" {
  expect answers("Brann og gass detektor feiler")
    == "Brann og gass detektor: fire, and separate words: “gas” and “detector” / Brann- og gassdetektor: fire detector and gas detector"
  expect answers("Brann og gassdetektor låser")
    == "Brann og gassdetektor: fire, and gas detector / Brann- og gassdetektor: fire detector and gas detector"
  expect answers("Bytt brann vanns eller sjø vanns pumpe motor")
    == "brannvanns eller sjø vanns pumpe: firewater, or separate words: “sea”, “water” and “pump” / brannvanns- eller sjøvannspumpe: firewater pump or seawater pump"
}

test "an ending isn't shared where there's no sign of it" {
  expect offers(
    each(
      "olje og gass",
      "olje- og gassindustri",
      "drifts- og vedlikeholdsplan",
      "pumpe og sikkerhetsventil",
      "drifts og\nvedlikeholdsplan",
      "drifts, og vedlikeholdsplan",
    )
  ).is_empty()
  expect offers("brann pumpe og olje filter")
    == ["brann pumpe ? brannpumpe", "olje filter ? oljefilter"]
}

test "a small word isn't taken for the stem that it's spelled like" {
  expect offers(each("Bytt tre bolter", "på pumpe tre", "I dag starter arbeid", "en slags ventil"))
    .is_empty()
  expect offers("på jule treet, jule tre").size == 2
  expect offers("tilbake slags ventil") == ["tilbake slags ventil ? tilbakeslagsventil"]
  expect offers("på tilbake slags ventil") == ["tilbake slags ventil > tilbakeslagsventil"]
}

test "a correct sentence gets a question at most, so that Mend all can't spoil it" {
  text = each(
    "Ved brann start pumpe",
    "Ved alarm stopp arbeid",
    "Feil ventil ble stengt",
    "Når pumpe stopper skal leder varsles",
    "Operatør lager rapport",
    "Del rapport med laget",
    "En del ventiler mangler merking",
    "Kran løfter last over dekk",
    "Sett plugg i rør",
    "Stopp feil pumpe",
  )
  expect Review(starter_lexicon, text).certain_mends().is_empty()
}

expect offers("Ved gass alarm stopp arbeid")
  == ["gass alarm > gassalarm", "stopp arbeid ? stopparbeid"]

expect offers("Etter lekkasje test av ventil") == ["lekkasje test > lekkasjetest"]

test "a word that can't stand alone is certain wherever it is" {
  expect offers("Har sikkerhets ventiler") == ["sikkerhets ventiler > sikkerhetsventiler"]
  expect offers("NØD GENERATOR") == ["NØD GENERATOR > NØDGENERATOR"]
  expect offers("sikkerhet ventil") == ["sikkerhet ventil ? sikkerhetsventil"]
  expect offers("gass ventil") == ["gass ventil ? gassventil"]
  expect offers("reserve pumpe") == ["reserve pumpe ? reservepumpe"]
  expect offers("verne briller") == ["verne briller ? vernebriller"]
}

test "words straight after a command are certain" {
  expect offers("BYTT FLENS BOLTER.") == ["FLENS BOLTER > FLENSBOLTER"]
  expect offers("Bytt  kjøle vann filter") == ["kjøle vann filter > kjølevannfilter"]
  expect offers("Bytt{each(" P-101 ", ": ", "\n", "\t", "   ", " nytt ")}olje filter.")
    == ["olje filter ? oljefilter"]
}

test "words straight after a preposition are certain, up to one that could be a verb" {
  preposition = each(
    "av",
    "bak",
    "etter",
    "for",
    "fra",
    "i",
    "med",
    "mot",
    "over",
    "på",
    "til",
    "under",
    "uten",
    "ved",
    "Ved",
    "PÅ",
  )
  expect offers("{preposition} olje filter") == ["olje filter > oljefilter"]
  expect offers("{preposition} olje tank faller") == ["olje tank faller ? oljetankfaller"]
  expect offers("{preposition}, olje filter") == ["olje filter ? oljefilter"]
}

test "no small word but the rule's prepositions makes the words after it certain" {
  expect offers("{each("en", "ny", "inn", "ut", "før", "om", "er")} olje filter")
    == ["olje filter ? oljefilter"]
}

test "a stem with the ending -er is asked about after a preposition or an abbreviation" {
  lead = each("Den er på flens", "Den er UPS", "Den er ESD-ventil")
  for word in ["bolter", "PRØVER", "kabler", "rommer", "starter"] {
    expect offers("{lead} {word}").map(offer => offer.contains(" ? ")) == [true]
  }

  for word in ["filter", "boltene", "målere"] {
    expect offers("{lead} {word}").map(offer => offer.contains(" > ")) == [true]
  }
}

test "each space is judged by itself" {
  expect offers("Rust på flens bolter.") == ["flens bolter ? flensbolter"]
  expect answers("Sikkerhets ventil feiler ved test.")
    == "Sikkerhetsventil feiler: the safety valve fails / Sikkerhetsventilfeiler: safety valve faults"
  expect offers("Har pumpe motor hoved bryter")
    == ["pumpe motor ? pumpemotor", "hoved bryter > hovedbryter"]
}

test "a noun that's spelled like a command doesn't make the rest of its run certain" {
  expect offers("Har brann pumpe motor spenning?")
    == ["brann pumpe ? brannpumpe", "motor spenning ? motorspenning"]
}

test "words apart are explained one by one, unless the list has one of them as a verb" {
  expect answers("Brann pumpe lekker.")
    == "Brann pumpe: separate words: “fire” and “pump” / Brannpumpe: fire pump"
  expect answers("Høy trykk")
    == "Høy trykk: separate words: “high” and “pressure” / Høytrykk: high pressure"
  expect answers("Det er trykk knapp") == "trykk knapp: press the button / trykknapp: push button"
  expect answers("Den er ny og vifte starter")
    == "vifte starter: the fan starts / viftestarter: fan starter"
}

test "a word that an answer joins to the one before it isn't explained as a verb" {
  expect answers("Ved brann røyk fritt")
    == "brannrøyk fritt: separate words: “fire smoke” and “freely” / brannrøykfritt: fire smoke-free"
}

test "an answer's meaning has that of each compound that it makes" {
  set_time_limit(120s)
  lead = each("Ved brann", "hoved", "Bytt gass", "drifts og")
  last = each("fritt", "tett", "starter", "olje", "fall", "sikkerhets ventil", "olje filter")
  for entry in starter.filter(entry => entry.kind is :command | :verb | :adjective | :amount) {
    text = "{lead} {entry.spelling} {last}"
    for finding in Review(starter_lexicon, text).findings {
      for choice in [finding.offer.joined, finding.offer.apart else finding.offer.joined] {
        for word in choice.text.words() {
          if text.contains(word) or word.ends_with("-") { continue }
          expect choice.meaning.contains(explain(starter_lexicon, word).meaning)
        }
      }
    }
  }
}

test "a question's two meanings differ even if the list makes its reading the same" {
  list = read_list(
    "fat; noun; ; drum\nfat; amount; ; drum\nolje; noun; ; oil\nfatolje; noun; ; drum of oil"
  )
  offer = Review(Lexicon(list), "fat olje").findings[0].offer
  expect offer.joined.meaning == "drum of oil"
  expect offer.apart?.meaning == "separate words: “drum” and “oil”"
}

test "two meanings differ for a shared ending, and if the list copies the page's own wording" {
  (text, meaning) = each(
    ("olje og gassindustri", "oil,"),
    ("olje industri", "separate words: “oil” and “industry”"),
  )
  list = read_list(
    "olje; noun; ; oil\ngass; noun; ; gas\nindustri; noun; ; industry\noljeindustri; noun; ; {meaning}"
  )
  offer = Review(Lexicon(list), text).findings[0].offer
  expect offer.apart?.meaning == "{offer.joined.meaning} (written apart)"
}

expect offers("Se drifts og vedlikehold plan.")
  == ["drifts og vedlikehold plan ? drifts- og vedlikeholdsplan"]

expect offers("Test brannpumpen.").is_empty()

// README.md gives these as sentences that the rule gets wrong.
expect offers("Ved lekkasje lag rapport.") == ["lekkasje lag rapport > lekkasjelagrapport"]
expect offers("Trykk sensor låser seg") == ["sensor låser > sensorlåser"]
expect offers("Folk i nød og livbåten er ute") == ["nød og livbåten > nød- og livbåten"]
