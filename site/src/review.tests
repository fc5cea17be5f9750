import ./entries { starter }

const starter_lexicon = Lexicon(starter)

// Each finding, as "written > joined", or as "written ? joined" if it's a question.
fn offers(text: Str) -> List<Text> {
  review = Review(starter_lexicon, text)
  review.findings.map(finding => {
    sign = if finding.offer.apart is none { ">" } else { "?" }
    "{review.written(finding)} {sign} {finding.offer.joined.text}"
  })
}

// Both answers to the text's first question, each with its meaning.
fn answers(text: Str) -> Text {
  offer = Review(starter_lexicon, text).findings.first()?.offer else return "nothing found"
  apart = offer.apart else return "no question"
  "{apart.text}: {apart.meaning} / {offer.joined.text}: {offer.joined.meaning}"
}

test "neighboring nouns are offered as one word" {
  expect offers("Bytt sikkerhets ventil og olje filter i dag.").first()
    == "sikkerhets ventil > sikkerhetsventil"
  expect offers("Se nød avstengnings ventilene på hoved dekk")
    == ["nød avstengnings ventilene > nødavstengningsventilene", "hoved dekk > hoveddekk"]
  expect offers("ESD ventil, H2S alarm") == ["ESD ventil > ESD-ventil", "H2S alarm > H2S-alarm"]
  expect offers("er sikkerhets kritisk") == ["sikkerhets kritisk > sikkerhetskritisk"]
}

test "words that are right apart are left alone" {
  expect offers(
    each(
      "",
      "Bytt ventil",
      "ny pakning",
      "lav temperatur",
      "pumpen lekker olje",
      "pumpens motor",
      "ventilen lekkasje",
      "ventil testet",
      "deretter pumpes olje",
      "ventil ESD",
      "ventil hoved",
    )
  ).is_empty()
}

test "nothing is offered across punctuation or a line end" {
  between = each(", ", ". ", ",", "\n", " \n", "\r\n", "\t", "/", " - ", "- ", " (", "… ", "   ")
  expect offers("sikkerhets{between}ventil").is_empty()
}

test "nothing is offered that reaches into a tag" {
  expect offers(
    each(
      "21-XV-1034/ESD ventil",
      "sikkerhets ventil-21",
      "brann PUMPE-A",
      "brann PUMPE_A",
      "olje 21-PSV-1034 ventil",
      "ventil PSV 1034",
      "21 ESD 1034 ventil",
      "A.12.PSV ventil",
    )
  ).is_empty()
  expect offers("P-1 olje pumpe P-2") == ["olje pumpe > oljepumpe"]
}

test "words that make sense both ways get both meanings" {
  expect answers("Test ventil") == "Test ventil: test the valve / Testventil: test valve"
  expect answers("Trykk knapp") == "Trykk knapp: press the button / Trykknapp: push button"
  expect answers("Sjekk liste") == "Sjekk liste: check the list / Sjekkliste: checklist"
  expect answers("Røyk fritt") == "Røyk fritt: smoke freely / Røykfritt: smoke-free"
  expect answers("på tom gang") == "tom gang: empty corridor / tomgang: idling"
  expect answers("vann tett") == "vann tett: the water is tight / vanntett: waterproof"
  expect answers("et fat olje") == "fat olje: drum of oil / fatolje: drum oil"
  expect answers("se operatørs logg")
    == "operatørs logg: the operator's log / operatørlogg: operator log"
  expect answers("Brann pumpe starter ikke")
    == "Brannpumpe starter: the fire pump starts / Brannpumpestarter: fire pump starter"
}

test "a word that may be a verb is asked about" {
  expect offers("Sensor måler trykk") == ["Sensor måler ? Sensormåler"]
  expect offers("Steng av og test pumpe") == ["test pumpe ? testpumpe"]
  expect offers("Vi skal nå måle trykk") == ["måle trykk ? måletrykk"]
  expect offers("Å pumpe olje er farlig") == ["pumpe olje ? pumpeolje"]
  expect offers("Test ventil som er byttet") == ["Test ventil ? Testventil"]
  expect offers("Sjekk at pumpe starter") == ["pumpe starter ? pumpestarter"]
  expect offers("UPS starter ikke") == ["UPS starter ? UPS-starter"]
}

test "there's no question where the sentence leaves no room for a verb" {
  expect offers("Bytt trykk måler") == ["trykk måler > trykkmåler"]
  expect offers("Fyll ut sjekk liste") == ["sjekk liste > sjekkliste"]
  expect offers("Løfte utstyr skal kontrolleres") == ["Løfte utstyr > Løfteutstyr"]
  expect offers("Se lekkasje test rapport") == ["lekkasje test rapport > lekkasjetestrapport"]
  expect offers("Tanken er gass fri") == ["gass fri > gassfri"]
  expect offers("hoved høy trykk olje pumpe").first()
    == "hoved høy trykk olje pumpe > hovedhøytrykksoljepumpe"
  expect offers("høy trykks pumpe") == ["høy trykks pumpe > høytrykkspumpe"]
}

test "a verb isn't joined to its object" {
  expect offers("Test brann pumpen") == ["brann pumpen > brannpumpen"]
  expect offers("Sjekk olje nivå") == ["olje nivå > oljenivå"]
  expect offers(
    each("Test sikkerhetsventilen", "Sensoren måler trykk", "Sjekk ventil", "Løfte tom tank")
  ).is_empty()
}

test "a word that can't stand alone shares the next compound's ending" {
  expect offers("drifts og vedlikeholds plan")
    == ["drifts og vedlikeholds plan > drifts- og vedlikeholdsplan"]
  expect offers("Test innløps eller utløpsventil")
    == ["innløps eller utløpsventil > innløps- eller utløpsventil"]
  expect offers("brann vanns og sjø vanns pumpe")
    == ["brann vanns og sjø vanns pumpe > brannvanns- og sjøvannspumpe"]
  expect offers("DRIFTS OG SIKKERHET PLAN")
    == ["DRIFTS OG SIKKERHET PLAN > DRIFTS- OG SIKKERHETSPLAN"]
}

test "a word that can stand alone is asked about" {
  expect answers("olje og gass industri")
    == "olje og gassindustri: oil, and gas industry / olje- og gassindustri: oil industry and gas industry"
  expect offers("drift og vedlikehold plan")
    == ["drift og vedlikehold plan ? drifts- og vedlikeholdsplan"]
  expect offers("HMS og kvalitets plan") == ["HMS og kvalitets plan ? HMS- og kvalitetsplan"]
  expect offers("olje og gassindustrien") == ["olje og gassindustrien ? olje- og gassindustrien"]
}

test "an ending isn't shared where there's no sign of it" {
  expect offers(
    each(
      "olje og gass",
      "olje- og gassindustri",
      "drifts- og vedlikeholdsplan",
      "pumpe og sikkerhetsventil",
      "drifts og\nvedlikeholdsplan",
      "drifts, og vedlikeholdsplan",
    )
  ).is_empty()
  expect offers("brann pumpe og olje filter")
    == ["brann pumpe > brannpumpe", "olje filter > oljefilter"]
}

test "a small word isn't taken for the stem that it's spelled like" {
  expect offers(each("Bytt tre bolter", "på pumpe tre", "I dag starter arbeid", "en slags ventil"))
    .is_empty()
  expect offers("på jule treet, jule tre").size == 2
  expect offers("tilbake slags ventil") == ["tilbake slags ventil > tilbakeslagsventil"]
}

test "a correct sentence gets a question at most, so that Mend all can't spoil it" {
  text = each(
    "Ved brann start pumpe",
    "Ved alarm stopp arbeid",
    "Feil ventil ble stengt",
    "Når pumpe stopper skal leder varsles",
    "Operatør lager rapport",
    "Del rapport med laget",
    "En del ventiler mangler merking",
    "Kran løfter last over dekk",
    "Sett plugg i rør",
    "Stopp feil pumpe",
  )
  expect Review(starter_lexicon, text).certain_mends().is_empty()
}

expect offers("Ved gass alarm stopp arbeid")
  == ["gass alarm > gassalarm", "stopp arbeid ? stopparbeid"]

expect offers("Etter lekkasje test av ventil") == ["lekkasje test > lekkasjetest"]
