import ./entries { starter }

const starter_lexicon = Lexicon(starter)

// Each finding, as "written > joined".
fn offers(text: Str) -> List<Text> {
  review = Review(starter_lexicon, text)
  review.findings.map(finding => "{review.written(finding)} > {finding.offer.joined.text}")
}

test "neighboring nouns are offered as one word" {
  expect offers("Bytt sikkerhets ventil og olje filter i dag.").first()
    == "sikkerhets ventil > sikkerhetsventil"
  expect offers("Se nød avstengnings ventilene på hoved dekk")
    == ["nød avstengnings ventilene > nødavstengningsventilene", "hoved dekk > hoveddekk"]
  expect offers("ESD ventil, H2S alarm") == ["ESD ventil > ESD-ventil", "H2S alarm > H2S-alarm"]
  expect offers("er sikkerhets kritisk") == ["sikkerhets kritisk > sikkerhetskritisk"]
}

test "words that are right apart are left alone" {
  expect offers(
    each(
      "",
      "Bytt ventil",
      "ny pakning",
      "lav temperatur",
      "pumpen lekker olje",
      "pumpens motor",
      "ventilen lekkasje",
      "ventil testet",
      "deretter pumpes olje",
      "ventil ESD",
      "ventil hoved",
    )
  ).is_empty()
}

test "nothing is offered across punctuation or a line end" {
  between = each(", ", ". ", ",", "\n", " \n", "\r\n", "\t", "/", " - ", "- ", " (", "… ", "   ")
  expect offers("sikkerhets{between}ventil").is_empty()
}

test "nothing is offered that reaches into a tag" {
  expect offers(
    each(
      "21-XV-1034/ESD ventil",
      "sikkerhets ventil-21",
      "brann PUMPE-A",
      "olje 21-PSV-1034 ventil",
      "ventil PSV 1034",
      "21 ESD 1034 ventil",
      "A.12.PSV ventil",
    )
  ).is_empty()
  expect offers("P-1 olje pumpe P-2") == ["olje pumpe > oljepumpe"]
}
