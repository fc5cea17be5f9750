import test_tabs { BrowserTab, css, open_tab, role }
import ./helpers { choices, field, hinted, kept_places, open_with, status }

with test_tabs

test "each card gives the joined word, its meaning, its line and the reason" {
  tab = open_with(
    "Sjekk arbeid tillatelse.\n\nESD ventil, i gass sensor\ni olje filter; drifts og sikkerhets plan"
  )
  expect tab.texts(css("ins"))
    == ["arbeidstillatelse", "ESD-ventil", "gassensor", "oljefilter", "drifts- og sikkerhetsplan"]
  expect tab.texts(css(".finding .meaning")) == [
    "work permit",
    "emergency shutdown valve",
    "gas sensor",
    "oil filter",
    "operation plan and safety plan",
  ]
  expect tab.texts(css(".line")) == ["Line 1", "Line 3", "Line 3", "Line 4", "Line 4"]
  expect tab.texts(css(".why")) == [
    "“arbeid” links with s.",
    "ESD is an abbreviation, so it takes a hyphen.",
    "Three s’s in a row become two.",
    "One thing, so one word.",
    "The hyphen stands for the shared “plan”. “drift” links with s. “sikkerhet” links with s.",
  ]
}

test "Join mends just its own words" {
  tab = open_with("i olje filter, i gass tank, hoved dekk")
  tab.click("Join gass tank")
  expect tab.value(field) == "i olje filter, i gasstank, hoved dekk"
  expect status(tab) == ["2 to join"]
}

test "a double click doesn't also join the next finding" {
  tab = open_with("i olje filter, i gass tank")
  tab.double_click("Join olje filter")
  expect tab.value(field) == "i oljefilter, i gass tank"
}

test "Enter works through the list" {
  tab = open_with("i olje filter, i gass tank")
  tab.press_in("Join olje filter", "enter")
  tab.press("enter")
  expect tab.value(field) == "i oljefilter, i gasstank"
  expect tab.is_visible("No split compounds found.")
}

test "Mend all leaves the questions and the tags" {
  tab = open_tab("/")
  expect status(tab) == ["6 to join, 2 questions for you"]
  tab.click("Mend all")
  expect tab.value(field) == """
    Arbeidsordre 48213, hoveddekk

    Bytt sikkerhetsventil 21-PSV-1034 på høytrykksseparatoren.
    Steng ESD-ventil 21-XV-2210 og kontroller trykkammer.
    Test ventil før sjøvannsløftepumpen settes i drift.
    Før resultatet inn i drifts- og vedlikeholdsplan.

    Jobben krever arbeid tillatelse. Varsle kontrollrommet før
    nødavstengningssystemet kobles ut.
    """
  expect status(tab) == ["2 questions for you"] and tab.is_disabled("Mend all")
}

test "a question shows both meanings, and either can be chosen" {
  tab = open_with("Røyk fritt. Test ventil.")
  expect tab.texts(css(".choice span"))
    == ["smoke freely", "smoke-free", "test the valve", "test valve"]
  tab.click("Test ventil: test the valve")
  tab.click("Røykfritt: smoke-free")
  expect tab.value(field) == "Røykfritt. Test ventil." and status(tab) == ["Nothing left"]
}

test "Mend all joins what the rule allows" {
  tab = open_with("Bytt olje filter på brann pumpe. H2S alarm. Nød generator er testet.")
  expect status(tab) == ["4 to join"]
  tab.click("Mend all")
  expect tab.value(field) == "Bytt oljefilter på brannpumpe. H2S-alarm. Nødgenerator er testet."
}

test "words that the page can't be sure of are a question, with the English for each" {
  tab = open_with("Brann pumpe lekker. Har motor spenning?")
  expect status(tab) == ["2 questions for you"] and tab.is_disabled("Mend all")
  tab.click("motor spenning: separate words: “motor” and “voltage”")
  expect choices(tab) == ["Brann pumpe", "Brannpumpe"]
  expect tab.texts(css(".choice span")) == ["separate words: “fire” and “pump”", "fire pump"]
  tab.click("Brannpumpe: fire pump")
  expect tab.value(field) == "Brannpumpe lekker. Har motor spenning?"
  expect status(tab) == ["Nothing left"]
}

test "no to a hyphen leaves the next space to its own question, even after a reload" {
  tab = open_with("Bytt brann og gass detektor.")
  expect choices(tab) == ["brann og gass detektor", "brann- og gassdetektor"]
  tab.click("brann og gass detektor: fire, and separate words: “gas” and “detector”")
  tab.reload()
  expect choices(tab) == ["gass detektor", "gassdetektor"]
  tab.click("gassdetektor: gas detector")
  expect tab.value(field) == "Bytt brann og gassdetektor." and status(tab) == ["Nothing left"]
}

test "a question outlasts a joined answer before it, Mend all, typing and a reload" {
  tab = open_with("Hoved dekk. Ved feil melding lag rapport.")
  tab.click("feilmelding: fault notice")
  tab.click("Mend all")
  tab.press_in(field, "ctrl+home")
  tab.press("enter")
  tab.reload()
  expect tab.value(field) == "\nHoveddekk. Ved feilmelding lag rapport."
  expect status(tab) == ["1 question for you"]
}

test "a draft that was saved with only its kept places still opens" {
  tab = open_tab("/")
  tab.store(:local, "draft", `{"text":"Røyk fritt","kept":[{"start":0,"end":11}]}`)
  tab.reload()
  expect tab.value(field) == "Røyk fritt" and status(tab) == ["Nothing left"]
}

test "words that were left apart stay so until the page is told to ask again" {
  tab = open_with("i olje filter, i gass tank")
  tab.click("Leave gass tank")
  tab.reload()
  tab.click("Mend all")
  expect tab.value(field) == "i oljefilter, i gass tank"
  tab.click("Ask again")
  expect tab.texts(css("ins")) == ["gasstank"]
}

test "a card lights up its words in the text" {
  tab = open_with("i olje filter, i gass tank")
  tab.hover("Join gass tank")
  expect tab.texts(css("#lit")) == ["gass tank"]
}

test "a long list is all counted and mended" {
  tab = open_with("i olje filter\n".repeat(300))
  expect status(tab) == ["300 to join"]
  tab.click("Mend all")
  expect tab.value(field) == "i oljefilter\n".repeat(300)
}

test "an empty text says what will happen" {
  expect open_with("").is_visible("Words that belong together will show up here as you write.")
}

test "the page still works when the browser can't save" {
  tab = open_tab("/")
  tab.set_storage_full(true)
  tab.type(field, "i olje filter")
  tab.click("Mend all")
  expect tab.value(field) == "i oljefilter"
}

test "each word of a series has a mark and a card, and Mend all is one step for them all" {
  text = "Oppdater drifts, vedlikeholds og beredskaps plan."
  tab = open_with(text)
  expect tab.texts(css(".marks .mark-split")) == ["drifts", "vedlikeholds og beredskaps plan"]
  expect tab.texts(css("ins")) == ["drifts-", "vedlikeholds- og beredskapsplan"]
  expect tab.texts(css(".finding .meaning"))
    == ["operation plan", "maintenance plan and preparedness plan"]
  expect tab.texts(css(".why"))[0]
    == "The hyphen stands for the shared “plan”. “drift” links with s."
  tab.click("Mend all")
  expect tab.value(field) == "Oppdater drifts-, vedlikeholds- og beredskapsplan."
  expect status(tab) == ["Nothing left"]
  tab.click("Undo")
  expect tab.value(field) == text
}

test "a word of a series is left until the page is told to ask again" {
  text = "Oppdater drifts, vedlikeholds- og beredskapsplan."
  tab = open_with(text)
  expect status(tab) == ["1 to join"]
  tab.click("Leave drifts")
  expect tab.value(field) == text and status(tab) == ["Nothing left"]
  tab.reload()
  expect tab.value(field) == text and status(tab) == ["Nothing left"]
  tab.click("Ask again")
  tab.click("Join drifts")
  expect tab.value(field) == "Oppdater drifts-, vedlikeholds- og beredskapsplan."
}

test "a word of a series that can stand alone is a question, with both meanings" {
  tab = open_with("Se olje, gass- og vannrapporten.")
  expect status(tab) == ["1 question for you"] and tab.is_disabled("Mend all")
  expect tab.texts(css(".choice span")) == ["oil", "the oil report"]
  tab.click("olje-: the oil report")
  expect tab.value(field) == "Se olje-, gass- og vannrapporten." and status(tab) == ["Nothing left"]
}

test "an order full of unlisted words gets hints, which only their own Join takes" {
  text = "Lekkasje fra aksel tetning på eksport kompressor. Sjekk koblings boks. Utfør tetthets test. Ta med O2 måler. Legg ved NDT rapport og oppdater tilstands rapport."
  tab = open_with(text)
  expect status(tab) == ["7 hints"] and tab.is_disabled("Mend all")
  tab.press_in(field, "ctrl+enter")
  expect tab.value(field) == text
  for words in [
    "aksel tetning", "eksport kompressor", "koblings boks", "tetthets test", "O2 måler",
    "NDT rapport", "tilstands rapport",
  ] {
    expect not tab.is_visible("No split compounds found.")
    tab.click("Join {words}")
  }

  expect tab.value(field)
    == "Lekkasje fra akseltetning på eksportkompressor. Sjekk koblingsboks. Utfør tetthetstest. Ta med O2-måler. Legg ved NDT-rapport og oppdater tilstandsrapport."
  expect status(tab) == ["Nothing left"] and tab.is_visible("No split compounds found.")
}

test "a hint's card comes last, with the joined form, the English and the unknown words" {
  tab = open_with("Bytt aksel tetning.\nTilstands kart, hoved dekk. Røyk fritt.")
  expect status(tab) == ["1 to join, 1 question for you, 2 hints"]
  expect tab.texts(css(".finding b, .finding ins"))
    == ["hoveddekk", "Røyk fritt", "Røykfritt", "akseltetning", "Tilstandskart"]
  expect tab.texts(css(".hint li > span"))
    == ["aksel is unknown", "tetning: seal", "Tilstands is unknown", "kart is unknown"]
  expect tab.texts(css(".hint .line")) == ["Line 1", "Line 2"]
  tab.hover("Join aksel tetning")
  expect tab.texts(css("#lit")) == ["aksel tetning"]
  tab.press_in(field, "ctrl+home")
  tab.press("down")
  expect tab.texts(css(".current del")) == ["Tilstands kart"]
  tab.click("Mend all")
  expect tab.value(field) == "Bytt aksel tetning.\nTilstands kart, hoveddekk. Røyk fritt."
}

test "a hint's Join and Leave are one step each to undo" {
  text = "Kontroll av brann slukkings apparat."
  tab = open_with(text)
  expect hinted(tab) == ["brann slukkings"]
  tab.click("Join brann slukkings")
  tab.click("Join brannslukkings apparat")
  expect tab.value(field) == "Kontroll av brannslukkingsapparat."
  for _ in 0..2 { tab.click("Undo") }
  expect tab.value(field) == text
  tab.click("Leave brann slukkings")
  expect hinted(tab) == ["slukkings apparat"]
  tab.click("Undo")
  expect tab.value(field) == text and hinted(tab) == ["brann slukkings"]
}

test "a hint is left in one place, until the page is told to ask again" {
  tab = open_with("Bytt aksel tetning.\nSjekk aksel tetning.")
  tab.click(css(".hint:first-of-type [aria-label^=Leave]"))
  expect tab.texts(css(".hint .line")) == ["Line 2"]
  tab.reload()
  expect tab.texts(css(".hint .line")) == ["Line 2"]
  tab.click("Ask again")
  expect tab.texts(css(".hint .line")) == ["Line 1", "Line 2"]
}

test "neither a double click nor Enter on the last offer goes on to take a hint" {
  tab = open_with("i olje filter, på aksel tetning, på syre pumpe")
  tab.press_in("Join olje filter", "enter")
  tab.press("enter")
  expect hinted(tab) == ["aksel tetning", "syre pumpe"]
  tab.double_click("Join aksel tetning")
  expect tab.value(field) == "i oljefilter, på akseltetning, på syre pumpe"
}

fn form(tab: BrowserTab) -> List<Text> {
  ["Norwegian", "Kind", "Linking letter"]
    .map(label => css("dialog [aria-label='{label}']"))
    .filter(target => tab.count(target) == 1)
    .map(target => tab.value(target))
}

test "Add fills in the form, and the saved words then come under the rule" {
  text = "Oppdater tilstands rapport. Legg ved NDT rapport."
  tab = open_with(text)
  tab.click("Add tilstands")
  tab.click("Cancel")
  expect tab.value(field) == text and status(tab) == ["2 hints"]
  for (word, filled_in, english) in [
    ("tilstands", "tilstand noun s", "condition"),
    ("NDT", "NDT abbreviation", "non-destructive testing"),
  ] {
    tab.click("Add {word}")
    expect form(tab).join(" ") == filled_in
    tab.type(role(:field, "English"), english)
    tab.click("Save")
  }

  expect tab.value(field) == text and status(tab) == ["2 to join"]
  tab.click("Mend all")
  expect tab.value(field) == "Oppdater tilstandsrapport. Legg ved NDT-rapport."
}

test "only an unlisted word can be added, and either half may be one" {
  tab = open_with("Tilstands kart. BYTT AKSEL TETNING")
  expect tab.count(css(".hint [aria-label^=Add]")) == 3
  word = each("kart", "AKSEL")
  tab.click("Add {word}")
  expect form(tab) == [word.lower_ascii(), "noun", "bare"]
}

test "a question, a hyphen and a hint each say when the list doesn't expect their s" {
  tab = open_with(
    "Livs fare. Røyk fritt. Motors, drifts- og nødplan. Leders instruks. Tilstands kart"
  )
  expect tab.texts(css(".choice:last-child b, .hint b"))
    == ["Livsfare", "Røykfritt", "Motors-", "Ledersinstruks", "Tilstandskart"]
  expect tab.texts(css(".why")) == ["liv", "motor", "leder"].map(
    stem => "The list doesn’t expect an s after “{stem}”, but yours is kept."
  )
}

test "a saved draft opens with the hyphen that was left and the space that was doubted" {
  tab = open_tab("/")
  text = "Les drifts, natt- og skiftrapport. Ved feilmelding lag rapport."
  places = `"kept":[{"start":4,"end":11}],"doubted":[{"start":50,"end":51}]`
  tab.store(:local, "draft", `{"text":"` + text + `",` + places + "}")
  tab.reload()
  expect tab.value(field) == text and status(tab) == ["1 question for you"]
  expect choices(tab) == ["feilmelding lag", "feilmeldingslag"]
  expect kept_places(tab) == ["You kept 1 place apart. Ask again"]
  tab.click("Ask again")
  expect status(tab) == ["1 to join, 1 question for you"] and tab.texts(css("ins")) == ["drifts-"]
  expect choices(tab) == ["feilmelding lag", "feilmeldingslag"]
}

test "Apart for a split word that links with s leaves that s to a question of its own" {
  text = "sjø vanns pumpe"
  tab = open_with(text)
  tab.click(css(".choice:first-child"))
  for _ in 0..2 {
    expect tab.value(field) == text and status(tab) == ["1 question for you"]
    expect kept_places(tab) == ["You kept 1 place apart. Ask again"]
    expect choices(tab) == ["vanns pumpe", "vannspumpe"]
    expect tab.texts(css(".why"))
      == ["The list doesn’t expect an s after “vann”, but yours is kept."]
    tab.reload()
  }

  tab.click("vanns pumpe: the water's pump")
  expect tab.value(field) == text and status(tab) == ["Nothing left"]
  expect kept_places(tab) == ["You kept 2 places apart. Ask again"]
}

test "a listed compound decides whether an s stays, and its card has no note about it" {
  tab = open_with("Sjekk livs båt. Les dags, natt- og skiftrapport.")
  expect status(tab) == ["1 to join, 1 question for you"] and tab.texts(css("ins")) == ["livbåt"]
  expect tab.texts(css(".why")) == ["“liv” takes no linking letter."]
  expect choices(tab) == ["dags", "dags-"]
  expect tab.texts(css(".choice span")) == ["day", "daily report"]
}

test "a verb and an owner are asked about, and an s that its stem links with is not" {
  tab = open_with(
    "Brann og gassdetektor feiler. Følg drifts leders vurdering. Varsle anleggs leder."
  )
  expect status(tab) == ["1 to join, 2 questions for you"]
  expect tab.texts(css(".choice:first-child b")) == ["gassdetektor feiler", "leders vurdering"]
  expect tab.texts(css("ins")) == ["anleggsleder"]
}
