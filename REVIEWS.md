# Reviews

## 2027-01-09, at aed9900

**Tried.** About 200 hand-written sentences and words: series, linking letters, abbreviations, tags,
addresses and correct sentences. Random phrases with their cards answered in random order: the cards
always ran out, no hyphen was doubled, and no space that had been asked about became certain. In
Chromium: pasting over an answered text, Undo, Clear, reloads, two tabs, full storage, the shortcuts
in the word form and on a hint, and a word file of 5,000 lines (under 9 s). No panic, and no join
across punctuation or a tag. No Norwegian speaker took part.

### Bugs

Each was seen in Chromium, with the starter list.

**1. An answer for one text is silently used for the next that's pasted over it.**

- Input: write "Røyk fritt på dekk." and answer Apart ("smoke freely"). Select all, and paste "Røyk
  fritt område rundt helikopterdekket."
- Right: the question "smoke freely" or "smoke-free", as that text gets after Clear. SPEC.md says
  that the page asks, and README.md that an answer is for one place and is forgotten when you type
  inside its words. Those words were replaced.
- Seen: no mark and no card. The page says "Nothing left" and "No split compounds found", and Copy
  says only "Copied." So a notice for a smoke-free area goes out saying "smoke freely". The only
  trace is the footer, "You kept 1 place apart."
- It happens when the two texts begin or end alike, and outlasts a reload. "Sjekk liste over avvik."
  answered Apart also hides the mistake in "Sjekk liste for livbåtøvelsen ligger hos verneombudet."

**2. A hanging hyphen gets the wrong linking letter when its compound is listed with one of its own.**

- Input: "Les dags, natt- og skiftrapport.", and the joined answer.
- Right: "Les dags-, natt- og skiftrapport." The card says "daily report", which the list spells
  "dagsrapport", and the page itself offers that for "dag rapport". SPEC.md asks for the right
  linking letter.
- Seen: "Les dag-, natt- og skiftrapport.", with nothing left. The writer's correct s is removed,
  and neither answer gives "dags-".
- It's the same before "og". "Les dags og inspeksjons rapport." is offered as "dag- og
  inspeksjonsrapport". "Bruk skift og fastnøkkel." becomes "skift- og fastnøkkel", explained as
  "adjustable wrench", though that's "skiftenøkkel" and needs "skifte-".

**3. The question about "Pumpe starter" doesn't offer the meaning that the writer has.**

- Input: "Pumpe starter ikke." or "Sjekk at pumpe starter."
- Right: Apart means "the pump starts". "Motor starter ikke." gets "the motor starts", and the word
  form's own example of a verb after its subject is "pumpe starter". SPEC.md says that both meanings
  are shown.
- Seen: "pump the starter" against "pump starter". Only the joined one makes sense, so a writer who
  goes by the English spoils a correct sentence. "Sjekk at pumpe stopper." gets "pump the stopper".

### For the owner to decide

These follow from README.md's rules or limits, but could hurt a writer.

1. **Mend all takes the verb out of a correct log line,** where a past participle looks like a noun
   with -et. "Olje fra tank pumpet til separator." gets "tankpumpet", and "Lekkasje på rør plugget."
   gets "rørplugget". Should -et be asked about after a preposition, as -er is?
2. **"natt skiftet" is missed,** since "skiftet" is also listed as a plain word. "Overlevering til
   natt skiftet." gets "No split compounds found", while "til natt skift" is joined. Should it be a
   question?
3. **A missing hyphen can go unmarked,** with "Nothing left": "drifts og tilstandsrapport", "drifts
   og sikkerhetskritisk utstyr", "innløps og/eller utløpsventil" and "sikkerhets, tilstands, drifts-
   og vedlikeholdsplan". Should an unfinished word that's left alone always get a mark?
4. **Mend all hangs a hyphen on a front piece that can stand alone.** README.md names "nød" before
   "og". It also spoils "Fare for høyspent og gasslekkasje." ("høyspent- og") and, across a clause's
   comma, "Hjelp folk i nød, brann- og redningslaget kommer." ("nød-,"). Should those be questions?
5. **Mend all can change an e-mail address.** "Send til drifts leder@firma.no" gets
   "driftsleder@firma.no". Should addresses be left alone, as tags are?

The limits that the owner has already accepted are as README.md gives them: "Ved lekkasjelagrapport",
"Trykk sensorfeiler", "21 ESD-ventil", and a text that's gone after Clear and a reload.
