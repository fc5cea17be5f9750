# Reviews

Bugs 1, 3, 4, 6 and 7 have since been fixed, and so has bug 2 where the writer wrote the s. README.md
gives the other bugs and the questions as limits.

## 2027-01-09, at aed9900

**Tried.** About 200 hand-written sentences and words: series, linking letters, abbreviations, tags,
addresses and correct sentences. Random phrases with their cards answered in random order: the cards
always ran out, no hyphen was doubled, and no space that had been asked about became certain. In
Chromium: pasting over an answered text, Undo, Clear, reloads, two tabs, full storage, the shortcuts
in the word form and on a hint, and a word file of 5,000 lines (under 9 s). No panic, and no join
across punctuation or a tag. No Norwegian speaker took part.

### Bugs

Each was seen in Chromium, with the starter list.

**1. An answer for one text is silently used for the next that's pasted over it.**

- Input: write "Røyk fritt på dekk." and answer Apart ("smoke freely"). Select all, and paste "Røyk
  fritt område rundt helikopterdekket."
- Right: the question "smoke freely" or "smoke-free", as that text gets after Clear. SPEC.md says
  that the page asks, and README.md that an answer is for one place and is forgotten when you type
  inside its words. Those words were replaced.
- Seen: no mark and no card. The page says "Nothing left" and "No split compounds found", and Copy
  says only "Copied." So a notice for a smoke-free area goes out saying "smoke freely". The only
  trace is the footer, "You kept 1 place apart."
- It happens when the two texts begin or end alike, and outlasts a reload. "Sjekk liste over avvik."
  answered Apart also hides the mistake in "Sjekk liste for livbåtøvelsen ligger hos verneombudet."

**2. A hanging hyphen gets the wrong linking letter when its compound is listed with one of its own.**

- Input: "Les dags, natt- og skiftrapport.", and the joined answer.
- Right: "Les dags-, natt- og skiftrapport." The card says "daily report", which the list spells
  "dagsrapport", and the page itself offers that for "dag rapport". SPEC.md asks for the right
  linking letter.
- Seen: "Les dag-, natt- og skiftrapport.", with nothing left. The writer's correct s is removed,
  and neither answer gives "dags-".
- It's the same before "og". "Les dags og inspeksjons rapport." is offered as "dag- og
  inspeksjonsrapport". "Bruk skift og fastnøkkel." becomes "skift- og fastnøkkel", explained as
  "adjustable wrench", though that's "skiftenøkkel" and needs "skifte-".

**3. The question about "Pumpe starter" doesn't offer the meaning that the writer has.**

- Input: "Pumpe starter ikke." or "Sjekk at pumpe starter."
- Right: Apart means "the pump starts". "Motor starter ikke." gets "the motor starts", and the word
  form's own example of a verb after its subject is "pumpe starter". SPEC.md says that both meanings
  are shown.
- Seen: "pump the starter" against "pump starter". Only the joined one makes sense, so a writer who
  goes by the English spoils a correct sentence. "Sjekk at pumpe stopper." gets "pump the stopper".

### For the owner to decide

These follow from README.md's rules or limits, but could hurt a writer.

1. **Mend all takes the verb out of a correct log line,** where a past participle looks like a noun
   with -et. "Olje fra tank pumpet til separator." gets "tankpumpet", and "Lekkasje på rør plugget."
   gets "rørplugget". Should -et be asked about after a preposition, as -er is?
2. **"natt skiftet" is missed,** since "skiftet" is also listed as a plain word. "Overlevering til
   natt skiftet." gets "No split compounds found", while "til natt skift" is joined. Should it be a
   question?
3. **A missing hyphen can go unmarked,** with "Nothing left": "drifts og tilstandsrapport", "drifts
   og sikkerhetskritisk utstyr", "innløps og/eller utløpsventil" and "sikkerhets, tilstands, drifts-
   og vedlikeholdsplan". Should an unfinished word that's left alone always get a mark?
4. **Mend all hangs a hyphen on a front piece that can stand alone.** README.md names "nød" before
   "og". It also spoils "Fare for høyspent og gasslekkasje." ("høyspent- og") and, across a clause's
   comma, "Hjelp folk i nød, brann- og redningslaget kommer." ("nød-,"). Should those be questions?
5. **Mend all can change an e-mail address.** "Send til drifts leder@firma.no" gets
   "driftsleder@firma.no". Should addresses be left alone, as tags are?

The limits that the owner has already accepted are as README.md gives them: "Ved lekkasjelagrapport",
"Trykk sensorfeiler", "21 ESD-ventil", and a text that's gone after Clear and a reload.

## 2027-01-09, second review, at 39f75b9

No code has changed since the review above, so its bugs and questions still stand. This one's are
numbered on from them.

**Tried.** About 170 new sentences and 80 single words: possessives, compounds of three words, an s
that the list doesn't expect, adjectives, inflections, three like consonants, and words that someone
has added. In Chromium: adding from the form and from a hint; word files that are empty, cut short,
not UTF-8, or downloaded and added again; a damaged saved list and damaged saved answers; Undo and
Redo by key; emoji, control characters and right-to-left text under the marks; a phone's width; and
150 random steps. Outside the browser, the work grew in step with the text up to 800 work orders, and
with a series up to 2,000 words. No panic, no altered tag, and no join across punctuation. No
Norwegian speaker took part.

### Bugs

Each was seen in Chromium, beginning with the starter list.

**4. Mend all removes a possessive s, and joins the owner to what's owned, without asking.**

- Input: "Arbeids givers vurdering er vedlagt." (the employer's assessment is attached), and Mend all.
- Right: "Arbeidsgivers vurdering …", with a question about the space that's left. The page asks
  just that when "Arbeidsgivers" is written whole. SPEC.md says that it asks when both forms make
  sense. README.md's rule needs a linking s here, and the card itself says "“arbeidsgiver” takes no
  linking letter".
- Seen: one orange card, and then "Arbeidsgivervurdering er vedlagt." with "Nothing left". Copy says
  only "Copied."
- "Etter verne ombuds vurdering stanses jobben." gets "verneombudvurdering" in the same way. "Verne
  ombuds vurdering er vedlagt." is a question, but even its Apart answer takes the s and closes that
  space: "Verne ombudvurdering".

**5. A split compound that ends in a possessive s is never offered, if a noun follows it.**

- Input: "Følg drifts leders vurdering." (follow the operations leader's assessment). Answer Apart,
  "the leader's assessment", which is what the writer means.
- Right: "Følg driftsleders vurdering." "drifts" can't stand alone and every word of the phrase is
  listed. With no noun after it, "drifts leders" is offered as certain.
- Seen: only "leders vurdering" is marked. After Apart, the text still has "drifts leders", and the
  page says "No split compounds found", also after a reload. Copy says only "Copied." The other
  answer leads to "driftsledervurdering", so no answers give the right sentence.
- "Følg drifts leders instruks." gets only a hint for "lederinstruks", and nothing after Leave.

**6. A correct linking s is removed, and no answer keeps it.**

- Input: "Arbeidet medfører livs fare." (the work involves mortal danger), and the joined answer.
- Right: "livsfare". Both stems are listed, the writer's s is right, and SPEC.md asks for the right
  linking letter.
- Seen: the choice is "livs fare" ("the life's danger") or "livfare", which is misspelled. The card
  doesn't say that a letter goes, and after either answer there's "Nothing left".
- Likewise "Gassen er livs farlig." gets "livfarlig", "Arbeid bare i dags lys." gets "daglys" for
  "dagslys", and "Oppdater mannskaps liste." gets "mannskapliste" for "mannskapsliste". Unlike in
  bug 2, these compounds aren't listed.

**7. An added abbreviation that's spelled like an ordinary word is ignored, or takes that word over.**

- Input: add FAT (factory acceptance test) as an abbreviation, and write "Oppdater FAT prosedyre."
- Right: "FAT-prosedyre". The form says that an abbreviation "joins the next word with a hyphen",
  and SAT, added in the same way, gets "SAT-prosedyre".
- Seen: "Saved “FAT”.", but the choice is "drum of procedure" or "FATPROSEDYRE", just as before. A
  correct "FAT-prosedyre" is explained as "drum procedure". With AT (work permit) or UT (ultrasonic
  testing) added, "Oppdater AT skjema." and "Oppdater UT rapport." get "No split compounds found".
- The other way round: write "Oppdater TA plan." and, on the next line, the correct "Ta prøve av
  oljen." (take a sample of the oil). Pick Add on the hint for TA (turnaround), and save. Mend all
  now also writes "Ta-prøve av oljen.", without asking.

### For the owner to decide

6. **Mend all turns "too high a voltage" into "high voltage" as a class.** The correct "Batteriet har
   for høy spenning." gets "for høyspenning". The rule allows it, since "for" is also a preposition,
   but both forms make sense, and "på tom gang" is asked about. Should an adjective and a noun always
   be a question?
7. **Mend all joins a job title that's rightly two words.** "Send til leder vedlikehold." gets
   "ledervedlikehold". It's the accepted limit about where a phrase ends, but such titles are likely
   in a work order. Should it be a question?
8. **A word that the list reads by accident is treated as known.** "mannskap" (crew) is "man
   cabinet", and isn't called a guess. Mend all turns "Oppdater mannskap liste." into
   "mannskapliste", though an unlisted word in -skap would get its s. Should it be in the starter
   list?
9. **More split compounds get "No split compounds found".** "Ventilen er funksjons testet." and
   "Lageret er vedlikeholds fritt." end in a plain word, though "funksjons prøvd" gets a hint and
   "vedlikeholds fri" is joined. These belong with questions 2 and 3. "Ved H₂S alarm", with a
   subscript, is missed too. Should H₂S count as H2S?
