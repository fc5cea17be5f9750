# Ordsveis

Norwegian writes a compound noun as one word, and people who are used to English often split it.
Ordsveis ("word weld") is an editor for offshore work orders that mends those mistakes. It finds
"sikkerhets ventil" and offers "sikkerhetsventil", it asks when both forms make sense, and it
explains long compounds piece by piece in English. It runs in the browser with no server, and keeps
your text and your word list there.

It knows a few hundred stems and a little grammar, and it can't understand a sentence. So read what
it offers before you accept it. No Norwegian speaker has checked its word lists.

## Mend a work order

The page is written in Stet, whose pages are experimental, and it has only been tried in Chromium.
Run this in the project's folder, and open http://127.0.0.1:8080.

    stet run --watch

Press **Clear**, and paste this text.

    Bytt olje filter på 21-PA-001.
    Steng ESD ventil og les drifts og vedlikeholds plan.
    Test ventil før oppstart.
    Sjekk koblings boks.

The page marks the words, gives each place a card, and says "3 to join, 1 question for you, 1 hint".
Orange words belong together. You can **Join** or **Leave** each of them, or press **Mend all**
(Ctrl+Enter), which gives this text. The equipment tag stays as it is.

    Bytt oljefilter på 21-PA-001.
    Steng ESD-ventil og les drifts- og vedlikeholdsplan.
    Test ventil før oppstart.
    Sjekk koblings boks.

Two cards are left, since Mend all leaves questions and hints to you.

- The violet card is a **question**, because "Test ventil" makes sense both ways. Apart it means
  "test the valve", and the joined "Testventil" means "test valve". Pick **Apart**, and the words
  stay as they are.
- The green card is a **hint**. The page doesn't know "boks", so it only suggests "koblingsboks".
  Pick **Join**, and the last line becomes "Sjekk koblingsboks."

The page now says "Nothing left", and **Copy** copies the text. **Undo** takes back these steps.

Point at a compound, such as "vedlikeholdsplan", to see its parts and their English meanings. To
teach the page a word, pick **Add** on a hint or open the **Word list** tab.

## What is proved, and what is only tested

Stet's prover has shown that these hold for any text and any word list.

- Words are never joined across punctuation or a line end, and no card covers an equipment tag.
- An answer, or Mend all, changes only its own words, and only as a compound is spelled: in their
  spaces, linking letters, hyphens and case, and where three like consonants meet.
- Mend all closes a space only after an unfinished word, or among words that follow a command or a
  preposition or begin with an abbreviation. It touches no question and no hint.
- The parts that are shown for a compound spell it exactly.
- While your answer is remembered, the spaces that it kept apart get no card. Typing never moves it
  onto other words, unless the saved text was damaged.

The proofs don't show that the page finds anything, or that what it offers is good Norwegian. What
kind of word each is, which words get a card, which linking letter they get and what they mean in
English are only tested. So are tags with letters or dashes outside ASCII, the buttons, Undo and
saving, and that the page never crashes. [The table](#the-proofs-rule-by-rule) near the end draws
the line for each rule.

## The rules

An *offer* is an orange card, which is *certain*, or a violet one, which is a *question*. A hint is
no offer. Each subject below ends with its limits.

| It handles | Written | Offered |
|-|-|-|
| Linking letters | arbeid tillatelse, sveis søm | arbeidstillatelse, sveisesøm |
| Abbreviations | ESD ventil, H2S alarm | ESD-ventil, H2S-alarm |
| Shared endings | drifts og vedlikeholds plan | drifts- og vedlikeholdsplan |
| A series | drifts, vedlikeholds- og beredskapsplan | drifts-, vedlikeholds- og beredskapsplan |
| Three of a consonant | gass sensor | gassensor |
| Two meanings | Røyk fritt | "smoke freely" or "smoke-free"? |

### Words, spaces and tags

- Only a space is ever closed. Two spaces or a no-break space count as one. A tab, or three spaces
  or more, separates columns, so nothing is joined across it.
- A tag is any run of letters, digits and `- / . _ : +` that has a digit or an underscore, since
  tags follow many schemes. It goes from the run's first letter or digit to its last. Any dash, a
  minus sign, and an invisible mark such as a soft hyphen hold it together too.
- H2S, CO2, CH4, N2 and O2 are words, and not tags.

**Limits**

- A tag has no spaces, so "Steng 21 ESD ventil" gets "21 ESD-ventil", and "Bytt olje PUMPE 21" gets
  "oljepumpe 21".
- The page doesn't know an e-mail address, so "Send til drifts leder@firma.no" gets
  "driftsleder@firma.no".
- Pasted text isn't tidied. A word isn't recognized if its å came as an a and a separate ring, a
  soft hyphen makes one word count as two, and "H₂S alarm", with a subscript, gets no mark.
- The whole text is checked at each keystroke. That takes about 150 ms for 32 KB with 750 findings,
  so the page suits a work order better than a manual.

### Joining without asking

Where two words seem to belong together, the space between them is closed without asking only if:

- the word before it can't stand alone. It's written with a linking s ("sikkerhets"), or is a front
  piece that doesn't end in e ("hoved"); or
- the words being joined come straight after a listed command ("Bytt olje filter"); or
- they come straight after a preposition ("på brann pumpe") or begin with an abbreviation as it's
  listed ("H2S alarm"), and the word after the space isn't a listed stem with the ending -er
  ("faller", "prøver").

The rule holds for every space, also inside shared endings and questions. Even where it allows a
space, the page asks after [an s that may be a possessive](#a-possessive-or-a-linking-s), and after
[an abbreviation](#abbreviations) that isn't written as it's listed.

- "Straight after" allows only a space between. The prepositions are av, bak, etter, for, fra, i,
  med, mot, over, på, til, under, uten and ved, in any case.
- "Starter" and "lager" count as stems with -er, though they're also listed whole. "Filter" doesn't,
  and nor does a compound that isn't listed, such as "flensbolter".
- A command or a preposition counts only before the first of the words that seem to belong together,
  and only up to the first question among them. So "pumpe" is no command in "Har brann pumpe motor
  spenning?". That holds once the question is answered too: after "Ved feil melding lag rapport" has
  got its "feilmelding", the rest is still asked about, though it would be certain if pasted afresh.

**Limits.** The rule only looks at the nearest words, so read the cards before you press Mend all.

- It can't see where a phrase ends. The correct "Ved lekkasje lag rapport" (in case of a leak, write
  a report) becomes "Ved lekkasjelagrapport", and the job title in "Send til leder vedlikehold"
  becomes "ledervedlikehold".
- It trusts a command that's also a noun. "Trykk sensor låser seg" (pressure sensor locks up)
  becomes "Trykk sensorlåser seg".
- It takes a participle in -et for a noun, so "Olje fra tank pumpet til separator" gets
  "tankpumpet".
- It takes "for" as a preposition where it means too, so "for høy spenning" gets "for høyspenning".
- It asks about many words that a reader would be sure of, such as "Brann pumpe lekker".
- A split compound that ends in a plain word gets no mark, and the page may then say "No split
  compounds found": "natt skiftet", "funksjons testet" and "vedlikeholds fritt".

### Questions

Any other space between words that seem to belong together is *doubtful*. It gets a question, with
both forms and two different meanings. So does a noun that the list also has as a command, a verb,
an adjective or an amount, unless the sentence rules one reading out. A command before a compound,
as in "Test brannpumpen", is taken as a command.

- Apart, a word that's listed as a command or a verb is read as one. If the first is a noun with a
  second job, such as a command, and the second is a verb, Apart gives both readings: "the pump
  starts, or pump the starter". Otherwise the page says that they're separate words, and gives the
  English for each. If the list would give both answers the same meaning, the one apart is reworded
  or labeled.
- A doubtful space is closed only by the joined answer to a question about it, and an answer closes
  one at most. So "Brann pumpe starter" takes two questions. Answering apart leaves one ordinary
  space, even where there were two or a no-break space.
- An answer settles only what was asked, and the other doubtful spaces come in their turn. A space
  whose words no longer seem to belong together stays open, and isn't asked about. However the
  questions are answered, they run out.

Some cards wait for another to be answered.

- Offers that share a word come one at a time, in a series too.
- Words wait if their linking letter depends on an earlier question, as "vanns pumpe" does in
  "Reserve sjø vanns pumpe", and so does a word of a series.
- The second half of a shared ending waits while the first has a doubtful space.
- The word after a split owner or a certain shared ending begins no question until that has been
  joined or left.

**Limits**

- A verb is only read as one if it's listed.
- Both of Apart's readings are given even where one is nonsense ("the start cools").

### A possessive or a linking s

A word is an *owner* if it ends in an s that the list doesn't have as its link, and makes no listed
compound with the next word. Its s may be a possessive, so the space after it is always a question.
Apart keeps the s and the space.

- The page can't know every link. So where the list gives a stem none, the joined answer keeps the s
  ("livsfare"), and the card says that the list doesn't expect it. Hints and hanging hyphens keep it
  too.
- A listed compound decides its own link, and its card has no such note: "livs båt" gets "livbåt",
  but "dags," gets "dags-," before "skiftrapport".
- For a split word it's the whole that counts. Arbeidsgiver doesn't link with s, so "Arbeids givers
  vurdering" first becomes "Arbeidsgivers vurdering", and then gets its question. Sjøvann does, but
  vann doesn't, so answering apart for "sjø vanns pumpe" leaves both spaces, and "vanns pumpe" is
  asked about next.

**Limits**

- After a stem that links with s, an s is never taken for a possessive, so "anleggs leder" is
  joined unasked. After a final e it isn't read at all, so "pumpes motor" can only get a hint.
- A wrong s is kept too ("trykksventil"), and a missing one isn't added ("liv fare" gets "livfare").
  A stem that links with e gets its e, so the joined answer for "verns briller" has no s.
- A split owner is only offered if it's a listed compound. In "Følg drifts leders vurdering", only
  "leders vurdering" is asked about, and after Apart, "drifts leders" stays split and unmarked.

### Abbreviations

An abbreviation takes a hyphen. It may be spelled like another word, as FAT is like "fat" (drum) and
AT like "at" (that).

- Written as it's listed, before a word that isn't in capitals, it's always read as an abbreviation:
  "FAT prosedyre", "FAT-prosedyre", and in a series "FAT, drifts- og …".
- Anywhere else, a listed or small word with the same spelling wins.
- One that isn't written as it's listed is joined only by a question, even after a command ("Bytt
  esd ventil"), and it makes no later space certain.
- A word that begins with an abbreviation is never joined to the word before it, by an offer or a
  hint.

**Limits**

- At the end of a sentence or before capitals, the ordinary word wins even where the abbreviation
  was meant. With FAT and AT added, "Bytt olje FAT." gets "oljefat", "FAT PROSEDYRE" is offered as
  "FATPROSEDYRE", and the AT of "AT-SKJEMA" is shown as unknown.
- An ordinary word that's written in capitals for emphasis ("ett FAT olje") is taken for the
  abbreviation.
- A word that's neither listed nor small can't win. With TA added, "Ta prøve" is a question whose
  Apart says "turnaround", and Mend all turns "TA PRØVE" into "TA-PRØVE".

### Shared endings

The brief's "shared endings" is read as the hanging hyphen of "olje- og gassindustri". It's only
offered around "og" and "eller", and in a series before them. The words after "og" or "eller" must
make a noun of two listed stems or more, and the word before decides what's offered.

- **An unfinished word,** such as "drifts" or "hoved", gets a certain hyphen. It gets a question if
  it ends in e ("Pumpen står i reserve og brannpumpen går"), or if it takes a doubtful space to make
  the compound.
- **A word that can stand alone** is a noun, an abbreviation, a word with an s that isn't its link,
  or a word that's also a command ("løfte"). It gets a question at most. For that it must be listed
  as one word ("olje" or "sjøvann", but not "oljetank"), and one of these must hold:
  - The compound that the hyphen stands for is listed, as oljeindustri is for "olje og
    gassindustri".
  - The writer is seen to split the words after "og" or "eller", as in "brann og gass detektor" or
    "Brann og gassdetektor alarm". A space doesn't count if the list gives the words a second
    reading there, as it does before a verb.

Each half is judged by the words around that half, so in "Bytt brann og gass detektor" the command
doesn't count for "gass detektor". A question about the hyphen closes a doubtful space only where
there would otherwise be no compound, as in "brann- og gassdetektor". Answering apart then says no
to the hyphen, and "gass detektor" is asked about next.

**Limits**

- "Brann og gassdetektor feiler" gets no question about a hyphen. Branndetektor isn't listed, and
  "feiler" is listed as a verb, so the only question is about "gassdetektor feiler".
- "Nød" and "høyspent" are trusted as unfinished, though they can stand alone. "Folk i nød og
  livbåten er ute" gets "nød- og", "Fare for høyspent og gasslekkasje" gets "høyspent- og", and
  "Hjelp folk i nød, brann- og redningslaget kommer" gets "nød-,".
- A hanging hyphen doesn't gain the link of a listed compound. "Les dag, natt- og skiftrapport" gets
  "dag-," for "dags-,", and "skift og fastnøkkel" gets "skift-" for "skifte-".
- A missing hyphen gets no mark, not even a hint, on an unlisted word ("tilstands og
  driftsrapport"), or before an unlisted word, an adjective or "og/eller": "drifts og
  tilstandsrapport", "drifts og sikkerhetskritisk utstyr" and "innløps og/eller utløpsventil".

### A series

More words may come before a shared ending, each followed by a comma and a space. They're offered
the hanging hyphen too, just before the comma: "drifts-, vedlikeholds- og beredskapsplan".

- The shared ending is one that the page offers, or one that's written already: a word, a hyphen,
  "og" or "eller", and a compound. That compound may be split, if the page offers to join it.
- Going backward from there, a word belongs to the series if the list reads it as the front of a
  compound, which makes it a noun, a front piece or an abbreviation. Any word that has its hyphen
  belongs too, and is left as it is. Any other word ends the series, and gets no hint for this.
- Each word gets its linking letter and keeps its case. It has its own mark and its own card, with
  the English for the compound that it stands for. Split words that are certain count as one, so
  "Bytt brann vanns, …" gets "brannvanns-," from one card.
- As before "og", the hyphen is certain only after an unfinished word that doesn't end in e. Every
  other word of the series ("olje", "drift", "HMS") gets a question, and so do all of them while the
  shared ending itself is one.
- Leave holds for that one word, and the words before it keep their cards. If the shared ending is
  left apart, there's no series.

**Limits**

- The page can't tell a comma in a series from one that ends a clause, so the correct "Steng ventil,
  drifts- og vedlikeholdsplanen gjelder" gets a question about "ventil".
- An unlisted word hides the words before it. In "sikkerhets, tilstands, drifts- og
  vedlikeholdsplan", nothing is offered until "tilstand" is added or "tilstands" has its hyphen.
- A line end, a dash in place of a hyphen, or a comma with no space after it ends a series too.
- The page must see two pieces in the compound, of which one may be unknown. So there's a series
  before "drifts- og tilstandsrapport", but not before "drifts- og tilstandskart".

### Hints

A word is *unlisted* if the list can't read the whole of it, and it's then joined only by a hint, as
in "Sjekk koblings boks". Hints are counted by themselves, and their cards come last. The page says
"No split compounds found" only when there's no hint either, and Copy counts hints among its "places
still to look at", along with the offers and questions.

- *Small words* are single letters, and the prepositions, conjunctions, articles, pronouns, number
  words, auxiliary verbs and common adjectives and adverbs in site/src/small_words.txt.
- An unlisted word *takes s* if it has six letters or more and ends in -ing, -sjon, -het, -itet,
  -skap, -else or -stand.
- An unlisted word of two to five characters in capitals counts as an abbreviation, unless the other
  word of the pair is in capitals too.

Two neighboring words may get a hint if at least one is unlisted, and neither is small or ignored. A
listed first word must be able to begin a compound. A listed second word must be a noun, with its
own linking letter or none, so "Bytt aksel motors" gets no hint. The second is never an abbreviation,
and never begins with one ("NDT-rapport") or with one letter and a hyphen ("O-ring"). One of these
signs must hold:

1. The first can't stand alone, by the rule for joining without asking or because it takes s and is
   written with it ("tilstands rapport").
2. The first is an abbreviation, and the second is listed ("NDT rapport").
3. They come straight after a listed command or one of that rule's prepositions, and one of them is
   listed ("Bytt aksel tetning").

Words that are in an offer get no hint until that's settled. Where two hints would share a word, the
earlier comes first. A listed first word links as it does in an offer. An unlisted one keeps its
letters, and gains an s if it takes s. Hyphens, three like consonants and case are as in an offer. A
formula such as O2 always takes a hyphen and is never the second word, even among capitals or in
lower case, since "O2MÅLER" would be read as a tag.

| Pick | To |
|-|-|
| **Join** | close that one space. Nothing else takes a hint, not even Mend all. |
| **Leave** | keep that place apart. |
| **Add** | open the form for a new word, filled in with the page's guess. Saving changes no text, and the word is then listed like any other. |
| **Ignore** | get no hint with that word again, in any text or case, even if it's added later. It's ignored as it's written, so "tilstands" and "tilstand" are two. That affects nothing but hints. |

Once a hint is joined, the text is read afresh. If the new word is unlisted, the offers beside it
may differ or go, but a space that wasn't certain is still asked about.

**Limits.** A text with no hints may still have split compounds.

- With no sign there's no hint: "Aksel tetning lekker", "Bytt ny aksel tetning", or "Fjern aksel
  tetning", whose command isn't listed.
- Two unlisted words need the first sign, so "Bytt gitter rist" is missed.
- Any unlisted word that isn't small may be taken for a noun. The correct "Bytt sprukket slange" and
  "Olje fra pumpe lekker" each get a hint.
- An unlisted word's link is a guess from its ending, so "Bytt messing ventil" is offered as
  "messingsventil", which should have no s.
- In capitals an abbreviation looks like any word, so "LEGG VED NDT RAPPORT" is offered as
  "NDTRAPPORT" until NDT is added as an abbreviation.
- A compound whose last piece begins with a lone letter, such as "T-stykke", is always missed.

### Kept places and Undo

Leave, or answering apart, keeps one place in the text apart until you pick **Ask again**.

- Its spaces stay, even if more words are typed beside it or joined to its ends. Keeping a space
  doesn't settle the hyphen of the word after it, so "Test ventil, drifts- og …" asks twice.
- It's forgotten when you type inside those words, or replace a selection that reaches into them,
  even with the same words. Undo brings it back. The answer for a word of a series outlasts a paste
  that only puts a comma in place of its comma.
- The last 200 changes can be undone, until you reload or edit in another tab. Join and Leave are
  one step each. Undo doesn't take back Ignore or Add.

**Limits**

- The selection is only known for typing, pasting and deleting. If a browser extension rewrites the
  text, the two texts are compared, and an answer stays on words that come out the same.
- Clear and Examples don't ask first. They replace the saved text at once, and after a reload it
  can't be brought back.

### Explaining a word

Point at a compound, or at any word of eight letters or more, to see its parts and their English
meanings. The panel under the text does the same for the word at the cursor.

- A word in a hint is explained as it's written. Unknown letters in a long word are shown as
  unknown, and its meaning is called a guess.
- Where a stem that links with s is followed by an s, and the word can be read either way, that s is
  the link. So "redningslag" is redning + s + lag (rescue team), and has no "slag" in it.

**Limits.** Some English is wrong, and isn't called a guess.

- A word that the list reads by accident counts as known. "mannskap" (crew) is "man cabinet", and
  Mend all turns "Oppdater mannskap liste" into "mannskapliste".
- An s is only preferred as the link after a stem that's listed with one, so "vaktslag" is "watch
  stroke". And it's preferred even where the writer left a link out, and meant redning + slag.

### The word list

The list has the stems and their inflected endings, and you edit it on its own tab.

- You can download it as a text file for a colleague to add. If a file has its own version of a word
  that you added or changed, the page asks which to keep.
- Ignored words are saved with the list, and travel in its file as lines such as
  `sprukket; ignored`. They can be seen and removed on the Word list tab, and restoring the starter
  list forgets them.

**Limits**

- A colleague's file may bring back starter words or ignored words that you removed, since the page
  doesn't remember removals.
- Once you've changed the list, it doesn't follow the starter list. If it lacks a starter word, such
  as the verbs "feiler" and "faller", add that word or restore the starter list.

## The proofs, rule by rule

The proofs hold for any text and any word list, but they all leave these to the tests:

- That anything is found, which words get an offer or a hint, and whether the result is good
  Norwegian.
- What the list makes of a word, such as whether it's listed, is a command or an abbreviation, or
  has a linking s.
- That each button gives its own answer, and that the result is shown and saved.
- That the page never crashes.

| Rule | Proved | Only tested |
|-|-|-|
| Words are never joined across punctuation or line ends. | An offer or a hint covers only words and the spaces between them. A word has only letters, accents, digits and inner hyphens, so never a mark such as – or «. | That three spaces separate columns, and that two hyphens end a word. |
| Equipment tags are never altered. | Each tag, as it's described below, is taken whole. No offer or hint covers any of it, or a space beside it. | That letters, dashes and invisible marks outside ASCII, such as Ø and –, hold a tag together. That the mended text has just the same tags when it's read again. |
| Joining keeps the writer's words. | Each answer, and each hint's joined form, is the words that it covers, in order. Where two meet, it may add or drop a final s or e, add a hyphen or drop one of three like consonants, and it may change the case of the second, up to any hyphen in it. The first half of a shared ending, or a word of a series, may change its s or e too, and gets a hyphen. A space that an offered answer keeps is a single, ordinary one. | That it's the right letter, hyphen and case. |
| An answer, or Mend all, changes only its own words. | The new text is the old one with the chosen answer, or every certain offer, in place of its words. It has the same digits, tabs, line ends and ASCII punctuation, apart from hyphens. An offer for an older text is never used. | Undo. |
| The parts shown for a compound spell it exactly. | For any word, the parts are in order, none is empty, and together they are the word. A word that's in no offer is explained as it's written. | That they're the likeliest parts, their meanings, which word the pointer is on, and that the page draws them all. |
| Mend all never drops the writer's s, unless the compound is listed without it or three would meet. | The step that spells a listed word and the next as one keeps an s that ends the first, unless it finds the compound listed or the stem links with e. | The rule as a whole. That takes in which compounds count as listed, that the s after a stem with e is asked about, and hanging hyphens. |
| An s that may be a possessive is asked about. | Nothing. | That only a joined answer closes the space after it, for every listed noun, whole and split. |
| A doubtful space is closed only by the joined answer to a question about it. | A certain offer or an apart answer closes only spaces that the rule under "Joining without asking" allows, and none after an abbreviation that isn't written as it's listed. A joined answer closes at most one more. In a question about a shared ending, each half is judged by itself. | That each half is judged by itself in a certain shared ending too, so that Mend all leaves "Bytt brann vanns og sjø vanns pumpe". That what the rule allows is still joined. That a command counts only up to the first question, so that no answer makes another doubtful space certain. That a hyphen's question closes a doubtful space only to have a compound. |
| A hanging hyphen is certain only after an unfinished word. | The word that gets it doesn't end in e, and the list reads it as the front of a compound and never as a finished word. That holds in a series too. | That a series has only questions while its shared ending is one. |
| A word that has its hyphen never gets another. | A hyphen is only offered to a word that has a space or, in a series, a comma straight after it. No word ends in a hyphen of its own. | That no answers lead to two hyphens in a row. |
| Looking for a series changes nothing in a text that has none. | Unless a word of a series is offered its hyphen, the offers are just what they'd be without looking. | Which words make a series, their meanings, and that one Mend all takes all its certain hyphens. |
| A hint changes the text only when its Join is picked. | Join puts the joined form in place of the hint's two words, and the rest of the text stays. Leave records the place and changes no text. Mend all takes only offers, and no offer has a word of a hint. | That Add and Ignore change no text. |
| Hints never hide or change an offer. | For the same text and remembered places, the offers are the same whatever is hinted at or ignored. | That leaving a hint changes no offer, and that joining one makes no doubtful space certain. |
| A hint has an unlisted word, and no small or ignored one. | All of that, that its second word doesn't begin with one letter and a hyphen, and that no two hints share a word. | Which words are small, the signs, that each pair with a sign gets its hint, and that an ignored word stays so in capitals too. |
| However the questions and hints are answered, they run out. | Nothing. | That each answer leaves fewer spaces and commas to settle, and that a writer who picks what they meant gets it. |
| When both forms make sense, the page shows both meanings and asks. | Mend all touches no question's words. A question's two meanings are never the same text. | Noticing that both forms make sense, that the meanings are right, and showing them. |
| The marks line up with the text. | The marks spell the text, and each offer and hint has a mark of its own kind that holds just its words. | The other marks' kinds, and where they're drawn. |
| An answer is for one place in the text. | Leave, or answering apart, remembers the words that it settles. While they're remembered, no space in them gets an offer or a hint, and a word that was left in a series gets no hyphen. Typing never moves an answer onto different words, unless the saved text was damaged. Given the selection that was replaced, the answers that stay are just those that it didn't reach into. | That the browser's selection is the one that's given, and that Undo brings answers back. That answers outlast typing elsewhere, stay on their own line among lines that read the same, and follow their words through a join or Mend all. |

It's also proved that restoring the starter list takes a yes, and so does the step that replaces
your own words with a file's. The step that adds a file's other words is proved to keep yours. That
a file is added by just those two steps, and the rest of editing the word list, are only tested.

## The code

    stet test       # most page tests need Chromium
    stet prove      # proves the claims
    stet release    # writes the site to site/dist

It's all in site/src. A text is cut into tokens, and `Review` then finds the offers of each phrase,
adds the hyphens of each series, and looks for hints among the words that are left.

| For | Files |
|-|-|
| Cutting up and changing a text | tokens, casing, mending, spans, kept, draft |
| The word list | starter_list.txt, entries, lexicon, small_words (with its .txt) |
| Reading and explaining a word | reading, words, word_cache, compounds, english, lookup |
| Whether two words belong together | grammar, seams, owners, certainty, runs |
| Spelling them as one | joining, hanging |
| The offers of a phrase | offers, shared_endings, proposals (with waiting) |
| The offers of a text | findings, phrases, series, review |
| Hints | unlisted, hints |
| What joining may change, and the longer proofs | spelling, proofs/ |
| State, and how it's saved | desk, saved_draft, word_list, examples |
| Views | app, toolbar, editor (with marks), finding_list, bench, breakdown, list_screen, ignored_words, list_files, entry_dialog |

Each file's tests are beside it, and helpers.tests has what they share. tags.tests and
hint_answers.tests try what answers do to tags and to hints. Three plain readings of a rule share no
code with the page, and are compared with it: models.tests has the one of tags, hints.tests of the
signs, and series.tests of a series. owners.tests tries every noun as an owner, and words.tests adds
an abbreviation for every word that the page knows.

It uses Stet's look, icons, data table, undo, uploads, tabs, dialog, menus, toasts, tooltips,
shortcuts and floating panel. These parts might have fitted, and were left:

- `CodeField` doesn't wrap its lines and has one kind of mark, so the editor is a textarea over a
  marked copy of its text.
- `HoverCard` has to get the pointer's events, which the textarea takes, so the card is a floating
  panel.
- `diff_view` compares two whole texts, and here each change is shown on its card before it's made.
- The ignored words have no columns, so they're a plain list below the data table.
- `panes` has dividers to drag, and these panels size themselves and stack on a phone.
