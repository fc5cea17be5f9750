# Ordsveis

Norwegian writes a compound noun as one word, and people who are used to English often split it.
Ordsveis ("word weld") is an editor for offshore work orders that finds "sikkerhets ventil", offers
"sikkerhetsventil", and explains long compounds piece by piece. It runs in the browser with no
server, and keeps your text and word list there.

    stet run --watch    # serves it at http://127.0.0.1:8080
    stet test           # most page tests need Chromium
    stet release        # writes the site to site/dist

It's written in Stet, whose pages are experimental. It has only been tried in Chromium.

## Using it

- **Write or paste** Norwegian. Orange words belong together, violet ones are questions, and green
  ones are hints, where a word isn't in the list.
- **Join or leave** each one in the list, or press **Mend all** (Ctrl+Enter), which leaves the
  questions and hints to you. The last 200 changes can be undone, until you reload or edit in
  another tab.
- **Point at a compound,** or at any word of eight letters or more, to see its parts and their
  English meanings. The panel under the text does the same for the word at the cursor.
- **Edit the word list** on its own tab. You can download it as a text file for a colleague to add.
  If a file has its own version of a word that you added or changed, the page asks which to keep.

| It handles | Written | Offered |
|-|-|-|
| Linking letters | arbeid tillatelse, sveis søm | arbeidstillatelse, sveisesøm |
| Abbreviations | ESD ventil, H2S alarm | ESD-ventil, H2S-alarm |
| Shared endings | drifts og vedlikeholds plan | drifts- og vedlikeholdsplan |
| A series | drifts, vedlikeholds- og beredskapsplan | drifts-, vedlikeholds- og beredskapsplan |
| Three of a consonant | gass sensor | gassensor |
| Two meanings | Røyk fritt | "smoke freely" or "smoke-free"? |

## When it joins without asking

The page can't understand a sentence, so it has one rule. Where two words seem to belong together,
the space between them is closed without asking only if:

- the word before it can't stand alone. It's written with a linking s ("sikkerhets"), or is a front
  piece that doesn't end in e ("hoved"); or
- the words being joined come straight after a listed command ("Bytt olje filter"); or
- they come straight after a preposition ("på brann pumpe") or begin with an abbreviation as it's
  listed ("H2S alarm"), and the word after the space isn't a listed stem with the ending -er
  ("faller", "prøver").

"Straight after" allows only a space between. The prepositions are av, bak, etter, for, fra, i, med,
mot, over, på, til, under, uten and ved, in any case.

The rule holds for every space, also inside shared endings and questions. Each half of a shared
ending is judged by the words around that half, so in "Bytt brann og gass detektor" the command
doesn't count for "gass detektor".

There are two exceptions, which are described below: the space after an s that may be a possessive,
and the one after an abbreviation that isn't written as it's listed.

Any other such space is *doubtful*. It's a question, with both forms and two different meanings.
Apart, a word that's listed as a command or a verb is read as one. If the first is a noun with a
second job, such as a command, and the second is a verb, Apart gives both readings: "the pump
starts, or pump the starter". Otherwise the page says that they're separate words, and gives the
English for each.

- A doubtful space is closed only by the joined answer to a question about it, and an answer closes
  one at most. So "Brann pumpe starter" takes two questions.
- A question about a hanging hyphen closes one only where there would otherwise be no compound after
  "og" or "eller", as in "brann- og gassdetektor". Answering apart says no to the hyphen, and "gass
  detektor" is asked about next.
- An answer settles only what was asked, and the other doubtful spaces come in their turn. However
  the questions are answered, they run out.

**The rule has limits.** It only looks at the nearest words, so read the list before you press
Mend all.

- It can't see where a phrase ends. The correct "Ved lekkasje lag rapport" (in case of a leak, write
  a report) becomes "Ved lekkasjelagrapport".
- It trusts a command that's also a noun. "Trykk sensor låser seg" (pressure sensor locks up)
  becomes "Trykk sensorlåser seg".
- It trusts "nød" and "høyspent" as front pieces, though they can stand alone. "Folk i nød og
  livbåten er ute" gets "nød- og", "Fare for høyspent og gasslekkasje" gets "høyspent- og", and
  "Hjelp folk i nød, brann- og redningslaget kommer" gets "nød-,".
- It takes a participle in -et for a noun, so "Olje fra tank pumpet til separator" gets
  "tankpumpet".
- It takes "for" as a preposition where it means too, so "for høy spenning" gets "for høyspenning".
- It joins a job title that's rightly two words: "Send til leder vedlikehold" gets
  "ledervedlikehold".
- It doesn't know an e-mail address, so "Send til drifts leder@firma.no" gets
  "driftsleder@firma.no".

## A possessive or a linking s

An s that the list doesn't have as a word's link may be a possessive, so the space after it is
always a question, unless the compound is listed ("livs båt"). Apart keeps the s and the space.

For a split word it's the whole that counts: sjøvann links with s, and arbeidsgiver doesn't. So
"Arbeids givers vurdering" first becomes "Arbeidsgivers vurdering", and then gets its question.

The page can't know every link, so where the list gives a stem none, the joined answer keeps the s
("livsfare"), and the card says that the list doesn't expect it. Hints and hanging hyphens keep it
too. If the compound is listed, that decides, and the card has no such note: "livbåt", but "dags-,"
before "skiftrapport".

**These rules have limits.**

- After a stem that links with s, an s is never taken for a possessive, so "anleggs leder" is
  joined unasked. After a final e it isn't read at all, so "pumpes motor" can only get a hint.
- A wrong s is kept too ("trykksventil"), and a missing one isn't added ("liv fare" gets "livfare").
  A stem that links with e gets its e, so the joined answer for "verns briller" has no s.
- A split owner is only offered if it's a listed compound. In "Følg drifts leders vurdering", only
  "leders vurdering" is asked about, and after Apart, "drifts leders" stays split and unmarked.
- A hanging hyphen doesn't gain the link of a listed compound. "Les dag, natt- og skiftrapport" gets
  "dag-," for "dags-,", and "skift og fastnøkkel" gets "skift-" for "skifte-".

## Abbreviations

An abbreviation may be spelled like another word, as FAT is like "fat" (drum) and AT like "at"
(that).

- Written as it's listed, before a word that isn't in capitals, it's always read as an abbreviation:
  "FAT prosedyre", "FAT-prosedyre", and in a series "FAT, drifts- og …".
- Anywhere else, a listed or small word with the same spelling wins.
- One that isn't written as it's listed is joined only by a question, even after a command ("Bytt
  esd ventil"), and it makes no later space certain.

**These rules have limits.**

- At the end of a sentence or before capitals, the ordinary word wins even where the abbreviation
  was meant. With FAT and AT added, "Bytt olje FAT." gets "oljefat", "FAT PROSEDYRE" is offered as
  "FATPROSEDYRE", and the AT of "AT-SKJEMA" is shown as unknown.
- An ordinary word that's written in capitals for emphasis ("ett FAT olje") is taken for the
  abbreviation.
- A word that's neither listed nor small can't win. With TA added, "Ta prøve" is a question whose
  Apart says "turnaround", and Mend all turns "TA PRØVE" into "TA-PRØVE".

## A series

More words may come before a shared ending, each followed by a comma and a space. They're offered
the hanging hyphen too, just before the comma: "drifts-, vedlikeholds- og beredskapsplan".

- The shared ending is one that the page offers, or one that's written already: a word, a hyphen,
  "og" or "eller", and a compound. That compound may be split, if the page offers to join it.
- Going backward from there, a word belongs to the series if the list reads it as the front of a
  compound, which makes it a noun, a front piece or an abbreviation. Any word that has its hyphen
  belongs too, and is left as it is. Any other word ends the series, and gets no hint for this.
- Each word gets its linking letter and keeps its case. It has its own mark and its own card, with
  the English for the compound that it stands for.
- As before "og", the hyphen is certain only after an unfinished word that doesn't end in e
  ("drifts", "hoved"). After any other ("olje", "drift", "HMS") it's a question, and so it is after
  every word while the shared ending itself is one.
- Leave holds for that one word, until Ask again, and the words before it keep their cards. If the
  shared ending is left apart, there's no series.
- Split words that are certain count as one, so "Bytt brann vanns, …" gets "brannvanns-," from one
  card. Otherwise a word waits for any other offer that it's in, or that decides its linking letter.

**The rule has limits.**

- It can't tell a comma in a series from one that ends a clause, so the correct "Steng ventil,
  drifts- og vedlikeholdsplanen gjelder" gets a question about "ventil".
- An unlisted word hides the words before it. In "sikkerhets, tilstands, drifts- og
  vedlikeholdsplan", nothing is offered until "tilstand" is added or "tilstands" has its hyphen.
- A line end, a dash in place of a hyphen, or a comma with no space after it ends a series too.
- The page must see two pieces in the compound, of which one may be unknown. So there's a series
  before "drifts- og tilstandsrapport", but not before "drifts- og tilstandskart".

## Hints

A word is *unlisted* if the list can't read the whole of it. Where one may be half of a compound, as
in "Sjekk koblings boks", the page gives a hint. Hints are counted by themselves, and their cards
come last. The page says "No split compounds found" only when there's no hint either.

- *Small words* are single letters, and the prepositions, conjunctions, articles, pronouns, number
  words, auxiliary verbs and common adjectives and adverbs in site/src/small_words.txt.
- An unlisted word *takes s* if it has six letters or more and ends in -ing, -sjon, -het, -itet,
  -skap, -else or -stand.
- An unlisted word of two to five characters in capitals counts as an abbreviation, unless the other
  word of the pair is in capitals too.

Two neighboring words may get a hint if at least one is unlisted, and neither is small or ignored. A
listed first word must be able to begin a compound. A listed second word must be a noun, with or
without its linking letter. The second is never an abbreviation, and never begins with one letter
and a hyphen ("O-ring"). One of these signs must hold:

1. The first can't stand alone, by the rule above or because it takes s and is written with it
   ("tilstands rapport").
2. The first is an abbreviation, and the second is listed ("NDT rapport").
3. They come straight after a listed command or one of the rule's prepositions, and one of them is
   listed ("Bytt aksel tetning").

Words that are in an offer get no hint until that's settled. Where two hints would share a word, the
earlier comes first. A listed first word links as it does in an offer. An unlisted one keeps its
letters, and gains an s if it takes s. Hyphens, three like consonants and case are as in an offer.

| Pick | To |
|-|-|
| **Join** | close that one space. Nothing else takes a hint, not even Mend all. |
| **Leave** | keep that place apart, until Ask again. Join and Leave are one Undo step each. |
| **Add** | open the form for a new word, filled in with the page's guess. Saving changes no text, and the word is then listed like any other. |
| **Ignore** | get no hint with that word again, in any text or case. It affects nothing but hints. |

Ignored words are saved with the word list, and travel in its file. They can be seen and removed on
the Word list tab, and restoring the starter list forgets them.

**The signs have limits,** so a text with no hints may still have split compounds.

- With no sign there's no hint: "Aksel tetning lekker", "Bytt ny aksel tetning", or "Fjern aksel
  tetning", whose command isn't listed.
- Two unlisted words need the first sign, so "Bytt gitter rist" is missed.
- There are no hints for shared endings, so "tilstands og driftsrapport" gets no hyphen.
- Any unlisted word that isn't small may be taken for a noun. The correct "Bytt sprukket slange" and
  "Olje fra pumpe lekker" each get a hint.
- An unlisted word's link is a guess from its ending, so "Bytt messing ventil" is offered as
  "messingsventil", which should have no s.
- In capitals an abbreviation looks like any word, so "LEGG VED NDT RAPPORT" is offered as
  "NDTRAPPORT" until NDT is added as an abbreviation.
- A compound whose last piece begins with a lone letter, such as "T-stykke", is always missed.

## The rules that it keeps

An *offer* is an orange card, which is *certain*, or a violet one, which is a question. A hint is no
offer. The proofs hold for any text and any word list, but they all leave these to the tests:

- That anything is found. Which words get an offer or a hint, and whether the result is good
  Norwegian, are only tested.
- What the list makes of a word, such as whether it's listed, is a command or an abbreviation, or
  has a linking s.
- That each button gives its own answer, and that the result is shown and saved.
- That the page never crashes.

REVIEWS.md has what the reviews found. Whatever of that remains is given as a limit here.

| Rule | Proved | Only tested |
|-|-|-|
| Words are never joined across punctuation or line ends. | An offer or a hint covers only words and the spaces between them. A word has only letters, accents, digits and inner hyphens, so never a mark such as – or «. | That three spaces separate columns, and that two hyphens end a word. |
| Equipment tags are never altered. | Each tag, as it's described below, is taken whole. No offer or hint covers any of it, or a space beside it. | That letters, dashes and invisible marks outside ASCII, such as Ø and –, hold a tag together. That the mended text has just the same tags when it's read again. |
| Joining keeps the writer's words. | Each answer, and each hint's joined form, is the words that it covers, in order. Where two meet, it may add or drop a final s or e, add a hyphen or drop one of three like consonants, and it may change the case of the second, up to any hyphen in it. The first half of a shared ending, or a word of a series, may change its s or e too, and gets a hyphen. A space that an offered answer keeps is a single, ordinary one. | That it's the right letter, hyphen and case. |
| An answer, or Mend all, changes only its own words. | The new text is the old one with the chosen answer, or every certain offer, in place of its words. It has the same digits, tabs, line ends and ASCII punctuation, apart from hyphens. An offer for an older text is never used. | Undo. |
| The parts shown for a compound spell it exactly. | For any word, the parts are in order, none is empty, and together they are the word. A word that's in no offer is explained as it's written. | That they're the likeliest parts, their meanings, which word the pointer is on, and that the page draws them all. |
| Mend all never drops the writer's s, unless the compound is listed without it or three would meet. | The step that spells a listed word and the next as one keeps an s that ends the first, unless it finds the compound listed or the stem links with e. | The rule as a whole. That takes in which compounds count as listed, that the s after a stem with e is asked about, and hanging hyphens. |
| An s that may be a possessive is asked about. | Nothing. | That only a joined answer closes the space after it, for every listed noun, whole and split. |
| A doubtful space is closed only by the joined answer to a question about it. | A certain offer or an apart answer closes only spaces that the rule under "When it joins without asking" allows, and none after an abbreviation that isn't written as it's listed. A joined answer closes at most one more. In a question about a shared ending, each half is judged by itself. | That each half is judged by itself in a certain shared ending too, so that Mend all leaves "Bytt brann vanns og sjø vanns pumpe". That what the rule allows is still joined. That a command counts only up to the first question, so that no answer makes another doubtful space certain. That a hyphen's question closes a doubtful space only to have a compound. |
| A hanging hyphen is certain only after an unfinished word. | The word that gets it doesn't end in e, and the list reads it as the front of a compound and never as a finished word. That holds in a series too. | That a series has only questions while its shared ending is one. |
| A word that has its hyphen never gets another. | A hyphen is only offered to a word that has a space or, in a series, a comma straight after it. No word ends in a hyphen of its own. | That no answers lead to two hyphens in a row. |
| Looking for a series changes nothing in a text that has none. | Unless a word of a series is offered its hyphen, the offers are just what they'd be without looking. | Which words make a series, their meanings, and that one Mend all takes all its certain hyphens. |
| A hint changes the text only when its Join is picked. | Join puts the joined form in place of the hint's two words, and the rest of the text stays. Leave records the place and changes no text. Mend all takes only offers, and no offer has a word of a hint. | That Add and Ignore change no text. |
| Hints never hide or change an offer. | For the same text and remembered places, the offers are the same whatever is hinted at or ignored. | That leaving a hint changes no offer, and that joining one makes no doubtful space certain. |
| A hint has an unlisted word, and no small or ignored one. | All of that, that its second word doesn't begin with one letter and a hyphen, and that no two hints share a word. | Which words are small, the signs, that each pair with a sign gets its hint, and that an ignored word stays so in capitals too. |
| However the questions and hints are answered, they run out. | Nothing. | That each answer leaves fewer spaces and commas to settle, and that a writer who picks what they meant gets it. |
| When both forms make sense, the page shows both meanings and asks. | Mend all touches no question's words. A question's two meanings are never the same text. | Noticing that both forms make sense, that the meanings are right, and showing them. |
| The marks line up with the text. | The marks spell the text, and each offer and hint has a mark of its own kind that holds just its words. | The other marks' kinds, and where they're drawn. |
| An answer is for one place in the text. | Leave, or answering apart, remembers the words that it settles. While they're remembered, no space in them gets an offer or a hint, and a word that was left in a series gets no hyphen. Typing never moves an answer onto different words, unless the saved text was damaged. Given the selection that was replaced, the answers that stay are just those that it didn't reach into. | That the browser's selection is the one that's given, and that Undo brings answers back. That answers outlast typing elsewhere, stay on their own line among lines that read the same, and follow their words through a join or Mend all. |

It's also proved that restoring the starter list takes a yes, and so does the step that replaces
your own words with a file's. The step that adds a file's other words is proved to keep yours. That
a file is added by just those two steps, and the rest of editing the word list, are only tested.

## Choices where the brief is silent

- A tag is any run of letters, digits and `- / . _ : +` that has a digit or an underscore, since
  tags follow many schemes. It goes from the run's first letter or digit to its last. Any dash, a
  minus sign, and an invisible mark such as a soft hyphen hold it together too. H2S, CO2, CH4, N2
  and O2 are words. A tag has no spaces, so "Steng 21 ESD ventil" gets "21 ESD-ventil", and "Bytt
  olje PUMPE 21" gets "oljepumpe 21".
- A tab, or three spaces or more, separates columns, so nothing is joined across it.
- "Shared endings" is read as the hanging hyphen of "olje- og gassindustri". It's only offered
  around "og" and "eller", and in a series before them. After a word that ends in e it's a question,
  as in "Pumpen står i reserve og brannpumpen går". Inflected endings are in the word list.
- Two meanings come from the list. A word that's a noun and also a command, a verb, an adjective or
  an amount is asked about, unless the sentence rules one reading out. A command before a compound,
  as in "Test brannpumpen", is taken as a command.
- If the list would give both answers the same meaning, the one apart is reworded or labeled.
- In the rule, two spaces or a no-break space count as a space. "Starter" and "lager" count as stems
  with -er, though they're also listed whole. "Filter" doesn't, and nor does a compound that isn't
  listed, such as "flensbolter".
- A command or a preposition counts only before the first of the words that seem to belong together,
  and only up to the first question among them. So "pumpe" is no command in "Har brann pumpe motor
  spenning?". That holds once the question is answered too: after "Ved feil melding lag rapport" has
  got its "feilmelding", the rest is still asked about, though it would be certain if pasted afresh.
- Offers that share a word come one at a time. Words also wait if their linking letter depends on an
  earlier question ("vanns pumpe" in "Reserve sjø vanns pumpe"), and so does the second half of a
  shared ending while the first has a doubtful space. The word after a split owner or a certain
  shared ending begins no question until that has been joined or left. A space whose words no longer
  seem to belong together after an answer stays open, and isn't asked about.
- Answering apart for "sjø vanns pumpe" leaves both spaces, since the s is then no link, and "vanns
  pumpe" is asked about next.
- Answering apart leaves one ordinary space, even where there were two or a no-break space.
- In a hint, a formula such as O2 always takes a hyphen and is never the second word, even among
  capitals or in lower case, since "O2MÅLER" would be read as a tag. As in an offer, the second word
  doesn't begin with an abbreviation either ("NDT-rapport").
- A word is ignored as it's written, so "tilstands" and "tilstand" are two. It stays ignored if it's
  added later. In the list's file it's a line such as `sprukket; ignored`. Undo doesn't take back
  Ignore or Add.
- Once a hint is joined, the text is read afresh. If the new word is unlisted, the offers beside it
  may differ or go, but a space that wasn't certain is still asked about.
- A word in a hint is explained as it's written. Copy's "places still to look at" counts offers,
  questions and hints.
- A hint's second word may have only its own linking letter, so "Bytt aksel motors" gets none.
- An answer is for one place in the text. It's forgotten when you type inside those words, or
  replace a selection that reaches into them, even with the same words, and Undo brings it back.
  Until then its spaces stay, even if more words are typed beside it or joined to its ends. Keeping
  a space doesn't settle the hyphen of the word after it, so "Test ventil, drifts- og …" asks twice.
- The answer for a word of a series outlasts a paste that only puts a comma in place of its comma.
- The selection is only known for typing, pasting and deleting. If a browser extension rewrites the
  text, the two texts are compared, and an answer stays on words that come out the same.
- Where a stem that links with s is followed by an s, and the word can be read either way, that s is
  the link. So "redningslag" is redning + s + lag (rescue team), and has no "slag" in it.
- An unlisted word is joined only by its hint. Unknown letters in a long word are shown as unknown,
  and its meaning is called a guess.
- Clear and Examples don't ask first. They replace the saved text at once, and after a reload it
  can't be brought back.
- Pasted text isn't tidied. A word isn't recognized if its å came as an a and a separate ring, and a
  soft hyphen makes one word count as two.
- A colleague's file may bring back starter words or ignored words that you removed, since the page
  doesn't remember removals.

## What it can't do

It has a few hundred stems and a little grammar, so it asks about many words that a reader would be
sure of, such as "Brann pumpe lekker". No Norwegian speaker has checked the starter list or the
small words.

Some split compounds get no mark, and the page then says "No split compounds found":

- those that end in a plain word: "natt skiftet", "funksjons testet" and "vedlikeholds fritt";
- a missing hyphen before an unlisted word, an adjective or "og/eller": "drifts og
  tilstandsrapport", "drifts og sikkerhetskritisk utstyr" and "innløps og/eller utløpsventil";
- "H₂S alarm", with a subscript.

Some English is wrong, and isn't called a guess:

- A word that the list reads by accident counts as known. "mannskap" (crew) is "man cabinet", and
  Mend all turns "Oppdater mannskap liste" into "mannskapliste".
- An s is only preferred as the link after a stem that's listed with one, so "vaktslag" is "watch
  stroke". And it's preferred even where the writer left a link out, and meant redning + slag.
- Both of Apart's readings are given even where one is nonsense ("the start cools"), and a verb is
  only read as one if it's listed. A word list that was changed before "feiler" and "faller" came
  into the starter list doesn't have them until they're added or the starter list is restored.

The whole text is checked at each keystroke. That took about 150 ms for 32 KB with 750 findings, so
it suits a work order better than a manual.

## The code

It's all in site/src, with each file's tests beside it. models.tests has a plain reading of the
rule for tags, which the scanner is compared with, hints.tests has one of the signs, and
series.tests has one of a series. seams.tests tries every noun as an owner, and words.tests adds an
abbreviation for every word that the page knows.

| For | Files |
|-|-|
| Cutting up and changing a text | tokens, casing, mending, spans, draft |
| The word list | starter_list.txt, entries, lexicon |
| Explaining a word | reading, compounds, english, lookup |
| Finding what to join | words, grammar, seams, certainty, runs, joining, shared_endings, series, offers, proposals, review |
| Hints | small_words, unlisted, hints |
| What joining may change, and the longer proofs | spelling, proofs/ |
| State | desk, word_list |
| Views | app, toolbar, editor (with marks), finding_list, bench, breakdown, list_screen, ignored_words, list_files, entry_dialog |

It uses Stet's look, icons, data table, undo, uploads, tabs, dialog, menus, toasts, tooltips,
shortcuts and floating panel. These parts might have fitted, and were left:

- `CodeField` doesn't wrap its lines and has one kind of mark, so the editor is a textarea over a
  marked copy of its text.
- `HoverCard` has to get the pointer's events, which the textarea takes, so the card is a floating
  panel.
- `diff_view` compares two whole texts, and here each change is shown on its card before it's made.
- The ignored words have no columns, so they're a plain list below the data table.
- `panes` has dividers to drag, and these panels size themselves and stack on a phone.
