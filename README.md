# Ordsveis

Norwegian writes a compound noun as one word, and people who are used to English often split it.
Ordsveis ("word weld") is an editor for offshore work orders that finds "sikkerhets ventil", offers
"sikkerhetsventil", and explains long compounds piece by piece. It runs in the browser with no
server, and keeps your text and word list there.

    stet run --watch    # serves it at http://127.0.0.1:8080
    stet test           # most page tests need Chromium
    stet release        # writes the site to site/dist

It's written in Stet, whose pages are experimental. It has only been tried in Chromium.

## Questions for the owner

Each of these says what the page does today. The first three can spoil a text, so they should be
settled before a release.

1. **Should the rule for joining without asking also hold inside shared endings and questions?**
   Mend all turns "Innløps og utløps ventil feiler" into "Innløps- og utløpsventilfeiler", and
   neither answer leaves the correct "Feil ventil låser" as it is. If it did, "Brann pumpe starter"
   would take two questions instead of one.
2. **Should the rule trust fewer words?** A command that's also a noun counts, so Mend all turns
   "Trykk sensor feiler" (pressure sensor fails) into "Trykk sensorfeiler". So does "nød", which can
   stand alone: "Folk i nød og livbåten er ute" gets "nød- og". These could be questions.
3. **Are your tags ever written with spaces, or without a digit?** Those aren't seen as tags, so
   "Steng 21 ESD ventil" gets "21 ESD-ventil", and "Bytt olje PUMPE 21" gets "oljepumpe 21".
   Protecting every word beside a number would also hide "Arbeids ordre 48213".
4. **Should Clear and Examples ask first?** They replace the saved text at once, and after a reload
   it can't be brought back.
5. **Should pasted text be tidied?** A word isn't recognized if its å came as an a and a separate
   ring, and a soft hyphen makes one word count as two. Tidying would change characters that nobody
   asked to change.
6. **Should a colleague's file bring back starter words that were removed?** It does, since the page
   doesn't remember removals.
7. **Should answering apart keep two spaces, or a no-break space?** It leaves one ordinary space.

## Using it

- **Write or paste** Norwegian. Orange words belong together, and violet ones are questions.
- **Join or leave** each one in the list, or press **Mend all** (Ctrl+Enter), which leaves the
  questions to you. The last 200 changes can be undone, until you reload or edit in another tab.
- **Point at a compound,** or at any word of eight letters or more, to see its parts and their
  English meanings. The panel under the text does the same for the word at the cursor.
- **Edit the word list** on its own tab. You can download it as a text file for a colleague to add.
  If a file has its own version of a word that you added or changed, the page asks which to keep.

| It handles | Written | Offered |
|-|-|-|
| Linking letters | arbeid tillatelse, sveis søm | arbeidstillatelse, sveisesøm |
| Abbreviations | ESD ventil, H2S alarm | ESD-ventil, H2S-alarm |
| Shared endings | drifts og vedlikeholds plan | drifts- og vedlikeholdsplan |
| Three of a consonant | gass sensor | gassensor |
| Two meanings | Røyk fritt | "smoke freely" or "smoke-free"? |

## When it joins without asking

The page can't understand a sentence, so it has one rule. Where two words seem to belong together,
the space between them is closed without asking only if:

- the word before it can't stand alone. It's written with a linking s ("sikkerhets"), or is a front
  piece that doesn't end in e ("hoved"); or
- the words being joined come straight after a listed command ("Bytt olje filter"); or
- they come straight after a preposition ("på brann pumpe") or begin with an abbreviation
  ("H2S alarm"), and the word after the space isn't a listed stem with the ending -er ("faller",
  "prøver").

"Straight after" allows only a space between. The prepositions are av, bak, etter, for, fra, i, med,
mot, over, på, til, under, uten and ved, in any case.

Any other such space is a question, with both forms and two different meanings. Apart, a word that's
listed as a command or a verb is read as one. Otherwise the page says that they're separate words,
and gives the English for each. Where questions share a word, they come one at a time.

**The rule has a limit.** It only looks at the nearest words, and can't see where a phrase ends. So
Mend all still turns the correct "Ved lekkasje lag rapport" (in case of a leak, write a report) into
"Ved lekkasjelagrapport". Read the list before you press it.

Two kinds of offer are made before the rule is applied, and take in all the neighbors that seem to
belong to them:

- A shared ending. "Innløps og utløps ventil feiler" is certain, and loses its verb.
- A question about a word that the list gives two meanings. Both answers to "Brann pumpe starter"
  have "Brannpumpe", which is right. Both answers to "Feil ventil låser" have "ventillåser", which
  isn't.

## The rules that it keeps

The proofs hold for any text and any word list. They're about calls that return, so that nothing
panics is only tested. They don't say that anything is found: which words are offered, and whether
that's good Norwegian, are only tested.

| Rule | Proved | Only tested |
|-|-|-|
| Words are never joined across punctuation or line ends. | An offer covers only words and the spaces between them. A word has only letters, accents, digits and inner hyphens, so never a mark such as – or «. | That three spaces separate columns, and that two hyphens end a word. |
| Equipment tags are never altered. | Each tag, as it's described below, is taken whole. No offer covers any of it, or a space beside it. | That letters, dashes and invisible marks outside ASCII, such as Ø and –, hold a tag together. That the mended text has just the same tags when it's read again. |
| Joining keeps the writer's words. | Each answer is the words that it covers, in order. Where two meet, it may add or drop a final s or e, add a hyphen or drop one of three like consonants, and it may change the case of the second, up to any hyphen in it. The first half of a shared ending may change its s or e too, and gets a hyphen. A space that an offered answer keeps is a single, ordinary one. | That it's the right letter, hyphen and case. |
| An answer, or Mend all, changes only its own words. | The new text is the old one with the chosen answer, or every certain offer, in place of its words. It has the same digits, tabs, line ends and ASCII punctuation, apart from hyphens. The offers that are used are for that very text. | That each button gives its own answer, and that the new text is shown and saved. |
| The parts shown for a compound spell it exactly. | For any word, the parts are in order, none is empty, and together they are the word. A word that's in no offer is explained as it's written. | That they're the likeliest parts, their meanings, which word the pointer is on, and that the page draws them all. |
| Mend all closes only the spaces that the rule above, or a certain shared ending, allows. | Each space in a certain offer meets the rule above, judged by the text's own words. The one exception is an offer that keeps "og" or "eller" apart, after words that the list can only read as the front of a compound, and that don't end in e. The rule isn't claimed of the spaces inside that. | What the list makes of one word: whether it has a linking s, or is a front piece, a command, an abbreviation or a stem with -er. That what the rule allows is still joined. |
| When both forms make sense, the page shows both meanings and asks. | Mend all touches no question's words. A question's two meanings are never the same text. | Noticing that both forms make sense, that the meanings are right, and showing them. |
| The marks line up with the text. | The marks spell the text, and each offer has a mark of its own kind that holds just its words. | The other marks' kinds, and where they're drawn. |
| An answer is for one place in the text. | Answering apart records its place, and no offer covers a space in a place that's remembered. After typing, each answer that's still remembered is on the same letters as one before, if all their places were within the text. | That answers outlast typing elsewhere, stay on their own line among lines that read the same, and follow their words through a join or Mend all. |

It's also proved that the starter list is only restored after a yes, and that a file's words only
replace yours after one. Undo, saving, the rest of editing the word list and everything on the screen
are only tested.

## Choices where the brief is silent

- A tag is any run of letters, digits and `- / . _ : +` that has a digit or an underscore, since tags
  follow many schemes. It goes from the run's first letter or digit to its last. Any dash, a minus
  sign, and an invisible mark such as a soft hyphen hold it together too. H2S, CO2, CH4, N2 and O2
  are words.
- A tab, or three spaces or more, separates columns, so nothing is joined across it.
- "Shared endings" is read as the hanging hyphen of "olje- og gassindustri". It's only offered
  around "og" and "eller", and never across a comma. After a word that ends in e it's a question,
  as in "Pumpen står i reserve og brannpumpen går". Inflected endings are in the word list.
- Two meanings come from the list. A word that's a noun and also a command, a verb, an adjective or
  an amount is asked about, unless the sentence rules one reading out. A command before a compound,
  as in "Test brannpumpen", is taken as a command.
- If the list would give both answers the same meaning, the one apart is reworded or labeled.
- In the rule, two spaces or a no-break space count as a space. "Starter" and "lager" count as stems
  with -er, though they're also listed whole. "Filter" doesn't, and nor does a compound that isn't
  listed, such as "flensbolter".
- A command or a preposition counts only before the first of the words that seem to belong together,
  and only up to the first question among them. So "pumpe" is no command in "Har brann pumpe motor
  spenning?".
- An answer is for one place in the text, and is forgotten when you type inside those words. Until
  then its spaces stay, even if more words are typed beside it or joined to its ends.
- Only listed stems and abbreviations are joined. Unknown letters in a long word are shown as
  unknown, and its meaning is called a guess.

## What it can't do

It has a few hundred stems and a little grammar, so it asks about many words that a reader would be
sure of, such as "Brann pumpe lekker". No Norwegian speaker has checked the starter list.

The whole text is checked at each keystroke. That took about 150 ms for 32 KB with 750 findings, so
it suits a work order better than a manual.

## The code

It's all in site/src, with each file's tests beside it. models.tests has a plain reading of the
rule for tags, which the scanner is compared with.

| For | Files |
|-|-|
| Cutting up and changing a text | tokens, casing, mending, spans, draft |
| The word list | starter_list.txt, entries, lexicon |
| Explaining a word | reading, compounds, english, lookup |
| Finding what to join | words, grammar, seams, certainty, joining, shared_endings, offers, proposals, review |
| What joining may change, and the longer proofs | spelling, proofs/ |
| State | desk, word_list |
| Views | app, toolbar, editor (with marks), finding_list, bench, breakdown, list_screen, list_files, entry_dialog |

It uses Stet's look, icons, data table, undo, uploads, tabs, dialog, menus, toasts, tooltips,
shortcuts and floating panel. These parts might have fitted, and were left:

- `CodeField` doesn't wrap its lines and has one kind of mark, so the editor is a textarea over a
  marked copy of its text.
- `HoverCard` has to get the pointer's events, which the textarea takes, so the card is a floating
  panel.
- `diff_view` compares two whole texts, and here each change is shown on its card before it's made.
- `panes` has dividers to drag, and these panels size themselves and stack on a phone.
