import ./draft { Draft }
import ./entries { starter }
import ./helpers { starter_lexicon }

fn apart_meaning(text: Str) -> Text {
  Draft { text }.review(starter_lexicon).findings.first()?.offer.apart?.meaning else "no question"
}

test apart_meaning {
  "Pumpe starter ikke."     => "the pump starts, or pump the starter"
  "Sjekk at pumpe stopper." => "the pump stops, or pump the stopper"
  "Pumpe feiler."           => "the pump fails, or pump the faults"
  "Trykk faller."           => "the pressure falls, or press the falls"
  "Start kjøler."           => "the start cools, or start the cooler"
  "Motor feiler."           => "the motor fails"
  "Stenge kjøler."          => "close the cooler"
  "Motors feiler."          => "the motor's faults"
}

test "a question about any noun and any verb has the verb's reading, and the command's if it has one" {
  set_time_limit(120s)
  (lead, rest) = each(("", " ikke."), ("Sjekk at ", "."), ("Den er ny og ", "."))
  verbs = starter.filter(entry => entry.kind == :verb)
  var missed = List<Text>()
  for noun in starter.filter(entry => entry.kind == :noun) {
    for verb in verbs {
      words = "{noun.spelling} {verb.spelling}"
      review = Draft { text: "{lead}{words}{rest}" }.review(starter_lexicon)
      apart = review.findings.first()?.offer.apart else continue
      if not apart.meaning.contains("the {noun.meaning} {verb.meaning}") { missed.push(words) }
      if starter_lexicon.find(noun.spelling, :command) is some(command) and lead == "" {
        expect apart.meaning.contains("{command.meaning} the ")
      }
    }
  }

  expect missed == []
}
