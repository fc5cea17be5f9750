import ./entries { read_list, starter }
import ./helpers { starter_lexicon }
import ./words { Word }

fn parts(word: Str) -> Text {
  explain(starter_lexicon, word).parts.map(part => part.text).join("|")
}

fn meaning(word: Str) -> Text { explain(starter_lexicon, word).meaning }

test "a compound is explained in its own letters" {
  expect parts("Nødavstengningsventilene") == "Nød|avstengning|s|ventil|ene"
  expect meaning("Nødavstengningsventilene") == "the emergency shutdown valves"
  expect parts("H2S-alarm") == "H2S|-|alarm" and meaning("H2S-alarm") == "hydrogen sulfide alarm"
}

test "a compound that's listed whole has its own meaning, and still shows its pieces" {
  expect parts("skiftenøkler") == "skifte|nøkl|er"
    and meaning("skiftenøkler") == "adjustable wrenches"
  expect parts("frifallivbåten") == "fri|fal|liv|båt|en"
  expect meaning("frifallivbåten") == "the free fall lifeboat"
  expect parts("tilbakeslagsventil") == "tilbake|slag|s|ventil"
}

test "of the starter list's entries, only the real compounds are split" {
  split = starter.map(entry => parts(entry.spelling)).filter(shown => shown.has('|'))
  expect split == [
    "arbeid|s|giver", "brann|vann", "brønn|hode", "dag|s|rapport", "fall|sikring", "fast|nøkkel",
    "fri|fall", "hav|bunn", "høy|spenning", "høy|trykk", "jul|e|tre", "lav|trykk", "liv|båt",
    "moment|nøkkel", "olje|industri", "reserve|del", "sjekk|liste", "sjø|vann", "skifte|nøkkel",
    "start|knapp", "stige|rør", "tilbake|melding", "tilbake|slag", "tilbake|slag|s|ventil",
    "tom|gang", "trykk|avlastning", "trykk|måler", "tryk|knapp", "vern|e|ombud", "brann|farlig",
    "gass|fri", "røyk|fritt", "vann|tett",
  ]
}

test "an s that may be a link or begin the next stem is the link" {
  expect parts("redningslag") == "redning|s|lag" and meaning("redningslag") == "rescue team"
  expect parts("beredskapslaget") == "beredskap|s|lag|et"
  expect meaning("tilbakeslagsventil") == "check valve"
}

// With these, the reading that takes the s for the next stem can have fewer stems.
const s_lexicon = Lexicon(
  starter + ["slagverktøy", "stank", "sluke"].map(spelling => Entry {
    spelling,
    kind: :noun,
    meaning: "thing",
  })
)

test "after any stem that links with s, the s is its link if a word can follow it" {
  set_time_limit(120s)
  (before, after) =
    each(("", ""), ("", "ene"), ("", "s"), ("", "sverktøy"), ("nød", "verktøy"), ("", "plangjerde"))
  var misread = List<Text>()
  for stem in starter.filter(entry => entry.link == :s) {
    for next in ["lag", "lager", "vei", "tank", "luke", "ventil"] {
      if not Word.alone(s_lexicon, "{next}{after.trim_suffix("gjerde")}").is_known(s_lexicon) {
        continue
      }

      word = "{before}{stem.spelling}s{next}{after}"
      shown = explain(s_lexicon, word).parts.map(part => part.text).join("|")
      if not shown.contains("|s|{next[..3]}") { misread.push(shown) }
    }
  }

  expect misread == []
}

test "where an s can't be the link, the word is read with its link left out" {
  expect parts("driftstans") == "drift|stans" and meaning("sjøvannsystem") == "seawater system"
  expect parts("sikkerhetsystemboks") == "sikkerhet|system|boks"
}

test "a word that's only partly listed is a guess" {
  expect parts("sikkerhetsgjerde") == "sikkerhet|s|gjerde"
    and meaning("sikkerhetsgjerde") == "safety …"
  expect explain(starter_lexicon, "sikkerhetsgjerde").has_unknown_parts()
  expect not explain(starter_lexicon, "sikkerhetssele").has_unknown_parts()
}

expect parts("kontrollert") == "kontrollert" and meaning("kontrollert") == "checked"
expect meaning("Kontroller") == "check"
expect meaning("nødbatterier") == "emergency batteries"
expect meaning("risikoanalyser") == "risk analyses"
expect meaning("rømningsveiene") == "the escape routes"
expect meaning("brannpumpens") == "the fire pump's"

test "an ending's meaning needn't use the blank" {
  lexicon = Lexicon(read_list("rør; noun; ; pipe\net; ending; ; definite\nene; ending; ; all ...s"))
  expect explain(lexicon, "røret").meaning == "pipe (definite)"
  expect explain(lexicon, "rørene").meaning == "all pipes"
}

test "any word can be explained" (picks: List<u16>, stray: Text) {
  word = picks.map(pick => starter[pick % starter.size].spelling).join("") + stray
  expect explain(starter_lexicon, word).parts.map(part => part.text).join("") == word
}
