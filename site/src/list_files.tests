import test_tabs { BrowserTab, css, open_tab, role }
import ./helpers { field, hinted, open_with }

with test_tabs

fn load(tab: BrowserTab, contents: [u8]) {
  tab.click(role(:tab, "Word list"))
  tab.add_file("words.txt", "text/plain", contents)
  tab.type(css("input[type=file]"), "words.txt")
}

fn meanings(tab: BrowserTab) -> List<Text> {
  tab.click(role(:tab, "Editor"))
  tab.texts(css(".finding .meaning"))
}

test "a file adds to the list, and the download has its words" {
  tab = open_with("i olje gjerde, i olje filter")
  load(tab, "gjerde; noun; ; fence\nfilter; noun; ; strainer\nolje; noun; ; oil")
  expect tab.is_visible("Added or changed 2 words.")
  tab.click("Download the list")
  lines = tab.downloads()[0].text().lines().map(line => "{line}")
  expect lines.has("gjerde; noun; ; fence") and lines.has("sikkerhet; noun; s; safety")
  expect meanings(tab) == ["oil fence", "oil strainer"]
}

test "a file with a bad line adds nothing" {
  tab = open_with("i olje gjerde")
  load(tab, "gjerde; noun; ; fence\nport; noun; x; gate")
  expect tab.is_visible("Nothing was added. Line 2: The linking letter is s, e or nothing.")
  expect meanings(tab).is_empty()
}

test "the starter list comes back only after a yes" {
  tab = open_with("i olje filter")
  load(tab, "filter; noun; ; strainer")
  tab.click("Restore the starter list")
  tab.click("Cancel")
  expect meanings(tab) == ["oil strainer"]
  tab.click(role(:tab, "Word list"))
  tab.click("Restore the starter list")
  tab.click("Restore")
  expect tab.is_disabled("Restore the starter list") and meanings(tab) == ["oil filter"]
}

test "a colleague's list doesn't silently undo someone's own changes" {
  tab = open_with("i olje gjerde, i olje filter")
  load(tab, "filter; noun; ; strainer")
  load(tab, "filter; noun; ; filter\ngjerde; noun; ; fence")
  tab.press("escape")
  expect tab.is_visible("Added or changed 1 word.")
  expect meanings(tab) == ["oil fence", "oil strainer"]
}

test "a file replaces someone's own words once they've said so" {
  tab = open_with("i olje filter")
  load(tab, "filter; noun; ; strainer")
  load(tab, "filter; noun; ; sieve\ngjerde; noun; ; fence")
  expect tab.is_visible("Replace 1 word that you added or changed?")
  expect tab.is_visible(
    "The file has its own version of “filter”. Its other words are added either way."
  )
  tab.click("Replace")
  expect tab.is_visible("Added or changed 2 words.") and meanings(tab) == ["oil sieve"]
}

test "ignored words travel in the file, and are added to a colleague's own" {
  order = "Bytt sprukket slange. Fjern olje fra SPRUKKET RØR. Sjekk koblings boks."
  tab = open_with(order)
  tab.click("Ignore sprukket")
  tab.click(role(:tab, "Word list"))
  tab.click("Download the list")

  fresh = open_tab("/", browser: "colleague")
  fresh.type(field, "{order} Bytt rusten bolt.")
  fresh.click("Ignore rusten")
  expect hinted(fresh).size == 3
  load(fresh, tab.downloads()[0].text())
  expect fresh.is_visible("Added or changed 0 words. Ignoring 1 more word.")
  fresh.click(role(:tab, "Editor"))
  expect hinted(fresh) == ["koblings boks"]
}

test "a file with a bad line ignores nothing" {
  tab = open_with("Bytt sprukket slange")
  load(tab, "sprukket; ignored\nto ord; ignored")
  expect tab.is_visible("Nothing was added. Line 2: Only a single word can be ignored.")
  tab.click(role(:tab, "Editor"))
  expect hinted(tab) == ["sprukket slange"]
}

test "a file that isn't UTF-8 adds nothing" {
  tab = open_tab("/")
  latin_1_oe: List<u8> = [0xf8]
  load(tab, concat(["gjerde; noun; ; fence\nr", latin_1_oe, "r; noun; ; tube"]))
  expect tab.is_visible("That file isn’t UTF-8 text, so nothing was added.")
  expect tab.is_disabled("Restore the starter list")
}

test "the question about replacing someone's own words names only the first eight" {
  nouns = ["aksel", "boks", "gjerde", "hette", "kart", "lampe", "ring", "rist", "sil", "syre"]
  tab = open_tab("/")
  for meaning in ["mine", "theirs"] {
    load(tab, nouns.map(noun => "{noun}; noun; ; {meaning}\n").join(""))
  }

  named = "“aksel”, “boks”, “gjerde”, “hette”, “kart”, “lampe”, “ring”, “rist” and 2 more"
  expect tab.is_visible("Replace 10 words that you added or changed?")
  expect tab.is_visible(
    "The file has its own version of {named}. Its other words are added either way."
  )
  tab.click("Keep mine")
  expect tab.is_visible("Added or changed 0 words.")
}
