import test_tabs { BrowserTab, css, role }
import ./helpers { open_with }

with test_tabs

fn load(tab: BrowserTab, contents: Str) {
  tab.click(role(:tab, "Word list"))
  tab.add_file("words.txt", "text/plain", contents.bytes)
  tab.type(css("input[type=file]"), "words.txt")
}

fn meanings(tab: BrowserTab) -> List<Text> {
  tab.click(role(:tab, "Editor"))
  tab.texts(css(".finding .meaning"))
}

test "a file adds to the list, and the download has its words" {
  tab = open_with("i olje gjerde, i olje filter")
  load(tab, "gjerde; noun; ; fence\nfilter; noun; ; strainer\nolje; noun; ; oil")
  expect tab.is_visible("Added or changed 2 words.")
  tab.click("Download the list")
  lines = tab.downloads()[0].text().lines().map(line => "{line}")
  expect lines.has("gjerde; noun; ; fence") and lines.has("sikkerhet; noun; s; safety")
  expect meanings(tab) == ["oil fence", "oil strainer"]
}

test "a file with a bad line adds nothing" {
  tab = open_with("i olje gjerde")
  load(tab, "gjerde; noun; ; fence\nport; noun; x; gate")
  expect tab.is_visible("Nothing was added. Line 2: The linking letter is s, e or nothing.")
  expect meanings(tab).is_empty()
}

test "the starter list comes back only after a yes" {
  tab = open_with("i olje filter")
  load(tab, "filter; noun; ; strainer")
  tab.click("Restore the starter list")
  tab.click("Cancel")
  expect meanings(tab) == ["oil strainer"]
  tab.click(role(:tab, "Word list"))
  tab.click("Restore the starter list")
  tab.click("Restore")
  expect tab.is_disabled("Restore the starter list") and meanings(tab) == ["oil filter"]
}

test "a colleague's list doesn't silently undo someone's own changes" {
  tab = open_with("i olje gjerde, i olje filter")
  load(tab, "filter; noun; ; strainer")
  load(tab, "filter; noun; ; filter\ngjerde; noun; ; fence")
  tab.press("escape")
  expect tab.is_visible("Added or changed 1 word.")
  expect meanings(tab) == ["oil fence", "oil strainer"]
}

test "a file replaces someone's own words once they've said so" {
  tab = open_with("i olje filter")
  load(tab, "filter; noun; ; strainer")
  load(tab, "filter; noun; ; sieve\ngjerde; noun; ; fence")
  expect tab.is_visible("Replace 1 word that you added or changed?")
  expect tab.is_visible(
    "The file has its own version of “filter”. Its other words are added either way."
  )
  tab.click("Replace")
  expect tab.is_visible("Added or changed 2 words.") and meanings(tab) == ["oil sieve"]
}
