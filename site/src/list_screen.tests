import test_tabs { BrowserTab, css, open_tab, role }
import ./helpers { field, open_with, status }

with test_tabs

fn search_list(tab: BrowserTab, word: Str) {
  tab.click(role(:tab, "Word list"))
  tab.type(css("input[type=search]"), word)
}

fn offers(tab: BrowserTab) -> List<Text> {
  tab.click(role(:tab, "Editor"))
  tab.texts(css("ins"))
}

fn fill_in(tab: BrowserTab, norwegian: Str, english: Str) {
  tab.type(role(:field, "Norwegian"), norwegian)
  tab.type(role(:field, "English"), english)
}

test "the table shows an entry's meaning, kind and link" {
  tab = open_tab("/")
  search_list(tab, "vedlikehold")
  expect tab.texts(css("tbody td"))[..4] == ["vedlikehold", "maintenance", "Noun", "-s-"]
}

test "an added stem is used at once, and outlasts a reload" {
  tab = open_with("på fortøyning vinsj")
  expect offers(tab).is_empty()
  tab.click(role(:tab, "Word list"))
  tab.click("Add a word")
  fill_in(tab, "Fortøyning", "mooring")
  tab.type(css("dialog select[aria-label='Linking letter']"), "s")
  tab.click("Save")
  tab.reload()
  expect offers(tab) == ["fortøyningsvinsj"]
  expect tab.texts(css(".finding .meaning")) == ["mooring winch"]
}

test "an unknown piece can be added from the bench" {
  tab = open_with("sikkerhetsgjerde")
  tab.click("Add “gjerde” to the word list")
  expect tab.is_focused(role(:field, "English"))
  tab.type(role(:field, "English"), "fence")
  tab.click("Save")
  expect tab.texts(css(".bench .sense")) == ["safety fence"]
}

test "the form says what's wrong, and forgets what was canceled" {
  tab = open_tab("/")
  tab.click(role(:tab, "Word list"))
  tab.click("Add a word")
  for (norwegian, english, message) in [
    ("", "pump", "Write the Norwegian word."),
    ("P-101", "pump", "That looks like an equipment tag, and tags are never changed."),
    ("gjerde", "", "Write what it means in English."),
    ("Ventil", "vent", "The list already has “ventil” as that kind of word."),
  ] {
    fill_in(tab, norwegian, english)
    tab.click("Save")
    expect tab.texts(css("dialog [role=alert]")) == [message]
  }

  tab.click("Cancel")
  tab.click("Add a word")
  expect tab.value(role(:field, "Norwegian")) == ""
}

test "changing an entry's spelling leaves no trace of the old one" {
  tab = open_with("i olje vifte, i olje viftehjul")
  search_list(tab, "vifte")
  tab.click("Change vifte (noun)")
  expect tab.value(role(:field, "English")) == "fan"
  fill_in(tab, "viftehjul", "impeller")
  tab.click("Save")
  expect offers(tab) == ["oljeviftehjul"]
}

test "a removed ending is no longer read, until it's put back" {
  tab = open_with("i olje pumpa")
  search_list(tab, "-a")
  tab.click("Remove -a (ending)")
  expect offers(tab).is_empty()
  tab.click("Put it back")
  expect offers(tab) == ["oljepumpa"]
}

test "the editor's keys do nothing to a text that can't be seen" {
  tab = open_with("i olje filter")
  tab.click(role(:tab, "Word list"))
  tab.press("ctrl+enter")
  expect offers(tab) == ["oljefilter"] and tab.value(field) == "i olje filter"
}

test "an added abbreviation is one in a series, and the ordinary word at the end of a sentence" {
  tab = open_with("Les FAT, drifts og vedlikeholds plan. Bytt olje FAT.")
  tab.click(role(:tab, "Word list"))
  tab.click("Add a word")
  fill_in(tab, "FAT", "factory acceptance test")
  tab.type(css("dialog select[aria-label='Kind']"), "abbreviation")
  tab.click("Save")
  tab.click(role(:tab, "Editor"))
  tab.click("Mend all")
  expect tab.value(field) == "Les FAT, drifts- og vedlikeholdsplan. Bytt oljefat."
  expect status(tab) == ["1 question for you"]
  expect tab.is_visible("FAT-: factory acceptance test plan")
}
