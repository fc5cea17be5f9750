import test_tabs { css, open_tab, wait }
import ./helpers { choices, field, open_with }

with test_tabs

test "Mend all is one step to undo and redo" {
  tab = open_with("i olje filter, i gass tank")
  tab.press_in(field, "ctrl+enter")
  expect tab.value(field) == "i oljefilter, i gasstank"
  tab.click("Undo")
  expect tab.value(field) == "i olje filter, i gass tank"
  tab.click("Redo")
  expect tab.value(field) == "i oljefilter, i gasstank" and tab.is_disabled("Redo")
}

test "the keys undo one step, in the text and outside it" {
  tab = open_with("i olje filter, i gass tank")
  tab.click("Join olje filter")
  tab.click("Leave gass tank")
  tab.press("ctrl+z")
  expect tab.texts(css("ins")) == ["gasstank"]
  tab.press_in(field, "ctrl+z")
  expect tab.value(field) == "i olje filter, i gass tank"
  tab.press_in(field, "ctrl+shift+z")
  expect tab.value(field) == "i oljefilter, i gass tank" and tab.texts(css("ins")) == ["gasstank"]
}

test "typing is undone in bursts" {
  tab = open_with("")
  for text in ["r", "rø", "rør"] { tab.type(field, text) }
  wait(2s)
  for text in ["røre", "røret"] { tab.type(field, text) }
  tab.click("Undo")
  expect tab.value(field) == "rør"
  tab.click("Undo")
  expect tab.value(field) == ""
}

test "typing that starts by writing a letter over itself is still a step of its own" {
  tab = open_with("i olje filter")
  tab.click("Mend all")
  tab.press_in(field, "end")
  for key in ["shift+left", "r", "e"] { tab.press(key) }
  expect tab.value(field) == "i oljefiltere"
  tab.click("Undo")
  expect tab.value(field) == "i oljefilter"
}

test "whatever came before, Undo takes back just the burst of typing that followed it" {
  set_time_limit(120s)
  tab = open_with("i olje filter")
  match each("Mend all", "Leave olje filter", "undo", "reload", "pause") {
    "undo" => for button in ["Mend all", "Undo"] { tab.click(button) }
    "reload" => tab.reload()
    "pause" => {
      tab.type(field, "i gass filter")
      wait(2s)
    }
    button => tab.click(button)
  }

  before = tab.value(field)
  tab.press_in(field, "end")
  for key in each("e t", "shift+left r e t").words() { tab.press(key) }
  expect tab.value(field) == "{before}et" and tab.is_disabled("Redo")
  tab.press("ctrl+z")
  expect tab.value(field) == before
}

test "choosing an example or clearing can be undone" {
  tab = open_with("Min egen tekst")
  tab.click("Examples")
  tab.click("A shift log in capitals")
  expect tab.texts(css("ins")) == ["H2S-ALARM", "STARTBATTERI", "INNLØPS- OG UTLØPSVENTIL"]
  expect choices(tab) == [
    "NATT SKIFT", "NATTSKIFT", "PROSESS OMRÅDE", "PROSESSOMRÅDE", "GASS SENSOR", "GASSENSOR",
    "BRANN PUMPE", "BRANNPUMPE", "TOM GANG", "TOMGANG",
  ]
  tab.click("Clear")
  expect tab.value(field) == "" and tab.is_focused(field) and tab.is_disabled("Copy")
  tab.click("Undo")
  tab.click("Undo")
  expect tab.value(field) == "Min egen tekst"
}

test "Copy copies the text, and says if some of it is still open" {
  tab = open_with("i olje filter")
  tab.click("Copy")
  expect tab.copied() == "i olje filter"
    and tab.is_visible("Copied, with 1 place still to look at.")
  tab.click("Mend all")
  tab.click("Copy")
  expect tab.copied() == "i oljefilter" and tab.is_visible("Copied.")
}

test "Copy counts hints among the places to look at" {
  tab = open_with("Bytt olje filter. Sjekk koblings boks.")
  tab.click("Copy")
  expect tab.is_visible("Copied, with 2 places still to look at.")
  tab.click("Mend all")
  tab.click("Copy")
  expect tab.is_visible("Copied, with 1 place still to look at.")
  tab.click("Join koblings boks")
  tab.click("Copy")
  expect tab.is_visible("Copied.")
}

test "two tabs share the text, and neither can undo the other's work" {
  first = open_with("i olje filter")
  second = open_tab("/")
  second.click("Mend all")
  expect first.value(field) == "i oljefilter" and first.is_disabled("Undo")
  first.type(field, "i oljefilter, i gass tank")
  expect second.texts(css("ins")) == ["gasstank"] and second.is_disabled("Undo")
}

test "Ctrl+Y redoes Mend all, in the text and outside it" {
  tab = open_with("Bytt olje filter")
  for button in ["Mend all", "Undo"] { tab.click(button) }
  expect tab.value(field) == "Bytt olje filter"
  tab.press_in(each(field, "Undo"), "ctrl+y")
  expect tab.value(field) == "Bytt oljefilter"
  tab.click("Clear")
  expect tab.is_visible("There’s no word to take apart yet.")
}
