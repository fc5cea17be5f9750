import test_tabs { BrowserTab, css, open_tab, role }
import ./helpers { field, hinted, open_with }

with test_tabs

const order = "Bytt sprukket slange. Fjern olje fra SPRUKKET RØR. Sjekk koblings boks."

fn ignored(tab: BrowserTab) -> List<Text> {
  tab.click(role(:tab, "Word list"))
  tab.texts(css(".ignored span"))
}

fn hints(tab: BrowserTab) -> List<Text> {
  tab.click(role(:tab, "Editor"))
  hinted(tab)
}

test "an ignored word gets no hint in any case or text, even after a reload" {
  tab = open_with(order)
  expect ignored(tab).is_empty() and hints(tab).size == 3
  tab.click(each("Ignore sprukket", "Ignore SPRUKKET"))
  expect hints(tab) == ["koblings boks"] and tab.value(field) == order
  tab.reload()
  expect ignored(tab) == ["sprukket"] and hints(tab) == ["koblings boks"]
  tab.type(field, "på ventil Sprukket, på ventil hette")
  expect hints(tab) == ["ventil hette"]
}

test "removing the word, or restoring the starter list, brings its hints back" {
  tab = open_with(order)
  tab.click("Ignore sprukket")
  tab.click(role(:tab, "Word list"))
  for button in each("Remove sprukket (ignored)", "Restore the starter list,Restore").split(',') {
    tab.click(button)
  }

  expect ignored(tab).is_empty() and tab.is_disabled("Restore the starter list")
  expect hints(tab) == ["sprukket slange", "SPRUKKET RØR", "koblings boks"]
}

test "a double click ignores only one word" {
  tab = open_with("på aksel tetning, på syrer pumpe")
  tab.double_click("Ignore aksel")
  expect ignored(tab) == ["aksel"]
}

test "what's ignored in one tab is ignored in another, and neither loses the other's word" {
  first = open_with(order)
  second = open_tab("/")
  first.click("Ignore sprukket")
  second.click("Ignore boks")
  expect hints(first).is_empty() and ignored(second) == ["boks", "sprukket"]
}

test "a list that was saved before words could be ignored still opens" {
  tab = open_with("på syre gjerde")
  entry = `{"spelling":"gjerde","kind":"noun","link":"bare","meaning":"fence"}`
  tab.store(:local, "word-list", `{"entries":[` + entry + "]}")
  tab.reload()
  expect tab.texts(css(".hint li > span")) == ["syre is unknown", "gjerde: fence"]
}
