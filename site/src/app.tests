import test_tabs { css, open_tab }
import ./helpers { field, status }

with test_tabs

test "a new visitor sees a work order with its mistakes marked" {
  tab = open_tab("/")
  expect tab.texts(css(".marks .mark-split")) == [
    "Arbeids ordre",
    "hoved dekk",
    "sikkerhets ventil",
    "ESD ventil",
    "trykk kammer",
    "drifts og vedlikeholds plan",
  ]
  expect tab.texts(css(".marks .mark-question")) == ["Test ventil", "arbeid tillatelse"]
  expect tab.texts(css(".marks .mark-tag")) == ["48213", "21-PSV-1034", "21-XV-2210"]
}

test "the marks follow what's typed, and the text outlasts a reload" {
  tab = open_tab("/")
  tab.type("Norwegian text", "Bytt olje filter")
  expect tab.texts(css(".marks .mark-split")) == ["olje filter"]
  tab.reload()
  expect tab.value("Norwegian text") == "Bytt olje filter"
}

test "both screens fit a phone, even with a very long word" {
  tab = open_tab("/")
  tab.resize(360, 740)
  tab.paste("Norwegian text", " {"sikkerhets".repeat(12)} ventil")
  tab.paste("Norwegian text", ", på {"syre".repeat(20)} pumpe")
  expect not tab.overflows_horizontally(css("html"))
  tab.click("Ignore {"syre".repeat(20)}")
  tab.click("Word list")
  expect not tab.bounding_box("Change -a (ending)").overlaps(tab.bounding_box("Remove -a (ending)"))
  expect not tab.overflows_horizontally(css("html"))
}

test "saved text that can't be read gives way to the example and the starter list" {
  tab = open_tab("/")
  for key in ["draft", "word-list"] { tab.store(:local, key, "not JSON") }
  tab.reload()
  expect tab.count(css(".marks .mark-split")) == 6 and tab.count(css(".marks .mark-question")) == 2
}

test "no run of clicks, typing and reloads breaks the page" {
  set_time_limit(120s)
  open_tab("/").run_random_steps(80)
}

test "the work order in README.md is mended as it's shown there" {
  rest = "Test ventil før oppstart.\nSjekk koblings boks."
  tab = open_tab("/")
  tab.click("Clear")
  tab.paste(
    field,
    "Bytt olje filter på 21-PA-001.\nSteng ESD ventil og les drifts og vedlikeholds plan.\n{rest}",
  )
  expect status(tab) == ["3 to join, 1 question for you, 1 hint"]
  tab.click("Mend all")
  done = "Bytt oljefilter på 21-PA-001.\nSteng ESD-ventil og les drifts- og vedlikeholdsplan."
  expect tab.value(field) == "{done}\n{rest}" and status(tab) == ["1 question for you, 1 hint"]
  expect tab.is_visible("Testventil: test valve") and tab.is_visible("boks is unknown")
  tab.click("Test ventil: test the valve")
  tab.click("Join koblings boks")
  expect tab.value(field) == "{done}\nTest ventil før oppstart.\nSjekk koblingsboks."
  expect status(tab) == ["Nothing left"]
}
