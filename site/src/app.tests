import test_tabs { css, open_tab }

with test_tabs

test "a new visitor sees a work order with its mistakes marked" {
  tab = open_tab("/")
  expect tab.texts(css(".marks .mark-split")) == [
    "Arbeids ordre", "hoved dekk", "sikkerhets ventil", "ESD ventil", "trykk kammer",
    "drifts og vedlikeholds plan", "arbeid tillatelse",
  ]
  expect tab.texts(css(".marks .mark-question")) == ["Test ventil"]
  expect tab.texts(css(".marks .mark-tag")) == ["48213", "21-PSV-1034", "21-XV-2210"]
}

test "the marks follow what's typed, and the text outlasts a reload" {
  tab = open_tab("/")
  tab.type("Norwegian text", "Bytt olje filter")
  expect tab.texts(css(".marks .mark-split")) == ["olje filter"]
  tab.reload()
  expect tab.value("Norwegian text") == "Bytt olje filter"
}
