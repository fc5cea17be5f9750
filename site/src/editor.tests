import test_tabs { BrowserTab, css, open_tab }
import ./helpers { field, open_with }

with test_tabs

// Moves the pointer to the middle of a mark, where it's really over the textarea.
fn point_at_mark(tab: BrowserTab, text: Str) {
  mark = tab.bounding_box(css(".marks span", text: text))
  area = tab.bounding_box(field)
  tab.point_at(field, mark.x + mark.width / 2.0 - area.x, mark.y + mark.height / 2.0 - area.y)
}

fn card(tab: BrowserTab, selector: Str) -> List<Text> { tab.texts(css(".word-card {selector}")) }

test "hovering over a compound shows its parts and their meanings" {
  tab = open_tab("/")
  point_at_mark(tab, "nødavstengningssystemet")
  expect card(tab, ".letters") == ["nød", "avstengning", "s", "system", "et"]
  expect card(tab, ".gloss") == ["emergency", "shutdown", "link", "system", "the …"]
  expect card(tab, ".sense") == ["the emergency shutdown system"]

  point_at_mark(tab, "21-PSV-1034")
  expect tab.count(css(".word-card")) == 0
}

test "hovering over split words shows them joined, and where a stem lost a letter" {
  tab = open_tab("/")
  point_at_mark(tab, "trykk kammer")
  expect card(tab, "b") == ["trykkammer"] and card(tab, ".letters") == ["tryk", "kammer"]
  expect card(tab, ".source") == ["from trykk"]
}

test "a long word that isn't all listed is shown as a guess" {
  tab = open_with("Se sikkerhetsgjerdet og rekkverket")
  point_at_mark(tab, "sikkerhetsgjerdet")
  expect card(tab, ".letters") == ["sikkerhet", "s", "gjerdet"]
  expect card(tab, ".sense") == ["safety … (a guess)"]
  point_at_mark(tab, "rekkverket")
  expect card(tab, ".sense") == ["isn’t in the word list"]
}

test "the card goes when the writer types or moves away" {
  tab = open_tab("/")
  point_at_mark(tab, "kontrollrommet")
  expect tab.count(css(".word-card")) == 1
  tab.press_in(field, "a")
  expect tab.count(css(".word-card")) == 0
  point_at_mark(tab, "høytrykksseparatoren")
  tab.hover("Mend all")
  expect tab.count(css(".word-card")) == 0
}

test "the bench shows the longest compound, and then the word at the caret" {
  tab = open_tab("/")
  expect tab.texts(css(".bench b")) == ["nødavstengningssystemet"]

  // The letters before it take two bytes each, which would put a careless caret a word too early.
  tab.type(field, "{"øæå ".repeat(6)}livbåt, juletre, rør")
  expect tab.texts(css(".bench b")) == ["rør"]
  point_at_mark(tab, "juletre")
  tab.pointer_down()
  tab.pointer_up()
  expect tab.texts(css(".bench .letters")) == ["jul", "e", "tre"]
  for _ in 0..7 { tab.press("left") }
  expect tab.texts(css(".bench .letters")) == ["liv", "båt"]
}

test "the bench shows the word that was just joined" {
  tab = open_tab("/")
  tab.click("Join arbeid tillatelse")
  expect tab.texts(css(".bench .letters")) == ["arbeid", "s", "tillatelse"]
}
