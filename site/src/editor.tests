import test_tabs { BrowserTab, css, open_tab, wait }
import ./helpers { choices, field, kept_places, open_with, status }

with test_tabs

// Moves the pointer to the middle of a mark, where it's really over the textarea.
fn point_at_mark(tab: BrowserTab, text: Str) {
  mark = tab.bounding_box(css(".marks span", text: text))
  area = tab.bounding_box(field)
  tab.point_at(field, mark.x + mark.width / 2.0 - area.x, mark.y + mark.height / 2.0 - area.y)
}

fn card(tab: BrowserTab, selector: Str) -> List<Text> { tab.texts(css(".word-card {selector}")) }

test "hovering over a compound shows its parts and their meanings" {
  tab = open_tab("/")
  point_at_mark(tab, "nødavstengningssystemet")
  expect card(tab, ".letters") == ["nød", "avstengning", "s", "system", "et"]
  expect card(tab, ".gloss") == ["emergency", "shutdown", "link", "system", "the …"]
  expect card(tab, ".sense") == ["the emergency shutdown system"]

  point_at_mark(tab, "21-PSV-1034")
  expect tab.count(css(".word-card")) == 0
}

test "hovering over split words shows them joined, and where a stem lost a letter" {
  tab = open_tab("/")
  point_at_mark(tab, "trykk kammer")
  expect card(tab, "b") == ["trykkammer"] and card(tab, ".letters") == ["tryk", "kammer"]
  expect card(tab, ".source") == ["from trykk"]
  point_at_mark(tab, "drifts og vedlikeholds plan")
  expect card(tab, ".letters") == ["drift", "s", "-", "vedlikehold", "s", "plan"]
}

test "a long word that isn't all listed is shown as a guess" {
  tab = open_with("Se sikkerhetsgjerdet og rekkverket")
  point_at_mark(tab, "sikkerhetsgjerdet")
  expect card(tab, ".letters") == ["sikkerhet", "s", "gjerdet"]
  expect card(tab, ".sense") == ["safety … (a guess)"]
  point_at_mark(tab, "rekkverket")
  expect card(tab, ".sense") == ["isn’t in the word list"]
}

test "a hint has its own mark, and its words are still explained as they're written" {
  tab = open_with("Bytt eksport oljepumpe og hoved dekk")
  expect tab.texts(css(".marks .mark-hint")) == ["eksport oljepumpe"]
  expect tab.count(css(".legend .mark-hint")) == 1
  word = tab.bounding_box(css(".mark-hint .mark-compound"))
  area = tab.bounding_box(field)
  tab.point_at(field, word.x + 9.0 - area.x, word.y + 9.0 - area.y)
  expect card(tab, ".letters") == ["olje", "pumpe"]
  tab.reload()
  expect tab.texts(css(".bench b")) == ["oljepumpe"]
}

test "the card goes when the writer types or moves away" {
  tab = open_tab("/")
  point_at_mark(tab, "kontrollrommet")
  expect tab.count(css(".word-card")) == 1
  tab.press_in(field, "a")
  expect tab.count(css(".word-card")) == 0
  point_at_mark(tab, "høytrykksseparatoren")
  tab.hover("Mend all")
  expect tab.count(css(".word-card")) == 0
}

test "the bench shows the longest compound, and then the word at the caret" {
  tab = open_tab("/")
  expect tab.texts(css(".bench b")) == ["nødavstengningssystemet"]

  // The letters before it take two bytes each, which would put a careless caret a word too early.
  tab.type(field, "{"øæå ".repeat(6)}livbåt, juletre, rør")
  expect tab.texts(css(".bench b")) == ["rør"]
  point_at_mark(tab, "juletre")
  tab.pointer_down()
  tab.pointer_up()
  expect tab.texts(css(".bench .letters")) == ["jul", "e", "tre"]
  for _ in 0..7 { tab.press("left") }
  expect tab.texts(css(".bench .letters")) == ["liv", "båt"]
}

test "the bench shows the word that was just joined" {
  tab = open_with("Sjekk arbeid tillatelse for nødavstengningssystemet.")
  tab.click("Join arbeid tillatelse")
  expect tab.texts(css(".bench .letters")) == ["arbeid", "s", "tillatelse"]
}

fn is_in_window(tab: BrowserTab, target: Str) -> Bool { 100.0 < tab.bounding_box(target).y < 780.0 }

test "clicking split words brings their card into view" {
  tab = open_with("{"i olje filter, ".repeat(30)}i gass tank")
  point_at_mark(tab, "gass tank")
  tab.pointer_down()
  tab.pointer_up()
  wait(1s)
  expect tab.texts(css(".current ins")) == ["gasstank"] and is_in_window(tab, css(".current"))
}

test "a card's line brings its words into view" {
  tab = open_with("{"linje\n".repeat(40)}i gass tank{"\nlinje".repeat(40)}")
  tab.scroll_by(css(".paper"), 0.0, -9000.0)
  expect not is_in_window(tab, css(".marks .mark-split"))
  tab.click("Line 41")
  wait(1s)
  expect is_in_window(tab, css(".marks .mark-split"))
}

test "an answer outlasts a line that's pasted above it and starts the same way" {
  tab = open_with("Sikkerhets ventil")
  tab.click("Leave Sikkerhets ventil")
  tab.press_in(field, "ctrl+home")
  tab.paste(field, "Se her.\n")
  expect tab.value(field) == "Se her.\nSikkerhets ventil" and tab.texts(css("ins")).is_empty()
}

test "an answer goes with its line, and doesn't pass to the same words on the next" {
  tab = open_with("Røyk fritt\nRøyk fritt")
  tab.click(css(".finding:first-of-type .choice", showing: "smoke freely"))
  tab.press_in(field, "ctrl+home")
  tab.press("shift+down")
  tab.press("delete")
  expect tab.value(field) == "Røyk fritt"
    and tab.texts(css(".mark-question[data-token]")) == ["Røyk fritt"]
}

const one_place = "You kept 1 place apart. Ask again"

test "an answer doesn't pass to a text that's pasted over it, and Undo brings it back" {
  (first, second) = ("Røyk fritt på dekk.", "Røyk fritt område rundt helikopterdekket.")
  tab = open_with(first)
  tab.click("Røyk fritt: smoke freely")
  tab.press_in(field, "ctrl+a")
  tab.paste(field, second)
  expect tab.texts(css(".choice span")) == ["smoke freely", "smoke-free"]
  expect kept_places(tab).is_empty()
  tab.click("Undo")
  expect tab.value(field) == first and status(tab) == ["Nothing left"]
  tab.click("Redo")
  expect tab.value(field) == second and status(tab) == ["1 question for you"]
  tab.reload()
  expect tab.value(field) == second and status(tab) == ["1 question for you"]
}

test "pasting over one line forgets its answer, and not the other line's" {
  tab = open_with("Røyk fritt på dekk.\nSjekk liste over avvik.")
  tab.click("Røyk fritt: smoke freely")
  tab.click("Sjekk liste: check the list")
  for key in ["ctrl+end", "shift+home"] { tab.press_in(field, key) }
  tab.paste(field, "Sjekk liste for livbåtøvelsen ligger hos verneombudet.")
  expect choices(tab) == ["Sjekk liste", "Sjekkliste"]
  expect kept_places(tab) == [one_place]
}

test "pasting the very same text forgets its answer, as a step of its own to undo" {
  tab = open_with("Røyk fritt")
  tab.click("Røyk fritt: smoke freely")
  for key in ["ctrl+end", ".", "ctrl+a"] { tab.press_in(field, key) }
  tab.paste(field, "Røyk fritt.")
  expect status(tab) == ["1 question for you"]
  tab.click("Undo")
  expect tab.value(field) == "Røyk fritt." and kept_places(tab) == [one_place]
}

// The text is pasted over itself, so only the selection tells which answers are to go. Each line
// has ten letters, and the selections begin and end before, inside and after them.
test "whatever is pasted over, just the answers that it reached into are forgotten" {
  set_time_limit(120s)
  text = "Tank vifte\nTank vifte\nTank vifte"
  tab = open_with(text)
  for _ in 0..3 {
    tab.click(css(".finding:first-of-type .choice", showing: "separate words"))
  }

  cuts = [0, 4, 10, 11, 20, 22]
  for at, start in cuts {
    for end in cuts[at + 1..] {
      tab.press_in(field, "ctrl+home")
      for step in 0..end {
        tab.press(if step < start { "right" } else { "shift+right" })
      }

      tab.paste(field, text[start..end])
      reached = [0, 1, 2].filter(line => start < 11 * line + 10 and 11 * line < end)
      expect (start, end, tab.texts(css(".finding .line")))
        == (start, end, reached.map(line => "Line {line + 1}"))
      if not reached.is_empty() { tab.click("Undo") }
      expect tab.value(field) == text and status(tab) == ["Nothing left"]
    }
  }
}

test "a letter that's typed over itself forgets its word's answer" {
  tab = open_with("Røyk fritt")
  tab.click("Røyk fritt: smoke freely")
  for key in ["ctrl+end", "shift+left", "t"] { tab.press_in(field, key) }
  expect tab.value(field) == "Røyk fritt" and status(tab) == ["1 question for you"]
}
