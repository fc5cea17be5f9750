import test_tabs { BrowserTab, css, open_tab }

pub const field = "Norwegian text"

pub fn open_with(text: Str) -> BrowserTab {
  tab = open_tab("/")
  tab.type(field, "")
  if text != "" { tab.paste(field, text) }
  tab
}

// The words of each hint's card, as they stand in the text.
pub fn hinted(tab: BrowserTab) -> List<Text> { tab.texts(css(".hint del")) }

pub fn status(tab: BrowserTab) -> List<Text> { tab.texts(css(".findings [role=status]")) }

// Both answers to each question, the one apart first.
pub fn choices(tab: BrowserTab) -> List<Text> { tab.texts(css(".choice b")) }

pub fn kept_places(tab: BrowserTab) -> List<Text> { tab.texts(css(".findings footer")) }
