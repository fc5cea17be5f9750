import test_tabs { BrowserTab, open_tab }

pub const field = "Norwegian text"

pub fn open_with(text: Str) -> BrowserTab {
  tab = open_tab("/")
  tab.type(field, "")
  if text != "" { tab.paste(field, text) }
  tab
}
