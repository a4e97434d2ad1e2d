// Helpers for the page tests.
import json
import test_tabs { BrowserTab, css, open_tab }
import ./rules/register { Register }

pub fn open_with(saved: Register, address: Str) -> BrowserTab {
  tab = open_tab(address)
  tab.store(:unsent, "register", json.encode(saved))
  tab.reload()
  tab
}

pub fn texts(tab: BrowserTab, selector: Str) -> List<Text> { tab.texts(css(selector)) }
