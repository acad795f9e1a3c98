// Helpers for the page tests. A tab's clock starts on Monday 1 March 2027, at 09:00.
import json
import test_tabs { BrowserTab, css, open_tab }
import ./rules/logbook { Logbook }

pub fn open_with(log: Logbook) -> BrowserTab {
  tab = open_tab("/")
  tab.store(:unsent, "flexible-hours", "\{\"log\":{json.encode(log)}}")
  tab
}

pub fn shown(tab: BrowserTab, selector: Str) -> Text { tab.texts(css(selector)).join(" | ") }

pub fn balance(tab: BrowserTab) -> Text { shown(tab, "#balance .figure") }
