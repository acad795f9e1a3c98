// Helpers for the page tests. A tab's clock starts on Monday 1 March 2027, at 09:00.
import json { Json }
import test_tabs { BrowserTab, css, open_blank_tab, open_tab, wait }
import time { Date }
import ./rules/entry { Entry }
import ./rules/fixtures { at, february, finished, full_time_from, march, worked }
import ./rules/logbook { Logbook }
import ./rules/minutes { Time, per_day }

pub fn open_with(log: Logbook) -> BrowserTab {
  tab = open_tab("/")
  store_log(tab, log)
  tab
}

// These have to come before any other wait.
pub fn open_empty_at(today: Date, now: Time) -> BrowserTab {
  tab = open_blank_tab()
  wait(1m * (time.days_between(march(1), today) * per_day + now - at(900)))
  tab.visit("/")
  tab
}

pub fn open_at(today: Date, now: Time, log: Logbook) -> BrowserTab {
  tab = open_empty_at(today, now)
  store_log(tab, log)
  tab
}

// This is spelled apart from state.stet's, since a change there would lose every saved log.
pub const log_key = "flexible-hours"

// Returns what the page stores for a log, given the log's JSON.
pub fn wrapped(log: Str) -> Text { "\{\"log\":{log}}" }

// These are another tab's saves. A tab that the browser has put to sleep doesn't hear of one.
pub fn store_text(tab: BrowserTab, text: Str?, is_heard: Bool = true) {
  tab.store(:unsent, log_key, text, is_heard: is_heard)
}

pub fn store_log(tab: BrowserTab, log: Logbook, is_heard: Bool = true) {
  store_text(tab, wrapped(json.encode(log)), is_heard: is_heard)
}

pub fn erase_unheard(tab: BrowserTab) { store_text(tab, none, is_heard: false) }

pub fn stored_text(tab: BrowserTab) -> Text? { tab.stored(:unsent, log_key) }

data Stored is Json { log: Logbook? = none }

pub fn stored_log(tab: BrowserTab) -> Logbook? {
  json.try_decode<Stored>(try stored_text(tab))?.log
}

pub fn choose_backup(tab: BrowserTab, contents: [u8]) {
  tab.add_file("backup.json", "application/json", contents)
  tab.type(css("input[type=file]"), "backup.json")
}

// Asking for the layout moves a test from the simulated browser to Chromium. There a press lands on
// whatever is under it, and a date field holds what's being typed.
pub fn use_real_browser(tab: BrowserTab) { _ = tab.bounding_box(css("html")) }

pub fn shown(tab: BrowserTab, selector: Str) -> Text { tab.texts(css(selector)).join(" | ") }

pub fn balance(tab: BrowserTab) -> Text { shown(tab, "#balance .figure") }

pub fn tile(date: Date) -> Text { ".day[data-date='{date}']" }

// It begins on Monday 22 February with +9h, and the week adds 1h 35m, of which 35m is forfeited.
pub fn busy_week() -> Logbook {
  var log = full_time_from(february(22), opening: 540)
  log.write(february(22), worked([800, 1200, 1230, 1730]))
  log.write(february(23), worked([800, 1200, 1220, 1610]))
  log.write(february(24), Entry.whole_day(:holiday))
  log.write(february(25), Entry {
    afternoon: :leave,
    shift: finished([800, 1210]),
    note: "Dentist",
  })

  log.write(february(26), Entry.whole_day(:leave))
  log.write(february(27), worked([1000, 1045]))
  log
}
