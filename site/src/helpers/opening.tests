// Opens a rhythm in the page: from its storage, from the library or from a file.
import json
import test_tabs { BrowserTab, css, open_tab }
import ../rules/rhythm { Rhythm }

pub fn open_with(rhythm: Rhythm) -> BrowserTab {
  tab = open_tab("/")
  tab.store(:unsent, "rhythm", json.encode(rhythm))
  tab.reload()
  tab
}

// Its sinus beats come every 800 ms, and take 80 ms to cross each tier.
pub fn open_healthy() -> BrowserTab { open_with(Rhythm {}) }

// `label` is that of a card, such as "Open saved Tuesday", or else "New rhythm".
pub fn open_from_library(tab: BrowserTab, label: Str) {
  tab.click("Library")
  tab.click(label)
}

pub fn open_example(title: Str) -> BrowserTab {
  tab = open_tab("/")
  open_from_library(tab, "Open {title}")
  tab
}

// The library has to be showing already.
pub fn choose_file(tab: BrowserTab, name: Str, contents: [u8]) {
  tab.add_file(name, "application/json", contents)
  tab.type(css("input[type=file]"), name)
}

pub fn open_file(tab: BrowserTab, name: Str, contents: [u8]) {
  tab.click("Library")
  choose_file(tab, name, contents)
}

// Opens a file in a browser that shares nothing with the first.
pub fn open_elsewhere(name: Str, contents: [u8]) -> BrowserTab {
  tab = open_tab("/", browser: "colleague")
  open_file(tab, name, contents)
  tab
}
