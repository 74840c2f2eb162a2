// Saves rhythms in the library, deletes them, and lists them.
import test_tabs { BrowserTab, css }

// It leaves the question open if that title is taken.
pub fn save_as(tab: BrowserTab, title: Str) {
  tab.type("Title", title)
  tab.click("Save")
}

pub fn replace_if_asked(tab: BrowserTab) {
  if tab.count(css("dialog.confirm")) > 0 { tab.click("Replace") }
}

// The library has to be showing already.
pub fn delete_card(tab: BrowserTab, title: Str) {
  tab.click("Delete {title}")
  tab.click(css("dialog.confirm .danger"))
}

pub fn delete_saved(tab: BrowserTab, title: Str) {
  tab.click("Library")
  delete_card(tab, title)
  tab.click("Close")
}

// The titles that the library lists, and what it says above them.
pub data Listing { titles: List<Text>, remarks: List<Text> }

pub fn listing(tab: BrowserTab) -> Listing {
  tab.click("Library")
  found = Listing { titles: tab.texts(css(".saved b")), remarks: tab.texts(css(".gallery p")) }
  tab.click("Close")
  found
}
