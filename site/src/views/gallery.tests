import json
import test_tabs { BrowserTab, TabStorageArea, css, open_blank_tab, open_tab }
import ../helpers/acting { hold }
import ../helpers/opening {
  choose_file, open_elsewhere, open_example, open_file, open_from_library, open_healthy, open_with,
}
import ../helpers/reading { corners, peaks, stored_rhythm }
import ../helpers/saving { Listing, delete_card, delete_saved, listing, replace_if_asked, save_as }
import ../rules/examples { examples }
import ../rules/rhythm { Impulse, Rhythm }

with test_tabs

test "an example opens at once, and Undo goes back" {
  tab = open_tab("/")
  open_from_library(tab, "Open Wenckebach (Mobitz I)")
  expect tab.value("Title") == "Wenckebach (Mobitz I)" and not tab.is_visible("New rhythm")
  expect tab.texts(css(".delay"))[..4] == ["100", "232", "311", "100"]
  tab.click("Undo")
  expect tab.value("Title") == "Two early beats"
}

test "unsaved work isn't replaced without asking" {
  tab = open_tab("/")
  tab.type("Title", "Lesson 4")
  open_from_library(tab, "New rhythm")
  expect tab.is_visible("Leave “Lesson 4” without saving?")
  tab.click("Cancel")
  tab.click("Close")
  expect tab.value("Title") == "Lesson 4"

  open_from_library(tab, "New rhythm")
  tab.click("Leave it")
  expect tab.value("Title") == "" and tab.count(css(".placed")) == 0
}

test "work that was left unsaved can still be undone to after a long hold of a slider's arrow" {
  set_time_limit(120s)
  tab = open_tab("/")
  tab.type("Title", "Lesson 4")
  open_from_library(tab, "New rhythm")
  tab.click("Leave it")
  tab.focus("Upper chambers: Pacemaker waits")
  hold(tab, "right", 200)
  expect tab.value("Upper chambers: Pacemaker waits") == "2810"
  while tab.is_enabled("Undo") and tab.value("Title") == "" { tab.click("Undo") }
  expect tab.value("Title") == "Lesson 4"
}

test "a saved rhythm outlasts a reload, and opens as it was" {
  tab = open_healthy()
  tab.type("Title", "إحصار القلب")
  tab.type("Junction: Conduction delay", "200")
  tab.click("Save")
  expect tab.is_disabled("Saved")
  open_from_library(tab, "Open Normal sinus rhythm")
  tab.reload()
  open_from_library(tab, "Open saved إحصار القلب")
  expect peaks(tab)[0] == 1116
}

test "what an older build stored is carried over, and stays deleted once it's deleted" {
  tab = open_blank_tab()
  tab.store(:local, "rhythm", `{"title":"Draft"}`)
  tab.store(:local, "library", `{"rhythms":[{"title":"One"},{"title":"Two"}]}`)
  tab.visit("/")
  expect tab.value("Title") == "Draft" and listing(tab).titles == ["One", "Two"]
  tab.type("Length", "8 s")
  tab.click("Save")
  tab.reload()
  expect tab.value("Length") == "eight" and listing(tab).titles == ["Draft", "One", "Two"]

  tab.click("Library")
  for name in ["Draft", "One", "Two"] { delete_card(tab, name) }

  tab.reload()
  expect listing(tab).titles.is_empty()
}

test "saving over a title asks first, and so does deleting" {
  tab = open_healthy()
  tab.click("Save")
  tab.type("Length", "8 s")
  tab.click("Save")
  tab.click("Cancel")
  tab.click("Save")
  tab.click("Replace")
  save_as(tab, "Second")
  expect listing(tab).titles == ["Second", "Untitled rhythm"]

  delete_saved(tab, "Second")
  expect listing(tab).titles == ["Untitled rhythm"] and tab.is_enabled("Save")
}

test "spaces round a title don't make it another title" {
  tab = open_healthy()
  save_as(tab, "Week 1")
  save_as(tab, "  Week 1 ")
  expect tab.is_visible("Replace the saved “Week 1”?")
  tab.click("Replace")
  expect listing(tab).titles == ["Week 1"]
}

test "two tabs that save keep each other's rhythms" {
  (first, second) = (open_tab("/"), open_tab("/"))
  save_as(first, "One")
  save_as(second, "Two")
  expect listing(first).titles == ["Two", "One"]
}

test "a save that the browser refuses isn't called saved" {
  tab = open_healthy()
  tab.set_storage_full(true)
  tab.click("Save")
  expect tab.is_enabled("Save")
  tab.set_storage_full(false)
  tab.click("Save")
  tab.reload()
  expect listing(tab).titles == ["Untitled rhythm"]
}

test "nor is it passed off as saved in the library" {
  tab = open_healthy()
  tab.set_storage_full(true)
  tab.click("Save")
  tab.click("Dismiss")
  tab.click("Library")
  expect tab.texts(css(".gallery .alert")) == [
    "The browser refused the latest changes to this list, so they'll be lost when the page is closed. Download what you want to keep.",
  ]
}

test "a library that can't be read isn't passed off as empty" {
  tab = open_tab("/")
  area = each(TabStorageArea.unsent, :local)
  tab.store(area, "library", `{"rhythms":[{"title":"Good"},{"len`)
  tab.reload()
  expect listing(tab).remarks == [
    "The rhythms that were saved here can't be read. They may be from another version of this page. Saving one now starts a new list.",
  ]
}

// Its wait of 5 ms is out of limits.
const damaged = `{"title":"B","tracks":{"atria":{"delay":80,"recovery":160,"wait":5},"junction":{"delay":80,"recovery":300,"wait":1400},"ventricles":{"delay":80,"recovery":280,"wait":2000}}}`

test "a damaged rhythm doesn't hide the others, and is kept through saving and deleting" {
  tab = open_tab("/")
  area = each(TabStorageArea.unsent, :local)
  tab.store(area, "library", `{"rhythms":[{"title":"A"},` + damaged + `,{"title":"C"}]}`)
  tab.reload()
  warning = "1 saved rhythm can't be read, and may be from another version of this page. What can't be read is kept, whatever else you save or delete."
  expect listing(tab) == Listing { titles: ["A", "C"], remarks: [warning] }

  save_as(tab, "D")
  delete_saved(tab, "A")
  tab.reload()
  expect listing(tab) == Listing { titles: ["D", "C"], remarks: [warning] }
  expect (tab.stored(:unsent, "library") else "").contains(damaged)
}

// Most damaged entries have the title of one that's saved or deleted, and mustn't be taken for it.
table Entry     | stored: Str                       | title: Str? {
  plain         | `{"title":"A"}`                   | "A"
  newer         | `{"title":"C","leads":12}`        | "C"
  out_of_limits | `{"title":"A","impulses":[{"tier":"atria","at":-1}]}` | none
  unknown_case  | `{"title":"C","length":"twelve"}` | none
  wrong_type    | `{"title":["D"]}`                 | none
  number        | `1e999`                           | none
  null          | `null`                            | none
}

type Title = a | c | d
type Errand = save(Title) | delete(Title)
type Entries = List<Entry> where it.size <= 6
type Errands = List<Errand> where it.size <= 3

test "whatever is stored, saving and deleting leave every other entry as it was" (
  entries: Entries,
  errands: Errands,
) {
  set_time_limit(120s)
  var wanted = List<(Text?, Text)>()
  for entry in entries {
    title = entry.title.map(it => "{it}")
    if title is none or wanted.all(it => it.0 != title) { wanted.push((title, "{entry.stored}")) }
  }

  tab = open_healthy()
  tab.store(:unsent, "library", shelf_text(wanted))
  tab.type("Length", "8 s")
  for errand in errands {
    match errand {
      :save(choice) => {
        title = choice.name.upper_ascii()
        saved = (some(copy title), json.encode(Rhythm { title, length: :eight }))
        if wanted.has(saved) { continue }
        save_as(tab, title)
        replace_if_asked(tab)
        wanted.retain(it => it.0 != title)
        wanted.insert(0, saved)
      }
      :delete(choice) => {
        title = choice.name.upper_ascii()
        if wanted.any(it => it.0 == title) { delete_saved(tab, title) }
        wanted.retain(it => it.0 != title)
      }
    }
  }

  tab.reload()
  expect contents(tab.stored(:unsent, "library") else "") == contents(shelf_text(wanted))
  Listing { titles, remarks } = listing(tab)
  expect titles == wanted.filter_map(it => it.0)
  expect remarks.filter_map(it => it.cut(' ').0.to_int()).sum() == wanted.count(it => it.0 is none)
  expect remarks.has("Rhythms that you save will be here.") == wanted.is_empty()
}

// The rhythms of a stored library, and the text of each entry that isn't one.
fn contents(text: Str) -> (List<Rhythm>, List<Text>) {
  entries = json.parse(text).at("rhythms").list(it => it.json())
  (
    entries.filter_map(it => json.try_decode<Rhythm>(it)),
    entries.filter(it => json.try_decode<Rhythm>(it) is none),
  )
}

fn shelf_text(entries: [(Text?, Text)]) -> Text {
  `{"rhythms":[` + entries.map(it => it.1).join(",") + "]}"
}

type Chore = add | replace | delete

test "whichever changes the browser refuses, the library warns just when a reload would alter it" {
  set_time_limit(120s)
  tab = open_tab("/")
  for title in ["One", "Two"] { save_as(tab, title) }

  for length in ["8 s", "10 s"] {
    tab.set_storage_full(each(false, true))
    chore = each(Chore.add, :replace, :delete)
    if chore == :delete {
      delete_saved(tab, listing(tab).titles[0])
    } else {
      tab.type(if chore == :add { "Title" } else { "Length" }, length)
      tab.click("Save")
      replace_if_asked(tab)
    }
  }

  tab.click("Library")
  (listed, warns) = (saved_cards(tab), tab.count(css(".gallery .alert")) > 0)
  tab.reload()
  tab.click("Library")
  expect warns == (saved_cards(tab) != listed)
}

// Each card's title, and the size of its picture, which gives its length.
fn saved_cards(tab: BrowserTab) -> List<(Text, Text?)> {
  titles = tab.texts(css(".saved b"))
  List.filled_by(
    titles.size,
    i => (titles[i], tab.attribute(css(".saved li:nth-child({i + 1}) .thumbnail"), "viewBox")),
  )
}

test "a downloaded rhythm opens in another browser, and any other file is refused" {
  tab = open_healthy()
  tab.type("Title", "Slow")
  tab.type("Junction: Conduction delay", "200")
  tab.click("Download")
  file = tab.downloads()[0]
  expect file.name == "Slow.rhythm.json"

  other = open_elsewhere("list.json", `{"milk":2}`)
  expect other.is_visible("“list.json” isn't a rhythm from this page.")
  choose_file(other, file.name, file.body)
  expect other.value("Title") == "Slow" and peaks(other)[0] == 1116
}

test "a file of 1,000,000 bytes opens, and one that's a byte larger is refused" {
  tab = open_example("Normal sinus rhythm")
  big = `{"heart_rhythm":{"title":"Big"}}`
  open_file(tab, "big.json", big.pad_end(1_000_001))
  expect tab.is_visible("“big.json” isn't a rhythm from this page.")
  expect stored_rhythm(tab).title == "Normal sinus rhythm"
  choose_file(tab, "big.json", big.pad_end(1_000_000))
  expect tab.value("Title") == "Big"
}

// Opens a card of the library, and expects the editor to draw the trace that the card showed.
fn expect_true_picture(tab: BrowserTab, label: Str) {
  card = "[aria-label='{label}']"
  tab.click("Library")
  picture = (corners(tab, css("{card} .sketch")), tab.attribute(css("{card} svg"), "viewBox"))
  tab.click(label)
  expect picture == (corners(tab, css(".trace")), tab.attribute(css(".paper"), "viewBox"))
}

test "each example's picture is the trace that it opens with" {
  tab = open_healthy()
  for rhythm in examples {
    expect_true_picture(tab, "Open {rhythm.title}")
    expect tab.value("Title") == rhythm.title
  }
}

test "so is a saved rhythm's, with its placed impulses and their trims, and not later edits" {
  var impulse = Impulse { tier: :atria, at: 9300 }
  impulse.trims.junction.delay = 200
  tab = open_with(Rhythm { title: "Late beat", length: :ten, impulses: [impulse] })
  tab.click("Save")
  tab.type("Title", "Closed")
  tab.type("A–AV gate", "Neither way")
  tab.type("Length", "8 s")
  tab.click("Save")

  expect_true_picture(tab, "Open saved Late beat")
  expect peaks(tab)[10..] == [8996, 9616]
  expect_true_picture(tab, "Open saved Closed")
  expect peaks(tab) == [1516, 2916, 4316, 5716, 7116]
}
